# Reviews

## 2027-01-09, of f38ea88
**No bug found.**

### What I tried
All of it ran in an optimized program that adds the package as a user would.
- 2.7 million random calls against a separate model, written from the rules. After each call I compared its result, its events, the order of each request's waiters and the request count, and nothing differed. The runs had up to 60 threads and 400 regions, one urgency or all 256, tiles of 1 to 4,096 pages, pages up to 2^56, and stale ids and answers. They met 80,000 handovers that moved requests, and 37,000 handovers and 268,000 faults that failed with a circle.
- 500,000 requests on pages from 1 to 2^36 apart, handed over, received in order, supplied and evicted: 0.6 s whatever the spacing.
- A million regions added in rising, falling and random order, then read ahead, partly handed over, replaced and removed with their helpers: 2.6 s at worst.
- Paging in and out at the size where a region's table shrinks, with an event list that's never cleared: no slowdown.
- Building or altering a request or an id from outside doesn't compile. README.md's three samples print what it says they do, and the demo runs.

### For the owner to decide
These follow README.md and NOTES.md, so they aren't bugs, but each could hurt a user.
1. **A helper can supply a frame that's already in use.** Answer a tile of two pages with frames `[7, 7]`. It's accepted, `evict` of the first page returns 7 while the second is still in 7, and removing the region releases 7 again. A caller that passes a helper's frames on unchecked would free one twice. Rule 6 of NOTES.md, "No frame is lost or handed back twice", doesn't mention this exception. Should the dispatcher check frames, or is that the caller's job?
2. **A region can't be handed to a thread that waits on it.** A faults on R, and handing R to A fails with a circle. The ticket allows any parked helper. This is the open question in NOTES.md, and failing looks right to me.
3. **A time limit doesn't get a lost request sent again.** A faults, D receives the request and loses it, and A is interrupted. A's next fault is `:joined`, and D has nothing to receive. Short of removing or replacing the region, the only cure is a handover to another helper.
4. **Urgent faults can starve the rest.** A thread of urgency 5 was still parked after its helper had answered 100,000 later faults of urgency 9.
5. **A page out of range panics in the caller.** `read_ahead(region, -4, 6)` does, though "pages outside the region are ignored". A viewer that reads a margin around page 0 has to clamp it first.

The ticket for tiles settled three more, which still behave as documented:
- A repeat of an accepted answer is `:outdated`, and README.md's samples would then free frames that are in use.
- An id from another dispatcher is taken for a local one. `remove_thread` with one removed a helper here, and failed its waiter.
- Chains have no limit, and building one of busy helpers takes quadratic time: 0.25 s for 10,000, and 3.9 s for 40,000.

### What's called proved
The rules in README.md follow from the claims, for calls that don't panic. But the claims excuse a "table is full" panic wherever it comes: in a copy whose tables were full at 1,000 records, every claim still proved. So the room for 2^32 records isn't proved.

## 2027-01-09, of 47913da
**No bug found.** This is a second review of the same code, and looks where the one above didn't.

### What I tried
All of it ran in programs that add the package as a user would.
- A viewer of real tasks: 20 readers, two decoders and a disk driver, which only learn of work from results and events, while another task evicts, interrupts, reads ahead, replaces and hands over. In 400,000 touches, with 1,159 late answers and 8,765 circles, nobody hung, no page had stale contents, and each frame was freed once.
- The library code whose claims are assumed, at full size. I filled and drained a region of 300,000 pages in waves, with tiles of up to 4,096, and a layout of up to 256,000 regions, at both ends of the page range. Frames, spares, releases, `region_at` and the lowest overlap all matched flat arrays, and removing a region from a copy left the original alone.
- Handovers of 13 patterns of pages, such as two far clusters, one outlier and Fibonacci strides, at every size below 600 and at a million. All came lowest page first, in 1.1 s at worst.
- A million random calls, with pages around 2^31, 2^32, 2^53 and 2^56. Optimized, development, JavaScript and Wasm builds gave the same results and events.
- The process's real memory. It stayed at 7 MB or less through 100 million random replacements in a cache of 114,000 pages, and at 1.2 MB while 12 million address spaces came and went. After 40 scans of 4 million pages were each evicted down to one page, it was 49 MB, much as after the first.
- Reading 65,536 and 65,537 tiles ahead, with partial tiles at both ends, and the text of every failure.
- An importer's `stet prove` (51 s, as README.md says), `stet prove deps` and `stet release` all pass.

### For the owner to decide
These follow README.md and NOTES.md, so they aren't bugs, but each could hurt a user.
1. **A reused address space gets the last process's pages.** A faults on page 100 of space 1, and gets frame 40. Remove A, which is that space's last thread, and add B in space 1. B finds page 100 present in frame 40. A kernel has to track and remove a process's regions itself, since no call lists or removes those of a space. Should there be one?
2. **Rolling back to a copy can let a late answer in.** Copy the dispatcher, replace R, let A fault on 100, and let D receive that. Restore the copy, replace R with a different scan, and again let A fault and D receive. D's answer to the first request is accepted, and wakes A with the wrong scan's page. A caller that rolls back has to discard its helpers' work too.
3. **An answer can refill a page that was evicted while it was being decoded.** In a tile of 100 and 101, only 101 is missing. D receives the tile, 100 is evicted, and D's answer fills both. That's right for a scan that's only read. If 100 had been written to and saved on eviction, D's older copy would take its place without warning.
4. **One fault can undo reading ahead.** Read tiles 100, 104, 108 and 112 ahead, and let A fault on 100 and be interrupted. D only receives the other three. Nor is there an event when a helper refuses a tile that nobody waits on, so a viewer that keeps reading ahead over a damaged tile has it decoded every time: 1,000 times in 1,000 calls.
5. **The limit on reading ahead is only for one call.** 160 calls left 10 million requests, in 870 MB. After canceling them and removing the region, the process still held 560 MB, since the table of requests keeps its room.
6. **One call can stall while a region's table grows or shrinks.** README.md's times are averages. The slowest round trip or eviction took 39 ms in a region of 4 million present pages, and 650 ms in one of 67 million.

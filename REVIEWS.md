# Reviews

## 2027-01-09, of f38ea88
**No bug found.**

### What I tried
All of it ran in an optimized program that adds the package as a user would.
- 2.7 million random calls against a separate model, written from the rules. After each call I compared its result, its events, the order of each request's waiters and the request count, and nothing differed. The runs had up to 60 threads and 400 regions, one urgency or all 256, tiles of 1 to 4,096 pages, pages up to 2^56, and stale ids and answers. They met 80,000 handovers that moved requests, and 37,000 handovers and 268,000 faults that failed with a circle.
- 500,000 requests on pages from 1 to 2^36 apart, handed over, received in order, supplied and evicted: 0.6 s whatever the spacing.
- A million regions added in rising, falling and random order, then read ahead, partly handed over, replaced and removed with their helpers: 2.6 s at worst.
- Paging in and out at the size where a region's table shrinks, with an event list that's never cleared: no slowdown.
- Building or altering a request or an id from outside doesn't compile. README.md's three samples print what it says they do, and the demo runs.

### For the owner to decide
These follow README.md and NOTES.md, so they aren't bugs, but each could hurt a user.
1. **A helper can supply a frame that's already in use.** Answer a tile of two pages with frames `[7, 7]`. It's accepted, `evict` of the first page returns 7 while the second is still in 7, and removing the region releases 7 again. A caller that passes a helper's frames on unchecked would free one twice. Rule 6 of NOTES.md, "No frame is lost or handed back twice", doesn't mention this exception. Should the dispatcher check frames, or is that the caller's job?
2. **A region can't be handed to a thread that waits on it.** A faults on R, and handing R to A fails with a circle. The ticket allows any parked helper. This is the open question in NOTES.md, and failing looks right to me.
3. **A time limit doesn't get a lost request sent again.** A faults, D receives the request and loses it, and A is interrupted. A's next fault is `:joined`, and D has nothing to receive. Short of removing or replacing the region, the only cure is a handover to another helper.
4. **Urgent faults can starve the rest.** A thread of urgency 5 was still parked after its helper had answered 100,000 later faults of urgency 9.
5. **A page out of range panics in the caller.** `read_ahead(region, -4, 6)` does, though "pages outside the region are ignored". A viewer that reads a margin around page 0 has to clamp it first.

The ticket for tiles settled three more, which still behave as documented:
- A repeat of an accepted answer is `:outdated`, and README.md's samples would then free frames that are in use.
- An id from another dispatcher is taken for a local one. `remove_thread` with one removed a helper here, and failed its waiter.
- Chains have no limit, and building one of busy helpers takes quadratic time: 0.25 s for 10,000, and 3.9 s for 40,000.

### What's called proved
The rules in README.md follow from the claims, for calls that don't panic. But the claims excuse a "table is full" panic wherever it comes: in a copy whose tables were full at 1,000 records, every claim still proved. So the room for 2^32 records isn't proved.

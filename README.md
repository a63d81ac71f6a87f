# pagefault
This Stet package is the part of a kernel that handles page faults. A program's memory is divided into pages, and a fault happens when one of its threads touches a page that isn't there yet. The package makes that thread wait, asks another thread to fill the page, and tells you when the first can run again. That lets a manuscript viewer treat a huge scan as if it were all in memory, while a decoder only decodes the pages that are touched.

The package only keeps the books. You run the threads, own the memory and make one call at a time. It does no input or output.

The rest of this page uses these words.
- A **region** is a range of pages in one address space, such as a scan.
- Its **helper** is the thread that supplies its pages. A helper is an ordinary thread, so it can fault too.
- A **frame** is your number for the piece of physical memory that holds a page.
- A **tile** is a run of pages that a helper supplies together. It's one page unless you choose more.
- A **request** asks a helper for one tile, and all the threads that fault on that tile share it. It's **outstanding** from when it's made until it's answered or withdrawn.
- A thread is **parked** while it waits for a page, and is otherwise running.
- A thread's **urgency** is its priority. A helper borrows the urgency of the threads that wait on it.
- A **circle** is a ring of helpers that each wait on the next, so that none could ever run. The call that would complete one fails instead.

## Start here
Create a program, and add the package to it.
```sh
stet new viewer tool empty
cd viewer
stet add PATH/TO/THIS/FOLDER kernel/pagefault
```
Put this in src/main.stet. A viewer touches a missing page, and a decoder supplies it.
```stet
import kernel/pagefault { Dispatcher, Event, Extent }

fn main() {
  var kernel = Dispatcher.new(), events = List<Event>()
  viewer = kernel.add_thread(space: 1, urgency: 9)
  decoder = kernel.add_thread(space: 2, urgency: 1)
  _ = kernel.add_region(Extent { space: 1, start: 0, end: 1 << 22 }, decoder)

  match kernel.fault(viewer, 70_000, edit events) {
    :present(frame) => Console.print("carry on with frame {frame}")
    :asked(helper) => Console.print("park the viewer, and tell {helper} that it has a message")
    :joined(_) => Console.print("park the viewer")
  }

  while kernel.receive(decoder) is some(request) {
    frame: u64 = 42  // Decode page `request.offset` of the scan into a free frame.
    if kernel.supply(decoder, request, frame, edit events) is :outdated {
      Console.print("free frame {frame}")
    }
  }

  for event in events { Console.print("{event}") }
  events.clear()
}
```
`stet run` prints the following, where #0 is the viewer and #1 is the decoder. The decoder borrows the viewer's urgency until it has answered.
```text
park the viewer, and tell #1 that it has a message
urgency_changed(#1, 9)
woke(#0, 42)
urgency_changed(#1, 1)
```
[demo/main.stet](demo/main.stet) goes on to a nested fault, a circle, a late answer, tiles, reading ahead and a handover. To see it, run `stet run demo/main.stet` in this folder.

## Calls and events
A page is a number, which is an address divided by your page size, and a region can end at page 2^56 at most. An urgency is from 0 to 255, and higher is more urgent.

| Call | What it does |
|-|-|
| `add_thread`, `remove_thread` | Any thread can be a helper. Removing one also removes the regions that it serves. |
| `add_region`, `remove_region`, `replace_region` | A region is a range of pages in one address space, with one helper and one tile size. |
| `fault` | Returns `:present`, `:asked` or `:joined`, or fails with `:unmapped` or `:circle(waits)`. |
| `receive` | Gives a helper the new request that has the most urgent waiter. It names a tile by its first `page`, `offset` and `page_count`. |
| `supply`, `supply_tile`, `refuse` | Answer a request, and return `:accepted` or `:outdated`. Unless it's accepted, the frames are still yours to free. Once it is, don't send them again: the repeat is outdated, though they're in use. |
| `interrupt` | Ends a thread's wait early, as for a signal or a time limit. |
| `evict` | Makes a page missing again, and returns its frame. |
| `set_urgency`, `urgency` | Change a thread's own urgency, and read the one to schedule it at. |
| `chain` | Lists who a thread waits on, who that helper waits on, and so on. |
| `read_ahead`, `cancel_read_ahead` | Make requests that nobody waits on yet, and withdraw them. Both say how many. |
| `hand_over_region` | Gives a region to another helper, and says how many requests moved. It can fail with `:circle(waits)`. |
| `region_at`, `frame_at` | Find the region that has a page, and the frame that it's in. |
| `is_outstanding` | Says whether an answer to a request that has been received is still wanted. |
| `request_count` | Counts all the outstanding requests, whether or not they've been received. |

A call that shouldn't have been made, such as an answer from the wrong helper, fails with a `Misuse`. Use ids and requests only with the dispatcher that they came from, since every dispatcher numbers them from 0.

Calls append events to the list that you pass. Act on them after each call, and clear it.

| Event | What to do |
|-|-|
| `:woke(thread, frame)` | Run the thread. Its page is in that frame. |
| `:failed(thread, reason)` | Deliver the failure: `:refused`, `:region_removed`, `:helper_removed` or `:interrupted`. |
| `:retry(thread)` | Run the thread, and let it fault again. Its region was replaced. |
| `:released(space, page, frame)` | Unmap the page and free its frame. Its region is gone. |
| `:urgency_changed(thread, urgency)` | Move the thread in your run queue. |

## Tiles and reading ahead
A decoder is often quicker if it does many pages at once, and a viewer can ask for pages before it needs them. This program does both.
```stet
import kernel/pagefault { Dispatcher, Event, Extent }

fn main() {
  var kernel = Dispatcher.new(), events = List<Event>()
  decoder = kernel.add_thread(space: 2, urgency: 1)
  scan = kernel.add_region(Extent { space: 1, start: 0, end: 1 << 22 }, decoder, tile_size: 64)

  ahead = kernel.read_ahead(scan, start: 0, end: 8192)
  if ahead.count > 0 { Console.print("tell {ahead.helper} that it has {ahead.count} messages") }

  if kernel.receive(decoder) is some(request) {
    // Decode `request.page_count` pages, from `request.offset` on, into free frames.
    frames = List.filled_by(request.page_count, i => u64(500 + i))
    unused = match kernel.supply_tile(decoder, request, frames, edit events) {
      :accepted(spare) => spare
      :outdated => frames
    }

    for frame in unused { Console.print("free frame {frame}") }
  }

  for event in events { Console.print("{event}") }
  events.clear()

  Console.print("the viewer jumps elsewhere, and cancels {kernel.cancel_read_ahead(scan)} tiles")
}
```
```text
tell #0 that it has 128 messages
the viewer jumps elsewhere, and cancels 127 tiles
```
**Tiles.** A region's tiles have from 1 to 4,096 pages, or one if you give no size. They're counted from the region's start, and the last may be short. A replacement keeps the size. The size is a `TileSize`, and any other number panics, so check one that comes from outside with `TileSize.of(n)`.
- A fault on a missing page asks for its whole tile, or joins the request that the tile has. Each waiter wakes with the frame of its own page, and chains and circles name that page.
- `supply_tile` takes one frame for each page, in order. Any other number is a misuse, and so is `supply` for a tile of several pages.
- Eviction is by page, so a tile can be partly present. An answer fills the pages that are missing when it comes, and the others keep their frames. The frames that it didn't use come back in `:accepted(spare)`, in page order. Free them. Unlike `:released` frames, they have nothing to unmap.

**Reading ahead.** `read_ahead(region, start, end)` asks for each tile that the range touches, if it has a missing page and no request. As in an `Extent`, the range leaves out `end`. Either end can be any `Int`, even one below 0, since whatever is outside the region is ignored. It's a misuse to touch more than 65,536 of the region's own tiles in one call. The helper may be running or parked.
- These requests lend no urgency. A helper receives them after every request that has a waiter, oldest first, and within one call lowest page first.
- Once a fault joins one that hasn't been received, it's an ordinary request, as if that fault had just made it.
- `cancel_read_ahead(region)` withdraws those that have been neither received nor joined.

## Handing a region over
If a helper hangs or is upgraded, give its region to another, which may be running or parked.
```stet
import kernel/pagefault { Dispatcher, Event, Extent, FaultError }

fn main() {
  var kernel = Dispatcher.new(), events = List<Event>()
  viewer = kernel.add_thread(space: 1, urgency: 9)
  hung = kernel.add_thread(space: 2, urgency: 1)
  fresh = kernel.add_thread(space: 2, urgency: 1)
  scan = kernel.add_region(Extent { space: 1, start: 0, end: 1 << 22 }, hung)
  _ = kernel.fault(viewer, 70_000, edit events)
  late = kernel.receive(hung) else return
  events.clear()

  moved = kernel.hand_over_region(scan, fresh, edit events) catch FaultError.circle(waits) {
    Console.print("choose another helper, since {waits[0].thread} would wait on itself")
    return
  }

  if moved > 0 { Console.print("tell {fresh} that it has a message") }
  Console.print("the old answer is {kernel.supply(hung, late, 42, edit events)}")

  for event in events { Console.print("{event}") }
  events.clear()
}
```
```text
tell #2 that it has a message
the old answer is outdated
urgency_changed(#2, 9)
urgency_changed(#1, 1)
```
The region keeps its id, its pages and its tile size. Its waiters stay parked in the same order, and their urgency goes with them. Only a thread whose urgency ends up different gets an event. The old helper keeps its other regions, and removing it no longer affects this one.

| The region's request | What becomes of it |
|-|-|
| It has waiters. | It moves, and the new helper receives it, even if the old one already had. |
| It's only reading ahead, and hasn't been received. | It moves as reading ahead, and can still be canceled. |
| It has been received, and has no waiters. | It's dropped. |

- Those that move are queued as if they had just been made, lowest page first. The call returns how many moved.
- An answer to a request that was received before the handover is outdated, whoever gives it, even once the region has been handed back.
- Naming the helper that the region already has changes nothing, and returns 0.
- An unknown region is a misuse, and after that an unknown thread.
- If the new helper is itself waiting on the region, directly or through other helpers, the call fails with `FaultError.circle(waits)` and changes nothing. The first wait is the one on this region, as it would have become. Choose another helper, or `interrupt` one of those threads and try again.

## What to watch for
- A region outlives its space's threads. Remove it before you use that space's number again, or the next process gets its pages.
- After you roll back to a copy of the dispatcher, discard the helpers' work. An answer from before the rollback can match a new request, and be accepted for it.
- An answer fills a page that was evicted while it was being decoded. That's only safe if the page's contents haven't changed.
- An interrupt doesn't resend a request that its helper lost, and the next fault just joins it again. To cure that, hand the region to another helper (and back, if you like), or replace it, which also releases its pages.
- Urgent faults can starve the rest, since a helper always receives its most urgent request first. Any steady stream of faults can starve reading ahead.
- A tile that was read ahead isn't asked for again by itself, once it's refused, or withdrawn when its last waiter leaves. That takes a new fault, or reading it ahead again.
- The times below are averages. The slowest single fault and answer took about 60 ms as a region grew to 4 million pages.

## Memory
Memory follows the pages in use, and not a region's size. Tables grow on the heap as they're needed, and a region's shrinks again as its pages go. Those of threads and regions keep room for the most that there have been at once.

Whenever no request is outstanding, the dispatcher keeps at most 5 MB for requests, however many there have been and however the last one ended. You make no call for this. But while even one is outstanding, the room for the most that there have been at once may stay, at about 56 bytes each. [steps/memory.stet](steps/memory.stet) adds up what stays.

Stet's runtime holds on to some of what's freed, so your process can be larger than that for a while. After a burst of 4 million requests, processes had from 17 to 58 MB while they stayed busy. They were back to 1.4 MB after a `tasks.sleep` of 2 s. Don't count on another kind of wait: a program that doesn't use `tasks` kept that memory while it was blocked reading its input.

## Speed
These times are from [bench/main.stet](bench/main.stet), on one core of a virtual machine. They are the best of 12 runs on 2027-01-09, and a single run can take twice as long.

| Load | Time for each |
|-|-|
| Fault, receive and supply each of 4 million pages (a scan of 16 GB) | 150 ns |
| Touch those pages at random, in one region or spread over 65,536 | 110 or 590 ns |
| Park and wake a million threads on one page, with 4 or 256 different urgencies | 75 or 580 ns |
| Lend urgency down a chain of a million helpers, or name them in a circle | 40 or 135 ns |
| Page in and touch each of 4 million pages in tiles of 64, by faults or by reading ahead | 65 or 75 ns |
| Read 65,536 tiles ahead, and cancel them | 65 ns |
| Hand over a million requests, with 4 or 256 different urgencies | 280 or 1,800 ns |

`read_ahead` looks at a tile's pages until it finds a missing one, so its time grows with the pages that are already present. That came to 6 s for a range with 134 million of them. `cancel_read_ahead` looks at each of the region's outstanding requests, including those that it leaves.

`hand_over_region` sorts the region's outstanding requests, and walks the new helper's chain to look for a circle. It doesn't look at the region's pages.

A fault by a helper that has requests of its own walks the chain that it would join, to look for a circle. So building one chain of such helpers from its far end takes quadratic time, which is about 5 s for 40,000.

## Running the tests and proofs
Run these in this folder. A change has to pass the second and the third.

| Command | What it does |
|-|-|
| `stet test` | Runs the examples and the random runs, in a few seconds. |
| `stet test --thorough --scripts` | Tries more inputs, and runs the full-size scripts in test/. That takes a minute or two. |
| `stet prove --thorough` | Proves the claims. That takes a few minutes the first time, and less after a small change. |
| `stet build bench/main.stet -o tmp/bench` | Builds the benchmark, which you then run as `tmp/bench`. |

In a program that uses the package, your first `stet prove` checks some of these proofs again, which takes about a minute.

## What's proved
A proof covers every possible sequence of calls, where a test only covers those that it tries. It's proved that threads which fault on one tile share one request, that an answer for a removed or replaced region never installs a page, and that helpers never wait on each other in a circle. It's also proved that a parked thread is told exactly once when its wait ends, unless you remove it, that its helper is at least as urgent as it is, and that no frame is lost. Speed, the 5 MB limit and who goes first among equals are only measured or tested.

The list below gives the rules in full. They hold so long as no call panics. The claims are on the calls in [pagefault.stet](pagefault.stet) and in [laws.stet](laws.stet), and [terms.stet](terms.stet) defines their words.
- **One request for each tile.** A tile never has two outstanding requests. A fault on a missing page makes a request if its tile has none, and otherwise joins the one that it has. `request_count` counts those that are outstanding.
- **Receiving.** A running helper gets its outstanding requests once each, most urgent first, and `receive` only gives none once it has had them all. A request names the right region, first page, offset and number of pages. When it's received, either a thread is waiting on it or it's reading ahead. Reading ahead comes after all of that helper's requests that have a waiter.
- **Reading ahead.** Whatever numbers the range's ends are, `read_ahead` succeeds exactly when its region exists and the range touches at most 65,536 of its tiles. It asks for just those tiles that have a missing page and no request, and returns their number and their helper. Such a request stays as it is until it's joined, received or canceled, or its region is gone or handed over. `cancel_read_ahead` withdraws and counts just those of its region that have been neither joined nor received. Neither call parks a thread or changes an urgency.
- **Handing over.** `hand_over_region` succeeds exactly when its region and thread exist and it would make no circle. The region gets its new helper, every page keeps its frame, and every parked thread goes on waiting for the same page. The only events are for the urgencies that end up different. The region's requests move or are dropped as the table above says, and the call returns how many moved. Other regions' requests stay as they are. Naming the same helper changes nothing, and returns 0.
- **Late answers.** Once a region has been removed or replaced, or its helper has been removed, every answer for it is outdated. So is every answer to a request that has already had one accepted, or that was received before its region was handed over. An outdated answer installs no page, reports no event and changes nothing.
- **Timely answers.** A request that has been received stays outstanding until it's answered, or its region is gone or handed over. Until then, an answer is accepted exactly when it comes from the request's helper, while that helper is running, and is a refusal or has one frame for each page. Any other answer to it fails with a `Misuse`.
- **Circles.** Helpers never wait on each other in a circle. A fault or a handover fails with `:circle` exactly when it would complete one, and the waits that it names are that circle. `chain` lists the real waits, as far as a running thread.
- **Waking.** A parked thread always waits on an outstanding request. Its wait only ends by an answer for its tile, an interrupt, the loss of its region or its own removal. In all but the last case it gets exactly one event, with its own page's frame or the right reason. One request's waiters are told most urgent first.
- **Urgency.** A helper is at least as urgent as every thread that waits on it, directly or through others. A thread has its own urgency, or else that of a more urgent thread that's waiting on it now. Each change is reported once.
- **Frames.** An accepted answer puts each frame in its own page if that's missing, and otherwise returns it as spare, once and in page order. It never changes a present page's frame. The one frame of a `supply` is never spare. `fault` and `frame_at` give a page's frame until `evict` returns it, or its region goes and one `:released` event reports it. Nothing else changes a page's frame.
- **Events.** A call keeps the events that are already in the list, and adds none but those above.
- **Regions and ids.** `add_region` succeeds exactly when its helper exists and its extent is neither empty nor overlaps another. A region keeps its tile size, even when it's replaced. `region_at` finds the one region that has a page. An id is never reused.
- **Room for requests.** With none outstanding, the table of requests has at most 4,096 slots. Freeing the rest breaks none of these rules, so a late answer stays outdated.
- **Failures.** A call that fails leaves the dispatcher and the events as they were, and a `Misuse` says what was really wrong.
- **Ending.** Every call ends, including each walk down a chain, and no link leads to a record that's gone. No call panics, apart from the cases below.

### Where the proofs stop
- Nothing checks that a frame is free, since one may rightly serve several pages, even in one answer. It's handed back once for each page that it was supplied for, so count a shared frame's uses before you free it.
- Nothing ties an id to its dispatcher, so one from another dispatcher, or from a copy, may name a different thread or region. A request from there is only accepted if one that's in progress here has the same ids, page and offset.
- A number that's out of its type's range panics before the call starts. That includes a page below 0 or above 2^56, though not the ends of a range to read ahead.
- A call panics if memory runs out or a table is full. The tables are meant to have room for about 2^32 each of threads, regions, requests and pages in use in a region, and for 2^63 ids of each kind. That isn't proved, and is only tested up to a million threads and regions, and 4 million requests and pages.
- `add_region` and `replace_region` aren't proved never to panic. They add to a `SortedMap`, whose limit of 2^48 entries can't be reached here, but the prover can't rule it out.
- The claims of Stet's own `Map`, `List` and `SortedMap` are assumed.
- Nothing proves that a helper ever answers, or how long a call takes.

## What's only tested
- The order among threads or requests of equal urgency, and among requests that read ahead. The queues are proved to keep equals in order of arrival, but when the dispatcher sends one to the back is only tested.
- That a handover queues requests lowest page first, behind their equals, and leaves their waiters in order.
- That memory follows the pages in use, and that all that's kept for requests fits in 5 MB.
- That giving memory back changes no order among equals, and that ordinary paging has no need to allocate room for its requests.
- That `:overlaps` names the lowest of the regions in the way, and the text of a `:circle` failure.

Examples test those, and the proved rules too. So do random runs of many threads, which are compared with a plain model after every call. They use both small and huge page numbers, tiles of up to three pages, frames of all 64 bits, frames that pages share, and event lists that haven't been cleared. One script runs the benchmark's loads at full size, and another measures the heap after bursts of up to 4 million requests.

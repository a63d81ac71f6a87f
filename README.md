# pagefault
A kernel's fault dispatcher, as a Stet package. It turns a thread's missing page into a message to a helper, parks the thread in a hashed wait queue, and wakes it when the helper answers. Faults on one page share a request, a helper borrows the urgency of those who wait on it, and a helper can fault in its turn.

The package only keeps the books. You run the threads, own the memory and make one call at a time. It uses no ports.

## Start here
Add it to your program with `stet add PATH/TO/THIS/FOLDER kernel/pagefault`.

```stet
import kernel/pagefault { Dispatcher, Event, Extent }

fn main() {
  var kernel = Dispatcher.new(), events = List<Event>()
  viewer = kernel.add_thread(space: 1, urgency: 9)
  decoder = kernel.add_thread(space: 2, urgency: 1)
  _ = kernel.add_region(Extent { space: 1, start: 0, end: 1 << 22 }, decoder)

  match kernel.fault(viewer, 70_000, edit events) {
    :present(frame) => Console.print("carry on with frame {frame}")
    :asked(helper) => Console.print("park the viewer, and tell {helper} that it has a message")
    :joined(_) => Console.print("park the viewer")
  }

  while kernel.receive(decoder) is some(request) {
    frame: u64 = 42  // Decode page `request.offset` of the scan into a free frame.
    if kernel.supply(decoder, request, frame, edit events) is :outdated {
      Console.print("free frame {frame}")
    }
  }

  for event in events { Console.print("{event}") }
  events.clear()
}
```
```text
park the viewer, and tell #1 that it has a message
urgency_changed(#1, 9)
woke(#0, 42)
urgency_changed(#1, 1)
```
[demo/main.stet](demo/main.stet) goes on to a nested fault, a circle and a late answer. Build it with `stet build demo/main.stet -o tmp/demo`, and run `tmp/demo`.

## Calls
A page is a number, which is an address divided by your page size. An urgency is from 0 to 255, and higher is more urgent.

| Call | What it does |
|-|-|
| `add_thread`, `remove_thread` | Any thread can be a helper. Removing one also removes the regions that it serves. |
| `add_region`, `remove_region`, `replace_region` | A region is a range of pages in one address space, with one helper. |
| `fault` | Returns `:present`, `:asked` or `:joined`, or fails with `:unmapped` or `:circle(waits)`. |
| `receive` | Gives a helper its most urgent new request. |
| `supply`, `refuse` | Answer a request, and return `:accepted` or `:outdated`. Unless it's accepted, the frame is still yours to free. |
| `interrupt` | Ends a thread's wait early, as for a signal or a time limit. |
| `evict` | Makes a page missing again, and returns its frame. |
| `set_urgency`, `urgency` | Change a thread's own urgency, and read the one to schedule it at. |
| `chain` | Lists who a thread waits on, who that helper waits on, and so on. |
| `region_at`, `frame_at`, `is_outstanding`, `request_count` | Look without changing anything. |

A call that shouldn't have been made, such as an answer from the wrong helper, fails with a `Misuse`. Use ids and requests only with the dispatcher that they came from.

Calls append events to the list that you pass. Act on them after each call, and clear it.

| Event | What to do |
|-|-|
| `:woke(thread, frame)` | Run the thread. Its page is in that frame. |
| `:failed(thread, reason)` | Deliver the failure: `:refused`, `:region_removed`, `:helper_removed` or `:interrupted`. |
| `:retry(thread)` | Run the thread, and let it fault again. Its region was replaced. |
| `:released(space, page, frame)` | Unmap the page and free its frame. Its region is gone. |
| `:urgency_changed(thread, urgency)` | Move the thread in your run queue. |

## Speed
Memory follows the pages in use, and not a region's size. Tables grow on the heap as they're needed. These times are from [bench/main.stet](bench/main.stet), on one core of a virtual machine. They are the best of four runs, and a single run can take up to twice as long.

| Load | Time for each |
|-|-|
| Fault, receive and supply each of 4 million pages (a scan of 16 GB) | 130 ns |
| Touch those pages at random, in one region or spread over 65,536 | 130 or 600 ns |
| Park and wake a million threads on one page, with 4 or 256 different urgencies | 80 or 850 ns |
| Lend urgency down a chain of a million helpers, or name them in a circle | 25 or 50 ns |

## What's proved
These hold for every call that doesn't panic.
- Once `remove_region` or `replace_region` has succeeded, every later answer for that region is outdated, whatever calls come in between. So is a second answer to a request.
- An outdated answer installs no page, reports no event and changes nothing.
- An answer is accepted exactly when its request is outstanding and it comes from that request's helper, while the helper is running.
- A call that fails, such as a fault that would complete a circle, leaves the dispatcher as it was.

## What's only tested
Everything else is tested by examples, and by comparing random runs of many threads with a plain model after every call. That covers one request for each page, finding and naming circles, what an accepted answer installs, waking every waiter once, lending urgency, releasing frames, and answers that come after their helper was removed. Indexes and the links between records are checked at run time, and a broken one would panic.

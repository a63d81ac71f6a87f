# Notes

## Open questions
None.

## What must always hold
1. However many threads fault on a tile, its helper has exactly one request outstanding for it. However often a tile is read ahead, it never has two.
2. An answer for a removed or replaced region never installs a page, and nor does a second answer to one request.
3. Helpers never wait on each other in a circle. The fault that would complete one fails at once, changes nothing and names the circle, and no other fault is blamed for one.
4. No thread is forgotten. A parked thread waits on a request that can still be answered, and hears exactly once how its wait ended.
5. A helper is as urgent as the most urgent thread that waits on it, directly or through other helpers, and keeps nothing that it borrowed once that wait ends.
6. No frame is lost or handed back twice.
7. An answer never changes a present page's frame. Each frame of an accepted answer is either installed or reported spare, exactly once.
8. Reading ahead never parks a thread or changes an urgency. A helper never receives it before a request that a thread waits on.

## Other rules
- A region has one helper, which can be any thread.
- Requests that have waiters are received, and a request's waiters are woken, most urgent first, whichever of the tile's pages they touched. Among equals, the one that has waited longest at that urgency goes first. A wait counts from the fault, or from the last change of urgency since then. So a steady stream of urgent faults can starve the rest, and any steady stream can starve reading ahead.
- The events for a removed or replaced region come in no promised order of pages.
- When a request's last waiter leaves, the request is withdrawn if its helper hasn't received it, even if it began as reading ahead. Otherwise it stays, lends no urgency, and its answer is still accepted.
- Reading a tile ahead again leaves its request where it is in the queue.
- A range that ends before it starts is empty. Reading ahead in an unknown region is a misuse even if the range is empty.
- A refusal isn't remembered. The next fault on that tile asks again, and so does reading it ahead. The tile's present pages stay.
- After a fault fails with a circle, the other threads in it stay parked. The thread that faulted is still running, and releases them by answering or refusing its requests.
- A chain's length has no limit.
- A parked thread can't fault, receive or answer. But an outdated answer is reported as outdated whoever gives it, even a helper that has been removed, and however many frames it has. The number of frames is checked last.
- An answer to a request from another dispatcher is reported as outdated, unless it matches one in progress here in every part.
- A thread that's removed while it's parked gets no event, which is the one exception to rule 4.
- A region stays until it or its helper is removed, even if its address space has no threads left.
- A new region may not overlap another, and a region can't be split or resized.
- Frames are opaque. The dispatcher doesn't check whether one is supplied for two pages, even in one answer, and would then hand it back once for each.

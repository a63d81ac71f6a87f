# Notes

## Open questions
None.

## What must always hold
1. However many threads fault on a tile, its helper has exactly one request outstanding for it. However often a tile is read ahead, it never has two.
2. An answer for a removed or replaced region never installs a page, and nor does a second answer to one request.
3. Helpers never wait on each other in a circle. The fault or handover that would complete one fails at once, changes nothing and names the circle, and no other is blamed for one.
4. No thread is forgotten. A parked thread waits on a request that can still be answered, and hears exactly once how its wait ended.
5. A helper is as urgent as the most urgent thread that waits on it, directly or through other helpers, and keeps nothing that it borrowed once that wait ends.
6. No frame is lost, and each is handed back once for each page that it was supplied for.
7. An answer never changes a present page's frame. Each frame of an accepted answer is either installed or reported spare, exactly once.
8. Reading ahead never parks a thread or changes an urgency. A helper never receives it before a request that a thread waits on.
9. A handover never releases a page or changes its frame.
10. Once a region has been handed over, no answer to one of its requests that was received before then installs a page or wakes a thread.
11. Reading ahead never panics over its range, and asks for just what the part of the range inside the region would.
12. When no request is outstanding, the memory kept for requests doesn't grow with how many there have been. It's at most 5 MB.
13. Giving memory back changes no result or event. An answer that's outdated stays outdated.

## Other rules
- A region has one helper, which can be any thread.
- Requests that have waiters are received, and a request's waiters are woken, most urgent first, whichever of the tile's pages they touched. Among equals, the one that has waited longest at that urgency goes first. A wait counts from the fault, or from the last change of urgency since then. So a steady stream of urgent faults can starve the rest, and any steady stream can starve reading ahead.
- A request that's handed over counts as made by the handover, so it goes behind its equals at the new helper. If the handover also lowers the urgency of a request that was already there, that one goes behind those that moved. A thread, or a request of another region, keeps its place if its urgency ends up the same.
- The events for a removed or replaced region come in no promised order of pages, and those for a handover in no promised order of threads.
- When a request's last waiter leaves, the request is withdrawn if its helper hasn't received it, even if it began as reading ahead, or an earlier helper had received it. Otherwise it stays, lends no urgency, and its answer is still accepted unless the region is handed over first.
- Reading a tile ahead again leaves its request where it is in the queue.
- A range that ends before it starts is empty. Reading ahead in an unknown region is a misuse even if the range is empty.
- A refusal isn't remembered. The next fault on that tile asks again, and so does reading it ahead. The tile's present pages stay.
- After a fault fails with a circle, the other threads in it stay parked. The thread that faulted is still running, and releases them by answering or refusing its requests.
- A chain's length has no limit.
- A parked thread can't fault, receive or answer. But an outdated answer is reported as outdated whoever gives it, even a helper that has been removed, and however many frames it has. The number of frames is checked last.
- An answer to a request from another dispatcher is reported as outdated, unless it matches one in progress here in every part.
- A thread that's removed while it's parked gets no event, which is the one exception to rule 4.
- A region stays until it or its helper is removed, even if its address space has no threads left.
- A new region may not overlap another, and a region can't be split or resized.
- Frames are opaque. One may rightly serve several pages, even in one answer, so the dispatcher doesn't check them.

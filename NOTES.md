# Notes

## Open questions
None.

## What must always hold
1. A tile never has two outstanding requests, however many threads fault on it and however often it's read ahead.
2. An outdated answer never installs a page or wakes a thread, and it stays outdated. An answer is outdated once its region has been removed or replaced, once its request has had an answer accepted, or if its region has been handed over since the request was received.
3. Helpers never wait on each other in a circle. The fault or handover that would complete one fails at once, changes nothing and names the circle, and no other is blamed for one.
4. No thread is forgotten. A parked thread waits on a request that can still be answered, and hears exactly once how its wait ended, unless the thread itself is removed.
5. A helper is as urgent as the most urgent thread that waits on it, directly or through other helpers, and keeps nothing that it borrowed once that wait ends.
6. No frame is lost. Each frame of an accepted answer is handed back once for each page that it was supplied for: as spare if the page was present, and otherwise when the page is evicted or its region goes. Until then the page keeps that frame, through any answer or handover.
7. Reading ahead never parks a thread, changes an urgency or panics over its range, and asks for just what the part of the range inside the region would. A helper never receives it before a request that a thread waits on.
8. When no request is outstanding, the memory kept for requests is at most 5 MB, however many there have been. Giving the rest back changes no result or event.

## Other rules
- Among requests or waiters of equal urgency, the one that has waited longest at that urgency goes first, whichever of a tile's pages it touched. A wait counts from the fault, or from the last change of urgency since then.
- If a handover lowers the urgency of a request that its new helper already had, that request goes behind its equals that moved. A thread, or a request of another region, keeps its place if its urgency ends up the same.
- The events for a removed or replaced region come in no promised order of pages, and those for a handover in no promised order of threads.
- When a request's last waiter leaves, the request is withdrawn if its helper hasn't received it, even if it began as reading ahead, or an earlier helper had received it. Otherwise it stays, lends no urgency, and its answer is still accepted unless the region is handed over first.
- Reading a tile ahead again leaves its request where it is in the queue.
- A range that ends before it starts is empty. Reading ahead in an unknown region is a misuse even if the range is empty.
- A refusal isn't remembered, so the next fault on that tile asks again. The tile's present pages stay.
- After a fault fails with a circle, the other threads in it stay parked. The thread that faulted is still running, and releases them by answering or refusing its requests.
- A chain's length has no limit.
- A parked thread can't fault, receive or answer. But an outdated answer is reported as outdated whoever gives it, even a helper that has been removed, and however many frames it has. The number of frames is checked last.
- A region can't be split or resized.

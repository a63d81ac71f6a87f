# Notes

## Open questions
- **Can any thread be a helper?** SPEC.md speaks of "ordinary tasks", so a helper is just a thread that a region names. A region has one helper, and not a pool of them. With a pool, a circle would only be fatal once every member was in one.
- **Should the threads that wait on a replaced region fail?** They're told to try again, since their page is still mapped. Those on a removed region fail.
- **Should ids be tied to their dispatcher?** Every dispatcher numbers them from 0, and a copy carries on from the same numbers. So another dispatcher's region id removes whichever region has that number here, and its request is accepted if one in progress here has the same ids, page and offset. `Dispatcher.new` could take a tag to put in each id, and a Dispatcher could be made uncopyable, which would rule out snapshots.
- **Can one answer be delivered twice, with the same frame?** It's taken that a helper gives up a frame once it's accepted. A repeat is outdated like any second answer, so a caller that then frees the frame would free a page that's in use. A third answer, such as `:repeated`, could say so, but every caller's `match` would need it.
- **Should a chain's length be limited?** It isn't, so no fault fails for being nested too deep, but one call can walk the whole chain. A limit would bound that time, and would refuse faults that complete no circle.

## What must always hold
1. However many threads fault on a page, its helper has exactly one request outstanding for it.
2. An answer for a removed or replaced region never installs a page, and nor does a second answer to one request.
3. Helpers never wait on each other in a circle. The fault that would complete one fails at once, changes nothing and names the circle, and no other fault is blamed for one.
4. No thread is forgotten. A parked thread waits on a request that can still be answered, and hears exactly once how its wait ended.
5. A helper is as urgent as the most urgent thread that waits on it, directly or through other helpers, and keeps nothing that it borrowed once that wait ends.
6. No frame is lost or handed back twice.

## Other rules
- Requests are received, and a request's waiters are woken, most urgent first. Among equals, the one that has waited longest at that urgency goes first. A wait counts from the fault, or from the last change of urgency since then. So a steady stream of urgent faults can starve the rest.
- The events for a removed or replaced region come in no promised order of pages.
- When a request's last waiter leaves, the request is withdrawn if its helper hasn't received it. Otherwise it stays, lends no urgency, and its answer is still accepted.
- A refusal isn't remembered. The next fault on that page asks again.
- After a fault fails with a circle, the other threads in it stay parked. The thread that faulted is still running, and releases them by answering or refusing its requests.
- A parked thread can't fault, receive or answer. But an outdated answer is reported as outdated whoever gives it, even a helper that has been removed.
- An answer to a request from another dispatcher is reported as outdated, unless it matches one in progress here in every part.
- A thread that's removed while it's parked gets no event, which is the one exception to rule 4.
- A region stays until it or its helper is removed, even if its address space has no threads left.
- A new region may not overlap another, and a region can't be split or resized.
- Frames are opaque. The dispatcher doesn't check whether one is supplied for two pages, and would then hand it back once for each.

# Notes

## Open questions
- **Can any thread be a helper?** SPEC.md speaks of "ordinary tasks", so a helper is just a thread that a region names. A region has one helper, and not a pool of them. With a pool, a circle would only be fatal once every member was in one.
- **Should the threads that wait on a replaced region fail?** They're told to try again, since their page is still mapped. Those on a removed region fail.

## What must always hold
1. However many threads fault on a page, its helper has exactly one request outstanding for it.
2. An answer for a removed or replaced region never installs a page, and nor does a second answer to one request.
3. Helpers never wait on each other in a circle. The fault that would complete one fails at once, changes nothing and names the circle, and no other fault is blamed for one.
4. No thread is forgotten. A parked thread waits on a request that can still be answered, and hears exactly once how its wait ended.
5. A helper is as urgent as the most urgent thread that waits on it, directly or through other helpers, and keeps nothing that it borrowed once that wait ends.
6. No frame is lost or handed back twice.

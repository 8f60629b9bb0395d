# Notes

## Open questions
SPEC.md is a short brief. These are the answers that the service gives until the owner says otherwise.

- **How many times may a request be passed over?** Three, unless the `PASS_LIMIT` setting says otherwise. A request keeps the limit that it was made under.
- **What does a part cover?** Slots, which are places on the car, and so whichever part is in them. A bumper that covers the floor also covers a floor panel that's designed next year.
- **What are "the confirmed parts"?** The service's record of the car, which changes only when a mechanic confirms a step. A mechanic may confirm any step that's physically possible, even one that wasn't in the plan.
- **Are readings private?** No. Everyone with an account sees every run, so an engineer can compare with a colleague's baseline.
- **Can a wrong part description be corrected?** Only while the part is off the car and no open request names it.

## Rules that must always hold
1. A run is released only when the confirmed parts match its request exactly, and the car can't change while it's released.
2. No step removes a part while another still covers it, or fits a part under another or into a slot that's taken.
3. Following the steps that I'm given leaves the car exactly as the request asks.
4. My request is passed over no more than the set number of times, and is never lost.
5. Readings belong to the run that was released, and nothing changes my request or its readings afterward.
6. The difference that I'm shown is my reading minus that of the run I named.
7. Only a mechanic confirms steps and releases a run, and only an operator records readings.

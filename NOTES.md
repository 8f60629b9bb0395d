# Notes

## Open questions
SPEC.md is a short brief. These are the answers that the service gives until the owner says otherwise.

- **How many times may a request be passed over?** Three, unless the `PASS_LIMIT` setting says otherwise. A request keeps the limit that it was made under.
- **What does a part cover?** Slots, which are places on the car, and so whichever part is in them. A bumper that covers the floor also covers a floor panel that's designed next year.
- **What are "the confirmed parts"?** The service's record of the car, which changes only when a mechanic confirms a step. A mechanic may confirm any step that's physically possible, even one that wasn't in the plan.
- **Are readings private?** No. Everyone with an account sees every run, so an engineer can compare with a colleague's baseline.
- **Can a wrong part description be corrected?** Yes, at any time, unless the car or an open request would then be impossible to build, or a covered slot would be left with no part.
- **Should a correction that uncovers a part need a second look?** It doesn't get one. A correction replaces the whole description, so one that leaves out `covers`, or moves a part to a slot that nothing covers, lets a mechanic take that part off at once. A part's own `slot` may be any name, so a misspelled one counts as a new, uncovered slot. The alternatives are a fixed list of slots, or a mechanic's approval for such changes.
- **How long are runs kept, and how much may one person use?** Runs are kept for ever, in memory, and nobody has a quota of their own. So one engineer can take all 500 places in the queue, keep the crew's writes waiting with corrections while it's full, or fill the memory by requesting and canceling. With 256 MB that takes about 7,000 of the largest requests. Writes then start to get 507, and only more memory cures it. The alternatives are quotas for each person, and keeping ended runs on disk or for a set time.
- **What if someone forgets their password?** The service sends no mail, so the admin removes the account and adds it again. Their earlier runs then no longer count as their own. An admin is replaced by restarting with a new `ADMIN_NAME`, and the new one then removes them.

## Rules that must always hold
1. A run is released only when the confirmed parts match its request exactly, and the car can't change while it's released.
2. No step removes a part while another still covers it, or fits a part under another or into a slot that's taken.
3. Following the steps that I'm given leaves the car exactly as the request asks.
4. My request is passed over no more than the set number of times, and is never lost. It keeps its place in the queue, its limit and its count until it starts or is canceled.
5. Readings belong to the run that was released, and nothing changes my request or its readings afterward.
6. The difference that I'm shown is my reading minus that of the run I named.
7. Only a mechanic confirms steps and releases a run, and only an operator records readings or takes a release back.
8. The car, and each request that's waiting or under way, can always be built: no two parts share a slot, and none cover each other in a ring.
9. Nobody requests a run in my name, and only I or an operator can cancel mine.
10. Each slot that a part covers has some part in the catalog that goes in it, so misspelling or renaming a slot can't leave a cover over nothing.

## Other rules
- The next run is the one with the shortest changeover from the car as it is. Later changeovers and wind speeds aren't considered.
- A request is passed over when a later one starts its changeover. That still counts if the later one is then canceled.
- A request lists the whole car, so a fitted part that it leaves out comes off.
- A request is refused if two of its parts share a slot, or some cover each other in a ring.
- To rename a covered slot, take it out of each part's `covers` before moving its last part, and then put the new name in.
- At startup, the log names any saved part that covers a slot with no part. It stays that way until someone corrects it.
- Parts are never removed from the catalog. A correction applies at once, even to a changeover in progress.
- A new service's car has no parts. Mechanics may confirm steps while no run is under way, which is how they record what's on it.
- Canceling a run leaves the car as it is. An engineer can't edit a request, and a new one goes to the back of the queue.
- A comparison run may be anyone's, at any wind speed, and needn't have been measured yet. A canceled one can't be named. If it's canceled later, there's no difference to show.
- Readings are final. Each is within a billion of zero, and one with more than six decimal places is refused, not rounded.
- A wind speed is 0 to 1,000 km/h, with at most one decimal place. A step takes 1 to 10,000 whole minutes.
- The name of a part, a slot or a channel is 1 to 64 of a-z, 0-9, - and _.
- The quotas are 200 parts on the car or in a request, 20 covered slots for a part, 500 waiting requests, 500 channels for a run, 2,000 bytes for a note and 100,000 parts in the catalog.
- Someone may have several roles. The admin starts with none, and can't remove their own account or a later admin's.
- A removed engineer's runs stay, with their name, and an operator can cancel any that are open.

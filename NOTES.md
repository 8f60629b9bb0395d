# Notes

## Rules that must always hold
1. A run is released only when the confirmed parts match its request exactly, and the car can't change while it's released.
2. No step removes a part while another still covers it, or fits a part under another or into a slot that's taken.
3. Following the steps that I'm given leaves the car exactly as the request asks.
4. My request is passed over no more than the set number of times, and is never lost. It keeps its place in the queue, its limit and its count until it starts or is canceled.
5. Each of my speeds gets readings once at most, and only while my run is released with exactly my parts. Nothing changes or loses my request or its readings afterward.
6. The difference that I'm shown is my reading minus that of the run I named. A point's is at that same speed, and never at another.
7. Only a mechanic confirms steps and releases a run, and only an operator records readings or takes a release back.
8. The car, and each request that's waiting or under way, can always be built: no two parts share a slot, and none cover each other in a ring.
9. Nobody requests a run in my name, and only I or an operator can cancel mine.
10. Each slot that a part covers has some part in the catalog that goes in it, so misspelling or renaming a slot can't leave a cover over nothing.
11. Nobody but a mechanic can open a slot, or make a part stop covering another.
12. A description that's refused changes nothing: not the catalog, and not my steps.
13. No password or token appears in the log, even one that I send in place of an id.
14. My run is `measured` just when every speed that I asked for has readings.
15. When I name a run, no other run starts in its place.
16. Only an operator can name the run that starts.
17. A start that's refused changes nothing.
18. A write never goes ahead while ignoring a field or a query that I sent.
19. Within a day, a retry with the same key never repeats a change to the crew, the catalog, the car or the runs.

## Other rules
- Unless an operator names one, the next run is the one with the shortest changeover from the car as it is. Later changeovers and wind speeds aren't considered.
- A request may be passed over three times, unless the `PASS_LIMIT` setting says otherwise. It keeps the limit that it was made under.
- A request is passed over when a later one starts its changeover, whether it was chosen or named. That still counts if the later one is then canceled.
- Nobody may name a run past a request that has no passes left, so that one has to start or be canceled first. With `PASS_LIMIT=0`, only the oldest can be named.
- A call that names a run is refused, in this order, with 403 `wrong_role` for anyone but an operator, 409 `tunnel_busy`, 400 with `field` "run" for an id that isn't a run's, 409 `not_waiting` for a run that has ended, and 409 `pass_limit` if an earlier request has no passes left. That message gives the oldest such request, which can itself be named.
- No body, `{}` or a null `run` names no run, but "" is an id that isn't a run's. A malformed body, an unknown field or a `run` that isn't text gets its 400 before the role is checked.
- A request lists the whole car, so a fitted part that it leaves out comes off.
- A request gives either `wind_kph` or `sweep_kph`, a list of 2 to 20 different speeds. 140 and 140.0 are the same speed, and a null counts as left out. Both fields, neither or a bad list gets 400, whoever sends it. Its `field` is "wind_kph" for neither, and otherwise points into "sweep_kph".
- A sweep takes one place in the queue, has one changeover, and counts as one pass.
- The operator records one speed at a time, in any order. A sweep's readings have to give `wind_kph`, and a single-speed run's may. A speed that's left out or wasn't requested gets 400, with `field` "wind_kph", and one that has readings gets 409 `already_measured`, but only if no other refusal applies. A value that can't be a wind speed at all, such as 1000.1, gets its 400 first, like any other malformed body.
- Handing the car back or canceling keeps the readings so far. Once a sweep has been handed back, its engineer can cancel it, as in any other changeover.
- A request is refused if two of its parts share a slot, or some cover each other in a ring.
- A part covers slots, which are places on the car, and so whichever part is in them. A bumper that covers the floor also covers a floor panel that's designed next year.
- Every description, new or corrected, has to give `covers`, whoever sends it. `[]` says that the part covers nothing. If it's left out or null, the answer is 400, with `field` "covers".
- A wrong description can be corrected at any time, within rule 11, unless the car or an open request would then be impossible to build, or a covered slot would be left with no part.
- To open a slot is to put a part, new or corrected, in a slot that no part in the catalog went in just before. So a slot that has lost its last part has to be opened again.
- A correction uncovers a part if some part in the catalog covered it before and doesn't afterward, whether or not either is on the car, and even if another still does. Dropping a slot from `covers` can do that, and so can moving a part. Dropping a slot that no part goes in doesn't.
- An engineer who isn't also a mechanic gets 403 `needs_mechanic` for either, but only if no other refusal applies. The message names the new slot if there is one, and otherwise a part that would be uncovered. Nothing waits for approval: a mechanic sends the description instead.
- To rename a covered slot, a mechanic takes it out of each part's `covers` before moving its last part, and then puts the new name in.
- At startup, the log names any saved part that covers a slot with no part. It stays that way until someone corrects it.
- Parts are never removed from the catalog. A correction applies at once, even to a changeover in progress.
- The confirmed parts are the service's record of the car, which changes only when a mechanic confirms a step. A mechanic may confirm any step that's physically possible, even one that wasn't in the plan.
- A new service's car has no parts. Mechanics may confirm steps while no run is under way, which is how they record what's on it.
- Canceling a run leaves the car as it is. An engineer can't edit a request, and a new one goes to the back of the queue.
- A comparison run may be anyone's, and needn't have been measured yet. A canceled one can be named only if it has some readings, and then only its speeds with readings count.
- If either run is a sweep, they have to share a speed, or the request gets 409 `no_shared_speed`. That comes after every other refusal, including `queue_full`. If the named run is canceled later, the request stands, and speeds that it never measured have no difference.
- A point has a `difference` as soon as both runs have readings at its speed, even if either is unfinished or canceled.
- `comparison.difference` is only for a single-speed run. Against another single-speed run it's there even if their speeds differ, and against a sweep it's the point's.
- `comparison.wind_kph` is there only if the named run asked for a single speed. A sweep that was cut short after one speed is still a sweep.
- A run that was saved before there were sweeps has one point, whose `measured_at` is its `ended_at` if it was measured.
- Readings aren't private. Everyone with an account sees every run, so an engineer can compare with a colleague's baseline.
- Readings are final. Each is within a billion of zero, and one with more than six decimal places is refused, not rounded.
- A wind speed is 0 to 1,000 km/h, with at most one decimal place. A step takes 1 to 10,000 whole minutes.
- The name of a part, a slot or a channel is 1 to 64 of a-z, 0-9, - and _.
- The quotas are 200 parts on the car or in a request, 20 covered slots for a part, 500 waiting requests, 500 channels for each speed of a run, 2,000 bytes for a note and 100,000 parts in the catalog.
- Nobody has a quota of their own, since the admin picks the crew. Runs are kept for ever.
- A write's 400 for an unknown field or a query comes where a malformed body's does: after a stranger's 401, the 403 on an admin's route and a 413, and before `wrong_role`, a 404 or a 409.
- A `?` with nothing after it isn't a query. A write that has both a query and a bad body is told of the query.
- A login may be JSON or a form. One that lacks its name or password is told that before any unknown field, and an unknown field is refused before the password is checked.
- The log shows the id in a signed-in write's address only if a run or an account has that id when the write arrives, whether or not it's then refused. So it doesn't show it again for a retry of an account's removal.
- Someone may have several roles. The admin starts with none, and can't remove their own account or a later admin's.
- The service sends no mail, so if someone forgets their password, the admin removes the account and adds it again. Their earlier runs then no longer count as their own. An admin is replaced by restarting with a new `ADMIN_NAME`, and the new one then removes them.
- A removed engineer's runs stay, with their name, and an operator can cancel any that are open.

# Notes

## Rules that must always hold
1. A run is released only when the confirmed parts match its request exactly, and the car can't change while it's released.
2. No step removes a part while another still covers it, or fits a part under another or into a slot that's taken.
3. My request is passed over no more than the set number of times, and is never lost. It keeps its place in the queue, its limit and its count until it starts or is canceled.
4. Following the steps that I'm given leaves the car exactly as the request asks.
5. The car, and each request that's waiting or under way, can always be built: no two parts share a slot, and none cover each other in a ring.
6. Each slot that a part covers has some part in the catalog that goes in it, so misspelling or renaming a slot can't leave a cover over nothing.
7. Each of my speeds gets readings once at most, and only while my run is released with exactly my parts. My run is `measured` just when they all have readings. Nothing changes or loses my request or its readings once they're saved.
8. The difference that I'm shown is my reading minus that of my comparison run. A point's is at that same speed, and never at another.
9. Nobody requests a run in my name, and only I or an operator can cancel mine.
10. Only a mechanic confirms steps, releases a run, opens a slot or makes a part stop covering another.
11. Only an operator records readings, takes a release back or names the run that starts. When they name one, no other starts in its place.
12. A description or a start that's refused changes nothing.
13. A write never goes ahead while ignoring a field or a query that I sent.
14. Within a day, a retry with the same key never repeats a change to the crew, the catalog, the car or the runs.
15. No password or token appears in the log, even one that I send in place of an id.

## Other rules
These are the ones that neither SPEC.md nor README.md gives.

### The catalog
- Parts are never removed. A correction applies at once, even to a changeover in progress.
- A description with a field left out or null gets 400, with that `field`, whoever sends it.
- To open a slot is to put a part in it when no part goes there, so a slot that has lost its last part has to be opened again.
- A correction uncovers a part even if neither it nor its cover is on the car, and even if another part still covers it. Dropping a slot that no part goes in uncovers nothing.
- `needs_mechanic` comes after every other refusal. Its message names the new slot if there is one, and otherwise a part that would be uncovered. Nothing waits for approval: a mechanic sends the description instead.
- To rename a covered slot, a mechanic takes it out of each part's `covers` before moving its last part, and then puts the new name in.
- At startup, the log names any saved part that covers a slot with no part. It stays that way until someone corrects it.

### Requests and comparisons
- 140 and 140.0 are the same speed, and a null `wind_kph` or `sweep_kph` counts as left out. Both fields, neither or a bad list gets 400, whoever sends it. Its `field` is "wind_kph" for neither, and otherwise points into "sweep_kph".
- A comparison run may be anyone's, and needn't have been measured yet. A canceled one has to have some readings, and only its speeds with readings count.
- `no_shared_speed` comes after every other refusal, including `queue_full`.
- If its comparison run is canceled later, a request stands.
- `comparison.wind_kph` is there only if the comparison run asked for a single speed. A sweep that was cut short after one speed is still a sweep.

### The tunnel
- The service's choice doesn't consider wind speeds or later changeovers.
- A pass still counts if the run that started is then canceled.
- A `run` of "" is an id that isn't a run's, so it doesn't get the service's choice.
- A new service's car has no parts. A mechanic's step needn't be in the plan, and no run has to be under way.
- Canceling a run leaves the car as it is.
- Readings for a speed that wasn't requested, or a sweep's with no speed, get 400 with `field` "wind_kph", and those for a speed that has some get 409 `already_measured`. These come after every other refusal. A value that can't be a wind speed at all, such as 1000.1, gets its 400 first, like any other malformed body.

### Limits
- A reading is within a billion of zero, and one with more than six decimal places is refused, not rounded.
- A wind speed is 0 to 1,000 km/h, with at most one decimal place. A step takes 1 to 10,000 whole minutes.
- The name of a part, a slot or a channel is 1 to 64 of a-z, 0-9, - and _.
- The quotas are 200 parts on the car or in a request, 20 covered slots for a part, 500 waiting requests, 500 channels for each speed of a run, 2,000 bytes for a note and 100,000 parts in the catalog. Nobody has a quota of their own, since the admin picks the crew.

### Writes and the log
- A write's 400 for an unknown field or a query comes where a malformed body's does: after a stranger's 401, the 403 on an admin's route and a 413, and before `wrong_role`, a 404 or a 409.
- A `?` with nothing after it isn't a query. A write that has both a query and a bad body is told of the query.
- The log shows an id only if a run or an account has it when the write arrives, so a retry of an account's removal doesn't show it again.

### Accounts
- A login may be JSON or a form. One that lacks its name or password is told that before any unknown field, and an unknown field is refused before the password is checked.
- The admin starts with no roles, and can't remove their own account or a later admin's.
- A removed engineer's runs stay, with their name.
- The service sends no mail, so if someone forgets their password, the admin removes the account and adds it again. Their earlier runs then no longer count as their own.

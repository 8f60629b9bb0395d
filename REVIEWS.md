# Reviews

## 2027-01-07, of 6787113
I found no bug in the queue, the steps, releases, readings or roles, and one small one in retries.

### Bugs
1. **A retry on two account routes doesn't get the reply that README.md promises.** Nothing is lost
   or done twice.
   - Input: the admin sends `POST /crew` with `{"name":"kim","password":"a long password","roles":[]}`
     and an `idempotency-key` header, and then sends the same again.
   - Right answer: the first reply, a 201 with Kim's `id`. README.md says "The retry gets the first
     reply, or 409 `already_done` if that was over 1 MiB", and this one is 66 bytes.
   - It did: 409 `already_done`, with no `id`. Likewise, a retry of `POST /password` gets 401
     `bad_key`, and not the 200 with the new `token`.

### Gaps for the owner to decide
I saw each of these. They look deliberate, but could hurt someone.
- **An engineer's wrong description can still give wrong steps.** Eve adds bumper2 in slot nose with
  `covers` of `[]`, which gets 201. With that on the car, a floor swap's steps are just to remove
  floor-a and fit floor-b. She can also move the fitted bumper to slot tail, if that's in use, and a
  second bumper is then accepted in nose. Should a mechanic have to check these too?
- **An operator can't get past a request that has no passes left,** even if its part is in the paint
  shop, as in the ticket. It has to run or be canceled. Three later runs that were named and then
  canceled before any step used up its passes, and a restart with `PASS_LIMIT=100` gave none back.
  NOTES.md has this as its open question.
- **A run that's named in the address is ignored.** `POST /tunnel/next?run=ID` with no body gets 200,
  and starts the service's choice. Only canceling undoes a start, and that run's engineer then has
  to ask again.
- **A mistyped reading is final.** A second one for that speed is refused, and comparisons use the
  first.
- **A difference can be across two speeds.** A single-speed run at 200 that's compared with one at
  140 gets a `comparison.difference`. Only `comparison.wind_kph` shows that the speeds differ.
- **Forgetting a password costs an engineer their runs.** After her account is removed and added
  again, Eve's `?mine=true` is empty, and she gets 403 for canceling her waiting request.
- **Full memory stops a sweep partway.** At 256 MB, readings got 507 in the 137th of the largest
  sweeps, and `GET /runs` then got 503, even with `limit=1`. With an `idempotency-key` on each
  reading, the 507 came in the 54th, though README.md gives about 130. A restart with more memory
  mended both.

### What I tried
All of it was on the built program, and it behaved as documented apart from the above.
- About 29,000 random actions against a model of my own, at pass limits of 0 to 3 and with restarts.
  That compared what's accepted, the queue, each plan and its minutes, and each difference.
- Eight callers at once, who retried with keys through 20 kills. None of 639 requests or their
  readings was lost or doubled, and nobody was passed over too often.
- Odd bodies for naming a run (repeated fields, other content types, chunks and reused keys), the
  edges of speeds and readings, odd names and notes, paging, and README.md's examples.
- Strangers, wrong roles, removed accounts and replaced admins. No password or token was in the log.
- Data from the build before sweeps, with runs that were waiting, released, measured and canceled.
- Data files that were cut short, damaged, missing or behind a link, and a second server on them.
- 500 requests of 200 parts, where choosing a run or correcting a part took 0.35 s, and full memory.

I didn't try a full disk, a clock that's set back or a catalog of 100,000 parts.

## 2027-01-07, of eda0934
This second review looked where the first didn't. I found one small bug, in the log, and none in the
queue, the steps, releases or readings.

### Bugs
1. **A token or password that's sent in place of an id reaches the log.** It takes a slip by someone
   who's signed in, on a route that writes. A login's reply has both an `id` and a `token`, so a
   script could take the wrong one.
   - Input: the admin signs in. To give themselves a role, they send `PUT /crew/TOKEN/roles` with
     `{"roles":["operator"]}`, where TOKEN is the login's `token` and should have been its `id`.
   - Right answer: 404, with no token in the log. Rule 13 in NOTES.md is "No password or token
     appears in the log", with no exception.
   - It did: 404, and logged the whole token, in
     `audit: attempt … PUT /crew/:id/roles caller … on TOKEN`. I copied it from the log, and
     `GET /crew` with it got 200. `POST /runs/TOKEN/cancel` logs one too, and
     `DELETE /crew/eve%20long%20password` logs `"eve~20long~20password"`.

### Gaps for the owner to decide
I saw each of these too, and the first review doesn't list them.
- **Canceling and releasing ignore their bodies.** An operator who means to skip one speed sends
  `{"wind_kph":180}` to `POST /runs/ID/cancel`. That gets 200, and ends the whole sweep for good.
  `POST /runs/ID/release` with `{"released":false}` releases the run. Should these get 400, as an
  unknown field does on the routes that take a body?
- **An `idempotency-key` lasts a day, and README.md gives no limit.** A keyed `POST /runs` that was
  sent again 26 hours later, on a simulated clock, queued a second run.
- **An engineer can add a cover that she can't take back.** Eve says that floor-b covers nose, where
  the bumper goes: 200. A request for both then gets 409 `unbuildable`, and her correction gets 403
  `needs_mechanic`.
- **A new part in the wrong slot is accepted, if that slot is in use.** Eve adds floor-c in tail: 201.
  With it and the bumper on the car, the next changeover begins by removing floor-c. That's another
  way to the first review's wrong steps.
- **`GET /healthz` says `ok` while nothing can be saved,** as with a full disk, or after the data
  folder is moved.

### What I tried
All of it behaved as documented apart from the above. It was on the built program, but for the last
line.
- A catalog of 100,000 parts with 500 of the largest requests waiting: moves, covers, 22 callers at
  once, paging and a kill. The slowest call by itself took 0.6 s, and the restart 1.6 s.
- Every page of 210 compared sweeps, at three sizes up to 20 speeds of 500 channels.
- 30,816 measured runs, which filled 128 MB, and restarts with the same memory, less and more. No
  run was lost, and each difference was right.
- Passwords and tokens in queries, headers, field names, malformed bodies and a login's `name`.
- Odd passwords and settings, admins' names that were used before, readings with exponents or a
  repeated channel, odd queries and very long ids.
- A data folder that was copied, moved, removed or replaced while in use. The copy opened, and
  otherwise writes got 503 within about a second. Copying older files over the live ones went
  unnoticed until the next start, which refused them as damaged.
- Data from the first build, with a stray cover and two admins. Two older builds then refused the
  newer data, and left it whole.
- In simulation, a full disk partway through a sweep, and a clock set back two days, each with a
  restart. Nothing was lost or reordered.

# Reviews

## 2027-01-07, of 6787113
I found no bug in the queue, the steps, releases, readings or roles, and one small one in retries.

### Bugs
1. **A retry on two account routes doesn't get the reply that README.md promises.** Nothing is lost
   or done twice.
   - Input: the admin sends `POST /crew` with `{"name":"kim","password":"a long password","roles":[]}`
     and an `idempotency-key` header, and then sends the same again.
   - Right answer: the first reply, a 201 with Kim's `id`. README.md says "The retry gets the first
     reply, or 409 `already_done` if that was over 1 MiB", and this one is 66 bytes.
   - It did: 409 `already_done`, with no `id`. Likewise, a retry of `POST /password` gets 401
     `bad_key`, and not the 200 with the new `token`.

### Gaps for the owner to decide
I saw each of these. They look deliberate, but could hurt someone.
- **An engineer's wrong description can still give wrong steps.** Eve adds bumper2 in slot nose with
  `covers` of `[]`, which gets 201. With that on the car, a floor swap's steps are just to remove
  floor-a and fit floor-b. She can also move the fitted bumper to slot tail, if that's in use, and a
  second bumper is then accepted in nose. Should a mechanic have to check these too?
- **An operator can't get past a request that has no passes left,** even if its part is in the paint
  shop, as in the ticket. It has to run or be canceled. Three later runs that were named and then
  canceled before any step used up its passes, and a restart with `PASS_LIMIT=100` gave none back.
  NOTES.md has this as its open question.
- **A run that's named in the address is ignored.** `POST /tunnel/next?run=ID` with no body gets 200,
  and starts the service's choice. Only canceling undoes a start, and that run's engineer then has
  to ask again.
- **A mistyped reading is final.** A second one for that speed is refused, and comparisons use the
  first.
- **A difference can be across two speeds.** A single-speed run at 200 that's compared with one at
  140 gets a `comparison.difference`. Only `comparison.wind_kph` shows that the speeds differ.
- **Forgetting a password costs an engineer their runs.** After her account is removed and added
  again, Eve's `?mine=true` is empty, and she gets 403 for canceling her waiting request.
- **Full memory stops a sweep partway.** At 256 MB, readings got 507 in the 137th of the largest
  sweeps, and `GET /runs` then got 503, even with `limit=1`. With an `idempotency-key` on each
  reading, the 507 came in the 54th, though README.md gives about 130. A restart with more memory
  mended both.

### What I tried
All of it was on the built program, and it behaved as documented apart from the above.
- About 29,000 random actions against a model of my own, at pass limits of 0 to 3 and with restarts.
  That compared what's accepted, the queue, each plan and its minutes, and each difference.
- Eight callers at once, who retried with keys through 20 kills. None of 639 requests or their
  readings was lost or doubled, and nobody was passed over too often.
- Odd bodies for naming a run (repeated fields, other content types, chunks and reused keys), the
  edges of speeds and readings, odd names and notes, paging, and README.md's examples.
- Strangers, wrong roles, removed accounts and replaced admins. No password or token was in the log.
- Data from the build before sweeps, with runs that were waiting, released, measured and canceled.
- Data files that were cut short, damaged, missing or behind a link, and a second server on them.
- 500 requests of 200 parts, where choosing a run or correcting a part took 0.35 s, and full memory.

I didn't try a full disk, a clock that's set back or a catalog of 100,000 parts.

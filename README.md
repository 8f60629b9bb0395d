# Wind Tunnel Run Order

This HTTP service tells a wind tunnel's crew which run goes next, and which parts to change for it.
It orders engineers' requests so that less time goes on refitting the car.

1. An **engineer** requests a run, giving a wind speed and every part that the car should have.
2. The service picks the request with the shortest *changeover* from the car as it stands, and lists
   the steps. Each part goes in a *slot*, which is a place on the car, and may *cover* other slots.
   A bumper that covers the floor has to come off before any floor panel can.
3. A **mechanic** confirms each step, and then *releases* the run to the operator.
4. The **operator** records the readings. The engineer sees them, and their difference from any
   comparison run that they asked for.

It makes three promises. A run is released only when the confirmed parts match its request, no step
removes a part that's still covered, and a request is passed over only a set number of times.
[All three are proved](#whats-proved-and-whats-tested).

## Starting it

    stet build
    ADMIN_NAME=admin ADMIN_PASSWORD='a long password' tmp/main

It listens on port 8080, and keeps its data in the folder `data`. Leave it running, and paste the
next three examples into `bash` in another terminal, in order. They need `python3`, `curl` 7.82 or
later, and a service that has no data yet.

## A first run

Here Ann has all three roles, and swaps a floor that's under a bumper.

```sh
api=http://127.0.0.1:8080
field() { python3 -c "import json, sys; print(json.load(sys.stdin)['$1'])"; }
log_in() { token=$(curl -s $api/login --json "{\"name\":\"$1\",\"password\":\"$2\"}" | field token); }
call() { curl -s -X "$1" "$api$2" -H "Authorization: Bearer $token" ${3:+--json "$3"}; echo; }

log_in admin 'a long password'
call POST /crew '{"name":"ann","password":"wind in the wires","roles":["engineer","mechanic","operator"]}'
log_in ann 'wind in the wires'

# Describe the parts from the inside out, and record what's on the car.
call PUT /parts/floor-a '{"slot":"floor","covers":[],"fit_minutes":20,"remove_minutes":15}'
call PUT /parts/floor-b '{"slot":"floor","covers":[],"fit_minutes":20,"remove_minutes":15}'
call PUT /parts/bumper '{"slot":"nose","covers":["floor"],"fit_minutes":10,"remove_minutes":5}'
call POST /tunnel/steps '{"action":"fit","part":"floor-a"}'
call POST /tunnel/steps '{"action":"fit","part":"bumper"}'

base=$(call POST /runs '{"parts":["floor-a","bumper"],"wind_kph":140}' | field id)
trial=$(call POST /runs '{"parts":["floor-b","bumper"],"wind_kph":140,"compare_to":"'$base'"}' | field id)

call POST /tunnel/next    # the baseline, which needs no steps
call POST /runs/$base/release
call POST /runs/$base/readings '{"readings":{"drag_n":312.5}}'

call POST /tunnel/next    # the trial, with these four steps
call POST /tunnel/steps '{"action":"remove","part":"bumper"}'
call POST /tunnel/steps '{"action":"remove","part":"floor-a"}'
call POST /tunnel/steps '{"action":"fit","part":"floor-b"}'
call POST /tunnel/steps '{"action":"fit","part":"bumper"}'
call POST /runs/$trial/release
call POST /runs/$trial/readings '{"readings":{"drag_n":305.1}}'

call GET /runs/$trial     # its comparison has "difference":{"drag_n":-7.400000}
```

## A sweep

Ann goes on to measure the same car at three speeds, against her baseline. That takes one place in
the queue and one changeover, and counts as one pass.

```sh
sweep=$(call POST /runs '{"parts":["floor-b","bumper"],"sweep_kph":[100,140,180],"compare_to":"'$base'"}' | field id)
call POST /tunnel/next
call POST /runs/$sweep/release

# The speeds can go in any order.
call POST /runs/$sweep/readings '{"wind_kph":140,"readings":{"drag_n":305.3}}'
call GET /tunnel          # still released, with "speeds_left":[100.0,180.0]
call POST /runs/$sweep/readings '{"wind_kph":180,"readings":{"drag_n":504.6}}'
call POST /runs/$sweep/readings '{"wind_kph":100,"readings":{"drag_n":155.8}}'

call GET /runs/$sweep     # measured
```

Its `points` are in the order requested. The baseline only ran at 140, so only that point has a
`difference`.

```json
[
  {"wind_kph":100.0,"readings":{"drag_n":155.800000},"measured_at":"2027-01-07T09:12:00.000Z"},
  {"wind_kph":140.0,"readings":{"drag_n":305.300000},"measured_at":"2027-01-07T09:04:00.000Z","difference":{"drag_n":-7.200000}},
  {"wind_kph":180.0,"readings":{"drag_n":504.600000},"measured_at":"2027-01-07T09:08:00.000Z"}
]
```

Handing the car back or canceling keeps the points so far. A single-speed run has one point, and also
has its `wind_kph` and `readings` at the top. If either of two compared runs is a sweep, they have to
share a speed, or the request gets 409 `no_shared_speed`.

## Naming the next run

The service would choose the run that needs no steps, but the other one's engineer can only watch
before lunch. Ann names it, which only an operator can do.

```sh
quick=$(call POST /runs '{"parts":["floor-b","bumper"],"wind_kph":120}' | field id)
urgent=$(call POST /runs '{"parts":["floor-a","bumper"],"wind_kph":120}' | field id)

call POST /tunnel/next '{"run":"'$urgent'"}'    # four steps, and 50 minutes
call GET /queue           # the quick one keeps its place, with "times_passed":1
```

From there it's like any other run. With no body, `{}` or a null `run`, the service chooses. A call
that names a run gets the first of these refusals that applies, and then nothing starts or changes.

| Refusal | When |
|-|-|
| 400 | The body is malformed, or has an unknown field |
| 403 `wrong_role` | The sender isn't an operator |
| 409 `tunnel_busy` | A run is under way, even the named one |
| 400, with `field` "run" | The id isn't a run's |
| 409 `not_waiting` | The run is measured or canceled |
| 409 `pass_limit` | An earlier request has been passed over as often as its limit allows |

**Naming a run doesn't lift the pass limit.** It counts as a pass for each earlier request. A
`pass_limit` message gives the oldest request with no passes left, which has to start or be canceled
before any later one can.

## Routes

| Route | Who | What it does |
|-|-|-|
| `POST /login` | anyone | Takes `name` and `password`, and returns a bearer `token` |
| `POST /logout` | signed in | Ends the session |
| `POST /password` | signed in | Takes `old_password` and `new_password`, and returns a new `token` |
| `GET /crew`, `POST /crew` | admin | Lists people, or adds one with `name`, `password` and `roles` |
| `PUT /crew/:id/roles`, `DELETE /crew/:id` | admin | Sets someone's `roles`, or removes them |
| `PUT /parts/:name` | engineer, mechanic | Adds a part, or replaces all of its description: its `slot`, the slots that it `covers` (`[]` for none), `fit_minutes` and `remove_minutes`. All four are required |
| `GET /parts` | signed in | Lists the parts |
| `POST /runs` | engineer | Requests a run: every one of its `parts`, either `wind_kph` or a `sweep_kph` of 2 to 20 different speeds, and optionally `compare_to` and `note` |
| `GET /runs`, `GET /runs/:id` | signed in | Shows runs, newest first, with their `points` and `comparison`. `?mine=true` lists your own |
| `POST /runs/:id/cancel` | its engineer, operator | Cancels a run. While it's released, only an operator can |
| `GET /queue` | signed in | Lists the waiting requests, oldest first, with how often each was passed over |
| `GET /tunnel` | signed in | Shows the `car`, the current `run`, the `steps` and `minutes` that are left, and the run's `speeds_left` |
| `POST /tunnel/next` | mechanic, operator | Chooses the next run, and starts its changeover. Only an operator may name the `run` |
| `POST /tunnel/steps` | mechanic | Confirms a step: its `action` (`fit` or `remove`) and `part` |
| `POST /runs/:id/release` | mechanic | Gives the car to the operator, if its parts match |
| `DELETE /runs/:id/release` | operator | Hands the car back to the mechanics |
| `POST /runs/:id/readings` | operator | Records `readings`, a number for each channel, at one `wind_kph`, which a single-speed run may leave out. The last speed ends the run |
| `GET /healthz` | anyone | Says whether the service is up |

A run's `status` goes from `queued` to `changeover`, `released` and `measured`, or to `canceled`.
`/parts` and `/runs` come in pages of `limit` (up to 200), or fewer if the items are large. Pass a
page's `next` as `from`, until there's none. A refusal has an `error` code and a `message`.

A write refuses a field that it doesn't take with 400, names it in `field`, and changes nothing.
Canceling, releasing, handing the car back, removing an account and logging out take no fields, so
send them no body or `{}`. No write takes a query, so a POST, PUT or DELETE that has one gets 400 too.
A read skips any part of its query that it doesn't know.

Engineers can add a part to a slot that's in use, change minutes and add covers. Only a mechanic can
put a part in a slot that no part goes in yet, or make a part stop covering another, by dropping a
slot from `covers` or moving the part underneath. An engineer gets 403 `needs_mechanic` for those.

**The service can't see the real car,** so a wrong description that passes these rules still gives
wrong steps. If a new bumper is described with `covers` of `[]`, the steps will pull the floor from
under it.

## Retrying a write

Send an `idempotency-key` header, with a new key for each write, to make it safe to retry for one
day. The retry doesn't repeat the change, and gets the first reply, apart from these.

| A retry of | Gets | What to do |
|-|-|-|
| `POST /crew` | 409 `already_done`, even if it names someone else | The first person was added. Find their `id` in `GET /crew` |
| `POST /password` | 401 `bad_key`, since the change ended your token | Log in with the new password. If that's refused, your token had ended before the change, so use the old one |
| `POST /logout` | 401 `bad_key` | Nothing. You're logged out |
| `POST /login` | Another `token` | Use it. The first one works too |
| Any other write, once your token has ended | 401 `bad_key` | Log in, and retry with the same key |
| A write whose reply wasn't kept | 409 `already_done` | It was saved, so read the result with a `GET` |
| A write that was refused | Whatever it would get as a new call | Nothing was saved, and the key is still free |

A reply isn't kept if it's over 1 MiB, as it can be for the largest sweeps, or over 2,000 bytes once
half of the memory limit is in use. A different write under a used key gets 409 `key_reused`.
`/login`, `/logout` and `/password` don't look at the key, so under a new token each is a new call.

**A key lasts 24 hours from the write that used it,** and retries don't extend that. After that, the
same call is a new write, so a late `POST /runs` queues a second run. Before you retry that late,
check whether the first one was saved, as with `GET /runs?mine=true`.

## Keeping it running

These environment variables are its settings.

| Setting | Default | Meaning |
|-|-|-|
| `ADMIN_NAME`, `ADMIN_PASSWORD` | | The first account, which adds the others. Restart with a name that's never been used to add another admin, who can remove the earlier ones |
| `PASS_LIMIT` | 3 | How many times a new request may be passed over. 0 is first come, first served |
| `HOST`, `PORT` | 127.0.0.1, 8080 | Where it listens |
| `HOSTS` | | The host names that it answers to, once it's deployed |
| `DATA` | data | The folder for its data |
| `STET_MEMORY` | the container's or the machine's | Its memory limit, such as `2G` |

### Memory and disk

Runs are kept for ever, and they're all kept in memory as well as on disk. 256 MB holds about 7,000
of the largest requests. The log warns when half of the limit is in use, and at three quarters,
writes that add data get 507 and save nothing. Reads go on working, though one that shows a very
large sweep may get 503. Canceling runs frees nothing, so restart with a higher `STET_MEMORY`, on a
larger machine if need be, and send the writes again. A full disk also gives 507, and the log says
which it was. In that case, make room on `DATA`'s disk.

**Idempotency keys take memory too.** In a trial at 256 MB, with sweeps of 20 speeds and 500
channels, the first 507 came in the 147th sweep without keys. With a key on each speed's readings,
it came in the 54th.

**`GET /healthz` says `ok` even while nothing can be saved.** It only shows that the service is
answering, so watch the log and the replies to writes as well.

### The log

The log has an `audit: attempt` line for each signed-in write, with a number and the sender's account
id. If its address names a run or an account, a `target: attempt` line has those and that id too.
Anything else that's sent as an id is left out, since it may be a token or a password. Both lines
come before the write, and if that's refused, a later line has its number and the status.

### Older data

Data from before there were sweeps opens as it is. Back it up first if you may want to go back, since
the older build can't read the runs that this one saves.

## What's proved, and what's tested

`stet prove --thorough` checks the proofs, and `stet test --thorough --scripts` runs the tests.
[NOTES.md](NOTES.md) lists the rules, and [AGENTS.md](AGENTS.md) says where things are in the code.

The proofs are about the service's records, which are the catalog and the steps that mechanics
confirm, and not the real car. They assume that the server library and its store work as documented,
and that only this service has written the data.

### The three promises

These are proved for every route, including any that's added later.

1. **A run is released only when the confirmed parts are exactly the requested ones.** The car
   doesn't change while it's released.
2. **No step removes a part while another still covers it.** Nor is one accepted that fits a part
   under another or into a taken slot. Both go by the catalog at that moment.
3. **A request is passed over only a set number of times.** It joins the back of the queue when it's
   made, and never again. It keeps its place and its pass limit, and is counted as passed over just
   when a later run starts. So however long it waits, no more later runs start than its limit allows.

### Also proved for every route

The service also checks these and the three promises as it saves each change, apart from a request's
count staying within its pass limit.

- **Parts.** Those on the car, and those of each open request, are in the catalog and fit together,
  even after a correction: no two share a slot, and none cover each other in a ring. No change makes
  a part cover a slot that no part goes in, though an older build may have saved such a cover.
- **Requests.** A request never changes once it's saved, and its comparison run exists. It stays in
  the queue or the tunnel until it's measured or canceled, and no longer.
- **Readings.** A speed gets readings once at most, only if the run asked for it, and only while that
  run is released with exactly its parts on the car. They never change afterward. A run ends as
  measured just when each of its speeds has readings.
- **Roles.**
  - Only an admin gives out roles.
  - Only an engineer requests a run, and it's saved under their own account. Only they or an operator
    can cancel it, and only an operator while it's released.
  - Only an engineer or a mechanic describes a part. Only a mechanic puts one in a slot that no part
    went in just before, or makes a part stop covering another.
  - Only a mechanic or an operator starts a run, and only a mechanic changes the car or releases a run.
  - Only an operator records readings or hands the car back.

### Proved of single functions

These hold for the calls that don't panic. It's only tested that the routes call these functions with
the right values, and send their answers.

- **Parts.** A set of parts from the catalog is refused just when two share a slot, or some cover each
  other in a ring. The check on an engineer's correction finds a part that would lose a cover, if
  there is one, and never one that wouldn't.
- **Plans.** Each step is possible when its turn comes, the plan ends with exactly the wanted parts,
  and a wanted part comes off only if it's in the way of another step. A plan's minutes are the sum
  of its steps' minutes, and no other steps get there sooner.
- **Starts.** When the service chooses, it takes the quickest request that passes nobody over too
  often, or the oldest of those that tie. Only an operator can name a run, and no other starts in its
  place. While the tunnel is free, they can name any waiting run that passes nobody over too often.
  Each start brings every waiting request one run closer to the latest turn that it can get, and a
  refused start changes nothing.
- **Steps.** While the mechanics have the car, any possible step is accepted, up to the car's quota,
  and moves just that part. A run whose parts match can be released.
- **Readings.** They're taken for the speed that the operator gave, or for a single-speed run's own if
  none was given. They're refused over their speed just when a sweep's give none, or it wasn't
  requested or has readings already. The speeds that are left are just those without readings.
- **Showing a run.** It's shown with its parts, and a point for each speed in the order requested, with
  the readings and the time that were saved for that speed. Only a single-speed run has a speed and
  readings outside its points. It's `released` just while it's the one that has been released in the
  tunnel, with the car ready for it, and `measured` just when every point has readings.
- **Differences.** A point has one just when its run and the comparison run both have readings at that
  speed. It's this run's reading minus the other's, for just the channels that both have. Only a
  single-speed run also has one in its `comparison`, once both sides have readings. Against a sweep,
  that's the same as its point's. Against another single-speed run, it's there **even if their
  speeds differ**.

### Only tested

- **Whole days of work.** The routes accept what's fair, save what was sent, give a new request the
  limit in `PASS_LIMIT`, and time each waiting request from the car as it is. Generated days, with
  sweeps, named starts, corrections, cancellations and restarts, are compared with a model that
  tries every sequence of steps.
- **What a call may send.** A request gives one speed or a sweep, and can only be compared with a run
  that suits it. A description gives every field. A start names a run only by its `run` field. Each
  write refuses a query, an unknown field or a malformed body, and then changes nothing.
- **Refusals.** They come in the order that's documented, and name a part or a request that's at
  fault. A refused description changes nothing.
- **The rest of what's shown.** A run has its sender's name, and the right status when that isn't
  `released` or `measured`. `speeds_left` is in the order requested.
- **Accounts.** People can sign in, only they can read, and only an admin manages accounts.
- **The log.** It shows a write's sender and its run or account. No password or token reaches it, even
  in place of an id. The compiler also lets no module but src/main.stet write to the log, though that
  limit doesn't cover the server library's lines or standard output.
- **Failures.** No request causes a panic. The tests also cover callers who act at the same time,
  crashes, power cuts and retries, including a key's one day.
- **Older data.** A run from before there were sweeps opens as one point, from files that the older
  build wrote.
- **The quotas and the largest sizes.** With 500 requests of 200 parts waiting, choosing the next run
  takes 0.4 to 2 s, depending on the machine. Correcting a part that they all name takes about as
  long. When an engineer moves a part to another slot, the whole catalog is read, which adds 0.6 s
  at 100,000 parts (slow/full_catalog.sh). Other writes wait for all of these. Recording a speed of
  the largest sweep takes a few milliseconds, as does naming the last run of the largest queue.

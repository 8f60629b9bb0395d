// The rules on the queue and on starting a run, and the proof that they keep the pass limit over
// any number of changes.
part of state

fn queue_rules(before: State, after: State, edit tx: Tx) {
  if started_run(before, after) is some(started) {
    was_waiting = starts_from_queue(before.queue, after.queue, started)
    kept_was_waiting =
      tx.keeps_rule("a run that starts was waiting, and those ahead of it still are", was_waiting)
    proved require kept_was_waiting
  }

  places_stay = keeps_places(before, after)
  tx.guard_rule("a request is queued once, and keeps its place, limit and count", places_stay)
  if not tx.skips_proof {
    proved require if before.runs_are_in_one_place() { places_stay }
    proved require if before.runs_are_in_one_place() { after.runs_are_in_one_place() }

    // This follows from the rules above, and is what `nobody_is_passed_too_often` starts from.
    prove if before.runs_are_in_one_place() { is_fair_change(before, after) }
  }

  is_mechanic = before.has_role(tx.user_id, :mechanic)
  is_operator = before.has_role(tx.user_id, :operator)
  may_start = started_run(before, after) is none or is_mechanic or is_operator
  kept_may_start = tx.keeps_rule("only a mechanic or an operator starts a run", may_start)
  proved require kept_may_start
}

// The queue, the tunnel and the outcomes only have stored runs, and none of those twice.
pub spec fn State.runs_are_in_one_place(self) -> Bool {
  @queue.places.all_distinct(place => place.run)
    and (every place in @queue.places {
      @runs.row(place.run) is not none
        and @outcomes.row(place.run) is none
        and place.run != @tunnel.job?.run
    })
    and (if @tunnel.job is some(job) {
      @runs.row(job.run) is not none and @outcomes.row(job.run) is none
    })
    and (every id: Text {
      if @outcomes.row(id) is not none { @runs.row(id) is not none }
    })
}

pub proof fn new_state_has_no_stray_run() { claim State {}.runs_are_in_one_place() }

fn started_run(before: State, after: State) -> Text? {
  job = try after.tunnel.job
  if job.run == before.tunnel.job?.run { none } else { job.run }
}

// `keeps_places` counts the passes. But it would let a run start that wasn't in the queue, or end
// the requests that it passes.
fn starts_from_queue(before: Queue, after: Queue, started: Str) -> Bool {
  position = before.places.find_where(place => place.run == started) else return false
  before.places[..position].all(ahead => after.places.any(place => place.run == ahead.run))
}

// Whether the queue has the requests that still wait, and then only ones that this change made.
fn keeps_places(before: State, after: State) -> Bool {
  stayed = still_waiting(before.queue.places, started_run(before, after), after.outcomes)
  joined = after.queue.places.strip_prefix(stayed) else return false
  joined.all(place => {
    after.runs.has(place.run)
      and not before.runs.has(place.run)
      and place.times_passed == 0
      and joined.count(other => other.run == place.run) == 1
  })
}

// Returns what has to become of the places in a change. Those that start or end leave, and the rest
// stay in order, with one more pass for each that was ahead of the run that `started`.
fn still_waiting(
  places: [Place],
  started: Text?,
  outcomes: store.Table<Text, Outcome>,
) -> List<Place> {
  claim if places.all_distinct(place => place.run)
      and (started is none or has_run(places, started)) {
    waits_fairly(places, result, started)
  }

  claim every place in result { has_run(places, place.run) }

  // These are the three things that routes do: nothing, cancel a request, and start one.
  spec none_ended = every place in places { outcomes.row(place.run) is none }
  claim if started is none and none_ended { result == places }
  claim every ended in places {
    if started is none and every place in places {
      (outcomes.row(place.run) is not none) == (place.run == ended.run)
    } {
      result == places.filter(place => place.run != ended.run)
    }
  }

  claim every at, next in places {
    if started == next.run and none_ended and places.all_distinct(place => place.run) {
      result.size == places.size - 1 and result[at..] == places[at + 1..] and every i in 0..at {
        result[i].run == places[i].run
          and result[i].pass_limit == places[i].pass_limit
          and result[i].times_passed == places[i].times_passed + 1
      }
    }
  }

  position = places.find_where(place => place.run == started)
  counted = if position is some(at) {
    places[..at].map(place => Place { ..place, times_passed: place.times_passed + 1 })
      + places[at + 1..]
  } else {
    places.list()
  }

  proof filter_keeps_order(counted, place => outcomes.row(place.run) is none)
  counted.filter(place => not outcomes.has(place.run))
}

// ## Any number of changes

// Take a request that waits through all of `history`, and count the runs that start meanwhile and
// weren't ahead of it at first. There are no more of those than the limit that it had then.
pub proof fn nobody_is_passed_too_often(history: [State], at: Int) {
  require waits_through(history, at)

  spec places = history[0].queue.places
  claim times_overtaken(history, places[..at]) <= places[at].pass_limit

  count_covers_history(history, at)
}

proof fn count_covers_history(history: [State], at: Int) {
  require waits_through(history, at)

  spec first = history[0].queue.places
  spec last = history[history.size - 1].queue.places
  claim every now_at, now in last {
    if now.run == first[at].run {
      now.pass_limit == first[at].pass_limit
        and now.times_passed >= times_overtaken(history, first[..at])
        and every other in last[..now_at] { has_run(first[..at], other.run) }
    }
  }

  if history.size > 1 {
    count_covers_history(history[..history.size - 1], at)
    prove is_fair_change(history[history.size - 2], history[history.size - 1])
    prove has_run(history[history.size - 2].queue.places, first[at].run)
  }
}

// Whether `history` is a series of the server's states, and the request that's at this position in
// the first is in the queue in all of them.
spec fn waits_through(history: [State], at: Int) -> Bool {
  not history.is_empty()
    and history[0].runs_are_in_one_place()
    and (every n in 1..history.size { is_fair_change(history[n - 1], history[n]) })
    and 0 <= at < history[0].queue.places.size
    and every state in history { has_run(state.queue.places, history[0].queue.places[at].run) }
}

// How many of the runs that start in `history` aren't among those `ahead`.
spec fn times_overtaken(history: [State], ahead: [Place]) -> Int {
  if history.size < 2 { return 0 }
  started = started_run(history[history.size - 2], history[history.size - 1])
  times_overtaken(history[..history.size - 1], ahead)
    + if overtakes(started, ahead) { 1 } else { 0 }
}

spec fn overtakes(started: Text?, ahead: [Place]) -> Bool {
  started is not none and not has_run(ahead, started)
}

// `State.rules` proves this of every change.
spec fn is_fair_change(before: State, after: State) -> Bool {
  waits_fairly(before.queue.places, after.queue.places, started_run(before, after))
}

// A request that still waits has the same limit, is told of any run that overtakes it, and has
// nobody new ahead of it.
spec fn waits_fairly(before: [Place], after: [Place], started: Text?) -> Bool {
  every was_at, was in before {
    every now_at, now in after {
      if now.run == was.run {
        passes = if overtakes(started, before[..was_at]) { 1 } else { 0 }
        now.pass_limit == was.pass_limit
          and now.times_passed == was.times_passed + passes
          and every other in after[..now_at] { has_run(before[..was_at], other.run) }
      }
    }
  }
}

spec fn has_run(places: [Place], run: Text?) -> Bool {
  any place in places { place.run == run }
}

proof fn filter_keeps_order(places: [Place], keep: fn(Place) -> Bool) {
  claim every now_at, now in places.filter(keep) {
    any was_at, was in places {
      now == was and every other in places.filter(keep)[..now_at] { places[..was_at].has(other) }
    }
  }
}

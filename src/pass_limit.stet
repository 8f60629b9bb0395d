// What `State.rules` asks of a change to the queue.
part of state

fn started_run(before: State, after: State) -> Text? {
  job = try after.tunnel.job
  if job.run == before.tunnel.job?.run { none } else { job.run }
}

fn counts_passes(before: Queue, after: Queue, started: Str) -> Bool {
  position = before.places.find_where(place => place.run == started) else return false
  before.places[..position].all(was => {
    after.places.any(now => now.run == was.run and now.times_passed > was.times_passed)
  })
}

// Whether the queue has the requests that still wait, and then only ones that this change made.
fn keeps_places(before: State, after: State) -> Bool {
  stayed = still_waiting(before.queue.places, started_run(before, after), after.outcomes)
  joined = after.queue.places.strip_prefix(stayed) else return false
  joined.all(place => {
    after.runs.has(place.run)
      and not before.runs.has(place.run)
      and place.times_passed == 0
      and joined.count(other => other.run == place.run) == 1
  })
}

// Returns what has to become of the places in a change. Those that start or end leave, and the rest
// stay in order, with one more pass for each that was ahead of the run that `started`.
fn still_waiting(
  places: [Place],
  started: Text?,
  outcomes: store.Table<Text, Outcome>,
) -> List<Place> {
  spec none_ended = every place in places { outcomes.row(place.run) is none }
  claim if started is none and none_ended { result == places }
  claim every ended in places {
    if started is none and every place in places {
      (outcomes.row(place.run) is not none) == (place.run == ended.run)
    } {
      result == places.filter(place => place.run != ended.run)
    }
  }

  claim every at, next in places {
    if started == next.run and none_ended and places.all_distinct(place => place.run) {
      result.size == places.size - 1 and result[at..] == places[at + 1..] and every i in 0..at {
        result[i].run == places[i].run
          and result[i].pass_limit == places[i].pass_limit
          and result[i].times_passed == places[i].times_passed + 1
      }
    }
  }

  position = places.find_where(place => place.run == started)
  counted = if position is some(at) {
    places[..at].map(place => Place { ..place, times_passed: place.times_passed + 1 })
      + places[at + 1..]
  } else {
    places.list()
  }

  counted.filter(place => not outcomes.has(place.run))
}

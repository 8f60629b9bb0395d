// The requests that are waiting, and the choice of which goes next.
import server/store

// A request is passed over each time a later one starts while it waits, whether the service chose
// that one or an operator named it.
pub data Place { run: Text, pass_limit: Size, times_passed: Size = 0 }

pub type Queue { pub readonly places: List<Place> = [] }  // oldest first
  claim every place in @places { place.times_passed <= place.pass_limit }

pub Queue is store.Row

pub fn Queue.new() -> Queue { Queue {} }

pub fn Queue.add(edit self, run: Str, pass_limit: Size) {
  claim @places == old @places + [Place { run, pass_limit }]

  @places.push(Place { run, pass_limit })
}

pub fn Queue.withdraw(edit self, run: Str) {
  claim @places == (old @places).filter(place => place.run != run)

  @places.retain(place => place.run != run)
}

// Takes out the request with the shortest changeover that can go next. `minutes` has the length of
// each one's changeover.
pub fn Queue.take_quickest(edit self, minutes: [Int]) -> Place {
  require not @places.is_empty() and minutes.size == @places.size
  claim is_turn(old @places, @places, (old self).choose(minutes), result)

  @take_at(@choose(minutes))
}

// `run` is the oldest request that can't be passed over again.
pub data OutOfPasses { run: Text }

// Takes out this request, unless that would pass another over too often.
pub fn Queue.take_named(edit self, run: Str) -> Place {
  require @places.any(place => place.run == run)

  spec was = old @places
  claim was.find_where(place => place.run == run) is some(named)
    and succeeds == (old self).can_go_next(named)
    and if succeeds { is_turn(was, @places, named, result) } else { @places == was }

  position = @places.find_where(place => place.run == run) else panic("the run is waiting")
  for ahead in @places[..position] {
    if ahead.times_passed == ahead.pass_limit { fail OutOfPasses { run: ahead.run } }
  }

  @take_at(position)
}

fn Queue.take_at(edit self, position: Size) -> Place {
  proved require position < @places.size and @can_go_next(position)
  claim is_turn(old @places, @places, position, result)

  var places = copy @places
  for at in 0..position { places[at].times_passed += 1 }

  taken = places.remove(position)
  @places = places
  taken
}

// Whether the queue has changed as it should when the request at `position` goes next.
spec fn is_turn(was: [Place], now: [Place], position: Int, taken: Place) -> Bool {
  if not (0 <= position < was.size and now.size == was.size - 1) { return false }

  // That request leaves, and those ahead of it have each been passed over once more.
  leaves = taken == was[position] and now[position..] == was[position + 1..]
  is_counted = every at in 0..position {
    now[at].run == was[at].run
      and now[at].pass_limit == was[at].pass_limit
      and now[at].times_passed == was[at].times_passed + 1
  }

  // Nobody waits forever: whichever goes, everyone who's left is one turn closer.
  all_closer = every at, place in was {
    place == taken or any now_at in 0..now.size {
      now[now_at].run == place.run and most_turns(now[now_at], now_at) == most_turns(place, at) - 1
    }
  }

  leaves and is_counted and all_closer
}

// The most runs that can still go before the request at this position.
spec fn most_turns(place: Place, position: Int) -> Int {
  position + place.pass_limit - place.times_passed
}

fn Queue.choose(self, minutes: [Int]) -> Size {
  require not @places.is_empty() and minutes.size == @places.size
  claim result < @places.size and @can_go_next(result)

  // It's the quickest of those that can go, and the oldest of any that tie.
  claim every at in 0..@places.size {
    if @can_go_next(at) { (minutes[result], Int(result)) <= (minutes[at], at) }
  }

  var best = 0
  for at, place in @places {
    if minutes[at] < minutes[best] { best = at }
    if place.times_passed == place.pass_limit { break }
  }

  best
}

pub spec fn Queue.can_go_next(self, position: Int) -> Bool {
  every at in 0..position { @places[at].times_passed < @places[at].pass_limit }
}

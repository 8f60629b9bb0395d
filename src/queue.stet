// The requests that are waiting, and the choice of which goes next.
import server/store

// A request is passed over each time a later one is chosen while it waits.
pub data Place { run: Text, pass_limit: Size, times_passed: Size = 0 }

pub type Queue { pub readonly places: List<Place> = [] }  // oldest first
  claim every place in @places { place.times_passed <= place.pass_limit }

pub Queue is store.Row

pub fn Queue.new() -> Queue { Queue {} }

pub fn Queue.add(edit self, run: Str, pass_limit: Size) {
  claim @places == old @places + [Place { run, pass_limit }]

  @places.push(Place { run, pass_limit })
}

pub fn Queue.withdraw(edit self, run: Str) {
  claim @places == (old @places).filter(place => place.run != run)

  @places.retain(place => place.run != run)
}

// Takes out the request with the shortest changeover that can go next. `minutes` has the length of
// each one's changeover.
pub fn Queue.take_next(edit self, minutes: [Int]) -> Place {
  require not @places.is_empty() and minutes.size == @places.size

  // The chosen request leaves, and those ahead of it have each been passed over once more.
  spec was = old @places
  spec chosen = (old self).choose(minutes)
  claim result == was[chosen] and @places.size == was.size - 1
  claim @places[chosen..] == was[chosen + 1..]
  claim every at in 0..chosen {
    @places[at].run == was[at].run
      and @places[at].pass_limit == was[at].pass_limit
      and @places[at].times_passed == was[at].times_passed + 1
  }

  // Nobody waits forever: whatever the minutes are, everyone who's left is one turn closer.
  claim every at, place in was {
    place == result or any now in 0..@places.size {
      @places[now].run == place.run and most_turns(@places[now], now) == most_turns(place, at) - 1
    }
  }

  next = @choose(minutes)
  var places = copy @places
  for at in 0..next { places[at].times_passed += 1 }

  taken = places.remove(next)
  @places = places
  taken
}

// The most runs that can still go before the request at this position.
spec fn most_turns(place: Place, position: Int) -> Int {
  position + place.pass_limit - place.times_passed
}

fn Queue.choose(self, minutes: [Int]) -> Size {
  require not @places.is_empty() and minutes.size == @places.size
  claim result < @places.size and @can_go_next(result)

  // It's the quickest of those that can go, and the oldest of any that tie.
  claim every at in 0..@places.size {
    if @can_go_next(at) { (minutes[result], Int(result)) <= (minutes[at], at) }
  }

  var best = 0
  for at, place in @places {
    if minutes[at] < minutes[best] { best = at }
    if place.times_passed == place.pass_limit { break }
  }

  best
}

spec fn Queue.can_go_next(self, position: Int) -> Bool {
  every at in 0..position { @places[at].times_passed < @places[at].pass_limit }
}

// Queues one request for each letter, and returns the order that they go in. Each request's
// changeover always takes the same minutes.
fn order(requests: [(Str, Int)], pass_limit: Size) -> Text {
  var queue = Queue(), taken = ""
  minutes = Map.of(requests, ((run, length)) => (Text(run), length))
  for (run, _) in requests { queue.add(run, pass_limit) }

  while not queue.places.is_empty() {
    taken.add(queue.take_quickest(queue.places.map(place => minutes[place.run])).run)
  }

  taken
}

expect order([("a", 30), ("b", 10), ("c", 20)], 3) == "bca"
expect order([("a", 30), ("b", 10), ("c", 20)], 1) == "bac"
expect order([("a", 30), ("b", 10), ("c", 20)], 0) == "abc"
expect order([("a", 5), ("b", 5), ("c", 5)], 3) == "abc"

// An older request may go before one that's out of passes, since that doesn't pass it over.
expect order([("a", 20), ("b", 30), ("c", 10), ("d", 1), ("e", 1)], 2) == "deabc"

test "a named request passes over those ahead of it, until one of them is out of passes" {
  var queue = Queue()
  for (run, limit) in [("a", 3), ("b", 1), ("c", 1), ("d", 0), ("e", 0)] { queue.add(run, limit) }

  expect queue.take_named("e") fails OutOfPasses { run: "d" }
  expect queue.take_named("d").run == "d"
  expect queue.take_named("e") fails OutOfPasses { run: "b" }
  expect queue.take_named("b").run == "b"
  expect queue.places.map(place => "{place.run}{place.times_passed}") == ["a2", "c1", "e0"]
}

type PassLimit = Int where 0 <= it <= 3
type Event = request(PassLimit) | turn(u8) | name(u8)

test "no request is overtaken more often than its limit, or lost" (events: List<Event>) {
  var queue = Queue(), limits = List<Int>(), taken = List<Int>()
  for event in events {
    match event {
      :request(limit) => {
        queue.add("{limits.size}", limit)
        limits.push(limit)
      }
      :turn(seed) => if not queue.places.is_empty() {
        // Newer requests tend to be quicker, which is the worst case for the old ones.
        minutes = List.filled_by(queue.places.size, at => (Int(seed) * at) % 3 - at)
        taken.push(queue.take_quickest(minutes).run.to_int() else panic("runs are numbers"))
      }
      :name(n) => if not queue.places.is_empty() {
        run = queue.places[Int(n) % queue.places.size].run
        place = queue.take_named(run) catch _ { continue }
        expect place.run == run
        taken.push(run.to_int() else panic("runs are numbers"))
      }
    }
  }

  everyone = taken + queue.places.filter_map(place => place.run.to_int())
  expect everyone.sorted() == List.filled_by(limits.size, run => run)
  for at, run in everyone {
    expect everyone[..at].count(other => other > run) <= limits[run]
  }
}

// Values at and past their limits.
import json
import server/scenarios
import ./helpers { bad_input, car_a, Crew, design, with_crew }

with scenarios

// test/run.stet shows that each of these is accepted at its limit.
test "a value just past its limit is refused" {
  with_crew(crew => {
    for speed in ["1000.1", "-0.1", "140.05"] {
      expect crew.engineer.post("/runs", "\{\"parts\":[],\"wind_kph\":{speed}}").text_at("field")
        == "wind_kph"
    }

    long_note =
      json.object().put("parts", ["wing-a"]).put("wind_kph", 0).put("note", "n".repeat(2_001))
    expect crew.engineer.post("/runs", long_note.finish()).text_at("field") == "note"
    expect crew.try_request(List.filled(201, "wing-a")).text_at("field") == "parts"

    expect crew.engineer.put("/parts/{"x".repeat(65)}", design("sill", 1)).text_at("field")
      == "name"
    expect crew.engineer.put("/parts/skirt", design("sill", 10_001)).text_at("field")
      == "fit_minutes"
    expect crew.engineer.put("/parts/skirt", design("sill", 1, List.filled(21, "floor")))
        .text_at("field")
      == "covers"

    _ = crew.request([])
    run = crew.prepare_next()
    channels = Map.of_pairs(List.filled_by(501, n => ("channel-{n}", n)))
    for bad in [json.encode(channels), `{"cd":1000000000.000001}`, `{"cd":-1000000000.000001}`] {
      expect crew.record(run, readings: bad).status() == 400
    }
  })
}

test "a page has 1 to 200 items" {
  with_crew(Crew { engineer, .. } => {
    for path in ["/parts", "/runs"] {
      expect bad_input(engineer.get("{path}?limit=0")) == "400 limit"
      expect bad_input(engineer.get("{path}?limit=201")) == "400 limit"
      expect engineer.get("{path}?limit=200").status() == 200
    }
  })
}

fn run_with_note(note: Str) -> Text {
  json.object().put("parts", car_a).put("wind_kph", 140).put("note", note).finish()
}

test "a note's limit is in bytes, and one that's at the limit is shown whole" {
  with_crew(Crew { engineer, .. } => {
    expect bad_input(engineer.post("/runs", run_with_note("é".repeat(1_001)))) == "400 note"
    longest = "é".repeat(1_000)
    accepted = engineer.post("/runs", run_with_note(longest))
    expect accepted.status() == 201 and accepted.text_at("note") == longest
  })
}

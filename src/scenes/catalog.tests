// Describing parts, and correcting their descriptions.
import json
import tasks
import server/scenarios { kill, Reply, start }
import ./helpers {
  bad_input, cancel, car_a, Crew, design, hire, log_in, new_person, refusal, steps_in, under_bumper,
  with_car_a, with_crew, with_floor_swap,
}

with scenarios

// ## Adding and listing parts

test "engineers and mechanics describe parts, and everyone can list them" {
  with_crew(crew => {
    expect crew.mechanic.put("/parts/bumper", design("nose", 12, ["floor"])).status() == 200
    expect refusal(crew.operator.put("/parts/mirror", design("door", 1))) == "403 wrong_role"

    first = crew.operator.get("/parts?limit=4")
    expect first.json_at("parts.0")
      == `{"name":"bumper","slot":"nose","covers":["floor"],"fit_minutes":12,"remove_minutes":12}`
    expect crew.operator.get("/parts?from={first.text_at("next")}").int_at("parts.size") == 2
  })
}

test "a part with a bad name, time or covered slot is refused" {
  with_crew(Crew { engineer, .. } => {
    misspelled = engineer.put("/parts/skirt", design("sill", 1, ["floor", "flor"]))
    expect refusal(misspelled) == "400 unknown_slot" and misspelled.text_at("field") == "covers[1]"
    covers_itself = engineer.put("/parts/floor-c", design("floor", 1, ["floor"]))
    expect covers_itself.status() == 400 and covers_itself.contains("can't cover its own slot")
    bad_name = engineer.put("/parts/Skirt", design("sill", 1))
    expect bad_input(bad_name) == "400 name"
    expect bad_name.text_at("message") == "name: must be 1 to 64 of a-z, 0-9, - and _"
    expect engineer.put("/parts/skirt", design("Sill", 1)).text_at("field") == "slot"
    expect engineer.put("/parts/skirt", design("sill", 0)).text_at("field") == "fit_minutes"
  })
}

// ## Correcting a part

test "a correction changes the steps of the changeover in progress" {
  with_crew(crew => {
    crew.fit_all(["bumper", "wing-a"])
    _ = crew.request(["bumper", "wing-b"])
    expect steps_in(crew.next()) == ["remove wing-a", "fit wing-b"]
    expect crew.mechanic.put("/parts/bumper", design("nose", 10, ["wing"])).status() == 200
    expect steps_in(crew.mechanic.get("/tunnel"))
      == ["remove bumper", "remove wing-a", "fit wing-b", "fit bumper"]
    expect refusal(crew.step("remove", "wing-a")) == "409 covered"
  })
}

test "a correction leaves a released run as it is" {
  with_car_a(crew => {
    (run, _) = (crew.request(car_a), crew.request(car_a))
    expect crew.finish_changeover(crew.operator.post("/tunnel/next", "")) == run
    slower = `{"slot":"nose","covers":["floor"],"fit_minutes":5,"remove_minutes":9}`
    expect crew.engineer.put("/parts/bumper", slower).status() == 200

    expect crew.show(run).text_at("status") == "released"
    crew.expect_steps([], 0)
    expect bad_input(crew.step("fit", "anchor")) == "400 part"
    expect refusal(crew.step("fit", "floor-b")) == "409 released"
  })
}

test "a correction can't make the car or an open request impossible" {
  with_crew(crew => {
    crew.fit_all(["floor-a", "bumper"])
    expect refusal(crew.engineer.put("/parts/floor-a", design("floor", 1, ["nose"])))
      == "409 breaks_car"

    run = crew.request(["floor-b", "wing-a"])
    if each(false, true) { _ = crew.next() }
    moved = crew.engineer.put("/parts/wing-a", design("floor", 5))
    expect refusal(moved) == "409 breaks_request" and moved.contains(run)
    expect crew.mechanic.get("/tunnel").status() == 200

    _ = cancel(crew.engineer, run)
    expect crew.engineer.put("/parts/wing-a", design("floor", 5)).status() == 200
  })
}

test "respelling a slot doesn't leave its part looking uncovered" {
  with_crew(crew => {
    crew.fit_all(["floor-a", "bumper", "splitter"])
    respelled = design("front", 10, ["floor"])
    moved = crew.engineer.put("/parts/bumper", respelled)
    expect refusal(crew.step("remove", "bumper")) == "409 covered"
    expect refusal(moved) == "409 breaks_cover" and moved.contains("splitter")

    // It can be done along with the splitter's description.
    expect crew.mechanic.put("/parts/splitter", design("lip", 3)).status() == 200
    expect crew.mechanic.put("/parts/bumper", respelled).status() == 200
    expect crew.engineer.put("/parts/splitter", design("lip", 3, ["front"])).status() == 200
    expect refusal(crew.step("remove", "bumper")) == "409 covered"
  })
}

test "a part can't cover the slot that it leaves, unless another part goes there" {
  with_crew(Crew { engineer, mechanic, .. } => {
    expect mechanic.put("/parts/wing-a", design("tail", 5, ["wing"])).status() == 200
    expect refusal(engineer.put("/parts/splitter", design("chin", 3, ["lip"])))
      == "400 unknown_slot"
  })
}

test "when a correction races with a step or a request that it would spoil, only one succeeds" {
  with_crew(crew => {
    crew.fit_all(["floor-a"])
    is_step = each(true, false)
    replies = simulate(only: [], () => tasks.map_index(2, i => {
      if i == 0 {
        return crew.engineer.put("/parts/wing-a", design("floor", 5)).status()
      }

      if is_step { return crew.step("fit", "wing-a").status() }
      crew.try_request(["floor-b", "wing-a"]).status()
    }))

    expect replies == [200, 409] or replies == [409, if is_step { 200 } else { 201 }]
  })
}

test "when a slot is covered just as its last part leaves, only one succeeds" {
  with_crew(Crew { mechanic, .. } => {
    replies = simulate(only: [], () => tasks.map_index(2, i => {
      if i == 0 {
        return mechanic.put("/parts/splitter", design("chin", 3)).status()
      }

      mechanic.put("/parts/guard", design("guard", 1, ["lip"])).status()
    }))

    expect replies == [200, 400] or replies == [409, 201]
  })
}

// ## Fields that are left out

test "a description that leaves out its covers is refused, and the floor stays covered" {
  with_floor_swap(crew => {
    Crew { engineer, mechanic, .. } = crew
    for (sender, name) in [(engineer, "bumper"), (mechanic, "bumper"), (engineer, "bumper-b")] {
      refused = sender.put("/parts/{name}", `{"slot":"nose","fit_minutes":5,"remove_minutes":5}`)
      expect refused.status() == 400 and refused.text_at("field") == "covers"
    }

    crew.expect_steps(under_bumper, 20)
    expect refusal(crew.step("remove", "floor-a")) == "409 covered"
  })
}

test "no field of a description may be left out or null, for any sender or part" {
  with_floor_swap(Crew { engineer, mechanic, operator, .. } => {
    parts = engineer.get("/parts").body
    fields = [("slot", `"nose"`), ("covers", "[]"), ("fit_minutes", "5"), ("remove_minutes", "5")]
    for (omitted, _) in fields {
      others = fields.filter(((field, _)) => field != omitted)
      for sent in [others, others + [(omitted, "null")]] {
        body = "\{{sent.map(((field, value)) => "{json.quote(field)}:{value}").join(",")}}"
        for sender in [engineer, mechanic, operator] {
          for name in ["bumper", "bumper-b"] {
            refused = sender.put("/parts/{name}", body)
            expect refused.status() == 400 and refused.text_at("field") == omitted
          }
        }
      }
    }

    expect engineer.get("/parts").body == parts
  })
}

// ## What only a mechanic may change

fn expect_needs_mechanic(reply: Reply, named: Str) {
  expect refusal(reply) == "403 needs_mechanic" and reply.text_at("message").words().has(named)
}

fn slower_bumper(covers: List<Text>) -> Text {
  json.object()
    .put("slot", "nose")
    .put("covers", covers)
    .put("fit_minutes", 5)
    .put("remove_minutes", 6)
    .finish()
}

test "an engineer adds parts, minutes and covers, but only a mechanic opens a slot or uncovers" {
  with_floor_swap(crew => {
    Crew { engineer, mechanic, .. } = crew
    expect engineer.put("/parts/bumper", slower_bumper(["floor"])).status() == 200
    crew.expect_steps(under_bumper, 21)

    // Dropping a cover.
    expect_needs_mechanic(engineer.put("/parts/bumper", slower_bumper([])), "floor-a")
    expect_needs_mechanic(engineer.put("/parts/bumper", slower_bumper(["tail"])), "floor-a")
    expect refusal(engineer.put("/parts/bumper", slower_bumper(["flor"]))) == "400 unknown_slot"
    crew.expect_steps(under_bumper, 21)
    expect engineer.put("/parts/bumper", slower_bumper(["floor", "tail"])).status() == 200

    // Misspelling a new part's slot.
    expect_needs_mechanic(engineer.put("/parts/floor-c", design("flor", 5)), "flor")
    expect not engineer.get("/parts").contains("floor-c")
    expect engineer.put("/parts/floor-c", design("floor", 5)).status() == 201

    // Moving a part that isn't on the car. The bumper covers the tail, but not its own slot.
    expect_needs_mechanic(engineer.put("/parts/floor-c", design("nose", 5)), "floor-c")
    expect engineer.put("/parts/floor-c", design("tail", 5)).status() == 200

    // Parts that cover nothing, and that nothing covers.
    expect engineer.put("/parts/bumper-b", design("nose", 5)).status() == 201
    expect mechanic.put("/parts/mirror", design("door", 5)).status() == 201
    expect engineer.put("/parts/mirror", design("door", 7)).status() == 200
    expect_needs_mechanic(engineer.put("/parts/mirror", design("roof", 7)), "roof")

    expect mechanic.put("/parts/bumper", design("nose", 5)).status() == 200
    crew.expect_steps(["remove floor-a", "fit floor-b"], 10)
    kill()
    start([])
    crew.expect_steps(["remove floor-a", "fit floor-b"], 10)
  })
}

test "an engineer opens a slot and uncovers a part just while they're also a mechanic" {
  with_floor_swap(crew => {
    id = crew.admin.post("/crew", new_person("ann", ["engineer", "mechanic"])).text_at("id")
    ann = log_in("ann")
    expect ann.put("/parts/floor-b", design("tray", 5)).status() == 200

    expect crew.admin.put("/crew/{id}/roles", `{"roles":["engineer","operator"]}`).status() == 200
    expect_needs_mechanic(ann.put("/parts/mirror", design("door", 5)), "door")
    expect_needs_mechanic(ann.put("/parts/bumper", design("nose", 5)), "floor-a")
  })
}

test "when two engineers cover a slot and drop that cover at once, the cover stays" {
  with_crew(crew => {
    ed = hire(crew.admin, "ed", "engineer")
    replies = simulate(only: [], () => tasks.map_index(2, i => {
      if i == 0 {
        return crew.engineer.put("/parts/bumper", design("nose", 10, ["floor", "wing"])).status()
      }

      ed.put("/parts/bumper", design("nose", 12, ["floor"])).status()
    }))

    expect replies == [200, 200] or replies == [200, 403]
    expect ed.get("/parts").json_at("parts.0.covers") == `["floor","wing"]`
  })
}

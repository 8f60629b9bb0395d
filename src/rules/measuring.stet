// The rules on readings and outcomes, and how to find a run's readings.
part of state

fn measuring_rules(before: State, after: State, edit tx: Tx) {
  outcomes_stay = after.outcomes.all_old_rows(before.outcomes, _ => false)
  kept_outcomes_stay = tx.keeps_rule("an outcome is never changed or removed", outcomes_stay)
  proved require kept_outcomes_stay

  readings_stay = after.measurements.all_old_rows(before.measurements, _ => false)
  kept_readings_stay = tx.keeps_rule("readings are never changed or removed", readings_stay)
  proved require kept_readings_stay

  none_old =
    after.outcomes.all_changes(before.outcomes, (_, _, outcome) => outcome?.old_readings is none)
  kept_none_old = tx.keeps_rule("new readings aren't saved in an outcome", none_old)
  proved require kept_none_old

  is_operator = before.has_role(tx.user_id, :operator)
  was_released = after.measurements.all_changes(before.measurements, ((id, _), _, _) => {
    is_operator and before.released_run() == id
  })

  kept_was_released =
    tx.keeps_rule("readings come from an operator, for the run that's released", was_released)
  proved require kept_was_released

  as_requested = after.measurements.all_changes(before.measurements, ((id, speed), _, _) => {
    before.is_set_up_for(id, speed)
  })

  tx.guard_rule("readings are for a requested speed, with the requested parts", as_requested)

  endings_match = after.outcomes.all_changes(
    before.outcomes,
    (id, _, _) => after.ending_matches_readings(id),
  )
    and after.measurements.all_changes(
      before.measurements,
      ((id, _), _, _) => after.ending_matches_readings(id),
    )
  tx.guard_rule("a run is measured just when each of its speeds has readings", endings_match)
  if not tx.skips_proof {
    proved require if before.runs_are_in_one_place()
        and before.job_is_as_requested()
        and before.is_measured_when_complete() {
      as_requested
        and endings_match
        and keeps_readings(before, after)
        and after.is_measured_when_complete()
    }
  }
}

// Use this and not the table, which doesn't have the readings from before there were sweeps.
pub fn State.measurement(self, id: Str, speed: WindSpeed) -> Measurement? {
  claim result == @saved(id, speed)

  if @outcomes.get(id) is some(outcome)
      and outcome.old_readings is some(readings)
      and @runs.get(id) is some(run)
      and run.speeds[0] == speed {
    return Measurement { readings, at: outcome.at }
  }

  @measurements.get((id, speed))
}

pub spec fn State.saved(self, id: Str, speed: WindSpeed) -> Measurement? {
  if @outcomes.row(id) is some(outcome)
      and outcome.old_readings is some(readings)
      and @runs.row(id) is some(run)
      and run.speeds[0] == speed {
    Measurement { readings, at: outcome.at }
  } else {
    @measurements.row((id, speed))
  }
}

// Returns the run's speeds that have no readings, in the order that they were requested.
pub fn State.speeds_left(self, id: Str, run: Run) -> List<WindSpeed> {
  claim every speed: WindSpeed {
    result.has(speed) == (run.speeds.has(speed) and @saved(id, speed) is none)
  }

  run.speeds.filter(speed => @measurement(id, speed) is none)
}

// A speed's readings never change. They first appear for a speed that the run asked for, while it's
// released with just its parts on the car.
spec fn keeps_readings(before: State, after: State) -> Bool {
  every id: Text {
    every speed: WindSpeed {
      after.saved(id, speed) == before.saved(id, speed)
        or (before.saved(id, speed) is none and before.is_released_for(id, speed))
    }
  }
}

spec fn State.is_released_for(self, id: Text, speed: WindSpeed) -> Bool {
  @tunnel.job is some(job)
    and job.run == id
    and job.is_released
    and @runs.row(id) is some(run)
    and run.speeds.has(speed)
    and every part: Name { @tunnel.car.has(part) == run.parts.has(part) }
}

// A run is measured just when each of its speeds has readings, and only a run has any.
pub spec fn State.is_measured_when_complete(self) -> Bool {
  every id: Text {
    if @runs.row(id) is some(run) {
      (@outcomes.row(id)?.ending == :measured)
        == every speed in run.speeds { @saved(id, speed) is not none }
    } else {
      every speed: WindSpeed { @saved(id, speed) is none }
    }
  }
}

pub proof fn new_state_has_no_readings() { claim State {}.is_measured_when_complete() }

// Only the rules call these, so that a slip in a route's checks isn't also a slip in the rules.

fn State.is_set_up_for(self, id: Str, speed: WindSpeed) -> Bool {
  @runs.get(id) is some(run) and run.speeds.has(speed) and Set.of(run.parts) == @tunnel.car
}

fn State.ending_matches_readings(self, id: Str) -> Bool {
  run = @runs.get(id) else return true
  (@outcomes.get(id)?.ending == :measured)
    == run.speeds.all(speed => @measurements.has((id, speed)))
}

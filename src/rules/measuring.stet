// How to find a run's readings, and what `State.rules` asks of them.
part of state

// Use this and not the table, which doesn't have the readings from before there were sweeps.
pub fn State.measurement(self, id: Str, speed: WindSpeed) -> Measurement? {
  claim result == @saved(id, speed)

  if @outcomes.get(id) is some(outcome)
      and outcome.old_readings is some(readings)
      and @runs.get(id) is some(run)
      and run.speeds[0] == speed {
    return Measurement { readings, at: outcome.at }
  }

  @measurements.get((id, speed))
}

pub spec fn State.saved(self, id: Str, speed: WindSpeed) -> Measurement? {
  if @outcomes.row(id) is some(outcome)
      and outcome.old_readings is some(readings)
      and @runs.row(id) is some(run)
      and run.speeds[0] == speed {
    Measurement { readings, at: outcome.at }
  } else {
    @measurements.row((id, speed))
  }
}

// Returns the run's speeds that have no readings, in the order that they were requested.
pub fn State.speeds_left(self, id: Str, run: Run) -> List<WindSpeed> {
  claim every speed: WindSpeed {
    result.has(speed) == (run.speeds.has(speed) and @saved(id, speed) is none)
  }

  run.speeds.filter(speed => @measurement(id, speed) is none)
}

// A speed's readings never change. They first appear for a speed that the run asked for, while it's
// released with just its parts on the car.
spec fn keeps_readings(before: State, after: State) -> Bool {
  every id: Text {
    every speed: WindSpeed {
      after.saved(id, speed) == before.saved(id, speed)
        or (before.saved(id, speed) is none and before.is_released_for(id, speed))
    }
  }
}

spec fn State.is_released_for(self, id: Text, speed: WindSpeed) -> Bool {
  @tunnel.job is some(job)
    and job.run == id
    and job.is_released
    and @runs.row(id) is some(run)
    and run.speeds.has(speed)
    and every part: Name { @tunnel.car.has(part) == run.parts.has(part) }
}

// A run is measured just when each of its speeds has readings, and only a run has any.
pub spec fn State.is_measured_when_complete(self) -> Bool {
  every id: Text {
    if @runs.row(id) is some(run) {
      (@outcomes.row(id)?.ending == :measured)
        == every speed in run.speeds { @saved(id, speed) is not none }
    } else {
      every speed: WindSpeed { @saved(id, speed) is none }
    }
  }
}

pub proof fn new_state_has_no_readings() { claim State {}.is_measured_when_complete() }

// Only the rules call these, so that a slip in a route's checks isn't also a slip in the rules.

fn State.is_set_up_for(self, id: Str, speed: WindSpeed) -> Bool {
  @runs.get(id) is some(run) and run.speeds.has(speed) and Set.of(run.parts) == @tunnel.car
}

fn State.ending_matches_readings(self, id: Str) -> Bool {
  run = @runs.get(id) else return true
  (@outcomes.get(id)?.ending == :measured)
    == run.speeds.all(speed => @measurements.has((id, speed)))
}

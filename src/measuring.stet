// How to find a run's readings, and what `State.rules` asks of them.
part of state

// Use this and not the table, which doesn't have the readings from before there were sweeps.
pub fn State.measurement(self, id: Str, speed: WindSpeed) -> Measurement? {
  claim result == @saved(id, speed)

  if @outcomes.get(id) is some(outcome)
      and outcome.old_readings is some(readings)
      and @runs.get(id) is some(run)
      and run.speeds[0] == speed {
    return Measurement { readings, at: outcome.at }
  }

  @measurements.get((id, speed))
}

pub spec fn State.saved(self, id: Str, speed: WindSpeed) -> Measurement? {
  if @outcomes.row(id) is some(outcome)
      and outcome.old_readings is some(readings)
      and @runs.row(id) is some(run)
      and run.speeds[0] == speed {
    Measurement { readings, at: outcome.at }
  } else {
    @measurements.row((id, speed))
  }
}

// Returns the run's speeds that have no readings, in the order that they were requested.
pub fn State.speeds_left(self, id: Str, run: Run) -> List<WindSpeed> {
  run.speeds.filter(speed => @measurement(id, speed) is none)
}

// Only the rules call these, so that a slip in a route's checks isn't also a slip in the rules.

fn State.is_set_up_for(self, id: Str, speed: WindSpeed) -> Bool {
  @runs.get(id) is some(run) and run.speeds.has(speed) and Set.of(run.parts) == @tunnel.car
}

fn State.ending_matches_readings(self, id: Str) -> Bool {
  run = @runs.get(id) else return true
  (@outcomes.get(id)?.ending == :measured)
    == run.speeds.all(speed => @measurements.has((id, speed)))
}

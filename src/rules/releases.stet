// The rules on releasing a run to the operator.
part of state

fn release_rules(before: State, after: State, edit tx: Tx) {
  if after.tunnel.job is some(job) and job.is_released and job != before.tunnel.job {
    is_mechanic = before.has_role(tx.user_id, :mechanic)
    kept_is_mechanic = tx.keeps_rule("only a mechanic releases a run", is_mechanic)
    proved require kept_is_mechanic

    is_match = after.runs.get(job.run) is some(run) and Set.of(run.parts) == after.tunnel.car
    tx.guard_rule("a run is released only when the car matches its request", is_match)
    if not tx.skips_proof {
      proved require if before.job_is_as_requested() { is_match }
    }
  }

  if not tx.skips_proof {
    proved require if before.job_is_as_requested() { after.job_is_as_requested() }
  }

  car_stays = before.released_run() is none or after.tunnel.car == before.tunnel.car
  kept_car_stays = tx.keeps_rule("the car doesn't change while a run is released", car_stays)
  proved require kept_car_stays

  is_operator = before.has_role(tx.user_id, :operator)
  release_stays = before.released_run() is none or after.tunnel.job == before.tunnel.job
  kept_release_stays =
    tx.keeps_rule("only an operator ends a release", is_operator or release_stays)
  proved require kept_release_stays
}

fn State.released_run(self) -> Text? {
  if @tunnel.job is some(job) and job.is_released { job.run } else { none }
}

// The tunnel checks the car against its job's copy of the parts, so that has to be a true copy.
spec fn State.job_is_as_requested(self) -> Bool {
  if @tunnel.job is some(job) {
    @runs.row(job.run) is some(run)
      and every part: Name { job.parts.has(part) == run.parts.has(part) }
  }
}

pub proof fn new_state_has_no_wrong_job() { claim State {}.job_is_as_requested() }

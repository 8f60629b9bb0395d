// The rules on making a request, keeping it and canceling it.
part of state

fn request_rules(before: State, after: State, edit tx: Tx) {
  requests_stay = after.runs.all_old_rows(before.runs, _ => false)
  kept_requests_stay = tx.keeps_rule("a request is never changed or removed", requests_stay)
  proved require kept_requests_stay

  other_exists = after.runs.all_new_values(
    before.runs,
    run => run.compare_to,
    other => {
      if other is some(id) { before.runs.has(id) } else { true }
    },
  )

  kept_other_exists = tx.keeps_rule("a request is compared with an earlier one", other_exists)
  proved require kept_other_exists

  is_engineer = before.has_role(tx.user_id, :engineer)
  may_request = after.runs.all_new_values(
    before.runs,
    run => run.engineer_id,
    id => is_engineer and id == tx.user_id,
  )
  kept_may_request =
    tx.keeps_rule("only an engineer requests a run, and only for themselves", may_request)
  proved require kept_may_request

  open = Set.of(after.open_run_ids())
  none_lost = before.open_run_ids().all(id => open.has(id) != after.outcomes.has(id))
    and after.runs.all_changes(before.runs, (id, _, _) => open.has(id))
    and after.outcomes.all_changes(before.outcomes, (id, _, _) => before.runs.has(id))
  tx.guard_rule("a request is open until it's measured or canceled, and no longer", none_lost)
  if not tx.skips_proof {
    proved require if before.runs_are_in_one_place() { none_lost }
  }

  is_operator = before.has_role(tx.user_id, :operator)
  may_cancel = after.outcomes.all_changes(before.outcomes, (id, _, outcome) => {
    is_own = is_engineer and before.runs.get(id)?.engineer_id == tx.user_id
    outcome?.ending is not some(:canceled) or is_own or is_operator
  })

  kept_may_cancel = tx.keeps_rule("only its engineer or an operator cancels a run", may_cancel)
  proved require kept_may_cancel
}

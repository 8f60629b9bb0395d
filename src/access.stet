// Who may do what. Everyone who's signed in may read everything, apart from the list of accounts.
import error
import server/saved_state { Tx }
import ./runs { Run }
import ./state { Role, State }

pub type Action =
  | describe_part
  | open_or_uncover
  | request_run
  | start_changeover
  | name_run
  | confirm_step
  | release
  | hand_back
  | record_readings
  | cancel_own
  | cancel_any

table may(role: Role, action: Action) -> Bool {
  :engineer or :mechanic | :describe_part                 => true
  :mechanic              | :open_or_uncover               => true
  :engineer              | :request_run                   => true
  :mechanic or :operator | :start_changeover              => true
  :operator              | :name_run                      => true
  :mechanic              | :confirm_step or :release      => true
  :operator              | :hand_back or :record_readings => true
  :engineer or :operator | :cancel_own                    => true
  :operator              | :cancel_any                    => true
  _                      | _                              => false
}

// This is called inside the change, so a role that was just taken away no longer counts.
pub fn is_allowed(state: State, tx: Tx, action: Action) -> Bool {
  Role.all.any(role => may(role, action) and state.has_role(tx.user_id, role))
}

pub fn permit(state: State, tx: Tx, action: Action) {
  if not is_allowed(state, tx, action) {
    fail error.forbidden("None of your roles allows that.", code: "wrong_role")
  }
}

// Once a run is released the wind may be on, so only an operator can call it off.
pub fn permit_cancel(state: State, tx: Tx, id: Str, run: Run) {
  is_released = state.tunnel.has_run(id) and state.tunnel.is_released()
  permit(
    state,
    tx,
    if run.engineer_id == tx.user_id and not is_released { :cancel_own } else { :cancel_any },
  )
}

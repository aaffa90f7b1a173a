// The state that all connections share, and the rules that every change to it has to follow.
import server/saved_state
import server/store
import ./floor { Floor }
import ./ledger { Ledger }
import ./timekeeper { ClockKind }

pub type State {
  pub floor: Floor = Floor.new(),
  pub ledger: Ledger = Ledger.new(),
  pub clock_kind: ClockKind? = none,  // set when the data is first used
}

pub State is store.Tables

pub const database = saved_state.Database<State>.new()

pub State is saved_state.Stored {
  fn rules(before: State, after: State, edit tx: saved_state.Tx) {
    ledger.guard_rules(before.ledger, after.ledger, edit tx)
  }
}

// The state that all connections share, and the rules that every change to it has to follow.
import server/saved_state
import server/store
import ./bench
import ./floor { Floor }
import ./ledger { Ledger }
import ./roster { Roster }
import ./timekeeper { ClockKind }
import ./units { Name, Second }

pub type State {
  pub floor: Floor = Floor.new(),
  pub ledger: Ledger = Ledger.new(),
  pub clock_kind: ClockKind? = none,  // set when the data is first used
}

pub State is store.Tables

pub const database = saved_state.Database<State>.new()

pub State is saved_state.Stored {
  fn rules(before: State, after: State, edit tx: saved_state.Tx) {
    ledger.guard_rules(before.ledger, after.ledger, edit tx)
    if not tx.skips_proof {
      proved require if before.is_valid() { after.is_valid() and after.keeps_earlier_runs(before) }
      proved require if before.is_valid() { after.ledger.has_all_of(before.ledger) }
    }
  }
}

// ## What's proved of the saved ledger

// From the time when a supervisor's bench opened, the ledger has just what that bench has credited.
// A new server starts out like this, and every change and every restart keeps it so.
pub spec fn State.is_valid(self) -> Bool {
  @floor.is_valid() and @ledger.is_valid() and every supervisor: Name {
    every second: Int {
      every to: Name? {
        if second >= @floor.opened(supervisor) {
          @ledger.times_credited(supervisor, second, to)
            == @floor.times_credited(supervisor, second, to)
        }
      }
    }
  }
}

// The ledger's time from before that stays as it was.
pub spec fn State.keeps_earlier_runs(self, was: State) -> Bool {
  every supervisor: Name {
    every second: Int {
      every to: Name? {
        if second < @floor.opened(supervisor) {
          @ledger.times_credited(supervisor, second, to)
            == was.ledger.times_credited(supervisor, second, to)
        }
      }
    }
  }
}

pub proof fn new_state_is_valid(roster: Roster) {
  claim State {}.is_valid() and State {}.floor.follows(roster)
}

// A restart keeps the ledger and the time, drops the benches, and may bring another roster.
pub proof fn restart_keeps_state_valid(before: State, after: State, roster: Roster) {
  require before.is_valid()
  require identical(after.ledger, before.ledger) and after.floor.now == before.floor.now
  require every supervisor: Name { after.floor.stored_bench(supervisor) is none }
  claim after.is_valid() and after.floor.follows(roster)
}

// The ledger has each second that has been due in this run once, and has no other from this run.
pub proof fn ledger_has_exactly_what_is_due(
  state: State,
  supervisor: Name,
  name: Name,
  second: Second,
) {
  require state.is_valid() and second >= state.floor.opened(supervisor)
  claim state.ledger.times_credited(supervisor, second, name)
    == if state.floor.stored_bench(supervisor) is some(stored) and stored.is_due(name, second) {
      1
    } else {
      0
    }

  if state.floor.stored_bench(supervisor) is some(stored) {
    bench.credits_exactly_what_is_due(stored, name, second)
  }
}

// Decides where a start puts the server's time. timekeeper.stet keeps it from then on.
import server/rules
import ./state { State, database }
import ./timekeeper { ClockKind, Timekeeper, max_drift }
import ./units { Name }

// The test clock carries on from the saved time. The real one starts at the machine's date, unless
// saved hours or signatures end later. Then it starts where they end, so that none is reopened.
pub fn start_clock(kind: ClockKind) -> Timekeeper {
  if kind is :test { return :stopped }

  // An earlier run may have had the wrong date, and saved a time that's ahead for no other reason.
  if database.state().floor.now > Clock.now().seconds() {
    database.change(rules.no_caller(), (state, _) => rewind(edit state))
  }

  // Only after that rewind does a saved time that's ahead mean what the warning says.
  (date, saved) = (Clock.now(), Moment.from_seconds(database.state().floor.now))
  if saved - date > max_drift {
    Log.line("warning: saved hours or signatures hold the clock at {saved}, but the date is {date}")
  }

  :running(max(date, saved), Clock.monotonic())
}

// Takes the saved time back as far as it can go without reopening any hours or signatures.
pub fn rewind(edit state: State) {
  // `State.is_valid` says the same of credited time.
  claim every apprentice: Name {
    every supervisor: Name {
      state.ledger.signed_until(apprentice, supervisor) <= state.floor.now
    }
  }

  state.floor.rewind_to(state.ledger.latest_end())
}

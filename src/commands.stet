// The requests that write. Each edits a draft of the State, which is discarded if it's rejected.
import ./protocol { Command }
import ./rejection { Rejection }
import ./state { State }
import ./units { Second }

// Returns the reply.
pub fn run(edit state: State, command: Command) -> Text {
  match command {
    :advance(seconds) => {
      if state.clock_kind != :test { fail Rejection.not_allowed }
      state.floor.advance(Second.of(state.floor.now + seconds) else fail Rejection.bad_arguments)
      "OK {state.floor.now}"
    }
  }
}

// workshop-hours --listen HOST:PORT --roster FILE [--data DIR] [--test-clock]
//
// Credits apprentices with the time that their supervisor vouches for. README.md has the protocol.
// The variable TOKENS holds each person's token, as in `sam:TOKEN,ann:TOKEN`.
import cli
import net
import settings
import system
import tasks
import server/config
import server/listener
import server/rules
import server/saved_state
import ./bench { Bench }
import ./clock_start { start_clock }
import ./commands
import ./floor { Floor }
import ./ledger { Ledger }
import ./presence { Presence, Visits }
import ./privacy
import ./queries
import ./reviews
import ./roster { Roster, RosterFile }
import ./state { database }
import ./talk
import ./timekeeper { ClockKind, ServerClock }

// The hours are reached only by way of a connection's sign-in, which talk.stet's claims cover.
claim never uses Bench.beat except [Floor.start, Floor.beat]
claim never uses Floor.start except [commands.run]
claim never uses Floor.beat except [commands.run]
claim never uses Ledger.strike except [reviews.run]
claim never uses Ledger.restore except [reviews.run]
claim never uses Ledger.sign except [reviews.run]
claim never uses commands.run except [talk.respond]
claim never uses reviews.run except [talk.respond]
claim never uses queries.run except [talk.respond]
claim never uses talk.respond except [talk.handle_connection]

// Only a start takes the time back.
claim never uses Floor.rewind_to except [start_clock]

data Options is cli.Cli {
  listen: net.Address,  // where clients connect
  roster: cli.File,     // the workshop's people and limits, in JSON
  data: cli.File?,      // the folder that holds the hours (data by default)
  test_clock: Bool,     // time stands still until a client sends ADVANCE
}

// A test clock lets anyone make up hours, so it's never used on real data, and its data never
// passes for real.
fn keep_to_one_clock(kind: ClockKind) {
  match database.state().clock_kind {
    none => database.change(rules.no_caller(), (state, _) => state.clock_kind = kind)
    some(saved) => if saved != kind {
      fail settings.invalid("--test-clock", "this data was saved with the {saved.name} clock")
    }
  }
}

fn serve(address: net.Address, setup: talk.Setup) {
  has_listened = listener.serve(
    address.host,
    address.port,
    talk.options,
    port => Console.line("listening on {address.line_with_port(port)}"),
    connection => talk.handle_connection(edit connection, setup),
    talk.send_goodbye,
  )
  if not has_listened { tasks.quit(1) }
}

// The exit code is 2 for a bad setting, 3 if the data is in use, 4 if it's damaged, and 1 for any
// other failure.
fn main() {
  system.private_file_modes()  // so that this machine's other users can't read what it saves
  options = cli.read<Options>("workshop-hours")
  roster = Roster(settings.json_file<RosterFile>(options.roster.path()))
  tokens = config.tokens_from_env("TOKENS")
  roster.check_tokens(tokens)

  data: Path = options.data?.path() else "data"

  // A strike or a restore is saved whole, however many entries it covers.
  saving = saved_state.Options { max_change_bytes: system.no_limit }
  with saved_state.Store = database.open_in(data, saving), Presence = Visits.new() {
    clock: ClockKind = if options.test_clock { :test } else { :real }
    keep_to_one_clock(clock)
    with ServerClock = start_clock(clock) {
      database.upkeep().run(() => serve(options.listen, talk.Setup { roster, tokens, clock }))
    }
  }
}

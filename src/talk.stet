// Handles one connection: it reads each line, carries it out, and sends the reply. A command gets
// its reply only once its change is on disk.
import cores
import error
import net
import server/auth_throttle
import server/config
import server/listener
import server/rules
import ./commands
import ./presence { Presence, VisitId }
import ./protocol
import ./queries
import ./rejection { Rejection }
import ./reviews
import ./roster { Person, Roster }
import ./state { database }
import ./timekeeper { ClockKind, Reading }

const max_line_size = 1_024
const idle_allowance = 5m

// A heartbeat vouches for the time up to when it's read. So one that may have waited for longer
// than this is refused, since its sender could have left in the meantime.
const max_wait = 1s

pub const options: listener.Options = listener.Options {
  request_read_timeout: 30s,
  shutdown_timeout: 4s,
  files_per_connection: 0,
}

// What every connection is served with.
pub data Setup { roster: Roster, tokens: config.Tokens, clock: ClockKind }

pub fn handle_connection(edit connection: listener.Connection, setup: Setup) {
  // Whatever a connection does or reads, it's as the person who signed in on it.
  claim before Presence.arrive(name) { last sign_in returned signed_in and signed_in.name == name }
  claim before respond(_, sender, _, _, _) {
    last sign_in returned signed_in and signed_in == sender
  }

  claim sign_in.calls.size <= 1

  // Its commands belong to the visit that it joined, by which a bench tells that someone has left.
  claim before respond(_, _, visit, _, _) {
    any Presence.arrive(_) returned some(attendance) { attendance.visit == visit }
  }

  // A stranger may be speaking another protocol, so after an error their later lines mustn't run.
  person = sign_in(edit connection, setup) catch Rejection(reason) {
    return connection.send("ERR {reason.name}\n")
  }

  attendance =
    Presence.arrive(person.name) else return connection.send("ERR too_many_connections\n")
  connection.send("OK {person.name} {person.role.name} {setup.roster.timeout}\n")

  // A client that sends its heartbeats in time is never taken for idle.
  connection.idle_timeout = Duration.from_seconds(setup.roster.timeout) + idle_allowance
  answer_requests(edit connection, setup, person, attendance.visit)
}

fn sign_in(edit connection: listener.Connection, setup: Setup) -> Person {
  // Only a valid token signs anyone in, and then as its owner, in the role that the roster gives.
  claim if succeeds {
    any auth_throttle.verify_token_text(_, checked, tokens) returned outcome {
      (any protocol.parse(_, _) returned request { request is :hello(sent) and sent == checked })
        and identical(tokens, setup.tokens)
        and outcome is :valid(owner)
        and owner == result.name
        and setup.roster.find(owner) == result
    }
  }

  (line, _) = next_line(edit connection)
  :hello(token) = protocol.parse(line, setup.roster.utc_offset) else fail Rejection.hello_first
  match auth_throttle.verify_token_text(connection.socket, token, setup.tokens) {
    :valid(name) => setup.roster.find(name) else panic("main checks that tokens match the roster")
    :invalid => fail Rejection.bad_token
    :try_later => fail Rejection.try_later
  }
}

// Every request reads the clock, so it has caught up with the date before any is answered.
fn next_line(edit connection: listener.Connection) -> (List<u8>, Reading) {
  connection.mark_idle()  // A shutdown doesn't wait for a connection that is between requests.
  line = connection.read_line(max_line_size)
  (line, timekeeper.read())
}

pub fn send_goodbye(socket: net.Conn, reason: listener.EndReason) {
  match reason {
    :full => _ = Net.write(socket, "ERR full\n")
    :too_long => _ = Net.write(socket, "ERR too_long\n")
    :draining | :idle | :stopped(_) | :closed | :aborted => {}
  }
}

// ## Timing the wait

fn answer_requests(
  edit connection: listener.Connection,
  setup: Setup,
  person: Person,
  visit: VisitId,
) {
  // While requests keep arriving before the replies have gone, this is when the first was read.
  var behind_since: MonotonicTime? = none
  loop {
    (line, read_at) = next_line(edit connection)
    now = Clock.monotonic()
    earliest = behind_since else now
    reply = reply_to(setup, person, visit, line, Arrival { read_at, wait: now - earliest })
    is_behind = send_reply(edit connection, "{reply}\n")
    behind_since = if is_behind { earliest } else { none }
  }
}

// When a request was read, and the longest that it can have waited behind others on its connection.
data Arrival { read_at: Reading, wait: Duration }

fn is_late(request: protocol.Request, wait: Duration, clock: ClockKind) -> Bool {
  request is :command(_) | :review(_) and clock is :real and wait > max_wait
}

// Returns whether the next request arrived before all of this reply had been sent. Looking at the
// socket afterward wouldn't do, since by then a client may have read the reply and sent another.
fn send_reply(edit connection: listener.Connection, reply: Str) -> Bool {
  if has_request_waiting(connection) {
    connection.send(reply)  // It may be held back, to go out with the next.
    return true
  }

  connection.send_while_reading(reply, max_line_size + "\r\n".size)
  connection.buffered().has('\n')
}

fn has_request_waiting(connection: listener.Connection) -> Bool {
  connection.buffered().has('\n') or Net.peek(connection.socket) is not :quiet
}

// ## Answering one request

// A line that's refused or can't be saved gets a reply too, and its connection stays open.
fn reply_to(setup: Setup, person: Person, visit: VisitId, line: [u8], arrival: Arrival) -> Text {
  {
    request = protocol.parse(line, setup.roster.utc_offset)
    if is_late(request, arrival.wait, setup.clock) { fail Rejection.late }
    respond(setup.roster, person, visit, request, arrival.read_at)
  } catch e {
    match e {
      Rejection(reason) => "ERR {reason.name}"
      error.Error(failure) => {
        Log.line("can't save a change: {failure}")
        "ERR down"
      }
      listener.EndReason(reason) => fail reason
    }
  }
}

fn respond(
  roster: Roster,
  person: Person,
  visit: VisitId,
  request: protocol.Request,
  read_at: Reading,
) -> Text {
  claim before commands.run(_, _, sender, sent_in, _, _) { sender == person and sent_in == visit }
  claim before reviews.run(_, _, _, sender, _, _) { sender == person }
  claim before queries.run(_, _, _, asker, _, _) { asker == person }

  match request {
    :hello(_) => fail Rejection.already_signed_in
    :command(command) => run_command(roster, person, visit, command, read_at)
    :review(review) => run_review(roster, person, review, read_at)
    :query(query) => run_query(roster, person, query, read_at)
  }
}

fn run_command(
  roster: Roster,
  sender: Person,
  visit: VisitId,
  command: protocol.Command,
  read_at: Reading,
) -> Text {
  outcome = database.change(rules.no_caller(), (state, _) => {
    commands.run(edit state, roster, sender, visit, command, read_at)
  })

  outcome.reply(sender, Presence.connected())
}

fn run_review(roster: Roster, sender: Person, review: protocol.Review, read_at: Reading) -> Text {
  // These two have to be of one moment, so nothing may wait between them, and the time can't be
  // taken inside the change, which waits its turn. Someone could come back meanwhile, and their new
  // time would look settled. It could then be signed for, though it's still pending.
  time = database.state().floor.time_at(read_at)
  connected = Presence.connected()
  seconds = database.change(rules.no_caller(), (state, _) => {
    reviews.run(edit state, roster, connected, sender, review, time)
  })

  "OK {seconds}"
}

fn run_query(roster: Roster, asker: Person, query: protocol.Query, read_at: Reading) -> Text {
  state = database.state()
  connected = Presence.connected()

  // A report may read the whole ledger, and heartbeats mustn't wait for that.
  is_long = query is :report(_)
  make_way_if(is_long, () => queries.run(state, roster, connected, asker, query, read_at))
}

// Other connections are served during long work. Short work is quicker without that.
fn make_way_if(is_long: Bool, work: pure fn() -> Text fails Rejection) -> Text {
  if not is_long { return work() }
  cores.compute(work) else fail listener.EndReason.aborted
}

// The helpers that several files of scenes share.
import net
import tasks
import server/listener
import server/scenarios { checkpoint, close, power_loss, start, wait, write_bytes, write_file }
import ../main

// ## The roster

// Every roster is made from one of these. Its fields are loose enough to hold a bad one.
pub data Workshop {
  timeout: Int = 30,
  supervisors: List<(Text, Int)> = [("sam", 1), ("sue", 2)],  // with their places
  apprentices: List<Text> = ["ann", "bob", "cat"],
  utc_offset: Text? = none,  // in JSON
}

pub const two_of_each = Workshop {
  supervisors: [("sam", 1), ("sue", 1)],
  apprentices: ["ann", "bob"],
}

fn Workshop.names(self) -> List<Text> { @supervisors.map(each => each.0) + @apprentices }

fn Workshop.roster(self) -> Text {
  supervisors =
    @supervisors.map(((name, places)) => "\{\"name\": \"{name}\", \"places\": {places}}")
  offset = @utc_offset.map(minutes => "\"utc_offset_minutes\": {minutes},") else ""
  """
    \{
      "heartbeat_timeout_seconds": {@timeout}, {offset}
      "supervisors": [{supervisors.join(", ")}],
      "apprentices": [{@apprentices.map(name => "\"{name}\"").join(", ")}]
    }
    """
}

// This leaves the tokens as they were.
pub fn write_roster(workshop: Workshop) { write_file("roster.json", workshop.roster()) }

pub fn token_of(name: Str) -> Text { "the-secret-token-of-{name}" }

pub fn tokens_for(names: [Text]) -> Text {
  "TOKENS={names.map(name => "{name}:{token_of(name)}").join(",")}"
}

// ## Running the server

pub const real_clock = "--listen 127.0.0.1:8090 --roster roster.json"
pub const test_clock = "--listen 127.0.0.1:8090 --roster roster.json --test-clock"

pub fn with_server(scenario: fn()) { with_server_on(test_clock, scenario) }

pub fn with_server_on(arguments: Str, workshop: Workshop = Workshop {}, scenario: fn()) {
  with_program(main.main, arguments, workshop, scenario)
}

pub fn with_program(
  program: concurrent fn() -> u8,
  arguments: Str,
  workshop: Workshop,
  scenario: fn(),
) {
  tokens = tokens_for(workshop.names())
  roster = workshop.roster()
  scenarios.run(
    program,
    settings: [tokens[..]] + arguments.words().list(),
    files: [("roster.json", roster.bytes)],
    scenario,
  )
}

// On the real clock, with a timeout of over three days. Sam and Ann are signed in.
pub fn with_a_long_timeout(scenario: fn()) {
  with_server_on(real_clock, Workshop { timeout: 300_000 }, () => {
    sign_in(["sam", "ann"])
    scenario()
  })
}

// Starts the server with this roster and its tokens, after shutting it down if it's running.
pub fn start_with(workshop: Workshop) {
  write_roster(workshop)
  start([tokens_for(workshop.names())])
}

// Cuts the power, and starts the server with this roster. Everyone on it signs in.
pub fn restart_with(workshop: Workshop) {
  power_loss()
  start_with(workshop)
  for name in workshop.names() {
    close(name)
    sign_in([name])
  }
}

// ## Talking to it

// Sends a request on the named connection, which stays open. Returns the reply, which is empty if
// there wasn't one.
pub fn send(connection: Str, request: Str) -> Text {
  write_bytes(connection, "{request}\n", 10s).bytes().utf8_lossy().trim_end()
}

// Sends a request that has to end its connection, and returns the reply.
pub fn send_last(connection: Str, request: Str) -> Text {
  reply = write_bytes(connection, "{request}\n", 10s)
  expect reply.is_closed()
  reply.bytes().utf8_lossy().trim_end()
}

// Opens a connection for each name. A second one for ann is called `ann/2`.
pub fn sign_in(connections: [Str]) {
  for connection in connections {
    (name, _) = connection.cut('/')
    expect send(connection, "HELLO {token_of(name)}").starts_with("OK {name} ")
  }
}

// Plays a transcript. Each line is a connection, a request and, after `->`, its reply, whose own
// lines are separated by ` | `. A long reply may go on below, indented by two spaces.
pub fn play(transcript: Str) {
  unfolded = transcript.replace("\n  | ", " | ")
  for line in unfolded.lines() {
    if line.is_blank() { continue }
    (connection, some(exchange)) = line.cut(':') else panic("{line} has no connection")
    (request, some(reply)) = exchange.cut_text("->") else panic("{line} has no reply")
    actual = send(connection, request.trim()).replace("\n", " | ")
    expect (line, actual) == (line, copy reply.trim())
  }
}

// A client that sends without reading, which a scene's own connections can't do. The server's
// writes wait once 64 KB is unread.
pub type RawClient { pub readonly socket: net.Conn, lines: listener.Connection }

pub fn RawClient.new(name: Str) -> RawClient {
  socket = net.connect("127.0.0.1", scenarios.port)
  lines = listener.wrap_outgoing(socket.id(), 60s)
  var client = RawClient { socket, lines }
  client.write("HELLO {token_of(name)}\n")
  expect client.read_line().starts_with("OK {name} ")
  client
}

pub fn RawClient.write(self, text: Str) { expect Net.write(@socket, text) is :sent }

pub fn RawClient.read_line(edit self) -> Text { @lines.read_line(2_000).utf8_lossy() }

// Reads a reply that has this many lines after its first.
pub fn RawClient.read_listing(edit self, size: Int, pause: Duration = 0s) {
  expect @read_line() == "OK {size}"
  for _ in 0..size {
    if pause > 0s { _ = tasks.sleep(pause) }
    _ = @read_line()
  }
}

// ## Waiting

// Takes the steps, and returns when it's been exactly `time` since they began. A plain wait would
// add the time that their requests took.
pub fn lasting(time: Duration, steps: fn()) {
  began_ms = checkpoint().at
  steps()
  wait(time - Duration.from_ms(checkpoint().at - began_ms))
}

// Waits for the next time that the machine's date is this far into a second.
pub fn wait_for_fraction(ms: Int) {
  wait(Duration.from_ms((ms - checkpoint().at).floor_mod(1_000)))
}

// ## Sam and Ann, on either clock

fn start_sam() {
  expect send("sam", "START") == "OK supervising earning= waiting="
}

fn start_ann() { expect send("ann", "START sam") == "OK earning sam" }

pub fn start_pair() {
  start_sam()
  start_ann()
}

pub fn beat_pair() {
  for name in ["ann", "sam"] { expect send(name, "BEAT").starts_with("OK ") }
}

pub fn stop_pair() {
  for name in ["ann", "sam"] { expect send(name, "STOP") == "OK off" }
}

// ## Work on the real clock

// Sam and Ann start, and this returns when it's been `time` since she did.
pub fn start_and_wait(time: Duration) {
  start_sam()
  lasting(time, start_ann)
}

// Ann is credited with exactly 20 seconds, and they both stop.
pub fn work() {
  start_and_wait(20s)
  stop_pair()
}

// From the time that's returned, Ann's sheet has a struck line with a 900-byte reason for each of
// this many seconds. Nobody has a session.
pub fn fill_sheet(lines: Int) -> Int {
  from = Clock.now().seconds() + 1
  start_and_wait(Duration.from_seconds(lines + 2))
  stop_pair()

  var sam = RawClient("sam")
  for i in 0..lines {
    sam.write("STRIKE ann {from + i} {from + i + 1} {i.zero_pad(900)}\n")
    expect sam.read_line() == "OK 1"
  }

  from
}

// ## Work on the test clock

// Sam, Ann and Bob start at time 0, in that order. Sue has no session, and can move the clock.
pub fn with_one_place_taken(scenario: fn()) {
  with_server(() => {
    sign_in(["sam", "ann", "bob", "sue"])
    start_pair()
    play("bob: START sam -> OK waiting sam 1")
    scenario()
  })
}

// Sam and Ann have been at work since time 0, it's now 10, and Bob is waiting.
pub fn begin_work() {
  sign_in(["sam", "ann", "bob"])
  start_pair()
  play("""
    bob: START sam  -> OK waiting sam 1
    bob: ADVANCE 10 -> OK 10
    sam: BEAT       -> OK supervising earning=ann waiting=bob
    ann: BEAT       -> OK earning sam
    """)
}

// In the workshop `two_of_each`, Sam and Ann have worked from 0 to 20, and stopped.
pub fn with_work_done(scenario: fn()) {
  with_server_on(test_clock, two_of_each, () => {
    sign_in(["sam", "sue", "ann", "bob"])
    start_pair()
    play("sam: ADVANCE 20 -> OK 20")
    stop_pair()
    scenario()
  })
}

// Its timeout is over a day, and its apprentices aren't in name order.
pub const day_shift = Workshop {
  ..two_of_each,
  timeout: 100_000,
  apprentices: ["bob", "ann"],
  utc_offset: "0",
}

// Ann has been credited under Sam for the 24 hours from 2027-01-04T08:00:00, while Bob waited.
pub fn with_a_day_credited(scenario: fn()) {
  with_server_on(test_clock, day_shift, () => {
    sign_in(["sam", "sue", "ann", "bob"])
    play("sam: ADVANCE 1799049600 -> OK 1799049600")
    start_pair()
    play("""
      bob: START sam     -> OK waiting sam 1
      sam: ADVANCE 86400 -> OK 1799136000
      sam: BEAT          -> OK supervising earning=ann waiting=bob
      ann: BEAT          -> OK earning sam
      bob: BEAT          -> OK waiting sam 1
      """)
    scenario()
  })
}

// Runs the built server on real sockets: a large workshop that hangs up and is killed, a log and a
// sheet of several pages, the real clock, replies that aren't read, and a server that runs out of
// connections. Tests of behavior, races and failures are in src/scenes/.
//
// This runs in an empty folder, with the program's path in PROGRAM and a free port in PORT.
import exec
import io
import net
import settings
import tasks
import server/listener

const apprentice_count = 500
const places = 200

type Client { socket: net.Conn, lines: listener.Connection }

fn server_port() -> net.Port { settings.port("PORT") else panic("PORT isn't set") }
fn token_of(name: Str) -> Text { "the-secret-token-of-{name}" }
fn apprentices() -> List<Text> { List.filled_by(apprentice_count, i => "a{i}") }

fn connect() -> Client {
  socket = net.connect("127.0.0.1", server_port())
  lines = listener.wrap_outgoing(socket.id(), 60s)
  Client { socket, lines }
}

fn Client.new(name: Str) -> Client {
  var client = connect()
  client.check("HELLO {token_of(name)}", "OK {name} ")
  client
}

fn Client.send(edit self, request: Str) {
  @lines.send("{request}\n")
  @lines.flush()
}

fn Client.receive(edit self) -> Text { @lines.read_line(1 << 20).utf8_lossy() }

// The reply has to be `expected`, or only to begin with it if that ends in a space.
fn Client.check_reply(edit self, expected: Str) {
  reply = @receive()
  matches = if expected.ends_with(" ") { reply.starts_with(expected) } else { reply == expected }
  if not matches { panic("expected {expected}, but got {reply}") }
}

fn Client.check(edit self, request: Str, expected: Str) {
  @send(request)
  @check_reply(expected)
}

fn start_server(timeout: Int, options: [Text], max_files: Int? = none) -> exec.Child {
  names = apprentices().map(name => "\"{name}\"").join(",")
  io.save(
    "roster.json",
    """
      \{
        "heartbeat_timeout_seconds": {timeout},
        "supervisors": [\{"name": "sam", "places": {places}}],
        "apprentices": [{names}]
      }
      """,
  )

  program = Env.get("PROGRAM") else panic("PROGRAM isn't set")
  limit = if max_files is some(count) { "ulimit -n {count}; " } else { "" }
  var arguments: List<Text> = ["-c", "{limit}exec \"$0\" \"$@\"", copy Str(program)]
  arguments.extend(["--listen", "127.0.0.1:{server_port()}", "--roster", "roster.json"])
  arguments.extend(options)
  tokens = (apprentices() + ["sam"]).map(name => "{name}:{token_of(name)}").join(",")
  start = exec.Start { output: :pipe, error: :inherit, settings: [exec.any_env("TOKENS", tokens)] }
  :started(server) =
    exec.start(exec.any_program("sh", arguments), start) else panic("the server didn't start")
  if Exec.stream(server, :output)?.next() is none { panic("the server didn't start") }
  server
}

// Everyone starts at once, and works for 100 seconds. Then the apprentices hang up.
fn work_in_a_crowd() {
  var sam = Client("sam"), crowd = apprentices().map(name => Client(name))
  sam.check("START", "OK supervising ")
  for edit client in crowd { client.send("START sam") }
  for edit client in crowd { client.check_reply("OK ") }

  for round in 1..=5 {
    sam.check("ADVANCE 20", "OK {20 * round}")
    for edit client in crowd { client.send("BEAT") }
    sam.check("BEAT", "OK supervising ")
    for edit client in crowd { client.check_reply("OK ") }
  }

  for edit client in crowd { client.send("REPORT 0 2027-01-01") }
  for edit client in crowd { client.check_reply("OK 1") }
  sam.check("REPORT 0 2027-01-01", "OK {apprentice_count}")
  for name in apprentices().sorted() { sam.check_reply("{name} 0 ") }

  crowd.clear()
  wait_until_all_are_paused(edit sam)
}

// The server may take a moment to notice that so many have hung up.
fn wait_until_all_are_paused(edit sam: Client) {
  for _ in 0..300 {
    sam.send("STATUS")
    if sam.receive().words().list() is ["OK", "supervising", "earning=", _, paused] {
      if paused.split(',').count() == places { return }
    }

    _ = tasks.sleep(100ms)
  }

  panic("those who had a place weren't all paused")
}

// From time 100, an apprentice works every other second, 1,001 times.
fn read_a_long_log() {
  var sam = Client("sam"), apprentice = Client("a0")
  sam.check("START", "OK supervising ")
  for _ in 0..1_001 {
    for request in ["ADVANCE 1", "START sam", "ADVANCE 1", "STOP"] {
      apprentice.check(request, "OK ")
    }
  }

  sam.check("STOP", "OK off")
  apprentice.check("LOG a0 100", "OK 1000")
  for i in 0..1_000 { apprentice.check_reply("{101 + 2 * i} {102 + 2 * i} sam") }
  apprentice.check("LOG a0 2100", "OK 1")
  apprentice.check_reply("2101 2102 sam")
}

fn local_form(second: Int) -> Text {
  "1970-01-01T00:{(second / 60).zero_pad(2)}:{(second % 60).zero_pad(2)}"
}

fn check_long_sheet(edit sam: Client, state: Str) {
  sam.check("SHEET a0 100 2027-01-01", "OK 1000")
  for i in 0..=1_000 {
    if i == 1_000 { sam.check("SHEET a0 {local_form(2_100)} 2027-01-01", "OK 1") }
    sam.check_reply("{local_form(101 + 2 * i)} {local_form(102 + 2 * i)} sam {state}")
  }
}

// Strikes all of that log, with the longest reason that fits on a line, and then restores it.
fn review_a_long_log() {
  var sam = Client("sam")
  check_long_sheet(edit sam, "unsigned")

  request = "STRIKE a0 100 2102 "
  reason = "x".repeat(1_024 - request.size)
  sam.check("{request}{reason}", "OK 1001")
  sam.check("LOG a0 100", "OK 0")
  check_long_sheet(edit sam, "struck {reason}")

  sam.check("RESTORE a0 0 253402300799", "OK 1001")
  check_long_sheet(edit sam, "unsigned")
}

fn time_out_on_the_real_clock() {
  var sam = Client("sam")
  sam.check("START", "OK supervising ")
  _ = tasks.sleep(2.1s)
  sam.check("BEAT", "ERR no_session")
}

// Sam asks for far more than his connection holds, and doesn't read it for a while.
fn stop_behind_unread_replies() {
  report_count = 1_000
  var sam = Client("sam")
  sam.check("START", "OK supervising ")
  for _ in 0..report_count {
    sam.send("REPORT 0 2030-01-01")
    _ = tasks.sleep(2ms)
  }

  sam.send("STOP")
  _ = tasks.sleep(1.5s)
  for _ in 0..report_count {
    sam.check_reply("OK {apprentice_count}")
    for _ in 0..apprentice_count { _ = sam.receive() }
  }

  sam.check_reply("ERR late")
  sam.check("STOP", "OK off")
}

// Opens connections for one person until one is refused. Returns the refusal.
fn connect_until_refused(name: Str, edit clients: List<Client>) -> Text {
  loop {
    var client = connect()
    client.send("HELLO {token_of(name)}")
    reply = client.receive()
    if not reply.starts_with("OK ") { return reply }
    clients.push(client)
  }
}

// One apprentice can't take all the room. It takes several, and those inside are still served.
fn fill_the_server() {
  var held = List<Client>()
  refusal = connect_until_refused("a0", edit held)
  var sam = Client("sam")
  if refusal != "ERR too_many_connections" { panic("one apprentice was told {refusal}") }

  if not apprentices()[1..10].any(name => connect_until_refused(name, edit held) == "ERR full") {
    panic("the server never filled up")
  }

  sam.check("START", "OK supervising ")
}

fn stop_cleanly(server: exec.Child) {
  if exec.stop(server, :term, 10s) is not :exited(0) { panic("the server didn't stop cleanly") }
}

fn main() {
  killed = start_server(30, ["--test-clock"])
  work_in_a_crowd()
  _ = exec.stop(killed, :kill, 10s)

  restarted = start_server(3_600, ["--test-clock"])
  var sam = Client("sam")
  sam.check("TOTAL", "OK {places * 100} 0 ")
  read_a_long_log()
  review_a_long_log()
  stop_cleanly(restarted)

  real = start_server(1, ["--data", "real"])
  time_out_on_the_real_clock()
  stop_cleanly(real)

  patient = start_server(300, ["--data", "real"])
  stop_behind_unread_replies()
  stop_cleanly(patient)

  small = start_server(30, ["--test-clock"], max_files: 256)
  fill_the_server()
  stop_cleanly(small)
}

// When a connection stays open, and when it ends.
import server/scenarios { checkpoint, close, send_sigterm, set_disk_fault, wait, write_bytes }
import ./helpers {
  RawClient, Workshop, begin_work, fill_sheet, play, real_clock, send, send_last, sign_in,
  start_pair, test_clock, token_of, two_of_each, with_a_long_timeout, with_one_place_taken,
  with_server, with_server_on,
}

with scenarios

// ## Several connections

test "a second connection shares the session, and can take over from the first with no loss" {
  with_server(() => {
    begin_work()
    expect send("bob", "ADVANCE 5") == "OK 15"
    sign_in(["ann/2", "sam/2"])
    play("""
      ann/2: START sam -> OK earning sam
      ann/2: START sue -> ERR stop_first
      sam/2: START     -> OK supervising earning=ann waiting=bob
      bob: ADVANCE 5   -> OK 20
      ann: BEAT        -> OK earning sam
      ann/2: BEAT      -> OK earning sam
      sam: BEAT        -> OK supervising earning=ann waiting=bob
      """)

    for connection in ["ann", "sam"] { close(connection) }
    play("""
      bob: ADVANCE 5 -> OK 25
      ann/2: STOP    -> OK off
      sam/2: STOP    -> OK off
      ann/2: TOTAL   -> OK 25 0 sam=25
      """)
  })
}

test "a dropped connection costs nothing while another is signed in, even to a third" {
  with_server(() => {
    begin_work()
    name = each("sam", "ann")
    other = if name == "sam" { "ann" } else { "sam" }
    sign_in(["{name}/2"])
    close(each(copy name, "{name}/2"))
    expect send("bob", "ADVANCE 10") == "OK 20"

    sign_in(["{name}/3"])
    for connection in ["{name}/3", copy other] { expect send(connection, "STOP") == "OK off" }
    expect send(other, "LOG ann") == "OK 1\n0 20 sam"
  })
}

test "a person may have 64 connections, and one too many costs them nothing" {
  with_server(() => {
    begin_work()
    sign_in(List.filled_by(63, i => "ann/{i}").map(connection => connection[..]))
    for extra in ["ann/extra", "ann/another"] {
      expect send_last(extra, "HELLO {token_of("ann")}\nSTOP") == "ERR too_many_connections"
    }

    sign_in(["cat"])
    close("ann")
    expect send("bob", "ADVANCE 10") == "OK 20"
    sign_in(["ann/last"])
    play("""
      ann/last: STOP -> OK off
      sam: STOP      -> OK off
      sam: LOG ann   -> OK 1 | 0 20 sam
      """)
  })
}

test "time isn't credited across a dropped connection, however it dropped" {
  with_server(() => {
    begin_work()
    name = each("sam", "ann")
    if each(true, false) { expect send_last(name, "x".repeat(2_000)) == "ERR too_long" }
    close(name)
    expect send("bob", "ADVANCE 10") == "OK 20"

    sign_in([name])
    if name == "sam" {
      expect send("sam", "BEAT") == "OK supervising earning=ann waiting=bob gap=10"
      expect send("ann", "BEAT") == "OK earning sam"
    } else {
      expect send("sam", "BEAT") == "OK supervising earning= waiting=bob paused=ann"
      expect send("ann", "BEAT") == "OK earning sam gap=10"
    }

    play("""
      bob: ADVANCE 10 -> OK 30
      sam: STOP       -> OK off
      ann: STOP       -> OK off
      ann: LOG ann    -> OK 2 | 0 10 sam | 20 30 sam
      """)
  })
}

// ## Where a line ends

test "a request may end in CR LF and have tabs and spaces, and its reply ends in LF alone" {
  with_server_on(test_clock, two_of_each, () => {
    requests = "HELLO {token_of("ann")}\r\n  START\tsam \r\nSTATUS\r\n"
    expect write_bytes("ann", requests, 10s).bytes().utf8_lossy()
      == "OK ann apprentice 30\nOK unsupervised sam\nOK unsupervised sam\n"
  })
}

test "a request that's cut off before its line feed isn't carried out" {
  with_server_on(test_clock, two_of_each, () => {
    sign_in(["sam", "ann"])
    start_pair()
    play("""
      sam: ADVANCE 20 -> OK 20
      sam: BEAT       -> OK supervising earning=ann waiting=
      """)

    expect write_bytes("ann", "STOP", 10ms).bytes().is_empty()
    close("ann")
    play("""
      sam: STATUS    -> OK supervising earning= waiting= paused=ann
      sam: TOTAL ann -> OK 0 0
      """)
  })
}

// ## Lines that are refused

test "the lines after one that isn't a command are run only if their sender has signed in" {
  with_server(() => {
    expect send_last("stranger", "DANCE\nHELLO {token_of("ann")}") == "ERR unknown_command"
    sign_in(["ann", "bob"])
    expect send("ann", "DANCE\nTOTAL ann") == "ERR unknown_command\nOK 0 0"
    expect send_last("bob", "x".repeat(2_000)) == "ERR too_long"

    sign_in(["cat"])
    reply = write_bytes("cat", concat(["START ", [u8(0xff)], "\nSTATUS\n"]), 10s)
    expect not reply.is_closed() and reply.bytes() == "ERR unknown_command\nOK off\n".bytes
  })
}

test "a typing slip after signing in leaves the connection open, and costs nobody any time" {
  with_server(() => {
    sign_in(["sam", "ann"])
    start_pair()
    play("""
      ann: ADVANCE 20 -> OK 20
      ann: BEAT       -> OK earning sam
      """)

    for line in [concat(["\n"]), concat(["beat\n"]), concat([[u8(0xff)], "\n"])] {
      reply = write_bytes("sam", line, 10s)
      expect reply.bytes() == "ERR unknown_command\n".bytes and not reply.is_closed()
    }

    play("""
      ann: TOTAL -> OK 0 20
      sam: BEAT  -> OK supervising earning=ann waiting=
      ann: TOTAL -> OK 20 0 sam=20
      """)
    expect send_last("stranger", "") == "ERR unknown_command"
  })
}

test "a typing slip isn't a heartbeat, and doesn't end an interruption" {
  with_one_place_taken(() => {
    close("sam")
    sign_in(["sam"])
    play("""
      sue: ADVANCE 30 -> OK 30
      sam: beat       -> ERR unknown_command
      ann: STATUS     -> OK paused sam
      sue: ADVANCE 1  -> OK 31
      sam: STATUS     -> OK off
      """)
  })
}

// How a line may begin. The listener turns away a new connection that speaks HTTP or TLS.
table Opening | text: Str {
  nothing     | ""
  hello       | "HELLO "
  start       | "START "
  beat        | "BEAT x"
  strike      | "STRIKE ann 0 1 \u{0}"
  sign        | "SIGN x"
  http        | "GET / HTTP/1.1\r"
  tls         | "\u{16}\u{3}\u{1}"
}

type Noise = List<u8> where it.size <= 1_000

test "a refused line closes its connection before signing in, and afterward changes nothing" (
  opening: Opening,
  noise: Noise,
) {
  set_time_limit(120s)
  line = concat([opening.text, noise.filter(byte => byte != '\n'), "\n"])
  with_server(() => {
    begin_work()
    expect send("bob", "ADVANCE 5") == "OK 15"
    expect write_bytes("stranger", concat([line, "HELLO {token_of("sam")}\nSTOP\n"]), 10s)
      .is_closed()

    reply = write_bytes("sam", line, 10s)
    expect not reply.is_closed()
    if reply.bytes().starts_with("OK ") { return }
    play("""
      ann: BEAT  -> OK earning sam
      ann: TOTAL -> OK 10 5 sam=10
      sam: BEAT  -> OK supervising earning=ann waiting=bob
      ann: TOTAL -> OK 15 0 sam=15
      """)
  })
}

test "a name that nobody could have is refused, and the connection stays open" {
  with_server(() => {
    sign_in(["ann"])
    for command in ["START", "TOTAL", "LOG"] {
      for name in ["Sam", "sam=1,sue", "s".repeat(65)[..]] {
        expect send("ann", "{command} {name}") == "ERR bad_arguments"
      }
    }
  })
}

test "a line may be 1,024 bytes long" {
  with_server(() => {
    sign_in(["ann"])
    expect send("ann", "STATUS".pad_end(1_024)) == "OK off"
    expect send_last("ann", "STATUS".pad_end(1_025)) == "ERR too_long"
  })
}

// ## Silent and slow clients

test "a client may be quiet for as long as its heartbeat timeout, however long that is" {
  with_server_on(real_clock, Workshop { timeout: 1_200 }, () => {
    sign_in(["ann"])
    expect send("ann", "START sam") == "OK unsupervised sam"
    wait(1_195s, jumps: 5)
    expect send("ann", "BEAT") == "OK unsupervised sam"
    wait(1_202s, jumps: 5)
    expect send("ann", "BEAT") == "ERR no_session"
  })
}

test "a silent connection lasts a minute, or once signed in, the timeout and five minutes" {
  with_server(() => {
    (connection, allowed) = each(("stranger", 1m), ("ann", 30s + 5m))
    if connection == "ann" { sign_in(["ann"]) }
    expect not write_bytes(connection, "", allowed - 2s).is_closed()
    expect write_bytes(connection, "", 4s).is_closed()
  })
}

test "a long reply is sent whole to a client that takes minutes over it, or has finished sending" {
  set_time_limit(120s)
  with_a_long_timeout(() => {
    from = fill_sheet(1_000)
    var ann = RawClient("ann")
    ann.write("SHEET ann {from} {from + 1_000}\n")
    wait(300ms)
    has_finished = each(false, true)
    if has_finished { Net.shutdown(ann.socket) }
    ann.read_listing(1_000, pause: 150ms)
    if has_finished { return }
    ann.write("START sam\n")
    expect ann.read_line() == "OK unsupervised sam"
  })
}

test "a client that reads none of a long reply for a minute is cut off" {
  set_time_limit(120s)
  with_a_long_timeout(() => {
    from = fill_sheet(200)
    expect send("sam", "START").starts_with("OK ")
    var ann = RawClient("ann")
    close("ann")
    ann.write("START sam\nSHEET ann {from} {from + 200}\n")
    wait(58s)
    expect send("sam", "STATUS") == "OK supervising earning=ann waiting="
    wait(5s)
    expect send("sam", "STATUS") == "OK supervising earning= waiting= paused=ann"
  })
}

// ## Shutting down

test "a shutdown doesn't wait for an idle client" {
  with_server(() => {
    sign_in(["ann"])
    since = checkpoint()
    send_sigterm()
    expect since.exit_codes() == [0]
    expect checkpoint().at - since.at < 1000
  })
}

test "a command that's being saved at a shutdown still gets its reply" {
  with_server_on(real_clock, () => {
    var ann = RawClient("ann")
    wait(1s)
    set_disk_fault(:slow(500ms))
    ann.write("START sam\n")
    wait(100ms)
    send_sigterm()
    expect ann.read_line() == "OK unsupervised sam"
  })
}

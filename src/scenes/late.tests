// Commands that wait behind earlier replies, and when they're refused as `late`.
import tasks
import server/scenarios { close, day, move_clock, set_disk_fault, wait, write_bytes }
import ./helpers {
  RawClient, Workshop, fill_sheet, play, real_clock, send, sign_in, start_pair, stop_pair,
  test_clock, wait_for_fraction, with_a_long_timeout, with_server_on,
}

with scenarios

// ## Behind a slow disk

test "heartbeats that queue behind a slow disk don't vouch for the time after their sender left" {
  with_server_on(real_clock, () => {
    sign_in(["sam", "ann"])
    start_pair()

    set_disk_fault(:slow(2s))
    wait(1s)
    _ = write_bytes("sam", "BEAT\n".repeat(40), 10ms)
    close("sam")
    for _ in 0..4 {
      wait(10s)
      expect send("ann", "BEAT").starts_with("OK ")
    }

    play("""
      ann: TOTAL  -> OK 1 0 sam=1
      ann: STATUS -> OK unsupervised sam
      """)
  })
}

test "a command that was held up is refused and can be sent again, at no cost in hours" {
  with_server_on(real_clock, () => {
    sign_in(["sam", "ann"])
    began = Clock.now().seconds()
    start_pair()
    wait(5s)

    // The two commands are sent together, or the second while the first is being saved.
    set_disk_fault(:slow(3s))
    is_together = each(true, false)
    if not is_together { _ = write_bytes("ann", "BEAT\n", 1s) }
    requests = if is_together { "BEAT\nSTOP\nSTATUS" } else { "STOP\nSTATUS" }
    expect send("ann", requests) == "OK earning sam\nERR late\nOK earning sam"

    // However slow the disk is, a client that waits for each reply is served.
    expect send("ann", "BEAT") == "OK earning sam"
    stopped = Clock.now().seconds()
    stop_pair()
    expect send("ann", "LOG ann") == "OK 1\n{began} {stopped} sam"
  })
}

test "commands that are sent together are all carried out, as long as the server keeps up" {
  (arguments, sync_time) = each((real_clock, 300ms), (test_clock, 2s))
  with_server_on(arguments, () => {
    sign_in(["ann"])
    wait(1s)
    set_disk_fault(:slow(sync_time))
    first = if arguments == test_clock { "ADVANCE 5" } else { "START sam" }
    replies = send("ann", "{first}\nSTART sam\nBEAT\nSTOP").lines()
    expect replies[1..] == ["OK unsupervised sam", "OK unsupervised sam", "OK off"]
  })
}

test "a command is late just if the reply before it took over a second, whatever the date does" {
  with_server_on(real_clock, () => {
    var ann = RawClient("ann")
    wait(1s)
    wait_for_fraction(each(50, 950))
    (sync_time, reply) = each((900ms, "OK off"), (1.1s, "ERR late"))
    set_disk_fault(:slow(sync_time))
    ann.write("START sam\nSTOP\n")
    expect [ann.read_line(), ann.read_line()] == ["OK unsupervised sam", reply]

    set_disk_fault(:ok)
    wait(2s)
    set_disk_fault(:slow(300ms))
    ann.write("START sam\nSTART sam\n")
    wait(100ms)
    move_clock(day)
    for _ in 0..2 { expect ann.read_line() == "OK unsupervised sam" }
  })
}

test "a review that's late or can't be saved changes nothing, and can be sent again" {
  with_server_on(real_clock, () => {
    sign_in(["sam", "ann"])
    began = Clock.now().seconds()
    start_pair()
    wait(5s)
    stop_pair()

    strike = "STRIKE ann 0 {began + 4} asleep"
    review = each("SIGN ann {began + 4}", copy strike, "RESTORE ann 0 {began + 4}")
    if review.starts_with("RESTORE") { expect send("sam", strike) == "OK 4" }

    wait(2s)
    if each(true, false) {
      set_disk_fault(:slow(3s))
      expect send("sam", "START\n{review}") == "OK supervising earning= waiting=\nERR late"
    } else {
      set_disk_fault(:full)
      expect send("sam", review) == "ERR down"
    }

    set_disk_fault(:ok)
    expect send("sam", review) == "OK 4"
  })
}

type Milliseconds = Int where 0 <= it <= 4_000
type Repeats = Int where 1 <= it <= 20
type Verb = beat | start | stop | status

// Requests that are sent after a pause, with no wait for their replies.
data Burst { pause: Milliseconds, verb: Verb, repeats: Repeats }
type FewBursts = List<Burst> where it.size <= 5

test "however far behind the server falls, a session ends within a second of its last request" (
  sync_time: Milliseconds,
  supervisor_leaves: Bool,
  bursts: FewBursts,
  hangs_up: Bool,
) {
  set_time_limit(120s)
  with_server_on(real_clock, () => {
    (leaver, stayer) = if supervisor_leaves { ("sam", "ann") } else { ("ann", "sam") }
    sign_in(["sam", "ann"])
    began = Clock.now().seconds()
    start_pair()
    wait(3s)

    set_disk_fault(:slow(Duration.from_ms(sync_time)), optional: true)
    _ = write_bytes(leaver, "BEAT\n", 1ms)
    for burst in bursts {
      wait(Duration.from_ms(burst.pause))
      named = if burst.verb is :start and leaver == "ann" { "sam" } else { "" }
      request = "{burst.verb.name.upper_ascii()} {named}\n"
      _ = write_bytes(leaver, request.repeat(burst.repeats), 1ms)
    }

    left = Clock.now().seconds()
    if hangs_up { close(leaver) }
    while Clock.now().seconds() <= left + 1 + 30 {
      expect send(stayer, "BEAT").starts_with("OK ")
      wait(2s)
    }

    sign_in(["{leaver}/2"])
    expect send("{leaver}/2", "STATUS") == "OK off"
    ["OK", credited, "0", _] = send(stayer, "TOTAL").words().list() else panic("time is pending")
    expect credited.to_int() is some(seconds) and 3 <= seconds <= left + 1 - began
  })
}

// ## Behind replies that aren't read

test "a heartbeat behind many unread replies is late, and vouches for nothing" {
  others = List.filled_by(500, i => "apprentice{i.zero_pad(3)}")
  with_server_on(real_clock, Workshop { apprentices: others + ["ann"] }, () => {
    sign_in(["ann"])
    var sam = RawClient("sam")
    sam.write("START\n")
    expect sam.read_line().starts_with("OK ")
    expect send("ann", "START sam") == "OK earning sam"

    for _ in 0..60 {
      sam.write("REPORT 0 2030-01-01\n")
      wait(50ms)
    }

    sam.write("{each("STOP", "BEAT", "START")}\n")
    for _ in 0..4 {
      wait(5s)
      expect send("ann", "BEAT") == "OK earning sam"
    }

    for _ in 0..60 { sam.read_listing(501) }
    expect sam.read_line() == "ERR late"
    expect send("ann", "TOTAL").starts_with("OK 0 ")
  })
}

test "a command behind one long reply is late, unless it's sent after all of that is read" {
  set_time_limit(120s)
  with_a_long_timeout(() => {
    from = fill_sheet(1_000)
    start_pair()

    var ann = RawClient("ann")
    waits_for_reply = each(false, true)
    ann.write("SHEET ann {from} {from + 1_000}\n")
    wait(300ms)
    if not waits_for_reply { ann.write("STOP\n") }
    wait(10s)
    ann.read_listing(1_000)
    if waits_for_reply { ann.write("STOP\n") }
    expect ann.read_line() == if waits_for_reply { "OK off" } else { "ERR late" }
  })
}

// A request for a sheet of up to 190 KB, which is sent after a pause.
type SheetSize = Int where 0 <= it <= 200
data SheetRequest { pause: Milliseconds, size: SheetSize }
type FewSheets = List<SheetRequest> where it.size <= 3
type Cut = Int where 0 <= it <= 5

// The first `cut` bytes of the STOP go out with the last request for a sheet.
test "whatever replies are unread, a STOP takes effect within a second of being sent, or never" (
  earlier: FewSheets,
  last: SheetRequest,
  cut: Cut,
  pause: Milliseconds,
  unread_for: Milliseconds,
) {
  set_time_limit(120s)
  with_a_long_timeout(() => {
    from = fill_sheet(200)
    expect send("ann", "START sam") == "OK unsupervised sam"

    var ann = RawClient("ann")
    sheets = earlier + [last]
    for index, sheet in sheets {
      wait(Duration.from_ms(sheet.pause))
      beginning = if index == earlier.size { "STOP\n"[..cut] } else { "" }
      ann.write("SHEET ann {from} {from + sheet.size}\n{beginning}")
    }

    if cut < "STOP\n".size {
      wait(Duration.from_ms(pause))
      ann.write("STOP\n"[cut..])
    }

    wait(1s)
    status = send("ann", "STATUS")
    wait(Duration.from_ms(unread_for))
    for sheet in sheets { ann.read_listing(sheet.size) }
    expect ann.read_line() == if status == "OK off" { "OK off" } else { "ERR late" }
    expect send("ann", "STATUS") == status

    // The connection holds this much, so nothing had to wait.
    if sheets.sum(sheet => sheet.size) <= 60 { expect status == "OK off" }
  })
}

test "a client that reads each whole reply before it sends again is never late" {
  set_time_limit(120s)
  with_a_long_timeout(() => {
    from = fill_sheet(200)
    var ann = RawClient("ann")
    simulate(only: [], () => {
      for (size, pause) in [(1, 0s), (68, 0s), (69, 0s), (69, 50ms), (200, 0s), (200, 50ms)] {
        ann.write("SHEET ann {from} {from + size}\n")
        _ = tasks.sleep(3s)
        ann.read_listing(size, pause)
        ann.write("START sam\n")
        expect ann.read_line() == "OK unsupervised sam"
      }
    })
  })
}

// These tests run the real main on a simulated network, disk and clock.
import tasks
import server/scenarios {
  close, move_clock, power_loss, send_sigterm, set_disk_fault, start, write_bytes, write_file,
}
import ./model {
  DateChange, Places, Step, Subject, Who, check_steps, first_places, some_work, timeout,
}
import ./scenes/helpers {
  begin_work, play, roster_json, send, send_last, sign_in, token_of, tokens_for, with_server,
}

with scenarios

// ## Clients that act at once

test "of apprentices who start at once, one gets the only place and the rest are in line" {
  with_server(() => {
    sign_in(["sam", "ann", "bob", "cat"])
    expect send("sam", "START").starts_with("OK ")
    replies =
      simulate(only: [], () => tasks.map(["ann", "bob", "cat"], name => send(name, "START sam")))
    expect replies.sorted() == ["OK earning sam", "OK waiting sam 1", "OK waiting sam 2"]
  })
}

test "an apprentice who names two supervisors at once gets only one" {
  with_server(() => {
    sign_in(["ann", "ann/2"])
    replies = simulate(only: [], () => {
      tasks.all(() => send("ann", "START sam"), () => send("ann/2", "START sue"))
    })

    expect replies == ("OK unsupervised sam", "ERR stop_first")
      or replies == ("ERR stop_first", "OK unsupervised sue")
  })
}

test "heartbeats on several connections at once credit the time once" {
  with_server(() => {
    begin_work()
    sign_in(["ann/2", "sam/2"])
    expect send("bob", "ADVANCE 10") == "OK 20"
    _ = simulate(
      only: [],
      () => tasks.map(["ann", "ann/2", "sam", "sam/2"], name => send(name, "BEAT")),
    )
    expect send("ann", "TOTAL") == "OK 20 0 sam=20"
  })
}

test "a strike and a signature that are sent at once take effect one after the other" {
  with_server(() => {
    begin_work()
    sign_in(["sam/2"])
    (struck, signed) = simulate(only: [], () => {
      tasks.all(() => send("sam", "STRIKE ann 2 6 asleep"), () => send("sam/2", "SIGN ann 10"))
    })

    outcome = (struck, signed, send("ann", "REPORT 0 10"))
    expect outcome == ("OK 4", "OK 6", "OK 1\nann 6 0 4")
      or outcome == ("ERR signed", "OK 10", "OK 1\nann 10 0 0")
  })
}

test "a restore and a signature that are sent at once take effect one after the other" {
  with_server(() => {
    begin_work()
    sign_in(["sam/2"])
    expect send("sam", "STRIKE ann 2 6 asleep") == "OK 4"
    (restored, signed) = simulate(only: [], () => {
      tasks.all(() => send("sam", "RESTORE ann 0 10"), () => send("sam/2", "SIGN ann 10"))
    })

    outcome = (restored, signed, send("ann", "REPORT 0 10"))
    expect outcome == ("OK 4", "OK 10", "OK 1\nann 10 0 0")
      or outcome == ("ERR signed", "OK 6", "OK 1\nann 6 0 4")
  })
}

test "two restores and a heartbeat that are sent at once give each second once" {
  with_server(() => {
    begin_work()
    sign_in(["sam/2"])
    play("""
      sam: STRIKE ann 2 10 asleep -> OK 8
      bob: ADVANCE 10             -> OK 20
      sam: BEAT                   -> OK supervising earning=ann waiting=bob
      """)

    requests = [("sam", "RESTORE ann 0 20"), ("sam/2", "RESTORE ann 0 20"), ("ann", "BEAT")]
    replies = simulate(only: [], () => tasks.map(requests, ((name, line)) => send(name, line)))
    expect replies.sorted() == ["OK 0", "OK 8", "OK earning sam"]
    play("""
      ann: TOTAL   -> OK 20 0 sam=20
      ann: LOG ann -> OK 1 | 0 20 sam
      """)
  })
}

test "signed time gains nothing from an apprentice who comes back while it's being signed" {
  with_server(() => {
    begin_work()
    close("ann")
    set_disk_fault(:slow(each(1ms, 300ms)))
    comeback = "HELLO {token_of("ann")}\nBEAT\nADVANCE 10"
    (_, signed) = simulate(only: [], () => {
      tasks.all(() => send("ann/2", comeback), () => send("sam", "SIGN ann 20"))
    })

    // The time from 10 to 20 is in the future until the ADVANCE, and pending after it.
    expect signed == "ERR unsettled"
    play("""
      sam: BEAT          -> OK supervising earning=ann waiting=bob
      ann/2: BEAT        -> OK earning sam
      ann/2: REPORT 0 20 -> OK 1 | ann 0 20 0
      """)
  })
}

// ## Restarts and failures

test "a restart keeps the credit, and ends every session at its last heartbeat" {
  with_server(() => {
    begin_work()
    expect send("bob", "ADVANCE 10") == "OK 20"
    expect send("ann", "BEAT") == "OK earning sam"
    if each(true, false) { power_loss() } else { send_sigterm() }

    start([])
    sign_in(["sam/2", "ann/2"])
    play("""
      ann/2: TOTAL -> OK 10 0 sam=10
      ann/2: BEAT  -> ERR no_session
      sam/2: START -> OK supervising earning= waiting=
      """)
  })
}

test "hours outlast a change of roster" {
  with_server(() => {
    begin_work()
    write_file("roster.json", roster_json.replace(`"ann", `, "").replace("sam", "sid"))
    start([tokens_for(["sid", "sue", "bob", "cat"])])
    sign_in(["sid"])
    expect send("sid", "TOTAL ann") == "OK 10 0 sam=10"
    expect send_last("ann/2", "HELLO {token_of("ann")}") == "ERR bad_token"
  })
}

test "a heartbeat that can't be saved doesn't count, and the next one makes up for it" {
  with_server(() => {
    begin_work()
    expect send("bob", "ADVANCE 10") == "OK 20"
    expect send("sam", "BEAT").starts_with("OK ")
    set_disk_fault(:full)
    expect send("ann", "BEAT") == "ERR down"
    expect send("ann", "TOTAL") == "OK 10 10 sam=10"

    set_disk_fault(:ok)
    expect send("ann", "BEAT") == "OK earning sam"
    expect send("ann", "TOTAL") == "OK 20 0 sam=20"
  })
}

// Ann sends STOP by `send_stop`, which returns her reply. It would credit her with 10 more seconds.
fn check_stop_is_saved_whole(send_stop: fn() -> Text) {
  with_server(() => {
    begin_work()
    expect send("bob", "ADVANCE 10") == "OK 20"
    expect send("sam", "BEAT").starts_with("OK ")
    reply = send_stop()

    sign_in(["ann/2"])

    // An unanswered STOP may still be on its way to the disk. A later change waits for it, so that
    // it can't land between the two reads.
    if reply != "OK off" { expect send("ann/2", "ADVANCE 1") == "OK 21" }
    log = send("ann/2", "LOG ann")
    total = send("ann/2", "TOTAL")
    was_saved = log == "OK 1\n0 20 sam" and total == "OK 20 0 sam=20"
    was_dropped = log == "OK 1\n0 10 sam" and total.starts_with("OK 10 ")
    expect was_saved or (was_dropped and reply != "OK off")
  })
}

// This runs many times, each with a different fault: a crash, a power loss, a full disk or a failed
// sync, at each write and sync in turn.
test "whatever fails, a heartbeat's credit is saved whole or not at all, and kept if confirmed" {
  check_stop_is_saved_whole(() => simulate(() => send("ann", "STOP")))
}

test "a heartbeat's credit is saved whole when its connection drops during a slow sync" {
  check_stop_is_saved_whole(() => {
    set_disk_fault(:slow(each(150ms, 250ms, 350ms, 450ms, 700ms)))
    reply = write_bytes("ann", "STOP\n", 10ms).bytes().utf8_lossy().trim_end()
    close("ann")
    reply
  })
}

test "whatever fails, a review is saved whole or not at all, and kept if confirmed" {
  (review, state, total) = each(
    ("STRIKE ann 0 4 asleep", "struck asleep", "OK 6 0 sam=6"),
    ("SIGN ann 4", "signed", "OK 10 0 sam=10"),
  )
  with_server(() => {
    begin_work()
    reply = simulate(() => send("sam", review))

    sign_in(["sam/2"])
    again = send("sam/2", review)
    expect again == "OK 0" or (again == "OK 4" and reply != "OK 4")
    play("""
      sam/2: TOTAL ann      -> {total}
      sam/2: SHEET ann 0 10 -> OK 2
        | 1970-01-01T00:00:00 1970-01-01T00:00:04 sam {state}
        | 1970-01-01T00:00:04 1970-01-01T00:00:10 sam unsigned
      """)
  })
}

test "whatever fails, a restore is saved whole or not at all, and kept if confirmed" {
  with_server(() => {
    begin_work()
    play("""
      sam: STRIKE ann 2 4 asleep -> OK 2
      sam: STRIKE ann 6 10 lunch -> OK 4
      """)
    reply = simulate(() => send("sam", "RESTORE ann 0 8"))

    sign_in(["sam/2"])
    again = send("sam/2", "RESTORE ann 0 8")
    expect again == "OK 0" or (again == "OK 4" and reply != "OK 4")
    play("""
      sam/2: TOTAL ann      -> OK 8 0 sam=8
      sam/2: LOG ann        -> OK 1 | 0 8 sam
      sam/2: SHEET ann 8 10 -> OK 1 | 1970-01-01T00:00:08 1970-01-01T00:00:10 sam struck lunch
      """)
  })
}

// ## The whole server against the model

// Each person has at most one open connection, which is named for how many they've opened. Tim is
// only there to move the clock, since everyone else may have hung up.
type Clients { opened: Map<Who, Int> = Map(), starts: Int = 0 }

fn Clients.connection_of(self, who: Who) -> Text { "{who.name}/{@opened.get(who) else 0}" }

fn Clients.connect(edit self, who: Who) {
  @opened.increment(who)
  sign_in([@connection_of(who)])
}

Clients is Subject {
  fn ask(edit self, who: Who, request: Str) -> Text { send(@connection_of(who), request) }

  fn hang_up(edit self, who: Who) { close(@connection_of(who)) }

  fn sign_in(edit self, who: Who) { @connect(who) }

  fn hand_over(edit self, who: Who) {
    first = @connection_of(who)
    @connect(who)
    close(first)
  }

  fn restart(edit self, places: Places) {
    power_loss()
    @start_server(places)
  }

  fn move_date(edit self, change: DateChange) { move_clock(Duration.from_seconds(change)) }

  fn tick(edit self) { expect send("tim/{@starts}", "ADVANCE 1").starts_with("OK ") }
}

fn Clients.start_server(edit self, places: Places) {
  write_file(
    "roster.json",
    """
      \{
        "heartbeat_timeout_seconds": {timeout},
        "supervisors": [
          \{"name": "sam", "places": {places.sam}},
          \{"name": "sue", "places": {places.sue}}
        ],
        "apprentices": ["ann", "bob", "cat", "dan", "tim"]
      }
      """,
  )
  start([tokens_for(Who.all.map(who => who.name) + ["tim"])])
  @starts += 1
  sign_in(["tim/{@starts}"])
  for who in Who.all { @connect(who) }
}

type FewSteps = List<Step> where it.size <= 6

test "the server agrees with the model, through reconnections and power losses" (
  names_sue: Bool,
  before: FewSteps,
  places: Places,
  after: FewSteps,
) {
  set_time_limit(120s)
  with_server(() => {
    var clients = Clients {}
    clients.start_server(first_places)
    work = some_work(names_sue)
    check_steps(edit clients, :test, work + before + [Step.restart(places)] + work + after)
  })
}

// The two clocks, and what happens when the machine's date is wrong.
import tasks
import server/scenarios {
  checkpoint, close, day, move_clock, power_loss, send_sigterm, set_disk_fault, start, wait,
}
import ./helpers {
  beat_pair, lasting, play, real_clock, send, sign_in, start_and_wait, stop_pair, wait_for_fraction,
  with_a_long_timeout, with_server, with_server_on, work,
}

with scenarios

// ## The two clocks

test "on the real clock, a query sees the time that has passed since the last command" {
  with_server_on(real_clock, () => {
    sign_in(["sam", "ann"])
    start_and_wait(20s)
    play("""
      ann: TOTAL  -> OK 0 20
      ann: STATUS -> OK earning sam
      """)

    wait(12s)
    play("""
      ann: STATUS -> OK off
      sam: STATUS -> OK off
      ann: TOTAL  -> OK 0 0
      """)
  })
}

test "the test clock moves only by ADVANCE, and keeps its time through a restart" {
  with_server(() => {
    sign_in(["sam"])
    expect send("sam", "ADVANCE 5") == "OK 5"
    wait(1m)
    expect send("sam", "ADVANCE 253402300799") == "ERR bad_arguments"

    start([])
    sign_in(["ann"])
    expect send("ann", "ADVANCE 2") == "OK 7"
  })
}

test "the real clock can't be moved" {
  with_server_on(real_clock, () => {
    sign_in(["sam"])
    expect send("sam", "ADVANCE 5") == "ERR not_allowed"
  })
}

// ## A wrong date at a start

// Moves the machine's date while the server is down, and signs Sam and Ann in again. Returns the
// warnings that the server gave as it started.
fn restart_with_date_moved(change: Duration) -> List<Text> {
  power_loss()
  move_clock(change)
  since = checkpoint()
  start([])
  for name in ["sam", "ann"] { close(name) }
  sign_in(["sam", "ann"])
  since.log_lines().filter(line => line.contains("warning"))
}

// The server has just started, on 2027-03-31 instead of 2027-03-01.
fn with_date_ahead(scenario: fn()) {
  with_server_on(real_clock, () => {
    sign_in(["sam", "ann"])
    expect restart_with_date_moved(day * 30) == []
    scenario()
  })
}

test "a run with the date ahead that saved no hours doesn't shift later ones" {
  with_date_ahead(() => {
    expect send("sam", "START").starts_with("OK ")
    expect restart_with_date_moved(day * -30) == []
    work()
    play("ann: REPORT 2027-03-01 2027-03-02 -> OK 1 | ann 0 20 0")
  })
}

test "hours that were saved under a future date hold the clock ahead, with a warning" {
  with_date_ahead(() => {
    work()
    end = Clock.now().seconds()
    (review, total, tally) = each(
      ("SIGN ann {end}", "40 0 sam=40", "20 20 0"),
      ("STRIKE ann 0 {end} wrong day", "20 0 sam=20", "0 20 20"),
    )
    expect send("sam", review) == "OK 20"

    [warning] = restart_with_date_moved(day * -30) else panic("there should be one warning")
    expect warning.contains("2027-03-31T09:00:2") and warning.contains("2027-03-01T09:00:2")
    work()
    play("""
      ann: TOTAL                        -> OK {total}
      ann: REPORT 2027-03-31 2027-04-01 -> OK 1 | ann {tally}
      """)
  })
}

test "the server warns only if it starts over 60 seconds ahead" {
  with_date_ahead(() => {
    signed = Clock.now().seconds()
    expect send("sam", "SIGN ann {signed}") == "OK 0"

    (ahead_ms, warnings) = each((59_900, 0), (60_100, 1))
    change = Duration.from_ms(signed * 1_000 - ahead_ms - checkpoint().at)
    expect restart_with_date_moved(change).size == warnings
  })
}

test "a restart with the machine's date set back doesn't count any time twice, or stop the count" {
  with_server_on(real_clock, () => {
    for round in 1..=2 {
      sign_in(["sam", "ann"])
      work()
      expect send("ann", "TOTAL") == "OK {20 * round} 0 sam={20 * round}"

      send_sigterm()
      for name in ["sam", "ann"] { close(name) }
      move_clock(-15s)
      start([])
    }
  })
}

test "a restart with the machine's date set back credits nothing before a signature" {
  with_server_on(real_clock, () => {
    sign_in(["sam", "ann"])
    signed = Clock.now().seconds() + 20
    wait(21s)
    expect send("sam", "SIGN ann {signed}") == "OK 0"

    expect restart_with_date_moved(-1h).size == 1
    start_and_wait(5s)
    stop_pair()
    expect send("ann", "SHEET ann 0 {signed}") == "OK 0"
    expect send("ann", "LOG ann").starts_with("OK 1\n")
  })
}

type Days = Int where -30 <= it <= 30
type Seconds = Int where -120 <= it <= 120
data Shift { days: Days?, seconds: Seconds }

fn Shift.duration(self) -> Duration { day * (@days else 0) + Duration.from_seconds(@seconds) }

type Deed = work | strike_all | restore_all | sign | stand_by

// One run of the server. The date is moved before it begins.
data Run { shift: Shift, deeds: FewDeeds }
type FewDeeds = List<Deed> where it.size <= 3
type FewRuns = List<Run> where it.size <= 4

test "whatever dates earlier runs had, work goes on the machine's date or after all that's saved" (
  runs: FewRuns,
  last: Run,
) {
  set_time_limit(120s)
  with_server_on(real_clock, () => {
    sign_in(["sam", "ann"])
    var latest_end = 0, signed = 0
    for run in runs + [Run { ..last, deeds: [:work] }] {
      wait_for_fraction(0)
      change = run.shift.duration()
      ahead = max(latest_end - (Clock.now() + change).seconds(), 0)
      expect restart_with_date_moved(change).size == if ahead > 60 { 1 } else { 0 }

      for deed in run.deeds {
        // From the middle of a new second, there's no doubt which one a request falls in.
        wait(1s)
        wait_for_fraction(500)
        now = Clock.now().seconds() + ahead
        match deed {
          :work => {
            work()
            latest_end = now + 20
            expect send("ann", "LOG ann {now}") == "OK 1\n{now} {latest_end} sam"
          }
          :strike_all => expect send("sam", "STRIKE ann {signed} {now} why").starts_with("OK ")
          :restore_all => expect send("sam", "RESTORE ann {signed} {now}").starts_with("OK ")
          :sign => {
            expect send("sam", "SIGN ann {now}").starts_with("OK ")
            signed = now
            latest_end = now
          }
          :stand_by => {
            wait(10s)
            expect send("sam", "START").starts_with("OK ")
          }
        }
      }
    }
  })
}

// ## A date that moves during a run

test "the real clock credits the time that passes while the date is set back, or a little forward" {
  with_server_on(real_clock, () => {
    sign_in(["sam", "ann"])
    date = Clock.now().seconds()
    change = each(0s, -1h, 10s, 20s)
    start_and_wait(20s)
    move_clock(change)
    lasting(20s, beat_pair)
    move_clock(change)
    lasting(20s, stop_pair)
    move_clock(change)

    expect send("ann", "TOTAL") == "OK 40 0 sam=40"
    expect send("ann", "LOG ann") == "OK 1\n{date} {date + 40} sam"
  })
}

test "when the date is put forward, every session ends and the server catches up" {
  with_a_long_timeout(() => {
    start_and_wait(10s)
    beat_pair()
    wait(5s)
    move_clock(day * 2)
    play("""
      ann: STATUS -> OK off
      ann: TOTAL  -> OK 10 0 sam=10
      ann: BEAT   -> ERR no_session
      """)

    work()
    play("""
      ann: REPORT 2027-03-03 2027-03-04 -> OK 1 | ann 0 20 0
      sam: SIGN ann 2027-03-03          -> OK 10
      """)
  })
}

test "a date that's put forward by up to a minute, or set back, changes nothing" {
  with_server_on(real_clock, () => {
    sign_in(["sam", "ann"])
    start_and_wait(10s)
    began = Clock.now().seconds() - 10
    move_clock(each(50s, 60s, -1h))
    wait(10s)
    play("""
      ann: STOP    -> OK off
      sam: STOP    -> OK off
      ann: TOTAL   -> OK 20 0 sam=20
      ann: LOG ann -> OK 1 | {began} {began + 20} sam
      """)
  })
}

test "a clock that's held ahead catches up only once the date has passed it" {
  with_date_ahead(() => {
    work()
    expect restart_with_date_moved(day * -30).size == 1
    start_and_wait(10s)
    move_clock(day * 29)
    play("""
      ann: BEAT -> OK earning sam
      sam: BEAT -> OK supervising earning=ann waiting=
      """)

    move_clock(day * 2)
    play("ann: BEAT -> ERR no_session")
    work()
    play("""
      ann: REPORT 2027-03-31 2027-04-01 -> OK 1 | ann 0 30 0
      ann: REPORT 2027-04-01 2027-04-02 -> OK 1 | ann 0 20 0
      """)
  })
}

test "the server catches up even if it can't save, and doesn't go back when it can" {
  with_a_long_timeout(() => {
    start_and_wait(10s)
    set_disk_fault(:full)
    move_clock(61s)
    play("""
      sam: START  -> ERR down
      ann: STATUS -> OK off
      ann: TOTAL  -> OK 0 0
      """)

    set_disk_fault(:ok)
    move_clock(-61s)
    play("""
      sam: START -> OK supervising earning= waiting=
      ann: BEAT  -> ERR no_session
      """)
  })
}

test "heartbeats that race with a jump in the date credit none of it" {
  with_a_long_timeout(() => {
    start_and_wait(10s)
    set_disk_fault(:slow(each(1ms, 300ms)), optional: true)
    (sam, ann, _) = simulate(only: [], () => {
      tasks.all(() => send("sam", "BEAT"), () => send("ann", "BEAT"), () => move_clock(day))
    })

    were_in_time = sam != "ERR no_session" and ann != "ERR no_session"
    expect send("ann", "TOTAL") == if were_in_time { "OK 10 0 sam=10" } else { "OK 0 0" }
    for name in ["sam", "ann"] { expect send(name, "BEAT") == "ERR no_session" }
  })
}

table Probe | request: Str {
  hello     | "HELLO the-secret-token-of-sue"
  status    | "STATUS"
  report    | "REPORT 0 1"
  review    | "SIGN ann 0"
  command   | "ADVANCE 1"
  mistake   | "BEAT twice"
}

// The date is moved in the middle of some work, and may be moved back after the next request.
data Correction { shift: Shift, next: Probe, is_undone: Bool, sam_is_last: Bool }
type FewCorrections = List<Correction> where it.size <= 4

test "however the date moves during a run, work is logged near it, for just the time that passed" (
  first: Correction,
  later: FewCorrections,
) {
  set_time_limit(120s)
  with_a_long_timeout(() => {
    var behind = 0s, credited = 0
    for index, correction in [first] + later {
      wait(1s)
      wait_for_fraction(100)
      began = (Clock.now() - behind).seconds()
      start_and_wait(10s)
      beat_pair()

      // Ten more seconds lack only the last one's heartbeat.
      (other, last) = if correction.sam_is_last { ("ann", "sam") } else { ("sam", "ann") }
      wait(10s)
      expect send(other, "STOP") == "OK off"

      move_clock(correction.shift.duration())
      behind += correction.shift.duration()
      _ = send(
        if correction.next is :hello { "sue/{index}" } else { "sam" },
        correction.next.request,
      )
      catches_up = behind > 60s
      if catches_up { behind = 0s }
      if correction.is_undone and correction.shift.duration() > 0s {
        move_clock(-correction.shift.duration())
        behind -= correction.shift.duration()
      }

      seconds = if catches_up { 10 } else { 20 }
      credited += seconds
      expect send(last, "STOP") == if catches_up { "ERR no_session" } else { "OK off" }
      expect send("ann", "TOTAL") == "OK {credited} 0 sam={credited}"
      expect send("ann", "LOG ann {began}") == "OK 1\n{began} {began + seconds} sam"
    }
  })
}

// These tests run the real main on a simulated network, disk and clock.
import tasks
import server/scenarios {
  close, move_clock, power_loss, send_sigterm, set_disk_fault, start, write_bytes, write_file,
}
import ./model {
  DateChange, Places, Step, Subject, Who, check_steps, first_places, some_work, timeout,
}
import ./scenes/helpers {
  begin_work, play, restart_with, roster_json, send, send_last, sign_in, token_of, tokens_for,
  with_a_day_credited, with_one_place_taken, with_server,
}

with scenarios

// ## Timesheets

test "a sheet shows credited time, cut to the period, to whoever may read the log" {
  with_a_day_credited(() => {
    play("""
      ann: ADVANCE 20                      -> OK 1799136020
      ann: SHEET ann 2027-01-05 2027-01-06 -> OK 1
        | 2027-01-05T00:00:00 2027-01-05T08:00:00 sam unsigned
      sue: SHEET ann 1799049601 2027-01-04T09:00:00 -> OK 1
        | 2027-01-04T08:00:01 2027-01-04T09:00:00 sam unsigned
      ann: SHEET ann 2027-01-05 2027-01-05 -> OK 0
      ann: SHEET ann 0 1799049600          -> OK 0
      ann: SHEET ann 1799136000 2028-01-01 -> OK 0
      bob: SHEET ann 2027-01-05 2027-01-04 -> ERR bad_arguments
      bob: SHEET ann 2027-01-04            -> ERR bad_arguments
      bob: SHEET ann 2027-01-04 2027-01-05 -> ERR not_allowed
      bob: SHEET zed 2027-01-04 2027-01-05 -> ERR not_allowed
      sam: SHEET zed 2027-01-04 2027-01-05 -> ERR no_such_person
      sam: SHEET sue 2027-01-04 2027-01-05 -> ERR not_an_apprentice
      """)
  })
}

test "a sheet's dates are local" {
  with_a_day_credited(() => {
    (offset, from) = each((-720, "00:00:00"), (330, "13:30:00"), (840, "22:00:00"))
    restart_with(["ann", "bob"], offset)
    until = if offset == -720 { "2027-01-04T20:00:00" } else { "2027-01-05T00:00:00" }
    expect send("ann", "SHEET ann 2027-01-04 2027-01-05")
      == "OK 1\n2027-01-04T{from} {until} sam unsigned"
  })
}

test "a report has every apprentice for a supervisor, and only their own line for an apprentice" {
  with_a_day_credited(() => {
    play("""
      sue: REPORT 2027-01-04 2027-01-05 -> OK 2 | ann 0 57600 0 | bob 0 0 0
      bob: REPORT 2027-01-04 2027-01-05 -> OK 1 | bob 0 0 0
      ann: REPORT 2027-01-05 2027-01-05 -> OK 1 | ann 0 0 0
      sam: REPORT 2027-02-29 2027-03-02 -> ERR bad_arguments
      sam: REPORT 2027-01-05 2027-01-04 -> ERR bad_arguments
      sam: REPORT 1969-12-31 2027-01-04 -> ERR bad_arguments
      sam: REPORT 2027-01-04            -> ERR bad_arguments
      """)
  })
}

test "someone who has left the roster is in a report only if they have time in its period" {
  with_a_day_credited(() => {
    restart_with(["bob"])
    play("""
      sam: REPORT 2027-01-05 2027-01-06 -> OK 2 | ann 0 28800 0 | bob 0 0 0
      sam: REPORT 2027-01-06 2027-01-07 -> OK 1 | bob 0 0 0
      """)
  })
}

test "time can be reviewed only once it has passed, and is no longer pending" {
  with_a_day_credited(() => {
    play("""
      sam: ADVANCE 20             -> OK 1799136020
      ann: STOP                   -> OK off
      sam: SIGN ann 1799136001    -> ERR unsettled
      sam: STRIKE ann 1799135000 1799136020 tidying -> ERR unsettled
      sam: STRIKE ann 1799136010 1799136010 nothing -> OK 0
      sam: SIGN ann 1799136000    -> OK 86400
      sue: SIGN ann 1799136020    -> OK 0
      sam: SIGN bob 1799136020    -> OK 0
      sam: BEAT                   -> OK supervising earning=bob waiting=
      sam: SIGN ann 1799136021    -> ERR unsettled
      sam: SIGN ann 1799136020    -> OK 20
      sam: SIGN ann 1799136020    -> OK 0
      sam: SIGN ann 2027-01-05    -> OK 0
      sam: SHEET ann 0 2028-01-01 -> OK 1 | 2027-01-04T08:00:00 2027-01-05T08:00:20 sam signed
      """)
  })
}

test "time that an interruption has lost can be signed for, and is never credited afterward" {
  with_one_place_taken(() => {
    play("""
      sue: ADVANCE 10 -> OK 10
      ann: BEAT       -> OK earning sam
      sue: ADVANCE 10 -> OK 20
      """)

    close("ann")
    play("""
      sam: SIGN ann 20 -> ERR unsettled
      sam: BEAT        -> OK supervising earning= waiting=bob paused=ann
      sam: SIGN ann 20 -> OK 10
      """)

    sign_in(["ann"])
    play("""
      ann: BEAT        -> OK earning sam gap=10
      sue: ADVANCE 5   -> OK 25
      ann: STOP        -> OK off
      sam: STOP        -> OK off
      ann: REPORT 0 99 -> OK 1 | ann 10 5 0
      """)
  })
}

test "a review gets the first refusal that applies, and its connection stays open" {
  with_a_day_credited(() => {
    play("""
      ann: SIGN ann 2027-02-29 -> ERR bad_arguments
      ann: SIGN ann            -> ERR bad_arguments
      ann: SIGN ann 2027-01-05 -> ERR not_allowed
      ann: SIGN zed 2028-01-01 -> ERR not_allowed
      sam: SIGN sue 2027-01-05 -> ERR not_an_apprentice
      sam: SIGN zed 2028-01-01 -> ERR no_such_person
      sam: SIGN ann 2028-01-01 -> ERR unsettled
      ann: REPORT 0 2028-01-01 -> OK 1 | ann 0 86400 0

      sam: SIGN ann 1                       -> OK 0
      sam: STRIKE ann 2027-01-04 2027-01-05 -> ERR bad_arguments
      ann: STRIKE zed 2028-01-01 0 why      -> ERR bad_arguments
      ann: STRIKE zed 0 2028-01-01 why      -> ERR not_allowed
      sam: STRIKE zed 0 2028-01-01 why      -> ERR no_such_person
      sam: STRIKE sam 0 2028-01-01 why      -> ERR not_an_apprentice
      sam: STRIKE ann 0 2028-01-01 why      -> ERR signed
      sam: STRIKE ann 0 0 why               -> ERR signed
      sam: STRIKE ann 1 2028-01-01 why      -> ERR unsettled
      sue: STRIKE ann 0 2028-01-01 why      -> ERR unsettled
      ann: REPORT 0 2028-01-01              -> OK 1 | ann 0 86400 0
      """)
  })
}

test "a date without its dashes is refused on timesheets, but LOG and ADVANCE take any number" {
  with_a_day_credited(() => {
    play("""
      sam: STRIKE ann 20270105 2027-01-05T07:00:00 left on -> ERR bad_arguments
      sam: RESTORE ann 20270105 2027-01-06 -> ERR bad_arguments
      sam: SIGN ann 20270105               -> ERR bad_arguments
      sam: SHEET ann 0 20270106            -> ERR bad_arguments
      sam: REPORT 20270104 20270106        -> ERR bad_arguments
      sam: SHEET ann 9999999 100000000     -> OK 0
      sam: LOG ann 20270105                -> OK 1 | 1799049600 1799136000 sam
      sam: ADVANCE 20270105                -> OK 1819406105
      """)
  })
}

fn strike_the_night() {
  play("""
    sue: STRIKE ann 2027-01-04 2027-01-05 not mine                            -> OK 0
    sam: STRIKE ann 2027-01-04T16:00:00 2027-01-05T07:00:00 left on overnight -> OK 54000
    sam: STRIKE ann 2027-01-04T16:00:00 2027-01-05T07:00:00 left on overnight -> OK 0
    """)
}

test "TOTAL and LOG answer as if struck time had never been credited, and nobody else gains it" {
  with_a_day_credited(() => {
    strike_the_night()
    play("""
      ann: TOTAL              -> OK 32400 0 sam=32400
      sam: TOTAL              -> OK 32400 0 ann=32400
      bob: TOTAL              -> OK 0 0
      ann: LOG ann            -> OK 2 | 1799049600 1799078400 sam | 1799132400 1799136000 sam
      ann: LOG ann 1799078400 -> OK 1 | 1799132400 1799136000 sam
      """)
  })
}

test "a sheet shows strikes and signatures, which outlast a crash and a change of offset" {
  with_a_day_credited(() => {
    strike_the_night()
    play("""
      sam: STRIKE ann 2027-01-04T15:00:00 2027-01-04T17:00:00 dentist -> OK 3600
      sam: SIGN ann 2027-01-04T12:00:00    -> OK 14400
      ann: REPORT 2027-01-04 2027-01-06    -> OK 1 | ann 14400 14400 57600
      ann: SHEET ann 2027-01-04 2027-01-06 -> OK 5
        | 2027-01-04T08:00:00 2027-01-04T12:00:00 sam signed
        | 2027-01-04T12:00:00 2027-01-04T15:00:00 sam unsigned
        | 2027-01-04T15:00:00 2027-01-04T16:00:00 sam struck dentist
        | 2027-01-04T16:00:00 2027-01-05T07:00:00 sam struck left on overnight
        | 2027-01-05T07:00:00 2027-01-05T08:00:00 sam unsigned
      """)

    restart_with(["ann", "bob"], utc_offset: 600)
    play("""
      ann: SHEET ann 2027-01-04 2027-01-05 -> OK 2
        | 2027-01-04T18:00:00 2027-01-04T22:00:00 sam signed
        | 2027-01-04T22:00:00 2027-01-05T00:00:00 sam unsigned
      sam: SIGN ann 2027-01-04                    -> OK 0
      sam: STRIKE ann 1799063999 1799064010 break -> ERR signed
      sam: STRIKE ann 1799064000 1799064010 break -> OK 10
      """)
  })
}

test "each supervisor reviews only the time that they vouched for" {
  with_a_day_credited(() => {
    play("""
      sue: START        -> OK supervising earning= waiting=
      ann: STOP         -> OK off
      ann: START sue    -> OK earning sue
      ann: ADVANCE 3600 -> OK 1799139600
      sue: BEAT         -> OK supervising earning=ann waiting=
      ann: BEAT         -> OK earning sue

      sam: SIGN ann 2027-01-05T09:00:00 -> OK 86400
      sue: STRIKE ann 2027-01-05 2027-01-05T08:30:00 induction talk -> OK 1800
      ann: REPORT 2027-01-05 2027-01-06 -> OK 1 | ann 28800 1800 1800
      ann: TOTAL                        -> OK 88200 0 sam=86400 sue=1800
      """)
  })
}

test "someone whose hours are all struck can still be asked about after they've left" {
  with_a_day_credited(() => {
    play("""
      sam: STRIKE ann 0 1799136000 wrong person -> OK 86400
      sam: TOTAL  -> OK 0 0
      ann: TOTAL  -> OK 0 0
      ann: STATUS -> OK earning sam
      """)

    restart_with(["bob"])
    play("""
      sam: TOTAL ann                    -> OK 0 0
      sam: LOG ann                      -> OK 0
      sam: REPORT 2027-01-05 2027-01-06 -> OK 2 | ann 0 0 28800 | bob 0 0 0
      sam: REPORT 2027-01-06 2027-01-07 -> OK 1 | bob 0 0 0
      sam: SIGN bob 2027-01-05          -> OK 0
      """)

    // A signature alone doesn't give anyone hours to ask about.
    restart_with([])
    expect send("sam", "TOTAL bob") == "ERR no_such_person"
  })
}

test "no timesheet request is a heartbeat, or ends an interruption" {
  with_one_place_taken(() => {
    close("sam")
    sign_in(["sam"])
    play("""
      sue: ADVANCE 30          -> OK 30
      sam: SHEET ann 0 30      -> OK 0
      sam: REPORT 0 30         -> OK 3 | ann 0 0 0 | bob 0 0 0 | cat 0 0 0
      sam: STRIKE ann 0 30 why -> OK 0
      sam: RESTORE ann 0 30    -> OK 0
      sam: SIGN ann 30         -> OK 0
      sam: STATUS              -> OK supervising earning= waiting=bob paused=ann
      sue: ADVANCE 1           -> OK 31
      sam: STATUS              -> OK off
      """)
  })
}

// ## Restoring

// Sam meant to strike Ann's time from 16:00, and typed 06:00.
fn with_a_mistaken_strike(scenario: fn()) {
  with_a_day_credited(() => {
    play("sam: STRIKE ann 2027-01-04T06:00:00 2027-01-05T07:00:00 left on overnight -> OK 82800")
    scenario()
  })
}

test "restored time counts again everywhere, outlasts a crash, and can be signed" {
  with_a_mistaken_strike(() => {
    sheet = """
      ann: SHEET ann 2027-01-04 2027-01-06 -> OK 3
        | 2027-01-04T08:00:00 2027-01-04T16:00:00 sam unsigned
        | 2027-01-04T16:00:00 2027-01-05T07:00:00 sam struck left on overnight
        | 2027-01-05T07:00:00 2027-01-05T08:00:00 sam unsigned
      """
    play("""
      sam: RESTORE ann 2027-01-04 2027-01-04T16:00:00 -> OK 28800
      sam: RESTORE ann 2027-01-04 2027-01-04T16:00:00 -> OK 0
      ann: TOTAL                        -> OK 32400 0 sam=32400
      sam: TOTAL                        -> OK 32400 0 ann=32400
      sam: REPORT 2027-01-04 2027-01-06 -> OK 2 | ann 0 32400 54000 | bob 0 0 0
      """)
    play(sheet)

    restart_with(["ann", "bob"])
    play(sheet)
    play("sam: SIGN ann 2027-01-04T16:00:00 -> OK 28800")
  })
}

test "a restore may cover part of a strike or several, and its time can be struck again" {
  with_a_mistaken_strike(() => {
    play("""
      sam: RESTORE ann 2027-01-04T12:00:00 2027-01-04T13:00:00      -> OK 3600
      sam: STRIKE ann 2027-01-04T11:00:00 2027-01-04T12:30:00 lunch -> OK 1800
      ann: SHEET ann 2027-01-04 2027-01-05 -> OK 4
        | 2027-01-04T08:00:00 2027-01-04T12:00:00 sam struck left on overnight
        | 2027-01-04T12:00:00 2027-01-04T12:30:00 sam struck lunch
        | 2027-01-04T12:30:00 2027-01-04T13:00:00 sam unsigned
        | 2027-01-04T13:00:00 2027-01-05T00:00:00 sam struck left on overnight
      sam: RESTORE ann 2027-01-04T11:00:00 2027-01-04T14:00:00      -> OK 9000
      sam: LOG ann -> OK 2 | 1799060400 1799071200 sam | 1799132400 1799136000 sam
      """)
  })
}

test "a restore leaves alone the time that counts, is pending or is still to come" {
  with_a_mistaken_strike(() => {
    play("""
      sam: ADVANCE 20               -> OK 1799136020
      sam: RESTORE ann 0 2028-01-01 -> OK 82800
      sam: RESTORE bob 0 2028-01-01 -> OK 0
      ann: TOTAL                    -> OK 86400 20 sam=86400
      bob: TOTAL                    -> OK 0 0
      sam: BEAT                     -> OK supervising earning=ann waiting=bob
      ann: BEAT                     -> OK earning sam
      ann: LOG ann                  -> OK 1 | 1799049600 1799136020 sam
      """)
  })
}

test "each supervisor restores only the time that they struck" {
  with_a_mistaken_strike(() => {
    play("""
      sue: START        -> OK supervising earning= waiting=
      ann: STOP         -> OK off
      ann: START sue    -> OK earning sue
      ann: ADVANCE 3600 -> OK 1799139600
      sue: BEAT         -> OK supervising earning=ann waiting=
      ann: BEAT         -> OK earning sue

      sue: STRIKE ann 2027-01-05 2027-01-05T08:30:00 induction talk -> OK 1800
      sue: RESTORE ann 2027-01-04 2027-01-06 -> OK 1800
      ann: TOTAL                             -> OK 7200 0 sam=3600 sue=3600
      """)
  })
}

test "a saved strike can be restored without a session, after its apprentice has left" {
  with_a_mistaken_strike(() => {
    restart_with(["bob"])
    play("""
      sam: RESTORE ann 2027-01-05 2027-01-06 -> OK 25200
      sam: TOTAL ann                         -> OK 28800 0 sam=28800
      """)
  })
}

test "a restore gets the first refusal that applies, and its connection stays open" {
  with_a_mistaken_strike(() => {
    play("""
      sam: RESTORE ann 2027-01-05 2027-01-04       -> ERR bad_arguments
      sam: RESTORE ann 2027-01-04                  -> ERR bad_arguments
      sam: RESTORE ann 2027-01-04 2027-01-05 sorry -> ERR bad_arguments
      sam: RESTORE sue 0 2028-01-01 -> ERR not_an_apprentice
      sam: RESTORE zed 0 2028-01-01 -> ERR no_such_person
      ann: RESTORE zed 2028-01-01 0 -> ERR bad_arguments
      ann: RESTORE zed 0 2028-01-01 -> ERR not_allowed
      ann: RESTORE ann 0 2028-01-01 -> ERR not_allowed
      ann: TOTAL                    -> OK 3600 0 sam=3600
      """)
  })
}

test "a restore is refused, whole, only if it would add to its sender's signed hours" {
  with_a_mistaken_strike(() => {
    play("""
      sue: SIGN ann 2027-01-05T08:00:00               -> OK 0
      sam: RESTORE ann 2027-01-04 2027-01-04T16:00:00 -> OK 28800
      sam: SIGN ann 2027-01-04T16:00:00               -> OK 28800
      sam: RESTORE ann 2027-01-04 2027-01-04T16:00:00 -> OK 0
      sam: RESTORE ann 2027-01-04 2027-01-04T17:00:00 -> OK 3600

      sam: SIGN ann 2027-01-05                        -> OK 3600
      sam: RESTORE ann 2027-01-04T23:59:59 2028-01-01 -> ERR signed
      sue: RESTORE ann 0 2028-01-01                   -> OK 0
      ann: REPORT 0 2028-01-01                        -> OK 1 | ann 32400 3600 50400
      sam: RESTORE ann 2027-01-05 2028-01-01          -> OK 25200
      ann: REPORT 0 2028-01-01                        -> OK 1 | ann 32400 28800 25200
      """)
  })
}

// ## Clients that act at once

test "of apprentices who start at once, one gets the only place and the rest are in line" {
  with_server(() => {
    sign_in(["sam", "ann", "bob", "cat"])
    expect send("sam", "START").starts_with("OK ")
    replies =
      simulate(only: [], () => tasks.map(["ann", "bob", "cat"], name => send(name, "START sam")))
    expect replies.sorted() == ["OK earning sam", "OK waiting sam 1", "OK waiting sam 2"]
  })
}

test "an apprentice who names two supervisors at once gets only one" {
  with_server(() => {
    sign_in(["ann", "ann/2"])
    replies = simulate(only: [], () => {
      tasks.all(() => send("ann", "START sam"), () => send("ann/2", "START sue"))
    })

    expect replies == ("OK unsupervised sam", "ERR stop_first")
      or replies == ("ERR stop_first", "OK unsupervised sue")
  })
}

test "heartbeats on several connections at once credit the time once" {
  with_server(() => {
    begin_work()
    sign_in(["ann/2", "sam/2"])
    expect send("bob", "ADVANCE 10") == "OK 20"
    _ = simulate(
      only: [],
      () => tasks.map(["ann", "ann/2", "sam", "sam/2"], name => send(name, "BEAT")),
    )
    expect send("ann", "TOTAL") == "OK 20 0 sam=20"
  })
}

test "a strike and a signature that are sent at once take effect one after the other" {
  with_server(() => {
    begin_work()
    sign_in(["sam/2"])
    (struck, signed) = simulate(only: [], () => {
      tasks.all(() => send("sam", "STRIKE ann 2 6 asleep"), () => send("sam/2", "SIGN ann 10"))
    })

    outcome = (struck, signed, send("ann", "REPORT 0 10"))
    expect outcome == ("OK 4", "OK 6", "OK 1\nann 6 0 4")
      or outcome == ("ERR signed", "OK 10", "OK 1\nann 10 0 0")
  })
}

test "a restore and a signature that are sent at once take effect one after the other" {
  with_server(() => {
    begin_work()
    sign_in(["sam/2"])
    expect send("sam", "STRIKE ann 2 6 asleep") == "OK 4"
    (restored, signed) = simulate(only: [], () => {
      tasks.all(() => send("sam", "RESTORE ann 0 10"), () => send("sam/2", "SIGN ann 10"))
    })

    outcome = (restored, signed, send("ann", "REPORT 0 10"))
    expect outcome == ("OK 4", "OK 10", "OK 1\nann 10 0 0")
      or outcome == ("ERR signed", "OK 6", "OK 1\nann 6 0 4")
  })
}

test "two restores and a heartbeat that are sent at once give each second once" {
  with_server(() => {
    begin_work()
    sign_in(["sam/2"])
    play("""
      sam: STRIKE ann 2 10 asleep -> OK 8
      bob: ADVANCE 10             -> OK 20
      sam: BEAT                   -> OK supervising earning=ann waiting=bob
      """)

    requests = [("sam", "RESTORE ann 0 20"), ("sam/2", "RESTORE ann 0 20"), ("ann", "BEAT")]
    replies = simulate(only: [], () => tasks.map(requests, ((name, line)) => send(name, line)))
    expect replies.sorted() == ["OK 0", "OK 8", "OK earning sam"]
    play("""
      ann: TOTAL   -> OK 20 0 sam=20
      ann: LOG ann -> OK 1 | 0 20 sam
      """)
  })
}

test "signed time gains nothing from an apprentice who comes back while it's being signed" {
  with_server(() => {
    begin_work()
    close("ann")
    set_disk_fault(:slow(each(1ms, 300ms)))
    comeback = "HELLO {token_of("ann")}\nBEAT\nADVANCE 10"
    (_, signed) = simulate(only: [], () => {
      tasks.all(() => send("ann/2", comeback), () => send("sam", "SIGN ann 20"))
    })

    // The time from 10 to 20 is in the future until the ADVANCE, and pending after it.
    expect signed == "ERR unsettled"
    play("""
      sam: BEAT          -> OK supervising earning=ann waiting=bob
      ann/2: BEAT        -> OK earning sam
      ann/2: REPORT 0 20 -> OK 1 | ann 0 20 0
      """)
  })
}

// ## Restarts and failures

test "a restart keeps the credit, and ends every session at its last heartbeat" {
  with_server(() => {
    begin_work()
    expect send("bob", "ADVANCE 10") == "OK 20"
    expect send("ann", "BEAT") == "OK earning sam"
    if each(true, false) { power_loss() } else { send_sigterm() }

    start([])
    sign_in(["sam/2", "ann/2"])
    play("""
      ann/2: TOTAL -> OK 10 0 sam=10
      ann/2: BEAT  -> ERR no_session
      sam/2: START -> OK supervising earning= waiting=
      """)
  })
}

test "hours outlast a change of roster" {
  with_server(() => {
    begin_work()
    write_file("roster.json", roster_json.replace(`"ann", `, "").replace("sam", "sid"))
    start([tokens_for(["sid", "sue", "bob", "cat"])])
    sign_in(["sid"])
    expect send("sid", "TOTAL ann") == "OK 10 0 sam=10"
    expect send_last("ann/2", "HELLO {token_of("ann")}") == "ERR bad_token"
  })
}

test "a heartbeat that can't be saved doesn't count, and the next one makes up for it" {
  with_server(() => {
    begin_work()
    expect send("bob", "ADVANCE 10") == "OK 20"
    expect send("sam", "BEAT").starts_with("OK ")
    set_disk_fault(:full)
    expect send("ann", "BEAT") == "ERR down"
    expect send("ann", "TOTAL") == "OK 10 10 sam=10"

    set_disk_fault(:ok)
    expect send("ann", "BEAT") == "OK earning sam"
    expect send("ann", "TOTAL") == "OK 20 0 sam=20"
  })
}

// Ann sends STOP by `send_stop`, which returns her reply. It would credit her with 10 more seconds.
fn check_stop_is_saved_whole(send_stop: fn() -> Text) {
  with_server(() => {
    begin_work()
    expect send("bob", "ADVANCE 10") == "OK 20"
    expect send("sam", "BEAT").starts_with("OK ")
    reply = send_stop()

    sign_in(["ann/2"])

    // An unanswered STOP may still be on its way to the disk. A later change waits for it, so that
    // it can't land between the two reads.
    if reply != "OK off" { expect send("ann/2", "ADVANCE 1") == "OK 21" }
    log = send("ann/2", "LOG ann")
    total = send("ann/2", "TOTAL")
    was_saved = log == "OK 1\n0 20 sam" and total == "OK 20 0 sam=20"
    was_dropped = log == "OK 1\n0 10 sam" and total.starts_with("OK 10 ")
    expect was_saved or (was_dropped and reply != "OK off")
  })
}

// This runs many times, each with a different fault: a crash, a power loss, a full disk or a failed
// sync, at each write and sync in turn.
test "whatever fails, a heartbeat's credit is saved whole or not at all, and kept if confirmed" {
  check_stop_is_saved_whole(() => simulate(() => send("ann", "STOP")))
}

test "a heartbeat's credit is saved whole when its connection drops during a slow sync" {
  check_stop_is_saved_whole(() => {
    set_disk_fault(:slow(each(150ms, 250ms, 350ms, 450ms, 700ms)))
    reply = write_bytes("ann", "STOP\n", 10ms).bytes().utf8_lossy().trim_end()
    close("ann")
    reply
  })
}

test "whatever fails, a review is saved whole or not at all, and kept if confirmed" {
  (review, state, total) = each(
    ("STRIKE ann 0 4 asleep", "struck asleep", "OK 6 0 sam=6"),
    ("SIGN ann 4", "signed", "OK 10 0 sam=10"),
  )
  with_server(() => {
    begin_work()
    reply = simulate(() => send("sam", review))

    sign_in(["sam/2"])
    again = send("sam/2", review)
    expect again == "OK 0" or (again == "OK 4" and reply != "OK 4")
    play("""
      sam/2: TOTAL ann      -> {total}
      sam/2: SHEET ann 0 10 -> OK 2
        | 1970-01-01T00:00:00 1970-01-01T00:00:04 sam {state}
        | 1970-01-01T00:00:04 1970-01-01T00:00:10 sam unsigned
      """)
  })
}

test "whatever fails, a restore is saved whole or not at all, and kept if confirmed" {
  with_server(() => {
    begin_work()
    play("""
      sam: STRIKE ann 2 4 asleep -> OK 2
      sam: STRIKE ann 6 10 lunch -> OK 4
      """)
    reply = simulate(() => send("sam", "RESTORE ann 0 8"))

    sign_in(["sam/2"])
    again = send("sam/2", "RESTORE ann 0 8")
    expect again == "OK 0" or (again == "OK 4" and reply != "OK 4")
    play("""
      sam/2: TOTAL ann      -> OK 8 0 sam=8
      sam/2: LOG ann        -> OK 1 | 0 8 sam
      sam/2: SHEET ann 8 10 -> OK 1 | 1970-01-01T00:00:08 1970-01-01T00:00:10 sam struck lunch
      """)
  })
}

// ## The whole server against the model

// Each person has at most one open connection, which is named for how many they've opened. Tim is
// only there to move the clock, since everyone else may have hung up.
type Clients { opened: Map<Who, Int> = Map(), starts: Int = 0 }

fn Clients.connection_of(self, who: Who) -> Text { "{who.name}/{@opened.get(who) else 0}" }

fn Clients.connect(edit self, who: Who) {
  @opened.increment(who)
  sign_in([@connection_of(who)])
}

Clients is Subject {
  fn ask(edit self, who: Who, request: Str) -> Text { send(@connection_of(who), request) }

  fn hang_up(edit self, who: Who) { close(@connection_of(who)) }

  fn sign_in(edit self, who: Who) { @connect(who) }

  fn hand_over(edit self, who: Who) {
    first = @connection_of(who)
    @connect(who)
    close(first)
  }

  fn restart(edit self, places: Places) {
    power_loss()
    @start_server(places)
  }

  fn move_date(edit self, change: DateChange) { move_clock(Duration.from_seconds(change)) }

  fn tick(edit self) { expect send("tim/{@starts}", "ADVANCE 1").starts_with("OK ") }
}

fn Clients.start_server(edit self, places: Places) {
  write_file(
    "roster.json",
    """
      \{
        "heartbeat_timeout_seconds": {timeout},
        "supervisors": [
          \{"name": "sam", "places": {places.sam}},
          \{"name": "sue", "places": {places.sue}}
        ],
        "apprentices": ["ann", "bob", "cat", "dan", "tim"]
      }
      """,
  )
  start([tokens_for(Who.all.map(who => who.name) + ["tim"])])
  @starts += 1
  sign_in(["tim/{@starts}"])
  for who in Who.all { @connect(who) }
}

type FewSteps = List<Step> where it.size <= 6

test "the server agrees with the model, through reconnections and power losses" (
  names_sue: Bool,
  before: FewSteps,
  places: Places,
  after: FewSteps,
) {
  set_time_limit(120s)
  with_server(() => {
    var clients = Clients {}
    clients.start_server(first_places)
    work = some_work(names_sue)
    check_steps(edit clients, :test, work + before + [Step.restart(places)] + work + after)
  })
}

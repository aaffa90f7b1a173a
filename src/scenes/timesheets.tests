// SHEET, REPORT, STRIKE and SIGN.
import server/scenarios { close }
import ./helpers {
  Workshop, day_shift, play, restart_with, send, sign_in, with_a_day_credited, with_one_place_taken,
}

with scenarios

test "a sheet shows credited time, cut to the period, to whoever may read the log" {
  with_a_day_credited(() => {
    play("""
      ann: ADVANCE 20                      -> OK 1799136020
      ann: SHEET ann 2027-01-05 2027-01-06 -> OK 1
        | 2027-01-05T00:00:00 2027-01-05T08:00:00 sam unsigned
      sue: SHEET ann 1799049601 2027-01-04T09:00:00 -> OK 1
        | 2027-01-04T08:00:01 2027-01-04T09:00:00 sam unsigned
      ann: SHEET ann 2027-01-05 2027-01-05 -> OK 0
      ann: SHEET ann 0 1799049600          -> OK 0
      ann: SHEET ann 1799136000 2028-01-01 -> OK 0
      bob: SHEET ann 2027-01-05 2027-01-04 -> ERR bad_arguments
      bob: SHEET ann 2027-01-04            -> ERR bad_arguments
      bob: SHEET ann 2027-01-04 2027-01-05 -> ERR not_allowed
      bob: SHEET zed 2027-01-04 2027-01-05 -> ERR not_allowed
      sam: SHEET zed 2027-01-04 2027-01-05 -> ERR no_such_person
      sam: SHEET sue 2027-01-04 2027-01-05 -> ERR not_an_apprentice
      """)
  })
}

test "a sheet's dates are local" {
  with_a_day_credited(() => {
    (offset, from) = each((-720, "00:00:00"), (330, "13:30:00"), (840, "22:00:00"))
    restart_with(Workshop { ..day_shift, utc_offset: "{offset}" })
    until = if offset == -720 { "2027-01-04T20:00:00" } else { "2027-01-05T00:00:00" }
    expect send("ann", "SHEET ann 2027-01-04 2027-01-05")
      == "OK 1\n2027-01-04T{from} {until} sam unsigned"
  })
}

test "a report has every apprentice for a supervisor, and only their own line for an apprentice" {
  with_a_day_credited(() => {
    play("""
      sue: REPORT 2027-01-04 2027-01-05 -> OK 2 | ann 0 57600 0 | bob 0 0 0
      bob: REPORT 2027-01-04 2027-01-05 -> OK 1 | bob 0 0 0
      ann: REPORT 2027-01-05 2027-01-05 -> OK 1 | ann 0 0 0
      sam: REPORT 2027-02-29 2027-03-02 -> ERR bad_arguments
      sam: REPORT 2027-01-05 2027-01-04 -> ERR bad_arguments
      sam: REPORT 1969-12-31 2027-01-04 -> ERR bad_arguments
      sam: REPORT 2027-01-04            -> ERR bad_arguments
      """)
  })
}

test "someone who has left the roster is in a report only if they have time in its period" {
  with_a_day_credited(() => {
    restart_with(Workshop { ..day_shift, apprentices: ["bob"] })
    play("""
      sam: REPORT 2027-01-05 2027-01-06 -> OK 2 | ann 0 28800 0 | bob 0 0 0
      sam: REPORT 2027-01-06 2027-01-07 -> OK 1 | bob 0 0 0
      """)
  })
}

test "time can be reviewed only once it has passed, and is no longer pending" {
  with_a_day_credited(() => {
    play("""
      sam: ADVANCE 20             -> OK 1799136020
      ann: STOP                   -> OK off
      sam: SIGN ann 1799136001    -> ERR unsettled
      sam: STRIKE ann 1799135000 1799136020 tidying -> ERR unsettled
      sam: STRIKE ann 1799136010 1799136010 nothing -> OK 0
      sam: SIGN ann 1799136000    -> OK 86400
      sue: SIGN ann 1799136020    -> OK 0
      sam: SIGN bob 1799136020    -> OK 0
      sam: BEAT                   -> OK supervising earning=bob waiting=
      sam: SIGN ann 1799136021    -> ERR unsettled
      sam: SIGN ann 1799136020    -> OK 20
      sam: SIGN ann 1799136020    -> OK 0
      sam: SIGN ann 2027-01-05    -> OK 0
      sam: SHEET ann 0 2028-01-01 -> OK 1 | 2027-01-04T08:00:00 2027-01-05T08:00:20 sam signed
      """)
  })
}

test "time that an interruption has lost can be signed for, and is never credited afterward" {
  with_one_place_taken(() => {
    play("""
      sue: ADVANCE 10 -> OK 10
      ann: BEAT       -> OK earning sam
      sue: ADVANCE 10 -> OK 20
      """)

    close("ann")
    play("""
      sam: SIGN ann 20 -> ERR unsettled
      sam: BEAT        -> OK supervising earning= waiting=bob paused=ann
      sam: SIGN ann 20 -> OK 10
      """)

    sign_in(["ann"])
    play("""
      ann: BEAT        -> OK earning sam gap=10
      sue: ADVANCE 5   -> OK 25
      ann: STOP        -> OK off
      sam: STOP        -> OK off
      ann: REPORT 0 99 -> OK 1 | ann 10 5 0
      """)
  })
}

test "a review gets the first refusal that applies, and its connection stays open" {
  with_a_day_credited(() => {
    play("""
      ann: SIGN ann 2027-02-29 -> ERR bad_arguments
      ann: SIGN ann            -> ERR bad_arguments
      ann: SIGN ann 2027-01-05 -> ERR not_allowed
      ann: SIGN zed 2028-01-01 -> ERR not_allowed
      sam: SIGN sue 2027-01-05 -> ERR not_an_apprentice
      sam: SIGN zed 2028-01-01 -> ERR no_such_person
      sam: SIGN ann 2028-01-01 -> ERR unsettled
      ann: REPORT 0 2028-01-01 -> OK 1 | ann 0 86400 0

      sam: SIGN ann 1                       -> OK 0
      sam: STRIKE ann 2027-01-04 2027-01-05 -> ERR bad_arguments
      ann: STRIKE zed 2028-01-01 0 why      -> ERR bad_arguments
      ann: STRIKE zed 0 2028-01-01 why      -> ERR not_allowed
      sam: STRIKE zed 0 2028-01-01 why      -> ERR no_such_person
      sam: STRIKE sam 0 2028-01-01 why      -> ERR not_an_apprentice
      sam: STRIKE ann 0 2028-01-01 why      -> ERR signed
      sam: STRIKE ann 0 0 why               -> ERR signed
      sam: STRIKE ann 1 2028-01-01 why      -> ERR unsettled
      sue: STRIKE ann 0 2028-01-01 why      -> ERR unsettled
      ann: REPORT 0 2028-01-01              -> OK 1 | ann 0 86400 0
      """)
  })
}

test "a date without its dashes is refused on timesheets, but LOG and ADVANCE take any number" {
  with_a_day_credited(() => {
    play("""
      sam: STRIKE ann 20270105 2027-01-05T07:00:00 left on -> ERR bad_arguments
      sam: RESTORE ann 20270105 2027-01-06 -> ERR bad_arguments
      sam: SIGN ann 20270105               -> ERR bad_arguments
      sam: SHEET ann 0 20270106            -> ERR bad_arguments
      sam: REPORT 20270104 20270106        -> ERR bad_arguments
      sam: SHEET ann 9999999 100000000     -> OK 0
      sam: LOG ann 20270105                -> OK 1 | 1799049600 1799136000 sam
      sam: ADVANCE 20270105                -> OK 1819406105
      """)
  })
}

fn strike_the_night() {
  play("""
    sue: STRIKE ann 2027-01-04 2027-01-05 not mine                            -> OK 0
    sam: STRIKE ann 2027-01-04T16:00:00 2027-01-05T07:00:00 left on overnight -> OK 54000
    sam: STRIKE ann 2027-01-04T16:00:00 2027-01-05T07:00:00 left on overnight -> OK 0
    """)
}

test "TOTAL and LOG answer as if struck time had never been credited, and nobody else gains it" {
  with_a_day_credited(() => {
    strike_the_night()
    play("""
      ann: TOTAL              -> OK 32400 0 sam=32400
      sam: TOTAL              -> OK 32400 0 ann=32400
      bob: TOTAL              -> OK 0 0
      ann: LOG ann            -> OK 2 | 1799049600 1799078400 sam | 1799132400 1799136000 sam
      ann: LOG ann 1799078400 -> OK 1 | 1799132400 1799136000 sam
      """)
  })
}

test "a sheet shows strikes and signatures, which outlast a crash and a change of offset" {
  with_a_day_credited(() => {
    strike_the_night()
    play("""
      sam: STRIKE ann 2027-01-04T15:00:00 2027-01-04T17:00:00 dentist -> OK 3600
      sam: SIGN ann 2027-01-04T12:00:00    -> OK 14400
      ann: REPORT 2027-01-04 2027-01-06    -> OK 1 | ann 14400 14400 57600
      ann: SHEET ann 2027-01-04 2027-01-06 -> OK 5
        | 2027-01-04T08:00:00 2027-01-04T12:00:00 sam signed
        | 2027-01-04T12:00:00 2027-01-04T15:00:00 sam unsigned
        | 2027-01-04T15:00:00 2027-01-04T16:00:00 sam struck dentist
        | 2027-01-04T16:00:00 2027-01-05T07:00:00 sam struck left on overnight
        | 2027-01-05T07:00:00 2027-01-05T08:00:00 sam unsigned
      """)

    restart_with(Workshop { ..day_shift, utc_offset: "600" })
    play("""
      ann: SHEET ann 2027-01-04 2027-01-05 -> OK 2
        | 2027-01-04T18:00:00 2027-01-04T22:00:00 sam signed
        | 2027-01-04T22:00:00 2027-01-05T00:00:00 sam unsigned
      sam: SIGN ann 2027-01-04                    -> OK 0
      sam: STRIKE ann 1799063999 1799064010 break -> ERR signed
      sam: STRIKE ann 1799064000 1799064010 break -> OK 10
      """)
  })
}

test "each supervisor reviews only the time that they vouched for" {
  with_a_day_credited(() => {
    play("""
      sue: START        -> OK supervising earning= waiting=
      ann: STOP         -> OK off
      ann: START sue    -> OK earning sue
      ann: ADVANCE 3600 -> OK 1799139600
      sue: BEAT         -> OK supervising earning=ann waiting=
      ann: BEAT         -> OK earning sue

      sam: SIGN ann 2027-01-05T09:00:00 -> OK 86400
      sue: STRIKE ann 2027-01-05 2027-01-05T08:30:00 induction talk -> OK 1800
      ann: REPORT 2027-01-05 2027-01-06 -> OK 1 | ann 28800 1800 1800
      ann: TOTAL                        -> OK 88200 0 sam=86400 sue=1800
      """)
  })
}

test "someone whose hours are all struck can still be asked about after they've left" {
  with_a_day_credited(() => {
    play("""
      sam: STRIKE ann 0 1799136000 wrong person -> OK 86400
      sam: TOTAL  -> OK 0 0
      ann: TOTAL  -> OK 0 0
      ann: STATUS -> OK earning sam
      """)

    restart_with(Workshop { ..day_shift, apprentices: ["bob"] })
    play("""
      sam: TOTAL ann                    -> OK 0 0
      sam: LOG ann                      -> OK 0
      sam: REPORT 2027-01-05 2027-01-06 -> OK 2 | ann 0 0 28800 | bob 0 0 0
      sam: REPORT 2027-01-06 2027-01-07 -> OK 1 | bob 0 0 0
      sam: SIGN bob 2027-01-05          -> OK 0
      """)

    // A signature alone doesn't give anyone hours to ask about.
    restart_with(Workshop { ..day_shift, apprentices: [] })
    expect send("sam", "TOTAL bob") == "ERR no_such_person"
  })
}

test "no timesheet request is a heartbeat, or ends an interruption" {
  with_one_place_taken(() => {
    close("sam")
    sign_in(["sam"])
    play("""
      sue: ADVANCE 30          -> OK 30
      sam: SHEET ann 0 30      -> OK 0
      sam: REPORT 0 30         -> OK 3 | ann 0 0 0 | bob 0 0 0 | cat 0 0 0
      sam: STRIKE ann 0 30 why -> OK 0
      sam: RESTORE ann 0 30    -> OK 0
      sam: SIGN ann 30         -> OK 0
      sam: STATUS              -> OK supervising earning= waiting=bob paused=ann
      sue: ADVANCE 1           -> OK 31
      sam: STATUS              -> OK off
      """)
  })
}

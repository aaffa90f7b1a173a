// RESTORE, which gives back time that was struck.
import server/scenarios
import ./helpers {
  Workshop, day_shift, play, restart_with, two_of_each, with_a_day_credited, with_work_done,
}

with scenarios

// Sam meant to strike Ann's time from 16:00, and typed 06:00.
fn with_a_mistaken_strike(scenario: fn()) {
  with_a_day_credited(() => {
    play("sam: STRIKE ann 2027-01-04T06:00:00 2027-01-05T07:00:00 left on overnight -> OK 82800")
    scenario()
  })
}

test "restored time counts again everywhere, outlasts a crash, and can be signed" {
  with_a_mistaken_strike(() => {
    sheet = """
      ann: SHEET ann 2027-01-04 2027-01-06 -> OK 3
        | 2027-01-04T08:00:00 2027-01-04T16:00:00 sam unsigned
        | 2027-01-04T16:00:00 2027-01-05T07:00:00 sam struck left on overnight
        | 2027-01-05T07:00:00 2027-01-05T08:00:00 sam unsigned
      """
    play("""
      sam: RESTORE ann 2027-01-04 2027-01-04T16:00:00 -> OK 28800
      sam: RESTORE ann 2027-01-04 2027-01-04T16:00:00 -> OK 0
      ann: TOTAL                        -> OK 32400 0 sam=32400
      sam: TOTAL                        -> OK 32400 0 ann=32400
      sam: REPORT 2027-01-04 2027-01-06 -> OK 2 | ann 0 32400 54000 | bob 0 0 0
      """)
    play(sheet)

    restart_with(day_shift)
    play(sheet)
    play("sam: SIGN ann 2027-01-04T16:00:00 -> OK 28800")
  })
}

test "a restore may cover part of a strike or several, and its time can be struck again" {
  with_a_mistaken_strike(() => {
    play("""
      sam: RESTORE ann 2027-01-04T12:00:00 2027-01-04T13:00:00      -> OK 3600
      sam: STRIKE ann 2027-01-04T11:00:00 2027-01-04T12:30:00 lunch -> OK 1800
      ann: SHEET ann 2027-01-04 2027-01-05 -> OK 4
        | 2027-01-04T08:00:00 2027-01-04T12:00:00 sam struck left on overnight
        | 2027-01-04T12:00:00 2027-01-04T12:30:00 sam struck lunch
        | 2027-01-04T12:30:00 2027-01-04T13:00:00 sam unsigned
        | 2027-01-04T13:00:00 2027-01-05T00:00:00 sam struck left on overnight
      sam: RESTORE ann 2027-01-04T11:00:00 2027-01-04T14:00:00      -> OK 9000
      sam: LOG ann -> OK 2 | 1799060400 1799071200 sam | 1799132400 1799136000 sam
      """)
  })
}

test "a restore leaves alone the time that counts, is pending or is still to come" {
  with_a_mistaken_strike(() => {
    play("""
      sam: ADVANCE 20               -> OK 1799136020
      sam: RESTORE ann 0 2028-01-01 -> OK 82800
      sam: RESTORE bob 0 2028-01-01 -> OK 0
      ann: TOTAL                    -> OK 86400 20 sam=86400
      bob: TOTAL                    -> OK 0 0
      sam: BEAT                     -> OK supervising earning=ann waiting=bob
      ann: BEAT                     -> OK earning sam
      ann: LOG ann                  -> OK 1 | 1799049600 1799136020 sam
      """)
  })
}

test "each supervisor restores only the time that they struck" {
  with_a_mistaken_strike(() => {
    play("""
      sue: START        -> OK supervising earning= waiting=
      ann: STOP         -> OK off
      ann: START sue    -> OK earning sue
      ann: ADVANCE 3600 -> OK 1799139600
      sue: BEAT         -> OK supervising earning=ann waiting=
      ann: BEAT         -> OK earning sue

      sue: STRIKE ann 2027-01-05 2027-01-05T08:30:00 induction talk -> OK 1800
      sue: RESTORE ann 2027-01-04 2027-01-06 -> OK 1800
      ann: TOTAL                             -> OK 7200 0 sam=3600 sue=3600
      """)
  })
}

test "a saved strike can be restored without a session, after its apprentice has left" {
  with_a_mistaken_strike(() => {
    restart_with(Workshop { ..day_shift, apprentices: ["bob"] })
    play("""
      sam: RESTORE ann 2027-01-05 2027-01-06 -> OK 25200
      sam: TOTAL ann                         -> OK 28800 0 sam=28800
      """)
  })
}

test "a restore gets the first refusal that applies, and its connection stays open" {
  with_a_mistaken_strike(() => {
    play("""
      sam: RESTORE ann 2027-01-05 2027-01-04       -> ERR bad_arguments
      sam: RESTORE ann 2027-01-04                  -> ERR bad_arguments
      sam: RESTORE ann 2027-01-04 2027-01-05 sorry -> ERR bad_arguments
      sam: RESTORE sue 0 2028-01-01 -> ERR not_an_apprentice
      sam: RESTORE zed 0 2028-01-01 -> ERR no_such_person
      ann: RESTORE zed 2028-01-01 0 -> ERR bad_arguments
      ann: RESTORE zed 0 2028-01-01 -> ERR not_allowed
      ann: RESTORE ann 0 2028-01-01 -> ERR not_allowed
      ann: TOTAL                    -> OK 3600 0 sam=3600
      """)
  })
}

test "a restore is refused, whole, only if it would add to its sender's signed hours" {
  with_a_mistaken_strike(() => {
    play("""
      sue: SIGN ann 2027-01-05T08:00:00               -> OK 0
      sam: RESTORE ann 2027-01-04 2027-01-04T16:00:00 -> OK 28800
      sam: SIGN ann 2027-01-04T16:00:00               -> OK 28800
      sam: RESTORE ann 2027-01-04 2027-01-04T16:00:00 -> OK 0
      sam: RESTORE ann 2027-01-04 2027-01-04T17:00:00 -> OK 3600

      sam: SIGN ann 2027-01-05                        -> OK 3600
      sam: RESTORE ann 2027-01-04T23:59:59 2028-01-01 -> ERR signed
      sue: RESTORE ann 0 2028-01-01                   -> OK 0
      ann: REPORT 0 2028-01-01                        -> OK 1 | ann 32400 3600 50400
      sam: RESTORE ann 2027-01-05 2028-01-01          -> OK 25200
      ann: REPORT 0 2028-01-01                        -> OK 1 | ann 32400 28800 25200
      """)
  })
}

test "nobody can restore or sign the hours of a supervisor who has left, until they're put back" {
  with_work_done(() => {
    play("sam: STRIKE ann 0 5 lunch -> OK 5")

    restart_with(Workshop { ..two_of_each, supervisors: [("sue", 1)] })
    play("""
      sue: RESTORE ann 0 20 -> OK 0
      sue: SIGN ann 20      -> OK 0
      ann: REPORT 0 20      -> OK 1 | ann 0 15 5
      """)

    restart_with(two_of_each)
    play("""
      sam: RESTORE ann 0 20 -> OK 5
      sam: SIGN ann 20      -> OK 20
      """)
  })
}

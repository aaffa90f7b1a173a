// Starting and ending sessions, and the line for a place.
import server/scenarios
import ./helpers { play, sign_in, start_pair, with_server }

with scenarios

test "time that both vouch for is credited, with who supervised it" {
  with_server(() => {
    sign_in(["sam", "sue", "ann"])
    play("""
      ann: BEAT       -> ERR no_session
      ann: START sam  -> OK unsupervised sam
      ann: ADVANCE 10 -> OK 10
      sam: START      -> OK supervising earning=ann waiting=
      sue: START      -> OK supervising earning= waiting=
      ann: ADVANCE 20 -> OK 30
      ann: BEAT       -> OK earning sam
      ann: TOTAL      -> OK 0 20
      sam: BEAT       -> OK supervising earning=ann waiting=
      ann: TOTAL      -> OK 20 0 sam=20

      ann: ADVANCE 5  -> OK 35
      ann: START sue  -> ERR stop_first
      ann: STOP       -> OK off
      ann: STOP       -> ERR no_session
      ann: START sue  -> OK earning sue
      ann: ADVANCE 5  -> OK 40
      sue: STOP       -> OK off
      sam: STOP       -> OK off
      ann: BEAT       -> OK unsupervised sue
      ann: TOTAL      -> OK 30 0 sam=25 sue=5
      sue: TOTAL      -> OK 5 0 ann=5
      sue: LOG ann    -> OK 2 | 10 35 sam | 35 40 sue
      sue: LOG ann 35 -> OK 1 | 35 40 sue
      """)
  })
}

test "when a supervisor's heartbeats stop, the time after their last one goes" {
  with_server(() => {
    sign_in(["sam", "ann"])
    start_pair()
    play("""
      ann: ADVANCE 10 -> OK 10
      sam: BEAT       -> OK supervising earning=ann waiting=
      ann: ADVANCE 20 -> OK 30
      ann: BEAT       -> OK earning sam
      ann: ADVANCE 10 -> OK 40
      ann: TOTAL      -> OK 10 30 sam=10
      ann: ADVANCE 1  -> OK 41
      ann: TOTAL      -> OK 10 0 sam=10
      ann: STATUS     -> OK unsupervised sam
      sam: STATUS     -> OK off
      sam: BEAT       -> ERR no_session
      """)
  })
}

test "extras wait in arrival order, and earn nothing until a place opens" {
  with_server(() => {
    sign_in(["sam", "ann", "bob", "cat"])
    start_pair()
    play("""
      cat: START sam  -> OK waiting sam 1
      bob: START sam  -> OK waiting sam 2
      sam: ADVANCE 20 -> OK 20
      cat: START sam  -> OK waiting sam 1
      bob: BEAT       -> OK waiting sam 2
      sam: BEAT       -> OK supervising earning=ann waiting=cat,bob
      sam: ADVANCE 20 -> OK 40
      sam: BEAT       -> OK supervising earning=cat waiting=bob
      cat: STOP       -> OK off
      bob: STATUS     -> OK earning sam
      sam: TOTAL      -> OK 10 0 cat=10
      sam: LOG cat    -> OK 1 | 30 40 sam
      """)
  })
}

test "a place in line counts only those who wait, however many places there are" {
  with_server(() => {
    sign_in(["sue", "ann", "bob", "cat"])
    play("""
      sue: START     -> OK supervising earning= waiting=
      ann: START sue -> OK earning sue
      bob: START sue -> OK earning sue
      cat: START sue -> OK waiting sue 1
      cat: STATUS    -> OK waiting sue 1
      sue: STATUS    -> OK supervising earning=ann,bob waiting=cat
      """)
  })
}

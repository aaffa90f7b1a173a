// Sessions whose owner's last connection has dropped: pauses, gaps and pending time.
import server/scenarios { close, set_disk_fault, write_bytes }
import ./helpers { play, send, sign_in, with_one_place_taken }

with scenarios

test "a supervisor who hangs up pauses the apprentice, until the supervisor's next heartbeat" {
  with_one_place_taken(() => {
    play("""
      sue: ADVANCE 10 -> OK 10
      sam: BEAT       -> OK supervising earning=ann waiting=bob
      ann: BEAT       -> OK earning sam
      bob: BEAT       -> OK waiting sam 1
      """)

    close("sam")
    play("""
      sue: ADVANCE 20 -> OK 30
      ann: BEAT       -> OK paused sam
      bob: BEAT       -> OK waiting sam 1
      ann: TOTAL      -> OK 10 0 sam=10
      """)

    sign_in(["sam"])
    play("""
      sam: STATUS     -> OK supervising earning= waiting=bob paused=ann
      ann: STATUS     -> OK paused sam
      sam: BEAT       -> OK supervising earning=ann waiting=bob gap=20
      ann: STATUS     -> OK earning sam
      sue: ADVANCE 10 -> OK 40
      sam: BEAT       -> OK supervising earning=ann waiting=bob
      ann: BEAT       -> OK earning sam
      ann: LOG ann    -> OK 2 | 0 10 sam | 30 40 sam
      """)
  })
}

test "time that was vouched for before a drop stays pending, and a pause ends at the timeout" {
  with_one_place_taken(() => {
    expect send("sue", "ADVANCE 10") == "OK 10"
    expect send("sam", "BEAT") == "OK supervising earning=ann waiting=bob"
    close("sam")
    play("""
      sue: ADVANCE 5  -> OK 15
      ann: TOTAL      -> OK 0 10
      ann: BEAT       -> OK paused sam
      ann: TOTAL      -> OK 10 0 sam=10
      sue: ADVANCE 25 -> OK 40
      ann: STATUS     -> OK paused sam
      sue: ADVANCE 1  -> OK 41
      ann: STATUS     -> OK unsupervised sam
      """)
  })
}

test "a client that reconnects for every heartbeat is told of each gap" {
  with_one_place_taken(() => {
    close("ann")
    for now in [10, 20, 30] {
      play("""
        sue: ADVANCE 10 -> OK {now}
        sam: BEAT       -> OK supervising earning= waiting=bob paused=ann
        sam: TOTAL      -> OK 0 0
        bob: BEAT       -> OK waiting sam 1
        """)

      sign_in(["ann"])
      expect send("ann", "BEAT") == "OK earning sam gap=10"
      close("ann")
    }

    expect send("sue", "ADVANCE 10") == "OK 40"
    sign_in(["ann"])
    play("""
      ann: STOP   -> OK off gap=10
      ann: TOTAL  -> OK 0 0
      bob: STATUS -> OK earning sam
      """)
  })
}

test "an apprentice who hangs up while waiting is still waiting, and is told of the gap" {
  with_one_place_taken(() => {
    close("bob")
    expect send("sue", "ADVANCE 10") == "OK 10"
    expect send("sam", "STATUS") == "OK supervising earning=ann waiting=bob"
    sign_in(["bob"])
    expect send("bob", "START sam") == "OK waiting sam 1 gap=10"
  })
}

test "signing in again doesn't end an interruption, and a gap of no seconds isn't shown" {
  with_one_place_taken(() => {
    expect send("sue", "ADVANCE 10") == "OK 10"
    expect send("ann", "BEAT") == "OK earning sam"
    close("ann")
    sign_in(["ann"])
    expect send("ann", "STATUS") == "OK paused sam"
    expect send("ann", "BEAT") == "OK earning sam"
  })
}

test "a session isn't interrupted while its owner has another connection" {
  with_one_place_taken(() => {
    sign_in(["ann/2"])
    close("ann")
    play("""
      sue: ADVANCE 10 -> OK 10
      sam: BEAT       -> OK supervising earning=ann waiting=bob
      ann/2: BEAT     -> OK earning sam
      ann/2: TOTAL    -> OK 10 0 sam=10
      """)
  })
}

test "a heartbeat's reply shows a drop that's noticed while the heartbeat is being saved" {
  with_one_place_taken(() => {
    (sender, leaver, reply) = each(
      ("ann", "sam", "OK paused sam"),
      ("sam", "ann", "OK supervising earning= waiting=bob paused=ann"),
    )
    expect send("sue", "ADVANCE 10") == "OK 10"

    // On the test clock, only a heartbeat that credits some time has anything to save.
    expect send(leaver, "BEAT").starts_with("OK ")
    set_disk_fault(:slow(3s))
    expect write_bytes(sender, "BEAT\n", 1s).bytes().is_empty()
    close(leaver)
    expect write_bytes(sender, "", 10s).bytes().utf8_lossy() == "{reply}\n"
  })
}

test "a heartbeat that's refused doesn't end an interruption" {
  with_one_place_taken(() => {
    expect send("sue", "ADVANCE 10") == "OK 10"
    expect send("ann", "BEAT") == "OK earning sam"
    close("ann")
    expect send("sue", "ADVANCE 5") == "OK 15"
    sign_in(["ann"])
    expect send("ann", "START sue") == "ERR stop_first"
    expect send("ann", "STATUS") == "OK paused sam"
    expect send("ann", "BEAT") == "OK earning sam gap=5"
  })
}

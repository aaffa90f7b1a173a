// Clients that act at once.
import tasks
import server/scenarios { close, set_disk_fault }
import ./helpers { begin_work, play, send, sign_in, token_of, with_server }

with scenarios

test "of apprentices who start at once, one gets the only place and the rest are in line" {
  with_server(() => {
    sign_in(["sam", "ann", "bob", "cat"])
    expect send("sam", "START").starts_with("OK ")
    replies =
      simulate(only: [], () => tasks.map(["ann", "bob", "cat"], name => send(name, "START sam")))
    expect replies.sorted() == ["OK earning sam", "OK waiting sam 1", "OK waiting sam 2"]
  })
}

test "an apprentice who names two supervisors at once gets only one" {
  with_server(() => {
    sign_in(["ann", "ann/2"])
    replies = simulate(only: [], () => {
      tasks.all(() => send("ann", "START sam"), () => send("ann/2", "START sue"))
    })

    expect replies == ("OK unsupervised sam", "ERR stop_first")
      or replies == ("ERR stop_first", "OK unsupervised sue")
  })
}

test "heartbeats on several connections at once credit the time once" {
  with_server(() => {
    begin_work()
    sign_in(["ann/2", "sam/2"])
    expect send("bob", "ADVANCE 10") == "OK 20"
    _ = simulate(
      only: [],
      () => tasks.map(["ann", "ann/2", "sam", "sam/2"], name => send(name, "BEAT")),
    )
    expect send("ann", "TOTAL") == "OK 20 0 sam=20"
  })
}

test "a strike and a signature that are sent at once take effect one after the other" {
  with_server(() => {
    begin_work()
    sign_in(["sam/2"])
    (struck, signed) = simulate(only: [], () => {
      tasks.all(() => send("sam", "STRIKE ann 2 6 asleep"), () => send("sam/2", "SIGN ann 10"))
    })

    outcome = (struck, signed, send("ann", "REPORT 0 10"))
    expect outcome == ("OK 4", "OK 6", "OK 1\nann 6 0 4")
      or outcome == ("ERR signed", "OK 10", "OK 1\nann 10 0 0")
  })
}

test "a restore and a signature that are sent at once take effect one after the other" {
  with_server(() => {
    begin_work()
    sign_in(["sam/2"])
    expect send("sam", "STRIKE ann 2 6 asleep") == "OK 4"
    (restored, signed) = simulate(only: [], () => {
      tasks.all(() => send("sam", "RESTORE ann 0 10"), () => send("sam/2", "SIGN ann 10"))
    })

    outcome = (restored, signed, send("ann", "REPORT 0 10"))
    expect outcome == ("OK 4", "OK 10", "OK 1\nann 10 0 0")
      or outcome == ("ERR signed", "OK 6", "OK 1\nann 6 0 4")
  })
}

test "two restores and a heartbeat that are sent at once give each second once" {
  with_server(() => {
    begin_work()
    sign_in(["sam/2"])
    play("""
      sam: STRIKE ann 2 10 asleep -> OK 8
      bob: ADVANCE 10             -> OK 20
      sam: BEAT                   -> OK supervising earning=ann waiting=bob
      """)

    requests = [("sam", "RESTORE ann 0 20"), ("sam/2", "RESTORE ann 0 20"), ("ann", "BEAT")]
    replies = simulate(only: [], () => tasks.map(requests, ((name, line)) => send(name, line)))
    expect replies.sorted() == ["OK 0", "OK 8", "OK earning sam"]
    play("""
      ann: TOTAL   -> OK 20 0 sam=20
      ann: LOG ann -> OK 1 | 0 20 sam
      """)
  })
}

test "signed time gains nothing from an apprentice who comes back while it's being signed" {
  with_server(() => {
    begin_work()
    close("ann")
    set_disk_fault(:slow(each(1ms, 300ms)))
    comeback = "HELLO {token_of("ann")}\nBEAT\nADVANCE 10"
    (_, signed) = simulate(only: [], () => {
      tasks.all(() => send("ann/2", comeback), () => send("sam", "SIGN ann 20"))
    })

    // The time from 10 to 20 is in the future until the ADVANCE, and pending after it.
    expect signed == "ERR unsettled"
    play("""
      sam: BEAT          -> OK supervising earning=ann waiting=bob
      ann/2: BEAT        -> OK earning sam
      ann/2: REPORT 0 20 -> OK 1 | ann 0 20 0
      """)
  })
}

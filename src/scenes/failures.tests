// Restarts, crashes and disk failures.
import server/scenarios { close, power_loss, send_sigterm, set_disk_fault, start, write_bytes }
import ./helpers {
  Workshop, begin_work, play, send, send_last, sign_in, start_with, token_of, with_server,
}

with scenarios

test "a restart keeps the credit, and ends every session at its last heartbeat" {
  with_server(() => {
    begin_work()
    expect send("bob", "ADVANCE 10") == "OK 20"
    expect send("ann", "BEAT") == "OK earning sam"
    if each(true, false) { power_loss() } else { send_sigterm() }

    start([])
    sign_in(["sam/2", "ann/2"])
    play("""
      ann/2: TOTAL -> OK 10 0 sam=10
      ann/2: BEAT  -> ERR no_session
      sam/2: START -> OK supervising earning= waiting=
      """)
  })
}

test "hours outlast a change of roster" {
  with_server(() => {
    begin_work()
    start_with(Workshop { supervisors: [("sid", 1), ("sue", 2)], apprentices: ["bob", "cat"] })
    sign_in(["sid"])
    expect send("sid", "TOTAL ann") == "OK 10 0 sam=10"
    expect send_last("ann/2", "HELLO {token_of("ann")}") == "ERR bad_token"
  })
}

test "a heartbeat that can't be saved doesn't count, and the next one makes up for it" {
  with_server(() => {
    begin_work()
    expect send("bob", "ADVANCE 10") == "OK 20"
    expect send("sam", "BEAT").starts_with("OK ")
    set_disk_fault(:full)
    expect send("ann", "BEAT") == "ERR down"
    expect send("ann", "TOTAL") == "OK 10 10 sam=10"

    set_disk_fault(:ok)
    expect send("ann", "BEAT") == "OK earning sam"
    expect send("ann", "TOTAL") == "OK 20 0 sam=20"
  })
}

// Ann sends STOP by `send_stop`, which returns her reply. It would credit her with 10 more seconds.
fn check_stop_is_saved_whole(send_stop: fn() -> Text) {
  with_server(() => {
    begin_work()
    expect send("bob", "ADVANCE 10") == "OK 20"
    expect send("sam", "BEAT").starts_with("OK ")
    reply = send_stop()

    sign_in(["ann/2"])

    // An unanswered STOP may still be on its way to the disk. A later change waits for it, so that
    // it can't land between the two reads.
    if reply != "OK off" { expect send("ann/2", "ADVANCE 1") == "OK 21" }
    log = send("ann/2", "LOG ann")
    total = send("ann/2", "TOTAL")
    was_saved = log == "OK 1\n0 20 sam" and total == "OK 20 0 sam=20"
    was_dropped = log == "OK 1\n0 10 sam" and total.starts_with("OK 10 ")
    expect was_saved or (was_dropped and reply != "OK off")
  })
}

// This runs many times, each with a different fault: a crash, a power loss, a full disk or a failed
// sync, at each write and sync in turn.
test "whatever fails, a heartbeat's credit is saved whole or not at all, and kept if confirmed" {
  check_stop_is_saved_whole(() => simulate(() => send("ann", "STOP")))
}

test "a heartbeat's credit is saved whole when its connection drops during a slow sync" {
  check_stop_is_saved_whole(() => {
    set_disk_fault(:slow(each(150ms, 250ms, 350ms, 450ms, 700ms)))
    reply = write_bytes("ann", "STOP\n", 10ms).bytes().utf8_lossy().trim_end()
    close("ann")
    reply
  })
}

// Sam sends a review of 4 seconds while anything may fail, and then sends it again as `sam/2`.
fn review_through_a_failure(review: Str) {
  reply = simulate(() => send("sam", review))

  sign_in(["sam/2"])
  again = send("sam/2", review)
  expect again == "OK 0" or (again == "OK 4" and reply != "OK 4")
}

test "whatever fails, a review is saved whole or not at all, and kept if confirmed" {
  (review, state, total) = each(
    ("STRIKE ann 0 4 asleep", "struck asleep", "OK 6 0 sam=6"),
    ("SIGN ann 4", "signed", "OK 10 0 sam=10"),
  )
  with_server(() => {
    begin_work()
    review_through_a_failure(review)
    play("""
      sam/2: TOTAL ann      -> {total}
      sam/2: SHEET ann 0 10 -> OK 2
        | 1970-01-01T00:00:00 1970-01-01T00:00:04 sam {state}
        | 1970-01-01T00:00:04 1970-01-01T00:00:10 sam unsigned
      """)
  })
}

test "whatever fails, a restore is saved whole or not at all, and kept if confirmed" {
  with_server(() => {
    begin_work()
    play("""
      sam: STRIKE ann 2 4 asleep -> OK 2
      sam: STRIKE ann 6 10 lunch -> OK 4
      """)

    review_through_a_failure("RESTORE ann 0 8")
    play("""
      sam/2: TOTAL ann      -> OK 8 0 sam=8
      sam/2: LOG ann        -> OK 1 | 0 8 sam
      sam/2: SHEET ann 8 10 -> OK 1 | 1970-01-01T00:00:08 1970-01-01T00:00:10 sam struck lunch
      """)
  })
}

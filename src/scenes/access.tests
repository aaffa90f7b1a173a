// Signing in, and whose hours each person may read.
import net
import server/scenarios { start, wait }
import ../main
import ./helpers {
  Workshop, begin_work, play, restart_with, send, send_last, sign_in, start_with, test_clock,
  token_of, tokens_for, with_program, with_server, with_work_done,
}

with scenarios

test "a token says who someone is, for the whole of their connection" {
  with_server(() => {
    expect send("sam", "HELLO {token_of("sam")}") == "OK sam supervisor 30"
    expect send("ann", "HELLO {token_of("ann")}") == "OK ann apprentice 30"
    expect send("ann", "HELLO {token_of("sam")}") == "ERR already_signed_in"
    expect send("ann", "TOTAL bob") == "ERR not_allowed"
  })
}

test "a token may be a phrase" {
  with_server(() => {
    start(["{tokens_for(["sam", "sue", "bob", "cat"])},ann:correct horse battery staple"])
    expect send("ann", "HELLO correct horse battery staple") == "OK ann apprentice 30"
    expect send_last("guess", "HELLO correct horse") == "ERR bad_token"
  })
}

test "nothing can be done without a token" {
  with_server(() => {
    expect send_last("first", "HELLO sam\nTOTAL ann") == "ERR bad_token"
    expect send_last("second", "TOTAL ann") == "ERR hello_first"
    expect send_last("third", "HELLO") == "ERR bad_arguments"
  })
}

// Makes every client of the server come from one address on the internet. Local ones aren't
// limited.
type FromTheInternet {}

FromTheInternet is Net {
  fn peer_key(self, _connection: net.Conn) -> net.PeerKey? {
    net.PeerKey { network: 1, subnet: 1, is_public: true }
  }

  forward listen, listen_as, accept, connect, connect_public, is_open, keep_open, attach_to_task
  forward read, read_some, peek, wait_for_any, wait_for_close
  forward write, write_pieces, write_counted, write_some, bytes_written, unacked_bytes
  forward cancel_on_close, shutdown, cancel_holder, close, reset_on_close
}

fn main_on_the_internet() -> u8 {
  with Net = FromTheInternet {} { main.main() }
}

test "someone who keeps guessing tokens is told to try later, and doesn't lock anyone out" {
  with_program(main_on_the_internet, test_clock, Workshop {}, () => {
    replies = List.filled_by(40, i => send_last("guess/{i}", "HELLO guess-{i}\nTOTAL ann"))
    expect replies[..30].all(reply => reply == "ERR bad_token")
    expect replies[39] == "ERR try_later"
    sign_in(["ann"])

    wait(2s)
    expect send_last("later", "HELLO another-guess") == "ERR bad_token"
  })
}

test "an apprentice sees their own hours, and a supervisor sees anyone's" {
  with_server(() => {
    sign_in(["sam", "ann"])
    for request in ["TOTAL", "TOTAL ann"] { expect send("ann", request) == "OK 0 0" }
    expect send("ann", "TOTAL nobody") == "ERR not_allowed"
    expect send("sam", "TOTAL ann") == "OK 0 0"
    expect send("sam", "TOTAL nobody") == "ERR no_such_person"
    expect send("sam", "TOTAL ann bob") == "ERR bad_arguments"

    for reader in ["ann", "sam"] { expect send(reader, "LOG ann") == "OK 0" }
    expect send("ann", "LOG bob") == "ERR not_allowed"
    for from in ["-1", "soon", "253402300800", "99999999999999999999"] {
      expect send("ann", "LOG ann {from}") == "ERR bad_arguments"
    }
  })
}

test "a supervisor's name is refused where an apprentice's is meant, unless they once were one" {
  with_server(() => {
    begin_work()
    sign_in(["sue"])
    play("""
      sam: TOTAL sam -> ERR not_an_apprentice
      sam: LOG sam   -> ERR not_an_apprentice
      sam: TOTAL     -> OK 10 0 ann=10
      sue: TOTAL sam -> ERR not_an_apprentice
      sue: LOG sam   -> ERR not_an_apprentice
      ann: TOTAL sam -> ERR not_allowed
      ann: LOG sam   -> ERR not_allowed
      """)

    start_with(Workshop {
      supervisors: [("sam", 1), ("sue", 2), ("ann", 1)],
      apprentices: ["bob", "cat"],
    })

    sign_in(["sam/2", "ann/2"])
    play("""
      sam/2: TOTAL ann  -> OK 10 0 sam=10
      ann/2: TOTAL ann  -> OK 10 0 sam=10
      ann/2: TOTAL      -> OK 0 0
      sam/2: LOG ann    -> OK 1 | 0 10 sam
      sam/2: LOG ann 10 -> OK 0
      """)
  })
}

test "a supervisor who becomes an apprentice loses their rights, and the hours under them stay" {
  with_work_done(() => {
    restart_with(Workshop { supervisors: [("sue", 1)], apprentices: ["ann", "bob", "sam"] })
    play("""
      sam: TOTAL       -> OK 0 0
      sam: SIGN ann 20 -> ERR not_allowed
      sam: TOTAL ann   -> ERR not_allowed
      sam: REPORT 0 20 -> OK 1 | sam 0 0 0
      ann: TOTAL       -> OK 20 0 sam=20
      """)
  })
}

// These tests run the real main on a simulated network, disk and clock.
import server/scenarios { checkpoint, send_sigterm, write_bytes }

with scenarios

fn with_server(scenario: fn()) {
  scenarios.run(main, settings: ["--listen", "127.0.0.1:8090"], scenario)
}

// Sends a request on the named connection, which stays open. Returns the reply, which is empty if
// there wasn't one.
fn send(connection: Str, request: Str) -> Text {
  write_bytes(connection, "{request}\n", 10s).bytes().utf8_lossy().trim_end()
}

// Sends a request that has to end its connection, and returns the reply.
fn send_last(connection: Str, request: Str) -> Text {
  reply = write_bytes(connection, "{request}\n", 10s)
  expect reply.is_closed()
  reply.bytes().utf8_lossy().trim_end()
}

test "an apprentice starts with no hours" {
  with_server(() => {
    expect send("ann", "TOTAL ann") == "OK 0"
    expect send("ann", "TOTAL ann bob") == "ERR bad_arguments"
  })
}

test "a line that isn't a command closes the connection, and the lines after it aren't run" {
  with_server(() => {
    expect send_last("first", "DANCE\nTOTAL ann") == "ERR unknown_command"
    expect send_last("second", "x".repeat(2_000)) == "ERR too_long"
  })
}

test "a shutdown doesn't wait for an idle client" {
  with_server(() => {
    expect send("ann", "TOTAL ann") == "OK 0"
    since = checkpoint()
    send_sigterm()
    expect since.exit_codes() == [0]
    expect checkpoint().at - since.at < 1000
  })
}

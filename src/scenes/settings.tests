// What the server refuses to start with.
import server/scenarios { run_command, send_sigterm, write_file }
import ./helpers { real_clock, roster_json, test_clock, with_server, with_server_on }

with scenarios

test "a roster or tokens that can't be right stop the server" {
  with_server(() => {
    send_sigterm()
    (before, after, complaint) = each(
      (`"cat"`, `"sam"`, "twice"),
      (`"cat"`, `"cat", "dan"`, "no token for"),
      (`, "cat"`, "", "isn't on the roster"),
      (`"cat"`, `"Cat Smith"`, "lower-case"),
      ("30", "0", "heartbeat_timeout_seconds"),
      (`"places": 1`, `"places": -1`, "places"),
    )
    write_file("roster.json", roster_json.replace(before, after))
    result = run_command(test_clock)
    expect result.exit_code == 2
    expect result.stderr.contains(complaint)
  })
}

fn roster_with_offset(minutes: Str) -> Text {
  roster_json.replace(`"apprentices"`, "\"utc_offset_minutes\": {minutes}, \"apprentices\"")
}

test "an offset that isn't a whole number from -720 to 840 stops the server" {
  with_server(() => {
    send_sigterm()
    write_file(
      "roster.json",
      roster_with_offset(each("-721", "841", "1.5", `"60"`, "null", "true")),
    )
    result = run_command(test_clock)
    expect result.exit_code == 2
    expect result.stderr.contains("utc_offset_minutes")
  })
}

test "data is only ever used with one kind of clock" {
  (first, second) = each((real_clock, test_clock), (test_clock, real_clock))
  with_server_on(first, () => {
    send_sigterm()
    result = run_command(second)
    expect result.exit_code == 2
    expect result.stderr.contains("this data was saved with")
  })
}

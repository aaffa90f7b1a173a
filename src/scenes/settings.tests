// What the server refuses to start with.
import server/scenarios { run_command, send_sigterm }
import ./helpers {
  Workshop, play, real_clock, test_clock, with_server, with_server_on, with_work_done, write_roster,
}

with scenarios

// The tokens are those of the usual workshop.
fn check_is_refused(workshop: Workshop, complaint: Str) {
  with_server(() => {
    send_sigterm()
    write_roster(workshop)
    result = run_command(test_clock)
    expect result.exit_code == 2
    expect result.stderr.contains(complaint)
  })
}

test "a roster or tokens that can't be right stop the server" {
  (workshop, complaint) = each(
    (Workshop { apprentices: ["ann", "bob", "sam"] }, "twice"),
    (Workshop { apprentices: ["ann", "bob", "cat", "dan"] }, "no token for"),
    (Workshop { apprentices: ["ann", "bob"] }, "isn't on the roster"),
    (Workshop { apprentices: ["ann", "bob", "Cat Smith"] }, "lower-case"),
    (Workshop { timeout: 0 }, "heartbeat_timeout_seconds"),
    (Workshop { supervisors: [("sam", -1), ("sue", 2)] }, "places"),
  )
  check_is_refused(workshop, complaint)
}

test "an offset that isn't a whole number from -720 to 840 stops the server" {
  utc_offset: Text = each("-721", "841", "1.5", `"60"`, "null", "true")
  check_is_refused(Workshop { utc_offset }, "utc_offset_minutes")
}

test "data is only ever used with one kind of clock" {
  (first, second) = each((real_clock, test_clock), (test_clock, real_clock))
  with_server_on(first, () => {
    send_sigterm()
    result = run_command(second)
    expect result.exit_code == 2
    expect result.stderr.contains("this data was saved with")
  })
}

test "a second server on the same data exits with 3, and the first carries on" {
  with_work_done(() => {
    expect run_command("--listen 127.0.0.1:8091 --roster roster.json --test-clock").exit_code == 3
    play("ann: TOTAL -> OK 20 0 sam=20")
  })
}

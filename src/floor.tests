import ./presence { Visit }
import ./roster { RosterFile, Supervisor }

const sam = Person { name: "sam", role: :supervisor }
const sue = Person { name: "sue", role: :supervisor }
const ann = Person { name: "ann", role: :apprentice }
const first_visit = VisitId(1)

// Nobody has hung up since they started.
const all_connected: Connected = Map.of_pairs(
  ["sam", "sue", "ann"].map(name => (Name(name), Visit { id: first_visit, connections: 1 }))
)

fn sample_roster() -> Roster {
  Roster(RosterFile {
    heartbeat_timeout_seconds: 30,
    supervisors: [Supervisor { name: "sam", places: 1 }, Supervisor { name: "sue", places: 1 }],
    apprentices: ["ann", "bob"],
  })
}

fn Floor.advance(edit self, now: Second) { @catch_up(Reading.of_test_clock(now)) }

// Sam and Sue are on duty, and Ann is with Sam, all since time 0.
fn sample_floor() -> Floor {
  var floor = Floor.new()
  for person in [sam, sue] { _ = floor.start(sample_roster(), person, first_visit, none) }
  _ = floor.start(sample_roster(), ann, first_visit, "sam")
  floor
}

test "only an apprentice names a supervisor, and it has to be one on the roster" {
  var floor = Floor.new()
  expect floor.start(sample_roster(), ann, first_visit, none) fails :bad_arguments
  expect floor.start(sample_roster(), sam, first_visit, "sue") fails :bad_arguments
  name: Name = each("ann", "bob", "nobody")
  expect floor.start(sample_roster(), ann, first_visit, name) fails :no_such_supervisor
}

test "an apprentice can change supervisors only once their session has ended" {
  var floor = sample_floor()
  floor.advance(30)
  expect floor.start(sample_roster(), ann, first_visit, "sue") fails :stop_first

  if each(true, false) {
    _ = floor.beat(ann, first_visit, is_last: true)
  } else {
    floor.advance(31)
  }

  _ = floor.start(sample_roster(), ann, first_visit, "sue")
  expect floor.bench_of(ann)?.supervisor == "sue"
}

test "time with an earlier supervisor stays pending until that supervisor's next heartbeat" {
  var floor = sample_floor()
  floor.advance(10)
  expect floor.beat(ann, first_visit, is_last: true).credits == []
  expect floor.start(sample_roster(), ann, first_visit, "sue").credits == []

  floor.advance(15)
  with_sam = Credit { apprentice: "ann", supervisor: "sam", from: 0, until: 10 }
  with_sue = Credit { apprentice: "ann", supervisor: "sue", from: 10, until: 15 }
  expect floor.pending_for(ann, all_connected) == [with_sam, with_sue]
  expect floor.pending_for(sue, all_connected) == [with_sue]
  expect floor.beat(sam, first_visit).credits == [with_sam]
  expect floor.pending_for(ann, all_connected) == [with_sue]
}

test "time doesn't go back" {
  var floor = Floor.new()
  floor.advance(10)
  floor.advance(9)
  expect floor.now == 10
}

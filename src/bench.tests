import ./presence { Visit }

const sam = Member.supervisor
const ann = Member.apprentice("ann")
const bob = Member.apprentice("bob")
const cat = Member.apprentice("cat")
const first_visit = VisitId(1)

// Nobody has hung up since they started.
const all_connected: Connected =
  Map.of_pairs(["sam", "ann"].map(name => (Name(name), Visit { id: first_visit, connections: 1 })))

// Sam's bench has a timeout of 30 seconds, and these members start at time 0.
fn bench_with(places: Size, members: [Member]) -> Bench {
  var bench = Bench("sam", places, 30, 0)
  for member in members { bench.start(member, first_visit) }
  bench
}

fn spans(credits: [Credit]) -> List<(Name, Second, Second)> {
  credits.map(credit => (credit.apprentice, credit.from, credit.until))
}

// Returns what the heartbeats credit.
fn Bench.beat_at(edit self, now: Second, members: [Member]) -> List<(Name, Second, Second)> {
  @advance(now)
  var credits = List<Credit>()
  for member in members { credits.append(@beat(member, first_visit)) }
  spans(credits)
}

fn Bench.coverage(self) -> List<(Name, Second?)> {
  @line.map(apprentice => (apprentice.name, apprentice.covered_from))
}

// ## Places

test "a place that opens goes to the first who waits, and one who comes back goes to the end" {
  var bench = bench_with(1, [sam, ann, bob, cat])
  expect bench.coverage() == [("ann", 0), ("bob", none), ("cat", none)]

  bench.advance(10)
  bench.end(ann)
  bench.start(ann, first_visit)
  expect bench.coverage() == [("bob", 10), ("cat", none), ("ann", none)]
}

test "starting twice doesn't take a second place" {
  expect bench_with(2, [sam, ann, ann, bob]).coverage() == [("ann", 0), ("bob", 0)]
}

test "a supervisor with no places covers nobody" {
  var bench = bench_with(0, [sam, ann, bob])
  bench.end(ann)
  expect bench.coverage() == [("bob", none)]
}

test "the line keeps its order while the supervisor is away" {
  var bench = bench_with(2, [cat, sam, ann, bob])
  bench.end(sam)
  expect bench.coverage() == [("cat", none), ("ann", none), ("bob", none)]

  bench.advance(5)
  bench.start(sam, first_visit)
  expect bench.coverage() == [("cat", 5), ("ann", 5), ("bob", none)]
}

// ## Timeouts

test "a session lasts for exactly the timeout after its last heartbeat" {
  member = each(sam, ann)
  var bench = bench_with(1, [member])
  _ = bench.beat_at(30, [member])
  bench.advance(60)
  expect bench.session_of(member) is not none
  bench.advance(61)
  expect bench.session_of(member) is none
  expect bench.beat(member, first_visit) fails :no_session
}

test "a silent apprentice's place opens when their timeout runs out, whenever that's noticed" {
  var bench = bench_with(1, [sam, ann, bob, cat])
  _ = bench.beat_at(5, [bob])
  _ = bench.beat_at(25, [sam, cat])
  if each(true, false) { bench.advance(32) }
  bench.advance(50)
  expect bench.coverage() == [("cat", 35)]
}

// ## Credit

test "time is credited once both have vouched for it" {
  (first, second) = each((sam, ann), (ann, sam))
  var bench = bench_with(1, [sam, ann])
  expect bench.beat_at(10, [first]) == []
  expect bench.beat_at(15, [second]) == [("ann", 0, 10)]
  expect bench.beat_at(20, [second, second]) == []
  expect spans(bench.pending(all_connected)) == [("ann", 10, 20)]
  expect bench.beat_at(25, [first]) == [("ann", 10, 20)]
}

test "time after a last heartbeat is pending, and is dropped at the timeout" {
  (silent, other) = each((sam, ann), (ann, sam))
  var bench = bench_with(1, [sam, ann])
  expect bench.beat_at(10, [silent, other]) == [("ann", 0, 10)]
  expect bench.beat_at(40, [other]) == []
  expect spans(bench.pending(all_connected)) == [("ann", 10, 40)]
  expect bench.beat_at(41, [other]) == []
  expect bench.pending(all_connected) == []

  bench.start(silent, first_visit)
  expect bench.beat_at(50, [silent, other]) == [("ann", 41, 50)]
}

test "the time up to someone's leaving depends on the other's next heartbeat" {
  (leaver, other) = each((sam, ann), (ann, sam))
  var bench = bench_with(1, [sam, ann])
  expect bench.beat_at(10, [leaver]) == []
  bench.end(leaver)

  var abandoned = copy bench
  expect bench.beat_at(30, [other]) == [("ann", 0, 10)]

  abandoned.advance(31)
  abandoned.start(other, first_visit)
  expect abandoned.beat_at(32, [other]) == []
}

test "an apprentice earns nothing for the time that they waited" {
  var bench = bench_with(1, [sam, ann, bob])
  expect bench.beat_at(10, [sam, ann, bob]) == [("ann", 0, 10)]
  expect bench.beat_at(30, [sam, bob]) == []
  expect bench.beat_at(50, [sam, bob]) == [("bob", 40, 50)]
}

test "someone who reconnects keeps their place, but the gap isn't credited" {
  (returner, other) = each((sam, ann), (ann, sam))
  var bench = bench_with(1, [sam, ann, bob])
  expect bench.beat_at(10, [returner]) == []
  bench.advance(20)
  expect bench.beat(returner, VisitId(2)) == []

  bench.advance(30)
  expect bench.beat(returner, VisitId(2)) == []
  expect bench.beat_at(30, [other]) == [("ann", 0, 10), ("ann", 20, 30)]
}

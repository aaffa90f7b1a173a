// Compares the commands with a model that's written from the spec, and goes one second at a time.
// It keeps the whole history, and works each total out afresh.
import server/saved_state
import ./floor { Floor }
import ./protocol { Query }
import ./roster { Role, RosterFile, Supervisor }
import ./timekeeper { ClockKind }
import ./units { Name }

const timeout = 3

table Who | role: Role {
  sam     | :supervisor
  sue     | :supervisor
  ann     | :apprentice
  bob     | :apprentice
  cat     | :apprentice
  dan     | :apprentice
}

fn Who.person(self) -> Person { Person { name: Name(@name), role: @role } }

type Limit = Int where 0 <= it <= 3

// How many apprentices each supervisor may oversee.
data Places { sam: Limit, sue: Limit }

const first_places = Places { sam: 1, sue: 2 }

fn Places.of(self, supervisor: Who) -> Limit {
  if supervisor == :sam { @sam } else { @sue }
}

type Step =
  | start(Who, names_sue: Bool)
  | beat(Who)
  | stop(Who)
  | reconnect(Who)
  | restart(Places)  // The workshop may have changed its roster.
  | tick
  | all_start(names_sue: Bool)   // This fills the workshop, as after a restart.
  | tick_and_beat(silent: Who?)  // This keeps sessions alive, so that long runs are worth making.

// ## The model

data ModelSession { who: Who, supervisor: Who, last_beat: Int, has_dropped: Bool = false }

type Model {
  now: Int = 0,
  places: Places = first_places,
  past_places: List<Places> = [],      // for each second so far
  sessions: List<ModelSession> = [],   // in arrival order
  placed: List<(Who, Who, Int)> = [],  // an apprentice, their supervisor, and a second
  vouched: Set<(Who, Int)> = Set(),    // a person, and a second between two of their heartbeats
}

fn Model.find(self, who: Who) -> Size? { @sessions.find_where(session => session.who == who) }

fn Model.line_of(self, supervisor: Who) -> List<Who> {
  @sessions
    .filter(each => each.supervisor == supervisor and each.who != supervisor)
    .map(each => each.who)
}

// The apprentices who have a place with this supervisor.
fn Model.covered_by(self, supervisor: Who) -> List<Who> {
  if @find(supervisor) is none { return [] }
  copy @line_of(supervisor).first_items(@places.of(supervisor))
}

fn Model.waiting_for(self, supervisor: Who) -> List<Who> {
  @line_of(supervisor).filter(who => not @covered_by(supervisor).has(who))
}

fn Model.tick(edit self) {
  now = @now
  @sessions.retain(session => now + 1 - session.last_beat <= timeout)
  for supervisor in [Who.sam, :sue] {
    for apprentice in @covered_by(supervisor) { @placed.push((apprentice, supervisor, now)) }
  }

  @past_places.push(@places)
  @now += 1
}

fn Model.restart(edit self, places: Places) {
  @sessions.clear()
  @places = places
}

// These return the command's reply.
fn Model.beat(edit self, who: Who) -> Text {
  edit session = @sessions[@find(who) else return "ERR no_session"]
  if not session.has_dropped {
    for second in session.last_beat..@now { @vouched.add((who, second)) }
  }

  session.last_beat = @now
  session.has_dropped = false
  @status(who)
}

fn Model.start(edit self, who: Who, supervisor: Who) -> Text {
  if @find(who) is some(index) {
    return if @sessions[index].supervisor == supervisor { @beat(who) } else { "ERR stop_first" }
  }

  @sessions.push(ModelSession { who, supervisor, last_beat: @now })
  @status(who)
}

fn Model.stop(edit self, who: Who) -> Text {
  if @find(who) is none { return "ERR no_session" }
  _ = @beat(who)
  @sessions.retain(session => session.who != who)
  "OK off"
}

fn Model.credited(self) -> List<(Who, Who, Int)> {
  @placed.filter(((apprentice, supervisor, second)) => {
    @vouched.has((apprentice, second)) and @vouched.has((supervisor, second))
  })
}

// What STATUS should say.
fn Model.status(self, who: Who) -> Text {
  supervisor = @sessions[@find(who) else return "OK off"].supervisor
  if who == supervisor {
    return "OK supervising earning={names(@covered_by(who))} waiting={names(@waiting_for(who))}"
  }

  if @find(supervisor) is none { return "OK unsupervised {supervisor.name}" }
  ahead = @waiting_for(supervisor).find(who) else return "OK earning {supervisor.name}"
  "OK waiting {supervisor.name} {ahead + 1}"
}

fn names(people: [Who]) -> Text { people.map(who => who.name).join(",") }

// What LOG should say. Each line is an unbroken run of seconds under one supervisor.
fn Model.log(self, who: Who) -> Text {
  own = @credited().filter(each => each.0 == who)
  var lines = List<Text>()
  for (_, supervisor, from) in own {
    if own.has((who, supervisor, from - 1)) { continue }
    var until = from
    while own.has((who, supervisor, until)) { until += 1 }
    lines.push("\n{from} {until} {supervisor.name}")
  }

  "OK {lines.size}{lines.join("")}"
}

// What TOTAL should say.
fn Model.total(self, who: Who) -> Text {
  var hopeful = copy self
  for edit session in hopeful.sessions { session.has_dropped = false }
  for other in Who.all { _ = hopeful.beat(other) }

  own = @credited().filter(each => each.0 == who or each.1 == who)
  pending = hopeful.credited().count(each => each.0 == who or each.1 == who) - own.size
  var reply = "OK {own.size} {pending}"
  for other in Who.all.sorted_by(each => each.name) {
    seconds = own.count(each => each.0 == other or each.1 == other)
    if other != who and seconds > 0 { reply.add(" {other.name}={seconds}") }
  }

  reply
}

// ## The real thing

type Server {
  state: State,
  roster: Roster,
  visits: Map<Who, Int> = Map(),
  real_time: Second = 0,  // This stays at 0 under the test clock.
}

fn roster_with(places: Places) -> Roster {
  Roster(RosterFile {
    heartbeat_timeout_seconds: timeout,
    supervisors: [Who.sam, :sue].map(who => Supervisor {
      name: who.person().name,
      places: places.of(who),
    }),
    apprentices: ["ann", "bob", "cat", "dan"],
  })
}

fn Server.new(clock: ClockKind) -> Server {
  Server { state: State { clock_kind: clock }, roster: roster_with(first_places) }
}

// Of the floor, only the time is saved. Visits are numbered afresh.
fn Server.restart(edit self, places: Places) {
  saved_time = @state.floor.now
  @state.floor = Floor.new()
  @state.floor.advance(saved_time)
  @roster = roster_with(places)
  @visits.clear()
}

// Runs a command as the store would. Returns the reply.
fn Server.send(edit self, who: Who, command: Command) -> Text {
  var draft = copy @state, tx = saved_state.fake_tx("", Moment.epoch())
  visit = VisitId(@visits.get(who) else 0)
  reply = run(
    edit draft,
    @roster,
    who.person(),
    visit,
    command,
    @real_time,
  ) catch Rejection(reason) {
    return "ERR {reason.name}"
  }

  saved_state.run_rules(@state, draft, edit tx)
  expect tx.broken_rule is none
  @state = draft
  reply
}

fn Server.ask(self, who: Who, query: Query) -> Text {
  queries.run(@state, @roster, who.person(), query, @real_time)
}

// On the real clock, a second passes without any change to the state.
fn Server.tick(edit self) {
  if @state.clock_kind == :real {
    @real_time += 1
  } else {
    next = @state.floor.now + 1
    expect @send(:sam, :advance(1)) == "OK {next}"
  }
}

// Each second in the ledger, as an apprentice, a supervisor and the second.
fn Server.credited(self) -> List<(Who, Who, Int)> {
  var seconds = List<(Who, Who, Int)>()
  for who in Who.all {
    for entry in @state.ledger.entries_from(who.person().name, 0, 1_000) {
      supervisor = Who.from_name(entry.supervisor) else panic("an unknown supervisor")
      for second in entry.from..entry.until { seconds.push((who, supervisor, second)) }
    }
  }

  seconds
}

// ## Comparing them

fn take_step(edit server: Server, edit model: Model, step: Step) {
  match step {
    :start(who, names_sue) => {
      supervisor: Who = if who.role is :supervisor { who } else if names_sue { :sue } else { :sam }
      named: Name? = if who == supervisor { none } else { supervisor.person().name }
      expect server.send(who, :start(named)) == model.start(who, supervisor)
    }
    :beat(who) => expect server.send(who, :beat) == model.beat(who)
    :stop(who) => expect server.send(who, :stop) == model.stop(who)
    :reconnect(who) => {
      server.visits.increment(who)
      if model.find(who) is some(index) { model.sessions[index].has_dropped = true }
    }
    :restart(places) => {
      server.restart(places)
      model.restart(places)
    }
    :tick => {
      model.tick()
      server.tick()
    }
    :all_start(names_sue) => for who in Who.all {
      take_step(edit server, edit model, :start(who, names_sue))
    }
    :tick_and_beat(silent) => {
      take_step(edit server, edit model, :tick)
      for who in Who.all {
        if silent != who { take_step(edit server, edit model, :beat(who)) }
      }
    }
  }
}

fn check_steps(clock: ClockKind, steps: [Step]) {
  var server = Server(clock), model = Model {}
  for step in steps {
    take_step(edit server, edit model, step)
    for who in Who.all {
      expect server.ask(who, :status) == model.status(who)
      expect server.ask(who, :total(none)) == model.total(who)
    }
  }

  for who in Who.all {
    expect server.ask(who, :log(who.person().name, 0)) == model.log(who)
  }

  credited = server.credited()
  expect Set.of(credited) == Set.of(model.credited())

  // The harms, checked on the ledger alone.
  for (apprentice, supervisor, second) in credited {
    expect credited.count(each => each.0 == apprentice and each.2 == second) == 1
    expect credited.count(each => each.1 == supervisor and each.2 == second)
      <= model.past_places[second].of(supervisor)
  }
}

test "the commands agree with the model" (clock: ClockKind, steps: List<Step>) {
  check_steps(clock, steps)
}

test "the commands agree with the model in a busy workshop" (
  clock: ClockKind,
  names_sue: Bool,
  steps: List<Step>,
) {
  check_steps(clock, [Step.all_start(names_sue)] + steps)
}

test "the commands agree with the model when a busy workshop restarts" (
  clock: ClockKind,
  names_sue: Bool,
  before: List<Step>,
  places: Places,
  after: List<Step>,
) {
  work: List<Step> = [:all_start(names_sue), :tick_and_beat(none)]
  check_steps(clock, work + before + [Step.restart(places)] + work + after)
}

// Compares the commands and the queries with the model. They run in memory here, which is fast
// enough for long runs. main.tests compares the whole server with it.
import server/saved_state
import ./clock_start
import ./floor { Floor }
import ./model {
  Ago, DateChange, Excuse, Places, Step, Subject, Who, check_steps, first_places, some_work,
  timeout,
}
import ./presence { Visit }
import ./reviews
import ./roster { RosterFile, Supervisor }
import ./timekeeper { ClockKind, Timekeeper }

type Server {
  state: State,
  roster: Roster,
  connected: Connected = Map(),
  visits_begun: Int = 0,
  clock: Timekeeper = :stopped,
  date: Moment = Moment.epoch(),
  steady: MonotonicTime = MonotonicTime.distant_past(),
}

fn roster_with(places: Places) -> Roster {
  Roster(RosterFile {
    heartbeat_timeout_seconds: timeout,
    supervisors: [Who.sam, :sue].map(who => Supervisor {
      name: who.person().name,
      places: places.of(who),
    }),
    apprentices: ["ann", "bob", "cat", "dan", "tim"],
  }) catch e {
    panic("{e}")
  }
}

fn Server.new(clock: ClockKind) -> Server {
  var server = Server { state: State { clock_kind: clock }, roster: roster_with(first_places) }
  server.restart(first_places)
  server
}

fn Server.time(edit self) -> Reading {
  @clock.read(@date, @steady) else panic("no run lasts until the year 9999")
}

// Checks a change as the store would.
fn Server.save(edit self, take draft: State) {
  var tx = saved_state.fake_tx("", Moment.epoch())
  saved_state.run_rules(@state, draft, edit tx)
  expect tx.broken_rule is none
  @state = draft
}

fn Server.change(edit self, who: Who, visit: VisitId, command: Command) -> Text {
  var draft = copy @state
  time = @time()
  outcome = run(edit draft, @roster, who.person(), visit, command, time)
  @save(draft)
  outcome.reply(who.person(), @connected)
}

fn Server.review(edit self, who: Who, review: protocol.Review) -> Text {
  var draft = copy @state
  read_at = @time()
  time = @state.floor.time_at(read_at)
  seconds = reviews.run(edit draft, @roster, @connected, who.person(), review, time)
  @save(draft)
  "OK {seconds}"
}

Server is Subject {
  fn ask(edit self, who: Who, request: Str) -> Text {
    visit = @connected.get(who.person().name)?.id else panic("{who} has no connection")
    {
      match protocol.parse(request, @roster.utc_offset) {
        :hello(_) => panic("nobody signs in here")
        :command(command) => @change(who, visit, command)
        :review(review) => @review(who, review)
        :query(query) => {
          time = @time()
          queries.run(@state, @roster, @connected, who.person(), query, time)
        }
      }
    } catch Rejection(reason) {
      "ERR {reason.name}"
    }
  }

  fn hang_up(edit self, who: Who) { @connected.swap_remove(who.person().name) }

  fn sign_in(edit self, who: Who) {
    @visits_begun += 1
    @connected[who.person().name] = Visit { id: VisitId(@visits_begun), connections: 1 }
  }

  fn hand_over(edit self, _who: Who) {}

  // Of the floor, only the time is saved. Visits are numbered afresh.
  fn restart(edit self, places: Places) {
    saved_time = @state.floor.now
    @state.floor = Floor.new()
    @state.floor.catch_up(Reading { since: 0, now: saved_time })
    if @state.clock_kind == :real {
      clock_start.rewind(edit @state)
      @clock = :running(max(@date, Moment.from_seconds(@state.floor.now)), @steady)
    }

    @roster = roster_with(places)
    @visits_begun = 0
    for who in Who.all { @sign_in(who) }
  }

  fn move_date(edit self, change: DateChange) { @date += Duration.from_seconds(change) }

  // On the real clock, a second passes without any change to the state.
  fn tick(edit self) {
    if @state.clock_kind == :real {
      @date += 1s
      @steady += 1s
    } else {
      next = @state.floor.now + 1
      expect @change(:sam, VisitId(0), :advance(1)) == "OK {next}"
    }
  }
}

fn check_in_memory(clock: ClockKind, steps: [Step]) {
  var server = Server(clock)
  check_steps(edit server, clock, steps)
}

test "the commands agree with the model" (clock: ClockKind, steps: List<Step>) {
  check_in_memory(clock, steps)
}

test "the commands agree with the model in a busy workshop" (
  clock: ClockKind,
  names_sue: Bool,
  steps: List<Step>,
) {
  check_in_memory(clock, [Step.all_start(names_sue)] + steps)
}

// Random steps seldom have the same few people drop and return, so this tries every short run.
test "the commands agree with the model whenever a pair hang up, return and send heartbeats" {
  set_time_limit(120s)
  choices = [Who.sam, :ann].flat_map(who => [Step.hang_up(who), :sign_in(who), :beat(who)])
  steps = List.filled_by(4, _ => each(choices)).flat_map(step => [Step.tick, step])
  check_in_memory(
    :real,
    [Step.start(:sam, false), :start(:ann, false), :start(:bob, false)] + steps,
  )
}

test "the commands agree with the model when a busy workshop restarts" (
  clock: ClockKind,
  names_sue: Bool,
  before: List<Step>,
  places: Places,
  after: List<Step>,
) {
  work = some_work(names_sue)
  check_in_memory(clock, work + before + [Step.restart(places)] + work + after)
}

// Random steps seldom put the date back before a restart, or forward during work.
data Upset { change: DateChange, restarts: Bool, step: Step }
type FewUpsets = List<Upset> where it.size <= 6

test "the commands agree with the model while the date is moved in a busy workshop" (
  clock: ClockKind,
  upsets: FewUpsets,
) {
  set_time_limit(120s)
  var steps = some_work(false)
  for upset in upsets {
    steps.extend([Step.tick, :beat(:ann), upset.step, :move_date(upset.change, :sam)])
    if upset.restarts { steps.push(:restart(first_places)) }
    steps.append(some_work(false))
  }

  check_in_memory(clock, steps)
}

// Random reviews are mostly refused for their names, so these are all a supervisor's, of Ann.
data Round { step: Step, by_sue: Bool, times: (Ago, Ago), verb: Verb }
type Verb = strike(Excuse) | restore | sign
type FewRounds = List<Round> where it.size <= 12

test "the commands agree with the model while supervisors strike, restore and sign" (
  clock: ClockKind,
  rounds: FewRounds,
) {
  set_time_limit(120s)
  var steps = some_work(true) + [Step.stop(:ann)] + some_work(false)
  for round in rounds {
    sender: Who = if round.by_sue { :sue } else { :sam }
    (one, other) = round.times
    review: Step = match round.verb {
      :strike(excuse) => :strike(sender, :ann, max(one, other), min(one, other), excuse)
      :restore => :restore(sender, :ann, max(one, other), min(one, other))
      :sign => :sign(sender, :ann, one)
    }

    steps.extend([Step.tick_and_beat(none), round.step, review])
  }

  check_in_memory(clock, steps)
}

// Random restores seldom meet a strike, so this tries every period on a sheet that has several.
test "the commands agree with the model wherever a restore meets strikes and a signature" {
  set_time_limit(120s)
  from: Ago = each(0..=6)
  until: Ago = each(-1..=5)
  if until >= from { return }

  work = some_work(true)
    + [Step.stop(:ann)]
    + some_work(false)
    + List.filled(4, Step.tick_and_beat(none))
  reviews: List<Step> = [
    :strike(:sue, :ann, 6, 5, :asleep),
    :strike(:sam, :ann, 5, 4, :lunch),
    :strike(:sam, :ann, 3, 0, :asleep),
    :sign(:sam, :ann, each(2, 4, 5)),
    :restore(each(:sam, :sue), :ann, from, until),
  ]
  check_in_memory(:test, work + reviews)
}

test "signed time stays as it is, whenever a pair hang up, stop and send heartbeats around it" {
  set_time_limit(120s)
  choices = [Who.sam, :ann].flat_map(who => [Step.hang_up(who), :stop(who), :beat(who)])
  steps = List
    .filled_by(3, _ => each(choices))
    .flat_map(step => [Step.tick, step, :sign(:sam, :ann, 1), :sign(:sam, :ann, 0)])
  check_in_memory(:real, [Step.start(:sam, false), :start(:ann, false)] + steps)
}

// ## Privacy

table Line    | text: Str {
  start       | "START"
  start_sam   | "START sam"
  start_sue   | "START sue"
  beat        | "BEAT"
  stop        | "STOP"
  strike_ann  | "STRIKE ann 0 1 asleep"
  strike_bob  | "STRIKE bob 0 1 private reasons"
  restore_ann | "RESTORE ann 0 1"
  restore_bob | "RESTORE bob 0 1"
  sign_bob    | "SIGN bob 1"
}

type Event = send(Who, Line) | tick | tick_and_beat

// Everything that Ann is told, about herself or when she asks about others.
fn heard_by_ann(people: [Who], events: [Event]) -> List<Text> {
  var server = Server(:test), heard = List<Text>()

  // She always has a place, since the line is meant to show who's ahead of her.
  server.restart(Places { sam: 3, sue: 3 })
  for event in events {
    if event is not :send(_, _) { server.tick() }
    lines: List<(Who, Line)> = match event {
      :send(who, line) => [(who, line)]
      :tick => []
      :tick_and_beat => Who.all.map(who => (who, Line.beat))
    }

    for (who, line) in lines {
      if not people.has(who) { continue }
      reply = server.ask(who, line.text)
      if who == :ann { heard.push(reply) }
    }

    heard.append(server.answers_for_ann())
  }

  // A supervisor can tell whether someone who has left the roster has hours, but she mustn't.
  server.restart(first_places)
  server.roster =
    Roster(RosterFile { heartbeat_timeout_seconds: timeout, supervisors: [], apprentices: ["ann"] })
  heard + server.answers_for_ann()
}

fn Server.answers_for_ann(edit self) -> List<Text> {
  var answers = ["STATUS", "TOTAL", "REPORT 0 2027-01-01"].map(request => @ask(:ann, request))
  for who in Who.all {
    for request in ["TOTAL", "LOG"] { answers.push(@ask(:ann, "{request} {who.name}")) }
    answers.push(@ask(:ann, "SHEET {who.name} 0 2027-01-01"))
  }

  answers
}

test "an apprentice's replies are the same whether or not others have credited or pending hours" (
  events: List<Event>,
) {
  set_time_limit(120s)
  work: List<Event> = [
    :send(:sam, :start),
    :send(:bob, :start_sam),
    :send(:ann, :start_sam),
    :tick_and_beat,
    :tick,
  ]

  alone = heard_by_ann([:sam, :sue, :ann], work + events)
  expect heard_by_ann([:sam, :sue, :ann, :bob, :cat], work + events) == alone
}

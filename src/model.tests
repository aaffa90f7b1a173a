// A model that's written from the spec, and goes one second at a time. It keeps the whole history,
// and works each reply out afresh. `check_steps` compares a server with it.
import ./roster { Person, Role }
import ./timekeeper { ClockKind }
import ./units { Name }

pub const timeout = 3

pub table Who | role: Role {
  sam         | :supervisor
  sue         | :supervisor
  ann         | :apprentice
  bob         | :apprentice
  cat         | :apprentice
  dan         | :apprentice
}

pub fn Who.person(self) -> Person { Person { name: Name(@name), role: @role } }

pub type Limit = Int where 0 <= it <= 3

// How many apprentices each supervisor may oversee.
pub data Places { sam: Limit, sue: Limit }

pub const first_places = Places { sam: 1, sue: 2 }

pub fn Places.of(self, supervisor: Who) -> Limit {
  if supervisor == :sam { @sam } else { @sue }
}

pub type Ago = Int where -1 <= it <= 6           // seconds before now
pub type DateChange = Int where -70 <= it <= 70  // seconds
pub type Excuse = asleep | lunch

pub type Step =
  | start(Who, names_sue: Bool)
  | beat(Who)
  | stop(Who)
  | hang_up(Who)     // Their only connection drops.
  | sign_in(Who)     // They open one if they have none, as they also do to send a command.
  | reconnect(Who)   // Their only connection drops, and they open another.
  | hand_over(Who)   // They open a second connection, and close the first.
  | restart(Places)  // The workshop may have changed its roster.
  | strike(sender: Who, apprentice: Who, from: Ago, until: Ago, excuse: Excuse)
  | restore(sender: Who, apprentice: Who, from: Ago, until: Ago)
  | sign(sender: Who, apprentice: Who, until: Ago)
  | move_date(DateChange, asker: Who)  // The machine's date is set, and someone then asks.
  | tick
  | all_start(names_sue: Bool)   // This fills the workshop, as after a restart.
  | tick_and_beat(silent: Who?)  // Those who are connected beat, so long runs are worth making.

// ## The model

data ModelSession { who: Who, supervisor: Who, last_beat: Int, is_interrupted: Bool = false }

type Model {
  clock: ClockKind,
  date: Int = 0,  // the machine's
  now: Int = 0,
  places: Places = first_places,
  past_places: List<Places> = [],      // for each second so far
  away: Set<Who> = Set(),              // those who have no connection
  sessions: List<ModelSession> = [],   // in arrival order
  placed: List<(Who, Who, Int)> = [],  // an apprentice, their supervisor, and a second
  vouched: Set<(Who, Int)> = Set(),    // a person, and a second between two of their heartbeats
  struck: Map<(Who, Who, Int), Excuse> = Map(),
  signed: Set<(Who, Who, Int)> = Set(),
  signatures: List<(Who, Who, Int)> = [],  // an apprentice, a supervisor, and a SIGN's time
}

fn Model.find(self, who: Who) -> Size? { @sessions.find_where(session => session.who == who) }

fn Model.connected(self) -> List<Who> { Who.all.filter(who => not @away.has(who)) }

fn Model.is_interrupted(self, who: Who) -> Bool {
  @sessions.any(session => session.who == who and session.is_interrupted)
}

fn Model.line_of(self, supervisor: Who) -> List<Who> {
  @sessions
    .filter(each => each.supervisor == supervisor and each.who != supervisor)
    .map(each => each.who)
}

// The apprentices who have a place with this supervisor.
fn Model.covered_by(self, supervisor: Who) -> List<Who> {
  if @find(supervisor) is none { return [] }
  copy @line_of(supervisor).first_items(@places.of(supervisor))
}

fn Model.paused_under(self, supervisor: Who) -> List<Who> {
  @covered_by(supervisor).filter(who => @is_interrupted(who) or @is_interrupted(supervisor))
}

fn Model.waiting_for(self, supervisor: Who) -> List<Who> {
  @line_of(supervisor).filter(who => not @covered_by(supervisor).has(who))
}

fn Model.tick(edit self) {
  now = @now
  @sessions.retain(session => now + 1 - session.last_beat <= timeout)
  for supervisor in [Who.sam, :sue] {
    for apprentice in @covered_by(supervisor) { @placed.push((apprentice, supervisor, now)) }
  }

  @past_places.push(@places)
  @now += 1
  @date += 1
}

// Every session ends, and the time goes on from `now`, which may be earlier or later.
fn Model.jump_to(edit self, now: Int) {
  @sessions.clear()
  @placed.retain(each => each.2 < now)
  @vouched.retain(each => each.1 < now)
  @past_places.truncate(now)
  @past_places.grow_to(now, @places)
  @now = now
}

fn Model.move_date(edit self, change: DateChange) {
  @date += change
  if @clock is :real and @date > @now + 60 { @jump_to(@date) }
}

fn Model.hang_up(edit self, who: Who) {
  @away.add(who)
  if @find(who) is some(index) { @sessions[index].is_interrupted = true }
}

// Everyone signs in again.
fn Model.restart(edit self, places: Places) {
  @away.clear()
  ends = @credited().map(each => each.2 + 1) + @signatures.map(each => each.2)
  @jump_to(if @clock is :real { max(@date, ends.max() else 0) } else { @now })
  @places = places
}

// What a heartbeat now would add to the end of its reply.
fn Model.gap(self, who: Who) -> Text {
  session = @sessions[@find(who) else return ""]
  seconds = @now - session.last_beat
  if session.is_interrupted and seconds > 0 { " gap={seconds}" } else { "" }
}

// These return the command's reply.
fn Model.beat(edit self, who: Who) -> Text {
  gap = @gap(who)
  edit session = @sessions[@find(who) else return "ERR no_session"]
  if not session.is_interrupted {
    for second in session.last_beat..@now { @vouched.add((who, second)) }
  }

  session.last_beat = @now
  session.is_interrupted = false
  @status(who) + gap
}

fn Model.start(edit self, who: Who, supervisor: Who) -> Text {
  if @find(who) is some(index) {
    return if @sessions[index].supervisor == supervisor { @beat(who) } else { "ERR stop_first" }
  }

  @sessions.push(ModelSession { who, supervisor, last_beat: @now })
  @status(who)
}

fn Model.stop(edit self, who: Who) -> Text {
  if @find(who) is none { return "ERR no_session" }
  gap = @gap(who)
  _ = @beat(who)
  @sessions.retain(session => session.who != who)
  "OK off{gap}"
}

fn Model.credited(self) -> List<(Who, Who, Int)> {
  @placed.filter(((apprentice, supervisor, second)) => {
    @vouched.has((apprentice, second)) and @vouched.has((supervisor, second))
  })
}

fn Model.counted(self) -> List<(Who, Who, Int)> {
  @credited().filter(each => not @struck.has(each))
}

// Time is pending if heartbeats from all who are connected would credit it.
fn Model.pending(self) -> List<(Who, Who, Int)> {
  var hopeful = copy self
  for who in @connected() { _ = hopeful.beat(who) }

  credited = Set.of(@credited())
  hopeful.credited().filter(each => not credited.has(each))
}

// What STATUS should say.
fn Model.status(self, who: Who) -> Text {
  supervisor = @sessions[@find(who) else return "OK off"].supervisor
  paused = @paused_under(supervisor)
  if who == supervisor {
    earning = @covered_by(who).filter(each => not paused.has(each))
    reply = "OK supervising earning={names(earning)} waiting={names(@waiting_for(who))}"
    return if paused.is_empty() { reply } else { "{reply} paused={names(paused)}" }
  }

  if @find(supervisor) is none { return "OK unsupervised {supervisor.name}" }
  if paused.has(who) { return "OK paused {supervisor.name}" }
  ahead = @waiting_for(supervisor).find(who) else return "OK earning {supervisor.name}"
  "OK waiting {supervisor.name} {ahead + 1}"
}

fn names(people: [Who]) -> Text { people.map(who => who.name).join(",") }

// What LOG should say. Each line is an unbroken run of seconds under one supervisor.
fn Model.log(self, who: Who) -> Text {
  if who.role is :supervisor { return "ERR not_an_apprentice" }
  own = @counted().filter(each => each.0 == who)
  var lines = List<Text>()
  for (_, supervisor, from) in own {
    if own.has((who, supervisor, from - 1)) { continue }
    var until = from
    while own.has((who, supervisor, until)) { until += 1 }
    lines.push("\n{from} {until} {supervisor.name}")
  }

  "OK {lines.size}{lines.join("")}"
}

// What TOTAL should say.
fn Model.total(self, who: Who) -> Text {
  own = @counted().filter(each => each.0 == who or each.1 == who)
  pending = @pending().count(each => each.0 == who or each.1 == who)
  var reply = "OK {own.size} {pending}"
  for other in Who.all.sorted_by(each => each.name) {
    seconds = own.count(each => each.0 == other or each.1 == other)
    if other != who and seconds > 0 { reply.add(" {other.name}={seconds}") }
  }

  reply
}

// ## Timesheets

fn Model.time_at(self, ago: Ago) -> Int { max(@now - ago, 0) }

fn refusal_of_names(sender: Who, apprentice: Who) -> Text? {
  if sender.role is :apprentice { return "ERR not_allowed" }
  if apprentice.role is :supervisor { "ERR not_an_apprentice" } else { none }
}

fn seconds_of(apprentice: Who, supervisor: Who, from: Int, until: Int) -> List<(Who, Who, Int)> {
  List.filled_by(until - from, i => (apprentice, supervisor, from + i))
}

fn Model.strike(
  edit self,
  sender: Who,
  apprentice: Who,
  from: Int,
  until: Int,
  excuse: Excuse,
) -> Text {
  if from > until { return "ERR bad_arguments" }
  if refusal_of_names(sender, apprentice) is some(refusal) { return refusal }
  if @signatures.any(each => each.0 == apprentice and each.1 == sender and from < each.2) {
    return "ERR signed"
  }

  covered = seconds_of(apprentice, sender, from, until)
  if until > @now or @pending().any(each => covered.has(each)) { return "ERR unsettled" }
  fresh = @counted().filter(each => covered.has(each))
  for each in fresh { @struck[each] = excuse }
  "OK {fresh.size}"
}

fn Model.restore(edit self, sender: Who, apprentice: Who, from: Int, until: Int) -> Text {
  if from > until { return "ERR bad_arguments" }
  if refusal_of_names(sender, apprentice) is some(refusal) { return refusal }

  fresh = seconds_of(apprentice, sender, from, until).filter(each => @struck.has(each))
  for (signed_for, signer, time) in @signatures {
    if signed_for == apprentice and signer == sender and fresh.any(each => each.2 < time) {
      return "ERR signed"
    }
  }

  for each in fresh { @struck.swap_remove(each) }
  "OK {fresh.size}"
}

fn Model.sign(edit self, sender: Who, apprentice: Who, until: Int) -> Text {
  if refusal_of_names(sender, apprentice) is some(refusal) { return refusal }
  covered = seconds_of(apprentice, sender, 0, until)
  if until > @now or @pending().any(each => covered.has(each)) { return "ERR unsettled" }
  fresh = @counted().filter(each => covered.has(each) and not @signed.has(each))
  @signed.extend(fresh)
  @signatures.push((apprentice, sender, until))
  "OK {fresh.size}"
}

// Each of an apprentice's credited seconds in a period, with its supervisor and its state.
fn Model.states(self, who: Who, from: Int, until: Int) -> List<(Int, Who, Text)> {
  @credited().filter(each => each.0 == who and from <= each.2 < until).map(each => {
    if @struck.get(each) is some(excuse) { return (each.2, each.1, "struck {excuse.name}") }
    state: Text = if @signed.has(each) { "signed" } else { "unsigned" }
    (each.2, each.1, state)
  })
}

// No run lasts a day.
fn local_form(second: Int) -> Text {
  (hour, minute) = (second / 3_600, second / 60 % 60)
  "1970-01-01T{hour.zero_pad(2)}:{minute.zero_pad(2)}:{(second % 60).zero_pad(2)}"
}

// What SHEET should say.
fn Model.sheet(self, who: Who, from: Int, until: Int) -> Text {
  if who.role is :supervisor { return "ERR not_an_apprentice" }
  states = @states(who, from, until)
  var lines = List<Text>()
  for (first, supervisor, state) in states {
    if states.has((first - 1, supervisor, state)) { continue }
    var end = first
    while states.has((end, supervisor, state)) { end += 1 }
    lines.push("\n{local_form(first)} {local_form(end)} {supervisor.name} {state}")
  }

  "OK {lines.size}{lines.join("")}"
}

// What REPORT should say.
fn Model.report(self, asker: Who, from: Int, until: Int) -> Text {
  shown =
    Who.all.filter(who => who.role is :apprentice and (asker.role is :supervisor or who == asker))
  var lines = shown.map(who => {
    states = @states(who, from, until)
    counts =
      ["signed", "unsigned", "struck"].map(word => states.count(each => each.2.starts_with(word)))
    "\n{who.name} {counts[0]} {counts[1]} {counts[2]}"
  })

  // Tim is on the roster only to move the clock.
  if asker.role is :supervisor { lines.push("\ntim 0 0 0") }
  "OK {lines.size}{lines.join("")}"
}

// ## Comparing a server with it

pub trait Subject {
  ask(edit self, who: Who, request: Str) -> Text
  hang_up(edit self, who: Who)
  sign_in(edit self, who: Who)
  hand_over(edit self, who: Who)
  restart(edit self, places: Places)
  move_date(edit self, change: DateChange)
  tick(edit self)
}

fn take_step<S: Subject>(edit server: S, edit model: Model, step: Step) {
  if step is :start(who, _)
      | :beat(who)
      | :stop(who)
      | :hand_over(who)
      | :strike(who, _, _, _, _)
      | :restore(who, _, _, _)
      | :sign(who, _, _)
      | :move_date(_, who) {
    take_step(edit server, edit model, :sign_in(who))
  }

  match step {
    :start(who, names_sue) => {
      supervisor: Who = if who.role is :supervisor { who } else if names_sue { :sue } else { :sam }
      named = if who == supervisor { "" } else { supervisor.name }
      expect server.ask(who, "START {named}") == model.start(who, supervisor)
    }
    :beat(who) => expect server.ask(who, "BEAT") == model.beat(who)
    :stop(who) => expect server.ask(who, "STOP") == model.stop(who)
    :hang_up(who) => if not model.away.has(who) {
      server.hang_up(who)
      model.hang_up(who)
    }
    :sign_in(who) => if model.away.has(who) {
      server.sign_in(who)
      model.away.swap_remove(who)
    }
    :reconnect(who) => for half in [Step.hang_up(who), :sign_in(who)] {
      take_step(edit server, edit model, half)
    }
    :hand_over(who) => server.hand_over(who)
    :restart(places) => {
      server.restart(places)
      model.restart(places)
    }
    :strike(sender, apprentice, from_ago, until_ago, excuse) => {
      (from, until) = (model.time_at(from_ago), model.time_at(until_ago))
      expect server.ask(sender, "STRIKE {apprentice.name} {from} {until} {excuse.name}")
        == model.strike(sender, apprentice, from, until, excuse)
    }
    :restore(sender, apprentice, from_ago, until_ago) => {
      (from, until) = (model.time_at(from_ago), model.time_at(until_ago))
      expect server.ask(sender, "RESTORE {apprentice.name} {from} {until}")
        == model.restore(sender, apprentice, from, until)
    }
    :sign(sender, apprentice, ago) => {
      until = model.time_at(ago)
      expect server.ask(sender, "SIGN {apprentice.name} {until}")
        == model.sign(sender, apprentice, until)
    }
    :move_date(change, asker) => {
      server.move_date(change)
      model.move_date(change)
      expect server.ask(asker, "STATUS") == model.status(asker)
    }
    :tick => {
      server.tick()
      model.tick()
    }
    :all_start(names_sue) => for who in Who.all {
      take_step(edit server, edit model, :start(who, names_sue))
    }
    :tick_and_beat(silent) => {
      take_step(edit server, edit model, :tick)
      for who in model.connected() {
        if silent != who { take_step(edit server, edit model, :beat(who)) }
      }
    }
  }
}

// Each second that LOG lists, as an apprentice, a supervisor and the second.
fn logged_seconds<S: Subject>(edit server: S) -> List<(Who, Who, Int)> {
  var seconds = List<(Who, Who, Int)>()
  for who in Who.all.filter(each => each.role is :apprentice) {
    log = server.ask(who, "LOG {who.name}")
    for line in log.lines()[1..] {
      [from, until, name] = line.words().list() else panic("{line} isn't an entry")
      supervisor = Who.from_name(name) else panic("an unknown supervisor")
      for second in number(from)..number(until) { seconds.push((who, supervisor, second)) }
    }
  }

  seconds
}

fn number(word: Str) -> Int { word.to_int() else panic("{word} isn't a number") }

// The credited and the pending seconds in someone's TOTAL.
fn hours_of<S: Subject>(edit server: S, who: Who) -> (Int, Int) {
  total = server.ask(who, "TOTAL")
  ["OK", credited, pending, ..] = total.words().list() else panic("{total} isn't a total")
  (number(credited), number(pending))
}

// The harm, checked on the replies alone: nobody is promised time that they then don't get.
fn check_promises_are_kept<S: Subject>(edit server: S, edit model: Model) {
  var promised = List<(Who, Int)>()
  for who in model.connected() {
    (credited, pending) = hours_of(edit server, who)
    promised.push((who, credited + pending))
  }

  for who in model.connected() { take_step(edit server, edit model, :beat(who)) }
  for (who, seconds) in promised { expect hours_of(edit server, who) == (seconds, 0) }

  // Whoever is now told that they're earning gains the next second.
  var earners = List<(Who, Int)>()
  for (who, seconds) in promised {
    if server.ask(who, "STATUS").starts_with("OK earning ") { earners.push((who, seconds)) }
  }

  take_step(edit server, edit model, :tick_and_beat(none))
  for (who, seconds) in earners { expect hours_of(edit server, who).0 == seconds + 1 }
}

// What a supervisor sees of their own part in an apprentice's sheet, up to a time.
fn sheet_under<S: Subject>(edit server: S, signature: (Who, Who, Int)) -> Text {
  (apprentice, supervisor, until) = signature
  sheet = server.ask(supervisor, "SHEET {apprentice.name} 0 {until}")
  sheet.lines().filter(line => line.contains(" {supervisor.name} ")).join("\n")
}

fn check_timesheets<S: Subject>(edit server: S, model: Model) {
  for (from, until) in [(0, model.now + 1), (model.now / 3, model.now * 2 / 3)] {
    for who in Who.all {
      expect server.ask(who, "SHEET {who.name} {from} {until}") == model.sheet(who, from, until)
      expect server.ask(who, "REPORT {from} {until}") == model.report(who, from, until)
    }
  }
}

// The server has to be new, with `first_places`, `timeout` and Tim in its roster.
pub fn check_steps<S: Subject>(edit server: S, clock: ClockKind, steps: [Step]) {
  var model = Model { clock }, sheets_when_signed = List<Text>()
  for step in steps {
    take_step(edit server, edit model, step)
    if model.signatures.get(sheets_when_signed.size) is some(signature) {
      sheets_when_signed.push(sheet_under(edit server, signature))
    }

    for who in model.connected() {
      expect server.ask(who, "STATUS") == model.status(who)
      expect server.ask(who, "TOTAL") == model.total(who)
    }

    // A supervisor can still ask about an apprentice who has no connection.
    reader = model.connected().filter(who => who.role is :supervisor).first() else continue
    for who in model.away {
      if who.role is :apprentice {
        expect server.ask(reader, "TOTAL {who.name}") == model.total(who)
      }
    }
  }

  check_promises_are_kept(edit server, edit model)
  for who in Who.all { take_step(edit server, edit model, :sign_in(who)) }
  for who in Who.all { expect server.ask(who, "LOG {who.name}") == model.log(who) }
  credited = logged_seconds(edit server)
  expect Set.of(credited) == Set.of(model.counted())
  check_timesheets(edit server, model)

  // The harm, checked on the replies alone: what was signed is as it was then.
  for index, signature in model.signatures {
    expect sheet_under(edit server, signature) == sheets_when_signed[index]
  }

  // The harms, checked on the log alone.
  for (apprentice, supervisor, second) in credited {
    expect credited.count(each => each.0 == apprentice and each.2 == second) == 1
    expect credited.count(each => each.1 == supervisor and each.2 == second)
      <= model.past_places[second].of(supervisor)
  }
}

// These make everyone work for a second, so that the steps after them meet a busy workshop.
pub fn some_work(names_sue: Bool) -> List<Step> { [:all_start(names_sue), :tick_and_beat(none)] }

// The workshop floor has every supervisor's bench, and keeps each apprentice to one of them.
import server/store
import ./bench { Bench, Member }
import ./credit { Credit, times_in }
import ./presence { Connected, VisitId }
import ./rejection { Rejection }
import ./roster { Person, Roster }
import ./timekeeper { Reading }
import ./units { Name, Second }

// Only the time is saved. A restart drops every connection, so it ends every session.
pub type Floor {
  pub readonly now: Second = 0,
  benches: store.Table<Name, Bench, store.Unsaved> = store.Table(),

  // The one bench at which each apprentice may have a session. An entry outlasts the session, so
  // `bench_of` always asks that bench.
  last_named: store.Table<Name, Name, store.Unsaved> = store.Table(),
}

pub Floor is store.Tables

pub fn Floor.new() -> Floor { Floor {} }

// ## Setting the time
// During a run only `catch_up` sets it, and never back. Only a start calls `rewind_to`.

// Requests may get here out of order, so a reading may be behind. If the clock has jumped since the
// floor last saw it, that's a timeout for every session.
pub fn Floor.catch_up(edit self, time: Reading) {
  claim @now == max(old @now, max(time.since, time.now))
  claim every supervisor: Name {
    if time.since > old @now {
      @stored_bench(supervisor) is none
    } else {
      identical(@stored_bench(supervisor), (old self).stored_bench(supervisor))
    }
  }

  if time.since > @now { @end_every_session() }
  @now = max(@now, max(time.since, time.now))
}

// A bench can't go back in time, so none is kept.
pub fn Floor.rewind_to(edit self, now: Second) {
  @end_every_session()
  @now = now
}

// Each ends at its last heartbeat. `last_named` can stay, since it doesn't say who has a session.
fn Floor.end_every_session(edit self) { @benches.clear() }

// ## Reading

// The server's time, as of this reading. The test clock always reads 0, and only the floor knows
// how far ADVANCE has moved it. So by the reading alone, all of its time would seem still to come.
pub fn Floor.time_at(self, reading: Reading) -> Reading {
  Reading { ..reading, now: max(reading.now, @now) }
}

pub fn member_for(person: Person) -> Member {
  match person.role {
    :supervisor => :supervisor
    :apprentice => :apprentice(person.name)
  }
}

// A stored bench is as its last command left it, so nothing has to run when a timeout does.
fn Floor.current_bench(self, supervisor: Name) -> Bench? {
  var bench = try @benches.get(supervisor)
  bench.advance(@now)
  bench
}

// The bench at which this person has a live session.
pub fn Floor.bench_of(self, person: Person) -> Bench? {
  supervisor = match person.role {
    :supervisor => person.name
    :apprentice => try @last_named.get(person.name)
  }

  bench = try @current_bench(supervisor)
  if bench.session_of(member_for(person)) is none { none } else { bench }
}

// A person's time that can still be credited. Some may be at benches that an apprentice has left.
pub fn Floor.pending_for(self, person: Person, connected: Connected) -> List<Credit> {
  match person.role {
    :supervisor => @current_bench(person.name)?.pending(connected) else []
    :apprentice => @benches.all()
      .keys()
      .filter_map(supervisor => @current_bench(supervisor))
      .flat_map(
        bench => bench.pending(connected).filter(credit => credit.apprentice == person.name)
      )
  }
}

// ## What the claims' terms mean

// A supervisor's bench as its last command left it, if there's been one since the server started.
pub spec fn Floor.stored_bench(self, supervisor: Name) -> Bench? { @benches.row(supervisor) }

// This run of the server credits nothing under this supervisor before this time.
pub spec fn Floor.opened(self, supervisor: Name) -> Int {
  if @stored_bench(supervisor) is some(bench) { bench.opened } else { @now }
}

// How many times this run has credited a second under this supervisor, to one apprentice or to any.
pub spec fn Floor.times_credited(self, supervisor: Name, second: Int, to: Name?) -> Int {
  claim result >= 0
  claim if second < @opened(supervisor) { result == 0 }

  if @stored_bench(supervisor) is some(bench) { bench.times_credited(second, to) } else { 0 }
}

pub spec fn Floor.is_valid(self) -> Bool {
  every supervisor: Name {
    if @stored_bench(supervisor) is some(bench) {
      bench.supervisor == supervisor and bench.now <= @now and bench.is_fair()
    }
  }
}

// Each bench has the places and the timeout that the workshop asked for.
pub spec fn Floor.follows(self, roster: Roster) -> Bool {
  every supervisor: Name {
    if @stored_bench(supervisor) is some(bench) {
      roster.places_of(supervisor) == bench.places and roster.timeout == bench.timeout
    }
  }
}

// It has the same benches as `was`, with the same places and timeouts.
pub spec fn Floor.keeps_settings(self, was: Floor) -> Bool {
  every supervisor: Name {
    @stored_bench(supervisor)?.places == was.stored_bench(supervisor)?.places
      and @stored_bench(supervisor)?.timeout == was.stored_bench(supervisor)?.timeout
  }
}

// Whether this is the floor `was`, after a command that credited just these.
pub spec fn Floor.has_credited(self, was: Floor, credits: [Credit]) -> Bool {
  @now == was.now and every supervisor: Name {
    @opened(supervisor) == was.opened(supervisor) and every second: Int {
      every to: Name? {
        @times_credited(supervisor, second, to)
          == was.times_credited(supervisor, second, to) + times_in(credits, supervisor, second, to)
      }
    }
  }
}

// Whether this member of the bench is that person.
spec fn is_person(bench: Bench, member: Member, person: Person) -> Bool {
  match member {
    :supervisor => person.role is :supervisor and person.name == bench.supervisor
    :apprentice(name) => person.role is :apprentice and person.name == name
  }
}

// ## Commands
// Each counts as a heartbeat. It's only ever the person's own heartbeat, in the visit that it was
// sent in, so nobody can countersign for someone else.

// The time that a heartbeat credits, and the seconds that it can't vouch for after an interruption.
pub data Heartbeat { credits: List<Credit>, gap: Int }

// An apprentice names a supervisor, and a supervisor names nobody.
pub fn Floor.start(
  edit self,
  roster: Roster,
  person: Person,
  visit: VisitId,
  named: Name?,
) -> Heartbeat {
  claim if succeeds and (old self).is_valid() {
    @is_valid() and @has_credited(old self, result.credits)
  }

  claim if succeeds and (old self).is_valid() and (old self).follows(roster) { @follows(roster) }
  claim before Bench.beat(bench, member, sent_in) {
    sent_in == visit and if (old self).is_valid() { is_person(bench, member, person) }
  }

  supervisor = match (person.role, named) {
    (:supervisor, none) => person.name
    (:apprentice, some(name)) => name
    else => fail Rejection.bad_arguments
  }

  places = roster.places_of(supervisor) else fail Rejection.no_such_supervisor
  if @bench_of(person) is some(current) and current.supervisor != supervisor {
    fail Rejection.stop_first
  }

  var bench = @benches.get(supervisor) else Bench(supervisor, places, roster.timeout, @now)
  bench.advance(@now)
  bench.start(member_for(person), visit)
  @benches.put(supervisor, bench)
  if person.role is :apprentice { @last_named.put(person.name, supervisor) }
  @beat(person, visit)
}

// STOP is a last heartbeat, which ends the session.
pub fn Floor.beat(edit self, person: Person, visit: VisitId, is_last: Bool = false) -> Heartbeat {
  claim if succeeds and (old self).is_valid() {
    @is_valid() and @has_credited(old self, result.credits)
  }

  claim if succeeds and (old self).is_valid() { @keeps_settings(old self) }
  claim before Bench.beat(bench, member, sent_in) {
    sent_in == visit and if (old self).is_valid() { is_person(bench, member, person) }
  }

  var bench = @bench_of(person) else fail Rejection.no_session
  gap = bench.gap_of(member_for(person), visit)
  credits = bench.beat(member_for(person), visit)
  if is_last { bench.end(member_for(person)) }
  @benches.put(bench.supervisor, bench)
  Heartbeat { credits, gap }
}

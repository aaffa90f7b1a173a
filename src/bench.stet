// A bench is one supervisor and the line of apprentices who have named them. This module decides
// whose session is live, who has a place, and what time is credited. It reads no clock, so call
// `advance` with the time before anything else.
//
// A heartbeat vouches for the time since its sender's previous one, and covered time is credited
// once both people have vouched for it. Until then it's pending, and stays here. So to cut a
// session back is just to drop pending time, and a credit is never taken back.
import ./credit { Credit }
import ./presence { VisitId }
import ./rejection { Rejection }
import ./units { Name, Second, Timeout }

pub type Member = supervisor | apprentice(Name)

fn Member.is_apprentice(self, name: Name) -> Bool { self is :apprentice(own) and own == name }

pub data Session { last_beat: Second, visit: VisitId }

// `covered_from` is where the apprentice's pending time begins. It's none unless they have a place
// and the supervisor is on duty.
pub data Apprentice { name: Name, session: Session, covered_from: Second? }

pub fn Apprentice.is_covered(self) -> Bool { @covered_from is not none }

// Time that one person vouched for before their session ended, and that the other has yet to.
data HalfSigned { credit: Credit, awaits: Member }

pub type Bench {
  pub readonly supervisor: Name,
  pub readonly places: Size,
  timeout: Timeout,
  now: Second = 0,
  pub readonly duty: Session? = none,        // the supervisor's session
  pub readonly line: List<Apprentice> = [],  // the apprentices' sessions, in arrival order
  half_signed: List<HalfSigned> = [],
  credited: ProofOnly<List<Credit>> = proof_only([]),  // all that `beat` has ever returned
}
  // While the supervisor is on duty, the first in line are covered, one for each place. Nobody else
  // ever is.
  claim every index, apprentice in @line {
    apprentice.is_covered() == (@duty is not none and index < @places)
  }

  // Nobody is in line twice.
  claim every i, first in @line {
    every j, second in @line { i == j or first.name != second.name }
  }

  // No second is ever given to more apprentices than there are places, or twice to one of them.
  claim every second: Int { @times_given(second, none) <= @places }
  claim every second: Int {
    every name: Name { @times_given(second, name) <= 1 }
  }

  // Nothing is dated in the future.
  claim every credit in @credited { credit.until <= @now }
  claim every each in @half_signed { each.credit.until <= @now }
  claim every each in @line {
    each.session.last_beat <= @now and (each.covered_from else 0) <= @now
  }
  claim if @duty is some(duty) { duty.last_beat <= @now }

// How many times a second has been credited or may still be, to one apprentice or to any.
spec fn Bench.times_given(self, second: Int, to: Name?) -> Int {
  @credited.count(credit => gives(credit, second, to))
    + @half_signed.count(each => gives(each.credit, second, to))
    + @line.count(apprentice => holds(apprentice, second, to))
}

spec fn gives(credit: Credit, second: Int, to: Name?) -> Bool {
  credit.includes(second) and (to is none or to == credit.apprentice)
}

spec fn holds(apprentice: Apprentice, second: Int, to: Name?) -> Bool {
  apprentice.covered_from is some(from) and from <= second and (to is none or to == apprentice.name)
}

spec fn Bench.names(self) -> [Name] { @line.map(apprentice => apprentice.name) }

spec fn Bench.last_beats(self) -> [(Name, Second)] {
  @line.map(apprentice => (apprentice.name, apprentice.session.last_beat))
}

pub fn Bench.new(supervisor: Name, places: Size, timeout: Timeout) -> Bench {
  Bench { supervisor, places, timeout }
}

pub fn Bench.position_of(self, name: Name) -> Size? {
  @line.find_where(apprentice => apprentice.name == name)
}

pub fn Bench.session_of(self, member: Member) -> Session? {
  match member {
    :supervisor => @duty
    :apprentice(name) => @line[try @position_of(name)].session
  }
}

// The time that will be credited if every live session sends another heartbeat.
pub fn Bench.pending(self) -> List<Credit> {
  @half_signed.map(each => each.credit)
    + @line.filter_map(each => each.covered_until(@supervisor, @now))
}

// The part of the apprentice's pending time that comes before `until`.
fn Apprentice.covered_until(self, supervisor: Name, until: Second) -> Credit? {
  from = try @covered_from
  if from < until { Credit { apprentice: @name, supervisor, from, until } } else { none }
}

// ## Time

// Moves the time on, and ends each session whose timeout runs out on the way. Its place opens at
// that moment, so the outcome doesn't depend on how often this is called.
pub fn Bench.advance(edit self, now: Second) {
  require now >= @now

  // Exactly those sessions end that have been silent for longer than the timeout, and the rest keep
  // their order.
  spec cutoff = now - (old @timeout)
  claim @duty == if old @duty is some(duty) and duty.last_beat >= cutoff { duty } else { none }
  claim @last_beats() == (old self).last_beats().filter(each => each.1 >= cutoff)

  while @quietest() is some((member, last_beat)) and last_beat + @timeout < now {
    invariant @timeout == old @timeout and @now <= now
    invariant @duty == old @duty
      or (@duty is none and old @duty is some(duty) and duty.last_beat < cutoff)
    invariant @last_beats().filter(each => each.1 >= cutoff)
      == (old self).last_beats().filter(each => each.1 >= cutoff)

    @now = max(@now, last_beat + @timeout)
    @end(member)
  }

  @now = now
}

// The member who has gone longest without a heartbeat, and when that was.
fn Bench.quietest(self) -> (Member, Second)? {
  apprentice = @line.min_by(each => each.session.last_beat)
    else return @duty.map(duty => (Member.supervisor, duty.last_beat))
  if @duty is some(duty) and duty.last_beat <= apprentice.session.last_beat {
    return (:supervisor, duty.last_beat)
  }

  (:apprentice(apprentice.name), apprentice.session.last_beat)
}

// ## Sessions

// Starts a session, unless the member already has one.
pub fn Bench.start(edit self, member: Member, visit: VisitId) {
  // A newcomer joins the end of the line, and nobody else moves.
  claim @names()
    == if member is :apprentice(name) and not (old self).names().has(name) {
      (old self).names() + [name]
    } else {
      (old self).names()
    }

  if @session_of(member) is not none { return }
  session = Session { last_beat: @now, visit }
  match member {
    :supervisor => {
      @duty = session
      for index, edit apprentice in @line {
        if index < @places { apprentice.covered_from = @now }
      }
    }
    :apprentice(name) => {
      has_place = @duty is not none and @line.size < @places
      @line.push(Apprentice { name, session, covered_from: if has_place { @now } else { none } })
    }
  }
}

// Takes a heartbeat, and returns the time that's now credited.
pub fn Bench.beat(edit self, member: Member, visit: VisitId) -> List<Credit> {
  claim @names() == (old self).names()
  claim @credited == if succeeds { old @credited + result } else { old @credited }

  previous = @session_of(member) else fail Rejection.no_session

  // Someone who was disconnected keeps their place, but can't vouch for the gap.
  if visit != previous.visit { @cut_back(member) }

  var credits = @half_signed.filter(each => each.awaits == member).map(each => each.credit)
  @half_signed.retain(each => each.awaits != member)

  session = Session { last_beat: @now, visit }
  if member is :supervisor { @duty = session }
  for edit apprentice in @line {
    invariant every second: Int {
      @times_given(second, none) + credits.count(credit => gives(credit, second, none)) <= @places
    }

    invariant every second: Int {
      every name: Name {
        @times_given(second, name) + credits.count(credit => gives(credit, second, name)) <= 1
      }
    }

    if member.is_apprentice(apprentice.name) { apprentice.session = session }
    duty = @duty else continue
    vouched_until = min(apprentice.session.last_beat, duty.last_beat)
    if apprentice.covered_until(@supervisor, vouched_until) is some(credit) {
      credits.push(credit)
      apprentice.covered_from = vouched_until
    }
  }

  @credited = proof_only(@credited + credits)
  credits
}

// Gives up the pending time that the member hasn't vouched for. What they have vouched for can
// still be credited, by the other person's next heartbeat.
fn Bench.cut_back(edit self, member: Member) {
  claim @last_beats() == (old self).last_beats()

  session = @session_of(member) else return
  @half_signed.retain(each => each.awaits != member)
  for edit apprentice in @line {
    if not apprentice.is_covered() { continue }
    other: Member = match member {
      :supervisor => :apprentice(apprentice.name)
      :apprentice(name) if name == apprentice.name => :supervisor
      :apprentice(_) => continue
    }

    if apprentice.covered_until(@supervisor, session.last_beat) is some(credit) {
      @half_signed.push(HalfSigned { credit, awaits: other })
    }

    apprentice.covered_from = @now
  }
}

// Ends the member's session at its last heartbeat, if they have one. When a supervisor leaves, the
// line keeps its order.
pub fn Bench.end(edit self, member: Member) {
  // Everyone else keeps their order.
  spec before = (old self).last_beats()
  claim @last_beats()
    == if member is :apprentice(name) and (old self).position_of(name) is some(index) {
      before[..index] + before[index + 1..]
    } else {
      before
    }

  claim @duty == if member is :supervisor { none } else { old @duty }

  @cut_back(member)
  match member {
    :supervisor => {
      @duty = none
      for edit apprentice in @line { apprentice.covered_from = none }
    }
    :apprentice(name) => {
      leaver = @line.remove(@position_of(name) else return)
      if leaver.is_covered() and @line.size >= @places { @line[@places - 1].covered_from = @now }
    }
  }
}

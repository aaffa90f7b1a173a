// A bench is one supervisor and the line of apprentices who have named them. This module decides
// whose session is live, who has a place, and what time is credited. It reads no clock, so call
// `advance` with the time before anything else.
//
// A heartbeat vouches for the time since its sender's previous one, and covered time is credited
// once both people have vouched for it. Until then it's pending, and stays here. So to cut a
// session back is just to drop pending time, and a credit is never taken back.
//
// bench_terms.stet says what the terms in the claims mean.
part bench_terms

import ./credit { Credit }
import ./presence { Connected, VisitId }
import ./rejection { Rejection }
import ./units { Name, Second, Timeout }

pub type Member = supervisor | apprentice(Name)

pub data Session { last_beat: Second, visit: VisitId }

// Whether its owner's last connection has ended since their last heartbeat.
fn Session.is_interrupted(self, owner: Name, connected: Connected) -> Bool {
  connected.get(owner)?.id != @visit
}

// `covered_from` is where the apprentice's pending time begins. It's none unless they have a place
// and the supervisor is on duty.
pub data Apprentice { name: Name, session: Session, covered_from: Second? }

pub fn Apprentice.is_covered(self) -> Bool { @covered_from is not none }

// An apprentice who has a place is paused while their session or the supervisor's is interrupted.
pub type Standing = earning | paused | waiting | unsupervised

// Time that one person vouched for before being cut back, and that the other has yet to.
data HalfVouched { credit: Credit, awaits: Member }

// The time between two of a member's heartbeats, in one session and with no dropped connection.
data Vouch { member: Member, from: Second, until: Second }

// Time in which these apprentices were the first in line, one for each place, and the supervisor
// was on duty.
spec data Placement { from: Int, until: Int, placed: List<Name> }

pub type Bench {
  pub readonly supervisor: Name,
  pub readonly places: Size,
  pub readonly timeout: Timeout,
  pub readonly opened: ProofOnly<Second>,
  pub readonly now: Second,
  pub readonly duty: Session? = none,        // the supervisor's session
  pub readonly line: List<Apprentice> = [],  // the apprentices' sessions, in arrival order
  half_vouched: List<HalfVouched> = [],
  credited: ProofOnly<List<Credit>> = proof_only([]),       // all that `beat` has ever returned
  vouches: ProofOnly<List<Vouch>> = proof_only([]),         // all that `beat` has ever been told
  placements: ProofOnly<List<Placement>> = proof_only([]),  // all the time that has passed
}
  // While the supervisor is on duty, the first in line are covered, one for each place. Nobody else
  // ever is.
  claim every index, apprentice in @line {
    apprentice.is_covered() == (@duty is not none and index < @places)
  }

  // Nobody is in line twice.
  claim every i, first in @line {
    every j, second in @line { i == j or first.name != second.name }
  }

  // No second is ever given to more apprentices than there are places, or twice to one of them.
  claim every second: Int { @times_given(second, none) <= @places }
  claim every second: Int {
    every name: Name { @times_given(second, name) <= 1 }
  }

  // Both the apprentice and the supervisor have vouched for every second that's credited.
  claim every credit in @credited {
    credit.supervisor == @supervisor and @both_vouched(credit.apprentice, credit.from, credit.until)
  }

  // The apprentice had a place in every second that's credited or pending.
  claim every credit in @credited { @had_place(credit.apprentice, credit.from, credit.until) }
  claim every each in @half_vouched {
    @had_place(each.credit.apprentice, each.credit.from, each.credit.until)
  }
  claim every each in @line { @had_place(each.name, each.covered_from else @now, @now) }

  // All that's due is credited. See `credits_exactly_what_is_due`.
  claim every pub method {
    if (old self).is_fair() { @is_fair() }
  }

  // Nobody has vouched for any time after their last heartbeat.
  claim every vouch in @vouches { vouch.until <= @now }
  claim every vouch in @vouches {
    if @duty is some(duty) and vouch.member is :supervisor { vouch.until <= duty.last_beat }
  }
  claim every vouch in @vouches {
    every each in @line {
      if vouch.member == :apprentice(each.name) { vouch.until <= each.session.last_beat }
    }
  }

  // No heartbeat vouches for longer than the timeout, since no session has been silent for longer.
  claim every vouch in @vouches { vouch.until - vouch.from <= @timeout }
  claim every each in @line { @now - each.session.last_beat <= @timeout }
  claim if @duty is some(duty) { @now - duty.last_beat <= @timeout }

  // Only a heartbeat vouches or credits, only `advance` moves the time, and the settings never
  // change.
  claim every method except [beat, renew] { @vouches == old @vouches }
  claim every pub method except [beat] { @credited == old @credited }
  claim every method except [advance, pass_time] {
    @now == old @now and @placements == old @placements
  }
  claim every method {
    @supervisor == old @supervisor
      and @places == old @places
      and @timeout == old @timeout
      and @opened == old @opened
  }

  // Each has vouched for their pending time, up to their last heartbeat.
  claim every each in @line { @pending_is_vouched(each) }
  claim every each in @half_vouched { @half_is_vouched(each) }

  // Nothing is dated before the bench opened, or in the future.
  claim @opened <= @now
  claim every placement in @placements { @opened <= placement.from and placement.until <= @now }
  claim every credit in @credited { @opened <= credit.from and credit.until <= @now }
  claim every each in @half_vouched { each.credit.until <= @now }
  claim every each in @line {
    each.session.last_beat <= @now and (each.covered_from else 0) <= @now
  }
  claim if @duty is some(duty) { duty.last_beat <= @now }

// ## Making and reading a bench

pub fn Bench.new(supervisor: Name, places: Size, timeout: Timeout, now: Second) -> Bench {
  claim result.is_fair()

  Bench { supervisor, places, timeout, opened: proof_only(now), now }
}

pub fn Bench.position_of(self, name: Name) -> Size? {
  @line.find_where(apprentice => apprentice.name == name)
}

pub fn Bench.session_of(self, member: Member) -> Session? {
  match member {
    :supervisor => @duty
    :apprentice(name) => @line[try @position_of(name)].session
  }
}

pub fn Bench.standing_at(self, position: Size, connected: Connected) -> Standing {
  require position < @line.size
  spec name = @line[position].name

  // Someone is earning just when they have a place, and a heartbeat from each of the two would
  // vouch for all the time since their last.
  claim (result is :earning)
    == (@placed().has(name)
      and @is_unbroken(:apprentice(name), connected)
      and @is_unbroken(:supervisor, connected))
  claim (result is :earning | :paused) == @placed().has(name)
  claim (result is :unsupervised) == (@duty is none)

  apprentice = @line[position]
  duty = @duty else return :unsupervised
  if not apprentice.is_covered() { return :waiting }
  is_paused = duty.is_interrupted(@supervisor, connected)
    or apprentice.session.is_interrupted(apprentice.name, connected)
  if is_paused { :paused } else { :earning }
}

// The seconds since the member's last heartbeat that one in this visit wouldn't vouch for.
pub fn Bench.gap_of(self, member: Member, visit: VisitId) -> Int {
  claim if @session_of(member) is some(last) {
    result + @vouched_by_beat(member, visit).sum(vouch => vouch.until - vouch.from)
      == @now - last.last_beat
  } else {
    result == 0
  }

  if @session_of(member) is some(last) and last.visit != visit { @now - last.last_beat } else { 0 }
}

// Covered time that still needs a heartbeat from one or both people, and can still get it. An
// interrupted session will never vouch for the time after its last heartbeat. See
// `pending_is_exactly_what_would_be_credited`.
pub fn Bench.pending(self, connected: Connected) -> List<Credit> {
  @pending_half_vouched(connected) + @pending_covered(connected)
}

fn Bench.pending_half_vouched(self, connected: Connected) -> List<Credit> {
  claim every credit in result { @would_be_due(credit, connected) }
  claim every half in @half_vouched {
    if @is_unbroken(half.awaits, connected) { result.has(half.credit) }
  }

  claim every name: Name {
    every second: Int {
      result.count(credit => credit.gives(second, name))
        <= @half_vouched.count(each => each.credit.gives(second, name))
    }
  }

  if @half_vouched.is_empty() { return [] }
  interrupted = Set.of(
    @line.filter(each => each.session.is_interrupted(each.name, connected)).map(each => each.name)
  )

  @half_vouched
    .filter(each => match each.awaits {
      :supervisor => @duty is some(duty) and not duty.is_interrupted(@supervisor, connected)
      :apprentice(name) => not interrupted.has(name)
    })
    .map(each => each.credit)
}

fn Bench.pending_covered(self, connected: Connected) -> List<Credit> {
  claim @lists_pending_of(@line, result, connected)

  duty = @duty else return []
  supervised_until = @can_vouch_until(duty, @supervisor, connected)
  var credits = List<Credit>()
  for done, each in @line {
    invariant @lists_pending_of(@line[..done], credits, connected)

    if not each.is_covered() { continue }
    until = min(supervised_until, @can_vouch_until(each.session, each.name, connected))
    credits.push(each.covered_until(@supervisor, until) else continue)
  }

  credits
}

fn Bench.can_vouch_until(self, session: Session, owner: Name, connected: Connected) -> Second {
  if session.is_interrupted(owner, connected) { session.last_beat } else { @now }
}

// The part of the apprentice's pending time that comes before `until`.
fn Apprentice.covered_until(self, supervisor: Name, until: Second) -> Credit? {
  from = try @covered_from
  if from < until { Credit { apprentice: @name, supervisor, from, until } } else { none }
}

// ## Time

// Moves the time on, and ends each session whose timeout runs out on the way. Its place opens at
// that moment, so the outcome doesn't depend on how often this is called.
pub fn Bench.advance(edit self, now: Second) {
  require now >= @now
  claim @now == now

  // Exactly those sessions end that have been silent for longer than the timeout, and the rest keep
  // their order.
  spec cutoff = now - (old @timeout)
  claim @duty == if old @duty is some(duty) and duty.last_beat >= cutoff { duty } else { none }
  claim @last_beats() == (old self).last_beats().filter(each => each.1 >= cutoff)

  while @quietest() is some((member, last_beat)) and last_beat + @timeout < now {
    invariant @timeout == old @timeout and @now <= now
    invariant if (old self).is_fair() { @is_fair() }
    invariant @duty == old @duty
      or (@duty is none and old @duty is some(duty) and duty.last_beat < cutoff)
    invariant @last_beats().filter(each => each.1 >= cutoff)
      == (old self).last_beats().filter(each => each.1 >= cutoff)

    @pass_time(last_beat + @timeout)
    @end(member)
  }

  @pass_time(now)
}

// Moves the time on, as long as no session runs out on the way.
fn Bench.pass_time(edit self, until: Second) {
  proved require until >= @now
  proved require every each in @line { until - each.session.last_beat <= @timeout }
  proved require if @duty is some(duty) { until - duty.last_beat <= @timeout }
  claim @now == until
  claim if (old self).is_fair() { @is_fair() }
  claim @placements == old @placements + [Placement { from: old @now, until, placed: @placed() }]

  @placements = proof_only(@placements + [Placement { from: @now, until, placed: @placed() }])
  @now = until
}

// The member who has gone longest without a heartbeat, and when that was.
fn Bench.quietest(self) -> (Member, Second)? {
  apprentice = @line.min_by(each => each.session.last_beat)
    else return @duty.map(duty => (Member.supervisor, duty.last_beat))
  if @duty is some(duty) and duty.last_beat <= apprentice.session.last_beat {
    return (:supervisor, duty.last_beat)
  }

  (:apprentice(apprentice.name), apprentice.session.last_beat)
}

// ## Sessions

// Starts a session, unless the member already has one.
pub fn Bench.start(edit self, member: Member, visit: VisitId) {
  // A newcomer joins the end of the line, and nobody else moves.
  claim @names()
    == if member is :apprentice(name) and not (old self).names().has(name) {
      (old self).names() + [name]
    } else {
      (old self).names()
    }

  claim @session_of(member)
    == ((old self).session_of(member) else Session { last_beat: @now, visit })
  claim every other: Member {
    other == member or @session_of(other) == (old self).session_of(other)
  }

  if @session_of(member) is not none { return }
  session = Session { last_beat: @now, visit }
  match member {
    :supervisor => {
      @duty = session
      for index, edit apprentice in @line {
        if index < @places { apprentice.covered_from = @now }
      }
    }
    :apprentice(name) => {
      has_place = @duty is not none and @line.size < @places
      @line.push(Apprentice { name, session, covered_from: if has_place { @now } else { none } })
    }
  }
}

// Takes a heartbeat, and returns the time that's now credited.
pub fn Bench.beat(edit self, member: Member, visit: VisitId) -> List<Credit> {
  claim @names() == (old self).names()
  claim @credited == if succeeds { old @credited + result } else { old @credited }
  claim fails == ((old self).session_of(member) is none)
  claim @vouches == old @vouches + (old self).vouched_by_beat(member, visit)

  // It keeps its sender's session alive, and nobody else's.
  claim if succeeds { @session_of(member) == Session { last_beat: @now, visit } }
  claim every other: Member {
    other == member or @session_of(other) == (old self).session_of(other)
  }

  previous = @session_of(member) else fail Rejection.no_session

  // Someone who was disconnected keeps their place, but loses the gap.
  if visit != previous.visit { @cut_back(member) }
  @renew(member, visit)
  var credits = @credit_half_vouched(member)
  credits.append(@credit_covered())
  credits
}

// Notes a heartbeat in the member's session.
fn Bench.renew(edit self, member: Member, visit: VisitId) {
  spec is_unbroken = (old self).session_of(member)?.visit == visit
  spec new_vouches = (old self).vouched_by_beat(member, visit)
  proved require @session_of(member) is some(last) and (last.visit == visit or @is_cut_back(member))
  claim @names() == (old self).names()
  claim @vouches == old @vouches + new_vouches
  claim @session_of(member) == Session { last_beat: @now, visit }
  claim every other: Member {
    other == member or @session_of(other) == (old self).session_of(other)
  }

  claim if is_unbroken and (old self).drops_nothing() { @drops_nothing() }
  claim if not is_unbroken and (old self).drops_only_unvouched(member) { @drops_nothing() }
  claim if (old self).delays_no_half_vouched() {
    every half in @half_vouched {
      half.awaits == member or @beat_last_by(half.awaits, half.credit.from)
    }
  }

  session = Session { last_beat: @now, visit }
  match member {
    :supervisor => @duty = session
    :apprentice(name) =>
      @line[@position_of(name) else panic("they have a session")].session = session
  }

  @vouches = proof_only(@vouches + new_vouches)
  prove every vouch in new_vouches { @has_vouched(member, vouch.from, @now) }
  prove @names() == (old self).names()
  prove every each in @line { @pending_is_vouched(each) }
  prove every each in @half_vouched { @half_is_vouched(each) }
}

// Credits the time that was only waiting for this member's heartbeat.
fn Bench.credit_half_vouched(edit self, member: Member) -> List<Credit> {
  proved require @session_of(member)?.last_beat == @now
  claim @credited == old @credited + result
  claim if (old self).drops_nothing() { @drops_nothing() }
  claim @half_vouched == (old @half_vouched).filter(each => each.awaits != member)

  credits = @half_vouched.filter(each => each.awaits == member).map(each => each.credit)
  @half_vouched.retain(each => each.awaits != member)
  @credited = proof_only(@credited + credits)
  credits
}

// Credits each covered apprentice up to their last heartbeat or the supervisor's, if that's
// earlier.
fn Bench.credit_covered(edit self) -> List<Credit> {
  claim @names() == (old self).names()
  claim @credited == old @credited + result
  claim if (old self).drops_nothing() { @drops_nothing() }
  claim if (old self).delays_no_half_vouched() { @delays_no_half_vouched() }
  claim @delays_no_covered()

  duty = @duty else return []
  var credits = List<Credit>()
  for edit apprentice in @line {
    invariant @credited == old @credited + credits

    vouched_until = min(apprentice.session.last_beat, duty.last_beat)
    credit = apprentice.covered_until(@supervisor, vouched_until) else continue
    apprentice.covered_from = vouched_until
    @credited = proof_only(@credited + [credit])
    credits.push(credit)
  }

  credits
}

// Gives up the pending time that the member hasn't vouched for. What they have vouched for can
// still be credited, by the other person's next heartbeat.
fn Bench.cut_back(edit self, member: Member) {
  claim @last_beats() == (old self).last_beats()
  claim if (old self).session_of(member) is not none { @is_cut_back(member) }

  // It drops only time that this member would have had to vouch for.
  claim if (old self).is_fair() { @drops_only_unvouched(member) and @delays_nothing() }

  session = @session_of(member) else return
  @half_vouched.retain(each => each.awaits != member)
  for edit apprentice in @line {
    if not apprentice.is_covered() { continue }
    other: Member = match member {
      :supervisor => :apprentice(apprentice.name)
      :apprentice(name) if name == apprentice.name => :supervisor
      :apprentice(_) => continue
    }

    if apprentice.covered_until(@supervisor, session.last_beat) is some(credit) {
      @half_vouched.push(HalfVouched { credit, awaits: other })
    }

    apprentice.covered_from = @now
  }
}

// Ends the member's session at its last heartbeat, if they have one. When a supervisor leaves, the
// line keeps its order.
pub fn Bench.end(edit self, member: Member) {
  // Everyone else keeps their order.
  spec before = (old self).last_beats()
  claim @last_beats()
    == if member is :apprentice(name) and (old self).position_of(name) is some(index) {
      before[..index] + before[index + 1..]
    } else {
      before
    }

  claim @duty == if member is :supervisor { none } else { old @duty }

  @cut_back(member)
  match member {
    :supervisor => {
      @duty = none
      for edit apprentice in @line { apprentice.covered_from = none }
    }
    :apprentice(name) => {
      index = @position_of(name) else return
      spec names = @names()
      prove names[index] == name
      prove @half_vouched.all(each => each.awaits != member)
      leaver = @line.remove(index)
      if leaver.is_covered() and @line.size >= @places { @line[@places - 1].covered_from = @now }
      prove @names() == names[..index] + names[index + 1..]
      prove every other in names { other == name or @names().has(other) }
    }
  }
}

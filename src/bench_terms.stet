// What the terms in the bench's claims mean. None of this runs.
part of bench

spec fn Bench.has_vouched(self, member: Member, from: Int, until: Int) -> Bool {
  every second in from..until {
    any vouch in @vouches {
      vouch.member == member and vouch.from <= second < vouch.until
    }
  }
}

// A heartbeat vouches for its sender's time since their last one, unless they've been disconnected
// since.
spec fn Bench.vouched_by_beat(self, member: Member, visit: VisitId) -> [Vouch] {
  last = @session_of(member) else return []
  if last.visit == visit { [Vouch { member, from: last.last_beat, until: @now }] } else { [] }
}

// What the member would vouch for with a heartbeat now, which takes a connection.
spec fn Bench.next_vouches(self, member: Member, connected: Connected) -> [Vouch] {
  name = if member is :apprentice(apprentice) { apprentice } else { @supervisor }
  if connected.get(name) is some(visit) { @vouched_by_beat(member, visit.id) } else { [] }
}

// The member has a session, and has been connected ever since its last heartbeat.
spec fn Bench.is_unbroken(self, member: Member, connected: Connected) -> Bool {
  @next_vouches(member, connected).size > 0
}

// The apprentice had a place for all of it, and both people have vouched for it or would now.
spec fn Bench.would_be_due(self, credit: Credit, connected: Connected) -> Bool {
  credit.supervisor == @supervisor
    and @had_place(credit.apprentice, credit.from, credit.until)
    and @would_vouch(:apprentice(credit.apprentice), credit.from, credit.until, connected)
    and @would_vouch(:supervisor, credit.from, credit.until, connected)
}

spec fn Bench.would_earn(self, name: Name, second: Int, connected: Connected) -> Bool {
  @had_place(name, second, second + 1)
    and @would_vouch(:apprentice(name), second, second + 1, connected)
    and @would_vouch(:supervisor, second, second + 1, connected)
}

spec fn Bench.would_vouch(
  self,
  member: Member,
  from: Int,
  until: Int,
  connected: Connected,
) -> Bool {
  every second in from..until {
    @has_vouched(member, second, second + 1)
      or any vouch in @next_vouches(member, connected) { vouch.from <= second < vouch.until }
  }
}

spec fn Bench.both_vouched(self, name: Name, from: Int, until: Int) -> Bool {
  @has_vouched(:apprentice(name), from, until) and @has_vouched(:supervisor, from, until)
}

spec fn Bench.had_place(self, name: Name, from: Int, until: Int) -> Bool {
  every second in from..until {
    any placement in @placements {
      placement.from <= second < placement.until and placement.placed.has(name)
    }
  }
}

// Who has a place now, going only by the order of the line.
spec fn Bench.placed(self) -> [Name] {
  if @duty is none { [] } else { @names()[..min(@places, @line.size)] }
}

spec fn Bench.pending_is_vouched(self, apprentice: Apprentice) -> Bool {
  if apprentice.covered_from is some(from) and @duty is some(duty) {
    @has_vouched(:apprentice(apprentice.name), from, apprentice.session.last_beat)
      and @has_vouched(:supervisor, from, duty.last_beat)
  } else {
    true
  }
}

// One person has vouched for all of it. The other still has a session, and has vouched for it up to
// their last heartbeat.
spec fn Bench.half_is_vouched(self, half: HalfVouched) -> Bool {
  credit = half.credit
  apprentice = Member.apprentice(credit.apprentice)
  credit.supervisor == @supervisor and match half.awaits {
    :supervisor => @has_vouched(apprentice, credit.from, credit.until)
      and @duty is some(duty)
      and @has_vouched(:supervisor, credit.from, duty.last_beat)
    :apprentice(name) => name == credit.apprentice
      and @has_vouched(:supervisor, credit.from, credit.until)
      and @names().has(name)
      and every each in @line {
        if each.name == name {
          @has_vouched(apprentice, credit.from, each.session.last_beat)
        }
      }
  }
}

// No time is dropped while it could still be credited, or left pending once both have vouched.
pub spec fn Bench.is_fair(self) -> Bool { @drops_nothing() and @delays_nothing() }

spec fn Bench.drops_nothing(self) -> Bool {
  every name: Name {
    every second: Int {
      if @may_earn(name, second) { @keeps(name, second) }
    }
  }
}

// The same, apart from time that's lost for want of this member's heartbeat.
spec fn Bench.drops_only_unvouched(self, member: Member) -> Bool {
  every name: Name {
    every second: Int {
      if @may_earn(name, second) and not @keeps(name, second) {
        (member is :supervisor or member == :apprentice(name))
          and not @has_vouched(member, second, second + 1)
      }
    }
  }
}

spec fn Bench.may_earn(self, name: Name, second: Int) -> Bool {
  @had_place(name, second, second + 1)
    and @may_vouch(:apprentice(name), second)
    and @may_vouch(:supervisor, second)
}

// The member has vouched for this second, or their next heartbeat would.
spec fn Bench.may_vouch(self, member: Member, second: Int) -> Bool {
  @has_vouched(member, second, second + 1) or match member {
    :supervisor => @duty is some(duty) and duty.last_beat <= second
    :apprentice(name) => any each in @line {
      each.name == name and each.session.last_beat <= second
    }
  }
}

// The second is credited or pending.
spec fn Bench.keeps(self, name: Name, second: Int) -> Bool {
  (any credit in @credited { credit.gives(second, name) })
    or (any each in @half_vouched { each.credit.gives(second, name) })
    or (any each in @line { holds(each, second, name) })
}

// All pending time comes after the last heartbeat of someone whom it's waiting for.
spec fn Bench.delays_nothing(self) -> Bool { @delays_no_covered() and @delays_no_half_vouched() }

spec fn Bench.delays_no_covered(self) -> Bool {
  every each in @line {
    if each.covered_from is some(from) and @duty is some(duty) {
      from >= min(each.session.last_beat, duty.last_beat)
    }
  }
}

spec fn Bench.delays_no_half_vouched(self) -> Bool {
  every half in @half_vouched { @beat_last_by(half.awaits, half.credit.from) }
}

spec fn Bench.beat_last_by(self, member: Member, time: Int) -> Bool {
  match member {
    :supervisor => if @duty is some(duty) { duty.last_beat <= time } else { true }
    :apprentice(name) => every each in @line {
      if each.name == name { each.session.last_beat <= time }
    }
  }
}

// No pending time is waiting for this member's heartbeat.
spec fn Bench.is_cut_back(self, member: Member) -> Bool {
  @half_vouched.all(each => each.awaits != member) and every each in @line {
    if member is :supervisor or member == :apprentice(each.name) {
      (each.covered_from else @now) == @now
    }
  }
}

// How many times a second has been credited or may still be, to one apprentice or to any.
spec fn Bench.times_given(self, second: Int, to: Name?) -> Int {
  @credited.count(credit => credit.gives(second, to))
    + @half_vouched.count(each => each.credit.gives(second, to))
    + @line.count(apprentice => holds(apprentice, second, to))
}

spec fn holds(apprentice: Apprentice, second: Int, to: Name?) -> Bool {
  apprentice.covered_from is some(from) and from <= second and (to is none or to == apprentice.name)
}

// The credits have each second that these apprentices hold and both people can vouch for, once.
spec fn Bench.lists_pending_of(
  self,
  apprentices: [Apprentice],
  credits: [Credit],
  connected: Connected,
) -> Bool {
  every name: Name {
    every second: Int {
      credits.count(credit => credit.gives(second, name))
        == @times_in_reach(apprentices, second, name, connected)
    }
  }
}

spec fn Bench.times_in_reach(
  self,
  apprentices: [Apprentice],
  second: Int,
  name: Name,
  connected: Connected,
) -> Int {
  apprentices.count(each => holds(each, second, name) and @is_in_reach(each, second, connected))
}

spec fn Bench.is_in_reach(self, apprentice: Apprentice, second: Int, connected: Connected) -> Bool {
  @duty is some(duty)
    and second < @can_vouch_until(duty, @supervisor, connected)
    and second < @can_vouch_until(apprentice.session, apprentice.name, connected)
}

spec fn Bench.names(self) -> [Name] { @line.map(apprentice => apprentice.name) }

spec fn Bench.last_beats(self) -> [(Name, Second)] {
  @line.map(apprentice => (apprentice.name, apprentice.session.last_beat))
}

// ## What follows from the claims

// How many times a second has been credited here, to one apprentice or to any.
pub spec fn Bench.times_credited(self, second: Int, to: Name?) -> Int {
  @credited.count(credit => credit.gives(second, to))
}

// The apprentice had a place in this second, and both people have vouched for it.
pub spec fn Bench.is_due(self, name: Name, second: Int) -> Bool {
  @had_place(name, second, second + 1) and @both_vouched(name, second, second + 1)
}

// A second is credited or pending, once, if it would be due after a heartbeat from everyone who's
// connected. Any other second is neither.
pub proof fn pending_is_exactly_what_would_be_credited(
  bench: Bench,
  connected: Connected,
  name: Name,
  second: Second,
) {
  require bench.is_fair()
  claim bench.times_credited(second, name)
      + bench.pending(connected).count(credit => credit.gives(second, name))
    == if bench.would_earn(name, second, connected) { 1 } else { 0 }

  prove bench.times_given(second, name) <= 1
  prove if bench.would_earn(name, second, connected) { bench.may_earn(name, second) }
  prove if bench.would_earn(name, second, connected) { bench.keeps(name, second) }
  prove if bench.credited.any(credit => credit.gives(second, name)) {
    bench.would_earn(name, second, connected)
  }

  half_vouched_time_is_pending(bench, connected, name, second)
  covered_time_is_pending(bench, connected, name, second)
  halves = bench.pending_half_vouched(connected)
  covered = bench.pending_covered(connected)
  prove bench.pending(connected) == halves + covered
  count_join(halves, covered, credit => credit.gives(second, name))
  prove halves.count(credit => credit.gives(second, name))
    <= bench.half_vouched.count(each => each.credit.gives(second, name))
  count_range(halves, credit => credit.gives(second, name))
  count_range(bench.credited, credit => credit.gives(second, name))
}

// Time that awaits an interrupted session comes after its last heartbeat, so it would never be due.
proof fn half_vouched_time_is_pending(
  bench: Bench,
  connected: Connected,
  name: Name,
  second: Second,
) {
  require bench.is_fair()
  claim bench.pending_half_vouched(connected).any(credit => credit.gives(second, name))
    == (bench.half_vouched.any(each => each.credit.gives(second, name))
      and bench.would_earn(name, second, connected))

  prove every half in bench.half_vouched {
    if half.credit.gives(second, name) and bench.would_earn(name, second, connected) {
      bench.is_unbroken(half.awaits, connected)
    }
  } by {
    prove if half.credit.gives(second, name) {
      not bench.has_vouched(half.awaits, second, second + 1)
    }
  }
}

proof fn covered_time_is_pending(bench: Bench, connected: Connected, name: Name, second: Second) {
  claim bench.pending_covered(connected).count(credit => credit.gives(second, name))
    == if bench.would_earn(name, second, connected) {
      bench.line.count(each => holds(each, second, name))
    } else {
      0
    }

  prove every position, each in bench.line {
    if holds(each, second, name) {
      bench.is_in_reach(each, second, connected) == bench.would_earn(name, second, connected)
    }
  } by {
    reach_is_what_would_be_earned(bench, connected, position, second)
  }

  covered = bench.pending_covered(connected)
  prove covered.count(credit => credit.gives(second, name))
    == bench.times_in_reach(bench.line, second, name, connected)
}

// Both have vouched for covered time up to their last heartbeats, so it's due if the next ones
// count.
proof fn reach_is_what_would_be_earned(
  bench: Bench,
  connected: Connected,
  position: Size,
  second: Second,
) {
  require position < bench.line.size

  spec each = bench.line[position]
  claim if holds(each, second, each.name) {
    bench.is_in_reach(each, second, connected) == bench.would_earn(each.name, second, connected)
  }

  prove bench.session_of(:apprentice(each.name)) == each.session
  if not holds(each, second, each.name) { return }
  duty = bench.duty else return
  prove bench.had_place(each.name, second, second + 1) == (second < bench.now)
  prove bench.would_vouch(:supervisor, second, second + 1, connected)
    == (second < bench.can_vouch_until(duty, bench.supervisor, connected))
  prove bench.would_vouch(:apprentice(each.name), second, second + 1, connected)
    == (second < bench.can_vouch_until(each.session, each.name, connected))
}

// A second that's due has been credited once, and any other hasn't been.
pub proof fn credits_exactly_what_is_due(bench: Bench, name: Name, second: Second) {
  require bench.is_fair()
  claim bench.times_credited(second, name) == if bench.is_due(name, second) { 1 } else { 0 }

  prove bench.times_given(second, name) <= 1
  prove bench.times_credited(second, name) <= 1
  prove bench.credited.any(credit => credit.gives(second, name)) == bench.is_due(name, second)
}

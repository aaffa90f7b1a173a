// A bench is one supervisor and the line of apprentices who have named them. This module decides
// whose session is live and who has a place. It reads no clock, so call `advance` with the time
// before anything else.
import ./rejection { Rejection }
import ./units { Name, Second, Timeout }

pub type Member = supervisor | apprentice(Name)

pub data Session { last_beat: Second }

// `covered_from` is none unless the apprentice has a place and the supervisor is on duty.
pub data Apprentice { name: Name, session: Session, covered_from: Second? }

pub type Bench {
  pub readonly supervisor: Name,
  pub readonly places: Size,
  timeout: Timeout,
  now: Second = 0,
  pub readonly duty: Session? = none,        // the supervisor's session
  pub readonly line: List<Apprentice> = [],  // the apprentices' sessions, in arrival order
}
  // While the supervisor is on duty, the first in line are covered, one for each place. Nobody else
  // ever is.
  claim every index, apprentice in @line {
    (apprentice.covered_from is not none) == (@duty is not none and index < @places)
  }

pub fn Bench.new(supervisor: Name, places: Size, timeout: Timeout) -> Bench {
  Bench { supervisor, places, timeout }
}

pub fn Bench.position_of(self, name: Name) -> Size? {
  @line.find_where(apprentice => apprentice.name == name)
}

pub fn Bench.session_of(self, member: Member) -> Session? {
  match member {
    :supervisor => @duty
    :apprentice(name) => @line[try @position_of(name)].session
  }
}

// ## Time

// Moves the time on, and ends each session whose timeout runs out on the way. Its place opens at
// that moment, so the outcome doesn't depend on how often this is called.
pub fn Bench.advance(edit self, now: Second) {
  require now >= @now

  while @quietest() is some((member, last_beat)) and last_beat + @timeout < now {
    @now = max(@now, last_beat + @timeout)
    @end(member)
  }

  @now = now
}

// The member who has gone longest without a heartbeat, and when that was.
fn Bench.quietest(self) -> (Member, Second)? {
  apprentice = @line.min_by(each => each.session.last_beat)
    else return @duty.map(duty => (Member.supervisor, duty.last_beat))
  if @duty is some(duty) and duty.last_beat <= apprentice.session.last_beat {
    return (:supervisor, duty.last_beat)
  }

  (:apprentice(apprentice.name), apprentice.session.last_beat)
}

// ## Sessions

// Starts a session, unless the member already has one.
pub fn Bench.start(edit self, member: Member) {
  if @session_of(member) is not none { return }
  session = Session { last_beat: @now }
  match member {
    :supervisor => {
      @duty = session
      for index, edit apprentice in @line {
        if index < @places { apprentice.covered_from = @now }
      }
    }
    :apprentice(name) => {
      has_place = @duty is not none and @line.size < @places
      @line.push(Apprentice { name, session, covered_from: if has_place { @now } else { none } })
    }
  }
}

pub fn Bench.beat(edit self, member: Member) {
  session = Session { last_beat: @now }
  match member {
    :supervisor => {
      if @duty is none { fail Rejection.no_session }
      @duty = session
    }
    :apprentice(name) => {
      index = @position_of(name) else fail Rejection.no_session
      @line[index].session = session
    }
  }
}

// Ends the member's session, if they have one. When a supervisor leaves, the line keeps its order.
pub fn Bench.end(edit self, member: Member) {
  match member {
    :supervisor => {
      @duty = none
      for edit apprentice in @line { apprentice.covered_from = none }
    }
    :apprentice(name) => {
      leaver = @line.remove(@position_of(name) else return)
      if leaver.covered_from is not none and @line.size >= @places {
        @line[@places - 1].covered_from = @now
      }
    }
  }
}

// The requests by which a supervisor goes over the hours that they've vouched for. Each edits a
// draft of the State, as a command does, but touches no session.
import ./floor { Floor }
import ./presence { Connected }
import ./protocol { Review }
import ./queries
import ./rejection { Rejection }
import ./roster { Person, Roster }
import ./state { State }
import ./timekeeper { Reading }
import ./units { Name, Period, Second }

// Returns how many seconds are newly struck, restored or signed.
//
// `connected` has to be who was connected at `time`. Someone may have come back since, but they can
// only vouch for later time, so what was settled then is settled for good.
pub fn run(
  edit state: State,
  roster: Roster,
  connected: Connected,
  sender: Person,
  review: Review,
  time: Reading,
) -> Int {
  spec was = old state
  spec pair = (review.apprentice, sender.name)
  claim if succeeds and was.is_valid() { state.is_valid() and state.keeps_earlier_runs(was) }
  claim if was.floor.follows(roster) { state.floor.follows(roster) }

  // No second leaves the ledger or joins it.
  claim if succeeds and was.is_valid() { state.ledger.has_gained(was.ledger, []) }

  // Only a strike or a restore changes what counts: by the seconds that it reports, and of the
  // sender's own.
  claim if succeeds and was.is_valid() {
    match review.action {
      :strike(period, _) => state.ledger.counts_the_same_outside(was.ledger, pair, period)
        and state.ledger.total_of(pair) == was.ledger.total_of(pair) - result
      :restore(period) => state.ledger.counts_the_same_outside(was.ledger, pair, period)
        and state.ledger.total_of(pair) == was.ledger.total_of(pair) + result
      :sign(until) => state.ledger.counts_the_same(was.ledger)
        and state.ledger.signed_until(pair.0, pair.1)
          == max(was.ledger.signed_until(pair.0, pair.1), until)
    }
  }

  // The harm: a restore gives nobody a second that they weren't credited, gives none twice, and
  // takes none away.
  claim if succeeds and was.is_valid() and review.action is :restore(_) {
    state.ledger.only_gives_back(was.ledger)
  }

  // The harm: nobody's signed hours change.
  claim if succeeds and was.is_valid() { state.ledger.keeps_signed_hours(was.ledger) }

  // Only a supervisor reviews.
  claim if succeeds { sender.role is :supervisor }

  // A strike or a signature covers no pending time, and ends by the time that's saved with it. That
  // this time has really passed is only tested.
  claim if succeeds {
    match review.action {
      :strike(period, _) => is_settled(state.floor, connected, review.apprentice, sender, period)
      :restore(_) => true
      :sign(until) => is_settled(state.floor, connected, review.apprentice, sender, up_to(until))
    }
  }

  apprentice = review.apprentice
  if sender.role is :apprentice { fail Rejection.not_allowed }
  queries.check_may_read(state, roster, sender, apprentice)

  // This saves the time. A restart relies on that never being before a signature.
  state.floor.catch_up(time)

  match review.action {
    :strike(period, reason) => {
      // A strike is `signed` by its period alone, and that comes before `unsettled`.
      if period.from < state.ledger.signed_until(apprentice, sender.name) { fail Rejection.signed }
      check_settled(state.floor, connected, apprentice, sender, period, time.now)
      state.ledger.strike(apprentice, sender.name, period, reason)
    }

    // Struck time was settled when it was struck. A restore is `signed` only if a second that it
    // would give back is, so the ledger refuses that as it finds those seconds.
    :restore(period) => state.ledger.restore(apprentice, sender.name, period)
    :sign(until) => {
      check_settled(state.floor, connected, apprentice, sender, up_to(until), time.now)
      state.ledger.sign(apprentice, sender.name, until)
    }
  }
}

// The time that a signature covers.
fn up_to(until: Second) -> Period { Period { from: 0, until } }

// Refuses a period in which the supervisor may yet credit the apprentice.
fn check_settled(
  floor: Floor,
  connected: Connected,
  apprentice: Name,
  supervisor: Person,
  period: Period,
  now: Second,
) {
  if period.until > now { fail Rejection.unsettled }
  has_pending = floor.pending_for(supervisor, connected)
    .any(credit => credit.apprentice == apprentice and credit.within(period) is not none)
  if has_pending { fail Rejection.unsettled }
}

spec fn is_settled(
  floor: Floor,
  connected: Connected,
  apprentice: Name,
  supervisor: Person,
  period: Period,
) -> Bool {
  period.until <= floor.now and every credit in floor.pending_for(supervisor, connected) {
    every second in period.from..period.until { not credit.gives(second, apprentice) }
  }
}

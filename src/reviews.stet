// The requests by which a supervisor goes over the hours that they've vouched for. Each edits a
// draft of the State, as a command does, but touches no session.
import ./floor { Floor }
import ./presence { Connected }
import ./protocol { Review }
import ./queries
import ./rejection { Rejection }
import ./roster { Person, Roster }
import ./state { State }
import ./timekeeper { Reading }
import ./units { Name, Period, Second }

// Returns how many seconds are newly struck, restored or signed.
//
// `connected` has to be who was connected at `time`. Someone may have come back since, but they can
// only vouch for later time, so what was settled then is settled for good.
pub fn run(
  edit state: State,
  roster: Roster,
  connected: Connected,
  sender: Person,
  review: Review,
  time: Reading,
) -> Int {
  spec was = old state
  spec pair = (review.apprentice, sender.name)
  claim if succeeds and was.is_valid() { state.is_valid() and state.keeps_earlier_runs(was) }
  claim if was.floor.follows(roster) { state.floor.follows(roster) }

  // No second leaves the ledger or joins it.
  claim if succeeds and was.is_valid() { state.ledger.has_gained(was.ledger, []) }

  // Only a strike or a restore changes what counts: by the seconds that it reports, and of the
  // sender's own.
  claim if succeeds and was.is_valid() {
    match review.action {
      :strike(struck, _) => state.ledger.counts_the_same_outside(was.ledger, pair, struck)
        and state.ledger.total_of(pair) == was.ledger.total_of(pair) - result
      :restore(restored) => state.ledger.counts_the_same_outside(was.ledger, pair, restored)
        and state.ledger.total_of(pair) == was.ledger.total_of(pair) + result
      :sign(until) => state.ledger.counts_the_same_outside(was.ledger, pair, Period {
        from: 0,
        until: 0,
      })
        and state.ledger.signed_until(pair.0, pair.1)
          == max(was.ledger.signed_until(pair.0, pair.1), until)
    }
  }

  // The harm: a restore gives nobody a second that they weren't credited, gives none twice, and
  // takes none away.
  claim if succeeds and was.is_valid() and review.action is :restore(_) {
    state.ledger.only_gives_back(was.ledger)
  }

  // The harm: nobody's signed hours change.
  claim if succeeds and was.is_valid() { state.ledger.keeps_signed_hours(was.ledger) }

  // Only a supervisor reviews. They strike and sign only time that has passed and isn't pending.
  claim if succeeds { sender.role is :supervisor }
  claim if succeeds and review.action is not :restore(_) {
    review.period().until <= state.floor.now
  }

  claim if succeeds and review.action is not :restore(_) {
    every credit in state.floor.pending_for(sender, connected) {
      every second in review.period().from..review.period().until {
        not credit.gives(second, review.apprentice)
      }
    }
  }

  if sender.role is :apprentice { fail Rejection.not_allowed }
  queries.check_may_read(state, roster, sender, review.apprentice)

  if review.action is :strike(struck, _)
      and struck.from < state.ledger.signed_until(review.apprentice, sender.name) {
    fail Rejection.signed
  }

  // This saves the time. A restart relies on that never being before a signature.
  state.floor.catch_up(time)
  period = review.period()

  // A restore touches only struck time, which was settled when it was struck.
  if review.action is not :restore(_)
      and (period.until > time.now
        or has_pending(state.floor, connected, review.apprentice, sender, period)) {
    fail Rejection.unsettled
  }

  match review.action {
    :strike(_, reason) => state.ledger.strike(review.apprentice, sender.name, period, reason)
    :restore(_) => state.ledger.restore(review.apprentice, sender.name, period)
    :sign(until) => state.ledger.sign(review.apprentice, sender.name, until)
  }
}

fn has_pending(
  floor: Floor,
  connected: Connected,
  apprentice: Name,
  supervisor: Person,
  period: Period,
) -> Bool {
  floor.pending_for(supervisor, connected)
    .any(credit => credit.apprentice == apprentice and credit.within(period) is not none)
}

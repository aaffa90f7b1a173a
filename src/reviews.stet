// The requests by which a supervisor goes over the hours that they've vouched for. Each edits a
// draft of the State, as a command does, but touches no session.
import ./floor { Floor }
import ./presence { Connected }
import ./protocol { Review }
import ./queries
import ./rejection { Rejection }
import ./roster { Person, Roster }
import ./state { State }
import ./units { Name, Period, Second }

// Returns how many seconds are newly struck or signed.
//
// `connected` has to be who was connected at `now`. Someone may have come back since, but they can
// only vouch for later time, so what was settled then is settled for good.
pub fn run(
  edit state: State,
  roster: Roster,
  connected: Connected,
  sender: Person,
  review: Review,
  now: Second,
) -> Int {
  if sender.role is :apprentice { fail Rejection.not_allowed }
  queries.check_may_read(state, roster, sender, review.apprentice)

  if review.action is :strike(struck, _)
      and struck.from < state.ledger.signed_until(review.apprentice, sender.name) {
    fail Rejection.signed
  }

  // This saves the time, so that no restart can put the clock back into what has been reviewed.
  state.floor.advance(now)
  period = review.period()
  if period.until > now or has_pending(state.floor, connected, review.apprentice, sender, period) {
    fail Rejection.unsettled
  }

  match review.action {
    :strike(_, reason) => state.ledger.strike(review.apprentice, sender.name, period, reason)
    :sign(until) => state.ledger.sign(review.apprentice, sender.name, until)
  }
}

fn has_pending(
  floor: Floor,
  connected: Connected,
  apprentice: Name,
  supervisor: Person,
  period: Period,
) -> Bool {
  floor.pending_for(supervisor, connected)
    .any(credit => credit.apprentice == apprentice and credit.within(period) is not none)
}

// Where the server's time comes from.
import ./units { Second }

pub type ClockKind = real | test

// The real clock reads the date once, and then counts the time that passes. So if someone sets the
// machine's clock, no time is credited that didn't pass, and none is lost.
pub type Timekeeper = running(first_reading: Moment, started: MonotonicTime) | stopped

// `saved_time` is the latest time that the stored data has seen, which the clock can't go back
// past.
pub fn Timekeeper.new(kind: ClockKind, saved_time: Second) -> Timekeeper {
  match kind {
    :real => :running(max(Clock.now(), Moment.from_seconds(saved_time)), Clock.monotonic())
    :test => :stopped
  }
}

// A test clock stays at 0, which leaves the floor's time to ADVANCE.
pub fn Timekeeper.now(self) -> Second {
  match self {
    :running(first_reading, started) => {
      moment = first_reading + (Clock.monotonic() - started)
      Second.of(moment.seconds()) else panic("the clock is past the year 9999")
    }
    :stopped => 0
  }
}

// Where the server's time comes from.
import ./units { Second }

// How far the server's time may be from the machine's date before anything is done about it.
const max_drift = 60s

pub type ClockKind = real | test

// The real clock reads the date once, and then counts the time that passes. So if someone sets the
// machine's clock, no time is credited that didn't pass, and none is lost.
pub type Timekeeper = running(first_reading: Moment, started: MonotonicTime) | stopped

// The clock starts at the machine's date, or at `saved_time` if that's later.
pub fn Timekeeper.new(kind: ClockKind, saved_time: Second) -> Timekeeper {
  if kind is :test { return :stopped }

  (date, saved) = (Clock.now(), Moment.from_seconds(saved_time))
  if saved - date > max_drift {
    Log.line("warning: saved hours or signatures hold the clock at {saved}, but the date is {date}")
  }

  :running(max(date, saved), Clock.monotonic())
}

// A test clock stays at 0, which leaves the floor's time to ADVANCE.
pub fn Timekeeper.now(self) -> Second {
  match self {
    :running(first_reading, started) => {
      moment = first_reading + (Clock.monotonic() - started)
      Second.of(moment.seconds()) else panic("the clock is past the year 9999")
    }
    :stopped => 0
  }
}

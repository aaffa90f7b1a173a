// Keeps the server's time while it runs. clock_start.stet decides where that time starts.
import ./units { Second, last_second }

// How far the server's time may be from the machine's date before anything is done about it.
pub const max_drift = 60s

pub type ClockKind = real | test

// The real clock starts from a date, and then counts the time that passes. So if someone sets the
// machine's clock, no time is credited that didn't pass. If that leaves it too far behind, it
// starts again from the new date.
pub type Timekeeper = running(first_reading: Moment, started: MonotonicTime) | stopped

pub shared port ServerClock = Timekeeper { read }

// The server's time is `now`, and has run without a jump since `since`.
pub data Reading { since: Second, now: Second }

// The test clock never jumps, so ADVANCE ends only those sessions that time out.
pub fn Reading.of_test_clock(now: Second) -> Reading { Reading { since: 0, now } }

pub fn read() -> Reading {
  // The date comes first, so that a pause between the two can't look like a date that's ahead.
  ServerClock.read(Clock.now(), Clock.monotonic()) else panic("the clock is past the year 9999")
}

// Catches up with the date if it has to. A test clock stays at 0, which leaves the floor's time to
// ADVANCE.
pub fn Timekeeper.read(edit self, date: Moment, steady: MonotonicTime) -> Reading? {
  // It catches up just when the date is over 60 seconds ahead.
  claim if old self is :running(first_reading, started) and 0 <= date.seconds() <= last_second {
    self
      == if date - first_reading - (steady - started) >= 60_001ms {
        :running(date, steady)
      } else {
        old self
      }
  }

  :running(first_reading, started) = self else return Reading.of_test_clock(0)
  time = first_reading + (steady - started)

  // The steady clock may count only whole milliseconds, so less than one isn't a difference.
  if (date - time).ms() > max_drift.ms() and Second.of(date.seconds()) is some(now) {
    self = :running(date, steady)
    return Reading { since: now, now }
  }

  Reading { since: try Second.of(first_reading.seconds()), now: try Second.of(time.seconds()) }
}

// The harm: however the date is set, two readings are as far apart as the time that passed, to the
// second, unless the later one says that the clock has jumped since the earlier. Nothing calls
// this.
pub fn counts_only_time_that_passed(
  edit clock: Timekeeper,
  dates: (Moment, Moment),
  steady: MonotonicTime,
  later_steady: MonotonicTime,
) -> Bool {
  require clock is :running(_, started) and started <= steady <= later_steady
  claim result

  first = clock.read(dates.0, steady) else return true
  second = clock.read(dates.1, later_steady) else return true
  passed = (later_steady - steady).seconds()
  first.now < second.since <= second.now
    or (second.since == first.since and passed <= second.now - first.now <= passed + 1)
}

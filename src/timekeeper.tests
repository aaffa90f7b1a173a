test "the clock catches up just with a date that's over 60 seconds ahead, and in its range" {
  started = Clock.monotonic()
  var clock = Timekeeper.running(Moment.from_seconds(1_000), started)
  (date_ms, since, now) = each(
    (-1, 1_000, 1_010),
    (1_070_000, 1_000, 1_010),
    (1_070_001, 1_070, 1_070),
    (253_402_300_799_000, 253_402_300_799, 253_402_300_799),
    (253_402_300_800_000, 1_000, 1_010),
  )
  expect clock.read(Moment.from_ms(date_ms), started + 10s) == Reading { since, now }
}

test "a time is a Unix time, a local time or the start of a local day" {
  expect parse("1799049600", each(-720, 0, 840)) == 1_799_049_600
  expect parse("2027-01-04T08:00:00", 0) == 1_799_049_600
  expect parse("2027-01-04T18:00:00", 600) == 1_799_049_600
  expect parse("2027-01-04", -480) == 1_799_049_600
  expect parse("2028-02-29", 0) == 1_835_395_200
  expect format(1_799_049_600 + 62, -570) == "2027-01-03T22:31:02"
}

test "an impossible date, or a time in any other form, is refused" {
  for word in ["", "-1", "+1", "1.5", "2027-02-29", "2027-13-01", "2027-1-4", "T08:00:00"] {
    expect parse(word, 0) is none
  }

  for ending in ["", "08", "08:00", "8:00:00", "08:00:00Z", "08:00:00.0", "24:00:00", "23:59:60"] {
    expect parse("2027-01-04T{ending}", 0) is none
  }
}

test "the clock's range is the same moments at every offset" {
  expect format(0, -720) == "1969-12-31T12:00:00"
  expect parse("1969-12-31T11:59:59", -720) is none
  expect parse("1970-01-01", 1) is none

  expect format(253_402_300_799, 840) == "10000-01-01T13:59:59"
  expect parse("10000-01-01T14:00:00", 840) is none
  expect parse("9999-12-31T12:00:00", -720) is none
  for word in ["10000-01-01", "253402300800", "99999999999999999999"] {
    expect parse(word, 0) is none
  }
}

test "any time that's written can be read back" (second: Second, offset: UtcOffset) {
  for each in [0, second, 253_402_300_799] { expect parse(format(each, offset), offset) == each }
}

test "a date without its dashes is refused, and never taken for another time" (
  second: Second,
  offset: UtcOffset,
) {
  (date, _) = format(second, 0).cut('T')
  ending = each("", "T07:00:00", "T070000")
  expect parse("{date.replace("-", "")}{ending}", offset) is none
}

test "any number is a Unix time, unless it's written with exactly eight digits" (second: Second) {
  size = each(1..=12)
  number = second % 10.pow(size)
  expect parse(number.zero_pad(size), each(0, 840)) == if size == 8 { none } else { Second(number) }
}

// Reads and writes times by the workshop's own clock, which is a fixed offset from UTC.
import time { Date, TimeOfDay }
import ./units { Second }

// Minutes east of UTC.
pub type UtcOffset = Int where -720 <= it <= 840

const seconds_per_day = 86_400

// East of Greenwich, the server's last hours fall on the day after the last that a Date can hold.
const last_day = 2_932_897
const last_day_text = "10000-01-01"

// Reads a Unix time, `2027-01-04T16:00:00`, or `2027-01-04` for the start of that day.
pub fn parse(word: Str, offset: UtcOffset) -> Second? {
  if word.parse_digits(10) is some(unix_time) {
    // Eight digits are far likelier to be a date without its dashes than a time before 1974.
    return if word.size == "20270104".size { none } else { Second.of(unix_time) }
  }

  (date, time_of_day) = word.cut('T')
  day = try parse_day(date)
  seconds = if time_of_day is some(text) { try parse_time_of_day(text) } else { 0 }
  Second.of(day * seconds_per_day + seconds - offset * 60)
}

// Returns the days since the start of 1970.
fn parse_day(text: Str) -> Int? {
  if text == last_day_text { last_day } else { (try Date.parse(text)).day_number() }
}

// Returns the seconds since midnight. TimeOfDay would also take `16:00`, or a fraction of a second.
fn parse_time_of_day(text: Str) -> Int? {
  if text.size != "16:00:00".size { return none }
  (try TimeOfDay.parse(text)).ms_since_midnight() / 1_000
}

// Writes the full form, as in `2027-01-04T16:00:00`.
pub fn format(second: Second, offset: UtcOffset) -> Text {
  local = second + offset * 60
  day = local.floor_div(seconds_per_day)
  date: Text = if day == last_day { last_day_text } else { "{Date.from_day_number(day)}" }
  seconds = local.floor_mod(seconds_per_day)
  parts = [seconds / 3_600, seconds / 60 % 60, seconds % 60]
  "{date}T{parts.map(each => each.zero_pad(2)).join(":")}"
}

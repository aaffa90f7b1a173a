// Parses a line into a request. README.md lists the commands.
import unicode
import ./local_time { UtcOffset }
import ./rejection { Rejection }
import ./units { Name, Period, Reason, Second }

pub type Request = hello(token: Text) | command(Command) | review(Review) | query(Query)

pub type Command = start(supervisor: Name?) | beat | stop | advance(seconds: Second)

pub data Review { apprentice: Name, action: Action }

pub type Action = strike(Period, Reason) | restore(Period) | sign(until: Second)

pub type Query =
  | status
  | total(apprentice: Name?)
  | log(apprentice: Name, from: Second)
  | sheet(apprentice: Name, period: Period)
  | report(Period)

pub fn parse(line: [u8], offset: UtcOffset) -> Request {
  text = line.utf8() else fail Rejection.unknown_command
  match text.words().list() {
    ["HELLO", _, ..] => :hello(text.trim().trim_prefix("HELLO").trim())  // A token may have spaces.
    ["START"] => :command(:start(none))
    ["START", supervisor] => :command(:start(parse_name(supervisor)))
    ["BEAT"] => :command(:beat)
    ["STOP"] => :command(:stop)
    ["ADVANCE", seconds] => :command(:advance(parse_seconds(seconds)))
    ["STATUS"] => :query(:status)
    ["TOTAL"] => :query(:total(none))
    ["TOTAL", apprentice] => :query(:total(parse_name(apprentice)))
    ["LOG", apprentice] => :query(:log(parse_name(apprentice), 0))
    ["LOG", apprentice, from] => :query(:log(parse_name(apprentice), parse_seconds(from)))
    ["SHEET", apprentice, from, until] =>
      :query(:sheet(parse_name(apprentice), parse_period(from, until, offset)))
    ["REPORT", from, until] => :query(:report(parse_period(from, until, offset)))
    ["STRIKE", apprentice, from, until, ..] => {
      reason = parse_reason(after_words(text, ["STRIKE", apprentice, from, until]))
      action = Action.strike(parse_period(from, until, offset), reason)
      :review(Review { apprentice: parse_name(apprentice), action })
    }
    ["RESTORE", apprentice, from, until] => :review(Review {
      apprentice: parse_name(apprentice),
      action: :restore(parse_period(from, until, offset)),
    })
    ["SIGN", apprentice, until] => :review(Review {
      apprentice: parse_name(apprentice),
      action: :sign(parse_time(until, offset)),
    })
    ["HELLO" | "START" | "BEAT" | "STOP" | "ADVANCE" | "STATUS" | "TOTAL" | "LOG", ..]
      | ["SHEET" | "REPORT" | "STRIKE" | "RESTORE" | "SIGN", ..] => fail Rejection.bad_arguments
    else => fail Rejection.unknown_command
  }
}

// The rest of a line that begins with these words.
fn after_words(line: Str, words: [Str]) -> Text {
  var rest = line
  for word in words { rest = rest.trim_start().trim_prefix(word) }
  rest.trim()
}

fn parse_reason(text: Str) -> Reason {
  // Some control characters are Unicode spaces, which trimming would hide.
  if text.has_controls() { fail Rejection.bad_arguments }
  Reason.of(unicode.trim(text)) else fail Rejection.bad_arguments
}

fn parse_name(word: Str) -> Name { Name.of(word) else fail Rejection.bad_arguments }

fn parse_seconds(word: Str) -> Second {
  number = word.parse_digits(10) else fail Rejection.bad_arguments
  Second.of(number) else fail Rejection.bad_arguments
}

fn parse_time(word: Str, offset: UtcOffset) -> Second {
  local_time.parse(word, offset) else fail Rejection.bad_arguments
}

fn parse_period(first: Str, second: Str, offset: UtcOffset) -> Period {
  (from, until) = (parse_time(first, offset), parse_time(second, offset))
  if from > until { fail Rejection.bad_arguments }
  Period { from, until }
}

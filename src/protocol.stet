// Parses a line into a request. README.md lists the commands.
import ./rejection { Rejection }
import ./units { Name }

pub type Request = hello(token: Text) | query(Query)

pub type Query = total(apprentice: Name?)

pub fn parse(line: [u8]) -> Request {
  text = line.utf8() else fail Rejection.unknown_command
  match text.words().list() {
    ["HELLO", token] => :hello(token)
    ["TOTAL"] => :query(:total(none))
    ["TOTAL", apprentice] => :query(:total(parse_name(apprentice)))
    ["HELLO" | "TOTAL", ..] => fail Rejection.bad_arguments
    else => fail Rejection.unknown_command
  }
}

fn parse_name(word: Str) -> Name { Name.of(word) else fail Rejection.bad_arguments }

// The values that every module shares.

const max_name_size = 64

// A name is one word of the protocol, and appears in replies as `name=seconds`.
pub type Name = Text
  where 1 <= it.size <= max_name_size and it.bytes.all(is_name_byte),
    "must be 1 to 64 lower-case letters, digits, dots, dashes or underscores"

fn is_name_byte(byte: u8) -> Bool { byte is 'a'..='z' | '0'..='9' | '.' | '-' | '_' }

// Why a supervisor struck some time. It ends a line of a sheet.
pub type Reason = Text where not it.is_empty() and not it.has_controls()

// The server counts time in whole seconds, up to the end of the year 9999.
pub const last_second = 253_402_300_799

// A moment, in seconds since the start of 1970 (UTC).
pub type Second = Int where 0 <= it <= last_second

// It includes `from`, but not `until`, so it may be empty.
pub data Period { from: Second, until: Second } where from <= until

pub spec fn Period.includes(self, second: Int) -> Bool { @from <= second < @until }

// How many seconds may pass between two heartbeats of one session.
pub type Timeout = Int where 1 <= it <= last_second

// The values that every module shares.

const max_name_size = 64

// A name is one word of the protocol, and appears in replies as `name=seconds`.
pub type Name = Text
  where 1 <= it.size <= max_name_size and it.bytes.all(is_name_byte),
    "must be 1 to 64 lower-case letters, digits, dots, dashes or underscores"

fn is_name_byte(byte: u8) -> Bool { byte is 'a'..='z' | '0'..='9' | '.' | '-' | '_' }

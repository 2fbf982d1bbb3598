// The names that other systems give to things.

const name_bytes =
  ascii_set_where(c => c is 'a'..='z' | 'A'..='Z' | '0'..='9' | '-' | '_' | '.' | '@')

// An id, or the name of an agent or another key holder. It's always safe in a URL's path.
pub type Name = Text
  where is_name(it),
    "must be 1 to 128 letters, digits, hyphens, underscores, dots or @ signs, and not begin with a dot"

fn is_name(text: Str) -> Bool {
  1 <= text.size <= 128 and not text.starts_with(".") and text.bytes.all(c => name_bytes.has(c))
}

expect is_name("ann.lee@air-line_2") and is_name("a".repeat(128))
expect not is_name(each("", "..", "a/b", "a b", "é", "a".repeat(129)))

pub type Team = Text where 1 <= it.size <= 128, "must be 1 to 128 bytes"

// A booking's reference as it was sent, in either case.
pub type Reference = Name

// A booking's reference in capitals, so that "abc123" and "ABC123" are one booking.
pub type Booking = distinct Text

pub fn booking(reference: Reference) -> Booking { Booking(reference.upper_ascii()) }

// Reads a query string strictly, since a misspelt filter would show the wrong calls. An http.Query
// won't do, because it ignores names that it doesn't know, and takes "yes" for true.
import error
import time { Date }
import server/http { Request }
import ./names { Team }
import ./periods { Period }

// The parameters that haven't been read yet. Their values are still percent-encoded.
pub type Parameters { unread: Map<Text, Text> }

// Returns what `choose` makes of the parameters. Any that it doesn't read is refused as unknown.
pub fn read_all<T>(request: Request, choose: fn(edit Parameters) -> T fails error.Error) -> T {
  var given = Parameters { unread: Map() }
  for pair in (request.target().cut('?').1 else "").split('&') {
    if pair.is_empty() { continue }
    (encoded_name, value) = pair.cut('=')
    name = decode(encoded_name) else encoded_name
    if given.unread.has(name) { fail refusal(name, "was sent more than once") }
    given.unread[name] = value else ""
  }

  chosen = choose(edit given)
  if given.unread.keys().first() is some(name) {
    fail refusal(name, "isn't a parameter of this route")
  }

  chosen
}

fn decode(encoded: Str) -> Text? { encoded.replace("+", " ").percent_decode() }

fn refusal(name: Str, message: error.Sentence) -> error.Error {
  error.with_field(error.bad_request(message), name)
}

// Returns none if it wasn't sent. If `parse` returns none, it's refused with the message.
pub fn Parameters.get<T: Owned>(
  edit self,
  name: Str,
  message: error.Sentence,
  parse: fn(Str) -> T?,
) -> T? {
  encoded = try @unread.swap_remove(name)
  value = decode(encoded) else fail refusal(name, "isn't percent-encoded UTF-8")
  some(parse(value) else fail refusal(name, message))
}

pub fn Parameters.period(edit self) -> Period {
  from = @day("from") else Period {}.from
  to = @day("to") else Period {}.to
  if to < from { fail refusal("to", "can't be before from") }
  Period { from, to }
}

fn Parameters.day(edit self, name: Str) -> Date? {
  @get(name, "must be a date, such as 2026-01-02", text => Date.read(text))
}

pub fn Parameters.team(edit self) -> Team? {
  @get("team", "must be 1 to 128 bytes", text => Team.of(text))
}

pub fn Parameters.flag(edit self, name: Str) -> Bool? {
  @get(name, "must be true or false", text => match text {
    "true" => true
    "false" => false
    else => none
  })
}

// Reads a code that a call may lack. The word "none" gives `some(none)`.
pub fn Parameters.code_or_none<T: Owned>(edit self, name: Str, parse: fn(Str) -> T?) -> T?? {
  @get<T?>(name, "must be one of its codes, or none", text => {
    if text == "none" { some(none) } else { some(some(try parse(text))) }
  })
}

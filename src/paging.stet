// Picks one page out of calls that are found in any order. A page begins after a place in the order
// of calls, and not at a count of rows, so posts that arrive between pages can't shift the rest.
import codec
import json
import ./names { Name }

// Where a call stands in a list.
pub data Place { started_at: Moment, id: Text }

// The newest come first, with ties in ascending order of id.
fn Place.is_before(self, other: Place) -> Bool {
  @started_at > other.started_at or (@started_at == other.started_at and @id < other.id)
}

// A text that's safe in a URL. It holds the whole place, so it outlasts a restart, or a correction
// to the call that it came from.
pub fn Place.cursor(self) -> Text { codec.base64_url(json.encode((@started_at.micros(), @id))) }

pub fn from_cursor(cursor: Str) -> Place? {
  bytes = try codec.from_base64_exact(cursor, codec.base64_url_safe)
  (micros, id) = try json.try_decode<(Int, Name)>(try bytes.utf8())
  Place { started_at: try Moment.checked_from_micros(micros), id }
}

pub type Limit = Int where 1 <= it <= 500

// The row is boxed because entries are moved along to make room for each new one.
pub data Entry<T> { place: Place, row: Box<T> }

// The first `limit` rows after a place, of those added so far. `total` counts all that were added.
pub type Page<T> {
  pub readonly after: Place?,
  pub readonly limit: Limit,
  pub readonly total: Size = 0,
  pub readonly entries: List<Entry<T>> = [],
  has_more: Bool = false,
}

pub fn Page.new<T>(after: Place?, limit: Limit) -> Page<T> { Page { after, limit } }

pub fn Page.add(edit self, take place: Place, take row: T) {
  @total += 1
  if @after is some(start) and not start.is_before(place) { return }

  position = @entries.partition_point(entry => entry.place.is_before(place))
  @entries.insert(position, Entry { place, row: Box.of(row) })
  if @entries.size > @limit {
    @entries.truncate(@limit)
    @has_more = true
  }
}

// The place that the next page begins after, or none if this is the last.
pub fn Page.next(self) -> Place? {
  if @has_more { @entries[@limit - 1].place } else { none }
}

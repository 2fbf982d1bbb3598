// Picks one page out of calls that are found in any order. A page begins after a place in the order
// of calls, and not at a count of rows, so posts that arrive between pages can't shift the rest.
part proofs/paging

import codec
import json
import ./names { Name }

// Where a call stands in a list.
pub data Place { started_at: Moment, id: Text }

// The newest come first, with ties in ascending order of id.
fn Place.is_before(self, other: Place) -> Bool {
  @started_at > other.started_at or (@started_at == other.started_at and @id < other.id)
}

// Its text is a cursor, which is safe in a URL. That holds the whole place, so it outlasts a
// restart, or a correction to the call that it came from.
pub Place is Shown {
  fn text(self) -> Text { codec.base64_url(json.encode((@started_at.micros(), @id))) }
}

pub Place is FromText {
  fn read(cursor: Str) -> Place? {
    bytes = try codec.from_base64_exact(cursor, codec.base64_url_safe)
    (micros, id) = try json.try_decode<(Int, Name)>(try bytes.utf8())
    Place { started_at: try Moment.checked_from_micros(micros), id }
  }
}

// Whether a place is later in the list than `start`. Every place is later than none.
pub spec fn follows(place: Place, start: Place?) -> Bool {
  start is not some(known)
    or place.started_at < known.started_at
    or (place.started_at == known.started_at and place.id > known.id)
}

// Whether `shown` has just those of `all` from `after` to `next`, in order. It's only cut short if
// it's full and there are more to come.
pub spec fn is_page(shown: [Place], next: Place?, all: [Place], after: Place?, limit: Int) -> Bool {
  (every place: Place {
    shown.has(place)
      == (all.has(place) and follows(place, after) and (next is none or not follows(place, next)))
  })
    and (every j in 0..shown.size {
      every i in 0..j { follows(shown[j], shown[i]) }
    })
    and shown.size <= limit
    and (next is none
      or (shown.size == limit and next == shown.last() and all.any(place => follows(place, next))))
}

pub type Limit = Int where 1 <= it <= 500

// The row is boxed because entries are moved along to make room for each new one.
pub data Entry<T> { place: Place, row: Box<T> }

// The first `limit` rows after a place, of those added so far. `total` counts all that were added.
pub type Page<T> {
  pub readonly after: Place?,
  pub readonly limit: Limit,
  pub readonly total: Size = 0,
  pub readonly entries: List<Entry<T>> = [],
  has_more: Bool = false,
  pub readonly added: ProofOnly<List<Place>> = proof_only([]),
}
  claim @total == @added.size
  claim if @has_more { @entries.size == @limit }
  claim if @added.all_distinct(place => place) {
    is_page(
      @entries.map(entry => entry.place),
      if @has_more { some(@entries[@limit - 1].place) } else { none },
      @added,
      @after,
      @limit,
    )
  }

pub fn Page.new<T>(after: Place?, limit: Limit) -> Page<T> { Page { after, limit } }

pub fn Page.add(edit self, take place: Place, take row: T) {
  claim @added == old @added + [old place] and @after == old @after and @limit == old @limit
  claim every entry in @entries {
    (old @entries).any(kept => identical(kept, entry))
      or (entry.place == old place and identical(entry.row.value, old row))
  }

  @added = proof_only(@added + [place])
  @total += 1
  if @after is some(start) and not start.is_before(place) { return }

  position = @entries.partition_point(entry => entry.place.is_before(place))
  @entries.insert(position, Entry { place, row: Box.of(row) })
  if @entries.size > @limit {
    @entries.truncate(@limit)
    @has_more = true
  }
}

// The place that the next page begins after, or none if this is the last.
pub fn Page.next(self) -> Place? {
  if @has_more { @entries[@limit - 1].place } else { none }
}

test "a cursor is safe in a URL and reads back, unless it was cut short" (started_at: Moment) {
  place = Place { started_at, id: each("a", "ann.lee@air-line_2", "z".repeat(128)) }
  cursor = place.text()
  expect cursor.percent_encode() == cursor
  expect Place.read(cursor) == place
  for size in 0..cursor.size { expect Place.read(cursor[..size]) is none }
}

expect Place.read(each("nonsense", "0", "é")) is none
expect Place.read(codec.base64_url(each(`[0,""]`, `[0]`, `[9223372036854775807,"a"]`))) is none

// Values are few, so that ties are common.
type Id = Int where 0 <= it <= 12
type Start = Int where -2 <= it <= 2
type SmallLimit = Int where 1 <= it <= 4

fn place_of(id: Id, start: Start) -> Place {
  Place { started_at: Moment.epoch() + start * 1us, id: "c{id}" }
}

fn page_of(calls: Map<Id, Start>, after: Place?, limit: Limit) -> Page<Int> {
  var page = Page<Int>(after, limit)
  for id, start in calls { page.add(place_of(id, start), id) }
  page
}

test "the pages are the sorted calls, cut into pieces" (calls: Map<Id, Start>, limit: SmallLimit) {
  sorted = calls.keys().sorted_by(id => (-calls[id], Text("c{id}")))
  var after: Place? = none
  for from in 0..max(sorted.size, 1) by limit {
    page = page_of(calls, after, limit)
    expect page.entries.map(entry => entry.row.value) == sorted[from..].first_items(limit)
    expect page.total == calls.size
    expect (page.next() is none) == (from + limit >= sorted.size)
    after = page.next()
  }
}

test "a call that stays put is on one page, whatever else comes, goes or moves between pages" (
  at_first: Map<Id, Start>,
  changes: List<[(Id, Start?); 2]>,
  limit: SmallLimit,
) {
  var calls = copy at_first, steady = at_first.keys(), shown = List<Int>(), after: Place? = none
  for number in 0..100 {
    page = page_of(calls, after, limit)
    shown.append(page.entries.map(entry => entry.row.value))
    after = page.next()
    if after is none { break }

    for (id, start) in changes.get(number) else continue {
      if calls.get(id) != start { steady.retain(other => other != id) }
      if start is some(moved) { calls[id] = moved } else { _ = calls.swap_remove(id) }
    }
  }

  expect after is none and steady.all(id => shown.count(other => other == id) == 1)
}

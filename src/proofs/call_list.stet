// Why a list's rows are a page of its matches.
part of call_list

spec fn is_for_one_of(entry: paging.Entry<Row>, calls: [AssessedCall]) -> Bool {
  entry.place == entry.row.value.own.value.place()
    and calls.any(it => entry.row.value.own.value.describes(it))
}

// Whether just these calls were added to the page, each with its own row.
spec fn was_given(page: Page<Row>, calls: [AssessedCall]) -> Bool {
  page.added == calls.map(it => place_of(it.call))
    and every entry in page.entries { is_for_one_of(entry, calls) }
}

proof fn places_are_distinct(calls: [AssessedCall], filter: Filter) {
  require calls.all_distinct(it => it.call.id)
  claim filter.keep(calls).map(it => place_of(it.call)).all_distinct(place => place)
}

// Why a list's rows are a page of its matches.
part of call_list

spec fn is_for_one_of(entry: paging.Entry<Row>, calls: [AssessedCall]) -> Bool {
  entry.place == entry.row.value.own.value.place()
    and calls.any(it => entry.row.value.own.value.describes(it))
}

// Whether just these calls were added to the page, each with its own row.
spec fn was_given(page: Page<Row>, calls: [AssessedCall]) -> Bool {
  page.added == calls.map(it => place_of(it.call))
    and every entry in page.entries { is_for_one_of(entry, calls) }
}

proof fn places_are_distinct(calls: [AssessedCall], filter: Filter) {
  require calls.all_distinct(it => it.call.id)
  claim filter.keep(calls).map(it => place_of(it.call)).all_distinct(place => place)
}

proof fn keeps_problems(calls: [AssessedCall], filter: Filter) {
  require every it in calls { it.assessment.kind.reason == it.call.reason }

  spec total = filter.keep(calls).size
  spec all = team_report.first_assessments(calls, filter.period)
  claim if filter.is_for_problems(none) { count_of(all, filter.verdict) == total }
  claim every team: Text {
    if filter.is_for_problems(team) {
      count_of(team_report.first_assessments_of(team, calls, filter.period), filter.verdict)
        == total
    }
  }

  claim every kind: Kind {
    if filter.is_for_kind(kind) {
      count_of(figures.of_kind(all, kind), filter.verdict) == total
    }
  }

  if calls.size > 0 { keeps_problems(calls[..calls.size - 1], filter) }
}

proof fn keeps_answers(calls: [AssessedCall], filter: Filter) {
  claim every outcome: Outcome? {
    if filter.is_for_outcome(outcome) {
      count_of(answer_report.assessments_with(outcome, calls, filter.period), filter.verdict)
        == filter.keep(calls).size
    }
  }

  if calls.size > 0 { keeps_answers(calls[..calls.size - 1], filter) }
}

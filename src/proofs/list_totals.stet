// Each count in the supervisors' reports is the total of the list with the matching filters. That
// holds on any page, and for each verdict as well as for them all.
part of call_list

// These have just the filters that lead from a figure to its calls, and any period and verdict.
spec fn Filter.is_for_problems(self, team: Text?) -> Bool {
  @team == team and self == Filter { period: @period, verdict: @verdict, team: @team, first: true }
}

spec fn Filter.is_for_kind(self, kind: Kind) -> Bool {
  self == Filter {
    period: @period,
    verdict: @verdict,
    first: true,
    reason: some(kind.reason),
    after_disruption: kind.after_disruption,
    handed_over: kind.handed_over,
  }
}

spec fn Filter.is_for_outcome(self, outcome: Outcome?) -> Bool {
  self == Filter { period: @period, verdict: @verdict, outcome: some(outcome) }
}

pub proof fn problems_are_listed(state: State, query: Query, window: Window, now: Moment) {
  spec filter = query.filter

  require team_report.report(state, filter.period, window, now) returns _
  require list(state, query, window, now) returns _
  require history.groups_in(state, filter.period) returns _
  require every group in history.groups_in(state, filter.period) {
    history.assessed_in(state, group, window, now) returns _
  }

  spec report = team_report.report(state, filter.period, window, now)
  spec total = list(state, query, window, now).total
  claim if filter.is_for_problems(none) { report.center.count(filter.verdict) == total }
  claim every it in report.teams {
    if filter.is_for_problems(it.team) { it.figures.value.count(filter.verdict) == total }
  }

  claim every it in report.kinds {
    if filter.is_for_kind(it.kind()) { it.figures.value.count(filter.verdict) == total }
  }

  calls = history.assessed_around(state, filter.period, window, now)
  history.groups_have_each_call_once(state, history.groups_in(state, filter.period), window, now)
  keeps_problems(calls, filter)
}

pub proof fn answers_are_listed(state: State, query: Query, window: Window, now: Moment) {
  spec filter = query.filter

  require answer_report.report(state, filter.period, window, now) returns _
  require list(state, query, window, now) returns _

  claim every it in answer_report.report(state, filter.period, window, now).answers {
    if filter.is_for_outcome(it.figures.value.outcome) {
      it.figures.value.count(filter.verdict) == list(state, query, window, now).total
    }
  }

  keeps_answers(history.assessed_around(state, filter.period, window, now), filter)
}

proof fn keeps_problems(calls: [AssessedCall], filter: Filter) {
  require every it in calls { it.assessment.kind.reason == it.call.reason }

  spec total = filter.keep(calls).size
  spec all = team_report.first_assessments(calls, filter.period)
  claim if filter.is_for_problems(none) { count_of(all, filter.verdict) == total }
  claim every team: Text {
    if filter.is_for_problems(team) {
      count_of(team_report.first_assessments_of(team, calls, filter.period), filter.verdict)
        == total
    }
  }

  claim every kind: Kind {
    if filter.is_for_kind(kind) {
      count_of(figures.of_kind(all, kind), filter.verdict) == total
    }
  }

  if calls.size > 0 { keeps_problems(calls[..calls.size - 1], filter) }
}

proof fn keeps_answers(calls: [AssessedCall], filter: Filter) {
  claim every outcome: Outcome? {
    if filter.is_for_outcome(outcome) {
      count_of(answer_report.assessments_with(outcome, calls, filter.period), filter.verdict)
        == filter.keep(calls).size
    }
  }

  if calls.size > 0 { keeps_answers(calls[..calls.size - 1], filter) }
}

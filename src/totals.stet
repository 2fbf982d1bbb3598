// Each count in the supervisors' reports is the total of the list with the matching filters. That
// holds on any page, and for each verdict as well as for them all.
part of call_list

// These have just the filters that lead from a figure to its calls, and any period and verdict.
spec fn Filter.is_for_problems(self, team: Text?) -> Bool {
  @team == team and self == Filter { period: @period, verdict: @verdict, team: @team, first: true }
}

spec fn Filter.is_for_kind(self, kind: Kind) -> Bool {
  self == Filter {
    period: @period,
    verdict: @verdict,
    first: true,
    reason: some(kind.reason),
    after_disruption: kind.after_disruption,
    handed_over: kind.handed_over,
  }
}

spec fn Filter.is_for_outcome(self, outcome: Outcome?) -> Bool {
  self == Filter { period: @period, verdict: @verdict, outcome: some(outcome) }
}

pub proof fn problems_are_listed(state: State, query: Query, window: Window, now: Moment) {
  spec filter = query.filter

  require team_report.report(state, filter.period, window, now) returns _
  require list(state, query, window, now) returns _
  require history.groups_in(state, filter.period) returns _
  require every group in history.groups_in(state, filter.period) {
    history.assessed_in(state, group, window, now) returns _
  }

  spec report = team_report.report(state, filter.period, window, now)
  spec total = list(state, query, window, now).total
  claim if filter.is_for_problems(none) { report.center.count(filter.verdict) == total }
  claim every it in report.teams {
    if filter.is_for_problems(it.team) { it.figures.value.count(filter.verdict) == total }
  }

  claim every it in report.kinds {
    if filter.is_for_kind(it.kind()) { it.figures.value.count(filter.verdict) == total }
  }

  calls = history.assessed_around(state, filter.period, window, now)
  history.groups_have_each_call_once(state, history.groups_in(state, filter.period), window, now)
  keeps_problems(calls, filter)
}

pub proof fn answers_are_listed(state: State, query: Query, window: Window, now: Moment) {
  spec filter = query.filter

  require answer_report.report(state, filter.period, window, now) returns _
  require list(state, query, window, now) returns _

  claim every it in answer_report.report(state, filter.period, window, now).answers {
    if filter.is_for_outcome(it.figures.value.outcome) {
      it.figures.value.count(filter.verdict) == list(state, query, window, now).total
    }
  }

  keeps_answers(history.assessed_around(state, filter.period, window, now), filter)
}

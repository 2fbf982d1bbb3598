// First-call resolution and minutes per problem, for the center and for each team. A problem is in
// the period in which it began, and belongs to the team that finished its first call.
part team_agents, proofs/team_agents

import format { Flat }
import json { Json }
import ./assessments { Assessment, AssessedCall, Kind, Verdict }
import ./breakdowns { Breakdown }
import ./codes { Reason }
import ./figures { Mix, Tally, count_of }
import ./history
import ./names { Team }
import ./periods { Period }
import ./problems { Window }
import ./state { State }
import ./units { Minutes, Percent }

pub data ProblemFigures {
  problems: Int,
  resolved_first_call: Int,
  called_again: Int,
  pending: Int,
  untracked: Int,
  first_call_resolution_percent: Percent?,
  minutes_per_first_call: Minutes?,
  minutes_per_problem: Minutes?,
}

pub ProblemFigures is Json { writes_null = true }

// The problems whose first call has the verdict, or with none, all of them.
pub spec fn ProblemFigures.count(self, verdict: Verdict?) -> Int {
  wanted = verdict else return @problems
  match wanted {
    :settled => @resolved_first_call
    :called_again => @called_again
    :pending => @pending
    :untracked => @untracked
  }
}

// Whether these are the figures for the problems whose first calls have these assessments.
pub spec fn ProblemFigures.add_up(self, first_calls: [Assessment]) -> Bool {
  judged = figures.count_judged(first_calls)
  @problems == first_calls.size
    and @resolved_first_call == figures.count_with(first_calls, :settled)
    and @called_again == figures.count_with(first_calls, :called_again)
    and @pending == figures.count_with(first_calls, :pending)
    and @untracked == figures.count_with(first_calls, :untracked)
    and units.is_rounded(@first_call_resolution_percent?.units, 100 * @resolved_first_call, judged)
    and units.is_rounded(
      @minutes_per_first_call?.units,
      figures.call_ms_of(first_calls),
      judged * 60_000,
    )
    and units.is_rounded(
      @minutes_per_problem?.units,
      figures.total_ms_of(first_calls),
      judged * 60_000,
    )
}

// `first_calls` has the assessment of each problem's first call.
pub fn problem_figures(first_calls: Tally) -> ProblemFigures {
  claim result.add_up(first_calls.assessments)

  ProblemFigures {
    problems: first_calls.count(),
    resolved_first_call: first_calls.settled,
    called_again: first_calls.called_again,
    pending: first_calls.pending,
    untracked: first_calls.untracked,
    first_call_resolution_percent: first_calls.settled_percent(),
    minutes_per_first_call: first_calls.mean_call_minutes(),
    minutes_per_problem: first_calls.mean_total_minutes(),
  }
}

// What a team's or an agent's mix of problems would predict.
pub data ExpectedFigures {
  expected_first_call_resolution_percent: Percent?,
  expected_minutes_per_problem: Minutes?,
}

pub ExpectedFigures is Json { writes_null = true }

// Whether this is what the mix in `own` would predict, going by the center's problems. If those in
// `own` go as well as the center's at each kind, it doesn't make their `actual` figures look worse.
spec fn ExpectedFigures.is_fair_to(
  self,
  actual: ProblemFigures,
  own: [Assessment],
  center: [Assessment],
) -> Bool {
  opaque
  (rate, minutes) =
    (@expected_first_call_resolution_percent?.units, @expected_minutes_per_problem?.units)
  figures.is_expected_rate(rate, own, center)
    and figures.is_expected_minutes(minutes, own, center)
    and (not figures.is_as_high_at_each_kind(own, center, :settled_parts)
      or (actual.first_call_resolution_percent?.units else 0) >= (rate else 0))
    and (not figures.is_as_high_at_each_kind(center, own, :total_ms)
      or (actual.minutes_per_problem?.units else 0) <= (minutes else 0))
}

fn expected_figures(own: Mix, center: Mix) -> ExpectedFigures {
  claim result.is_fair_to(problem_figures(own.all), own.all.assessments, center.all.assessments)

  expected = own.expected(center)
  ExpectedFigures {
    expected_first_call_resolution_percent: expected.settled_percent,
    expected_minutes_per_problem: expected.mean_total_minutes,
  }
}

pub data TeamRow is Json {
  team: Text,
  figures: Flat<ProblemFigures>,
  expected: Flat<ExpectedFigures>,
}

pub data KindRow {
  reason: Reason?,
  after_disruption: Bool,
  handed_over: Bool,
  figures: Flat<ProblemFigures>,
}

pub KindRow is Json { writes_null = true }

// `kinds` has the averages that the teams' expectations come from.
pub data TeamReport is Json { center: ProblemFigures, teams: List<TeamRow>, kinds: List<KindRow> }

// The assessments of the first calls of the problems that began in the period.
pub spec fn first_assessments(calls: [AssessedCall], period: Period) -> [Assessment] {
  calls.filter(it => it.is_first and period.has(it.call.started_at)).map(it => it.assessment)
}

// The same, for just those that the team finished.
pub spec fn first_assessments_of(team: Str, calls: [AssessedCall], period: Period) -> [Assessment] {
  calls
    .filter(it => it.is_first and period.has(it.call.started_at) and it.call.last_leg.team == team)
    .map(it => it.assessment)
}

pub fn report(state: State, period: Period, window: Window, now: Moment) -> TeamReport {
  spec calls = history.assessed_around(state, period, window, now)
  spec all = first_assessments(calls, period)

  // Each problem is counted once for the center,
  claim result.center.add_up(all)

  // once for its team,
  claim every row in result.teams {
    row.figures.value.add_up(first_assessments_of(row.team, calls, period))
  }

  claim every team: Text {
    if first_assessments_of(team, calls, period).size > 0 {
      result.teams.any(row => row.team == team)
    }
  }

  claim result.teams.all_distinct(row => row.team)

  // and once for its kind.
  claim every row in result.kinds { row.figures.value.add_up(figures.of_kind(all, row.kind())) }
  claim every assessment in all { result.kinds.any(row => row.kind() == assessment.kind) }
  claim result.kinds.all_distinct(row => row.kind())

  // A team is compared with what its own mix of problems would predict.
  claim every row in result.teams {
    row.expected.value.is_fair_to(
      row.figures.value,
      first_assessments_of(row.team, calls, period),
      all,
    )
  }

  by_team = breakdowns.of_period(
    state,
    period,
    window,
    now,
    counts: it => it.is_first,
    key_of: it => Text(it.call.last_leg.team),
  )
  teams = by_team.rows((team, own) => team_row(team, own, by_team.whole), row => row.team)
  prove every team: Text {
    by_team.under(team) == first_assessments_of(team, calls, period)
  }

  prove by_team.whole.all.assessments == all
  prove every row in teams {
    row.expected.value.is_fair_to(row.figures.value, by_team.under(row.team), all)
  }

  TeamReport {
    center: problem_figures(by_team.whole.all),
    teams: teams.sorted_by(row => row.team[..]),
    kinds: kind_rows(by_team.whole),
  }
}

fn team_row(team: Str, own: Mix, center: Mix) -> TeamRow {
  claim result.team == team and result.figures.value.add_up(own.all.assessments)
  claim result.expected.value.is_fair_to(
    result.figures.value, own.all.assessments, center.all.assessments,
  )

  TeamRow {
    team,
    figures: Flat(problem_figures(own.all)),
    expected: Flat(expected_figures(own, center)),
  }
}

pub spec fn KindRow.kind(self) -> Kind {
  Kind { reason: @reason, after_disruption: @after_disruption, handed_over: @handed_over }
}

fn kind_rows(center: Mix) -> List<KindRow> {
  claim every row in result {
    row.figures.value.add_up(figures.of_kind(center.all.assessments, row.kind()))
  }

  claim every assessment in center.all.assessments {
    result.any(row => row.kind() == assessment.kind)
  }

  claim result.all_distinct(row => row.kind())

  rows = center.by_kind.map((kind, tally) => KindRow {
    reason: kind.reason,
    after_disruption: kind.after_disruption,
    handed_over: kind.handed_over,
    figures: Flat(problem_figures(tally)),
  })

  rows.sorted_by(row => (row.reason?.name else "", row.after_disruption, row.handed_over))
}

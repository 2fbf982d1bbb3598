// First-call resolution and minutes per problem, for the center and for each team. A problem is in
// the period in which it began, and belongs to the team that finished its first call.
import format { Flat }
import json { Json }
import ./codes { Reason }
import ./figures { Mix, Tally }
import ./history
import ./periods { Period }
import ./problems { Window }
import ./state { State }
import ./units { Minutes, Percent }

pub data ProblemFigures {
  problems: Int,
  resolved_first_call: Int,
  called_again: Int,
  pending: Int,
  untracked: Int,
  first_call_resolution_percent: Percent?,
  minutes_per_first_call: Minutes?,
  minutes_per_problem: Minutes?,
}

pub ProblemFigures is Json { writes_null = true }

// `first_calls` has the answer to each problem's first call.
pub fn problem_figures(first_calls: Tally) -> ProblemFigures {
  ProblemFigures {
    problems: first_calls.count(),
    resolved_first_call: first_calls.settled,
    called_again: first_calls.called_again,
    pending: first_calls.pending,
    untracked: first_calls.untracked,
    first_call_resolution_percent: first_calls.settled_percent(),
    minutes_per_first_call: first_calls.mean_call_minutes(),
    minutes_per_problem: first_calls.mean_total_minutes(),
  }
}

pub data TeamRow {
  team: Text,
  figures: Flat<ProblemFigures>,
  expected_first_call_resolution_percent: Percent?,
  expected_minutes_per_problem: Minutes?,
}

pub TeamRow is Json { writes_null = true }

pub data KindRow { reason: Reason?, after_disruption: Bool, figures: Flat<ProblemFigures> }
pub KindRow is Json { writes_null = true }

// `kinds` has the averages that the teams' expectations come from.
pub data TeamReport is Json { center: ProblemFigures, teams: List<TeamRow>, kinds: List<KindRow> }

pub fn report(state: State, period: Period, window: Window, now: Moment) -> TeamReport {
  var center = Mix {}, by_team = Map<Text, Mix>()
  for group in history.groups_in(state, period) {
    for judged in history.judged_in(state, group, window, now) {
      if not judged.is_first or not period.has(judged.call.started_at) { continue }
      center.add(judged.answer)
      by_team.get_or_insert(judged.call.last_leg.team, Mix {}).add(judged.answer)
    }
  }

  teams = by_team.map((team, mix) => {
    expected = mix.expected(center)
    TeamRow {
      team,
      figures: Flat(problem_figures(mix.all)),
      expected_first_call_resolution_percent: expected.settled_percent,
      expected_minutes_per_problem: expected.mean_total_minutes,
    }
  })

  kinds = center.by_kind.map((kind, tally) => {
    KindRow {
      reason: kind.reason,
      after_disruption: kind.after_disruption,
      figures: Flat(problem_figures(tally)),
    }
  })

  TeamReport {
    center: problem_figures(center.all),
    teams: teams.sorted_by(row => row.team[..]),
    kinds: kinds.sorted_by(row => (row.reason?.name else "", row.after_disruption)),
  }
}

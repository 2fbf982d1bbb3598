// One agent's own figures. It names no other agent, no customer and no booking.
import json { Json }
import ./answer_report { AnswerFigures }
import ./answers { JudgedCall }
import ./codes { Outcome }
import ./figures { Tally }
import ./history
import ./periods { Period }
import ./problems { Window }
import ./state { State }
import ./team_report { ProblemFigures }
import ./units { Minutes }

// `calls_handled` has every call that they were on, and `minutes_handled` is their own time on
// those. The other two count only the calls that they finished.
pub data AgentReport is Json {
  agent: Text,
  calls_handled: Int,
  minutes_handled: Minutes,
  first_calls: ProblemFigures,
  answers: List<AnswerFigures>,
}

pub fn report(
  state: State,
  agent: Str,
  period: Period,
  window: Window,
  now: Moment,
) -> AgentReport {
  var calls_handled = 0, time_handled = 0s
  var first_calls = Tally(), by_outcome = Map<Outcome?, Tally>()
  for group in history.groups_with(state, agent, period) {
    for judged in history.judged_in(state, group, window, now) {
      JudgedCall { call, is_first, answer } = judged
      own_legs = call.legs.filter(leg => leg.agent == agent)
      if own_legs.is_empty() or not period.has(call.started_at) { continue }
      calls_handled += 1
      time_handled += own_legs.sum(leg => leg.length())

      if call.last_leg.agent != agent { continue }
      if is_first { first_calls.add(answer) }
      by_outcome.get_or_insert(call.outcome, Tally()).add(answer)
    }
  }

  rows = by_outcome.map((outcome, tally) => answer_report.answer_figures(outcome, tally))
  AgentReport {
    agent,
    calls_handled,
    minutes_handled: units.minutes(time_handled),
    first_calls: team_report.problem_figures(first_calls),
    answers: rows.sorted_by(row => row.rank()),
  }
}

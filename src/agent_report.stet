// One agent's own figures. It names no other agent, no customer and no booking.
import json { Json }
import ./answer_report { AnswerFigures }
import ./assessments { Assessment, AssessedCall, calls_of }
import ./breakdowns { Breakdown }
import ./codes { Outcome }
import ./figures { Tally }
import ./history
import ./periods { Period }
import ./problems { Window }
import ./state { State }
import ./team_report { ProblemFigures }
import ./units { Minutes }

// `calls_handled` has every call that they were on, and `minutes_handled` is their own time on
// those. The other two count only the calls that they finished.
pub data AgentReport is Json {
  agent: Text,
  calls_handled: Int,
  minutes_handled: Minutes,
  first_calls: ProblemFigures,
  answers: List<AnswerFigures>,
}

// All that the report may know of a call that the agent was on. `time` is their own time on it, and
// `finished` is none if someone else gave the answer.
data OwnCall { time: Duration, finished: Finished? }
data Finished { is_first: Bool, outcome: Outcome?, assessment: Assessment }

pub fn report(
  state: State,
  agent: Str,
  period: Period,
  window: Window,
  now: Moment,
) -> AgentReport {
  // It's made from the agent's own calls, by a function that's given nothing else.
  claim any own: List<OwnCall> {
    own == own_calls(
      history.assessed_in_all(state, history.groups_with(state, agent, period), window, now),
      agent,
      period,
    ) and result == summarize(agent, own)
  }

  var own = List<OwnCall>()
  groups = history.groups_with(state, agent, period)
  for done, group in groups {
    spec before = history.assessed_in_all(state, groups[..done], window, now)

    invariant own == own_calls(before, agent, period)

    found = history.assessed_in(state, group, window, now)
    for number, problem in found {
      spec earlier = before + calls_of(found[..number])

      invariant own == own_calls(earlier, agent, period)

      for position, assessed in problem.calls {
        invariant own == own_calls(earlier + problem.calls[..position], agent, period)

        if assessed.call.legs.any(leg => leg.agent == agent)
            and period.has(assessed.call.started_at) {
          own.push(own_call(assessed, agent))
        }
      }
    }
  }

  summarize(agent, own)
}

spec fn own_calls(calls: [AssessedCall], agent: Str, period: Period) -> [OwnCall] {
  calls
    .filter(it => it.call.legs.any(leg => leg.agent == agent) and period.has(it.call.started_at))
    .map(it => own_call(it, agent))
}

fn own_call(assessed: AssessedCall, agent: Str) -> OwnCall {
  // An agent learns what came of a call exactly if they finished it.
  claim if result.finished is some(finished) {
    assessed.call.last_leg.agent == agent
      and finished == Finished {
        is_first: assessed.is_first,
        outcome: assessed.call.outcome,
        assessment: assessed.assessment,
      }
  } else {
    assessed.call.last_leg.agent != agent
  }

  AssessedCall { call, is_first, assessment, .. } = assessed
  OwnCall {
    time: call.legs.sum(leg => if leg.agent == agent { leg.length() } else { 0s }),
    finished: if call.last_leg.agent == agent {
      Finished { is_first, outcome: call.outcome, assessment }
    } else {
      none
    },
  }
}

spec fn first_assessments(finished: [Finished]) -> [Assessment] {
  finished.filter(it => it.is_first).map(it => it.assessment)
}

spec fn assessments_with(outcome: Outcome?, finished: [Finished]) -> [Assessment] {
  finished.filter(it => it.outcome == outcome).map(it => it.assessment)
}

fn summarize(agent: Str, own: [OwnCall]) -> AgentReport uses nothing {
  // Each call that they finished is counted once, with its verdict.
  spec all = own.filter_map(it => it.finished)
  claim result.calls_handled == own.size
  claim result.first_calls.add_up(first_assessments(all))
  claim every row in result.answers { row.add_up(assessments_with(row.outcome, all)) }
  claim every it in all { result.answers.any(row => row.outcome == it.outcome) }
  claim result.answers.all_distinct(row => row.outcome)

  finished = own.filter_map(it => it.finished)
  var first_calls = Tally(), by_outcome = Breakdown<Outcome?>()
  for done, call in finished {
    invariant first_calls.assessments == first_assessments(finished[..done])
    invariant every outcome: Outcome? {
      by_outcome.under(outcome) == assessments_with(outcome, finished[..done])
    }

    if call.is_first { first_calls.add(call.assessment) }
    by_outcome.add(call.outcome, call.assessment)
  }

  prove every it in finished { by_outcome.under(it.outcome).size > 0 } by {
    prove assessments_with(it.outcome, finished).size > 0
  }

  rows = by_outcome.rows(
    (outcome, mix) => answer_report.answer_figures(outcome, mix.all),
    row => row.outcome,
  )
  AgentReport {
    agent,
    calls_handled: own.size,
    minutes_handled: units.minutes(own.sum(it => it.time)),
    first_calls: team_report.problem_figures(first_calls),
    answers: rows.sorted_by(row => row.rank()),
  }
}

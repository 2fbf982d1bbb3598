// Each team's figures, split among its agents. An agent who changed teams has a row in each.
part of team_report

pub data AgentRow is Json {
  agent: Text,
  team: Text,
  figures: Flat<ProblemFigures>,
  expected: Flat<ExpectedFigures>,
}

pub data TeamAgents is Json { agents: List<AgentRow> }

// The assessments of the first calls of the period's problems that the agent finished while in the
// team.
spec fn first_assessments_by(
  key: (Text, Text),
  calls: [AssessedCall],
  period: Period,
) -> [Assessment] {
  calls
    .filter(
      it => it.is_first
        and period.has(it.call.started_at)
        and it.call.last_leg.team == key.0
        and it.call.last_leg.agent == key.1
    )
    .map(it => it.assessment)
}

// If there's a `team`, only its rows are kept. They're still compared with the whole center.
pub fn agents(
  state: State,
  team: Team?,
  period: Period,
  window: Window,
  now: Moment,
) -> TeamAgents {
  spec calls = history.assessed_around(state, period, window, now)

  // Each of the team's problems is counted once, for the agent who finished its first call.
  claim every row in result.agents {
    (team is none or row.key().0 == team)
      and row.figures.value.add_up(first_assessments_by(row.key(), calls, period))
  }

  claim every key: (Text, Text) {
    if (team is none or key.0 == team) and first_assessments_by(key, calls, period).size > 0 {
      result.agents.any(row => row.key() == key)
    }
  }

  claim result.agents.all_distinct(row => row.key())

  // An agent is compared with the whole center, whatever team was asked for.
  claim every row in result.agents {
    row.expected.value.is_fair_to(
      row.figures.value,
      first_assessments_by(row.key(), calls, period),
      first_assessments(calls, period),
    )
  }

  by_agent = breakdowns.of_period(
    state,
    period,
    window,
    now,
    counts: it => it.is_first,
    key_of: it => (Text(it.call.last_leg.team), Text(it.call.last_leg.agent)),
  )
  prove every key: (Text, Text) {
    by_agent.under(key) == first_assessments_by(key, calls, period)
  }

  rows = by_agent.rows((key, own) => agent_row(key, own, by_agent.whole), row => row.key())
  kept = rows.filter(row => team is none or row.team == team)
  prove kept.all_distinct(row => row.key())
  TeamAgents { agents: kept.sorted_by(row => row.key()) }
}

fn AgentRow.key(self) -> (Text, Text) { (@team, @agent) }

fn agent_row(key: (Text, Text), own: Mix, center: Mix) -> AgentRow {
  claim result.key() == key and result.figures.value.add_up(own.all.assessments)
  claim result.expected.value.is_fair_to(
    result.figures.value, own.all.assessments, center.all.assessments,
  )

  AgentRow {
    agent: key.1,
    team: key.0,
    figures: Flat(problem_figures(own.all)),
    expected: Flat(expected_figures(own, center)),
  }
}

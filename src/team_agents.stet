// Each team's figures, split among its agents. An agent who changed teams has a row in each.
part of team_report

pub data AgentRow is Json { agent: Text, in_team: Flat<TeamRow> }
pub data TeamAgents is Json { agents: List<AgentRow> }

// If there's a `team`, only its rows are kept. They're still compared with the whole center.
pub fn agents(
  state: State,
  team: Team?,
  period: Period,
  window: Window,
  now: Moment,
) -> TeamAgents {
  by_agent = add_up_by(state, period, window, now, leg => (Text(leg.team), Text(leg.agent)))
  TeamAgents { agents: agent_rows(by_agent).filter(row => team is none or row.key().0 == team) }
}

fn AgentRow.key(self) -> (Text, Text) { (@in_team.value.team, @agent) }

fn agent_rows(by_agent: Breakdown<(Text, Text)>) -> List<AgentRow> {
  rows = by_agent.parts.map((key, mix) => AgentRow {
    agent: key.1,
    in_team: Flat(team_row(key.0, mix, by_agent.center)),
  })

  rows.sorted_by(row => row.key())
}

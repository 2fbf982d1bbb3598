// Why a team's agents add up to the team. Each of its problems is in just one agent's row.
part of team_report

// A team's agents add up to the team, in all and for each verdict.
pub proof fn agents_add_up(
  state: State,
  whole: TeamRow,
  team: Team,
  verdict: Verdict?,
  period: Period,
  window: Window,
  now: Moment,
) {
  require report(state, period, window, now).teams.has(whole), whole.team == team
  require agents(state, team, period, window, now) returns _
  claim agents(state, team, period, window, now).agents.sum(row => row.figures.value.count(verdict))
    == whole.figures.value.count(verdict)

  rows = agents(state, team, period, window, now).agents
  calls = history.assessed_around(state, period, window, now)

  rows_add_up(rows, team, calls, period, verdict)
}

proof fn rows_add_up(
  rows: [AgentRow],
  team: Str,
  calls: [AssessedCall],
  period: Period,
  verdict: Verdict?,
) {
  require rows.all_distinct(row => row.key()), every row in rows { row.key().0 == team }
  require every key: (Text, Text) {
    if key.0 == team and first_assessments_by(key, calls, period).size > 0 {
      rows.any(row => row.key() == key)
    }
  }

  claim rows.sum(row => count_of(first_assessments_by(row.key(), calls, period), verdict))
    == count_of(first_assessments_of(team, calls, period), verdict)

  if calls.last() is some(last) {
    before = calls[..calls.size - 1]
    rows_add_up(rows, team, before, period, verdict)
    one_more_call(rows, before, last, period, verdict)
    prove calls == before + [last]
    prove if last.is_first and period.has(last.call.started_at) {
      first_assessments_by((last.call.last_leg.team, last.call.last_leg.agent), calls, period).size
        > 0
    }
  }
}

proof fn one_more_call(
  rows: [AgentRow],
  calls: [AssessedCall],
  added: AssessedCall,
  period: Period,
  verdict: Verdict?,
) {
  require rows.all_distinct(row => row.key())

  spec leg = added.call.last_leg
  spec is_counted = added.is_first
    and period.has(added.call.started_at)
    and rows.any(row => row.key().0 == leg.team and row.key().1 == leg.agent)
  claim rows.sum(row => count_of(first_assessments_by(row.key(), calls + [added], period), verdict))
    == rows.sum(row => count_of(first_assessments_by(row.key(), calls, period), verdict))
      + if is_counted { count_of([added.assessment], verdict) } else { 0 }

  if rows.size > 0 {
    one_more_call(rows[..rows.size - 1], calls, added, period, verdict)
  }
}

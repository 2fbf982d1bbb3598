// The routes for reports.
import server/http { Request }
import server/verbs { Verbs }
import ./access { FiguresOf, Supervisor }
import ./agent_report { AgentReport }
import ./answer_report { AnswerReport }
import ./assessments { Verdict }
import ./call_list { CallList, Filter, Query }
import ./codes { Outcome, Reason }
import ./names { Name }
import ./paging { Limit, Place }
import ./parameters { Parameters }
import ./periods { Period }
import ./reads
import ./team_report { TeamAgents, TeamReport }

pub fn add_routes(edit router: http.Router<Text>) {
  // A report goes through every call in its period.
  router.with(http.Options { cpu: 60s, time_limit: 120s, memory: 2 << 30 }, group => {
    group.read("GET /reports/teams", teams)
    group.read("GET /reports/answers", answers)
    group.read("GET /reports/agents", agents)
    group.read("GET /reports/agents/:agent", agent)
    group.read("GET /reports/agents/:agent/calls", own_calls)
    group.read("GET /reports/calls", calls)
  })
}

fn teams(_: Supervisor, request: Request) -> TeamReport {
  period = parameters.read_all(request, given => given.period())
  reads.as_of_now(request, (state, window, now) => {
    team_report.report(state, period, window, now)
  })
}

fn answers(_: Supervisor, request: Request) -> AnswerReport {
  period = parameters.read_all(request, given => given.period())
  reads.as_of_now(request, (state, window, now) => {
    answer_report.report(state, period, window, now)
  })
}

fn agents(_: Supervisor, request: Request) -> TeamAgents {
  (period, team) = parameters.read_all(request, given => (given.period(), given.team()))
  reads.as_of_now(request, (state, window, now) => {
    team_report.agents(state, team, period, window, now)
  })
}

fn agent(figures_of: FiguresOf, request: Request) -> AgentReport {
  period = parameters.read_all(request, given => given.period())
  reads.as_of_now(request, (state, window, now) => {
    agent_report.report(state, figures_of.agent, period, window, now)
  })
}

fn calls(_: Supervisor, request: Request) -> CallList<call_list.Row> {
  query = parameters.read_all(request, given => {
    name = given.get("agent", "isn't a name that an agent can have", text => Name.of(text))
    list_query(edit given, name)
  })

  reads.as_of_now(request, (state, window, now) => { call_list.list(state, query, window, now) })
}

fn own_calls(figures_of: FiguresOf, request: Request) -> CallList<call_list.OwnRow> {
  query = parameters.read_all(request, given => list_query(edit given, none))
  reads.as_of_now(request, (state, window, now) => {
    call_list.own_list(state, figures_of.agent, query, window, now)
  })
}

const default_limit = 100

fn list_query(edit given: Parameters, agent_name: Name?) -> Query {
  filter = Filter {
    period: given.period(),
    team: given.team(),
    agent: agent_name,
    reason: given.code_or_none("reason", text => Reason.from_name(text)),
    outcome: given.code_or_none("outcome", text => Outcome.from_name(text)),
    verdict: given.get(
      "verdict",
      "must be settled, called_again, pending or untracked",
      text => Verdict.from_name(text),
    ),
    first: given.flag("first"),
    after_disruption: given.flag("after_disruption"),
    handed_over: given.flag("handed_over"),
    rang_again: given.flag("rang_again"),
  }

  after = given.get("after", "must be the next of an earlier page", text => Place.read(text))
  limit = given.get("limit", "must be 1 to 500", text => Limit.of(try text.to_int()))
  Query { filter, after, limit: limit else default_limit }
}

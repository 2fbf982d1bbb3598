// The routes for reports.
import settings
import server/http { Request }
import server/verbs { Verbs }
import ./access { FiguresOf, Supervisor }
import ./agent_report { AgentReport }
import ./answer_report { AnswerReport }
import ./parameters
import ./periods { Period }
import ./problems { Window }
import ./state { database }
import ./team_report { TeamAgents, TeamReport }

pub fn add_routes(edit router: http.Router<Text>) {
  // A report goes through every call in its period.
  router.with(http.Options { cpu: 60s, time_limit: 120s, memory: 2 << 30 }, group => {
    group.read("GET /reports/teams", teams)
    group.read("GET /reports/answers", answers)
    group.read("GET /reports/agents", agents)
    group.read("GET /reports/agents/:agent", agent)
  })
}

fn teams(_: Supervisor, request: Request, period: Period) -> TeamReport {
  (window, now) = (settings.Given<Window>.get().value, Clock.now())
  database.read(request, state => team_report.report(state, period, window, now))
}

fn answers(_: Supervisor, request: Request, period: Period) -> AnswerReport {
  (window, now) = (settings.Given<Window>.get().value, Clock.now())
  database.read(request, state => answer_report.report(state, period, window, now))
}

fn agents(_: Supervisor, request: Request) -> TeamAgents {
  (period, team) = parameters.read_all(request, given => (given.period(), given.team()))
  (window, now) = (settings.Given<Window>.get().value, Clock.now())
  database.read(request, state => team_report.agents(state, team, period, window, now))
}

fn agent(figures_of: FiguresOf, request: Request, period: Period) -> AgentReport {
  (window, now) = (settings.Given<Window>.get().value, Clock.now())
  database.read(request, state => agent_report.report(state, figures_of.agent, period, window, now))
}

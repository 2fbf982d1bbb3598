// The routes by which a supervisor looks at single calls.
import error
import json { Json }
import server/http { Request }
import server/verbs { Verbs }
import ./access { Supervisor }
import ./calls { Call, Leg }
import ./units { Minutes }
import ./codes { Outcome, Reason }
import ./names { Name, Team }
import ./state { database }

pub fn add_routes(edit router: http.Router<Text>) { router.read("GET /calls/:id", show_call) }

data CallView {
  id: Text,
  booking: Text?,
  reason: Reason?,
  outcome: Outcome?,
  agent: Name,
  team: Team,
  minutes: Minutes,
  legs: List<Leg>,
}

CallView is Json { writes_null = true }

fn call_view(call: Call) -> CallView {
  CallView {
    id: call.id,
    booking: call.booking.map(it => Text(it)),
    reason: call.reason,
    outcome: call.outcome,
    agent: call.last_leg.agent,
    team: call.last_leg.team,
    minutes: units.minutes(call.handle_time()),
    legs: call.legs,
  }
}

fn show_call(_: Supervisor, request: Request, id: Name) -> CallView {
  database.read(request, state => call_view(error.found(state.call(id))))
}

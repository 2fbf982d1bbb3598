// The routes by which a supervisor looks at single calls, problems and bookings.
import error
import format
import json { Json }
import server/http { Request }
import server/verbs { Verbs }
import ./access { Supervisor }
import ./assessments { Verdict }
import ./calls { Call, Leg }
import ./units { Minutes }
import ./codes { Outcome, Reason }
import ./flights { FlightChange }
import ./history
import ./names { Booking, Name, Reference, Team }
import ./problems { Problem, Status, Window }
import ./reads
import ./state { database, State }

pub fn add_routes(edit router: http.Router<Text>) {
  router.read("GET /calls/:id", show_call)
  router.read("GET /calls/:id/problem", show_problem)
  router.read("GET /bookings/:reference/problems", list_for_booking)
}

data TransferView is Json { id: Name, leg: format.Flat<Leg> }

data CallView {
  id: Text,
  booking: Text?,
  reason: Reason?,
  outcome: Outcome?,
  agent: Name,
  team: Team,
  minutes: Minutes,
  legs: List<Leg>,
  set_aside: List<TransferView>,
}

CallView is Json { writes_null = true }

fn call_view(state: State, call: Call) -> CallView {
  CallView {
    id: call.id,
    booking: call.booking.map(it => Text(it)),
    reason: call.reason,
    outcome: call.outcome,
    agent: call.last_leg.agent,
    team: call.last_leg.team,
    minutes: units.minutes(call.handle_time()),
    legs: call.legs,
    set_aside: state.set_aside(call)
      .map(it => TransferView { id: it.id, leg: format.Flat(it.leg) }),
  }
}

fn show_call(_: Supervisor, request: Request, id: Name) -> CallView {
  database.read(request, state => call_view(state, error.found(state.call(id))))
}

data AssessedCallView is Json { call: format.Flat<CallView>, verdict: Verdict }

// A problem's id is that of its first call.
data ProblemView {
  id: Text,
  status: Status,
  disruption: FlightChange?,
  minutes: Minutes,
  calls: List<AssessedCallView>,
}

ProblemView is Json { writes_null = true }

fn problem_view(state: State, problem: Problem, window: Window, now: Moment) -> ProblemView {
  // What a supervisor is shown is the problem's own status, and each of its calls with its verdict.
  claim result.status == problem.status(window, now)
  claim result.calls.size == problem.calls.size
  claim every i in 0..result.calls.size {
    result.calls[i].call.value.id == problem.calls[i].id
      and result.calls[i].verdict == assessments.verdict(problem, i, window, now)
  }

  assessed = assessments.assessments_in(problem, window, now)
  ProblemView {
    id: problem.first_call().id,
    status: problem.status(window, now),
    disruption: problem.disruption,
    minutes: units.minutes(problem.handle_time()),
    calls: List.filled_by(assessed.size, i => AssessedCallView {
      call: format.Flat(call_view(state, problem.calls[i])),
      verdict: assessed[i].verdict,
    }),
  }
}

fn show_problem(_: Supervisor, request: Request, id: Name) -> ProblemView {
  reads.as_of_now(request, (state, window, now) => {
    problem = history.problem_with(state, error.found(state.call(id)), window)
    problem_view(state, problem, window, now)
  })
}

data ChangeView is Json { id: Text, change: format.Flat<FlightChange> }

fn change_views(state: State, booking: Booking) -> List<ChangeView> {
  // These are all of the booking's stored flight changes, each with its id, and no other booking's.
  claim every shown in result {
    state.flight_changes.row((Text(booking), shown.id)) == shown.change.value
  }

  claim every id: Text {
    if state.flight_changes.row((Text(booking), id)) is not none { result.any(it => it.id == id) }
  }

  // Each is there once, oldest first, and then by id.
  claim result.all_distinct(it => it.id)
  claim result.map(it => (it.change.value.announced_at, it.id)).is_sorted()

  rows = state.flight_changes.all().under(Text(booking)).to_list()
  var views = rows.map(((key, change)) => ChangeView { id: key.1, change: format.Flat(change) })
  views.sort_by(view => (view.change.value.announced_at, view.id[..]))
  views
}

data BookingView is Json { problems: List<ProblemView>, flight_changes: List<ChangeView> }

fn list_for_booking(_: Supervisor, request: Request, reference: Reference) -> BookingView {
  booking = names.booking(reference)
  reads.as_of_now(request, (state, window, now) => {
    var found = history.problems_in(state, :on(booking), window)
    found.sort_by(problem => problem.first_call().started_at)
    BookingView {
      problems: found.map(problem => problem_view(state, problem, window, now)),
      flight_changes: change_views(state, booking),
    }
  })
}

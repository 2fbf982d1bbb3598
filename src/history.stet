// Finds problems in the stored calls. Problems aren't stored, so whatever is posted late or
// corrected is taken into account at the next read, and the order of arrival can't matter.
import ./calls { Call }
import ./names { Booking }
import ./periods { Period }
import ./problems { Problem, Window }
import ./state { State }

pub fn problems_of(state: State, booking: Booking, window: Window) -> List<Problem> {
  rows = state.calls.all_with_key(it => it.booking, Text(booking))
  changes = state.flight_changes.all().under(Text(booking)).values()
  problems.chain(rows.map(row => indexed_call(row.key(), row.value())), changes, window)
}

fn indexed_call(id: Str, posted: calls.Posted) -> Call {
  posted.call(id) else panic("only a call that has been posted is in an index")
}

// The problems of the call's booking, or just its own if it has no booking.
fn problems_around(state: State, call: Call, window: Window) -> List<Problem> {
  booking = call.booking else return problems.chain([call], [], window)
  problems_of(state, booking, window)
}

pub fn problem_with(state: State, call: Call, window: Window) -> Problem {
  around = problems_around(state, call, window)
  around.first_where(problem => problem.calls.any(other => other.id == call.id))
    else panic("every call belongs to a problem")
}

// The ids of the calls that began in the period.
pub fn calls_in(state: State, period: Period) -> List<Text> {
  state.calls.all_by(it => it.started_at).from(period.start()).before(period.end()).keys()
}

// Those of them that the agent was on.
pub fn calls_with(state: State, agent: Str, period: Period) -> List<Text> {
  state.calls
    .all_by(it => it.agent_and_start)
    .from((agent, period.start()))
    .before((agent, period.end()))
    .keys()
}

// Visits each problem that has one of these calls, once and whole. It also visits their bookings'
// other problems, so `visit` has to pick out what it wants.
pub fn each_problem(state: State, call_ids: [Text], window: Window, visit: fn(Problem)) {
  var seen = Set<Booking>()
  for id in call_ids {
    call = state.call(id) else panic("only a call that has been posted is in an index")
    if call.booking is some(booking) {
      if seen.has(booking) { continue }
      seen.add(booking)
    }

    for problem in problems_around(state, call, window) { visit(problem) }
  }
}

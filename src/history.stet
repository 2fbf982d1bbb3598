// Finds problems in the stored calls. Problems aren't stored, so whatever is posted late or
// corrected is taken into account at the next read, and the order of arrival can't matter.
import server/store
import ./calls { Call, Posted }
import ./names { Booking }
import ./periods { Period }
import ./problems { Problem, Window }
import ./state { State }

pub fn problems_of(state: State, booking: Booking, window: Window) -> List<Problem> {
  rows = state.calls.all_with_key(it => it.booking, Text(booking))
  changes = state.flight_changes.all().under(Text(booking)).values()
  problems.chain(rows.map(row => indexed_call(row.key(), row.value())), changes, window)
}

fn indexed_call(id: Str, posted: Posted) -> Call {
  posted.call(id) else panic("only a call that has been posted is in an index")
}

// The problems of the call's booking, or just its own if it has no booking.
fn problems_around(state: State, call: Call, window: Window) -> List<Problem> {
  booking = call.booking else return problems.chain([call], [], window)
  problems_of(state, booking, window)
}

pub fn problem_with(state: State, call: Call, window: Window) -> Problem {
  around = problems_around(state, call, window)
  around.first_where(problem => problem.calls.any(other => other.id == call.id))
    else panic("every call belongs to a problem")
}

type Walk<K: store.SavedKey> = store.Iter<Text, Posted, store.InMemory, store.ByIndex<K>>

// Visits each problem that has one of these calls, once and whole. It also visits their bookings'
// other problems, so `visit` has to pick out what it wants.
fn each_problem_around<K: store.SavedKey>(
  state: State,
  take rows: Walk<K>,
  window: Window,
  visit: fn(Problem),
) {
  var seen = Set<Booking>()
  for row in take rows {
    posted = row.value()
    if posted.booking is some(booking) {
      if seen.has(booking) { continue }
      seen.add(booking)
    }

    for problem in problems_around(state, indexed_call(row.key(), posted), window) {
      visit(problem)
    }
  }
}

// Visits at least the problems that have a call which began in the period.
pub fn each_problem(state: State, period: Period, window: Window, visit: fn(Problem)) {
  rows = state.calls.all_by(it => it.started_at).from(period.start()).before(period.end())
  each_problem_around(state, rows, window, visit)
}

// The same, for just the calls that the agent was on.
pub fn each_problem_with(
  state: State,
  agent: Str,
  period: Period,
  window: Window,
  visit: fn(Problem),
) {
  rows = state.calls
    .all_by(it => it.agent_and_start)
    .from((agent, period.start()))
    .before((agent, period.end()))
  each_problem_around(state, rows, window, visit)
}

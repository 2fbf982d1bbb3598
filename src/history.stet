// Finds problems in the stored calls. Problems aren't stored, so whatever is posted late or
// corrected is taken into account at the next read, and the order of arrival can't matter.
import ./calls { Call }
import ./names { Booking }
import ./problems { Problem, Window }
import ./state { State }

pub fn problems_of(state: State, booking: Booking, window: Window) -> List<Problem> {
  rows = state.calls.all_with_key(it => it.booking, Text(booking))
  changes = state.flight_changes.all().under(Text(booking)).values()
  problems.chain(rows.map(row => indexed_call(row.key(), row.value())), changes, window)
}

fn indexed_call(id: Str, posted: calls.Posted) -> Call {
  posted.call(id) else panic("only a call that has been posted is in an index")
}

// The problems of the call's booking, or just its own if it has no booking.
fn problems_around(state: State, call: Call, window: Window) -> List<Problem> {
  booking = call.booking else return problems.chain([call], [], window)
  problems_of(state, booking, window)
}

pub fn problem_with(state: State, call: Call, window: Window) -> Problem {
  around = problems_around(state, call, window)
  around.first_where(problem => problem.calls.any(other => other.id == call.id))
    else panic("every call belongs to a problem")
}

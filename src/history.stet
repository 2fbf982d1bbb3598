// Finds problems in the stored calls. Problems aren't stored, so whatever is posted late or
// corrected is taken into account at the next read, and the order of arrival can't matter.
part fairness, proofs/history

import ./assessments { AssessedCall, AssessedProblem, calls_of }
import ./calls { Call, Posted }
import ./flights { FlightChange }
import ./names { Booking }
import ./periods { Period }
import ./problems { Problem, Window }
import ./state { State }

// The calls that might be linked: all of a booking's, or one that has no booking.
pub type Group = on(Booking) | lone(id: Text)

fn group_with(id: Str, booking: Booking?) -> Group {
  if booking is some(known) { :on(known) } else { :lone(id) }
}

pub fn group_of(call: Call) -> Group { group_with(call.id, call.booking) }

pub fn problems_in(state: State, group: Group, window: Window) -> List<Problem> {
  spec chained = result.flat_map(problem => problem.calls)
  spec changes = changes_in(state, group)

  // Each of the group's stored calls is in exactly one problem, and no other call is in any.
  claim every call: Call {
    chained.has(call) == (state.has_call(call) and group_of(call) == group)
  }

  claim chained.all_distinct(call => call.id)

  // They're linked as `chain` says, given all of the booking's stored flight changes.
  claim every problem in result {
    problem.is_unbroken(changes)
      and problem.is_linked(changes, window)
      and problem.has_right_cause(changes, window)
  }

  claim every j in 0..result.size {
    every i in 0..j { result[i].is_apart_from(result[j], changes, window) }
  }

  calls = calls_in(state, group)
  prove every call in calls { call.booking == calls[0].booking }
  problems.chain(calls, changes_in(state, group), window)
}

// Whether it has the verdict, the kind and the times that its place in a stored problem gives it.
pub spec fn is_assessed_in_its_problem(
  assessed: AssessedCall,
  state: State,
  window: Window,
  now: Moment,
) -> Bool {
  opaque
  any problem in problems_in(state, group_of(assessed.call), window) {
    any position in 0..problem.calls.size { assessed.is_at(problem, position, window, now) }
  }
}

// The group's problems, with what came of each of their calls.
pub fn assessed_in(
  state: State,
  group: Group,
  window: Window,
  now: Moment,
) -> List<AssessedProblem> {
  // Each of the group's stored calls is assessed once, and no other is.
  spec calls = calls_of(result).map(it => it.call)
  claim every call: Call {
    calls.has(call) == (state.has_call(call) and group_of(call) == group)
  }

  claim calls.all_distinct(call => call.id)

  claim every assessed in calls_of(result) {
    is_assessed_in_its_problem(assessed, state, window, now)
  }

  claim every assessed in calls_of(result) { is_fair(assessed, state, window, now) }

  // Each has just the calls of one of the group's problems, in their order.
  claim every it in result {
    problems_in(state, group, window)
      .any(problem => problem.calls == it.calls.map(assessed => assessed.call))
  }

  chained = problems_in(state, group, window)
  spec found = chained
  spec changes = changes_in(state, group)
  all = assessments.assess_all(chained, window, now)
  proof calls_are_fair(calls_of(all), found, state, group, changes, window, now)
  all
}

fn calls_in(state: State, group: Group) -> List<Call> {
  claim every call: Call {
    result.has(call) == (state.has_call(call) and group_of(call) == group)
  }

  claim result.all_distinct(call => call.id)

  match group {
    :on(booking) => calls_on(state, booking)
    :lone(id) => if state.call(id) is some(call) and call.booking is none { [call] } else { [] }
  }
}

fn calls_on(state: State, booking: Booking) -> List<Call> {
  claim every call in result { state.has_call(call) and call.booking == booking }
  claim every call: Call {
    if state.has_call(call) and call.booking == booking { result.has(call) }
  }

  claim result.all_distinct(call => call.id)

  rows = state.calls.all_with_key(it => it.booking, Text(booking)).to_list()
  calls = calls_from(rows)
  prove every call: Call {
    if state.has_call(call) and call.booking == booking { calls.has(call) }
  } by {
    prove rows.any(row => row.0 == call.id)
  }

  calls
}

fn calls_from(rows: [(Text, Posted)]) -> List<Call> {
  claim result.size == rows.size
  claim every i, (id, posted) in rows {
    posted.call(id) == result[i] and result[i].id == id and result[i].booking == posted.booking
  }

  var calls = List<Call>()
  for (id, posted) in rows {
    calls.push(posted.call(id) else panic("only a call that has been posted is in an index"))
  }

  calls
}

fn changes_in(state: State, group: Group) -> List<FlightChange> {
  // These are all of the booking's stored flight changes, and no other booking's.
  claim every change: FlightChange {
    result.has(change) == (group is :on(booking) and state.has_change(booking, change))
  }

  :on(booking) = group else return []
  state.flight_changes.all().under(Text(booking)).values()
}

pub fn problem_with(state: State, call: Call, window: Window) -> Problem {
  claim problems_in(state, group_of(call), window).has(result)
  claim result.calls.any(other => other.id == call.id)

  around = problems_in(state, group_of(call), window)
  around.first_where(problem => problem.calls.any(other => other.id == call.id))
    else panic("every call belongs to a problem")
}

// The groups that have a call which began in the period. They may have other calls too.
pub fn groups_in(state: State, period: Period) -> List<Group> {
  claim result.all_distinct(group => group)
  claim every call: Call {
    if state.has_call(call) and period.has(call.started_at) { result.has(group_of(call)) }
  }

  var groups = Set<Group>()
  for row in state.calls.all_by(it => it.started_at).from(period.start()).before(period.end()) {
    invariant every id: Text {
      if state.calls.row(id) is some(posted)
          and posted.first_leg is some(first)
          and period.has(first.started_at) {
        groups.has(group_with(id, posted.booking)) or _rest.rows_left().has(id)
      }
    }

    groups.add(group_with(row.key(), row.value().booking))
  }

  groups.into_list()
}

// The same, for just the calls that name the agent, even if only in a transfer that's set aside.
pub fn groups_with(state: State, agent: Str, period: Period) -> List<Group> {
  claim result.all_distinct(group => group)

  rows = state.calls
    .all_by(it => it.agent_and_start)
    .from((agent, period.start()))
    .before((agent, period.end()))
  var groups = Set<Group>()
  for row in take rows { groups.add(group_with(row.key(), row.value().booking)) }
  groups.into_list()
}

// The assessed calls of all these groups, one group after another.
pub spec fn assessed_in_all(
  state: State,
  groups: [Group],
  window: Window,
  now: Moment,
) -> [AssessedCall] {
  groups.flat_map(group => calls_of(assessed_in(state, group, window, now)))
}

// The supervisors' reports are proved to add up those of these calls that began in the period.
pub spec fn assessed_around(
  state: State,
  period: Period,
  window: Window,
  now: Moment,
) -> [AssessedCall] {
  assessed_in_all(state, groups_in(state, period), window, now)
}

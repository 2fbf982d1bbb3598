// Why a call's place in its problem gives it a fair verdict, and why a period has each call once.
part of history

// What `problems_in` and `changes_in` claim of their results.
spec fn are_problems_of(
  found: [Problem],
  state: State,
  group: Group,
  changes: [FlightChange],
  window: Window,
) -> Bool {
  chained = found.flat_map(problem => problem.calls)
  (every call: Call {
    chained.has(call) == (state.has_call(call) and group_of(call) == group)
  })
    and chained.all_distinct(call => call.id)
    and are_changes_of(changes, state, group)
    and (every problem in found {
      problem.is_unbroken(changes) and problem.is_linked(changes, window)
    })
    and every j in 0..found.size {
      every i in 0..j { found[i].is_apart_from(found[j], changes, window) }
    }
}

spec fn are_changes_of(changes: [FlightChange], state: State, group: Group) -> Bool {
  every change: FlightChange {
    changes.has(change) == (group is :on(booking) and state.has_change(booking, change))
  }
}

// The calls are different stored ones, and each repeats all of those before it.
spec fn are_repeats(calls: [Call], state: State) -> Bool {
  opaque
  every j in 0..calls.size {
    every i in 0..j { is_repeat(calls[j], calls[i], state) }
  }
}

spec fn are_prompt(calls: [Call], state: State, window: Window) -> Bool {
  opaque
  every j in 1..calls.size {
    any i in 0..j { is_prompt_repeat(calls[j], calls[i], state, window) }
  }
}

// They include every stored call that's linked to one of them.
spec fn are_complete(calls: [Call], state: State, window: Window) -> Bool {
  opaque
  every call in calls {
    every other: Call {
      if is_prompt_repeat(other, call, state, window)
          or is_prompt_repeat(call, other, state, window) {
        calls.has(other)
      }
    }
  }
}

spec fn is_stored_problem(problem: Problem, state: State, window: Window) -> Bool {
  are_repeats(problem.calls, state)
    and are_prompt(problem.calls, state, window)
    and are_complete(problem.calls, state, window)
}

proof fn repeat_is_as_chained(
  later: Call,
  earlier: Call,
  state: State,
  group: Group,
  changes: [FlightChange],
) {
  require are_changes_of(changes, state, group), group_of(earlier) == group
  claim is_repeat(later, earlier, state)
    == (state.has_call(earlier)
      and state.has_call(later)
      and later.id != earlier.id
      and problems.share_a_matter(earlier, later)
      and earlier.started_at <= later.started_at
      and not problems.is_disrupted(earlier, later, changes))
}

proof fn each_has_distinct_calls(found: [Problem]) {
  require found.flat_map(problem => problem.calls).all_distinct(call => call.id)
  claim every problem in found { problem.calls.all_distinct(call => call.id) }

  if found.size > 0 { each_has_distinct_calls(found[..found.size - 1]) }
}

proof fn problem_is_stored(
  found: [Problem],
  at: Int,
  state: State,
  group: Group,
  changes: [FlightChange],
  window: Window,
) {
  require are_problems_of(found, state, group, changes, window), 0 <= at < found.size
  claim is_stored_problem(found[at], state, window)

  each_has_distinct_calls(found)
  calls_are_repeats(found[at], state, group, changes, window)
  calls_are_complete(found, at, state, group, changes, window)
}

proof fn calls_are_repeats(
  problem: Problem,
  state: State,
  group: Group,
  changes: [FlightChange],
  window: Window,
) {
  require are_changes_of(changes, state, group), problem.calls.all_distinct(call => call.id)
  require every call in problem.calls { state.has_call(call) and group_of(call) == group }
  require problem.is_unbroken(changes), problem.is_linked(changes, window)
  claim are_repeats(problem.calls, state) and are_prompt(problem.calls, state, window)

  calls = problem.calls
  prove every j in 0..calls.size {
    every i in 0..j { is_repeat(calls[j], calls[i], state) }
  } by {
    repeat_is_as_chained(calls[j], calls[i], state, group, changes)
  }
}

proof fn calls_are_complete(
  found: [Problem],
  at: Int,
  state: State,
  group: Group,
  changes: [FlightChange],
  window: Window,
) {
  require are_problems_of(found, state, group, changes, window), 0 <= at < found.size
  claim are_complete(found[at].calls, state, window)

  calls = found[at].calls
  prove every call in calls { state.has_call(call) and group_of(call) == group }
  prove every call in calls {
    every other: Call {
      if is_prompt_repeat(other, call, state, window)
          or is_prompt_repeat(call, other, state, window) {
        calls.has(other)
      }
    }
  } by {
    prove group_of(other) == group and state.has_call(other)

    // If `call` came first, `chain` takes the two for a follow-up, so it can't have kept them
    // apart.
    repeat_is_as_chained(other, call, state, group, changes)

    // The same goes if `other` did.
    repeat_is_as_chained(call, other, state, group, changes)
    prove problems.follows_up(other, call, changes, window)
      or problems.follows_up(call, other, changes, window)
    prove any problem in found { problem.calls.has(other) }
  }
}

proof fn call_is_fair(
  assessed: AssessedCall,
  problem: Problem,
  position: Int,
  state: State,
  window: Window,
  now: Moment,
) {
  require is_stored_problem(problem, state, window), assessed.is_at(problem, position, window, now)
  claim is_fair(assessed, state, window, now)

  prove if position + 1 < problem.calls.size {
    is_repeat(problem.calls[position + 1], assessed.call, state)
  }

  call_begins_fairly(assessed, problem.calls, position, state, window)
}

// This is a lemma of its own because the proof is slow with a verdict's facts in view.
proof fn call_begins_fairly(
  assessed: AssessedCall,
  calls: [Call],
  position: Int,
  state: State,
  window: Window,
) {
  require are_repeats(calls, state), are_prompt(calls, state, window)
  require are_complete(calls, state, window), 0 <= position < calls.size
  require assessed.call == calls[position], assessed.is_first == (position == 0)
  claim begins_fairly(assessed, state, window)
}

proof fn calls_are_fair(
  all: [AssessedCall],
  found: [Problem],
  state: State,
  group: Group,
  changes: [FlightChange],
  window: Window,
  now: Moment,
) {
  require are_problems_of(found, state, group, changes, window)
  require every assessed in all {
    any problem in found {
      any position in 0..problem.calls.size { assessed.is_at(problem, position, window, now) }
    }
  }

  claim every assessed in all { is_fair(assessed, state, window, now) }

  prove every assessed in all { is_fair(assessed, state, window, now) } by {
    prove every at in 0..found.size {
      every position in 0..found[at].calls.size {
        if assessed.is_at(found[at], position, window, now) {
          is_fair(assessed, state, window, now)
        }
      }
    } by {
      problem_is_stored(found, at, state, group, changes, window)
      call_is_fair(assessed, found[at], position, state, window, now)
    }
  }
}

pub proof fn period_has_each_call_once(state: State, period: Period, window: Window, now: Moment) {
  require groups_in(state, period) returns _
  require every group in groups_in(state, period) {
    assessed_in(state, group, window, now) returns _
  }

  // Those are the stored calls that began in the period, each once, and each with a fair verdict.
  spec all =
    assessed_around(state, period, window, now).filter(it => period.has(it.call.started_at))
  claim every call: Call {
    all.any(it => it.call == call) == (state.has_call(call) and period.has(call.started_at))
  }

  claim all.all_distinct(it => it.call.id)
  claim every assessed in all { is_assessed_in_its_problem(assessed, state, window, now) }
  claim every assessed in all { is_fair(assessed, state, window, now) }

  groups_have_each_call_once(state, groups_in(state, period), window, now)
}

pub proof fn groups_have_each_call_once(
  state: State,
  groups: [Group],
  window: Window,
  now: Moment,
) {
  require groups.all_distinct(group => group)
  require every group in groups { assessed_in(state, group, window, now) returns _ }

  spec all = assessed_in_all(state, groups, window, now)
  claim every call: Call {
    all.any(it => it.call == call) == (state.has_call(call) and groups.has(group_of(call)))
  }

  claim all.all_distinct(it => it.call.id)
  claim every assessed in all { is_assessed_in_its_problem(assessed, state, window, now) }
  claim every assessed in all { is_fair(assessed, state, window, now) }

  if groups.last() is some(last) {
    groups_have_each_call_once(state, groups[..groups.size - 1], window, now)
    before = assessed_in_all(state, groups[..groups.size - 1], window, now)
    added = calls_of(assessed_in(state, last, window, now))
    prove all == before + added
    prove every assessed in before {
      state.has_call(assessed.call) and group_of(assessed.call) != last
    }

    prove every assessed in added {
      state.has_call(assessed.call) and group_of(assessed.call) == last
    }
  }
}

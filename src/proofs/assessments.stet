// What follows from the way that verdicts are given.
part of assessments

// The reports count a problem as resolved on its first call if that call is settled. That's exactly
// if it's the only one, and the problem is resolved.
pub proof fn settled_first_call_resolves_its_problem(
  problem: Problem,
  changes: [FlightChange],
  window: Window,
  now: Moment,
) {
  require problem.is_linked(changes, window)
  claim (verdict(problem, 0, window, now) is :settled)
    == (problem.calls.size == 1 and problem.status(window, now) is :resolved)
}

// Outside the money topic, the payment window has no say in anything that makes a problem: which
// calls are in it, its disruption, its status or its verdicts.
pub proof fn only_money_has_a_payment_window(
  problem: Problem,
  changes: [FlightChange],
  window: Window,
  other: Window,
  now: Moment,
) {
  require problem.is_unbroken(changes), problem.calls[0].reason?.topic != :money
  require window.ordinary_length == other.ordinary_length

  claim every ours in problem.calls {
    every call: Call {
      problems.follows_up(call, ours, changes, window)
          == problems.follows_up(call, ours, changes, other)
        and problems.follows_up(ours, call, changes, window)
          == problems.follows_up(ours, call, changes, other)
    }
  }

  claim problem.has_right_cause(changes, window) == problem.has_right_cause(changes, other)
  claim problem.status(window, now) == problem.status(other, now)
  claim every i in 0..problem.calls.size {
    verdict(problem, i, window, now) == verdict(problem, i, other, now)
  }
}

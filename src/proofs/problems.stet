// Why `chain` keeps its claims. Once a call has failed to follow up a problem, no later one can.
part of problems

// The order in which `chain` takes calls.
spec fn comes_before(a: Call, b: Call) -> Bool {
  topic_number(a) < topic_number(b)
    or (topic_number(a) == topic_number(b) and a.started_at <= b.started_at)
}

spec fn Problem.comes_before(self, call: Call) -> Bool {
  every ours in @calls { comes_before(ours, call) }
}

// `chain` is past the problem when it reaches `call`, which follows up none of its calls.
spec fn Problem.is_cut_off_from(self, call: Call, changes: [FlightChange], window: Window) -> Bool {
  every ours in @calls {
    comes_before(ours, call) and not follows_up(call, ours, changes, window)
  }
}

spec fn are_cut_off(problems: [Problem], changes: [FlightChange], window: Window) -> Bool {
  every j in 0..problems.size {
    every i in 0..j {
      every call in problems[j].calls { problems[i].is_cut_off_from(call, changes, window) }
    }
  }
}

// The code tests a call against a problem's first call and the two whose windows end last, which is
// the same as testing it against each call.
proof fn follow_up_is_of_a_call(
  problem: Problem,
  call: Call,
  changes: [FlightChange],
  window: Window,
) {
  require problem.is_unbroken(changes), problem.comes_before(call)
  claim if problem.is_followed_up_by(call, changes, window) {
    any earlier in problem.calls { follows_up(call, earlier, changes, window) }
  }

  claim if problem.is_followed_up_by(call, changes, window) {
    every earlier in problem.calls {
      share_a_matter(earlier, call)
        and earlier.started_at <= call.started_at
        and not is_disrupted(earlier, call, changes)
    }
  }

  claim if not problem.is_followed_up_by(call, changes, window) {
    problem.is_cut_off_from(call, changes, window)
  }
}

proof fn stays_linked(
  was: Problem,
  problem: Problem,
  call: Call,
  changes: [FlightChange],
  window: Window,
) {
  require was.is_linked(changes, window), problem.calls == was.calls + [call]
  require any earlier in was.calls { follows_up(call, earlier, changes, window) }
  claim problem.is_linked(changes, window)
}

proof fn stays_cut_off(
  problem: Problem,
  call: Call,
  next: Call,
  changes: [FlightChange],
  window: Window,
) {
  require problem.is_cut_off_from(call, changes, window)
  require comes_before(call, next), call.booking == next.booking
  claim problem.is_cut_off_from(next, changes, window)
}

proof fn cut_off_is_apart(problems: [Problem], changes: [FlightChange], window: Window) {
  require are_cut_off(problems, changes, window)
  claim every j in 0..problems.size {
    every i in 0..j { problems[i].is_apart_from(problems[j], changes, window) }
  }
}

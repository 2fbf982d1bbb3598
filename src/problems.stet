// How a booking's calls are chained into problems.
part windows, links, proofs/problems

import json { Json }
import ./calls { Call }
import ./flights { FlightChange }

// `calls` are in the order that they began. `disruption` is the one that is taken to have prompted
// the problem.
pub type Problem {
  pub readonly calls: List<Call>,
  pub readonly disruption: FlightChange?,

  // Two positions in `calls`, which are only kept to make `has_lapsed` quick. Calls can overlap, as
  // when two passengers on a booking ring at once, so the last to begin isn't always the last to
  // end.
  last_to_end: Size,
  last_payment_to_end: Size?,
}
  claim @calls.size >= 1
  claim @last_to_end < @calls.size
    and every call in @calls { call.ended_at() <= @calls[@last_to_end].ended_at() }
  claim if @last_payment_to_end is some(last) {
    last < @calls.size and is_about_payment(@calls[last]) and every call in @calls {
      not is_about_payment(call) or call.ended_at() <= @calls[last].ended_at()
    }
  } else {
    every call in @calls { not is_about_payment(call) }
  }

fn Problem.new(first: Call, changes: [FlightChange], window: Window) -> Problem {
  claim result.calls == [first] and result.has_right_cause(changes, window)

  recent = changes.filter(change => {
    change.could_prompt(first.started_at)
      and first.started_at - change.announced_at <= window.disruption_look_back()
  })

  Problem {
    calls: [first],
    disruption: recent.max_by(change => change.announced_at),
    last_to_end: 0,
    last_payment_to_end: if first.is_payment() { 0 } else { none },
  }
}

fn Problem.add(edit self, call: Call) {
  if call.ended_at() > @calls[@last_to_end].ended_at() { @last_to_end = @calls.size }
  if call.is_payment()
      and (@last_payment_to_end is not some(last) or call.ended_at() > @calls[last].ended_at()) {
    @last_payment_to_end = @calls.size
  }

  @calls.push(call)
}

pub fn Problem.first_call(self) -> read Call { @calls[0] }

pub fn Problem.into_calls(take self) -> List<Call> { take @calls }

// Without a booking and a reason, nothing can be linked to a call.
fn is_tracked(call: Call) -> Bool { call.booking is not none and call.reason is not none }

pub fn Problem.is_tracked(self) -> Bool { is_tracked(@first_call()) }

fn are_related(a: Call, b: Call) -> Bool {
  is_tracked(a) and a.booking == b.booking and a.reason?.topic == b.reason?.topic
}

fn Problem.is_followed_up_by(self, call: Call, changes: [FlightChange], window: Window) -> Bool {
  first = @first_call()
  are_related(first, call)
    and not @has_lapsed(window, call.started_at)
    and not changes.any(change => change.intervenes(first.started_at, call.started_at))
}

// Chains one booking's calls, given the changes to its flights. Both may be in any order. The
// problems come back topic by topic.
pub fn chain(calls: [Call], changes: [FlightChange], window: Window) -> List<Problem> {
  // Every call belongs to exactly one problem.
  claim is_permutation(result.flat_map(problem => problem.calls), calls)

  // Calls are only linked if they share a booking and a topic.
  claim every problem in result {
    every i in 1..problem.calls.size {
      problem.calls[i].booking is not none
        and problem.calls[i].booking == problem.calls[0].booking
        and problem.calls[i].reason is not none
        and problem.calls[i].reason?.topic == problem.calls[0].reason?.topic
    }
  }

  // Calls on either side of a cancellation, or any other disruption, are never in the same problem.
  claim every problem in result {
    every change in changes {
      every earlier in problem.calls {
        every later in problem.calls {
          not (change.kind is not :requested
            and earlier.started_at < change.announced_at <= later.started_at)
        }
      }
    }
  }

  // A call that began up to 30 minutes before a cancellation was announced is never in a problem
  // with another that began before the announcement, so it can't count against that one's agent.
  claim every problem in result {
    every change in changes {
      every i, prompted in problem.calls {
        every j, other in problem.calls {
          not (i != j
            and change.kind is :cancellation
            and 0s <= change.announced_at - prompted.started_at <= 30m
            and other.started_at < change.announced_at)
        }
      }
    }
  }

  // Those three hold of any two calls in a problem, which are in the order that they began.
  claim every problem in result { problem.is_unbroken(changes) }

  // A call is only linked to those before it if it follows one of them up.
  claim every problem in result { problem.is_linked(changes, window) }

  // No link is missed.
  claim if every call in calls { call.booking == calls[0].booking } {
    every j in 0..result.size {
      every i in 0..j { result[i].is_apart_from(result[j], changes, window) }
    }
  }

  // A problem is put down to a disruption exactly if there was a recent one in time to prompt it.
  claim every problem in result { problem.has_right_cause(changes, window) }

  // In this order, a call can only follow up the latest problem.
  ordered =
    calls.sorted_by(call => (topic_number(call), call.started_at, call.ended_at(), call.id[..]))
  spec is_one_booking = every call in calls { call.booking == calls[0].booking }
  var problems = List<Problem>()
  for done, call in ordered {
    invariant problems.flat_map(problem => problem.calls) == ordered[..done]
    invariant if problems.last() is some(latest) and done < ordered.size {
      latest.comes_before(ordered[done])
    }

    // No call follows up a problem that was left behind before it was reached.
    invariant if is_one_booking { are_cut_off(problems, changes, window) }
    invariant if is_one_booking and problems.last() is some(latest) {
      latest.calls[0].booking == calls[0].booking
    }

    add_next(edit problems, call, changes, window)
  }

  proof if is_one_booking { cut_off_is_apart(problems, changes, window) }
  problems
}

// Adds the call to the latest problem, or starts a new one with it.
fn add_next(edit problems: List<Problem>, call: Call, changes: [FlightChange], window: Window) {
  proved require every problem in problems { problem.is_unbroken(changes) }
  proved require every problem in problems { problem.is_linked(changes, window) }
  proved require if problems.last() is some(latest) { latest.comes_before(call) }

  claim problems.flat_map(it => it.calls) == (old problems).flat_map(it => it.calls) + [call]
  claim every problem in problems { problem.is_unbroken(changes) }
  claim every problem in problems { problem.is_linked(changes, window) }
  claim if every problem in old problems { problem.has_right_cause(changes, window) } {
    every problem in problems { problem.has_right_cause(changes, window) }
  }

  claim problems.last() is some(latest)
    and latest.comes_before(call)
    and latest.calls[0].booking == call.booking
  claim if are_cut_off(old problems, changes, window)
      and ((old problems).last() is not some(latest) or latest.calls[0].booking == call.booking) {
    are_cut_off(problems, changes, window)
  }

  if problems.last() is some(latest) {
    proof follow_up_is_of_a_call(latest, call, changes, window)
    proof if are_cut_off(problems, changes, window) and latest.calls[0].booking == call.booking {
      prove every i in 0..problems.size - 1 {
        problems[i].is_cut_off_from(call, changes, window)
      } by {
        stays_cut_off(problems[i], latest.calls[0], call, changes, window)
      }
    }
  }

  if problems.last() is some(latest) and latest.is_followed_up_by(call, changes, window) {
    spec before = latest
    problems[problems.size - 1].add(call)
    proof stays_linked(before, problems[problems.size - 1], call, changes, window)
  } else {
    problems.push(Problem(call, changes, window))
  }
}

fn topic_number(call: Call) -> Int {
  if call.reason is some(reason) { Int(reason.topic) } else { -1 }
}

// The time that agents have spent on it so far.
pub fn Problem.handle_time(self) -> Duration { @calls.sum(call => call.handle_time()) }

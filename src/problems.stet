// How a booking's calls are chained into problems, and when a problem is resolved.
part links, proofs/problems

import json { Json }
import ./calls { Call }
import ./flights { FlightChange }

// How long after a call the customer's next one still counts as ringing again. That's
// `payment_length` after a payment call, and `length` after any other.
pub data Window { length: Duration, payment_length: Duration } where 0s <= length <= payment_length

// A call at the very last moment of a window is still in it.
pub fn Window.has_passed(self, call: Call, at: Moment) -> Bool {
  at - call.ended_at() > if call.is_payment() { @payment_length } else { @length }
}

// `calls` are in the order that they began. They can overlap, as when two passengers on a booking
// ring at once, so the problem doesn't always end with its last call. `payments_ended_at` is when
// the last of its payment calls ended. `disruption` is the one that is taken to have prompted it.
pub type Problem {
  pub readonly calls: List<Call>,
  pub readonly ended_at: Moment,
  pub readonly payments_ended_at: Moment?,
  pub readonly disruption: FlightChange?,
}
  claim @calls.size >= 1
  claim every call in @calls { call.ended_at() <= @ended_at }
  claim any call in @calls { call.ended_at() == @ended_at }
  claim every call in @calls {
    if is_about_payment(call) { @payments_ended_at is some(end) and call.ended_at() <= end }
  }

  claim if @payments_ended_at is some(end) {
    any call in @calls { is_about_payment(call) and call.ended_at() == end }
  }

fn Problem.new(first: Call, changes: [FlightChange], window: Window) -> Problem {
  claim result.calls == [first] and result.has_right_cause(changes, window)

  recent = changes.filter(change => {
    change.could_prompt(first.started_at)
      and first.started_at - change.announced_at <= window.length
  })

  Problem {
    calls: [first],
    ended_at: first.ended_at(),
    payments_ended_at: if first.is_payment() { first.ended_at() } else { none },
    disruption: recent.max_by(change => change.announced_at),
  }
}

fn Problem.add(edit self, call: Call) {
  @ended_at = max(@ended_at, call.ended_at())
  if call.is_payment() {
    @payments_ended_at = max(@payments_ended_at else call.ended_at(), call.ended_at())
  }

  @calls.push(call)
}

// Whether the window of each of its calls has passed.
fn Problem.has_lapsed(self, window: Window, at: Moment) -> Bool {
  claim result == every call in @calls { at - call.ended_at() > window.length_after(call) }

  at - @ended_at > window.length
    and (@payments_ended_at is not some(end) or at - end > window.payment_length)
}

pub fn Problem.first_call(self) -> read Call { @calls[0] }

pub fn Problem.into_calls(take self) -> List<Call> { take @calls }

// Without a booking and a reason, nothing can be linked to a call.
fn is_tracked(call: Call) -> Bool { call.booking is not none and call.reason is not none }

fn are_related(a: Call, b: Call) -> Bool {
  is_tracked(a) and a.booking == b.booking and a.reason?.topic == b.reason?.topic
}

fn Problem.is_followed_up_by(self, call: Call, changes: [FlightChange], window: Window) -> Bool {
  first = @first_call()
  are_related(first, call)
    and not @has_lapsed(window, call.started_at)
    and not changes.any(change => change.intervenes(first.started_at, call.started_at))
}

// Chains one booking's calls, given the changes to its flights. Both may be in any order. The
// problems come back topic by topic.
pub fn chain(calls: [Call], changes: [FlightChange], window: Window) -> List<Problem> {
  // Every call belongs to exactly one problem.
  claim is_permutation(result.flat_map(problem => problem.calls), calls)

  // Calls are only linked if they share a booking and a topic.
  claim every problem in result {
    every i in 1..problem.calls.size {
      problem.calls[i].booking is not none
        and problem.calls[i].booking == problem.calls[0].booking
        and problem.calls[i].reason is not none
        and problem.calls[i].reason?.topic == problem.calls[0].reason?.topic
    }
  }

  // Calls on either side of a cancellation, or any other disruption, are never in the same problem.
  claim every problem in result {
    every change in changes {
      every earlier in problem.calls {
        every later in problem.calls {
          not (change.kind is not :requested
            and earlier.started_at < change.announced_at <= later.started_at)
        }
      }
    }
  }

  // A call that began up to 30 minutes before a cancellation was announced is never in a problem
  // with another that began before the announcement, so it can't count against that one's agent.
  claim every problem in result {
    every change in changes {
      every i, prompted in problem.calls {
        every j, other in problem.calls {
          not (i != j
            and change.kind is :cancellation
            and 0s <= change.announced_at - prompted.started_at <= 30m
            and other.started_at < change.announced_at)
        }
      }
    }
  }

  // Those three hold of any two calls in a problem, which are in the order that they began.
  claim every problem in result { problem.is_unbroken(changes) }

  // A call is only linked to those before it if it follows one of them up.
  claim every problem in result { problem.is_linked(changes, window) }

  // No link is missed.
  claim if every call in calls { call.booking == calls[0].booking } {
    every j in 0..result.size {
      every i in 0..j { result[i].is_apart_from(result[j], changes, window) }
    }
  }

  // A problem is put down to a disruption exactly if there was a recent one in time to prompt it.
  claim every problem in result { problem.has_right_cause(changes, window) }

  // In this order, a call can only follow up the latest problem.
  ordered =
    calls.sorted_by(call => (topic_number(call), call.started_at, call.ended_at(), call.id[..]))
  spec is_one_booking = every call in calls { call.booking == calls[0].booking }
  var problems = List<Problem>()
  for done, call in ordered {
    invariant problems.flat_map(problem => problem.calls) == ordered[..done]
    invariant if problems.last() is some(latest) and done < ordered.size {
      latest.comes_before(ordered[done])
    }

    // No call follows up a problem that was left behind before it was reached.
    invariant if is_one_booking { are_cut_off(problems, changes, window) }
    invariant if is_one_booking and problems.last() is some(latest) {
      latest.calls[0].booking == calls[0].booking
    }

    add_next(edit problems, call, changes, window)
  }

  proof if is_one_booking { cut_off_is_apart(problems, changes, window) }
  problems
}

// Adds the call to the latest problem, or starts a new one with it.
fn add_next(edit problems: List<Problem>, call: Call, changes: [FlightChange], window: Window) {
  proved require every problem in problems { problem.is_unbroken(changes) }
  proved require every problem in problems { problem.is_linked(changes, window) }
  proved require if problems.last() is some(latest) { latest.comes_before(call) }

  claim problems.flat_map(it => it.calls) == (old problems).flat_map(it => it.calls) + [call]
  claim every problem in problems { problem.is_unbroken(changes) }
  claim every problem in problems { problem.is_linked(changes, window) }
  claim if every problem in old problems { problem.has_right_cause(changes, window) } {
    every problem in problems { problem.has_right_cause(changes, window) }
  }

  claim problems.last() is some(latest)
    and latest.comes_before(call)
    and latest.calls[0].booking == call.booking
  claim if are_cut_off(old problems, changes, window)
      and ((old problems).last() is not some(latest) or latest.calls[0].booking == call.booking) {
    are_cut_off(problems, changes, window)
  }

  if problems.last() is some(latest) {
    proof follow_up_is_of_a_call(latest, call, changes, window)
    proof if are_cut_off(problems, changes, window) and latest.calls[0].booking == call.booking {
      prove every i in 0..problems.size - 1 {
        problems[i].is_cut_off_from(call, changes, window)
      } by {
        stays_cut_off(problems[i], latest.calls[0], call, changes, window)
      }
    }
  }

  if problems.last() is some(latest) and latest.is_followed_up_by(call, changes, window) {
    spec before = latest
    problems[problems.size - 1].add(call)
    proof stays_linked(before, problems[problems.size - 1], call, changes, window)
  } else {
    problems.push(Problem(call, changes, window))
  }
}

fn topic_number(call: Call) -> Int {
  if call.reason is some(reason) { Int(reason.topic) } else { -1 }
}

// The time that agents have spent on it so far.
pub fn Problem.handle_time(self) -> Duration { @calls.sum(call => call.handle_time()) }

pub type Status = open | resolved | untracked
pub Status is Json

pub fn Problem.status(self, window: Window, now: Moment) -> Status {
  // No problem is called resolved until the window of every one of its calls has passed.
  claim (result is :resolved)
    == (@calls[0].booking is not none
      and @calls[0].reason is not none
      and every call in @calls { now - call.ended_at() > window.length_after(call) })

  if not is_tracked(@first_call()) { return :untracked }
  if @has_lapsed(window, now) { :resolved } else { :open }
}

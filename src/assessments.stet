// What came of each call. Every call is assessed, but it's only judged once it's `settled` or
// `called_again`. The answer that its agent gave is its `Outcome`, which has no say in this.
part proofs/assessments

import json { Json }
import ./calls { Call }
import ./codes { Reason }
import ./flights { FlightChange }
import ./problems { Problem, Window }

// A call is `pending` until its own window has passed, even if the customer has already rung again.
// Failures are known sooner than successes, so counting them at once would make every recent
// period look bad.
pub type Verdict = settled | called_again | pending | untracked
pub Verdict is Json

// What a call is compared with: others for the same reason, in the same circumstances.
pub data Kind { reason: Reason?, after_disruption: Bool, handed_over: Bool }

// All that the figures need to know of a call. `total_time` is that of this call and all the later
// ones in its problem.
pub data Assessment { kind: Kind, verdict: Verdict, call_time: Duration, total_time: Duration }

pub fn verdict(problem: Problem, position: Size, window: Window, now: Moment) -> Verdict {
  require position < problem.calls.size

  spec own = problem.calls[position]
  spec is_tracked = problem.calls[0].booking is not none and problem.calls[0].reason is not none

  // Only a call that can't be followed is untracked. Any other waits for just its own window.
  claim (result is :untracked) == not is_tracked
  claim (result is :pending) == (is_tracked and now - own.ended_at() <= window.length_after(own))

  // It then counts against its agent exactly if the problem's next call began in that window.
  claim if result is :settled | :called_again {
    (result is :called_again)
      == (position + 1 < problem.calls.size
        and problem.calls[position + 1].started_at - own.ended_at() <= window.length_after(own))
  }

  call = problem.calls[position]
  if not problem.is_tracked() { return :untracked }
  if not window.has_passed(call, now) { return :pending }
  next = problem.calls.get(position + 1) else return :settled
  if window.has_passed(call, next.started_at) { :settled } else { :called_again }
}

// Whether it has the time of the call at that position, and for a first call, that of them all.
spec fn Assessment.has_times_of(self, problem: Problem, position: Int) -> Bool {
  0 <= position < problem.calls.size
    and @call_time == problem.calls[position].handle_time()
    and (position > 0 or @total_time == problem.calls.sum(call => call.handle_time()))
}

// Returns an assessment for each of the problem's calls, in their order.
pub fn assessments_in(problem: Problem, window: Window, now: Moment) -> List<Assessment> {
  claim result.size == problem.calls.size
  claim every i in 0..result.size { result[i].verdict == verdict(problem, i, window, now) }
  claim every i in 0..result.size {
    result[i].kind.reason == problem.calls[i].reason
      and result[i].kind.after_disruption == (problem.disruption is not none)
      and result[i].kind.handed_over == problem.calls[i].is_handed_over()
  }

  claim every i in 0..result.size { result[i].has_times_of(problem, i) }

  var assessments = List<Assessment>(), total_time = problem.handle_time()
  for position, call in problem.calls {
    invariant position > 0 or total_time == problem.handle_time()

    kind = Kind {
      reason: call.reason,
      after_disruption: problem.disruption is not none,
      handed_over: call.is_handed_over(),
    }

    call_time = call.handle_time()
    assessments.push(Assessment {
      kind,
      verdict: verdict(problem, position, window, now),
      call_time,
      total_time,
    })

    total_time -= call_time
  }

  assessments
}

// A call, and what came of it. `is_first` says whether it began its problem, and `rang_again`
// whether that has a later call, whatever the verdict is.
pub data AssessedCall { call: Call, is_first: Bool, rang_again: Bool, assessment: Assessment }

// Whether this is the problem's call at that position, with its verdict, its times and its kind.
pub spec fn AssessedCall.is_at(
  self,
  problem: Problem,
  position: Int,
  window: Window,
  now: Moment,
) -> Bool {
  0 <= position < problem.calls.size
    and @call == problem.calls[position]
    and @is_first == (position == 0)
    and @rang_again == (position + 1 < problem.calls.size)
    and @assessment.verdict == verdict(problem, position, window, now)
    and @assessment.has_times_of(problem, position)
    and @assessment.kind.reason == @call.reason
    and @assessment.kind.after_disruption == (problem.disruption is not none)
    and @assessment.kind.handed_over == (@call.last_leg.team != @call.legs[0].team)
}

// One problem's calls, in their order, each with what came of it.
pub data AssessedProblem { calls: List<AssessedCall> } where calls.size >= 1

// A problem's id is that of its first call.
pub fn AssessedProblem.id(self) -> Str { @calls[0].call.id }

pub fn AssessedProblem.call_after(self, position: Size) -> read Call? {
  @calls.get(position + 1)?.call
}

// The calls of all these problems, one problem after another.
pub spec fn calls_of(assessed: [AssessedProblem]) -> [AssessedCall] {
  assessed.flat_map(problem => problem.calls)
}

pub fn assess_all(
  take chained: List<Problem>,
  window: Window,
  now: Moment,
) -> List<AssessedProblem> {
  // Each call is assessed once, as its place in its problem says.
  claim calls_of(result).map(it => it.call) == (old chained).flat_map(problem => problem.calls)
  claim every assessed in calls_of(result) {
    any problem in old chained {
      any position in 0..problem.calls.size { assessed.is_at(problem, position, window, now) }
    }
  }

  // The problems keep their calls.
  claim result.size == (old chained).size
  claim every i in 0..result.size { result[i].calls.map(it => it.call) == (old chained)[i].calls }

  var all = List<AssessedProblem>()
  for problem in take chained { all.push(assess(problem, window, now)) }

  all
}

fn assess(take problem: Problem, window: Window, now: Moment) -> AssessedProblem {
  claim result.calls.map(it => it.call) == (old problem).calls
  claim every i in 0..result.calls.size { result.calls[i].is_at(old problem, i, window, now) }

  assessments = assessments_in(problem, window, now)
  var calls = List<AssessedCall>()
  calls.reserve(assessments.size)
  for position, call in take problem.into_calls() {
    calls.push(AssessedCall {
      call,
      is_first: position == 0,
      rang_again: position + 1 < assessments.size,
      assessment: assessments[position],
    })
  }

  AssessedProblem { calls }
}

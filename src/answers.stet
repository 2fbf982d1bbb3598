// What came of the answer that each call got.
import json { Json }
import ./codes { Reason }
import ./problems { Problem, Window }

// A call is `pending` until its window has passed, even if the customer has already rung again.
// Failures are known sooner than successes, so counting them at once would make every recent
// period look bad.
pub type Verdict = settled | called_again | pending | untracked
pub Verdict is Json

// What a call is compared with: others for the same reason, in the same circumstances.
pub data Kind { reason: Reason?, after_disruption: Bool }

// `total_time` is that of this call and all the later ones in its problem.
pub data Answer { kind: Kind, verdict: Verdict, call_time: Duration, total_time: Duration }

fn verdict(problem: Problem, position: Size, window: Window, now: Moment) -> Verdict {
  require position < problem.calls.size

  // Only a later call in the same problem counts against an agent.
  claim if result is :called_again { position + 1 < problem.calls.size }

  // An agent gets credit exactly for the last call of a problem that's resolved.
  claim (result is :settled)
    == (position + 1 == problem.calls.size and problem.status(window, now) is :resolved)

  // No call is judged either way until its window has passed.
  claim if result is :settled | :called_again {
    now - problem.calls[position].ended_at() > window.length
  }

  is_last = position + 1 == problem.calls.size
  match problem.status(window, now) {
    :untracked => :untracked
    :resolved if is_last => :settled
    :open if is_last => :pending
    :resolved | :open => if window.has_passed(problem.calls[position].ended_at(), now) {
      :called_again
    } else {
      :pending
    }
  }
}

// Returns an answer for each of the problem's calls, in their order.
pub fn answers_in(problem: Problem, window: Window, now: Moment) -> List<Answer> {
  claim result.size == problem.calls.size
  claim every i in 0..result.size { result[i].verdict == verdict(problem, i, window, now) }

  var answers = List<Answer>(), total_time = problem.handle_time()
  for position, call in problem.calls {
    kind = Kind { reason: call.reason, after_disruption: problem.disruption is not none }
    call_time = call.handle_time()
    answers.push(Answer {
      kind,
      verdict: verdict(problem, position, window, now),
      call_time,
      total_time,
    })

    total_time -= call_time
  }

  answers
}

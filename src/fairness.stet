// What a verdict means in terms of the stored rows alone, for claims to use. It says nothing of
// problems or of how they're found, so it doesn't share a mistake in either.
part of history

// Whether `later` is another stored call about the same matter, with no stored disruption between.
spec fn is_repeat(later: Call, earlier: Call, state: State) -> Bool {
  state.has_call(earlier)
    and state.has_call(later)
    and later.id != earlier.id
    and problems.share_a_matter(earlier, later)
    and earlier.started_at <= later.started_at
    and every change: FlightChange {
      not (earlier.booking is some(booking)
        and state.has_change(booking, change)
        and earlier.started_at < change.announced_at
        and problems.is_in_time_for(change, later))
    }
}

spec fn is_prompt_repeat(later: Call, earlier: Call, state: State, window: Window) -> Bool {
  is_repeat(later, earlier, state)
    and later.started_at - earlier.ended_at() <= window.length_after(earlier)
}

// A call only counts against its agent if the customer rang again in its own window, with no new
// cancellation, or other disruption, to prompt them.
spec fn blames_fairly(assessed: AssessedCall, state: State, window: Window) -> Bool {
  if assessed.assessment.verdict is :called_again {
    any later: Call { is_prompt_repeat(later, assessed.call, state, window) }
  }
}

// A success is known just as soon as a failure, which is when the call's own window has passed.
spec fn waits_fairly(assessed: AssessedCall, window: Window, now: Moment) -> Bool {
  (assessed.assessment.verdict is :settled | :called_again)
    == (assessed.call.booking is not none
      and assessed.call.reason is not none
      and now - assessed.call.ended_at() > window.length_after(assessed.call))
}

// A call is only settled once its window has passed, and if the customer didn't ring again in it.
spec fn credits_fairly(assessed: AssessedCall, state: State, window: Window, now: Moment) -> Bool {
  if assessed.assessment.verdict is :settled {
    now - assessed.call.ended_at() > window.length_after(assessed.call) and every later: Call {
      not (is_prompt_repeat(later, assessed.call, state, window)
        and later.started_at > assessed.call.started_at)
    }
  }
}

// A call begins a problem unless it's the customer ringing again. Of two that began at the same
// moment, either may be the first.
spec fn begins_fairly(assessed: AssessedCall, state: State, window: Window) -> Bool {
  if assessed.is_first {
    every earlier: Call {
      not (is_prompt_repeat(assessed.call, earlier, state, window)
        and earlier.started_at < assessed.call.started_at)
    }
  } else {
    any earlier: Call { is_prompt_repeat(assessed.call, earlier, state, window) }
  }
}

pub spec fn is_fair(assessed: AssessedCall, state: State, window: Window, now: Moment) -> Bool {
  opaque
  blames_fairly(assessed, state, window)
    and waits_fairly(assessed, window, now)
    and credits_fairly(assessed, state, window, now)
    and begins_fairly(assessed, state, window)
}

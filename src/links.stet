// What it means for one call to follow up another, for claims to use. Nothing here calls the code's
// own tests, so a slip in one of those can't change both.
part of problems

pub spec fn share_a_matter(a: Call, b: Call) -> Bool {
  a.booking is not none
    and a.booking == b.booking
    and a.reason is not none
    and a.reason?.topic == b.reason?.topic
}

spec fn is_about_payment(call: Call) -> Bool {
  call.reason is some(:cancel_booking | :refund | :wrong_charge | :compensation)
}

// How far ahead the call reaches, from its end.
pub spec fn Window.length_after(self, call: Call) -> Duration {
  if is_about_payment(call) { @payment_length } else { @ordinary_length }
}

// Whether the airline changed a flight in time to prompt the call. That's by the time it began, or
// for a cancellation, up to 30 minutes later.
pub spec fn is_in_time_for(change: FlightChange, call: Call) -> Bool {
  change.kind is not :requested
    and (change.announced_at <= call.started_at
      or (change.kind is :cancellation and change.announced_at - call.started_at <= 30m))
}

// Whether the airline changed a flight after `earlier` began, and in time to prompt `later`.
pub spec fn is_disrupted(earlier: Call, later: Call, changes: [FlightChange]) -> Bool {
  any change in changes {
    earlier.started_at < change.announced_at and is_in_time_for(change, later)
  }
}

// Whether `later` is the customer ringing again about `earlier`.
pub spec fn follows_up(
  later: Call,
  earlier: Call,
  changes: [FlightChange],
  window: Window,
) -> Bool {
  share_a_matter(earlier, later)
    and earlier.started_at <= later.started_at
    and later.started_at - earlier.ended_at() <= window.length_after(earlier)
    and not is_disrupted(earlier, later, changes)
}

// Its calls are about one matter, and are in the order that they began, with no disruption between
// any two of them.
pub spec fn Problem.is_unbroken(self, changes: [FlightChange]) -> Bool {
  every j in 0..@calls.size {
    every i in 0..j {
      share_a_matter(@calls[i], @calls[j])
        and @calls[i].started_at <= @calls[j].started_at
        and not is_disrupted(@calls[i], @calls[j], changes)
    }
  }
}

// Each call but the first follows up one that comes before it.
pub spec fn Problem.is_linked(self, changes: [FlightChange], window: Window) -> Bool {
  every i in 1..@calls.size {
    any j in 0..i { follows_up(@calls[i], @calls[j], changes, window) }
  }
}

// Neither problem has a call that follows up one of the other's.
pub spec fn Problem.is_apart_from(
  self,
  other: Problem,
  changes: [FlightChange],
  window: Window,
) -> Bool {
  every ours in @calls {
    every theirs in other.calls {
      not follows_up(ours, theirs, changes, window)
        and not follows_up(theirs, ours, changes, window)
    }
  }
}

// It has a disruption exactly if the airline changed a flight in time to prompt its first call, and
// no more than the ordinary window before it, even if that's a payment call.
pub spec fn Problem.has_right_cause(self, changes: [FlightChange], window: Window) -> Bool {
  first = @calls[0]
  (@disruption is not none) == any change in changes {
    is_in_time_for(change, first)
      and first.started_at - change.announced_at <= window.ordinary_length
  }
}

// The follow-up window, and how it decides that a problem is resolved.
part of problems

// How long after a call the customer's next one still counts as ringing again. That's
// `payment_length` after a payment call, and `ordinary_length` after any other.
pub data Window { ordinary_length: Duration, payment_length: Duration }
  where 0s <= ordinary_length <= payment_length

// Whether the call's own window has passed. Links, verdicts and statuses all go by this one rule.
// A call at the very last moment of a window is still in it.
pub fn Window.has_passed(self, call: Call, at: Moment) -> Bool {
  claim result == (at - call.ended_at() > @length_after(call))

  at - call.ended_at() > if call.is_payment() { @payment_length } else { @ordinary_length }
}

// How long before a problem began a disruption may have prompted it. The payment window has no say,
// since it allows for money that's slow to arrive, and not for a customer who's slow to ring.
fn Window.disruption_look_back(self) -> Duration { @ordinary_length }

// Whether the window of each of its calls has passed.
fn Problem.has_lapsed(self, window: Window, at: Moment) -> Bool {
  claim result == every call in @calls { at - call.ended_at() > window.length_after(call) }

  // `chain` asks this for each call, so going through all of a large problem's calls would be slow.
  // Two are enough. No ordinary window outlasts that of the last call to end, and no payment window
  // outlasts that of the last payment call to end.
  window.has_passed(@calls[@last_to_end], at)
    and (@last_payment_to_end is not some(last) or window.has_passed(@calls[last], at))
}

pub type Status = open | resolved | untracked
pub Status is Json

pub fn Problem.status(self, window: Window, now: Moment) -> Status {
  // No problem is called resolved until the window of every one of its calls has passed.
  claim (result is :resolved)
    == (@calls[0].booking is not none
      and @calls[0].reason is not none
      and every call in @calls { now - call.ended_at() > window.length_after(call) })

  if not @is_tracked() { return :untracked }
  if @has_lapsed(window, now) { :resolved } else { :open }
}

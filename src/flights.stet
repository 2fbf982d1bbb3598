// Changes to a booking's flights.
import json { Json }
import ./names { Name }

// A `requested` change is one that the customer asked for. It's often the result of a call, so it
// mustn't excuse the next one.
pub table ChangeKind | is_disruption: Bool {
  cancellation       | true
  delay              | true
  diversion          | true
  schedule_change    | true
  requested          | false
}

// `announced_at` is when the change was made known, and not when the flight was to leave.
pub data FlightChange is Json { flight: Name, kind: ChangeKind, announced_at: Moment }

// Customers hear of a cancellation at the gate, up to this long before the booking system does.
const cancellation_head_start = 30m

// Whether this is a disruption that a customer who rang at that time could have heard of.
pub fn FlightChange.could_prompt(self, rang_at: Moment) -> Bool {
  head_start = if @kind is :cancellation { cancellation_head_start } else { 0s }
  @kind.is_disruption and @announced_at - rang_at <= head_start
}

// Whether it was announced after the earlier of two calls began, and could have prompted the later.
pub fn FlightChange.intervenes(self, earlier: Moment, later: Moment) -> Bool {
  earlier < @announced_at and @could_prompt(later)
}

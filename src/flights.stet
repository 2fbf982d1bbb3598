// Changes to a booking's flights.
import json { Json }
import ./names { Name }

// A `requested` change is one that the customer asked for. It's often the result of a call, so it
// mustn't excuse the next one.
pub table ChangeKind | is_disruption: Bool {
  cancellation       | true
  delay              | true
  diversion          | true
  schedule_change    | true
  requested          | false
}

// `announced_at` is when the change was made known, and not when the flight was to leave.
pub data FlightChange is Json { flight: Name, kind: ChangeKind, announced_at: Moment }

// Whether this is a disruption that was known at one of the two times, and not at the other.
pub fn FlightChange.intervenes(self, a: Moment, b: Moment) -> Bool {
  @kind.is_disruption and (@announced_at <= a) != (@announced_at <= b)
}

// Short ways to write calls in tests. Times are whole hours from the start of 1970.
import ./calls { Call, Leg }
import ./codes { Reason }
import ./flights { ChangeKind, FlightChange }
import ./names
import ./problems { Window }

pub const week = Window { length: 7 * 24h }

pub fn at(hour: Int) -> Moment { Moment.epoch() + hour * 1h }

// A call on the booking ABC123, which Ann of the red team takes.
pub fn call(id: Str, reason: Reason?, hour: Int, length: Duration = 1h) -> Call {
  leg = Leg { agent: "ann", team: "red", started_at: at(hour), ended_at: at(hour) + length }
  booking = names.booking("ABC123")
  Call {
    id,
    booking,
    reason,
    outcome: :completed,
    started_at: at(hour),
    legs: [leg],
    last_leg: leg,
  }
}

pub fn change(kind: ChangeKind, hour: Int) -> FlightChange {
  FlightChange { flight: "XY12", kind, announced_at: at(hour) }
}

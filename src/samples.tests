// Short ways to write calls in tests. Most times are whole hours from the start of 1970.
import ./calls { Call, Leg }
import ./codes { Reason }
import ./flights { ChangeKind, FlightChange }
import ./names
import ./problems { Window }

pub const week = Window { ordinary_length: 7 * 24h, payment_length: 7 * 24h }

// A week, but three after a payment call.
pub const slow_payments = Window { ..week, payment_length: 21 * 24h }

pub fn at(hour: Int) -> Moment { Moment.epoch() + hour * 1h }

// A call on the booking ABC123, which Ann of the red team takes.
pub fn call(id: Str, reason: Reason?, hour: Int, length: Duration = 1h) -> Call {
  call_at(id, reason, at(hour), length)
}

pub fn call_at(id: Str, reason: Reason?, started_at: Moment, length: Duration) -> Call {
  leg = Leg { agent: "ann", team: "red", started_at, ended_at: started_at + length }
  booking = names.booking("ABC123")
  Call { id, booking, reason, outcome: :completed, started_at, legs: [leg], last_leg: leg }
}

pub fn change(kind: ChangeKind, hour: Int) -> FlightChange { change_at(kind, at(hour)) }

pub fn change_at(kind: ChangeKind, announced_at: Moment) -> FlightChange {
  FlightChange { flight: "XY12", kind, announced_at }
}

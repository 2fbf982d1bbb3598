// The units that figures are shown in. Totals are kept exactly, and are rounded only here.

pub type Minutes = Decimal(1)

pub fn minutes(time: Duration) -> Minutes {
  Minutes.from_ratio(time.micros(), 1m.micros(), :half_up) else panic("any Duration fits")
}

expect minutes(89s) == 1.5 and minutes(2s) == 0 and minutes(3s) == 0.1

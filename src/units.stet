// The units that figures are shown in.

pub type Minutes = Decimal(1)
pub type Percent = Decimal(1)

// Whether `tenths` is `top / bottom` to the nearest tenth, or is none if there's nothing to divide
// by.
pub spec fn is_rounded(tenths: Int?, top: Int, bottom: Int) -> Bool {
  if tenths is some(shown) {
    bottom > 0 and -bottom <= 2 * (shown * bottom - 10 * top) <= bottom
  } else {
    bottom == 0
  }
}

// The same, for a `top` that's only known to be from `low` to `high`.
pub spec fn is_rounded_between(tenths: Int?, low: Int, high: Int, bottom: Int) -> Bool {
  if tenths is some(shown) {
    bottom > 0 and 20 * low - bottom <= 2 * shown * bottom <= 20 * high + bottom
  } else {
    bottom == 0
  }
}

pub fn minutes(time: Duration) -> Minutes {
  Minutes.from_ratio(time.micros(), 1m.micros(), :half_up) else panic("any Duration fits")
}

// Returns none if `count` is 0.
pub fn mean_minutes(total_ms: Int, count: Int) -> Minutes? {
  claim if count >= 0 { is_rounded(result?.units, total_ms, count * 60_000) }

  Minutes.from_ratio(total_ms, count * 1m.ms(), :half_up)
}

// Returns none if `whole` is 0. A tie is rounded to even, so that a percentage and its opposite
// always add up to 100.
pub fn percent(part: Int, whole: Int) -> Percent? {
  claim if 0 <= part <= whole { is_rounded(result?.units, 100 * part, whole) }

  Percent.from_ratio(part * 100, whole, :half_even)
}

expect minutes(89s) == 1.5 and minutes(2s) == 0 and minutes(3s) == 0.1
expect mean_minutes(180_000, 2) == 1.5 and mean_minutes(0, 0) is none
expect percent(2, 3) == 66.7 and percent(0, 0) is none
expect percent(1, 16) == 6.2 and percent(15, 16) == 93.8

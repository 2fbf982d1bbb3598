// The days that a report covers.
import time { Date }

// Whole days in UTC, including both ends. An end that's left out is open.
pub data Period {
  from: Date = Date { year: 0, month: 1, day: 1 },
  to: Date = Date { year: 9999, month: 12, day: 31 },
} where from <= to

pub fn Period.start(self) -> Moment { @from.start_of_day() }

// The first moment after it.
pub fn Period.end(self) -> Moment { @to.start_of_day() + 24h }

pub fn Period.has(self, at: Moment) -> Bool {
  claim result == (0s <= at - @from.start_of_day() and at - @to.start_of_day() < 24h)

  @start() <= at < @end()
}

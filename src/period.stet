// The dates whose rows are printed.
import time { Date, DayNumber }

// Both ends are included, and one that's none is open.
pub data Period { from: Date? = none, to: Date? = none }

// This takes finished rows and not readings, since a reading outside the period can still change
// what's counted inside it.
pub fn Period.select<T: Copy + Equal>(self, rows: [T], day_of: fn(T) -> DayNumber) -> List<T> {
  // A row is left out exactly if it's too early or too late. The rest are unchanged, and in order.
  claim result == rows.filter(row => not @is_early(day_of(row)) and not @is_late(day_of(row)))

  first = @from?.day_number() else Int.min_value()
  last = @to?.day_number() else Int.max_value()
  rows.filter(row => first <= day_of(row) <= last)
}

spec fn Period.is_early(self, day: Int) -> Bool { @from is some(date) and day < date.day_number() }

spec fn Period.is_late(self, day: Int) -> Bool { @to is some(date) and day > date.day_number() }

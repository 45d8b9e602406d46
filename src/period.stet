// The dates whose rows are printed.
import time { Date, DayNumber }

// Both ends are included, and one that's none is open.
pub data Period { from: Date? = none, to: Date? = none }

// Returns the numbers of its first and last days.
pub fn Period.bounds(self) -> (Int, Int) {
  claim every day: DayNumber { (result.0 <= day <= result.1) == not @leaves_out(day) }

  (@from?.day_number() else Int.min_value(), @to?.day_number() else Int.max_value())
}

// The claims use this in place of `bounds`, so that a slip in that can't change them too.
pub spec fn Period.leaves_out(self, day: Int) -> Bool {
  (@from is some(first) and day < first.day_number())
    or (@to is some(last) and day > last.day_number())
}

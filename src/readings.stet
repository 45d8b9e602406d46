// What a device reports, and how its steps are shared out over its time.

pub type Steps = Int where it >= 0

// A stretch of time. It includes its start but not its end, so neighbors share no moment.
pub data Span { start: Moment, end: Moment } where start < end

pub fn Span.has(self, moment: Moment) -> Bool { @start <= moment < @end }

pub fn Span.covers(self, other: Span) -> Bool { @start <= other.start and other.end <= @end }

pub fn Span.micros(self) -> Int { @end.micros() - @start.micros() }

// One row of an export: the steps that a device counted over a stretch of time.
pub data Reading { device: Text, span: Span, steps: Steps }

// Returns the steps that fall in part of the reading, if they were taken at an even pace. It's the
// running count that is rounded, so the shares add up however the reading is cut.
pub fn Reading.share(self, part: Span) -> Steps {
  require @span.covers(part)

  claim @is_fair_share(part, result)
  claim result == @steps_within(part)

  @steps_before(part.end) - @steps_before(part.start)
}

// A fair share is less than one step away from the exact fraction.
pub spec fn Reading.is_fair_share(self, part: Span, steps: Int) -> Bool {
  @span.covers(part)
    and (steps - 1) * @span.micros() < @steps * part.micros() < (steps + 1) * @span.micros()
}

pub spec fn Reading.steps_within(self, part: Span) -> Int {
  steps_until(part.end, @span, @steps) - steps_until(part.start, @span, @steps)
}

// Returns the running count at a moment, to the nearest step.
pub fn Reading.steps_before(self, moment: Moment) -> Steps {
  require @span.start <= moment <= @span.end

  claim if moment == @span.start { result == 0 }
  claim if moment == @span.end { result == @steps }

  @span.steps_before(moment, @steps)
}

// The same, for any steps that were taken at an even pace over this span.
pub fn Span.steps_before(self, moment: Moment, steps: Steps) -> Steps {
  require @start <= moment <= @end

  claim result == steps_until(moment, self, steps)

  portion(steps, moment.micros() - @start.micros(), @micros())
}

// Returns `part / whole` of the steps, to the nearest one.
pub fn portion(steps: Steps, part: Int, whole: Int) -> Steps {
  require 0 <= part <= whole, whole > 0

  claim result == nearest(steps, part, whole)

  steps.mul_div(part, whole, :half_up) else panic("a share is at most the whole")
}

// Halves go up.
pub spec fn nearest(steps: Int, part: Int, whole: Int) -> Int {
  opaque
  if whole <= 0 { 0 } else { (2 * steps * part + whole).floor_div(2 * whole) }
}

// The running count of steps that were taken at an even pace over `whole`, to the nearest one.
pub spec fn steps_until(moment: Moment, whole: Span, steps: Int) -> Int {
  if moment <= whole.start { return 0 }
  if moment >= whole.end { return steps }
  elapsed = moment.micros() - whole.start.micros()
  (2 * steps * elapsed + whole.micros()).floor_div(2 * whole.micros())
}

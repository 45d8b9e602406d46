// The organizer's policy on readings: which are too fast to believe at all, and which to prefer
// when several cover the same moment.
import ./readings { Reading, Steps }
import ./rivals { is_outcounted }

const micros_per_minute = 60_000_000
const micros_per_hour = 3_600_000_000

pub type Cadence = Int where it >= 1

pub data Policy {
  // Words that are looked for in a device's name, with the most trusted first.
  trusted: List<Text>,
  // A device that counts no more than this many steps an hour isn't being carried.
  desk_pace: Steps,
  // Nobody walks more than this many steps a minute.
  max_cadence: Cadence? = none,
}

// Devices report short bursts, so a reading of under a minute may have a whole minute's steps.
pub fn Policy.rejects(self, reading: Reading) -> Bool {
  claim result == @is_too_fast(reading)

  limit = @max_cadence else return false
  micros = max(reading.span.micros(), micros_per_minute)
  i128(reading.steps) * micros_per_minute > i128(limit) * micros
}

// The claims use this in place of `rejects`, so that a slip in that can't change them too.
pub spec fn Policy.is_too_fast(self, reading: Reading) -> Bool {
  opaque
  @max_cadence is some(limit)
    and reading.steps > limit
    and reading.steps * 60_000_000 > limit * reading.span.micros()
}

// Returns 0 for the most trusted device. Those that aren't listed share the last rank.
pub fn Policy.rank(self, device: Str) -> Int {
  claim 0 <= result <= @trusted.size
  claim result == @trusted.size or device.contains(@trusted[result])
  claim every better in 0..result { not device.contains(@trusted[better]) }

  @trusted.find_where(word => device.contains(word)) else @trusted.size
}

pub fn Policy.lists(self, device: Str) -> Bool { @rank(device) < @trusted.size }

// `competitors` has all the walker's readings that are neither duplicates nor too fast.
pub spec fn Policy.is_carried(self, reading: Reading, competitors: [Reading]) -> Bool {
  not @is_too_fast(reading)
    and reading.steps * 3_600_000_000 > @desk_pace * reading.span.micros()
    and not is_outcounted(competitors, reading)
}

// A sort key that puts the reading to believe first. The fields are compared in this order, and
// false comes before true. Those after `rank` break ties, so that the exports' order doesn't
// matter.
pub type Preference {
  is_too_fast: Bool,
  is_left_behind: Bool,
  minus_pace: i128,  // This is 0 for all the carried ones, so that trust decides among them.
  rank: Int,
  device: Str,
  minus_steps: Int,
  start: Moment,
  end: Moment,
}

Preference is Ordered

pub fn Policy.preference(self, reading: Reading, outcounted: Set<Reading>) -> Preference {
  pace = hourly_pace(reading)
  is_too_fast = @rejects(reading)
  is_carried = not is_too_fast and pace > @desk_pace and not outcounted.has(reading)
  Preference {
    is_too_fast,
    is_left_behind: not is_carried,
    minus_pace: if is_carried { 0 } else { -pace },
    rank: @rank(reading.device),
    device: reading.device,
    minus_steps: -reading.steps,
    start: reading.span.start,
    end: reading.span.end,
  }
}

// This rounds up, so that only a reading with no steps has a pace of 0.
fn hourly_pace(reading: Reading) -> i128 {
  claim result == pace_of(reading)
  claim every pace: Steps {
    (result > pace) == (reading.steps * micros_per_hour > pace * reading.span.micros())
  }

  micros = i128(reading.span.micros())
  (i128(reading.steps) * micros_per_hour + micros - 1) / micros
}

// The order of README.md and NOTES.md, stated without the sort key.
pub spec fn Policy.prefers(self, a: Reading, b: Reading, competitors: [Reading]) -> Bool {
  if @is_too_fast(a) != @is_too_fast(b) { return @is_too_fast(b) }
  if @is_carried(a, competitors) != @is_carried(b, competitors) {
    return @is_carried(a, competitors)
  }

  if not @is_carried(a, competitors) and pace_of(a) != pace_of(b) { return pace_of(a) > pace_of(b) }
  if @rank(a.device) != @rank(b.device) { return @rank(a.device) < @rank(b.device) }
  if a.device != b.device { return a.device < b.device }
  if a.steps != b.steps { return a.steps > b.steps }
  (a.span.start, a.span.end) < (b.span.start, b.span.end)
}

spec fn pace_of(reading: Reading) -> Int {
  (reading.steps * 3_600_000_000).ceil_div(reading.span.micros())
}

// What a walker may expect when `chosen` is counted in place of `other`.
pub spec fn Policy.may_displace(
  self,
  chosen: Reading,
  other: Reading,
  competitors: [Reading],
) -> Bool {
  if @is_carried(other, competitors) {
    @is_carried(chosen, competitors) and @rank(chosen.device) <= @rank(other.device)
  } else {
    chosen.steps > 0 or other.steps == 0
  }
}

pub proof fn preference_is_fair(
  policy: Policy,
  chosen: Reading,
  other: Reading,
  competitors: [Reading],
) {
  claim if policy.prefers(chosen, other, competitors) and not policy.is_too_fast(other) {
    not policy.is_too_fast(chosen) and policy.may_displace(chosen, other, competitors)
  }
}

// It has less than half of the steps that another device counted for a walk within its time. Paces
// are compared in whole steps, so a walk has to be above one step an hour.
pub spec fn is_stray(reading: Reading, walk: Reading) -> Bool {
  reading.device != walk.device
    and reading.span.covers(walk.span)
    and 2 * reading.steps < walk.steps
    and pace_of(walk) > 1
}

pub proof fn strays_lose(policy: Policy, stray: Reading, walk: Reading, competitors: [Reading]) {
  require competitors.has(walk), not policy.is_too_fast(walk), is_stray(stray, walk)

  claim not policy.prefers(stray, walk, competitors)

  rivals.one_walk_is_enough(competitors, stray, walk)
  prove (pace_of(stray) - 1) * stray.span.micros() < stray.steps * 3_600_000_000
}

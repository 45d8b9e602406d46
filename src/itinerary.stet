// Where a walker was, and so which day each moment belongs to.
import time { DayNumber }
import zone { Zone }

const micros_per_second = 1_000_000
const micros_per_day = 86_400 * micros_per_second

// From this moment until the next arrival, the walker's clock is this zone's.
pub data Arrival { moment: Moment, zone: Zone }

pub type Itinerary { home: Zone, arrivals: List<Arrival> }
  claim every later in 0..@arrivals.size {
    every earlier in 0..later { @arrivals[earlier].moment <= @arrivals[later].moment }
  }

pub fn Itinerary.new(take home: Zone, take arrivals: List<Arrival> = []) -> Itinerary {
  // No move is lost, so `day_at` goes by all the travel that it was given.
  claim identical(result.home, old home) and is_permutation(result.arrivals, old arrivals)

  arrivals.sort_by(arrival => arrival.moment)
  Itinerary { home, arrivals }
}

// The date on the walker's clock. Days are defined by this and not by a list of midnights, since
// travel can skip a midnight, repeat one, or return to a date that had ended.
pub spec fn Itinerary.day_at(self, moment: Moment) -> Int {
  latest = @arrivals.find_last_where(arrival => arrival.moment <= moment)
  place = if latest is some(index) { @arrivals[index].zone } else { @home }
  (moment.micros() + place.offset_at(moment).seconds * 1_000_000).floor_div(86_400_000_000)
}

pub data DayRun { day: DayNumber, until: Moment }

// Returns the walker's date at `start`, and the moment at which that date changes.
pub fn Itinerary.day_from(self, start: Moment) -> DayRun {
  claim @is_one_day(start, result)
  claim @day_at(result.until) != result.day

  var run = @steady_run(start)
  loop {
    next = @steady_run(run.until)
    if next.day != run.day { return run }
    run = next
  }
}

pub spec fn Itinerary.is_one_day(self, start: Moment, run: DayRun) -> Bool {
  start < run.until and every moment: Moment {
    if start <= moment < run.until { @day_at(moment) == run.day }
  }
}

// This run ends wherever the date might change: at midnight, a change of the clocks or an arrival.
fn Itinerary.steady_run(self, start: Moment) -> DayRun {
  claim @is_one_day(start, result)

  arrived = @arrivals.partition_point(arrival => arrival.moment <= start)
  place = if arrived == 0 { @home } else { @arrivals[arrived - 1].zone }
  run = day_in_zone(place, start)
  next = @arrivals.get(arrived) else return run
  DayRun { ..run, until: min(run.until, next.moment) }
}

fn day_in_zone(place: Zone, start: Moment) -> DayRun {
  offset = place.offset_at(start).seconds * micros_per_second
  day = DayNumber.of((start.micros() + offset).floor_div(micros_per_day))
    else panic("times are checked as they're read, so that they have a date in every zone")
  midnight = Moment.epoch() + ((day + 1) * micros_per_day - offset) * 1us
  until = if place.next_change(start) is some(change) { min(change, midnight) } else { midnight }
  DayRun { day, until }
}

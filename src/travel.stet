// Reads the travel file, which says when each walker's clock changed zone.
import tzdata
import zone { Zone }
import ./input { BadInput }
import ./itinerary { Arrival, Itinerary }

// Each zone is keyed by when the traveler arrived there, and their home zone by none.
pub type Traveler { pub readonly name: Text, zones: Map<Moment?, Zone> = Map() }

// The travelers are keyed by `input.name_key`.
pub type Travel { pub readonly travelers: Map<Text, Traveler>, default_home: Zone }

pub fn Travel.new(take default_home: Zone) -> Travel { Travel { travelers: Map(), default_home } }

pub fn Travel.add(edit self, text: Str) {
  input.each_row(text, ["person", "since", "zone"], (_, cells) => {
    [name, since_cell, zone_name] = cells
    person = input.name_key("person", name)
    since: Moment? = if since_cell.is_empty() { none } else { input.moment("since", since_cell) }
    place = tzdata.load(zone_name)
      else fail BadInput { message: "zone must name a time zone, such as Europe/London" }

    edit traveler = @travelers.get_or_insert_by(person, () => Traveler { name })
    if traveler.zones.get(since) is some(other) and other.name() != place.name() {
      fail BadInput { message: "an earlier row puts this person in another zone at the same time" }
    }

    traveler.zones[since] = place
  })
}

pub fn Travel.itinerary_of(self, person: Str) -> Itinerary {
  traveler = @travelers.get(person) else return Itinerary(@default_home)
  arrivals = traveler.zones.filter_map((since, place) => since.map(moment => Arrival {
    moment,
    zone: place,
  }))

  Itinerary(traveler.zones.get(none) else @default_home, arrivals)
}

import time { Date }
import ./samples { at, zone_named }

fn read(rows: [Str]) -> Travel {
  var travel = Travel(zone_named("UTC"))
  travel.add("person,since,zone\n{rows.join("\n")}")
  travel
}

fn Travel.date_of(self, person: Str, moment: Str) -> Text {
  "{Date.from_day_number(@itinerary_of(person).day_from(at(moment)).day)}"
}

test "an arrival moves only that walker's clock, from that moment" {
  travel = read(["Bo,2027-01-04T20:00Z,Asia/Tokyo"])
  expect travel.date_of("bo", "2027-01-04T19:59:59Z") == "2027-01-04"
  expect travel.date_of("bo", "2027-01-04T20:00:00Z") == "2027-01-05"
  expect travel.date_of("ann", "2027-01-04T20:00:00Z") == "2027-01-04"
}

test "a row with no time gives the home zone" {
  travel = read(["Bo,2027-01-04T20:00Z,UTC", "BO,,Asia/Tokyo"])
  expect travel.date_of("bo", "2027-01-04T19:00:00Z") == "2027-01-05"
  expect travel.date_of("bo", "2027-01-04T21:00:00Z") == "2027-01-04"
}

test "nobody is in two zones at once, but a row may be repeated" {
  since = each("", "2027-01-04T20:00Z")
  expect read(["Bo,{since},UTC", "Bo,{since},UTC", "Bo,{since},Asia/Tokyo"]) fails BadInput {
    message: "line 4: an earlier row puts this person in another zone at the same time",
  }
}

test "an unknown zone is refused" {
  expect read(["Bo,,Tokyo"]) fails BadInput {
    message: "line 2: zone must name a time zone, such as Europe/London",
  }
}

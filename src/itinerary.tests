import ./samples { at, zone_named }

fn trip(home: Str, arrivals: [(Str, Str)] = []) -> Itinerary {
  Itinerary(
    zone_named(home),
    arrivals.map(((moment, name)) => Arrival { moment: at(moment), zone: zone_named(name) }),
  )
}

// Lists the next few runs, each as its date and its length.
fn Itinerary.runs(self, first: Str, count: Int) -> Text {
  var start = at(first), runs = List<Text>()
  for _ in 0..count {
    run = @day_from(start)
    runs.push("{time.Date.from_day_number(run.day)} {(run.until - start) / 1h}h")
    start = run.until
  }

  runs.join(", ")
}

test "a day ends at local midnight" {
  expect trip("Asia/Kathmandu").day_from(at("2027-01-04T12:00:00Z")).until
    == at("2027-01-05T00:00:00+05:45")
  expect trip("UTC").runs("1969-12-31T23:00:00Z", 2) == "1969-12-31 1h, 1970-01-01 24h"
}

test "a day has 25 hours when the clocks go back" {
  expect trip("Europe/London").runs("2026-10-25T00:00:00+01:00", 3)
    == "2026-10-25 25h, 2026-10-26 24h, 2026-10-27 24h"
}

test "a day still ends when the clocks skip midnight" {
  expect trip("America/Santiago").runs("2025-09-06T22:00:00-04:00", 2)
    == "2025-09-06 2h, 2025-09-07 23h"
}

test "flying east over the date line returns to a date that had ended" {
  flight = trip("Asia/Tokyo", [("2027-01-05T03:00:00+09:00", "Pacific/Honolulu")])
  expect flight.runs("2027-01-04T00:00:00+09:00", 4)
    == "2027-01-04 24h, 2027-01-05 3h, 2027-01-04 16h, 2027-01-05 24h"
}

test "flying west over the date line can skip a date" {
  flight = trip("Pacific/Pago_Pago", [("2027-01-04T23:00:00-11:00", "Pacific/Kiritimati")])
  expect flight.runs("2027-01-04T00:00:00-11:00", 2) == "2027-01-04 23h, 2027-01-06 24h"
}

test "arrivals may be listed in any order" {
  flights = trip("UTC", [("2027-01-05T12:00:00Z", "UTC"), ("2027-01-04T12:00:00Z", "Asia/Tokyo")])
  expect flights.runs("2027-01-04T00:00:00Z", 4)
    == "2027-01-04 15h, 2027-01-05 33h, 2027-01-06 24h, 2027-01-07 24h"
}

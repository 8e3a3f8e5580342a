import ./examples { day, seen }

test "a site is scanned by any row in the period, even one that found nothing" {
  sightings = [
    seen("S1", "Bath", "03"),
    seen("S1", "Leeds", "04"),
    seen("", "York", "04"),
    seen("S1", "LEEDS", "05 23:59"),
    seen("S1", "Hull", "06"),
  ]
  expect scanned_sites(sightings, Period { first: day(4), last: day(5) }).values() == [
    ScannedSite { name: "Leeds", days: Set.of([day(4), day(5)]), sightings: 2 },
    ScannedSite { name: "York", days: Set.of([day(4)]), sightings: 0 },
  ]
}

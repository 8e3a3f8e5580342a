import ./examples { checked_in, day, seen }

test "a site is scanned by any scan row in the period, even one that found nothing" {
  sightings = [
    seen("S1", "Bath", "03"),
    seen("S1", "Leeds", "04"),
    seen("", "York", "04"),
    seen("S1", "LEEDS", "05 23:59"),
    seen("S1", "Hull", "06"),
  ]
  expect scanned_sites(sightings, Period { first: day(4), last: day(5) }).values() == [
    ScannedSite {
      name: "Leeds",
      days: Set.of([day(4), day(5)]),
      sightings: 2,
      kinds: Set.of([Kind.serial]),
    },
    ScannedSite { name: "York", days: Set.of([day(4)]), sightings: 0 },
  ]
}

test "a check-in scans no site, and isn't counted at one that was scanned" {
  sightings = [
    checked_in("S1", "Bath"),
    checked_in("", "York"),
    seen(""),
    checked_in("S2", at: "05"),
  ]
  expect scanned_sites(sightings, Period { first: day(4), last: day(5) }).values()
    == [ScannedSite { name: "Leeds", days: Set.of([day(4)]), sightings: 0 }]
}

test "a site's kinds of identifier are the valid ones in its scans during the period" {
  sightings = [
    seen("S1", at: "03"),
    seen("S1", "York"),
    checked_in("S1"),
    seen("@1 localhost"),
    seen(""),
  ]
  scanned = scanned_sites(sightings, Period { first: day(4), last: day(5) })
  expect scanned["leeds"].kinds.keys() == [:address]
}

import ./examples { entry, seen }

test "identifiers are ranked by trust" {
  entries = [entry("A", "@3 ann")]
  sightings = [seen("@1 @2 ann"), seen("S1 @2 @3")]
  expect find(Rows { entries, sightings }).map(link => "{link.rank.name} {link.rows}") == [
    "serial [2]",
    "registered_address [0, 2]",
    "address_with_serial [1, 2]",
    "other_address [1]",
    "host [0, 1]",
  ]
}

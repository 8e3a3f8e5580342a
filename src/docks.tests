import ./examples { checked_in, dock, entry, seen }

fn completed_entries(entries: [Entry], sightings: [Sighting], ruled: Str = "") -> List<Entry> {
  ruled_shared = examples.identifiers(ruled).list()
  with_learned_addresses(Rows { entries, sightings, ruled_shared }).entries
}

test "a dock learns each address that a scan or a check-in gives with its serial" {
  sightings = [seen("S9 @9 @8"), checked_in("S9 @7 @9", at: "05"), seen("@6 hub", at: "05")]
  expect completed_entries([dock("D", "S9 @8 hub")], sightings) == [dock("D", "S9 @7 @8 @9 hub")]
}

test "only a dock with a registered serial learns an address" {
  entries = [each(entry("A", "S9"), dock("D", "hub"), dock("D", "@8"))]
  expect completed_entries(entries, [seen("S9 @8 @9 hub")]) == entries
}

test "a dock doesn't learn an address that the register gives to another entry" {
  other = each(entry("A", "@9"), dock("E", "@9"))
  expect completed_entries([other, dock("D", "S9")], [seen("S9 @8 @9")])
    == [other, dock("D", "S9 @8")]
}

test "two docks may learn one address" {
  expect completed_entries([dock("D", "S8"), dock("E", "S9")], [seen("S8 @9"), seen("S9 @9")])
    == [dock("D", "S8 @9"), dock("E", "S9 @9")]
}

test "nothing is learned from a discounted serial" {
  entries = [dock("D", "S9")]
  expect completed_entries(entries, [seen("S9 @9")], "S9") == entries
  repeated = [entries[0], entry("A", "S9")]
  expect completed_entries(repeated, [seen("S9 @9")]) == repeated
  at = "04 09:00"
  rival = each(seen("S9", "York", at), seen("S9 bob", "Leeds", at))
  expect completed_entries(entries, [seen("S9 @9 ann", "Leeds", at), rival]) == entries
}

import ./examples { dock, entry, seen }
import ./register { Entry }

// Gives each machine's tag and sightings, and then the ends of the discounted identifiers.
fn outline(entries: [Entry], sightings: [Sighting], ruled: Str = "") -> Text {
  ruled_shared = examples.identifiers(ruled).list()
  fleet = group(Rows { entries, sightings, ruled_shared })
  machines = fleet.machines.map(machine => {
    tag = if machine.identity.entry is some(at) { entries[at].tag } else { "" }
    "{tag}{machine.sightings}"
  })

  discounts = fleet.discounted.map(
    (
      identifier,
      discount,
    ) => "{identifier.value.replace("00:00:00:00:00:0", "@")}={discount.reason.name}"
  )
  (machines + discounts.sorted()).join(" ")
}

test "sightings join through any chain of identifiers" {
  sightings = [seen("S1 @1"), seen("@1 ann"), seen("ann @2"), seen("@2"), seen("S1"), seen("@3")]
  expect outline([], sightings) == "[0, 1, 2, 3, 4] [5]"
}

test "an entry ties together the adapters that it lists" {
  expect outline([entry("A", "S1 @1 @2"), entry("B", "S2")], [seen("@1"), seen("@2")])
    == "A[0, 1] B[]"
}

test "a dock that passes between laptops joins nothing" {
  expect outline([], [seen("S1 @9"), seen("S2 @9"), seen("@9")]) == "[0] [1] @9=two_serials"
}

test "a weaker identifier still places a sighting from a shared dock" {
  sightings = [seen("S1 @9 ann"), seen("S2 @9 bob"), seen("@9 bob")]
  expect outline([], sightings) == "[0] [1, 2] @9=passed_around"
}

test "a recycled host name doesn't pair a new machine with the old entry" {
  expect outline([entry("A", "S1 desk")], [seen("S2 desk")]) == "A[] [0] desk=two_serials"
}

test "an address outranks a host name" {
  expect outline([entry("A", "@1"), entry("B", "bob")], [seen("@1 bob")])
    == "A[0] B[] bob=two_entries"
}

test "an address in the register outranks one that was only scanned" {
  expect outline([entry("B", "S2 @2")], [seen("S1 @1"), seen("@1 @2")]) == "B[1] [0] @1=two_serials"
}

test "equal claims on a sighting both lose, and the machines' other addresses are kept" {
  sightings = [seen("S1 @1 @3"), seen("@1 @2"), seen("S2 @2"), seen("@3")]
  expect outline([], sightings) == "[0, 3] [2] @1=contested @2=contested"
}

test "a long chain between two serials is cut" {
  sightings = [
    seen("S1 @1"),
    seen("@1 @2"),
    seen("@2 @3"),
    seen("@3 @4"),
    seen("@4 @5"),
    seen("S2 @5"),
  ]
  expect outline([], sightings) == "[0, 1, 2, 3] [4, 5] @4=two_serials"
}

test "a serial that's registered twice leaves the choice to an address" {
  entries = [entry("A", "S1 @1"), entry("B", "S1 @2")]
  expect outline(entries, [seen("S1 @2"), seen("S1")]) == "A[] B[0] S1=two_entries"
}

test "each sighting says what ties it to its entry" {
  entries = [entry("A", "S1 @1 ann"), entry("B", "bob")]
  sightings = [seen("S1 ann"), seen("@1 ann"), seen("ann"), seen("S2 bob"), seen("S3"), seen("")]
  fleet = group(Rows { entries, sightings })
  expect fleet.matched_by == [:serial, :address, :host, :host, none, none]
  expect fleet.machine_of == [0, 0, 0, 1, 2, none]
}

test "a dock is found without serials, by the names of the laptops that use it" {
  sightings = [seen("@9 ann"), seen("@9 bob"), seen("@1 ann"), seen("@2 bob")]
  expect outline([], sightings) == "[0, 2] [1, 3] @9=passed_around"
  expect outline([entry("A", "ann"), entry("B", "bob")], sightings[..2])
    == "A[0] B[1] @9=passed_around"
}

test "a dock isn't taken for the one laptop that reported a serial" {
  sightings = [seen("S1 @9 ann"), seen("@9 bob")]
  expect outline([entry("B", "S2 bob")], sightings) == "B[1] [0] @9=passed_around"
}

test "a renamed machine keeps its address" {
  expect outline([entry("A", "@1 ann")], [seen("@1 ann"), seen("@1 amy")]) == "A[0, 1]"
  expect outline([], [seen("S1 @1 @2 ann"), seen("S1 @1 @3 amy")]) == "[0, 1]"
}

test "taking a retired machine's name doesn't make an address shared" {
  entries = [entry("A", "@1 new"), entry("B", "@2 desk", status: :retired)]
  expect outline(entries, [seen("@1 new"), seen("@1 desk")]) == "A[0, 1] B[] desk=two_entries"
}

test "nothing is at two sites at once" {
  at = "04 09:00"
  expect outline([], [seen("@1 till", "Leeds", at), seen("@2 till", "York", at)])
    == "[0] [1] till=two_sites"
  expect outline([], [seen("S1 @1", "Leeds", at), seen("S1 @2", "York", at)])
    == "[0] [1] S1=two_sites"
}

test "a laptop can be at two sites in a day, or be reached by two scanners" {
  expect outline([], [seen("S1 @1", "Leeds"), seen("S1 @2", "York")]) == "[0, 1]"
  expect outline([], [seen("S1 @1", "Leeds", "04 09:00"), seen("S1 @2", "York", "04 14:00")])
    == "[0, 1]"
  expect outline([], [seen("S1 @1", "Leeds", "04 09:00"), seen("S1 @1", "York", "04 09:00")])
    == "[0, 1]"
}

test "a cloned serial joins nothing, but still keeps other serials apart" {
  sightings = [
    seen("S1 @1 ann", at: "04 09:00"),
    seen("S1 @2 bob", at: "04 09:00"),
    seen("S2 @2", at: "05"),
  ]
  expect outline([], sightings) == "[0] [1] [2] @2=two_serials S1=two_names"
}

test "an address is kept if its two names prove to be one machine's, and only then" {
  sightings = [seen("S1 @1 ann"), seen("@1 amy"), seen("@1")]
  expect outline([entry("A", "S1 amy")], sightings) == "A[0, 1, 2]"
  expect outline([entry("A", "S2 amy")], sightings) == "A[1] [0] @1=passed_around"

  // Another laptop has taken the old name, so it may be that one on a dock.
  expect outline([entry("A", "S1 amy"), entry("B", "S2 ann")], sightings + [seen("@1 ann")])
    == "A[0, 1] B[] @1=passed_around ann=two_serials"
}

test "what's ruled to be shared joins nothing, whatever else shows it" {
  expect outline([], [seen("S1 @1"), seen("S1 @2")], "S1") == "[0] [1] S1=ruled_shared"
  expect outline([], [seen("S1 @9"), seen("S2 @9")], "@9") == "[0] [1] @9=ruled_shared"
  expect outline(
    [],
    [seen("@1 ann", "Leeds", "04 09:00"), seen("@2 ann", "York", "04 09:00")],
    "ann",
  ) == "[0] [1] ann=ruled_shared"
}

test "a laptop's renaming doesn't clear an address that's ruled to be shared" {
  laptop = [entry("A", "S1 amy")]
  sightings = [seen("S1 @1 ann"), seen("@1 amy"), seen("@1")]
  expect outline(laptop, sightings) == "A[0, 1, 2]"
  expect outline(laptop, sightings, "@1") == "A[0, 1] @1=ruled_shared"
}

test "a ruling leaves alone a registered dock's address, and a value that no row has" {
  registered = dock("D", "S9 @9")
  expect outline([registered], [seen("S1 @9")], "S9 @9 @8") == "D[] [0] @9=dock S9=ruled_shared"
}

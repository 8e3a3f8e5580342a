import ./examples { audit_of, checked_in, dock, entry, seen }
import ./register { Entry }
import ./scans { Sighting }

// Gives each finding's verdict, and the sites whose reports have it. The period is January 4 to 8.
fn outline(entries: [Entry], sightings: [Sighting]) -> Text {
  audit = audit_of(entries, sightings)
  audit.findings
    .map(finding => {
      names = ["Bath", "Leeds", "York"].filter(name => {
        Scope { site: Site(name) }.findings(audit).any(kept => kept.machine == finding.machine)
      })

      "{finding.verdict.name}: {names.join(" ")}"
    })
    .join(", ")
}

test "an entry concerns its own site and the one where it was last seen, but not one it visited" {
  laptop = [entry("A", "S1", "LEEDS")]
  expect outline(laptop, [seen("")]) == "missing: Leeds"
  expect outline(laptop, [seen("S1", "Bath"), seen("S1", at: "05")]) == "present: Leeds"
  expect outline(laptop, [seen("S1", "Bath"), checked_in("S1", "york", "05")])
    == "relocated: Leeds York"
}

test "a sighting outside the period brings a finding to no site" {
  sightings = [seen("S1", "Bath", "03"), seen("S1", "York"), seen("S1", "Bath", "09")]
  expect outline([entry("A", "S1")], sightings) == "relocated: Leeds York"
  expect outline([], sightings) == "unregistered: York"
}

test "an entry with no site concerns none, unless it was seen in the period" {
  laptop = [Entry { ..entry("A", "S1"), site: none }]
  expect outline(laptop, [seen("S1", at: "03"), seen("")]) == "not_scanned: "
  expect outline(laptop, [seen("S1", "York")]) == "present: York"
}

test "in a tie, an entry was last seen where the whole report says" {
  sightings = [seen("S1", "Bath"), seen("S1", "York")]
  expect outline([entry("A", "S1")], sightings) == "relocated: Leeds York"
  expect outline([entry("A", "S1", "Bath")], sightings) == "present: Bath"
}

test "a machine with no entry concerns each site where it was seen" {
  expect outline([], [seen("S1", "Bath"), checked_in("S1", "York", "05")])
    == "unregistered: Bath York"
}

test "a dock was last seen wherever it was last used" {
  registered = dock("D", "@9")
  expect outline([registered], [seen("S1 @9", "York")])
    == "relocated: Leeds York, unregistered: York"
}

test "a doubtful sighting says where an entry was last seen, but a possible one doesn't" {
  expect outline([entry("A", "@1 desk")], [seen("@2 desk", "York")]) == "unconfirmed: Leeds York"
  expect outline([entry("A", "desk"), entry("B", "desk", "Bath")], [seen("@2 desk", "York")])
    == "unconfirmed: Leeds, unconfirmed: Bath, unpaired: York"
}

test "a site needs a scan in the period, and is spelled as its first one has it" {
  audit = audit_of(
    [entry("A", "S1", "Hull")],
    [
      seen("S1", "Bath", "03"),
      checked_in("S1", "york"),
      checked_in("S1", "Bath"),
      seen("", "YORK", "05"),
      seen("", "York", "06"),
    ],
  )
  expect Scope.of_site(Site("yOrk"), audit)?.site?.name == "YORK"
  expect Scope.of_site(Site(each("Bath", "Hull", "Yor", "")), audit) is none
}

test "a site has only its own scans and its own sightings with no identifier" {
  audit = audit_of([], [seen("localhost"), seen("", "York"), checked_in("localhost", "YORK")])
  york = Scope { site: Site("york") }
  expect york.scanned(audit).map(site => site.name) == ["York"]
  expect york.unidentified(audit) == [2]
  expect Scope {}.scanned(audit).size == 2 and Scope {}.unidentified(audit) == [0, 2]
}

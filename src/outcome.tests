import ./examples { checked_in, day, entry, seen }
import ./links { Rows }
import ./register { Status }
import ./scans { Sighting }

// Gives each finding's citations as lines, and then the unused lines. The first decision is on line
// 2, and the period is January 4 to 8.
fn outline(entries: [Entry], sightings: [Sighting], rows: [Str]) -> Text {
  audit = findings.reconcile(Rows { entries, sightings }, Period { first: day(4), last: day(8) })
  decided = decisions.parse("decision,tag,serial,mac,hostname,site\n{rows.join("\n")}", "d.csv")
  outcome = Outcome(audit, decided)
  cited = audit.findings.map(finding => outcome.cited_for(finding).map(decision => decision.line))
  "{cited} unused {outcome.unused().map(decision => decision.line)}"
}

test "each decision about an entry fits one verdict" {
  (status, sighting, expected) = each(
    (Status.active, seen(""), "[[2]] unused [3, 4, 5]"),
    (Status.active, seen("@1", "York"), "[[3]] unused [2, 4, 5]"),
    (Status.retired, seen("@1", "York"), "[[4]] unused [2, 3, 5]"),
    (Status.active, seen("@2 desk", "York"), "[[5]] unused [2, 3, 4]"),
    (Status.active, seen("@1"), "[[]] unused [2, 3, 4, 5]"),
    (Status.active, seen("", "York"), "[[]] unused [2, 3, 4, 5]"),
  )
  expect outline(
    [entry("A", "@1 desk", status: status)],
    [sighting],
    ["away,a,,,,", "lent,a,,,,york", "kept,a,,,,", "checked,a,,,,"],
  ) == expected
}

test "lent equipment has to be last seen at the decision's site, as the report gives it" {
  laptop = [entry("A", "S1")]
  lent: List<Str> = ["lent,A,,,,Bath", "lent,A,,,,York", "lent,A,,,,York"]
  expect outline(
    laptop,
    [seen("S1", "York"), seen("S1", "Bath", "05"), seen("S1", "York", "09")],
    lent,
  ) == "[[2]] unused [3, 4]"
  expect outline(laptop, [seen("S1", "Bath"), seen("S1", "York")], lent) == "[[3, 4]] unused [2]"
}

test "a guest matches by a value of any date, unless that's discounted" {
  guest: List<Str> = ["guest,,,,visitor,"]
  expect outline([], [seen("S1 visitor", "York", "01"), seen("S1")], guest) == "[[2]] unused []"
  expect outline([], [seen("S1 visitor"), seen("S2 visitor")], guest) == "[[], []] unused [2]"
  expect outline([], [seen("visitor", at: "01"), seen("")], guest) == "[] unused [2]"
}

test "a machine with an entry is never a guest" {
  expect outline([entry("A", "S1", status: :retired)], [seen("S1")], ["guest,,S1,,,"])
    == "[[]] unused [2]"
}

test "a guest has to be allowed at each of its sites, by any of its values" {
  sightings = [seen("S1 visitor"), checked_in("S1", "York", "05")]
  leeds = "guest,,S1,,,Leeds"
  expect outline([], sightings, [leeds]) == "[[]] unused [2]"
  expect outline([], sightings, ["guest,,,,visitor,YORK", leeds]) == "[[2, 3]] unused []"
  expect outline([], sightings, [leeds, "guest,,S1,,,Bath", "guest,,,,visitor,"])
    == "[[2, 4]] unused [3]"
}

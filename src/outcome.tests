import ./examples { audit_of, checked_in, dock, entry, seen, usual_period }
import ./register { Entry, Status }
import ./scans { Sighting }

// Gives each finding's citations as lines, and then the unused lines. The first decision is on line
// 2, and the period is January 4 to 8.
fn outline(entries: [Entry], sightings: [Sighting], rows: [Str]) -> Text {
  decided = decisions.parse("decision,tag,serial,mac,hostname,site\n{rows.join("\n")}", "d.csv")
  ruled_shared = decisions.ruled_shared(decided, usual_period)
  audit = audit_of(entries, sightings, ruled_shared: ruled_shared)
  outcome = Outcome(audit, decided)
  cited = audit.findings.map(finding => outcome.cited_for(finding).map(decision => decision.line))
  "{cited} unused {outcome.unused().map(decision => decision.line)}"
}

test "each decision about an entry fits one verdict" {
  (status, sighting, expected) = each(
    (Status.active, seen(""), "[[2]] unused [3, 4, 5]"),
    (Status.active, seen("@1", "York"), "[[3]] unused [2, 4, 5]"),
    (Status.retired, seen("@1", "York"), "[[4]] unused [2, 3, 5]"),
    (Status.active, seen("@2 desk", "York"), "[[5]] unused [2, 3, 4]"),
    (Status.active, seen("@1"), "[[]] unused [2, 3, 4, 5]"),
    (Status.active, seen("", "York"), "[[]] unused [2, 3, 4, 5]"),
  )
  expect outline(
    [entry("A", "@1 desk", status: status)],
    [sighting],
    ["away,a,,,,", "lent,a,,,,york", "kept,a,,,,", "checked,a,,,,"],
  ) == expected
}

test "lent equipment has to be last seen at the decision's site, as the report gives it" {
  laptop = [entry("A", "S1")]
  lent: List<Str> = ["lent,A,,,,Bath", "lent,A,,,,York", "lent,A,,,,York"]
  expect outline(
    laptop,
    [seen("S1", "York"), seen("S1", "Bath", "05"), seen("S1", "York", "09")],
    lent,
  ) == "[[2]] unused [3, 4]"
  expect outline(laptop, [seen("S1", "Bath"), seen("S1", "York")], lent) == "[[3, 4]] unused [2]"
}

test "a guest matches by a value of any date, unless that's discounted" {
  guest: List<Str> = ["guest,,,,visitor,"]
  expect outline([], [seen("S1 visitor", "York", "01"), seen("S1")], guest) == "[[2]] unused []"
  expect outline([], [seen("S1 visitor"), seen("S2 visitor")], guest) == "[[], []] unused [2]"
  expect outline([], [seen("visitor", at: "01"), seen("")], guest) == "[] unused [2]"
}

test "a machine with an entry is never a guest" {
  expect outline([entry("A", "S1", status: :retired)], [seen("S1")], ["guest,,S1,,,"])
    == "[[]] unused [2]"
}

test "a guest has to be allowed at each of its sites, by any of its values" {
  sightings = [seen("S1 visitor"), checked_in("S1", "York", "05")]
  leeds = "guest,,S1,,,Leeds"
  expect outline([], sightings, [leeds]) == "[[]] unused [2]"
  expect outline([], sightings, ["guest,,,,visitor,YORK", leeds]) == "[[2, 3]] unused []"
  expect outline([], sightings, [leeds, "guest,,S1,,,Bath", "guest,,,,visitor,"])
    == "[[2, 4]] unused [3]"
}

test "the start of a value matches though it's discounted, and only in its own kind" {
  sightings = [seen("S1 visitor"), seen("S2 visitor")]
  rows: List<Str> = [
    "guest,,,,VIS*,", "guest,,,,visitor*,", "guest,,,,visitors*,", "guest,,vis*,,,",
    "guest,,s2*,,,",
  ]
  expect outline([], sightings, rows) == "[[2, 3], [2, 3, 6]] unused [4, 5]"
}

test "a start is found in a name whose characters take several bytes" {
  expect outline([], [seen("zoë-pc")], ["guest,,,,zoe*,", "guest,,,,ZOË*,"]) == "[[3]] unused [2]"
}

const phones: List<Str> = ["guest,,,private,,"]

test "an address is private if its second digit is 2, 6, A or E" {
  digit = each("0", "2", "4", "6", "8", "A", "C", "E")
  expect outline([], [seen("@2{digit}0000000001 phone")], phones)
    == if "26AE".contains(digit) { "[[2]] unused []" } else { "[[]] unused [2]" }
}

test "a machine isn't private if it ever had a serial or another address, or has no address" {
  phone = seen("@da0000000001 phone")
  expect outline([], [seen(each("S1 phone", "@1 phone"), at: "01"), phone], phones)
    == "[[]] unused [2]"
  expect outline([], [seen("phone")], phones) == "[[]] unused [2]"
  registered = dock("D", "@9")
  expect outline([registered], [seen("@9 phone"), phone], phones) == "[[], []] unused [2]"
}

test "a shared value applies if any row has it, and is then no guest's exact value" {
  rows: List<Str> = [
    "shared,,S1,,,", "shared,,S1,,,", "shared,,,,desk,", "shared,,S2,,,", "guest,,S1,,,",
  ]
  expect outline([entry("A", "desk", "York")], [seen("S1 @1")], rows) == "[[], []] unused [5, 6]"
}

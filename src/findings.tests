import ./examples { day, entry, seen }

// The period is January 4 to 8.
fn verdicts(entries: [Entry], sightings: [Sighting]) -> List<Verdict> {
  audit = reconcile(Rows { entries, sightings }, Period { first: day(4), last: day(8) })
  audit.findings.map(finding => finding.verdict)
}

test "equipment is missing only if its site was scanned during the period" {
  laptop = [entry("A", "S1", "Leeds")]
  expect verdicts(laptop, [seen("", "leeds", each("04", "08 23:59"))]) == [:missing]
  expect verdicts(laptop, [seen("", "Leeds", each("03 23:59", "09"))]) == [:not_scanned]
  expect verdicts(laptop, [seen("", "York")]) == [:not_scanned]
  expect verdicts([Entry { ..laptop[0], site: none }], [seen("")]) == [:not_scanned]
}

test "only a sighting during the period makes equipment present" {
  expect verdicts([entry("A", "S1")], [seen("S1")]) == [:present]
  expect verdicts([entry("A", "S1")], [seen("S1", at: "03"), seen(""), seen("S1", at: "09")])
    == [:missing]
}

test "an earlier sighting can say whose an address is" {
  expect verdicts([entry("A", "S1")], [seen("S1 @1", at: "01"), seen("@1")]) == [:present]
}

test "equipment that no scan would find isn't missing" {
  entries = [entry("A", ""), entry("B", "S1", status: :stored), entry("C", "S2", status: :retired)]
  expect verdicts(entries, [seen("")]) == [:untraceable, :dormant, :dormant]
}

test "a machine with no entry is unregistered if it was seen during the period" {
  expect verdicts([], [seen("S1", at: "03"), seen("S2"), seen("S2", at: "05")]) == [:unregistered]
}

test "equipment is relocated if it was last seen at another site" {
  laptop = [entry("A", "S1", "Leeds", each(:active, :stored))]
  expect verdicts(laptop, [seen("S1", "Leeds"), seen("S1", "York", "05")]) == [:relocated]
  expect verdicts(laptop, [seen("S1", "York"), seen("S1", "Leeds", "09")]) == [:relocated]
  expect verdicts(laptop, [seen("S1", "York"), seen("S1", "Leeds", "05")]) == [:present]
  expect verdicts(laptop, [seen("S1", "Leeds"), seen("S1", "York")]) == [:present]
  expect verdicts([Entry { ..laptop[0], site: none }], [seen("S1", "York")]) == [:present]
}

test "retired equipment is in use if it was seen after its last day" {
  retired = entry("A", "S1", status: :retired)
  expect verdicts([retired], [seen("S1", each("Leeds", "York"))]) == [:retired_in_use]
  expect verdicts([retired], [seen("S1", at: "03")]) == [:dormant]
  dated = Entry { ..retired, retired_on: day(5) }
  expect verdicts([dated], [seen("S1", at: "05 23:00")]) == [:dormant]
  expect verdicts([dated], [seen("S1", at: "06")]) == [:retired_in_use]
}

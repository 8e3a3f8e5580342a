import ./decisions
import ./examples { audit_of, entry, seen }

test "the JSON has every part of the report" {
  entries = [entry("A", "S1 desk"), entry("B", "S2 localhost", "York")]
  sightings = [seen("S2 @1 desk")]
  audit = audit_of(entries, sightings)
  sighting = `"file":"scan.csv","line":2,"time":"2027-01-04","in_period":true,"site":"Leeds",`
    + `"serial":"S2","addresses":["00:00:00:00:00:01"],"host":"desk"`
  expect render(audit)
    == [
      `{"from":"2027-01-04","to":"2027-01-08","scanned_sites":["Leeds"],"findings":[`,
      `{"verdict":"missing","tag":"A","registered_site":"Leeds","sightings":[],"related":[{`,
      sighting,
      `}]},{"verdict":"relocated","tag":"B","registered_site":"York","last_seen_site":"Leeds",`,
      `"sightings":[{`,
      sighting,
      `,"matched_by":"serial"}],"related":[]}],"unidentified":[],`,
      `"discounted":[{"kind":"host","value":"desk","reason":"two_serials"}],`,
      `"ignored":[{"kind":"host","value":"localhost","count":1}]}`,
      "\n",
    ].join("")
}

test "a finding that's set aside keeps its verdict, and gains the lines of its decisions" {
  sightings = [seen("")]
  audit = audit_of([entry("A", "S1"), entry("B", "S2")], sightings)
  (more, unused) = each(("", "[]"), ("kept,B\naway,C", "[4,5]"))
  decided = decisions.parse("decision,tag\naway,A\naway,a\n{more}", "d.csv")
  expect render(audit, Outcome(audit, decided))
    == [
      `{"from":"2027-01-04","to":"2027-01-08","scanned_sites":["Leeds"],"findings":[`,
      `{"verdict":"missing","tag":"A","registered_site":"Leeds","sightings":[],"related":[],`,
      `"set_aside_by":[2,3]},`,
      `{"verdict":"missing","tag":"B","registered_site":"Leeds","sightings":[],"related":[]}],`,
      `"unidentified":[],"discounted":[],"ignored":[],"unused_decisions":`,
      unused,
      "}\n",
    ].join("")
}

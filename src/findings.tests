import ./examples { audit_of, checked_in, day, days, dock, entry, seen }
import ./register { Status }

const only_doubtful = Verdict.unconfirmed(:doubtful_sightings)
const only_discounted = Verdict.unconfirmed(:discounted_identifier)

// The period is January 4 to 8.
fn verdicts(entries: [Entry], sightings: [Sighting]) -> List<Verdict> {
  audit_of(entries, sightings).findings.map(finding => finding.verdict)
}

test "equipment is missing only if its site was scanned during the period" {
  laptop = [entry("A", "S1", "Leeds")]
  expect verdicts(laptop, [seen("", "leeds", each("04", "08 23:59"))]) == [:missing]
  expect verdicts(laptop, [seen("", "Leeds", each("03 23:59", "09"))])
    == [:not_scanned(:site_not_scanned)]
  expect verdicts(laptop, [seen("", "York")]) == [:not_scanned(:site_not_scanned)]
  expect verdicts([Entry { ..laptop[0], site: none }], [seen("")]) == [:not_scanned(:no_site)]
}

test "equipment is missing only if its site's scans report a kind of identifier that it has" {
  (registered, other) = (each("S1", "@1", "desk"), each("S2", "@2", "kiosk"))
  is_same_kind = (registered, other) is ("S1", "S2") | ("@1", "@2") | ("desk", "kiosk")
  expect verdicts([entry("A", registered)], [seen(other)])[0]
    == if is_same_kind { :missing } else { :not_scanned(:kinds_not_reported) }
}

test "a row of placeholders, or an empty one among others, could find nothing" {
  laptop = [entry("A", "S1 desk")]
  expect verdicts(laptop, [seen("localhost")]) == [:not_scanned(:kinds_not_reported)]
  expect verdicts(laptop, [seen(""), seen("@2")])
    == [:not_scanned(:kinds_not_reported), :unregistered]
}

test "a check-in changes nothing about what its site's scans could find" {
  laptop = [entry("A", "S1")]
  expect verdicts(laptop, [seen("@2"), checked_in("S3")])[0] == :not_scanned(:kinds_not_reported)
  expect verdicts(laptop, [seen(""), checked_in("@2")])[0] == :missing
}

test "equipment is known by what its machine had on any date, unless that's discounted" {
  laptop = [entry("A", "S1")]
  expect verdicts(laptop, [seen("S1 @1", at: "01"), seen("@2")])[0] == :missing
  expect verdicts(laptop, [seen("@2"), checked_in("S1 @1", "York", "09")])[0] == :missing
  shared_dock = [seen("S1 @9", at: "01"), seen("S2 @9", at: "02"), seen("@2")]
  expect verdicts(laptop, shared_dock)[0] == :not_scanned(:kinds_not_reported)
  expect verdicts([entry("A", "S1 @9")], shared_dock)[0] == :missing
}

test "only a sighting during the period makes equipment present" {
  expect verdicts([entry("A", "S1")], [seen("S1")]) == [:present]
  expect verdicts([entry("A", "S1")], [seen("S1", at: "03"), seen(""), seen("S1", at: "09")])
    == [:missing]
}

test "an earlier sighting can say whose an address is" {
  expect verdicts([entry("A", "S1")], [seen("S1 @1", at: "01"), seen("@1")]) == [:present]
}

test "equipment that no scan would find isn't missing" {
  entries = [entry("A", ""), entry("B", "S1", status: :stored), entry("C", "S2", status: :retired)]
  expect verdicts(entries, [seen("")]) == [:untraceable, :dormant, :dormant]
}

test "a machine with no entry is unregistered if it was seen during the period" {
  expect verdicts([], [seen("S1", at: "03"), seen("S2"), seen("S2", at: "05")]) == [:unregistered]
}

test "equipment is relocated if it was last seen at another site" {
  laptop = [entry("A", "S1", "Leeds", each(:active, :stored))]
  expect verdicts(laptop, [seen("S1", "Leeds"), seen("S1", "York", "05")]) == [:relocated]
  expect verdicts(laptop, [seen("S1", "York"), seen("S1", "Leeds", "09")]) == [:relocated]
  expect verdicts(laptop, [seen("S1", "York"), seen("S1", "Leeds", "05")]) == [:present]
  expect verdicts(laptop, [seen("S1", "Leeds"), seen("S1", "York")]) == [:present]
  expect verdicts([Entry { ..laptop[0], site: none }], [seen("S1", "York")]) == [:present]
}

test "retired equipment is in use if it was seen after its last day" {
  retired = entry("A", "S1", status: :retired)
  expect verdicts([retired], [seen("S1", each("Leeds", "York"))]) == [:retired_in_use]
  expect verdicts([retired], [seen("S1", at: "03")]) == [:dormant]
  dated = Entry { ..retired, retired_on: day(5) }
  expect verdicts([dated], [seen("S1", at: "05 23:00")]) == [:dormant]
  expect verdicts([dated], [seen("S1", at: "06")]) == [:retired_in_use]
}

test "entries that share a serial aren't missing when it's seen" {
  entries = [entry("A", "S1 @1"), entry("B", "S1 @2")]
  expect verdicts(entries, [seen("S1")]) == [only_discounted, only_discounted]
  expect verdicts(entries, [seen("S1 @1")]) == [:present, only_discounted]
  expect verdicts(entries, [seen("S1", at: "03"), seen("")]) == [:missing, :missing]
}

test "a machine that may be an entry is neither unregistered nor leaves that entry missing" {
  entries = [entry("A", "S1 desk"), entry("B", "S2 desk", status: :retired)]
  expect verdicts(entries, [seen("@1 desk")]) == [only_discounted, only_discounted, :unpaired]
}

test "another serial settles the doubt" {
  expect verdicts([entry("A", "S1 @9 desk")], [seen("S2 @9 desk")]) == [:missing, :unregistered]
  expect verdicts([entry("A", "S1 desk")], [seen("S2 @2"), seen("@2 desk")])
    == [:missing, :unregistered]
}

test "so does another entry" {
  expect verdicts([entry("A", "@1 desk"), entry("B", "@2 desk")], [seen("@2 desk")])
    == [:missing, :present]
}

test "a later sighting that's ruled out doesn't hide an earlier one that isn't" {
  entries = [entry("A", "S1 @9")]
  sightings = [seen("@9"), seen("S2 @9", at: "05")]
  expect audit_of(entries, sightings, days(4, 5)).findings[0]
    == Finding { verdict: only_discounted, machine: 0, possible_sightings: [0] }
  expect audit_of(entries, sightings, days(5, 5)).findings[0]
    == Finding { verdict: :missing, machine: 0, sightings_of_others: [1] }
}

test "a registered dock is wherever its address is, and is never taken for a laptop" {
  registered = dock("D", "S9 @9")
  expect verdicts([registered, entry("A", "S1")], [seen("S1 @9")]) == [:present, :present]
  expect verdicts([registered], [seen("@9"), seen("@9 guest", "York", "05")])
    == [:relocated, :unregistered]
  expect verdicts([registered], [seen("@9", at: "03"), seen("")]) == [:missing]
}

test "a registered dock is missing only from scans that report addresses, or found nothing" {
  registered = dock("D", "S9 @9 hub")
  expect verdicts([registered], [seen(each("S1", "desk", "S1 desk"))])[0]
    == :not_scanned(:kinds_not_reported)
  expect verdicts([registered], [seen(each("@1", "S1 @1", ""))])[0] == :missing
  expect verdicts([registered], [seen("S9")]) == [:present]
}

test "a dock that's registered with no address is known by one that it was seen with" {
  registered = dock("D", "S9")
  expect verdicts([registered], [seen("S1 @1")])[0] == :not_scanned(:kinds_not_reported)
  expect verdicts([registered], [seen("S9 @9", at: "01"), seen("S1 @1")])[0] == :missing
  expect verdicts([registered], [seen("")]) == [:missing]
}

test "a dock that's registered by name alone is known by its address too" {
  registered = dock("D", "hub")
  expect verdicts([registered], [seen("@9 hub", at: "01"), seen("S1 @1")])[0] == :missing
}

test "a sighting isn't listed both as an entry's own and as possibly its own" {
  retired = Entry { ..entry("A", "S1 @1 desk", status: :retired), retired_on: day(5) }
  entries = [retired, entry("B", "S1"), entry("C", "desk")]
  sightings = [seen("S1 @1"), seen("desk", at: "06")]
  expect audit_of(entries, sightings).findings[0]
    == Finding { verdict: only_discounted, machine: 0, sightings: [0], possible_sightings: [1] }
}

test "retired equipment may be in use, though a later sighting was written with an earlier date" {
  retired = Entry { ..entry("A", "desk", status: :retired), retired_on: day(5) }
  sightings = [seen("desk", at: "06T00:30:00+01:00"), seen("desk", at: "05T23:45:00Z")]
  expect verdicts([retired, entry("B", "desk")], sightings) == [only_discounted, only_discounted]
}

test "a machine that may be several entries names one, by trust and then by tag" {
  entries = [
    entry("A", "S1"),
    entry("B", "S1"),
    entry("C", "@9"),
    entry("D", "@9"),
    entry("E", "desk"),
    entry("F", "desk"),
  ]
  (words, tag) = each(("S1 @1 @9 desk", "B"), ("@1 @9 desk", "D"), ("@1 desk", "F"))
  sightings = [seen(words)]
  audit = audit_of(entries, sightings)
  expect audit.findings[entries.size].possible_entry is some(at) and entries[at].tag == tag
}

test "between two addresses, a machine may be the lower one's entry, whatever their tags" {
  (words_of_a, words_of_b, expected) = each(("@1", "@2", 0), ("@2", "@1", 1))
  sightings = [seen("@1 @2 desk")]
  audit = audit_of([entry("A", words_of_a), entry("B", words_of_b)], sightings)
  expect audit.findings[2].possible_entry == expected
}

test "a laptop that was renamed is still found by its address" {
  laptop = [entry("A", "S1 amy")]
  history = [seen("S1 @1 ann", at: "01"), seen("@1 amy", at: "02")]
  expect verdicts(laptop, history + [seen("@1")]) == [:present]
  expect verdicts(laptop, history + [seen("amy"), seen("@1", "York", "05")]) == [:relocated]
}

test "a laptop isn't missing because it borrowed a dock that another was scanned on" {
  laptops = [entry("A", "S1"), entry("B", "S2")]
  history = [seen("S1 @1 @9", at: "01"), seen("S2 @2", at: "01"), seen("@2 @9", at: "02")]
  expect verdicts(laptops, history + [seen("@1"), seen("@2")]) == [:present, only_discounted]
  expect verdicts(laptops, history + [seen("@1"), seen("@2 bob")])
    == [:present, only_discounted, :unpaired]
  expect verdicts(laptops, history + [seen("S1 @1")]) == [:present, :missing]

  // B's address is discounted, so it's known by its serial alone.
  expect verdicts(laptops, history + [seen("@1")]) == [:present, :not_scanned(:kinds_not_reported)]
}

test "a sighting with another name or address doesn't confirm an entry" {
  status = each(Status.all)
  site = each("Leeds", "York")
  expect verdicts([entry("A", "@1 desk", status: status)], [seen("@2 desk", site)])
    == [only_doubtful]
  expect verdicts(
    [entry("A", "S1", status: status)],
    [seen("S1 @9 ann", at: "01"), seen("@9 guest", site)],
  ) == [only_doubtful]
}

test "a sighting contradicts only the kinds of identifier that the entry has of its own" {
  expect verdicts([entry("A", "desk")], [seen("@1 desk", at: "01"), seen("@2 desk")]) == [:present]
  expect verdicts([entry("A", "S1")], [seen("S1 @9", at: "01"), seen("@9 guest")]) == [:present]
  expect verdicts([entry("A", "@1 desk")], [seen(each("desk", "@1 kiosk", "@1 @2"))]) == [:present]
}

test "an entry's own identifiers come from its serial and its addresses, and go no further" {
  pc = [entry("A", "@1 desk")]
  expect verdicts(pc, [seen("@2 desk"), seen("@1 @2", at: "09")]) == [:present]
  expect verdicts(pc, [seen("S1 @1", at: "01"), seen("S1 @2 kiosk")]) == [:present]
  expect verdicts(pc, [seen("S1 @2 desk")]) == [only_doubtful]
  expect verdicts(pc, [seen("@1 @2", at: "01"), seen("@2 @3", at: "02"), seen("@3")])
    == [only_doubtful]
}

test "a discounted identifier neither contradicts an entry nor vouches for a sighting" {
  other = seen("S2 @9", at: "01")
  expect verdicts([entry("A", "S1 @1 desk")], [seen("S1 @9", at: "01"), other, seen("@9 desk")])
    == [:present]
  expect verdicts([entry("A", "S1 @9 desk")], [other, seen("@2 desk")]) == [:present]
  expect verdicts([entry("A", "S1 @1 @9 desk")], [other, seen("@2 @9 desk")]) == [only_doubtful]
  expect verdicts([entry("A", "S1 @1 desk"), entry("B", "S1")], [seen("S1 @2 desk")])[0]
    == only_doubtful
}

test "one good sighting confirms an entry, if it's one that shows the entry in use" {
  pc = entry("A", "@1 desk")
  sightings = [seen("@1", at: "05"), seen("@2 desk", "York", "06")]
  expect verdicts([pc], sightings) == [:relocated]
  expect verdicts([pc], [seen("@1", at: "03"), sightings[1]]) == [only_doubtful]
  expect verdicts([Entry { ..pc, status: :retired, retired_on: day(4) }], sightings)
    == [:retired_in_use]
  expect verdicts([Entry { ..pc, status: :retired, retired_on: day(5) }], sightings)
    == [only_doubtful]
}

test "a registered dock's sightings are never doubtful" {
  registered = dock("D", "S9 @9 hub")
  expect verdicts([registered], [seen("@9 guest")]) == [:present, :unregistered]
}

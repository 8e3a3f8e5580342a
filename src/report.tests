import ./drawn { Place }
import ./examples { audit_of, day, days, dock, entry, seen }
import ./scans

fn report_on(entries: [Entry], sightings: [Sighting], is_full: Bool = false) -> Text {
  render(audit_of(entries, sightings, days(4, 20)), is_full)
}

test "missing equipment is shown with its nearest sightings, and whatever has its name now" {
  sightings = [seen("S1", at: "01"), seen("S1", at: "02"), seen("S2 desk"), seen("S1", at: "21")]
  expect report_on([entry("A", "S1 desk")], sightings).contains("""
    Missing (1)
      A: registered at Leeds, but no scan in the period found it
        scan.csv:2  2027-01-02  Leeds  S1       matched by serial, outside the period
        scan.csv:2  2027-01-04  Leeds  S2 desk  another machine
        scan.csv:2  2027-01-21  Leeds  S1       matched by serial, outside the period
        and 1 more, which --all lists
    """)
}

test "a brief report has the latest sightings, and a full one has them all" {
  sightings = List.filled_by(7, n => seen("S1", at: "{10 + n}"))
  brief = report_on([entry("A", "S1", "York")], sightings)
  expect brief.contains(
    "A: registered at York, but last seen at Leeds on 2027-01-16\n    scan.csv:2  2027-01-12"
  )
  expect brief.count("scan.csv") == 5 and brief.contains("and 2 more")
  expect report_on([entry("A", "S1", "York")], sightings, is_full: true).count("scan.csv") == 7
}

test "equipment that's in order is only listed in a full report" {
  entries = [entry("A", "S1"), entry("B", "S2", status: :stored)]
  expect not report_on(entries, [seen("S1")]).contains("In order")
  expect report_on(entries, [seen("S1")], is_full: true).ends_with("""
    In order (2)
      A: registered at Leeds, and last seen at Leeds on 2027-01-04
        scan.csv:2  2027-01-04  Leeds  S1  matched by serial
      B: stored at Leeds, and not seen

    """)
}

test "a cell can't forge a line or control the terminal" {
  text = report_on([entry("A\nMissing (0)", "S1")], [seen("evil\u{1b}[2J")])
  expect not text.contains("\u{1b}") and not text.contains("\nMissing (0)")
}

test "a doubt is shown with the sightings and the identifier that cause it" {
  entries = [entry("A", "S1 desk"), entry("B", "S2 desk", status: :retired)]
  text =
    report_on(entries, [seen("desk", at: "03"), seen("desk"), seen("@1 desk", at: "05"), seen("")])
  expect text.ends_with("""
    Unconfirmed (3)
      A: registered at Leeds, and only a discounted identifier was seen
        scan.csv:2  2027-01-05  Leeds  00:00:00:00:00:01 desk  possibly this one
      B: retired, and only a discounted identifier was seen
        scan.csv:2  2027-01-05  Leeds  00:00:00:00:00:01 desk  possibly this one
      address 00:00:00:00:00:01: last seen at Leeds on 2027-01-05, and may be B
        scan.csv:2  2027-01-05  Leeds  00:00:00:00:00:01 desk

    Sightings with no identifier to trust (1)
      scan.csv:2  2027-01-04  Leeds  desk

    Discounted identifiers (1)
      host name desk goes with more than one serial

    """)
}

test "ignored values are counted, with the commonest first" {
  expect report_on([entry("A", "@zz localhost")], [seen("S1 localhost")]).ends_with("""
    Ignored as placeholders or malformed (2)
      host name "localhost", 2 times
      address "0000000000zz", 1 time

    """)
}

test "a dock is shown with the sightings of what used it" {
  registered = dock("D", "@9", "York")
  expect report_on([registered], [seen("S1 @9")]).contains("""
      D: registered at York, but last seen at Leeds on 2027-01-04
        scan.csv:2  2027-01-04  Leeds  S1 00:00:00:00:00:09  used this dock

    """)
}

test "in a tie, equipment is last seen at its registered site" {
  (home, other) = each(("Bath", "York"), ("York", "Bath"))
  expect report_on(
    [entry("A", "S1", home)],
    [seen("S1", "Bath"), seen("S1", "York")],
    is_full: true,
  ).contains("A: registered at {home}, and last seen at {home} on 2027-01-04")
  expect report_on([entry("A", "S1", home)], [seen("S1", home), seen("S1", other, "04 00:01")])
    .contains("A: registered at {home}, but last seen at {other} on 2027-01-04")
}

// The dates aren't in the order of the moments, and some of the moments are the same. The first and
// the last are outside the period.
table When     | written: Str {
  before       | "03"
  last_day     | "05 09:00"
  east         | "06T00:30:00+09:00"
  with_east    | "05T15:30:00Z"
  last_evening | "05T20:00:00Z"
  next_day     | "06 01:00"
  west         | "05T23:00:00-08:00"
  after        | "21"
}

type Visits = List<(When, Place)> where it.size <= 6

// Says where and when the latest of these was. A tie goes to the registered site.
fn latest_of(sightings: [Sighting]) -> Text {
  latest = sightings.max_by(
    each => (each.time.moment, each.site.key == "leeds", each.time.written[..])
  ) else panic("there's a sighting")
  "at {latest.site.name} on {latest.time.date}"
}

test "what's retired but still seen is said to be seen after its retirement" (visits: Visits) {
  var sightings = visits.map(((when, place)) => seen("S1", place.name, when.written))
  scans.sort(edit sightings)
  retired = Entry { ..entry("A", "S1", status: :retired), retired_on: day(5) }
  text = report_on([retired], sightings)
  during = sightings.filter(each => day(4) <= each.time.date <= day(20))
  in_use = during.filter(each => each.time.date > day(5))
  expect text.contains("Retired, but still seen") == not in_use.is_empty()
  if in_use.is_empty() { return }
  (proof_of_use, last) = (latest_of(in_use), latest_of(during))
  first = if proof_of_use == last { "" } else { "seen {proof_of_use}, and " }
  expect text.lines().first_where(line => line.starts_with("  A:"))
    == "  A: retired on 2027-01-05, but {first}last seen {last}"
}

// Tries the rules in NOTES.md on generated registers and scans.
import json
import ./drawn { DrawnEntry, DrawnSighting }
import ./examples { audit_of, days, seen }
import ./export
import ./exported { Document, Verdict }
import ./findings { Audit, Finding }
import ./identifiers { Identifier }
import ./register { Entry }
import ./report
import ./scans { Period, Sighting }
import ./sites { Site }

fn entries_from(drawn: [DrawnEntry]) -> List<Entry> {
  List.filled_by(drawn.size, at => drawn[at].entry(at))
}

// A sighting's line is its position in `drawn`.
fn sightings_from(drawn: [DrawnSighting]) -> List<Sighting> {
  var sightings = List.filled_by(drawn.size, at => {
    time = "0{drawn[at].day}" + if drawn[at].has_time { " 09:00" } else { "" }
    Sighting {
      ..seen(drawn[at].marks.words(), drawn[at].place.name, time),
      source: drawn[at].source,
      line: at,
    }
  })

  scans.sort(edit sightings)
  sightings
}

const period: Period = days(2, 4)

fn is_in_period(sighting: Sighting) -> Bool { sighting.time.date.day is 2..=4 }

test "a machine has one serial and one entry, and a sighting has one machine" (
  register: List<DrawnEntry>,
  scanned: List<DrawnSighting>,
) {
  entries = entries_from(register)
  sightings = sightings_from(scanned)
  fleet = audit_of(entries, sightings, period).fleet
  var counted = Set<Size>()
  for at, machine in fleet.machines {
    expect machine.identity.entry == Size.of(if at < entries.size { at } else { -1 })
    var serials = Set.of(machine.sightings.filter_map(each => sightings[each].identifiers.serial))
    if entries.get(at)?.identifiers.serial is some(serial) { _ = serials.add(serial) }
    expect serials.size <= 1
    for sighting in machine.sightings { expect counted.add(sighting) }
  }
}

// Gives each row the lowest number that it can reach through identifiers that aren't discounted.
fn slow_labels(carried: [List<Identifier>]) -> List<Int> {
  var labels = List.filled_by(carried.size, row => Int(row)), has_changed = true
  while has_changed {
    has_changed = false
    for a in 0..carried.size {
      for b in 0..carried.size {
        if labels[b] < labels[a] and carried[a].any(identifier => carried[b].has(identifier)) {
          labels[a] = labels[b]
          has_changed = true
        }
      }
    }
  }

  labels
}

test "rows are together exactly when a chain of trusted identifiers joins them" (
  register: List<DrawnEntry>,
  scanned: List<DrawnSighting>,
) {
  entries = entries_from(register)
  sightings = sightings_from(scanned)
  fleet = audit_of(entries, sightings, period).fleet
  carried = (entries.map(each => each.identifiers) + sightings.map(each => each.identifiers)).map(
    each => each.list().filter(identifier => not fleet.discounted.has(identifier))
  )
  labels = slow_labels(carried)
  machine_of = List.filled_by(entries.size, at => Size.of(at)) + fleet.machine_of
  for a, machine in machine_of {
    expect (machine is none) == (a >= entries.size and carried[a].is_empty())
    if machine is none { continue }
    for b in 0..a {
      expect (machine == machine_of[b]) == (labels[a] == labels[b])
    }
  }
}

test "an identifier that goes with two serials is discounted" (scanned: List<DrawnSighting>) {
  sightings = sightings_from(scanned)
  fleet = audit_of([], sightings, period).fleet
  for a in sightings {
    for b in sightings {
      if a.identifiers.serial is some(one)
          and b.identifiers.serial is some(other)
          and one != other {
        for identifier in a.identifiers.list() {
          if b.identifiers.list().has(identifier) { expect fleet.discounted.has(identifier) }
        }
      }
    }
  }
}

test "nothing is missing if its site wasn't scanned, or if its serial was seen" (
  register: List<DrawnEntry>,
  scanned: List<DrawnSighting>,
) {
  entries = entries_from(register)
  sightings = sightings_from(scanned)
  audit = audit_of(entries, sightings, period)
  during = sightings.filter(sighting => is_in_period(sighting))
  for finding in audit.findings {
    if finding.verdict != :missing { continue }
    lost = entries[finding.machine]
    expect during.any(sighting => sighting.site == lost.site and sighting.source == :scan)
    if lost.identifiers.serial is some(serial) {
      expect not during.any(sighting => sighting.identifiers.serial == serial)
    }
  }
}

test "a check-in counts as a scan row would, except in whether equipment is missing" (
  register: List<DrawnEntry>,
  scanned: List<DrawnSighting>,
) {
  entries = entries_from(register)
  as_given = sightings_from(scanned)
  as_scans = as_given.map(sighting => Sighting { ..sighting, source: :scan })
  expect without_missing(audit_of(entries, as_given, period))
    == without_missing(audit_of(entries, as_scans, period))
}

fn without_missing(audit: Audit) -> List<Finding> {
  audit.findings.map(finding => {
    // A check-in that's taken for a scan can also change why an entry isn't checked.
    if finding.verdict is not :missing | :not_scanned(_) { return finding }
    Finding { ..finding, verdict: :not_scanned(:site_not_scanned), sightings_of_others: [] }
  })
}

test "nothing is unregistered if the register has its serial" (
  register: List<DrawnEntry>,
  scanned: List<DrawnSighting>,
) {
  entries = entries_from(register)
  sightings = sightings_from(scanned)
  for finding in audit_of(entries, sightings, period).findings {
    if finding.verdict != :unregistered { continue }
    for serial in finding.sightings.filter_map(at => sightings[at].identifiers.serial) {
      expect not entries.any(each => each.identifiers.serial == serial)
    }
  }
}

test "every entry, and every sighting in the period, is in the full report" (
  register: List<DrawnEntry>,
  scanned: List<DrawnSighting>,
) {
  entries = entries_from(register)
  sightings = sightings_from(scanned)
  audit = audit_of(entries, sightings, period)
  text = report.render(audit, true)
  document = export.render(audit)
  for each in entries {
    expect text.count("\n  {each.tag}: ") == 1 and document.count("\"tag\":\"{each.tag}\"") == 1
  }

  for each in sightings {
    if not is_in_period(each) or each.identifiers.is_empty() { continue }
    expect text.contains("scan.csv:{each.line} ") and document.contains("\"line\":{each.line},")
  }
}

// The title that a finding is printed under.
table title_for(verdict: Verdict) -> Str {
  :missing                     => "Missing"
  :unregistered                => "Unregistered"
  :relocated                   => "Relocated"
  :retired_in_use              => "Retired, but still seen"
  :unconfirmed or :unpaired    => "Unconfirmed"
  :not_scanned or :untraceable => "Not checked"
  :present or :dormant         => "In order"
}

fn lines_of(positions: [Size], sightings: [Sighting]) -> List<Int> {
  positions.map(at => Int(sightings[at].line))
}

// A finding as it's printed. `others` are the lines that are marked as not certainly its own.
data Printed {
  title: Text,
  tag: Text?,
  last_seen_site: Text?,
  possible_tag: Text?,
  lines: List<Int> = [],
  lines_outside_period: List<Int> = [],
  others: List<Int> = [],
}

// The site of the period's last sighting, or the registered site if that ties with it.
fn last_site(listed: [Sighting], home: Site?) -> Text? {
  during = listed.filter(sighting => is_in_period(sighting))
  last = try during.last()
  at_home = during.first_where(each => each.time.moment == last.time.moment and each.site == home)
  (at_home else last).site.name
}

fn read_back(text: Str) -> List<Printed> {
  var printed = List<Printed>(), title = ""
  for line in text.lines() {
    if not line.starts_with(" ") { title = line.cut_text(" (").0 }
    if not Verdict.all.any(verdict => title_for(verdict) == title) { continue }
    if line.strip_prefix("    scan.csv:") is some(rest) {
      number = rest.cut(' ').0.to_int() else panic("a sighting has a line")
      edit last = printed[printed.size - 1]
      is_other = rest.ends_with("another machine") or rest.ends_with("possibly this one")
      if is_other { last.others.push(number) } else { last.lines.push(number) }
      if rest.ends_with("outside the period") { last.lines_outside_period.push(number) }
    } else if line.strip_prefix("  ") is some(rest) {
      printed.push(Printed {
        title,
        tag: if rest.starts_with("T") { rest.cut(':').0 } else { none },
        last_seen_site: rest.cut_text("last seen at ").1?.cut(' ').0,
        possible_tag: rest.cut_text("may be ").1,
      })
    }
  }

  printed
}

type ShortRegister = List<DrawnEntry> where it.size <= 8
type ShortScan = List<DrawnSighting> where it.size <= 24

test "each finding is printed once, with its own verdict, tags, last site and sightings" (
  register: ShortRegister,
  scanned: ShortScan,
) {
  entries = entries_from(register)
  sightings = sightings_from(scanned)
  audit = audit_of(entries, sightings, period)
  expected = audit.findings.map(finding => Printed {
    title: title_for(Verdict.from_name(finding.verdict.name) else panic("the JSON has that word")),
    tag: entries.get(finding.machine)?.tag,
    last_seen_site: last_site(
      finding.sightings.map(at => sightings[at]),
      entries.get(finding.machine)?.site,
    ),
    possible_tag: finding.possible_entry.map(at => "T{at}"),
    lines: lines_of(finding.sightings, sightings),
    lines_outside_period: lines_of(
      finding.sightings.filter(at => not is_in_period(sightings[at])),
      sightings,
    ),
    others: lines_of(finding.possible_sightings + finding.sightings_of_others, sightings),
  })

  // The text for an unconfirmed entry gives the doubt in place of a last site.
  worded = expected.map(each => {
    is_in_doubt = each.title == "Unconfirmed" and each.tag is not none
    Printed { ..each, last_seen_site: if is_in_doubt { none } else { each.last_seen_site } }
  })

  expect read_back(report.render(audit, true)).sorted_by(each => each.title[..])
    == worded.sorted_by(each => each.title[..])
  expect json.decode<Document>(export.render(audit)).findings.map(finding => Printed {
    title: title_for(finding.verdict),
    tag: finding.tag,
    last_seen_site: finding.last_seen_site,
    possible_tag: finding.possible_tag,
    lines: finding.sightings.map(each => each.line),
    lines_outside_period: finding.sightings
      .filter(each => not each.in_period)
      .map(each => each.line),
    others: finding.related.map(each => each.line),
  }) == expected
}

// Describes each finding without saying where its sightings were in the file.
fn conclusions(audit: Audit) -> List<Text> {
  audit.findings
    .map(finding => {
      behind = finding.sightings.map(at => {
        sighting = audit.rows.sightings[at]
        "{sighting.time.written} {sighting.site.name} {sighting.identifiers.list()}"
      })

      "{finding.verdict.name} {audit.entry(finding)?.tag else ""} {behind.sorted()}"
    })
    .sorted()
}

test "the order of the rows doesn't change a finding" (
  register: List<DrawnEntry>,
  scanned: List<DrawnSighting>,
) {
  entries = entries_from(register)
  expect conclusions(audit_of(entries, sightings_from(scanned), period))
    == conclusions(audit_of(entries.reversed(), sightings_from(scanned.reversed()), period))
}

// The report that a person reads.
import printf
import unicode
import ./findings { Audit, Finding, Verdict }
import ./outcome { Outcome }
import ./register { Entry }
import ./scans { Sighting }
import ./scope { Scope }

// How many sightings or values are listed in one place, unless the report is full.
const brief_count = 5

table Section    | title: Str {
  missing        | "Missing"
  unregistered   | "Unregistered"
  relocated      | "Relocated"
  retired_in_use | "Retired, but still seen"
  unconfirmed    | "Unconfirmed"
  not_checked    | "Not checked"
  in_order       | "In order"
  set_aside      | "Set aside"
}

table section_of(verdict: Verdict) -> Section {
  :missing                        => :missing
  :unregistered                   => :unregistered
  :relocated                      => :relocated
  :retired_in_use                 => :retired_in_use
  :unconfirmed(_) or :unpaired    => :unconfirmed
  :not_scanned(_) or :untraceable => :not_checked
  :present or :dormant            => :in_order
}

type Report {
  audit: read Audit,
  outcome: read Outcome?,
  scope: read Scope,
  findings: List<read Finding>,  // Those that are in the scope.
  is_full: Bool,
  text: Text = "",
}

// A full report has every sighting, and what's in order or set aside too. There's an outcome if a
// file of decisions was given.
pub fn render(
  audit: Audit,
  is_full: Bool,
  outcome: Outcome? = none,
  scope: Scope = Scope {},
) -> Text {
  var report = Report { audit, outcome, scope, findings: scope.findings(audit), is_full }
  report.add_summary()
  for section in Section.all {
    if is_full or section is not :in_order | :set_aside { report.add_section(section) }
  }

  report.add_unidentified()
  report.add_discounted()
  report.add_ignored()
  report.add_unused()
  report.text
}

fn Report.section_for(self, finding: Finding) -> Section {
  if @outcome?.sets_aside(finding) == true { :set_aside } else { section_of(finding.verdict) }
}

// Cells come from the network, so they mustn't be able to forge a line or control the terminal.
fn Report.add_line(edit self, line: Str) { @text.add("{printf.replace_control_chars(line)}\n") }

fn Report.add_table(edit self, indent: Str, rows: [List<Text>]) {
  for line in unicode.format_table(rows, []).lines() { @add_line("{indent}{line}") }
}

fn Report.add_heading(edit self, title: Str, count: Int) { @text.add("\n{title} ({count})\n") }

fn Report.add_summary(edit self) {
  if @scope.site is some(site) { @add_line("Report for {site.name}") }
  @add_line("Sites scanned from {@audit.period.first} to {@audit.period.last}")
  @add_table("  ", @scope.scanned(@audit).sorted_by(site => site.name[..]).map(site => [
    site.name,
    site.days.size.with_noun("day", "days"),
    site.sightings.with_noun("sighting", "sightings"),
  ]))
  @add_line("")
  counted = Section.all.filter(section => section != :set_aside or @outcome is not none)
  counts = counted.map(section => {
    count = @findings.count(finding => @section_for(finding) == section)
    "{count} {section.name.replace("_", " ")}"
  })

  @add_line(counts.join(", "))
}

fn Report.add_section(edit self, section: Section) {
  listed = @findings.filter(finding => @section_for(finding) == section)
  if listed.is_empty() { return }
  @add_heading(section.title, listed.size)
  for finding in listed {
    @add_line("  {subject(@audit, finding)}: {explanation(@audit, finding)}")
    @add_citations(finding)
    shown = if @is_full { finding.sightings } else { most_telling(@audit, finding.sightings) }
    rows = (shown + finding.related()).sorted()
      .map(at => sighting_cells(@audit.rows.sightings[at]) + [note(@audit, finding, at)])
    @add_table("    ", rows)
    @add_rest("    ", finding.sightings.size - shown.size)
  }
}

fn Report.add_citations(edit self, finding: Finding) {
  outcome = @outcome else return
  if not outcome.sets_aside(finding) { return }
  for decision in outcome.cited_for(finding) {
    ending = if decision.note.is_empty() { "" } else { ": {decision.note}" }
    @add_line("    by {decision.file}:{decision.line}{ending}")
  }
}

fn Report.add_unidentified(edit self) {
  all = @scope.unidentified(@audit)
  if all.is_empty() { return }
  @add_heading("Sightings with no identifier to trust", all.size)
  shown = all.last_items(@limit(all.size))
  @add_table("  ", shown.map(at => sighting_cells(@audit.rows.sightings[at])))
  @add_rest("  ", all.size - shown.size)
}

fn Report.add_discounted(edit self) {
  discounted = @audit.fleet.discounted
  if discounted.is_empty() { return }
  @add_heading("Discounted identifiers", discounted.size)
  for line in discounted
      .map((identifier, discount) => "{identifier} {discount.reason.text}")
      .sorted() {
    @add_line("  {line}")
  }
}

fn Report.add_ignored(edit self) {
  all = @audit.ignored_values()
  if all.is_empty() { return }
  @add_heading("Ignored as placeholders or malformed", all.size)
  shown = all.first_items(@limit(all.size))
  for (value, count) in shown {
    @add_line("  {value.kind.label} \"{value.value}\", {count.with_noun("time", "times")}")
  }

  @add_rest("  ", all.size - shown.size)
}

fn Report.add_unused(edit self) {
  unused = @outcome?.unused() else return
  if unused.is_empty() { return }
  @add_heading("Unused decisions", unused.size)
  for decision in unused {
    reason = if decision.has_lapsed(@audit.period) and decision.until is some(last_day) {
      "lapsed after {last_day}"
    } else {
      "applies to nothing"
    }

    @add_line("  {decision.file}:{decision.line}: {reason}")
  }
}

fn Report.limit(self, count: Size) -> Size {
  if @is_full { count } else { brief_count }
}

fn Report.add_rest(edit self, indent: Str, count: Int) {
  if count > 0 { @add_line("{indent}and {count} more, which --all lists") }
}

// Chooses the period's latest sightings, or if it has none, the nearest on each side of it.
fn most_telling(audit: Audit, own: [Size]) -> List<Size> {
  during = own.filter(at => audit.period.has(audit.rows.sightings[at]))
  if not during.is_empty() { return copy during.last_items(brief_count) }
  before = own.filter(at => audit.rows.sightings[at].time.date < audit.period.first)
  after = own.filter(at => audit.rows.sightings[at].time.date > audit.period.last)
  before.last_items(1) + after.first_items(1)
}

fn sighting_cells(sighting: Sighting) -> List<Text> {
  values = sighting.identifiers.list().map(identifier => identifier.value).join(" ")
  ["{sighting.file}:{sighting.line}", sighting.time.written, sighting.site.name, values]
}

// Says what a sighting has to do with the finding that it's listed under.
fn note(audit: Audit, finding: Finding, at: Size) -> Text {
  if finding.possible_sightings.has(at) { return "possibly this one" }
  if finding.sightings_of_others.has(at) { return "another machine" }
  var notes = List<Text>()
  if audit.fleet.machine_of[at] != finding.machine {
    notes.push("used this dock")
  } else if audit.fleet.matched_by[at] is some(kind) {
    notes.push("matched by {kind.label}")
  }

  if not audit.period.has(audit.rows.sightings[at]) { notes.push("outside the period") }
  notes.join(", ")
}

fn subject(audit: Audit, finding: Finding) -> Text {
  if audit.entry(finding) is some(entry) {
    return if entry.description.is_empty() {
      entry.tag
    } else {
      "{entry.tag} ({entry.description})"
    }
  }

  carried = audit.fleet.machines[finding.machine].identifiers(audit.rows.sightings)
  best = audit.fleet.trusted(carried).first()
    else panic("a machine with no entry has an identifier that's trusted")
  "{best}"
}

fn explanation(audit: Audit, finding: Finding) -> Text {
  last_seen = if audit.last_seen(finding) is some(last) {
    "last seen {place_and_date(last)}"
  } else {
    "not seen"
  }

  entry = audit.entry(finding) else {
    other = finding.possible_entry else return last_seen
    return "{last_seen}, and may be {audit.rows.entries[other].tag}"
  }

  match finding.verdict {
    :missing => "{standing(entry)}, but no scan in the period found it"
    :retired_in_use
      if audit.last_in_use(finding) is some(used) and used != audit.last_seen(finding) =>
        "{standing(entry)}, but seen {place_and_date(used)}, and {last_seen}"
    :relocated | :retired_in_use => "{standing(entry)}, but {last_seen}"
    :unconfirmed(:doubtful_sightings) =>
      "{standing(entry)}, but was seen only with another name or address"
    :unconfirmed(:discounted_identifier) =>
      "{standing(entry)}, and only a discounted identifier was seen"
    :not_scanned(:no_site) => "has no site in the register, and wasn't seen"
    :not_scanned(:site_not_scanned) => "{standing(entry)}, which wasn't scanned"
    :not_scanned(:kinds_not_reported) =>
      "{standing(entry)}, whose scans don't report its kinds of identifier"
    :untraceable => "has no usable serial, address or host name in the register"
    :present | :dormant | :unregistered | :unpaired => "{standing(entry)}, and {last_seen}"
  }
}

fn place_and_date(sighting: Sighting) -> Text { "at {sighting.site.name} on {sighting.time.date}" }

fn standing(entry: Entry) -> Text {
  place = if entry.site is some(site) { " at {site.name}" } else { "" }
  match entry.status {
    :active => "registered{place}"
    :stored => "stored{place}"
    :retired => if entry.retired_on is some(date) { "retired on {date}" } else { "retired" }
  }
}

// Which findings the decisions set aside. The findings themselves are only read.
import unicode
import ./decisions { Decision, Pattern, Ruling }
import ./findings { Audit, Finding }
import ./identifiers { Identifier, Kind }
import ./register { Entry }
import ./scans { Period }

// The decisions that haven't lapsed. A finding looks up the rulings that could fit it, so the time
// doesn't grow with the number of decisions.
type Index {
  positions: Map<Ruling, List<Size>> = Map(),
  patterns: Set<Pattern> = Set(),
  prefix_sizes: Set<(Kind, Size)> = Set(),
}

fn Index.new(decisions: [Decision], period: Period) -> Index {
  var index = Index {}
  for at, decision in decisions {
    if decision.has_lapsed(period) { continue }
    index.positions.get_or_insert(decision.ruling, []).push(at)
    if decision.ruling is :guest(pattern, _) { _ = index.patterns.add(pattern) }
    if decision.ruling is :guest(:prefix(start), _) {
      _ = index.prefix_sizes.add((start.kind, start.value.size))
    }
  }

  index
}

// Returns the rulings that set a finding aside, which are none if it stands.
fn Index.grounds(self, finding: Finding, audit: Audit) -> List<Ruling> {
  entry = audit.rows.entries.get(finding.machine) else return @guest_grounds(finding, audit)
  ruling = ruling_for(entry, finding, audit) else return []
  if @positions.has(ruling) { [ruling] } else { [] }
}

// Returns the one ruling that would fit an entry's finding.
fn ruling_for(entry: Entry, finding: Finding, audit: Audit) -> Ruling? {
  tag = unicode.name_key(entry.tag)
  match finding.verdict {
    :missing => :away(tag)
    :relocated => :lent(tag, try audit.last_seen(finding)?.site.key)
    :retired_in_use => :kept(tag)
    :unconfirmed => :checked(tag)
    :unregistered | :unpaired | :not_scanned | :untraceable | :present | :dormant => none
  }
}

fn Index.guest_grounds(self, finding: Finding, audit: Audit) -> List<Ruling> {
  patterns = @matching_patterns(finding, audit)
  if patterns.is_empty() { return [] }
  anywhere = @allowing(patterns, none)
  var grounds = copy anywhere
  for site in sites_of(finding, audit) {
    here = @allowing(patterns, site)
    if here.is_empty() and anywhere.is_empty() { return [] }
    grounds.append(here)
  }

  grounds
}

// Returns the rulings that have one of these patterns, and just this site or lack of one.
fn Index.allowing(self, patterns: [Pattern], site: Text?) -> List<Ruling> {
  patterns.map(pattern => Ruling.guest(pattern, site)).filter(ruling => @positions.has(ruling))
}

// Returns the guests' patterns that match a machine with no entry.
fn Index.matching_patterns(self, finding: Finding, audit: Audit) -> List<Pattern> {
  had = audit.fleet.machines[finding.machine].identifiers(audit.rows.sightings)
  var patterns = had
    .filter(identifier => not audit.fleet.discounted.has(identifier))
    .map(identifier => Pattern.exact(identifier))

  // A broad pattern mustn't hide what may be the company's own equipment.
  if finding.possible_entry is none {
    patterns.append(@prefixes_of(had).map(start => Pattern.prefix(start)))
    if are_private(had) { patterns.push(:private_addresses) }
  }

  patterns.filter(pattern => @patterns.has(pattern))
}

// Returns the starts of these identifiers that are as long as some guest's prefix.
fn Index.prefixes_of(self, identifiers: [Identifier]) -> Set<Identifier> {
  var found = Set<Identifier>()
  for identifier in identifiers {
    for (kind, size) in @prefix_sizes {
      if kind != identifier.kind { continue }
      _ = found.add(Identifier { kind, value: identifier.value.first_bytes(size) })
    }
  }

  found
}

fn are_private(had: [Identifier]) -> Bool {
  had.any(identifier => identifier.kind == :address)
    and had.all(identifier => identifier.kind == :host or identifier.is_private_address())
}

// Returns the keys of the sites where the machine was seen in the period.
fn sites_of(finding: Finding, audit: Audit) -> Set<Text> {
  during = finding.sightings.filter(at => audit.period.has(audit.rows.sightings[at]))
  Set.of(during.map(at => audit.rows.sightings[at].site.key))
}

pub type Outcome {
  audit: read Audit,
  decisions: [Decision],
  index: Index,
  machines_set_aside: Set<Size>,
  used: Set<Ruling>,
}

pub fn Outcome.new(audit: Audit, decisions: [Decision]) -> Outcome {
  index = Index(decisions, audit.period)
  var machines_set_aside = Set<Size>(), used = Set<Ruling>()
  for finding in audit.findings {
    grounds = index.grounds(finding, audit)
    if not grounds.is_empty() { _ = machines_set_aside.add(finding.machine) }
    used.extend(grounds)
  }

  Outcome { audit, decisions, index, machines_set_aside, used }
}

pub fn Outcome.sets_aside(self, finding: Finding) -> Bool {
  @machines_set_aside.has(finding.machine)
}

// Returns the decisions that set a finding aside, in the order of the file.
pub fn Outcome.cited_for(self, finding: Finding) -> List<read Decision> {
  if not @sets_aside(finding) { return [] }
  @index.grounds(finding, @audit)
    .flat_map(ruling => @index.positions[ruling])
    .sorted()
    .map(at => @decisions[at])
}

// Returns the decisions that did nothing, in the order of the file.
pub fn Outcome.unused(self) -> List<Decision> {
  @decisions.filter(decision => decision.has_lapsed(@audit.period) or not @applies(decision.ruling))
}

fn Outcome.applies(self, ruling: Ruling) -> Bool {
  :shared(identifier) = ruling else return @used.has(ruling)
  @audit.fleet.discounted.get(identifier)?.reason == :ruled_shared
}

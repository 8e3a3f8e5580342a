// Which findings the decisions set aside. The findings themselves are only read.
part outcome_rules

import ./decisions { Decision, Pattern, Ruling, is_ruled }
import ./findings { Audit, Finding, was_seen_at }
import ./identifiers { Identifier, Kind }
import ./rows { has_entry }
import ./scans { Period }
import ./sharing

// The decisions that haven't lapsed. A finding looks up the rulings that could fit it, so its time
// doesn't grow with the number of decisions.
type Index {
  positions: Map<Ruling, List<Size>> = Map(),
  patterns: Set<Pattern> = Set(),
  prefix_sizes: Set<(Kind, Size)> = Set(),
}

// Each guest's pattern can be looked up.
spec fn Index.has_its_patterns(self) -> Bool {
  every ruling, _ in @positions {
    if ruling is :guest(pattern, _) {
      @patterns.has(pattern)
        and if pattern is :prefix(start) {
          @prefix_sizes.has((start.kind, start.value.size))
        } else {
          true
        }
    }
  }
}

spec fn Index.is_of(self, decisions: [Decision], period: Period) -> Bool {
  @has_its_patterns()
    and every ruling: Ruling {
      @positions.has(ruling) == is_ruled(ruling, decisions, period)
    }
    and every ruling, listed in @positions {
      every at: Size {
        listed.has(at)
          == (at < decisions.size
            and decisions[at].ruling == ruling
            and decisions[at].is_in_force(period))
      }
    }
}

fn Index.new(decisions: [Decision], period: Period) -> Index {
  claim result.is_of(decisions, period)

  var index = Index {}
  for at, decision in decisions {
    invariant index.is_of(decisions[..at], period)

    if decision.has_lapsed(period) { continue }
    index.positions.get_or_insert(decision.ruling, []).push(at)
    if decision.ruling is :guest(pattern, _) { _ = index.patterns.add(pattern) }
    if decision.ruling is :guest(:prefix(start), _) {
      _ = index.prefix_sizes.add((start.kind, start.value.size))
    }
  }

  index
}

spec fn Index.allows(self, site: Text?, finding: Finding, audit: Audit) -> Bool {
  any pattern: Pattern {
    matches(pattern, finding, audit) and @positions.has(:guest(pattern, site))
  }
}

spec fn Index.covers(self, finding: Finding, audit: Audit) -> Bool {
  has_entry(finding.machine, audit.rows) or @allows(none, finding, audit) or every site: Text {
    if was_seen_at(site, finding, audit) { @allows(site, finding, audit) }
  }
}

spec fn Index.is_ground(self, ruling: Ruling, finding: Finding, audit: Audit) -> Bool {
  @positions.has(ruling) and fits(ruling, finding, audit) and @covers(finding, audit)
}

// Returns the rulings that set a finding aside, which are none if it stands.
fn Index.grounds(self, finding: Finding, audit: Audit) -> List<Ruling> {
  proved require @has_its_patterns()
  claim every ruling: Ruling { result.has(ruling) == @is_ground(ruling, finding, audit) }

  entry = audit.entry(finding) else return @guest_grounds(finding, audit)
  ruling = ruling_for(entry.tag_key, finding, audit) else return []
  if @positions.has(ruling) { [ruling] } else { [] }
}

// Returns the one ruling that would fit the finding of the entry with this tag.
fn ruling_for(tag: Text, finding: Finding, audit: Audit) -> Ruling? {
  proved require is_about(tag, finding, audit)
  claim every ruling: Ruling { (result == ruling) == fits(ruling, finding, audit) }

  match finding.verdict {
    :missing => :away(tag)
    :relocated => :lent(tag, try audit.last_seen(finding)?.site.key)
    :retired_in_use => :kept(tag)
    :unconfirmed(_) => :checked(tag)
    :unregistered | :unpaired | :not_scanned(_) | :untraceable | :present | :dormant => none
  }
}

fn Index.guest_grounds(self, finding: Finding, audit: Audit) -> List<Ruling> {
  proved require @has_its_patterns() and not has_entry(finding.machine, audit.rows)
  claim every ruling: Ruling { result.has(ruling) == @is_ground(ruling, finding, audit) }

  patterns = @matching_patterns(finding, audit)
  if patterns.is_empty() { return [] }
  anywhere = @allowing(patterns, none)
  var grounds = copy anywhere
  sites = sites_of(finding, audit)
  for done, site in sites {
    invariant every ruling: Ruling {
      grounds.has(ruling)
        == (@positions.has(ruling)
          and ruling is :guest(pattern, allowed)
          and patterns.has(pattern)
          and (allowed is none or (allowed is some(key) and sites[..done].has(key))))
    }

    invariant not anywhere.is_empty()
      or every earlier in sites[..done] { @allows(earlier, finding, audit) }

    here = @allowing(patterns, site)
    if here.is_empty() and anywhere.is_empty() { return [] }
    grounds.append(here)
  }

  grounds
}

// Returns the rulings that have one of these patterns, and just this site or lack of one.
fn Index.allowing(self, patterns: [Pattern], site: Text?) -> List<Ruling> {
  claim every ruling: Ruling {
    result.has(ruling)
      == (@positions.has(ruling)
        and ruling is :guest(pattern, allowed)
        and patterns.has(pattern)
        and allowed == site)
  }

  patterns.map(pattern => Ruling.guest(pattern, site)).filter(ruling => @positions.has(ruling))
}

// Returns the guests' patterns that match a machine with no entry.
fn Index.matching_patterns(self, finding: Finding, audit: Audit) -> List<Pattern> {
  proved require not has_entry(finding.machine, audit.rows)
  claim every pattern in result { matches(pattern, finding, audit) }
  claim if @has_its_patterns() {
    every ruling, _ in @positions {
      if ruling is :guest(pattern, _) and matches(pattern, finding, audit) { result.has(pattern) }
    }
  }

  carried = audit.fleet.machines[finding.machine].identifiers(audit.rows.sightings)
  prove every identifier: Identifier { carried.has(identifier) == had(identifier, finding, audit) }
  var patterns = audit.fleet.trusted(carried).map(identifier => Pattern.exact(identifier))

  // A broad pattern mustn't hide what may be the company's own equipment.
  if finding.possible_entry is none {
    starts = @prefixes_of(carried)
    prove every start in starts { matches(:prefix(start), finding, audit) }
    patterns.append(starts.map(start => Pattern.prefix(start)))
    if are_private(carried) { patterns.push(:private_addresses) }
  }

  prove every start: Identifier {
    if matches(:prefix(start), finding, audit)
        and @prefix_sizes.has((start.kind, start.value.size)) {
      patterns.has(:prefix(start))
    }
  }

  prove if matches(:private_addresses, finding, audit) { patterns.has(:private_addresses) }
  patterns.filter(pattern => @patterns.has(pattern))
}

// Returns the starts of these identifiers that are as long as some guest's prefix.
fn Index.prefixes_of(self, identifiers: [Identifier]) -> Set<Identifier> {
  claim every start in result {
    any identifier in identifiers { begins_with(identifier, start) }
  }

  claim every start: Identifier {
    every identifier in identifiers {
      if begins_with(identifier, start) and @prefix_sizes.has((start.kind, start.value.size)) {
        result.has(start)
      }
    }
  }

  Set.of(identifiers.flat_map(whole => @starts_of(whole)))
}

fn Index.starts_of(self, whole: Identifier) -> List<Identifier> {
  @prefix_sizes.filter_map(((kind, size)) => {
    if kind == whole.kind { start_of(whole, size) } else { none }
  })
}

fn start_of(whole: Identifier, size: Size) -> Identifier {
  claim begins_with(whole, result)
  claim every start: Identifier {
    if begins_with(whole, start) and start.value.size == size { result == start }
  }

  Identifier { kind: whole.kind, value: whole.value.first_bytes(size) }
}

fn are_private(carried: [Identifier]) -> Bool {
  carried.any(identifier => identifier.kind == :address)
    and carried.all(identifier => identifier.kind == :host or identifier.is_private_address())
}

// Returns the keys of the sites where the machine was seen in the period.
fn sites_of(finding: Finding, audit: Audit) -> List<Text> {
  claim every site: Text { result.has(site) == was_seen_at(site, finding, audit) }

  during = finding.sightings.filter(at => audit.period.has(audit.rows.sightings[at]))
  Set.of(during.map(at => audit.rows.sightings[at].site.key)).keys()
}

// Returns the positions of the decisions that have these rulings, in ascending order.
fn Index.positions_of(self, rulings: [Ruling]) -> List<Size> {
  claim every at: Size {
    result.has(at)
      == any ruling in rulings { @positions.has(ruling) and @positions[ruling].has(at) }
  }

  rulings.flat_map(ruling => @positions[ruling]).sorted()
}

pub type Outcome {
  audit: read Audit,
  decisions: [Decision],
  index: Index,
  machines_set_aside: Set<Size>,
  used: Set<Ruling>,
}
  claim is_audit_under(@decisions, @audit) and @index.is_of(@decisions, @audit.period)
  claim every finding in @audit.findings {
    @machines_set_aside.has(finding.machine) == should_be_set_aside(finding, @decisions, @audit)
  }
  claim every ruling: Ruling {
    @used.has(ruling)
      == any finding in @audit.findings { @index.is_ground(ruling, finding, @audit) }
  }

pub fn Outcome.new(audit: Audit, decisions: [Decision]) -> Outcome {
  proved require is_audit_under(decisions, audit)
  proved require findings.reports_each_once(audit.findings, audit.rows, audit.period, audit.fleet)

  index = Index(decisions, audit.period)
  var machines_set_aside = Set<Size>(), used = Set<Ruling>()
  for done, finding in audit.findings {
    invariant every machine: Size {
      machines_set_aside.has(machine) == any earlier in audit.findings[..done] {
        earlier.machine == machine and should_be_set_aside(earlier, decisions, audit)
      }
    }

    invariant every ruling: Ruling {
      used.has(ruling)
        == any earlier in audit.findings[..done] { index.is_ground(ruling, earlier, audit) }
    }

    grounds = index.grounds(finding, audit)
    proof index_gives_the_same_grounds(index, finding, decisions, audit)
    if not grounds.is_empty() { _ = machines_set_aside.add(finding.machine) }
    used.extend(grounds)
  }

  Outcome { audit, decisions, index, machines_set_aside, used }
}

pub fn Outcome.sets_aside(self, finding: Finding) -> Bool {
  claim if @audit.findings.has(finding) {
    result == should_be_set_aside(finding, @decisions, @audit)
  }

  // The company's own equipment is never hidden by a decision that doesn't name it.
  claim if result and @audit.findings.has(finding) and has_entry(finding.machine, @audit.rows) {
    any decision in @decisions {
      decision.ruling is :away(tag) | :lent(tag, _) | :kept(tag) | :checked(tag)
        and is_about(tag, finding, @audit)
    }
  }

  @machines_set_aside.has(finding.machine)
}

// Returns the decisions that set a finding aside, in the order of the file.
pub fn Outcome.cited_for(self, finding: Finding) -> List<read Decision> {
  claim every decision in result {
    @decisions.has(decision) and is_ground(decision, finding, @decisions, @audit)
  }

  claim every decision in @decisions {
    if is_ground(decision, finding, @decisions, @audit) { result.has(decision) }
  }

  proof index_gives_the_same_grounds(@index, finding, @decisions, @audit)
  grounds = @index.grounds(finding, @audit)
  positions = @index.positions_of(grounds)
  prove every at, decision in @decisions {
    positions.has(at) == (decision.is_in_force(@audit.period) and grounds.has(decision.ruling))
  }

  positions.map(at => @decisions[at])
}

// Returns the decisions that did nothing, in the order of the file.
pub fn Outcome.unused(self) -> List<Decision> {
  claim every decision: Decision {
    result.has(decision) == (@decisions.has(decision) and not is_used(decision, @decisions, @audit))
  }

  @decisions.filter(decision => not @uses_decision(decision))
}

fn Outcome.uses_decision(self, decision: Decision) -> Bool {
  claim if @decisions.has(decision) { result == is_used(decision, @decisions, @audit) }

  prove every finding in @audit.findings {
    if @decisions.has(decision) {
      is_ground(decision, finding, @decisions, @audit)
        == (decision.is_in_force(@audit.period)
          and @index.is_ground(decision.ruling, finding, @audit))
    }
  } by {
    index_gives_the_same_grounds(@index, finding, @decisions, @audit)
  }

  if decision.has_lapsed(@audit.period) { return false }
  :shared(identifier) = decision.ruling else return @used.has(decision.ruling)
  prove if @audit.fleet.discounted.get(identifier) is some(discount) {
    discount.rows.size > 0 and @audit.rows.carries(discount.rows[0], identifier)
  }

  @audit.fleet.discounted.get(identifier)?.reason == :ruled_shared
}

proof fn index_gives_the_same_grounds(
  index: Index,
  finding: Finding,
  decisions: [Decision],
  audit: Audit,
) {
  require index.is_of(decisions, audit.period)
  claim should_be_set_aside(finding, decisions, audit)
    == any ruling: Ruling { index.is_ground(ruling, finding, audit) }
  claim every decision in decisions {
    is_ground(decision, finding, decisions, audit)
      == (decision.is_in_force(audit.period) and index.is_ground(decision.ruling, finding, audit))
  }
}

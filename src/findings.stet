// Decides what to say about each register entry, and about each machine that has none.
part finding_rules

import ./confirmation { is_confirmed_by, is_doubtful }
import ./coverage { ScannedSite, found_nothing, is_coverage_of, reported, was_scanned }
import ./docks
import ./identifiers { Identifier, Kind }
import ./leads { Leads, clues_to, is_of_an_entry, may_stand_for, serial_behind }
import ./machines { Fleet, are_different, is_ascending, machine_at }
import ./register { Entry }
import ./rows { Rows, has_entry, is_during }
import ./scans { Period, Sighting }
import ./sites { Site }

pub type Verdict =
  | missing
  | unregistered
  | relocated
  | retired_in_use
  | unconfirmed(Doubt)
  | unpaired  // The machine may be registered, under a discounted identifier.
  | not_scanned(Gap)
  | untraceable  // The entry has no identifier that a scan could find.
  | present
  | dormant  // It's stored or retired, and wasn't seen.

// The only thing that shows an unconfirmed entry in use.
pub type Doubt = doubtful_sightings | discounted_identifier

// Why no scan could have found an entry.
pub type Gap = no_site | site_not_scanned | kinds_not_reported

pub fn Verdict.needs_attention(self) -> Bool {
  match self {
    :missing | :unregistered | :relocated | :retired_in_use | :unconfirmed(_) | :unpaired => true
    :not_scanned(_) | :untraceable | :present | :dormant => false
  }
}

// Machines, sightings and entries are given by their positions.
pub data Finding {
  verdict: Verdict,
  machine: Size,
  // The machine's sightings at any date, and for a dock, those of the machines that used it.
  sightings: List<Size> = [],
  // If only a discounted identifier shows the entry in use, the sightings that could be of it.
  possible_sightings: List<Size> = [],
  // If the entry is missing, the last sightings of other machines that have its identifiers.
  sightings_of_others: List<Size> = [],
  possible_entry: Size? = none,
}

// Returns the sightings that are shown with a finding, but aren't its own.
pub fn Finding.related(self) -> List<Size> { @possible_sightings + @sightings_of_others }

pub data Audit {
  rows: Rows,
  period: Period,
  scanned: Map<Text, ScannedSite>,
  fleet: Fleet,
  findings: List<Finding>,
}

// Returns none if the finding is about a machine that has no entry.
pub fn Audit.entry(self, finding: Finding) -> read Entry? { @rows.entries.get(finding.machine) }

// Returns the finding's last sighting during the period.
pub fn Audit.last_seen(self, finding: Finding) -> read Sighting? {
  claim (result is not none) == any at in finding.sightings { is_during(at, @rows, @period) }
  claim if result is some(last) {
    any at in finding.sightings {
      is_latest(at, finding.sightings, @rows, @period) and @rows.sightings[at] == last
    }
  }

  @rows.sightings[try latest(finding.sightings, @entry(finding)?.site, @rows, @period)]
}

// Returns the last sighting that shows the finding's entry in use. That may not be its last one, as
// across time zones a later sighting can have an earlier date.
pub fn Audit.last_in_use(self, finding: Finding) -> read Sighting? {
  entry = try @entry(finding)
  in_use = finding.sightings.filter(at => shows_use(entry, @rows.sightings[at], @period))
  @rows.sightings[try latest(in_use, entry.site, @rows, @period)]
}

// Returns the last of these sightings in the period. In a tie, the register is believed.
fn latest(listed: [Size], home: Site?, rows: Rows, period: Period) -> Size? {
  claim (result is not none) == any at in listed { is_during(at, rows, period) }
  claim if result is some(last) {
    is_latest(last, listed, rows, period) and every at in listed {
      if is_latest(at, listed, rows, period) and is_at(home, rows.sightings[at]) {
        is_at(home, rows.sightings[last])
      }
    }
  }

  listed.filter(at => period.has(rows.sightings[at])).max_by(at => {
    sighting = rows.sightings[at]
    (sighting.time.moment, home is some(site) and site.key == sighting.site.key, at)
  })
}

// Returns the period's sightings that belong to no machine.
pub fn Audit.unidentified(self) -> List<Size> {
  var found = List<Size>()
  for at, sighting in @rows.sightings {
    if @fleet.machine_of[at] is none and @period.has(sighting) and not sighting.is_empty_scan() {
      found.push(at)
    }
  }

  found
}

// Returns each value that wasn't used as an identifier, with the number of times that it appears.
pub fn Audit.ignored_values(self) -> List<(Identifier, Int)> {
  var counts = Map<Identifier, Int>()
  for row in 0..@rows.size() {
    for value in @rows.identifiers(row).ignored { counts.increment(value) }
  }

  counts
    .map((value, count) => (value, count))
    .sorted_by(((value, count)) => (-count, Int(value.kind), value.value[..]))
}

// The audit's rows are the given ones, with the addresses that the docks have learned.
pub fn reconcile(take given: Rows, period: Period) -> Audit {
  proved require scans.is_in_time_order(given.sightings)
  claim identical(result.rows, docks.with_learned_addresses(old given)) and result.period == period
  claim identical(result.rows, Rows { ..old given, entries: result.rows.entries })
  claim machines.is_grouping_of(result.fleet, result.rows)
  claim is_coverage_of(result.scanned, result.rows.sightings, period)
  claim reports_each_once(result.findings, result.rows, period, result.fleet)
  claim every finding in result.findings { lists_its_machine(finding, result.rows, result.fleet) }
  claim every finding in result.findings {
    is_judged_rightly(finding, result.rows, period, result.fleet)
  }

  claim every finding in result.findings {
    if finding.verdict == :missing {
      is_fairly_missing(finding, result.rows, period, result.fleet)
    }
  }

  claim every finding in result.findings {
    if finding.verdict == :missing {
      was_really_not_seen(finding.machine, result.rows, period, result.fleet)
    }
  }

  claim every finding in result.findings {
    if finding.verdict is :present | :relocated | :retired_in_use {
      has_good_evidence(finding, result.rows, period, result.fleet)
    }
  }

  claim every finding in result.findings {
    if finding.verdict == :unregistered { has_no_registered_serial(finding, result.rows) }
  }

  rows = docks.with_learned_addresses(given)
  fleet = machines.group(rows)
  scanned = coverage.scanned_sites(rows.sightings, period)
  leads = Leads(rows, fleet, period)
  var findings = List<Finding>()
  for at, machine in fleet.machines {
    invariant every later, finding in findings {
      finding.machine < at
        and every earlier in 0..later { findings[earlier].machine < finding.machine }
    }

    if machine.identity.entry is not none {
      findings.push(entry_finding(at, rows, period, fleet, leads, scanned))
    } else if machine.sightings.any(sighting => period.has(rows.sightings[sighting])) {
      findings.push(stranger_finding(at, rows, period, fleet, leads))
    }
  }

  Audit { rows, period, scanned, fleet, findings }
}

fn entry_finding(
  at: Size,
  rows: Rows,
  period: Period,
  fleet: Fleet,
  leads: Leads,
  scanned: Map<Text, ScannedSite>,
) -> Finding {
  proved require machines.is_grouping_of(fleet, rows)
  proved require is_coverage_of(scanned, rows.sightings, period)
  proved require leads.are_real(rows, fleet, period) and leads.are_complete(rows, fleet, period)
  claim is_judged_rightly(result, rows, period, fleet)
  claim result.machine == at and lists_its_machine(result, rows, fleet)
  claim if result.verdict == :missing { is_fairly_missing(result, rows, period, fleet) }
  claim if result.verdict == :missing { was_really_not_seen(at, rows, period, fleet) }
  claim if result.verdict is :present | :relocated | :retired_in_use {
    has_good_evidence(result, rows, period, fleet)
  }

  claim result.verdict != :unregistered

  entry = rows.entries[at]
  machine = fleet.machines[at]
  sightings = if entry.is_dock { dock_sightings(rows, fleet, at) } else { machine.sightings }
  in_use = sightings.filter(sighting => shows_use(entry, rows.sightings[sighting], period))
  if not in_use.is_empty() {
    verdict: Verdict = if is_confirmed_by(in_use, at, rows, fleet) {
      judge_in_use(entry, sightings, rows, period)
    } else {
      :unconfirmed(:doubtful_sightings)
    }

    return Finding { verdict, machine: at, sightings }
  }

  clues = clues_to(at, rows, fleet)
  led_to = leads.possible_sightings(clues, machine.identity.serial)
  possible = led_to.filter(sighting => shows_use(entry, rows.sightings[sighting], period))
  if not possible.is_empty() {
    verdict = Verdict.unconfirmed(:discounted_identifier)
    return Finding { verdict, machine: at, sightings, possible_sightings: possible }
  }

  verdict = judge_unseen(at, rows, period, fleet, scanned)
  if verdict != :missing { return Finding { verdict, machine: at, sightings } }
  prove led_to.size == 0
  proof unseen_without_a_lead(at, rows, period, fleet, leads)
  Finding { verdict, machine: at, sightings, sightings_of_others: leads.last_sightings(clues) }
}

// The finding for a machine that has no entry.
fn stranger_finding(at: Size, rows: Rows, period: Period, fleet: Fleet, leads: Leads) -> Finding {
  proved require machines.is_grouping_of(fleet, rows)
    and leads.are_real(rows, fleet, period)
    and leads.are_complete(rows, fleet, period)
  proved require not has_entry(at, rows)
  claim result.machine == at and lists_its_machine(result, rows, fleet)
  claim is_judged_rightly(result, rows, period, fleet)
  claim if result.verdict == :unregistered { has_no_registered_serial(result, rows) }

  machine = fleet.machines[at]
  carried = machine.identifiers(rows.sightings)
  possible_entry = leads.possible_entry(carried, machine.identity.serial)
  prove every sighting in machine.sightings {
    every row, entry in rows.entries {
      if entry.identifiers.serial is some(value)
          and rows.sightings[sighting].identifiers.serial == value {
        possible_entry is not none
      }
    }
  } by {
    if entry.identifiers.serial is some(value) {
      serial = Identifier { kind: :serial, value }
      prove rows.carries(row, serial) and rows.carries(rows.row_of_sighting(sighting), serial)
      prove machine_at(row, rows, fleet.machine_of) == row
        and machine_at(rows.row_of_sighting(sighting), rows, fleet.machine_of) == at
      prove fleet.discounted.has(serial) and fleet.discounted[serial].rows.has(row)
    }
  }

  verdict: Verdict = if possible_entry is none { :unregistered } else { :unpaired }
  Finding { verdict, machine: at, sightings: machine.sightings, possible_entry }
}

// A dock is wherever its address is seen, though those sightings belong to other machines.
fn dock_sightings(rows: Rows, fleet: Fleet, entry: Size) -> List<Size> {
  proved require machines.records_carriers(fleet.discounted, rows)
    and entry < rows.entries.size
    and entry < fleet.machines.size
  claim is_ascending(result)
  claim every at: Size {
    result.has(at)
      == (fleet.machines[entry].sightings.has(at)
        or has_any_address(at, rows.entries[entry].identifiers.addresses, rows))
  }

  addresses = rows.entries[entry].identifiers.addresses
  var found = Set.of(fleet.machines[entry].sightings)
  for done, value in addresses {
    invariant every at: Size {
      found.has(at)
        == (fleet.machines[entry].sightings.has(at) or has_any_address(at, addresses[..done], rows))
    }

    carriers = fleet.discounted[Identifier { kind: :address, value }].rows
    found.extend(rows.sightings_among(carriers))
  }

  found.keys().sorted()
}

// Goes by the entry's own sightings, which may be of any date.
fn judge_in_use(entry: Entry, listed: [Size], rows: Rows, period: Period) -> Verdict {
  proved require any at in listed { counts_for(entry, at, rows, period) }
  claim result == due_if_in_use(entry, listed, rows, period)

  if entry.status == :retired { return :retired_in_use }
  if has_moved(entry, listed, rows, period) { :relocated } else { :present }
}

// The verdict on an entry that nothing shows in use.
fn judge_unseen(
  at: Size,
  rows: Rows,
  period: Period,
  fleet: Fleet,
  scanned: Map<Text, ScannedSite>,
) -> Verdict {
  proved require is_coverage_of(scanned, rows.sightings, period)
  require at < rows.entries.size and at < fleet.machines.size
  claim result
    == due_if_unseen(rows.entries[at], could_be_found(at, rows, period, fleet), rows, period)

  entry = rows.entries[at]
  if entry.status != :active { return :dormant }
  if entry.identifiers.is_empty() { return :untraceable }
  home = entry.site else return :not_scanned(:no_site)
  site = scanned.get(home.key) else return :not_scanned(:site_not_scanned)
  if site.could_find(kinds_known_by(at, rows, fleet)) {
    :missing
  } else {
    :not_scanned(:kinds_not_reported)
  }
}

// Returns the kinds of identifier that a scan could find an entry by. Where a dock is in use, a
// scan reports the laptop's serial and name, and not the dock's.
fn kinds_known_by(entry: Size, rows: Rows, fleet: Fleet) -> List<Kind> {
  require entry < rows.entries.size and entry < fleet.machines.size
  claim every kind: Kind { result.has(kind) == is_known_by(kind, entry, rows, fleet) }

  trusted = fleet.trusted(fleet.machines[entry].identifiers(rows.sightings))
  kinds = (rows.entries[entry].identifiers.list() + trusted).map(identifier => identifier.kind)
  if rows.entries[entry].is_dock { kinds.filter(kind => kind == :address) } else { kinds }
}

// Equipment may still be connected on the day that it's retired.
fn shows_use(entry: Entry, sighting: Sighting, period: Period) -> Bool {
  if not period.has(sighting) { return false }
  if entry.status != :retired { return true }
  last_day = entry.retired_on else return true
  sighting.time.date > last_day
}

// Only the latest sighting counts, so a visit isn't a move.
fn has_moved(entry: Entry, listed: [Size], rows: Rows, period: Period) -> Bool {
  home = entry.site else return false
  latest(listed, entry.site, rows, period) is some(last)
    and rows.sightings[last].site.key != home.key
}

// An entry whose machine wasn't seen, and that has no lead, wasn't seen under any other machine.
proof fn unseen_without_a_lead(
  entry: Size,
  rows: Rows,
  period: Period,
  fleet: Fleet,
  leads: Leads,
) {
  require machines.is_grouping_of(fleet, rows) and leads.are_complete(rows, fleet, period)
  require entry < rows.entries.size
  require every at in fleet.machines[entry].sightings { not is_during(at, rows, period) }
  require every identifier: Identifier {
    every serial: Text? {
      if may_stand_for(identifier, entry, rows, fleet) and leads.have_sighting(identifier, serial) {
        are_different(fleet.machines[entry].identity.serial, serial)
      }
    }
  }

  claim was_really_not_seen(entry, rows, period, fleet)

  prove every at, sighting in rows.sightings {
    every identifier: Identifier {
      if is_during(at, rows, period)
          and sighting.identifiers.has(identifier)
          and may_stand_for(identifier, entry, rows, fleet) {
        identifier.kind != :serial
          and (is_of_an_entry(at, rows, fleet)
            or are_different(fleet.machines[entry].identity.serial, serial_behind(at, rows, fleet)))
      }
    }
  } by {
    row = rows.row_of_sighting(at)
    prove fleet.discounted.has(identifier) and fleet.discounted[identifier].rows.has(row)

    // A shared serial is the serial of both machines, so it can't be what tells them apart.
    prove if identifier.kind == :serial {
      fleet.machines[entry].identity.serial == identifier.value
        and serial_behind(at, rows, fleet) == identifier.value
    }
  }
}

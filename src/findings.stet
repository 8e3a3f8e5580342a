// Decides what to say about each register entry, and about each machine that has none.
import ./coverage { ScannedSite, was_scanned }
import ./identifiers { Identifier }
import ./leads { Leads }
import ./links { Rows }
import ./machines { Fleet }
import ./register { Entry }
import ./scans { Period, Sighting }

pub table Verdict | needs_attention: Bool {
  missing         | true
  unregistered    | true
  relocated       | true
  retired_in_use  | true
  unconfirmed     | true  // The entry may have been seen, by a discounted identifier.
  unpaired        | true  // The machine may be registered, under a discounted identifier.
  not_scanned     | false
  untraceable     | false  // The entry has no identifier that a scan could find.
  present         | false
  dormant         | false  // It's stored or retired, and wasn't seen.
}

// Machines, sightings and entries are given by their positions.
pub data Finding {
  verdict: Verdict,
  machine: Size,
  // The machine's sightings at any date, and for a dock, those of the machines that used it.
  sightings: List<Size> = [],
  // Sightings that aren't the machine's, but have its entry's identifiers.
  related: List<Size> = [],
  possible_entry: Size? = none,
}

pub data Audit {
  rows: Rows,
  period: Period,
  scanned: Map<Text, ScannedSite>,
  fleet: Fleet,
  findings: List<Finding>,
}

pub fn Audit.entry(self, finding: Finding) -> read Entry? {
  @rows.entries[try @fleet.machines[finding.machine].identity.entry]
}

// Returns the finding's last sighting during the period.
pub fn Audit.last_seen(self, finding: Finding) -> read Sighting? {
  @rows.sightings[try finding.sightings.last_where(at => @period.has(@rows.sightings[at]))]
}

// Returns the period's sightings that belong to no machine.
pub fn Audit.unidentified(self) -> List<Size> {
  var found = List<Size>()
  for at, sighting in @rows.sightings {
    if @fleet.machine_of[at] is none and @period.has(sighting) and not sighting.is_empty_scan() {
      found.push(at)
    }
  }

  found
}

// Returns each value that wasn't used as an identifier, with the number of times that it appears.
pub fn Audit.ignored_values(self) -> List<(Identifier, Int)> {
  var counts = Map<Identifier, Int>()
  for row in 0..@rows.size() {
    for value in @rows.identifiers(row).ignored { counts.increment(value) }
  }

  counts
    .map((value, count) => (value, count))
    .sorted_by(((value, count)) => (-count, Int(value.kind), value.value[..]))
}

// The finding is about an entry whose site was scanned during the period, and whose machine has no
// sighting in it.
spec fn is_fairly_missing(finding: Finding, rows: Rows, period: Period, fleet: Fleet) -> Bool {
  finding.machine < rows.entries.size
    and finding.machine < fleet.machines.size
    and rows.entries[finding.machine].site is some(site)
    and was_scanned(site.key, rows.sightings, period)
    and every at in fleet.machines[finding.machine].sightings {
      at < rows.sightings.size and not (period.first <= rows.sightings[at].time.date <= period.last)
    }
}

pub fn reconcile(rows: Rows, period: Period) -> Audit {
  proved require scans.is_in_time_order(rows.sightings)
  claim machines.keeps_serials_apart(result.fleet.machines, rows.sightings)
  claim machines.shares_no_sighting(result.fleet.machines)
  claim machines.pairs_each_entry(result.fleet.machines, rows)
  claim every finding in result.findings {
    if finding.verdict == :missing { is_fairly_missing(finding, rows, period, result.fleet) }
  }

  fleet = machines.group(rows)
  scanned = coverage.scanned_sites(rows.sightings, period)
  leads = Leads(rows, fleet, period)
  var findings = List<Finding>()
  for at, entry in rows.entries {
    machine = fleet.machines[at]
    sightings = if entry.is_dock { dock_sightings(rows, fleet, at) } else { machine.sightings }
    seen = sightings.filter(sighting => period.has(rows.sightings[sighting]))
    possible = leads.possible_sightings(entry.identifiers, machine.identity.serial)
    verdict = judge(entry, look_up(seen, rows), look_up(possible, rows), scanned)
    related = match verdict {
      :unconfirmed => possible
      :missing => leads.last_sightings(entry.identifiers)
      else => List<Size>()
    }

    findings.push(Finding { verdict, machine: at, sightings, related })
  }

  for at in rows.entries.size..fleet.machines.size {
    machine = fleet.machines[at]
    if not machine.sightings.any(sighting => period.has(rows.sightings[sighting])) { continue }
    possible_entry =
      leads.possible_entry(machine.identifiers(rows.sightings), machine.identity.serial)
    verdict: Verdict = if possible_entry is none { :unregistered } else { :unpaired }
    findings.push(Finding { verdict, machine: at, sightings: machine.sightings, possible_entry })
  }

  Audit { rows, period, scanned, fleet, findings }
}

fn look_up(positions: [Size], rows: Rows) -> List<Sighting> {
  positions.map(at => rows.sightings[at])
}

// A dock is wherever its address is seen, though those sightings belong to other machines.
fn dock_sightings(rows: Rows, fleet: Fleet, entry: Size) -> List<Size> {
  claim every at in fleet.machines[entry].sightings { result.has(at) }

  var found = Set.of(fleet.machines[entry].sightings)
  for value in rows.entries[entry].identifiers.addresses {
    for row in fleet.discounted[Identifier { kind: :address, value }].rows {
      if row >= rows.entries.size { _ = found.add(row - rows.entries.size) }
    }
  }

  found.keys().sorted()
}

// Both lists are of sightings during the period: those of the entry's machine, and others that may
// have been.
fn judge(
  entry: Entry,
  seen: [Sighting],
  possible: [Sighting],
  scanned: Map<Text, ScannedSite>,
) -> Verdict {
  if entry.status == :retired {
    if seen.any(sighting => is_after_retirement(entry, sighting)) { return :retired_in_use }
    if possible.any(sighting => is_after_retirement(entry, sighting)) { return :unconfirmed }
    return :dormant
  }

  if not seen.is_empty() {
    return if has_moved(entry, seen) { :relocated } else { :present }
  }

  if not possible.is_empty() { return :unconfirmed }
  if entry.status == :stored { return :dormant }
  if entry.identifiers.is_empty() { return :untraceable }
  if entry.site is some(site) and scanned.has(site.key) { :missing } else { :not_scanned }
}

// Equipment may still be connected on the day that it's retired.
fn is_after_retirement(entry: Entry, sighting: Sighting) -> Bool {
  last_day = entry.retired_on else return true
  sighting.time.date > last_day
}

// Only the latest sighting counts, so a visit isn't a move. In a tie, the register is believed.
fn has_moved(entry: Entry, seen: [Sighting]) -> Bool {
  home = entry.site else return false
  latest = seen[seen.size - 1].time.moment
  not seen.any(sighting => sighting.time.moment == latest and sighting.site.key == home.key)
}

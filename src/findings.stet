// Decides what to say about each register entry, and about each machine that has none.
import ./coverage { ScannedSite }
import ./identifiers { Identifier }
import ./leads { Leads }
import ./links { Rows }
import ./machines { Fleet }
import ./register { Entry }
import ./scans { Period, Sighting }

pub table Verdict | needs_attention: Bool {
  missing         | true
  unregistered    | true
  relocated       | true
  retired_in_use  | true
  unconfirmed     | true  // The entry may have been seen, by a discounted identifier.
  unpaired        | true  // The machine may be registered, under a discounted identifier.
  not_scanned     | false
  untraceable     | false  // The entry has no identifier that a scan could find.
  present         | false
  dormant         | false  // It's stored or retired, and wasn't seen.
}

// Machines, sightings and entries are given by their positions.
pub data Finding {
  verdict: Verdict,
  machine: Size,
  // The machine's sightings at any date, and for a dock, those of the machines that used it.
  sightings: List<Size> = [],
  // Sightings that aren't the machine's, but have its entry's identifiers.
  related: List<Size> = [],
  possible_entry: Size? = none,
}

pub data Audit {
  rows: Rows,
  period: Period,
  scanned: Map<Text, ScannedSite>,
  fleet: Fleet,
  findings: List<Finding>,
}

pub fn Audit.entry(self, finding: Finding) -> read Entry? {
  @rows.entries[try @fleet.machines[finding.machine].identity.entry]
}

// Returns the finding's last sighting during the period.
pub fn Audit.last_seen(self, finding: Finding) -> read Sighting? {
  @rows.sightings[try finding.sightings.last_where(at => @period.has(@rows.sightings[at]))]
}

// Returns the period's sightings that belong to no machine.
pub fn Audit.unidentified(self) -> List<Size> {
  var found = List<Size>()
  for at, sighting in @rows.sightings {
    if @fleet.machine_of[at] is none and @period.has(sighting) and not sighting.is_empty_scan() {
      found.push(at)
    }
  }

  found
}

// Returns each value that wasn't used as an identifier, with the number of times that it appears.
pub fn Audit.ignored_values(self) -> List<(Identifier, Int)> {
  var counts = Map<Identifier, Int>()
  for row in 0..@rows.size() {
    for value in @rows.identifiers(row).ignored { counts.increment(value) }
  }

  counts
    .map((value, count) => (value, count))
    .sorted_by(((value, count)) => (-count, Int(value.kind), value.value[..]))
}

// The sightings have to be in order of time.
pub fn reconcile(rows: Rows, period: Period) -> Audit {
  fleet = machines.group(rows)
  scanned = coverage.scanned_sites(rows.sightings, period)
  leads = Leads(rows, fleet, period)
  var findings = List<Finding>()
  for at, machine in fleet.machines {
    serial = machine.identity.serial
    sightings = if rows.is_dock(at) { dock_sightings(rows, fleet, at) } else { machine.sightings }
    seen =
      sightings.map(sighting => rows.sightings[sighting]).filter(sighting => period.has(sighting))
    if machine.identity.entry is some(position) {
      entry = rows.entries[position]
      possible = leads.possible_sightings(entry.identifiers, serial)
      verdict = judge(entry, seen, possible.map(sighting => rows.sightings[sighting]), scanned)
      related = match verdict {
        :unconfirmed => possible
        :missing => leads.last_sightings(entry.identifiers)
        else => List<Size>()
      }

      findings.push(Finding { verdict, machine: at, sightings, related })
    } else if not seen.is_empty() {
      possible_entry = leads.possible_entry(machine.identifiers(rows.sightings), serial)
      verdict: Verdict = if possible_entry is none { :unregistered } else { :unpaired }
      findings.push(Finding { verdict, machine: at, sightings, possible_entry })
    }
  }

  Audit { rows, period, scanned, fleet, findings }
}

// A dock is wherever its address is seen, though those sightings belong to other machines.
fn dock_sightings(rows: Rows, fleet: Fleet, entry: Size) -> List<Size> {
  var found = Set.of(fleet.machines[entry].sightings)
  for value in rows.entries[entry].identifiers.addresses {
    for row in fleet.discounted[Identifier { kind: :address, value }].rows {
      if row >= rows.entries.size { _ = found.add(row - rows.entries.size) }
    }
  }

  found.keys().sorted()
}

// Both lists are of sightings during the period: those of the entry's machine, and others that may
// have been.
fn judge(
  entry: Entry,
  seen: [Sighting],
  possible: [Sighting],
  scanned: Map<Text, ScannedSite>,
) -> Verdict {
  if entry.status == :retired {
    if seen.any(sighting => is_after_retirement(entry, sighting)) { return :retired_in_use }
    if possible.any(sighting => is_after_retirement(entry, sighting)) { return :unconfirmed }
    return :dormant
  }

  if not seen.is_empty() {
    return if has_moved(entry, seen) { :relocated } else { :present }
  }

  if not possible.is_empty() { return :unconfirmed }
  if entry.status == :stored { return :dormant }
  if entry.identifiers.is_empty() { return :untraceable }
  if entry.site is some(site) and scanned.has(site.key) { :missing } else { :not_scanned }
}

// Equipment may still be connected on the day that it's retired.
fn is_after_retirement(entry: Entry, sighting: Sighting) -> Bool {
  last_day = entry.retired_on else return true
  sighting.time.date > last_day
}

// Only the latest sighting counts, so a visit isn't a move. In a tie, the register is believed.
fn has_moved(entry: Entry, seen: [Sighting]) -> Bool {
  home = entry.site else return false
  latest = seen[seen.size - 1].time.moment
  not seen.any(sighting => sighting.time.moment == latest and sighting.site.key == home.key)
}

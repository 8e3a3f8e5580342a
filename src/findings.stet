// Decides what to say about each register entry, and about each machine that has none.
import ./coverage { ScannedSite }
import ./links { Rows }
import ./machines { Fleet }
import ./register { Entry }
import ./scans { Period, Sighting }

pub table Verdict | needs_attention: Bool {
  missing         | true
  unregistered    | true
  relocated       | true
  retired_in_use  | true
  not_scanned     | false
  untraceable     | false  // The entry has no identifier that a scan could find.
  present         | false
  dormant         | false  // It's stored or retired, and wasn't seen.
}

// The machine is a position in the fleet's list.
pub data Finding { verdict: Verdict, machine: Size }

pub data Audit {
  rows: Rows,
  period: Period,
  scanned: Map<Text, ScannedSite>,
  fleet: Fleet,
  findings: List<Finding>,
}

// The sightings have to be in order of time.
pub fn reconcile(rows: Rows, period: Period) -> Audit {
  fleet = machines.group(rows)
  scanned = coverage.scanned_sites(rows.sightings, period)
  var findings = List<Finding>()
  for at, machine in fleet.machines {
    seen = machine.sightings
      .map(sighting => rows.sightings[sighting])
      .filter(sighting => period.has(sighting))
    if machine.identity.entry is some(entry) {
      findings.push(Finding { verdict: judge(rows.entries[entry], seen, scanned), machine: at })
    } else if not seen.is_empty() {
      findings.push(Finding { verdict: :unregistered, machine: at })
    }
  }

  Audit { rows, period, scanned, fleet, findings }
}

// `seen` has the sightings of the entry's machine during the period.
fn judge(entry: Entry, seen: [Sighting], scanned: Map<Text, ScannedSite>) -> Verdict {
  if entry.status == :retired {
    return if seen.any(sighting => is_after_retirement(entry, sighting)) {
      :retired_in_use
    } else {
      :dormant
    }
  }

  if not seen.is_empty() {
    return if has_moved(entry, seen) { :relocated } else { :present }
  }

  if entry.status == :stored { return :dormant }
  if entry.identifiers.is_empty() { return :untraceable }
  if entry.site is some(site) and scanned.has(site.key) { :missing } else { :not_scanned }
}

// Equipment may still be connected on the day that it's retired.
fn is_after_retirement(entry: Entry, sighting: Sighting) -> Bool {
  last_day = entry.retired_on else return true
  sighting.time.date > last_day
}

// Only the latest sighting counts, so a visit isn't a move. In a tie, the register is believed.
fn has_moved(entry: Entry, seen: [Sighting]) -> Bool {
  home = entry.site else return false
  latest = seen[seen.size - 1].time.moment
  not seen.any(sighting => sighting.time.moment == latest and sighting.site.key == home.key)
}

// What's claimed of the findings. None of this runs, and none of it uses the code that judges.
part of findings

pub spec fn is_during(at: Size, rows: Rows, period: Period) -> Bool {
  at < rows.sightings.size and period.first <= rows.sightings[at].time.date <= period.last
}

// The finding is about an entry whose site was scanned during the period, and whose machine has no
// sighting in it.
spec fn is_fairly_missing(finding: Finding, rows: Rows, period: Period, fleet: Fleet) -> Bool {
  finding.machine < rows.entries.size
    and finding.machine < fleet.machines.size
    and rows.entries[finding.machine].site is some(site)
    and was_scanned(site.key, rows.sightings, period)
    and every at in fleet.machines[finding.machine].sightings {
      at < rows.sightings.size and not (period.first <= rows.sightings[at].time.date <= period.last)
    }
}

spec fn has_any_address(at: Size, addresses: [Text], rows: Rows) -> Bool {
  at < rows.sightings.size
    and any address in addresses { rows.sightings[at].identifiers.addresses.has(address) }
}

// A finding lists its machine's sightings, each once and in order. Only a dock's lists others too,
// and those are all that have its address.
spec fn lists_its_machine(finding: Finding, rows: Rows, fleet: Fleet) -> Bool {
  finding.machine < fleet.machines.size
    and is_ascending(finding.sightings)
    and if rows.entries.get(finding.machine) is some(entry) and entry.is_dock {
      every at: Size {
        finding.sightings.has(at)
          == (fleet.machines[finding.machine].sightings.has(at)
            or has_any_address(at, entry.identifiers.addresses, rows))
      }
    } else {
      finding.sightings == fleet.machines[finding.machine].sightings
    }
}

// Each entry has one finding, and so does each other machine that was seen during the period.
spec fn reports_each_once(findings: [Finding], rows: Rows, period: Period, fleet: Fleet) -> Bool {
  every later, finding in findings {
    every earlier in 0..later { findings[earlier].machine < finding.machine }
  }
    and every at, machine in fleet.machines {
      (any finding in findings { finding.machine == at })
        == (at < rows.entries.size
          or any sighting in machine.sightings { is_during(sighting, rows, period) })
    }
}

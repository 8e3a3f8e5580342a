// What's claimed of the findings. None of this runs, and none of it uses the code that judges.
part of findings

// The entry has an identifier of this kind in the register, or its machine had one on any date that
// isn't discounted. A dock is known by its addresses alone.
spec fn is_known_by(kind: Kind, entry: Size, rows: Rows, fleet: Fleet) -> Bool {
  entry < rows.entries.size and entry < fleet.machines.size and any identifier: Identifier {
    identifier.kind == kind
      and (kind == :address or not rows.entries[entry].is_dock)
      and (rows.entries[entry].identifiers.has(identifier)
        or (not fleet.discounted.has(identifier) and any at in fleet.machines[entry].sightings {
          at < rows.sightings.size and rows.sightings[at].identifiers.has(identifier)
        }))
  }
}

// The entry's site was scanned during the period, by scans that either reported a kind of
// identifier that it's known by, or found nothing at all.
spec fn could_be_found(entry: Size, rows: Rows, period: Period, fleet: Fleet) -> Bool {
  entry < rows.entries.size
    and rows.entries[entry].site is some(site)
    and was_scanned(site.key, rows.sightings, period)
    and (found_nothing(site.key, rows.sightings, period) or any kind: Kind {
      is_known_by(kind, entry, rows, fleet) and reported(site.key, kind, rows.sightings, period)
    })
}

// The finding is about an entry that a scan could have found, and whose machine has no sighting in
// the period.
spec fn is_fairly_missing(finding: Finding, rows: Rows, period: Period, fleet: Fleet) -> Bool {
  finding.machine < fleet.machines.size
    and could_be_found(finding.machine, rows, period, fleet)
    and every at in fleet.machines[finding.machine].sightings {
      at < rows.sightings.size and not is_during(at, rows, period)
    }
}

spec fn has_any_address(at: Size, addresses: [Text], rows: Rows) -> Bool {
  at < rows.sightings.size
    and any address in addresses { rows.sightings[at].identifiers.addresses.has(address) }
}

// A finding lists its machine's sightings, each once and in order. Only a dock's lists others too,
// and those are all that have its address.
spec fn lists_its_machine(finding: Finding, rows: Rows, fleet: Fleet) -> Bool {
  finding.machine < fleet.machines.size
    and is_ascending(finding.sightings)
    and if rows.entries.get(finding.machine) is some(entry) and entry.is_dock {
      every at: Size {
        finding.sightings.has(at)
          == (fleet.machines[finding.machine].sightings.has(at)
            or has_any_address(at, entry.identifiers.addresses, rows))
      }
    } else {
      finding.sightings == fleet.machines[finding.machine].sightings
    }
}

// Each entry has one finding, and so does each other machine that was seen during the period.
pub spec fn reports_each_once(
  findings: [Finding],
  rows: Rows,
  period: Period,
  fleet: Fleet,
) -> Bool {
  every later, finding in findings {
    every earlier in 0..later { findings[earlier].machine < finding.machine }
  }
    and every at, machine in fleet.machines {
      (any finding in findings { finding.machine == at })
        == (has_entry(at, rows)
          or any sighting in machine.sightings { is_during(sighting, rows, period) })
    }
}

// No other sighting in the list is both in the period and later.
spec fn is_latest(at: Size, listed: [Size], rows: Rows, period: Period) -> Bool {
  listed.has(at) and is_during(at, rows, period) and every other in listed {
    not is_during(other, rows, period)
      or rows.sightings[other].time.moment <= rows.sightings[at].time.moment
  }
}

pub spec fn was_seen_at(site_key: Text, finding: Finding, audit: Audit) -> Bool {
  any at in finding.sightings {
    is_during(at, audit.rows, audit.period) and audit.rows.sightings[at].site.key == site_key
  }
}

spec fn is_at(place: Site?, sighting: Sighting) -> Bool {
  place is some(site) and sighting.site.key == site.key
}

// A sighting that would show an entry to be in use.
spec fn counts_for(entry: Entry, at: Size, rows: Rows, period: Period) -> Bool {
  is_during(at, rows, period)
    and not (entry.status == :retired
      and entry.retired_on is some(last_day)
      and rows.sightings[at].time.date <= last_day)
}

// The verdict on an entry that its own sightings show in use, if they leave no doubt.
spec fn due_if_in_use(entry: Entry, listed: [Size], rows: Rows, period: Period) -> Verdict {
  if entry.status == :retired { return :retired_in_use }
  if entry.site is none { return :present }
  if any at in listed {
    is_latest(at, listed, rows, period) and is_at(entry.site, rows.sightings[at])
  } {
    return :present
  }

  :relocated
}

// The verdict on an entry that nothing shows in use.
spec fn due_if_unseen(entry: Entry, is_findable: Bool, rows: Rows, period: Period) -> Verdict {
  if entry.status != :active { return :dormant }
  if entry.identifiers.serial is none
      and entry.identifiers.addresses.size == 0
      and entry.identifiers.host is none {
    return :untraceable
  }

  if is_findable { return :missing }
  site = entry.site else return :not_scanned(:no_site)
  if was_scanned(site.key, rows.sightings, period) {
    :not_scanned(:kinds_not_reported)
  } else {
    :not_scanned(:site_not_scanned)
  }
}

// The sighting has an identifier that may stand for the entry, and that one is discounted.
spec fn shares_discounted(entry: Size, at: Size, rows: Rows, fleet: Fleet) -> Bool {
  at < rows.sightings.size and any identifier, _ in fleet.discounted {
    may_stand_for(identifier, entry, rows, fleet) and rows.sightings[at].identifiers.has(identifier)
  }
}

// Some sighting shows the finding's entry in use, and isn't doubtful.
spec fn has_good_evidence(finding: Finding, rows: Rows, period: Period, fleet: Fleet) -> Bool {
  rows.entries.get(finding.machine) is some(entry) and any at in finding.sightings {
    counts_for(entry, at, rows, period) and not is_doubtful(at, finding.machine, rows, fleet)
  }
}

// An entry gets the verdict that's due, unless it was seen and every sighting that counts for it is
// doubtful. Otherwise it's unconfirmed only if it wasn't seen, and the finding shows other
// sightings that would count for it, each with a discounted identifier of its.
spec fn has_due_verdict(
  finding: Finding,
  entry: Entry,
  rows: Rows,
  period: Period,
  fleet: Fleet,
) -> Bool {
  if has_good_evidence(finding, rows, period, fleet) {
    finding.verdict == due_if_in_use(entry, finding.sightings, rows, period)
  } else if any at in finding.sightings { counts_for(entry, at, rows, period) } {
    finding.verdict == :unconfirmed(:doubtful_sightings)
  } else if finding.verdict == :unconfirmed(:discounted_identifier) {
    finding.possible_sightings.size > 0 and every at in finding.possible_sightings {
      counts_for(entry, at, rows, period) and shares_discounted(finding.machine, at, rows, fleet)
    }
  } else {
    is_findable = could_be_found(finding.machine, rows, period, fleet)
    finding.verdict == due_if_unseen(entry, is_findable, rows, period)
  }
}

// A machine with no entry is unregistered, unless the finding names an entry that it shares a
// discounted identifier with.
spec fn is_due_to_stranger(finding: Finding, rows: Rows, fleet: Fleet) -> Bool {
  if finding.possible_entry is some(entry) {
    finding.verdict == :unpaired
      and entry < rows.entries.size
      and any at in finding.sightings { shares_discounted(entry, at, rows, fleet) }
  } else {
    finding.verdict == :unregistered
  }
}

// Sightings that aren't a finding's own are listed only with the verdict that they explain.
spec fn lists_nothing_stray(finding: Finding) -> Bool {
  (finding.possible_sightings.size == 0 or finding.verdict == :unconfirmed(:discounted_identifier))
    and (finding.sightings_of_others.size == 0 or finding.verdict == :missing)
}

spec fn is_judged_rightly(finding: Finding, rows: Rows, period: Period, fleet: Fleet) -> Bool {
  lists_nothing_stray(finding)
    and if has_entry(finding.machine, rows) {
      has_due_verdict(finding, rows.entries[finding.machine], rows, period, fleet)
    } else {
      is_due_to_stranger(finding, rows, fleet)
    }
}

// Nobody is sent to look for equipment that was seen. A sighting in the period never has its
// serial, and has another identifier that may stand for it only if it's of a machine with another
// serial or another entry.
spec fn was_really_not_seen(entry: Size, rows: Rows, period: Period, fleet: Fleet) -> Bool {
  entry < rows.entries.size
    and entry < fleet.machines.size
    and every at, sighting in rows.sightings {
      every identifier: Identifier {
        if is_during(at, rows, period)
            and sighting.identifiers.has(identifier)
            and may_stand_for(identifier, entry, rows, fleet) {
          identifier.kind != :serial
            and (is_of_an_entry(at, rows, fleet)
              or are_different(
                fleet.machines[entry].identity.serial,
                serial_behind(at, rows, fleet),
              ))
        }
      }
    }
}

// Nobody is told that a machine is a stranger when the register has its serial.
spec fn has_no_registered_serial(finding: Finding, rows: Rows) -> Bool {
  every at in finding.sightings {
    at < rows.sightings.size and every entry in rows.entries {
      entry.identifiers.serial is none
        or entry.identifiers.serial != rows.sightings[at].identifiers.serial
    }
  }
}

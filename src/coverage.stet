// Which sites were scanned during the period, and what those scans could have found.
import time
import ./identifiers { Kind }
import ./scans { Period, Sighting }

pub data ScannedSite {
  name: Text,
  days: Set<time.Date> = Set(),
  sightings: Size = 0,
  kinds: Set<Kind> = Set(),  // The kinds of identifier that its scans reported.
}

fn ScannedSite.add(edit self, sighting: Sighting) {
  claim (@sightings == 0) == (old @sightings == 0 and sighting.is_empty_scan())
  claim every kind: Kind {
    @kinds.has(kind) == ((old @kinds).has(kind) or sighting.identifiers.has_kind(kind))
  }

  _ = @days.add(sighting.time.date)
  if not sighting.is_empty_scan() { @sightings += 1 }
  @kinds.extend(Kind.all.filter(kind => sighting.identifiers.has_kind(kind)))
}

// Scans that found nothing at all would have found any equipment, whatever it's known by.
pub fn ScannedSite.could_find(self, known_by: [Kind]) -> Bool {
  @sightings == 0 or known_by.any(kind => @kinds.has(kind))
}

pub spec fn is_scan_of(site_key: Text, sighting: Sighting, period: Period) -> Bool {
  sighting.source == :scan
    and sighting.site.key == site_key
    and period.first <= sighting.time.date <= period.last
}

pub spec fn was_scanned(site_key: Text, sightings: [Sighting], period: Period) -> Bool {
  any sighting in sightings { is_scan_of(site_key, sighting, period) }
}

pub spec fn reported(site_key: Text, kind: Kind, sightings: [Sighting], period: Period) -> Bool {
  any sighting in sightings {
    is_scan_of(site_key, sighting, period) and sighting.identifiers.has_kind(kind)
  }
}

// No scan row of the site has an identifier, a placeholder or anything else but its time and site.
pub spec fn found_nothing(site_key: Text, sightings: [Sighting], period: Period) -> Bool {
  every sighting in sightings {
    if is_scan_of(site_key, sighting, period) {
      not sighting.has_other_cells
        and sighting.identifiers.serial is none
        and sighting.identifiers.addresses.size == 0
        and sighting.identifiers.host is none
        and sighting.identifiers.ignored.size == 0
    }
  }
}

pub spec fn is_coverage_of(
  scanned: Map<Text, ScannedSite>,
  sightings: [Sighting],
  period: Period,
) -> Bool {
  every key: Text { scanned.has(key) == was_scanned(key, sightings, period) }
    and every key, site in scanned {
      (site.sightings == 0) == found_nothing(key, sightings, period) and every kind: Kind {
        site.kinds.has(kind) == reported(key, kind, sightings, period)
      }
    }
}

// Returns the sites that were scanned, by their keys.
pub fn scanned_sites(sightings: [Sighting], period: Period) -> Map<Text, ScannedSite> {
  claim is_coverage_of(result, sightings, period)

  var scanned = Map<Text, ScannedSite>()
  for done, sighting in sightings {
    invariant is_coverage_of(scanned, sightings[..done], period)

    if sighting.source != :scan or not period.has(sighting) { continue }
    edit site = scanned.get_or_insert(sighting.site.key, ScannedSite { name: sighting.site.name })
    site.add(sighting)
  }

  scanned
}

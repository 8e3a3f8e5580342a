// Which sites were scanned during the period.
import time
import ./scans { Period, Sighting }

pub data ScannedSite { name: Text, days: Set<time.Date> = Set(), sightings: Int = 0 }

pub spec fn was_scanned(site_key: Text, sightings: [Sighting], period: Period) -> Bool {
  any sighting in sightings {
    sighting.source == :scan
      and sighting.site.key == site_key
      and period.first <= sighting.time.date <= period.last
  }
}

// Returns the sites that were scanned, by their keys.
pub fn scanned_sites(sightings: [Sighting], period: Period) -> Map<Text, ScannedSite> {
  claim every key: Text { result.has(key) == was_scanned(key, sightings, period) }

  var scanned = Map<Text, ScannedSite>()
  for sighting in sightings {
    if sighting.source != :scan or not period.has(sighting) { continue }
    edit site = scanned.get_or_insert(sighting.site.key, ScannedSite { name: sighting.site.name })
    _ = site.days.add(sighting.time.date)
    if not sighting.is_empty_scan() { site.sightings += 1 }
  }

  scanned
}

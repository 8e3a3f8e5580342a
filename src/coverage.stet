// Which sites were scanned during the period.
import time
import ./scans { Period, Sighting }

pub data ScannedSite { name: Text, days: Set<time.Date> = Set(), sightings: Int = 0 }

// Returns the sites that were scanned, by their keys.
pub fn scanned_sites(sightings: [Sighting], period: Period) -> Map<Text, ScannedSite> {
  var scanned = Map<Text, ScannedSite>()
  for sighting in sightings {
    if not period.has(sighting) { continue }
    edit site = scanned.get_or_insert(sighting.site.key, ScannedSite { name: sighting.site.name })
    _ = site.days.add(sighting.time.date)
    if not sighting.is_empty_scan() { site.sightings += 1 }
  }

  scanned
}

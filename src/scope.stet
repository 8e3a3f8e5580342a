// Which part of an audit is reported. The audit itself is always of every site, since what was seen
// at one can tell machines apart at another.
import ./coverage { ScannedSite }
import ./findings { Audit, Finding }
import ./sites { Site }

// With no site, it's the whole audit. A site's name is spelled as under "Sites scanned".
pub data Scope { site: Site? = none }

// Returns none if the site has no scan in the period.
pub fn Scope.of_site(wanted: Site, audit: Audit) -> Scope? {
  scanned = try audit.scanned.get(wanted.key)
  Scope { site: Site { name: scanned.name, key: wanted.key } }
}

fn Scope.has(self, site_key: Str) -> Bool {
  site = @site else return true
  site.key == site_key
}

pub fn Scope.scanned(self, audit: Audit) -> List<ScannedSite> {
  audit.scanned.filter_map((key, site) => if @has(key) { site } else { none })
}

pub fn Scope.unidentified(self, audit: Audit) -> List<Size> {
  audit.unidentified().filter(at => @has(audit.rows.sightings[at].site.key))
}

pub fn Scope.findings(self, audit: Audit) -> List<read Finding> {
  var kept = List<read Finding>()
  for finding in audit.findings {
    if @includes(finding, audit) { kept.push(finding) }
  }

  kept
}

fn Scope.includes(self, finding: Finding, audit: Audit) -> Bool {
  site = @site else return true
  if audit.rows.entries.get(finding.machine) is some(entry) {
    return entry.site?.key == site.key or audit.last_seen(finding)?.site.key == site.key
  }

  finding.sightings.any(at => {
    sighting = audit.rows.sightings[at]
    audit.period.has(sighting) and sighting.site.key == site.key
  })
}

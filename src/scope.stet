// Which part of an audit is reported. The audit itself is always of every site, since what was seen
// at one can tell machines apart at another.
import ./coverage { ScannedSite, is_coverage_of, was_scanned }
import ./findings { Audit, Finding, was_seen_at }
import ./rows { has_entry, is_during }
import ./sites { Site }

// With no site, it's the whole audit. A site's name is spelled as under "Sites scanned".
pub data Scope { site: Site? = none }

spec fn was_seen_only_at(site_key: Text, finding: Finding, audit: Audit) -> Bool {
  was_seen_at(site_key, finding, audit) and every at in finding.sightings {
    if is_during(at, audit.rows, audit.period) { audit.rows.sightings[at].site.key == site_key }
  }
}

spec fn is_registered_at(site_key: Text, finding: Finding, audit: Audit) -> Bool {
  audit.rows.entries.get(finding.machine)?.site is some(home) and home.key == site_key
}

spec fn concerns(site_key: Text, finding: Finding, audit: Audit) -> Bool {
  if has_entry(finding.machine, audit.rows) {
    is_registered_at(site_key, finding, audit)
      or (audit.last_seen(finding) is some(last) and last.site.key == site_key)
  } else {
    was_seen_at(site_key, finding, audit)
  }
}

// Returns none if the site has no scan in the period.
pub fn Scope.of_site(wanted: Site, audit: Audit) -> Scope? {
  proved require is_coverage_of(audit.scanned, audit.rows.sightings, audit.period)
  claim (result is not none) == was_scanned(wanted.key, audit.rows.sightings, audit.period)
  claim if result is some(scope) { scope.site?.key == wanted.key }

  scanned = try audit.scanned.get(wanted.key)
  Scope { site: Site { name: scanned.name, key: wanted.key } }
}

fn Scope.has(self, site_key: Str) -> Bool {
  site = @site else return true
  site.key == site_key
}

pub fn Scope.scanned(self, audit: Audit) -> List<ScannedSite> {
  audit.scanned.filter_map((key, site) => if @has(key) { site } else { none })
}

pub fn Scope.unidentified(self, audit: Audit) -> List<Size> {
  audit.unidentified().filter(at => @has(audit.rows.sightings[at].site.key))
}

pub fn Scope.findings(self, audit: Audit) -> List<read Finding> {
  claim if @site is none { result == audit.findings }
  claim if @site is some(site) {
    result == audit.findings.filter(finding => concerns(site.key, finding, audit))
  }

  // Nobody is sent after equipment that's neither theirs nor was seen at their site in the period.
  claim if @site is some(site) {
    every finding in result {
      is_registered_at(site.key, finding, audit) or was_seen_at(site.key, finding, audit)
    }
  }

  // Equipment that was seen at this site and no other in the period is never left out.
  claim if @site is some(site) {
    every finding in audit.findings {
      if was_seen_only_at(site.key, finding, audit) { result.has(finding) }
    }
  }

  var kept = List<read Finding>()
  for finding in audit.findings {
    if @includes(finding, audit) { kept.push(finding) }
  }

  kept
}

fn Scope.includes(self, finding: Finding, audit: Audit) -> Bool {
  claim result == if @site is some(site) { concerns(site.key, finding, audit) } else { true }
  claim if @site is some(site) and was_seen_only_at(site.key, finding, audit) { result }

  site = @site else return true
  if audit.entry(finding) is some(entry) {
    return entry.site?.key == site.key or audit.last_seen(finding)?.site.key == site.key
  }

  finding.sightings.any(at => {
    sighting = audit.rows.sightings[at]
    audit.period.has(sighting) and sighting.site.key == site.key
  })
}

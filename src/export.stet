// The report as JSON, for other programs. It leaves out no finding that's in its scope, and no
// sighting behind one.
import json { Json }
import time
import ./findings { Audit, Finding }
import ./identifiers { Kind }
import ./outcome { Outcome }
import ./scope { Scope }
import ./sharing { Reason }

data Document is Json {
  site: Text?,
  from: time.Date,
  to: time.Date,
  scanned_sites: List<Text>,
  findings: List<ExportedFinding>,
  unidentified: List<ExportedSighting>,
  discounted: List<Discounted>,
  ignored: List<Ignored>,
  unused_decisions: List<Size>?,
}

data ExportedFinding {
  verdict: Text,  // Its name, without its cause.
  tag: Text?,
  registered_site: Text?,
  last_seen_site: Text?,
  possible_tag: Text?,
  sightings: List<ExportedSighting>,
  related: List<ExportedSighting>,
  set_aside_by: List<Size>?,
}

data ExportedSighting {
  file: Text,
  line: Int,
  time: Text,
  in_period: Bool,
  site: Text,
  serial: Text?,
  addresses: List<Text>,
  host: Text?,
  matched_by: Kind?,
}

data Discounted { kind: Kind, value: Text, reason: Reason }
data Ignored { kind: Kind, value: Text, count: Int }

// There's an outcome if a file of decisions was given.
pub fn render(audit: Audit, outcome: Outcome? = none, scope: Scope = Scope {}) -> Text {
  document = Document {
    site: scope.site?.name,
    from: audit.period.first,
    to: audit.period.last,
    scanned_sites: scope.scanned(audit).map(site => site.name).sorted(),
    findings: scope.findings(audit).map(finding => export_finding(audit, finding, outcome)),
    unidentified: scope.unidentified(audit).map(at => export_sighting(audit, at, none)),
    discounted: audit.fleet.discounted.map((identifier, discount) => Discounted {
      kind: identifier.kind,
      value: identifier.value,
      reason: discount.reason,
    }),
    ignored: audit.ignored_values()
      .map(((value, count)) => Ignored { kind: value.kind, value: value.value, count }),
    unused_decisions: outcome?.unused().map(decision => decision.line),
  }

  json.encode(document) + "\n"
}

fn export_finding(audit: Audit, finding: Finding, outcome: Outcome?) -> ExportedFinding {
  entry = audit.entry(finding)
  ExportedFinding {
    verdict: finding.verdict.name,
    tag: entry?.tag,
    registered_site: entry?.site?.name,
    last_seen_site: audit.last_seen(finding)?.site.name,
    possible_tag: finding.possible_entry.map(at => audit.rows.entries[at].tag),
    sightings: finding.sightings.map(at => export_sighting(audit, at, finding.machine)),
    related: finding.related().map(at => export_sighting(audit, at, finding.machine)),
    set_aside_by: if outcome is some(decided) and decided.sets_aside(finding) {
      decided.cited_for(finding).map(decision => decision.line)
    } else {
      none
    },
  }
}

// `matched_by` is left out unless the sighting is of the machine that it's listed under.
fn export_sighting(audit: Audit, at: Size, listed_under: Size?) -> ExportedSighting {
  sighting = audit.rows.sightings[at]
  ExportedSighting {
    file: sighting.file,
    line: sighting.line,
    time: sighting.time.written,
    in_period: audit.period.has(sighting),
    site: sighting.site.name,
    serial: sighting.identifiers.serial,
    addresses: sighting.identifiers.addresses,
    host: sighting.identifiers.host,
    matched_by: if audit.fleet.machine_of[at] == listed_under {
      audit.fleet.matched_by[at]
    } else {
      none
    },
  }
}

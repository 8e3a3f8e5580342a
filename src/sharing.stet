// Evidence that an identifier is shared, for when there are no conflicting serials to show it.
import ./identifiers { Identifier }
import ./links { Link }
import ./rows { Rows }
import ./scans { Sighting }

pub table Reason | text: Str {
  two_serials    | "goes with more than one serial"
  two_entries    | "goes with more than one register entry"
  contested      | "was seen with an identifier of another machine"
  two_sites      | "was at two sites at the same moment"
  two_names      | "had two host names at the same moment"
  passed_around  | "passed between machines with different host names"
  dock           | "belongs to a registered dock"
  ruled_shared   | "was ruled to be shared"
}

spec fn are_simultaneous(a: Sighting, b: Sighting) -> Bool {
  a.time.has_time_of_day and b.time.has_time_of_day and a.time.moment == b.time.moment
}

spec fn have_different_names(a: Sighting, b: Sighting) -> Bool {
  a.identifiers.host is not none
    and b.identifiers.host is not none
    and a.identifiers.host != b.identifiers.host
}

// Whether two sightings of an identifier are what this reason says they are.
pub spec fn is_shown_by(reason: Reason, identifier: Identifier, a: Sighting, b: Sighting) -> Bool {
  a.identifiers.has(identifier) and b.identifiers.has(identifier) and match reason {
    :two_sites => are_simultaneous(a, b) and a.site.key != b.site.key
    :two_names =>
      identifier.kind == :serial and are_simultaneous(a, b) and have_different_names(a, b)
    :passed_around => identifier.kind == :address and have_different_names(a, b)
    :two_serials | :two_entries | :contested | :dock | :ruled_shared => false
  }
}

pub spec fn is_dock_address(identifier: Identifier, rows: Rows) -> Bool {
  identifier.kind == :address
    and any entry in rows.entries { entry.is_dock and entry.identifiers.has(identifier) }
}

// The reason that an identifier has to be given if it's ruled to be shared.
pub spec fn reason_if_ruled(identifier: Identifier, rows: Rows) -> Reason {
  if is_dock_address(identifier, rows) { :dock } else { :ruled_shared }
}

// The register or the scans have rows that bear out this reason, or else it was ruled.
pub spec fn is_shown(reason: Reason, identifier: Identifier, rows: Rows) -> Bool {
  if reason == :dock {
    is_dock_address(identifier, rows)
  } else if reason == :ruled_shared {
    rows.ruled_shared.has(identifier)
  } else {
    any a in rows.sightings {
      any b in rows.sightings { is_shown_by(reason, identifier, a, b) }
    }
  }
}

pub type Evidence {
  pub readonly rows: read Rows,
  established_hosts: Set<Text>,
  ruled_shared: Set<Identifier>,
}
  claim every identifier: Identifier {
    @ruled_shared.has(identifier) == @rows.ruled_shared.has(identifier)
  }

// A host name is established if it's known to stand for a machine: either the register lists it
// for equipment that isn't retired, or some serial or address was seen with that name alone.
pub fn Evidence.new(rows: Rows, links: [Link]) -> Evidence {
  var established_hosts = Set<Text>()
  for entry in rows.entries {
    if entry.status != :retired and entry.identifiers.host is some(host) {
      _ = established_hosts.add(host)
    }
  }

  for link in links {
    if link.identifier.kind == :host { continue }
    hosts = hosts_of(sightings_of(link, rows))
    if hosts.size == 1 { established_hosts.add_all(hosts) }
  }

  Evidence { rows, established_hosts, ruled_shared: Set.of(rows.ruled_shared) }
}

// Returns none if nothing here shows that the link's identifier is shared.
pub fn Evidence.against(self, link: Link) -> Reason? {
  proved require @rows.are_carriers(link.rows, link.identifier)
  claim if result is some(reason) { is_shown(reason, link.identifier, @rows) }
  claim if @rows.ruled_shared.has(link.identifier) {
    result == reason_if_ruled(link.identifier, @rows)
  }

  if link.identifier.kind == :address and link.rows.any(row => @rows.is_dock(row)) { return :dock }
  if @ruled_shared.has(link.identifier) { return :ruled_shared }
  sightings = sightings_of(link, @rows)

  // A date alone doesn't show that two sightings were simultaneous.
  timed = sightings.filter(sighting => sighting.time.has_time_of_day)
  moments = timed.chunks_by(sighting => sighting.time.moment).filter(at_once => at_once.size > 1)
  prove every at_once in moments {
    every a in at_once {
      @rows.sightings.has(a)
        and a.identifiers.has(link.identifier)
        and every b in at_once { are_simultaneous(a, b) }
    }
  }

  if moments.any(at_once => is_at_two_sites(at_once)) { return :two_sites }
  match link.identifier.kind {
    :serial if moments.any(at_once => hosts_of(at_once).size > 1) => :two_names
    :address if @is_passed_around(sightings) => :passed_around
    else => none
  }
}

// Identical rows from two sites are more likely to be one machine that two scanners can reach.
fn is_at_two_sites(at_once: [read Sighting]) -> Bool {
  claim if result {
    any a in at_once {
      any b in at_once { a.site.key != b.site.key }
    }
  }

  first = at_once[0]
  at_once.any(other => other.site.key != first.site.key)
    and at_once.any(other => other.identifiers.list() != first.identifiers.list())
}

// One new name is just a machine that was renamed. And if every sighting has a serial, those say
// how many machines there are.
fn Evidence.is_passed_around(self, sightings: [read Sighting]) -> Bool {
  claim if result {
    any a in sightings {
      any b in sightings { have_different_names(a, b) }
    }
  }

  hosts_of(sightings).count(host => @established_hosts.has(host)) > 1
    and sightings.any(sighting => sighting.identifiers.serial is none)
}

fn sightings_of(link: Link, rows: Rows) -> List<read Sighting> {
  claim if rows.are_carriers(link.rows, link.identifier) {
    every sighting in result {
      rows.sightings.has(sighting) and sighting.identifiers.has(link.identifier)
    }
  }

  link.rows.filter_map(row => rows.sighting(row))
}

fn hosts_of(sightings: [read Sighting]) -> Set<Text> {
  claim every host in result {
    any sighting in sightings { sighting.identifiers.host == host }
  }

  claim if result.size > 1 {
    any a in sightings {
      any b in sightings { have_different_names(a, b) }
    }
  }

  var hosts = Set<Text>()
  for sighting in sightings {
    if sighting.identifiers.host is some(host) and not hosts.has(host) { _ = hosts.add(host) }
  }

  hosts
}

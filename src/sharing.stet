// Evidence that an identifier is shared, for when there are no conflicting serials to show it.
import ./links { Link, Rows }
import ./scans { Sighting }

pub table Reason | text: Str {
  two_serials    | "goes with more than one serial"
  two_entries    | "goes with more than one register entry"
  contested      | "was seen with an identifier of another machine"
  two_sites      | "was at two sites at the same moment"
  two_names      | "had two host names at the same moment"
  passed_around  | "passed between machines with different host names"
  dock           | "belongs to a registered dock"
}

pub type Evidence { rows: Rows, established_hosts: Set<Text> }

// A host name is established if it's known to stand for a machine: either the register lists it
// for equipment that isn't retired, or some serial or address was seen with that name alone.
pub fn Evidence.new(rows: Rows, links: [Link]) -> Evidence {
  var established_hosts = Set<Text>()
  for entry in rows.entries {
    if entry.status != :retired and entry.identifiers.host is some(host) {
      _ = established_hosts.add(host)
    }
  }

  for link in links {
    if link.identifier.kind == :host { continue }
    hosts = hosts_of(sightings_of(link, rows))
    if hosts.size == 1 { established_hosts.add_all(hosts) }
  }

  Evidence { rows, established_hosts }
}

// Returns none if nothing here shows that the link's identifier is shared.
pub fn Evidence.against(self, link: Link) -> Reason? {
  if link.identifier.kind == :address and link.rows.any(row => @rows.is_dock(row)) { return :dock }
  sightings = sightings_of(link, @rows)

  // A date alone doesn't show that two sightings were simultaneous.
  timed = sightings.filter(sighting => sighting.time.has_time_of_day)
  moments = timed.chunks_by(sighting => sighting.time.moment).filter(at_once => at_once.size > 1)
  if moments.any(at_once => is_at_two_sites(at_once)) { return :two_sites }
  match link.identifier.kind {
    :serial if moments.any(at_once => hosts_of(at_once).size > 1) => :two_names
    :address if @is_passed_around(sightings) => :passed_around
    else => none
  }
}

// Identical rows from two sites are more likely to be one machine that two scanners can reach.
fn is_at_two_sites(at_once: [read Sighting]) -> Bool {
  first = at_once[0]
  at_once.any(other => other.site.key != first.site.key)
    and at_once.any(other => other.identifiers.list() != first.identifiers.list())
}

// One new name is just a machine that was renamed. And if every sighting has a serial, those say
// how many machines there are.
fn Evidence.is_passed_around(self, sightings: [read Sighting]) -> Bool {
  hosts_of(sightings).count(host => @established_hosts.has(host)) > 1
    and sightings.any(sighting => sighting.identifiers.serial is none)
}

fn sightings_of(link: Link, rows: Rows) -> List<read Sighting> {
  link.rows.filter_map(row => rows.sighting(row))
}

fn hosts_of(sightings: [read Sighting]) -> Set<Text> {
  var hosts = Set<Text>()
  for sighting in sightings {
    if sighting.identifiers.host is some(host) and not hosts.has(host) { _ = hosts.add(host) }
  }

  hosts
}

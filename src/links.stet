// Finds the rows that each identifier would join, and how far it can be trusted.
import ./groups { Identity }
import ./identifiers { Identifier, Identifiers, Kind }
import ./register { Entry }
import ./scans { Sighting }

// The register's entries and then the sightings, numbered as one list. Entries are matched along
// with sightings, since an entry may be all that ties a laptop's wired address to its wireless one.
pub data Rows { entries: [Entry], sightings: [Sighting] }

pub fn Rows.size(self) -> Size { @entries.size + @sightings.size }

pub fn Rows.is_dock(self, row: Size) -> Bool { row < @entries.size and @entries[row].is_dock }

pub fn Rows.sighting(self, row: Size) -> read Sighting? { @sightings.get(row - @entries.size) }

pub fn Rows.identifiers(self, row: Size) -> read Identifiers {
  if row < @entries.size {
    @entries[row].identifiers
  } else {
    @sightings[row - @entries.size].identifiers
  }
}

pub fn Rows.identity(self, row: Size) -> Identity {
  Identity { serial: @identifiers(row).serial, entry: if row < @entries.size { row } else { none } }
}

// The most trusted comes first.
pub table Rank        | kind: Kind {
  serial              | :serial
  registered_address  | :address
  address_with_serial | :address
  other_address       | :address
  host                | :host
}

// The rows are those that carry the identifier, in ascending order.
pub data Link { identifier: Identifier, rank: Rank, rows: List<Size> }

// Returns a link for each identifier, in an order that doesn't depend on the order of the rows.
pub fn find(rows: Rows) -> List<Link> {
  var carriers = Map<Identifier, List<Size>>()
  for row in 0..rows.size() {
    for identifier in rows.identifiers(row).list() {
      carriers.get_or_insert(identifier, []).push(row)
    }
  }

  var links = carriers.map((identifier, found) => Link {
    identifier,
    rank: rank_of(identifier.kind, found, rows),
    rows: found,
  })

  links.sort_by(link => (Int(link.rank), link.identifier.value[..]))
  links
}

fn rank_of(kind: Kind, carriers: [Size], rows: Rows) -> Rank {
  match kind {
    :serial => :serial
    :address if carriers.any(row => rows.sighting(row) is none) => :registered_address
    :address if carriers.any(row => rows.identifiers(row).serial is not none) =>
      :address_with_serial
    :address => :other_address
    :host => :host
  }
}

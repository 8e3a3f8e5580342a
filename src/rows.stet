// The register's entries and the sightings, as the matching sees them. Entries are matched along
// with sightings, since an entry may be all that ties a laptop's wired address to its wireless one.
//
// An entry or a sighting is given by its position in its own list. Two more numberings start with
// the entries, so an entry's position is also its row and its machine:
// - The rows are the entries and then the sightings.
// - The machines are one for each entry, and then those that have no entry.
import ./groups { Identity }
import ./identifiers { Identifier, Identifiers }
import ./register { Entry }
import ./scans { Period, Sighting }

pub data Rows {
  entries: List<Entry>,
  sightings: [Sighting],
  ruled_shared: [Identifier] = [],  // What the team knows to be shared, whatever the rows show.
}

pub fn Rows.size(self) -> Size { @entries.size + @sightings.size }

pub fn Rows.is_entry(self, row: Size) -> Bool { row < @entries.size }

pub fn Rows.is_dock(self, row: Size) -> Bool { @is_entry(row) and @entries[row].is_dock }

pub fn Rows.row_of_sighting(self, at: Size) -> Size { @entries.size + at }

// Returns the position of a row's sighting, or none if the row is an entry.
pub fn Rows.sighting_at(self, row: Size) -> Size? { Size.of(row - @entries.size) }

// Returns the positions of the sightings among these rows.
pub fn Rows.sightings_among(self, found: [Size]) -> List<Size> {
  claim every at: Size {
    result.has(at) == any row in found { row == @entries.size + at }
  }

  found.filter_map(row => @sighting_at(row))
}

pub fn Rows.sighting(self, row: Size) -> read Sighting? { @sightings.get(try @sighting_at(row)) }

pub fn Rows.identifiers(self, row: Size) -> read Identifiers {
  if @sighting_at(row) is some(at) { @sightings[at].identifiers } else { @entries[row].identifiers }
}

pub spec fn has_entry(machine: Size, rows: Rows) -> Bool { machine < rows.entries.size }

// There's a sighting at this position, and it's in the period.
pub spec fn is_during(at: Size, rows: Rows, period: Period) -> Bool {
  at < rows.sightings.size and period.first <= rows.sightings[at].time.date <= period.last
}

pub spec fn Rows.carries(self, row: Int, identifier: Identifier) -> Bool {
  if row < @entries.size {
    row >= 0 and @entries[row].identifiers.has(identifier)
  } else {
    row - @entries.size < @sightings.size
      and @sightings[row - @entries.size].identifiers.has(identifier)
  }
}

// The list has every row that carries the identifier, and no other. There's at least one.
pub spec fn Rows.are_carriers(self, found: [Size], identifier: Identifier) -> Bool {
  found.size > 0
    and every row in found { @carries(row, identifier) }
    and every row in 0..@entries.size + @sightings.size {
      if @carries(row, identifier) { found.has(row) }
    }
}

pub fn Rows.identity(self, row: Size) -> Identity {
  claim every value: Text {
    (result.serial == value) == @carries(row, Identifier { kind: :serial, value })
  }

  claim if row < @entries.size { result.entry == row } else { result.entry is none }

  Identity { serial: @identifiers(row).serial, entry: if @is_entry(row) { row } else { none } }
}

// A discounted identifier joins nothing, but it still leaves a doubt. An entry whose identifier was
// seen may not be missing, and a machine that has an entry's identifier may not be unregistered.
import time
import ./identifiers { Identifier }
import ./machines { Fleet, are_different }
import ./rows { Rows, has_entry, is_during }
import ./scans { Period }

// Retirement goes by the date that a sighting was written with, so that comes before its position.
// Across time zones, a later sighting can have an earlier date.
data Lead is Ordered { date: time.Date, position: Size }

// Keeps the last lead for each identifier, and for each serial that it had.
type Index {
  last: Map<Identifier, Lead> = Map(),
  last_with_serial: Map<(Identifier, Text?), Lead> = Map(),
}

// Whether `find` could return this position for the identifier.
spec fn Index.offers(self, identifier: Identifier, position: Size) -> Bool {
  @last.get(identifier)?.position == position or any serial: Text? {
    @last_with_serial.get((identifier, serial))?.position == position
  }
}

spec fn Index.has(self, identifier: Identifier, serial: Text?) -> Bool {
  @last.has(identifier) and @last_with_serial.has((identifier, serial))
}

fn Index.add(edit self, identifier: Identifier, serial: Text?, lead: Lead) {
  claim @has(identifier, serial)
  claim every other: Identifier {
    every its: Text? { not (old self).has(other, its) or @has(other, its) }
  }

  claim every other: Identifier {
    every at: Size {
      if @offers(other, at) {
        (old self).offers(other, at) or (other == identifier and at == lead.position)
      }
    }
  }

  edit last = @last.get_or_insert(identifier, lead)
  if lead > last { last = lead }
  edit last_with_serial = @last_with_serial.get_or_insert((identifier, serial), lead)
  if lead > last_with_serial { last_with_serial = lead }
}

// Returns the last position that a different serial doesn't rule out.
fn Index.find(self, identifier: Identifier, serial: Text?) -> Size? {
  claim if result is some(position) { @offers(identifier, position) }
  claim every other: Text? {
    if @has(identifier, other) and not are_different(serial, other) { result is not none }
  }

  if serial is none { return @last.get(identifier)?.position }
  [serial, none].filter_map(other => @last_with_serial.get((identifier, other))).max()?.position
}

pub type Leads { entries: Index, open_sightings: Index, last_sighting: Map<Identifier, Size> }

pub spec fn Leads.offer_entry(self, identifier: Identifier, at: Size) -> Bool {
  @entries.offers(identifier, at)
}

pub spec fn Leads.offer_sighting(self, identifier: Identifier, at: Size) -> Bool {
  @open_sightings.offers(identifier, at)
}

// The register gives this identifier for the entry, or else the entry's machine was seen with it
// and it was discounted in a contest, which doesn't show that it's the one that's shared.
pub spec fn may_stand_for(identifier: Identifier, entry: Size, rows: Rows, fleet: Fleet) -> Bool {
  entry < rows.entries.size
    and (rows.entries[entry].identifiers.has(identifier)
      or (fleet.discounted.get(identifier)?.reason == :contested
        and entry < fleet.machines.size
        and any at in fleet.machines[entry].sightings {
          at < rows.sightings.size and rows.sightings[at].identifiers.has(identifier)
        }))
}

// Returns the identifiers that may stand for an entry.
pub fn clues_to(entry: Size, rows: Rows, fleet: Fleet) -> List<Identifier> {
  require entry < rows.entries.size and entry < fleet.machines.size
  claim every identifier: Identifier {
    result.has(identifier) == may_stand_for(identifier, entry, rows, fleet)
  }

  contested = fleet.machines[entry].identifiers(rows.sightings)
    .filter(identifier => fleet.discounted.get(identifier)?.reason == :contested)
  rows.entries[entry].identifiers.list() + contested
}

// Each lead is a row that a discounted identifier leads to.
pub spec fn Leads.are_real(self, rows: Rows, fleet: Fleet, period: Period) -> Bool {
  every identifier: Identifier {
    every at: Size {
      (not @offer_entry(identifier, at)
          or (fleet.discounted.has(identifier) and may_stand_for(identifier, at, rows, fleet)))
        and (not @offer_sighting(identifier, at)
          or (fleet.discounted.has(identifier)
            and is_during(at, rows, period)
            and rows.sightings[at].identifiers.has(identifier)))
    }
  }
}

// The serial of a sighting's machine, or its own if it has no machine.
pub spec fn serial_behind(at: Size, rows: Rows, fleet: Fleet) -> Text? {
  if (fleet.machine_of.get(at) else none) is some(machine) {
    fleet.machines.get(machine)?.identity.serial
  } else {
    rows.sightings.get(at)?.identifiers.serial
  }
}

pub spec fn is_of_an_entry(at: Size, rows: Rows, fleet: Fleet) -> Bool {
  (fleet.machine_of.get(at) else none) is some(machine) and has_entry(machine, rows)
}

pub spec fn Leads.have_entry(self, identifier: Identifier, serial: Text?) -> Bool {
  @entries.has(identifier, serial)
}

pub spec fn Leads.have_sighting(self, identifier: Identifier, serial: Text?) -> Bool {
  @open_sightings.has(identifier, serial)
}

// If this row carries a discounted identifier and leaves a doubt, there's a lead for it.
pub spec fn Leads.cover(
  self,
  identifier: Identifier,
  row: Size,
  rows: Rows,
  fleet: Fleet,
  period: Period,
) -> Bool {
  at = rows.sighting_at(row) else return identifier.kind != :serial
    or @have_entry(identifier, fleet.machines.get(row)?.identity.serial)

  not is_during(at, rows, period)
    or (identifier.kind != :serial and is_of_an_entry(at, rows, fleet))
    or @have_sighting(identifier, serial_behind(at, rows, fleet))
}

pub spec fn Leads.are_complete(self, rows: Rows, fleet: Fleet, period: Period) -> Bool {
  every identifier, discount in fleet.discounted {
    every row in discount.rows { @cover(identifier, row, rows, fleet, period) }
  }
}

pub fn Leads.new(rows: Rows, fleet: Fleet, period: Period) -> Leads {
  proved require machines.is_grouping_of(fleet, rows)
  claim result.are_real(rows, fleet, period) and result.are_complete(rows, fleet, period)

  var leads = Leads { entries: Index {}, open_sightings: Index {}, last_sighting: Map() }
  for identifier, discount in fleet.discounted {
    spec before = leads
    for done, row in discount.rows {
      invariant leads.are_real(rows, fleet, period)
      invariant every other: Identifier {
        every its: Text? {
          (not before.have_entry(other, its) or leads.have_entry(other, its))
            and (not before.have_sighting(other, its) or leads.have_sighting(other, its))
        }
      }

      invariant every each in 0..done {
        leads.cover(identifier, discount.rows[each], rows, fleet, period)
      }

      at = rows.sighting_at(row) else {
        // A machine that used a dock isn't that dock.
        if discount.reason == :dock and rows.is_dock(row) { continue }
        undated = Lead { date: period.first, position: row }
        leads.entries.add(identifier, fleet.machines[row].identity.serial, undated)
        continue
      }

      identity = if fleet.machine_of[at] is some(machine) {
        fleet.machines[machine].identity
      } else {
        rows.identity(row)
      }

      // Whoever lost an identifier in a contest may have been its rightful owner.
      if discount.reason == :contested and identity.entry is some(entry) {
        leads.entries.add(identifier, identity.serial, Lead { date: period.first, position: entry })
      }

      if not period.has(rows.sightings[at]) { continue }
      leads.last_sighting[identifier] = at

      // A machine that has its own entry is accounted for, unless the register repeats its serial.
      if identity.entry is none or identifier.kind == :serial {
        leads.open_sightings.add(identifier, identity.serial, Lead {
          date: rows.sightings[at].time.date,
          position: at,
        })
      }
    }
  }

  leads
}

// For each clue to an entry, returns the period's last sighting that could be that entry.
pub fn Leads.possible_sightings(self, identifiers: [Identifier], serial: Text?) -> List<Size> {
  claim every identifier: Identifier {
    every other: Text? {
      if identifiers.has(identifier)
          and @have_sighting(identifier, other)
          and not are_different(serial, other) {
        result.size > 0
      }
    }
  }

  claim every at in result {
    any identifier: Identifier {
      identifiers.has(identifier) and @offer_sighting(identifier, at)
    }
  }

  in_order(identifiers.filter_map(identifier => @open_sightings.find(identifier, serial)))
}

// The same, but including sightings that are known to be of other machines.
pub fn Leads.last_sightings(self, identifiers: [Identifier]) -> List<Size> {
  in_order(identifiers.filter_map(identifier => @last_sighting.get(identifier)))
}

// Returns an entry that a machine with these identifiers could be, going by the most trusted one.
pub fn Leads.possible_entry(self, identifiers: [Identifier], serial: Text?) -> Size? {
  claim every identifier in identifiers {
    if @have_entry(identifier, serial) { result is not none }
  }

  claim if result is some(at) {
    any identifier in identifiers { @offer_entry(identifier, at) }
  }

  identifiers.filter_map(identifier => @entries.find(identifier, serial)).first()
}

fn in_order(sightings: [Size]) -> List<Size> { Set.of(sightings).keys().sorted() }

// A discounted identifier joins nothing, but it still leaves a doubt. An entry whose identifier was
// seen may not be missing, and a machine that has an entry's identifier may not be unregistered.
import time
import ./identifiers { Identifier }
import ./machines { Fleet, are_different }
import ./rows { Rows, has_entry, is_during }
import ./scans { Period }
import ./sharing { Reason }

// Keeps the greatest lead for each identifier, and for each serial that it had.
type Index<Lead: Ordered + Plain> {
  last: Map<Identifier, Lead> = Map(),
  last_with_serial: Map<(Identifier, Text?), Lead> = Map(),
}

// Whether `find` could return this lead for the identifier.
spec fn Index.offers(self, identifier: Identifier, lead: Lead) -> Bool {
  @last.get(identifier) == lead
    or any serial: Text? { @last_with_serial.get((identifier, serial)) == lead }
}

spec fn Index.has(self, identifier: Identifier, serial: Text?) -> Bool {
  @last.has(identifier) and @last_with_serial.has((identifier, serial))
}

fn Index.add(edit self, identifier: Identifier, serial: Text?, lead: Lead) {
  claim @has(identifier, serial)
  claim every other: Identifier {
    every its: Text? { not (old self).has(other, its) or @has(other, its) }
  }

  claim every other: Identifier {
    every offered: Lead {
      if @offers(other, offered) {
        (old self).offers(other, offered) or (other == identifier and offered == lead)
      }
    }
  }

  edit last = @last.get_or_insert(identifier, lead)
  if lead > last { last = lead }
  edit last_with_serial = @last_with_serial.get_or_insert((identifier, serial), lead)
  if lead > last_with_serial { last_with_serial = lead }
}

// Returns the greatest lead that a different serial doesn't rule out.
fn Index.find(self, identifier: Identifier, serial: Text?) -> Lead? {
  claim if result is some(lead) { @offers(identifier, lead) }
  claim every other: Text? {
    if @has(identifier, other) and not are_different(serial, other) { result is not none }
  }

  if serial is none { return @last.get(identifier) }
  [serial, none].filter_map(other => @last_with_serial.get((identifier, other))).max()
}

// Retirement goes by the date that a sighting was written with, so that comes before its position.
// Across time zones, a later sighting can have an earlier date.
data DatedSighting is Ordered { date: time.Date, at: Size }

// Where each discounted identifier leads.
pub type Leads {
  // The entries that it may stand for, by position. The register is in order of tags, so the one
  // that's found has the last tag.
  entries: Index<Size>,
  // Its sightings in the period that no entry accounts for.
  open_sightings: Index<DatedSighting>,
  // Its last sighting in the period, whichever machine that's of.
  last_sighting: Map<Identifier, Size>,
}

// The register gives this identifier for the entry, or else the entry's machine was seen with it
// and it was discounted in a contest, which doesn't show that it's the one that's shared.
pub spec fn may_stand_for(identifier: Identifier, entry: Size, rows: Rows, fleet: Fleet) -> Bool {
  entry < rows.entries.size
    and (rows.entries[entry].identifiers.has(identifier)
      or (fleet.discounted.get(identifier)?.reason == :contested
        and entry < fleet.machines.size
        and any at in fleet.machines[entry].sightings {
          at < rows.sightings.size and rows.sightings[at].identifiers.has(identifier)
        }))
}

// Returns the identifiers that may stand for an entry.
pub fn clues_to(entry: Size, rows: Rows, fleet: Fleet) -> List<Identifier> {
  require entry < rows.entries.size and entry < fleet.machines.size
  claim every identifier: Identifier {
    result.has(identifier) == may_stand_for(identifier, entry, rows, fleet)
  }

  contested = fleet.machines[entry].identifiers(rows.sightings)
    .filter(identifier => fleet.discounted.get(identifier)?.reason == :contested)
  rows.entries[entry].identifiers.list() + contested
}

// Each lead is an entry that its identifier may stand for.
spec fn are_real_entries(index: Index<Size>, rows: Rows, fleet: Fleet) -> Bool {
  every identifier: Identifier {
    every entry: Size {
      if index.offers(identifier, entry) {
        fleet.discounted.has(identifier) and may_stand_for(identifier, entry, rows, fleet)
      }
    }
  }
}

// Each lead is a sighting of its identifier in the period.
spec fn are_real_sightings(
  index: Index<DatedSighting>,
  rows: Rows,
  fleet: Fleet,
  period: Period,
) -> Bool {
  every identifier: Identifier {
    every lead: DatedSighting {
      if index.offers(identifier, lead) {
        fleet.discounted.has(identifier)
          and is_during(lead.at, rows, period)
          and rows.sightings[lead.at].identifiers.has(identifier)
      }
    }
  }
}

pub spec fn Leads.are_real(self, rows: Rows, fleet: Fleet, period: Period) -> Bool {
  are_real_entries(@entries, rows, fleet)
    and are_real_sightings(@open_sightings, rows, fleet, period)
}

pub spec fn Leads.offer_entry(self, identifier: Identifier, at: Size) -> Bool {
  @entries.offers(identifier, at)
}

pub spec fn Leads.offer_sighting(self, identifier: Identifier, at: Size) -> Bool {
  any lead: DatedSighting { lead.at == at and @open_sightings.offers(identifier, lead) }
}

// The serial of a sighting's machine, or its own if it has no machine.
pub spec fn serial_behind(at: Size, rows: Rows, fleet: Fleet) -> Text? {
  if (fleet.machine_of.get(at) else none) is some(machine) {
    fleet.machines.get(machine)?.identity.serial
  } else {
    rows.sightings.get(at)?.identifiers.serial
  }
}

pub spec fn is_of_an_entry(at: Size, rows: Rows, fleet: Fleet) -> Bool {
  (fleet.machine_of.get(at) else none) is some(machine) and has_entry(machine, rows)
}

pub spec fn Leads.have_entry(self, identifier: Identifier, serial: Text?) -> Bool {
  @entries.has(identifier, serial)
}

pub spec fn Leads.have_sighting(self, identifier: Identifier, serial: Text?) -> Bool {
  @open_sightings.has(identifier, serial)
}

// If this row is an entry with a discounted serial, there's a lead for it.
spec fn covers_entry(
  index: Index<Size>,
  identifier: Identifier,
  row: Size,
  rows: Rows,
  fleet: Fleet,
) -> Bool {
  not rows.is_entry(row)
    or identifier.kind != :serial
    or index.has(identifier, fleet.machines.get(row)?.identity.serial)
}

// If this row is a sighting that leaves a doubt, there's a lead for it.
spec fn covers_sighting(
  index: Index<DatedSighting>,
  identifier: Identifier,
  row: Size,
  rows: Rows,
  fleet: Fleet,
  period: Period,
) -> Bool {
  at = rows.sighting_at(row) else return true
  not is_during(at, rows, period)
    or (identifier.kind != :serial and is_of_an_entry(at, rows, fleet))
    or index.has(identifier, serial_behind(at, rows, fleet))
}

pub spec fn Leads.are_complete(self, rows: Rows, fleet: Fleet, period: Period) -> Bool {
  every identifier, discount in fleet.discounted {
    every row in discount.rows {
      covers_entry(@entries, identifier, row, rows, fleet)
        and covers_sighting(@open_sightings, identifier, row, rows, fleet, period)
    }
  }
}

pub fn Leads.new(rows: Rows, fleet: Fleet, period: Period) -> Leads {
  proved require machines.is_grouping_of(fleet, rows)
  claim result.are_real(rows, fleet, period) and result.are_complete(rows, fleet, period)

  Leads {
    entries: index_entries(rows, fleet),
    open_sightings: index_open_sightings(rows, fleet, period),
    last_sighting: index_last_sightings(rows, fleet, period),
  }
}

fn index_entries(rows: Rows, fleet: Fleet) -> Index<Size> {
  proved require machines.is_grouping_of(fleet, rows)
  claim are_real_entries(result, rows, fleet)
  claim every identifier, discount in fleet.discounted {
    every row in discount.rows { covers_entry(result, identifier, row, rows, fleet) }
  }

  var index = Index<Size> {}
  for identifier, discount in fleet.discounted {
    for row in discount.rows {
      entry = entry_behind(row, discount.reason, rows, fleet) else continue
      index.add(identifier, fleet.machines[entry].identity.serial, entry)
    }
  }

  index
}

// Returns the entry that a discounted identifier may stand for because this row has it.
fn entry_behind(row: Size, reason: Reason, rows: Rows, fleet: Fleet) -> Size? {
  at = rows.sighting_at(row) else {
    // A machine that used a dock isn't that dock.
    return if reason == :dock and rows.is_dock(row) { none } else { row }
  }

  // Whoever lost an identifier in a contest may have been its rightful owner.
  if reason != :contested { return none }
  fleet.machines[try fleet.machine_of[at]].identity.entry
}

fn index_open_sightings(rows: Rows, fleet: Fleet, period: Period) -> Index<DatedSighting> {
  proved require machines.is_grouping_of(fleet, rows)
  claim are_real_sightings(result, rows, fleet, period)
  claim every identifier, discount in fleet.discounted {
    every row in discount.rows {
      covers_sighting(result, identifier, row, rows, fleet, period)
    }
  }

  var index = Index<DatedSighting> {}
  for identifier, discount in fleet.discounted {
    for done, row in discount.rows {
      invariant are_real_sightings(index, rows, fleet, period)
      invariant every each in 0..done {
        covers_sighting(index, identifier, discount.rows[each], rows, fleet, period)
      }

      at = rows.sighting_at(row) else continue
      if not period.has(rows.sightings[at]) { continue }
      identity = if fleet.machine_of[at] is some(machine) {
        fleet.machines[machine].identity
      } else {
        rows.identity(row)
      }

      // A machine that has its own entry is accounted for, unless the register repeats its serial.
      if identity.entry is none or identifier.kind == :serial {
        index.add(identifier, identity.serial, DatedSighting {
          date: rows.sightings[at].time.date,
          at,
        })
      }
    }
  }

  index
}

fn index_last_sightings(rows: Rows, fleet: Fleet, period: Period) -> Map<Identifier, Size> {
  var index = Map<Identifier, Size>()
  for identifier, discount in fleet.discounted {
    last = rows.sightings_among(discount.rows).last_where(at => period.has(rows.sightings[at]))
      else continue
    index[identifier] = last
  }

  index
}

// For each clue to an entry, returns the period's last sighting that could be that entry.
pub fn Leads.possible_sightings(self, identifiers: [Identifier], serial: Text?) -> List<Size> {
  claim every identifier: Identifier {
    every other: Text? {
      if identifiers.has(identifier)
          and @have_sighting(identifier, other)
          and not are_different(serial, other) {
        result.size > 0
      }
    }
  }

  claim every at in result {
    any identifier: Identifier {
      identifiers.has(identifier) and @offer_sighting(identifier, at)
    }
  }

  in_order(identifiers.filter_map(identifier => @open_sightings.find(identifier, serial)?.at))
}

// The same, but including sightings that are known to be of other machines.
pub fn Leads.last_sightings(self, identifiers: [Identifier]) -> List<Size> {
  in_order(identifiers.filter_map(identifier => @last_sighting.get(identifier)))
}

// Returns an entry that a machine with these identifiers could be, going by the first of them that
// leads to any. Machine.identifiers puts serials first, and a lower address before a higher one.
pub fn Leads.possible_entry(self, identifiers: [Identifier], serial: Text?) -> Size? {
  claim every identifier in identifiers {
    if @have_entry(identifier, serial) { result is not none }
  }

  claim if result is some(at) {
    any identifier in identifiers { @offer_entry(identifier, at) }
  }

  identifiers.filter_map(identifier => @entries.find(identifier, serial)).first()
}

fn in_order(sightings: [Size]) -> List<Size> { Set.of(sightings).keys().sorted() }

// An address that was seen with a registered dock's serial is added to that dock's entry before any
// matching. So no later rule can tell it from one that the register lists.
import ./identifiers { Identifier, Identifiers }
import ./machines
import ./register { Entry }
import ./rows { Rows }
import ./scans { Sighting }

spec fn were_seen_together(serial: Text, address: Text, sightings: [Sighting]) -> Bool {
  any sighting in sightings {
    sighting.identifiers.serial == serial and sighting.identifiers.addresses.has(address)
  }
}

spec fn is_listed(address: Text, entries: [Entry]) -> Bool {
  any entry in entries { entry.identifiers.addresses.has(address) }
}

// The entry is as the register gives it, except that a dock also has the addresses that were seen
// with its serial, unless that's discounted or some entry lists the address.
spec fn is_completed(entry: Entry, given: Entry, rows: Rows, discounted: Set<Text>) -> Bool {
  entry == Entry {
    ..given,
    identifiers: Identifiers { ..given.identifiers, addresses: entry.identifiers.addresses },
  }
    and every address: Text {
      entry.identifiers.addresses.has(address)
        == (given.identifiers.addresses.has(address)
          or (given.is_dock
            and given.identifiers.serial is some(serial)
            and not discounted.has(serial)
            and were_seen_together(serial, address, rows.sightings)
            and not is_listed(address, rows.entries)))
    }
}

pub fn with_learned_addresses(take rows: Rows) -> Rows {
  proved require scans.is_in_time_order(rows.sightings)
  claim identical(result, Rows { ..old rows, entries: result.entries })
  claim result.entries.size == (old rows).entries.size and every at, given in (old rows).entries {
    is_completed(
      result.entries[at],
      given,
      old rows,
      discounted_serials(Unlisted(old rows), old rows),
    )
  }

  unlisted = Unlisted(rows)
  discounted = discounted_serials(unlisted, rows)
  Rows { ..rows, entries: rows.entries.map(entry => completed(entry, unlisted, discounted)) }
}

fn completed(entry: Entry, unlisted: Unlisted, discounted: Set<Text>) -> Entry {
  claim every rows: Rows {
    if unlisted.is_of(rows) and rows.entries.has(entry) {
      is_completed(result, entry, rows, discounted)
    }
  }

  serial = entry.identifiers.serial else return entry
  if not entry.is_dock or discounted.has(serial) { return entry }
  learned = unlisted.by_serial.get(serial) else return entry
  addresses = (entry.identifiers.addresses + learned.keys()).sorted()
  Entry { ..entry, identifiers: Identifiers { ..entry.identifiers, addresses } }
}

// The addresses that were seen with a dock's serial, and that no entry lists.
type Unlisted { by_serial: Map<Text, Set<Text>> = Map() }

spec fn Unlisted.has(self, serial: Text, address: Text) -> Bool {
  @by_serial.has(serial) and @by_serial[serial].has(address)
}

spec fn Unlisted.is_of(self, rows: Rows) -> Bool {
  every dock in rows.entries {
    every address: Text {
      if dock.is_dock and dock.identifiers.serial is some(serial) {
        @has(serial, address)
          == (were_seen_together(serial, address, rows.sightings)
            and not is_listed(address, rows.entries))
      }
    }
  }
}

fn Unlisted.new(rows: Rows) -> Unlisted {
  claim result.is_of(rows)

  dock_serials =
    Set.of(rows.entries.filter(entry => entry.is_dock).filter_map(dock => dock.identifiers.serial))
  listed = Set.of(rows.entries.flat_map(entry => entry.identifiers.addresses))
  prove every address: Text { listed.has(address) == is_listed(address, rows.entries) }
  var unlisted = Unlisted {}
  for done, sighting in rows.sightings {
    invariant every serial: Text {
      every address: Text {
        unlisted.has(serial, address)
          == (dock_serials.has(serial)
            and not listed.has(address)
            and were_seen_together(serial, address, rows.sightings[..done]))
      }
    }

    serial = sighting.identifiers.serial else continue
    if not dock_serials.has(serial) { continue }
    addresses = sighting.identifiers.addresses.filter(address => not listed.has(address))
    if not addresses.is_empty() {
      unlisted.by_serial.get_or_insert(serial, Set()).extend(addresses)
    }
  }

  unlisted
}

fn Unlisted.has_serial_of(self, carried: Identifiers) -> Bool {
  carried.serial is some(serial) and @by_serial.has(serial)
}

// Serials are followed first, so only the rows that have one can discount it, and no address that's
// learned can change that.
fn discounted_serials(unlisted: Unlisted, rows: Rows) -> Set<Text> {
  proved require scans.is_in_time_order(rows.sightings)

  entries = rows.entries.filter(entry => unlisted.has_serial_of(entry.identifiers))
  sightings = rows.sightings.filter(sighting => unlisted.has_serial_of(sighting.identifiers))
  fleet = machines.group(Rows { entries, sightings, ruled_shared: rows.ruled_shared })
  Set.of(unlisted.by_serial.keys()
    .filter(value => fleet.discounted.has(Identifier { kind: :serial, value })))
}

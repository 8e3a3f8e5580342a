// A sighting can be grouped with an entry and still contradict it, as when a guest uses a stolen
// laptop's dock, or a new PC takes an old one's name. Such a sighting is doubtful.
import ./identifiers { Identifier, Identifiers, Kind }
import ./links { Rows }
import ./machines { Fleet }

spec fn has_trusted(carried: Identifiers, identifier: Identifier, fleet: Fleet) -> Bool {
  carried.has(identifier) and not fleet.discounted.has(identifier)
}

// The sighting has the registered serial or a registered address.
spec fn is_anchored(seen: Identifiers, registered: Identifiers, fleet: Fleet) -> Bool {
  any identifier: Identifier {
    identifier.kind != :host and registered.has(identifier) and has_trusted(seen, identifier, fleet)
  }
}

// An entry's own identifiers are those in the register, and those of its anchored sightings.
spec fn is_own(identifier: Identifier, entry: Size, rows: Rows, fleet: Fleet) -> Bool {
  entry < rows.entries.size
    and entry < fleet.machines.size
    and (has_trusted(rows.entries[entry].identifiers, identifier, fleet)
      or any at in fleet.machines[entry].sightings {
        at < rows.sightings.size
          and has_trusted(rows.sightings[at].identifiers, identifier, fleet)
          and is_anchored(rows.sightings[at].identifiers, rows.entries[entry].identifiers, fleet)
      })
}

spec fn has_own(seen: Identifiers, kind: Kind, entry: Size, rows: Rows, fleet: Fleet) -> Bool {
  any identifier: Identifier {
    identifier.kind == kind and seen.has(identifier) and is_own(identifier, entry, rows, fleet)
  }
}

// The sighting and the entry both have identifiers of this kind, but none in common.
spec fn differs_in(seen: Identifiers, kind: Kind, entry: Size, rows: Rows, fleet: Fleet) -> Bool {
  any identifier: Identifier {
    identifier.kind == kind and has_trusted(seen, identifier, fleet)
  }
    and any identifier: Identifier {
      identifier.kind == kind and is_own(identifier, entry, rows, fleet)
    }
    and not has_own(seen, kind, entry, rows, fleet)
}

pub spec fn is_doubtful(at: Size, entry: Size, rows: Rows, fleet: Fleet) -> Bool {
  seen = rows.sightings.get(at)?.identifiers else return false
  entry < rows.entries.size
    and not rows.entries[entry].is_dock
    and not has_own(seen, :serial, entry, rows, fleet)
    and (differs_in(seen, :host, entry, rows, fleet)
      or differs_in(seen, :address, entry, rows, fleet))
}

// Whether any of these sightings of an entry isn't doubtful.
pub fn is_confirmed_by(sightings: [Size], entry: Size, rows: Rows, fleet: Fleet) -> Bool {
  require entry < rows.entries.size and entry < fleet.machines.size
  proved require rows.entries[entry].is_dock
    or every at in sightings { fleet.machines[entry].sightings.has(at) }
  claim result == any at in sightings { not is_doubtful(at, entry, rows, fleet) }

  if rows.entries[entry].is_dock { return not sightings.is_empty() }
  registered = trusted(rows.entries[entry].identifiers, fleet)

  // An anchored sighting's identifiers are all the entry's own, which settles most entries quickly.
  if sightings.any(at => has_anchor(rows.sightings[at].identifiers, registered)) { return true }
  own = own_identifiers(entry, rows, fleet)
  own_kinds = Set.of(own.map(identifier => identifier.kind))
  sightings.any(
    at => not contradicts(trusted(rows.sightings[at].identifiers, fleet), own, own_kinds)
  )
}

fn contradicts(seen: [Identifier], own: Set<Identifier>, own_kinds: Set<Kind>) -> Bool {
  agreed = seen.filter(identifier => own.has(identifier)).map(identifier => identifier.kind)
  not agreed.has(:serial) and seen.any(identifier => {
    identifier.kind != :serial
      and own_kinds.has(identifier.kind)
      and not agreed.has(identifier.kind)
  })
}

fn own_identifiers(entry: Size, rows: Rows, fleet: Fleet) -> Set<Identifier> {
  require entry < rows.entries.size and entry < fleet.machines.size
  claim every identifier: Identifier {
    result.has(identifier) == is_own(identifier, entry, rows, fleet)
  }

  registered = trusted(rows.entries[entry].identifiers, fleet)
  var own = Set.of(registered)
  for at in fleet.machines[entry].sightings {
    seen = rows.sightings[at].identifiers
    if has_anchor(seen, registered) { own.extend(trusted(seen, fleet)) }
  }

  own
}

fn has_anchor(seen: Identifiers, registered: [Identifier]) -> Bool {
  claim result == any identifier in registered { identifier.kind != :host and seen.has(identifier) }

  registered.any(identifier => match identifier.kind {
    :serial => seen.serial == identifier.value
    :address => seen.addresses.has(identifier.value)
    :host => false
  })
}

fn trusted(carried: Identifiers, fleet: Fleet) -> List<Identifier> {
  claim every identifier: Identifier {
    result.has(identifier) == has_trusted(carried, identifier, fleet)
  }

  carried.list().filter(identifier => not fleet.discounted.has(identifier))
}

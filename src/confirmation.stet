// A sighting can be grouped with an entry and still contradict it, as when a guest uses a stolen
// laptop's dock, or a new PC takes an old one's name. Such a sighting is doubtful.
import ./identifiers { Identifier, Identifiers, Kind }
import ./machines { Fleet }
import ./rows { Rows }

spec fn has_trusted(carried: Identifiers, identifier: Identifier, fleet: Fleet) -> Bool {
  carried.has(identifier) and not fleet.discounted.has(identifier)
}

// The sighting has the registered serial or a registered address.
spec fn is_anchored(seen: Identifiers, registered: Identifiers, fleet: Fleet) -> Bool {
  any identifier: Identifier {
    identifier.kind != :host and registered.has(identifier) and has_trusted(seen, identifier, fleet)
  }
}

// An entry's own identifiers are those in the register, and those of its anchored sightings.
spec fn is_own(identifier: Identifier, entry: Size, rows: Rows, fleet: Fleet) -> Bool {
  entry < rows.entries.size
    and entry < fleet.machines.size
    and (has_trusted(rows.entries[entry].identifiers, identifier, fleet)
      or any at in fleet.machines[entry].sightings {
        at < rows.sightings.size
          and has_trusted(rows.sightings[at].identifiers, identifier, fleet)
          and is_anchored(rows.sightings[at].identifiers, rows.entries[entry].identifiers, fleet)
      })
}

spec fn has_own(seen: Identifiers, kind: Kind, entry: Size, rows: Rows, fleet: Fleet) -> Bool {
  any identifier: Identifier {
    identifier.kind == kind and seen.has(identifier) and is_own(identifier, entry, rows, fleet)
  }
}

// The sighting and the entry both have identifiers of this kind, but none in common.
spec fn differs_in(seen: Identifiers, kind: Kind, entry: Size, rows: Rows, fleet: Fleet) -> Bool {
  any identifier: Identifier {
    identifier.kind == kind and has_trusted(seen, identifier, fleet)
  }
    and any identifier: Identifier {
      identifier.kind == kind and is_own(identifier, entry, rows, fleet)
    }
    and not has_own(seen, kind, entry, rows, fleet)
}

pub spec fn is_doubtful(at: Size, entry: Size, rows: Rows, fleet: Fleet) -> Bool {
  seen = rows.sightings.get(at)?.identifiers else return false
  entry < rows.entries.size
    and not rows.entries[entry].is_dock
    and not has_own(seen, :serial, entry, rows, fleet)
    and (differs_in(seen, :host, entry, rows, fleet)
      or differs_in(seen, :address, entry, rows, fleet))
}

// Whether any of these sightings of an entry isn't doubtful.
pub fn is_confirmed_by(sightings: [Size], entry: Size, rows: Rows, fleet: Fleet) -> Bool {
  require entry < rows.entries.size and entry < fleet.machines.size
  proved require rows.entries[entry].is_dock
    or every at in sightings { fleet.machines[entry].sightings.has(at) }
  claim result == any at in sightings { not is_doubtful(at, entry, rows, fleet) }

  if rows.entries[entry].is_dock { return not sightings.is_empty() }
  registered = fleet.trusted(rows.entries[entry].identifiers.list())

  // An anchored sighting's identifiers are all the entry's own, which settles most entries quickly.
  if sightings.any(at => has_anchor(rows.sightings[at].identifiers, registered)) { return true }
  own = Own(own_identifiers(entry, rows, fleet))
  for at in sightings {
    seen = rows.sightings[at].identifiers
    listed = fleet.trusted(seen.list())
    proof compares_as_specified(own, :serial, seen, listed, entry, rows, fleet)
    proof compares_as_specified(own, :address, seen, listed, entry, rows, fleet)
    proof compares_as_specified(own, :host, seen, listed, entry, rows, fleet)
    if not own.contradicts(listed) { return true }
  }

  false
}

type Own { identifiers: Set<Identifier>, kinds: Set<Kind> }
  claim every kind: Kind {
    @kinds.has(kind) == any identifier in @identifiers { identifier.kind == kind }
  }

fn Own.new(take identifiers: Set<Identifier>) -> Own {
  Own { kinds: Set.of(identifiers.map(identifier => identifier.kind)), identifiers }
}

fn Own.contradicts(self, seen: [Identifier]) -> Bool {
  not @agrees_in(:serial, seen) and (@disagrees_in(:host, seen) or @disagrees_in(:address, seen))
}

fn Own.agrees_in(self, kind: Kind, seen: [Identifier]) -> Bool {
  seen.any(identifier => identifier.kind == kind and @identifiers.has(identifier))
}

fn Own.disagrees_in(self, kind: Kind, seen: [Identifier]) -> Bool {
  @kinds.has(kind)
    and seen.any(identifier => identifier.kind == kind)
    and not @agrees_in(kind, seen)
}

fn own_identifiers(entry: Size, rows: Rows, fleet: Fleet) -> Set<Identifier> {
  require entry < rows.entries.size and entry < fleet.machines.size
  claim every identifier: Identifier {
    result.has(identifier) == is_own(identifier, entry, rows, fleet)
  }

  registered = fleet.trusted(rows.entries[entry].identifiers.list())
  var own = Set.of(registered)
  for done, sighting in fleet.machines[entry].sightings {
    invariant every identifier: Identifier {
      own.has(identifier)
        == (registered.has(identifier) or any at in fleet.machines[entry].sightings[..done] {
          at < rows.sightings.size
            and has_trusted(rows.sightings[at].identifiers, identifier, fleet)
            and is_anchored(rows.sightings[at].identifiers, rows.entries[entry].identifiers, fleet)
        })
    }

    seen = rows.sightings[sighting].identifiers
    if has_anchor(seen, registered) { own.extend(fleet.trusted(seen.list())) }
  }

  own
}

fn has_anchor(seen: Identifiers, registered: [Identifier]) -> Bool {
  claim result == any identifier in registered { identifier.kind != :host and seen.has(identifier) }

  registered.any(identifier => match identifier.kind {
    :serial => seen.serial == identifier.value
    :address => seen.addresses.has(identifier.value)
    :host => false
  })
}

proof fn compares_as_specified(
  own: Own,
  kind: Kind,
  seen: Identifiers,
  listed: [Identifier],
  entry: Size,
  rows: Rows,
  fleet: Fleet,
) {
  require every identifier: Identifier {
    own.identifiers.has(identifier) == is_own(identifier, entry, rows, fleet)
  }

  require every identifier: Identifier {
    listed.has(identifier) == has_trusted(seen, identifier, fleet)
  }

  claim own.agrees_in(kind, listed) == has_own(seen, kind, entry, rows, fleet)
  claim own.disagrees_in(kind, listed) == differs_in(seen, kind, entry, rows, fleet)
}

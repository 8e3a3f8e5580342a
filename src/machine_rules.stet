// What's claimed of a fleet. None of this runs, and none of it uses the code that builds one.
part of machines

pub spec fn are_different(a: Text?, b: Text?) -> Bool { a is not none and b is not none and a != b }

// No machine has two sightings with different valid serials.
pub spec fn keeps_serials_apart(machines: [Machine], sightings: [Sighting]) -> Bool {
  every machine in machines {
    every a in machine.sightings {
      every b in machine.sightings {
        a < sightings.size
          and b < sightings.size
          and not are_different(sightings[a].identifiers.serial, sightings[b].identifiers.serial)
      }
    }
  }
}

// No sighting is in two machines.
pub spec fn shares_no_sighting(machines: [Machine]) -> Bool {
  every i, one in machines {
    every j, other in machines {
      i == j or every sighting in one.sightings { not other.sightings.has(sighting) }
    }
  }
}

// Each entry has a machine to itself, and none of that machine's sightings has another serial.
pub spec fn pairs_each_entry(machines: [Machine], rows: Rows) -> Bool {
  machines.size >= rows.entries.size and every at, entry in rows.entries {
    machines[at].identity.entry == at and every sighting in machines[at].sightings {
      sighting < rows.sightings.size
        and not are_different(entry.identifiers.serial, rows.sightings[sighting].identifiers.serial)
    }
  }
}

pub spec fn is_ascending(positions: [Size]) -> Bool {
  every later, position in positions {
    every earlier in 0..later { positions[earlier] < position }
  }
}

// Each machine lists exactly the sightings that point to it, each once and in order.
pub spec fn lists_its_sightings(machines: [Machine], machine_of: [Size?]) -> Bool {
  every at, machine in machines {
    is_ascending(machine.sightings) and every sighting in machine.sightings {
      sighting < machine_of.size and machine_of[sighting] == at
    }
  }
    and every sighting, machine in machine_of {
      if machine is some(at) { at < machines.size and machines[at].sightings.has(sighting) }
    }
}

pub spec fn are_all_discounted(
  carried: Identifiers,
  discounted: Map<Identifier, Discount>,
) -> Bool {
  every identifier: Identifier {
    if carried.has(identifier) { discounted.has(identifier) }
  }
}

// A sighting is left without a machine only if all of its identifiers are discounted.
pub spec fn drops_no_sighting(fleet: Fleet, rows: Rows) -> Bool {
  fleet.machine_of.size == rows.sightings.size and every at, sighting in rows.sightings {
    (fleet.machine_of[at] is none) == are_all_discounted(sighting.identifiers, fleet.discounted)
  }
}

// The machine that a row belongs to, given each sighting's.
pub spec fn machine_at(row: Size, rows: Rows, machine_of: [Size?]) -> Size? {
  if row < rows.entries.size { row } else { machine_of.get(row - rows.entries.size) else none }
}

// Rows that share an identifier are one machine, unless that identifier is discounted.
pub spec fn joins_by_trusted(fleet: Fleet, rows: Rows) -> Bool {
  every identifier: Identifier {
    every a: Size {
      every b: Size {
        if not fleet.discounted.has(identifier)
            and rows.carries(a, identifier)
            and rows.carries(b, identifier) {
          machine_at(a, rows, fleet.machine_of) is not none
            and machine_at(a, rows, fleet.machine_of) == machine_at(b, rows, fleet.machine_of)
        }
      }
    }
  }
}

// Every identifier that's carried both by a row in `side` and by one outside it is discounted.
pub spec fn only_discounted_cross(
  side: SpecSet<Size>,
  discounted: Map<Identifier, Discount>,
  rows: Rows,
) -> Bool {
  every identifier: Identifier {
    every a: Size {
      every b: Size {
        if rows.carries(a, identifier)
            and rows.carries(b, identifier)
            and side.has(a)
            and not side.has(b) {
          discounted.has(identifier)
        }
      }
    }
  }
}

// However the rows are divided in two, a machine has rows on both sides only if an identifier that
// isn't discounted does. So a machine's rows are tied by a chain of identifiers that are trusted.
pub spec fn joins_only_by_trusted(fleet: Fleet, rows: Rows) -> Bool {
  every side: SpecSet<Size> {
    if only_discounted_cross(side, fleet.discounted, rows) {
      every a: Size {
        every b: Size {
          if machine_at(a, rows, fleet.machine_of) is some(machine)
              and machine_at(b, rows, fleet.machine_of) == machine {
            side.has(a) == side.has(b)
          }
        }
      }
    }
  }
}

// Each discount has the rows that carry its identifier.
pub spec fn records_carriers(discounted: Map<Identifier, Discount>, rows: Rows) -> Bool {
  every identifier, discount in discounted { rows.are_carriers(discount.rows, identifier) }
}

// `side` has every row that the identifier leads to, by itself or through other identifiers of its
// kind or a more trusted one.
pub spec fn holds_all_in_reach(side: SpecSet<Size>, identifier: Identifier, rows: Rows) -> Bool {
  every row: Size {
    if rows.carries(row, identifier) { side.has(row) }
  }
    and every other: Identifier {
      every a: Size {
        every b: Size {
          if Int(other.kind) <= Int(identifier.kind)
              and rows.carries(a, other)
              and rows.carries(b, other) {
            side.has(a) == side.has(b)
          }
        }
      }
    }
}

// The rows that the identifier leads to have two serials or two entries, so no one identity fits.
pub spec fn leads_to_conflict(identifier: Identifier, rows: Rows) -> Bool {
  every side: SpecSet<Size> {
    every whole: Identity {
      if holds_all_in_reach(side, identifier, rows) {
        any row in 0..rows.entries.size + rows.sightings.size {
          side.has(row) and not includes(whole, rows.identity(row))
        }
      }
    }
  }
}

// No identifier is discounted without cause.
pub spec fn discounts_with_cause(discounted: Map<Identifier, Discount>, rows: Rows) -> Bool {
  every identifier, discount in discounted {
    if discount.reason is :two_serials | :two_entries | :contested {
      leads_to_conflict(identifier, rows)
    } else {
      sharing.is_shown(discount.reason, identifier, rows)
    }
  }
}

// What's ruled to be shared is discounted for that reason if a row has it, unless it's a registered
// dock's address.
pub spec fn obeys_rulings(discounted: Map<Identifier, Discount>, rows: Rows) -> Bool {
  every identifier in rows.ruled_shared {
    every row: Size {
      if rows.carries(row, identifier) {
        discounted.get(identifier)?.reason == sharing.reason_if_ruled(identifier, rows)
      }
    }
  }
}

// A machine's identity is the serial of its rows, if they have one, and its own entry, if it has
// one.
pub spec fn has_true_identities(fleet: Fleet, rows: Rows) -> Bool {
  every at, machine in fleet.machines {
    machine.identity.entry == (if has_entry(at, rows) { at } else { none })
      and every row in 0..rows.entries.size + rows.sightings.size {
        machine_at(row, rows, fleet.machine_of) != at
          or includes(machine.identity, rows.identity(row))
      }
      and (machine.identity.serial is none
        or any row in 0..rows.entries.size + rows.sightings.size {
          machine_at(row, rows, fleet.machine_of) == at
            and rows.identity(row).serial == machine.identity.serial
        })
  }
}

// All of the rules above.
pub spec fn is_grouping_of(fleet: Fleet, rows: Rows) -> Bool {
  keeps_serials_apart(fleet.machines, rows.sightings)
    and shares_no_sighting(fleet.machines)
    and pairs_each_entry(fleet.machines, rows)
    and lists_its_sightings(fleet.machines, fleet.machine_of)
    and drops_no_sighting(fleet, rows)
    and has_true_identities(fleet, rows)
    and joins_by_trusted(fleet, rows)
    and joins_only_by_trusted(fleet, rows)
    and records_carriers(fleet.discounted, rows)
    and discounts_with_cause(fleet.discounted, rows)
    and obeys_rulings(fleet.discounted, rows)
}

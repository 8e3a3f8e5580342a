// Groups sightings into machines, and pairs the machines with register entries.
import ./groups { Groups, Identity, includes }
import ./identifiers { Identifier, Kind }
import ./links { Link, Rank, Rows }
import ./scans { Sighting }
import ./sharing { Evidence, Reason }

pub data Discount { reason: Reason, rows: List<Size> }

// The sightings are positions in the list of all sightings, in ascending order.
pub data Machine { identity: Identity, sightings: List<Size> = [] }

// Returns the identifiers that the machine was seen with, with the most trusted kind first.
pub fn Machine.identifiers(self, all_sightings: [Sighting]) -> List<Identifier> {
  var found = Set<Identifier>()
  for at in @sightings { found.extend(all_sightings[at].identifiers.list()) }
  found.keys().sorted_by(identifier => (Int(identifier.kind), identifier.value[..]))
}

pub data Fleet {
  // There's one for each register entry, in the same order, and then those that have no entry.
  machines: List<Machine>,
  // For each sighting, its machine. That's none if it has no identifier that can be trusted.
  machine_of: List<Size?>,
  // For each sighting, the weakest kind of identifier that it takes to tie it to its entry.
  matched_by: List<Kind?>,
  discounted: Map<Identifier, Discount>,
}

spec fn are_different(a: Text?, b: Text?) -> Bool { a is not none and b is not none and a != b }

// No machine has two sightings with different valid serials.
pub spec fn keeps_serials_apart(machines: [Machine], sightings: [Sighting]) -> Bool {
  every machine in machines {
    every a in machine.sightings {
      every b in machine.sightings {
        a < sightings.size
          and b < sightings.size
          and not are_different(sightings[a].identifiers.serial, sightings[b].identifiers.serial)
      }
    }
  }
}

// No sighting is in two machines.
pub spec fn shares_no_sighting(machines: [Machine]) -> Bool {
  every i, one in machines {
    every j, other in machines {
      i == j or every sighting in one.sightings { not other.sightings.has(sighting) }
    }
  }
}

// Each entry has a machine to itself, and none of that machine's sightings has another serial.
pub spec fn pairs_each_entry(machines: [Machine], rows: Rows) -> Bool {
  machines.size >= rows.entries.size and every at, entry in rows.entries {
    machines[at].identity.entry == at and every sighting in machines[at].sightings {
      sighting < rows.sightings.size
        and not are_different(entry.identifiers.serial, rows.sightings[sighting].identifiers.serial)
    }
  }
}

// Follows the identifiers one rank at a time, so that a weaker one is judged against the machines
// that the stronger ones have formed. Each identifier joins all of its rows, or else none of them.
pub fn group(rows: Rows) -> Fleet {
  proved require scans.is_in_time_order(rows.sightings)
  claim keeps_serials_apart(result.machines, rows.sightings)
  claim shares_no_sighting(result.machines)
  claim pairs_each_entry(result.machines, rows)

  var groups = Groups(List.filled_by(rows.size(), row => rows.identity(row)))
  var discounted = Map<Identifier, Discount>()
  var matched_by = List<Kind?>.filled(rows.sightings.size, none)
  var candidates = links.find(rows)
  discount_shared(rows, edit candidates, edit discounted)
  for same_rank in candidates.chunks_by(link => link.rank) {
    follow(same_rank, edit groups, edit discounted)
    for at, edit kind in matched_by {
      if kind is none and groups.identity(rows.entries.size + at).entry is not none {
        kind = same_rank[0].rank.kind
      }
    }
  }

  is_identified = rows.sightings.map(
    sighting => sighting.identifiers.list().any(identifier => not discounted.has(identifier))
  )
  (machines, machine_of) = list_machines(groups, rows.entries.size, is_identified)
  Fleet { machines, machine_of, matched_by, discounted }
}

fn discount_shared(
  rows: Rows,
  edit candidates: List<Link>,
  edit discounted: Map<Identifier, Discount>,
) {
  evidence = Evidence(rows, candidates)
  for link in candidates {
    reason = evidence.against(link) else continue
    discounted[link.identifier] = Discount { reason, rows: link.rows }
  }

  candidates.retain(link => not discounted.has(link.identifier))
}

// Links of one rank are judged before any is followed, so that none wins just by coming first.
fn follow(same_rank: [Link], edit groups: Groups, edit discounted: Map<Identifier, Discount>) {
  claim groups.own == old groups.own

  contested = contested_roots(same_rank, groups)
  objections = same_rank.map(link => objection(link, groups, contested))
  for at, link in same_rank {
    if objections[at] is none and groups.join_all(link.rows) { continue }

    // With no objection, it was the last step in a chain from one machine to another.
    reason = objections[at] else conflict_in(link, groups)
    discounted[link.identifier] = Discount { reason, rows: link.rows }
  }
}

// Finds the groups that two of these links would give to different machines.
fn contested_roots(same_rank: [Link], groups: Groups) -> Set<Size> {
  var offers = Map<Size, Identity>(), contested = Set<Size>()
  for link in same_rank {
    joint = groups.joint_identity(link.rows) else continue
    for row in link.rows {
      root = groups.root(row)
      edit offered = offers.get_or_insert(root, Identity {})
      if offered.conflicts_with(joint) { _ = contested.add(root) } else { offered.absorb(joint) }
    }
  }

  contested
}

fn objection(link: Link, groups: Groups, contested: Set<Size>) -> Reason? {
  joint = groups.joint_identity(link.rows) else return conflict_in(link, groups)

  // A link that tells a contested group nothing new isn't a party to the contest.
  is_party = link.rows.any(row => contested.has(groups.root(row)) and groups.identity(row) != joint)
  if is_party { :contested } else { none }
}

// Says why a link's rows can't be joined.
fn conflict_in(link: Link, groups: Groups) -> Reason {
  serials = Set.of(link.rows.filter_map(row => groups.identity(row).serial))
  if serials.size > 1 { :two_serials } else { :two_entries }
}

// Each listed sighting points back to its machine, which has that sighting's serial.
spec fn are_listed(
  machines: [Machine],
  machine_of: [Size?],
  own: [Identity],
  entry_count: Int,
) -> Bool {
  every at, machine in machines {
    every sighting in machine.sightings {
      sighting < machine_of.size
        and machine_of[sighting] == at
        and 0 <= entry_count + sighting < own.size
        and includes(machine.identity, own[entry_count + sighting])
    }
  }
}

fn list_machines(
  groups: Groups,
  entry_count: Size,
  is_identified: [Bool],
) -> (List<Machine>, List<Size?>) {
  require groups.own.size == entry_count + is_identified.size
  claim result.0.size >= entry_count
  claim every row in 0..entry_count { includes(result.0[row].identity, groups.own[row]) }
  claim are_listed(result.0, result.1, groups.own, entry_count)

  var machines = List<Machine>(), machine_at_root = Map<Size, Size>()
  for row in 0..entry_count {
    root = groups.root(row)
    machine_at_root[root] = machines.size
    machines.push(Machine { identity: groups.nodes[root].identity })
  }

  var machine_of = List<Size?>()
  for sighting in 0..is_identified.size {
    invariant machine_of.size == sighting
      and are_listed(machines, machine_of, groups.own, entry_count)
    invariant every root, at in machine_at_root {
      root < groups.nodes.size
        and at < machines.size
        and machines[at].identity == groups.nodes[root].identity
    }

    if not is_identified[sighting] {
      machine_of.push(none)
      continue
    }

    root = groups.root(entry_count + sighting)
    if not machine_at_root.has(root) {
      machine_at_root[root] = machines.size
      machines.push(Machine { identity: groups.nodes[root].identity })
    }

    machine = machine_at_root[root]
    machines[machine].sightings.push(sighting)
    machine_of.push(machine)
  }

  (machines, machine_of)
}

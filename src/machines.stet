// Groups sightings into machines, and pairs the machines with register entries.
import ./groups { Groups, Identity }
import ./identifiers { Identifier, Kind }
import ./links { Link, Rank, Rows }
import ./scans { Sighting }
import ./sharing { Evidence, Reason }

pub data Discount { reason: Reason, rows: List<Size> }

// The sightings are positions in the list of all sightings, in ascending order.
pub data Machine { identity: Identity, sightings: List<Size> = [] }

// Returns the identifiers that the machine was seen with, with the most trusted kind first.
pub fn Machine.identifiers(self, all_sightings: [Sighting]) -> List<Identifier> {
  var found = Set<Identifier>()
  for at in @sightings { found.extend(all_sightings[at].identifiers.list()) }
  found.keys().sorted_by(identifier => (Int(identifier.kind), identifier.value[..]))
}

pub data Fleet {
  // There's one for each register entry, in the same order, and then those that have no entry.
  machines: List<Machine>,
  // For each sighting, its machine. That's none if it has no identifier that can be trusted.
  machine_of: List<Size?>,
  // For each sighting, the weakest kind of identifier that it takes to tie it to its entry.
  matched_by: List<Kind?>,
  discounted: Map<Identifier, Discount>,
}

// Follows the identifiers one rank at a time, so that a weaker one is judged against the machines
// that the stronger ones have formed. Each identifier joins all of its rows, or else none of them.
// The sightings have to be in order of time.
pub fn group(rows: Rows) -> Fleet {
  var groups = Groups(List.filled_by(rows.size(), row => rows.identity(row)))
  var discounted = Map<Identifier, Discount>()
  var matched_by = List<Kind?>.filled(rows.sightings.size, none)
  var candidates = links.find(rows)
  discount_shared(rows, edit candidates, edit discounted)
  for same_rank in candidates.chunks_by(link => link.rank) {
    follow(same_rank, edit groups, edit discounted)
    for at, edit kind in matched_by {
      if kind is none and groups.identity(rows.entries.size + at).entry is not none {
        kind = same_rank[0].rank.kind
      }
    }
  }

  is_identified = rows.sightings.map(
    sighting => sighting.identifiers.list().any(identifier => not discounted.has(identifier))
  )
  (machines, machine_of) = list_machines(groups, rows.entries.size, is_identified)
  Fleet { machines, machine_of, matched_by, discounted }
}

fn discount_shared(
  rows: Rows,
  edit candidates: List<Link>,
  edit discounted: Map<Identifier, Discount>,
) {
  evidence = Evidence(rows, candidates)
  for link in candidates {
    reason = evidence.against(link) else continue
    discounted[link.identifier] = Discount { reason, rows: link.rows }
  }

  candidates.retain(link => not discounted.has(link.identifier))
}

// Links of one rank are judged before any is followed, so that none wins just by coming first.
fn follow(same_rank: [Link], edit groups: Groups, edit discounted: Map<Identifier, Discount>) {
  contested = contested_roots(same_rank, groups)
  objections = same_rank.map(link => objection(link, groups, contested))
  for at, link in same_rank {
    if objections[at] is none and groups.join_all(link.rows) { continue }

    // With no objection, it was the last step in a chain from one machine to another.
    reason = objections[at] else conflict_in(link, groups)
    discounted[link.identifier] = Discount { reason, rows: link.rows }
  }
}

// Finds the groups that two of these links would give to different machines.
fn contested_roots(same_rank: [Link], groups: Groups) -> Set<Size> {
  var offers = Map<Size, Identity>(), contested = Set<Size>()
  for link in same_rank {
    joint = groups.joint_identity(link.rows) else continue
    for row in link.rows {
      root = groups.root(row)
      edit offered = offers.get_or_insert(root, Identity {})
      if offered.conflicts_with(joint) { _ = contested.add(root) } else { offered.absorb(joint) }
    }
  }

  contested
}

fn objection(link: Link, groups: Groups, contested: Set<Size>) -> Reason? {
  joint = groups.joint_identity(link.rows) else return conflict_in(link, groups)

  // A link that tells a contested group nothing new isn't a party to the contest.
  is_party = link.rows.any(row => contested.has(groups.root(row)) and groups.identity(row) != joint)
  if is_party { :contested } else { none }
}

// Says why a link's rows can't be joined.
fn conflict_in(link: Link, groups: Groups) -> Reason {
  serials = Set.of(link.rows.filter_map(row => groups.identity(row).serial))
  if serials.size > 1 { :two_serials } else { :two_entries }
}

fn list_machines(
  groups: Groups,
  entry_count: Size,
  is_identified: [Bool],
) -> (List<Machine>, List<Size?>) {
  var machines = List<Machine>(), machine_at_root = Map<Size, Size>()
  for row in 0..entry_count {
    root = groups.root(row)
    machine_at_root[root] = machines.size
    machines.push(Machine { identity: groups.nodes[root].identity })
  }

  var machine_of = List<Size?>.filled(is_identified.size, none)
  for sighting in 0..is_identified.size {
    if not is_identified[sighting] { continue }
    root = groups.root(entry_count + sighting)
    if not machine_at_root.has(root) {
      machine_at_root[root] = machines.size
      machines.push(Machine { identity: groups.nodes[root].identity })
    }

    machine = machine_at_root[root]
    machines[machine].sightings.push(sighting)
    machine_of[sighting] = machine
  }

  (machines, machine_of)
}

// Groups sightings into machines, and pairs the machines with register entries.
part machine_rules

import ./groups { Groups, Identity, are_together, includes, splits, splits_no_group, stay_together }
import ./identifiers { Identifier, Identifiers, Kind }
import ./links { Link, Rank, are_distinct, are_ranked }
import ./rows { Rows, has_entry }
import ./scans { Sighting }
import ./sharing { Evidence, Reason }

pub data Discount { reason: Reason, rows: List<Size> }

// The sightings are positions in the list of all sightings, in ascending order.
pub data Machine { identity: Identity, sightings: List<Size> = [] }

// Returns the identifiers that the machine was seen with, with the most trusted kind first.
pub fn Machine.identifiers(self, all_sightings: [Sighting]) -> List<Identifier> {
  claim every identifier: Identifier {
    result.has(identifier) == any at in @sightings {
      at < all_sightings.size and all_sightings[at].identifiers.has(identifier)
    }
  }

  var found = Set<Identifier>()
  for done, sighting in @sightings {
    invariant every identifier: Identifier {
      found.has(identifier) == any at in @sightings[..done] {
        at < all_sightings.size and all_sightings[at].identifiers.has(identifier)
      }
    }

    found.extend(all_sightings[sighting].identifiers.list())
  }

  found.keys().sorted_by(identifier => (Int(identifier.kind), identifier.value[..]))
}

pub data Fleet {
  // There's one for each register entry, in the same order, and then those that have no entry.
  machines: List<Machine>,
  // For each sighting, its machine. That's none if it has no identifier that can be trusted.
  machine_of: List<Size?>,
  // For each sighting, the weakest kind of identifier that it takes to tie it to its entry.
  matched_by: List<Kind?>,
  discounted: Map<Identifier, Discount>,
}

// Leaves out the identifiers that are discounted, and keeps the order of the others.
pub fn Fleet.trusted(self, take identifiers: List<Identifier>) -> List<Identifier> {
  claim every identifier: Identifier {
    result.has(identifier)
      == ((old identifiers).has(identifier) and not @discounted.has(identifier))
  }

  identifiers.retain(identifier => not @discounted.has(identifier))
  identifiers
}

// The first `count` links have each been followed or discounted, and nothing else has been.
spec fn has_followed(
  links: [Link],
  count: Int,
  roots: [Size],
  discounted: Map<Identifier, Discount>,
) -> Bool {
  every at, link in links {
    if at < count {
      discounted.has(link.identifier) or are_together(link.rows, roots)
    } else {
      not discounted.has(link.identifier)
    }
  }
    and every side: SpecSet<Size> {
      if every at, link in links {
        at >= count or discounted.has(link.identifier) or not splits(side, link.rows)
      } {
        splits_no_group(side, roots)
      }
    }
}

// An address that had two host names is set aside at first. If the names turn out to be one
// machine's without its help, that machine was renamed, so the rows are grouped again with it.
pub fn group(rows: Rows) -> Fleet {
  proved require scans.is_in_time_order(rows.sightings)
  claim is_grouping_of(result, rows)

  fleet = group_once(rows, Set())
  cleared = addresses_of_renamed(fleet, rows)
  if cleared.is_empty() { fleet } else { group_once(rows, cleared) }
}

// Finds the addresses that seemed to be passed around, but whose named sightings are one machine's.
fn addresses_of_renamed(fleet: Fleet, rows: Rows) -> Set<Identifier> {
  claim every address in result { fleet.discounted.get(address)?.reason == :passed_around }

  var found = Set<Identifier>()
  for address, discount in fleet.discounted {
    if discount.reason != :passed_around { continue }
    users = rows.sightings_among(discount.rows)
      .filter(at => rows.sightings[at].identifiers.host is not none)
      .map(at => fleet.machine_of[at])
    if users.all(user => user is not none and user == users[0]) { _ = found.add(address) }
  }

  found
}

spec fn clears_no_ruling(cleared: Set<Identifier>, rows: Rows) -> Bool {
  every identifier in rows.ruled_shared {
    every row: Size {
      not (rows.carries(row, identifier) and cleared.has(identifier))
    }
  }
}

// Follows the identifiers one rank at a time, so that a weaker one is judged against the machines
// that the stronger ones have formed. Each identifier joins all of its rows, or else none of them.
fn group_once(rows: Rows, cleared: Set<Identifier>) -> Fleet {
  proved require clears_no_ruling(cleared, rows)
  proved require scans.is_in_time_order(rows.sightings)
  claim is_grouping_of(result, rows)

  var groups = Groups(List.filled_by(rows.size(), row => rows.identity(row)))
  var discounted = Map<Identifier, Discount>()
  var matched_by = List<Kind?>.filled(rows.sightings.size, none)
  var candidates = links.find(rows)
  discount_shared(rows, cleared, edit candidates, edit discounted)
  spec own = groups.own
  var start: Size = 0
  while start < candidates.size {
    invariant start <= candidates.size and groups.own == own
    invariant has_followed(candidates, start, groups.roots, discounted)
    invariant records_carriers(discounted, rows)
    invariant discounts_with_cause(discounted, rows)
    invariant obeys_rulings(discounted, rows)
    invariant covers(candidates, discounted, rows)

    rank = candidates[start].rank
    end = start
      + (candidates[start..].find_where(link => link.rank != rank) else candidates.size - start)
    follow(candidates, start, end, edit groups, edit discounted)
    start = end
    for at, edit kind in matched_by {
      if kind is none and groups.identity(rows.row_of_sighting(at)).entry is not none {
        kind = rank.kind
      }
    }
  }

  proof followed_links_are_trusted(candidates, groups.roots, discounted, rows)
  fleet_of(rows, groups, matched_by, discounted)
}

// The groups are just what the identifiers that aren't discounted tie together.
spec fn are_trusted_groups(
  roots: [Size],
  discounted: Map<Identifier, Discount>,
  rows: Rows,
) -> Bool {
  roots.size == rows.entries.size + rows.sightings.size
    and every identifier: Identifier {
      every a, one in roots {
        every b, other in roots {
          discounted.has(identifier)
            or not rows.carries(a, identifier)
            or not rows.carries(b, identifier)
            or one == other
        }
      }
    }
    and every side: SpecSet<Size> {
      if only_discounted_cross(side, discounted, rows) { splits_no_group(side, roots) }
    }
}

// This is a lemma because the same proof is slow inside `group_once`.
proof fn followed_links_are_trusted(
  all: [Link],
  roots: [Size],
  discounted: Map<Identifier, Discount>,
  rows: Rows,
) {
  require roots.size == rows.entries.size + rows.sightings.size
  require has_followed(all, all.size, roots, discounted) and covers(all, discounted, rows)
  require every link in all { rows.are_carriers(link.rows, link.identifier) }
  claim are_trusted_groups(roots, discounted, rows)
}

// Nothing is joined to a row whose identifiers are all discounted.
proof fn untrusted_row_is_alone(
  row: Size,
  roots: [Size],
  discounted: Map<Identifier, Discount>,
  rows: Rows,
) {
  require are_trusted_groups(roots, discounted, rows) and row < roots.size
  require every identifier: Identifier {
    if rows.carries(row, identifier) { discounted.has(identifier) }
  }

  claim every other, root in roots { other == row or root != roots[row] }

  alone = SpecSet<Size>().with_key(row)
  prove only_discounted_cross(alone, discounted, rows)
  prove splits_no_group(alone, roots)
}

fn fleet_of(
  rows: Rows,
  groups: Groups,
  take matched_by: List<Kind?>,
  take discounted: Map<Identifier, Discount>,
) -> Fleet {
  proved require are_trusted_groups(groups.roots, discounted, rows)
  proved require every row, identity in groups.own { identity == rows.identity(row) }
  claim identical(result.discounted, old discounted)
  claim keeps_serials_apart(result.machines, rows.sightings)
  claim shares_no_sighting(result.machines)
  claim pairs_each_entry(result.machines, rows)
  claim lists_its_sightings(result.machines, result.machine_of)
  claim drops_no_sighting(result, rows)
  claim has_true_identities(result, rows)
  claim joins_by_trusted(result, rows)
  claim joins_only_by_trusted(result, rows)

  is_identified = rows.sightings.map(sighting => is_identifiable(sighting.identifiers, discounted))

  prove every row in 0..groups.roots.size {
    if rows.sighting_at(row) is some(at) and not is_identified[at] {
      every other, root in groups.roots { other == row or root != groups.roots[row] }
    }
  } by {
    untrusted_row_is_alone(row, groups.roots, discounted, rows)
  }

  (machines, machine_of) = list_machines(groups, rows, is_identified)
  Fleet { machines, machine_of, matched_by, discounted }
}

fn is_identifiable(carried: Identifiers, discounted: Map<Identifier, Discount>) -> Bool {
  claim (not result) == are_all_discounted(carried, discounted)

  carried.list().any(identifier => not discounted.has(identifier))
}

// Every identifier that a row carries has a link, or is discounted.
spec fn covers(links: [Link], discounted: Map<Identifier, Discount>, rows: Rows) -> Bool {
  every row: Size {
    every identifier: Identifier {
      if rows.carries(row, identifier) {
        discounted.has(identifier) or any link in links { link.identifier == identifier }
      }
    }
  }
}

fn discount_shared(
  rows: Rows,
  cleared: Set<Identifier>,
  edit candidates: List<Link>,
  edit discounted: Map<Identifier, Discount>,
) {
  proved require discounted.is_empty()
    and are_distinct(candidates)
    and covers(candidates, discounted, rows)
  proved require every link in candidates { rows.are_carriers(link.rows, link.identifier) }
  claim are_distinct(candidates)
    and covers(candidates, discounted, rows)
    and records_carriers(discounted, rows)
  claim every link in candidates {
    rows.are_carriers(link.rows, link.identifier) and not discounted.has(link.identifier)
  }

  proved require are_ranked(candidates)
  claim are_ranked(candidates) and discounts_with_cause(discounted, rows)
  proved require clears_no_ruling(cleared, rows)
  claim obeys_rulings(discounted, rows)

  evidence = Evidence(rows, candidates)
  for done, link in candidates {
    invariant every earlier in candidates[..done] {
      if rows.ruled_shared.has(earlier.identifier) and not cleared.has(earlier.identifier) {
        discounted.get(earlier.identifier)?.reason
          == sharing.reason_if_ruled(earlier.identifier, rows)
      }
    }

    if cleared.has(link.identifier) { continue }
    reason = evidence.against(link) else continue
    discounted[link.identifier] = Discount { reason, rows: link.rows }
  }

  candidates.retain(link => not discounted.has(link.identifier))
}

// None of the first `count` links leads out of `side`, and `whole` fits every member in it.
spec fn is_calm(
  side: SpecSet<Size>,
  whole: Identity,
  links: [Link],
  count: Int,
  own: [Identity],
) -> Bool {
  every at, link in links { at >= count or not splits(side, link.rows) }
    and every member, identity in own { not side.has(member) or includes(whole, identity) }
}

spec fn is_inside(link: Link, side: SpecSet<Size>) -> Bool {
  every row in link.rows { side.has(row) }
}

// Links of one rank are judged before any is followed, so that none wins just by coming first.
fn follow(
  links: [Link],
  start: Size,
  end: Size,
  edit groups: Groups,
  edit discounted: Map<Identifier, Discount>,
) {
  require start <= end <= links.size
  proved require are_distinct(links) and has_followed(links, start, groups.roots, discounted)
  proved require every link in links {
    every row in link.rows { row < groups.own.size }
  }

  claim groups.own == old groups.own
  claim has_followed(links, end, groups.roots, discounted)
  claim every identifier, _ in old discounted { discounted.has(identifier) }
  claim every identifier, discount in discounted {
    (old discounted).get(identifier) == discount
      or (discount.reason is :two_serials | :two_entries | :contested and any at in start..end {
        links[at].identifier == identifier and links[at].rows == discount.rows
      })
  }

  // A link is followed if nothing within its reach conflicts.
  claim every side: SpecSet<Size> {
    every whole: Identity {
      every at in start..end {
        if is_calm(side, whole, links, end, groups.own) and is_inside(links[at], side) {
          not discounted.has(links[at].identifier)
        }
      }
    }
  }

  same_rank = links[start..end]
  contested = contested_roots(same_rank, groups)
  objections = same_rank.map(link => objection(link, groups, contested))
  prove every side: SpecSet<Size> {
    every whole: Identity {
      every at, link in same_rank {
        if is_calm(side, whole, links, end, groups.own) and is_inside(link, side) {
          objections[at] is none
        }
      }
    }
  } by {
    prove if is_calm(side, whole, links, end, groups.own) {
      splits_no_group(side, groups.roots)
        and is_calm(side, whole, same_rank, same_rank.size, groups.own)
    }
  }

  for at, link in same_rank {
    invariant has_followed(links, start + at, groups.roots, discounted)
    invariant every side: SpecSet<Size> {
      every whole: Identity {
        every done in start..end {
          if is_calm(side, whole, links, end, groups.own) and is_inside(links[done], side) {
            not discounted.has(links[done].identifier)
          }
        }
      }
    }

    if objections[at] is none and groups.join_all(link.rows) { continue }

    // With no objection, it was the last step in a chain from one machine to another.
    reason = objections[at] else conflict_in(link, groups)
    discounted[link.identifier] = Discount { reason, rows: link.rows }
  }
}

// Finds the groups that two of these links would give to different machines.
fn contested_roots(same_rank: [Link], groups: Groups) -> Set<Size> {
  proved require every link in same_rank {
    every row in link.rows { row < groups.own.size }
  }

  claim every side: SpecSet<Size> {
    every whole: Identity {
      if is_calm(side, whole, same_rank, same_rank.size, groups.own)
          and splits_no_group(side, groups.roots) {
        every root in result { not side.has(root) }
      }
    }
  }

  var offers = Map<Size, Identity>(), contested = Set<Size>()
  for link in same_rank {
    invariant every side: SpecSet<Size> {
      every whole: Identity {
        if is_calm(side, whole, same_rank, same_rank.size, groups.own)
            and splits_no_group(side, groups.roots) {
          every root in contested { not side.has(root) }
            and every root, offered in offers { not side.has(root) or includes(whole, offered) }
        }
      }
    }

    joint = groups.joint_identity(link.rows) else continue
    for row in link.rows {
      root = groups.root(row)
      edit offered = offers.get_or_insert(root, Identity {})
      if offered.conflicts_with(joint) { _ = contested.add(root) } else { offered.absorb(joint) }
    }
  }

  contested
}

fn objection(link: Link, groups: Groups, contested: Set<Size>) -> Reason? {
  joint = groups.joint_identity(link.rows) else return conflict_in(link, groups)

  // A link that tells a contested group nothing new isn't a party to the contest.
  is_party = link.rows.any(row => contested.has(groups.root(row)) and groups.identity(row) != joint)
  if is_party { :contested } else { none }
}

// Says why a link's rows can't be joined.
fn conflict_in(link: Link, groups: Groups) -> Reason {
  serials = Set.of(link.rows.filter_map(row => groups.identity(row).serial))
  if serials.size > 1 { :two_serials } else { :two_entries }
}

// Each listed sighting points back to its machine, which has that sighting's serial.
spec fn are_listed(machines: [Machine], machine_of: [Size?], own: [Identity], rows: Rows) -> Bool {
  every at, machine in machines {
    every sighting in machine.sightings {
      sighting < machine_of.size
        and machine_of[sighting] == at
        and sighting < rows.sightings.size
        and rows.row_of_sighting(sighting) < own.size
        and includes(machine.identity, own[rows.row_of_sighting(sighting)])
    }
  }
}

fn list_machines(
  groups: Groups,
  rows: Rows,
  is_identified: [Bool],
) -> (List<Machine>, List<Size?>) {
  require groups.own.size == rows.size() and is_identified.size == rows.sightings.size
  claim result.0.size >= rows.entries.size
  claim every row in 0..rows.entries.size { includes(result.0[row].identity, groups.own[row]) }
  proved require every row, identity in groups.own {
    identity.entry == if rows.is_entry(row) { row } else { none }
  }

  claim are_listed(result.0, result.1, groups.own, rows)
  claim lists_its_sightings(result.0, result.1)
  claim every at, machine in result.0 {
    any row in 0..groups.own.size { machine_at(row, rows, result.1) == at }
      and every row in 0..groups.own.size {
        machine_at(row, rows, result.1) != at
          or machine.identity == groups.nodes[groups.roots[row]].identity
      }
  }

  claim result.1.size == is_identified.size
    and every at, machine in result.1 { (machine is not none) == is_identified[at] }
  claim every a in 0..groups.own.size {
    every b in 0..groups.own.size {
      if machine_at(a, rows, result.1) is some(one)
          and machine_at(b, rows, result.1) is some(other) {
        (one == other) == (groups.roots[a] == groups.roots[b])
      }
    }
  }

  var machines = List<Machine>(), machine_at_root = Map<Size, Size>()
  for row in 0..rows.entries.size {
    invariant machines.size == row and every at, machine in machines {
      machine.sightings.is_empty()
        and machine.identity == groups.nodes[groups.roots[at]].identity
        and machine_at_root.get(groups.roots[at]) == at
    }

    root = groups.root(row)
    machine_at_root[root] = machines.size
    machines.push(Machine { identity: groups.nodes[root].identity })
  }

  var machine_of = List<Size?>()
  for sighting in 0..is_identified.size {
    invariant machine_of.size == sighting and are_listed(machines, machine_of, groups.own, rows)
    invariant every root, at in machine_at_root {
      root < groups.nodes.size
        and at < machines.size
        and machines[at].identity == groups.nodes[root].identity
    }

    invariant every a, one in machine_at_root {
      every b, other in machine_at_root { a == b or one != other }
    }

    invariant every row in 0..rows.entries.size { machine_at_root.get(groups.roots[row]) == row }
    invariant every at, machine in machine_of {
      machine is none or machine_at_root.get(groups.roots[rows.row_of_sighting(at)]) == machine
    }

    if not is_identified[sighting] {
      machine_of.push(none)
      continue
    }

    root = groups.root(rows.row_of_sighting(sighting))
    if not machine_at_root.has(root) {
      machine_at_root[root] = machines.size
      machines.push(Machine { identity: groups.nodes[root].identity })
    }

    machine = machine_at_root[root]
    machines[machine].sightings.push(sighting)
    machine_of.push(machine)
  }

  (machines, machine_of)
}

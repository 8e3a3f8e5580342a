// A union-find that refuses to join two serials or two register entries. Every merge in the
// program goes through it, so no matching rule can break that, however the matches chain.

// What makes a machine one particular machine. The entry is a position in the register.
pub data Identity { serial: Text? = none, entry: Size? = none }

pub fn Identity.conflicts_with(self, other: Identity) -> Bool {
  (@serial is not none and other.serial is not none and @serial != other.serial)
    or (@entry is not none and other.entry is not none and @entry != other.entry)
}

pub fn Identity.absorb(edit self, other: Identity) {
  if @serial is none { @serial = other.serial }
  if @entry is none { @entry = other.entry }
}

// Whether `whole` has the serial and the entry of `part`, where that has them.
pub spec fn includes(whole: Identity, part: Identity) -> Bool {
  (part.serial is none or whole.serial == part.serial)
    and (part.entry is none or whole.entry == part.entry)
}

// A root's identity and size are those of its whole group.
pub data Node { parent: Size, size: Int, identity: Identity }

// `roots` gives each member's root, so two members are in one group if their roots are equal.
pub type Groups {
  pub readonly nodes: List<Node>,
  pub readonly own: List<Identity>,
  pub readonly roots: ProofOnly<List<Size>>,
}
  claim @nodes.size == @own.size and @roots.size == @own.size
  claim every member, node in @nodes {
    node.parent < @nodes.size
      and includes(node.identity, @own[member])
      and includes(@nodes[node.parent].identity, node.identity)
  }
  claim every member, root in @roots {
    root < @nodes.size
      and @nodes[root].parent == root
      and @roots[@nodes[member].parent] == root
      and (@nodes[member].parent != member or root == member)
      and includes(@nodes[root].identity, @nodes[member].identity)
  }
  // A group has no serial or entry but those of its members.
  claim every member, node in @nodes {
    node.identity.serial is none or any other, identity in @own {
      identity.serial == node.identity.serial and @roots[other] == @roots[member]
    }
  }
  claim every member, node in @nodes {
    node.identity.entry is none or any other, identity in @own {
      identity.entry == node.identity.entry and @roots[other] == @roots[member]
    }
  }

// Members that were in one group still are.
pub spec fn stay_together(before: [Size], after: [Size]) -> Bool {
  before.size == after.size and every a, one in before {
    every b, other in before { one != other or after[a] == after[b] }
  }
}

pub spec fn are_together(members: [Size], roots: [Size]) -> Bool {
  every a in members {
    every b in members { a < roots.size and b < roots.size and roots[a] == roots[b] }
  }
}

// Whether some of the members are in `side`, and some aren't.
pub spec fn splits(side: SpecSet<Size>, members: [Size]) -> Bool {
  any member in members { side.has(member) } and any member in members { not side.has(member) }
}

pub spec fn splits_no_group(side: SpecSet<Size>, roots: [Size]) -> Bool {
  every member, root in roots { side.has(member) == side.has(root) }
}

// Each member starts in a group of its own.
pub fn Groups.new(take own: List<Identity>) -> Groups {
  claim result.own == old own
  claim every member, root in result.roots { root == member }

  nodes =
    List.filled_by(own.size, member => Node { parent: member, size: 1, identity: own[member] })
  Groups { nodes, own, roots: proof_only(List.filled_by(nodes.size, member => member)) }
}

// Returns the member that stands for this member's group.
pub fn Groups.root(self, member: Size) -> Size {
  require member < @nodes.size
  claim result < @nodes.size and @nodes[result].parent == result
  claim includes(@nodes[result].identity, @own[member])
  claim result == @roots[member]

  var at = member
  while @nodes[at].parent != at {
    // Each step up keeps the serial and the entry, which is why a whole group agrees on them.
    invariant at < @nodes.size and includes(@nodes[at].identity, @own[member])

    at = @nodes[at].parent
  }

  at
}

pub fn Groups.identity(self, member: Size) -> read Identity { @nodes[@root(member)].identity }

// Whether `whole` has the serial and the entry of each of these members' groups.
pub spec fn Groups.fit(self, members: [Size], whole: Identity) -> Bool {
  every member in members {
    member < @roots.size and includes(whole, @nodes[@roots[member]].identity)
  }
}

// Returns what these members' groups would be if they were one, or none if any two conflict.
pub fn Groups.joint_identity(self, members: [Size]) -> Identity? {
  claim every whole: Identity {
    if @fit(members, whole) { result is some(joint) and includes(whole, joint) }
  }

  var joint = Identity {}
  for member in members {
    invariant every whole: Identity {
      if @fit(members, whole) { includes(whole, joint) }
    }

    identity = @identity(member)
    if joint.conflicts_with(identity) { return none }
    joint.absorb(identity)
  }

  joint
}

// Joins all of these members' groups, or returns false and joins none of them if any two conflict.
pub fn Groups.join_all(edit self, members: [Size]) -> Bool {
  claim @own == old @own
  claim if result { are_together(members, @roots) } else { @roots == old @roots }
  claim stay_together(old @roots, @roots)
  claim every whole: Identity {
    if (old self).fit(members, whole) { result }
  }

  // Nothing else is joined.
  claim every side: SpecSet<Size> {
    if splits_no_group(side, old @roots) and not splits(side, members) {
      splits_no_group(side, @roots)
    }
  }

  if @joint_identity(members) is none { return false }
  for member in members { @join(members[0], member) }

  true
}

// The smaller group goes below the larger, which keeps every path to a root short.
fn Groups.join(edit self, a: Size, b: Size) {
  claim @own == old @own
  claim a < @roots.size
    and b < @roots.size
    and @roots[a] == @roots[b]
    and stay_together(old @roots, @roots)
  claim every side: SpecSet<Size> {
    if splits_no_group(side, old @roots) and side.has(a) == side.has(b) {
      splits_no_group(side, @roots)
    }
  }

  var upper = @root(a), lower = @root(b)
  if upper == lower { return }
  if @nodes[upper].size < @nodes[lower].size { swap(edit upper, edit lower) }
  joining = @nodes[lower].identity
  if @nodes[upper].identity.conflicts_with(joining) { panic("join_all looks for conflicts first") }
  @nodes[upper].identity.absorb(joining)
  @nodes[upper].size += @nodes[lower].size
  @nodes[lower].parent = upper
  @roots = proof_only(@roots.map(root => if root == lower { upper } else { root }))
}

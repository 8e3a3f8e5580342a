test "a chain can't join two serials" {
  var groups =
    Groups([Identity { serial: "S1" }, Identity {}, Identity {}, Identity { serial: "S2" }])
  expect groups.join_all([0, 1]) and groups.join_all([2, 3])
  expect not groups.join_all([1, 2])
  expect groups.identity(1).serial == "S1" and groups.identity(2).serial == "S2"
}

test "an entry takes on the serial that it's joined to" {
  var groups = Groups([Identity { entry: 0 }, Identity { serial: "S1" }, Identity { serial: "S2" }])
  expect groups.join_all([0, 1]) and not groups.join_all([0, 2])
  expect groups.identity(0) == Identity { serial: "S1", entry: 0 }
}

type Member = Int where 0 <= it < 6
type Choice = Int where 0 <= it < 2

test "groups agree with a plain list of labels" (
  marks: [(Choice?, Choice?); 6],
  joins: List<[Member; 3]>,
) {
  own = marks.map(((serial, entry)) => Identity { serial: serial.map(n => "S{n}"), entry })
  var groups = Groups(own), labels = List.filled_by(6, member => member)
  for members in joins {
    chosen = members.map(member => labels[member])
    together = List.filled_by(6, member => member).filter(member => chosen.has(labels[member]))
    can_join = Set.of(together.filter_map(member => marks[member].0)).size <= 1
      and Set.of(together.filter_map(member => marks[member].1)).size <= 1
    expect groups.join_all(members.map(member => Size(member))) == can_join
    if can_join {
      for member in together { labels[member] = chosen[0] }
    }

    for a in 0..6 {
      for b in 0..6 {
        expect (groups.root(a) == groups.root(b)) == (labels[a] == labels[b])
      }
    }
  }
}

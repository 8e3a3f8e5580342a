// Finds the rows that each identifier would join, and how far it can be trusted.
import ./identifiers { Identifier, Kind }
import ./rows { Rows }

// The most trusted comes first.
pub table Rank        | kind: Kind {
  serial              | :serial
  registered_address  | :address
  address_with_serial | :address
  other_address       | :address
  host                | :host
}

// The rows are those that carry the identifier, in ascending order.
pub data Link { identifier: Identifier, rank: Rank, rows: List<Size> }

pub spec fn are_distinct(links: [Link]) -> Bool {
  every i, one in links {
    every j, other in links { i == j or one.identifier != other.identifier }
  }
}

pub spec fn are_ranked(links: [Link]) -> Bool {
  every later, link in links {
    link.identifier.kind == link.rank.kind
      and every earlier in 0..later { Int(links[earlier].rank) <= Int(link.rank) }
  }
}

// Returns a link for each identifier, in an order that doesn't depend on the order of the rows.
pub fn find(rows: Rows) -> List<Link> {
  claim are_distinct(result) and are_ranked(result)
  claim every link in result { rows.are_carriers(link.rows, link.identifier) }
  claim every row: Size {
    every identifier: Identifier {
      if rows.carries(row, identifier) {
        any link in result { link.identifier == identifier }
      }
    }
  }

  var carriers = Map<Identifier, List<Size>>()
  for row in 0..rows.size() {
    invariant every identifier, found in carriers {
      found.size > 0 and every each in found { rows.carries(each, identifier) }
    }

    invariant every each in 0..row {
      every identifier: Identifier {
        if rows.carries(each, identifier) {
          carriers.has(identifier) and carriers[identifier].has(each)
        }
      }
    }

    carried = rows.identifiers(row).list()
    for at, identifier in carried {
      invariant every key, found in carriers {
        found.size > 0 and every each in found { rows.carries(each, key) }
      }

      invariant every each in 0..row {
        every key: Identifier {
          if rows.carries(each, key) { carriers.has(key) and carriers[key].has(each) }
        }
      }

      invariant every done in 0..at {
        carriers.has(carried[done]) and carriers[carried[done]].has(row)
      }

      carriers.get_or_insert(identifier, []).push(row)
    }
  }

  var links = carriers.map((identifier, found) => Link {
    identifier,
    rank: rank_of(identifier.kind, found, rows),
    rows: found,
  })

  links.sort_by(link => (Int(link.rank), link.identifier.value[..]))
  links
}

fn rank_of(kind: Kind, carriers: [Size], rows: Rows) -> Rank {
  match kind {
    :serial => :serial
    :address if carriers.any(row => rows.is_entry(row)) => :registered_address
    :address if carriers.any(row => rows.identifiers(row).serial is not none) =>
      :address_with_serial
    :address => :other_address
    :host => :host
  }
}

import ./sheet { BadInput }

test "entries are read in order of their tags" {
  text = """
    Asset tag,Model,Serial,MAC address,Host name,Site,Status,Retired on
    B,,,,,,Disposed,2026-11-30
    A,ThinkPad,s1,00-00-00-00-00-01,LT-Ann,Leeds,In use,
    """
  expect parse(text) == [
    Entry {
      tag: "A",
      tag_key: "a",
      site: Site("Leeds"),
      identifiers: Identifiers { serial: "S1", addresses: ["00:00:00:00:00:01"], host: "lt-ann" },
      description: "ThinkPad",
    },
    Entry {
      tag: "B",
      tag_key: "b",
      site: none,
      identifiers: Identifiers {},
      status: :retired,
      retired_on: time.Date.of(2026, 11, 30),
    },
  ]
}

test "an entry that can't be understood is refused" {
  (row, message) = each(
    ("a,S2,Leeds,active,", "the tag a is also on line 2"),
    (",S2,Leeds,active,", "the tag is empty"),
    ("B,S2,Leeds,,", "the status is empty"),
    ("B,S2,Leeds,retird,", `the status "retird" isn't active, stored or retired`),
    ("B,S2,Leeds,retired,2026-02-30", `"2026-02-30" isn't a date like 2027-01-31`),
  )
  text = "tag,serial,site,status,retired_on\nA,S1,Leeds,active,\n{row}"
  expect parse(text) fails BadInput(e) and e == BadInput { line: 3, message }
}

test "the kind column marks docks" {
  text = "tag,mac,site,status,Type\nA,,,active,Laptop\nB,,,active,Docking station\nC,,,active,dock"
  expect parse(text).map(entry => entry.is_dock) == [false, true, true]
}

table KindWord | written: Str | is_dock: Bool {
  dock         | "dock"       | true
  docks        | "Docks"      | true
  docking      | "DOCKING"    | true
  station      | "station"    | false
  usb          | "USB"        | false
  docker       | "Docker"     | false
  paddock      | "paddock"    | false
  undocking    | "undocking"  | false
  numbered     | "dock2"      | false
  accented     | "docké"      | false
}

table Gap   | written: Str {
  space     | " "
  hyphen    | "-"
  slash     | "/"
  comma     | ", "
  bracket   | " ("
  long_dash | "—"
}

fn is_dock_kind(kind: Str) -> Bool {
  parse("tag,mac,site,status,kind\nA,,,active,\"{kind}\"")[0].is_dock
}

test "a kind marks a dock just when one of its whole words does" (parts: List<(KindWord, Gap)>) {
  kind = parts.map(((word, gap)) => "{word.written}{gap.written}").join("")
  expect is_dock_kind(kind) == parts.any(((word, _)) => word.is_dock)
}

expect is_dock_kind("DockingStation")

import ./examples { day }
import ./identifiers { Kind }
import ./sheet { BadInput }

const heading = "decision,tag,serial,mac,hostname,site,until"

fn ruling_of(row: Str) -> Ruling { parse("{heading}\n{row}", "d.csv")[0].ruling }

test "decisions are read in order, from a file with no column for an identifier" {
  text = """
    Decision;Asset tag;Location;Until;Note;Decided by
    LENT;Lt1;YORK;2027-01-05;Covering reception;Ann
    ;;;;;
    away;LT2;;;;
    """
  expect parse(text, "d.csv") == [
    Decision {
      ruling: :lent("lt1", "york"),
      until: day(5),
      note: "Covering reception",
      file: "d.csv",
      line: 2,
    },
    Decision { ruling: :away("lt2"), until: none, note: "", file: "d.csv", line: 4 },
  ]
  expect parse("decision\n", "d.csv") == []
}

expect ruling_of("Kept,SV1,,,,,") == :kept("sv1")
expect ruling_of("checked,É1,,,,,") == :checked("é1")
expect parse("tag,note\n", "d.csv") fails BadInput { line: 1, .. }

test "a decision lapses if the period ends after its date" {
  (until, has_lapsed) = each(("2027-01-04", true), ("2027-01-05", false), ("", false))
  decision = parse("{heading}\naway,A,,,,,{until}", "d.csv")[0]
  expect decision.has_lapsed(Period { first: day(1), last: day(5) }) == has_lapsed
}

test "a decision about an entry is refused if it can't be understood" {
  (row, message) = each(
    (",A,,,,,", "the decision is empty"),
    ("away?,A,,,,,", "the decision \"away?\" isn't away, lent, kept, checked, guest or shared"),
    ("away,,,,,,", "the tag is empty"),
    ("lent,A,,,,,2000-01-01", "the site is empty"),
    ("away,A,,,,York,", "away can't have a site"),
    ("lent,A,S1,,,York,", "lent can't have a serial"),
    ("kept,A,,-,,,", "kept can't have a mac"),
    ("checked,A,,,desk,,", "checked can't have a hostname"),
    ("away,A,,,,,2027-02-30", "\"2027-02-30\" isn't a date like 2027-01-31"),
  )
  expect ruling_of(row) fails BadInput(e) and e == BadInput { line: 2, message }
}

test "an adapter's column counts as the mac" {
  expect parse("decision,tag,Wi-Fi MAC\naway,A, \n", "d.csv").size == 1
  expect parse("decision,tag,Wi-Fi MAC\naway,A,000000000001\n", "d.csv") fails BadInput(e)
    and e.message == "away can't have a mac"
}

fn exact(kind: Kind, value: Str) -> Pattern { :exact(Identifier { kind, value }) }

test "a guest's value is read as a sighting's is" {
  expect ruling_of("Guest,,g1,,,York,") == :guest(exact(:serial, "G1"), "york")
  expect ruling_of("guest,,,3C22.FB00.0001,,,")
    == :guest(exact(:address, "3c:22:fb:00:00:01"), none)
  expect ruling_of("guest,,,,ACME-7.example.com,,") == :guest(exact(:host, "acme-7"), none)
  expect parse("decision,Wi-Fi MAC\nguest,000000000001", "d.csv")[0].ruling
    == :guest(exact(:address, "00:00:00:00:00:01"), none)
}

test "a guest needs just one value" {
  cells = each(
    ",,",
    "G1,,acme-7",
    "G1,,-",
    "G1,;,",
    ",;,",
    ",000000000001 000000000002,",
    ",000000000001;x,",
    ",private;private,",
    "\u{b},,",
  )
  expect ruling_of("guest,,{cells},York,") fails BadInput(e)
    and e == BadInput { line: 2, message: "expected just one serial, address or host name" }
  expect ruling_of("guest,A,G1,,,,") fails BadInput(tagged)
    and tagged.message == "guest can't have a tag"
}

test "a stray separator or a repeated address isn't a second value" {
  (cell, pattern) = each(
    ("private;", Pattern.private_addresses),
    (";0050*", Pattern.prefix(Identifier { kind: :address, value: "00:50" })),
    ("000000000001 00:00:00:00:00:01", exact(:address, "00:00:00:00:00:01")),
  )
  expect ruling_of("guest,,,{cell},,,") == :guest(pattern, none)
}

test "an exact value can't be malformed or a placeholder, even if the decision has lapsed" {
  (cells, value) = each(
    ("N/A,,", `serial "N/A"`),
    (",00:50:56,", `address "00:50:56"`),
    (",ff:ff:ff:ff:ff:ff,", `address "ff:ff:ff:ff:ff:ff"`),
    (",\u{b}000000000001,", `address "000000000001"`),
    (",,localhost", `host name "localhost"`),
    (",,MacBook Pro", `host name "MacBook Pro"`),
    (",,dhcp10-0-0-5", `host name "dhcp10-0-0-5"`),
    (",,*.example.com", `host name "*.example.com"`),
  )
  expect ruling_of("guest,,{cells},,2000-01-01") fails BadInput(e)
    and e == BadInput { line: 2, message: "the {value} is malformed or a placeholder" }
}

test "a value that ends in a star is the start of one, however it's spelled" {
  (cells, kind, value) = each(
    ("vm-é *,,", Kind.serial, "VM-É "),
    ("0*,,", Kind.serial, "0"),
    (",0050.56*,", Kind.address, "00:50:56"),
    (",DA-A1-1*,", Kind.address, "da:a1:1"),
    (",00 50 56 00 00 05*,", Kind.address, "00:50:56:00:00:05"),
    (",,Acme-*", Kind.host, "acme-"),
    (",,ANN *", Kind.host, "ann "),
    (",,iPhone*", Kind.host, "iphone"),
    (",,acme-7.example*", Kind.host, "acme-7.example"),
  )
  expect ruling_of("guest,,{cells},,") == :guest(:prefix(Identifier { kind, value }), none)
}

test "a star needs something before it" {
  expect ruling_of(
    "guest,,{each("*,,", ",*,", ",,*", ",:-*,", ",**,")},,2000-01-01"
  ) fails BadInput(e) and e == BadInput { line: 2, message: "a * alone would match anything" }
}

test "two starts of addresses aren't taken for one" {
  expect ruling_of("guest,,,0050*{each(";", " ")}0c29*,,,") fails BadInput(e)
    and e.message == not_one_value
}

test "private is a word only under mac" {
  expect ruling_of("guest,,,Private,,York,") == :guest(:private_addresses, "york")
  expect ruling_of("guest,,private,,,,") == :guest(exact(:serial, "PRIVATE"), none)
  expect ruling_of("guest,,,,private,,") == :guest(exact(:host, "private"), none)
}

expect ruling_of("SHARED,,s1,,,,") == :shared(Identifier { kind: :serial, value: "S1" })

test "what's shared is one exact value, with no tag or site" {
  (cells, message) = each(
    (",,,,", not_one_value),
    (",S1,,desk,", not_one_value),
    (",S*,,,", "shared needs an exact value"),
    (",,private,,", "shared needs an exact value"),
    (",,,*,", "a * alone would match anything"),
    (",none,,,", `the serial "none" is malformed or a placeholder`),
    ("A,S1,,,", "shared can't have a tag"),
    (",S1,,,York", "shared can't have a site"),
  )
  expect ruling_of("shared,{cells},2000-01-01") fails BadInput(e)
    and e == BadInput { line: 2, message }
}

test "a dash or N/A doesn't allow a guest everywhere, or for ever" {
  cell = each("-", "n/a")
  expect ruling_of("guest,,G1,,,{cell},") == :guest(exact(:serial, "G1"), cell)
  expect ruling_of("guest,,G1,,,,{cell}") fails BadInput { line: 2, .. }
}

// Tries the readers on text that a person would read as the same, or as no value at all.
import unicode
import ./drawn { Marks, Several }
import ./identifiers { Identifiers }
import ./register
import ./scans
import ./sheet { BadInput }

fn characters_where(is_wanted: fn(Char) -> Bool) -> List<Char> {
  List.filled_by(0x110000, code => Char.of(u32(code))).filter_map(c => c).filter(is_wanted)
}

test "no punctuation or symbol is an identifier by itself" {
  for c in characters_where(c => unicode.is_punctuation_or_symbol(c)) {
    expect Identifiers.parse("{c}", "{c}", "{c}").list() == []
  }
}

test "a letter of any script is a serial and a host name, whatever its case" {
  letter = each("é", "ж", "λ", "機", "ש")
  parsed = Identifiers.parse(letter, "", letter)
  expect parsed.serial is not none and parsed.host is not none
  expect Identifiers.parse(unicode.upper(letter), "", unicode.upper(letter)) == parsed
}

const odd_spaces: List<Text> = ["\u{a0}", "\u{2009}", "\u{202f}", "\u{3000}"]

const invisibles: List<Text> = [
  "\u{ad}",
  "\u{200b}",
  "\u{200e}",
  "\u{202a}",
  "\u{2060}",
  "\u{feff}",
]

type Disguise { position: u16, choice: u8, is_space: Bool }

// Puts invisible characters anywhere, and odd spaces beside a comma or in place of plain ones.
fn disguised(plain: Str, disguises: [Disguise]) -> Text {
  var pieces = plain.char_list().map(c => "{c}")
  for disguise in disguises {
    edit piece = pieces[Int(disguise.position) % pieces.size]
    if disguise.is_space {
      space = odd_spaces[Int(disguise.choice) % odd_spaces.size]
      piece = piece.replace(" ", space).replace(",", "{space},{space}")
    } else {
      piece.add(invisibles[Int(disguise.choice) % invisibles.size])
    }
  }

  pieces.join("")
}

test "files that look the same are read the same" (disguises: List<Disguise>) {
  entries = """
    Asset tag,Serial number,MAC address,Host name,Site,Status,Retired on,Kind
    LT 1,VM 42,00:1b:44:11:3a:b7 001b44113ab8,lt-ann,New York,In use,,
    ,,,,,,,
    D1,Not available,,,,Retired,2026-11-30,Docking station
    """
  sightings = """
    Last seen,Site,Serial number,MAC address,Host name
    2027-01-04 09:30,New York,VM 42,00 1b 44 11 3a b7,lt-ann
    2027-01-05,York,,,
    """
  expect register.parse(disguised(entries, disguises)) == register.parse(entries)
  expect scans.parse(disguised(sightings, disguises), "a.csv") == scans.parse(sightings, "a.csv")
}

test "a NUL isn't dropped as invisible" {
  expect scans.parse("time,site,serial\n2027-01-04,Leeds,S1\u{0}", "a.csv")[0].identifiers.serial
    == "S1\u{0}"
}

table Heading  | written: Str  | is_own: Bool {
  wireless     | "Wireless"    | true
  wifi         | "Wi-Fi"       | true
  plain_wifi   | "wifi"        | true
  wlan         | "WLAN"        | true
  wired        | "Wired"       | true
  ethernet     | "ETHERNET"    | true
  lan          | "LAN"         | true
  switch       | "Switch"      | false
  vlan         | "VLAN"        | false
  access_point | "Wireless AP" | false
}

table Ending  | written: Str   | is_address: Bool {
  mac         | " MAC"         | true
  mac_address | " MAC address" | true
  underscored | "_mac_address" | true
  vendor      | " MAC vendor"  | false
  nothing     | ""             | false
}

type AddressColumn { heading: Heading, ending: Ending, marks: Marks }

// The cell has up to two addresses, among words that aren't.
fn AddressColumn.cell(self) -> Text { @marks.words().replace("@", "00000000000") }

test "both files read a machine's own addresses from any columns, as if they were in one" (
  plain: Several?,
  columns: List<AddressColumn>,
) {
  var headings = "", cells = "", own = List<Text>()
  if plain is some(end) {
    own.push(end.zero_pad(12))
    headings.add(",MAC address")
    cells.add(",{end.zero_pad(12)}")
  }

  for column in columns {
    headings.add(",{column.heading.written}{column.ending.written}")
    cells.add(",{column.cell()}")
    if column.heading.is_own and column.ending.is_address { own.push(column.cell()) }
  }

  text = "tag,status,time,site{headings}\nA,active,2027-01-04,Leeds{cells}"
  if own.is_empty() {
    expect register.parse(text) fails BadInput { line: 1, .. }
    expect scans.parse(text, "a.csv") fails BadInput { line: 1, .. }
    return
  }

  expected = Identifiers.parse("", own.join(";"), "")
  expect register.parse(text)[0].identifiers == expected
  expect scans.parse(text, "a.csv")[0].identifiers == expected
}

const non_letters: List<Text> = ["-", "–", "—", "?", ".", "/", "_", "*", "(", ",", " ", "∅", "・"]

type NoValue = marks(List<u8>) | not_applicable(Bool, Bool)

fn NoValue.written(self) -> Text {
  match self {
    :marks(choices) => choices.map(choice => non_letters[Int(choice) % non_letters.size]).join("")
    :not_applicable(is_n_upper, is_a_upper) => (if is_n_upper { "N" } else { "n" })
      + if is_a_upper { "/A" } else { "/a" }
  }
}

fn register_with(site: Str, retired_on: Str) -> Text {
  "tag,serial,status,site,retired_on\nA,S1,retired,\"{site}\",\"{retired_on}\""
}

fn scan_at(site: Str) -> Text { "time,serial,site\n2027-01-04,S1,\"{site}\"" }

test "a site or a date of retirement that says nothing is read as an empty one" (value: NoValue) {
  cell = value.written()
  expect register.parse(register_with(cell, cell)) == register.parse(register_with("", ""))
  expect scans.parse(scan_at(cell), "a.csv", each(:scan, :check_in)) fails BadInput(e)
    and e == BadInput { line: 2, message: "the site is empty" }
}

test "any other cell with a letter or a digit is a site, and has to be a date" (value: NoValue) {
  cell = each("NA", "n.a.", "none", "{value.written()}7", "東{value.written()}").trim()
  expect register.parse(register_with(cell, ""))[0].site?.name == cell
  expect scans.parse(scan_at(cell), "a.csv")[0].site.name == cell
  expect register.parse(register_with("", cell)) fails BadInput { line: 2, .. }
}

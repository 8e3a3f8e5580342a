test "a serial is compared without case or surrounding space" {
  expect parse_serial(each("c02x-1", " C02X-1\u{a0}")) == "C02X-1"
  expect parse_serial("C02X1") == "C02X1"
  expect parse_serial("111") == "111"
  expect parse_serial("12E45") == "12E45"
}

test "a placeholder isn't a serial" {
  expect parse_serial(each("", "-", "N/A", "To Be Filled By O.E.M.", "Default string")) is none
  expect parse_serial(each("0", "0000-0000", "XXXXXX", "ffffffff", "1.23457E+11")) is none
}

test "an address has one spelling" {
  written = each(
    "00:1B:44:11:3A:B7",
    "00-1b-44-11-3a-b7",
    "001b.4411.3ab7",
    "001B44113AB7",
    "0:1b:44:11:3a:b7",
    "00 1B 44 11 3A B7",
  )
  expect parse_address(written) == "00:1b:44:11:3a:b7"
}

test "an address that no adapter can have is refused" {
  expect parse_address(each("00:00:00:00:00:00", "ff:ff:ff:ff:ff:ff", "01:00:5e:00:00:fb")) is none
  expect parse_address(each("", "00:1b:44:11:3a", "00:1b:44:11:3a:zz", "éééééé")) is none
  expect parse_address("192.168.100.200") is none
}

test "a host name loses its case and its domain" {
  expect parse_host(each("LT-Ann", "lt-ann.corp.example.", " lt-ann ")) == "lt-ann"
  expect parse_host("pc-2-14") == "pc-2-14"
}

test "a factory name or an IP address isn't a host name" {
  expect parse_host(each("", "?", "n/a", "localhost.localdomain", "iPhone")) is none
  expect parse_host(each("10.0.0.5", "fe80::1", "dhcp-10-0-0-5.corp.example")) is none
}

test "a cell may hold several addresses" {
  separator = each(";", ", ", " ", "|", "\n")
  cell = ["00:00:00:00:00:02", "00:00:00:00:00:01", "000000000002"].join(separator)
  expect Identifiers.parse("", cell, "")
    == Identifiers { addresses: ["00:00:00:00:00:01", "00:00:00:00:00:02"] }
}

test "values that can't be used are kept for the report" {
  parsed = Identifiers.parse(" N/A", "not available; 000000000001 00:1b", "localhost")
  expect parsed.list().map(each => "{each}") == ["address 00:00:00:00:00:01"]
  expect parsed.ignored.map(each => "{each}")
    == ["serial N/A", "address not available", "address 00:1b", "host name localhost"]
}

test "whatever the cells hold, a serial reads back as itself" (cells: [Text; 3]) {
  parsed = Identifiers.parse(cells[0], cells[1], cells[2])
  if parsed.serial is some(value) { expect parse_serial(value) == value }
}

test "every adapter's address is accepted" (octets: [u8; 6]) {
  written = octets.map(octet => octet.hex(2)).join(":")
  is_real = octets[0] % 2 == 0 and octets.any(octet => octet != 0)
  expect parse_address(written) == if is_real { written } else { none }
}

type LongNumber = Int where it >= 100_000_000_000

test "a long number is a serial, but not once a spreadsheet has rounded it" (
  number: LongNumber,
  kept: u8,
) {
  digits = "{number}"
  expect parse_serial(digits) == digits
  decimals = digits[1..].first_bytes(Int(kept) % 6)
  fraction = if decimals.is_empty() { "" } else { "{each(".", ",")}{decimals}" }
  expect parse_serial("{digits[..1]}{fraction}{each("E", "e")}+{digits.size - 1}") is none
}

test "no IP address is an adapter's" (octets: [u8; 4], pieces: [u16; 3]) {
  [a, b, c] = pieces.map(piece => piece.hex(4)) else panic("there are three")
  written = each(
    octets.map(octet => "{octet}").join("."),
    octets.map(octet => octet.zero_pad(3)).join("."),
    "{a}::{b}:{c}",
    "{a}:{b}::{c}",
  )
  expect Identifiers.parse("", written, "").addresses == []
}

test "an adapter's address is read in any maker's layout" (octets: [u8; 6]) {
  pairs = octets.map(octet => octet.hex(2))
  groups = pairs.chunks(each(1, 2, 3, 6)).map(group => group.join(""))
  expect parse_address(groups.join(each(":", "-", ".", " ", " - ")))
    == parse_address(pairs.join(":"))
}

table Wrapping | before: Str | after: Str {
  bare         | ""          | ""
  glued        | "dhcp"      | ".corp"
  dashed       | "ip-"       | "-dyn"
  underscored  | "DHCP_"     | "_lan"
  bracketed    | "("         | ")"
  subnet       | ""          | "/24"
  accented     | "hôte"      | "é"
  in_domain    | "pc.net"    | ".example"
  numbered     | "pc2027-"   | "-300"
  near_misses  | "r1-2-3x"   | "x4-5-6"
}

table Gap    | written: Str {
  dot        | "."
  dash       | "-"
  underscore | "_"
}

type SpelledAddress { wrapping: Wrapping, octets: [u8; 4], gaps: [Gap; 3], is_padded: Bool }

// Returns the four numbers at the even positions, and what's between them at the odd ones.
fn SpelledAddress.pieces(self) -> List<Text> {
  width = if @is_padded { 3 } else { 1 }
  List.filled_by(7, at => {
    if at % 2 == 0 { @octets[at / 2].zero_pad(width) } else { "{@gaps[at / 2].written}" }
  })
}

fn Wrapping.around(self, pieces: [Text]) -> Text { "{@before}{pieces.join("")}{@after}" }

test "an IP address is no host name, whatever is around it" (spelled: SpelledAddress) {
  value = spelled.wrapping.around(spelled.pieces())
  expect Identifiers.parse("", "", value)
    == Identifiers { ignored: [Identifier { kind: :host, value }] }
}

test "a name is kept if one of its numbers or gaps couldn't be an IP address's" (
  spelled: SpelledAddress,
) {
  var pieces = spelled.pieces()
  at = each(0..7)
  pieces[at] = if at % 2 == 0 {
    each("256", "1000", "99999999999999999999", "x")
  } else {
    each("--", "._", " ", "x")
  }

  expect parse_host(spelled.wrapping.around(pieces)) is not none
}

const placeholder_names: List<Text> = [
  "na", "nil", "none", "null", "unknown", "notapplicable", "notavailable", "notprovided",
  "notspecified", "tbc", "tbd", "android", "debian", "ipad", "iphone", "localhost", "macbookair",
  "macbookpro", "raspberrypi", "ubuntu",
]

const marks: List<Text> = ["", ".", " ", "-", "_", "/", ". ", "(", "’", "—"]

type Flourish { is_upper: Bool, mark: u8 }

// Writes a word with its letters in any case, and any mark before each.
fn flourished(word: Str, flourishes: [Flourish]) -> Text {
  var written = ""
  for at, letter in word.char_list() {
    flourish = flourishes[at]
    written.add(marks[Int(flourish.mark) % marks.size])
    written.add(if flourish.is_upper { "{letter}".upper_ascii() } else { "{letter}" })
  }

  written
}

test "a placeholder is no host name, whatever its case, spaces, punctuation and domain" (
  flourishes: [Flourish; 13],
) {
  for placeholder in placeholder_names {
    for ending in ["", ".", ")", ".local", "..corp.example", " .Corp."] {
      name = flourished(placeholder, flourishes) + ending
      expect parse_host(name) is none
      expect parse_host("z{name}") is not none
    }
  }
}

test "a name may begin with a placeholder, or have one in its domain" {
  expect parse_host(each("nas.corp", "n.as", "iPhone-7", "MacBook Pro 2", "pc.na.corp")) is not none
}

expect parse_host(each(".corp", "-.corp")) is none

// Serial numbers, adapter addresses and host names, each reduced to one spelling so that they can
// be compared with ==.
import unicode

pub table Kind | label: Str {
  serial       | "serial"
  address      | "address"
  host         | "host name"
}

pub data Identifier { kind: Kind, value: Text }

pub Identifier is Shown {
  fn text(self) -> Text { "{@kind.label} {@value}" }
}

// Spells the start of an identifier as a whole one would be spelled.
pub fn Identifier.prefix(kind: Kind, written: Str) -> Identifier {
  value: Text = match kind {
    :serial => unicode.upper(written)
    :address =>
      bare_word(written).char_list().map(c => "{c}").chunks(2).map(pair => pair.join("")).join(":")
    // The * keeps a space at the end from being trimmed.
    :host => unicode.name_key("{written}*").trim_suffix("*")
  }

  Identifier { kind, value }
}

// A private address is one that a device made up, and not one that its maker gave it.
pub fn Identifier.is_private_address(self) -> Bool {
  @kind == :address and @value.get(1) is some(digit) and digit is '2' | '6' | 'a' | 'e'
}

// What one row of the register or of a scan says about a piece of equipment.
pub data Identifiers {
  serial: Text? = none,
  addresses: List<Text> = [],  // These are sorted, with no repeats.
  host: Text? = none,
  ignored: List<Identifier> = [],  // Placeholders and malformed values, as they were written.
}

// Reads a row's three cells, any of which may be empty.
pub fn Identifiers.parse(serial: Str, addresses: Str, host: Str) -> Identifiers {
  var parsed = Identifiers { serial: parse_serial(serial), host: parse_host(host) }
  if parsed.serial is none { parsed.ignore(:serial, serial) }
  each_address(addresses, (written, address) => {
    if take address is some(value) {
      parsed.addresses.push(value)
    } else {
      parsed.ignore(:address, written)
    }
  })

  if parsed.host is none { parsed.ignore(:host, host) }
  parsed.addresses.sort()
  parsed.addresses.dedup()
  parsed
}

const address_separators = ascii_set(",;|\r\n")

// Calls `handle` for each value in a cell of addresses, with the address that it is, if it's one.
// Spaces may separate addresses too, but "not available" is one value.
fn each_address(cell: Str, handle: fn(Str, take Text?)) {
  for part in cell.split_in(address_separators) {
    written = part.trim()
    address = parse_address(written)
    if address is none and written.words().any(word => parse_address(word) is not none) {
      for word in written.words() { handle(word, parse_address(word)) }
    } else {
      handle(written, address)
    }
  }
}

fn Identifiers.ignore(edit self, kind: Kind, written: Str) {
  value = unicode.trim(written)
  if not value.is_empty() { @ignored.push(Identifier { kind, value }) }
}

// One of the values in a cell. It has no spelling if it's malformed or a placeholder.
pub data Value { kind: Kind, written: Text, spelling: Text? }

// Returns the value in a cell for a serial or a host name, or none if it's blank.
pub fn Value.of_serial(cell: Str) -> Value? { Value.of(:serial, cell, parse_serial(cell)) }
pub fn Value.of_host(cell: Str) -> Value? { Value.of(:host, cell, parse_host(cell)) }

fn Value.of(kind: Kind, written: Str, take spelling: Text?) -> Value? {
  if written.is_blank() { none } else { Value { kind, written, spelling } }
}

// Returns the value in a cell of addresses, or none unless it has just one. An address that's
// repeated is one value, however it's written.
pub fn Value.of_address(cell: Str) -> Value? {
  var values = List<Value>()
  each_address(cell, (written, address) => {
    is_repeat = address is not none and address == values.first()?.spelling
    value = Value.of(:address, unicode.trim(written), address) else return
    if not is_repeat { values.push(value) }
  })

  if values.size == 1 { values.pop() } else { none }
}

pub spec fn Identifiers.has(self, identifier: Identifier) -> Bool {
  match identifier.kind {
    :serial => @serial == identifier.value
    :address => @addresses.has(identifier.value)
    :host => @host == identifier.value
  }
}

// Returns the usable identifiers, with the most trusted kind first.
pub fn Identifiers.list(self) -> List<Identifier> {
  claim every identifier: Identifier { result.has(identifier) == @has(identifier) }

  var all = List<Identifier>()
  if @serial is some(value) { all.push(Identifier { kind: :serial, value }) }
  for value in @addresses { all.push(Identifier { kind: :address, value }) }
  if @host is some(value) { all.push(Identifier { kind: :host, value }) }
  all
}

pub fn Identifiers.has_kind(self, kind: Kind) -> Bool {
  claim result == any identifier: Identifier { identifier.kind == kind and @has(identifier) }

  prove if @serial is some(value) { @has(Identifier { kind: :serial, value }) }
  prove if @addresses.first() is some(value) { @has(Identifier { kind: :address, value }) }
  prove if @host is some(value) { @has(Identifier { kind: :host, value }) }
  match kind {
    :serial => @serial is not none
    :address => not @addresses.is_empty()
    :host => @host is not none
  }
}

pub fn Identifiers.is_empty(self) -> Bool {
  @serial is none and @addresses.is_empty() and @host is none
}

// Two rows have the same key only if they have the same usable identifiers, as none is ever empty.
pub fn Identifiers.sort_key(self) -> (Str, [Text], Str) {
  (@serial else "", @addresses, @host else "")
}

// Returns just the letters and digits of a text, with the ASCII ones in lower case.
pub fn bare_word(text: Str) -> Text {
  var word = ""
  for c in text.chars {
    if is_in_a_word(c) { word.push_char(c.lower_ascii()) }
  }

  word
}

// The same, but any other character ends a word.
pub fn bare_words(text: Str) -> List<Text> {
  var spaced = ""
  for c in text.chars {
    spaced.push_char(if is_in_a_word(c) { c.lower_ascii() } else { ' ' })
  }

  spaced.words().map(word => "{word}")
}

pub fn is_in_a_word(c: Char) -> Bool { unicode.is_letter(c) or unicode.is_digit(c) }

// What people and scanners write in a cell when they have no value, as bare words.
const blanks: List<Text> = [
  "", "na", "nil", "none", "null", "unknown", "notapplicable", "notavailable", "notprovided",
  "notspecified", "tbc", "tbd",
]

// What firmware and inventory tools report when there's no serial, as bare words.
const placeholder_serials: List<Text> = [
  "0123456789", "0123456789abcdef", "123456789", "1234567890", "baseboardserialnumber",
  "chassisserialnumber", "default", "defaultstring", "empty", "invalid", "nan", "noserial", "oem",
  "serial", "serialnumber", "systemserialnumber", "tobefilledbyoem",
]

// Names that devices have until someone chooses one, as bare words.
const factory_hosts: List<Text> = [
  "android", "debian", "ipad", "iphone", "localhost", "macbookair", "macbookpro", "raspberrypi",
  "ubuntu",
]

// Returns a valid serial in upper case. Punctuation is kept, since dropping it could make two
// different serials the same.
fn parse_serial(written: Str) -> Text? {
  serial = unicode.upper(unicode.trim(written))
  word = bare_word(serial)
  if blanks.has(word) or placeholder_serials.has(word) { return none }
  is_filler = word[0] is '0' | 'f' | 'x' and word.bytes.all(byte => byte == word[0])
  is_rounded_by_spreadsheet =
    serial.contains("E+") and serial.replace(",", ".").to_float() is not none
  if is_filler or is_rounded_by_spreadsheet { none } else { serial }
}

const address_punctuation = ascii_set(":-. ")

// Returns a MAC address as 00:1b:44:11:3a:b7, unless it's one that no adapter can have.
fn parse_address(written: Str) -> Text? {
  groups = written.split_in(address_punctuation).list()

  // An IP address can have twelve digits too.
  if written.contains("::") or (groups.size == 4 and groups.all(is_octet)) { return none }
  var digits = ""
  for group in groups {
    // BSD's arp leaves out leading zeros, as in 0:1b:44:11:3a:b7.
    if groups.size == 6 and group.size == 1 { digits.push('0') }
    digits.add(group.lower_ascii())
  }

  if digits.size != 12 { return none }
  number = try digits.parse_digits(16)
  is_multicast = (number >> 40) & 1 == 1
  if number == 0 or is_multicast { return none }
  var address: Text = digits[..2]
  for at in 2..12 by 2 { address.add(":{digits[at..at + 2]}") }
  address
}

// Returns a host name in lower case without its domain, which one source gives and another omits.
fn parse_host(written: Str) -> Text? {
  full_name = unicode.name_key(written)
  if is_placeholder_host(full_name) or names_an_ip_address(full_name) { return none }
  full_name.cut('.').0
}

// A placeholder may have dots of its own, as in n.a.corp, so its domain could begin at any of them.
fn is_placeholder_host(full_name: Str) -> Bool {
  var word = ""
  for part in full_name.split('.') {
    word.add(bare_word(part))
    if blanks.has(word) or factory_hosts.has(word) { return true }
  }

  false
}

const host_punctuation = ascii_set(".-_")

// Recognizes 10.0.0.5, fe80::1 and dhcp10-0-0-5.example, which pass to whoever has the lease next.
fn names_an_ip_address(name: Str) -> Bool {
  var octets_in_a_row = 0
  for run in name.bytes.chunks_by(byte => byte.is_digit()) {
    if run.size == 1 and host_punctuation.has(run[0]) { continue }
    octets_in_a_row = if is_octet(run) { octets_in_a_row + 1 } else { 0 }
    if octets_in_a_row == 4 { return true }
  }

  name.has(':')
}

fn is_octet(part: [u8]) -> Bool { part.to_u64() is some(number) and number <= 255 }

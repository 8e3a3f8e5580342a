// Tries the readers on text that a person would read as the same, or as no value at all.
import unicode
import ./identifiers { Identifiers }
import ./register
import ./scans

fn characters_where(is_wanted: fn(Char) -> Bool) -> List<Char> {
  List.filled_by(0x110000, code => Char.of(u32(code))).filter_map(c => c).filter(is_wanted)
}

test "no punctuation or symbol is an identifier by itself" {
  for c in characters_where(c => unicode.is_punctuation_or_symbol(c)) {
    expect Identifiers.parse("{c}", "{c}", "{c}").list() == []
  }
}

test "a letter of any script is a serial and a host name, whatever its case" {
  letter = each("é", "ж", "λ", "機", "ש")
  parsed = Identifiers.parse(letter, "", letter)
  expect parsed.serial is not none and parsed.host is not none
  expect Identifiers.parse(unicode.upper(letter), "", unicode.upper(letter)) == parsed
}

const odd_spaces: List<Text> = ["\u{a0}", "\u{2009}", "\u{202f}", "\u{3000}"]

const invisibles: List<Text> = [
  "\u{ad}",
  "\u{200b}",
  "\u{200e}",
  "\u{202a}",
  "\u{2060}",
  "\u{feff}",
]

type Disguise { position: u16, choice: u8, is_space: Bool }

// Puts invisible characters anywhere, and odd spaces beside a comma or in place of plain ones.
fn disguised(plain: Str, disguises: [Disguise]) -> Text {
  var pieces = plain.char_list().map(c => "{c}")
  for disguise in disguises {
    edit piece = pieces[Int(disguise.position) % pieces.size]
    if disguise.is_space {
      space = odd_spaces[Int(disguise.choice) % odd_spaces.size]
      piece = piece.replace(" ", space).replace(",", "{space},{space}")
    } else {
      piece.add(invisibles[Int(disguise.choice) % invisibles.size])
    }
  }

  pieces.join("")
}

test "files that look the same are read the same" (disguises: List<Disguise>) {
  entries = """
    Asset tag,Serial number,MAC address,Host name,Site,Status,Retired on,Kind
    LT 1,VM 42,00:1b:44:11:3a:b7 001b44113ab8,lt-ann,New York,In use,,
    ,,,,,,,
    D1,Not available,,,,Retired,2026-11-30,Docking station
    """
  sightings = """
    Last seen,Site,Serial number,MAC address,Host name
    2027-01-04 09:30,New York,VM 42,00 1b 44 11 3a b7,lt-ann
    2027-01-05,York,,,
    """
  expect register.parse(disguised(entries, disguises)) == register.parse(entries)
  expect scans.parse(disguised(sightings, disguises), "a.csv") == scans.parse(sightings, "a.csv")
}

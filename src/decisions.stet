// What the team has decided about findings that it has already looked into.
import time
import unicode
import ./identifiers { Identifier, Value }
import ./scans { Period }
import ./sheet { Column, Row }
import ./sites { Site }

// Which machines a guest decision is about.
pub type Pattern = exact(Identifier) | prefix(Identifier) | private_addresses

// What a decision says. Tags and sites are given by their keys, so that two decisions which say the
// same have equal rulings.
pub type Ruling =
  | away(tag: Text)
  | lent(tag: Text, site: Text)
  | kept(tag: Text)
  | checked(tag: Text)
  | guest(pattern: Pattern, site: Text?)  // With no site, it allows them all.
  | shared(Identifier)

pub data Decision { ruling: Ruling, until: time.Date?, note: Text, file: Text, line: Size }

pub spec fn Decision.is_in_force(self, period: Period) -> Bool {
  match @until {
    none => true
    some(last_day) => period.last <= last_day
  }
}

// Some decision says this, and hasn't lapsed.
pub spec fn is_ruled(ruling: Ruling, decisions: [Decision], period: Period) -> Bool {
  any decision in decisions { decision.ruling == ruling and decision.is_in_force(period) }
}

pub fn Decision.has_lapsed(self, period: Period) -> Bool {
  claim result == not @is_in_force(period)

  @until is some(last_day) and period.last > last_day
}

// Returns the identifiers that are ruled to be shared, which is all that the matching is told.
pub fn ruled_shared(decisions: [Decision], period: Period) -> List<Identifier> {
  claim every identifier: Identifier {
    result.has(identifier) == is_ruled(:shared(identifier), decisions, period)
  }

  decisions.filter_map(decision => {
    if decision.ruling is :shared(identifier) and not decision.has_lapsed(period) {
      identifier
    } else {
      none
    }
  })
}

// The words of the decision column, each with the cells that it may have beside a date and a note.
table Word | cells: Str {
  away     | "tag"
  lent     | "tag site"
  kept     | "tag"
  checked  | "tag"
  guest    | "serial mac hostname site"
  shared   | "serial mac hostname"
}

const subject_columns: List<Column> = [:tag, :serial, :mac, :hostname, :site]

// Returns the decisions in the order of the file.
pub fn parse(text: Str, file: Str) -> List<Decision> {
  var decisions = List<Decision>()
  sheet.each_row(text, [:decision], [:tag, :site, :until, :note], row => {
    decisions.push(Decision {
      ruling: parse_ruling(row),
      until: row.date(:until),
      note: row.get(:note),
      file,
      line: row.line,
    })
  }, needs_identifier: false)

  decisions
}

fn parse_ruling(row: Row) -> Ruling {
  written = row.required(:decision)
  word = Word.from_name(written.lower_ascii()) else fail row.problem(
    "the decision \"{written}\" isn't away, lent, kept, checked, guest or shared"
  )
  for column in subject_columns {
    if row.has(column) and not word.cells.words().has(column.name) {
      fail row.problem("{word.name} can't have a {column.name}")
    }
  }

  match word {
    :away => :away(parse_tag(row))
    :lent => :lent(parse_tag(row), Site(row.required(:site)).key)
    :kept => :kept(parse_tag(row))
    :checked => :checked(parse_tag(row))
    :guest =>
      :guest(parse_pattern(row), if row.has(:site) { Site(row.get(:site)).key } else { none })
    :shared => {
      :exact(identifier) = parse_pattern(row) else fail row.problem("shared needs an exact value")
      :shared(identifier)
    }
  }
}

fn parse_tag(row: Row) -> Text { unicode.name_key(row.required(:tag)) }

const not_one_value = "expected just one serial, address or host name"

fn parse_pattern(row: Row) -> Pattern {
  value = only_value(row) else fail row.problem(not_one_value)
  if value.kind == :address { address_pattern(value, row) } else { exact_or_prefix(value, row) }
}

fn only_value(row: Row) -> Value? {
  match sheet.identifier_columns.filter(column => row.has(column)) {
    [:serial] => Value.of_serial(row.get(:serial))
    [:mac] => Value.of_address(row.addresses())
    [:hostname] => Value.of_host(row.get(:hostname))
    else => none
  }
}

fn address_pattern(value: Value, row: Row) -> Pattern {
  if value.written.equals_no_case_ascii("private") { return :private_addresses }
  pattern = exact_or_prefix(value, row)

  // Punctuation is dropped from an address, which would run two prefixes into one.
  if pattern is :prefix(_) and value.written.count("*") > 1 { fail row.problem(not_one_value) }
  pattern
}

fn exact_or_prefix(value: Value, row: Row) -> Pattern {
  if value.written.strip_suffix("*") is some(start) {
    prefix = Identifier.prefix(value.kind, start)
    if prefix.value.is_empty() { fail row.problem("a * alone would match anything") }
    return :prefix(prefix)
  }

  spelling = value.spelling else fail row.problem(
    "the {value.kind.label} \"{value.written}\" is malformed or a placeholder"
  )
  :exact(Identifier { kind: value.kind, value: spelling })
}

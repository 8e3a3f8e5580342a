// Reads a CSV file whose columns are found by their headings, as other tools export it.
import csv
import time
import unicode
import ./identifiers { Identifiers, bare_word, is_in_a_word }

// The other headings that a column goes by are given as bare words.
pub table Column | other_headings: Str {
  tag            | "assettag asset assetid"
  status         | "state"
  retired_on     | "retired retireddate"
  description    | "model"
  kind           | "type"
  site           | "location"
  time           | "seen seenat lastseen timestamp date"
  serial         | "serialnumber serialno sn"
  mac            | "macs macaddress macaddresses"
  hostname       | "host computername"
  decision       | ""
  until          | ""
  note           | ""
}

// Why a file can't be used. No row is ever skipped, since that could make equipment look missing.
pub data BadInput { line: Size, message: Text }

// Where a file's columns are. Each adapter, such as the wireless one, may have its own for
// addresses.
pub data Layout { positions: Map<Column, Size>, adapters: List<Size> }

pub data Row { line: Size, cells: [Text], layout: read Layout }

// Returns the cell without the space around it, or "" if the file has no such column.
pub fn Row.get(self, column: Column) -> Str {
  at = @layout.positions.get(column) else return ""
  @cells[at].trim()
}

pub fn Row.required(self, column: Column) -> Str {
  cell = @get(column)
  if cell.is_empty() { fail @problem("the {column.name} is empty") }
  cell
}

// Whether the cell isn't empty. Each adapter's column counts as the mac.
pub fn Row.has(self, column: Column) -> Bool {
  not @get(column).is_empty()
    or (column == :mac and @layout.adapters.any(at => not @cells[at].is_blank()))
}

// Whether the cell is empty, or has what people write for that, such as a dash or N/A.
pub fn Row.says_nothing(self, column: Column) -> Bool {
  cell = @get(column)
  cell.equals_no_case_ascii("n/a") or not cell.chars.any(c => is_in_a_word(c))
}

// Whether any other cell isn't empty, even one in a column that's ignored.
pub fn Row.has_more_than(self, columns: [Column]) -> Bool {
  for at, cell in @cells {
    if cell.is_blank() { continue }
    if not columns.any(column => @layout.positions.get(column) == at) { return true }
  }

  false
}

// Returns none if the cell is empty.
pub fn Row.date(self, column: Column) -> time.Date? {
  written = @get(column)
  if written.is_empty() { return none }
  time.Date.parse(written) else fail @problem("\"{written}\" isn't a date like 2027-01-31")
}

// Returns the mac and each adapter's cell, as if they were one cell.
pub fn Row.addresses(self) -> Text {
  var addresses: Text = @get(:mac)
  for at in @layout.adapters { addresses.add(";{@cells[at]}") }
  addresses
}

pub fn Row.identifiers(self) -> Identifiers {
  Identifiers.parse(@get(:serial), @addresses(), @get(:hostname))
}

pub fn Row.problem(self, message: Str) -> BadInput { BadInput { line: @line, message } }

// Calls `handle` for each row that isn't blank. Besides the required columns, the file has to have
// one for an identifier, if it needs one.
pub fn each_row(
  text: Str,
  required: [Column],
  optional: [Column],
  handle: fn(Row) fails BadInput,
  needs_identifier: Bool = true,
) {
  visible = as_it_looks(text)
  var reader = csv.reader(visible, csv.guess_separator(visible))
  if not next_row(edit reader) { fail BadInput { line: 1, message: "the file is empty" } }
  width = reader.row.size
  layout = find_columns(reader.row, reader.line, required, optional)
  if needs_identifier and not layout.has_identifier() {
    fail BadInput { line: reader.line, message: "there's no serial, mac or hostname column" }
  }

  while next_row(edit reader) {
    row = Row { line: reader.line, cells: reader.row, layout }
    if row.cells.size != width {
      fail row.problem("expected {width} cells, but found {row.cells.size}")
    }

    handle(row)
  }
}

// Pasted text brings no-break spaces and invisible marks, which would keep a value from matching.
pub fn as_it_looks(text: Str) -> Text {
  if text.is_ascii() { return text }
  var visible = ""
  for c in text.chars {
    if unicode.is_default_ignorable(c) { continue }
    visible.push_char(if Int(c) > 127 and c.is_space() { ' ' } else { c })
  }

  visible
}

fn next_row(edit reader: csv.Reader) -> Bool {
  loop {
    has_row = reader.next() catch e {
      fail BadInput { line: e.line, message: "{e.kind.message()}" }
    }

    if not has_row or reader.row.any(cell => not cell.is_blank()) { return has_row }
  }
}

pub const identifier_columns: List<Column> = [:serial, :mac, :hostname]

fn Layout.has_identifier(self) -> Bool {
  not @adapters.is_empty() or identifier_columns.any(column => @positions.has(column))
}

fn find_columns(headings: [Text], line: Size, required: [Column], optional: [Column]) -> Layout {
  var positions = Map<Column, Size>()
  for column in required + optional + identifier_columns {
    match columns_headed(headings, column) {
      [] => if required.has(column) {
        fail BadInput { line, message: "there's no {column.name} column" }
      }
      [at] => positions[column] = at
      else => fail BadInput { line, message: "there's more than one {column.name} column" }
    }
  }

  var adapters = List<Size>()
  for at, heading in headings {
    if names_an_adapter(heading) { adapters.push(at) }
  }

  Layout { positions, adapters }
}

const adapter_names: List<Text> = ["wireless", "wifi", "wlan", "wired", "ethernet", "lan"]

// A heading such as "Switch MAC" gives another device's address, which would join unrelated rows.
fn names_an_adapter(heading: Str) -> Bool {
  word = bare_word(heading)
  adapter_names.any(name => word == "{name}mac" or word == "{name}macaddress")
}

// A column's own name wins, so that a file can have both "Site" and "Location".
fn columns_headed(headings: [Text], column: Column) -> List<Size> {
  var by_name = List<Size>(), by_other_heading = List<Size>()
  for at, heading in headings {
    word = bare_word(heading)
    if word == bare_word(column.name) { by_name.push(at) }
    if column.other_headings.words().has(word) { by_other_heading.push(at) }
  }

  if by_name.is_empty() { by_other_heading } else { by_name }
}

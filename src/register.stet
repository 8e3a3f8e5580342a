// The register, which says what the company owns.
import time
import unicode
import ./identifiers { Identifiers, bare_word, bare_words }
import ./sheet { Row }
import ./sites { Site }

// Stored equipment isn't expected on the network. Retired equipment shouldn't be there at all.
pub table Status | other_names: Str {
  active         | "inuse inservice deployed"
  stored         | "spare instock instorage inrepair"
  retired        | "disposed decommissioned lost stolen"
}

pub data Entry {
  tag: Text,
  tag_key: Text,  // Two tags are the same if their keys are equal.
  site: Site?,
  identifiers: Identifiers,
  status: Status = :active,
  retired_on: time.Date? = none,
  description: Text = "",
  is_dock: Bool = false,  // A dock lends its address to whatever is plugged into it.
}

// Returns the entries in order of their tags, so that nothing later depends on the order of rows.
pub fn parse(text: Str) -> List<Entry> {
  var entries = List<Entry>(), line_of_tag = Map<Text, Size>()
  sheet.each_row(text, [:tag, :site, :status], [:retired_on, :description, :kind], row => {
    entry = parse_entry(row)
    if line_of_tag.get(entry.tag_key) is some(line) {
      fail row.problem("the tag {entry.tag} is also on line {line}")
    }

    line_of_tag[entry.tag_key] = row.line
    entries.push(entry)
  })

  entries.sort_by(entry => entry.tag[..])
  entries
}

fn parse_entry(row: Row) -> Entry {
  tag = row.required(:tag)
  Entry {
    tag,
    tag_key: unicode.name_key(tag),
    site: if row.says_nothing(:site) { none } else { Site(row.get(:site)) },
    identifiers: row.identifiers(),
    status: parse_status(row),
    retired_on: if row.says_nothing(:retired_on) { none } else { row.date(:retired_on) },
    description: row.get(:description),
    is_dock: names_a_dock(row.get(:kind)),
  }
}

fn names_a_dock(kind: Str) -> Bool {
  bare_word(kind) is "dock" | "dockingstation"
    or bare_words(kind).any(word => word is "dock" | "docks" | "docking")
}

fn parse_status(row: Row) -> Status {
  written = row.required(:status)
  word = bare_word(written)
  Status.all.first_where(status => status.name == word or status.other_names.words().has(word))
    else fail row.problem("the status \"{written}\" isn't active, stored or retired")
}

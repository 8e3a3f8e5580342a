// A slow model of the rules under "Decisions" in README.md, which runs/decisions.tests compares the
// program with. It reads the JSON of a run that had only the `shared` ones, and tries each decision
// on each finding. The period ends on January 5.
import ./drawn { Few, Place, Several }
import ./exported { Document, Found }
import ./identifiers { Kind }
import ./sharing { Reason }

// The fourth and fifth of the drawn addresses become private ones.
pub fn with_private_addresses(cells: Str) -> Text {
  cells.replace("000000000004", "020000000004").replace("000000000005", "0a0000000005")
}

pub type Value { kind: Kind, number: Several }

fn Value.text(self) -> Text {
  match @kind {
    :serial => "S{@number}"
    :address => with_private_addresses(@number.zero_pad(12))
    :host => "pc{@number}"
  }
}

pub type Guest = exact(Value) | start(Value, Few) | phone

pub type Said =
  | away(Few)
  | lent(Few, Place)
  | kept(Few)
  | checked(Few)
  | guest(Guest, Place?)
  | shared(Value)

pub type Until = open | last_day | day_before
pub data Decided { said: Said, until: Until }
pub type DecidedRows = List<Decided> where it.size <= 16

pub const decision_heading = "decision,tag,serial,mac,hostname,site,until"

fn cells_for(kind: Kind, text: Str) -> Text {
  Kind.all.map(each => if each == kind { "{text}" } else { "" }).join(",")
}

pub fn Decided.row(self) -> Text {
  cells = match @said {
    :away(n) => "away,t{n - 1},,,,"
    :lent(n, place) => "lent,t{n - 1},,,,{place.name}"
    :kept(n) => "kept,t{n - 1},,,,"
    :checked(n) => "checked,t{n - 1},,,,"
    :guest(guest, place) => "guest,,{guest.cells()},{place?.name else ""}"
    :shared(value) => "shared,,{cells_for(value.kind, value.text())},"
  }

  match @until {
    :open => "{cells},"
    :last_day => "{cells},2027-01-05"
    :day_before => "{cells},2027-01-04"
  }
}

fn Guest.cells(self) -> Text {
  match self {
    :exact(value) => cells_for(value.kind, value.text())
    :start(value, size) => cells_for(value.kind, "{value.text().first_bytes(size)}*")
    :phone => ",private,"
  }
}

pub fn Decided.is_shared(self) -> Bool { @said is :shared(_) and @until != :day_before }

fn values_of(found: Found, kind: Kind) -> List<Text> {
  match kind {
    :serial => found.sightings.filter_map(seen => seen.serial)
    :address => found.sightings.flat_map(seen => seen.addresses.map(each => each.replace(":", "")))
    :host => found.sightings.filter_map(seen => seen.host)
  }
}

fn reason_for(document: Document, value: Value) -> Reason? {
  document.discounted.first_where(
    each => each.kind == value.kind and each.value.replace(":", "") == value.text()
  )?.reason
}

fn matches(document: Document, guest: Guest, found: Found) -> Bool {
  if found.tag is not none { return false }
  if found.possible_tag is not none and guest is not :exact(_) { return false }
  match guest {
    :exact(value) =>
      values_of(found, value.kind).has(value.text()) and reason_for(document, value) is none
    :start(value, size) =>
      values_of(found, value.kind).any(each => each.starts_with(value.text().first_bytes(size)))
    :phone => values_of(found, :serial).is_empty()
      and not values_of(found, :address).is_empty()
      and values_of(found, :address).all(each => "26ae".has(each[1]))
  }
}

fn allows(document: Document, decided: Decided, found: Found, site: Str) -> Bool {
  decided.until != :day_before
    and decided.said is :guest(guest, place)
    and matches(document, guest, found)
    and (place is none or place?.name == site.lower_ascii())
}

fn fits(document: Document, decided: Decided, found: Found) -> Bool {
  decided.until != :day_before and match decided.said {
    :away(n) => found.tag == "T{n - 1}" and found.verdict == :missing
    :lent(n, place) => found.tag == "T{n - 1}"
      and found.verdict == :relocated
      and found.last_seen_site?.lower_ascii() == place.name
    :kept(n) => found.tag == "T{n - 1}" and found.verdict == :retired_in_use
    :checked(n) => found.tag == "T{n - 1}" and found.verdict == :unconfirmed
    :guest(_, _) =>
      found.sightings.any(seen => seen.in_period and allows(document, decided, found, seen.site))
    :shared(_) => false
  }
}

// The first decision is on line 2.
fn lines_where(all: [Decided], is_wanted: fn(Int, Decided) -> Bool) -> List<Int> {
  List.filled_by(all.size, at => at + 2).filter(line => is_wanted(line, all[line - 2]))
}

// Returns what the JSON should be, once all these decisions are given.
pub fn marked_by(document: Document, all: [Decided]) -> Document {
  marked = document.findings.map(found => {
    lines = lines_where(all, (_, decided) => fits(document, decided, found))
    is_covered = found.tag is not none
      or found.sightings.all(
        seen => not seen.in_period or all.any(each => allows(document, each, found, seen.site))
      )
    Found { ..found, set_aside_by: if is_covered and not lines.is_empty() { lines } else { none } }
  })

  unused_decisions = lines_where(all, (line, decided) => {
    if decided.is_shared() and decided.said is :shared(value) {
      return reason_for(document, value) != :ruled_shared
    }

    not marked.any(found => found.set_aside_by?.has(line) == true)
  })

  Document { ..document, findings: marked, unused_decisions }
}

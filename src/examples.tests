// Builds entries, sightings and audits for tests, from a few words.
import time
import unicode
import ./findings { Audit }
import ./identifiers { Identifier, Identifiers }
import ./register { Entry, Status }
import ./rows { Rows }
import ./scans { Period, ScanTime, Sighting }
import ./sites { Site }

// A word such as S1 is a serial, one such as @1 is an address, and any other is a host name.
pub fn identifiers(words: Str) -> Identifiers {
  Identifiers.parse(
    words.words().first_where(word => word.starts_with("S")) else "",
    words.words()
      .filter_map(word => word.strip_prefix("@"))
      .map(end => end.pad_start(12, '0'))
      .join(";"),
    words.words().first_where(word => word[0] is 'a'..='z') else "",
  )
}

pub fn entry(tag: Str, words: Str, site: Str = "Leeds", status: Status = :active) -> Entry {
  Entry {
    tag,
    tag_key: unicode.name_key(tag),
    site: Site(site),
    identifiers: identifiers(words),
    status,
  }
}

pub fn dock(tag: Str, words: Str, site: Str = "Leeds") -> Entry {
  Entry { ..entry(tag, words, site), is_dock: true }
}

// `at` is a day in January 2027, such as "04" or "04 09:30".
pub fn seen(words: Str, site: Str = "Leeds", at: Str = "04") -> Sighting {
  Sighting {
    time: ScanTime.parse("2027-01-{at}") else panic("a test gives a real time"),
    site: Site(site),
    identifiers: identifiers(words),
    has_other_cells: not words.is_empty(),
    source: :scan,
    file: "scan.csv",
    line: 2,
  }
}

pub fn checked_in(words: Str, site: Str = "Leeds", at: Str = "04") -> Sighting {
  Sighting { ..seen(words, site, at), source: :check_in }
}

pub fn day(n: Int) -> time.Date { time.Date.of(2027, 1, n) else panic("January has that day") }

pub fn days(first: Int, last: Int) -> Period { Period { first: day(first), last: day(last) } }

pub const usual_period: Period = days(4, 8)

pub fn audit_of(
  entries: [Entry],
  sightings: [Sighting],
  period: Period = usual_period,
  ruled_shared: [Identifier] = [],
) -> Audit {
  from sightings, ruled_shared

  findings.reconcile(Rows { entries, sightings, ruled_shared }, period)
}

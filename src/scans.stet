// Scan results, which say what has been connected, where and when.
import time
import ./identifiers { Identifiers }
import ./sheet { Row }
import ./sites { Site }

// The date is the one that was written, so a scan at 23:00 belongs to that day in any time zone.
pub data ScanTime { written: Text, date: time.Date, moment: Moment, has_time_of_day: Bool }

// Reads a date, or an RFC 3339 timestamp that may lack its seconds or its offset. With no offset, a
// time is in UTC.
pub fn ScanTime.parse(written: Str) -> ScanTime? {
  date = try time.Date.parse(written.first_bytes(10))
  moment = try parse_moment(date, written[10..])
  ScanTime { written, date, moment, has_time_of_day: written.size > 10 }
}

const offset_starts = ascii_set("Zz+-")

fn parse_moment(date: time.Date, after_date: Str) -> Moment? {
  if after_date.is_empty() { return date.start_of_day() }
  clock = try (after_date.strip_prefix("T") else after_date.strip_prefix(" "))
  (local, offset) = if clock.find_in(offset_starts) is some(at) {
    (clock[..at], clock[at..])
  } else {
    (clock, "Z")
  }

  time.parse("{date}T{local}{offset}") else time.parse("{date}T{local}:00{offset}")
}

// A scan looks for everything at a site. A check-in is one machine reporting itself, and says
// nothing about the others there.
pub type Source = scan | check_in

pub data Sighting {
  time: ScanTime,
  site: Site,
  identifiers: Identifiers,
  has_other_cells: Bool,  // Its row has more than a time and a site, in any column.
  source: Source,
  file: Text,
  line: Size,
}

// A row with just a time and a site records a scan that found nothing.
pub fn Sighting.is_empty_scan(self) -> Bool {
  not @has_other_cells and @identifiers.is_empty() and @identifiers.ignored.is_empty()
}

pub fn parse(text: Str, file: Str, source: Source = :scan) -> List<Sighting> {
  var sightings = List<Sighting>()
  sheet.each_row(text, [:time, :site], [], row => {
    written = row.required(:time)
    sightings.push(Sighting {
      time: ScanTime.parse(written)
        else fail row.problem("\"{written}\" isn't a time like 2027-01-31 or 2027-01-31T09:30:00Z"),
      site: parse_site(row),
      identifiers: row.identifiers(),
      has_other_cells: row.has_more_than([:time, :site]),
      source,
      file,
      line: row.line,
    })
  })

  sightings
}

fn parse_site(row: Row) -> Site {
  if row.says_nothing(:site) { fail row.problem("the site is empty") }
  Site(row.get(:site))
}

pub spec fn is_in_time_order(sightings: [Sighting]) -> Bool {
  every later in 0..sightings.size {
    every earlier in 0..later {
      sightings[earlier].time.moment <= sightings[later].time.moment
    }
  }
}

// Puts the oldest first, which is the order that the rest of the program expects. Ties go by what
// the rows say, so where a row was written only orders it among rows that say the same.
pub fn sort(edit sightings: List<Sighting>) {
  claim is_in_time_order(sightings) and is_permutation(sightings, old sightings)

  sightings.sort_by(
    sighting => (
      sighting.time.moment,
      sighting.identifiers.sort_key(),
      sighting.site.name[..],
      sighting.time.written[..],
      sighting.file[..],
      sighting.line,
    )
  )
}

// Both days are included.
pub data Period { first: time.Date, last: time.Date }

pub fn Period.has(self, sighting: Sighting) -> Bool { @first <= sighting.time.date <= @last }

spec fn is_between(sighting: Sighting, from: time.Date?, to: time.Date?) -> Bool {
  not (from is some(first) and sighting.time.date < first)
    and not (to is some(last) and sighting.time.date > last)
}

// An end that isn't given is the earliest or latest sighting, which may be a check-in. Returns none
// if no scan is in the period.
pub fn Period.of(sightings: [Sighting], from: time.Date?, to: time.Date?) -> Period? {
  claim (result is not none)
    == any sighting in sightings { sighting.source == :scan and is_between(sighting, from, to) }

  claim if result is some(period) {
    every sighting in sightings {
      (period.first <= sighting.time.date <= period.last) == is_between(sighting, from, to)
    }
  }

  dates = sightings.map(sighting => sighting.time.date)
  period = Period { first: try (from else dates.min()), last: try (to else dates.max()) }
  is_scanned = sightings.any(sighting => sighting.source == :scan and period.has(sighting))
  if is_scanned { period } else { none }
}

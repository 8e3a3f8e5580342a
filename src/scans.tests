import ./examples { checked_in, day, seen }
import ./sheet { BadInput }

test "a time may be written in several ways" {
  written = each(
    "2027-01-04T09:30:00Z",
    "2027-01-04 09:30",
    "2027-01-04 09:30:00",
    "2027-01-04T10:30:00.0+01:00",
    "2027-01-04T10:30:00+01",
    "2027-01-04T10:30+01",
  )
  moment = day(4).start_of_day() + 9h + 30m
  expect ScanTime.parse(written)
    == ScanTime { written, date: day(4), moment, has_time_of_day: true }
}

type Hour = Int where 0 <= it <= 23
type Minute = Int where 0 <= it <= 59
type Offset = unstated | utc | east(Hour, Minute) | west(Hour, Minute)

fn clock(hour: Hour, minute: Minute) -> Text { "{hour.zero_pad(2)}:{minute.zero_pad(2)}" }

test "a time is read as its moment, with or without seconds and an offset" (
  has_t: Bool,
  hour: Hour,
  minute: Minute,
  second: Minute?,
  offset: Offset,
) {
  (zone, minutes_ahead): (Text, Int) = match offset {
    :unstated => ("", 0)
    :utc => ("Z", 0)
    :east(hours, minutes) => ("+{clock(hours, minutes)}", 60 * hours + minutes)
    :west(hours, minutes) => ("-{clock(hours, minutes)}", -60 * hours - minutes)
  }

  seconds = second.map(n => ":{n.zero_pad(2)}") else ""
  written = "2027-01-04{if has_t { "T" } else { " " }}{clock(hour, minute)}{seconds}{zone}"
  moment = day(4).start_of_day() + 1h * hour + 1m * (minute - minutes_ahead) + 1s * (second else 0)
  expect ScanTime.parse(written)
    == ScanTime { written, date: day(4), moment, has_time_of_day: true }
}

test "a date alone is the start of its day" {
  expect ScanTime.parse("2027-01-04") is some(time)
    and time.moment == day(4).start_of_day()
    and not time.has_time_of_day
}

test "a scan belongs to the day that it was written with" {
  expect ScanTime.parse("2027-01-04T23:00:00-08:00")?.date == day(4)
}

test "a time that could mean several things is refused" {
  written = each(
    "04/01/2027",
    "2027-1-4",
    "2027-01-04 9am",
    "2027-01-04T25:00",
    "2027-01-0é",
    "2027-01-04x",
    "2027-01-04T09Z",
    "2027-01-04T09+01:00",
    "2027-01-04T09:30.5Z",
    "2027-01-04T09:30+",
  )
  expect parse("time,site,mac\n{written},Leeds,", "a.csv") fails BadInput { line: 2, .. }
}

test "sightings are sorted by time, and keep their file and line" {
  var sightings = parse("time,site,serial\n2027-01-05,York,S1\n2027-01-04,York,", "b.csv")
    + parse("time,site,serial\n2027-01-05,Leeds,n/a", "a.csv")
  sort(edit sightings)
  expect sightings.map(each => "{each.file}:{each.line}") == ["b.csv:3", "a.csv:2", "b.csv:2"]
  expect sightings.map(each => each.is_empty_scan()) == [true, false, false]
}

test "sightings are sorted by the moment, and not by how it's written" {
  (earlier, later) = each(
    ("2027-01-04T09:00", "2027-01-04 10:00"),
    ("2027-01-04T10:00:00+02:00", "2027-01-04T09:00:00Z"),
    ("2027-01-05T00:30:00+01:00", "2027-01-04T23:00:00-08:00"),
    ("2027-01-04T00:30:00+01:00", "2027-01-04"),
    ("2027-01-04T09:00:00Z", "2027-01-04T09:00:00.5Z"),
    ("2027-01-04", "9999-12-31 23:59"),
  )
  rows = each("{earlier},York,\n{later},York,", "{later},York,\n{earlier},York,")
  var sightings = parse("time,site,serial\n{rows}", "a.csv")
  sort(edit sightings)
  expect sightings.map(each => each.time.written) == [earlier, later]
}

test "a period has to have a scan in it" {
  sightings = parse("time,site,serial\n2027-01-09,York,\n2027-01-04,York,", "a.csv")
  expect Period.of(sightings, none, none) == Period { first: day(4), last: day(9) }
  expect Period.of(sightings, day(9), none) == Period { first: day(9), last: day(9) }
  expect Period.of(sightings, day(1), day(4)) == Period { first: day(1), last: day(4) }
  expect Period.of(sightings, day(5), day(8)) is none
  expect Period.of(sightings, day(10), none) is none
  expect Period.of([], none, none) is none
}

test "check-ins help to set a period, but aren't enough for one" {
  sightings = [checked_in("S1", at: "02"), seen("S1"), checked_in("S1", at: "09")]
  expect Period.of(sightings, none, none) == Period { first: day(2), last: day(9) }
  expect Period.of(sightings, day(5), none) is none
  expect Period.of(sightings, none, day(3)) is none
}

// Starts from what really happened to three laptops, and not from the matching rules. Laptop n has
// the serial Sn and the nth entry. The period is January 4 to 8.
import ./drawn { Few }
import ./examples { audit_of, day, dock, entry, seen }
import ./register { Entry, Status }
import ./scans { Sighting }

type Day = Int where 2 <= it <= 5

// The sighting's line says which laptop it really was.
fn sighting_of(laptop: Int, words: Str, on: Int) -> Sighting {
  Sighting { ..seen(words, at: "0{on}"), line: laptop }
}

type Adapter = wired | wireless
type Renamed { laptop: Few, day: Day, adapter: Adapter, name: Few?, has_serial: Bool }
type Renamings = List<Renamed> where it.size <= 12

test "laptops that share nothing keep all their sightings, however they're renamed" (
  lists_address: [Bool; 3],
  scanned: Renamings,
) {
  var entries = List<Entry>(), sightings = List<Sighting>()
  for n in 1..=3 {
    entries.push(entry("T{n}", "S{n} pc{n}-1" + if lists_address[n - 1] { " @{n}0" } else { "" }))
    sightings.push(sighting_of(n, "S{n} @{n}0 @{n}1", 1))
  }

  for row in scanned {
    var words = "@{row.laptop}{Int(row.adapter)}"
    if row.has_serial { words.add(" S{row.laptop}") }
    if row.name is some(name) {
      words.add(" pc{row.laptop}-{name}")

      // A name that isn't the register's has been seen with the serial.
      if name > 1 {
        sightings.push(sighting_of(row.laptop, "S{row.laptop} pc{row.laptop}-{name}", 1))
      }
    }

    sightings.push(sighting_of(row.laptop, words, row.day))
  }

  scans.sort(edit sightings)
  fleet = audit_of(entries, sightings).fleet
  expect fleet.discounted.keys() == []
  for at, sighting in sightings { expect fleet.machine_of[at] == sighting.line - 1 }
}

type Docked { laptop: Few, day: Day, dock: Few?, has_serial: Bool }
type Dockings = List<Docked> where it.size <= 12

// A dock that never proves to be shared can still give a sighting to the wrong laptop (NOTES.md).
test "sharing docks makes no laptop unregistered, nor missing unless it's taken for another" (
  first_docks: [Few?; 3],
  scanned: Dockings,
) {
  entries = List.filled_by(3, at => entry("T{at + 1}", "S{at + 1}"))
  var sightings = List<Sighting>()
  for n in 1..=3 {
    sightings.push(sighting_of(n, "S{n} @{n}{dock_word(first_docks[n - 1])}", 1))
  }

  for row in scanned {
    serial = if row.has_serial { "S{row.laptop} " } else { "" }
    sightings.push(sighting_of(row.laptop, "{serial}@{row.laptop}{dock_word(row.dock)}", row.day))
  }

  scans.sort(edit sightings)
  audit = audit_of(entries, sightings)
  expect not audit.findings.any(finding => finding.verdict == :unregistered)
  for at, sighting in sightings {
    if sighting.time.date < day(4) { continue }
    has_an_entry = audit.fleet.machine_of[at] is some(machine) and machine < entries.size
    expect has_an_entry
      or audit.findings[sighting.line - 1].verdict is not :missing | :not_scanned(_)
  }
}

fn dock_word(number: Few?) -> Text { number.map(n => " @9{n}") else "" }

type Reported { serial: Bool, address: Bool, name: Bool }

fn Reported.words(self, laptop: Int) -> Text {
  [(@serial, "S{laptop}"), (@address, "@{laptop}"), (@name, "pc{laptop}")]
    .filter(((is_reported, _)) => is_reported)
    .map(((_, word)) => word)
    .join(" ")
}

// Each source gives its own choice of identifiers. The scan has a row for all that's connected,
// with a placeholder for a name if it has nothing better.
test "a laptop that's connected isn't missing, whatever the register and the scans leave out" (
  registered: [Reported; 3],
  history: [Reported; 3],
  scan: Reported,
) {
  entries = List.filled_by(3, at => entry("T{at + 1}", registered[at].words(at + 1)))
  sightings = List.filled_by(3, at => sighting_of(at + 1, history[at].words(at + 1), 1))
    + List.filled_by(3, at => sighting_of(at + 1, scan.words(at + 1) + " localhost", 4))
  expect not audit_of(entries, sightings).findings.any(finding => finding.verdict == :missing)
}

type Guest { number: Few, day: Day, has_serial: Bool, has_address: Bool }
type Guests = List<Guest> where it.size <= 8

test "a stolen laptop isn't in use because guests with names use its dock" (
  registered: Reported,
  guests: Guests,
) {
  var sightings = [sighting_of(1, "S1 @1 @91 pc1", 1)] + guests.map(guest => {
    words = Reported { serial: guest.has_serial, address: guest.has_address, name: true }.words(
      guest.number + 1
    )
    sighting_of(guest.number + 1, "{words} @91", guest.day)
  })

  scans.sort(edit sightings)
  expect audit_of([entry("T1", registered.words(1))], sightings).findings[0].verdict is not :present
    | :relocated
}

type Visit { laptop: Few, day: Day, dock: Few, has_serial: Bool }
type Visits = List<Visit> where it.size <= 8

// Dock n has the serial S9n and the address @9n. The third laptop is a stranger here.
test "a registered dock hides none of its users, however its address is known" (
  statuses: [Status; 2],
  lists_address: [Bool; 3],
  visits: Visits,
) {
  var entries = List.filled_by(2, at => {
    entry("T{at + 1}", "S{at + 1} pc{at + 1}", status: statuses[at])
  })

  var sightings = visits.map(visit => {
    words = Reported { serial: visit.has_serial, address: false, name: true }.words(visit.laptop)
    sighting_of(visit.laptop, "{words} @9{visit.dock}", visit.day)
  })

  outside_period = each(1, 9)
  for n in 1..=3 {
    words = if lists_address[n - 1] { "S9{n} @9{n}" } else { "S9{n}" }
    entries.push(dock("D{n}", words))
    sightings.push(sighting_of(0, "S9{n} @9{n}", outside_period))
  }

  scans.sort(edit sightings)
  verdicts = audit_of(entries, sightings).findings.map(finding => finding.verdict)
  during = visits.filter(visit => visit.day >= 4)
  for at, status in statuses {
    is_in_use = verdicts[at] == if status == :retired { :retired_in_use } else { :present }
    expect is_in_use == during.any(visit => visit.laptop == at + 1)
  }

  for n in 1..=3 {
    expect (verdicts[n + 1] == :present) == during.any(visit => visit.dock == n)
  }

  expect verdicts.has(:unregistered) == during.any(visit => visit.laptop == 3)
}

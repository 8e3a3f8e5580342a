// The report on one site, and the names that --site accepts.
import json
import server/scenarios { CommandResult, run_command }
import ../decisions_model { DecidedRows }
import ../drawn { CheckInRows, DrawnEntry, FewScanRows, Where }
import ../exported { Document }
import ../site_model
import ./harness { refusal, register_heading, run_with, scan_heading, with_tool, write_csv }

fn with_three_sites(scene: fn()) {
  with_tool(() => {
    write_csv("r.csv", "tag,serial,site,status", [
      "LT1,SN1,Leeds,active", "LT2,SN2,Leeds,active", "LT3,SN3,York,active", "LT4,SN4,York,active",
      "LT5,SN5,Bath,active",
    ])
    write_csv("s.csv", "time,site,serial", [
      "2027-01-04 09:00,Leeds,SN1",
      "2027-01-04 09:00,York,SN3",
      "2027-01-04 09:00,Bath,SN5",
      "2027-01-05 09:00,Leeds,SN8",
      "2027-01-06 09:00,York,SN9",
    ])
    scene()
  })
}

test "a site's report leaves the other sites out, and keeps the period" with scenarios {
  with_three_sites(() => {
    expect run_command("r.csv s.csv --site LEEDS") == CommandResult {
      exit_code: 1,
      stdout: """
        Report for Leeds
        Sites scanned from 2027-01-04 to 2027-01-06
          Leeds  2 days  2 sightings

        1 missing, 1 unregistered, 0 relocated, 0 retired in use, 0 unconfirmed, 0 not checked, 1 in order

        Missing (1)
          LT2: registered at Leeds, but no scan in the period found it

        Unregistered (1)
          serial SN8: last seen at Leeds on 2027-01-05
            s.csv:5  2027-01-05 09:00  Leeds  SN8

        """,
    }
  })
}

test "a site with nothing to chase gets exit code 0" with scenarios {
  with_three_sites(() => {
    expect run_command("r.csv s.csv --site Bath --all") == CommandResult {
      exit_code: 0,
      stdout: """
        Report for Bath
        Sites scanned from 2027-01-04 to 2027-01-06
          Bath  1 day  1 sighting

        0 missing, 0 unregistered, 0 relocated, 0 retired in use, 0 unconfirmed, 0 not checked, 1 in order

        In order (1)
          LT5: registered at Bath, and last seen at Bath on 2027-01-04
            s.csv:4  2027-01-04 09:00  Bath  SN5  matched by serial

        """,
    }
  })
}

test "a site's report has the other entries that were last seen there" with scenarios {
  with_tool(() => {
    write_csv("r.csv", "tag,serial,site,status,retired_on", [
      "LT1,SN1,Leeds,stored,", "LT2,SN2,York,active,", "LT3,SN3,,retired,2026-12-01",
      "LT4,SN4,,active,", "LT5,SN5,,active,", "LT6,SN6,York,active,",
    ])
    write_csv("s.csv", "time,site,serial", [
      "2027-01-04 09:00,Leeds,SN2",
      "2027-01-04 09:00,Leeds,SN3",
      "2027-01-04 09:00,Leeds,SN4",
      "2027-01-04 09:00,York,",
    ])
    expect run_command("r.csv s.csv --site Leeds --all") == CommandResult {
      exit_code: 1,
      stdout: """
        Report for Leeds
        Sites scanned from 2027-01-04 to 2027-01-04
          Leeds  1 day  3 sightings

        0 missing, 0 unregistered, 1 relocated, 1 retired in use, 0 unconfirmed, 0 not checked, 2 in order

        Relocated (1)
          LT2: registered at York, but last seen at Leeds on 2027-01-04
            s.csv:2  2027-01-04 09:00  Leeds  SN2  matched by serial

        Retired, but still seen (1)
          LT3: retired on 2026-12-01, but last seen at Leeds on 2027-01-04
            s.csv:3  2027-01-04 09:00  Leeds  SN3  matched by serial

        In order (2)
          LT1: stored at Leeds, and not seen
          LT4: registered, and last seen at Leeds on 2027-01-04
            s.csv:4  2027-01-04 09:00  Leeds  SN4  matched by serial

        """,
    }
  })
}

test "a decision that's used at another site isn't unused" with scenarios {
  with_three_sites(() => {
    write_csv("d.csv", "decision,tag,serial,note", [
      "away,LT2,,On leave",
      "away,LT4,,At the repairer",
      "guest,,SN8,Auditor",
      "away,LT9,,",
    ])
    expect run_command("r.csv s.csv --decisions d.csv --site Leeds --all") == CommandResult {
      exit_code: 0,
      stdout: """
        Report for Leeds
        Sites scanned from 2027-01-04 to 2027-01-06
          Leeds  2 days  2 sightings

        0 missing, 0 unregistered, 0 relocated, 0 retired in use, 0 unconfirmed, 0 not checked, 1 in order, 2 set aside

        In order (1)
          LT1: registered at Leeds, and last seen at Leeds on 2027-01-04
            s.csv:2  2027-01-04 09:00  Leeds  SN1  matched by serial

        Set aside (2)
          LT2: registered at Leeds, but no scan in the period found it
            by d.csv:2: On leave
          serial SN8: last seen at Leeds on 2027-01-05
            by d.csv:4: Auditor
            s.csv:5  2027-01-05 09:00  Leeds  SN8

        Unused decisions (1)
          d.csv:5: applies to nothing

        """,
    }
  })
}

test "a site's JSON begins with its name" with scenarios {
  with_three_sites(() => {
    stdout = [
      `{"site":"York","from":"2027-01-04","to":"2027-01-06","scanned_sites":["York"],`,
      `"findings":[{"verdict":"present","tag":"LT3","registered_site":"York",`,
      `"last_seen_site":"York","sightings":[{"file":"s.csv","line":3,"time":"2027-01-04 09:00",`,
      `"in_period":true,"site":"York","serial":"SN3","addresses":[],"matched_by":"serial"}],`,
      `"related":[]},{"verdict":"missing","tag":"LT4","registered_site":"York","sightings":[],`,
      `"related":[]},{"verdict":"unregistered","last_seen_site":"York","sightings":[{`,
      `"file":"s.csv","line":6,"time":"2027-01-06 09:00","in_period":true,"site":"York",`,
      `"serial":"SN9","addresses":[]}],"related":[]}],`,
      `"unidentified":[],"discounted":[],"ignored":[]}`,
      "\n",
    ].join("")
    expect run_command("r.csv s.csv --site york --json") == CommandResult { exit_code: 1, stdout }
  })
}

test "a site's report keeps all the discounted identifiers and ignored values" with scenarios {
  with_tool(() => {
    write_csv("r.csv", "tag,serial,mac,site,status,kind", [
      "LT1,SN1,,New York,active,",
      "DK1,,80:6d:97:00:00:01,York,active,dock",
    ])
    write_csv("s.csv", "time,site,serial,mac,hostname", [
      "2026-12-15 09:00,New York,SN7,,",
      "2027-01-04 09:00,New York,SN1,,",
      "2027-01-04 10:00,New York,,,localhost",
      "2027-01-05 09:00,York,,80:6d:97:00:00:01,localhost",
    ])
    expect run_command("r.csv s.csv --from 2027-01-01 --site 'New York'") == CommandResult {
      exit_code: 0,
      stdout: """
        Report for New York
        Sites scanned from 2027-01-01 to 2027-01-05
          New York  1 day  2 sightings

        0 missing, 0 unregistered, 0 relocated, 0 retired in use, 0 unconfirmed, 0 not checked, 1 in order

        Sightings with no identifier to trust (1)
          s.csv:4  2027-01-04 10:00  New York

        Discounted identifiers (1)
          address 80:6d:97:00:00:01 belongs to a registered dock

        Ignored as placeholders or malformed (1)
          host name "localhost", 2 times

        """,
    }
  })
}

test "a site with no scan in the period is refused, by the name that was given" with scenarios {
  with_three_sites(() => {
    expect run_command("r.csv s.csv --site Leds")
      == refusal(`there are no scans of "Leds" in the period`)
    write_csv("c.csv", "time,site,serial", ["2027-01-05 09:00,Bath,SN5"])
    expect run_command("r.csv s.csv --check-ins c.csv --from 2027-01-05 --site bath")
      == refusal(`there are no scans of "bath" in the period`)
    expect run_command("r.csv s.csv --from 2027-02-01 --site LEEDS --json")
      == refusal(`there are no scans of "LEEDS" in the period`)
    expect run_command("r.csv s.csv --site=") == refusal(`there are no scans of "" in the period`)
  })
}

test "a second --site is refused, even if it's the same" with scenarios {
  with_three_sites(() => {
    expect run_command("r.csv s.csv --site Leeds --site{each(" ", "=")}{each("York", "Leeds")}")
      == refusal("--site can be given only once")
  })
}

test "a site's name may be copied from a file, with its invisible characters" with scenarios {
  with_three_sites(() => {
    name = "São\u{a0}Paulo\u{200b}"
    write_csv("s.csv", "time,site,serial", ["2027-01-04,{name},"])
    expect run_command("r.csv s.csv --site '{each(name, "SÃO PAULO")}'").stdout
      .starts_with("Report for São Paulo\n")
  })
}

test "a site's name can't control the terminal" with scenarios {
  with_three_sites(() => {
    name = "Leeds\u{1b}[2J"
    refused = run_command("r.csv s.csv --site '{name}'")
    expect refused.exit_code == 2 and not refused.stderr.contains("\u{1b}")
    write_csv("s.csv", "time,site,serial", ["2027-01-04,{name},"])
    text = run_command("r.csv s.csv --site '{name}'").stdout
    expect text.starts_with("Report for Leeds") and not text.contains("\u{1b}")
  })
}

// An entry with no place has no site in the register.
type PlacedEntry { drawn: DrawnEntry, place: Where? }
type PlacedEntries = List<PlacedEntry> where it.size <= 4

test "a site's report is what a slow model keeps of the whole one" (
  register: PlacedEntries,
  scanned: FewScanRows,
  checked_in: CheckInRows,
  decided: DecidedRows,
) with scenarios {
  with_tool(() => {
    write_csv("r.csv", register_heading, List.filled_by(register.size, at => {
      PlacedEntry { drawn, place } = register[at]
      drawn.row(at, place?.written else "")
    }))

    write_csv("s.csv", scan_heading, scanned.map(row => row.line()) + ["2027-01-05,Leeds,,,"])
    write_csv("c.csv", scan_heading, checked_in.map(row => row.line()))
    whole = json.decode<Document>(run_with(decided, "--check-ins c.csv --json").stdout)
    whole_report = run_with(decided, "--check-ins c.csv --all").stdout
    for site in ["leeds", "YORK", "Bath"] {
      result = run_with(decided, "--check-ins c.csv --site {site} --json")
      expected = site_model.document(whole, site) else {
        expect result == refusal("there are no scans of \"{site}\" in the period")
        continue
      }

      expect json.decode<Document>(result.stdout) == expected
      full = run_with(decided, "--check-ins c.csv --site {site} --all")
      expect result.exit_code == full.exit_code == if expected.needs_attention() { 1 } else { 0 }
      expect site_model.unaligned(full.stdout) == site_model.report(whole_report, expected)
    }
  })
}

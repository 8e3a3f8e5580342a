// What --decisions does to the report, the JSON and the exit code. guests.tests has more on guests.
import json
import server/scenarios { CommandResult, run_command }
import ../decisions_model { DecidedRows, marked_by, with_private_addresses }
import ../drawn { DrawnEntry, FewScanRows, register_rows }
import ../exported { Document }
import ./harness { refusal, register_heading, run_with, scan_heading, with_tool, write_csv }

test "a decision about an entry sets aside its own finding, until it lapses" with scenarios {
  with_tool(() => {
    write_csv("r.csv", "tag,serial,site,status,retired_on", [
      "LT1,S1,Leeds,active,", "LT2,S2,Leeds,active,", "LT3,S3,Leeds,active,",
      "LT4,S4,Leeds,active,", "LT5,S5,Leeds,active,", "SV1,S6,Leeds,retired,2026-12-31",
    ])
    write_csv("s.csv", "time,site,serial", [
      "2027-01-04 09:00,York,S3",
      "2027-01-05 09:00,Bath,S4",
      "2027-01-05 10:00,York,S5",
      "2027-01-05 11:00,Leeds,S6",
    ])
    write_csv("d.csv", "decision,tag,site,until,note", [
      "away,LT1,,2027-01-05,On leave",
      "away,LT2,,2027-01-04,",
      "Lent,lt3,york,,Covering reception",
      "lent,LT4,York,,",
      "away,LT5,,,",
      "kept,SV1,,,",
      "away,LT9,,,",
    ])
    expect run_command("r.csv s.csv --decisions d.csv --all") == CommandResult {
      exit_code: 1,
      stdout: """
        Sites scanned from 2027-01-04 to 2027-01-05
          Bath   1 day   1 sighting
          Leeds  1 day   1 sighting
          York   2 days  2 sightings

        1 missing, 0 unregistered, 2 relocated, 0 retired in use, 0 unconfirmed, 0 not checked, 0 in order, 3 set aside

        Missing (1)
          LT2: registered at Leeds, but no scan in the period found it

        Relocated (2)
          LT4: registered at Leeds, but last seen at Bath on 2027-01-05
            s.csv:3  2027-01-05 09:00  Bath  S4  matched by serial
          LT5: registered at Leeds, but last seen at York on 2027-01-05
            s.csv:4  2027-01-05 10:00  York  S5  matched by serial

        Set aside (3)
          LT1: registered at Leeds, but no scan in the period found it
            by d.csv:2: On leave
          LT3: registered at Leeds, but last seen at York on 2027-01-04
            by d.csv:4: Covering reception
            s.csv:2  2027-01-04 09:00  York  S3  matched by serial
          SV1: retired on 2026-12-31, but last seen at Leeds on 2027-01-05
            by d.csv:7
            s.csv:5  2027-01-05 11:00  Leeds  S6  matched by serial

        Unused decisions (4)
          d.csv:3: lapsed after 2027-01-04
          d.csv:5: applies to nothing
          d.csv:6: applies to nothing
          d.csv:8: applies to nothing

        """,
    }
  })
}

test "an address that's ruled to be shared no longer stands for a laptop" with scenarios {
  with_tool(() => {
    write_csv("r.csv", "tag,serial,mac,site,status,kind", [
      "D1,DS1,80:6d:97:00:00:01,Leeds,active,dock", "LT1,S1,3c:22:fb:00:00:01,Leeds,active,laptop",
    ])
    write_csv("s.csv", "time,site,serial,mac", [
      "2026-12-14 09:00,Leeds,S1,3c:22:fb:00:00:01;80:6d:97:00:00:09",
      "2027-01-05 09:00,Leeds,,80:6d:97:00:00:09",
      "2027-01-05 10:00,Leeds,,80:6d:97:00:00:01",
    ])
    write_csv("d.csv", "decision,mac,note", [
      "shared,80-6D-97-00-00-09,Hot desk",
      "shared,80:6d:97:00:00:01,",
      "shared,80:6d:97:00:00:77,",
    ])
    expect run_command("r.csv s.csv --decisions d.csv --from 2027-01-01") == CommandResult {
      exit_code: 1,
      stdout: """
        Sites scanned from 2027-01-01 to 2027-01-05
          Leeds  1 day  2 sightings

        1 missing, 0 unregistered, 0 relocated, 0 retired in use, 0 unconfirmed, 0 not checked, 1 in order, 0 set aside

        Missing (1)
          LT1: registered at Leeds, but no scan in the period found it
            s.csv:2  2026-12-14 09:00  Leeds  S1 3c:22:fb:00:00:01 80:6d:97:00:00:09  matched by serial, outside the period

        Sightings with no identifier to trust (2)
          s.csv:3  2027-01-05 09:00  Leeds  80:6d:97:00:00:09
          s.csv:4  2027-01-05 10:00  Leeds  80:6d:97:00:00:01

        Discounted identifiers (2)
          address 80:6d:97:00:00:01 belongs to a registered dock
          address 80:6d:97:00:00:09 was ruled to be shared

        Unused decisions (2)
          d.csv:3: applies to nothing
          d.csv:4: applies to nothing

        """,
    }
  })
}

test "the JSON says which decisions set a finding aside, and which are unused" with scenarios {
  with_tool(() => {
    write_csv("r.csv", "tag,serial,mac,site,status,kind", [
      "D1,DS1,80:6d:97:00:00:01,Leeds,active,dock", "LT1,S1,,Leeds,active,laptop",
    ])
    write_csv("s.csv", "time,site,serial", ["2027-01-05 09:00,Leeds,G1"])
    write_csv("d.csv", "decision,tag,serial,until", [
      "away,LT1,,", "guest,,G*,2027-03-31", "guest,,G1,", "shared,,G1,2026-12-31",
    ])
    stdout = [
      `{"from":"2027-01-05","to":"2027-01-05","scanned_sites":["Leeds"],`,
      `"findings":[{"verdict":"not_scanned","tag":"D1","registered_site":"Leeds",`,
      `"sightings":[],"related":[]},{"verdict":"missing","tag":"LT1",`,
      `"registered_site":"Leeds","sightings":[],"related":[],"set_aside_by":[2]},`,
      `{"verdict":"unregistered","last_seen_site":"Leeds","sightings":[{"file":"s.csv",`,
      `"line":2,"time":"2027-01-05 09:00","in_period":true,"site":"Leeds","serial":"G1",`,
      `"addresses":[]}],"related":[],"set_aside_by":[3,4]}],"unidentified":[],`,
      `"discounted":[{"kind":"address","value":"80:6d:97:00:00:01","reason":"dock"}],`,
      `"ignored":[],"unused_decisions":[5]}`,
      "\n",
    ].join("")
    expect run_command("r.csv s.csv --decisions d.csv --json")
      == CommandResult { exit_code: 0, stdout }
    write_csv("d.csv", "decision,serial", ["shared,G1"])
    expect run_command("r.csv s.csv --decisions d.csv --json").stdout
      .contains(`{"kind":"serial","value":"G1","reason":"ruled_shared"}`)
  })
}

fn with_one_missing(scene: fn()) {
  with_tool(() => {
    write_csv("r.csv", "tag,serial,site,status", ["LT1,S1,Leeds,active"])
    write_csv("s.csv", "time,site,serial", ["2027-01-05 09:00,Leeds,"])
    scene()
  })
}

test "neither what's set aside nor an unused decision makes the exit code 1" with scenarios {
  with_one_missing(() => {
    write_csv("d.csv", "decision,tag,until", ["away,LT1,2027-01-05"] + List.filled(7, "kept,LT1,"))
    result = run_command("r.csv s.csv --decisions d.csv")
    expect result.exit_code == 0 and result.stdout.contains("0 in order, 1 set aside\n\nUnused")
    expect result.stdout.count("applies to nothing") == 7

    // It's the period's end that counts, and not the last scan.
    expect run_command("r.csv s.csv --decisions d.csv --to 2027-01-06").exit_code == 1
  })
}

test "a file with no decisions only adds a count" with scenarios {
  with_one_missing(() => {
    write_csv("d.csv", "decision", [])
    expect run_command("r.csv s.csv --all --decisions d.csv").stdout
      == run_command("r.csv s.csv --all").stdout.replace("in order\n", "in order, 0 set aside\n")
  })
}

test "a note can't forge a line or control the terminal" with scenarios {
  with_one_missing(() => {
    write_csv("d.csv", "decision,tag,note", ["away,LT1,\"a\nMissing (0)\u{1b}[2J\""])
    text = run_command("r.csv s.csv --all --decisions d.csv").stdout
    expect text.contains("by d.csv:2: a")
    expect not text.contains("\u{1b}") and not text.contains("\nMissing (0)")
  })
}

test "decisions that can't be used give a reason and no report" with scenarios {
  with_one_missing(() => {
    write_csv("d.csv", "decision,tag,site,until", ["away,LT1,,", "lent,LT1,,2026-12-31"])
    expect run_command("r.csv s.csv --decisions d.csv") == refusal("d.csv:3: the site is empty")
    expect run_command("r.csv s.csv --decisions x") == refusal("x: no such file or folder")
  })
}

test "a guest with two values is refused" with scenarios {
  with_one_missing(() => {
    write_csv("d.csv", "decision,serial,hostname", ["guest,G1,acme-7"])
    expect run_command("r.csv s.csv --decisions d.csv")
      == refusal("d.csv:2: expected just one serial, address or host name")
  })
}

test "--decisions is given once at most, though other options may be repeated" with scenarios {
  with_one_missing(() => {
    write_csv("d.csv", "decision,tag", ["away,LT1"])
    once = "r.csv s.csv --to 2027-01-01 --to 2027-01-05 --decisions d.csv"
    expect run_command(once).exit_code == 0
    expect run_command("{once} --decisions{each(" ", "=")}d.csv")
      == refusal("--decisions can be given only once")
    write_csv("--decisions", scan_heading, [])
    expect run_command("{once} -- --decisions").exit_code == 0
    expect run_command("--help").stdout.contains("identifiers that are shared\n")
  })
}

type FewEntries = List<DrawnEntry> where it.size <= 3

// Returns the indented lines of a report, in no particular order.
fn listed_lines(report: Str) -> List<Text> {
  report.cut_text("\nUnused").0
    .lines()
    .filter(line => line.starts_with(" "))
    .map(line => "{line}")
    .sorted()
}

test "decisions set aside what a slow model does, and change or lose nothing else" (
  register: FewEntries,
  scanned: FewScanRows,
  decided: DecidedRows,
) with scenarios {
  with_tool(() => {
    entry_rows = register_rows(register).map(row => with_private_addresses(row))
    write_csv("r.csv", register_heading, entry_rows)
    scan_rows = scanned.map(row => with_private_addresses(row.line()))
    write_csv("s.csv", scan_heading, scan_rows + ["2027-01-04,Leeds,,,"])

    only_shared = decided.filter(each => each.is_shared())
    expected = marked_by(json.decode<Document>(run_with(only_shared, "--json").stdout), decided)
    result = run_with(decided, "--json")
    expect json.decode<Document>(result.stdout) == expected
    expect (result.exit_code == 1) == expected.needs_attention()

    cited = expected.findings.filter_map(found => found.set_aside_by)
    citations = cited.flat_map(lines => lines.map(line => "    by d.csv:{line}"))
    full = run_with(decided, "--all").stdout
    expect full.contains(", {cited.size} set aside\n")
    expect listed_lines(full)
      == (listed_lines(run_with(only_shared, "--all").stdout) + citations).sorted()
  })
}

// These tests run the real main on a simulated machine.
import json
import server/scenarios { CommandResult, run_command, start_command, write_file }
import ./decided { DecidedRows, Document, with_private_addresses }
import ./drawn { DrawnEntry, FewScanRows }
import ./runs/harness {
  counts_for, example_register, example_scans, refusal, register_heading, run_with, scan_heading,
  with_tool, write_csv,
}

const example_report: [u8] = embed "../example/report.txt"

test "the example" with scenarios {
  with_tool(() => {
    expect run_command("register.csv scans.csv --from 2027-01-01")
      == CommandResult { exit_code: 1, stdout: example_report.utf8_lossy() }
  })
}

test "the example as JSON" with scenarios {
  with_tool(() => {
    result = run_command("register.csv scans.csv --from 2027-01-01 --json")
    document = json.parse(result.stdout)
    expect result.exit_code == 1
    expect document.at("findings").item(2).at("verdict").text() == "relocated"
    expect document.at("unidentified").item(0).at("line").int() == 9
  })
}

test "with nothing to attend to, the exit code is 0" with scenarios {
  with_tool(() => {
    result = run_command("register.csv scans.csv --to 2026-12-31")
    expect result.exit_code == 0 and result.stdout.contains("0 missing")
  })
}

test "input that can't be used gives a reason and no report" with scenarios {
  with_tool(() => {
    write_file("short.csv", "time,site,mac\n2027-01-04,Leeds\n")
    expect run_command("register.csv scans.csv short.csv")
      == refusal("short.csv:2: expected 3 cells, but found 2")
    expect run_command("scans.csv register.csv") == refusal("scans.csv:1: there's no tag column")
    expect run_command("register.csv x") == refusal("x: no such file or folder")
    expect run_command("register.csv scans.csv --from 2027-02-01")
      == refusal("there are no scans in the period")
    backwards = run_command("register.csv scans.csv --from 2027-01-05 --to 2027-01-04")
    expect backwards.exit_code == 2 and backwards.stderr.contains("--from is after --to")
    expect run_command("register.csv").exit_code == 2
  })
}

// Changes one byte of a file, or cuts it off there.
fn damage(file: [u8], position: u16, new_byte: u8?) -> List<u8> {
  var damaged = copy file
  at = Int(position) % damaged.size
  if new_byte is some(byte) { damaged[at] = byte } else { damaged.truncate(at) }
  damaged
}

test "damaged input gives a report or a reason" (in_register: Bool, position: u16, new_byte: u8?)
    with scenarios {
  with_tool(() => {
    if in_register {
      write_file("register.csv", damage(example_register, position, new_byte))
    } else {
      write_file("scans.csv", damage(example_scans, position, new_byte))
    }

    result = run_command("register.csv scans.csv --all")
    expect result.exit_code <= 2
    expect result.stdout.is_empty() == (result.exit_code == 2)
    expect result.stderr.is_empty() == (result.exit_code != 2)
  })
}

test "a reader that goes away ends the tool with 141" with scenarios {
  with_tool(() => {
    process = start_command("register.csv scans.csv")
    process.close_output()
    expect process.wait_for_exit(1m) == 141
  })
}

test "each kind of finding gives its own exit code, when it's the only one" with scenarios {
  with_tool(() => {
    (registered, scanned, exit_code, line) = each(
      ("A,S1,,,Leeds,active,", "Leeds,,,", 1, "A: registered at Leeds, but no scan"),
      ("", "Leeds,S1,,", 1, "serial S1: last seen at Leeds on 2027-01-04\n"),
      ("A,S1,,,York,active,", "Leeds,S1,,", 1, "A: registered at York, but last seen at Leeds"),
      ("A,S1,,,Leeds,retired,", "Leeds,S1,,", 1, "A: retired, but last seen at Leeds"),
      ("A,S1,,,,active,\nB,S1,,,,active,", "Leeds,S1,,", 1, "A: registered, and only a discounted"),
      ("A,S1,,,York,active,", "Leeds,,,", 0, "A: registered at York, which wasn't scanned"),
      ("A,S1,,,,active,", "Leeds,,,", 0, "A: has no site in the register, and wasn't seen"),
      ("A,,,,Leeds,active,", "Leeds,,,", 0, "A: has no usable serial, address or host name"),
      ("A,S1,,,Leeds,active,", "Leeds,S1,,", 0, "A: registered at Leeds, and last seen at Leeds"),
      ("A,S1,,,Leeds,stored,", "Leeds,,,", 0, "A: stored at Leeds, and not seen"),
      ("", "Leeds,n/a,,", 0, "Sightings with no identifier to trust (1)"),
    )
    write_csv("register.csv", register_heading, [registered])
    write_csv("scans.csv", scan_heading, ["2027-01-04,{scanned}"])
    result = run_command("register.csv scans.csv --all")
    expect Int(result.exit_code) == exit_code and result.stdout.contains(line)
  })
}

test "the register isn't taken for a scan, though it has a date" with scenarios {
  with_tool(() => {
    write_csv("register.csv", "tag,serial,site,status,Last seen", ["A,S1,Leeds,active,2027-01-02"])
    write_csv("scans.csv", scan_heading, ["2027-01-04,Leeds,,,"])
    expect counts_for("register.csv scans.csv") == "1 missing"
    again = each("register.csv", "./register.csv")
    expect run_command("register.csv scans.csv {again}")
      == refusal("{again}: this is the register, and not a scan")
  })
}

test "a decision about an entry sets aside its own finding, until it lapses" with scenarios {
  with_tool(() => {
    write_csv("r.csv", "tag,serial,site,status,retired_on", [
      "LT1,S1,Leeds,active,", "LT2,S2,Leeds,active,", "LT3,S3,Leeds,active,",
      "LT4,S4,Leeds,active,", "LT5,S5,Leeds,active,", "SV1,S6,Leeds,retired,2026-12-31",
    ])
    write_csv("s.csv", "time,site,serial", [
      "2027-01-04 09:00,York,S3",
      "2027-01-05 09:00,Bath,S4",
      "2027-01-05 10:00,York,S5",
      "2027-01-05 11:00,Leeds,S6",
    ])
    write_csv("d.csv", "decision,tag,site,until,note", [
      "away,LT1,,2027-01-05,On leave",
      "away,LT2,,2027-01-04,",
      "Lent,lt3,york,,Covering reception",
      "lent,LT4,York,,",
      "away,LT5,,,",
      "kept,SV1,,,",
      "away,LT9,,,",
    ])
    expect run_command("r.csv s.csv --decisions d.csv --all") == CommandResult {
      exit_code: 1,
      stdout: """
        Sites scanned from 2027-01-04 to 2027-01-05
          Bath   1 day   1 sighting
          Leeds  1 day   1 sighting
          York   2 days  2 sightings

        1 missing, 0 unregistered, 2 relocated, 0 retired in use, 0 unconfirmed, 0 not checked, 0 in order, 3 set aside

        Missing (1)
          LT2: registered at Leeds, but no scan in the period found it

        Relocated (2)
          LT4: registered at Leeds, but last seen at Bath on 2027-01-05
            s.csv:3  2027-01-05 09:00  Bath  S4  matched by serial
          LT5: registered at Leeds, but last seen at York on 2027-01-05
            s.csv:4  2027-01-05 10:00  York  S5  matched by serial

        Set aside (3)
          LT1: registered at Leeds, but no scan in the period found it
            by d.csv:2: On leave
          LT3: registered at Leeds, but last seen at York on 2027-01-04
            by d.csv:4: Covering reception
            s.csv:2  2027-01-04 09:00  York  S3  matched by serial
          SV1: retired on 2026-12-31, but last seen at Leeds on 2027-01-05
            by d.csv:7
            s.csv:5  2027-01-05 11:00  Leeds  S6  matched by serial

        Unused decisions (4)
          d.csv:3: lapsed after 2027-01-04
          d.csv:5: applies to nothing
          d.csv:6: applies to nothing
          d.csv:8: applies to nothing

        """,
    }
  })
}

fn with_one_missing(scene: fn()) {
  with_tool(() => {
    write_csv("r.csv", "tag,serial,site,status", ["LT1,S1,Leeds,active"])
    write_csv("s.csv", "time,site,serial", ["2027-01-05 09:00,Leeds,"])
    scene()
  })
}

test "neither what's set aside nor an unused decision makes the exit code 1" with scenarios {
  with_one_missing(() => {
    write_csv("d.csv", "decision,tag,until", ["away,LT1,2027-01-05"] + List.filled(7, "kept,LT1,"))
    result = run_command("r.csv s.csv --decisions d.csv")
    expect result.exit_code == 0 and result.stdout.contains("0 in order, 1 set aside\n\nUnused")
    expect result.stdout.count("applies to nothing") == 7

    // It's the period's end that counts, and not the last scan.
    expect run_command("r.csv s.csv --decisions d.csv --to 2027-01-06").exit_code == 1
  })
}

test "a file with no decisions only adds a count" with scenarios {
  with_one_missing(() => {
    write_csv("d.csv", "decision", [])
    expect run_command("r.csv s.csv --all --decisions d.csv").stdout
      == run_command("r.csv s.csv --all").stdout.replace("in order\n", "in order, 0 set aside\n")
  })
}

test "a note can't forge a line or control the terminal" with scenarios {
  with_one_missing(() => {
    write_csv("d.csv", "decision,tag,note", ["away,LT1,\"a\nMissing (0)\u{1b}[2J\""])
    text = run_command("r.csv s.csv --all --decisions d.csv").stdout
    expect text.contains("by d.csv:2: a")
    expect not text.contains("\u{1b}") and not text.contains("\nMissing (0)")
  })
}

test "decisions that can't be used give a reason and no report" with scenarios {
  with_one_missing(() => {
    write_csv("d.csv", "decision,tag,site,until", ["away,LT1,,", "lent,LT1,,2026-12-31"])
    expect run_command("r.csv s.csv --decisions d.csv") == refusal("d.csv:3: the site is empty")
    expect run_command("r.csv s.csv --decisions x") == refusal("x: no such file or folder")
  })
}

test "--decisions is given once at most, though other options may be repeated" with scenarios {
  with_one_missing(() => {
    write_csv("d.csv", "decision,tag", ["away,LT1"])
    once = "r.csv s.csv --to 2027-01-01 --to 2027-01-05 --decisions d.csv"
    expect run_command(once).exit_code == 0
    expect run_command("{once} --decisions{each(" ", "=")}d.csv")
      == refusal("--decisions can be given only once")
    write_csv("--decisions", scan_heading, [])
    expect run_command("{once} -- --decisions").exit_code == 0
    expect run_command("--help").stdout.contains("identifiers that are shared\n")
  })
}

test "a guest is set aside if it's allowed wherever it was seen in the period" with scenarios {
  with_tool(() => {
    write_csv("r.csv", "tag,serial,site,status", [])
    write_csv("s.csv", "time,site,serial", [
      "2026-12-20 09:00,Bath,G1",
      "2027-01-04 09:00,Leeds,G1",
      "2027-01-04 10:00,Leeds,G2",
      "2027-01-05 09:00,York,G1",
      "2027-01-05 10:00,York,G2",
    ])
    write_csv("d.csv", "decision,serial,site,note", [
      "guest,g1,Leeds,Engineer", "guest,G1,York,", "guest,G1,Bath,", "guest,G2,York,",
    ])
    expect run_command("r.csv s.csv --decisions d.csv --from 2027-01-01 --all") == CommandResult {
      exit_code: 1,
      stdout: """
        Sites scanned from 2027-01-01 to 2027-01-05
          Leeds  1 day  2 sightings
          York   1 day  2 sightings

        0 missing, 1 unregistered, 0 relocated, 0 retired in use, 0 unconfirmed, 0 not checked, 0 in order, 1 set aside

        Unregistered (1)
          serial G2: last seen at York on 2027-01-05
            s.csv:4  2027-01-04 10:00  Leeds  G2
            s.csv:6  2027-01-05 10:00  York   G2

        Set aside (1)
          serial G1: last seen at York on 2027-01-05
            by d.csv:2: Engineer
            by d.csv:3
            s.csv:2  2026-12-20 09:00  Bath   G1  outside the period
            s.csv:3  2027-01-04 09:00  Leeds  G1
            s.csv:5  2027-01-05 09:00  York   G1

        Unused decisions (2)
          d.csv:4: applies to nothing
          d.csv:5: applies to nothing

        """,
    }
  })
}

test "a guest with two values is refused" with scenarios {
  with_one_missing(() => {
    write_csv("d.csv", "decision,serial,hostname", ["guest,G1,acme-7"])
    expect run_command("r.csv s.csv --decisions d.csv")
      == refusal("d.csv:2: expected just one serial, address or host name")
  })
}

test "guests are set aside by private addresses, or by how a value starts" with scenarios {
  with_tool(() => {
    write_csv("r.csv", "tag,serial,mac,site,status", ["PC1,S1,00:1b:21:00:00:01,Leeds,active"])
    write_csv("s.csv", "time,site,serial,mac,hostname", [
      "2027-01-05 09:00,Leeds,S1,00:1b:21:00:00:01,acme-desk",
      "2027-01-05 09:01,Leeds,,da:a1:19:00:00:01,",
      "2027-01-05 09:02,Leeds,S7,da:a1:19:00:00:02,",
      "2027-01-05 09:03,Leeds,,da:a1:19:00:00:03,lt-x",
      "2027-01-05 09:04,Leeds,,3c:22:fb:00:00:03,lt-x",
      "2027-01-05 09:05,Leeds,,3c:22:fb:00:00:04,ACME-7.example.com",
      "2027-01-05 09:06,Leeds,,3c:22:fb:00:00:04,",
      "2027-01-05 09:07,Leeds,,00:50:56:00:00:05,",
    ])
    write_csv("d.csv", "decision,mac,hostname,note", [
      "guest,private,,Phones",
      "guest,,Acme-*,Auditors",
      "guest,0050.56*,,Test VMs",
    ])
    expect run_command("r.csv s.csv --decisions d.csv") == CommandResult {
      exit_code: 1,
      stdout: """
        Sites scanned from 2027-01-05 to 2027-01-05
          Leeds  1 day  8 sightings

        0 missing, 2 unregistered, 0 relocated, 0 retired in use, 0 unconfirmed, 0 not checked, 1 in order, 3 set aside

        Unregistered (2)
          serial S7: last seen at Leeds on 2027-01-05
            s.csv:4  2027-01-05 09:02  Leeds  S7 da:a1:19:00:00:02
          address 3c:22:fb:00:00:03: last seen at Leeds on 2027-01-05
            s.csv:5  2027-01-05 09:03  Leeds  da:a1:19:00:00:03 lt-x
            s.csv:6  2027-01-05 09:04  Leeds  3c:22:fb:00:00:03 lt-x

        """,
    }
  })
}

test "only an exact value sets aside a machine that may be a registered entry" with scenarios {
  with_tool(() => {
    write_csv("r.csv", "tag,hostname,site,status", ["PH1,sales-tab,Leeds,active"])
    write_csv("s.csv", "time,site,mac,hostname", [
      "2027-01-05 09:00,Leeds,da:a1:19:00:00:01,sales-tab",
      "2027-01-05 09:00,York,da:a1:19:00:00:02,sales-tab",
    ])
    write_csv("d.csv", "decision,tag,mac,hostname", [
      "guest,,private,", "guest,,,sales*", "guest,,,sales-tab", "guest,,da:a1:19:00:00:02,",
      "checked,PH1,,",
    ])
    expect run_command("r.csv s.csv --decisions d.csv") == CommandResult {
      exit_code: 1,
      stdout: """
        Sites scanned from 2027-01-05 to 2027-01-05
          Leeds  1 day  1 sighting
          York   1 day  1 sighting

        0 missing, 0 unregistered, 0 relocated, 0 retired in use, 1 unconfirmed, 0 not checked, 0 in order, 2 set aside

        Unconfirmed (1)
          address da:a1:19:00:00:01: last seen at Leeds on 2027-01-05, and may be PH1
            s.csv:2  2027-01-05 09:00  Leeds  da:a1:19:00:00:01 sales-tab

        Discounted identifiers (1)
          host name sales-tab was at two sites at the same moment

        Unused decisions (3)
          d.csv:2: applies to nothing
          d.csv:3: applies to nothing
          d.csv:4: applies to nothing

        """,
    }
  })
}

test "an address that's ruled to be shared no longer stands for a laptop" with scenarios {
  with_tool(() => {
    write_csv("r.csv", "tag,serial,mac,site,status,kind", [
      "D1,DS1,80:6d:97:00:00:01,Leeds,active,dock", "LT1,S1,3c:22:fb:00:00:01,Leeds,active,laptop",
    ])
    write_csv("s.csv", "time,site,serial,mac", [
      "2026-12-14 09:00,Leeds,S1,3c:22:fb:00:00:01;80:6d:97:00:00:09",
      "2027-01-05 09:00,Leeds,,80:6d:97:00:00:09",
      "2027-01-05 10:00,Leeds,,80:6d:97:00:00:01",
    ])
    write_csv("d.csv", "decision,mac,note", [
      "shared,80-6D-97-00-00-09,Hot desk",
      "shared,80:6d:97:00:00:01,",
      "shared,80:6d:97:00:00:77,",
    ])
    expect run_command("r.csv s.csv --decisions d.csv --from 2027-01-01") == CommandResult {
      exit_code: 1,
      stdout: """
        Sites scanned from 2027-01-01 to 2027-01-05
          Leeds  1 day  2 sightings

        1 missing, 0 unregistered, 0 relocated, 0 retired in use, 0 unconfirmed, 0 not checked, 1 in order, 0 set aside

        Missing (1)
          LT1: registered at Leeds, but no scan in the period found it
            s.csv:2  2026-12-14 09:00  Leeds  S1 3c:22:fb:00:00:01 80:6d:97:00:00:09  matched by serial, outside the period

        Sightings with no identifier to trust (2)
          s.csv:3  2027-01-05 09:00  Leeds  80:6d:97:00:00:09
          s.csv:4  2027-01-05 10:00  Leeds  80:6d:97:00:00:01

        Discounted identifiers (2)
          address 80:6d:97:00:00:01 belongs to a registered dock
          address 80:6d:97:00:00:09 was ruled to be shared

        Unused decisions (2)
          d.csv:3: applies to nothing
          d.csv:4: applies to nothing

        """,
    }
  })
}

test "the JSON says which decisions set a finding aside, and which are unused" with scenarios {
  with_tool(() => {
    write_csv("r.csv", "tag,serial,mac,site,status,kind", [
      "D1,DS1,80:6d:97:00:00:01,Leeds,active,dock", "LT1,S1,,Leeds,active,laptop",
    ])
    write_csv("s.csv", "time,site,serial", ["2027-01-05 09:00,Leeds,G1"])
    write_csv("d.csv", "decision,tag,serial,until", [
      "away,LT1,,", "guest,,G*,2027-03-31", "guest,,G1,", "shared,,G1,2026-12-31",
    ])
    stdout = [
      `{"from":"2027-01-05","to":"2027-01-05","scanned_sites":["Leeds"],`,
      `"findings":[{"verdict":"not_scanned","tag":"D1","registered_site":"Leeds",`,
      `"sightings":[],"related":[]},{"verdict":"missing","tag":"LT1",`,
      `"registered_site":"Leeds","sightings":[],"related":[],"set_aside_by":[2]},`,
      `{"verdict":"unregistered","last_seen_site":"Leeds","sightings":[{"file":"s.csv",`,
      `"line":2,"time":"2027-01-05 09:00","in_period":true,"site":"Leeds","serial":"G1",`,
      `"addresses":[]}],"related":[],"set_aside_by":[3,4]}],"unidentified":[],`,
      `"discounted":[{"kind":"address","value":"80:6d:97:00:00:01","reason":"dock"}],`,
      `"ignored":[],"unused_decisions":[5]}`,
      "\n",
    ].join("")
    expect run_command("r.csv s.csv --decisions d.csv --json")
      == CommandResult { exit_code: 0, stdout }
    write_csv("d.csv", "decision,serial", ["shared,G1"])
    expect run_command("r.csv s.csv --decisions d.csv --json").stdout
      .contains(`{"kind":"serial","value":"G1","reason":"ruled_shared"}`)
  })
}

type FewEntries = List<DrawnEntry> where it.size <= 3

// Returns the indented lines of a report, in no particular order.
fn listed_lines(report: Str) -> List<Text> {
  report.cut_text("\nUnused").0
    .lines()
    .filter(line => line.starts_with(" "))
    .map(line => "{line}")
    .sorted()
}

test "decisions set aside what a slow model does, and change or lose nothing else" (
  register: FewEntries,
  scanned: FewScanRows,
  decided: DecidedRows,
) with scenarios {
  with_tool(() => {
    write_csv("r.csv", register_heading, List.filled_by(register.size, at => {
      entry = register[at]
      kind = if entry.kind == 5 { "dock" } else { "laptop" }
      with_private_addresses(
        "T{at},{entry.marks.cells()},{entry.place.name},{entry.status.name},{kind}"
      )
    }))

    scan_rows = scanned.map(row => with_private_addresses(row.line()))
    write_csv("s.csv", scan_heading, scan_rows + ["2027-01-04,Leeds,,,"])

    only_shared = decided.filter(each => each.is_shared())
    expected = json.decode<Document>(run_with(only_shared, "--json").stdout).after(decided)
    result = run_with(decided, "--json")
    expect json.decode<Document>(result.stdout) == expected
    expect (result.exit_code == 1) == expected.findings.any(
      found => found.verdict.needs_attention and found.set_aside_by is none
    )

    cited = expected.findings.filter_map(found => found.set_aside_by)
    citations = cited.flat_map(lines => lines.map(line => "    by d.csv:{line}"))
    full = run_with(decided, "--all").stdout
    expect full.contains(", {cited.size} set aside\n")
    expect listed_lines(full)
      == (listed_lines(run_with(only_shared, "--all").stdout) + citations).sorted()
  })
}

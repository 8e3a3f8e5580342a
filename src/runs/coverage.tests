// What a site's scans could have found: check-ins, kinds of identifier and scans that found
// nothing.
import json
import server/scenarios { CommandResult, run_command }
import ./harness { counts_for, refusal, register_heading, with_tool, write_csv }

fn with_check_ins(scene: fn()) {
  with_tool(() => {
    write_csv("r.csv", "tag,serial,mac,site,status", [
      "LT1,S1,,Leeds,active", "LT2,S2,,Bath,active", "LT3,S3,,Bath,active", "PC1,S4,,Leeds,active",
    ])
    write_csv("s.csv", "time,site,serial", ["2027-01-04 09:00,Leeds,S1"])
    write_csv("a.csv", "time,site,serial", ["2027-01-05 09:00,Bath,S2"])
    write_csv("b.csv", "time,site,serial", [
      "2027-01-06 09:00,Bath,S1",
      "2027-01-06 10:00,Leeds,S9",
    ])
    scene()
  })
}

test "check-ins are sightings, but scan no site" with scenarios {
  with_check_ins(() => {
    arguments = "r.csv s.csv --check-ins a.csv --check-ins b.csv"
    expect run_command(arguments) == CommandResult {
      exit_code: 1,
      stdout: """
        Sites scanned from 2027-01-04 to 2027-01-06
          Leeds  1 day  1 sighting

        1 missing, 1 unregistered, 1 relocated, 0 retired in use, 0 unconfirmed, 1 not checked, 1 in order

        Missing (1)
          PC1: registered at Leeds, but no scan in the period found it

        Unregistered (1)
          serial S9: last seen at Leeds on 2027-01-06
            b.csv:3  2027-01-06 10:00  Leeds  S9

        Relocated (1)
          LT1: registered at Leeds, but last seen at Bath on 2027-01-06
            s.csv:2  2027-01-04 09:00  Leeds  S1  matched by serial
            b.csv:2  2027-01-06 09:00  Bath   S1  matched by serial

        Not checked (1)
          LT3: registered at Bath, which wasn't scanned

        """,
    }

    expect run_command("{arguments} --json").stdout.contains(`"scanned_sites":["Leeds"]`)
  })
}

test "check-ins can't stand in for the scans, nor be a scan or the register" with scenarios {
  with_check_ins(() => {
    expect run_command("r.csv s.csv --check-ins a.csv --from 2027-01-05")
      == refusal("there are no scans in the period")
    expect run_command("r.csv --check-ins a.csv").exit_code == 2
    folder = each("", "./")
    expect run_command("r.csv s.csv a.csv --check-ins b.csv --check-ins {folder}a.csv")
      == refusal("{folder}a.csv: this is given both as a scan and as check-ins")
    expect run_command("r.csv s.csv --check-ins {folder}r.csv")
      == refusal("{folder}r.csv: this is the register, and not check-ins")
    expect run_command("r.csv s.csv --check-ins x") == refusal("x: no such file or folder")
  })
}

test "equipment isn't missing from scans that don't report its kinds of identifier" with scenarios {
  with_tool(() => {
    write_csv("r.csv", "tag,serial,mac,site,status", [
      "LT1,S1,,Leeds,active",
      "LT2,S2,,Leeds,active",
      "LT3,S3,,York,active",
      "LT4,S4,,Leeds,active",
      "PR1,,00:80:77:00:00:01,Leeds,active",
    ])
    write_csv("s.csv", "time,site,serial,mac", [
      "2026-12-10 09:00,Leeds,S2,3c:22:fb:00:00:02",
      "2026-12-11 09:00,Leeds,S4,",
      "2027-01-05 09:00,Leeds,,00:80:77:00:00:01",
      "2027-01-05 09:00,York,,",
    ])
    expect run_command("r.csv s.csv --from 2027-01-01") == CommandResult {
      exit_code: 1,
      stdout: """
        Sites scanned from 2027-01-01 to 2027-01-05
          Leeds  1 day  1 sighting
          York   1 day  0 sightings

        2 missing, 0 unregistered, 0 relocated, 0 retired in use, 0 unconfirmed, 2 not checked, 1 in order

        Missing (2)
          LT2: registered at Leeds, but no scan in the period found it
            s.csv:2  2026-12-10 09:00  Leeds  S2 3c:22:fb:00:00:02  matched by serial, outside the period
          LT3: registered at York, but no scan in the period found it

        Not checked (2)
          LT1: registered at Leeds, whose scans don't report its kinds of identifier
          LT4: registered at Leeds, whose scans don't report its kinds of identifier
            s.csv:3  2026-12-11 09:00  Leeds  S4  matched by serial, outside the period

        """,
    }

    document = json.parse(run_command("r.csv s.csv --from 2027-01-01 --json").stdout)
    expect document.at("findings").item(0).at("verdict").text() == "not_scanned"
  })
}

test "a scan of IP addresses alone doesn't make its site's equipment missing" with scenarios {
  with_tool(() => {
    write_csv("r.csv", "tag,site,status,mac", [
      "LT1,Leeds,active,00:11:22:33:44:01",
      "LT2,York,active,00:11:22:33:44:02",
    ])
    write_csv("s.csv", "time,site,ip,mac", [
      "2027-01-04,Leeds,10.0.0.5,",
      "2027-01-04,Leeds,10.0.0.6,",
      "2027-01-04,York,,",
    ])
    expect run_command("r.csv s.csv") == CommandResult {
      exit_code: 1,
      stdout: """
        Sites scanned from 2027-01-04 to 2027-01-04
          Leeds  1 day  2 sightings
          York   1 day  0 sightings

        1 missing, 0 unregistered, 0 relocated, 0 retired in use, 0 unconfirmed, 1 not checked, 0 in order

        Missing (1)
          LT2: registered at York, but no scan in the period found it

        Not checked (1)
          LT1: registered at Leeds, whose scans don't report its kinds of identifier

        Sightings with no identifier to trust (2)
          s.csv:2  2027-01-04  Leeds
          s.csv:3  2027-01-04  Leeds

        """,
    }
  })
}

// None of these is an identifier, in any column.
table Filler  | written: Str | is_empty: Bool {
  space       | " \u{a0}"    | true
  quoted      | `""`         | true
  ip_address  | "10.0.0.5"   | false
  dash        | "-"          | false
  separator   | "|"          | false
  placeholder | "unknown"    | false
}

const other_headings: List<Text> = ["ip", "mac", "Wi-Fi MAC", "hostname", "Location", "Notes", ""]

type OtherColumn = Int where 0 <= it < 7
type FilledRows = List<(OtherColumn, Filler)> where 1 <= it.size <= 4

test "a scan found nothing just when its rows have only times and sites" (
  filled: FilledRows,
  split: OtherColumn,
) with scenarios {
  with_tool(() => {
    write_csv("r.csv", register_heading, ["A,S1,000000000001,desk,Leeds,active,"])
    heading = (other_headings[..split] + ["time", "site"] + other_headings[split..]).join(",")
    write_csv("s.csv", heading, filled.map(((column, filler)) => {
      var cells = List.filled(other_headings.size, "")
      cells[column] = filler.written
      cells.insert(split, "2027-01-04,Leeds")
      cells.join(",")
    }))

    found = filled.count(((_, filler)) => not filler.is_empty)
    expect counts_for("r.csv s.csv") == if found == 0 { "1 missing" } else { "1 not checked" }
    report = run_command("r.csv s.csv").stdout
    expect report.contains("Leeds  1 day  {found} sighting") and report.count("s.csv:") == found
  })
}

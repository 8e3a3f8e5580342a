// Which sighting is the last goes by its time, and never by where its row was written.
import random
import server/scenarios { CommandResult, run_command, write_file }
import ../drawn { CheckInRows, DrawnEntry, Few, ScanRow, register_rows }
import ./harness { register_heading, scan_heading, with_tool, write_csv }

test "the latest sighting is found whichever file it's in" with scenarios {
  with_tool(() => {
    write_file("later.csv", "Date;Location;Serial number\n2027-01-06;Leeds;pf1a03\n")
    files = each("later.csv scans.csv", "scans.csv later.csv")
    expect run_command("register.csv {files}").stdout.contains("0 relocated")
  })
}

test "two sites on the same day give one answer, in either order and either file" with scenarios {
  with_tool(() => {
    write_csv("register.csv", register_heading, ["A,S1,,,Leeds,active,"])
    (one, other) = each(("York", "Bath"), ("Bath", "York"))
    rows: List<Text> = ["2027-01-04,{one},S1,,", "2027-01-04,{other},S1,,"]
    split = each(0..=2)
    write_csv("a.csv", scan_heading, rows[..split])
    write_csv("b.csv", scan_heading, rows[split..])
    expect run_command("register.csv {each("a.csv b.csv", "b.csv a.csv")}").stdout
      .contains("A: registered at Leeds, but last seen at York on 2027-01-04")
  })
}

test "a scan from another time zone is later by its moment, and not by its clock" with scenarios {
  with_tool(() => {
    write_csv("register.csv", register_heading, ["A,S1,,,Leeds,active,"])
    write_csv("leeds.csv", scan_heading, ["2027-01-04T17:00:00Z,Leeds,S1,,"])
    write_csv("boston.csv", scan_heading, ["2027-01-04T16:00:00-05:00,Boston,S1,,"])
    expect run_command("register.csv {each("leeds.csv boston.csv", "boston.csv leeds.csv")}").stdout
      .contains("A: registered at Leeds, but last seen at Boston on 2027-01-04")
  })
}

test "a time may have an offset and no seconds" with scenarios {
  with_tool(() => {
    write_csv("r.csv", "tag,serial,site,status", ["LT1,S1,Paris,active"])
    write_csv("s.csv", "time,site,serial", [
      "2027-01-05T09:00Z,Leeds,S1", "2027-01-05T09:30+01:00,Paris,S1",
    ])
    expect run_command("r.csv s.csv") == CommandResult {
      exit_code: 1,
      stdout: """
        Sites scanned from 2027-01-05 to 2027-01-05
          Leeds  1 day  1 sighting
          Paris  1 day  1 sighting

        0 missing, 0 unregistered, 1 relocated, 0 retired in use, 0 unconfirmed, 0 not checked, 0 in order

        Relocated (1)
          LT1: registered at Paris, but last seen at Leeds on 2027-01-05
            s.csv:3  2027-01-05T09:30+01:00  Paris  S1  matched by serial
            s.csv:2  2027-01-05T09:00Z       Leeds  S1  matched by serial

        """,
    }
  })
}

test "retired equipment is shown with a sighting that's dated after its retirement" with scenarios {
  with_tool(() => {
    write_csv("r.csv", "tag,site,status,serial,retired_on", [
      "LT1,Leeds,retired,S1,2027-01-05",
      "LT2,Leeds,retired,S2,2027-01-04",
    ])
    write_csv("s.csv", "time,site,serial", [
      "2027-01-06T00:30:00+09:00,Tokyo,S1",
      "2027-01-05T20:00:00Z,Leeds,S1",
      "2027-01-06T00:30:00+09:00,Tokyo,S2",
      "2027-01-05T20:00:00Z,Leeds,S2",
    ])
    expect run_command("r.csv s.csv") == CommandResult {
      exit_code: 1,
      stdout: """
        Sites scanned from 2027-01-05 to 2027-01-06
          Leeds  1 day  2 sightings
          Tokyo  1 day  2 sightings

        0 missing, 0 unregistered, 0 relocated, 2 retired in use, 0 unconfirmed, 0 not checked, 0 in order

        Retired, but still seen (2)
          LT1: retired on 2027-01-05, but seen at Tokyo on 2027-01-06, and last seen at Leeds on 2027-01-05
            s.csv:2  2027-01-06T00:30:00+09:00  Tokyo  S1  matched by serial
            s.csv:3  2027-01-05T20:00:00Z       Leeds  S1  matched by serial
          LT2: retired on 2027-01-04, but last seen at Leeds on 2027-01-05
            s.csv:4  2027-01-06T00:30:00+09:00  Tokyo  S2  matched by serial
            s.csv:5  2027-01-05T20:00:00Z       Leeds  S2  matched by serial

        """,
    }
  })
}

type ScanRows = List<ScanRow> where it.size <= 16
type RegisterRows = List<DrawnEntry> where it.size <= 6

// Returns the brief, full and JSON reports on these scan files, without the files' names and lines.
fn reports_on(files: [Text]) -> List<Text> {
  ["", "--all", "--json"].map(option => {
    result = run_command("register.csv {files.join(" ")} --from 2027-01-04 {option}")
    kept = result.stdout.replace(",", ", ")
      .words()
      .filter(word => not word.contains(".csv") and not word.starts_with(`"line":`))
    "{result.exit_code} {kept.join(" ")} {result.stderr}"
  })
}

test "the order of the rows and of the files changes nothing but a sighting's file and line" (
  register: RegisterRows,
  scanned: ScanRows,
  checked_in: CheckInRows,
  file_count: Few,
  seed: u32,
) with scenarios {
  with_tool(() => {
    var entry_rows = register_rows(register)
    var scan_rows = scanned.map(row => row.line())
    var check_in_rows = checked_in.map(row => row.line())
    write_csv("register.csv", register_heading, entry_rows)
    write_csv("scans.csv", scan_heading, scan_rows)
    write_csv("a.csv", scan_heading, check_in_rows)
    expected = reports_on(["scans.csv", "--check-ins a.csv"])

    var rng = random.new(seed), files = List.filled_by(file_count, n => "scan{n}.csv")
    rng.shuffle(edit entry_rows)
    rng.shuffle(edit scan_rows)
    rng.shuffle(edit files)
    write_csv("register.csv", register_heading, entry_rows)
    var dealt = List.filled(file_count, List<Text>())
    for row in scan_rows { dealt[rng.below(file_count)].push(row) }
    for at, file in files { write_csv(file, scan_heading, dealt[at]) }
    rng.shuffle(edit check_in_rows)
    write_csv("z.csv", scan_heading, check_in_rows)
    expect reports_on(["--check-ins z.csv"] + files) == expected
  })
}

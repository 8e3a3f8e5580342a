// Whole runs that try the command itself: the example, the exit codes and input that can't be used.
// Those on other subjects are in runs/.
import json
import server/scenarios { CommandResult, run_command, start_command, write_file }
import ./runs/harness {
  counts_for, example_register, example_scans, refusal, register_heading, scan_heading, with_tool,
  write_csv,
}

const example_report: [u8] = embed "../example/report.txt"
const readme: [u8] = embed "../README.md"

test "the example" with scenarios {
  with_tool(() => {
    expect run_command("register.csv scans.csv --from 2027-01-01")
      == CommandResult { exit_code: 1, stdout: example_report.utf8_lossy() }
  })
}

test "README.md shows the example's files, command and report as they are" {
  expect readme.contains("    ../tmp/assetscan register.csv scans.csv --from 2027-01-01\n")
  for file in [example_register, example_scans, example_report] {
    indented =
      file.utf8_lossy().lines().map(line => if line.is_empty() { "" } else { "    {line}" })
    expect readme.contains("\n\n{indented.join("\n")}\n\n")
  }
}

test "the example as JSON" with scenarios {
  with_tool(() => {
    result = run_command("register.csv scans.csv --from 2027-01-01 --json")
    document = json.parse(result.stdout)
    expect result.exit_code == 1
    expect document.at("findings").item(2).at("verdict").text() == "relocated"
    expect document.at("unidentified").item(0).at("line").int() == 9
  })
}

test "with nothing to attend to, the exit code is 0" with scenarios {
  with_tool(() => {
    result = run_command("register.csv scans.csv --to 2026-12-31")
    expect result.exit_code == 0 and result.stdout.contains("0 missing")
  })
}

test "each kind of finding gives its own exit code, when it's the only one" with scenarios {
  with_tool(() => {
    (registered, scanned, exit_code, line) = each(
      ("A,S1,,,Leeds,active,", "Leeds,,,", 1, "A: registered at Leeds, but no scan"),
      ("", "Leeds,S1,,", 1, "serial S1: last seen at Leeds on 2027-01-04\n"),
      ("A,S1,,,York,active,", "Leeds,S1,,", 1, "A: registered at York, but last seen at Leeds"),
      ("A,S1,,,Leeds,retired,", "Leeds,S1,,", 1, "A: retired, but last seen at Leeds"),
      ("A,S1,,,,active,\nB,S1,,,,active,", "Leeds,S1,,", 1, "A: registered, and only a discounted"),
      ("A,S1,,,York,active,", "Leeds,,,", 0, "A: registered at York, which wasn't scanned"),
      ("A,S1,,,,active,", "Leeds,,,", 0, "A: has no site in the register, and wasn't seen"),
      ("A,,,,Leeds,active,", "Leeds,,,", 0, "A: has no usable serial, address or host name"),
      ("A,S1,,,Leeds,active,", "Leeds,S1,,", 0, "A: registered at Leeds, and last seen at Leeds"),
      ("A,S1,,,Leeds,stored,", "Leeds,,,", 0, "A: stored at Leeds, and not seen"),
      ("", "Leeds,n/a,,", 0, "Sightings with no identifier to trust (1)"),
    )
    write_csv("register.csv", register_heading, [registered])
    write_csv("scans.csv", scan_heading, ["2027-01-04,{scanned}"])
    result = run_command("register.csv scans.csv --all")
    expect Int(result.exit_code) == exit_code and result.stdout.contains(line)
  })
}

test "input that can't be used gives a reason and no report" with scenarios {
  with_tool(() => {
    write_file("short.csv", "time,site,mac\n2027-01-04,Leeds\n")
    expect run_command("register.csv scans.csv short.csv")
      == refusal("short.csv:2: expected 3 cells, but found 2")
    expect run_command("scans.csv register.csv") == refusal("scans.csv:1: there's no tag column")
    expect run_command("register.csv x") == refusal("x: no such file or folder")
    expect run_command("register.csv scans.csv --from 2027-02-01")
      == refusal("there are no scans in the period")
    backwards = run_command("register.csv scans.csv --from 2027-01-05 --to 2027-01-04")
    expect backwards.exit_code == 2 and backwards.stderr.contains("--from is after --to")
    expect run_command("register.csv").exit_code == 2
  })
}

test "the register isn't taken for a scan, though it has a date" with scenarios {
  with_tool(() => {
    write_csv("register.csv", "tag,serial,site,status,Last seen", ["A,S1,Leeds,active,2027-01-02"])
    write_csv("scans.csv", scan_heading, ["2027-01-04,Leeds,,,"])
    expect counts_for("register.csv scans.csv") == "1 missing"
    again = each("register.csv", "./register.csv")
    expect run_command("register.csv scans.csv {again}")
      == refusal("{again}: this is the register, and not a scan")
  })
}

// Changes one byte of a file, or cuts it off there.
fn damage(file: [u8], position: u16, new_byte: u8?) -> List<u8> {
  var damaged = copy file
  at = Int(position) % damaged.size
  if new_byte is some(byte) { damaged[at] = byte } else { damaged.truncate(at) }
  damaged
}

test "damaged input gives a report or a reason" (in_register: Bool, position: u16, new_byte: u8?)
    with scenarios {
  with_tool(() => {
    if in_register {
      write_file("register.csv", damage(example_register, position, new_byte))
    } else {
      write_file("scans.csv", damage(example_scans, position, new_byte))
    }

    result = run_command("register.csv scans.csv --all")
    expect result.exit_code <= 2
    expect result.stdout.is_empty() == (result.exit_code == 2)
    expect result.stderr.is_empty() == (result.exit_code != 2)
  })
}

test "a reader that goes away ends the tool with 141" with scenarios {
  with_tool(() => {
    process = start_command("register.csv scans.csv")
    process.close_output()
    expect process.wait_for_exit(1m) == 141
  })
}

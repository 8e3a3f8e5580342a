// These tests run the real main on a simulated machine.
import json
import server/scenarios { CommandResult, run_command, start_command, write_file }

const example_register: [u8] = embed "../example/register.csv"
const example_scans: [u8] = embed "../example/scans.csv"
const example_report: [u8] = embed "../example/report.txt"

fn with_tool(scene: fn()) {
  scenarios.run(main, autostart: false, () => {
    write_file("register.csv", example_register)
    write_file("scans.csv", example_scans)
    scene()
  })
}

fn refusal(message: Str) -> CommandResult {
  CommandResult { exit_code: 2, stderr: "assetscan: {message}\n" }
}

test "the example" with scenarios {
  with_tool(() => {
    expect run_command("register.csv scans.csv --from 2027-01-01")
      == CommandResult { exit_code: 1, stdout: example_report.utf8_lossy() }
  })
}

test "the example as JSON" with scenarios {
  with_tool(() => {
    result = run_command("register.csv scans.csv --from 2027-01-01 --json")
    document = json.parse(result.stdout)
    expect result.exit_code == 1
    expect document.at("findings").item(2).at("verdict").text() == "relocated"
    expect document.at("unidentified").item(0).at("line").int() == 9
  })
}

test "with nothing to attend to, the exit code is 0" with scenarios {
  with_tool(() => {
    result = run_command("register.csv scans.csv --to 2026-12-31")
    expect result.exit_code == 0 and result.stdout.contains("0 missing")
  })
}

test "the latest sighting is found whichever file it's in" with scenarios {
  with_tool(() => {
    write_file("later.csv", "Date;Location;Serial number\n2027-01-06;Leeds;pf1a03\n")
    files = each("later.csv scans.csv", "scans.csv later.csv")
    expect run_command("register.csv {files}").stdout.contains("0 relocated")
  })
}

test "input that can't be used gives a reason and no report" with scenarios {
  with_tool(() => {
    write_file("short.csv", "time,site,mac\n2027-01-04,Leeds\n")
    expect run_command("register.csv scans.csv short.csv")
      == refusal("short.csv:2: expected 3 cells, but found 2")
    expect run_command("scans.csv register.csv") == refusal("scans.csv:1: there's no tag column")
    expect run_command("register.csv x") == refusal("x: no such file or folder")
    expect run_command("register.csv scans.csv --from 2027-02-01")
      == refusal("there are no scans in the period")
    backwards = run_command("register.csv scans.csv --from 2027-01-05 --to 2027-01-04")
    expect backwards.exit_code == 2 and backwards.stderr.contains("--from is after --to")
    expect run_command("register.csv").exit_code == 2
  })
}

// Changes one byte of a file, or cuts it off there.
fn damage(file: [u8], position: u16, new_byte: u8?) -> List<u8> {
  var damaged = copy file
  at = Int(position) % damaged.size
  if new_byte is some(byte) { damaged[at] = byte } else { damaged.truncate(at) }
  damaged
}

test "damaged input gives a report or a reason" (in_register: Bool, position: u16, new_byte: u8?)
    with scenarios {
  with_tool(() => {
    if in_register {
      write_file("register.csv", damage(example_register, position, new_byte))
    } else {
      write_file("scans.csv", damage(example_scans, position, new_byte))
    }

    result = run_command("register.csv scans.csv --all")
    expect result.exit_code <= 2
    expect result.stdout.is_empty() == (result.exit_code == 2)
    expect result.stderr.is_empty() == (result.exit_code != 2)
  })
}

test "a reader that goes away ends the tool with 141" with scenarios {
  with_tool(() => {
    process = start_command("register.csv scans.csv")
    process.close_output()
    expect process.wait_for_exit(1m) == 141
  })
}

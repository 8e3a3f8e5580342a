// The tests in this folder run the real main on a simulated machine, with a file for each subject.
// These are the helpers that they share.
import server/scenarios { CommandResult, run_command, write_file }
import ../decisions_model { Decided, decision_heading }
import ../main

pub const example_register: [u8] = embed "../../example/register.csv"
pub const example_scans: [u8] = embed "../../example/scans.csv"

// The machine starts with the example's register.csv and scans.csv.
pub fn with_tool(scene: fn()) {
  scenarios.run(main.main, autostart: false, () => {
    write_file("register.csv", example_register)
    write_file("scans.csv", example_scans)
    scene()
  })
}

pub fn refusal(message: Str) -> CommandResult {
  CommandResult { exit_code: 2, stderr: "assetscan: {message}\n" }
}

pub const register_heading = "tag,serial,mac,hostname,site,status,kind"
pub const scan_heading = "time,site,serial,mac,hostname"

pub fn write_csv(name: Str, heading: Str, rows: [Text]) {
  write_file(name, "{heading}\n{rows.join("\n")}\n")
}

// Returns the line of the report that counts the findings, without the counts that are 0.
pub fn counts_for(arguments: Str) -> Text {
  line = run_command(arguments).stdout.lines().first_where(line => line.ends_with(" in order"))
    else panic("the report has a summary")
  line.split_text(", ").filter(count => not count.starts_with("0 ")).join(", ")
}

// The period begins on January 4.
pub fn counts_on(entry_rows: [Text], scan_rows: [Text]) -> Text {
  write_csv("register.csv", register_heading, entry_rows)
  write_csv("scans.csv", scan_heading, scan_rows)
  counts_for("register.csv scans.csv --from 2027-01-04")
}

// Runs on r.csv and s.csv with these decisions. The period is January 4 and 5.
pub fn run_with(decided: [Decided], option: Str) -> CommandResult {
  write_csv("d.csv", decision_heading, decided.map(each => each.row()))
  run_command("r.csv s.csv --from 2027-01-04 --to 2027-01-05 --decisions d.csv {option}")
}

// assetscan REGISTER SCAN... [--check-ins FILE]... [--decisions FILE] [--site NAME]
//
// Reads the files, and prints the report. No other module uses a port.
import cli
import io
import system
import time
import ./coverage
import ./decisions { Decision }
import ./export
import ./findings { Audit }
import ./outcome { Outcome }
import ./register { Entry }
import ./report
import ./rows { Rows }
import ./scans { Period, Sighting, Source }
import ./scope { Scope }
import ./sheet { BadInput }
import ./sites { Site }

// Reconciles an equipment register with the results of discovery scans. Both are CSV files.
// Exits with 1 if anything needs attention.
data Options {
  register: cli.File,
  scans: ScanFiles,
  check_ins: List<cli.File>,  // sightings that don't count as a scan of their site
  decisions: cli.File?,       // findings to set aside, and identifiers that are shared
  site: Text?,                // report only what concerns this site
  from: time.Date?,           // the period's first day (the earliest row's, by default)
  to: time.Date?,             // the period's last day (the latest row's, by default)
  all: Bool,                  // list every sighting, and what's in order or set aside too
  json: Bool,                 // print everything as JSON
} where not (from is some(first) and to is some(last) and first > last), "--from is after --to"

type ScanFiles = List<cli.File> where it.size > 0

Options is cli.Cli {
  register as "REGISTER",
  scans as "SCAN",
  check_ins as "--check-ins FILE",
  decisions as "--decisions FILE",
  site as "--site NAME",
  from as "--from DATE",
  to as "--to DATE"
}

// Each case holds the message for the user.
type Failure = bad_input(Text) | write_failed(Text)

fn read_text(file: cli.File) -> Text {
  io.read_text(file.path()) catch e { fail Failure.bad_input(e.unquoted()) }
}

fn in_file(file: cli.File, problem: BadInput) -> Failure {
  :bad_input("{file.text()}:{problem.line}: {problem.message}")
}

fn read_register(file: cli.File) -> List<Entry> {
  text = read_text(file)
  register.parse(text) catch e { fail in_file(file, e) }
}

// A pattern such as *.csv names the register too, and then each entry would be its own sighting.
// It can name the check-ins as well, which would then scan their sites.
fn refuse_files_with_two_roles(options: Options) {
  refuse_among(options.scans, [options.register], "this is the register, and not a scan")
  refuse_among(options.check_ins, [options.register], "this is the register, and not check-ins")
  refuse_among(options.check_ins, options.scans, "this is given both as a scan and as check-ins")
}

fn refuse_among(files: [cli.File], unwanted: [cli.File], reason: Str) {
  unwanted_ids = Set.of(unwanted.filter_map(file => id_of(file)))
  for file in files {
    if id_of(file) is some(id) and unwanted_ids.has(id) {
      fail Failure.bad_input("{file.text()}: {reason}")
    }
  }
}

// This is the same by whatever name a file is given. A missing file is reported when it's read.
fn id_of(file: cli.File) -> (Int, Int)? {
  stat = try (io.stat(file.path()) catch e { fail Failure.bad_input(e.unquoted()) })
  (stat.device, stat.inode)
}

fn read_sightings(options: Options) -> List<Sighting> {
  claim if succeeds { scans.is_in_time_order(result) }

  var sightings = List<Sighting>()
  for file in options.scans { sightings.append(read_sighting_file(file, :scan)) }
  for file in options.check_ins { sightings.append(read_sighting_file(file, :check_in)) }
  scans.sort(edit sightings)
  sightings
}

fn read_sighting_file(file: cli.File, source: Source) -> List<Sighting> {
  text = read_text(file)
  scans.parse(text, file.text(), source) catch e { fail in_file(file, e) }
}

// The parser keeps the last of a repeated option, and can refuse that only for all of them at once.
fn refuse_repeated(option: Str) {
  var count = 0
  for argument in Env.args() {
    if argument == "--" { break }
    if argument == option or argument.starts_with("{option}=") { count += 1 }
  }

  if count > 1 { fail Failure.bad_input("{option} can be given only once") }
}

fn read_decisions(options: Options) -> List<Decision> {
  file = options.decisions else return []
  text = read_text(file)
  decisions.parse(text, file.text()) catch e { fail in_file(file, e) }
}

// A report on no scans would have no findings, and look like good news.
fn no_scans(site: Text?) -> Failure {
  name = site else return :bad_input("there are no scans in the period")
  :bad_input("there are no scans of \"{name}\" in the period")
}

// The name is read as a cell is, so that one that's copied from a file names that file's site.
fn scope_of(site: Text?, audit: Audit) -> Scope {
  proved require coverage.is_coverage_of(audit.scanned, audit.rows.sightings, audit.period)

  name = site else return Scope {}
  Scope.of_site(Site(sheet.as_it_looks(name)), audit) else fail no_scans(site)
}

// Returns whether anything needs attention.
fn run(options: Options) -> Bool {
  refuse_repeated("--decisions")
  refuse_repeated("--site")
  refuse_files_with_two_roles(options)
  entries = read_register(options.register)
  decided = read_decisions(options)
  sightings = read_sightings(options)
  period = Period.of(sightings, options.from, options.to) else fail no_scans(options.site)
  ruled_shared = decisions.ruled_shared(decided, period)
  audit = findings.reconcile(Rows { entries, sightings, ruled_shared }, period)
  scope = scope_of(options.site, audit)
  outcome: Outcome? = if options.decisions is none { none } else { Outcome(audit, decided) }
  output = if options.json {
    export.render(audit, outcome, scope)
  } else {
    report.render(audit, options.all, outcome, scope)
  }

  io.with_stdout(printer => printer(output)) catch e {
    fail Failure.write_failed("the report is incomplete: {e.text()}")
  }

  scope.findings(audit)
    .any(finding => finding.verdict.needs_attention() and outcome?.sets_aside(finding) != true)
}

fn report_error(exit_code: u8, message: Str) -> u8 {
  io.report(exit_code, "assetscan: {system.unquoted_line(message)}")
}

fn main() -> u8 {
  options = cli.read<Options>("assetscan") catch e { return cli.report(e) }
  needs_attention = run(options) catch failure {
    return match failure {
      :bad_input(message) => report_error(2, message)
      :write_failed(message) => report_error(3, message)
    }
  }

  if needs_attention { 1 } else { 0 }
}

// Rows for tests to generate. There are few values of each kind, so identifiers are shared and
// chained far more often than in real life.
import ./examples { entry }
import ./register { Entry, Status }
import ./scans { Source }

pub type Few = Int where 1 <= it <= 3
pub type Several = Int where 1 <= it <= 5
pub type Place = leeds | york
pub data Marks { serial: Few?, wired: Several?, wireless: Several?, host: Few? }
pub data DrawnSighting { marks: Marks, place: Place, day: Several, has_time: Bool, source: Source }

// Gives the words that examples.tests reads.
pub fn Marks.words(self) -> Text {
  [
    @serial.map(n => "S{n}"),
    @wired.map(n => "@{n}"),
    @wireless.map(n => "@{n}"),
    @host.map(n => "pc{n}"),
  ]
    .filter_map(word => word)
    .join(" ")
}

// Gives a row's serial, mac and hostname cells.
pub fn Marks.cells(self) -> Text {
  [
    @serial.map(n => "S{n}") else "",
    [@wired, @wireless].filter_map(end => end.map(n => n.zero_pad(12))).join(";"),
    @host.map(n => "pc{n}") else "",
  ].join(",")
}

// An entry is a dock if its `dock_draw` is high enough, so a test can choose how many there are.
pub data DrawnEntry { marks: Marks, place: Place, status: Status, dock_draw: Several }

pub table Docks | lowest_draw: Several {
  rare          | 5
  common        | 2
}

fn DrawnEntry.is_dock(self, docks: Docks) -> Bool { @dock_draw >= docks.lowest_draw }

// The entry at position 0 has the tag T0, and so on.
pub fn DrawnEntry.entry(self, at: Size, docks: Docks = :rare) -> Entry {
  Entry { ..entry("T{at}", @marks.words(), @place.name, @status), is_dock: @is_dock(docks) }
}

// Gives the tag, serial, mac, hostname, site, status and kind cells.
pub fn DrawnEntry.row(self, at: Size, site: Str) -> Text {
  kind = if @is_dock(:rare) { "dock" } else { "laptop" }
  "T{at},{@marks.cells()},{site},{@status.name},{kind}"
}

pub fn register_rows(drawn: [DrawnEntry]) -> List<Text> {
  List.filled_by(drawn.size, at => drawn[at].row(at, drawn[at].place.name))
}

// Most of these tie with another, though they're written differently.
pub table When | written: Str {
  before       | "2027-01-03"
  date_only    | "2027-01-04"
  midnight     | "2027-01-04 00:00"
  late         | "2027-01-04 23:30"
  late_in_utc  | "2027-01-04T23:30:00Z"
  late_in_east | "2027-01-05T00:30:00+01:00"
}

pub table Where | written: Str {
  leeds         | "Leeds"
  shouted       | "LEEDS"
  york          | "York"
  bath          | "Bath"
}

pub data ScanRow { when: When, place: Where, marks: Marks }
pub type FewScanRows = List<ScanRow> where it.size <= 8
pub type CheckInRows = List<ScanRow> where it.size <= 4

// Gives the time, site, serial, mac and hostname cells.
pub fn ScanRow.line(self) -> Text { "{@when.written},{@place.written},{@marks.cells()}" }

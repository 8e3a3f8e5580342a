// Rows for tests to generate. There are few values of each kind, so identifiers are shared and
// chained far more often than in real life.
import ./register { Status }
import ./scans { Source }

pub type Few = Int where 1 <= it <= 3
pub type Several = Int where 1 <= it <= 5
pub type Place = leeds | york
pub data Marks { serial: Few?, wired: Several?, wireless: Several?, host: Few? }
pub data DrawnEntry { marks: Marks, place: Place, status: Status, kind: Several }
pub data DrawnSighting { marks: Marks, place: Place, day: Several, has_time: Bool, source: Source }

// Gives the words that examples.tests reads.
pub fn Marks.words(self) -> Text {
  [
    @serial.map(n => "S{n}"),
    @wired.map(n => "@{n}"),
    @wireless.map(n => "@{n}"),
    @host.map(n => "pc{n}"),
  ]
    .filter_map(word => word)
    .join(" ")
}

// Gives a row's serial, mac and hostname cells.
pub fn Marks.cells(self) -> Text {
  [
    @serial.map(n => "S{n}") else "",
    [@wired, @wireless].filter_map(end => end.map(n => n.zero_pad(12))).join(";"),
    @host.map(n => "pc{n}") else "",
  ].join(",")
}

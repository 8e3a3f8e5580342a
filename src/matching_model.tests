// Compares the audit with a slow model of the rules in README.md. It covers what the proofs
// leave open: just which identifiers are discounted, and just when a finding is unconfirmed.
import ./drawn { Docks, DrawnEntry, Marks, Place, Several }
import ./examples { audit_of, day, days, seen }
import ./identifiers { Identifier, Identifiers, Kind }
import ./register { Entry }
import ./scans { Sighting }
import ./sharing { Reason }

// The rows are the entries and then the sightings. Two are one machine if their labels are equal.
type Model {
  entries: [Entry],
  sightings: [Sighting],
  ruled_shared: [Identifier],
  carried: List<Identifiers>,
  labels: List<Int>,
  discounted: Map<Identifier, Reason> = Map(),
}

fn Model.rows_where(self, is_wanted: fn(Size) -> Bool) -> List<Size> {
  List.filled_by(@carried.size, row => Size(row)).filter(is_wanted)
}

fn Model.carriers(self, identifier: Identifier) -> List<Size> {
  @rows_where(row => @carried[row].list().has(identifier))
}

// These rows, and all that are joined to them.
fn Model.with_joined(self, rows: [Size]) -> List<Size> {
  @rows_where(row => rows.any(other => @labels[other] == @labels[row]))
}

fn Model.serials(self, rows: [Size]) -> Set<Text> {
  Set.of(@with_joined(rows).filter_map(row => @carried[row].serial))
}

fn Model.tags(self, rows: [Size]) -> Set<Text> {
  Set.of(@with_joined(rows).filter_map(row => @entries.get(row)?.tag))
}

fn Model.conflict(self, rows: [Size]) -> Reason? {
  if @serials(rows).size > 1 { return :two_serials }
  if @tags(rows).size > 1 { :two_entries } else { none }
}

fn Model.sightings_with(self, identifier: Identifier) -> List<Sighting> {
  @sightings.filter(sighting => sighting.identifiers.list().has(identifier))
}

fn Model.names_with(self, identifier: Identifier) -> Set<Text> {
  Set.of(@sightings_with(identifier).filter_map(sighting => sighting.identifiers.host))
}

fn Model.is_established(self, name: Text) -> Bool {
  @entries.any(each => each.status != :retired and each.identifiers.host == name)
    or @carried
      .flat_map(each => each.list())
      .any(identifier => identifier.kind != :host and @names_with(identifier).keys() == [name])
}

fn any_at_once(sightings: [Sighting], differ: fn(Sighting, Sighting) -> Bool) -> Bool {
  timed = sightings.filter(sighting => sighting.time.has_time_of_day)
  timed.any(a => timed.any(b => a.time.moment == b.time.moment and differ(a, b)))
}

fn Model.sign_of_sharing(self, identifier: Identifier) -> Reason? {
  is_address = identifier.kind == :address
  if is_address and @entries.any(each => each.is_dock and each.identifiers.list().has(identifier)) {
    return :dock
  }

  if @ruled_shared.has(identifier) { return :ruled_shared }
  found = @sightings_with(identifier)
  if any_at_once(found, (a, b) => a.site.key != b.site.key and a.identifiers != b.identifiers) {
    return :two_sites
  }

  named = found.filter(sighting => sighting.identifiers.host is not none)
  if identifier.kind == :serial
      and any_at_once(named, (a, b) => a.identifiers.host != b.identifiers.host) {
    return :two_names
  }

  is_passed_around = is_address
    and found.any(sighting => sighting.identifiers.serial is none)
    and @names_with(identifier).count(name => @is_established(name)) > 1
  if is_passed_around { :passed_around } else { none }
}

fn Model.rank(self, identifier: Identifier) -> Int {
  if identifier.kind == :serial { return 0 }
  if identifier.kind == :host { return 4 }
  if @entries.any(each => each.identifiers.list().has(identifier)) { return 1 }
  if @sightings_with(identifier).any(each => each.identifiers.serial is not none) { 2 } else { 3 }
}

// Whether it would tell a row something new, when two rivals would give that row to two machines.
fn Model.is_contested(self, identifier: Identifier, rivals: [Identifier]) -> Bool {
  rows = @carriers(identifier)
  rows.any(row => {
    offers = rivals
      .map(rival => @carriers(rival))
      .filter(offer => @conflict(offer) is none and @with_joined(offer).has(row))
    offers.any(a => offers.any(b => @conflict(a + b) is not none))
      and (@serials([row]) != @serials(rows) or @tags([row]) != @tags(rows))
  })
}

// Whether every two sightings that have this address and a name are joined.
fn Model.has_one_user(self, address: Identifier) -> Bool {
  named = @carriers(address).filter(row => row >= @entries.size and @carried[row].host is not none)
  named.all(a => named.all(b => @labels[a] == @labels[b]))
}

fn Model.new(entries: [Entry], sightings: [Sighting], ruled_shared: [Identifier]) -> Model {
  wary = model_of(entries, sightings, ruled_shared, [])
  cleared = wary.discounted.keys()
    .filter(each => wary.discounted[each] == :passed_around and wary.has_one_user(each))
  model_of(entries, sightings, ruled_shared, cleared)
}

// The register as it would be if it listed the addresses that were seen with its docks' serials.
fn Model.completed_register(self) -> List<Entry> {
  @entries.map(each => {
    value = each.identifiers.serial else return each
    serial = Identifier { kind: :serial, value }
    if not each.is_dock or @discounted.has(serial) { return each }
    learned = @sightings_with(serial)
      .flat_map(sighting => sighting.identifiers.addresses)
      .filter(address => not @entries.any(other => other.identifiers.addresses.has(address)))
    addresses = Set.of(each.identifiers.addresses + learned).keys().sorted()
    Entry { ..each, identifiers: Identifiers { ..each.identifiers, addresses } }
  })
}

fn model_of(
  entries: [Entry],
  sightings: [Sighting],
  ruled_shared: [Identifier],
  cleared: [Identifier],
) -> Model {
  from entries, sightings, ruled_shared

  carried = entries.map(each => each.identifiers) + sightings.map(each => each.identifiers)
  all = Set.of(carried.flat_map(each => each.list())).keys().sorted_by(each => each.value[..])
  labels = List.filled_by(carried.size, row => Int(row))
  var model = Model { entries, sightings, ruled_shared, carried, labels }
  for identifier in all.filter(each => not cleared.has(each)) {
    if model.sign_of_sharing(identifier) is some(reason) { model.discounted[identifier] = reason }
  }

  for rank in 0..5 {
    rivals = all.filter(each => model.rank(each) == rank and not model.discounted.has(each))
    before = model
    for identifier in rivals {
      rows = model.carriers(identifier)
      contest: Reason? = if before.is_contested(identifier, rivals) { :contested } else { none }
      if (before.conflict(rows) else contest else model.conflict(rows)) is some(reason) {
        model.discounted[identifier] = reason
      } else {
        label = model.labels[rows[0]]
        for row in model.with_joined(rows) { model.labels[row] = label }
      }
    }
  }

  model
}

// The discounted identifiers that a row shares with an entry, or the contested ones that it shares
// with the entry's machine, unless their serials show them to be different.
fn Model.doubts(self, at: Size, row: Size) -> List<Identifier> {
  if @serials([at, row]).size > 1 { return [] }
  @carried[row].list().filter(each => {
    reason = @discounted.get(each) else return false
    holders: List<Size> = if reason == :contested { @with_joined([at]) } else { [at] }
    holders.any(holder => @carried[holder].list().has(each))
  })
}

// The values of one kind that these rows have, without the discounted ones.
fn Model.values(self, rows: [Size], kind: Kind) -> Set<Text> {
  Set.of(
    rows
      .flat_map(row => @carried[row].list())
      .filter(each => each.kind == kind and not @discounted.has(each))
      .map(each => each.value)
  )
}

fn Model.have_in_common(self, some_rows: [Size], other_rows: [Size], kind: Kind) -> Bool {
  @values(some_rows, kind).has_any(@values(other_rows, kind))
}

fn Model.is_doubtful(self, at: Size, row: Size) -> Bool {
  own = @with_joined([at]).filter(
    each => each == at
      or @have_in_common([each], [at], :serial)
      or @have_in_common([each], [at], :address)
  )
  if @have_in_common([row], own, :serial) { return false }
  [Kind.host, Kind.address].any(
    kind => not @values([row], kind).is_empty()
      and not @values(own, kind).is_empty()
      and not @have_in_common([row], own, kind)
  )
}

fn Model.is_unconfirmed(self, at: Size) -> Bool {
  registered = @entries[at]
  first_day = if registered.status == :retired and registered.retired_on is some(last) {
    max(2, last.day + 1)
  } else {
    2
  }

  counted = @rows_where(
    row => @sightings.get(row - @entries.size) is some(sighting)
      and first_day <= sighting.time.date.day <= 4
  )
  uses_dock = registered.is_dock
    and counted.any(
      row => @carried[row].addresses.any(address => registered.identifiers.addresses.has(address))
    )
  if uses_dock { return false }
  in_use = counted.filter(row => @labels[row] == @labels[at])
  if not in_use.is_empty() {
    return not registered.is_dock and in_use.all(row => @is_doubtful(at, row))
  }

  counted.any(
    row => @doubts(at, row).any(doubt => doubt.kind == :serial or @tags([row]).is_empty())
  )
}

// The entries that a sighting's machine may be. What used a dock isn't that dock.
fn Model.possible_entries(self, sighting: Size) -> List<Size> {
  own = @with_joined([@entries.size + sighting])
  @rows_where(
    at => at < @entries.size
      and own.any(
        row => @doubts(at, row)
          .any(doubt => not (@entries[at].is_dock and @discounted[doubt] == :dock))
      )
  )
}

// The last two are in other time zones, so that the order of dates isn't the order of moments.
table Clock | written: Str {
  date_only | ""
  morning   | " 09:00"
  east      | "T00:30:00+01:00"
  west      | "T23:00:00-08:00"
}

type Registered { drawn: DrawnEntry, retired_on: Several? }
type Scanned { marks: Marks, place: Place, day: Several, clock: Clock }
type RegisterRows = List<Registered> where it.size <= 5
type ScanRows = List<Scanned> where it.size <= 12

test "the discounts and the doubts are those of a slow model" (
  register: RegisterRows,
  scanned: ScanRows,
  ruled: Marks,
) {
  ruled_shared = examples.identifiers(each("", ruled.words())).list()
  docks = each(Docks.all)
  entries = List.filled_by(register.size, at => Entry {
    ..register[at].drawn.entry(at, docks),
    retired_on: register[at].retired_on.map(n => day(n)),
  })

  var sightings =
    scanned.map(row => seen(row.marks.words(), row.place.name, "0{row.day}{row.clock.written}"))
  scans.sort(edit sightings)
  period = days(2, 4)
  audit = audit_of(entries, sightings, period, ruled_shared)
  completed = Model(entries, sightings, ruled_shared).completed_register()
  expect audit.findings == audit_of(completed, sightings, period, ruled_shared).findings
  model = Model(completed, sightings, ruled_shared)
  expect Map.of_pairs(
    audit.fleet.discounted.map((identifier, discount) => (identifier, discount.reason))
  ) == model.discounted
  for finding in audit.findings {
    if finding.machine < entries.size {
      expect (finding.verdict is :unconfirmed(_)) == model.is_unconfirmed(finding.machine)
    } else {
      possible = model.possible_entries(finding.sightings[0])
      expect if finding.possible_entry is some(at) { possible.has(at) } else { possible.is_empty() }
    }
  }
}

// The JSON, as the tests read it back. It's declared apart from export.stet's own types, so that a
// slip in those doesn't change what's expected too.
import json { Json }
import ./identifiers { Kind }
import ./sharing { Reason }

pub data Document is Json {
  site: Text?,
  from: Text,
  to: Text,
  scanned_sites: List<Text>,
  findings: List<Found>,
  unidentified: List<Seen>,
  discounted: List<Discounted>,
  unused_decisions: List<Int>?,
}

pub fn Document.needs_attention(self) -> Bool {
  @findings.any(found => found.verdict.needs_attention and found.set_aside_by is none)
}

pub table Verdict | needs_attention: Bool {
  missing         | true
  unregistered    | true
  relocated       | true
  retired_in_use  | true
  unconfirmed     | true
  unpaired        | true
  not_scanned     | false
  untraceable     | false
  present         | false
  dormant         | false
}

pub data Found {
  verdict: Verdict,
  tag: Text?,
  registered_site: Text?,
  last_seen_site: Text?,
  possible_tag: Text?,
  sightings: List<Seen>,
  related: List<Seen>,
  set_aside_by: List<Int>?,
}

pub data Seen {
  line: Int,
  in_period: Bool,
  site: Text,
  serial: Text?,
  addresses: List<Text>,
  host: Text?,
}

pub data Discounted { kind: Kind, value: Text, reason: Reason }

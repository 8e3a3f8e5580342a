// A slow model of the rules under "One site at a time" in README.md, which runs/one_site.tests
// compares the program with. It cuts down the output of a run without --site.
import ./exported { Document, Found }

fn is_same(name: Text?, site: Str) -> Bool { name?.lower_ascii() == site.lower_ascii() }

fn concerns(found: Found, site: Str) -> Bool {
  if found.tag is none {
    return found.sightings.any(seen => seen.in_period and is_same(seen.site, site))
  }

  is_same(found.registered_site, site) or is_same(found.last_seen_site, site)
}

// Returns what the site's JSON should be, or none if the site should be refused.
pub fn document(whole: Document, site: Str) -> Document? {
  name = try whole.scanned_sites.first_where(each => is_same(each, site))
  Document {
    ..whole,
    site: name,
    scanned_sites: [name],
    findings: whole.findings.filter(found => concerns(found, site)),
    unidentified: whole.unidentified.filter(seen => is_same(seen.site, site)),
  }
}

// A table's columns are only as wide as the rows that it keeps.
pub fn unaligned(text: Str) -> List<Text> {
  text.lines().map(line => line.words().list().join(" "))
}

// Returns a section's items, each with the lines that are indented under it.
fn items_of(section: Str) -> List<Text> {
  var items = List<Text>()
  for line in section.lines()[1..] {
    if line.starts_with("    ") { items[items.size - 1].add("\n{line}") } else { items.push(line) }
  }

  items
}

fn is_kept(item: Str, title: Str, kept: Document, site: Str) -> Bool {
  if title is "Discounted identifiers" | "Ignored as placeholders or malformed"
      | "Unused decisions" {
    return true
  }

  // Every tag starts with T.
  if item.starts_with("  T") {
    return kept.findings.any(found => found.tag is some(tag) and item.starts_with("  {tag}:"))
  }

  item.lines().any(line => {
    line.contains(".csv:")
      and not line.ends_with("outside the period")
      and line.words().any(word => is_same(word, site))
  })
}

const counted: List<(Str, Str)> = [
  ("Missing", "missing"),
  ("Unregistered", "unregistered"),
  ("Relocated", "relocated"),
  ("Retired, but still seen", "retired in use"),
  ("Unconfirmed", "unconfirmed"),
  ("Not checked", "not checked"),
  ("In order", "in order"),
  ("Set aside", "set aside"),
]

// Returns the unaligned lines that the site's --all report should have, given its JSON.
pub fn report(whole: Str, kept: Document) -> List<Text> {
  site = kept.site else panic("the JSON is a site's")
  parts = whole.split_text("\n\n").map(part => "{part}")
  var sections = "", sizes = Map<Text, Size>()
  for section in parts[2..] {
    title = section.cut_text(" (").0
    items = items_of(section).filter(item => is_kept(item, title, kept, site))
    sizes[title] = items.size
    if not items.is_empty() {
      sections.add("\n{title} ({items.size})\n{items.join("\n")}\n")
    }
  }

  scans = parts[0].lines().filter(line => line.starts_with("Sites") or line.words().has(site))
  counts = counted.map(((title, words)) => "{sizes.get(title) else 0} {words}")
  unaligned("Report for {site}\n{scans.join("\n")}\n\n{counts.join(", ")}\n{sections}")
}

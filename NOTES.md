# Notes

## Rules that must always hold
1. Two sightings with different valid serial numbers are never called one machine, even through a
   chain of other matches.
2. No sighting is counted for two machines.
3. Nothing is called missing unless a scan of its site in the period could have found it. A check-in
   is never such a scan.
4. Nothing is called missing if it was seen during the period, as far as its identifiers can show.
   The rules below, and "Limits" in README.md, say where they can't.
5. A machine is never paired with two register entries, or with an entry that has another serial.
6. An identifier that proves to be shared or recycled, or is ruled to be shared, joins nothing.
7. The order of the rows and of the files doesn't change a finding.
8. No entry is reported as in use on doubtful sightings alone.
9. A finding is set aside only by decisions that fit it and haven't lapsed.
10. No decision but `shared` changes a verdict or its sightings, and no finding that's set aside is
    lost.
11. A site's report has every finding that concerns that site, and no other. Those are the entries
    that are registered there, the other entries that were last seen there in the period, and the
    machines with no entry that were seen there in the period.
12. `--site` only leaves things out. It changes no verdict, no finding's sightings, nothing that a
    decision does, and not the period.
13. A dock's address gives the same verdicts whether the register lists it or it's learned from a
    sighting with the dock's serial.
14. A placeholder or an IP address, given as a host name, never joins two sightings.

## Other rules
These add to README.md, which explains their terms.

### Reading the files
- A malformed row, an unknown status or a repeated tag stops the run. So does a period with no
  scans, a file that's given both as a scan and as check-ins, or the register given as either. An
  identifier that's ignored doesn't stop it, and is listed at the end of the report.
- Invisible marks, such as a zero-width space, are dropped from the files and from `--site`'s name,
  and a no-break space or the like is a plain one. A NUL or another control character isn't dropped.
- "Lost", "stolen", "disposed" and "decommissioned" mean retired. "Spare", "in stock", "in storage"
  and "in repair" mean stored. "In use", "in service" and "deployed" mean active.
- A word in `kind` ends at anything but a letter or a digit, and its case doesn't matter. So "USB-C
  Dock", "dock/hub" and "Laptop with dock" mark a dock, and "Docker host" doesn't. "DockingStation"
  marks one too.
- A time with no offset is in UTC, and a date alone is the start of its day, though never "the same
  moment" as another sighting. Which sighting is later goes by the moment, but whether it's in the
  period goes by the date that it was written with.

### Identifiers
- Serials are compared without case, but with their punctuation. Sites and tags ignore case too.
  Host names are compared without their domains, so printer.leeds.corp and printer.york.corp are one
  name.
- These are ignored too: an identifier's cell with no letter or digit, a serial that a spreadsheet
  has rounded (1.23457E+11 or 1,23457E+11), an address that's malformed, multicast or all zeros, an
  IP address in the `mac` column, and a host name that has a colon or whose domain spells out an IP
  address.
- A host name is a placeholder if the letters and digits before any of its dots, or all of them,
  spell one. So `n.a.corp` is one, and `nas.corp` and `pc.na.corp` aren't.

### Matching
- Until an identifier is discounted, it joins all the rows that have it, whatever else differs. So
  two addresses under one host name are one machine, a placeholder that the program doesn't know
  acts as a real serial, and an unregistered dock counts as its laptop's own address.
- A discounted identifier is discounted for all dates, and not just from when it changed hands. A
  discounted serial still keeps its sightings apart from those with any other serial. A sighting
  with no identifier left to trust belongs to no machine, and is listed by itself.
- An address has "passed between machines" if it was seen without a serial, and under two host names
  that are each either in the register and not retired, or the only name of some serial or address.
  It hasn't if all its sightings that have a name prove to be one machine without its help.
- Two identifiers of one rank that would give a sighting to different machines are both discounted,
  though only one need be shared. A long chain of addresses between two machines is cut at one link,
  chosen by the addresses' order.
- A dock learns addresses only by the serial that the register gives it, and two docks may learn the
  same one. A dock's finding lists the sightings of whatever used it, which still count for their
  own machines.

### Findings
- Sightings outside the period help to tell machines apart, and show when something was last seen.
  They never show equipment in use, or make it unregistered or relocated.
- An entry is known by its identifiers in the register, discounted or not, and by the undiscounted
  ones that its machine had on any date. A registered dock is known by the addresses among those
  alone, though a sighting of its serial or name shows it in use.
- Any row of a scan file scans the site that it names, and only those rows are counted under "Sites
  scanned". A site's scans could have found an entry if even one of their rows in the period has a
  valid identifier of a kind that it's known by, or if all those rows record scans that found
  nothing. A row of placeholders or of ignored cells does neither.
- An entry with no site is never missing or relocated. Stored equipment is never missing.
- An entry's own identifiers are those in the register, and those of its sightings, on any date,
  that have its registered serial or a registered address. A sighting of it without its own serial
  is doubtful if it has a host name and the entry has its own names, but not that one, or if it has
  addresses and the entry has its own, but none of those. Discounted identifiers are left out of all
  this, and no sighting is doubtful for a registered dock. If one sighting that shows an entry in
  use isn't doubtful, they all count.
- A discounted identifier can leave an entry unconfirmed, and not missing, only if the register
  lists it for that entry, or the entry was seen with it and lost it to another of its rank. So a
  laptop that's registered by its serial alone, and is now seen only under a recycled name or an
  address that was at two sites at once, can be missing, and unregistered too. An unregistered
  dock's next user can be missing as well, if it has lost its own address to a discount.
- If a machine may be several entries, the report names one. It goes by the machine's serial, then
  by its addresses, and then by its host names. Between two addresses or two names, it goes by the
  lower. Of the entries that this one identifier leads to, it names the last tag.
- If the latest sightings are a tie and one is at the registered site, that's where it was last
  seen, and it's not relocated. Other ties go to the last in order of identifiers, and then of site
  names. That sighting can be a doubtful one, or for a dock, one of whatever used it, but never one
  that's only "possibly this one". `lent` and `--site` go by its site.
- If retired equipment's last sighting isn't dated after its retirement, its finding first names the
  period's latest one that is. Ties go as they do for the last sighting.
- Unconfirmed findings make the exit code 1. Unchecked equipment doesn't, and nor does a sighting
  with no identifier to trust, even one with a serial that no entry has.

### Decisions and `--site`
- A decision has no start, so it covers any period that ends on or before its `until`. Decisions may
  repeat or overlap, and each one that fits is cited.
- A decision whose exact host name is ignored, such as `MacBook Pro` or `dhcp10-0-0-5`, stops the
  run. So does a `mac` cell that lists several values, or has two `*`, or only punctuation before
  its `*`. Any other value that ends in `*` is accepted for a guest, even if nothing could start so.
  A decision's cell that holds only a dash isn't empty.
- A discounted serial, or a discounted address that isn't private, such as a dock's, keeps a machine
  from matching `private`. A placeholder is no identifier, so `iphone*` doesn't match "iPhone".
- A `shared` value that only the register has still applies, and so does a dock's serial or name.
- A machine that may be an entry has a finding of its own. `checked` doesn't set that aside, and
  `--site` goes by where the machine was seen, and not by the entry's site.
- A guest that's allowed at one of its sites, but not at another, stands in the reports of both.
- With `--decisions`, the JSON has `unused_decisions` even if it's empty. Only a finding that's set
  aside has `set_aside_by`.
- If the period has no scans at all, the refusal names the `--site`.

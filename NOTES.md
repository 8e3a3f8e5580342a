# Notes

## Open questions
- **Should a decision still be accepted if its host name is ignored?** An exact value that's a
  placeholder stops the run, and that covers `MacBook Pro`, `n.a.` and `dhcp10-0-0-5`. So a `guest`
  or `shared` row with such a name has to be removed. It could instead be listed as unused.

## Rules that must always hold
1. Two sightings with different valid serial numbers are never called one machine, even through a
   chain of other matches.
2. No sighting is counted for two machines.
3. Nothing is called missing unless a scan of its site in the period could have found it. A check-in
   is never such a scan.
4. Nothing is called missing if it was seen during the period, as far as its identifiers can show.
   The rules below say where they can't.
5. A machine is never paired with two register entries, or with an entry that has another serial.
6. An identifier that proves to be shared or recycled, or is ruled to be shared, joins nothing.
7. The order of the rows and of the files doesn't change a finding.
8. No entry is reported as in use on doubtful sightings alone.
9. A finding is set aside only by decisions that fit it and haven't lapsed.
10. No decision but `shared` changes a verdict or its sightings, and no finding that's set aside is
    lost.
11. A site's report has every finding that concerns that site, and no other. Those are the entries
    that are registered there, the other entries that were last seen there in the period, and the
    machines with no entry that were seen there in the period.
12. `--site` only leaves things out. It changes no verdict, no finding's sightings, nothing that a
    decision does, and not the period.
13. A dock's address gives the same verdicts whether the register lists it or it's learned from a
    sighting with the dock's serial.
14. A placeholder or an IP address, given as a host name, never joins two sightings.

## Other rules
- A malformed row, an unknown status or a repeated tag stops the run. So does a period with no
  scans, even if it has check-ins, a file that's given both as a scan and as check-ins, or the
  register given as either.
- A malformed address or a placeholder for an identifier doesn't stop it, and is listed at the end
  of the report.
- Any row of a scan file scans the site that it names. A row of a `--check-ins` file scans none, and
  isn't counted under "Sites scanned". It's otherwise a sighting like any other, and helps to set
  the default period.
- An entry is known by its identifiers in the register, discounted or not, and by the undiscounted
  ones that its machine had on any date. A site's scans could have found it if one of their rows in
  the period has a valid identifier of a kind that it's known by, or if all those rows record scans
  that found nothing. A row of placeholders or of ignored cells does neither. If they couldn't, it's
  not checked. So one row with an address is enough, though the others have only an IP address.
- A registered dock is known by the addresses among those alone. So one with no address is missing
  only if its site's scans found nothing. A sighting of its serial or name still shows it in use.
- A dock learns addresses only by the serial that the register gives it, and from check-ins too. Two
  docks may learn the same one. Wherever these rules speak of an address in the register, a learned
  one counts, so a `shared` decision about it applies to nothing.
- An entry's own identifiers are those in the register, and those of its sightings, on any date,
  that have its registered serial or a registered address. A sighting of it without its own serial
  is doubtful if it has a host name and the entry has its own names, but not that one, or if it has
  addresses and the entry has its own, but none of those. Discounted identifiers are left out of all
  this, and no sighting is doubtful for a registered dock.
- An entry is unconfirmed if all the sightings that show it in use in the period are doubtful. If
  one isn't, they all count, so a doubtful one can still say where it was last seen.
- Sightings outside the period help to tell machines apart, and show when something was last seen.
  They never make equipment present, unregistered or relocated.
- An identifier's cell with no letter or digit, such as a dash, is a placeholder.
- Of the words for no value, only `N/A` is an empty site or `retired_on`. So `n.a.` and `none` are
  sites, and stop the run as dates.
- Invisible characters are dropped from the files and from `--site`'s name, and a no-break space or
  the like is a plain one.
- Serials are compared without case, but with their punctuation. Sites and tags ignore case too.
- Host names are compared without their domains, so printer.leeds.corp and printer.york.corp are one
  name. One that has a colon is ignored, as an IPv6 address, and so is one whose domain spells out
  an IP address.
- A host name is a placeholder if the letters and digits before any of its dots, or all of them,
  spell one. So `n.a.corp` is one, and `nas.corp` and `pc.na.corp` aren't.
- Multicast and all-zero addresses are ignored, and so is an IP address in the `mac` column.
- A serial that a spreadsheet has rounded, such as 1.23457E+11 or 1,23457E+11, is ignored.
- A time with no offset is in UTC, and a date alone is the start of its day, though never "the same
  moment" as another sighting. A sighting is in the period if the date that it was written with is.
- A discounted identifier is discounted for all dates, and not just from when it changed hands.
- A serial that proves to be shared stops joining sightings, but still keeps them apart from
  sightings with any other serial.
- A serial counts as cloned only if two rows have it at the very same moment. Otherwise two PCs with
  one serial are one machine, though their addresses and names differ. A placeholder that the
  program doesn't know acts the same.
- Two addresses under one host name are one machine, unless something shows the name to be shared.
- An unregistered dock counts as a laptop's own address until it proves to be shared. If its next
  user has lost its own address to a discount, that one is missing.
- An address has "passed between machines" if it was seen without a serial, and under two host names
  that are each either in the register and not retired, or the only name of some serial or address.
  It hasn't if all its sightings that have a name prove to be one machine without its help.
- Two identifiers of one rank that would give a sighting to different machines are both discounted,
  though only one need be shared. So a later sighting of either leaves the entry that was seen with
  it unconfirmed, and not missing, even if the register doesn't list that identifier.
- Any other discounted identifier leaves a doubt only if the register lists it. So a laptop that's
  registered by its serial alone, and is now seen only under a recycled name or an address that was
  at two sites at once, can be missing, and unregistered too.
- A long chain of addresses between two machines is cut at one link, chosen by the addresses' order.
- A sighting with no identifier left to trust belongs to no machine, and is listed by itself.
- If the latest sightings are a tie and one is at the registered site, that's where it was last
  seen, and it's not relocated. Other ties go to the last in order of identifiers, and then of site
  names.
- Which scan is later goes by the moment, with its offset, and not by the time as it's written.
- If retired equipment's last sighting isn't dated after its retirement, its finding first names the
  period's latest one that is. Ties go as they do for the last sighting.
- If a machine may be several entries, the report names one: by its most trusted identifier, and
  then the last tag.
- A word in `kind` ends at anything but a letter or a digit, and its case doesn't matter. So "USB-C
  Dock", "dock/hub" and "Laptop with dock" mark a dock, and "Docker host" doesn't. "DockingStation"
  marks one too.
- A dock's finding lists the sightings of whatever used it, which still count for their own
  machines.
- An entry with no site is never missing or relocated. Stored equipment is never missing.
- "Lost", "stolen", "disposed" and "decommissioned" mean retired. "Spare", "in stock", "in storage"
  and "in repair" mean stored. "In use", "in service" and "deployed" mean active.
- Unconfirmed findings make the exit code 1, unless they're set aside. Unchecked equipment doesn't,
  and nor does a sighting with no identifier to trust, even one with a serial that no entry has.
- A decision has no start, so it covers any period that ends on or before its `until`.
- `lent` goes by the site that the report gives as last seen, even if another ties with it.
- `checked` sets aside an entry's finding, and not that of a machine that may be the entry.
- A guest's sites include those of its check-ins.
- A discounted serial, or a discounted address that isn't private, such as a dock's, keeps a machine
  from matching `private`. A placeholder is no identifier, so `iphone*` doesn't match "iPhone".
- A `shared` value that only the register has still applies, and so does a dock's serial or name.
- Decisions may repeat or overlap, and each one that fits is cited.
- A decision's cell that holds only a dash isn't empty. A `mac` cell that lists several values is
  refused, and so is one with two `*`, or only punctuation before its `*`. Any other value that ends
  in `*` is accepted for a guest, even if nothing could start so, and is refused for `shared`.
- With `--decisions`, the JSON has `unused_decisions` even if it's empty. Only a finding that's set
  aside has `set_aside_by`.
- `--site` goes by the site that the whole report gives as last seen, even if another ties with it.
  A doubtful sighting can be that one, and for a dock, so can a sighting of whatever used it.
- A check-in at a site counts as being seen there for `--site`, and one with no identifier to trust
  is listed in that site's report.
- An entry that may only have been seen at another site, under a discounted identifier, isn't in
  that site's report.
- A machine that may be an entry goes by where it was seen, and not by that entry's site.
- A guest that's allowed at one of its sites, but not at another, stands in the reports of both.
- If the period has no scans at all, the refusal still names the `--site`.

# Notes

## Open questions
SPEC.md is a brief, so these were decided without the owner.

- **What counts as scanning a site?** Any scan row in the period that names the site. So one laptop
  that checks in from an unscanned office makes the rest of that office's equipment missing.
- **Is a serial that proves to be shared still valid?** It stops joining sightings, but it still
  keeps them apart from sightings with any other serial. That is the safer reading of rule 1.
- **Do sightings outside the period count?** They help to tell machines apart, and show when
  something was last seen. They never make equipment present, unregistered or relocated.
- **Should an entry be missing if the scans don't report its kind of identifier?** It is today. An
  entry with only a serial, at a site whose scans give only addresses, is missing, and its machine is
  unregistered.
- **Are two addresses under one host name one machine?** They are, unless something shows the name
  to be shared, since a laptop has a wired and a wireless address. So a laptop is in order if its
  unregistered replacement takes its name and reports no serial, and only `--all` shows "matched by
  host name". printer.leeds.corp and printer.york.corp are one name too. A name could instead leave
  an entry unconfirmed when the address isn't the registered one.
- **Should a dock count as a laptop's own address until it proves to be shared?** It does. If a
  stolen laptop's dock is later used by a guest that reports no serial and no address of its own, the
  laptop is in order. If the dock's next user has lost its own address to a discount, that one is
  missing. Registering docks prevents both. Addresses that aren't in the register could instead give
  only "unconfirmed".
- **Should a shared identifier that only the scans tie to an entry leave a doubt?** It doesn't. If
  the register has only a laptop's serial, and it's now seen only under a recycled name, or an
  address that was at two sites at once, it's missing, and may be unregistered too. The alternative
  would make a stolen laptop unconfirmed whenever a dock that it once used is seen.
- **Should a serial count as cloned without two rows at the very same moment?** It doesn't. Two PCs
  with one serial are one machine if they're scanned a second apart or by date alone, though their
  addresses and names differ. So the second is unreported, or is missing if it's registered without
  the serial. A placeholder that the program doesn't know acts the same. Two entries' addresses could
  instead outweigh a serial.
- **Should a sighting with no identifier to trust make the exit code 1?** It doesn't, since a dock
  alone gives one. But it can be a move or a stranger, even one with a serial that no entry has.
- **Which words and headings should be understood?** Only "dock" and "docking station" mark a dock,
  so a "USB-C dock" can be missing while it's in use. Only one column of addresses is read, so a
  "Wireless MAC" beside "MAC" is ignored. Neither gives a warning.

## Rules that must always hold
1. Two sightings with different valid serial numbers are never called one machine, even through a
   chain of other matches.
2. No sighting is counted for two machines.
3. Nothing is called missing unless its site was scanned during the period.
4. Nothing is called missing if it was seen during the period, as far as its identifiers can show.
   The questions above say where they can't.
5. A machine is never paired with two register entries, or with an entry that has another serial.
6. An identifier that proves to be shared or recycled joins nothing.
7. The order of the rows and of the files doesn't change a finding.

## Other rules
- A malformed row, an unknown status or a repeated tag stops the run. So does a period with no scans,
  or naming the register as a scan.
- A malformed address or a placeholder doesn't stop it, and is listed at the end of the report.
- A cell with no letter or digit, such as a dash, is a placeholder.
- Invisible characters are dropped from both files, and a no-break space or the like is a plain one.
- Serials are compared without case, but with their punctuation. Sites and tags ignore case too.
- Host names are compared without their domains. One that spells out an IP address is ignored.
- Multicast and all-zero addresses are ignored, and so is an IP address in the `mac` column.
- A serial that a spreadsheet has rounded, such as 1.23457E+11 or 1,23457E+11, is ignored.
- A time with no offset is in UTC, and a date alone is the start of its day, though never "the same
  moment" as another sighting. A sighting is in the period if the date that it was written with is.
- A discounted identifier is discounted for all dates, and not just from when it changed hands.
- An address has "passed between machines" if it was seen without a serial, and under two host names
  that are each either in the register and not retired, or the only name of some serial or address.
  It hasn't if all its sightings that have a name prove to be one machine without its help.
- Two identifiers of one rank that would give a sighting to different machines are both discounted,
  though only one need be shared. So a later sighting of either leaves the entry that was seen with
  it unconfirmed, and not missing, even if the register doesn't list that identifier.
- A long chain of addresses between two machines is cut at one link, chosen by the addresses' order.
- A sighting with no identifier left to trust belongs to no machine, and is listed by itself.
- If the latest sightings are a tie and one is at the registered site, that's where it was last seen,
  and it's not relocated. Other ties go to the last in order of identifiers, and then of site names.
- Which scan is later goes by the moment, with its offset, and not by the time as it's written.
- If a machine may be several entries, the report names one: by its most trusted identifier, and
  then the last tag.
- A dock's finding lists the sightings of whatever used it, which still count for their own machines.
- An entry with no site is never missing or relocated. Stored equipment is never missing.
- "Lost", "stolen", "disposed" and "decommissioned" mean retired. "Spare", "in stock", "in storage"
  and "in repair" mean stored. "In use", "in service" and "deployed" mean active.
- Unconfirmed findings make the exit code 1. Unchecked equipment and unidentified sightings don't.

# Notes

## Open questions
SPEC.md is a brief, so these were decided without the owner.

- **What counts as scanning a site?** Any scan row in the period that names the site. So one laptop
  that checks in from an unscanned office makes the rest of that office's equipment missing.
- **Is a serial that proves to be shared still valid?** It stops joining sightings, but it still
  keeps them apart from sightings with any other serial. That is the safer reading of rule 1.
- **Do sightings outside the period count?** They help to tell machines apart, and show when
  something was last seen. They never make equipment present, unregistered or relocated.

## Rules that must always hold
1. Two sightings with different valid serial numbers are never called one machine, even through a
   chain of other matches.
2. No sighting is counted for two machines.
3. Nothing is called missing unless its site was scanned during the period.
4. Nothing is called missing if it was seen during the period.
5. A machine is never paired with two register entries, or with an entry that has another serial.
6. An identifier that proves to be shared or recycled joins nothing.
7. The order of the rows and of the files doesn't change a finding.

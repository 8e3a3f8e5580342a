Sites scanned from 2027-01-01 to 2027-01-05
  Leeds  2 days  4 sightings
  York   2 days  3 sightings

1 missing, 1 unregistered, 1 relocated, 1 retired in use, 0 unconfirmed, 1 not checked, 3 in order

Missing (1)
  PC-01 (Front desk): registered at York, but no scan in the period found it
    scans.csv:2  2026-12-14 09:00  York  CZC001 00:1b:21:00:00:01 reception  matched by serial, outside the period
    scans.csv:5  2027-01-04 09:00  York  CZC777 00:1b:21:00:00:77 reception  another machine

Unregistered (1)
  serial CZC777: last seen at York on 2027-01-04
    scans.csv:5  2027-01-04 09:00  York  CZC777 00:1b:21:00:00:77 reception

Relocated (1)
  LT-03 (Cat's laptop): registered at Leeds, but last seen at York on 2027-01-05
    scans.csv:4  2027-01-04 09:00  Leeds  PF1A03 3c:22:fb:00:00:03 lt-cat  matched by serial
    scans.csv:7  2027-01-05 09:00  York   3c:22:fb:00:00:03                matched by address

Retired, but still seen (1)
  PC-02 (Old server): retired on 2026-11-30, but last seen at York on 2027-01-05
    scans.csv:8  2027-01-05 09:00  York  00:1b:21:00:00:02  matched by address

Not checked (1)
  PR-01 (Printer): registered at Bath, which wasn't scanned

Sightings with no identifier to trust (1)
  scans.csv:9  2027-01-05 14:00  Leeds  80:6d:97:00:00:09

Discounted identifiers (2)
  address 80:6d:97:00:00:09 passed between machines with different host names
  host name reception goes with more than one serial

Ignored as placeholders or malformed (1)
  serial "To Be Filled By O.E.M.", 1 time

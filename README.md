# Assets Against the Scan

`assetscan` reconciles an equipment register with discovery scan results. It groups sightings into
machines, pairs those with register entries, and reports missing, unregistered, relocated and
supposedly retired equipment, with the sightings behind each finding.

    stet build -o tmp/assetscan
    tmp/assetscan example/register.csv example/scans.csv --from 2027-01-01

[example/report.txt](example/report.txt) is the report on those files.

    assetscan REGISTER SCAN... [--from DATE] [--to DATE] [--all] [--json]

The period includes both dates, and by default covers every scan. A finding lists the period's five
latest sightings. `--all` lists all of them, and the equipment that's in order too, and `--json`
prints everything as JSON.

The exit code is 0 if nothing needs attention, 1 if something does, 2 if the input can't be used,
and 3 if the report couldn't be written. A million sightings take about 7 seconds and 800 MB.

## The files
Both kinds are UTF-8 CSV, with headings. Case and punctuation in a heading don't matter, common
ones such as "Asset tag" and "MAC address" are understood, and other columns are ignored. Each file
needs at least one of the columns `serial`, `mac` and `hostname`, and a `mac` cell may list several.

| File | Column | |
|-|-|-|
| Register | `tag` | Unique to the entry |
| | `site` | May be empty |
| | `status` | `active`, `stored` or `retired` |
| | `retired_on`, `description` | Optional |
| | `kind` | Optional. A `dock` is found wherever its address is, whichever laptop used it |
| Scan | `time` | `2027-01-04`, `2027-01-04 09:30` or `2027-01-04T09:30:00+01:00` |
| | `site` | A row with only a time and a site records a scan that found nothing |

## Matching
Identifiers are followed in order of trust: serials, addresses in the register, addresses seen with
a serial, other addresses, and then host names. Placeholders such as "To Be Filled By O.E.M." and
"localhost" are ignored. An identifier is discounted, and joins nothing, if:

- it would join two serials or two register entries, directly or through other matches
- it and another of its rank would give a sighting to different machines
- it was at two sites at the same moment, in rows that otherwise differ
- it's a serial that had two host names at the same moment
- it's an address that passed between machines with different host names, or a registered dock's.

| The report says | When |
|-|-|
| Missing | Active equipment wasn't seen in the period, though its site was scanned |
| Unregistered | A machine that was seen in the period has no entry |
| Relocated | Its last sighting in the period was at another site |
| Retired, but still seen | It was seen in the period, and after `retired_on` if that's given |
| Unconfirmed | An entry and a sighting share only a discounted identifier, and could be one machine |
| Not checked | It wasn't seen, but its site wasn't scanned or it has no usable identifier |

## What's proved and what's tested
These are proved of every result that the report is written from:

- No machine has two sightings with different valid serials, however the matches chain.
- No sighting belongs to two machines.
- Each register entry has a machine to itself, none of whose sightings has a different serial.
- Equipment is called missing only if a scan in the period names its site, and none of its machine's
  sightings is in the period.

These are only tested: reading the files, including which serials are valid and which site names
are the same; that sightings which match do get joined; which identifiers are discounted; that
equipment which is really missing is reported; the other kinds of finding; that the order of rows
doesn't change a finding; and the printed report. The tests include generated registers and scans,
a slow model of the joining, and a made-up company of 10,000 laptops whose true state is known.

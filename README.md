# Assets Against the Scan

`assetscan` is a command for an IT team. It compares the equipment that the company owns with what
has really been connected to its network. It reports what's missing, unregistered, relocated or
supposedly retired, and shows the evidence for each.

It reads two kinds of CSV file. The **register** says what the company owns, and each of its rows is
an **entry**. A **scan** file has the results of discovery scans, and each of its rows is a
**sighting** of something at one site and time. Both describe equipment by its **identifiers**,
which are its serial number, its adapter (MAC) addresses and its host name.

The program groups the sightings into **machines** by their identifiers, and pairs the machines with
entries. Names get reused and docks pass between laptops, so an identifier that proves to be shared
is **discounted**, which means that it no longer joins anything. What the report says about one
entry, or about a machine that has none, is a **finding**. The days that it covers are the
**period**.

## An example
This register is example/register.csv:

    tag,description,serial,mac,hostname,site,status,retired_on
    LT-01,Ann's laptop,PF1A01,3c:22:fb:00:00:01,lt-ann,Leeds,active,
    LT-02,Bob's laptop,PF1A02,3c:22:fb:00:00:02,lt-bob,Leeds,active,
    LT-03,Cat's laptop,PF1A03,3c:22:fb:00:00:03,lt-cat,Leeds,active,
    LT-04,Spare laptop,PF1A04,,,Leeds,stored,
    PC-01,Front desk,CZC001,,reception,York,active,
    PC-02,Old server,CZC002,00:1b:21:00:00:02,files,,retired,2026-11-30
    PR-01,Printer,VNB001,00:80:77:00:00:01,,Bath,active,

These scans are example/scans.csv:

    time,site,serial,mac,hostname
    2026-12-14 09:00,York,CZC001,00:1b:21:00:00:01,reception
    2027-01-04 09:00,Leeds,PF1A01,80:6d:97:00:00:09,lt-ann.corp.example
    2027-01-04 09:00,Leeds,PF1A03,3C-22-FB-00-00-03,lt-cat.corp.example
    2027-01-04 09:00,York,CZC777,00:1b:21:00:00:77,reception
    2027-01-05 09:00,Leeds,,80:6d:97:00:00:09,lt-bob.corp.example
    2027-01-05 09:00,York,,3c:22:fb:00:00:03,
    2027-01-05 09:00,York,To Be Filled By O.E.M.,00:1b:21:00:00:02,
    2027-01-05 14:00,Leeds,,80:6d:97:00:00:09,

From the top of the project, build the program and run it on those files:

    stet build -o tmp/assetscan
    cd example
    ../tmp/assetscan register.csv scans.csv --from 2027-01-01

It prints this report, and exits with 1 because something needs attention:

    Sites scanned from 2027-01-01 to 2027-01-05
      Leeds  2 days  4 sightings
      York   2 days  3 sightings

    1 missing, 1 unregistered, 1 relocated, 1 retired in use, 0 unconfirmed, 1 not checked, 3 in order

    Missing (1)
      PC-01 (Front desk): registered at York, but no scan in the period found it
        scans.csv:2  2026-12-14 09:00  York  CZC001 00:1b:21:00:00:01 reception  matched by serial, outside the period
        scans.csv:5  2027-01-04 09:00  York  CZC777 00:1b:21:00:00:77 reception  another machine

    Unregistered (1)
      serial CZC777: last seen at York on 2027-01-04
        scans.csv:5  2027-01-04 09:00  York  CZC777 00:1b:21:00:00:77 reception

    Relocated (1)
      LT-03 (Cat's laptop): registered at Leeds, but last seen at York on 2027-01-05
        scans.csv:4  2027-01-04 09:00  Leeds  PF1A03 3c:22:fb:00:00:03 lt-cat  matched by serial
        scans.csv:7  2027-01-05 09:00  York   3c:22:fb:00:00:03                matched by address

    Retired, but still seen (1)
      PC-02 (Old server): retired on 2026-11-30, but last seen at York on 2027-01-05
        scans.csv:8  2027-01-05 09:00  York  00:1b:21:00:00:02  matched by address

    Not checked (1)
      PR-01 (Printer): registered at Bath, which wasn't scanned

    Sightings with no identifier to trust (1)
      scans.csv:9  2027-01-05 14:00  Leeds  80:6d:97:00:00:09

    Discounted identifiers (2)
      address 80:6d:97:00:00:09 passed between machines with different host names
      host name reception goes with more than one serial

    Ignored as placeholders or malformed (1)
      serial "To Be Filled By O.E.M.", 1 time

Under each finding are the sightings behind it, each with its file and line. A new PC has taken the
front desk's name, but it has another serial, so the old one is missing and the new one is
unregistered. Ann and Bob used the same dock, so its address is discounted, and their laptops are
found by a serial and by a name. The printer isn't called missing, because nobody scanned Bath.

## Running it
    assetscan REGISTER SCAN... [--check-ins FILE]... [--decisions FILE]
              [--site NAME] [--from DATE] [--to DATE] [--all] [--json]

- `--from` and `--to` give the period's first and last days. By default, it covers every sighting.
- `--all` lists all of a finding's sightings, and not just the period's five latest. It also lists
  the equipment that's in order.
- `--json` prints everything as JSON.
- `--check-ins` goes before each file of **check-ins**, which are from machines that reported in by
  themselves. It's written like a scan file, and its rows are sightings like any others, but they
  scan no site. So one laptop that reports in from Bath doesn't make the rest of Bath missing.
- `--decisions` gives a file of **decisions**, which record what you've already looked into. See
  [Decisions](#decisions).
- `--site` reports on one site. See [One site at a time](#one-site-at-a-time).

The exit code is 0 if nothing needs attention, 1 if something does, 2 if the input can't be used,
and 3 if the report couldn't be written.

A million sightings take up to about 7 seconds and 800 MB, or 1.3 GB as JSON. It can take half as
long again if machines were renamed. Thousands of decisions add little to that.

## The files
The register and the scan files are UTF-8 CSV, with headings. Case and punctuation in a heading
don't matter, common ones such as "Asset tag" and "MAC address" are understood, and other columns
are ignored.

Each file needs at least one of the columns `serial`, `mac` and `hostname`, and a `mac` cell may
list several addresses. Columns headed Wireless, Wi-Fi, WLAN, Wired, Ethernet or LAN, and then "MAC"
or "MAC address", hold addresses too, beside `mac` or in its place. Others, such as "Switch MAC",
are ignored. These are the remaining columns:

| File | Column | What it holds |
|-|-|-|
| Register | `tag` | The entry's own label, which no other entry may have |
| | `site` | Where the equipment should be. It may be empty |
| | `status` | `active`, `stored` or `retired` |
| | `retired_on` | The last day that retired equipment may be connected. It's optional |
| | `description` | Words to show beside the tag. It's optional |
| | `kind` | The word "dock", "docks" or "docking" marks a **registered dock**. It's optional |
| Scan | `time` | `2027-01-04`, `2027-01-04 09:30` or `2027-01-04T09:30:00+01:00`. Seconds and the offset are each optional |
| | `site` | Where the scan was made |

A scan's row with only a time and a site records a scan that found nothing. **Every other cell of
such a row has to be empty,** in ignored columns too. Any other row without identifiers, such as one
with only an IP address, is a sighting with none to trust. Even a remark such as "nothing found" has
this effect, so equipment that's missing can be left as not checked.

Under the register's `site` and `retired_on`, a cell with no letter or digit, or `N/A` in any case,
is empty. No other word is, so `NA`, `n.a.` and `none` are sites, and stop the run as dates. In a
scan or a check-in, an empty site stops the run, and so does a dash or `N/A`.

## Matching
Identifiers are followed one **rank** at a time, from the most trusted to the least. The ranks are
serials, addresses in the register, addresses seen with a serial, other addresses, and host names.

A **placeholder** is a value that names no one machine, such as "To Be Filled By O.E.M." or
"localhost". It's ignored. A host name that's a placeholder, with or without a domain, is one
whatever its case, spaces and punctuation, as `n.a.` and `MacBook Pro` are.

A host name that's made from an IP address, such as `dhcp10-0-0-5.corp`, is ignored too. That's any
name with four whole runs of digits in a row, each from 0 to 255, and one dot, dash or underscore
between each and the next. **This catches a real name such as `lab2-1-14-3` too,** so a PC that's
seen only by such a name can be missing or not checked.

An identifier is discounted, and joins nothing, if:

- it would join two serials or two register entries, directly or through matches that are at least
  as trusted
- it and another of its rank would give a sighting to different machines
- it was at two sites at the same moment, in rows that otherwise differ
- it's a serial that had two host names at the same moment
- it's an address that passed between machines with different host names, or a registered dock's
- a decision says that it's shared.

A registered dock is found wherever its address is, whichever laptop used it, so scans of only
serials or names leave it not checked. An address that was seen with its serial, on any date, counts
just as if the register listed it for that dock. That doesn't apply if the serial is discounted, or
the register gives the address to another entry.

## Findings
A sighting shows an entry **in use** if it's in the period, and for retired equipment, after
`retired_on` if that's given. A sighting is **doubtful** if it lacks the entry's own serial, and has
another name or address than the entry's own. Those are the ones in the register, and the ones seen
with its registered serial or a registered address. [NOTES.md](NOTES.md) has the exact rule, and the
other fine points.

| The report says | When |
|-|-|
| Missing | Active equipment wasn't seen in the period, though a scan of its site could have found it |
| Unregistered | A machine that was seen in the period has no entry |
| Relocated | The equipment's last sighting in the period was at another site |
| Retired, but still seen | A sighting shows retired equipment in use |
| Unconfirmed | A sighting could be the entry's, but only a discounted identifier says so, or all that show it in use are doubtful. A machine that may be the entry is listed here too |
| Not checked | Active equipment wasn't seen, but it has no site or no usable identifier, its site wasn't scanned, or the scans there don't report its kinds of identifier |
| In order | None of these applies |

## Decisions
`--decisions FILE`, given once at most, records what you've already looked into. Most decisions
**set aside** a finding, so that it no longer needs attention. The file is read like the others, and
has a `decision` column and any of `tag`, `serial`, `mac`, `hostname`, `site`, `until` and `note`.
Words and tags ignore case. Any decision may have a note and an `until` date. It **lapses**, and
does nothing, if the period ends after that date.

    decision,tag,mac,hostname,site,until,note
    away,LT1,,,,2027-03-31,On leave
    lent,LT3,,,York,,Covering reception
    guest,,private,,Leeds,,Phones
    guest,,,acme-*,,2027-01-31,Auditors
    shared,,80:6d:97:00:00:09,,,,Hot desk

| Decision | Has | What it does |
|-|-|-|
| `away` | A tag | Sets the entry aside if it's missing |
| `lent` | A tag and a site | Sets it aside if it's relocated, and was last seen at that site |
| `kept` | A tag | Sets it aside if it's retired, but still seen |
| `checked` | A tag | Sets it aside if it's unconfirmed |
| `guest` | One serial, address or host name, and perhaps a site | Allows a machine with no entry at that site, or else at all of them. The machine is set aside if it's allowed wherever it was seen in the period |
| `shared` | One exact serial, address or host name | Discounts that before any matching, unless it's a registered dock's address or no row has it |

A guest matches a machine by its sightings on any date:
- An exact value matches if the machine had it, and it isn't discounted.
- A value that ends in `*` matches if the machine had one that starts so, discounted or not. Case is
  ignored, and in an address so is punctuation. The `*` doesn't reach into a host name's domain,
  since names are compared without theirs. So `acme-7.example*` matches nothing.
- `private`, under `mac`, matches if the machine had no serial, and had addresses, all with 2, 6, A
  or E as their second digit.
- Only an exact value matches a machine that may be a registered entry.

**Any machine can hide behind a private address.** Whoever uses a device can give it one, so
`private` sets aside an intruder's laptop as readily as a visitor's phone. Give it a site or a date
where you can, and look over what it covers with `--all`.

A finding that's set aside leaves its section and its count, and doesn't make the exit code 1.
`--all` lists it under "Set aside", with each decision that fits it. In the JSON it keeps its
verdict, and `set_aside_by` gives those decisions' lines. The report ends with the decisions that
have lapsed or apply to nothing, whose lines are `unused_decisions` in the JSON. They don't affect
the exit code.

A decision stops the run, even if it has lapsed, if its word is unknown, if it lacks a cell that it
needs or has one that it can't, or if it has a bad date, an exact value that's malformed or a
placeholder, or `*` alone.

## One site at a time
`--site NAME`, given once at most, reports on one site and leaves the others out. The name ignores
case. The report begins with a line such as "Report for Leeds", and has only:

- entries that are registered at that site
- other entries, with another site or none, that were last seen there in the period
- machines with no entry that were seen there in the period.

The counts, "Set aside" and the exit code go by those alone. "Sites scanned" and "Sightings with no
identifier to trust" have only that site. The JSON is limited in the same way, and begins with
`site`.

Still give it every site's files. Each finding is as the whole report has it, with its sightings at
other sites too. So are the period, the order of the findings, and the lists of discounted
identifiers, ignored values and unused decisions.

A site that has no scan in the period is refused, so that a slip in typing doesn't look like good
news. Check-ins alone aren't a scan.

**An entry with no site is in no site's report unless it was seen in the period.** A finding that
only concerns sites with no scan, such as a stranger that checked in from one, isn't in any either.
Look at the whole report for those.

## Limits
The program is known to mislead in these cases.

**Something that needs attention can look in order:**
- A cloned serial can go unnoticed. Two PCs that have it are one machine, unless they were scanned
  at the very same moment.
- An unregistered dock still stands for its laptop if its next user gives no name, or if the laptop
  has no name of its own to compare. It can do so too if either laptop was renamed. So a stolen
  laptop can be in order. Registering docks by address prevents this, and so does registering them
  by a serial that's seen with the address.
- A dock that's registered by name alone can still hide its user, whose sightings on its address are
  taken for the dock's own. So can one whose address is seen with its name, but never its serial.
  Two docks that have one address are both in order on a single sighting.
- A replacement that takes a PC's name still stands for it if either has no address to compare, and
  their serials don't tell them apart. A stranger with a laptop's name can hide that laptop's move,
  and a stolen laptop that comes back under another entry's name can be taken for that entry.
- A host name ends at its first dot, so `j.jones-laptop` puts `j.smith-laptop` in order.
- A common name that isn't a known placeholder, such as `iMac` or `Galaxy-S21`, joins different
  machines. A `guest` decision about one of them then sets aside the others.
- A site's report doesn't name another site's entry that was seen there only under a discounted
  identifier, and can exit with 0. Look at the whole report too.
- Other columns are ignored, so a scan's row is a sighting though it says "offline", and a decision
  whose date is under "Expires" never lapses. An active entry's `retired_on` is ignored too.
- Two ditto marks (`"`) in one column quote all that's between them, so those rows vanish.

**Equipment that's there can look missing or out of place:**
- `--check-ins dir/*.csv` takes only the first file for check-ins, and the rest for scans. So one
  laptop that reports in from Bath makes the rest of Bath missing. Repeat the option for each file.
- A NUL or another control character that pads a serial or a host name isn't dropped, so that value
  doesn't match the register's. Nor do `CORP\PC1` and `PC1$` match `pc1`.
- A junk serial in the register, such as `#REF!`, is taken for a real one. Its PC is then both
  missing and unregistered, though its address and name match.
- A PC that takes another entry's name can be missing, while the other is said to be in use.
- If a file has both "MAC" and "MAC address", only "MAC" is read.
- A site that's written with an extra space inside its name, or as both "İzmir" and "İZMİR", is two
  sites. The kind "Laptop (no dock)" marks a dock. A serial looks cloned if one source cuts its host
  name short and another, at the same moment, doesn't.

**A whole run can go wrong:**
- Without `--to`, one wrong clock ends the period. A check-in that's dated 2037 lapses every
  decision with an earlier `until`, and says where its laptop was last seen, which can hide a move.
- The separator is guessed, and commas or semicolons inside a quoted cell of several lines can spoil
  the guess in a short file. A valid register is then refused with "there's no tag column".
- A scan file that's given twice has its sightings counted and listed twice.
- It's slow if hundreds of docks have one address, or one machine has hundreds of addresses.

## What's proved and what's tested
These promises are proved for every register and every set of sightings:

1. Two sightings with different valid serials are never one machine, however the matches chain.
2. No sighting belongs to two machines.
3. Each entry has one finding, and so does each other machine that was seen in the period.
4. Equipment is called missing only if its site was scanned in the period, and never if its
   registered serial was seen then. A check-in is no scan.
5. A machine is never called unregistered if the register has its serial.
6. An entry's finding is set aside only by a decision that names its tag and hasn't lapsed.

**The proofs start from the rows as they were read, and end at the findings that the report is
written from.** So reading the files, deciding which values are valid, writing the report or the
JSON, and choosing the exit code are only tested. The proofs don't show that a machine in the report
is one real machine, since an identifier that's shared, but never proves to be, still joins its
sightings. "Limits" above has the cases. Nor do they say anything of a run that crashes: indexes,
and a few assumptions that are written as `require` or `panic`, are checked as the program runs.

`stet prove --thorough` checks the proofs, and `stet test --thorough --scripts` runs the tests. The
rest of this page gives the details, in which a row is an entry or a sighting.

### What else is proved
The exact words are in src/machine_rules.stet, src/finding_rules.stet, src/coverage.stet,
src/confirmation.stet, src/docks.stet, src/outcome_rules.stet and src/scope.stet.

**Proved of the machines:**
- Before any matching, a dock gains just the addresses that were seen with its registered serial and
  that no entry lists, unless that serial is held to be discounted. Nothing else in the rows
  changes, and all that follows is proved of the register with those addresses in it.
- Any sighting that has an identifier left to trust belongs to a machine.
- Each register entry has a machine to itself, none of whose sightings has a different serial.
- Rows are one machine exactly when a chain of identifiers that aren't discounted ties them.
- An identifier that's ruled to be shared is discounted, if any row has it.
- Any other is discounted only if one of these holds, which isn't always enough:
  - it's a registered dock's address
  - it was seen at two sites at once
  - it's an address that was seen with two host names, or a serial that had two at once
  - it leads to two serials or two entries, through identifiers of its kind or a more trusted one.

**Proved of the findings:**
- A finding's own sightings are exactly its machine's, in order of time. A dock's also include every
  sighting of its addresses, though those belong to other machines or to none.
- Equipment is called missing only if its site's scans in the period reported a kind of identifier
  that it's known by, or found nothing. It's known by its identifiers in the register, and by the
  undiscounted ones that it was seen with, but a dock by its addresses alone. "Found nothing" means
  that every row was read as having only a time and a site. Reading that from its cells is only
  tested.
- Missing equipment has no sighting of its own in the period.
- An entry's **clues** are its identifiers in the register, and any that it was seen with and lost
  because another of that rank disagreed. If a clue to missing equipment was seen in the period,
  that sighting went to a machine with another serial or another entry. A host name can be all that
  ties the sighting to the other entry, so a PC that takes another's name can be missing though its
  address was seen.
- No entry is said to be in use, whether in order, relocated or retired, unless a sighting that
  isn't doubtful shows it so. If some show it in use, it's unconfirmed just when all are doubtful.
- An entry is missing, relocated, retired but still seen, not checked or in order just when the
  table under "Findings" and NOTES.md say, unless it's unconfirmed. If none of its sightings shows
  it in use, it's unconfirmed only if one of its clues is discounted, and was seen at a time that
  would show it in use. A finding that's unconfirmed or not checked holds the right one of these
  reasons.
- A machine with no entry that was seen in the period is unregistered, unless it has a discounted
  clue to an entry, which the finding then names.
- The period holds just the scans and check-ins from `--from` to `--to`, and there's a period just
  when one of them is a scan. Sorting loses no sighting, and they reach the matching in order of
  their moments.

**Proved of the decisions:**
- A finding is set aside just when a decision that hasn't lapsed fits it, and for a machine with no
  entry, such decisions allow each site where it was seen in the period. It's given all the
  decisions that fit it and haven't lapsed, and no others.
- The machines and findings are worked out from the rows, the period and the `shared` values that
  haven't lapsed. The other decisions only mark findings afterward, and can't change or remove one.
- A decision is unused just when it has lapsed or does nothing. A `shared` does nothing if no row
  has its value, or that's a registered dock's address. Any other does nothing if it fits no finding
  that's set aside.

**Proved of `--site`:**
- The findings that are chosen for a site are just those listed under "One site at a time",
  unchanged and in the same order. Without `--site`, they're all chosen.
- Each is of equipment that's registered at the site or was seen there in the period. If all of a
  finding's sightings in the period are at the site, and it has some, it's chosen.
- A site is accepted just when it has a scan in the period.

### What's only tested
Several tests compare the program with a slow model, which is a plain second version of its rules.
Those are in src/matching_model.tests, src/decisions_model.tests and src/site_model.tests. The tests
in src/main.tests and src/runs/ run the whole command, and the scripts in test/ run the built
program.

- Reading the files, including headings, times, which kinds are docks, which serials and host names
  are valid and which site names are the same. So is marking the rows of a `--check-ins` file as
  check-ins, and refusing a file that's given in two roles.
- Reading and refusing decisions, including how case and punctuation are ignored in them.
- The date that the period ends on, which says whether a decision has lapsed. The proof covers only
  which rows are in the period.
- Which site is "last seen" when the latest sightings tie. `lent` and `--site` both go by that site.
- What the decisions do to the JSON, the `--all` report and the exit code, and the order that
  they're cited in. Whole runs on generated rows and decisions are compared with a slow model.
- That a site's report, JSON and exit code go by the findings that were chosen, and all else that
  `--site` does to them. Whole runs on generated rows are compared with a slow model. Refusing a
  second `--site`, and keeping the ignored values, have only examples.
- Just which identifiers are discounted, and just when one leaves a finding unconfirmed. Both are
  compared with a slow model on generated rows, and so are the doubtful sightings.
- That a dock's serial is held to be discounted, for learning its addresses, just when the report
  discounts it. The slow model covers that too.
- That the order of the rows and files changes nothing. Whole reports are compared after generated
  rows are shuffled and dealt among up to three files.
- The `--all` report and the JSON, which are read back and compared with the findings. The
  sightings that a retired entry's sentence names are compared with a slow model. The rest of the
  wording, the "matched by" notes, the sightings shown as another machine's, the choice among
  several entries that a machine may be and the brief report's five sightings have only examples.
- The exit code.
- That a renamed laptop keeps its addresses, that sharing docks doesn't make a laptop unregistered,
  that one isn't missing for what its scans leave out, that a dock that's registered by serial hides
  none of its users, and that guests with names don't put a stolen one in order. These are tried on
  generated laptops whose true state is known.
- A made-up company of 10,000 laptops whose true state is known, through the built program, and
  again one site at a time, with 10,000 docks, and with 50,000 phones and 3,400 decisions.

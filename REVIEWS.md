# Reviews

## 2027-01-07, of commit 394b783
Tried on the built program:
- 10,000 small random sets of files. Each site's report, the findings that were set aside and the
  exit codes agreed with a separate model, and shuffling the rows changed nothing.
- Odd times, headings, separators, quotes, line endings and control characters. Files given twice,
  cut short, piped or reached through a link, a full disk, and repeated or empty options.
- Large inputs: a million sightings (3 to 4 s, under 1 GB), a chain of 200,000 addresses, one address
  in every row, 2,000 docks and 2,000 sites. None was slow, and nothing panicked.
- The gaps that README.md and NOTES.md name.

No bug was found in `--site` or in the decisions. There are three in how rows are read.

### Bugs, worst first
**1. Some host names that spell out an IP address aren't ignored, and hide a stranger.**

    tag,site,status,mac
    LT1,Leeds,active,00:11:22:33:44:01

    time,site,mac,hostname
    2027-01-04,Leeds,00:11:22:33:44:01,dhcp10-0-0-5.corp
    2027-01-05,Leeds,00:11:22:33:44:09,dhcp10-0-0-5.corp

- Right: `…:09` is unregistered, and the exit code is 1. NOTES.md says that a name which spells out
  an IP address is ignored, and that's what happens with `dhcp-10-0-0-5.corp`.
- Got: "0 unregistered … 1 in order" and exit code 0. Both rows are LT1's.
- `ip10-0-0-5`, `dhcp_10_0_0_5` and `host86-140-12-7.range86-140.example` join two machines too. If
  the first machine is a guest instead, the stranger is set aside with it.

**2. A scan that found machines, but gives only their IP addresses, makes the site's equipment
missing.** A scan from another subnet looks like this, since it can't see adapter addresses. With the
same register:

    time,site,ip,mac
    2027-01-04,Leeds,10.0.0.5,
    2027-01-04,Leeds,10.0.0.6,

- Right: LT1 is not checked, as it is when those `mac` cells hold a dash. This scan couldn't have
  found it (NOTES.md, rule 3), and README.md takes a row for a scan that found nothing if it has
  "only a time and a site". README.md also says that other columns are ignored, but either of these
  two machines may be LT1.
- Got: "Leeds  1 day  0 sightings", "LT1: registered at Leeds, but no scan in the period found it"
  and exit code 1.

**3. A dash in the register is a placeholder only in an identifier's cell.**

    tag,site,status,serial
    LT1,-,active,S1

    time,site,serial
    2027-01-04,Leeds,S1

- Right: LT1 is in order. NOTES.md says that a cell with only a dash is a placeholder, and that an
  entry with no site is never relocated.
- Got: "LT1: registered at -, but last seen at Leeds" and exit code 1.
- A dash under `retired_on` stops the run with `"-" isn't a date`, though NOTES.md says that a
  placeholder doesn't stop it.

### For the owner to decide
Each of these was seen. They follow the written rules, or could be wanted, but can hurt a user.

Equipment that's there is called missing:
- **A new PC takes its predecessor's name.** NEW is registered with address 01 and name pc1, and the
  retired OLD with address 02 and name reception. Scans without serials show each in December, and
  then address 01 as reception in January. For January, NEW is missing and OLD is retired but still
  seen, though only NEW's registered address was there. It's taken for a dock that changed hands. If
  OLD is active, it's in order. Should both be unconfirmed?
- A junk serial in the register, such as `#REF!`, makes a PC missing and unregistered, though its
  address and name match. Ruling the serial `shared` doesn't help.
- A laptop that's registered by serial alone, and now seen only under a recycled name, is missing.
- If a file has both "MAC" and "MAC address", the second is ignored without a word.
- `CORP\PC1` and `PC1$` aren't pc1.

Equipment that's gone, or a stranger, needs no attention:
- A host name ends at its first dot, so `j.jones-laptop` puts `j.smith-laptop` in order, and
  "Dr. Jones's iPad" does so for "Dr. Smith's PC".
- A guest that's allowed by its exact address also sets aside any other phone with its name, such as
  Galaxy-S21, even if both were scanned at the same moment.
- A decision whose date is under "Expires", and not "until", never lapses, and nothing says so.
- The three cases under "Limits" in README.md each end with exit code 0. So does a stolen laptop
  that comes back nameless with a private address, if `private` guests are allowed.
- A sighting of an unknown serial that's ruled `shared` is listed, but is no finding.

One site's report:
- NOTES.md's open question can hide a stolen laptop. If York's is seen at Leeds under a discounted
  address, Leeds's report lists the row without the tag, and exits with 0. If York has no scan, only
  the whole report has the finding.
- A stranger that was at Leeds, and then five times at York, is in Leeds's brief report with nothing
  to show that it was ever at Leeds.

Smaller:
- "İzmir" and "İZMİR" are two sites, and so is "New York" with one space and with two, so equipment
  there is relocated.
- A scan file that's given twice has its sightings counted and listed twice.
- Each copy of a decision is cited. 1,000 copies of one `private` row and 20,000 phones make 324 MB
  with `--all`.

## 2027-01-07, second review, of commit 4e4c4d0
This one looked where the first didn't. Tried on the built program:
- 6,000 made-up offices whose true state is known, with docks, renamed and stolen laptops, and scans
  that leave out serials or names. Samples of each kind of wrong answer were cut down and compared
  with NOTES.md.
- 3,000 sets of files, each written with two choices of separator and quoting. Placeholders, control
  characters inside identifiers, and the years 1 and 9999.
- Large inputs of other shapes: 100,000 renamed laptops, 100,000 contested addresses, one serial or
  name on 20,000 entries, and 5,000 files. Each took under 2 s, and nothing panicked. Two shapes
  were slow, and are under "Smaller".

It found five more bugs. The first review's three haven't been fixed yet.

### Bugs, worst first
**4. A registered dock is taken for whatever uses it, if its address is known only from a scan.**

    tag,site,status,kind,serial,hostname
    D1,Leeds,active,dock,DS1,
    LT1,Leeds,stolen,laptop,S1,lt1

    time,site,serial,mac,hostname
    2027-01-04,Leeds,DS1,80:6d:97:00:00:09,
    2027-01-05,Leeds,,80:6d:97:00:00:09,lt1

- Right: LT1 is retired but still seen, and the exit code is 1, as when the register lists that
  address for D1. NOTES.md says that a dock is also known by the addresses that it was seen with,
  and that the sightings of whatever used it "still count for their own machines". README.md says
  that a registered dock's address joins nothing.
- Got: "2 in order" and exit code 0. With `--all`, LT1 is "retired, and not seen", and its sighting
  is D1's own, "matched by address".
- If LT1 is active, it's called missing. If the last row's name is `intruder`, nothing is
  unregistered, and the exit code is 0.

**5. The placeholder "n.a." is a host name, and hides a stranger.**

    tag,site,status,mac
    LT1,Leeds,active,00:11:22:33:44:01

    time,site,mac,hostname
    2027-01-04,Leeds,00:11:22:33:44:01,n.a.
    2027-01-04,Leeds,00:11:22:33:44:09,n.a.

- Right: `…:09` is unregistered, and the exit code is 1. README.md says that placeholders are
  ignored, and "N/A" here is, as is "n.a." under `serial`.
- Got: "0 unregistered … 1 in order" and exit code 0, with nothing listed as ignored.
- "t.b.c." does the same. So do two *different* IP addresses as names, if they're written
  `(10.0.0.5)` and `(10.0.0.6)`, or `10.0.0.5/24` and `10.0.0.6/24`. Those belong with bug 1.

**6. A NUL that pads a serial or a host name isn't dropped.** Firmware and DHCP clients can leave one
there. Below, `\0` is that one byte.

    tag,site,status,serial,mac
    LT1,Leeds,active,S1,00:11:22:33:44:01

    time,site,serial,mac
    2027-01-04,Leeds,S1\0,00:11:22:33:44:01

- Right: LT1 is in order, as it is with a zero-width space there. NOTES.md says that invisible
  characters are dropped from the files.
- Got: LT1 is missing, "serial S1�" is unregistered, the address is discounted, and the exit code
  is 1. The bytes 1F and 7F do the same. A laptop that's registered by name alone is missing if it's
  seen as `lt1\0`.

**7. A short register is refused for what's inside a quoted cell.**

    tag;site;status;serial;notes
    LT1;Leeds;active;S1;"Laptop
    Smith, J
    Room 3, left
    Charger, bag"

- Right: it's read, as it is without the commas. It's valid CSV, and other columns are ignored.
- Got: "r.csv:1: there's no tag column" and exit code 2, with any scan.
- A comma-separated file with semicolons in such a cell is refused too. Registers of 100 rows with
  such cells were read. No choice of separator gave a wrong report, only a refusal.

**8. A machine that may be two entries isn't given the last tag.** This one does little harm.

    tag,site,status,mac
    A,Leeds,active,00:11:22:33:44:01
    B,Leeds,active,00:11:22:33:44:02

    time,site,mac,hostname
    2027-01-04,Leeds,00:11:22:33:44:01;00:11:22:33:44:02,x

- Right: x "may be B". NOTES.md goes "by its most trusted identifier, and then the last tag", and
  the two addresses are equally trusted.
- Got: x "may be A". It's B if the entries swap addresses.

### For the owner to decide
Each of these was seen. They follow the written rules, or could be wanted, but can hurt a user.

These end with exit code 0, though something needs attention:
- **A renamed laptop uses an unregistered dock.** LT1 was last seen in December, with its serial and
  the dock's address. LT2 is renamed, the register keeps its old name, and in January it's seen
  under the new one, on its own address and on the dock's. For January, LT1 is in order, though it's
  gone. The new name is discounted, so it raises no doubt. Both laptops have names, so "Limits" in
  README.md doesn't warn of this.
- If it's the dock's first user that was renamed, a stolen laptop that comes back on that dock,
  under its own registered name, is "retired, and not seen".
- So is a stolen laptop that comes back on its own registered address under another entry's name,
  even while that entry is seen at the same moment on its own address.
- Two docks that are registered with one address are both in order on a single sighting.
- A Leeds laptop is seen at York by its serial, and the next day a stranger at Leeds has its name.
  The laptop is in order, and neither the move nor the stranger is reported.
- Two ditto marks (`"`) in one column make one cell of all that's between them, so entries or
  sightings vanish. It's valid CSV, but a serial or name with a line break could be refused.
- A scan's row counts as a sighting though its `status` column says "offline".
- An entry that's `active`, with a `retired_on` long past, is in order when it's seen.
- "MacBook Pro", "iMac" and "[n/s]" as host names join different machines, though "macbook-pro" and
  "[n/a]" are placeholders.

Others:
- **One wrong clock.** With no `--to`, a check-in dated 2037 ends the period there. Every decision
  with an earlier `until` lapses, and that row says where its laptop was last seen, hiding a move.
- `--check-ins dir/*.csv` takes every file but the first for a scan, without a word. So one laptop
  that reports in from Bath makes the rest of Bath missing.
- The kind "Laptop (no dock)" marks a dock. If it's registered by address alone, it's in order as a
  dock, and unregistered as a laptop.
- A name such as `lab-2-1-14-3` is ignored as an IP address, and a PC seen only by it is missing.
- A serial counts as cloned if one source cuts its name to 15 letters and another, at the same
  moment, doesn't. That makes three unconfirmed findings of one PC.

Smaller:
- 1,000 docks that are registered with one address, and 200,000 sightings of it, take 22 s and
  1.6 GB. A server with 500 addresses, which two sites' scanners see hourly for four weeks, takes
  10 s for 1,344 rows.

# Reviews

## 2027-01-07, of commit 394b783
Tried on the built program:
- 10,000 small random sets of files. Each site's report, the findings that were set aside and the
  exit codes agreed with a separate model, and shuffling the rows changed nothing.
- Odd times, headings, separators, quotes, line endings and control characters. Files given twice,
  cut short, piped or reached through a link, a full disk, and repeated or empty options.
- Large inputs: a million sightings (3 to 4 s, under 1 GB), a chain of 200,000 addresses, one address
  in every row, 2,000 docks and 2,000 sites. None was slow, and nothing panicked.
- The gaps that README.md and NOTES.md name.

No bug was found in `--site` or in the decisions. There are three in how rows are read.

### Bugs, worst first
**1. Some host names that spell out an IP address aren't ignored, and hide a stranger.**

    tag,site,status,mac
    LT1,Leeds,active,00:11:22:33:44:01

    time,site,mac,hostname
    2027-01-04,Leeds,00:11:22:33:44:01,dhcp10-0-0-5.corp
    2027-01-05,Leeds,00:11:22:33:44:09,dhcp10-0-0-5.corp

- Right: `…:09` is unregistered, and the exit code is 1. NOTES.md says that a name which spells out
  an IP address is ignored, and that's what happens with `dhcp-10-0-0-5.corp`.
- Got: "0 unregistered … 1 in order" and exit code 0. Both rows are LT1's.
- `ip10-0-0-5`, `dhcp_10_0_0_5` and `host86-140-12-7.range86-140.example` join two machines too. If
  the first machine is a guest instead, the stranger is set aside with it.

**2. A scan that found machines, but gives only their IP addresses, makes the site's equipment
missing.** A scan from another subnet looks like this, since it can't see adapter addresses. With the
same register:

    time,site,ip,mac
    2027-01-04,Leeds,10.0.0.5,
    2027-01-04,Leeds,10.0.0.6,

- Right: LT1 is not checked, as it is when those `mac` cells hold a dash. This scan couldn't have
  found it (NOTES.md, rule 3), and README.md takes a row for a scan that found nothing if it has
  "only a time and a site". README.md also says that other columns are ignored, but either of these
  two machines may be LT1.
- Got: "Leeds  1 day  0 sightings", "LT1: registered at Leeds, but no scan in the period found it"
  and exit code 1.

**3. A dash in the register is a placeholder only in an identifier's cell.**

    tag,site,status,serial
    LT1,-,active,S1

    time,site,serial
    2027-01-04,Leeds,S1

- Right: LT1 is in order. NOTES.md says that a cell with only a dash is a placeholder, and that an
  entry with no site is never relocated.
- Got: "LT1: registered at -, but last seen at Leeds" and exit code 1.
- A dash under `retired_on` stops the run with `"-" isn't a date`, though NOTES.md says that a
  placeholder doesn't stop it.

### For the owner to decide
Each of these was seen. They follow the written rules, or could be wanted, but can hurt a user.

Equipment that's there is called missing:
- **A new PC takes its predecessor's name.** NEW is registered with address 01 and name pc1, and the
  retired OLD with address 02 and name reception. Scans without serials show each in December, and
  then address 01 as reception in January. For January, NEW is missing and OLD is retired but still
  seen, though only NEW's registered address was there. It's taken for a dock that changed hands. If
  OLD is active, it's in order. Should both be unconfirmed?
- A junk serial in the register, such as `#REF!`, makes a PC missing and unregistered, though its
  address and name match. Ruling the serial `shared` doesn't help.
- A laptop that's registered by serial alone, and now seen only under a recycled name, is missing.
- If a file has both "MAC" and "MAC address", the second is ignored without a word.
- `CORP\PC1` and `PC1$` aren't pc1.

Equipment that's gone, or a stranger, needs no attention:
- A host name ends at its first dot, so `j.jones-laptop` puts `j.smith-laptop` in order, and
  "Dr. Jones's iPad" does so for "Dr. Smith's PC".
- A guest that's allowed by its exact address also sets aside any other phone with its name, such as
  Galaxy-S21, even if both were scanned at the same moment.
- A decision whose date is under "Expires", and not "until", never lapses, and nothing says so.
- The three cases under "Limits" in README.md each end with exit code 0. So does a stolen laptop
  that comes back nameless with a private address, if `private` guests are allowed.
- A sighting of an unknown serial that's ruled `shared` is listed, but is no finding.

One site's report:
- NOTES.md's open question can hide a stolen laptop. If York's is seen at Leeds under a discounted
  address, Leeds's report lists the row without the tag, and exits with 0. If York has no scan, only
  the whole report has the finding.
- A stranger that was at Leeds, and then five times at York, is in Leeds's brief report with nothing
  to show that it was ever at Leeds.

Smaller:
- "İzmir" and "İZMİR" are two sites, and so is "New York" with one space and with two, so equipment
  there is relocated.
- A scan file that's given twice has its sightings counted and listed twice.
- Each copy of a decision is cited. 1,000 copies of one `private` row and 20,000 phones make 324 MB
  with `--all`.

// What's said of an entry that the scans leave in doubt, or whose name another machine now has.
import server/scenarios { CommandResult, run_command }
import ./harness { scan_heading, with_tool, write_csv }

test "a replacement that takes a PC's name doesn't confirm it" with scenarios {
  with_tool(() => {
    write_csv("r.csv", "tag,mac,hostname,site,status,retired_on", [
      "LT1,3c:22:fb:00:00:01,lt-ann,Leeds,active,",
      "PC1,00:1b:21:00:00:01,reception,Leeds,active,",
      "PC2,00:1b:21:00:00:02,files,Leeds,retired,2027-01-04",
      "PC3,,kiosk,Leeds,active,",
    ])
    write_csv("s.csv", "time,site,mac,hostname", [
      "2027-01-04 08:00,Leeds,00:1b:21:00:00:02,files",
      "2027-01-04 09:00,Leeds,3c:22:fb:00:00:01,lt-ann",
      "2027-01-05 09:00,York,3c:22:fb:00:00:11,lt-ann",
      "2027-01-05 10:00,Leeds,00:1b:21:00:00:77,reception",
      "2027-01-05 11:00,Leeds,00:1b:21:00:00:88,files",
      "2027-01-05 12:00,Leeds,00:1b:21:00:00:99,kiosk",
    ])
    expect run_command("r.csv s.csv") == CommandResult {
      exit_code: 1,
      stdout: """
        Sites scanned from 2027-01-04 to 2027-01-05
          Leeds  2 days  5 sightings
          York   1 day   1 sighting

        0 missing, 0 unregistered, 1 relocated, 0 retired in use, 2 unconfirmed, 0 not checked, 1 in order

        Relocated (1)
          LT1: registered at Leeds, but last seen at York on 2027-01-05
            s.csv:3  2027-01-04 09:00  Leeds  3c:22:fb:00:00:01 lt-ann  matched by address
            s.csv:4  2027-01-05 09:00  York   3c:22:fb:00:00:11 lt-ann  matched by host name

        Unconfirmed (2)
          PC1: registered at Leeds, but was seen only with another name or address
            s.csv:5  2027-01-05 10:00  Leeds  00:1b:21:00:00:77 reception  matched by host name
          PC2: retired on 2027-01-04, but was seen only with another name or address
            s.csv:2  2027-01-04 08:00  Leeds  00:1b:21:00:00:02 files  matched by address
            s.csv:6  2027-01-05 11:00  Leeds  00:1b:21:00:00:88 files  matched by host name

        """,
    }
  })
}

test "a missing PC is shown with the machine that has its name now" with scenarios {
  with_tool(() => {
    write_csv("r.csv", "tag,serial,hostname,site,status,description", [
      "PC1,S1,reception,Leeds,active,Front desk",
    ])
    write_csv("s.csv", scan_heading, [
      "2026-11-02,Leeds,S1,,reception",
      "2026-12-14,Leeds,S1,,reception",
      "2027-01-04,Leeds,S2,,reception",
      "2027-02-03,York,S1,,",
    ])
    expect run_command("r.csv s.csv --from 2027-01-01 --to 2027-01-31") == CommandResult {
      exit_code: 1,
      stdout: """
        Sites scanned from 2027-01-01 to 2027-01-31
          Leeds  1 day  1 sighting

        1 missing, 1 unregistered, 0 relocated, 0 retired in use, 0 unconfirmed, 0 not checked, 0 in order

        Missing (1)
          PC1 (Front desk): registered at Leeds, but no scan in the period found it
            s.csv:3  2026-12-14  Leeds  S1 reception  matched by serial, outside the period
            s.csv:4  2027-01-04  Leeds  S2 reception  another machine
            s.csv:5  2027-02-03  York   S1            matched by serial, outside the period
            and 1 more, which --all lists

        Unregistered (1)
          serial S2: last seen at Leeds on 2027-01-04
            s.csv:4  2027-01-04  Leeds  S2 reception

        Discounted identifiers (1)
          host name reception goes with more than one serial

        """,
    }
  })
}

test "a sighting with two laptops' addresses leaves both unconfirmed" with scenarios {
  with_tool(() => {
    write_csv("r.csv", "tag,serial,site,status", [
      "LT1,S1,Leeds,active",
      "LT2,S2,Leeds,active",
    ])
    write_csv("s.csv", scan_heading, [
      "2026-12-01,Leeds,S1,00:11:22:33:44:01,",
      "2026-12-02,Leeds,S2,00:11:22:33:44:02,",
      "2027-01-04,Leeds,,00:11:22:33:44:01;00:11:22:33:44:02,",
    ])
    expect run_command("r.csv s.csv --from 2027-01-01") == CommandResult {
      exit_code: 1,
      stdout: """
        Sites scanned from 2027-01-01 to 2027-01-04
          Leeds  1 day  1 sighting

        0 missing, 0 unregistered, 0 relocated, 0 retired in use, 2 unconfirmed, 0 not checked, 0 in order

        Unconfirmed (2)
          LT1: registered at Leeds, and only a discounted identifier was seen
            s.csv:2  2026-12-01  Leeds  S1 00:11:22:33:44:01                 matched by serial, outside the period
            s.csv:4  2027-01-04  Leeds  00:11:22:33:44:01 00:11:22:33:44:02  possibly this one
          LT2: registered at Leeds, and only a discounted identifier was seen
            s.csv:3  2026-12-02  Leeds  S2 00:11:22:33:44:02                 matched by serial, outside the period
            s.csv:4  2027-01-04  Leeds  00:11:22:33:44:01 00:11:22:33:44:02  possibly this one

        Sightings with no identifier to trust (1)
          s.csv:4  2027-01-04  Leeds  00:11:22:33:44:01 00:11:22:33:44:02

        Discounted identifiers (2)
          address 00:11:22:33:44:01 was seen with an identifier of another machine
          address 00:11:22:33:44:02 was seen with an identifier of another machine

        """,
    }
  })
}

test "the report says why an entry is unconfirmed or not checked, and the JSON doesn't"
    with scenarios {
  with_tool(() => {
    write_csv("r.csv", "tag,serial,mac,hostname,site,status", [
      "A1,S1,,,Leeds,active",
      "A2,S1,,,Leeds,active",
      "B1,,00:11:22:33:44:01,till,Leeds,active",
      "C1,S3,,,,active",
      "C2,S4,,,Bath,active",
      "C3,S5,,,York,active",
      "C4,,,,Leeds,active",
    ])
    write_csv("s.csv", scan_heading, [
      "2027-01-04,Leeds,S1,,",
      "2027-01-04,Leeds,,00:11:22:33:44:02,till",
      "2027-01-04,York,,,localhost",
    ])
    expect run_command("r.csv s.csv") == CommandResult {
      exit_code: 1,
      stdout: """
        Sites scanned from 2027-01-04 to 2027-01-04
          Leeds  1 day  2 sightings
          York   1 day  1 sighting

        0 missing, 0 unregistered, 0 relocated, 0 retired in use, 3 unconfirmed, 4 not checked, 0 in order

        Unconfirmed (3)
          A1: registered at Leeds, and only a discounted identifier was seen
            s.csv:2  2027-01-04  Leeds  S1  possibly this one
          A2: registered at Leeds, and only a discounted identifier was seen
            s.csv:2  2027-01-04  Leeds  S1  possibly this one
          B1: registered at Leeds, but was seen only with another name or address
            s.csv:3  2027-01-04  Leeds  00:11:22:33:44:02 till  matched by host name

        Not checked (4)
          C1: has no site in the register, and wasn't seen
          C2: registered at Bath, which wasn't scanned
          C3: registered at York, whose scans don't report its kinds of identifier
          C4: has no usable serial, address or host name in the register

        Sightings with no identifier to trust (2)
          s.csv:4  2027-01-04  York
          s.csv:2  2027-01-04  Leeds  S1

        Discounted identifiers (1)
          serial S1 goes with more than one register entry

        Ignored as placeholders or malformed (1)
          host name "localhost", 1 time

        """,
    }

    stdout = [
      `{"from":"2027-01-04","to":"2027-01-04","scanned_sites":["Leeds","York"],`,
      `"findings":[{"verdict":"unconfirmed","tag":"A1","registered_site":"Leeds",`,
      `"sightings":[],"related":[{"file":"s.csv","line":2,"time":"2027-01-04","in_period":true,`,
      `"site":"Leeds","serial":"S1","addresses":[]}]},`,
      `{"verdict":"unconfirmed","tag":"A2","registered_site":"Leeds","sightings":[],`,
      `"related":[{"file":"s.csv","line":2,"time":"2027-01-04","in_period":true,"site":"Leeds",`,
      `"serial":"S1","addresses":[]}]},`,
      `{"verdict":"unconfirmed","tag":"B1","registered_site":"Leeds","last_seen_site":"Leeds",`,
      `"sightings":[{"file":"s.csv","line":3,"time":"2027-01-04","in_period":true,`,
      `"site":"Leeds","addresses":["00:11:22:33:44:02"],"host":"till","matched_by":"host"}],`,
      `"related":[]},`,
      `{"verdict":"not_scanned","tag":"C1","sightings":[],"related":[]},`,
      `{"verdict":"not_scanned","tag":"C2","registered_site":"Bath","sightings":[],`,
      `"related":[]},`,
      `{"verdict":"not_scanned","tag":"C3","registered_site":"York","sightings":[],`,
      `"related":[]},`,
      `{"verdict":"untraceable","tag":"C4","registered_site":"Leeds","sightings":[],`,
      `"related":[]}],"unidentified":[{"file":"s.csv","line":4,"time":"2027-01-04",`,
      `"in_period":true,"site":"York","addresses":[]},{"file":"s.csv","line":2,`,
      `"time":"2027-01-04","in_period":true,"site":"Leeds","serial":"S1","addresses":[]}],`,
      `"discounted":[{"kind":"serial","value":"S1","reason":"two_entries"}],`,
      `"ignored":[{"kind":"host","value":"localhost","count":1}]}`,
      "\n",
    ].join("")
    expect run_command("r.csv s.csv --json") == CommandResult { exit_code: 1, stdout }
  })
}

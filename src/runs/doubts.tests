// Entries that are unconfirmed, or whose identifiers another machine now has.
import server/scenarios { CommandResult, run_command }
import ./harness { with_tool, write_csv }

test "a replacement that takes a PC's name doesn't confirm it" with scenarios {
  with_tool(() => {
    write_csv("r.csv", "tag,mac,hostname,site,status,retired_on", [
      "LT1,3c:22:fb:00:00:01,lt-ann,Leeds,active,",
      "PC1,00:1b:21:00:00:01,reception,Leeds,active,",
      "PC2,00:1b:21:00:00:02,files,Leeds,retired,2027-01-04",
      "PC3,,kiosk,Leeds,active,",
    ])
    write_csv("s.csv", "time,site,mac,hostname", [
      "2027-01-04 08:00,Leeds,00:1b:21:00:00:02,files",
      "2027-01-04 09:00,Leeds,3c:22:fb:00:00:01,lt-ann",
      "2027-01-05 09:00,York,3c:22:fb:00:00:11,lt-ann",
      "2027-01-05 10:00,Leeds,00:1b:21:00:00:77,reception",
      "2027-01-05 11:00,Leeds,00:1b:21:00:00:88,files",
      "2027-01-05 12:00,Leeds,00:1b:21:00:00:99,kiosk",
    ])
    expect run_command("r.csv s.csv") == CommandResult {
      exit_code: 1,
      stdout: """
        Sites scanned from 2027-01-04 to 2027-01-05
          Leeds  2 days  5 sightings
          York   1 day   1 sighting

        0 missing, 0 unregistered, 1 relocated, 0 retired in use, 2 unconfirmed, 0 not checked, 1 in order

        Relocated (1)
          LT1: registered at Leeds, but last seen at York on 2027-01-05
            s.csv:3  2027-01-04 09:00  Leeds  3c:22:fb:00:00:01 lt-ann  matched by address
            s.csv:4  2027-01-05 09:00  York   3c:22:fb:00:00:11 lt-ann  matched by host name

        Unconfirmed (2)
          PC1: registered at Leeds, but was seen only with another name or address
            s.csv:5  2027-01-05 10:00  Leeds  00:1b:21:00:00:77 reception  matched by host name
          PC2: retired on 2027-01-04, but was seen only with another name or address
            s.csv:2  2027-01-04 08:00  Leeds  00:1b:21:00:00:02 files  matched by address
            s.csv:6  2027-01-05 11:00  Leeds  00:1b:21:00:00:88 files  matched by host name

        """,
    }
  })
}

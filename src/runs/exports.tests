// Files as other tools export them, or as people paste them together.
import server/scenarios { CommandResult, run_command, write_file }
import ./harness { counts_for, counts_on, register_heading, scan_heading, with_tool, write_csv }

test "a no-break space in a heading doesn't hide the serials" with scenarios {
  with_tool(() => {
    write_csv("register.csv", register_heading, [])
    write_csv("scans.csv", "time,site,Serial\u{a0}number,mac", [
      "2027-01-04,Leeds,S1,000000000009",
      "2027-01-04,Leeds,S2,000000000009",
    ])
    expect counts_for("register.csv scans.csv") == "2 unregistered"
  })
}

test "an entry that was pasted from a web page matches its sighting" with scenarios {
  with_tool(() => {
    (registered, scanned) = each(
      ("\u{200e}S1\u{200b},,,Leeds", "Leeds,S1,,"),
      (",000000000001\u{a0},,Leeds", "Leeds,,000000000001,"),
      ("S1,,,New\u{a0}York", "New York,S1,,"),
      ("S1,,,\u{a0}", "Leeds,S1,,"),
      ("é1,,,Leeds", "Leeds,É1,,"),
    )
    expect counts_on(["A,{registered},active,"], ["2027-01-04,{scanned}"]) == "1 in order"
  })
}

test "a laptop is found by the address under Wireless MAC" with scenarios {
  with_tool(() => {
    write_csv("r.csv", "tag,MAC,Wireless MAC,site,status", [
      "A,000000000001,000000000002,Leeds,active",
    ])
    write_csv("s.csv", scan_heading, ["2027-01-04,Leeds,,000000000002,"])
    expect counts_for("r.csv s.csv") == "1 in order"
  })
}

test "files may have other tools' headings, separators and spellings" with scenarios {
  with_tool(() => {
    write_file(
      "r.csv",
      [
        "\u{feff}Asset tag;Serial number;MAC address;Computer name;Location;State\r\n",
        "LT1;To Be Filled By O.E.M.;00-1B-44-11-3A-B7;;Leeds;In use\r\n",
        "LT2;c02x1;;;Leeds;Deployed\r\n",
        "LT3;;00:1b:44;LT-Cat;Leeds;Spare\r\n",
      ].join(""),
    )
    write_csv("s.csv", "Last seen\tLocation\tS/N\tMAC\tHost", [
      "2027-01-04\tLeeds\t\t001b.4411.3ab7\t",
      "2027-01-04\tLeeds\tC02X1\tff:ff:ff:ff:ff:ff\t",
      "2027-01-04\tLeeds\t1.23457E+11\t\tlt-cat.corp.example",
    ])
    expect run_command("r.csv s.csv --all") == CommandResult {
      exit_code: 0,
      stdout: """
        Sites scanned from 2027-01-04 to 2027-01-04
          Leeds  1 day  3 sightings

        0 missing, 0 unregistered, 0 relocated, 0 retired in use, 0 unconfirmed, 0 not checked, 3 in order

        In order (3)
          LT1: registered at Leeds, and last seen at Leeds on 2027-01-04
            s.csv:2  2027-01-04  Leeds  00:1b:44:11:3a:b7  matched by address
          LT2: registered at Leeds, and last seen at Leeds on 2027-01-04
            s.csv:3  2027-01-04  Leeds  C02X1  matched by serial
          LT3: stored at Leeds, and last seen at Leeds on 2027-01-04
            s.csv:4  2027-01-04  Leeds  lt-cat  matched by host name

        Ignored as placeholders or malformed (4)
          serial "1.23457E+11", 1 time
          serial "To Be Filled By O.E.M.", 1 time
          address "00:1b:44", 1 time
          address "ff:ff:ff:ff:ff:ff", 1 time

        """,
    }
  })
}

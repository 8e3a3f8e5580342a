// Docks, whether they're registered by address, by serial or not at all.
import json
import server/scenarios { CommandResult, run_command }
import ./harness { counts_on, scan_heading, with_tool, write_csv }

test "a USB-C dock that's in use isn't missing" with scenarios {
  with_tool(() => {
    expect counts_on(
      ["A,S1,,,Leeds,active,Laptop", "D,DS1,000000000009,,Leeds,active,USB-C dock"],
      ["2027-01-04,Leeds,S1,000000000009,"],
    ) == "2 in order"
  })
}

test "docks and adapters are read as other tools name them" with scenarios {
  with_tool(() => {
    write_csv("r.csv", "tag,kind,serial,MAC,Wireless MAC,site,status", [
      "D1,USB-C Dock,DS1,80:6d:97:00:00:09,,Leeds,active",
      "LT1,Laptop,S1,,,Leeds,active",
      "LT2,Laptop,S2,3c:22:fb:00:00:02,3c:22:fb:00:00:22,Leeds,active",
      "SV1,Docker host,S3,00:1b:21:00:00:03,,Leeds,active",
    ])
    write_csv("s.csv", "time,site,serial,Ethernet MAC address,Wi-Fi MAC,Switch MAC", [
      "2027-01-05 09:00,Leeds,S1,80:6d:97:00:00:09,,00:1c:0e:00:00:01",
      "2027-01-05 10:00,Leeds,,,3c:22:fb:00:00:22,00:1c:0e:00:00:01",
      "2027-01-05 11:00,Leeds,,00:1b:21:00:00:03,,00:1c:0e:00:00:01",
    ])
    expect run_command("r.csv s.csv") == CommandResult {
      exit_code: 0,
      stdout: """
        Sites scanned from 2027-01-05 to 2027-01-05
          Leeds  1 day  3 sightings

        0 missing, 0 unregistered, 0 relocated, 0 retired in use, 0 unconfirmed, 0 not checked, 4 in order

        Discounted identifiers (1)
          address 80:6d:97:00:00:09 belongs to a registered dock

        """,
    }
  })
}

test "a dock that's registered by serial alone doesn't hide a stolen laptop" with scenarios {
  with_tool(() => {
    write_csv("r.csv", "tag,site,status,kind,serial,mac,hostname", [
      "D1,Leeds,active,dock,DS1,,",
      "LT1,Leeds,stolen,laptop,S1,,lt1",
      "LT2,Leeds,active,laptop,S2,,lt2",
    ])
    write_csv("s.csv", scan_heading, [
      "2027-01-04,Leeds,DS1,80:6d:97:00:00:09,",
      "2027-01-05,Leeds,,80:6d:97:00:00:09,lt1",
      "2027-01-05,Leeds,S2,,lt2",
    ])
    expect run_command("r.csv s.csv --all") == CommandResult {
      exit_code: 1,
      stdout: """
        Sites scanned from 2027-01-04 to 2027-01-05
          Leeds  2 days  3 sightings

        0 missing, 0 unregistered, 0 relocated, 1 retired in use, 0 unconfirmed, 0 not checked, 2 in order

        Retired, but still seen (1)
          LT1: retired, but last seen at Leeds on 2027-01-05
            s.csv:3  2027-01-05  Leeds  80:6d:97:00:00:09 lt1  matched by host name

        In order (2)
          D1: registered at Leeds, and last seen at Leeds on 2027-01-05
            s.csv:2  2027-01-04  Leeds  DS1 80:6d:97:00:00:09  matched by serial
            s.csv:3  2027-01-05  Leeds  80:6d:97:00:00:09 lt1  used this dock
          LT2: registered at Leeds, and last seen at Leeds on 2027-01-05
            s.csv:4  2027-01-05  Leeds  S2 lt2  matched by serial

        Discounted identifiers (1)
          address 80:6d:97:00:00:09 belongs to a registered dock

        """,
    }
  })
}

test "a dock's address may be learned before the period" with scenarios {
  with_tool(() => {
    write_csv("r.csv", "tag,site,status,kind,serial,mac", [
      "D1,Leeds,active,dock,DS1,",
      "LT1,Leeds,active,laptop,S1,00:11:22:33:44:01",
    ])
    write_csv("s.csv", scan_heading, [
      "2026-12-04,Leeds,DS1,80:6d:97:00:00:09,",
      "2027-01-04,Leeds,,00:11:22:33:44:01,lt1",
      "2027-01-05,York,,80:6d:97:00:00:09,intruder",
    ])
    expect run_command("r.csv s.csv --from 2027-01-01") == CommandResult {
      exit_code: 1,
      stdout: """
        Sites scanned from 2027-01-01 to 2027-01-05
          Leeds  1 day  1 sighting
          York   1 day  1 sighting

        0 missing, 1 unregistered, 1 relocated, 0 retired in use, 0 unconfirmed, 0 not checked, 1 in order

        Unregistered (1)
          host name intruder: last seen at York on 2027-01-05
            s.csv:4  2027-01-05  York  80:6d:97:00:00:09 intruder

        Relocated (1)
          D1: registered at Leeds, but last seen at York on 2027-01-05
            s.csv:4  2027-01-05  York  80:6d:97:00:00:09 intruder  used this dock
            and 1 more, which --all lists

        Discounted identifiers (1)
          address 80:6d:97:00:00:09 belongs to a registered dock

        """,
    }
  })
}

test "a guest on a stolen laptop's dock doesn't put it in order" with scenarios {
  with_tool(() => {
    write_csv("r.csv", "tag,serial,mac,hostname,site,status", [
      "LT1,S1,3c:22:fb:00:00:01,lt-ann,Leeds,active",
      "LT2,S2,3c:22:fb:00:00:02,lt-bob,Leeds,active",
    ])
    write_csv("s.csv", scan_heading, [
      "2026-12-10 09:00,Leeds,S1,80:6d:97:00:00:09,lt-ann",
      "2026-12-11 09:00,Leeds,S2,3c:22:fb:00:00:22,lt-cat",
      "2027-01-05 09:00,Leeds,,80:6d:97:00:00:09,guest-pc",
      "2027-01-05 10:00,Leeds,,3c:22:fb:00:00:22,lt-cat",
    ])
    expect run_command("r.csv s.csv --from 2027-01-01 --all") == CommandResult {
      exit_code: 1,
      stdout: """
        Sites scanned from 2027-01-01 to 2027-01-05
          Leeds  1 day  2 sightings

        0 missing, 0 unregistered, 0 relocated, 0 retired in use, 1 unconfirmed, 0 not checked, 1 in order

        Unconfirmed (1)
          LT1: registered at Leeds, but was seen only with another name or address
            s.csv:2  2026-12-10 09:00  Leeds  S1 80:6d:97:00:00:09 lt-ann  matched by serial, outside the period
            s.csv:4  2027-01-05 09:00  Leeds  80:6d:97:00:00:09 guest-pc   matched by address

        In order (1)
          LT2: registered at Leeds, and last seen at Leeds on 2027-01-05
            s.csv:3  2026-12-11 09:00  Leeds  S2 3c:22:fb:00:00:22 lt-cat  matched by serial, outside the period
            s.csv:5  2027-01-05 10:00  Leeds  3c:22:fb:00:00:22 lt-cat     matched by address

        """,
    }

    document = json.parse(run_command("r.csv s.csv --from 2027-01-01 --json").stdout)
    expect document.at("findings").item(0).at("verdict").text() == "unconfirmed"
  })
}

test "an unregistered dock and a cloned serial are known by their host names" with scenarios {
  with_tool(() => {
    write_csv("r.csv", "tag,hostname,site,status", [
      "LT1,lt-ann,Leeds,active",
      "LT2,lt-bob,Leeds,active",
    ])
    write_csv("s.csv", scan_heading, [
      "2027-01-04 09:00,Leeds,,80:6d:97:00:00:09,lt-ann",
      "2027-01-05 09:00,Leeds,,80:6d:97:00:00:09,lt-bob",
      "2027-01-05 10:00,Leeds,VM1,00:50:56:00:00:01,web1",
      "2027-01-05 10:00,Leeds,VM1,00:50:56:00:00:02,web2",
    ])
    expect run_command("r.csv s.csv --all") == CommandResult {
      exit_code: 1,
      stdout: """
        Sites scanned from 2027-01-04 to 2027-01-05
          Leeds  2 days  4 sightings

        0 missing, 2 unregistered, 0 relocated, 0 retired in use, 0 unconfirmed, 0 not checked, 2 in order

        Unregistered (2)
          address 00:50:56:00:00:01: last seen at Leeds on 2027-01-05
            s.csv:4  2027-01-05 10:00  Leeds  VM1 00:50:56:00:00:01 web1
          address 00:50:56:00:00:02: last seen at Leeds on 2027-01-05
            s.csv:5  2027-01-05 10:00  Leeds  VM1 00:50:56:00:00:02 web2

        In order (2)
          LT1: registered at Leeds, and last seen at Leeds on 2027-01-04
            s.csv:2  2027-01-04 09:00  Leeds  80:6d:97:00:00:09 lt-ann  matched by host name
          LT2: registered at Leeds, and last seen at Leeds on 2027-01-05
            s.csv:3  2027-01-05 09:00  Leeds  80:6d:97:00:00:09 lt-bob  matched by host name

        Discounted identifiers (2)
          address 80:6d:97:00:00:09 passed between machines with different host names
          serial VM1 had two host names at the same moment

        """,
    }
  })
}

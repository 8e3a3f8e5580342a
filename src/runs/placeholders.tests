// Cells that stand in for a value, or hold an IP address where an identifier should be.
import server/scenarios { CommandResult, run_command }
import ./harness { counts_on, refusal, with_tool, write_csv }

test "what stands in for a serial doesn't keep a laptop from its entry" with scenarios {
  with_tool(() => {
    stand_in = each(`"1,23457E+11"`, "NaN", "Not Provided", "No serial", "0123456789ABCDEF")
    expect counts_on(
      ["A,{stand_in},000000000001,,Leeds,active,"],
      ["2027-01-04,Leeds,123456789012,000000000001,"],
    ) == "1 in order"
  })
}

test "a long dash in an empty cell is neither a serial nor a host name" with scenarios {
  with_tool(() => {
    laptop: List<Text> = ["A,S1,000000000001,,Leeds,active,"]
    expect counts_on(laptop, ["2027-01-04,Leeds,—,000000000001,"]) == "1 in order"
    expect counts_on(laptop, [
      "2027-01-04,Leeds,,000000000001,–", "2027-01-04,Leeds,,000000000002,–",
    ]) == "1 unregistered, 1 in order"
  })
}

test "a placeholder with other punctuation doesn't hide a stranger" with scenarios {
  with_tool(() => {
    write_csv("r.csv", "tag,site,status,mac,hostname", [
      "LT1,Leeds,active,00:11:22:33:44:01,",
      "LT2,Leeds,active,00:11:22:33:44:02,",
      "NS1,Leeds,active,,nas",
    ])
    write_csv("s.csv", "time,site,mac,hostname", [
      "2027-01-04,Leeds,00:11:22:33:44:01,n.a.",
      "2027-01-04,Leeds,00:11:22:33:44:11,n.a.",
      "2027-01-04,Leeds,00:11:22:33:44:02,MacBook Pro",
      "2027-01-05,Leeds,00:11:22:33:44:12,MacBook Pro",
      "2027-01-05,Leeds,00:11:22:33:44:13,t.b.c.",
      "2027-01-05,Leeds,00:11:22:33:44:14,t.b.c.",
      "2027-01-05,Leeds,,nas.corp",
    ])
    expect run_command("r.csv s.csv") == CommandResult {
      exit_code: 1,
      stdout: """
        Sites scanned from 2027-01-04 to 2027-01-05
          Leeds  2 days  7 sightings

        0 missing, 4 unregistered, 0 relocated, 0 retired in use, 0 unconfirmed, 0 not checked, 3 in order

        Unregistered (4)
          address 00:11:22:33:44:11: last seen at Leeds on 2027-01-04
            s.csv:3  2027-01-04  Leeds  00:11:22:33:44:11
          address 00:11:22:33:44:12: last seen at Leeds on 2027-01-05
            s.csv:5  2027-01-05  Leeds  00:11:22:33:44:12
          address 00:11:22:33:44:13: last seen at Leeds on 2027-01-05
            s.csv:6  2027-01-05  Leeds  00:11:22:33:44:13
          address 00:11:22:33:44:14: last seen at Leeds on 2027-01-05
            s.csv:7  2027-01-05  Leeds  00:11:22:33:44:14

        Ignored as placeholders or malformed (3)
          host name "MacBook Pro", 2 times
          host name "n.a.", 2 times
          host name "t.b.c.", 2 times

        """,
    }
  })
}

test "an IP address in the mac column doesn't make two machines one" with scenarios {
  with_tool(() => {
    ip = each("100.101.102.103", "fe80::1234:5678")
    expect counts_on(
      ["A,S1,,,Leeds,active,"],
      ["2027-01-04,Leeds,S1,{ip},", "2027-01-05,York,,000000000002 {ip},"],
    ) == "1 unregistered, 1 in order"
  })
}

test "a name that's made from an IP address doesn't hide a stranger" with scenarios {
  with_tool(() => {
    write_csv("r.csv", "tag,site,status,mac,hostname", [
      "LT1,Leeds,active,00:11:22:33:44:01,",
      "LT2,Leeds,active,00:11:22:33:44:02,",
      "LT3,Leeds,active,00:11:22:33:44:03,",
      "PC1,Leeds,active,,pc2027-1-2-3",
    ])
    write_csv("s.csv", "time,site,mac,hostname", [
      "2027-01-04,Leeds,00:11:22:33:44:01,dhcp10-0-0-5.corp",
      "2027-01-05,Leeds,00:11:22:33:44:11,dhcp10-0-0-5.corp",
      "2027-01-04,Leeds,00:11:22:33:44:02,dhcp_10_0_0_6",
      "2027-01-05,Leeds,00:11:22:33:44:12,dhcp_10_0_0_6",
      "2027-01-04,Leeds,00:11:22:33:44:03,(10.0.0.7)",
      "2027-01-05,Leeds,00:11:22:33:44:13,(10.0.0.8)",
      "2027-01-05,Leeds,,pc2027-1-2-3",
    ])
    expect run_command("r.csv s.csv") == CommandResult {
      exit_code: 1,
      stdout: """
        Sites scanned from 2027-01-04 to 2027-01-05
          Leeds  2 days  7 sightings

        0 missing, 3 unregistered, 0 relocated, 0 retired in use, 0 unconfirmed, 0 not checked, 4 in order

        Unregistered (3)
          address 00:11:22:33:44:11: last seen at Leeds on 2027-01-05
            s.csv:3  2027-01-05  Leeds  00:11:22:33:44:11
          address 00:11:22:33:44:12: last seen at Leeds on 2027-01-05
            s.csv:5  2027-01-05  Leeds  00:11:22:33:44:12
          address 00:11:22:33:44:13: last seen at Leeds on 2027-01-05
            s.csv:7  2027-01-05  Leeds  00:11:22:33:44:13

        Ignored as placeholders or malformed (4)
          host name "dhcp10-0-0-5.corp", 2 times
          host name "dhcp_10_0_0_6", 2 times
          host name "(10.0.0.7)", 1 time
          host name "(10.0.0.8)", 1 time

        """,
    }
  })
}

test "a dash or N/A under the register's site or retired_on is empty" with scenarios {
  with_tool(() => {
    write_csv("r.csv", "tag,site,status,serial,retired_on", [
      "LT1,-,active,S1,-",
      "LT2,n/a,active,S2,N/A",
      "LT3,NA,active,S3,",
      "LT4,Leeds,retired,S4,?",
    ])
    write_csv("s.csv", "time,site,serial", [
      "2027-01-04,Leeds,S1",
      "2027-01-04,Leeds,S3",
      "2027-01-04,Leeds,S4",
    ])
    expect run_command("r.csv s.csv --all") == CommandResult {
      exit_code: 1,
      stdout: """
        Sites scanned from 2027-01-04 to 2027-01-04
          Leeds  1 day  3 sightings

        0 missing, 0 unregistered, 1 relocated, 1 retired in use, 0 unconfirmed, 1 not checked, 1 in order

        Relocated (1)
          LT3: registered at NA, but last seen at Leeds on 2027-01-04
            s.csv:3  2027-01-04  Leeds  S3  matched by serial

        Retired, but still seen (1)
          LT4: retired, but last seen at Leeds on 2027-01-04
            s.csv:4  2027-01-04  Leeds  S4  matched by serial

        Not checked (1)
          LT2: has no site in the register, and wasn't seen

        In order (1)
          LT1: registered, and last seen at Leeds on 2027-01-04
            s.csv:2  2027-01-04  Leeds  S1  matched by serial

        """,
    }
  })
}

test "a scan's site can't be a dash" with scenarios {
  with_tool(() => {
    write_csv("r.csv", "tag,site,status,serial", ["LT1,Leeds,active,S1"])
    write_csv("s.csv", "time,site,serial", [
      "2027-01-04,Leeds,S1",
      "2027-01-05,-,S1",
    ])
    expect run_command("r.csv s.csv") == refusal("s.csv:3: the site is empty")
  })
}

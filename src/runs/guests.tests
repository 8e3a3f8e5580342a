// Decisions that allow a machine with no entry.
import server/scenarios { CommandResult, run_command }
import ./harness { refusal, scan_heading, with_tool, write_csv }

test "a guest is set aside if it's allowed wherever it was seen in the period" with scenarios {
  with_tool(() => {
    write_csv("r.csv", "tag,serial,site,status", [])
    write_csv("s.csv", "time,site,serial", [
      "2026-12-20 09:00,Bath,G1",
      "2027-01-04 09:00,Leeds,G1",
      "2027-01-04 10:00,Leeds,G2",
      "2027-01-05 09:00,York,G1",
      "2027-01-05 10:00,York,G2",
    ])
    write_csv("d.csv", "decision,serial,site,note", [
      "guest,g1,Leeds,Engineer", "guest,G1,York,", "guest,G1,Bath,", "guest,G2,York,",
    ])
    expect run_command("r.csv s.csv --decisions d.csv --from 2027-01-01 --all") == CommandResult {
      exit_code: 1,
      stdout: """
        Sites scanned from 2027-01-01 to 2027-01-05
          Leeds  1 day  2 sightings
          York   1 day  2 sightings

        0 missing, 1 unregistered, 0 relocated, 0 retired in use, 0 unconfirmed, 0 not checked, 0 in order, 1 set aside

        Unregistered (1)
          serial G2: last seen at York on 2027-01-05
            s.csv:4  2027-01-04 10:00  Leeds  G2
            s.csv:6  2027-01-05 10:00  York   G2

        Set aside (1)
          serial G1: last seen at York on 2027-01-05
            by d.csv:2: Engineer
            by d.csv:3
            s.csv:2  2026-12-20 09:00  Bath   G1  outside the period
            s.csv:3  2027-01-04 09:00  Leeds  G1
            s.csv:5  2027-01-05 09:00  York   G1

        Unused decisions (2)
          d.csv:4: applies to nothing
          d.csv:5: applies to nothing

        """,
    }
  })
}

test "guests are set aside by private addresses, or by how a value starts" with scenarios {
  with_tool(() => {
    write_csv("r.csv", "tag,serial,mac,site,status", ["PC1,S1,00:1b:21:00:00:01,Leeds,active"])
    write_csv("s.csv", "time,site,serial,mac,hostname", [
      "2027-01-05 09:00,Leeds,S1,00:1b:21:00:00:01,acme-desk",
      "2027-01-05 09:01,Leeds,,da:a1:19:00:00:01,",
      "2027-01-05 09:02,Leeds,S7,da:a1:19:00:00:02,",
      "2027-01-05 09:03,Leeds,,da:a1:19:00:00:03,lt-x",
      "2027-01-05 09:04,Leeds,,3c:22:fb:00:00:03,lt-x",
      "2027-01-05 09:05,Leeds,,3c:22:fb:00:00:04,ACME-7.example.com",
      "2027-01-05 09:06,Leeds,,3c:22:fb:00:00:04,",
      "2027-01-05 09:07,Leeds,,00:50:56:00:00:05,",
    ])
    write_csv("d.csv", "decision,mac,hostname,note", [
      "guest,private,,Phones",
      "guest,,Acme-*,Auditors",
      "guest,0050.56*,,Test VMs",
    ])
    expect run_command("r.csv s.csv --decisions d.csv") == CommandResult {
      exit_code: 1,
      stdout: """
        Sites scanned from 2027-01-05 to 2027-01-05
          Leeds  1 day  8 sightings

        0 missing, 2 unregistered, 0 relocated, 0 retired in use, 0 unconfirmed, 0 not checked, 1 in order, 3 set aside

        Unregistered (2)
          serial S7: last seen at Leeds on 2027-01-05
            s.csv:4  2027-01-05 09:02  Leeds  S7 da:a1:19:00:00:02
          address 3c:22:fb:00:00:03: last seen at Leeds on 2027-01-05
            s.csv:5  2027-01-05 09:03  Leeds  da:a1:19:00:00:03 lt-x
            s.csv:6  2027-01-05 09:04  Leeds  3c:22:fb:00:00:03 lt-x

        """,
    }
  })
}

test "only an exact value sets aside a machine that may be a registered entry" with scenarios {
  with_tool(() => {
    write_csv("r.csv", "tag,hostname,site,status", ["PH1,sales-tab,Leeds,active"])
    write_csv("s.csv", "time,site,mac,hostname", [
      "2027-01-05 09:00,Leeds,da:a1:19:00:00:01,sales-tab",
      "2027-01-05 09:00,York,da:a1:19:00:00:02,sales-tab",
    ])
    write_csv("d.csv", "decision,tag,mac,hostname", [
      "guest,,private,", "guest,,,sales*", "guest,,,sales-tab", "guest,,da:a1:19:00:00:02,",
      "checked,PH1,,",
    ])
    expect run_command("r.csv s.csv --decisions d.csv") == CommandResult {
      exit_code: 1,
      stdout: """
        Sites scanned from 2027-01-05 to 2027-01-05
          Leeds  1 day  1 sighting
          York   1 day  1 sighting

        0 missing, 0 unregistered, 0 relocated, 0 retired in use, 1 unconfirmed, 0 not checked, 0 in order, 2 set aside

        Unconfirmed (1)
          address da:a1:19:00:00:01: last seen at Leeds on 2027-01-05, and may be PH1
            s.csv:2  2027-01-05 09:00  Leeds  da:a1:19:00:00:01 sales-tab

        Discounted identifiers (1)
          host name sales-tab was at two sites at the same moment

        Unused decisions (3)
          d.csv:2: applies to nothing
          d.csv:3: applies to nothing
          d.csv:4: applies to nothing

        """,
    }
  })
}

test "a pattern may be under an adapter's heading, and doesn't reach into a domain" with scenarios {
  with_tool(() => {
    write_csv("r.csv", "tag,serial,site,status", [])
    write_csv("s.csv", scan_heading, [
      "2027-01-04,Leeds,,da:a1:19:00:00:01,",
      "2027-01-04,Leeds,,00:50:56:00:00:05,",
      "2027-01-04,Leeds,VMware-42,,",
      "2027-01-04,Leeds,,,acme-7.example",
    ])
    write_csv("d.csv", "decision,Wi-Fi MAC,serial,hostname", [
      "guest,Private,,",
      "guest,00-50-5*,,",
      "guest,,vmware-*,",
      "guest,,,acme-7.example*",
    ])
    expect run_command("r.csv s.csv --decisions d.csv --all") == CommandResult {
      exit_code: 1,
      stdout: """
        Sites scanned from 2027-01-04 to 2027-01-04
          Leeds  1 day  4 sightings

        0 missing, 1 unregistered, 0 relocated, 0 retired in use, 0 unconfirmed, 0 not checked, 0 in order, 3 set aside

        Unregistered (1)
          host name acme-7: last seen at Leeds on 2027-01-04
            s.csv:5  2027-01-04  Leeds  acme-7

        Set aside (3)
          address 00:50:56:00:00:05: last seen at Leeds on 2027-01-04
            by d.csv:3
            s.csv:3  2027-01-04  Leeds  00:50:56:00:00:05
          address da:a1:19:00:00:01: last seen at Leeds on 2027-01-04
            by d.csv:2
            s.csv:2  2027-01-04  Leeds  da:a1:19:00:00:01
          serial VMWARE-42: last seen at Leeds on 2027-01-04
            by d.csv:4
            s.csv:4  2027-01-04  Leeds  VMWARE-42

        Unused decisions (1)
          d.csv:5: applies to nothing

        """,
    }
  })
}

test "a guest whose exact host name is ignored stops the run" with scenarios {
  with_tool(() => {
    write_csv("r.csv", "tag,serial,site,status", [])
    write_csv("s.csv", scan_heading, ["2027-01-04,Leeds,,da:a1:19:00:00:01,MacBook Pro"])
    write_csv("d.csv", "decision,hostname", ["guest,MacBook Pro"])
    expect run_command("r.csv s.csv --decisions d.csv")
      == refusal(`d.csv:2: the host name "MacBook Pro" is malformed or a placeholder`)
  })
}

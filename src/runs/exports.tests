// Files as other tools export them, or as people paste them together.
import server/scenarios
import ./harness { counts_for, counts_on, register_heading, scan_heading, with_tool, write_csv }

test "a no-break space in a heading doesn't hide the serials" with scenarios {
  with_tool(() => {
    write_csv("register.csv", register_heading, [])
    write_csv("scans.csv", "time,site,Serial\u{a0}number,mac", [
      "2027-01-04,Leeds,S1,000000000009",
      "2027-01-04,Leeds,S2,000000000009",
    ])
    expect counts_for("register.csv scans.csv") == "2 unregistered"
  })
}

test "an entry that was pasted from a web page matches its sighting" with scenarios {
  with_tool(() => {
    (registered, scanned) = each(
      ("\u{200e}S1\u{200b},,,Leeds", "Leeds,S1,,"),
      (",000000000001\u{a0},,Leeds", "Leeds,,000000000001,"),
      ("S1,,,New\u{a0}York", "New York,S1,,"),
      ("S1,,,\u{a0}", "Leeds,S1,,"),
      ("é1,,,Leeds", "Leeds,É1,,"),
    )
    expect counts_on(["A,{registered},active,"], ["2027-01-04,{scanned}"]) == "1 in order"
  })
}

test "a laptop is found by the address under Wireless MAC" with scenarios {
  with_tool(() => {
    write_csv("r.csv", "tag,MAC,Wireless MAC,site,status", [
      "A,000000000001,000000000002,Leeds,active",
    ])
    write_csv("s.csv", scan_heading, ["2027-01-04,Leeds,,000000000002,"])
    expect counts_for("r.csv s.csv") == "1 in order"
  })
}

fn read_sites(text: Str) -> List<Text> {
  var seen = List<Text>()
  each_row(text, [:site], [:tag], row => {
    seen.push("{row.line}:{row.required(:site)}:{row.get(:serial)}:{row.get(:tag)}")
  })

  seen
}

test "columns are found however they're headed and separated" {
  text = each(
    "site,serial\nLeeds,S1",
    "\u{feff}Serial Number;Notes;LOCATION\r\n S1 ;x;Leeds\r\n",
    "Location\tS/N\tSite\nRoom 2\tS1\tLeeds\n",
  )
  expect read_sites(text) == ["2:Leeds:S1:"]
}

test "blank rows are passed over, and lines are still counted" {
  expect read_sites("site,serial\n\n,\n\"Leeds,\nUK\",S1\nYork,\n")
    == ["4:Leeds,\nUK:S1:", "6:York::"]
}

test "a file that can't be trusted is refused with its line" {
  (text, line, message) = each(
    ("", 1, "the file is empty"),
    ("serial,tag\n", 1, "there's no site column"),
    ("site,tag\n", 1, "there's no serial, mac or hostname column"),
    ("site,mac,MAC\n", 1, "there's more than one mac column"),
    ("site,mac\nLeeds,\nYork\n", 3, "expected 2 cells, but found 1"),
    ("site,mac\n ,x\n", 2, "the site is empty"),
  )
  expect read_sites(text) fails BadInput(e) and e == BadInput { line, message }
}

expect read_sites("site,mac\nLeeds,\"x\n") fails BadInput { line: 2, .. }

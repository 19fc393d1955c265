fn cell_row(cell: Str) -> Row { rows("a.csv", "id,x\n1,{cell}\n", ["x"])[0] }

test "columns are found by name, however a spreadsheet wrote them" {
  found = rows("a.csv", "\u{feff}Note, At ,Who\r\nhi, 6:30 ,\"Lee, A\"\r\n,,\r\n", ["who", "at"])
  expect found.size == 1
  expect found[0].name("who") == "Lee, A" and found[0].time("at") == 390
}

test "a mistake names its file and line" {
  expect "{rows("a.csv", "x\n1\n\n2\n", ["x"])[1].mistake("no")}" == "a.csv, line 4: no"
  expect rows("a.csv", "x,y\n1,2\n3\n", ["x"]) fails Mistake { line: 3, .. }
  expect rows("a.csv", each("", "y\n"), ["x"]) fails Mistake {
    message: "the header has no column called x",
    ..,
  }
}

test "a list is joined by plus signs" {
  expect cell_row("ramp crew + loader").names("x", []) == ["ramp crew", "loader"]
  expect cell_row("").names("x", []).is_empty()
  expect cell_row("a +").names("x", []) fails Mistake { .. }
}

test "a cell has to fit its column" {
  expect cell_row("5999").minutes("x") == 5999
  expect cell_row(each("", "-1", "1.5", "6000", "99999999999999999999"))
    .minutes("x") fails Mistake { line: 2, .. }
  expect cell_row("noon").time("x") fails Mistake { .. }
  expect cell_row(" ").name("x") fails Mistake { message: "x is blank", .. }
  expect cell_row("a\u{1b}[2J") fails Mistake { message: "x has a control character in it", .. }
}

test "an optional column is blank if the header doesn't have it" {
  row = rows("a.csv", "x,Y\n1,2\n", ["x"], optional: ["y", "z"])[0]
  expect row.name("y") == "2" and row.is_blank("z")
}

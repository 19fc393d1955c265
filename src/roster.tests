import ./sheet { Mistake }

fn roster_of(rows: Str) -> Roster {
  parse("unit,kind,base,start,end\n{rows}", apron.parse("from,to,minutes\nA,B,5"))
}

test "a unit's rows are its shifts, in order" {
  roster = roster_of("R1,crew,A,12:00,15:00\nT1,truck,B,,\nR1,crew,A,06:00,12:00")
  expect roster.kinds == ["crew", "truck"]
  expect roster.units.map(unit => unit.shifts) == [
    [Shift { start: 360, end: 720 }, Shift { start: 720, end: 900 }],
    [Shift { start: 0, end: none }],
  ]
}

test "a shift covers work that ends with it" {
  shift = Shift { start: 10, end: 20 }
  expect shift.covers(10, 20) and not shift.covers(9, 20) and not shift.covers(10, 21)
  expect Shift { start: 10, end: none }.covers(10, 1_000_000)
}

test "a row that contradicts itself or another is refused" {
  second = each(
    "R1,crew,A,11:59,15:00",
    "R1,crew,A,,",
    "R1,truck,A,13:00,15:00",
    "R1,crew,B,13:00,15:00",
    "R2,crew,C,,",
    "R2,crew,A,22:00,06:00",
  )
  expect roster_of("R1,crew,A,06:00,12:00\n{second}") fails Mistake { line: 3, .. }
}

test "a unit can be copied, by its name or its kind, or removed" {
  var roster = roster_of("T1,truck,A,06:00,12:00\nT2,truck,B,,")
  expect roster.add_like("truck") and roster.add_like("T2") and roster.add_like("T1")
  expect roster.units[2] == Unit { ..roster.units[0], name: "T1#2" }
  expect roster.units[3] == Unit { ..roster.units[1], name: "T2#2" }
  expect roster.remove("T1") and not roster.remove("T1") and not roster.add_like("tug")
  expect roster.units.map(unit => unit.name) == ["T2", "T1#2", "T2#2", "T1#3"]
}

fn trip(rows: Str, from: Str, to: Str) -> Int? {
  apron = parse("from,to,minutes\n{rows}")
  apron.travel(try apron.find(from), try apron.find(to))
}

test "a row holds both ways, unless the way back has its own" {
  expect trip("A,B,4", "B", "A") == 4
  expect trip("A,B,4\nB,A,7", "A", "B") == 4 and trip("A,B,4\nB,A,7", "B", "A") == 7
  expect trip("A,B,4", "A", "A") == 0 and trip("A,A,0", "A", "A") == 0
}

test "a missing pair takes the quickest route" {
  expect trip("A,B,4\nB,C,3\nA,D,1\nD,C,9", "C", "A") == 7
}

test "a listed time stands, even if there's a quicker way round" {
  expect trip("A,B,10\nA,C,2\nC,B,2", "A", "B") == 10
}

test "a map that makes no sense is refused" {
  expect trip("A,B,4\nC,D,4", "A", "B") fails Mistake {
    message: "there's no route from A to C",
    ..,
  }

  expect trip("A,B,4\nA,B,5", "A", "B") fails Mistake { line: 3, .. }
  expect trip("A,A,1", "A", "A") fails Mistake { line: 2, .. }
}

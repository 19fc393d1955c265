fn trip(rows: Str, from: Str, to: Str) -> Int? {
  apron = parse("from,to,minutes\n{rows}")
  apron.travel(try apron.find(from), try apron.find(to))
}

test "a row holds both ways, unless the way back has its own" {
  expect trip("A,B,4", "B", "A") == 4
  expect trip("A,B,4\nB,A,7", "A", "B") == 4 and trip("A,B,4\nB,A,7", "B", "A") == 7
  expect trip("A,B,4", "A", "A") == 0 and trip("A,A,0", "A", "A") == 0
}

test "a missing pair takes the quickest route" {
  expect trip("A,B,4\nB,C,3\nA,D,1\nD,C,9", "C", "A") == 7
}

test "a listed time stands, even if there's a quicker way round" {
  expect trip("A,B,10\nA,C,2\nC,B,2", "A", "B") == 10
}

test "a map that makes no sense is refused" {
  expect trip("A,B,4\nC,D,4", "A", "B") fails Mistake {
    message: "there's no route from A to C",
    ..,
  }

  expect trip("A,B,4\nA,B,5", "A", "B") fails Mistake { line: 3, .. }
  expect trip("A,A,1", "A", "A") fails Mistake { line: 2, .. }
}

type Place = Int where 0 <= it < 4
type Length = Int where 0 <= it <= 30
data Road { from: Place, to: Place, minutes: Length }

// The claims about travel take these times as given.
test "each trip takes its listed time, or else the quickest way round" (roads: List<Road>) {
  var listed = Map.of_pairs([((0, 1), 20), ((1, 2), 20), ((2, 3), 20)])
  for road in roads {
    if road.from != road.to { listed[(road.from, road.to)] = road.minutes }
  }

  rows = listed.map((ends, minutes) => "P{ends.0},P{ends.1},{minutes}").join("\n")
  for from in 0..4 {
    for to in 0..4 {
      expected = direct(listed, from, to) else quickest(listed, from, to, 3)
      expect trip(rows, "P{from}", "P{to}") == expected
    }
  }
}

fn direct(listed: Map<(Int, Int), Int>, from: Int, to: Int) -> Int? {
  listed.get((from, to)) else listed.get((to, from))
}

// Tries every route that has at most this many legs.
fn quickest(listed: Map<(Int, Int), Int>, from: Int, to: Int, legs: Int) -> Int? {
  if from == to { return 0 }
  if legs == 0 { return none }
  [0, 1, 2, 3]
    .filter_map(next => {
      some((try direct(listed, from, next)) + (try quickest(listed, next, to, legs - 1)))
    })
    .min()
}

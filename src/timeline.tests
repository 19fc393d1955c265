import ./dispatch
import ./samples { day_of, random_day }

fn timelines(day: Day, names: List<Text> = []) -> Text { report(day, dispatch.play(day), names) }

fn sample() -> Day {
  day_of(
    ["F1,jet,A,10:00,09:58,10:20", "F2,jet,A,10:15,10:17,10:30"],
    ["jet,fuel,8,truck,", "jet,board,5,,"],
    ["T1,truck,B,09:00,12:00", "T2,truck,B,13:00,"],
    ["jet,fuel,board"],
    "A,B,5",
  )
}

test "a flight's chart shows its waits, its work and when it was due out" {
  expect timelines(sample(), ["F2"]) == """
    F2 (jet, gate A): arrived 10:17 (2 min late), got its gate 10:20, departed 10:33 (3 min late)
      Task   Ready  Start  End    With  10:20, 1 min a column
      fuel   10:20  10:20  10:28  T1    ████████  |
      board  10:20  10:28  10:33        ········█████

    █ working   · waiting   | due out

    """
}

test "a unit's timeline has its trips and its jobs" {
  expect timelines(sample(), ["T1", "T2"]) == """
    T1 (truck, 09:00-12:00): worked 16 min, traveled 5 min
      09:53-09:58  travel from B to A
      09:58-10:06  F1 fuel at A
      10:20-10:28  F2 fuel at A

    T2 (truck, from 13:00): worked 0 min, traveled 0 min

    """
}

test "a name has to be a flight's or a unit's" {
  expect timelines(sample(), ["F1", "F9"]) fails UnknownName { name: "F9" }
}

test "every job has a bar, however short it is" (seed: u32) {
  day = random_day(seed)
  bars = timelines(day).lines().count(line => line.starts_with("  ") and line.contains("█"))
  expect bars == dispatch.play(day).jobs.size
}

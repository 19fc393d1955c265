import ./dispatch
import ./samples { day_of, random_day }

fn run_of(flights: [Str], units: [Str]) -> Run {
  day = day_of(flights, ["jet,fuel,20,truck,"], units)
  Run(day, dispatch.play(day))
}

test "flights and causes are matched by name, and a stranded flight is no saving" {
  before = run_of(
    ["F1,jet,A,10:00,10:05,10:20", "F2,jet,B,11:00,11:30,11:20", "F3,jet,C,09:00,,09:30"],
    ["T1,truck,A,,"],
  )

  after = run_of(
    ["F4,jet,C,09:00,,09:18", "F2,jet,B,11:00,11:30,11:20", "F1,jet,A,10:00,10:08,10:20"],
    ["T1,truck,A,,11:00"],
  )

  expect report(before, after) == """
    Flight  Before   After  Change
    F1           5       8      +3
    F2          30   never
    F3           0  absent
    F4      absent       2

    Root cause                               Before  After  Change
    late arrival of F2                           30      0     -30
    late arrival of F1                            5      8      +3
    too little ground time scheduled for F4       0      2      +2

    Before: 3 flights: 1 on time, 2 late. Total delay: 35 min.
    After:  3 flights: 0 on time, 2 late, 1 never departed. Total delay: 10 min.
    Over the 1 flight that departed in both: 3 min more delay.

    """
}

test "a day played twice is the same, and its causes add up to its delays" (seed: u32) {
  day = random_day(seed)
  run = Run(day, dispatch.play(day))
  expect run == Run(random_day(seed), dispatch.play(random_day(seed)))
  expect run.causes.values().sum() == run.delays.values().filter_map(delay => delay).sum()
  expect report(run, run).ends_with("no change in delay.\n")
}

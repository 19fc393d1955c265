import ./apron
import ./sheet { Mistake }

fn plans_of(tasks: Str, exclusions: Str = "") -> List<Plan> {
  places = apron.parse("from,to,minutes\nA,B,5")
  units = roster.parse("unit,kind,base,start,end\nR1,crew,A,,", places)
  parse("aircraft,task,minutes,needs,after\n{tasks}", "aircraft,task,other\n{exclusions}", units)
}

test "a task's earliest start is the longest way to it, whatever the order of the rows" {
  plans = plans_of(
    "jet,board,20,,clean + fuel\nprop,fuel,5,,\njet,clean,8,,deplane\njet,fuel,12,crew + crew,\njet,deplane,10,,"
  )
  expect plans.map(plan => plan.shortest_turn()) == [38, 5]
  expect plans[0].tasks.map(task => task.earliest) == [18, 10, 0, 0]
  expect plans[0].tasks[2].needs.size == 2
}

test "an exclusion binds both of its tasks" {
  [plan] =
    plans_of("jet,fuel,5,,\njet,board,5,,", "jet,fuel,board\njet,board,fuel") else panic("one")
  expect plan.tasks.map(task => task.excludes) == [[TaskId(1)], [TaskId(0)]]
}

test "a circular order is refused" {
  expect plans_of("jet,a,5,,b\njet,b,5,,a") fails Mistake {
    message: "the order is circular: a after b after a",
    ..,
  }

  expect plans_of("jet,a,5,,a") fails Mistake { message: "the order is circular: a after a", .. }
}

test "a task that can't be understood is refused" {
  second = each("jet,a,5,,", "jet,b,0,,", "jet,b,5,tug,", "jet,b,5,,c", "prop,b,5,,a")
  expect plans_of("jet,a,5,,\n{second}") fails Mistake { file: "tasks.csv", line: 3, .. }
}

test "a misspelled exclusion is refused, and not skipped" {
  expect plans_of(
    "jet,a,5,,\njet,b,5,,",
    each("jet,a,c", "jet,c,a", "prop,a,b", "jet,a,a"),
  ) fails Mistake { file: "exclusions.csv", line: 2, .. }
}

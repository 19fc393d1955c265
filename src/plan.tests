import random
import ./apron
import ./sheet { Mistake }

fn plans_of(tasks: Str, exclusions: Str = "") -> List<Plan> {
  places = apron.parse("from,to,minutes\nA,B,5")
  units = roster.parse("unit,kind,base,start,end\nR1,crew,A,,", places)
  parse("aircraft,task,minutes,needs,after\n{tasks}", "aircraft,task,other\n{exclusions}", units)
}

test "a task's earliest start is the longest way to it, whatever the order of the rows" {
  plans = plans_of(
    "jet,board,20,,clean + fuel\nprop,fuel,5,,\njet,clean,8,,deplane\njet,fuel,12,crew + crew,\njet,deplane,10,,"
  )
  expect plans.map(plan => plan.shortest_turn()) == [38, 5]
  expect plans[0].tasks.map(task => task.earliest) == [18, 10, 0, 0]
  expect plans[0].tasks[2].needs.size == 2
}

test "an exclusion binds both of its tasks" {
  [plan] =
    plans_of("jet,fuel,5,,\njet,board,5,,", "jet,fuel,board\njet,board,fuel") else panic("one")
  expect plan.tasks.map(task => task.excludes) == [[TaskId(1)], [TaskId(0)]]
}

test "a circular order is refused" {
  expect plans_of("jet,a,5,,b\njet,b,5,,a") fails Mistake {
    message: "the order is circular: a after b after a",
    ..,
  }

  expect plans_of("jet,a,5,,a") fails Mistake { message: "the order is circular: a after a", .. }
}

test "a task that can't be understood is refused" {
  second = each("jet,a,5,,", "jet,b,0,,", "jet,b,5,tug,", "jet,b,5,,c", "prop,b,5,,a")
  expect plans_of("jet,a,5,,\n{second}") fails Mistake { file: "tasks.csv", line: 3, .. }
}

test "a list that could mean a task with a + in its name is refused" {
  tasks = "jet,fuel,5,,\njet,load,5,,\njet,fuel+load,50,,\njet,close,1,,fuel+load"
  expect plans_of(tasks) fails Mistake {
    line: 5,
    message: "after can't name fuel+load, since + joins a list (rename it)",
    ..,
  }
}

// Each name is made of a few of the same words, so one is often a list of the others.
fn names_with_plus_signs(seed: u32) -> List<Text> {
  var rng = random.new(seed), names: List<Text> = ["a", "b", "c"]
  for _ in 0..rng.below(3) {
    words = List.filled_by(rng.between(2, 3), _ => ["a", "b", "c"][rng.below(3)])
    names.push_unique(words.join(["+", " + "][rng.below(2)]))
  }

  rng.shuffle(edit names)
  names
}

test "a task follows and needs just what it names, unless a + makes that unclear" (seed: u32) {
  names = names_with_plus_signs(seed)
  rows = names.map(name => "{name},{name},A,,\n").join("")
  units = roster.parse("unit,kind,base,start,end\n{rows}", apron.parse("from,to,minutes\nA,B,5"))
  listed = names[..2].join(" + ")
  cells = each("{listed},", ",{listed}")
  tasks = names.map(name => "jet,{name},5,,\n").join("") + "jet,last,5,{cells}"
  plans = parse(
    "aircraft,task,minutes,needs,after\n{tasks}",
    "aircraft,task,other",
    units,
  ) catch _ {
    expect names.any(
      name => name.has('+') and listed.replace(" ", "").contains(name.replace(" ", ""))
    )
    return
  }

  last = plans[0].tasks[names.size]
  expect last.needs.map(id => Int(id)) + last.after.map(id => Int(id)) == [0, 1]
}

test "a misspelled exclusion is refused, and not skipped" {
  expect plans_of(
    "jet,a,5,,\njet,b,5,,",
    each("jet,a,c", "jet,c,a", "prop,a,b", "jet,a,a"),
  ) fails Mistake { file: "exclusions.csv", line: 2, .. }
}

// A task as the planner means it. It's named by its number, and only follows lower numbers.
type Meant { minutes: Int, crews: Int, after: List<Int> }

fn longest_to_end_of(meant: [Meant], number: Int) -> Int {
  before = meant[number].after.map(earlier => longest_to_end_of(meant, earlier))
  (before.max() else 0) + meant[number].minutes
}

fn longest_after(meant: [Meant], number: Int) -> Int {
  var longest = 0
  for later, task in meant {
    if task.after.has(number) {
      longest = max(longest, task.minutes + longest_after(meant, later))
    }
  }

  longest
}

// The claims about order and exclusions take the plan as given.
test "a plan has just the links that its rows name, whatever their order" (seed: u32) {
  var rng = random.new(seed), meant = List<Meant>(), pairs = List<(Int, Int)>(), rows = List<Text>()
  for number in 0..rng.between(1, 6) {
    var task = Meant { minutes: rng.between(1, 20), crews: rng.below(3), after: [] }
    for earlier in 0..number {
      if rng.chance(0.4) { task.after.push(earlier) }
      if rng.chance(0.2) { pairs.push((number, earlier)) }
      if rng.chance(0.2) { pairs.push((earlier, number)) }
    }

    needs = List.filled(task.crews, "crew").join("+")
    rows.push("jet,{number},{task.minutes},{needs},{task.after.map(each => "{each}").join("+")}")
    meant.push(task)
  }

  rng.shuffle(edit rows)
  exclusions = pairs.map(((one, other)) => "jet,{one},{other}")
  [plan] = plans_of(rows.join("\n"), exclusions.join("\n")) else panic("there's one aircraft")
  numbers = plan.tasks.map(task => task.name.to_int() else panic("it's named by its number"))
  expect numbers.sorted() == List.filled_by(meant.size, number => number)
  for at, task in plan.tasks {
    number = numbers[at]
    expect (task.minutes, task.needs.size) == (meant[number].minutes, meant[number].crews)
    expect task.after.map(id => numbers[Int(id)]).sorted() == meant[number].after
    expect task.excludes.map(id => numbers[Int(id)]).sorted()
      == numbers.filter(other => pairs.has((number, other)) or pairs.has((other, number))).sorted()
    expect task.earliest + task.minutes == longest_to_end_of(meant, number)
    expect task.remaining == longest_after(meant, number)
  }
}

// Every answer is worked out from the plan, so none can depend on an order that it doesn't keep.
test "the order of an after list, or of the pairs, makes no difference to the plan" (seed: u32) {
  var rng = random.new(seed), lists = List<List<Text>>(), pairs = List<Text>()
  for number in 0..6 {
    earlier = List.filled_by(number, other => "{other}")
    lists.push(earlier.filter(_ => rng.chance(0.5)))
    for other in earlier {
      if rng.chance(0.4) { pairs.push("jet,{number},{other}") }
    }
  }

  plans = List.filled_by(2, _ => {
    var rows = ""
    for number in 0..lists.size {
      rng.shuffle(edit lists[number])
      rows.add("jet,{number},5,,{lists[number].join("+")}\n")
    }

    rng.shuffle(edit pairs)
    plans_of(rows, pairs.join("\n"))
  })

  expect plans[0] == plans[1]
}

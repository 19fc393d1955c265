// The tasks that turn each type of aircraft around.
import graph
import ./roster { KindId, Roster }
import ./sheet { Row }

// A task's position in its plan.
pub type TaskId = index of Plan.tasks

// `after` and `excludes` are in the order of tasks.csv, so a tie between two goes to the earlier
// row.
pub data Task {
  name: Text,
  minutes: Int,
  needs: List<KindId>,  // A kind is repeated if the task needs several of it.
  after: List<TaskId> = [],
  excludes: List<TaskId> = [],  // Each of a pair lists the other.
  earliest: Int = 0,  // The minutes from docking to its start, if it only waits for `after`.
  remaining: Int = 0,  // The minutes of the longest sequence of tasks that has to follow it.
}

// Whether the longest sequence that has this task takes no more than these minutes.
pub fn Task.fits_in(self, minutes: Int) -> Bool { @earliest + @minutes + @remaining <= minutes }

pub data Plan { aircraft: Text, tasks: List<Task> }

// The minutes that the longest sequence of tasks takes.
pub fn Plan.shortest_turn(self) -> Int {
  @tasks.map(task => task.earliest + task.minutes).max() else panic("a plan has a task")
}

// The kinds of unit that any task needs.
pub fn Plan.kinds(self) -> List<KindId> { Set.of(@tasks.flat_map(task => task.needs)).keys() }

// The kinds of unit that both tasks of some pair need.
pub fn Plan.kinds_shared_by_pairs(self) -> List<KindId> {
  Set.of(@tasks.flat_map(task => {
    task.needs.filter(kind => task.excludes.any(other => @tasks[other].needs.has(kind)))
  })).keys()
}

pub fn parse(tasks: Str, exclusions: Str, roster: Roster) -> List<Plan> {
  var rows_by_aircraft = Map<Text, List<Row>>()
  for row in sheet.rows("tasks.csv", tasks, ["aircraft", "task", "minutes", "needs", "after"]) {
    rows_by_aircraft.get_or_insert(row.name("aircraft"), []).push(row)
  }

  var plans = List<Plan>()
  for aircraft, rows in rows_by_aircraft { plans.push(parse_plan(aircraft, rows, roster)) }
  for row in sheet.rows("exclusions.csv", exclusions, ["aircraft", "task", "other"]) {
    plans[position_in(row, plans)].add_exclusion(row)
  }

  plans
}

// Returns the position of the plan for the aircraft that a row of another file names.
pub fn position_in(row: Row, plans: [Plan]) -> Int {
  aircraft = row.name("aircraft")
  plans.find_where(plan => plan.aircraft == aircraft)
    else fail row.mistake("the aircraft {aircraft} isn't in tasks.csv")
}

// A task may follow one in a later row, so all of them are read before any is linked.
fn parse_plan(aircraft: Str, rows: [Row], roster: Roster) -> Plan {
  var plan = Plan { aircraft, tasks: [] }
  for row in rows {
    task = parse_task(row, roster)
    if plan.tasks.any(other => other.name == task.name) {
      fail row.mistake("the {aircraft} already has a task called {task.name}")
    }

    plan.tasks.push(task)
  }

  task_names = plan.tasks.map(task => copy task.name)
  for at, row in rows {
    for name in row.names("after", task_names) {
      earlier = plan.task_named(name, row)
      add_link(edit plan.tasks[at].after, earlier)
    }
  }

  order = plan.work_order(rows)
  for at in order {
    ends = plan.tasks[at].after.map(id => plan.tasks[id].earliest + plan.tasks[id].minutes)
    plan.tasks[at].earliest = ends.max() else 0
  }

  for at in reverse order {
    task = copy plan.tasks[at]
    for id in task.after {
      plan.tasks[id].remaining = max(plan.tasks[id].remaining, task.minutes + task.remaining)
    }
  }

  plan
}

fn parse_task(row: Row, roster: Roster) -> Task {
  minutes = row.minutes("minutes")
  if minutes == 0 { fail row.mistake("a task takes at least 1 minute") }
  var needs = List<KindId>()
  for name in row.names("needs", roster.kinds) {
    needs.push(roster.find_kind(name) else fail row.mistake("there's no {name} in units.csv"))
  }

  Task { name: row.name("task"), minutes, needs }
}

fn Plan.task_named(self, name: Str, row: Row) -> TaskId {
  at = @tasks.find_where(task => task.name == name)
    else fail row.mistake("the {@aircraft} has no task called {name}")
  TaskId(at)
}

// Returns the tasks' positions, with each after those that it follows.
fn Plan.work_order(self, rows: [Row]) -> List<u32> {
  follows = graph.Graph.of_lists(@tasks.map(task => task.after.map(id => Int(id))))
  follows.reverse_toposort() catch cycle {
    first = cycle.nodes[0]
    names = cycle.nodes.map(at => @tasks[Int(at)].name).join(" after ")
    fail rows[first].mistake("the order is circular: {names} after {@tasks[Int(first)].name}")
  }
}

fn Plan.add_exclusion(edit self, row: Row) {
  task = @task_named(row.name("task"), row)
  other = @task_named(row.name("other"), row)
  if task == other { fail row.mistake("a task can't exclude itself") }
  add_link(edit @tasks[task].excludes, other)
  add_link(edit @tasks[other].excludes, task)
}

fn add_link(edit links: List<TaskId>, task: TaskId) {
  links.push_unique(task)
  links.sort()
}

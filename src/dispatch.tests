import ./clock
import ./samples { Earliness, day_of, fuel, random_day, slices, with_returns }

// Each job as "FLIGHT TASK START UNITS", in the order of booking.
fn jobs(day: Day) -> List<Text> {
  play(day).jobs.map(job => {
    units = job.assignments.map(each => " {day.roster.units[each.unit].name}").join("")
    task = day.task(job.flight, job.task)
    "{day.flights[job.flight].name} {task.name} {clock.text(job.start)}{units}"
  })
}

fn departures(day: Day) -> List<Text> {
  play(day).turns.items.map(turn => turn.departed.map(time => clock.text(time)) else "never")
}

test "tasks run side by side unless one follows another, and no flight leaves early" {
  tasks = [fuel, "jet,clean,10,,", "jet,board,15,,clean + fuel"]
  day = day_of(["F1,jet,A,10:00,,11:00"], tasks, ["T1,truck,A,,"])
  expect jobs(day) == ["F1 fuel 10:00 T1", "F1 clean 10:00", "F1 board 10:20"]
  expect departures(day) == ["11:00"]
}

test "an excluded pair take turns, and the one that can start goes first" {
  flights = ["F1,jet,A,10:00,,10:30"]
  tasks = [fuel, "jet,board,15,,"]
  pair = ["jet,fuel,board"]
  expect jobs(day_of(flights, tasks, ["T1,truck,A,,"], pair))
    == ["F1 fuel 10:00 T1", "F1 board 10:20"]
  expect jobs(day_of(flights, tasks, ["T1,truck,A,10:05,"], pair))
    == ["F1 board 10:00", "F1 fuel 10:15 T1"]
}

test "a task goes ahead while an excluded one waits for its truck, if it ends in time" {
  flights = ["F1,jet,A,10:00,,10:30"]
  tasks = [fuel, "jet,board,5,,"]
  units = ["T1,truck,B,10:00,"]
  pair = ["jet,fuel,board"]
  expect jobs(day_of(flights, tasks, units, pair, "A,B,5"))
    == ["F1 fuel 10:05 T1", "F1 board 10:00"]
  expect jobs(day_of(flights, tasks, units, pair, "A,B,4"))
    == ["F1 fuel 10:04 T1", "F1 board 10:24"]
}

test "the longest wait goes first, then the earliest departure, and each trip takes its time" {
  flights = ["F1,jet,A,10:00,,12:00", "F2,jet,B,10:00,,11:00", "F3,jet,C,10:01,,10:30"]
  expect jobs(day_of(flights, [fuel], ["T1,truck,A,,"], travel: "A,B,5\nB,C,2"))
    == ["F2 fuel 10:00 T1", "F1 fuel 10:25 T1", "F3 fuel 10:52 T1"]
}

test "the nearest unit is sent, unless another gets there sooner" {
  flights = ["F1,jet,A,10:00,,11:00"]
  travel = "A,B,5\nA,C,2"
  expect jobs(day_of(flights, [fuel], ["T1,truck,B,,", "T2,truck,C,,"], travel: travel))
    == ["F1 fuel 10:00 T2"]
  expect jobs(day_of(flights, [fuel], ["T1,truck,B,,", "T2,truck,C,10:00,"], travel: travel))
    == ["F1 fuel 10:00 T1"]
}

test "a task waits for all of its units, and holds none of them meanwhile" {
  flights = ["F1,heavy,A,10:00,,11:00", "F2,jet,B,10:05,,11:00"]
  units = ["T1,truck,A,,", "T2,truck,A,10:30,"]
  expect jobs(day_of(flights, [fuel, "heavy,fuel,30,truck + truck,"], units))
    == ["F2 fuel 10:05 T1", "F1 fuel 10:30 T1 T2"]
}

test "work that won't fit in a shift waits for the next, and the trip is on shift too" {
  units = ["T1,truck,B,06:00,10:19", "T1,truck,B,11:00,12:00"]
  expect jobs(day_of(["F1,jet,A,10:00,,11:00"], [fuel], units, travel: "A,B,5"))
    == ["F1 fuel 11:05 T1"]
  expect jobs(day_of(["F1,jet,A,09:59,,11:00"], [fuel], units, travel: "A,B,5"))
    == ["F1 fuel 09:59 T1"]
}

test "a gate holds one aircraft, and a late flight loses its place" {
  flights = ["F1,jet,A,09:00,10:10,09:30", "F2,jet,A,10:00,,10:30"]
  expect departures(day_of(flights, [fuel], ["T1,truck,A,,"])) == ["10:50", "10:30"]
}

test "an early flight waits for those ahead of it at its gate, but not for its due_in" {
  flights = [
    "F1,jet,A,10:00,,10:40", "F2,jet,A,10:45,09:55,11:45", "F3,jet,B,10:00,10:30,10:30",
    "F4,jet,B,10:35,10:05,10:55", "F5,jet,C,10:00,11:15,10:30", "F6,jet,C,10:40,10:20,10:50",
  ]
  day = day_of(flights, [fuel], ["T1,truck,A,,", "T2,truck,A,,", "T3,truck,A,,"])
  expect departures(day) == ["10:40", "11:45", "10:50", "11:10", "11:35", "10:50"]
  expect play(day).turns.items.filter_map(turn => turn.docked).map(time => clock.text(time))
    == ["10:00", "10:40", "10:30", "10:50", "11:15", "10:20"]
}

test "a flight that outlasts the shifts never leaves, and keeps its gate" {
  flights = ["F1,jet,A,10:00,,10:30", "F2,glider,A,11:00,,11:30", "F3,glider,B,11:00,,11:30"]
  day = day_of(flights, [fuel, "glider,wash,5,,"], ["T1,truck,A,06:00,10:10"])
  expect departures(day) == ["never", "never", "11:30"]
}

// F3 is in at 10:00, and due at 11:05. F2 is due at that gate at 11:00, once F1 has left elsewhere.
fn early_docking(first: Str, second_in: Str = "") -> Text {
  flights: List<Text> = [
    "F1,jet,A,10:00,{first},10:30,,",
    "F2,jet,B,11:00,{second_in},11:02,F1,",
    "F3,glider,B,11:05,10:00,11:30,,",
  ]
  day = day_of(slices(flights), [fuel, "glider,wash,5,,"], ["T1,truck,A,,12:00"])
  clock.text(play(day).turns[FlightId(2)].docked else panic("it docked"))
}

test "an early flight is held off its gate until it's known whether a return is ahead of it" {
  expect early_docking("") == "11:20"
  expect early_docking("10:15") == "11:25"  // F2 is back at 11:05, and wins the tie.
  expect early_docking("10:16") == "10:36"
}

test "an early flight is held no longer than its due_in, even for an aircraft that never leaves" {
  expect early_docking(each("11:00", "11:50")) == "11:05"
}

test "an early flight isn't held for a return whose own actual_in puts it behind" {
  expect early_docking("11:00", second_in: "11:06") == "10:00"
}

// Whether a unit that's given nothing more after `now` could work at `gate` from `start` to `end`.
fn could_work(
  day: Day,
  played: Schedule,
  unit: UnitId,
  gate: PlaceId,
  now: Int,
  start: Int,
  end: Int,
) -> Bool {
  latest = played.jobs.last_where(
    job => job.booked <= now and job.assignments.any(each => each.unit == unit)
  )
  free = latest?.end else 0
  place = if latest is some(job) {
    day.flights[job.flight].gate
  } else {
    day.roster.units[unit].base
  }

  leaves = start - day.apron.travel(place, gate)
  free <= min(now, leaves)
    and day.roster.units[unit].shifts.any(shift => shift.covers(min(now, leaves), end))
}

fn could_be_booked(day: Day, played: Schedule, flight: FlightId, task: Task, now: Int) -> Bool {
  if (played.turns[flight].docked else now + 1) > now { return false }
  if not task.after.all(id => played.job_for(flight, id) is some(job) and job.end <= now) {
    return false
  }

  excluded = played.jobs.filter(job => {
    job.flight == flight and task.excludes.has(job.task) and job.booked <= now < job.end
  })

  // No trip on a random day takes more than 16 minutes.
  for start in now..=now + 16 {
    if excluded.any(job => job.start < start + task.minutes) { return false }
    var able = List<KindId>()
    for id: UnitId, unit in day.roster.units {
      if could_work(day, played, id, day.flights[flight].gate, now, start, start + task.minutes) {
        able.push(unit.kind)
      }
    }

    if task.needs.all(kind => able.count(k => k == kind) >= task.needs.count(k => k == kind)) {
      return true
    }
  }

  false
}

// `play` has audited the schedule, so this looks for the opposite fault: needless waiting.
test "no task is left waiting in a minute when it could be booked" (seed: u32) {
  day = random_day(seed)
  played = play(day)
  for flight: FlightId, _ in day.flights {
    for id: TaskId, task in day.plan_of(flight).tasks {
      booked = played.job_for(flight, id)?.booked else (13 * 60)
      for now in 9 * 60..booked { expect not could_be_booked(day, played, flight, task, now) }
    }
  }
}

test "a job starts as soon as the last thing that it needs is there" (seed: u32) {
  day = random_day(seed)
  played = play(day)
  for at, job in played.jobs {
    excluded = day.task(job.flight, job.task).excludes
    partners =
      played.jobs[..at].filter(other => other.flight == job.flight and excluded.has(other.task))
    ends = partners.filter(other => other.start < job.start).map(other => other.end)
    times = ends + job.assignments.map(each => each.arrives)
    expect job.start == max(job.ready, times.max() else 0)
  }
}

// Whether `one` had its gate before `other`, which may never have had it.
fn docked_first(played: Schedule, one: FlightId, other: FlightId) -> Bool {
  played.turns[one].docked is some(time) and time < (played.turns[other].docked else (time + 1))
}

// The flights share two gates, and their times are rounded so that many tie.
test "coming in early never changes which flight has a gate first" (
  seed: u32,
  early: [Earliness; 7],
) {
  var day = random_day(seed)
  for edit flight in day.flights {
    flight.gate = PlaceId(Int(flight.gate) % 2)
    flight.due_in -= flight.due_in % 10
    flight.actual_in = max(flight.actual_in - flight.actual_in % 10, flight.due_in)
  }

  none_early = play(day)
  for at in 0..day.flights.size {
    edit flight = day.flights[at]
    if flight.actual_in == flight.due_in { flight.actual_in -= early[at] }
  }

  played = play(day)
  for one in day.flight_ids() {
    for other in day.flight_ids().filter(id => day.flights[id].gate == day.flights[one].gate) {
      expect not (docked_first(none_early, one, other) and docked_first(played, other, one))
    }
  }
}

test "with returns, coming in early only changes a gate's order by changing when one comes back" (
  seed: u32,
  early: [Earliness; 12],
) {
  var day = with_returns(random_day(seed), seed)
  for edit flight in day.flights {
    flight.gate = PlaceId(Int(flight.gate) % 3)
    flight.actual_in = max(flight.actual_in, flight.due_in)
  }

  none_early = play(day)
  for at in 0..day.flights.size {
    edit flight = day.flights[at]
    if flight.actual_in == flight.due_in { flight.actual_in -= early[at] }
  }

  played = play(day)
  as_late = day.flight_ids().filter(id => {
    due_in = day.flights[id].due_in
    played.turns[id].arrived.map(time => max(time, due_in)) == none_early.turns[id].arrived
  })

  for one in as_late {
    for other in as_late.filter(id => day.flights[id].gate == day.flights[one].gate) {
      expect not (docked_first(none_early, one, other) and docked_first(played, other, one))
    }
  }
}

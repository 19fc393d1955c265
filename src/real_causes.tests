// Tests that a cause which did delay a flight keeps its blame, which is the other half of rule 6.
import random
import ./blame
import ./cause { Cause }
import ./day { Day, Flight, FlightId }
import ./dispatch
import ./plan { Plan, Task, TaskId }
import ./replay
import ./roster { KindId, Shift, Unit, UnitId }
import ./samples { random_day }
import ./schedule { Schedule }

fn is_due_during(task: Task, other: Task) -> Bool {
  other.earliest <= task.earliest < other.earliest + other.minutes
}

// The most units of this kind that one flight needs at a time.
fn peak_need(plans: [Plan], kind: KindId) -> Int {
  var peak = 0
  for plan in plans {
    for task in plan.tasks {
      under_way = plan.tasks.filter(other => is_due_during(task, other))
      peak = max(peak, under_way.sum(other => other.needs.count(each => each == kind)))
    }
  }

  peak
}

// A random day on which nothing waits, but only just. It has enough units for one flight, and each
// flight comes about as soon as there's room for it.
fn calm_day(seed: u32) -> Day {
  var day = random_day(seed), rng = random.new(seed ^ 2)
  for edit plan in day.plans {
    tasks = copy plan.tasks
    for at, task in tasks {
      plan.tasks[at].excludes.retain(other => {
        not is_due_during(task, tasks[Int(other)]) and not is_due_during(tasks[Int(other)], task)
      })
    }
  }

  models = replace(edit day.roster.units, [])
  for kind in Set.of(models.map(unit => unit.kind)) {
    model = models.first_where(unit => unit.kind == kind) else panic("the kind came from one")
    unit = Unit { ..model, shifts: [Shift { start: 0, end: none }] }
    day.roster.units.grow_by(peak_need(day.plans, kind), unit)
  }

  var due_in = 600
  for flight in replace(edit day.flights, []) {
    ground_time = day.plans[flight.plan].shortest_turn() + rng.below(3)
    loop {
      day.flights.push(Flight { ..flight, due_in, arrival: due_in, due_out: due_in + ground_time })
      if is_calm(day) { break }
      _ = day.flights.pop()
      due_in += rng.between(1, 3)
    }
  }

  day
}

fn is_calm(day: Day) -> Bool {
  played = dispatch.play(day)
  played.is_complete() and played.jobs.all(job => {
    job.start == day.flights[job.flight].due_in + day.task(job.flight, job.task).earliest
  })
}

type Mishap = late_arrival | new_pair | late_shift | slow_trips | long_stay

// Makes one thing go wrong, and returns the causes that name it.
fn spoil(edit day: Day, mishap: Mishap, seed: u32) -> List<Cause> {
  var rng = random.new(seed ^ 3)
  flight = FlightId(rng.below(day.flights.size.ceil_div(2)))
  minutes = rng.between(1, 15)
  kinds = List.filled_by(day.roster.kinds.size, at => KindId(at))
  match mishap {
    :late_arrival => {
      day.flights[flight].arrival += minutes
      [:late_arrival(flight)]
    }
    :new_pair => {
      plan = day.flights[flight].plan
      edit tasks = day.plans[plan].tasks
      [one, other] = rng.sample(List.filled_by(tasks.size, at => TaskId(at)), 2) else return []
      tasks[Int(one)].excludes.push_unique(other)
      tasks[Int(other)].excludes.push_unique(one)
      [:exclusion(plan, min(one, other), max(one, other))]
    }
    :late_shift => {
      kind = kinds[rng.below(kinds.size)]
      for edit unit in day.roster.units {
        if unit.kind == kind { unit.shifts[0].start = 600 + minutes }
      }

      // The trip from its base can't be made ahead of time any more.
      [:off_shift(kind), :travel(kind)]
    }
    :slow_trips => {
      replay.redraw(edit day, replay.places_of(day), trip => trip * (2 + minutes / 8))
      kinds.map(kind => Cause.travel(kind))
    }
    :long_stay => {
      day.flights[flight].due_out += minutes
      [:gate_clash(day.flights[flight].gate)]
    }
  }
}

// Who came before whom at each gate, with each unit and in each of the day's pairs.
type Rounds {
  gates: List<FlightId?>,
  units: Map<UnitId, List<(FlightId, TaskId)>> = Map(),
  pairs: Set<(FlightId, TaskId, TaskId)> = Set(),
}

fn rounds_of(day: Day, played: Schedule) -> Rounds {
  var rounds = Rounds { gates: played.turns.items.map(turn => turn.follows) }
  for job in played.jobs {
    for each in job.assignments {
      rounds.units.get_or_insert(each.unit, []).push((job.flight, job.task))
    }

    for task in day.task(job.flight, job.task).excludes {
      if played.job_for(job.flight, task) is some(other) and other.start < job.start {
        rounds.pairs.add((job.flight, task, job.task))
      }
    }
  }

  rounds
}

// Counts of late flights: those on days that kept their order, those on days that didn't, and those
// of the latter that give the mishap no share at all.
type Tally { in_order: Int = 0, reordered: Int = 0, unblamed: Int = 0 }

// The mishap is the only reason for any delay, so this needs no model of blame. If it also changes
// the order of work, there are new waits, which have causes of their own.
fn Tally.expect_sole_blame(edit self, calm: Day, mishap: Mishap, seed: u32) {
  var day = copy calm
  causes = spoil(edit day, mishap, seed)
  played = dispatch.play(day)
  traced = blame.trace(day, played)
  is_in_order = rounds_of(calm, played) == rounds_of(calm, dispatch.play(calm))
  for flight in played.late_flights(day) {
    blamed = traced.delay(flight).by_cause().keys()
    if is_in_order {
      @in_order += 1
      expect (seed, mishap, blamed.filter(each => not causes.has(each))) == (seed, mishap, [])
    } else {
      @reordered += 1
      if not blamed.any(each => causes.has(each)) { @unblamed += 1 }
    }
  }
}

test "one mishap on a calm day gets every minute of delay, unless it changes the order" (
  seed: u32,
) {
  var tally = Tally {}
  calm = calm_day(seed)
  for mishap in Mishap.all { tally.expect_sole_blame(calm, mishap, seed) }
}

// README.md quotes these figures. They also show that each mishap does make flights late.
test "a mishap that changes the order is seldom left with no share" {
  set_time_limit(120s)
  var tallies = List.filled(Mishap.all.size, Tally {})
  for seed in u32(0)..1500 {
    calm = calm_day(seed)
    for mishap in Mishap.all { tallies[Int(mishap)].expect_sole_blame(calm, mishap, seed) }
  }

  expect tallies.map(tally => (tally.in_order, tally.reordered, tally.unblamed))
    == [(2052, 1047, 96), (834, 406, 19), (1410, 936, 35), (1438, 1055, 0), (392, 135, 9)]
}

// Judges blame by playing a day again without one cause. It knows nothing of how blame is traced.
import ./apron { PlaceId }
import ./cause { Cause }
import ./day { Day, FlightId, PlanId }
import ./dispatch
import ./plan { Task, TaskId }
import ./roster { KindId, Shift, UnitId }
import ./schedule { Assignment, Job, Schedule }

// The day as the planner would edit it to be rid of the cause. Travel time can only be taken from
// every kind of unit at once.
pub fn without(take day: Day, cause: Cause) -> Day {
  match cause {
    :late_arrival(flight) => day.flights[flight].actual_in = day.flights[flight].due_in
    :slot(flight) => day.flights[flight].slot = none
    :exclusion(plan, task, other) => {
      day.plans[plan].tasks[task].excludes.retain(each => each != other)
      day.plans[plan].tasks[other].excludes.retain(each => each != task)
    }
    :shortage(kind) => for unit in day.roster.units.filter(each => each.kind == kind) {
      day.roster.units.grow_by(day.flights.size * 4, unit)
    }
    :off_shift(kind) => for edit unit in day.roster.units {
      if unit.kind == kind { unit.shifts = [Shift { start: 0, end: none }] }
    }
    :travel(_) => redraw(edit day, places_of(day), _ => 0)
    :gate_clash(gate) => {
      // Each of the gate's flights gets a stand of its own, in the same spot.
      var spots = places_of(day)
      for edit flight in day.flights {
        if flight.gate != gate { continue }
        flight.gate = PlaceId(spots.size)
        spots.push(gate)
      }

      redraw(edit day, spots, minutes => minutes)
    }
    :short_turn(id) => {
      // The flight's tasks are cut to fit. A later due_out would keep its gate just as long.
      var plan = copy day.plans[day.flights[id].plan]
      for edit task in plan.tasks { task.minutes = max(task.minutes - overrun(day, id, task), 1) }
      day.flights[id].plan = PlanId(day.plans.size)
      day.plans.push(plan)
    }
  }

  day
}

// The minutes by which the longest sequence that has this task is too long for the flight.
fn overrun(day: Day, id: FlightId, task: Task) -> Int {
  ground_time = day.flights[id].due_out - day.flights[id].due_in
  max(task.earliest + task.minutes + task.remaining - ground_time, 0)
}

// The places up to the last that the day uses.
pub fn places_of(day: Day) -> List<PlaceId> {
  used = day.flights.map(flight => flight.gate) + day.roster.units.map(unit => unit.base)
  List.filled_by((used.map(place => Int(place)).max() else 0) + 1, at => PlaceId(at))
}

// Makes an apron with a place at each of these spots on the old one, and changes each trip's time.
pub fn redraw(edit day: Day, spots: [PlaceId], changed: fn(Int) -> Int) {
  var rows = "from,to,minutes\n"
  for from, here in spots {
    for to, there in spots {
      rows.add("{from},{to},{changed(day.apron.travel(here, there))}\n")
    }
  }

  day.apron = apron.parse(rows)
}

// Whether the flight leaves just as late without the cause, after the very waits that it really
// had. That leaves out exact ties, and days on which the cause changed who was served first.
pub fn changed_nothing(day: Day, played: Schedule, flight: FlightId, cause: Cause) -> Bool {
  if last_straws(day, played, flight).has(cause) { return false }
  edited = without(day, cause)
  replayed = dispatch.play(edited)
  replayed.turns[flight].departed == played.turns[flight].departed
    and is_in_same_order(edited, played, replayed)
}

// Whether each gate, unit and pair saw the same flights and tasks in the same order, once the day
// had been edited. A task may have moved to another shift, or passed one that had another unit.
pub fn has_same_rounds(edited: Day, played: Schedule, replayed: Schedule) -> Bool {
  order_of(edited, replayed).rounds == order_of(edited, played).rounds
}

// This is stricter. Each task also kept its shift, and its place in the queue for each kind.
pub fn is_in_same_order(edited: Day, played: Schedule, replayed: Schedule) -> Bool {
  order_of(edited, replayed) == order_of(edited, played)
}

// Who came before whom at each gate, with each unit and in each of the day's pairs.
type Rounds {
  gates: List<FlightId?>,
  units: Map<UnitId, List<(FlightId, TaskId)>> = Map(),
  pairs: Set<(FlightId, TaskId, TaskId)> = Set(),
}

// The rounds, and who came before whom for each kind of unit and in each shift.
type Order {
  rounds: Rounds,
  queues: Map<KindId, List<(FlightId, TaskId)>> = Map(),
  shifts: Map<(UnitId, Int), List<(FlightId, TaskId)>> = Map(),
}

fn order_of(day: Day, played: Schedule) -> Order {
  gates = day.flight_ids().map(id => {
    ahead = try played.turns[id].follows
    if day.flights[ahead].gate == day.flights[id].gate { some(ahead) } else { none }
  })

  var order = Order { rounds: Rounds { gates } }
  for job in played.jobs {
    for Assignment { unit, .. } in job.assignments {
      order.rounds.units.get_or_insert(unit, []).push((job.flight, job.task))
      order.queues.get_or_insert(day.roster.units[unit].kind, []).push((job.flight, job.task))
      shift = day.roster.units[unit].shifts.count(each => each.start <= job.start)
      order.shifts.get_or_insert((unit, shift), []).push((job.flight, job.task))
    }

    for task in day.task(job.flight, job.task).excludes {
      if played.job_for(job.flight, task) is some(other) and other.start < job.start {
        order.rounds.pairs.add((job.flight, task, job.task))
      }
    }
  }

  order
}

// The causes on any chain of waits that ends in the very minute that the flight departs. Such a
// cause either set the departure, or is tied with one that did.
pub fn last_straws(day: Day, played: Schedule, flight: FlightId) -> Set<Cause> {
  var causes = Set<Cause>()
  if day.flights[flight].slot is some(slot) and played.turns[flight].departed == slot {
    causes.add(:slot(flight))
  }

  for job in played.jobs {
    if job.flight == flight and played.turns[flight].departed == job.end {
      causes.add_all(last_straws_of_job(day, played, job))
    }
  }

  causes
}

fn last_straws_of_job(day: Day, played: Schedule, job: Job) -> Set<Cause> {
  flight = day.flights[job.flight]
  task = day.task(job.flight, job.task)
  var causes = Set<Cause>()
  if overrun(day, job.flight, task) > 0 { causes.add(:short_turn(job.flight)) }
  if flight.actual_in == job.start { causes.add(:late_arrival(job.flight)) }
  if flight.previous is some(previous)
      and played.turns[previous.flight].departed == job.start - previous.away {
    causes.add_all(last_straws(day, played, previous.flight))
  }

  if played.turns[job.flight].follows is some(ahead) and played.turns[ahead].departed == job.start {
    causes.add(:gate_clash(flight.gate))
    causes.add_all(last_straws(day, played, ahead))
  }

  for id in task.after + task.excludes {
    other = played.job_for(job.flight, id) else continue
    if other.end != job.start { continue }
    causes.add_all(last_straws_of_job(day, played, other))
    if task.excludes.has(id) {
      causes.add(:exclusion(flight.plan, min(id, job.task), max(id, job.task)))
    }
  }

  for assignment in job.assignments.filter(each => each.arrives == job.start) {
    kind = day.roster.units[assignment.unit].kind
    if assignment.travel() > 0 { causes.add(:travel(kind)) }
    if assignment.free == assignment.shift.start { causes.add(:off_shift(kind)) }
    previous = played.jobs.first_where(other => {
      other.end == assignment.free and other.assignments.any(each => each.unit == assignment.unit)
    }) else continue

    causes.add(:shortage(kind))
    causes.add_all(last_straws_of_job(day, played, previous))
  }

  causes
}

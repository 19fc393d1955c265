// Judges blame by playing a day again without one cause. It knows nothing of how blame is traced.
import ./cause { Cause }
import ./apron
import ./day { Day, FlightId }
import ./dispatch
import ./plan { TaskId }
import ./roster { KindId, Shift, UnitId }
import ./schedule { Assignment, Job, Schedule }

// The day as the planner would edit it to be rid of the cause, if there's one such edit. Travel
// time can only be taken from every kind of unit at once.
pub fn without(take day: Day, cause: Cause) -> Day? {
  match cause {
    :late_arrival(flight) => day.flights[flight].arrival = day.flights[flight].due_in
    :exclusion(plan, task, other) => {
      day.plans[plan].tasks[task].excludes.retain(each => each != other)
      day.plans[plan].tasks[other].excludes.retain(each => each != task)
    }
    :shortage(kind) => for unit in day.roster.units.filter(each => each.kind == kind) {
      day.roster.units.grow_by(day.flights.size * 4, unit)
    }
    :off_shift(kind) => for edit unit in day.roster.units {
      if unit.kind == kind { unit.shifts = [Shift { start: 0, end: none }] }
    }
    :travel(_) => {
      places = day.flights.map(flight => flight.gate) + day.roster.units.map(unit => unit.base)
      last = places.map(place => Int(place)).max() else 0
      rows = List.filled_by(last + 1, place => "0,{place},0")
      day.apron = apron.parse("from,to,minutes\n{rows.join("\n")}")
    }
    :gate_clash(_) | :short_turn(_) => return none
  }

  day
}

// Whether the flight leaves just as late without the cause, after the very waits that it really
// had. That leaves out exact ties, and days on which the cause changed who was served first.
pub fn changed_nothing(day: Day, played: Schedule, flight: FlightId, cause: Cause) -> Bool {
  if last_straws(day, played, flight).has(cause) { return false }
  edited = without(day, cause) else return false
  replayed = dispatch.play(edited)
  replayed.turns[flight].departed == played.turns[flight].departed
    and order_of(edited, replayed) == order_of(edited, played)
}

// Who came before whom, with no times.
type Order {
  gates: List<FlightId?>,
  queues: Map<KindId, List<(FlightId, TaskId)>>,
  shifts: Map<(UnitId, Int), List<(FlightId, TaskId)>>,
  pairs: Set<(FlightId, TaskId, TaskId)>,
}

fn order_of(day: Day, played: Schedule) -> Order {
  gates = played.turns.items.map(turn => turn.follows)
  var order = Order { gates, queues: Map(), shifts: Map(), pairs: Set() }
  for job in played.jobs {
    for Assignment { unit, .. } in job.assignments {
      order.queues.get_or_insert(day.roster.units[unit].kind, []).push((job.flight, job.task))
      shift = day.roster.units[unit].shifts.count(each => each.start <= job.start)
      order.shifts.get_or_insert((unit, shift), []).push((job.flight, job.task))
    }

    for task in day.task(job.flight, job.task).excludes {
      if played.job_for(job.flight, task) is some(other) and other.start < job.start {
        order.pairs.add((job.flight, task, job.task))
      }
    }
  }

  order
}

// The causes on any chain of waits that ends in the very minute that the flight departs. Such a
// cause either set the departure, or is tied with one that did.
pub fn last_straws(day: Day, played: Schedule, flight: FlightId) -> Set<Cause> {
  var causes = Set<Cause>()
  for job in played.jobs {
    if job.flight == flight and played.turns[flight].departed == job.end {
      causes.add_all(last_straws_of_job(day, played, job))
    }
  }

  causes
}

fn last_straws_of_job(day: Day, played: Schedule, job: Job) -> Set<Cause> {
  flight = day.flights[job.flight]
  task = day.task(job.flight, job.task)
  var causes = Set<Cause>()
  if flight.arrival == job.start { causes.add(:late_arrival(job.flight)) }
  if played.turns[job.flight].follows is some(ahead) and played.turns[ahead].departed == job.start {
    causes.add_all(last_straws(day, played, ahead))
  }

  for id in task.after + task.excludes {
    other = played.job_for(job.flight, id) else continue
    if other.end != job.start { continue }
    causes.add_all(last_straws_of_job(day, played, other))
    if task.excludes.has(id) {
      causes.add(:exclusion(flight.plan, min(id, job.task), max(id, job.task)))
    }
  }

  for assignment in job.assignments.filter(each => each.arrives == job.start) {
    kind = day.roster.units[assignment.unit].kind
    if assignment.travel() > 0 { causes.add(:travel(kind)) }
    if assignment.free == assignment.shift.start { causes.add(:off_shift(kind)) }
    previous = played.jobs.first_where(other => {
      other.end == assignment.free and other.assignments.any(each => each.unit == assignment.unit)
    }) else continue

    causes.add(:shortage(kind))
    causes.add_all(last_straws_of_job(day, played, previous))
  }

  causes
}

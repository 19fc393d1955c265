// What it means for a schedule to keep the rules, in the terms that claims use. None of this runs.
// It shares no helper with the dispatcher or the audit, so that one slip can't change both.
import ./apron { PlaceId }
import ./day { Day, FlightId }
import ./plan { Task, TaskId }
import ./roster { KindId, Shift, UnitId }
import ./schedule { Assignment, Job, JobId, Schedule, Turn }

pub spec fn uses_unit(job: Job, unit: UnitId) -> Bool {
  any assignment in job.assignments { assignment.unit == unit }
}

pub spec fn no_unit_has_two_jobs_at_once(jobs: [Job]) -> Bool {
  every later in 0..jobs.size {
    every earlier in 0..later {
      every assignment in jobs[later].assignments {
        if uses_unit(jobs[earlier], assignment.unit) { jobs[earlier].end <= jobs[later].start }
      }
    }
  }
}

pub spec fn no_unit_fills_two_places(jobs: [Job]) -> Bool {
  every job in jobs { are_different_units(job.assignments) }
}

pub spec fn are_different_units(assignments: [Assignment]) -> Bool {
  every later in 0..assignments.size {
    every earlier in 0..later { assignments[earlier].unit != assignments[later].unit }
  }
}

pub spec fn gate_of(day: Day, job: Job) -> PlaceId? { (try day.flights.get(Int(job.flight))).gate }

// Where a unit is once it's done its part in these jobs.
pub spec fn place_after(day: Day, jobs: [Job], unit: UnitId) -> PlaceId? {
  last = jobs.last() else return (try day.roster.units.get(Int(unit))).base
  if uses_unit(last, unit) { return gate_of(day, last) }
  place_after(day, jobs[..jobs.size - 1], unit)
}

// When a unit has done its part in these jobs.
pub spec fn free_after(jobs: [Job], unit: UnitId) -> Int {
  last = jobs.last() else return 0
  if uses_unit(last, unit) { last.end } else { free_after(jobs[..jobs.size - 1], unit) }
}

spec fn is_within(shift: Shift, from: Int, to: Int) -> Bool {
  shift.start <= from and if shift.end is some(end) { to <= end }
}

// A listed trip may be slower than a way round, so only a unit's consecutive jobs are compared.
pub spec fn units_travel_and_work_on_shift(day: Day, jobs: [Job]) -> Bool {
  every at in 0..jobs.size {
    every assignment in jobs[at].assignments { gets_there(day, jobs[..at], jobs[at], assignment) }
  }
}

// Whether the unit can come from where the jobs `before` left it, and do the trip and the job in
// one of its shifts. The assignment has to record that same trip, since the timeline prints it.
pub spec fn gets_there(day: Day, before: [Job], job: Job, assignment: Assignment) -> Bool {
  unit = day.roster.units.get(Int(assignment.unit)) else return false
  gate = gate_of(day, job) else return false
  trip = day.apron.trip(assignment.from, gate) else return false
  place_after(day, before, assignment.unit) == assignment.from
    and assignment.arrives - assignment.free == trip
    and free_after(before, assignment.unit) + trip <= job.start
    and unit.shifts.has(assignment.shift)
    and is_within(assignment.shift, job.start - trip, job.end)
}

spec fn task_of(day: Day, job: Job) -> Task? {
  flight = try day.flights.get(Int(job.flight))
  plan = try day.plans.get(Int(flight.plan))
  plan.tasks.get(Int(job.task))
}

spec fn is_done_by(jobs: [Job], flight: FlightId, task: TaskId, time: Int) -> Bool {
  any job in jobs {
    job.flight == flight and job.task == task and job.end <= time
  }
}

pub spec fn no_task_is_done_twice(jobs: [Job]) -> Bool {
  every later in 0..jobs.size {
    every earlier in 0..later {
      jobs[earlier].flight != jobs[later].flight or jobs[earlier].task != jobs[later].task
    }
  }
}

// Whether `other`, on the same aircraft, is at a time that the task of `job` allows.
spec fn respects(task: Task, job: Job, other: Job) -> Bool {
  if task.after.has(other.task) { return other.end <= job.start }
  if task.excludes.has(other.task) { return other.end <= job.start or job.end <= other.start }
  true
}

pub spec fn no_order_or_exclusion_is_bent(day: Day, jobs: [Job]) -> Bool {
  every job in jobs { bends_nothing(day, job, jobs) }
}

spec fn bends_nothing(day: Day, job: Job, jobs: [Job]) -> Bool {
  task = task_of(day, job) else return false
  every other in jobs {
    if other.flight == job.flight { respects(task, job, other) }
  }
}

// An order could otherwise be kept by leaving out the task that comes first.
pub spec fn no_earlier_task_is_skipped(day: Day, jobs: [Job]) -> Bool {
  every job in jobs { skips_nothing(day, job, jobs) }
}

pub spec fn skips_nothing(day: Day, job: Job, jobs: [Job]) -> Bool {
  task = task_of(day, job) else return false
  every earlier in task.after { is_done_by(jobs, job.flight, earlier, job.start) }
}

pub spec fn tasks_are_done_in_full(day: Day, jobs: [Job]) -> Bool {
  every job in jobs { has_its_time_and_units(day, job) }
}

pub spec fn has_its_time_and_units(day: Day, job: Job) -> Bool {
  task = task_of(day, job) else return false
  job.end - job.start == task.minutes
    and job.assignments.size == task.needs.size
    and every at in 0..task.needs.size { kind_of(day, job.assignments[at].unit) == task.needs[at] }
}

spec fn kind_of(day: Day, unit: UnitId) -> KindId? { (try day.roster.units.get(Int(unit))).kind }

pub spec fn work_is_done_at_the_gate(day: Day, played: Schedule) -> Bool {
  every job in played.jobs { has_its_aircraft(day, played, job) }
}

// Whether the aircraft has arrived and docked by the start of the job, and stays until its end.
spec fn has_its_aircraft(day: Day, played: Schedule, job: Job) -> Bool {
  flight = day.flights.get(Int(job.flight)) else return false
  turn = played.turns.items.get(Int(job.flight)) else return false
  docked = turn.docked else return false
  arrived = turn.arrived else return false
  flight.actual_in <= arrived <= docked <= job.start
    and if turn.departed is some(departed) { job.end <= departed }
}

pub spec fn flights_arrive_when_they_can(day: Day, played: Schedule) -> Bool {
  every at in 0..day.flights.size { arrives_when_it_can(day, played, at) }
}

// Whether it arrives at the later of its actual_in and its aircraft's return, if there is one.
pub spec fn arrives_when_it_can(day: Day, played: Schedule, at: Int) -> Bool {
  flight = day.flights.get(at) else return false
  turn = played.turns.items.get(at) else return false
  previous = flight.previous else return turn.arrived == flight.actual_in
  before = played.turns.items.get(Int(previous.flight)) else return false
  left = before.departed else return turn.arrived is none
  turn.arrived == max(flight.actual_in, left + previous.away)
}

pub spec fn no_aircraft_is_back_too_soon(day: Day, played: Schedule) -> Bool {
  every at in 0..day.flights.size { has_its_time_away(day, played, at) }
}

// Whether a return only arrives, or is at a gate, once its aircraft has left and had its time away.
pub spec fn has_its_time_away(day: Day, played: Schedule, at: Int) -> Bool {
  flight = day.flights.get(at) else return false
  turn = played.turns.items.get(at) else return false
  previous = flight.previous else return true
  before = played.turns.items.get(Int(previous.flight)) else return false
  (if turn.arrived is some(time) { has_left_by(before, time - previous.away) })
    and if turn.docked is some(time) { has_left_by(before, time - previous.away) }
}

pub spec fn no_flight_leaves_early_or_unfinished(day: Day, played: Schedule) -> Bool {
  every at in 0..day.flights.size { leaves_properly(day, played, at) }
}

pub spec fn leaves_properly(day: Day, played: Schedule, at: Int) -> Bool {
  flight = day.flights.get(at) else return false
  turn = played.turns.items.get(at) else return false
  departed = turn.departed else return true
  plan = day.plans.get(Int(flight.plan)) else return false
  flight.due_out <= departed and every task in 0..plan.tasks.size {
    any job in played.jobs {
      Int(job.flight) == at and Int(job.task) == task and job.end <= departed
    }
  }
}

pub spec fn no_flight_leaves_before_its_slot(day: Day, played: Schedule) -> Bool {
  every at in 0..day.flights.size { keeps_its_slot(day, played, at) }
}

pub spec fn keeps_its_slot(day: Day, played: Schedule, at: Int) -> Bool {
  flight = day.flights.get(at) else return false
  turn = played.turns.items.get(at) else return false
  slot = flight.slot else return true
  if turn.departed is some(departed) { slot <= departed }
}

pub spec fn no_gate_holds_two_aircraft(day: Day, played: Schedule) -> Bool {
  every one in 0..day.flights.size {
    every other in 0..one { take_turns(day, played, one, other) }
  }
}

// Whether these two flights, if they dock at one gate, are there one after the other.
pub spec fn take_turns(day: Day, played: Schedule, one: Int, other: Int) -> Bool {
  if day.flights.get(one)?.gate != day.flights.get(other)?.gate { return true }
  first = played.turns.items.get(one) else return false
  second = played.turns.items.get(other) else return false
  first_docks = first.docked else return true
  second_docks = second.docked else return true
  has_left_by(first, second_docks) or has_left_by(second, first_docks)
}

pub spec fn has_left_by(turn: Turn, time: Int) -> Bool {
  turn.departed is some(left) and left <= time
}

// The reports find a flight's jobs through its turn, so that has to list the jobs that the other
// rules are about, and no others.
pub spec fn turns_list_their_jobs(played: Schedule) -> Bool {
  (every at, job in played.jobs { listed(played, job) is some(id) and Int(id) == at })
    and every flight, turn in played.turns.items { lists_its_own_jobs(turn, flight, played.jobs) }
}

pub spec fn listed(played: Schedule, job: Job) -> JobId? {
  turn = try played.turns.items.get(Int(job.flight))
  try turn.jobs.items.get(Int(job.task))
}

pub spec fn lists_its_own_jobs(turn: Turn, flight: Int, jobs: [Job]) -> Bool {
  every task, entry in turn.jobs.items {
    if entry is some(id) {
      jobs.get(Int(id)) is some(job) and Int(job.flight) == flight and Int(job.task) == task
    }
  }
}

// What it means for a schedule to keep the rules, in the terms that claims use. None of this runs.
// It shares no helper with the dispatcher or the audit, so that one slip can't change both.
import ./apron { PlaceId }
import ./day { Day, FlightId }
import ./plan { Task, TaskId }
import ./roster { Shift, UnitId }
import ./schedule { Assignment, Job }

pub spec fn uses_unit(job: Job, unit: UnitId) -> Bool {
  any assignment in job.assignments { assignment.unit == unit }
}

pub spec fn no_unit_has_two_jobs_at_once(jobs: [Job]) -> Bool {
  every later in 0..jobs.size {
    every earlier in 0..later {
      every assignment in jobs[later].assignments {
        if uses_unit(jobs[earlier], assignment.unit) { jobs[earlier].end <= jobs[later].start }
      }
    }
  }
}

pub spec fn no_unit_fills_two_places(jobs: [Job]) -> Bool {
  every job in jobs { are_different_units(job.assignments) }
}

pub spec fn are_different_units(assignments: [Assignment]) -> Bool {
  every later in 0..assignments.size {
    every earlier in 0..later { assignments[earlier].unit != assignments[later].unit }
  }
}

pub spec fn gate_of(day: Day, job: Job) -> PlaceId? { (try day.flights.get(Int(job.flight))).gate }

// Where a unit is once it's done its part in these jobs.
pub spec fn place_after(day: Day, jobs: [Job], unit: UnitId) -> PlaceId? {
  last = jobs.last() else return (try day.roster.units.get(Int(unit))).base
  if uses_unit(last, unit) { return gate_of(day, last) }
  place_after(day, jobs[..jobs.size - 1], unit)
}

// When a unit has done its part in these jobs.
pub spec fn free_after(jobs: [Job], unit: UnitId) -> Int {
  last = jobs.last() else return 0
  if uses_unit(last, unit) { last.end } else { free_after(jobs[..jobs.size - 1], unit) }
}

spec fn is_within(shift: Shift, from: Int, to: Int) -> Bool {
  shift.start <= from and if shift.end is some(end) { to <= end }
}

// A listed trip may be slower than a way round, so only a unit's consecutive jobs are compared.
pub spec fn units_travel_and_work_on_shift(day: Day, jobs: [Job]) -> Bool {
  every at in 0..jobs.size {
    every assignment in jobs[at].assignments { gets_there(day, jobs[..at], jobs[at], assignment) }
  }
}

// Whether the unit can come from where the jobs `before` left it, and do the trip and the job in
// one of its shifts. The assignment has to record that same trip, since the timeline prints it.
pub spec fn gets_there(day: Day, before: [Job], job: Job, assignment: Assignment) -> Bool {
  unit = day.roster.units.get(Int(assignment.unit)) else return false
  gate = gate_of(day, job) else return false
  trip = day.apron.trip(assignment.from, gate) else return false
  place_after(day, before, assignment.unit) == assignment.from
    and assignment.arrives - assignment.free == trip
    and free_after(before, assignment.unit) + trip <= job.start
    and unit.shifts.has(assignment.shift)
    and is_within(assignment.shift, job.start - trip, job.end)
}

spec fn task_of(day: Day, job: Job) -> Task? {
  flight = try day.flights.get(Int(job.flight))
  plan = try day.plans.get(Int(flight.plan))
  plan.tasks.get(Int(job.task))
}

spec fn is_done_by(jobs: [Job], flight: FlightId, task: TaskId, time: Int) -> Bool {
  any job in jobs {
    job.flight == flight and job.task == task and job.end <= time
  }
}

pub spec fn no_task_is_done_twice(jobs: [Job]) -> Bool {
  every later in 0..jobs.size {
    every earlier in 0..later {
      jobs[earlier].flight != jobs[later].flight or jobs[earlier].task != jobs[later].task
    }
  }
}

// Whether `other`, on the same aircraft, is at a time that the task of `job` allows.
spec fn respects(task: Task, job: Job, other: Job) -> Bool {
  if task.after.has(other.task) { return other.end <= job.start }
  if task.excludes.has(other.task) { return other.end <= job.start or job.end <= other.start }
  true
}

pub spec fn no_order_or_exclusion_is_bent(day: Day, jobs: [Job]) -> Bool {
  every job in jobs { bends_nothing(day, job, jobs) }
}

spec fn bends_nothing(day: Day, job: Job, jobs: [Job]) -> Bool {
  task = task_of(day, job) else return false
  every other in jobs {
    if other.flight == job.flight { respects(task, job, other) }
  }
}

// An order could otherwise be kept by leaving out the task that comes first.
pub spec fn no_earlier_task_is_skipped(day: Day, jobs: [Job]) -> Bool {
  every job in jobs { skips_nothing(day, job, jobs) }
}

pub spec fn skips_nothing(day: Day, job: Job, jobs: [Job]) -> Bool {
  task = task_of(day, job) else return false
  every earlier in task.after { is_done_by(jobs, job.flight, earlier, job.start) }
}

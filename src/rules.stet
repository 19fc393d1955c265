// What it means for a schedule to keep the rules, in the terms that claims use. None of this runs.
// It shares no helper with the dispatcher or the audit, so that one slip can't change both.
import ./day { Day, FlightId }
import ./plan { Task, TaskId }
import ./roster { UnitId }
import ./schedule { Job }

pub spec fn uses_unit(job: Job, unit: UnitId) -> Bool {
  any assignment in job.assignments { assignment.unit == unit }
}

pub spec fn no_unit_has_two_jobs_at_once(jobs: [Job]) -> Bool {
  every later in 0..jobs.size {
    every earlier in 0..later {
      every assignment in jobs[later].assignments {
        if uses_unit(jobs[earlier], assignment.unit) { jobs[earlier].end <= jobs[later].start }
      }
    }
  }
}

spec fn task_of(day: Day, job: Job) -> Task? {
  flight = try day.flights.get(Int(job.flight))
  plan = try day.plans.get(Int(flight.plan))
  plan.tasks.get(Int(job.task))
}

spec fn is_done_by(jobs: [Job], flight: FlightId, task: TaskId, time: Int) -> Bool {
  any job in jobs {
    job.flight == flight and job.task == task and job.end <= time
  }
}

pub spec fn no_task_is_done_twice(jobs: [Job]) -> Bool {
  every later in 0..jobs.size {
    every earlier in 0..later {
      jobs[earlier].flight != jobs[later].flight or jobs[earlier].task != jobs[later].task
    }
  }
}

// Whether `other`, on the same aircraft, is at a time that the task of `job` allows.
spec fn respects(task: Task, job: Job, other: Job) -> Bool {
  if task.after.has(other.task) { return other.end <= job.start }
  if task.excludes.has(other.task) { return other.end <= job.start or job.end <= other.start }
  true
}

pub spec fn no_order_or_exclusion_is_bent(day: Day, jobs: [Job]) -> Bool {
  every job in jobs { bends_nothing(day, job, jobs) }
}

spec fn bends_nothing(day: Day, job: Job, jobs: [Job]) -> Bool {
  task = task_of(day, job) else return false
  every other in jobs {
    if other.flight == job.flight { respects(task, job, other) }
  }
}

// An order could otherwise be kept by leaving out the task that comes first.
pub spec fn no_earlier_task_is_skipped(day: Day, jobs: [Job]) -> Bool {
  every job in jobs { skips_nothing(day, job, jobs) }
}

pub spec fn skips_nothing(day: Day, job: Job, jobs: [Job]) -> Bool {
  task = task_of(day, job) else return false
  every earlier in task.after { is_done_by(jobs, job.flight, earlier, job.start) }
}

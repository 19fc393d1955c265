// Checks a finished schedule against the rules. It uses none of the dispatcher's working, so that a
// mistake there can't be repeated here.
import ./apron { PlaceId }
import ./day { Day, Flight, FlightId }
import ./plan { TaskId }
import ./roster { UnitId }
import ./rules { uses_unit }
import ./schedule { Assignment, Job, JobId, Schedule, Turn }

pub fn keeps_rules(day: Day, played: Schedule) -> Bool {
  claim if result { rules.no_unit_has_two_jobs_at_once(played.jobs) }
  claim if result { rules.no_unit_fills_two_places(played.jobs) }
  claim if result { rules.units_travel_and_work_on_shift(day, played.jobs) }
  claim if result { rules.no_task_is_done_twice(played.jobs) }
  claim if result { rules.no_order_or_exclusion_is_bent(day, played.jobs) }
  claim if result { rules.no_earlier_task_is_skipped(day, played.jobs) }
  claim if result { rules.tasks_are_done_in_full(day, played.jobs) }
  claim if result { rules.work_is_done_at_the_gate(day, played) }
  claim if result { rules.flights_arrive_when_they_can(day, played) }
  claim if result { rules.no_aircraft_is_back_too_soon(day, played) }
  claim if result { rules.no_flight_leaves_early_or_unfinished(day, played) }
  claim if result { rules.no_flight_leaves_before_its_slot(day, played) }
  claim if result { rules.no_gate_holds_two_aircraft(day, played) }
  claim if result { rules.turns_list_their_jobs(played) }

  units_have_time(day, played.jobs)
    and jobs_are_listed(played)
    and played.jobs.all(job => waits_its_turn(day, played, job))
    and played.jobs.all(job => is_done_properly(day, played, job))
    and flights_are_in_order(day, played)
    and gates_are_free(day, played)
}

// Whether `free` has each of these units as busy until at least `end`.
spec fn is_noted(assignments: [Assignment], end: Int, free: [Int]) -> Bool {
  every each in assignments { Int(each.unit) < free.size and end <= free[Int(each.unit)] }
}

// Follows each unit through its jobs, to see that it gets to each one and ends it in one shift.
fn units_have_time(day: Day, jobs: [Job]) -> Bool {
  claim if result { rules.no_unit_has_two_jobs_at_once(jobs) }
  claim if result { rules.no_unit_fills_two_places(jobs) }
  claim if result { rules.units_travel_and_work_on_shift(day, jobs) }

  var places = SideTable<UnitId, PlaceId>.filled_by(day.roster.units, unit => unit.base)
  var free = SideTable<UnitId, Int>.filled(day.roster.units, 0)
  for at, job in jobs {
    invariant every done in jobs[..at] { is_noted(done.assignments, done.end, free.items) }

    // The two tables say where the jobs so far have left each unit, and since when.
    invariant every unit: UnitId {
      if Int(unit) < free.items.size {
        free[unit] == rules.free_after(jobs[..at], unit)
          and places[unit] == rules.place_after(day, jobs[..at], unit)
      }
    }

    gate = day.flights[job.flight].gate
    if job.end <= job.start { return false }
    for seen, assignment in job.assignments {
      invariant every done in jobs[..at] {
        every each in job.assignments[..seen] {
          if uses_unit(done, each.unit) { done.end <= job.start }
        }
      }

      // The rule holds for each of the job's units that's been seen.
      invariant every each in job.assignments[..seen] {
        rules.gets_there(day, jobs[..at], job, each)
      }

      // A unit that's been seen is busy until the job ends, so it can't pass a second time.
      invariant every unit: UnitId {
        if Int(unit) < free.items.size {
          if any each in job.assignments[..seen] { each.unit == unit } {
            free[unit] == job.end and places[unit] == gate
          } else {
            free[unit] == rules.free_after(jobs[..at], unit)
              and places[unit] == rules.place_after(day, jobs[..at], unit)
          }
        }
      }

      unit = assignment.unit
      trip = day.apron.travel(places[unit], gate)
      leaves = job.start - trip
      if not free[unit] <= leaves <= job.start { return false }
      if assignment.from != places[unit] or assignment.travel() != trip { return false }
      if not day.roster.units[unit].shifts.has(assignment.shift) { return false }
      if not assignment.shift.covers(leaves, job.end) { return false }
      places[unit] = gate
      free[unit] = job.end
    }
  }

  true
}

// This shows that `job_for` finds each job that was done, and never another in its place.
fn jobs_are_listed(played: Schedule) -> Bool {
  claim if result { rules.turns_list_their_jobs(played) }

  for id: JobId, job in played.jobs {
    if played.turns[job.flight].jobs[job.task] != id { return false }
  }

  for flight, turn in played.turns.items {
    for task, entry in turn.jobs.items {
      job = played.jobs[entry else continue]
      if Int(job.flight) != flight or Int(job.task) != task { return false }
    }
  }

  true
}

fn waits_its_turn(day: Day, played: Schedule, job: Job) -> Bool {
  task = day.task(job.flight, job.task)
  for earlier in task.after {
    other = played.job_for(job.flight, earlier) else return false
    if other.end > job.start { return false }
  }

  for excluded in task.excludes {
    other = played.job_for(job.flight, excluded) else continue
    if other.start < job.end and job.start < other.end { return false }
  }

  true
}

// Whether the job takes its full time, with the right units, while its aircraft is at the gate.
fn is_done_properly(day: Day, played: Schedule, job: Job) -> Bool {
  claim if result { rules.has_its_time_and_units(day, job) }

  task = day.task(job.flight, job.task)
  turn = played.turns[job.flight]
  kinds = job.assignments.map(assignment => day.roster.units[assignment.unit].kind)
  job.end - job.start == task.minutes
    and kinds == task.needs
    and (turn.docked is some(docked) and docked <= job.start)
    and job.end <= (turn.departed else job.end)
}

// It's none if the flight's aircraft never leaves.
fn earliest_arrival(played: Schedule, flight: Flight) -> Int? {
  previous = flight.previous else return flight.actual_in
  max(flight.actual_in, (try played.turns[previous.flight].departed) + previous.away)
}

// Whether each flight arrives when it can, docks once it has, and leaves once it's due out and its
// slot has come, with its work done.
fn flights_are_in_order(day: Day, played: Schedule) -> Bool {
  for id: FlightId, flight in day.flights {
    turn = played.turns[id]
    if turn.arrived != earliest_arrival(played, flight) { return false }
    if turn.docked is some(docked) and not (turn.arrived is some(time) and time <= docked) {
      return false
    }

    departed = turn.departed else continue
    if departed < flight.due_out { return false }
    if flight.slot is some(slot) and departed < slot { return false }
    for task: TaskId, _ in day.plan_of(id).tasks {
      if turn.jobs[task] is none { return false }
    }
  }

  true
}

// Whether `vacated` has the gate as taken until at least the end of this turn.
spec fn is_noted_at_gate(turn: Turn, vacated: Int??) -> Bool {
  if turn.docked is none { return true }
  latest = vacated else return false
  if latest is some(time) { rules.has_left_by(turn, time) }
}

// Takes the flights in the order that they dock, to see that each finds its gate vacated.
fn gates_are_free(day: Day, played: Schedule) -> Bool {
  claim if result { rules.no_gate_holds_two_aircraft(day, played) }

  var vacated = Map<PlaceId, Int?>()  // It's none if the last aircraft there never leaves.
  order = day.flight_ids().sorted_by(each => played.turns[each].docked else 0)
  for at, id in order {
    invariant every done in order[..at] {
      Int(done) < played.turns.items.size
        and is_noted_at_gate(played.turns[done], vacated.get(day.flights[done].gate))
    }

    invariant every one in order[..at] {
      every other in order[..at] {
        if one != other { rules.take_turns(day, played, Int(one), Int(other)) }
      }
    }

    turn = played.turns[id]
    docked = turn.docked else continue
    if turn.departed is some(departed) and departed < docked { return false }
    gate = day.flights[id].gate
    if vacated.get(gate) is some(latest) and not (latest is some(time) and time <= docked) {
      return false
    }

    vacated[gate] = turn.departed
  }

  prove every at in 0..day.flights.size { order.has(day.flight_ids()[at]) }

  true
}

// Judges whether a holdup that changed the order of a flight's own tasks made any difference, by
// playing that flight again on its own, which is called a rehearsal. Fitting in one job at a time
// can't tell, since it never puts back the tasks that the job would have gone ahead of.
// retracing.stet says what's done with the verdict.
part of hindsight

// A cause without which a flight's work would have ended no sooner.
pub data Cleared {
  cause: Cause,
  freed_sooner: List<KindId>,  // It may still have held up the next jobs for units of these kinds.
  rehearsal: Day?,  // The flight on its own without the cause, if its shares are any guide.
}

// The one flight of a rehearsal.
pub const alone = FlightId(0)

// Returns those of the suspects that only changed the order of the flight's own jobs, to no effect.
// From then on, `effect` calls them harmless to those jobs, all of which have to have been
// recorded.
pub fn Hindsight.clear_swaps(edit self, id: FlightId, suspects: [Cause]) -> List<Cleared> {
  jobs = @played.jobs_of(id)
  swaps = suspects.filter(cause => {
    timetable = @timetable(cause)
    jobs.any(job => timetable.get(job) is some(times) and times.overtakes_own)
      and not jobs.any(job => timetable.get(job) is some(times) and not times.passed.is_empty())
  })

  if swaps.is_empty() or not @plays_true(id) { return [] }
  cleared = swaps.filter_map(cause => @rehearse(id, cause))
  for each in cleared { @cleared.add((id, each.cause)) }
  cleared
}

// Whether the flight, on its own with the units that it had, does just what it really did. If
// not, it shared them with other flights, and can't be judged without those.
fn Hindsight.plays_true(self, id: FlightId) -> Bool {
  jobs = @played.jobs_of(id).map(job => @played.jobs[job])
  units = Set.of(jobs.flat_map(job => job.assignments.map(each => each.unit))).keys().sorted()
  docked = @played.turns[id].docked else panic("it had a job")
  rehearsed = dispatch.play(@rehearsal_of(id, docked, units, none))
  jobs.all(job => rehearsed.job_for(alone, job.task)?.start == job.start)
}

fn Hindsight.rehearse(self, id: FlightId, cause: Cause) -> Cleared? {
  docked = @without(cause).docking(id)
  kinds = @day.plan_of(id).kinds()
  job = @played.jobs[@played.jobs_of(id)[0]]
  units = kinds.flat_map(kind => @muster.units_for(job, kind))
  day = @rehearsal_of(id, docked, units, cause)
  rehearsed = dispatch.play(day)
  if not rehearsed.is_complete() { return none }
  gain = @played.end_of_work(id) - rehearsed.end_of_work(alone)
  if gain > 0 { return none }

  freed_sooner = kinds.filter(kind => {
    since = @next_wanted(id, kind) else return false
    real = releases(@day, @played, id, kind, since)
    times = releases(day, rehearsed, alone, kind, since)
    times.size < real.size or List.filled_by(real.size, at => times[at] < real[at]).has(true)
  })

  // The rehearsal's shares are only a guide if it ends in the same minute. Nor are they for a
  // shortage, since more units needn't put an end to all blame for one.
  is_guide = gain == 0 and cause is not :shortage(_)
  Cleared { cause, freed_sooner, rehearsal: if is_guide { day } else { none } }
}

// When the first of the jobs that were booked after the flight's, and need this kind, was ready.
fn Hindsight.next_wanted(self, id: FlightId, kind: KindId) -> Int? {
  last = @played.jobs_of(id).last() else panic("it had a job")
  var first: Int? = none
  for job in @played.jobs[Int(last) + 1..] {
    if @day.task(job.flight, job.task).needs.has(kind) {
      first = min(first else job.ready, job.ready)
    }
  }

  first
}

// The times at which the flight let a unit of this kind go, and didn't take it back before another
// flight could have it, which is `since`. They're in order.
fn releases(day: Day, played: Schedule, id: FlightId, kind: KindId, since: Int) -> List<Int> {
  jobs = played.jobs_of(id).map(job => played.jobs[job])
  var times = List<Int>()
  for job in jobs {
    for Assignment { unit, .. } in job.assignments {
      is_kept =
        jobs.any(next => next.has_unit(unit) and job.end <= next.booked <= max(job.end, since))
      if day.roster.units[unit].kind == kind and not is_kept { times.push(job.end) }
    }
  }

  times.sorted()
}

// The flight on its own from when it `docked`, and without the `lifted` cause. Each unit comes on
// shift where and when it would then have finished with the flights ahead.
fn Hindsight.rehearsal_of(self, id: FlightId, docked: Int, units: [UnitId], lifted: Cause?) -> Day {
  timetable = if lifted is some(cause) { @timetable(cause) } else { unchanged }
  flight = @day.flights[id]
  var plan = copy @day.plan_of(id), roster = Roster { kinds: @day.roster.kinds }
  if lifted is some(:exclusion(its_plan, one, other)) and its_plan == flight.plan {
    plan.tasks[one].excludes.retain(each => each != other)
    plan.tasks[other].excludes.retain(each => each != one)
  }

  done = @played.end_of_work(id)
  for unit_id in units {
    unit = @day.roster.units[unit_id]
    last = @last_stint_ahead(unit_id, id, docked)
    free = last.map(stint => timetable.release_from(stint)) else 0
    all = if lifted == :off_shift(unit.kind) { all_day[..] } else { unit.shifts[..] }
    shifts = all.filter_map(shift => {
      start = max(shift.start, free)
      is_any_use = start < done and shift.covers(start, max(start, docked) + 1)
      if is_any_use { Shift { ..shift, start } } else { none }
    })

    base = if lifted == :travel(unit.kind) { flight.gate } else { last?.gate else unit.base }
    if not shifts.is_empty() { roster.units.push(Unit { ..unit, base, shifts }) }
    if lifted == :shortage(unit.kind) {
      places = plan.tasks.sum(task => task.needs.count(each => each == unit.kind))
      roster.units.grow_by(places, unit)
    }
  }

  only = Flight { ..flight, plan: PlanId(0), actual_in: docked, previous: none, slot: none }
  Day { apron: @day.apron, roster, plans: [plan], flights: [only] }
}

// The unit's last stint that the flight couldn't have gone ahead of, if it had docked then. The
// later ones are left out of a rehearsal, so that a doubt about them leaves the cause its blame.
fn Hindsight.last_stint_ahead(self, unit: UnitId, id: FlightId, docked: Int) -> Stint? {
  stints = @logbook.stints[unit]
  var count = stints.partition_point(each => each.booked < docked)
  while stints.get(count) is some(next) {
    job = @played.jobs[next.job]
    was_first_in_line = job.ready < docked and job.assignment_of(unit).free == job.booked
    if job.flight == id or not was_first_in_line { break }
    count += 1
  }

  stints.get(count - 1)
}

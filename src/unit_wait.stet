// Works out a job's wait for its units of one kind: which of its minutes are a shortage, a gap in
// the shifts or a trip, which were handed on by the unit's last job, and when the job last had a
// chance of a unit that would have come sooner.
part of blame

// A job's wait for its units of one kind. To their next jobs, its last chance was `last_unused`.
type UnitWait { kind: KindId, holdup: Holdup, last_unused: Int }

// If the job has several units of this kind, only the last to arrive held it up.
fn Blame.unit_wait(edit self, id: JobId, kind: KindId) -> UnitWait {
  claim is_fair_holdup(@day, result.holdup)

  job = @played.jobs[id]
  of_kind = job.assignments.filter(each => @day.roster.units[each.unit].kind == kind)
  assignment = of_kind.max_by(each => each.arrives) else panic("the job has what it needs")
  previous = @hindsight.logbook.latest_job_in(assignment.unit, assignment.shift)
  holder = if previous is none { Ledger() } else { @handed_on[assignment.unit] }

  // These are the times that the unit would have kept if its last job had been on schedule.
  free = assignment.free - holder.total
  arrives = assignment.arrives - holder.total
  busy_until = if previous is none { min(free, @short_until(id, kind, free)) } else { free }
  due = @due(job)
  var standing = Ledger()
  standing.fill_to(busy_until - due, :shortage(kind))
  standing.fill_to(free - due, :off_shift(kind))
  standing.fill_to(arrives - due, :travel(kind))
  closing = @last_closing(job, kind, assignment.arrives)
  holdup = Holdup {
    wait: :unit(id, assignment.unit, previous),
    until: assignment.arrives,
    standing,
    holder,
    last_chance: @last_chance(job, kind, assignment.arrives, closing),
    absentees: Frozen.of(if standing.total > 0 { @absentees(id, kind, arrives) } else { [] }),
    loses_ties: of_kind.any(each => @comes_from_partner(job, each.unit, assignment.arrives)),
  }

  last_spare = @hindsight.logbook.last_spare[kind].ignoring_trips
  UnitWait { kind, holdup, last_unused: max(last_spare, closing) }
}

// Whether the unit was on a task that the job can't overlap, until this very minute.
fn Blame.comes_from_partner(self, job: Job, unit: UnitId, time: Int) -> Bool {
  @day.task(job.flight, job.task).excludes.any(task => {
    @played.job_for(job.flight, task) is some(other) and other.end == time and other.has_unit(unit)
  })
}

// The other units of this kind that would have been at the gate before `time`, if their last jobs
// had been on schedule. A unit that only came in a later shift was absent from its earlier one.
fn Blame.absentees(self, job_id: JobId, kind: KindId, time: Int) -> List<Absentee> {
  claim every absentee in result { is_fair(@day, absentee.behind) }

  job = @played.jobs[job_id]
  var absentees = List<Absentee>()
  for id in @hindsight.muster.units_for(job, kind) {
    behind = @handed_on[id]
    if behind.total == 0 { continue }
    other_id = @hindsight.logbook.latest_job(id) else continue
    other = @played.jobs[other_id]
    shift = other.assignment_of(id).shift
    if job.assignments.any(each => each.unit == id and each.shift == shift) { continue }
    last = last_start(shift, job) else continue
    if last < @due(job) { continue }
    travel = @day.apron.travel(@day.flights[other.flight].gate, @day.flights[job.flight].gate)
    expected = other.end - behind.total + travel
    if expected < time {
      wait = Wait.unit(job_id, id, other_id)
      absentees.push(Absentee { wait, expected, closes: last + 1, behind })
    }
  }

  absentees
}

// The latest that the job could have been ready, and got a unit of this kind before `until`. That's
// before the unit went to another job, or before the last `closing`. It's only a first sieve, which
// knows nothing of trips or of the job's other needs, so hindsight has to confirm the chance.
fn Blame.last_chance(self, job: Job, kind: KindId, until: Int, closing: Int) -> Int {
  var latest = closing
  for id in @hindsight.muster.units_for(job, kind) {
    other = @played.jobs[@hindsight.logbook.latest_job(id) else continue]
    if other.start >= until or other.booked <= latest { continue }
    latest = max(latest, @last_to_outrank(job.flight, other.flight, other.ready))
    if other.assignment_of(id).free < other.booked and @could_overtake(job, other) {
      latest = max(latest, other.booked - 1)
    }
  }

  latest
}

// Whether `other` may have been waiting for something that wouldn't have stopped `job`.
fn Blame.could_overtake(self, job: Job, other: Job) -> Bool {
  needs = @day.task(job.flight, job.task).needs
  theirs = @day.task(other.flight, other.task)
  was_excluded = theirs.excludes.any(id => @played.job_for(other.flight, id)?.end == other.booked)
  needs_more = theirs.needs.any(kind => {
    theirs.needs.count(each => each == kind) > needs.count(each => each == kind)
  })

  was_excluded or needs_more
}

// The last time before `until` that a shift ran out of room for the job, while its unit was free.
fn Blame.last_closing(self, job: Job, kind: KindId, until: Int) -> Int {
  for each in reverse @hindsight.muster.closings_between(job, kind, 0, until) {
    time = last_start(each.shift, job) else continue
    was_busy = @hindsight.logbook.latest_job_in(each.unit(), each.shift) is some(other)
      and time < @played.jobs[other].end
    if not was_busy { return time }
  }

  before_the_day
}

// The last minute at which the job could start in the shift, if it's long enough to hold the job. A
// shift with no end is taken to end with the job.
fn last_start(shift: Shift, job: Job) -> Int? {
  time = (shift.end else job.end) - (job.end - job.start)
  if time >= shift.start { time } else { none }
}

// A wait for a shift that begins at `time` is a shortage while an earlier one had room for the job,
// but its unit was busy or wasn't enough. Returns when that ended.
fn Blame.short_until(edit self, id: JobId, kind: KindId, time: Int) -> Int {
  job = @played.jobs[id]
  needs_several = @day.task(job.flight, job.task).needs.count(each => each == kind) > 1
  due = @due(job)
  var until = before_the_day
  for unit in @hindsight.muster.units_for(job, kind) {
    for shift in @day.roster.units[unit].shifts {
      last = last_start(shift, job) else continue
      if shift.start >= time or last < due { continue }
      was_busy = @hindsight.logbook.done_with(unit, shift) > max(due, shift.start)
      if was_busy or needs_several { until = max(until, last + 1) }
    }
  }

  if until <= due { return until }
  shortage = Share { cause: :shortage(kind), minutes: until - due }
  if @hindsight.effect(id, shortage) is :harmless { before_the_day } else { until }
}

// Judges whether a cause held a job up, by working out when the job would have started without it.
//
// The day isn't played again. The job is fitted in among the ones that were booked before it. They
// keep their units and their order, and only move up by as much as the same cause held them back.
part rebooking, rehearsal

import ./apron { PlaceId }
import ./cause { Cause }
import ./day { Day, Flight, FlightId, PlanId }
import ./dispatch { Score }
import ./ledger { Share }
import ./logbook { Logbook, Stint }
import ./muster { Muster }
import ./plan { TaskId }
import ./roster { KindId, Roster, Shift, Unit, UnitId }
import ./schedule { Assignment, Job, JobId, Schedule }
import ./timetable { Passed, Times, Timetable, unchanged }

pub type Effect =
  | harmless       // It would have started just as late.
  | delayed        // It would have waited for the same things, but they'd have come sooner.
  | cost_a_chance  // It would have had another unit, an earlier shift or a better place in line.

// It takes the jobs in the order of booking. Ask about each one, and then record it.
pub type Hindsight {
  day: read Day,
  played: read Schedule,
  pub readonly muster: Muster,
  pub readonly logbook: Logbook,
  longest_trip: Int,
  timetables: Map<Cause, Timetable> = Map(),
  jobs_recorded: Int = 0,
  cleared: Set<(FlightId, Cause)> = Set(),  // Those that a rehearsal has shown to be harmless.
  brought_back: Map<Cause, Times> = Map(),  // For the job in hand, with its own waits left alone.
}

pub fn Hindsight.new(day: Day, played: Schedule) -> Hindsight {
  Hindsight {
    day,
    played,
    muster: Muster(day, played),
    logbook: Logbook(day, played),
    longest_trip: day.apron.longest_trip(),
  }
}

// What the share's cause did to the job. With `for_next`, this asks on behalf of the next job for a
// unit of that kind. A chance then only counts if such a unit was going spare, since that job has
// the same work ahead of it either way.
pub fn Hindsight.effect(edit self, id: JobId, share: Share, for_next: KindId? = none) -> Effect {
  cause = share.cause
  job = @played.jobs[id]
  is_in_hand = Int(id) >= @jobs_recorded
  if is_in_hand {
    @work_out(id, cause)
  } else if @cleared.has((job.flight, cause)) {
    return :harmless
  }

  // Minutes that an aircraft brought back are judged by what they did, and not by what their cause
  // does to this job afresh, as when the same pair holds up both visits.
  if is_in_hand
      and share.came_back
      and cause is not (:late_arrival(_) | :short_turn(_) | :slot(_)) {
    if not @brought_back.has(cause) {
      times = @without_so_far(cause).fit_in(id)
      @brought_back[cause] = times
    }

    return verdict(job, @brought_back[cause], for_next)
  }

  // Once a job is recorded, it wasn't held back by any cause that hadn't come up by then.
  times = @timetable(cause).get(id) else return :harmless
  verdict(job, times, for_next)
}

// Compares the job's real start with its `times` without a cause.
fn verdict(job: Job, times: Times, for_next: KindId?) -> Effect {
  start = times.start_for(for_next)
  if start < times.in_turn { return :cost_a_chance }
  if start < job.start { :delayed } else { :harmless }
}

// Whether the cause made the flight arrive too late for an earlier turn at its gate.
pub fn Hindsight.cost_turn_at_gate(self, id: FlightId, cause: Cause) -> Bool {
  not @without(cause).passed_at_gate(id).is_empty()
}

// Whether the cause cost a flight its turn at the gate, but made no difference to the next.
pub fn Hindsight.only_reordered_gate(self, id: FlightId, cause: Cause) -> Bool {
  on_time = @without(cause)
  not on_time.passed_at_gate(id).is_empty() and on_time.vacated(id) == @played.turns[id].departed
}

// Later jobs will take it that this one was only held back by `causes`, and the ones asked about.
pub fn Hindsight.record(edit self, id: JobId, causes: [Cause]) {
  job = @played.jobs[id]
  for each in causes { @work_out(id, each) }
  @brought_back.clear()

  // A pair can hold a job back without making it late, as on a flight that's in early.
  for task_id: TaskId, task in @day.plan_of(job.flight).tasks {
    for other in task.excludes { @work_out(id, cause.pair(@day, job.flight, task_id, other)) }
  }

  @logbook.record(id)
  @jobs_recorded += 1
}

// Whether a unit of this kind had nowhere to be at some time from `since` until the job was booked,
// or went off shift in that time with room for it.
fn Hindsight.had_spare_time(self, job: Job, kind: KindId, since: Int) -> Bool {
  if since <= @logbook.last_spare[kind].allowing_for_trips { return true }
  was_early = job.assignments.any(each => {
    @day.roster.units[each.unit].kind == kind and each.arrives < job.ready
  })

  was_early or @muster.closings_between(job, kind, since, job.booked).any(each => {
    @logbook.done_with(each.unit(), each.shift) <= each.end - job.minutes()
  })
}

fn Hindsight.work_out(edit self, id: JobId, cause: Cause) {
  without = @without(cause)
  if without.timetable.get(id) is not none { return }
  var times = without.fit_in(id)

  // If this job's own wait has the same cause as an earlier one, lifting it hides whether that cost
  // the job a chance.
  job = @played.jobs[id]
  if times.ready < job.ready
      and times.start >= times.in_turn
      and cause is :shortage(kind) | :travel(kind) | :off_shift(kind)
      and @day.task(job.flight, job.task).needs.has(kind) {
    earlier_only = @without_so_far(cause).fit_in(id)
    if earlier_only.start < earlier_only.in_turn {
      times = Times { ..earlier_only, start: min(times.start, earlier_only.start) }
    }
  }

  needs = @day.task(job.flight, job.task).needs
  gains = needs.map(kind => u32(job.start - times.start_for(kind)))
  @timetables.get_or_insert(cause, unchanged).push(id, times, @logbook.next_stint, gains)
}

fn Hindsight.timetable(self, cause: Cause) -> read Timetable {
  @timetables.get(cause) else unchanged
}

// The day so far, without one cause. The jobs that were booked before move up as the `timetable`
// says. If the cause is `lifted`, the job that's being fitted in is rid of it too.
type Without { known: read Hindsight, cause: Cause, timetable: read Timetable, lifted: Cause? }

// The cause is gone altogether.
fn Hindsight.without(self, cause: Cause) -> Without {
  Without { ..@without_so_far(cause), lifted: cause }
}

// The cause is only gone from the earlier jobs, so the one that's being fitted in still meets the
// shortage, trip, shift, pair or clash itself. That tells what its earlier minutes alone cost the
// job.
fn Hindsight.without_so_far(self, cause: Cause) -> Without {
  Without { known: self, cause, timetable: @timetable(cause), lifted: none }
}

fn Without.job(self, id: JobId) -> read Job { @known.played.jobs[id] }

fn Without.start(self, id: JobId) -> Int {
  times = @timetable.get(id) else return @job(id).start
  times.start_for(none)
}

fn Without.end(self, id: JobId) -> Int { @start(id) + @job(id).minutes() }

// When the next job could have this one's unit of that kind.
fn Without.release(self, id: JobId, kind: KindId) -> Int {
  times = @timetable.get(id) else return @job(id).end
  times.start_for(kind) + @job(id).minutes()
}

fn Without.departure(self, id: FlightId) -> Int {
  flight = @known.day.flights[id]

  // This is asked far too often to build the list that `jobs_by_row` would.
  var done = 0
  for each in @known.played.turns[id].jobs.items {
    if each is some(job) { done = max(done, @end(job)) }
  }

  if @cause == :short_turn(id) {
    done -= flight.due_in + @known.day.plan_of(id).shortest_turn() - flight.due_out
  }

  max(done, @earliest_out(id))
}

fn Without.earliest_out(self, id: FlightId) -> Int {
  flight = @known.day.flights[id]
  if @cause == :slot(id) { flight.due_out } else { flight.earliest_out() }
}

fn Without.arrival(self, id: FlightId) -> Int {
  flight = @known.day.flights[id]
  own = if @cause == :late_arrival(id) { flight.due_in } else { flight.actual_in }
  previous = flight.previous else return own
  back = @departure(previous.flight) + previous.away

  // A late actual_in wins a tie with its aircraft, so it's judged as if it were alone.
  if back == flight.actual_in { own } else { max(own, back) }
}

fn Without.gate_rank(self, id: FlightId) -> dispatch.Rank {
  dispatch.gate_rank(@known.day, id, @arrival(id))
}

// The flights that had the gate before this one, but would have had it after, from last to first.
fn Without.passed_at_gate(self, id: FlightId) -> List<FlightId> {
  if @arrival(id) == @known.played.arrival(id) { return [] }
  rank = @gate_rank(id)
  var passed = List<FlightId>()
  while @known.played.turns[passed.last() else id].follows is some(ahead)
      and rank < @gate_rank(ahead) {
    passed.push(ahead)
  }

  passed
}

fn Without.docking(self, id: FlightId) -> Int {
  flight = @known.day.flights[id]
  turns = @known.played.turns
  var time = @arrival(id)
  if @lifted == :gate_clash(flight.gate) { return time }
  if turns[@passed_at_gate(id).last() else id].follows is some(ahead) {
    time = max(time, @vacated(ahead))
  }

  // An early flight may be held off the gate too.
  for other in turns[id].awaits {
    if time >= flight.due_in { break }
    left = turns[other].departed else return flight.due_in
    if left > time { time = max(time, min(@departure(other), flight.due_in)) }
  }

  time
}

// When the next flight could have the gate. Any that this one would have passed still come first.
fn Without.vacated(self, id: FlightId) -> Int {
  var time = @departure(id)
  for other in reverse @passed_at_gate(id) {
    time = max(time + @known.played.minutes_worked(other), @earliest_out(other))
  }

  min(time, @known.played.turns[id].departed else panic("the gate was vacated"))
}

// A job that's ready, and has to wait for its units and for the excluded jobs that are `partners`.
type Seeker {
  job: read Job,
  gate: PlaceId,
  ready: Int,
  passed: List<Passed>,
  partners: List<JobId>,
}

fn Without.seeker(self, id: JobId, ready: Int) -> Seeker {
  job = @job(id)
  task = @known.day.task(job.flight, job.task)
  var passed = List<Passed>()
  if task.after.is_empty() {
    passed = @passed_at_gate(job.flight).map(flight => Passed { flight, since: 0 })
  }

  for earlier in @known.played.jobs_for(job.flight, task.after) {
    times = @timetable.get(earlier) else continue
    for each in times.passed { passed.push_unique(each) }
  }

  Seeker {
    job,
    gate: @known.day.flights[job.flight].gate,
    ready,
    passed,
    partners: task.excludes.filter_map(other => @partner(id, other)),
  }
}

// The job for an excluded task, if that was booked before this one and the pair still holds.
fn Without.partner(self, id: JobId, excluded: TaskId) -> JobId? {
  job = @job(id)
  other = try @known.played.turns[job.flight].jobs[excluded]
  pair = cause.pair(@known.day, job.flight, job.task, excluded)
  if other < id and @lifted != pair { other } else { none }
}

fn Without.fit_in(self, id: JobId) -> Times {
  job = @job(id)
  Waits { ready, booked, in_turn, most_gained } = @waits(id)
  seeker = @seeker(id, ready)
  var times = Times { ready, booked, start: in_turn, in_turn, passed: seeker.passed }

  // If the last wait moves up as far as any, then nothing new comes within reach.
  gain = job.start - in_turn
  if in_turn == ready or gain > 0 and most_gained <= gain { return times }

  // Nor does it if a partner would have been in the way until the job really started.
  if booked == job.start and @first_clear(seeker) == booked { return times }

  booking = @first_booking(seeker) else return times
  times.booked = booking.booked
  times.start = min(booking.start, job.start)
  if times.start >= times.in_turn { return times }
  in_the_way = @in_the_way(id, seeker, booking)
  times.overtakes_own = in_the_way.any(other => @start(other) < booking.start + job.minutes())
  times.is_swap = @is_swap(job, booking, in_the_way)
  rivals = booking.rivals.map(other => @job(other))
  times.spare = @known.day.task(job.flight, job.task).needs.filter(kind => {
    is_wanted = rivals.any(rival => @known.day.task(rival.flight, rival.task).needs.has(kind))
    not is_wanted or @known.had_spare_time(job, kind, booking.booked)
  })

  for rival in rivals.filter(other => other.flight != job.flight) {
    times.passed.push_unique(Passed { flight: rival.flight, since: rival.end })
  }

  times
}

// The flight's earlier jobs that can't run beside the booking, and wouldn't have ended before it.
fn Without.in_the_way(self, id: JobId, seeker: Seeker, booking: Booking) -> List<JobId> {
  job = seeker.job
  same_units = job.assignments.map(each => each.unit).filter(unit => booking.units.has(unit))
  @known.played.jobs_by_row(job.flight).filter(other => {
    shares_unit = @job(other).assignments.any(each => same_units.has(each.unit))
    other < id and @end(other) > booking.start and (shares_unit or seeker.partners.has(other))
  })
}

// Whether the booking would put back the flight's own jobs so far that it was ready to leave no
// sooner. Its slot is left out, since that has no bearing on its jobs.
fn Without.is_swap(self, job: Job, booking: Booking, in_the_way: [JobId]) -> Bool {
  if in_the_way.is_empty() or @known.played.turns[job.flight].departed is none { return false }
  done = max(@known.played.end_of_work(job.flight), @known.day.flights[job.flight].due_out)
  var end = booking.start + job.minutes()
  for other in in_the_way.sorted_by(each => @start(each)) {
    if @start(other) >= end { break }
    end += @job(other).minutes()
    if end + @known.day.task(job.flight, @job(other).task).remaining >= done { return true }
  }

  false
}

// When a job would have been ready, been booked and started, if it had waited for the same things.
type Waits {
  ready: Int,
  booked: Int,
  in_turn: Int,
  most_gained: Int,  // By any one wait.
}

// The wait ended at `played`. It would have ended `sooner`, and let the job be booked at `free`.
fn Waits.add(edit self, played: Int, sooner: Int, free: Int) {
  @booked = max(@booked, free)
  @in_turn = max(@in_turn, sooner)
  @most_gained = max(@most_gained, played - sooner)
}

// The waits for the job to be ready, for the partners that went first and for the units it had.
fn Without.waits(self, id: JobId) -> Waits {
  job = @job(id)
  task = @known.day.task(job.flight, job.task)
  var ready = if task.after.is_empty() { @docking(job.flight) } else { 0 }
  for earlier in task.after {
    done = @known.played.turns[job.flight].jobs[earlier] else panic("what it follows was done")
    ready = max(ready, @end(done))
  }

  var waits = Waits { ready, booked: ready, in_turn: ready, most_gained: job.ready - ready }
  for excluded in task.excludes {
    other = @partner(id, excluded) else continue
    if @job(other).end <= job.start { waits.add(@job(other).end, @end(other), @end(other)) }
  }

  for assignment in job.assignments {
    kind = @known.day.roster.units[assignment.unit].kind
    var free = if @lifted == :off_shift(kind) { 0 } else { assignment.shift.start }
    previous = @known.logbook.stints[assignment.unit].last_where(other => other.job < id)
    if @lifted != :shortage(kind) and previous is some(other) {
      free = max(free, @timetable.release_from(other))
    }

    trip = if @lifted == :travel(kind) { 0 } else { assignment.travel() }
    waits.add(assignment.arrives, free + trip, free)
  }

  waits
}

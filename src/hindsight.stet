// Judges whether a cause held a job up, by working out when the job would have started without it.
//
// The day isn't played again. The job is fitted in among the ones that were booked before it. They
// keep their units and their order, and only move up by as much as the same cause held them back.
import ./cause { Cause }
import ./day { Day, FlightId }
import ./dispatch
import ./ledger { Share }
import ./muster { Muster }
import ./plan { TaskId }
import ./roster { KindId, Shift, UnitId }
import ./schedule { Assignment, Job, JobId, Schedule }

pub type Effect =
  | harmless       // It would have started just as late.
  | delayed        // It would have waited for the same things, but they'd have come sooner.
  | cost_a_chance  // It would have had another unit, an earlier shift or a better place in line.

// A job's times without a cause.
type Times {
  ready: Int,
  booked: Int,
  start: Int,
  in_turn: Int,  // Its start with the units that it had, and its place in each queue.
  passed: List<Passed>,  // Those that it, or a job that it follows, would have gone ahead of.
  spare: List<KindId> = [],  // The kinds that it would have got in time that was going spare.
  is_swap: Bool = false,  // Whether it would only have changed places with its flight's own jobs.
}

// A flight that's been put back, so that its jobs that were ready from `since` on are later too.
type Passed { flight: FlightId, since: Int }

// One cause's Times, by job. It's read too often for a Map, which made a busy day much slower.
type Timetable { first: Int = 0, positions: List<u32?> = [], times: List<Times> = [] }

const unchanged = Timetable {}

fn Timetable.get(self, id: JobId) -> read Times? {
  position = try @positions.get(Int(id) - @first)
  @times[try position]
}

fn Timetable.push(edit self, id: JobId, take times: Times) {
  if @times.is_empty() { @first = Int(id) }
  @positions.grow_to(Int(id) - @first, none)
  @positions.push(u32(@times.size))
  @times.push(times)
}

// It takes the jobs in the order of booking. Ask about each one, and then record it.
pub type Hindsight {
  day: read Day,
  played: read Schedule,
  pub readonly muster: Muster,
  timetables: Map<Cause, Timetable> = Map(),
  brought_back: Map<Cause, Times> = Map(),  // For the job in hand, with its own waits left alone.
  worked: SideTable<UnitId, List<JobId>>,
  last_spare: SideTable<KindId, Int?>,  // The last minute that a unit had nowhere to be.
}

pub fn Hindsight.new(day: Day, played: Schedule) -> Hindsight {
  Hindsight {
    day,
    played,
    muster: Muster(day, played),
    worked: SideTable<UnitId, List<JobId>>.filled(day.roster.units, []),
    last_spare: SideTable<KindId, Int?>.filled(day.roster.kinds, none),
  }
}

// With `for_next`, this asks on behalf of the next job for a unit of that kind. A chance then only
// counts if such a unit was going spare, since that job has the same work ahead of it either way.
pub fn Hindsight.effect(edit self, id: JobId, cause: Cause, for_next: KindId? = none) -> Effect {
  @work_out(id, cause)
  times = @timetables[cause].get(id) else panic("they were worked out")
  times.effect_on(@played.jobs[id], for_next)
}

// The same for a share. Minutes that an aircraft brought back are judged by what they did, and not
// by what their cause does to this job afresh, as when the same pair holds up both visits.
pub fn Hindsight.effect_of(edit self, id: JobId, share: Share, for_next: KindId? = none) -> Effect {
  cause = share.cause
  if not share.came_back or cause is :late_arrival(_) | :short_turn(_) | :slot(_) {
    return @effect(id, cause, for_next)
  }

  if not @brought_back.has(cause) {
    @work_out(id, cause)
    times = Without { known: self, cause, timetable: @timetables[cause], lifted: none }.fit_in(id)
    @brought_back[cause] = times
  }

  @brought_back[cause].effect_on(@played.jobs[id], for_next)
}

fn Times.effect_on(self, job: Job, for_next: KindId?) -> Effect {
  start = @start_for(for_next)
  if start < @in_turn { return :cost_a_chance }
  if start < job.start { :delayed } else { :harmless }
}

// The start that counts for the job's own flight, or for the `next` job of a unit of that kind.
fn Times.start_for(self, next: KindId?) -> Int {
  gains = if next is some(kind) { @spare.has(kind) } else { not @is_swap }
  if gains { @start } else { max(@start, @in_turn) }
}

// Whether the cause made the flight arrive too late for an earlier turn at its gate.
pub fn Hindsight.cost_turn_at_gate(self, id: FlightId, cause: Cause) -> Bool {
  timetable = @timetables.get(cause) else unchanged
  not Without { known: self, cause, timetable, lifted: none }.passed_at_gate(id).is_empty()
}

// Whether the cause cost a flight its turn at the gate, but made no difference to the next.
pub fn Hindsight.only_reordered_gate(self, id: FlightId, cause: Cause) -> Bool {
  timetable = @timetables.get(cause) else unchanged
  on_time = Without { known: self, cause, timetable, lifted: none }
  not on_time.passed_at_gate(id).is_empty() and on_time.vacated(id) == @played.turns[id].departed
}

// Later jobs will take it that this one was only held back by `causes`, and the ones asked about.
pub fn Hindsight.record(edit self, id: JobId, causes: [Cause]) {
  job = @played.jobs[id]
  for each in causes { @work_out(id, each) }
  @brought_back.clear()

  // A pair can hold a job back without making it late, as on a flight that's in early.
  for task_id: TaskId, task in @day.plan_of(job.flight).tasks {
    for other in task.excludes { @work_out(id, cause.pair(@day, job.flight, task_id, other)) }
  }

  for assignment in job.assignments {
    @worked[assignment.unit].push(id)
    edit last = @last_spare[@day.roster.units[assignment.unit].kind]
    if assignment.arrives < job.ready {
      last = max(last else 0, job.ready - assignment.travel() - 1)
    }
  }
}

// When the unit's last job so far in the shift ended, or else when the shift began.
pub fn Hindsight.done_with(self, unit: UnitId, shift: Shift) -> Int {
  last = @worked[unit].last_where(id => @played.jobs[id].start < (shift.end else Int.max_value()))
  max(last.map(id => @played.jobs[id].end) else 0, shift.start)
}

// Whether a unit of this kind had nowhere to be at some time from `since` until the job was booked,
// or went off shift in that time with room for it.
fn Hindsight.had_spare_time(self, job: Job, kind: KindId, since: Int) -> Bool {
  if @last_spare[kind] is some(last) and since <= last { return true }
  for id in @muster.units_for(job, kind) {
    if job.assignments.any(each => each.unit == id and each.arrives < job.ready) { return true }
    for shift in @day.roster.units[id].shifts {
      end = shift.end else continue
      if max(@done_with(id, shift), since) <= end - job.minutes() < job.booked { return true }
    }
  }

  false
}

fn Hindsight.work_out(edit self, id: JobId, cause: Cause) {
  timetable = @timetables.get(cause) else unchanged
  if timetable.get(id) is not none { return }
  var times = Without { known: self, cause, timetable, lifted: cause }.fit_in(id)

  // If this job's own wait has the same cause as an earlier one, lifting it hides whether that cost
  // the job a chance.
  job = @played.jobs[id]
  if times.ready < job.ready
      and times.start >= times.in_turn
      and cause is :shortage(kind) | :travel(kind) | :off_shift(kind)
      and @day.task(job.flight, job.task).needs.has(kind) {
    earlier_only = Without { known: self, cause, timetable, lifted: none }.fit_in(id)
    if earlier_only.start < earlier_only.in_turn {
      times = Times { ..earlier_only, start: min(times.start, earlier_only.start) }
    }
  }

  @timetables.get_or_insert(cause, unchanged).push(id, times)
}

// The day so far, without one cause. If that's `lifted`, the job being fitted in is rid of it too.
type Without { known: read Hindsight, cause: Cause, timetable: read Timetable, lifted: Cause? }

fn Without.job(self, id: JobId) -> read Job { @known.played.jobs[id] }

fn Without.start(self, id: JobId) -> Int {
  times = @timetable.get(id) else return @job(id).start
  times.start_for(none)
}

fn Without.end(self, id: JobId) -> Int { @start(id) + @job(id).minutes() }

// When the next job could have this one's unit of that kind.
fn Without.release(self, id: JobId, kind: KindId) -> Int {
  times = @timetable.get(id) else return @job(id).end
  times.start_for(kind) + @job(id).minutes()
}

fn Without.departure(self, id: FlightId) -> Int {
  flight = @known.day.flights[id]
  jobs = @known.played.turns[id].jobs.items.filter_map(job => job)
  var done = jobs.map(job => @end(job)).max() else panic("a plan has a task")
  if @cause == :short_turn(id) {
    done -= flight.due_in + @known.day.plan_of(id).shortest_turn() - flight.due_out
  }

  max(done, @earliest_out(id))
}

fn Without.earliest_out(self, id: FlightId) -> Int {
  flight = @known.day.flights[id]
  if @cause == :slot(id) { flight.due_out } else { flight.earliest_out() }
}

fn Without.arrival(self, id: FlightId) -> Int {
  flight = @known.day.flights[id]
  own = if @cause == :late_arrival(id) { flight.due_in } else { flight.actual_in }
  previous = flight.previous else return own
  back = @departure(previous.flight) + previous.away

  // A late actual_in wins a tie with its aircraft, so it's judged as if it were alone.
  if back == flight.actual_in { own } else { max(own, back) }
}

fn Without.gate_rank(self, id: FlightId) -> dispatch.Rank {
  dispatch.gate_rank(@known.day, id, @arrival(id))
}

// The flights that had the gate before this one, but would have had it after, from last to first.
fn Without.passed_at_gate(self, id: FlightId) -> List<FlightId> {
  if @arrival(id) == @known.played.arrival(id) { return [] }
  rank = @gate_rank(id)
  var passed = List<FlightId>()
  while @known.played.turns[passed.last() else id].follows is some(ahead)
      and rank < @gate_rank(ahead) {
    passed.push(ahead)
  }

  passed
}

fn Without.docking(self, id: FlightId) -> Int {
  flight = @known.day.flights[id]
  turns = @known.played.turns
  var time = @arrival(id)
  if @lifted == :gate_clash(flight.gate) { return time }
  if turns[@passed_at_gate(id).last() else id].follows is some(ahead) {
    time = max(time, @vacated(ahead))
  }

  // An early flight may be held off the gate too.
  for other in turns[id].awaits {
    if time >= flight.due_in { break }
    left = turns[other].departed else return flight.due_in
    if left > time { time = max(time, min(@departure(other), flight.due_in)) }
  }

  time
}

// When the next flight could have the gate. Any that this one would have passed still come first.
fn Without.vacated(self, id: FlightId) -> Int {
  var time = @departure(id)
  for other in reverse @passed_at_gate(id) {
    time = max(time + @known.played.minutes_worked(other), @earliest_out(other))
  }

  min(time, @known.played.turns[id].departed else panic("the gate was vacated"))
}

// A job that's ready, and has to wait for its units and for the excluded jobs that are `partners`.
type Seeker { job: read Job, ready: Int, passed: List<Passed>, partners: List<JobId> }

fn Without.seeker(self, id: JobId) -> Seeker {
  job = @job(id)
  task = @known.day.task(job.flight, job.task)
  excluded =
    task.excludes.filter(other => @lifted != cause.pair(@known.day, job.flight, job.task, other))
  partners = @known.played.jobs_for(job.flight, excluded).filter(other => other < id)
  var ready = 0, passed = List<Passed>()
  if task.after.is_empty() {
    ready = @docking(job.flight)
    passed = @passed_at_gate(job.flight).map(flight => Passed { flight, since: 0 })
  }

  for earlier in @known.played.jobs_for(job.flight, task.after) {
    ready = max(ready, @end(earlier))
    times = @timetable.get(earlier) else continue
    for each in times.passed { passed.push_unique(each) }
  }

  Seeker { job, ready, passed, partners }
}

fn Without.fit_in(self, id: JobId) -> Times {
  job = @job(id)
  seeker = @seeker(id)
  ends = @ends_of_waits(id, seeker)
  in_turn = ends.map(end => end.sooner).max() else panic("it waited to be ready")
  booked = ends.map(end => end.free).max() else panic("it waited to be ready")
  var times = Times { ready: seeker.ready, booked, start: in_turn, in_turn, passed: seeker.passed }

  // If the last wait moves up as far as any, then nothing new comes within reach.
  gain = job.start - in_turn
  if in_turn == seeker.ready or gain > 0 and ends.all(end => end.played - end.sooner <= gain) {
    return times
  }

  booking = @first_booking(seeker) else return times
  times.booked = booking.booked
  times.start = min(booking.start, job.start)
  if times.start >= times.in_turn { return times }
  times.is_swap = @is_swap(id, seeker, booking)
  rivals = booking.rivals.map(other => @job(other))
  times.spare = @known.day.task(job.flight, job.task).needs.filter(kind => {
    is_wanted = rivals.any(rival => @known.day.task(rival.flight, rival.task).needs.has(kind))
    not is_wanted or @known.had_spare_time(job, kind, booking.booked)
  })

  for rival in rivals.filter(other => other.flight != job.flight) {
    times.passed.push_unique(Passed { flight: rival.flight, since: rival.end })
  }

  times
}

// Whether the booking would put back the flight's own jobs so far that it was ready to leave no
// sooner. Its slot is left out, since that has no bearing on its jobs.
fn Without.is_swap(self, id: JobId, seeker: Seeker, booking: Booking) -> Bool {
  job = seeker.job
  turn = @known.played.turns[job.flight]
  if turn.departed is none { return false }
  done = max(@known.played.end_of_work(job.flight), @known.day.flights[job.flight].due_out)
  same_units = job.assignments.map(each => each.unit).filter(unit => booking.units.has(unit))
  in_the_way = turn.jobs.items.filter_map(other => other).filter(other => {
    shares_unit = @job(other).assignments.any(each => same_units.has(each.unit))
    other < id and @end(other) > booking.start and (shares_unit or seeker.partners.has(other))
  })

  var end = booking.start + job.minutes()
  for other in in_the_way.sorted_by(each => @start(each)) {
    if @start(other) >= end { break }
    end += @job(other).minutes()
    if end + @known.day.task(job.flight, @job(other).task).remaining >= done { return true }
  }

  false
}

// When a wait really ended, when it would have, and when it would have let the job be booked.
type WaitEnd { played: Int, sooner: Int, free: Int }

// The waits for the job to be ready, for the partners that went first and for the units it had.
fn Without.ends_of_waits(self, id: JobId, seeker: Seeker) -> List<WaitEnd> {
  job = seeker.job
  var ends = List<WaitEnd>()
  ends.push(WaitEnd { played: job.ready, sooner: seeker.ready, free: seeker.ready })
  for other in seeker.partners.filter(each => @job(each).end <= job.start) {
    ends.push(WaitEnd { played: @job(other).end, sooner: @end(other), free: @end(other) })
  }

  for assignment in job.assignments {
    kind = @known.day.roster.units[assignment.unit].kind
    var free = if @lifted == :off_shift(kind) { 0 } else { assignment.shift.start }
    previous = @known.worked[assignment.unit].last_where(other => other < id)
    if @lifted != :shortage(kind) and previous is some(other) {
      free = max(free, @release(other, kind))
    }

    trip = if @lifted == :travel(kind) { 0 } else { assignment.travel() }
    ends.push(WaitEnd { played: assignment.arrives, sooner: free + trip, free })
  }

  ends
}

// The `rivals` are the jobs that really had its units next, in those shifts.
type Booking { booked: Int, start: Int, units: List<UnitId>, rivals: List<JobId> }

// Books the job as the dispatcher would have, in the first minute that all it needs is to be had.
fn Without.first_booking(self, seeker: Seeker) -> Booking? {
  job = seeker.job

  // Without a shortage, there are as many like the first unit of that kind as the job needs.
  var needs = List<KindId>()
  for kind in @known.day.task(job.flight, job.task).needs {
    if @lifted == :shortage(kind) { needs.push_unique(kind) } else { needs.push(kind) }
  }

  var now = seeker.ready
  while now <= job.booked {
    openings = needs.map(kind => @openings(seeker, kind, now))
    var all_open = now
    for of_kind in openings {
      all_open = max(all_open, try of_kind.map(each => each.offer.free).min())
    }

    if all_open > now {
      now = all_open
      continue
    }

    if @booking_at(seeker, openings, now) is some(booking) { return booking }
    var changes = seeker.partners.map(other => @end(other))
    for of_kind in openings {
      for each in of_kind { changes.extend([each.offer.free, each.closes + 1]) }
    }

    now = try changes.filter(time => time > now).min()
  }

  none
}

fn Without.booking_at(self, seeker: Seeker, openings: [List<Opening>], now: Int) -> Booking? {
  ahead = seeker.partners.filter(other => {
    now < @end(other)
      and not @jumps_same_queue(other, seeker.job)
      and (@last_minute(seeker, other, @queueing(other)) < now
        or @outlasted(other) is some(sooner) and @last_minute(seeker, other, sooner) < now)
  })

  deadline = ahead.map(other => @start(other)).min() else Int.max_value()
  open = openings.map(of_kind => of_kind.filter(each => each.offer.free <= now))
  offers = open.map(of_kind => of_kind.map(each => each.offer))
  (start, chosen) = try dispatch.soonest(offers, seeker.ready, now, seeker.job.minutes(), deadline)
  taken = open.flat_map(of_kind => of_kind.filter(each => chosen.has(each.offer)))
  units = chosen.map(each => each.unit)
  Booking { booked: now, start, units, rivals: taken.filter_map(each => each.rival) }
}

// Whether the partner would only have gone ahead of others for a kind of unit that the job needs
// too. It frees that unit no sooner, so the job has to try for the same place, as if they were no
// pair.
fn Without.jumps_same_queue(self, partner: JobId, job: Job) -> Bool {
  needs = @known.day.task(job.flight, job.task).needs
  theirs = @known.day.task(job.flight, @job(partner).task).needs
  theirs.any(kind => needs.has(kind) and @end(partner) < @release(partner, kind))
}

// A unit could have been booked from `offer.free` to `closes`, ahead of its `rival` in that shift.
type Opening { offer: Assignment, closes: Int, rival: JobId? }

// The next opening of each unit of this kind, or of enough that are at the gate with nothing to do.
fn Without.openings(self, seeker: Seeker, kind: KindId, now: Int) -> List<Opening> {
  var found = List<Opening>(), idle = 0
  for id in @known.muster.units_for(seeker.job, kind) {
    if @next_opening(seeker, id, @known.worked[id], now) is some(opening) {
      found.push(opening)
      if opening.offer.arrives <= now and opening.closes == seeker.job.booked { idle += 1 }
      if idle == seeker.job.assignments.size { break }
    }

    // Without a shortage, there's another like it that has no other work.
    if @lifted == :shortage(kind) and @next_opening(seeker, id, [], now) is some(opening) {
      found.push(opening)
    }
  }

  found
}

// Looks before each of the unit's `jobs` that's still to end, and then after the last.
fn Without.next_opening(self, seeker: Seeker, id: UnitId, jobs: [JobId], now: Int) -> Opening? {
  kind = @known.day.roster.units[id].kind
  last_done = jobs.find_last_where(other => @job(other).end <= now or @release(other, kind) <= now)
  first = (last_done else -1) + 1
  for at in first..=jobs.size {
    previous = jobs.get(at - 1)
    released = previous.map(other => @release(other, kind)) else 0
    var taken = seeker.job.booked
    if jobs.get(at) is some(next) {
      was_waiting = previous is some(other) and @job(other).end == @job(next).booked
      taken = @last_minute(seeker, next, @queueing(next, was_waiting), released)
      if taken >= max(released, now) and @outlasted(next) is some(sooner) {
        taken = min(taken, @last_minute(seeker, next, sooner, released))
      }
    }

    if taken < max(released, now) { continue }
    for offer in @offers(seeker.job, id, previous, released) {
      closes = min(taken, offer.shift.end.map(end => end - seeker.job.minutes()) else taken)
      if closes < max(offer.free, now) { continue }
      is_rival = jobs.get(at) is some(next) and offer.shift.covers(@job(next).start, @job(next).end)
      return Opening { offer, closes, rival: if is_rival { jobs.get(at) } else { none } }
    }
  }

  none
}

const all_day = [Shift { start: 0, end: none }]

// What the unit could offer after its `previous` job, in each shift with room for the trip and
// task.
fn Without.offers(self, job: Job, id: UnitId, previous: JobId?, released: Int) -> List<Assignment> {
  day = @known.day
  unit = day.roster.units[id]
  from = previous.map(other => day.flights[@job(other).flight].gate) else unit.base
  gate = day.flights[job.flight].gate
  trip = if @lifted == :travel(unit.kind) { 0 } else { day.apron.travel(from, gate) }
  shifts = if @lifted == :off_shift(unit.kind) { all_day[..] } else { unit.shifts[..] }
  shifts.filter_map(shift => {
    free = max(released, shift.start)
    offer = Assignment { unit: id, shift, from, free, arrives: free + trip }
    if shift.covers(free, offer.arrives + job.minutes()) { offer } else { none }
  })
}

// When a job would have joined the queue, and left it.
type Queueing { ready: Int, booked: Int }

// A job that `was_waiting` for a unit would have taken it as soon as it could, even if it isn't
// known to have been held back by this cause.
fn Without.queueing(self, id: JobId, was_waiting: Bool = false) -> Queueing {
  if @timetable.get(id) is some(times) {
    return Queueing { ready: times.ready, booked: times.booked }
  }

  job = @job(id)
  Queueing { ready: job.ready, booked: if was_waiting { job.ready } else { job.booked } }
}

// A job isn't known to have been held back if one of its waits outlasted the cause. But it may
// still have been ready or booked sooner, which keeps others from going first. This is slow to work
// out.
fn Without.outlasted(self, id: JobId) -> Queueing? {
  if @timetable.get(id) is not none { return none }
  seeker = @seeker(id)
  ends = @ends_of_waits(id, seeker)
  if ends.all(end => end.sooner < @job(id).start) { return none }
  booked = ends.map(end => end.free).max() else panic("it waited to be ready")
  Queueing { ready: seeker.ready, booked }
}

// The last minute in which the job could get in ahead of a rival, for a unit that's `released`
// then.
fn Without.last_minute(
  self,
  seeker: Seeker,
  id: JobId,
  queueing: Queueing,
  released: Int = 0,
) -> Int {
  rival = @job(id)
  booked = max(queueing.booked, released)
  if seeker.passed.any(each => each.flight == rival.flight and each.since <= rival.ready) {
    return max(booked, seeker.ready)
  }

  ours = (dispatch.rank(@known.day, seeker.job.flight, seeker.ready), seeker.job.task)
  theirs = (dispatch.rank(@known.day, rival.flight, queueing.ready), rival.task)
  if ours < theirs { booked } else { booked - 1 }
}

// Finds when a job would have been booked without a cause, among those that were booked before it.
//
// A big day does this over 100,000 times, with hundreds of units each time, so most units are ruled
// out cheaply. hindsight.tests has the plain search, which has to give the same answers.
part of hindsight

// The `rivals` are the jobs that really had its units next, in those shifts.
type Booking { booked: Int, start: Int, units: List<UnitId>, rivals: List<JobId> }

// Books the job as the dispatcher would have, in the first minute that all it needs is to be had.
fn Without.first_booking(self, seeker: Seeker) -> Booking? {
  needs = @known.day.task(seeker.job.flight, seeker.job.task).needs
  pools = Set.of(needs).map(kind => @pool(seeker, kind, needs.count(each => each == kind)))
  clear = try @first_clear(seeker)
  can_skip = clear > seeker.ready and pools.all(pool => @stops_at(seeker, pool, clear))
  var now = if can_skip { clear } else { seeker.ready }
  while now <= seeker.job.booked {
    if @booking_at(seeker, pools, now) is some(booking) { return booking }
    var all_open = now, changes = seeker.partners.map(other => @end(other))
    for pool in pools {
      (is_open, change) = try @next_change(seeker, pool, now)
      if not is_open { all_open = max(all_open, change) }
      changes.push(change)
    }

    now = if all_open > now { all_open } else { try changes.filter(time => time > now).min() }
  }

  none
}

// The first minute in which no partner would have been in the job's way.
fn Without.first_clear(self, seeker: Seeker) -> Int? {
  var now = seeker.ready
  while now + seeker.job.minutes() > @deadline(seeker, now) {
    now = try seeker.partners.map(other => @end(other)).filter(time => time > now).min()
  }

  now
}

// When the job has to end if it's booked `now`, so as not to overlap the partners that are ahead.
fn Without.deadline(self, seeker: Seeker, now: Int) -> Int {
  ahead = seeker.partners.filter(other => {
    now < @end(other)
      and not @jumps_same_queue(other, seeker.job)
      and (@last_minute(seeker, other, @queueing(other)) < now
        or @outlasted(other) is some(sooner) and @last_minute(seeker, other, sooner) < now)
  })

  ahead.map(other => @start(other)).min() else Int.max_value()
}

fn Without.booking_at(self, seeker: Seeker, pools: [Pool], now: Int) -> Booking? {
  minutes = seeker.job.minutes()
  deadline = @deadline(seeker, now)
  if now + minutes > deadline { return none }

  var open = List<Opening>(), offers = List<List<Assignment>>()
  for pool in pools {
    best = @best_openings(seeker, pool, now)
    if best.size < pool.wanted { return none }
    offers.grow_by(pool.wanted, best.map(each => each.offer))
    open.append(best)
  }

  (start, chosen) = try dispatch.soonest(offers, seeker.ready, now, minutes, deadline)
  rivals = open.filter(each => chosen.has(each.offer)).filter_map(each => each.rival)
  Booking { booked: now, start, units: chosen.map(each => each.unit), rivals }
}

// Whether the partner would only have gone ahead of others for a kind of unit that the job needs
// too. It frees that unit no sooner, so the job has to try for the same place, as if they were no
// pair.
fn Without.jumps_same_queue(self, partner: JobId, job: Job) -> Bool {
  needs = @known.day.task(job.flight, job.task).needs
  theirs = @known.day.task(job.flight, @job(partner).task).needs
  theirs.any(kind => needs.has(kind) and @end(partner) < @release(partner, kind))
}

// The units from which a job has to get the `wanted` number of one kind.
type Pool { kind: KindId, wanted: Int, candidates: List<Candidate> }

// A copy of a unit has no other work.
type Candidate { unit: UnitId, is_copy: Bool = false }

fn Without.pool(self, seeker: Seeker, kind: KindId, wanted: Int) -> Pool {
  units = if @lifted == :off_shift(kind) {
    @known.muster.units_for(seeker.job, kind)
  } else {
    @known.muster.on_duty(seeker.job, kind, seeker.ready)
  }

  if @lifted != :shortage(kind) {
    return Pool { kind, wanted, candidates: units.map(unit => Candidate { unit }) }
  }

  // Without a shortage, each unit has a copy, and there are as many like the first as the job
  // needs.
  candidates = units.flat_map(unit => [Candidate { unit }, Candidate { unit, is_copy: true }])
  Pool { kind, wanted: 1, candidates }
}

// A unit could have been booked from `offer.free` to `closes`, ahead of its `rival` in that shift.
type Opening { offer: Assignment, closes: Int, rival: JobId? }

// Whether the unit is at the gate with nothing to do. Once there are enough such units for the job,
// the rest of the pool is ignored. That's a rule, which the plain search has too, and not a
// shortcut.
fn Opening.is_idle(self, candidate: Candidate, job: Job, now: Int) -> Bool {
  not candidate.is_copy and @offer.arrives <= now and @closes == job.booked
}

// How far a unit has got through its stints.
type Progress {
  unit: UnitId,
  stints: [Stint],
  next: Int,      // The first that's still to end.
  released: Int,  // When the one before that ended.
  earliest: Int,  // It's no use before this, which is much quicker to find than its openings.
}

const no_work: List<Stint> = []

inline fn Without.progress(self, seeker: Seeker, candidate: Candidate, now: Int) -> Progress {
  stints = if candidate.is_copy { no_work[..] } else { @known.logbook.stints[candidate.unit][..] }
  var next = stints.size, released = 0, next_release = Int.max_value()
  while next > 0 {
    time = @timetable.release_from(stints[next - 1])
    if time <= now {
      released = time
      break
    }

    next_release = min(next_release, time)
    next -= 1
  }

  may_pass = now == seeker.ready and not seeker.passed.is_empty()
  is_taken = next < stints.size and stints[next].booked < now and not may_pass
  earliest = if is_taken { next_release } else { now }
  Progress { unit: candidate.unit, stints, next, released, earliest }
}

// Whether the unit's next opening could be an idle one. That takes being at the gate by `now`, and
// staying open until the job was really booked. An opening closes by the time that the next stint
// was really booked, or by `now` if the job may pass that stint.
fn Progress.may_be_idle(self, job: Job, trip: Int, now: Int) -> Bool {
  @released + trip <= now
    and (@next == @stints.size or max(@stints[@next].booked, now) >= job.booked)
}

// The best scores so far, for as many units as the job wants. Once the list is full, a later unit
// that doesn't beat the last of them would never be chosen. Whenever it could start the job, so
// could those on the list, and a tie goes to the earlier unit. That's only so if their shifts are
// sure to outlast the job, so no others may be added.
type Shortlist { wanted: Int, scores: List<Score> = [], to_beat: Score = (Int.max_value(), 0) }

fn Shortlist.add(edit self, score: Score) {
  @scores.push(score)
  @scores.sort()
  @scores.truncate(@wanted)
  @to_beat = @scores.get(@wanted - 1) else @to_beat
}

// What's open `now`, less most of the units that the dispatcher would pass over for better ones.
fn Without.best_openings(self, seeker: Seeker, pool: Pool, now: Int) -> List<Opening> {
  job = seeker.job
  var found = List<Opening>(), shortlist = Shortlist { wanted: pool.wanted }, idle = 0
  perfect = dispatch.score(seeker.ready, 0, seeker.ready)

  // Every unit that's open now is at the gate after one trip, so no booking can end later than
  // this.
  latest_end = now + @known.longest_trip + job.minutes()
  for candidate in pool.candidates {
    progress = @progress(seeker, candidate, now)
    if progress.earliest > now { continue }

    // A shift can only make the unit later than this. But one that may be idle is never skipped,
    // since the count of those decides where the pool ends, and so which units get a look.
    trip = @trip(seeker, pool.kind, @place_before(progress, progress.next))
    at_best = dispatch.score(progress.released + trip, trip, seeker.ready)
    if not progress.may_be_idle(job, trip, now) and at_best >= shortlist.to_beat { continue }

    opening = @opening_before(seeker, pool.kind, progress, progress.next, now) else continue
    if opening.offer.free > now { continue }
    found.push(opening)
    if opening.is_idle(candidate, job, now) { idle += 1 }
    if opening.offer.shift.covers(now, latest_end) {
      shortlist.add(dispatch.score(opening.offer.arrives, trip, seeker.ready))
    }

    // No later unit can beat a perfect score, so it then doesn't matter where the pool would end.
    if idle == job.assignments.size or shortlist.to_beat == perfect { break }
  }

  found
}

// Returns whether any unit is open `now`, and when one next opens or closes, if any will.
fn Without.next_change(self, seeker: Seeker, pool: Pool, now: Int) -> (Bool, Int)? {
  var is_open = false, change = Int.max_value(), idle = 0
  for candidate in pool.candidates {
    progress = @progress(seeker, candidate, now)
    if progress.earliest >= change { continue }
    for at in progress.next..=progress.stints.size {
      opening = @opening_before(seeker, pool.kind, progress, at, now) else continue
      free = opening.offer.free
      is_open = is_open or free <= now
      change = min(change, if free > now { free } else { opening.closes + 1 })
      if opening.is_idle(candidate, seeker.job, now) { idle += 1 }
      break
    }

    if is_open and change == now + 1 or idle == seeker.job.assignments.size { break }
  }

  if change < Int.max_value() { (is_open, change) } else { none }
}

// Whether a search from any earlier minute is sure not to step over `time`. It takes a unit's
// openings in the order of its real jobs, so one that moved far up can hide the opening after it.
fn Without.stops_at(self, seeker: Seeker, pool: Pool, time: Int) -> Bool {
  pool.candidates.any(candidate => {
    progress = @progress(seeker, candidate, time)
    progress.earliest == time
      and (progress.next == 0 or progress.stints[progress.next - 1].booked <= time)
      and @opening_before(seeker, pool.kind, progress, progress.next, time) is some(opening)
      and opening.offer.free <= time
  })
}

fn Without.place_before(self, progress: Progress, at: Int) -> PlaceId {
  if at > 0 { progress.stints[at - 1].gate } else { @known.day.roster.units[progress.unit].base }
}

fn Without.trip(self, seeker: Seeker, kind: KindId, from: PlaceId) -> Int {
  if @lifted == :travel(kind) { 0 } else { @known.day.apron.travel(from, seeker.gate) }
}

const all_day = [Shift { start: 0, end: none }]

// The unit's first opening before the stint `at`, or after its last, that hasn't closed by `now`.
// It has to be in a shift with room for the trip and the task.
fn Without.opening_before(
  self,
  seeker: Seeker,
  kind: KindId,
  progress: Progress,
  at: Int,
  now: Int,
) -> Opening? {
  job = seeker.job
  Progress { unit, stints, .. } = progress
  previous = stints.get(at - 1)
  released = previous.map(each => @timetable.release_from(each)) else 0
  var taken = job.booked
  if stints.get(at) is some(next) {
    was_waiting = previous?.end == next.booked
    taken = @last_minute(seeker, next.job, @queueing(next.job, was_waiting), released)
    if taken >= max(released, now) and @outlasted(next.job) is some(sooner) {
      taken = min(taken, @last_minute(seeker, next.job, sooner, released))
    }
  }

  if taken < max(released, now) { return none }
  from = @place_before(progress, at)
  trip = @trip(seeker, kind, from)
  own_shifts = @known.day.roster.units[unit].shifts[..]
  for shift in if @lifted == :off_shift(kind) { all_day[..] } else { own_shifts } {
    free = max(released, shift.start)
    closes = min(taken, shift.end.map(end => end - job.minutes()) else taken)
    if closes < max(free, now) or not shift.covers(free, free + trip + job.minutes()) { continue }
    is_rival = stints.get(at) is some(next) and shift.covers(@job(next.job).start, next.end)
    offer = Assignment { unit, shift, from, free, arrives: free + trip }
    return Opening { offer, closes, rival: if is_rival { stints[at].job } else { none } }
  }

  none
}

// When a job would have joined the queue, and left it.
type Queueing { ready: Int, booked: Int }

// A job that `was_waiting` for a unit would have taken it as soon as it could, even if it isn't
// known to have been held back by this cause.
fn Without.queueing(self, id: JobId, was_waiting: Bool = false) -> Queueing {
  if @timetable.get(id) is some(times) {
    return Queueing { ready: times.ready, booked: times.booked }
  }

  job = @job(id)
  Queueing { ready: job.ready, booked: if was_waiting { job.ready } else { job.booked } }
}

// A job isn't known to have been held back if one of its waits outlasted the cause. But it may
// still have been ready or booked sooner, which keeps others from going first. This is slow to work
// out.
fn Without.outlasted(self, id: JobId) -> Queueing? {
  if @timetable.get(id) is not none { return none }
  Waits { ready, booked, in_turn, .. } = @waits(id)
  if in_turn < @job(id).start { none } else { Queueing { ready, booked } }
}

// The last minute in which the job could get in ahead of a rival, for a unit that's `released`
// then.
fn Without.last_minute(
  self,
  seeker: Seeker,
  id: JobId,
  queueing: Queueing,
  released: Int = 0,
) -> Int {
  rival = @job(id)
  booked = max(queueing.booked, released)
  if seeker.passed.any(each => each.flight == rival.flight and each.since <= rival.ready) {
    return max(booked, seeker.ready)
  }

  ours = (dispatch.rank(@known.day, seeker.job.flight, seeker.ready), seeker.job.task)
  theirs = (dispatch.rank(@known.day, rival.flight, queueing.ready), rival.task)
  if ours < theirs { booked } else { booked - 1 }
}

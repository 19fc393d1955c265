// Traces delays to their root causes.
//
// A task is due at the time it would start if its flight were punctual and it only had to wait for
// the tasks that it follows. Each job gets a ledger of the minutes by which it missed that time.
// The jobs are taken in the order of booking, so a job that waited can draw on the ledger of the
// one that held it up. That's how blame follows a chain of any length.
part departure, retracing, unit_wait

import ./cause { Cause, Wait }
import ./day { Day, FlightId }
import ./dispatch
import ./hindsight { Cleared, Effect, Hindsight }
import ./holdup { Absentee, Branch, Holdup }
import ./ledger { Ledger, Share }
import ./logbook { before_the_day }
import ./roster { KindId, Shift, UnitId }
import ./schedule { Job, JobId, Schedule }
import ./trail { Trail }

// How late the flight's own actual_in was. One that isn't in the day can't be blamed at all.
pub spec fn minutes_late(day: Day, id: FlightId) -> Int {
  flight = day.flights.get(Int(id)) else return 0
  max(flight.actual_in - flight.due_in, 0)
}

// How long after its due_out the flight's slot is. One that has none can't be blamed for it.
pub spec fn minutes_held(day: Day, id: FlightId) -> Int {
  flight = day.flights.get(Int(id)) else return 0
  slot = flight.slot else return 0
  max(slot - flight.due_out, 0)
}

// The most of any one delay that can be put down to the cause, if the files set a limit.
pub spec fn most_minutes(day: Day, cause: Cause) -> Int? {
  match cause {
    :late_arrival(id) => minutes_late(day, id)
    :slot(id) => minutes_held(day, id)
    else => none
  }
}

// Whether no late arrival or slot is the cause of more minutes than it was late.
pub spec fn is_fair(day: Day, ledger: Ledger) -> Bool {
  every cause: Cause {
    if most_minutes(day, cause) is some(limit) { ledger.charged(cause) <= limit }
  }
}

spec fn is_fair_holdup(day: Day, wait: Holdup) -> Bool {
  every cause: Cause {
    if most_minutes(day, cause) is some(limit) { wait.passes_at_most(cause, limit) }
  }
}

spec fn are_fair(day: Day, waits: [UnitWait]) -> Bool {
  every each in waits { is_fair_holdup(day, each.holdup) }
}

spec fn is_fair_waiting(day: Day, waiting: Waiting) -> Bool {
  is_fair(day, waiting.ready)
    and are_fair(day, waiting.units)
    and every each in waiting.exclusions { is_fair_holdup(day, each) }
}

spec fn is_fair_departure(day: Day, departure: Departure) -> Bool {
  is_fair(day, departure.shares) and if departure.overstay is some(ledger) { is_fair(day, ledger) }
}

spec fn is_fair_trace(day: Day, traced: Traced) -> Bool {
  is_fair(day, traced.behind)
    and (every _, ledger in traced.handed_on { is_fair(day, ledger) })
    and every _, ledger in traced.as_shortage { is_fair(day, ledger) }
}

// All that a job waited for. It was behind its `due` time by `ready` before its waits for units and
// for excluded tasks began.
type Waiting {
  due: Int,
  ready: Ledger,
  units: [UnitWait],
  exclusions: List<Holdup>,
  winner: KindId?,  // The kind of unit that wins its ties with a pair, if any does.
}

type Traced {
  behind: Ledger,
  handed_on: Map<KindId, Ledger>,  // The same minutes, as they concern its units' next jobs.
  causes: List<Cause>,             // All that are known to have held the job back.

  // A pair wins a tie with a unit that its tasks share, but to that unit's next jobs it's still a
  // shortage. So for each such kind, this is what `behind` would be if the unit won.
  as_shortage: Map<KindId, Ledger> = Map(),
}

// On a swamped day each ledger is as long as the queue, so a job's are dropped once they're used.
pub type Blame {
  day: read Day,
  played: read Schedule,
  departures: Map<FlightId, Departure> = Map(),
  pub readonly trail: Trail,

  // These describe the jobs that have been traced so far.
  behind: Map<JobId, Ledger> = Map(),    // For the flights that have work left.
  handed_on: SideTable<UnitId, Ledger>,  // What each unit's latest job hands on to its next.
  as_shortage: Map<(JobId, KindId), Ledger> = Map(),
  unit_waits: Map<JobId, List<UnitWait>> = Map(),  // Kept for as long as `behind`.
  hindsight: Hindsight,
}
  claim every _, waits in @unit_waits { are_fair(@day, waits) }
  claim every _, departure in @departures { is_fair_departure(@day, departure) }
  claim every _, ledger in @behind { is_fair(@day, ledger) }
  claim every _, ledger in @as_shortage { is_fair(@day, ledger) }
  claim every ledger in @handed_on.items { is_fair(@day, ledger) }

pub fn trace(day: Day, played: Schedule) -> Blame uses nothing {
  claim identical(result.day, day) and identical(result.played, played)

  var blame = Blame {
    day,
    played,
    trail: Trail(day),
    handed_on: SideTable<UnitId, Ledger>.filled(day.roster.units, Ledger()),
    hindsight: Hindsight(day, played),
  }

  for id: JobId, job in played.jobs {
    traced = blame.trace_job(id)
    blame.record_job(id, traced)
    if played.completes_turn(id) {
      blame.record_departure(job.flight)
      blame.forget_jobs(job.flight)
    }
  }

  blame
}

fn Blame.record_ledgers(edit self, id: JobId, traced: Traced) {
  proved require is_fair_trace(@day, traced)

  @trail.record(:job(id), traced.behind)
  @behind[id] = traced.behind
  for kind, ledger in traced.as_shortage {
    @trail.record(:job(id), ledger)
    @as_shortage[(id, kind)] = ledger
  }

  for kind, ledger in traced.handed_on { @trail.record(:units(id, kind), ledger) }
}

fn Blame.record_job(edit self, id: JobId, traced: Traced) {
  proved require is_fair_trace(@day, traced)

  @record_ledgers(id, traced)
  for assignment in @played.jobs[id].assignments {
    @handed_on[assignment.unit] = traced.handed_on[@day.roster.units[assignment.unit].kind]
  }
}

// Drops the ledgers that only the flight's own jobs and its departure could draw on.
fn Blame.forget_jobs(edit self, flight: FlightId) {
  shared_kinds = @day.plan_of(flight).kinds_shared_by_pairs()
  for job in @played.jobs_of(flight) {
    _ = @behind.swap_remove(job)
    _ = @unit_waits.swap_remove(job)
    for kind in shared_kinds { _ = @as_shortage.swap_remove((job, kind)) }
  }
}

// Returns the root causes of a flight's delay. The flight has to be one that departed.
pub fn Blame.delay(self, id: FlightId) -> Ledger {
  claim @played.turns[id].departed is some(departed)
    and result.total == departed - @day.flights[id].due_out
  claim is_fair(@day, result)

  shares = @departures[id].shares
  if @played.delay(@day, id) != shares.total { panic("the shares don't add up to the delay") }
  shares
}

// The root causes of all of the day's delay.
pub fn Blame.whole_day(self) -> Ledger {
  var all = Ledger()
  for flight in @played.late_flights(@day) { all.add_all(@delay(flight)) }
  all
}

// A job that has been traced, as it is if the `winner` wins its ties with a pair.
fn Blame.branch(self, job: JobId?, winner: KindId? = none) -> Branch {
  id = job else panic("what was waited for was done")
  behind = if winner is some(kind) { @as_shortage[(id, kind)] } else { @behind[id] }
  Branch { end: @played.jobs[id].end, behind }
}

fn Blame.due(self, job: Job) -> Int {
  @day.flights[job.flight].due_in + @day.task(job.flight, job.task).earliest
}

fn Blame.trace_job(edit self, id: JobId) -> Traced {
  claim is_fair_trace(@day, result)

  job = @played.jobs[id]
  var units = List<UnitWait>()
  for kind in Set.of(@day.task(job.flight, job.task).needs) { units.push(@unit_wait(id, kind)) }
  traced = @trace_with(id, units)
  @hindsight.record(id, traced.causes)
  @unit_waits[id] = units
  traced
}

// Traces the job as it concerns its own flight, and again for each kind that has an `as_shortage`.
fn Blame.trace_with(edit self, id: JobId, units: [UnitWait]) -> Traced {
  proved require are_fair(@day, units)
  claim is_fair_trace(@day, result)

  var traced = @trace_waits(id, units, none)
  for kind in @day.plan_of(@played.jobs[id].flight).kinds_shared_by_pairs() {
    for_kind = @trace_waits(id, units, kind)
    traced.causes.extend(for_kind.causes)
    traced.as_shortage[kind] = for_kind.behind
    if for_kind.handed_on.get(kind) is some(ledger) { traced.handed_on[kind] = ledger }
  }

  traced
}

fn Blame.trace_waits(edit self, id: JobId, units: [UnitWait], winner: KindId?) -> Traced {
  proved require are_fair(@day, units)
  claim is_fair_trace(@day, result)

  job = @played.jobs[id]
  waiting = @waiting(id, units, winner)
  behind = @after_waiting(id, waiting, none)
  if behind.total != max(job.start - waiting.due, 0) {
    panic("a job starts when its last wait ends")
  }

  var handed_on = Map<KindId, Ledger>()
  for UnitWait { kind, .. } in units {
    invariant every _, each in handed_on { is_fair(@day, each) }

    handed_on[kind] = @after_waiting(id, waiting, kind)
  }

  causes = waiting.known_causes(job, behind, handed_on)
  Traced { behind, handed_on, causes }
}

// The job's own ledger, or the one that it hands on to the next job for a unit of that kind.
fn Blame.after_waiting(edit self, id: JobId, waiting: Waiting, for_next: KindId?) -> Ledger {
  proved require is_fair_waiting(@day, waiting)
  claim is_fair(@day, result)

  holdup.after_waits(waiting.ready, waiting.due, waiting.holdups(for_next), share => {
    @hindsight.effect(id, share, for_next)
  })
}

// Of the waits that end in the same minute, the first in this list is blamed, unless it
// `loses_ties`. So a unit comes before a pair, and the kinds are in the order that the task lists
// them.
fn Waiting.holdups(self, for_next: KindId?) -> List<Holdup> {
  var holdups = @units.map(each => Holdup {
    ..each.holdup,
    loses_ties: each.holdup.loses_ties and each.kind != @winner,

    // Losing its place in a queue delays a job, but not the jobs behind it, which have the same
    // work ahead of them either way. They only lose by its missing a unit that was going spare.
    last_chance: if each.kind == for_next { each.last_unused } else { each.holdup.last_chance },
  })

  holdups.extend(@exclusions)
  holdups
}

// All that are known to have held the job back, given the ledgers that these waits led to.
fn Waiting.known_causes(
  self,
  job: Job,
  behind: Ledger,
  handed_on: Map<KindId, Ledger>,
) -> List<Cause> {
  var causes = @ready.by_cause().keys()
  for _, ledger in handed_on { causes.append(ledger.by_cause().keys()) }

  // What held back an excluded task held this one back too, even if it gets no minutes here.
  for wait in @exclusions {
    if wait.until > job.ready { causes.append(wait.holder.by_cause().keys()) }
  }

  causes.append(behind.by_cause().keys())
  causes
}

// Gathers the job's waits, each with the ledgers that explain it.
fn Blame.waiting(self, id: JobId, units: [UnitWait], winner: KindId?) -> Waiting {
  from units
  proved require are_fair(@day, units)
  claim is_fair_waiting(@day, result)

  job = @played.jobs[id]
  task = @day.task(job.flight, job.task)
  turn = @played.turns[job.flight]
  due = @due(job)
  ready = if task.after.is_empty() {
    @docking(job.flight)
  } else {
    holdup.after_all(task.after.map(earlier => @branch(turn.jobs[earlier], winner)), due)
  }

  var exclusions = List<Holdup>()
  for excluded in task.excludes {
    invariant every each in exclusions { is_fair_holdup(@day, each) }

    other = turn.jobs[excluded] else continue

    // One that was booked later only went first if it was in nobody's way.
    if other < id and @played.jobs[other].end <= job.start {
      exclusions.push(@exclusion_holdup(id, other, winner))
    }
  }

  Waiting { due, ready, units, exclusions, winner }
}

// Why the flight hadn't arrived when it was due in.
fn Blame.arrival(self, id: FlightId) -> Ledger {
  claim is_fair(@day, result)

  flight = @day.flights[id]
  arrived = @played.arrival(id)
  late = max(arrived - flight.due_in, 0)
  if arrived == flight.actual_in { return Ledger.of(:late_arrival(id), late) }

  previous = flight.previous?.flight else panic("only a return arrives after its actual_in")
  @passed_on(previous).top(late).via(:aircraft(id, previous), is_inherited: true)
}

// Why the flight wasn't at its gate when it was due in.
fn Blame.docking(self, id: FlightId) -> Ledger {
  claim is_fair(@day, result)

  flight = @day.flights[id]
  own = @arrival(id)
  ahead = @played.turns[id].follows else return own
  until = @played.turns[ahead].departed else panic("the gate was vacated")
  var holder = @passed_on(ahead)
  for cause, _ in @arrival(ahead).by_cause() {
    if @hindsight.only_reordered_gate(ahead, cause) { holder = holder.only(each => each != cause) }
  }

  clash = max(until - holder.total - flight.due_in, 0)
  standing = Ledger.of(:gate_clash(flight.gate), clash)
  joined = @day.flights[ahead].joins_gate_queue(@played.arrival(ahead))
  last_chance = @last_to_outrank(id, ahead, joined)
  gate = Holdup { wait: :gate(id, ahead), until, standing, holder, last_chance }
  prove is_fair_holdup(@day, gate)
  holdup.after_wait(own, flight.due_in, gate, share => {
    if @hindsight.cost_turn_at_gate(id, share.cause) { Effect.cost_a_chance } else { :harmless }
  })
}

// The latest that a flight can join a queue and be ahead of another, which joined it at `joined`.
fn Blame.last_to_outrank(self, flight: FlightId, other: FlightId, joined: Int) -> Int {
  wins_tie = dispatch.rank(@day, flight, joined) < dispatch.rank(@day, other, joined)
  if wins_tie { joined } else { joined - 1 }
}

fn Blame.exclusion_holdup(self, id: JobId, other_id: JobId, winner: KindId?) -> Holdup {
  claim is_fair_holdup(@day, result)

  job = @played.jobs[id]
  other = @played.jobs[other_id]
  holder = @branch(other_id, winner).behind
  pair = cause.pair(@day, job.flight, job.task, other.task)
  standing = Ledger.of(pair, max(other.end - holder.total - @due(job), 0))
  wait = Wait.excluded(id, other_id)
  shares_unit = job.assignments.any(each => {
    other.has_unit(each.unit) and @day.roster.units[each.unit].kind != winner
  })

  Holdup { wait, until: other.end, standing, holder, last_chance: other.booked, shares_unit }
}

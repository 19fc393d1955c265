// Traces delays to their root causes.
//
// A task is due at the time it would start if its flight were punctual and it only had to wait for
// the tasks that it follows. Each job gets a ledger of the minutes by which it missed that time.
// The jobs are taken in the order of booking, so a job that waited can draw on the ledger of the
// one that held it up. That's how blame follows a chain of any length.
//
// This file keeps the ledgers. waiting.stet works out each job's, with unit_wait.stet for its
// units. After a flight's last job, departure.stet settles its shares, and retracing.stet takes
// back any blame for a harmless swap.
part departure, retracing, unit_wait, waiting

import ./cause { Cause, Wait }
import ./day { Day, FlightId }
import ./dispatch
import ./hindsight { Cleared, Effect, Hindsight }
import ./holdup { Absentee, Branch, Holdup }
import ./ledger { Ledger, Share }
import ./logbook { before_the_day }
import ./roster { KindId, Shift, UnitId }
import ./schedule { Job, JobId, Schedule }
import ./trail { Trail }

// How late the flight's own actual_in was. One that isn't in the day can't be blamed at all.
pub spec fn minutes_late(day: Day, id: FlightId) -> Int {
  flight = day.flights.get(Int(id)) else return 0
  max(flight.actual_in - flight.due_in, 0)
}

// How long after its due_out the flight's slot is. One that has none can't be blamed for it.
pub spec fn minutes_held(day: Day, id: FlightId) -> Int {
  flight = day.flights.get(Int(id)) else return 0
  slot = flight.slot else return 0
  max(slot - flight.due_out, 0)
}

// The most of any one delay that can be put down to the cause, if the files set a limit.
pub spec fn most_minutes(day: Day, cause: Cause) -> Int? {
  match cause {
    :late_arrival(id) => minutes_late(day, id)
    :slot(id) => minutes_held(day, id)
    else => none
  }
}

// Whether no late arrival or slot is the cause of more minutes than it was late.
pub spec fn is_fair(day: Day, ledger: Ledger) -> Bool {
  every cause: Cause {
    if most_minutes(day, cause) is some(limit) { ledger.charged(cause) <= limit }
  }
}

spec fn is_fair_holdup(day: Day, wait: Holdup) -> Bool {
  every cause: Cause {
    if most_minutes(day, cause) is some(limit) { wait.passes_at_most(cause, limit) }
  }
}

spec fn are_fair(day: Day, waits: [UnitWait]) -> Bool {
  every each in waits { is_fair_holdup(day, each.holdup) }
}

spec fn is_fair_waiting(day: Day, waiting: Waiting) -> Bool {
  is_fair(day, waiting.ready)
    and are_fair(day, waiting.units)
    and every each in waiting.exclusions { is_fair_holdup(day, each) }
}

spec fn is_fair_departure(day: Day, departure: Departure) -> Bool {
  is_fair(day, departure.shares) and if departure.overstay is some(ledger) { is_fair(day, ledger) }
}

spec fn is_fair_trace(day: Day, traced: Traced) -> Bool {
  is_fair(day, traced.behind)
    and (every _, ledger in traced.handed_on { is_fair(day, ledger) })
    and every _, ledger in traced.as_shortage { is_fair(day, ledger) }
}

type Traced {
  behind: Ledger,
  handed_on: Map<KindId, Ledger>,  // The same minutes, as they concern its units' next jobs.
  causes: List<Cause>,             // All that are known to have held the job back.

  // A pair wins a tie with a unit that its tasks share, but to that unit's next jobs it's still a
  // shortage. So for each such kind, this is what `behind` would be if the unit won.
  as_shortage: Map<KindId, Ledger> = Map(),
}

// On a swamped day each ledger is as long as the queue, so a job's are dropped once they're used.
pub type Blame {
  day: read Day,
  played: read Schedule,
  departures: Map<FlightId, Departure> = Map(),
  pub readonly trail: Trail,

  // These describe the jobs that have been traced so far.
  behind: Map<JobId, Ledger> = Map(),    // For the flights that have work left.
  handed_on: SideTable<UnitId, Ledger>,  // What each unit's latest job hands on to its next.
  as_shortage: Map<(JobId, KindId), Ledger> = Map(),
  unit_waits: Map<JobId, List<UnitWait>> = Map(),  // Kept for as long as `behind`.
  hindsight: Hindsight,
}
  claim every _, waits in @unit_waits { are_fair(@day, waits) }
  claim every _, departure in @departures { is_fair_departure(@day, departure) }
  claim every _, ledger in @behind { is_fair(@day, ledger) }
  claim every _, ledger in @as_shortage { is_fair(@day, ledger) }
  claim every ledger in @handed_on.items { is_fair(@day, ledger) }

pub fn trace(day: Day, played: Schedule) -> Blame uses nothing {
  claim identical(result.day, day) and identical(result.played, played)

  var blame = Blame {
    day,
    played,
    trail: Trail(day),
    handed_on: SideTable<UnitId, Ledger>.filled(day.roster.units, Ledger()),
    hindsight: Hindsight(day, played),
  }

  for id: JobId, job in played.jobs {
    traced = blame.trace_job(id)
    blame.record_job(id, traced)
    if played.completes_turn(id) {
      blame.record_departure(job.flight)
      blame.forget_jobs(job.flight)
    }
  }

  blame
}

fn Blame.record_ledgers(edit self, id: JobId, traced: Traced) {
  proved require is_fair_trace(@day, traced)

  @trail.record(:job(id), traced.behind)
  @behind[id] = traced.behind
  for kind, ledger in traced.as_shortage {
    @trail.record(:job(id), ledger)
    @as_shortage[(id, kind)] = ledger
  }

  for kind, ledger in traced.handed_on { @trail.record(:units(id, kind), ledger) }
}

fn Blame.record_job(edit self, id: JobId, traced: Traced) {
  proved require is_fair_trace(@day, traced)

  @record_ledgers(id, traced)
  for assignment in @played.jobs[id].assignments {
    @handed_on[assignment.unit] = traced.handed_on[@day.roster.units[assignment.unit].kind]
  }
}

// Drops the ledgers that only the flight's own jobs and its departure could draw on.
fn Blame.forget_jobs(edit self, flight: FlightId) {
  shared_kinds = @day.plan_of(flight).kinds_shared_by_pairs()
  for job in @played.jobs_of(flight) {
    _ = @behind.swap_remove(job)
    _ = @unit_waits.swap_remove(job)
    for kind in shared_kinds { _ = @as_shortage.swap_remove((job, kind)) }
  }
}

// Returns the root causes of a flight's delay. The flight has to be one that departed.
pub fn Blame.delay(self, id: FlightId) -> Ledger {
  claim @played.turns[id].departed is some(departed)
    and result.total == departed - @day.flights[id].due_out
  claim is_fair(@day, result)

  shares = @departures[id].shares
  if @played.delay(@day, id) != shares.total { panic("the shares don't add up to the delay") }
  shares
}

// The root causes of all of the day's delay.
pub fn Blame.whole_day(self) -> Ledger {
  var all = Ledger()
  for flight in @played.late_flights(@day) { all.add_all(@delay(flight)) }
  all
}

// A job that has been traced, as it is if the `winner` wins its ties with a pair.
fn Blame.branch(self, job: JobId?, winner: KindId? = none) -> Branch {
  id = job else panic("what was waited for was done")
  behind = if winner is some(kind) { @as_shortage[(id, kind)] } else { @behind[id] }
  Branch { end: @played.jobs[id].end, behind }
}

// Traces one job, through its waits for the aircraft, the gate, the tasks before it, the tasks that
// it can't overlap and its units.
part of blame

// All that a job waited for. It was behind its `due` time by `ready` before its waits for units and
// for excluded tasks began.
type Waiting {
  due: Int,
  ready: Ledger,
  units: [UnitWait],
  exclusions: List<Holdup>,
  winner: KindId?,  // The kind of unit that wins its ties with a pair, if any does.
}

fn Blame.trace_job(edit self, id: JobId) -> Traced {
  claim is_fair_trace(@day, result)

  job = @played.jobs[id]
  var units = List<UnitWait>()
  for kind in Set.of(@day.task(job.flight, job.task).needs) { units.push(@unit_wait(id, kind)) }
  traced = @trace_with(id, units)
  @hindsight.record(id, traced.causes)
  @unit_waits[id] = units
  traced
}

// Traces the job as it concerns its own flight, and again for each kind that has an `as_shortage`.
fn Blame.trace_with(edit self, id: JobId, units: [UnitWait]) -> Traced {
  proved require are_fair(@day, units)
  claim is_fair_trace(@day, result)

  var traced = @trace_waits(id, units, none)
  for kind in @day.plan_of(@played.jobs[id].flight).kinds_shared_by_pairs() {
    for_kind = @trace_waits(id, units, kind)
    traced.causes.extend(for_kind.causes)
    traced.as_shortage[kind] = for_kind.behind
    if for_kind.handed_on.get(kind) is some(ledger) { traced.handed_on[kind] = ledger }
  }

  traced
}

fn Blame.trace_waits(edit self, id: JobId, units: [UnitWait], winner: KindId?) -> Traced {
  proved require are_fair(@day, units)
  claim is_fair_trace(@day, result)

  job = @played.jobs[id]
  waiting = @waiting(id, units, winner)
  behind = @after_waiting(id, waiting, none)
  if behind.total != max(job.start - waiting.due, 0) {
    panic("a job starts when its last wait ends")
  }

  var handed_on = Map<KindId, Ledger>()
  for UnitWait { kind, .. } in units { handed_on[kind] = @after_waiting(id, waiting, kind) }

  causes = waiting.known_causes(job, behind, handed_on)
  Traced { behind, handed_on, causes }
}

// Gathers the job's waits, each with the ledgers that explain it.
fn Blame.waiting(self, id: JobId, units: [UnitWait], winner: KindId?) -> Waiting {
  from units
  proved require are_fair(@day, units)
  claim is_fair_waiting(@day, result)

  job = @played.jobs[id]
  task = @day.task(job.flight, job.task)
  turn = @played.turns[job.flight]
  due = @due(job)
  ready = if task.after.is_empty() {
    @docking(job.flight)
  } else {
    holdup.after_all(task.after.map(earlier => @branch(turn.jobs[earlier], winner)), due)
  }

  var exclusions = List<Holdup>()
  for excluded in task.excludes {
    invariant every each in exclusions { is_fair_holdup(@day, each) }

    other = turn.jobs[excluded] else continue

    // One that was booked later only went first if it was in nobody's way.
    if other < id and @played.jobs[other].end <= job.start {
      exclusions.push(@exclusion_holdup(id, other, winner))
    }
  }

  Waiting { due, ready, units, exclusions, winner }
}

// The job's own ledger, or the one that it hands on to the next job for a unit of that kind.
fn Blame.after_waiting(edit self, id: JobId, waiting: Waiting, for_next: KindId?) -> Ledger {
  proved require is_fair_waiting(@day, waiting)
  claim is_fair(@day, result)

  holdup.after_waits(waiting.ready, waiting.due, waiting.holdups(for_next), share => {
    @hindsight.effect(id, share, for_next)
  })
}

// Of the waits that end in the same minute, the first in this list is blamed, unless it
// `loses_ties`. So a unit comes before a pair, and the kinds are in the order that the task lists
// them.
fn Waiting.holdups(self, for_next: KindId?) -> List<Holdup> {
  var holdups = @units.map(each => Holdup {
    ..each.holdup,
    loses_ties: each.holdup.loses_ties and each.kind != @winner,

    // Losing its place in a queue delays a job, but not the jobs behind it, which have the same
    // work ahead of them either way. They only lose by its missing a unit that was going spare.
    last_chance: if each.kind == for_next { each.last_unused } else { each.holdup.last_chance },
  })

  holdups.extend(@exclusions)
  holdups
}

// All that are known to have held the job back, given the ledgers that these waits led to.
fn Waiting.known_causes(
  self,
  job: Job,
  behind: Ledger,
  handed_on: Map<KindId, Ledger>,
) -> List<Cause> {
  var causes = @ready.by_cause().keys()
  for _, ledger in handed_on { causes.append(ledger.by_cause().keys()) }

  // What held back an excluded task held this one back too, even if it gets no minutes here.
  for wait in @exclusions {
    if wait.until > job.ready { causes.append(wait.holder.by_cause().keys()) }
  }

  causes.append(behind.by_cause().keys())
  causes
}

fn Blame.due(self, job: Job) -> Int {
  @day.flights[job.flight].due_in + @day.task(job.flight, job.task).earliest
}

// Why the flight hadn't arrived when it was due in.
fn Blame.arrival(self, id: FlightId) -> Ledger {
  claim is_fair(@day, result)

  flight = @day.flights[id]
  arrived = @played.arrival(id)
  late = max(arrived - flight.due_in, 0)
  if arrived == flight.actual_in { return Ledger.of(:late_arrival(id), late) }

  previous = flight.previous?.flight else panic("only a return arrives after its actual_in")
  @passed_on(previous).top(late).via(:aircraft(id, previous), is_inherited: true)
}

// Why the flight wasn't at its gate when it was due in.
fn Blame.docking(self, id: FlightId) -> Ledger {
  claim is_fair(@day, result)

  flight = @day.flights[id]
  own = @arrival(id)
  ahead = @played.turns[id].follows else return own
  until = @played.turns[ahead].departed else panic("the gate was vacated")
  var holder = @passed_on(ahead)
  for cause, _ in @arrival(ahead).by_cause() {
    if @hindsight.only_reordered_gate(ahead, cause) { holder = holder.only(each => each != cause) }
  }

  clash = max(until - holder.total - flight.due_in, 0)
  standing = Ledger.of(:gate_clash(flight.gate), clash)
  joined = @day.flights[ahead].joins_gate_queue(@played.arrival(ahead))
  last_chance = @last_to_outrank(id, ahead, joined)
  gate = Holdup { wait: :gate(id, ahead), until, standing, holder, last_chance }
  prove is_fair_holdup(@day, gate)
  holdup.after_wait(own, flight.due_in, gate, share => {
    if @hindsight.cost_turn_at_gate(id, share.cause) { Effect.cost_a_chance } else { :harmless }
  })
}

// The latest that a flight can join a queue and be ahead of another, which joined it at `joined`.
fn Blame.last_to_outrank(self, flight: FlightId, other: FlightId, joined: Int) -> Int {
  wins_tie = dispatch.rank(@day, flight, joined) < dispatch.rank(@day, other, joined)
  if wins_tie { joined } else { joined - 1 }
}

fn Blame.exclusion_holdup(self, id: JobId, other_id: JobId, winner: KindId?) -> Holdup {
  claim is_fair_holdup(@day, result)

  job = @played.jobs[id]
  other = @played.jobs[other_id]
  holder = @branch(other_id, winner).behind
  pair = cause.pair(@day, job.flight, job.task, other.task)
  standing = Ledger.of(pair, max(other.end - holder.total - @due(job), 0))
  wait = Wait.excluded(id, other_id)
  shares_unit = job.assignments.any(each => {
    other.has_unit(each.unit) and @day.roster.units[each.unit].kind != winner
  })

  Holdup { wait, until: other.end, standing, holder, last_chance: other.booked, shares_unit }
}

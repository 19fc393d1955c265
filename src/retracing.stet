// Takes the blame back from a holdup that turns out only to have changed the order of a flight's
// own tasks. That can't be known until all of them are booked.
part of blame

// The `cleared` causes were harmless. Without them, `last` is the ledger of the flight's last job,
// and the flight on its own would have had the shares in `model`, unless that's empty.
type Retraced { cleared: List<Cause>, last: Ledger, model: Ledger }

// If the flight is about to blame or pass on a harmless cause, this traces its jobs again, and
// mends what its units hand on.
fn Blame.retrace(edit self, flight: FlightId, shares: Ledger, overstay: Ledger?) -> Retraced? {
  claim if result is some(retraced) { is_fair(@day, retraced.last) }

  harmless = @hindsight.harmless_among(flight, @suspects(flight, shares, overstay))
  if harmless.is_empty() { return none }

  cleared = harmless.map(each => each.cause)
  model = @shares_without(flight, harmless)
  var handed_on = Map<(JobId, KindId), Ledger>()
  for id in @played.jobs_of(flight) {
    invariant every _, ledger in handed_on { is_fair(@day, ledger) }

    traced = @trace_with(id, @unit_waits[id].map(each => each.after_retracing(handed_on)), cleared)
    @record_ledgers(id, traced)
    for kind, ledger in traced.handed_on { handed_on[(id, kind)] = ledger }

    for unit in @units_last_on(id) {
      kind = @day.roster.units[unit].kind
      for_next = harmless.filter(each => not each.freed_sooner.has(kind)).map(each => each.cause)
      @handed_on[unit] =
        holdup.without_cleared(@handed_on[unit], for_next, traced.handed_on[kind], model)
    }
  }

  branches = @played.jobs_by_row(flight).map(job => @branch(job))
  last = branches.max_by(branch => branch.end) else panic("a plan has a task")
  Retraced { cleared, last: last.behind, model }
}

// The same wait, with what its holder now hands on if that job has been traced again.
fn UnitWait.after_retracing(self, handed_on: Map<(JobId, KindId), Ledger>) -> UnitWait {
  :unit(_, _, some(previous)) = @holdup.wait else return self
  holder = handed_on.get((previous, @kind)) else return self
  UnitWait { ..self, holdup: Holdup { ..@holdup, holder } }
}

fn Blame.suspects(self, flight: FlightId, shares: Ledger, overstay: Ledger?) -> List<Cause> {
  var causes = Set.of(shares.by_cause().keys())
  if overstay is some(ledger) { causes.extend(ledger.by_cause().keys()) }
  for id in @played.jobs_of(flight) {
    for unit in @units_last_on(id) { causes.extend(@handed_on[unit].by_cause().keys()) }
  }

  causes.keys()
}

// The job's units that haven't had another since.
fn Blame.units_last_on(self, id: JobId) -> List<UnitId> {
  units = @played.jobs[id].assignments.map(each => each.unit)
  units.filter(unit => @hindsight.logbook.latest_job(unit) == id)
}

// Each stand-in has one cause fewer than the day that it came from, so the tracing comes to an end.
fn Blame.shares_without(self, id: FlightId, harmless: [Harmless]) -> Ledger {
  day = harmless.filter_map(each => each.stand_in).first() else return Ledger()
  played = dispatch.play(day)
  var shares = Ledger()
  for Share { cause, minutes, .. } in trace(day, played).delay(hindsight.alone).shares {
    real = match cause {
      :late_arrival(_) => Cause.late_arrival(id)
      :short_turn(_) => :short_turn(id)
      :exclusion(_, task, other) => :exclusion(@day.flights[id].plan, task, other)
      else => cause
    }

    shares.add(Share { cause: real, minutes })
  }

  shares
}

// Takes the blame back from a swap, which is a holdup that turns out only to have changed the order
// of a flight's own tasks. That can't be known until all of them are booked, and by then they've
// been traced. So as the flight departs:
// 1. The suspects are the causes that it's about to blame or pass on.
// 2. Hindsight rehearses the flight without each, and clears those that made no difference. Usually
//    there are none, and that's the end of it.
// 3. The rehearsal is traced too, since its shares are a guide to where the cleared minutes belong.
// 4. The flight's jobs are traced again, now that hindsight calls the cleared causes harmless.
// 5. The minutes that those causes no longer have go to the ones that now do. That's done for what
//    the units hand on, and then for the departure.
part of blame

// Returns the departure as it is once any swaps are cleared, and mends the ledgers of its jobs.
fn Blame.clear_swaps(edit self, flight: FlightId, take traced: Departure) -> Departure {
  proved require is_fair_departure(@day, traced)
  claim is_fair_departure(@day, result)

  cleared = @hindsight.clear_swaps(flight, @suspects(flight, traced))
  if cleared.is_empty() { return traced }

  rehearsed = @rehearsed_shares(flight, cleared)
  retraced = @retrace_jobs(flight, cleared, rehearsed)
  traced.reassigned(cleared.map(each => each.cause), retraced, rehearsed)
}

fn Blame.suspects(self, flight: FlightId, departure: Departure) -> List<Cause> {
  var causes = Set.of(departure.shares.by_cause().keys())
  if departure.overstay is some(ledger) { causes.extend(ledger.by_cause().keys()) }
  for id in @played.jobs_of(flight) {
    for unit in @units_last_on(id) { causes.extend(@handed_on[unit].by_cause().keys()) }
  }

  causes.keys()
}

// The job's units that haven't had another since.
fn Blame.units_last_on(self, id: JobId) -> List<UnitId> {
  units = @played.jobs[id].assignments.map(each => each.unit)
  units.filter(unit => @hindsight.logbook.latest_job(unit) == id)
}

// The flight's shares in the first rehearsal that's a guide, if any is. Each rehearsal has one
// cause fewer than the day that it came from, so the tracing comes to an end.
fn Blame.rehearsed_shares(self, id: FlightId, cleared: [Cleared]) -> Ledger? {
  day = try cleared.filter_map(each => each.rehearsal).first()
  played = dispatch.play(day)
  var shares = Ledger()
  for Share { cause, minutes, .. } in trace(day, played).delay(hindsight.alone).shares {
    real = match cause {
      :late_arrival(_) => Cause.late_arrival(id)
      :short_turn(_) => :short_turn(id)
      :exclusion(_, task, other) => :exclusion(@day.flights[id].plan, task, other)
      else => cause
    }

    shares.add(Share { cause: real, minutes })
  }

  shares
}

// Traces the flight's jobs again, and mends what their units hand on. Returns the new ledger of the
// job that ended last.
fn Blame.retrace_jobs(
  edit self,
  flight: FlightId,
  cleared: [Cleared],
  rehearsed: Ledger?,
) -> Ledger {
  claim is_fair(@day, result)

  var handed_on = Map<(JobId, KindId), Ledger>()
  for id in @played.jobs_of(flight) {
    invariant every _, ledger in handed_on { is_fair(@day, ledger) }

    traced = @trace_with(id, @unit_waits[id].map(each => each.after_retracing(handed_on)))
    @record_ledgers(id, traced)
    for kind, ledger in traced.handed_on { handed_on[(id, kind)] = ledger }

    for unit in @units_last_on(id) {
      kind = @day.roster.units[unit].kind
      for_next = cleared.filter(each => not each.freed_sooner.has(kind)).map(each => each.cause)
      @handed_on[unit] =
        reassign_cleared(@handed_on[unit], for_next, traced.handed_on[kind], rehearsed)
    }
  }

  branches = @played.jobs_by_row(flight).map(job => @branch(job))
  last = branches.max_by(branch => branch.end) else panic("a plan has a task")
  last.behind
}

// The same wait, with what its holder now hands on if that job has been traced again.
fn UnitWait.after_retracing(self, handed_on: Map<(JobId, KindId), Ledger>) -> UnitWait {
  :unit(_, _, some(previous)) = @holdup.wait else return self
  holder = handed_on.get((previous, @kind)) else return self
  UnitWait { ..self, holdup: Holdup { ..@holdup, holder } }
}

// The same departure, with the minutes of the `cleared` causes given to those in `retraced`.
fn Departure.reassigned(self, cleared: [Cause], retraced: Ledger, rehearsed: Ledger?) -> Departure {
  shares = reassign_cleared(@shares, cleared, retraced, rehearsed)
  overstay = reassign_cleared(@passed_on(), cleared, retraced, rehearsed)

  // A flight that blamed no cleared cause itself keeps its shares, whatever the rehearsal's were.
  if shares != @shares and rehearsed is some(guide) {
    return Departure { shares: prefer_rehearsed(shares, retraced, guide), overstay }
  }

  Departure { shares, overstay }
}

// Takes from the `cleared` causes whatever minutes they don't have in `retraced`, which explains
// the same lateness without their lost chances. Those minutes go to its causes, and by preference
// to the ones that the rehearsal blames.
fn reassign_cleared(
  ledger: Ledger,
  cleared: [Cause],
  retraced: Ledger,
  rehearsed: Ledger?,
) -> Ledger {
  claim result.total == ledger.total
  claim every cause: Cause {
    cleared.has(cause) or result.charged(cause) >= ledger.charged(cause)
  }

  claim every cause: Cause {
    result.charged(cause) <= max(ledger.charged(cause), retraced.charged(cause))
  }

  refuted = ledger.only(cause => cleared.has(cause)).without(retraced)
  if refuted.total == 0 { return ledger }

  (removed, kept) = ledger.split(refuted)
  var heirs = retraced.without(kept)
  if rehearsed is some(guide) { heirs = heirs.arranged_like(guide.without(kept)) }

  (below, above) = kept.split(ledger.beneath(refuted))
  var result = below
  result.add_all(heirs.top(removed.total))
  result.add_all(above)
  result
}

// Returns the `rehearsed` shares if they leave no cause in `shares` out, and if `shares` and
// `retraced` have the minutes for them. They only differ in which minutes the slack absorbed.
fn prefer_rehearsed(shares: Ledger, retraced: Ledger, rehearsed: Ledger) -> Ledger {
  claim result.total == shares.total
  claim every cause: Cause {
    result.charged(cause) <= max(shares.charged(cause), retraced.charged(cause))
  }

  var all = retraced.without(shares)
  all.add_all(shares)
  picked = all.common_with(rehearsed).arranged_like(rehearsed)
  blamed = picked.by_cause()
  is_whole = picked.total == shares.total and shares.shares.all(share => blamed.has(share.cause))
  if is_whole { picked } else { shares }
}

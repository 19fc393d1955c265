// Settles a flight's shares once its last job has been traced.
part of blame

// The `shares` explain the flight's own delay. They're also what it passes on to those that wait
// for its gate or its aircraft, unless it has an `overstay` for them.
type Departure { shares: Ledger, overstay: Ledger? = none }

fn Departure.passed_on(self) -> read Ledger { @overstay else @shares }

fn Blame.record_departure(edit self, id: FlightId) {
  departure = @clear_swaps(id, @trace_departure(id))
  @trail.record(:flight(id), departure.passed_on())
  @departures[id] = departure
}

fn Blame.trace_departure(self, id: FlightId) -> Departure {
  claim is_fair_departure(@day, result)

  if @slot_delay(id) is some(held) { return Departure { shares: held } }
  Departure { shares: @work_delay(id), overstay: @overstay(id) }
}

// A slot that outlasted the flight's work set its departure, whatever held that work up. This
// returns its minutes if so. The work wins a tie.
fn Blame.slot_delay(self, id: FlightId) -> Ledger? {
  claim if result is some(ledger) { is_fair(@day, ledger) }

  flight = @day.flights[id]
  slot = try flight.slot
  if slot <= @played.end_of_work(id) { return none }
  Ledger.of(:slot(id), slot - flight.due_out)
}

// The delay of a flight that didn't wait for a slot.
fn Blame.work_delay(self, id: FlightId) -> Ledger {
  claim is_fair(@day, result)

  flight = @day.flights[id]
  delay = @played.delay(@day, id) else panic("a flight departs once its work is done")
  due = max(flight.due_out, flight.due_in + @day.plan_of(id).shortest_turn())
  var shares = Ledger.of(:short_turn(id), min(delay, due - flight.due_out))
  shares.add_all(holdup.after_all(@played.jobs_by_row(id).map(job => @branch(job)), due))
  shares
}

// Too little ground time always adds to the delay of a flight's work. But it only held up the
// gate's next flight, or the aircraft's return, if the departure waited for one of the tasks that
// don't fit. If it didn't, this returns what did hold them up.
fn Blame.overstay(self, id: FlightId) -> Ledger? {
  claim if result is some(ledger) { is_fair(@day, ledger) }

  flight = @day.flights[id]
  ground_time = flight.due_out - flight.due_in
  jobs = @played.jobs_by_row(id)
  fitting = jobs.filter(job => @day.task(id, @played.jobs[job].task).fits_in(ground_time))
  if fitting.size == jobs.size or @last_run_of_work(id, jobs).any(job => not fitting.has(job)) {
    return none
  }

  holdup.after_all(fitting.map(job => @branch(job)), flight.due_out)
}

// Those of a flight's jobs that ended last, and in turn those that they had to start right after.
fn Blame.last_run_of_work(self, id: FlightId, jobs: [JobId]) -> List<JobId> {
  by_end = jobs.sorted_by(job => @played.jobs[job].end)
  var run = List<JobId>()
  for job_id in reverse by_end {
    job = @played.jobs[job_id]
    held_up_another = run.any(later_id => {
      later = @played.jobs[later_id]
      task = @day.task(id, later.task)
      shares_unit = later.assignments.any(each => job.assignments.any(own => own.unit == each.unit))
      later.start == job.end
        and (task.after.has(job.task) or task.excludes.has(job.task) or shares_unit)
    })

    if held_up_another or job.end == @played.jobs[by_end[jobs.size - 1]].end { run.push(job_id) }
  }

  run
}

// What a flight that has departed passes on to those that waited for it to.
fn Blame.passed_on(self, id: FlightId) -> Ledger {
  claim is_fair(@day, result)

  @departures[id].overstay else @delay(id)
}

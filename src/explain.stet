// One flight's delay, with the chain of waits behind each share of it.
import ./blame { Blame }
import ./cause { Cause, Wait }
import ./clock
import ./day { Day, FlightId }
import ./layout
import ./ledger { Ledger, Share }
import ./schedule { Job, JobId, Schedule }
import ./timeline

pub fn report(day: Day, played: Schedule, flight: FlightId) -> Text uses nothing {
  var parts: List<Text> = [timeline.of_flight(day, played, flight)]
  if played.turns[flight].departed is not none {
    traced = blame.trace(day, played)
    delay = traced.delay(flight)
    for (cause, minutes) in delay.ranked() {
      chains = routes(delay, cause).map(share => {
        part = if share.minutes < minutes { "{share.minutes} min: " } else { "" }
        "{part}{steps(day, played, traced, share).join("\n  because ")}\n"
      })

      parts.push("{minutes} min: {cause.describe(day)}\n{layout.indented(chains.join(""))}")
    }
  }

  layout.sections(parts)
}

// One share for each way that the cause reached the flight.
fn routes(delay: Ledger, cause: Cause) -> List<Share> {
  var found = List<Share>()
  for share in delay.shares {
    if share.cause != cause { continue }
    if edit found.first_where(
      each => each.via == share.via and each.is_inherited == share.is_inherited
    ) is some(same) {
      same.minutes += share.minutes
    } else {
      found.push(share)
    }
  }

  found
}

fn steps(day: Day, played: Schedule, traced: Blame, share: Share) -> List<Text> {
  var texts = traced.trail.chain(share).map(wait => wait_text(day, played, wait))
  if origin_text(day, share.cause) is some(origin) { texts.push(origin) }
  texts
}

fn wait_text(day: Day, played: Schedule, wait: Wait) -> Text {
  match wait {
    :aircraft(flight, previous) => {
      left = played.turns[previous].departed else panic("the aircraft left")
      left_as = "{day.flights[previous].name} at {clock.text(left)}"
      "{day.flights[flight].name} waited for its aircraft, which left as {left_as}"
    }
    :gate(flight, holder) => {
      gate = day.apron.name(day.flights[flight].gate)
      left = played.turns[holder].departed else panic("the gate was vacated")
      taken = "{day.flights[holder].name} had until {clock.text(left)}"
      "{day.flights[flight].name} waited for gate {gate}, which {taken}"
    }
    :excluded(job, holder) => {
      "{job_name(day, played, job)} couldn't overlap {job_until(day, played, holder)}"
    }
    :unit(job, unit, holder) => {
      is_missed =
        holder is some(other) and was_done_in_time(day, played.jobs[other], played.jobs[job])
      verb = if is_missed { "missed its chance to have" } else { "waited for" }
      waited = "{job_name(day, played, job)} {verb} {day.roster.units[unit].name}"
      if holder is some(other) {
        return "{waited}, which was on {job_until(day, played, other)}"
      }

      shift = played.jobs[job].assignment_of(unit).shift
      "{waited}, whose shift began at {clock.text(shift.start)}"
    }
  }
}

// Whether a unit could have come from `earlier` by the time that `job` was ready. A holdup can
// still have cost the job that unit, as when it used up the unit's shift.
fn was_done_in_time(day: Day, earlier: Job, job: Job) -> Bool {
  trip = day.apron.travel(day.flights[earlier.flight].gate, day.flights[job.flight].gate)
  earlier.end + trip <= job.ready
}

fn job_name(day: Day, played: Schedule, id: JobId) -> Text {
  job = played.jobs[id]
  "{day.flights[job.flight].name} {day.task(job.flight, job.task).name}"
}

fn job_until(day: Day, played: Schedule, id: JobId) -> Text {
  "{job_name(day, played, id)} until {clock.text(played.jobs[id].end)}"
}

// The end of the chain, for the causes that aren't themselves a wait.
fn origin_text(day: Day, cause: Cause) -> Text? {
  match cause {
    :late_arrival(id) => {
      flight = day.flights[id]
      "{flight.name} arrived at {clock.text(flight.actual_in)}, not {clock.text(flight.due_in)}"
    }
    :short_turn(id) => {
      flight = day.flights[id]
      given = flight.due_out - flight.due_in
      "{flight.name} was given {given} min for {day.plan_of(id).shortest_turn()} min of tasks"
    }
    :slot(id) => {
      flight = day.flights[id]
      slot = flight.slot else panic("it waited for its slot")
      "{flight.name} couldn't leave before its slot at {clock.text(slot)}"
    }
    :gate_clash(_) | :exclusion(_, _, _) | :shortage(_) | :travel(_) | :off_shift(_) => none
  }
}

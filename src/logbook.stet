// What the units have done so far, as the jobs are taken in the order of booking.
import ./apron { PlaceId }
import ./day { Day }
import ./roster { KindId, Shift, UnitId }
import ./schedule { JobId, Schedule }

// Stands for a last minute that there hasn't been.
pub const before_the_day = -1

// One unit's part in a job. They're numbered in the order of booking, and then of the job's needs.
pub data Stint { number: Int, job: JobId, gate: PlaceId, booked: Int, end: Int }

// The last minutes in which any unit of a kind was going spare. There are two, since a lost chance
// is judged in two steps. A first sieve knows nothing of trips, and has to let through whatever
// might have been a chance, so it takes a unit to be spare until its next task is ready. Hindsight
// then confirms the chance, and only takes the unit to be spare until it has to set out for that
// task.
pub data LastSpare {
  ignoring_trips: Int = before_the_day,
  allowing_for_trips: Int = before_the_day,
}

pub type Logbook {
  day: read Day,
  played: read Schedule,
  pub readonly stints: SideTable<UnitId, List<Stint>>,
  pub readonly next_stint: Int = 0,
  pub readonly last_spare: SideTable<KindId, LastSpare>,
}

pub fn Logbook.new(day: Day, played: Schedule) -> Logbook {
  Logbook {
    day,
    played,
    stints: SideTable<UnitId, List<Stint>>.filled(day.roster.units, []),
    last_spare: SideTable<KindId, LastSpare>.filled(day.roster.kinds, LastSpare {}),
  }
}

pub fn Logbook.record(edit self, id: JobId) {
  job = @played.jobs[id]
  gate = @day.flights[job.flight].gate
  for assignment in job.assignments {
    stint = Stint { number: @next_stint, job: id, gate, booked: job.booked, end: job.end }
    @stints[assignment.unit].push(stint)
    @next_stint += 1

    edit last = @last_spare[@day.roster.units[assignment.unit].kind]
    if assignment.free < job.ready {
      last.ignoring_trips = max(last.ignoring_trips, job.ready - 1)
    }

    sets_out = job.ready - assignment.travel()
    if assignment.free < sets_out {
      last.allowing_for_trips = max(last.allowing_for_trips, sets_out - 1)
    }
  }
}

pub fn Logbook.latest_job(self, unit: UnitId) -> JobId? { @stints[unit].last()?.job }

// The unit's latest job, if that was in this shift. It's none once the unit has worked in a later
// one.
pub fn Logbook.latest_job_in(self, unit: UnitId, shift: Shift) -> JobId? {
  id = try @latest_job(unit)
  if @played.jobs[id].assignment_of(unit).shift == shift { id } else { none }
}

// When the unit's last job so far in the shift ended, or else when the shift began. This holds for
// a shift that the unit has left behind, too.
pub fn Logbook.done_with(self, unit: UnitId, shift: Shift) -> Int {
  last = @stints[unit].last_where(each => each.end <= (shift.end else each.end))
  max(last?.end else 0, shift.start)
}

// Which units have a bearing on a flight's blame. Blame asks what others could have done for a job,
// and a bystander mustn't sway the answer, so it only ever looks for them here.
import ./day { Day }
import ./roster { KindId, Unit, UnitId }
import ./schedule { Job, Schedule }

// A unit that could do some job in the shift that begins at `from`, and none before that.
type Member { id: UnitId, from: Int }

pub type Muster { played: read Schedule, members: SideTable<KindId, List<Member>> }

pub fn Muster.new(day: Day, played: Schedule) -> Muster {
  var members = SideTable<KindId, List<Member>>.filled(day.roster.kinds, [])
  for id: UnitId, unit in day.roster.units {
    from = first_useful_start(day, unit) else continue
    members[unit.kind].push(Member { id, from })
  }

  Muster { played, members }
}

// A unit is at its base until it has done a job, so that's where the trip is from.
fn first_useful_start(day: Day, unit: Unit) -> Int? {
  useful = unit.shifts.first_where(shift => day.flights.any(flight => {
    arrives = shift.start + day.apron.travel(unit.base, flight.gate)
    day.plans[flight.plan].tasks.any(task => {
      task.needs.has(unit.kind) and shift.covers(shift.start, arrives + task.minutes)
    })
  }))

  useful?.start
}

// The units of this kind that were of any use before the work on the job's flight had ended.
pub fn Muster.units_for(self, job: Job, kind: KindId) -> List<UnitId> {
  done = @played.end_of_work(job.flight)
  @members[kind].filter_map(member => if member.from < done { member.id } else { none })
}

// Which units have a bearing on a flight's blame. Blame asks what others could have done for a job,
// and a bystander mustn't sway the answer, so it only ever looks for them here.
import ./day { Day }
import ./roster { KindId, Shift, Unit, UnitId }
import ./schedule { Job, Schedule }

// A unit that could do some job in the shift that begins at `useful`, and none before that. All of
// its shifts are inside `span`.
type Member { id: UnitId, useful: Int, span: Shift }

// Whether it has a bearing on a flight whose work is `done` then.
fn Member.counts(self, done: Int) -> Bool { @useful < done }

// A member's shift that has an end.
pub type Closing { member: Member, pub readonly shift: Shift, pub readonly end: Int }

pub fn Closing.unit(self) -> UnitId { @member.id }

pub type Muster {
  played: read Schedule,
  members: SideTable<KindId, List<Member>>,
  closings: SideTable<KindId, List<Closing>>,  // By their ends.
}

pub fn Muster.new(day: Day, played: Schedule) -> Muster {
  var members = SideTable<KindId, List<Member>>.filled(day.roster.kinds, [])
  var closings = SideTable<KindId, List<Closing>>.filled(day.roster.kinds, [])
  for id: UnitId, unit in day.roster.units {
    useful = first_useful_start(day, unit) else continue
    span = Shift { start: unit.shifts[0].start, end: unit.shifts[unit.shifts.size - 1].end }
    member = Member { id, useful, span }
    members[unit.kind].push(member)
    for shift in unit.shifts {
      if shift.end is some(end) { closings[unit.kind].push(Closing { member, shift, end }) }
    }
  }

  for edit of_kind in closings.items { of_kind.sort_by(each => each.end) }
  Muster { played, members, closings }
}

// A unit is at its base until it has done a job, so that's where the trip is from.
fn first_useful_start(day: Day, unit: Unit) -> Int? {
  useful = unit.shifts.first_where(shift => day.flights.any(flight => {
    arrives = shift.start + day.apron.travel(unit.base, flight.gate)
    day.plans[flight.plan].tasks.any(task => {
      task.needs.has(unit.kind) and shift.covers(shift.start, arrives + task.minutes)
    })
  }))

  useful?.start
}

// The units of this kind that were of any use before the work on the job's flight had ended.
pub fn Muster.units_for(self, job: Job, kind: KindId) -> List<UnitId> {
  done = @played.end_of_work(job.flight)
  @members[kind].filter_map(member => if member.counts(done) { member.id } else { none })
}

// Those of them whose shifts don't rule out the job, between `since` and when it was booked.
pub fn Muster.on_duty(self, job: Job, kind: KindId, since: Int) -> List<UnitId> {
  done = @played.end_of_work(job.flight)
  end = since + job.minutes()
  @members[kind].filter_map(member => {
    is_on_duty = member.span.covers(job.booked, end)
    if is_on_duty and member.counts(done) { member.id } else { none }
  })
}

// Their shifts whose last minute to start the job is in `from..to`, in that order.
pub fn Muster.closings_between(self, job: Job, kind: KindId, from: Int, to: Int) -> List<Closing> {
  done = @played.end_of_work(job.flight)
  all = @closings[kind]
  first = all.partition_point(each => each.end - job.minutes() < from)
  count = all[first..].partition_point(each => each.end - job.minutes() < to)
  all[first..first + count].filter(each => each.member.counts(done))
}

// What happened during a day.
import ./apron { PlaceId }
import ./day { Day, FlightId }
import ./plan { TaskId }
import ./roster { Shift, UnitId }

pub type JobId = index of Schedule.jobs

// One unit's part in a job. It could have left `from` at `free`, and been at the gate by `arrives`.
pub data Assignment { unit: UnitId, shift: Shift, from: PlaceId, free: Int, arrives: Int }

// A task that was done on one flight. It could have begun at `ready`, as far as the aircraft and
// the tasks before it were concerned, and it was given its units at `booked`.
pub data Job {
  flight: FlightId,
  task: TaskId,
  ready: Int,
  booked: Int,
  start: Int,
  end: Int,
  assignments: List<Assignment>,  // One for each of the task's needs, in their order.
}

// One flight's time on the ground. If the shifts run out, it never departs, and those that are
// waiting for its gate never dock. Nor does its return ever arrive.
pub data Turn {
  jobs: SideTable<TaskId, JobId?>,
  awaits: List<FlightId> = [],  // It doesn't dock before its due_in until these have departed.
  arrived: Int? = none,
  follows: FlightId? = none,  // The flight that had the gate before this one.
  docked: Int? = none,
  departed: Int? = none,
}

// The jobs are in the order that they were booked, so each comes after all that it waited for.
pub data Schedule { jobs: List<Job>, turns: SideTable<FlightId, Turn> }

pub fn Assignment.travel(self) -> Int { @arrives - @free }

pub fn Job.minutes(self) -> Int { @end - @start }

pub fn Job.has_unit(self, unit: UnitId) -> Bool { @assignments.any(each => each.unit == unit) }

pub fn Job.assignment_of(self, unit: UnitId) -> Assignment {
  @assignments.first_where(each => each.unit == unit) else panic("the unit worked on the job")
}

// The flight has to be one that arrived.
pub fn Schedule.arrival(self, flight: FlightId) -> Int {
  @turns[flight].arrived else panic("the flight arrived")
}

pub fn Schedule.job_for(self, flight: FlightId, task: TaskId) -> read Job? {
  @jobs[try @turns[flight].jobs[task]]
}

// The flight's jobs, in the order of tasks.csv. That's the order which settles a tie between them.
pub fn Schedule.jobs_by_row(self, flight: FlightId) -> List<JobId> {
  @turns[flight].jobs.items.filter_map(job => job)
}

// The flight's jobs, in the order of booking.
pub fn Schedule.jobs_of(self, flight: FlightId) -> List<JobId> { @jobs_by_row(flight).sorted() }

// The jobs for those of the tasks that were done.
pub fn Schedule.jobs_for(self, flight: FlightId, tasks: [TaskId]) -> List<JobId> {
  tasks.filter_map(task => @turns[flight].jobs[task])
}

// Whether every task of the job's flight was booked, and this was the last to be.
pub fn Schedule.completes_turn(self, id: JobId) -> Bool {
  @turns[@jobs[id].flight].jobs.items.all(each => each is some(other) and other <= id)
}

// When the last of the flight's jobs ended. It has to have had one.
pub fn Schedule.end_of_work(self, flight: FlightId) -> Int {
  @jobs_by_row(flight).map(job => @jobs[job].end).max() else panic("the flight had a job")
}

// The minutes in which any work was being done on the flight.
pub fn Schedule.minutes_worked(self, flight: FlightId) -> Int {
  var minutes = 0, counted_to = 0
  for id in @jobs_by_row(flight).sorted_by(job => @jobs[job].start) {
    minutes += max(@jobs[id].end - max(@jobs[id].start, counted_to), 0)
    counted_to = max(counted_to, @jobs[id].end)
  }

  minutes
}

// Returns none if the flight never departs.
pub fn Schedule.delay(self, day: Day, flight: FlightId) -> Int? {
  (try @turns[flight].departed) - day.flights[flight].due_out
}

// The flights that depart, but not on time.
pub fn Schedule.late_flights(self, day: Day) -> List<FlightId> {
  day.flight_ids().filter(flight => @delay(day, flight) is some(delay) and delay > 0)
}

pub fn Schedule.is_complete(self) -> Bool { @turns.items.all(turn => turn.departed is not none) }

// Plays a day a minute at a time, as NOTES.md describes it, to compare with the dispatcher. The
// audit would pass a schedule that served the wrong flight first, or kept one off an empty gate.
import ./apron { PlaceId }
import ./day { Day, FlightId }
import ./dispatch
import ./plan { TaskId }
import ./roster { UnitId }
import ./samples { Earliness, choppy_day, random_day, with_returns, with_slots }

// Every drawn day is over between these times, and none has a longer trip.
const first_minute = 9 * 60
const last_minute = 30 * 60
const longest_trip = 16

type Work { flight: FlightId, task: TaskId, start: Int, end: Int, units: List<UnitId> }

type Model { day: read Day, work: List<Work> = [], docked: Map<FlightId, Int> = Map() }

fn Model.work_on(self, flight: FlightId, task: TaskId) -> read Work? {
  @work.first_where(each => each.flight == flight and each.task == task)
}

fn Model.departure(self, flight: FlightId) -> Int? {
  var time = @day.flights[flight].due_out
  if @day.flights[flight].slot is some(slot) and slot > time { time = slot }
  for task: TaskId, _ in @day.plan_of(flight).tasks {
    time = max(time, (try @work_on(flight, task)).end)
  }

  time
}

fn Model.place_in_line(self, flight: FlightId, since: Int) -> (Int, Int, Int) {
  (since, @day.flights[flight].due_out, Int(flight))
}

// It's none while the flight is still waiting for its previous flight to depart.
fn Model.arrival(self, id: FlightId, now: Int) -> Int? {
  flight = @day.flights[id]
  previous = flight.previous else return flight.actual_in
  left = try @departure(previous.flight)
  if left <= now { max(flight.actual_in, left + previous.away) } else { none }
}

fn Model.place_at_gate(self, id: FlightId, arrival: Int) -> (Int, Int, Int) {
  due_in = @day.flights[id].due_in
  @place_in_line(id, if arrival < due_in { due_in } else { arrival })
}

fn Model.can_dock(self, id: FlightId, now: Int) -> Bool {
  flight = @day.flights[id]
  arrival = @arrival(id, now) else return false
  arrival <= now and @day.flight_ids().all(other => {
    if @day.flights[other].gate != flight.gate { return true }
    theirs = @arrival(other, now) else {
      would_be_ahead =
        @place_at_gate(other, @day.flights[other].actual_in) < @place_at_gate(id, flight.actual_in)
      return not would_be_ahead or flight.due_in <= now
    }

    is_ahead = @place_at_gate(other, theirs) < @place_at_gate(id, arrival)
    not is_ahead or @departure(other) is some(left) and left <= now
  })
}

fn Model.ready(self, flight: FlightId, task: TaskId) -> Int? {
  var time = try @docked.get(flight)
  for earlier in @day.task(flight, task).after {
    time = max(time, (try @work_on(flight, earlier)).end)
  }

  time
}

// When the unit could be at the flight's gate and how long its trip is, if it's free now, and on a
// shift that lasts until `end`.
fn Model.reach(self, id: UnitId, flight: FlightId, now: Int, end: Int) -> (Int, Int)? {
  unit = @day.roster.units[id]
  shift = try unit.shifts.first_where(each => each.start <= now and end <= (each.end else end))
  last = @work.last_where(each => each.units.has(id))
  free = max(last?.end else 0, shift.start)
  if free > now { return none }
  place = if last is some(work) { @day.flights[work.flight].gate } else { unit.base }
  trip = @day.apron.travel(place, @day.flights[flight].gate)
  (free + trip, trip)
}

// The work, if it could be booked now to begin at `start`.
fn Model.booking(self, flight: FlightId, id: TaskId, ready: Int, now: Int, start: Int) -> Work? {
  task = @day.task(flight, id)
  var work = Work { flight, task: id, start, end: start + task.minutes, units: [] }
  for excluded in task.excludes {
    if @work_on(flight, excluded) is some(other) and now < other.end and other.start < work.end {
      return none
    }
  }

  for kind in task.needs {
    var able = List<(Int, Int, UnitId)>()
    for unit_id: UnitId, unit in @day.roster.units {
      if unit.kind != kind or work.units.has(unit_id) { continue }
      (arrives, trip) = @reach(unit_id, flight, now, work.end) else continue
      if arrives <= start { able.push((max(arrives, ready), trip, unit_id)) }
    }

    work.units.push((try able.min()).2)
  }

  work
}

fn Model.play_minute(edit self, now: Int) {
  var waiting = List<(Int, FlightId, TaskId)>()
  for flight in @day.flight_ids() {
    if not @docked.has(flight) and @can_dock(flight, now) { @docked[flight] = now }
    for task: TaskId, _ in @day.plan_of(flight).tasks {
      if @work_on(flight, task) is none and @ready(flight, task) is some(ready) and ready <= now {
        waiting.push((ready, flight, task))
      }
    }
  }

  for (ready, flight, task) in waiting.sorted_by(each => @place_in_line(each.1, each.0)) {
    for start in now..=now + longest_trip {
      @work.push(@booking(flight, task, ready, now, start) else continue)
      break
    }
  }
}

fn expect_same_as_model(day: Day) {
  var model = Model { day }
  for now in first_minute..last_minute {
    model.play_minute(now)
    if day.flight_ids().all(flight => model.departure(flight) is not none) { break }
  }

  played = dispatch.play(day)
  expect model.work == played.jobs.map(job => Work {
    flight: job.flight,
    task: job.task,
    start: job.start,
    end: job.end,
    units: job.assignments.map(each => each.unit),
  })

  for flight in day.flight_ids() {
    turn = played.turns[flight]
    expect turn.arrived == model.arrival(flight, last_minute)
    expect (turn.docked, turn.departed) == (model.docked.get(flight), model.departure(flight))
  }

  for job in played.jobs { expect job.ready == model.ready(job.flight, job.task) }
}

test "the dispatcher plays a day as the plain rules do" (seed: u32) {
  expect_same_as_model(random_day(seed))
  expect_same_as_model(choppy_day(seed))
}

test "so it does when aircraft come back, and others come early to their gates" (
  seed: u32,
  early: [Earliness; 12],
) {
  var day = with_returns(each(random_day(seed), choppy_day(seed)), seed)
  expect_same_as_model(day)
  for at in 0..day.flights.size {
    edit flight = day.flights[at]
    flight.gate = PlaceId(Int(flight.gate) % 3)
    if at % 3 > 0 { flight.actual_in = flight.due_in - early[at] }
  }

  expect_same_as_model(day)
}

test "so it does when flights have slots" (seed: u32, early: [Earliness; 12]) {
  var day = with_slots(with_returns(each(random_day(seed), choppy_day(seed)), seed), seed)
  expect_same_as_model(day)
  for at in 0..day.flights.size {
    if at % 3 > 0 {
      day.flights[at].actual_in = day.flights[at].due_in - early[at]
    }
  }

  expect_same_as_model(day)
}

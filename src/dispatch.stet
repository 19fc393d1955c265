// Plays out a day. Gates and units both go to whoever has waited longest, though a wait for a gate
// only counts from the flight's due_in.
import ./apron { PlaceId }
import ./audit
import ./day { Day, FlightId }
import ./plan { Task, TaskId }
import ./roster { KindId, Shift, UnitId }
import ./rules
import ./schedule { Assignment, Job, JobId, Schedule, Turn }

// A place in the queue for a gate or for units, where the least goes first.
pub type Rank = (Int, Int, Int)

// Those that are ready in the same minute go by scheduled departure, and then by row.
pub fn rank(day: Day, flight: FlightId, ready: Int) -> Rank {
  (ready, day.flights[flight].due_out, Int(flight))
}

// The flight's place in the queue for its gate, if it comes in at `arrival`.
pub fn gate_rank(day: Day, flight: FlightId, arrival: Int) -> Rank {
  rank(day, flight, day.flights[flight].joins_gate_queue(arrival))
}

// A task whose aircraft is at the gate, and whose earlier tasks have ended, from `ready` on.
type Request { flight: FlightId, task: TaskId, ready: Int }

// Where a unit is once its latest job has ended, and when that is.
type Position { place: PlaceId, free: Int }

// A unit that's on shift and has no job.
type Idle { unit: UnitId, shift: Shift }

// The flights that are yet to dock at a gate, and the last that did.
type Gate { queue: Heap<Rank> = Heap(), last: FlightId? = none }

type Dispatcher {
  schedule: Schedule,
  positions: SideTable<UnitId, Position>,
  returns_as: SideTable<FlightId, FlightId?>,
  gates: Map<PlaceId, Gate> = Map(),
  gate_checks: Heap<(Int, PlaceId)> = Heap(),  // The times at which a flight may be able to dock.
  queue: List<Request> = [],                   // In order of rank.
  wakeups: Heap<Int>,                          // The times at which a request may become possible.
}

pub fn play(day: Day) -> Schedule uses nothing {
  claim rules.no_unit_has_two_jobs_at_once(result.jobs)
  claim rules.no_unit_fills_two_places(result.jobs)
  claim rules.units_travel_and_work_on_shift(day, result.jobs)
  claim rules.no_task_is_done_twice(result.jobs)
  claim rules.no_order_or_exclusion_is_bent(day, result.jobs)
  claim rules.no_earlier_task_is_skipped(day, result.jobs)
  claim rules.tasks_are_done_in_full(day, result.jobs)
  claim rules.work_is_done_at_the_gate(day, result)
  claim rules.flights_arrive_when_they_can(day, result)
  claim rules.no_aircraft_is_back_too_soon(day, result)
  claim rules.no_flight_leaves_early_or_unfinished(day, result)
  claim rules.no_flight_leaves_before_its_slot(day, result)
  claim rules.no_gate_holds_two_aircraft(day, result)
  claim rules.turns_list_their_jobs(result)

  var dispatcher = Dispatcher.new(day)
  dispatcher.open_gates(day)
  while dispatcher.next_wakeup(day) is some(now) { dispatcher.serve_queue(day, now) }
  if not audit.keeps_rules(day, dispatcher.schedule) { panic("the dispatcher broke a rule") }
  dispatcher.schedule
}

fn Dispatcher.new(day: Day) -> Dispatcher {
  turns = SideTable<FlightId, Turn>.filled_by(day.flights, flight => Turn {
    jobs: SideTable<TaskId, JobId?>.filled(day.plans[flight.plan].tasks, none),
  })

  units = day.roster.units
  shift_starts = units.flat_map(unit => unit.shifts.map(shift => shift.start))
  Dispatcher {
    schedule: Schedule { jobs: [], turns },
    positions: SideTable.filled_by(units, unit => Position { place: unit.base, free: 0 }),
    returns_as: SideTable<FlightId, FlightId?>.filled(day.flights, none),
    wakeups: Heap.of(shift_starts, (a, b) => a < b),
  }
}

fn Dispatcher.wake_at(edit self, time: Int) { @wakeups.push(time, (a, b) => a < b) }

fn Dispatcher.next_wakeup(edit self, day: Day) -> Int? {
  @fill_gates(day)
  now = try @wakeups.pop((a, b) => a < b)
  while @wakeups.peek() is some(next) and next == now { @wakeups.pop((a, b) => a < b) }
  now
}

// An early flight is held off its gate for each return that may yet be ahead of it there.
fn departures_to_await(day: Day, id: FlightId, returns: [FlightId]) -> List<FlightId> {
  flight = day.flights[id]
  if flight.actual_in >= flight.due_in { return [] }
  returns.filter_map(other_id => {
    other = day.flights[other_id]
    is_ahead = gate_rank(day, other_id, other.actual_in) < gate_rank(day, id, flight.actual_in)
    if other.gate == flight.gate and is_ahead { other.previous?.flight } else { none }
  })
}

fn Dispatcher.open_gates(edit self, day: Day) {
  returns = day.flight_ids().filter(id => day.flights[id].previous is not none)
  for id: FlightId, flight in day.flights {
    @schedule.turns[id].awaits = departures_to_await(day, id, returns)
    if flight.previous is some(previous) {
      @returns_as[previous.flight] = id
    } else {
      @expect_arrival(day, id, flight.actual_in)
    }
  }
}

// Lines the flight up for its gate, as soon as it's known when it arrives.
fn Dispatcher.expect_arrival(edit self, day: Day, flight: FlightId, time: Int) {
  @schedule.turns[flight].arrived = time
  place = day.flights[flight].gate
  edit gate = @gates.get_or_insert(place, Gate {})
  gate.queue.push(gate_rank(day, flight, time), (a, b) => a < b)
  @watch_gate(day, place)
}

// Returns who's next at the gate and when, as things stand. It's none while the last has unbooked
// work.
fn Dispatcher.next_docking(self, day: Day, place: PlaceId) -> (FlightId, Int)? {
  gate = @gates[place]
  flight = FlightId((try gate.queue.peek()).2)
  vacated = if gate.last is some(ahead) { try @schedule.turns[ahead].departed } else { 0 }
  var time = max(vacated, @schedule.arrival(flight))
  due_in = day.flights[flight].due_in
  for other in @schedule.turns[flight].awaits {
    time = max(time, min(@schedule.turns[other].departed else due_in, due_in))
  }

  (flight, time)
}

// Call this whenever the gate's next docking may have changed.
fn Dispatcher.watch_gate(edit self, day: Day, place: PlaceId) {
  (_, time) = @next_docking(day, place) else return
  @gate_checks.push((time, place), (a, b) => a < b)
}

// Docks the flights whose time comes by the next wakeup. No booking can change their order now.
fn Dispatcher.fill_gates(edit self, day: Day) {
  while @gate_checks.peek() is some((now, place)) and now <= (@wakeups.peek() else now) {
    @gate_checks.pop((a, b) => a < b)
    if @next_docking(day, place) is some((flight, time)) and time <= now {
      @dock(day, flight, time)
    }
  }
}

fn Dispatcher.dock(edit self, day: Day, flight: FlightId, time: Int) {
  edit gate = @gates[day.flights[flight].gate]
  gate.queue.pop((a, b) => a < b)
  @schedule.turns[flight].follows = replace(edit gate.last, flight)
  @schedule.turns[flight].docked = time
  for id: TaskId, task in day.plan_of(flight).tasks {
    if task.after.is_empty() { @enqueue(day, Request { flight, task: id, ready: time }) }
  }
}

fn Request.order(self, day: Day) -> (Rank, Int) { (rank(day, @flight, @ready), Int(@task)) }

fn Dispatcher.enqueue(edit self, day: Day, request: Request) {
  at = @queue.partition_point(other => other.order(day) < request.order(day))
  @queue.insert(at, request)
  @wake_at(request.ready)
}

// Books every request that can be met. One that can't doesn't hold up those behind it.
fn Dispatcher.serve_queue(edit self, day: Day, now: Int) {
  var idle = @idle_units(day, now), at = 0

  // A booking only adds requests that are ready after `now`, so they go in behind `at`.
  while at < @queue.size and @queue[at].ready <= now {
    job = @staff(day, @queue[at], idle, now) else {
      at += 1
      continue
    }

    _ = @queue.remove(at)
    for assignment in job.assignments {
      idle[day.roster.units[assignment.unit].kind].retain(each => each.unit != assignment.unit)
    }

    @book(day, job)
  }
}

fn Dispatcher.idle_units(self, day: Day, now: Int) -> SideTable<KindId, List<Idle>> {
  var idle = SideTable<KindId, List<Idle>>.filled(day.roster.kinds, [])
  for id: UnitId, unit in day.roster.units {
    if @positions[id].free > now { continue }
    shift = unit.shifts.first_where(each => each.covers(now, now + 1)) else continue
    idle[unit.kind].push(Idle { unit: id, shift })
  }

  idle
}

// Returns the earliest job that idle units can make of the request, if they can make any.
fn Dispatcher.staff(
  self,
  day: Day,
  request: Request,
  idle: SideTable<KindId, List<Idle>>,
  now: Int,
) -> Job? {
  Request { flight, task: task_id, ready } = request
  task = day.task(flight, task_id)
  if task.needs.any(kind => idle[kind].is_empty()) { return none }

  // An excluded task may be booked but still waiting for its units, and this one may fit before it.
  var deadline = Int.max_value()
  for other in task.excludes {
    if @schedule.job_for(flight, other) is some(job) and job.end > now {
      deadline = min(deadline, job.start)
    }
  }

  if now + task.minutes > deadline { return none }
  offers = task.needs.map(kind => idle[kind].map(each => @offer(day, each, flight)))
  (start, assignments) = try soonest(offers, ready, now, task.minutes, deadline)
  Job { flight, task: task_id, ready, booked: now, start, end: start + task.minutes, assignments }
}

// Returns the first start from `now` on that ends by the deadline, and the offers that it takes.
pub fn soonest(
  offers: [List<Assignment>],
  ready: Int,
  now: Int,
  minutes: Int,
  deadline: Int,
) -> (Int, List<Assignment>)? {
  var starts = offers.flat_map(some_offers => some_offers.map(offer => offer.arrives))
  starts.retain(start => start > now)
  starts.push(now)
  starts.sort()
  for start in starts {
    end = start + minutes
    if end > deadline { break }
    if choose(offers, ready, start, end) is some(assignments) { return (start, assignments) }
  }

  none
}

// The dispatcher knows what's coming, so an idle unit sets out in time to meet its next task, which
// may be before that task is ready.
fn Dispatcher.offer(self, day: Day, idle: Idle, flight: FlightId) -> Assignment {
  position = @positions[idle.unit]
  free = max(position.free, idle.shift.start)
  arrives = free + day.apron.travel(position.place, day.flights[flight].gate)
  Assignment { unit: idle.unit, shift: idle.shift, from: position.place, free, arrives }
}

// How well a unit suits a task, where the least is best.
pub type Score = (Int, Int)

// The best unit is the first to get there, or the nearest of those that are in time for `ready`.
pub fn score(arrives: Int, trip: Int, ready: Int) -> Score { (max(arrives, ready), trip) }

// Picks a different unit for each need. It's the one with the best score, or the first in a tie.
fn choose(offers: [List<Assignment>], ready: Int, start: Int, end: Int) -> List<Assignment>? {
  var chosen = List<Assignment>()
  for need_offers in offers {
    possible = need_offers.filter(offer => {
      offer.arrives <= start
        and offer.shift.covers(start, end)
        and chosen.all(other => other.unit != offer.unit)
    })

    chosen.push(try possible.min_by(offer => score(offer.arrives, offer.travel(), ready)))
  }

  chosen
}

fn Dispatcher.book(edit self, day: Day, job: Job) {
  flight = job.flight
  for assignment in job.assignments {
    @positions[assignment.unit] = Position { place: day.flights[flight].gate, free: job.end }
  }

  @schedule.turns[flight].jobs[job.task] = JobId(@schedule.jobs.size)
  @schedule.jobs.push(job)
  @wake_at(job.end)
  for id: TaskId, task in day.plan_of(flight).tasks {
    if task.after.has(job.task) and @end_of_earlier(flight, task) is some(ready) {
      @enqueue(day, Request { flight, task: id, ready })
    }
  }

  if @schedule.turns[flight].jobs.items.all(id => id is not none) { @depart(day, flight) }
}

// Returns when the last of the tasks that this one follows ends, once they're all booked.
fn Dispatcher.end_of_earlier(self, flight: FlightId, task: Task) -> Int? {
  var latest = 0
  for earlier in task.after {
    latest = max(latest, (try @schedule.job_for(flight, earlier)).end)
  }

  latest
}

fn Dispatcher.depart(edit self, day: Day, flight: FlightId) {
  time = max(day.flights[flight].earliest_out(), @schedule.end_of_work(flight))
  @schedule.turns[flight].departed = time
  @watch_gate(day, day.flights[flight].gate)
  if @returns_as[flight] is some(next) {
    away = day.flights[next].previous?.away else panic("it's a return")
    @expect_arrival(day, next, max(day.flights[next].actual_in, time + away))
  }
}

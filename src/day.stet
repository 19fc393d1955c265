// Everything that the planner's files say about a day.
import ./apron { Apron, PlaceId }
import ./plan { Plan, Task, TaskId }
import ./roster { Roster }
import ./sheet { Row }

pub type FlightId = index of Day.flights
pub type PlanId = index of Day.plans

// One visit by an aircraft. It's scheduled from `due_in` to `due_out`, and turns up at `actual_in`.
pub data Flight {
  name: Text,
  plan: PlanId,
  gate: PlaceId,
  due_in: Int,
  actual_in: Int,
  due_out: Int,
}

pub data Day { apron: Apron, roster: Roster, plans: List<Plan>, flights: List<Flight> }

// The contents of the five CSV files.
pub data Files { flights: Text, tasks: Text, exclusions: Text, units: Text, travel: Text }

// If an arrival is this far from its due_in, one of them is taken to be just after midnight, with
// the wrong hour.
const implausibly_early = 12 * 60
const implausibly_late = 20 * 60
const midnight_hint = "(write 01:00 next day as 25:00)"

// The time that sets the flight's place in the queue for its gate, if it comes in at `arrival`.
pub fn Flight.joins_gate_queue(self, arrival: Int) -> Int {
  // An early flight has the place that it would have had on time.
  claim if arrival <= @due_in { result == @due_in }

  max(arrival, @due_in)
}

pub fn Day.flight_ids(self) -> List<FlightId> { List.filled_by(@flights.size, at => FlightId(at)) }

pub fn Day.plan_of(self, flight: FlightId) -> read Plan { @plans[@flights[flight].plan] }

pub fn Day.task(self, flight: FlightId, task: TaskId) -> read Task { @plan_of(flight).tasks[task] }

pub fn Day.find_flight(self, name: Str) -> FlightId? {
  @flights.find_where(flight => flight.name == name).map(at => FlightId(at))
}

pub fn parse(files: Files) -> Day uses nothing {
  places = apron.parse(files.travel)
  units = roster.parse(files.units, places)
  plans = plan.parse(files.tasks, files.exclusions, units)
  columns = ["flight", "aircraft", "gate", "due_in", "actual_in", "due_out"]
  var flights = List<Flight>(), names = Set<Text>()
  for row in sheet.rows("flights.csv", files.flights, columns) {
    flight = parse_flight(row, places, plans)
    if names.has(flight.name) { fail row.mistake("{flight.name} is listed twice") }
    names.add(flight.name)
    flights.push(flight)
  }

  Day { apron: places, roster: units, plans, flights }
}

fn parse_flight(row: Row, places: Apron, plans: [Plan]) -> Flight {
  due_in = row.time("due_in")
  due_out = row.time("due_out")
  actual_in = if row.is_blank("actual_in") { due_in } else { row.time("actual_in") }
  if due_out <= due_in {
    fail row.mistake("due_out must be after due_in {midnight_hint}")
  }

  if due_in - actual_in >= implausibly_early {
    fail row.mistake("actual_in is 12 hours or more before due_in {midnight_hint}")
  }

  if actual_in - due_in >= implausibly_late {
    fail row.mistake("actual_in is 20 hours or more after due_in {midnight_hint}")
  }

  Flight {
    name: row.name("flight"),
    plan: PlanId(plan.position_in(row, plans)),
    gate: places.place_in(row, "gate"),
    due_in,
    actual_in,
    due_out,
  }
}

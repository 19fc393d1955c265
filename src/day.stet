// Everything that the planner's files say about a day.
import ./apron { Apron, PlaceId }
import ./clock { midnight_hint }
import ./plan { Plan, Task, TaskId }
import ./roster { Roster }
import ./sheet { Row }

pub type FlightId = index of Day.flights
pub type PlanId = index of Day.plans

// The flight as which an aircraft last left, and the fewest minutes from then until it's back.
pub data Previous { flight: FlightId, away: Int }

// One visit by an aircraft. It's scheduled from `due_in` to `due_out`, and turns up at `actual_in`,
// unless it's still away then. One that has a `previous` is called a return. One that has a `slot`
// can't leave before that.
pub data Flight {
  name: Text,
  plan: PlanId,
  gate: PlaceId,
  due_in: Int,
  actual_in: Int,
  due_out: Int,
  previous: Previous? = none,
  slot: Int? = none,
}

pub data Day { apron: Apron, roster: Roster, plans: List<Plan>, flights: List<Flight> }

// The contents of the five CSV files.
pub data Files { flights: Text, tasks: Text, exclusions: Text, units: Text, travel: Text }

// If an arrival is this far from its due_in, one of them is taken to be just after midnight, with
// the wrong hour.
const implausibly_early = 12 * 60
const implausibly_late = 20 * 60

// The time that sets the flight's place in the queue for its gate, if it comes in at `arrival`.
pub fn Flight.joins_gate_queue(self, arrival: Int) -> Int {
  // An early flight has the place that it would have had on time.
  claim if arrival <= @due_in { result == @due_in }

  max(arrival, @due_in)
}

// The soonest that the flight may leave, however early its work ends.
pub fn Flight.earliest_out(self) -> Int { max(@due_out, @slot else @due_out) }

pub fn Day.flight_ids(self) -> List<FlightId> { List.filled_by(@flights.size, at => FlightId(at)) }

pub fn Day.plan_of(self, flight: FlightId) -> read Plan { @plans[@flights[flight].plan] }

pub fn Day.task(self, flight: FlightId, task: TaskId) -> read Task { @plan_of(flight).tasks[task] }

pub fn Day.find_flight(self, name: Str) -> FlightId? {
  @flights.find_where(flight => flight.name == name).map(at => FlightId(at))
}

pub fn parse(files: Files) -> Day uses nothing {
  places = apron.parse(files.travel)
  units = roster.parse(files.units, places)
  plans = plan.parse(files.tasks, files.exclusions, units)
  columns = ["flight", "aircraft", "gate", "due_in", "actual_in", "due_out"]
  rows = sheet.rows("flights.csv", files.flights, columns, optional: ["previous", "away", "slot"])
  var flights = List<Flight>(), ids = Map<Text, FlightId>()
  for row in rows {
    flight = parse_flight(row, places, plans)
    if ids.has(flight.name) { fail row.mistake("{flight.name} is listed twice") }
    ids[flight.name] = FlightId(flights.size)
    flights.push(flight)
  }

  // A `previous` may be in a later row, so all of the flights are read before any is linked.
  var day = Day { apron: places, roster: units, plans, flights }, followed = Set<FlightId>()
  for at, row in rows {
    previous = day.parse_previous(row, FlightId(at), ids) else continue
    if followed.has(previous.flight) {
      fail row.mistake("previous names {row.name("previous")}, but so does an earlier row")
    }

    followed.add(previous.flight)
    day.flights[at].previous = previous
  }

  day
}

fn parse_flight(row: Row, places: Apron, plans: [Plan]) -> Flight {
  due_in = row.time("due_in")
  due_out = row.time("due_out")
  actual_in = if row.is_blank("actual_in") { due_in } else { row.time("actual_in") }
  if due_out <= due_in {
    fail row.mistake("due_out must be after due_in {midnight_hint}")
  }

  if due_in - actual_in >= implausibly_early {
    fail row.mistake("actual_in is 12 hours or more before due_in {midnight_hint}")
  }

  if actual_in - due_in >= implausibly_late {
    fail row.mistake("actual_in is 20 hours or more after due_in {midnight_hint}")
  }

  slot: Int? = if row.is_blank("slot") { none } else { row.time("slot") }
  if slot is some(time) and time < due_out {
    fail row.mistake("slot can't be before due_out {midnight_hint}")
  }

  Flight {
    name: row.name("flight"),
    plan: PlanId(plan.position_in(row, plans)),
    gate: places.place_in(row, "gate"),
    due_in,
    actual_in,
    due_out,
    slot,
  }
}

fn Day.parse_previous(self, row: Row, id: FlightId, ids: Map<Text, FlightId>) -> Previous? {
  if row.is_blank("previous") {
    if not row.is_blank("away") { fail row.mistake("away is given, but previous is blank") }
    return none
  }

  name = row.name("previous")
  flight = ids.get(name) else fail row.mistake("previous names {name}, but there's no such flight")
  if @flights[flight].plan != @flights[id].plan {
    fail row.mistake("previous names {name}, which is another type of aircraft")
  }

  // This also keeps an aircraft from following itself, however many flights that takes.
  gap = @flights[id].due_in - @flights[flight].due_out
  if gap <= 0 {
    fail row.mistake("previous names {name}, whose due_out isn't before this due_in")
  }

  if row.is_blank("away") { return Previous { flight, away: gap } }

  out_of_range = row.mistake("away must be a whole number from 1 to {gap}, the scheduled gap")
  away = row.minutes("away") catch _ { fail out_of_range }
  if not 1 <= away <= gap { fail out_of_range }
  Previous { flight, away }
}

// The report of a whole day.
import ./blame { Blame }
import ./cause { Cause }
import ./clock
import ./day { Day, FlightId }
import ./layout
import ./plan { TaskId }
import ./schedule { Schedule }

pub fn report(day: Day, played: Schedule) -> Text uses nothing {
  traced = blame.trace(day, played)
  layout.sections([
    flight_table(day, played),
    stranded_flights(day, played),
    breakdowns(day, played, traced),
    root_causes(day, played, traced),
    "{totals(day, played)}\n",
  ])
}

fn flight_table(day: Day, played: Schedule) -> Text {
  var rows: List<List<Text>> = [
    ["Flight", "Aircraft", "Gate", "Due in", "Arrived", "Due out", "Departed", "Delay"],
  ]
  for id: FlightId, flight in day.flights {
    rows.push([
      flight.name,
      day.plan_of(id).aircraft,
      day.apron.name(flight.gate),
      clock.text(flight.due_in),
      time_or_never(played.turns[id].arrived),
      clock.text(flight.due_out),
      time_or_never(played.turns[id].departed),
      played.delay(day, id).map(delay => "{delay}") else "-",
    ])
  }

  layout.columns(rows, "lllllllr")
}

fn time_or_never(time: Int?) -> Text { time.map(each => clock.text(each)) else "never" }

fn stranded_flights(day: Day, played: Schedule) -> Text {
  var text = ""
  for id: FlightId, _ in day.flights {
    if played.turns[id].departed is none { text.add(why_stranded(day, played, id)) }
  }

  text
}

pub fn why_stranded(day: Day, played: Schedule, id: FlightId) -> Text {
  flight = day.flights[id]
  turn = played.turns[id]
  if turn.arrived is none and flight.previous is some(previous) {
    left_as = day.flights[previous.flight].name
    return "{flight.name} never departs: its aircraft never leaves as {left_as}.\n"
  }

  if turn.docked is none {
    return "{flight.name} never departs: gate {day.apron.name(flight.gate)} is never vacated.\n"
  }

  var stuck = List<Text>()
  for task_id: TaskId, task in day.plan_of(id).tasks {
    if turn.jobs[task_id] is none and task.after.all(earlier => turn.jobs[earlier] is not none) {
      stuck.push("{task.name} ({task.needs.map(kind => day.roster.kinds[kind]).join(" + ")})")
    }
  }

  "{flight.name} never departs: the shifts leave nobody to do {stuck.join(" or ")}.\n"
}

fn breakdowns(day: Day, played: Schedule, traced: Blame) -> Text {
  var rows: List<List<Text>> = [["Flight", "Delay", "Share", "Root cause"]]
  for flight in played.late_flights(day) {
    delay = traced.delay(flight)
    for at, (cause, minutes) in delay.ranked() {
      heading: List<Text> = if at == 0 {
        [day.flights[flight].name, "{delay.total}"]
      } else {
        ["", ""]
      }

      rows.push(heading + ["{minutes}", cause.describe(day)])
    }
  }

  if rows.size == 1 { "" } else { layout.columns(rows, "lrrl") }
}

fn root_causes(day: Day, played: Schedule, traced: Blame) -> Text {
  var flights_hit = Map<Cause, Int>()
  for flight in played.late_flights(day) {
    for cause, _ in traced.delay(flight).by_cause() { flights_hit.increment(cause) }
  }

  var rows: List<List<Text>> = [["Root cause", "Minutes", "Flights"]]
  for (cause, minutes) in traced.whole_day().ranked() {
    rows.push([cause.describe(day), "{minutes}", "{flights_hit[cause]}"])
  }

  if rows.size == 1 { "" } else { layout.columns(rows, "lrr") }
}

pub fn totals(day: Day, played: Schedule) -> Text {
  delays = day.flight_ids().filter_map(flight => played.delay(day, flight))
  late = delays.count(delay => delay > 0)
  var counts = "{delays.size - late} on time, {late} late"
  stranded = day.flights.size - delays.size
  if stranded > 0 { counts.add(", {stranded} never departed") }
  "{day.flights.size.with_noun("flight", "flights")}: {counts}. Total delay: {delays.sum()} min."
}

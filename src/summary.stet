// The report of a whole day.
import ./clock
import ./day { Day, FlightId }
import ./layout
import ./plan { TaskId }
import ./schedule { Schedule }

pub fn report(day: Day, played: Schedule) -> Text {
  sections = [flight_table(day, played), stranded_flights(day, played), totals(day, played)]
  sections.filter(section => not section.is_empty()).join("\n")
}

fn flight_table(day: Day, played: Schedule) -> Text {
  var rows: List<List<Text>> = [
    ["Flight", "Aircraft", "Gate", "Due in", "Arrived", "Due out", "Departed", "Delay"],
  ]
  for id: FlightId, flight in day.flights {
    rows.push([
      flight.name,
      day.plan_of(id).aircraft,
      day.apron.name(flight.gate),
      clock.text(flight.due_in),
      clock.text(flight.arrival),
      clock.text(flight.due_out),
      played.turns[id].departed.map(time => clock.text(time)) else "never",
      played.delay(day, id).map(delay => "{delay}") else "-",
    ])
  }

  layout.columns(rows, "lllllllr")
}

fn stranded_flights(day: Day, played: Schedule) -> Text {
  var text = ""
  for id: FlightId, _ in day.flights {
    if played.turns[id].departed is none { text.add(why_stranded(day, played, id)) }
  }

  text
}

pub fn why_stranded(day: Day, played: Schedule, id: FlightId) -> Text {
  flight = day.flights[id]
  turn = played.turns[id]
  if turn.docked is none {
    return "{flight.name} never departs: gate {day.apron.name(flight.gate)} is never vacated.\n"
  }

  var stuck = List<Text>()
  for task_id: TaskId, task in day.plan_of(id).tasks {
    if turn.jobs[task_id] is none and task.after.all(earlier => turn.jobs[earlier] is not none) {
      stuck.push("{task.name} ({task.needs.map(kind => day.roster.kinds[kind]).join(" + ")})")
    }
  }

  "{flight.name} never departs: the shifts leave nobody to do {stuck.join(" or ")}.\n"
}

fn totals(day: Day, played: Schedule) -> Text {
  delays = played.delays(day)
  late = delays.count(delay => delay > 0)
  stranded = day.flights.size - delays.size
  "{day.flights.size.with_noun("flight", "flights")}: {delays.size - late} on time, {late} late"
    + (if stranded > 0 { ", {stranded} never departed" } else { "" })
    + ". Total delay: {delays.sum()} min.\n"
}

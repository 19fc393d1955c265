// Two runs side by side. They may come from different files, so everything is matched by name.
import ./blame
import ./day { Day, FlightId }
import ./layout
import ./schedule { Schedule }
import ./summary

// What's compared of one run. A flight's delay is none if it never departs.
pub type Run { delays: Map<Text, Int?>, causes: Map<Text, Int>, totals: Text }

pub fn Run.new(day: Day, played: Schedule) -> Run uses nothing {
  var delays = Map<Text, Int?>(), causes = Map<Text, Int>()
  for id: FlightId, flight in day.flights { delays[flight.name] = played.delay(day, id) }
  for (cause, minutes) in blame.trace(day, played).whole_day().ranked() {
    causes.get_or_insert(cause.describe(day), 0) += minutes
  }

  Run { delays, causes, totals: summary.totals(day, played) }
}

pub fn report(before: Run, after: Run) -> Text uses nothing {
  layout.sections([flight_table(before, after), cause_table(before, after), verdict(before, after)])
}

fn Run.delay_text(self, flight: Str) -> Text {
  delay = @delays.get(flight) else return "absent"
  delay.map(minutes => "{minutes}") else "never"
}

// Returns none unless the flight departs in both runs.
fn change(before: Run, after: Run, flight: Str) -> Int? {
  (try (try after.delays.get(flight))) - (try (try before.delays.get(flight)))
}

fn flight_table(before: Run, after: Run) -> Text {
  var rows: List<List<Text>> = [["Flight", "Before", "After", "Change"]]
  for flight in Set.of(before.delays.keys() + after.delays.keys()) {
    difference = change(before, after, flight).map(minutes => layout.signed(minutes)) else ""
    rows.push([flight, before.delay_text(flight), after.delay_text(flight), difference])
  }

  layout.columns(rows, "lrrr")
}

fn cause_table(before: Run, after: Run) -> Text {
  var rows: List<List<Text>> = [["Root cause", "Before", "After", "Change"]]
  for cause in Set.of(before.causes.keys() + after.causes.keys()) {
    was = before.causes.get(cause) else 0
    now = after.causes.get(cause) else 0
    rows.push([cause, "{was}", "{now}", layout.signed(now - was)])
  }

  if rows.size == 1 { "" } else { layout.columns(rows, "lrrr") }
}

// A flight that's stranded or dropped has no delay, which mustn't pass for an improvement.
fn verdict(before: Run, after: Run) -> Text {
  changes = before.delays.keys().filter_map(flight => change(before, after, flight))
  total = changes.sum()
  outcome = if total == 0 {
    "no change in delay"
  } else {
    "{total.abs()} min {if total < 0 { "less" } else { "more" }} delay"
  }

  flights = changes.size.with_noun("flight", "flights")
  "Before: {before.totals}\nAfter:  {after.totals}\nOver the {flights} that departed in both: {outcome}.\n"
}

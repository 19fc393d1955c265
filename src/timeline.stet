// What each aircraft and each unit did, in order.
import ./clock
import ./day { Day, FlightId }
import ./layout
import ./roster { Shift, UnitId }
import ./schedule { Job, Schedule }
import ./summary

const legend = "█ working   · waiting   | due out\n"

const chart_width = 40

// A chart's columns, each of which stands for `step` minutes.
type Scale { from: Int, step: Int, columns: Int }

pub fn of_flight(day: Day, played: Schedule, id: FlightId) -> Text {
  jobs = played.jobs_by_row(id).map(job => played.jobs[job]).sorted_by(job => job.start)
  var body = if jobs.is_empty() { "" } else { chart(day, id, jobs) }
  if played.turns[id].departed is none { body.add(summary.why_stranded(day, played, id)) }
  heading(day, played, id) + layout.indented(body)
}

fn heading(day: Day, played: Schedule, id: FlightId) -> Text {
  flight = day.flights[id]
  turn = played.turns[id]
  var text = "{flight.name} ({day.plan_of(id).aircraft}, gate {day.apron.name(flight.gate)}): "
  arrived = turn.arrived else return text + "never arrived\n"
  text.add("arrived {clock.text(arrived)}{lateness(arrived - flight.due_in)}")
  if turn.docked is some(docked) and docked > arrived {
    text.add(", got its gate {clock.text(docked)}")
  }

  if turn.departed is some(departed) {
    text.add(", departed {clock.text(departed)}{lateness(departed - flight.due_out)}")
  }

  text + "\n"
}

fn lateness(minutes: Int) -> Text {
  if minutes == 0 { return " (on time)" }
  " ({minutes.abs()} min {if minutes > 0 { "late" } else { "early" }})"
}

fn chart(day: Day, id: FlightId, jobs: [Job]) -> Text {
  due_out = day.flights[id].due_out
  from = jobs.map(job => job.ready).min() else panic("there's a job")
  to = max(jobs.map(job => job.end).max() else from, due_out + 1)
  step = (to - from).ceil_div(chart_width)
  scale = Scale { from, step, columns: (to - from).ceil_div(step) }
  axis = "{clock.text(from)}, {step} min a column"
  var rows: List<List<Text>> = [["Task", "Ready", "Start", "End", "With", axis]]
  for job in jobs {
    rows.push([
      day.task(id, job.task).name,
      clock.text(job.ready),
      clock.text(job.start),
      clock.text(job.end),
      job.assignments.map(each => day.roster.units[each.unit].name).join(" + "),
      scale.bar(job, due_out),
    ])
  }

  layout.columns(rows, "llllll")
}

// A column shows what the job did in its last minute, so that jobs which follow each other don't
// seem to overlap. A job that's too short for that still gets one.
fn Scale.bar(self, job: Job, due_out: Int) -> Text {
  start = @column(job.start)
  end = max(@column(job.end), start + 1)
  var bar = ""
  for column in 0..@columns {
    if start <= column < end {
      bar.add("█")
    } else if due_out >= @from and column == @column(due_out) {
      bar.add("|")
    } else if @column(job.ready) <= column < start {
      bar.add("·")
    } else {
      bar.add(" ")
    }
  }

  bar.trim_end()
}

fn Scale.column(self, time: Int) -> Int { (time - @from) / @step }

fn of_unit(day: Day, played: Schedule, id: UnitId) -> Text {
  var rows = List<List<Text>>(), working = 0, traveling = 0
  for job in played.jobs {
    assignment = job.assignments.first_where(each => each.unit == id) else continue
    flight = day.flights[job.flight]
    gate = day.apron.name(flight.gate)
    if assignment.travel() > 0 {
      trip = "travel from {day.apron.name(assignment.from)} to {gate}"
      rows.push([period(job.start - assignment.travel(), job.start), trip])
    }

    work = "{flight.name} {day.task(job.flight, job.task).name} at {gate}"
    rows.push([period(job.start, job.end), work])
    working += job.end - job.start
    traveling += assignment.travel()
  }

  unit = day.roster.units[id]
  shifts = unit.shifts.map(shift => shift_text(shift)).join(", ")
  about = "{unit.name} ({day.roster.kinds[unit.kind]}, {shifts})"
  "{about}: worked {working} min, traveled {traveling} min\n{layout.indented(layout.columns(rows, "ll"))}"
}

fn period(start: Int, end: Int) -> Text { "{clock.text(start)}-{clock.text(end)}" }

fn shift_text(shift: Shift) -> Text {
  if shift.end is some(end) { return period(shift.start, end) }
  if shift.start == 0 { "all day" } else { "from {clock.text(shift.start)}" }
}

pub data UnknownName { name: Text }

// Prints the flights and units that have these names, or all of them if there are no names.
pub fn report(day: Day, played: Schedule, names: [Text]) -> Text uses nothing {
  for name in names {
    if day.find_flight(name) is none and day.roster.find_unit(name) is none {
      fail UnknownName { name }
    }
  }

  var parts = List<Text>()
  for id: FlightId, flight in day.flights {
    if names.is_empty() or names.has(flight.name) { parts.push(of_flight(day, played, id)) }
  }

  if not parts.is_empty() { parts.push(legend) }
  for id: UnitId, unit in day.roster.units {
    if names.is_empty() or names.has(unit.name) { parts.push(of_unit(day, played, id)) }
  }

  layout.sections(parts)
}

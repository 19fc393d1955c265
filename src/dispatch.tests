import ./clock
import ./samples { day_of }

const fuel = "jet,fuel,20,truck,"

// Each job as "FLIGHT TASK START UNITS", in the order of booking.
fn jobs(day: Day) -> List<Text> {
  play(day).jobs.map(job => {
    units = job.assignments.map(each => " {day.roster.units[each.unit].name}").join("")
    task = day.task(job.flight, job.task)
    "{day.flights[job.flight].name} {task.name} {clock.text(job.start)}{units}"
  })
}

fn departures(day: Day) -> List<Text> {
  play(day).turns.items.map(turn => turn.departed.map(time => clock.text(time)) else "never")
}

test "tasks run side by side unless one follows another, and no flight leaves early" {
  tasks = [fuel, "jet,clean,10,,", "jet,board,15,,clean + fuel"]
  day = day_of(["F1,jet,A,10:00,,11:00"], tasks, ["T1,truck,A,,"])
  expect jobs(day) == ["F1 fuel 10:00 T1", "F1 clean 10:00", "F1 board 10:20"]
  expect departures(day) == ["11:00"]
}

test "an excluded pair take turns, and the one that can start goes first" {
  flights = ["F1,jet,A,10:00,,10:30"]
  tasks = [fuel, "jet,board,15,,"]
  pair = ["jet,fuel,board"]
  expect jobs(day_of(flights, tasks, ["T1,truck,A,,"], pair))
    == ["F1 fuel 10:00 T1", "F1 board 10:20"]
  expect jobs(day_of(flights, tasks, ["T1,truck,A,10:05,"], pair))
    == ["F1 board 10:00", "F1 fuel 10:15 T1"]
}

test "the longest wait goes first, then the earliest departure, and each trip takes its time" {
  flights = ["F1,jet,A,10:00,,12:00", "F2,jet,B,10:00,,11:00", "F3,jet,C,10:01,,10:30"]
  expect jobs(day_of(flights, [fuel], ["T1,truck,A,,"], travel: "A,B,5\nB,C,2"))
    == ["F2 fuel 10:00 T1", "F1 fuel 10:25 T1", "F3 fuel 10:52 T1"]
}

test "the nearest unit is sent, unless another gets there sooner" {
  flights = ["F1,jet,A,10:00,,11:00"]
  travel = "A,B,5\nA,C,2"
  expect jobs(day_of(flights, [fuel], ["T1,truck,B,,", "T2,truck,C,,"], travel: travel))
    == ["F1 fuel 10:00 T2"]
  expect jobs(day_of(flights, [fuel], ["T1,truck,B,,", "T2,truck,C,10:00,"], travel: travel))
    == ["F1 fuel 10:00 T1"]
}

test "a task waits for all of its units, and holds none of them meanwhile" {
  flights = ["F1,heavy,A,10:00,,11:00", "F2,jet,B,10:05,,11:00"]
  units = ["T1,truck,A,,", "T2,truck,A,10:30,"]
  expect jobs(day_of(flights, [fuel, "heavy,fuel,30,truck + truck,"], units))
    == ["F2 fuel 10:05 T1", "F1 fuel 10:30 T1 T2"]
}

test "work that won't fit in a shift waits for the next, and the trip is on shift too" {
  units = ["T1,truck,B,06:00,10:19", "T1,truck,B,11:00,12:00"]
  expect jobs(day_of(["F1,jet,A,10:00,,11:00"], [fuel], units, travel: "A,B,5"))
    == ["F1 fuel 11:05 T1"]
  expect jobs(day_of(["F1,jet,A,09:59,,11:00"], [fuel], units, travel: "A,B,5"))
    == ["F1 fuel 09:59 T1"]
}

test "a gate holds one aircraft, in the order that they arrive" {
  flights = ["F1,jet,A,09:00,10:10,09:30", "F2,jet,A,10:00,,10:30"]
  expect departures(day_of(flights, [fuel], ["T1,truck,A,,"])) == ["10:50", "10:30"]
}

test "a flight that outlasts the shifts never leaves, and keeps its gate" {
  flights = ["F1,jet,A,10:00,,10:30", "F2,glider,A,11:00,,11:30", "F3,glider,B,11:00,,11:30"]
  day = day_of(flights, [fuel, "glider,wash,5,,"], ["T1,truck,A,06:00,10:10"])
  expect departures(day) == ["never", "never", "11:30"]
}

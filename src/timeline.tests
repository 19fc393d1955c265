import ./dispatch
import ./samples { choppy_day, day_of, random_day }

fn timelines(day: Day, names: List<Text> = []) -> Text { report(day, dispatch.play(day), names) }

fn sample() -> Day {
  day_of(
    ["F1,jet,A,10:00,09:58,10:20", "F2,jet,A,10:15,10:17,10:30"],
    ["jet,fuel,8,truck,", "jet,board,5,,"],
    ["T1,truck,B,09:00,12:00", "T2,truck,B,13:00,"],
    ["jet,fuel,board"],
    "A,B,5",
  )
}

test "a flight's chart shows its waits, its work and when it was due out" {
  expect timelines(sample(), ["F2"]) == """
    F2 (jet, gate A): arrived 10:17 (2 min late), got its gate 10:20, departed 10:33 (3 min late)
      Task   Ready  Start  End    With  10:20, 1 min a column
      fuel   10:20  10:20  10:28  T1    ████████  |
      board  10:20  10:28  10:33        ········█████

    █ working   · waiting   | due out

    """
}

test "a unit's timeline has its trips and its jobs" {
  expect timelines(sample(), ["T1", "T2"]) == """
    T1 (truck, 09:00-12:00): worked 16 min, traveled 5 min
      09:53-09:58  travel from B to A
      09:58-10:06  F1 fuel at A
      10:20-10:28  F2 fuel at A

    T2 (truck, from 13:00): worked 0 min, traveled 0 min

    """
}

test "a name has to be a flight's or a unit's" {
  expect timelines(sample(), ["F1", "F9"]) fails UnknownName { name: "F9" }
}

test "every job has a bar, however short it is" (seed: u32) {
  day = random_day(seed)
  bars = timelines(day).lines().count(line => line.starts_with("  ") and line.contains("█"))
  expect bars == dispatch.play(day).jobs.size
}

// The rows of a timeline, without its heading or its bars, and with one space between their words.
fn rows_of(printed: Str) -> List<Text> {
  printed.lines().filter(line => line.starts_with("  ")).map(line => {
    line.words().filter(word => not ["█", "·", "|"].any(mark => word.contains(mark))).join(" ")
  })
}

// The claims stop at the schedule, so this follows it to what's printed.
test "a flight's timeline has its times, and each job's times and units" (seed: u32) {
  day = choppy_day(seed)
  played = dispatch.play(day)
  for id: FlightId, flight in day.flights {
    departed = played.turns[id].departed else continue
    docked = played.turns[id].docked else panic("it departed")
    printed = report(day, played, [flight.name])
    expect printed.contains("arrived {clock.text(flight.actual_in)} ")
    expect printed.contains("got its gate {clock.text(docked)},") == (docked > flight.actual_in)
    expect printed.contains("departed {clock.text(departed)} ")
    expected: List<Text> = played.jobs.filter(job => job.flight == id).map(job => {
      times = [job.ready, job.start, job.end].map(time => clock.text(time)).join(" ")
      units = job.assignments.map(each => day.roster.units[each.unit].name).join(" + ")
      copy "{day.task(id, job.task).name} {times} {units}".trim_end()
    })

    expect rows_of(printed)[1..].sorted() == expected.sorted()
  }
}

test "a unit's timeline goes from its base through each of its jobs, by the apron's times" (
  seed: u32,
) {
  day = choppy_day(seed)
  played = dispatch.play(day)
  for id: UnitId, unit in day.roster.units {
    var expected = List<Text>(), place = unit.base
    for job in played.jobs.filter(job => job.assignments.any(each => each.unit == id)) {
      flight = day.flights[job.flight]
      gate = day.apron.name(flight.gate)
      start = clock.text(job.start)
      leaves = job.start - day.apron.travel(place, flight.gate)
      if leaves < job.start {
        expected.push("{clock.text(leaves)}-{start} travel from {day.apron.name(place)} to {gate}")
      }

      task = day.task(job.flight, job.task)
      expected.push("{start}-{clock.text(job.end)} {flight.name} {task.name} at {gate}")
      place = flight.gate
    }

    expect rows_of(report(day, played, [unit.name])) == expected
  }
}

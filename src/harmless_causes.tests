// Tests that a holdup which made no difference gets no blame, by playing days again without it.
// That's one half of rule 6 in NOTES.md, and real_causes.tests has the other.
import ./blame
import ./clock
import ./day { Day, FlightId }
import ./dispatch
import ./plan { TaskId }
import ./replay
import ./samples {
  Lateness, choppy_day, day_of, day_of_trips, fuel, random_day, slices, truck, with_returns,
  with_slots,
}

// The shares that made no difference, in a replay that keeps the order of work. A flight's own
// ground time sets when it's due out as well as when it leaves, so that has a test of its own.
fn idle_in_same_order(day: Day) -> List<Text> {
  played = dispatch.play(day)
  traced = blame.trace(day, played)
  played.late_flights(day).flat_map(flight => {
    blamed = traced.delay(flight).by_cause().keys().filter(each => each != :short_turn(flight))
    idle = blamed.filter(each => replay.changed_nothing(day, played, flight, each))
    idle.map(each => "{day.flights[flight].name}: {each.describe(day)}")
  })
}

// The seeds are fixed, since blame isn't judged by replay, and misses on rare days. In a longer
// run, 20 shares failed this, on 14 of 240,000 days.
test "no flight blames a cause that the same waits would have outlasted" {
  set_time_limit(120s)
  for seed in u32(0)..2000 {
    expect (seed, idle_in_same_order(random_day(seed)), idle_in_same_order(choppy_day(seed)))
      == (seed, [], [])
  }
}

// On these days, a task is often booked well before its unit can be there.
test "no flight blames a cause that a unit's trip to an excluded task would have outlasted" {
  set_time_limit(120s)
  for seed in u32(0)..4000 {
    expect (seed, idle_in_same_order(day_of_trips(seed))) == (seed, [])
  }

  // Here the cause reaches the task with the trip through another excluded task.
  for seed in [u32(23700), 58225] {
    expect (seed, idle_in_same_order(day_of_trips(seed))) == (seed, [])
  }
}

// Whether a return's actual_in is in the very minute that its aircraft could be back. It then wins
// the tie, though the day would be the same without it.
fn has_tied_return(day: Day) -> Bool {
  played = dispatch.play(day)
  day.flights.any(flight => {
    flight.actual_in > flight.due_in
      and flight.previous is some(previous)
      and played.turns[previous.flight].departed == flight.actual_in - previous.away
  })
}

// A longer run had misses on 8 of 23,851 days, mostly for another flight's short ground time. In
// this one, shorter tasks would also have freed a unit for a third flight, which only a replay can
// see.
test "with returns, a flight seldom blames a cause that the same waits would have outlasted" {
  set_time_limit(120s)
  var idle = List<Text>()
  for seed in u32(0)..800 {
    for day in [with_returns(random_day(seed), seed), with_returns(choppy_day(seed), seed)] {
      if not has_tied_return(day) {
        idle.append(idle_in_same_order(day).map(each => "{seed} {each}"))
      }
    }
  }

  expect idle
    == ["F2", "R4", "R5"].map(name => "358 {name}: too little ground time scheduled for F3")
}

// A longer run had misses on 3 of 40,000 days, and none of those causes was a slot.
test "with slots, no flight blames a cause that the same waits would have outlasted" {
  set_time_limit(120s)
  for seed in u32(0)..1000 {
    for day in [random_day(seed), choppy_day(seed)] {
      expect (seed, idle_in_same_order(with_slots(day, seed))) == (seed, [])
    }
  }
}

test "a shift that only put off a booking isn't blamed down the chain" {
  expect idle_in_same_order(choppy_day(45046)) == []
}

// This is the limit of judging from the day as it was played. README.md gives the last two counts
// together, as 6.4% of the first.
test "few shares for late arrivals are ones that a full replay wouldn't bear out" {
  set_time_limit(120s)
  var shares = 0, same = 0, later = 0
  for seed in u32(0)..6000 {
    day = random_day(seed)
    played = dispatch.play(day)
    traced = blame.trace(day, played)
    for flight in played.late_flights(day) {
      delay = traced.delay(flight)
      for each in delay.by_cause().keys().filter(blamed => blamed is :late_arrival(_)) {
        punctual = dispatch.play(replay.without(day, each))
        shares += 1
        if punctual.delay(day, flight) == delay.total { same += 1 }
        if (punctual.delay(day, flight) else Int.max_value()) > delay.total { later += 1 }
      }
    }
  }

  expect [shares, same, later] == [6760, 158, 278]
}

type Offset = Int where 0 <= it <= 90
data Visit { due_in: Offset, slack: Offset }

// Flights at their own gates share one truck, and the first of them arrives `late`.
fn one_truck_day(visits: [Visit], late: Int) -> Day {
  var flights = List<Text>(), travel = List<Text>()
  for at, visit in visits {
    due_in = 600 + visit.due_in
    times = [due_in, due_in + if at == 0 { late } else { 0 }, due_in + 20 + visit.slack / 6]
    flights.push("F{at},jet,G{at},{times.map(time => clock.text(time)).join(",")}")
    travel.push("A,G{at},0")
  }

  day_of(slices(flights), [fuel], [truck], travel: travel.join("\n"))
}

// This judges blame by playing the day again, and knows nothing of how it's traced.
test "a late arrival is only blamed by flights that would leave sooner without it" (
  visits: [Visit; 5],
  late: Lateness,
) {
  day = one_truck_day(visits, late)
  played = dispatch.play(day)

  // If the truck came free in the very minute that the flight arrived, the two causes are tied.
  fueling = played.job_for(FlightId(0), TaskId(0)) else panic("it was fueled")
  if fueling.assignments[0].arrives == fueling.ready { return }

  punctual = dispatch.play(one_truck_day(visits, 0))
  traced = blame.trace(day, played)
  for id: FlightId, _ in day.flights {
    if traced.delay(id).by_cause().has(:late_arrival(FlightId(0))) {
      expect (punctual.turns[id].departed else panic("it left"))
        < (played.turns[id].departed else panic("it left"))
    }
  }
}

type Length = Int where 1 <= it <= 20
data Chore { delay: Length, minutes: Length }

// Each chore waits for its own helper's shift to begin, and then for the one crew.
test "a holdup is only blamed if the flight's one crew would be done sooner without it" (
  chores: [Chore; 3],
  crew_start: Offset,
) {
  var tasks = List<Text>(), units: List<Text> = ["S1,crew,A,{clock.text(600 + crew_start)},"]
  for at, chore in chores {
    tasks.extend(["jet,open{at},1,helper{at},", "jet,chore{at},{chore.minutes},crew,open{at}"])
    units.push("H{at},helper{at},A,{clock.text(600 + chore.delay)},")
  }

  expect_blame_is_earned(day_of(["F1,jet,A,10:00,,10:21"], slices(tasks), slices(units)))
}

// Every cause that's blamed, unless it's in an exact tie, has to make its flight leave later.
fn expect_blame_is_earned(day: Day) {
  played = dispatch.play(day)
  traced = blame.trace(day, played)
  for flight in played.late_flights(day) {
    for each, _ in traced.delay(flight).by_cause() {
      if each == :short_turn(flight) { continue }
      if replay.last_straws(day, played, flight).has(each) { continue }
      replayed = dispatch.play(replay.without(day, each))
      expect (replayed.delay(day, flight) else panic("it left"))
        < (played.delay(day, flight) else 0)
    }
  }
}

test "a late arrival at a crowded gate is only blamed by flights that would leave sooner" (
  visits: [Visit; 5],
  late: Lateness,
) {
  var flights = List<Text>()
  for at, visit in visits {
    due_in = 600 + visit.due_in
    times = [due_in, due_in + if at == 0 { late } else { 0 }, due_in + 20 + visit.slack / 3]
    flights.push("F{at},jet,A,{times.map(time => clock.text(time)).join(",")}")
  }

  expect_blame_is_earned(day_of(slices(flights), ["jet,wash,20,,"], []))
}

// With nothing to wait for but the gate there are no ties, so no share is let off.
test "a crowded gate or a short ground time is only blamed by flights that would leave sooner" (
  visits: [Visit; 5],
) {
  var flights = List<Text>()
  for at, visit in visits {
    due_in = 600 + visit.due_in
    flights.push("F{at},jet,A,{clock.text(due_in)},,{clock.text(due_in + 10 + visit.slack / 3)}")
  }

  day = day_of(slices(flights), ["jet,wash,20,,"], [])
  played = dispatch.play(day)
  traced = blame.trace(day, played)
  for flight in played.late_flights(day) {
    for each, minutes in traced.delay(flight).by_cause() {
      replayed = dispatch.play(replay.without(day, each))
      saved = traced.delay(flight).total - (replayed.delay(day, flight) else panic("it left"))
      expect saved >= minutes
    }
  }
}

// Days for the tests of the other modules.
import random
import ./apron { PlaceId }
import ./clock
import ./day { Day, Files, Flight, FlightId, PlanId, Previous }
import ./dispatch
import ./plan { TaskId }
import ./roster { Shift, Unit }

// The minutes by which a drawn flight comes in late, or early.
pub type Lateness = Int where 1 <= it <= 60
pub type Earliness = Int where 0 <= it <= 60

// Three gates with no travel time between them.
pub const side_by_side = "A,B,0\nB,C,0"

// A task, and a unit that can do it all day.
pub const fuel = "jet,fuel,20,truck,"
pub const truck = "T1,truck,A,,"

// Puts each file's header above its rows. The flights all have the same optional columns: none,
// slot, previous and away, or all three.
pub fn files_of(
  flights: [Str],
  tasks: [Str],
  units: [Str],
  exclusions: [Str] = [],
  travel: Str = side_by_side,
) -> Files {
  extra_cells = flights.map(row => row.count(",") - 5).max() else 0
  optional = ["", ",slot", ",previous,away", ",previous,away,slot"][extra_cells]
  Files {
    flights: "flight,aircraft,gate,due_in,actual_in,due_out{optional}\n{flights.join("\n")}",
    tasks: "aircraft,task,minutes,needs,after\n{tasks.join("\n")}",
    exclusions: "aircraft,task,other\n{exclusions.join("\n")}",
    units: "unit,kind,base,start,end\n{units.join("\n")}",
    travel: "from,to,minutes\n{travel}",
  }
}

pub fn day_of(
  flights: [Str],
  tasks: [Str],
  units: [Str],
  exclusions: [Str] = [],
  travel: Str = side_by_side,
) -> Day {
  day.parse(files_of(flights, tasks, units, exclusions, travel))
}

// Each turn takes 20 min. A jet needs a truck for it, and a glider needs nothing.
pub fn jets_and_gliders(flights: [Str], units: [Str] = [truck]) -> Day {
  day_of(flights, [fuel, "glider,wash,20,,"], units)
}

// A small, crowded day that has every kind of holdup. It all begins between 09:00 and 12:00.
pub fn random_day(seed: u32) -> Day {
  var rng = random.new(seed), flights = List<Text>()
  for number in 0..rng.between(1, 7) {
    due_in = rng.between(600, 660)
    arrival = due_in + if rng.chance(0.5) { 0 } else { rng.between(-10, 40) }
    times = [due_in, arrival, due_in + rng.between(10, 50)].map(time => clock.text(time))
    flights.push("F{number},type{rng.below(2)},G{rng.below(5)},{times.join(",")}")
  }

  var tasks = List<Text>(), exclusions = List<Text>()
  for aircraft in ["type0", "type1"] {
    for task in 0..rng.between(1, 4) {
      needs = List.filled_by(rng.below(3), _ => "kind{rng.below(3)}")
      var after = List<Text>()
      for earlier in 0..task {
        if rng.chance(0.4) { after.push("t{earlier}") }
        if rng.chance(0.3) { exclusions.push("{aircraft},t{task},t{earlier}") }
      }

      tasks.push("{aircraft},t{task},{rng.between(1, 15)},{needs.join("+")},{after.join("+")}")
    }
  }

  var travel = List<Text>()
  for gate in 1..5 { travel.push("G{rng.below(gate)},G{gate},{rng.below(5)}") }
  units = random_units(edit rng)
  day_of(slices(flights), slices(tasks), slices(units), slices(exclusions), travel.join("\n"))
}

fn random_units(edit rng: random.Rng) -> List<Text> {
  var units = List<Text>()
  for kind in 0..3 {
    for number in 0..rng.between(1, 3) {
      unit = "U{kind}{number},kind{kind},G{rng.below(5)}"
      pause = rng.between(590, 690)
      if rng.chance(0.5) {
        units.push("{unit},,")
        continue
      }

      if rng.chance(0.7) { units.push("{unit},09:00,{clock.text(pause)}") }
      units.push(
        "{unit},{clock.text(pause + rng.below(30))},{if rng.chance(0.8) { "" } else { "12:30" }}"
      )
    }
  }

  units
}

pub fn slices(texts: [Text]) -> List<Str> { texts.map(text => text[..]) }

// A random day whose units work several short shifts, which often have no room for a task.
pub fn choppy_day(seed: u32) -> Day {
  var day = random_day(seed), rng = random.new(seed ^ 1)
  for edit unit in day.roster.units {
    var start = rng.between(590, 640)
    unit.shifts.clear()
    for _ in 0..rng.below(4) {
      end = start + rng.between(5, 35)
      unit.shifts.push(Shift { start, end })
      start = end + rng.below(30)
    }

    unit.shifts.push(Shift { start, end: none })
  }

  day
}

// A random day or a choppy one, by turns.
pub fn tangled_day(seed: u32) -> Day {
  if seed % 2 == 0 { random_day(seed) } else { choppy_day(seed) }
}

// A tangled day with four times the flights and up to four times the units.
pub fn busy_day(seed: u32) -> Day {
  var day = tangled_day(seed), rng = random.new(seed ^ 8)
  (flights, units) = (copy day.flights, copy day.roster.units)
  for _ in 0..3 {
    for flight in flights {
      later = rng.below(60)
      day.flights.push(Flight {
        ..flight,
        name: "F{day.flights.size}",
        gate: PlaceId(rng.below(5)),
        due_in: flight.due_in + later,
        actual_in: flight.actual_in + later,
        due_out: flight.due_out + later,
      })
    }

    for unit in units.filter(_ => rng.chance(0.5)) {
      day.roster.units.push(Unit { ..unit, base: PlaceId(rng.below(5)) })
    }
  }

  day
}

// The day with up to five more flights, each the return of another. They come back soon, often to
// a busy gate, and some have an actual_in.
pub fn with_returns(take day: Day, seed: u32) -> Day {
  var rng = random.new(seed ^ 4), leaving = day.flight_ids()
  for _ in 0..rng.between(1, 5) {
    previous = leaving.swap_remove(rng.below(leaving.size))
    gap = rng.between(1, 30)
    due_in = day.flights[previous].due_out + gap
    leaving.push(FlightId(day.flights.size))
    day.flights.push(Flight {
      name: "R{day.flights.size}",
      plan: day.flights[previous].plan,
      gate: day.flights[rng.below(day.flights.size)].gate,
      due_in,
      actual_in: due_in + if rng.chance(0.6) { 0 } else { rng.between(-20, 25) },
      due_out: due_in + rng.between(10, 40),
      previous: Previous {
        flight: previous,
        away: if rng.chance(0.5) { gap } else { rng.between(1, gap) },
      },
    })
  }

  day
}

// The day with a slot for about half of its flights. A few of those are at due_out.
pub fn with_slots(take day: Day, seed: u32) -> Day {
  var rng = random.new(seed ^ 6)
  for edit flight in day.flights {
    if rng.chance(0.5) { flight.slot = flight.due_out + max(rng.between(-3, 40), 0) }
  }

  day
}

// One flight with many pairs. Most of its tasks have a unit of their own, which comes on shift at
// about the time that it's wanted, and has a trip to make.
pub fn day_of_trips(seed: u32) -> Day {
  var rng = random.new(seed), tasks = List<Text>(), units = List<Text>(), pairs = List<Text>()
  for task in 0..rng.between(3, 4) {
    var after = List<Text>()
    for earlier in 0..task {
      if rng.chance(0.25) { after.push("t{earlier}") }
      if rng.chance(0.7) { pairs.push("jet,t{task},t{earlier}") }
    }

    needs = if rng.chance(0.7) { "kind{task}" } else { "" }
    tasks.push("jet,t{task},{rng.between(2, 10)},{needs},{after.join("+")}")
    base = ["A", "B", "C"][rng.below(3)]
    units.push("U{task},kind{task},{base},{clock.text(rng.between(600, 620))},")
  }

  flight = "F1,jet,A,10:00,{clock.text(rng.between(600, 615))},10:15"
  day_of([flight], slices(tasks), slices(units), slices(pairs), "A,B,5\nB,C,5")
}

// A late flight whose tasks mostly need one crew, which starts late too, and often are pairs. So
// there are many holdups that change their order. Another flight waits for its gate or its crew.
pub fn day_of_swaps(seed: u32) -> Day {
  var rng = random.new(seed), tasks = List<Text>(), pairs = List<Text>()
  for task in 0..rng.between(3, 5) {
    var after = List<Text>()
    for earlier in 0..task {
      if rng.chance(0.2) { after.push("t{earlier}") }
      if rng.chance(0.3) { pairs.push("jet,t{task},t{earlier}") }
    }

    needs = ["", "crew", "crew", "crew", "truck"][rng.below(5)]
    tasks.push("jet,t{task},{rng.between(5, 25)},{needs},{after.join("+")}")
  }

  tasks.push("prop,wash,10,crew,")
  units = ["crew", "truck"].map(kind => "{kind}1,{kind},A,{clock.text(rng.between(600, 635))},")
  times = [rng.between(601, 625), rng.between(620, 650)].map(time => clock.text(time))
  flights: List<Text> = [
    "F1,jet,A,10:00,{times.join(",")}",
    "F2,prop,{["A", "B"][rng.below(2)]},15:00,,15:10",
  ]
  var day = day_of(slices(flights), slices(tasks), slices(units), slices(pairs))

  // F2 comes just after the last of F1's tasks is booked, so it can't get in the way.
  booked = dispatch.play(day).jobs.filter(job => job.flight == FlightId(0)).map(job => job.booked)
  due_in = (booked.max() else panic("it has tasks")) + 1
  day.flights[1] = Flight { ..day.flights[1], due_in, actual_in: due_in, due_out: due_in + 10 }
  day
}

// The day with these two tasks named as a pair.
pub fn with_pair(take day: Day, plan: PlanId, one: TaskId, other: TaskId) -> Day {
  day.plans[plan].tasks[one].excludes.push_unique(other)
  day.plans[plan].tasks[other].excludes.push_unique(one)
  day
}

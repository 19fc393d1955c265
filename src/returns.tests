// Tests the blame for lateness that an aircraft brings back.
import random
import ./cause { Cause }
import ./day { Day, Flight, FlightId, Previous }
import ./dispatch
import ./replay
import ./roster { Shift }
import ./samples { Lateness, day_of, jets_and_gliders, slices, tangled_day, truck, with_returns }
import ./shares { minutes_by_cause, ranked_causes }

// F1 leaves 20 min late: 15 for its own arrival, and then 5 for the truck that F0 took.
test "slack in the gap absorbs the earliest holdups first" {
  (away, expected) = each(
    ("", "15 late arrival of F1, 5 truck shortage"),
    ("88", "5 truck shortage, 3 late arrival of F1"),
    ("80", ""),
  )
  flights: List<Text> = [
    "F0,jet,B,06:00,,07:00,,",
    "F1,jet,A,06:00,06:15,06:20,,",
    "F2,jet,A,08:00,,08:20,F1,{away}",
  ]
  expect ranked_causes(jets_and_gliders(slices(flights))) == expected
}

test "too little ground time comes back only if the departure waited for a task that doesn't fit" {
  flights = ["F1,jet,A,06:00,,06:25,,", "F2,jet,B,08:00,,08:30,F1,"]
  work = ["jet,clean,30,,", "jet,fuel,5,truck,"]
  expect ranked_causes(day_of(flights, work, [truck]))
    == "5 too little ground time scheduled for F1"
  expect ranked_causes(day_of(flights, work, ["T1,truck,A,06:40,"])) == "20 no truck on shift"
}

const late_jet = "F1,jet,A,06:00,06:10,06:20,,"

test "lateness that came back keeps its blame if it cost a shift, and only then" {
  flights = [late_jet, "F2,jet,A,08:00,,08:20,F1,"]
  expect ranked_causes(jets_and_gliders(flights, ["T1,truck,A,,08:25", "T1,truck,A,08:40,"]))
    == "30 no truck on shift, 10 late arrival of F1"
  expect ranked_causes(jets_and_gliders(flights, ["T1,truck,A,,08:15", "T1,truck,A,08:40,"]))
    == "40 no truck on shift"
}

test "lateness that came back keeps its blame if it cost a turn at the gate, and only then" {
  back = "F2,jet,B,08:00,,08:20,F1,"
  expect ranked_causes(jets_and_gliders([late_jet, "G1,glider,B,08:05,,08:25,,", back]))
    == "15 two flights need gate B, 10 late arrival of F1"
  expect ranked_causes(jets_and_gliders([late_jet, "G1,glider,B,07:55,,08:25,,", back]))
    == "25 two flights need gate B"
}

test "lateness that came back and only swapped two places at a gate isn't blamed by those behind" {
  queue = ["G0,glider,B,07:50,,08:30,,", "G1,glider,B,08:05,,08:25,,", "F2,jet,B,08:00,,08:20,F1,"]
  expect ranked_causes(jets_and_gliders([late_jet] + queue)).contains("10 late arrival of F1")
  expect ranked_causes(jets_and_gliders([late_jet] + queue + ["G2,glider,B,08:20,,08:40,,"]))
    == "50 two flights need gate B"
}

// F1 holds F0 up, and both come back to one gate or to one truck.
test "a cause that reaches a flight in two ways counts once" {
  flights: List<Text> = [
    late_jet,
    "F0,jet,B,06:20,,06:40,,",
    "F2,jet,A,08:00,,08:20,F1,",
    "F3,jet,{each("A", "B")},08:15,,08:35,F0,",
  ]
  expect ranked_causes(jets_and_gliders(slices(flights))).starts_with("10 late arrival of F1, 5 ")
}

// The crew's 5 min cost F1 the truck's first shift, and without them F2 would be in time for the
// second.
test "lateness that came back keeps its blame for a shift, however few its own minutes are" {
  flights = ["F1,jet,A,06:00,,06:30,,", "F2,jet,A,08:00,,08:30,F1,"]
  work = ["jet,unload,10,crew,", "jet,fuel,20,truck,unload"]
  units = ["R1,crew,A,06:05,", "T1,truck,A,,06:30", "T1,truck,A,06:40,08:40", "T1,truck,A,09:10,"]
  expect ranked_causes(day_of(flights, work, units)) == "55 no truck on shift, 5 no crew on shift"
}

// Having T2 on shift would help F2, but having F1 back on time wouldn't.
test "lateness that came back and made no difference isn't blamed for what its cause does later" {
  flights = ["F1,jet,A,06:00,,06:20,,", "F3,jet,B,07:55,,09:00,,", "F2,jet,A,08:00,,08:20,F1,"]
  expect ranked_causes(jets_and_gliders(flights, ["T1,truck,A,06:10,", "T2,truck,A,12:00,"]))
    == "15 truck shortage"
}

// F3 takes the truck at 08:05, and F2's aircraft can't be back until 08:10.
fn causes_with_actual_in(time: Str) -> Text {
  ranked_causes(jets_and_gliders([
    late_jet,
    "F3,jet,B,08:05,,09:00,,",
    "F2,jet,A,08:00,{time},08:20,F1,",
  ]))
}

test "an actual_in that ties with the aircraft keeps the blame for a lost turn" {
  expect causes_with_actual_in("") == "15 truck shortage, 10 late arrival of F1"
  expect causes_with_actual_in("08:10") == "15 truck shortage, 10 late arrival of F2"
}

test "the wait takes the blame if the aircraft or the actual_in alone would have lost the turn" {
  expect causes_with_actual_in(each("08:07", "08:12")) == "25 truck shortage"
}

test "shares add up, and lateness that came back is never a new root cause" (seed: u32) {
  day = with_returns(tangled_day(seed), seed)
  played = dispatch.play(day)
  for at, by_cause in minutes_by_cause(day) {
    expect by_cause.values().sum() == (played.delay(day, FlightId(at)) else 0)
    for cause, minutes in by_cause {
      :late_arrival(late) = cause else continue
      expect minutes <= day.flights[late].actual_in - day.flights[late].due_in
      expect played.turns[late].arrived == day.flights[late].actual_in
    }
  }
}

test "once every late return is typed in by hand, naming its previous flight changes no share" (
  seed: u32,
) {
  var day = with_returns(tangled_day(seed), seed)
  for edit flight in day.flights {
    if flight.previous is not none or flight.actual_in < flight.due_in {
      flight.actual_in = flight.due_in
    }
  }

  played = dispatch.play(day)
  if not played.is_complete() { return }
  for at, turn in played.turns.items {
    day.flights[at].actual_in = turn.arrived else panic("it left")
  }

  linked = minutes_by_cause(day)
  for edit flight in day.flights { flight.previous = none }
  expect linked == minutes_by_cause(day)
}

// The first flight is held for an aircraft that doesn't leave until the evening. No other is at its
// gate before then, since a clash there would cost it more if it were early.
test "an early flight that's held off its gate until its due_in is blamed as if it came then" (
  seeds: [u32; 20],
) {
  for seed in seeds {
    var day = tangled_day(seed)
    first = Flight { ..day.flights[0], actual_in: day.flights[0].due_in }
    day.flights.retain(flight => flight.gate != first.gate)
    day.flights.insert(0, first)
    previous = Previous { flight: FlightId(day.flights.size), away: 1 }
    day.flights.push(Flight { ..first, due_in: 60, actual_in: 1200, due_out: 90 })
    day.flights.push(Flight { ..first, due_in: 120, actual_in: 120, due_out: 150, previous })
    on_time = minutes_by_cause(day)
    day.flights[0].actual_in -= 30
    expect minutes_by_cause(day) == on_time
  }
}

// Makes a flight the return of a new one, in the last row, which has no slack and is due in at
// 01:00. Each unit is on duty for that from `units_start`. Returns the flight that comes back.
fn add_night_flight(edit day: Day, seed: u32, late: Int, units_start: Int) -> FlightId {
  var rng = random.new(seed ^ 5)
  id = FlightId(rng.below(day.flights.size))
  flight = copy day.flights[id]
  due_out = 60 + day.plan_of(id).shortest_turn()
  previous = Previous { flight: FlightId(day.flights.size), away: flight.due_in - due_out }
  day.flights[id] = Flight { ..flight, actual_in: flight.due_in, previous }
  day.flights.push(Flight { ..flight, name: "N", due_in: 60, actual_in: 60 + late, due_out })
  for edit unit in day.roster.units {
    if unit.shifts[0].start > 0 {
      unit.shifts.insert(0, Shift { start: units_start, end: 300 })
    }
  }

  id
}

// If the night flight's delay has one cause, this returns that, and the shares that the others
// would have if its return were typed in by hand and that late arrival were called by the cause's
// name.
fn shares_by_hand(day: Day, back: FlightId) -> (Cause, List<Map<Cause, Int>>)? {
  played = dispatch.play(day)
  [(cause, _)] = minutes_by_cause(day)[day.flights.size - 1].map((each, minutes) => (each, minutes))
    else return none
  var typed = copy day
  typed.flights[back].previous = none
  typed.flights[back].actual_in = played.arrival(back)
  renamed = minutes_by_cause(typed).map(by_cause => {
    var minutes = Map<Cause, Int>()
    for each, share in by_cause {
      minutes.get_or_insert(if each == :late_arrival(back) { cause } else { each }, 0) += share
    }

    minutes
  })

  (cause, renamed)
}

test "a late arrival that comes back travels on just as the return's own would" (
  seed: u32,
  late: Lateness,
) {
  var day = tangled_day(seed)
  back = add_night_flight(edit day, seed, late, units_start: 0)
  (:late_arrival(_), expected) = shares_by_hand(day, back) else return
  expect minutes_by_cause(day) == expected
}

test "a slot that comes back travels on just as the return's own late arrival would" (
  seed: u32,
  late: Lateness,
) {
  var day = tangled_day(seed)
  back = add_night_flight(edit day, seed, late: 0, units_start: 0)
  night = FlightId(day.flights.size - 1)
  if dispatch.play(day).delay(day, night) != 0 { return }
  day.flights[night].slot = day.flights[night].due_out + late
  (:slot(_), expected) =
    shares_by_hand(day, back) else panic("only its slot holds the night flight")
  expect minutes_by_cause(day) == expected
}

// Such a cause can hold the day up afresh as well, so this isn't exact, and pins how often it
// misses.
test "other causes that come back seldom reach other flights than the return's own lateness would" {
  set_time_limit(120s)
  var expected = 0, missing = 0, extra = 0
  for seed in u32(0)..3000 {
    var day = tangled_day(seed)
    back = add_night_flight(edit day, seed, late: 0, units_start: 55 + Int(seed % 30))
    (cause, by_hand) = shares_by_hand(day, back) else continue
    if dispatch.play(replay.without(day, cause)).arrival(back) > day.flights[back].due_in {
      continue
    }

    for at, by_cause in minutes_by_cause(day)[..day.flights.size - 1] {
      if by_hand[at].has(cause) { expected += 1 }
      if by_hand[at].has(cause) and not by_cause.has(cause) { missing += 1 }
      if by_cause.has(cause) and not by_hand[at].has(cause) { extra += 1 }
    }
  }

  expect [expected, missing, extra] == [541, 5, 3]
}

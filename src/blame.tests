// Worked examples of blame, and then a few rules that can be read off the shares of drawn days. The
// trials that play a day again are in harmless_causes.tests and real_causes.tests.
import random
import ./clock
import ./samples { day_of, fuel, random_day, slices, truck, with_returns, with_slots }
import ./shares { stacked_causes }

test "a late arrival is blamed for what the slack doesn't absorb" {
  expect stacked_causes(day_of(["F1,jet,A,10:00,10:25,10:30"], [fuel], [truck]))
    == "15 late arrival of F1"
  expect stacked_causes(day_of(["F1,jet,A,10:00,10:10,10:30"], [fuel], [truck])) == ""
}

test "a schedule that can't be met is its own cause" {
  expect stacked_causes(day_of(["F1,jet,A,10:00,10:03,10:15"], [fuel], [truck]))
    == "5 too little ground time scheduled for F1, 3 late arrival of F1"
  expect stacked_causes(day_of(["F1,jet,A,10:00,09:58,10:15"], [fuel], [truck]))
    == "3 too little ground time scheduled for F1"
}

test "a truck that another flight's late arrival held up passes the blame on, down any chain" {
  flights = ["F1,jet,A,10:00,10:15,11:00", "F2,jet,B,10:20,,11:00", "F3,jet,C,10:40,,11:00"]
  expect stacked_causes(day_of(flights, [fuel], [truck])) == "15 late arrival of F1"
}

test "the part of a wait that was coming anyway is a shortage, or travel" {
  flights = ["F1,jet,A,10:00,10:05,11:00", "F2,jet,B,10:10,,10:30"]
  expect stacked_causes(day_of(flights, [fuel], [truck], travel: "A,B,3"))
    == "10 truck shortage, 3 truck travel time, 5 late arrival of F1"
}

test "a truck that was held up passes the blame on, even if another truck does the job" {
  flights = ["F1,jet,A,09:45,10:08,11:00", "F2,jet,B,10:05,,11:00", "F3,jet,C,10:10,,10:30"]
  expect stacked_causes(day_of(flights, [fuel], [truck, "T2,truck,A,,"])) == "15 late arrival of F1"
  expect stacked_causes(day_of(flights, [fuel], [truck, "T2,truck,A,,10:34"]))
    == "10 truck shortage, 5 late arrival of F1"
}

test "a truck that was held up until its break passes the blame on, though it does the job later" {
  flights = ["F1,jet,A,10:00,10:15,11:00", "F2,jet,B,10:20,,10:40"]
  shifts: List<Text> = ["T1,truck,A,,10:50", "{each("T2", "T1")},truck,A,11:00,"]
  expect stacked_causes(day_of(flights, [fuel], slices(shifts)))
    == "29 no truck on shift, 11 late arrival of F1"
}

test "a very late flight keeps the blame for its lateness when it also has a short wait" {
  flights = ["F1,jet,A,12:42,,14:00", "F2,jet,B,10:00,13:00,10:20"]
  expect stacked_causes(day_of(flights, [fuel], [truck]))
    == "180 late arrival of F2, 2 truck shortage"
}

test "blame crosses from one kind of unit to another" {
  tasks = ["jet,unload,10,crew,", "jet,fuel,20,truck,unload", "prop,fuel,20,truck,"]
  flights = ["F1,jet,A,10:00,,12:00", "F2,prop,B,10:30,,10:50"]
  expect stacked_causes(day_of(flights, tasks, [truck, "R1,crew,A,10:12,"]))
    == "12 no crew on shift"
}

test "a wait for the next shift is a shortage while an earlier shift has room for the task" {
  flights = ["F1,jet,A,10:00,,12:00", "F2,jet,B,10:05,,10:25"]
  expect stacked_causes(day_of(flights, [fuel], [truck, "T2,truck,A,10:15,"]))
    == "10 truck shortage"
  expect stacked_causes(day_of(flights, [fuel], ["T1,truck,A,,10:34", "T2,truck,A,11:00,"]))
    == "10 truck shortage, 45 no truck on shift"
}

test "a wait for the next shift is a shortage while the crews on shift are too few for the task" {
  units = ["R1,crew,A,,", "R2,crew,A,10:20,"]
  expect stacked_causes(day_of(["F1,jet,A,10:00,,10:10"], ["jet,load,10,crew + crew,"], units))
    == "20 crew shortage"
}

test "a holdup off the path to departure gets no blame" {
  tasks = [fuel, "jet,clean,15,cleaner,"]
  units = ["T1,truck,A,10:10,", "C1,cleaner,A,10:12,"]
  expect stacked_causes(day_of(["F1,jet,A,10:00,,10:20"], tasks, units)) == "10 no truck on shift"
}

test "a wait on a task with slack is blamed only for what it added" {
  tasks = ["jet,fuel,13,truck,", "jet,clean,20,,", "prop,fuel,15,truck,"]
  flights = ["F1,prop,A,10:15,,11:00", "F2,jet,B,10:00,10:20,10:20"]
  expect stacked_causes(day_of(flights, tasks, [truck]))
    == "20 late arrival of F2, 3 truck shortage"
}

test "a late arrival gets no blame if the truck would have come no sooner" {
  expect stacked_causes(day_of(["F1,jet,A,10:00,10:10,10:20"], [fuel], ["T1,truck,A,10:30,"]))
    == "30 no truck on shift"
  flights = ["F1,jet,A,09:55,,11:00", "F2,jet,B,10:00,10:05,10:20"]
  expect stacked_causes(day_of(flights, [fuel], [truck])) == "15 truck shortage"
}

test "a late arrival is blamed if it cost the flight its turn, or the end of a shift" {
  flights = ["F1,jet,A,10:00,,11:00", "F2,jet,B,10:00,10:05,10:20"]
  expect stacked_causes(day_of(flights, [fuel], [truck]))
    == "5 late arrival of F2, 15 truck shortage"
  shifts = ["T1,truck,A,,10:20", "T1,truck,A,10:30,"]
  expect stacked_causes(day_of(["F1,jet,A,10:00,10:05,10:20"], [fuel], shifts))
    == "5 late arrival of F1, 25 no truck on shift"
}

test "a late arrival that cost a turn or a shift is blamed, though there was slack for its minutes" {
  flights = ["F1,jet,A,10:04,,11:00", "F2,jet,B,10:00,10:05,10:30"]
  expect stacked_causes(day_of(flights, [fuel], [truck]))
    == "13 truck shortage, 1 late arrival of F2"
  shifts = ["T1,truck,A,,10:20", "T1,truck,A,11:00,"]
  expect stacked_causes(day_of(["F1,jet,A,10:00,10:05,10:30"], [fuel], shifts))
    == "49 no truck on shift, 1 late arrival of F1"
}

test "a late arrival that cost a turn is blamed, though the flight's tasks are a pair" {
  flights = ["F1,prop,A,10:05,,10:40", "F2,jet,B,10:00,10:15,10:10"]
  tasks = ["jet,water,10,crew,", "jet,toilets,5,crew,", "prop,water,10,crew,"]
  units = ["S1,crew,A,11:00,"]
  expect stacked_causes(day_of(flights, tasks, units)).contains("15 late arrival of F2")
  expect stacked_causes(day_of(flights, tasks, units, ["jet,water,toilets"]))
    == "5 water can't overlap toilets on the jet, 15 late arrival of F2, 55 no crew on shift"
}

test "a late flight that lost its turn is blamed by the next to wait for its truck" {
  flights = ["F1,jet,A,10:00,10:25,11:30", "F2,jet,B,10:20,,11:30", "F3,jet,C,10:50,,11:10"]
  expect stacked_causes(day_of(flights, [fuel], [truck]))
    == "9 truck shortage, 1 late arrival of F1"
}

test "the end of a shift was no chance if its truck was busy until then" {
  flights = ["F1,jet,A,09:55,,11:00", "F2,jet,B,10:00,10:10,10:20"]
  shifts = ["T1,truck,A,,10:25", "T1,truck,A,11:00,"]
  expect stacked_causes(day_of(flights, [fuel], shifts)) == "60 no truck on shift"
}

test "a busy truck is a shortage if the flight was in time for its shift" {
  flights: List<Text> = ["F1,jet,A,09:55,,11:00", "F2,jet,B,10:00,{each("", "10:05")},10:20"]
  shifts = ["T1,truck,A,,10:25", "T1,truck,A,11:00,"]
  expect stacked_causes(day_of(slices(flights), [fuel], shifts))
    == "6 truck shortage, 54 no truck on shift"
}

test "a late arrival that only swapped two places in the queue isn't blamed by those behind" {
  flights = ["F1,jet,A,10:00,,12:00", "F2,jet,B,10:00,10:05,11:00", "F3,jet,C,10:06,,10:26"]
  expect stacked_causes(day_of(flights, [fuel], [truck])) == "34 truck shortage"
}

test "in a tie between the aircraft and the truck, the aircraft is blamed" {
  flights = ["F1,jet,A,09:55,,11:00", "F2,jet,B,10:00,10:15,10:20"]
  expect stacked_causes(day_of(flights, [fuel], [truck])) == "15 late arrival of F2"
}

test "a task that needs two trucks doesn't blame what held up the first to come" {
  flights = ["F1,jet,A,09:00,10:00,11:00", "F2,heavy,B,10:05,,10:25"]
  tasks = [fuel, "heavy,fuel,20,truck + truck,"]
  expect stacked_causes(day_of(flights, tasks, [truck, "T2,truck,A,10:30,"])) == "25 truck shortage"
}

test "an early wait gets no blame if a later one would have lasted as long" {
  tasks = ["jet,unload,10,crew,", "jet,fuel,20,truck,unload"]
  units = ["R1,crew,A,10:07,", "T1,truck,A,10:25,"]
  expect stacked_causes(day_of(["F1,jet,A,10:00,,10:30"], tasks, units)) == "15 no truck on shift"
}

test "a late arrival gets no blame if the gate was taken anyway" {
  flights = ["F1,jet,A,10:00,,10:30", "F2,jet,A,10:20,10:26,10:40"]
  expect stacked_causes(day_of(flights, [fuel], [truck])) == "10 two flights need gate A"
}

test "an exclusion is blamed only for what the schedule didn't allow for" {
  tasks = [fuel, "jet,board,15,,"]
  pair = ["jet,board,fuel"]
  expect stacked_causes(day_of(["F1,jet,A,10:00,10:20,10:35"], tasks, [truck], pair))
    == "20 late arrival of F1"
  expect stacked_causes(day_of(["F1,jet,A,10:00,10:20,10:30"], tasks, [truck], pair))
    == "5 fuel can't overlap board on the jet, 20 late arrival of F1"
}

test "of two excluded tasks that end together, the earlier row is blamed, whichever pair is first" {
  tasks = ["jet,clean,20,,", "jet,cater,20,,", "jet,board,10,,"]
  pairs = each(["jet,clean,board", "jet,cater,board"], ["jet,cater,board", "jet,clean,board"])
  expect stacked_causes(day_of(["F1,jet,A,10:00,,10:20"], tasks, [], pairs))
    == "10 clean can't overlap board on the jet"
}

// The jet's water and toilets are a pair, and both need the one crew.
fn day_with_shared_crew(flights: [Str], other_tasks: [Str]) -> Day {
  pair: List<Str> = ["jet,water,10,crew,", "jet,toilets,15,crew,"]
  day_of(flights, other_tasks + pair, ["S1,crew,A,,", truck], ["jet,water,toilets"])
}

test "a pair whose tasks share a crew is blamed, and so is what made the first of them late" {
  flights = ["F1,jet,A,10:00,,10:15"]
  expect stacked_causes(day_with_shared_crew(flights, []))
    == "10 water can't overlap toilets on the jet"
  expect stacked_causes(day_with_shared_crew(flights, ["jet,cater,12,crew,"]))
    == "10 water can't overlap toilets on the jet, 12 crew shortage"
}

test "a pair whose tasks share a crew is a shortage to another flight that waits for that crew" {
  first = "F1,jet,A,10:00,,10:15"
  water = "prop,water,10,crew,"
  expect stacked_causes(day_with_shared_crew([first, "F2,prop,B,10:18,,10:28"], [water]))
    == "7 crew shortage"
  expect stacked_causes(
    day_with_shared_crew([first, "F2,prop,B,10:26,,10:36"], [water, "jet,sign,5,crew,toilets"])
  ) == "4 crew shortage"
}

test "a pair whose tasks share a crew is blamed by a flight that waits for the gate or a truck" {
  second = each("F2,prop,A,10:26,,10:36", "F2,prop,B,10:26,,10:36")
  tasks = ["prop,fuel,10,truck,", "jet,fuel,5,truck,toilets"]
  expect stacked_causes(day_with_shared_crew(["F1,jet,A,10:00,,10:20", second], tasks))
    == "4 water can't overlap toilets on the jet"
}

test "a truck that comes from elsewhere just as an excluded task ends is blamed before the pair" {
  tasks = [fuel, "jet,board,15,,"]
  expect stacked_causes(
    day_of(["F1,jet,A,10:00,,10:20"], tasks, ["T1,truck,A,10:15,"], ["jet,fuel,board"])
  ) == "15 no truck on shift"
}

test "an excluded task that slipped in while the truck was on its way gets no blame" {
  tasks = [fuel, "jet,board,5,,"]
  day = day_of(["F1,jet,A,10:00,,10:20"], tasks, ["T1,truck,B,10:00,"], ["jet,fuel,board"], "A,B,5")
  expect stacked_causes(day) == "5 truck travel time"
}

test "a wait for a gate goes to whatever kept the aircraft ahead there" {
  flights = ["F1,jet,A,10:00,10:18,10:30", "F2,jet,A,10:25,,10:45"]
  expect stacked_causes(day_of(flights, [fuel], [truck]))
    == "5 two flights need gate A, 8 late arrival of F1"
}

test "an early arrival makes no clash at its gate, and blames what kept the flight ahead there" {
  early = "F2,jet,A,10:35,09:55,10:55"
  expect stacked_causes(day_of([early, "F1,jet,A,10:00,,10:30"], [fuel], [truck])) == ""
  expect stacked_causes(day_of(["F1,jet,A,10:00,10:30,10:30", early], [fuel], [truck]))
    == "15 late arrival of F1"
}

// F1's cleaning can't end before 10:30, and F2 needs the gate from 10:25, when F1 is due out.
fn day_with_short_turn(truck_start: Str, exclusions: [Str] = []) -> Day {
  flights = ["F1,jet,A,10:00,,10:25", "F2,prop,A,10:25,,10:30"]
  tasks = ["jet,clean,30,,", "jet,fuel,5,truck,", "prop,wash,5,,"]
  day_of(flights, tasks, ["T1,truck,A,{truck_start},"], exclusions)
}

test "a short ground time is blamed by the next flight if its tasks kept the gate" {
  expect stacked_causes(day_with_short_turn(each("10:00", "10:25")))
    == "5 too little ground time scheduled for F1"
  expect stacked_causes(day_with_short_turn("10:00", ["jet,clean,fuel"]))
    == "5 too little ground time scheduled for F1, 5 clean can't overlap fuel on the jet"
}

test "a short ground time isn't blamed by the next flight if another wait outlasted its tasks" {
  expect stacked_causes(day_with_short_turn("10:40")) == "20 no truck on shift"
}

test "a late arrival gets no blame if all of its tasks waited for the crew's shift" {
  tasks = ["jet,water,5,crew,", "jet,toilets,25,crew,"]
  flights = ["F1,jet,A,10:00,10:20,10:30", "F2,jet,B,10:30,,11:00"]
  count = each(1, 2)
  expect stacked_causes(day_of(flights[..count], tasks, ["S1,crew,A,10:45,18:00"]))
    == "45 no crew on shift"
  expect stacked_causes(day_of(flights[..count], tasks, ["S1,crew,A,10:00,18:00"]))
    == "20 late arrival of F1"
}

test "a wait for the gate gets no blame if the crew wasn't there yet" {
  tasks = ["jet,water,5,crew,", "jet,toilets,25,crew,", "prop,wash,5,,"]
  flights = ["F1,prop,A,09:50,,10:20", "F2,jet,A,10:00,,10:30"]
  expect stacked_causes(day_of(flights, tasks, ["S1,crew,A,10:45,"])) == "45 no crew on shift"
}

// The truck is 8 minutes from the gate, and has a break from `pause` until 11:00.
fn day_with_break(arrival: Str, pause: Str) -> Day {
  shifts = ["T1,truck,B,10:00,{pause}", "T1,truck,B,11:00,18:00"]
  day_of(["F1,jet,A,10:00,{arrival},10:25"], [fuel], shifts, travel: "A,B,8")
}

test "the end of a shift was only a chance if it had room for the trip too" {
  expect stacked_causes(day_with_break("10:15", "10:28"))
    == "10 late arrival of F1, 45 no truck on shift, 8 truck travel time"
  expect stacked_causes(day_with_break("10:15", each("10:25", "10:27")))
    == "55 no truck on shift, 8 truck travel time"
}

test "a truck with no other job is no shortage, though its shift is too short for the trip" {
  expect stacked_causes(day_with_break("", each("10:25", "10:27")))
    == "55 no truck on shift, 8 truck travel time"
}

test "an excluded task gets no blame if the truck had gone before it began" {
  tasks = [fuel, "prop,fuel,10,truck,", "prop,load,8,,", "prop,board,8,,load"]
  flights = ["F1,prop,A,09:55,10:00,11:00", "F2,jet,B,10:05,,11:00", "F3,jet,C,10:10,,10:30"]
  pairs = ["prop,fuel,load", "prop,fuel,board"]
  day = day_of(flights, tasks, ["T1,truck,A,10:01,"], pairs)
  expect not stacked_causes(day).contains("fuel can't overlap board")
  expect stacked_causes(day)
    == stacked_causes(day_of(flights, tasks, ["T1,truck,A,10:01,"], pairs[..1]))
}

test "a shift gets no blame if an excluded task would have waited as long for its truck" {
  tasks = ["jet,water,10,crew,", "jet,fuel,10,truck,", "jet,board,5,,water"]
  units = ["S1,crew,A,10:30,", "T1,truck,B,10:36,"]
  pairs = ["jet,water,fuel", "jet,fuel,board"]
  expect stacked_causes(day_of(["F1,jet,A,10:00,10:28,10:15"], tasks, units, pairs, "A,B,5"))
    == "36 no truck on shift, 5 truck travel time"
}

test "a holdup that only swapped two of a flight's own tasks gets no blame from it" {
  tasks = [
    "jet,clean,2,cleaner,", "jet,deplane,4,,", "jet,water,10,crew,deplane",
    "jet,toilets,10,crew,clean",
  ]
  units = ["C1,cleaner,A,10:05,", "S1,crew,A,10:45,"]
  expect stacked_causes(day_of(["F1,jet,A,10:00,,10:14"], tasks, units))
    == "10 crew shortage, 41 no crew on shift"
}

test "a swap of an excluded pair is only blamed by those who'd have had the truck sooner" {
  tasks = [fuel, "jet,board,15,,", "prop,fuel,20,truck,"]
  flights = ["F1,jet,A,10:00,,10:20", "F2,prop,B,10:20,,10:40"]
  units = ["T1,truck,A,10:05,"]
  pair = ["jet,fuel,board"]
  expect stacked_causes(day_of(flights[..1], tasks, units, pair))
    == "15 fuel can't overlap board on the jet"
  expect stacked_causes(day_of(flights, tasks, units, pair))
    == "5 no truck on shift, 10 fuel can't overlap board on the jet"
}

test "a swap is blamed if it put off a task that had more work to follow" {
  tasks = [fuel, "jet,board,15,,", "jet,sign,10,,fuel"]
  expect stacked_causes(
    day_of(["F1,jet,A,10:00,,10:30"], tasks, ["T1,truck,A,10:05,"], ["jet,fuel,board"])
  ) == "5 no truck on shift, 10 fuel can't overlap board on the jet"
}

test "a late arrival that only swapped two places at a gate isn't blamed by those behind" {
  first = each("F1,jet,A,10:00,,11:00", "F1,jet,A,09:00,,10:00")
  flights = [first, "F2,jet,A,10:10,,10:30", "F3,jet,A,10:05,10:15,10:25", "F4,jet,A,10:20,,10:40"]
  expect stacked_causes(day_of(flights[..3], [fuel], [truck])).contains("10 late arrival of F3")

  // F3 could only have made room for F4 by using the gate while it was empty.
  expect stacked_causes(day_of(flights, [fuel], [truck]))
    == if first.ends_with("11:00") {
      "80 two flights need gate A"
    } else {
      "20 two flights need gate A, 10 late arrival of F3"
    }
}

test "the shares add up, and no flight is blamed for more than it did" (seed: u32) {
  expect_fair_shares(random_day(seed))
}

test "so it is when flights have slots, and aircraft come back" (seed: u32) {
  expect_fair_shares(with_slots(with_returns(random_day(seed), seed), seed))
}

test "a cause that kept units of two kinds away is counted once" {
  expect_fair_shares(random_day(2305071983))
}

fn expect_fair_shares(day: Day) {
  played = dispatch.play(day)
  blame = trace(day, played)
  for id: FlightId, flight in day.flights {
    departed = played.turns[id].departed else continue
    shares = blame.delay(id).by_cause()
    expect shares.values().sum() == departed - flight.due_out
    for cause, minutes in shares {
      if cause is :late_arrival(late) {
        expect minutes <= day.flights[late].actual_in - day.flights[late].due_in
      }

      if cause is :slot(held) {
        expect day.flights[held].slot == played.turns[held].departed
        expect minutes <= (played.delay(day, held) else panic("it left at its slot"))
      }

      if cause is :short_turn(tight) {
        ground_time = day.flights[tight].due_out - day.flights[tight].due_in
        expect minutes <= day.plan_of(tight).shortest_turn() - ground_time
      }
    }
  }
}

// All of F1's tasks need the one crew, and no two of them may overlap. F2 comes to another gate
// after the last of them is ready, and F3 needs only F1's gate.
fn day_of_crew_work(seed: u32, is_held_up: Bool) -> Day {
  var rng = random.new(seed), pairs = List<Text>()
  var tasks: List<Text> = ["prop,water,10,crew,", "glider,wash,10,,"]
  arrival = if is_held_up { rng.between(601, 620) } else { 600 }
  crew_start = rng.between(580, if is_held_up { 620 } else { 600 })
  var done = max(arrival, crew_start)
  for task in 0..rng.between(2, 4) {
    var after = List<Text>()
    for earlier in 0..task {
      if rng.chance(0.3) { after.push("t{earlier}") } else { pairs.push("jet,t{task},t{earlier}") }
    }

    minutes = rng.between(4, 15)
    needs = if rng.chance(0.3) { "crew + truck" } else { "crew" }
    tasks.push("jet,t{task},{minutes},{needs},{after.join("+")}")
    done += minutes
  }

  times = "{clock.text(done - 3)},,{clock.text(done + 7)}"
  flights = [
    "F1,jet,A,10:00,{clock.text(arrival)},10:01",
    "F2,prop,B,{times}",
    "F3,glider,A,{times}",
  ]
  units = ["S1,crew,A,{clock.text(crew_start)},", truck]
  day_of(slices(flights), slices(tasks), units, slices(pairs))
}

test "tasks that can't overlap anyway are only a shortage to a flight that waits for their crew" (
  seed: u32,
  is_held_up: Bool,
) {
  expect_pairs_win_ties(seed, is_held_up)
}

test "a holdup keeps its blame through several pairs that share a crew" {
  expect_pairs_win_ties(each(2701, 8632), is_held_up: true)
  tasks = ["jet,cater,12,crew,", "jet,water,10,crew,", "jet,toilets,15,crew,"]
  pairs = ["jet,cater,water", "jet,water,toilets"]
  expect stacked_causes(day_of(["F1,jet,A,10:00,10:05,10:37"], tasks, ["S1,crew,A,,"], pairs))
    == "5 late arrival of F1"
}

fn expect_pairs_win_ties(seed: u32, is_held_up: Bool) {
  day = day_of_crew_work(seed, is_held_up)
  blame = trace(day, dispatch.play(day))
  [own, for_crew, for_gate] = day.flight_ids().map(id => blame.delay(id)) else panic("it has three")
  expect own.only(each => each is :shortage(_)).total == 0
  expect for_gate.only(each => each is :shortage(_)).total == 0
  expect for_crew.only(each => each is :exclusion(_, _, _)).total == 0
  if not is_held_up { expect for_crew.ranked() == [(Cause.shortage(KindId(0)), 3)] }

  // What held up the first task held up all the others.
  holdups = own.only(each => each is :late_arrival(_) | :off_shift(_))
  expect (holdups.total > 0) == is_held_up
}

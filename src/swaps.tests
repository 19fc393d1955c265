// Tests the blame for a holdup that changes the order of a flight's own tasks.
import ./blame
import ./day { Day, FlightId }
import ./dispatch
import ./replay
import ./samples { day_of, day_of_swaps, day_of_trips, slices }
import ./schedule { Schedule }
import ./shares { ranked_causes_of_each }

// Board can't overlap either of the truck's tasks, so the three take 45 min in any order.
test "a shift that only changed which of a pair went first gets no blame" {
  (board, water) = ("jet,board,20,,", "jet,water,5,truck,")
  tasks = each(["jet,fuel,20,truck,", board, water], ["jet,fuel,20,truck,", water, board])
  pairs = ["jet,fuel,board", "jet,board,water"]
  expect ranked_causes_of_each(
    day_of(["F1,jet,A,06:00,,06:25"], tasks, ["T1,truck,A,06:15,"], pairs)
  ) == ["20 fuel can't overlap board on the jet"]
}

// F1 comes at 06:15, so its fuel keeps its unload from having the crew before its clean does.
fn day_with_swap(second: Str, more_tasks: [Str] = [], due_out: Str = "06:40") -> Day {
  flights: List<Text> = ["F1,jet,A,06:00,06:15,{due_out},,", second]
  tasks = ["jet,unload,15,crew,", "jet,fuel,20,,", "jet,load,15,crew,unload", "jet,clean,15,crew,"]
  units = ["C1,crew,A,06:30,", "T1,truck,A,,"]
  day_of(slices(flights), tasks + more_tasks, units, ["jet,unload,fuel"])
}

test "a harmless swap isn't blamed by the next flight for the gate or the crew, or by the return" {
  ahead = "20 no crew on shift, 15 crew shortage"
  expect ranked_causes_of_each(day_with_swap("F2,prop,A,06:40,,06:50,,", ["prop,wash,10,,"]))
    == [ahead, ahead]

  // The return has a shortage of its own, and the slack for it.
  expect ranked_causes_of_each(day_with_swap("F2,jet,B,09:00,,09:45,F1,"))
    == [ahead, "25 crew shortage, 10 no crew on shift"]

  // F1 itself is on time.
  expect ranked_causes_of_each(
    day_with_swap("F2,prop,B,07:01,,07:11,,", ["prop,wash,10,crew,"], "07:15")
  ) == ["", "14 no crew on shift"]
}

// On time, F1's water would have been done with the truck by 07:00.
test "a swap that was harmless to its own flight is blamed by one that it kept from a truck" {
  tasks = ["jet,water,15,truck,unload", "prop,water,10,truck,"]
  expect ranked_causes_of_each(day_with_swap("F2,prop,B,07:01,,07:11,,", tasks)) == [
    "20 no crew on shift, 15 crew shortage",
    "10 no crew on shift, 3 late arrival of F1, 1 unload can't overlap fuel on the jet",
  ]
}

// Either could be blamed then, though neither alone makes any difference.
fn has_tasks_that_end_together(played: Schedule) -> Bool {
  Set.of(played.jobs.map(job => job.end)).size < played.jobs.size
}

// The causes that a flight blames, though it would leave no sooner without them, whatever order the
// work then took. Those that its departure really waited for are left out.
fn idle_in_any_order(day: Day, id: FlightId) -> List<Text> {
  played = dispatch.play(day)
  if has_tasks_that_end_together(played) { return [] }
  delay = blame.trace(day, played).delay(id)
  waited_for = replay.last_straws(day, played, id)
  idle = delay.by_cause().keys().filter(each => {
    each != :short_turn(id)
      and not waited_for.has(each)
      and (dispatch.play(replay.without(day, each)).delay(day, id) else panic("it left"))
        >= delay.total
  })

  idle.map(each => each.describe(day))
}

test "a flight on its own blames no holdup without which it would leave no sooner" {
  set_time_limit(120s)
  var idle = List<Text>()
  for seed in u32(0)..4000 {
    var lone = day_of_swaps(seed)
    lone.flights.truncate(1)
    for day in [lone, day_of_trips(seed)] {
      idle.append(idle_in_any_order(day, FlightId(0)).map(each => "{seed} {each}"))
    }
  }

  // That shift is blamed for a gap that a task would have fitted in, so it's no swap. The flight
  // leaves 4 min later without it.
  expect idle == ["2475 no kind1 on shift"]
}

test "nor does the next flight for its gate or its crew" {
  set_time_limit(120s)
  var idle = List<Text>()
  for seed in u32(0)..4000 {
    idle.append(idle_in_any_order(day_of_swaps(seed), FlightId(1)).map(each => "{seed} {each}"))
  }

  expect idle == []
}

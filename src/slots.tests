// Tests the blame on days when flights have slots.
import ./blame
import ./dispatch
import ./replay
import ./samples { day_of, jets_and_gliders, slices, tangled_day, with_returns, with_slots }
import ./shares { ranked_causes }
import ./summary

// F1's work ends at 10:35. F2 waits for its gate, or is its return.
test "the later of a slot and the work gets the whole delay, and the work wins a tie" {
  (slot, expected) = each(
    ("10:20", "15 late arrival of F1"),
    ("10:34", "15 late arrival of F1"),
    ("10:35", "15 late arrival of F1"),
    ("10:36", "16 departure slot of F1"),
  )
  first = "F1,jet,A,10:00,10:15,10:20,,,{slot}"
  expect ranked_causes(jets_and_gliders([first])) == expected
  expect ranked_causes(jets_and_gliders([
    first,
    each("F2,jet,A,10:20,,10:40,,,", "F2,jet,B,12:00,,12:20,F1,,"),
  ])) == expected
}

test "what held up a task still reaches others through its unit, though a slot outlasted it" {
  expect ranked_causes(jets_and_gliders([
    "F1,jet,A,10:00,10:15,10:20,11:00", "F2,jet,B,10:20,,10:40,",
  ])) == "15 late arrival of F1"
}

test "a short ground time gets no blame, from any flight, if the slot outlasted the work" {
  first = "F1,jet,A,10:00,,10:15,,,10:35"
  expect ranked_causes(jets_and_gliders([first])) == "20 departure slot of F1"
  expect ranked_causes(jets_and_gliders([
    first,
    each("F2,jet,A,10:15,,10:35,,,", "F2,jet,B,12:00,,12:20,F1,,"),
  ])) == "20 departure slot of F1"
  expect ranked_causes(jets_and_gliders(["F1,jet,A,10:00,09:50,10:15,10:20"]))
    == "5 departure slot of F1"
}

test "the part of a wait for a gate that was coming anyway isn't the slot's" {
  expect ranked_causes(jets_and_gliders(["F1,jet,A,10:00,,10:30,10:50", "F2,jet,A,10:25,,10:45,"]))
    == "20 departure slot of F1, 5 two flights need gate A"
}

test "a flight's own slot takes over from another's only if it outlasts the work" {
  (slot, expected) =
    each(("11:10", "20 departure slot of F1"), ("11:11", "21 departure slot of F2"))
  flights: List<Text> = ["F1,jet,A,10:00,,10:30,10:50", "F2,jet,A,10:30,,10:50,{slot}"]
  expect ranked_causes(jets_and_gliders(slices(flights))) == expected
}

// G1 keeps F2 off the gate for 10 min.
const held_glider = "G1,glider,A,09:30,,10:00,10:10"
const next_jet = "F2,jet,A,10:00,,10:20,"

test "a slot keeps its blame if it cost another flight a shift, and only then" {
  expect ranked_causes(
    jets_and_gliders([held_glider, next_jet], ["T1,truck,A,,10:25", "T1,truck,A,10:40,"])
  ) == "30 no truck on shift, 10 departure slot of G1"
  expect ranked_causes(
    jets_and_gliders([held_glider, next_jet], ["T1,truck,A,,10:15", "T1,truck,A,10:40,"])
  ) == "40 no truck on shift"
}

test "a slot keeps its blame if it cost another flight its turn, and only then" {
  expect ranked_causes(jets_and_gliders([held_glider, "F3,jet,B,10:05,,11:00,", next_jet]))
    == "15 truck shortage, 10 departure slot of G1"
  expect ranked_causes(jets_and_gliders([held_glider, "F3,jet,B,09:55,,11:00,", next_jet]))
    == "15 truck shortage"
}

// G1's work ends at 10:10. F2 has to be at the gate by 10:05 for the truck's first shift.
test "a late arrival gets no blame for a shift that the slot would have lost anyway" {
  (slot, expected) = each(
    ("10:05", "30 no truck on shift, 10 late arrival of G1"),
    ("10:06", "40 no truck on shift"),
  )
  flights: List<Text> = ["G1,glider,A,09:40,09:50,10:00,{slot}", next_jet]
  expect ranked_causes(jets_and_gliders(slices(flights), [
    "T1,truck,A,,10:25", "T1,truck,A,10:40,",
  ])) == expected
}

// The slot's 10 min cost F2 the crew's first shift, and that cost it the truck's.
test "a slot keeps its blame for a shift, however few its own minutes are" {
  work = ["jet,unload,10,crew,", "jet,fuel,10,truck,unload", "glider,wash,20,,"]
  units = ["R1,crew,A,,10:15", "R1,crew,A,10:40,", "T1,truck,A,,10:40", "T1,truck,A,11:00,"]
  expect ranked_causes(day_of([held_glider, next_jet], work, units))
    == "30 no crew on shift, 10 departure slot of G1, 10 no truck on shift"
}

// On time, G2 would have had the gate before G1, but F2 would still have waited for G1's slot.
test "a lost turn at the gate gets no blame for a shift that the other's slot would have lost" {
  flights = [
    "G1,glider,A,10:05,,10:25,11:00",
    "G2,glider,A,10:00,10:08,10:20,",
    "F2,jet,A,10:20,,10:40,",
  ]
  (pause, is_blamed) = each(("11:19", false), ("11:20", true))
  shifts: List<Text> = ["T1,truck,A,,{pause}", "T1,truck,A,12:00,"]
  expect ranked_causes(jets_and_gliders(flights, slices(shifts))).contains("late arrival of G2")
    == is_blamed
}

// Each flight gets a gate of its own, so a slot can't hold up any other.
fn expect_slots_reach_nobody_else(seed: u32) {
  var day = tangled_day(seed)
  for gate in replay.places_of(day) { day = replay.without(day, :gate_clash(gate)) }
  slotted = with_slots(day, seed)
  (played, replayed) = (dispatch.play(day), dispatch.play(slotted))
  expect replayed.jobs == played.jobs
  (traced, retraced) = (blame.trace(day, played), blame.trace(slotted, replayed))
  for id in played.late_flights(day) {
    if replayed.delay(day, id) == played.delay(day, id) {
      expect retraced.delay(id).ranked() == traced.delay(id).ranked()
    }
  }
}

test "with a gate each, slots change no job, and no shares of a flight that they don't delay" (
  seed: u32,
) {
  expect_slots_reach_nobody_else(seed)
}

test "a slot doesn't change whether a holdup only swapped two of its flight's tasks" {
  expect_slots_reach_nobody_else(16673)
}

test "a slot at due_out is the same as none" (seed: u32) {
  day = with_returns(tangled_day(seed), seed)
  var slotted = copy day
  for edit flight in slotted.flights { flight.slot = flight.due_out }
  (played, replayed) = (dispatch.play(day), dispatch.play(slotted))
  expect replayed == played
  expect summary.report(slotted, replayed) == summary.report(day, played)
}

test "a flight's own slot gets its whole delay if the work ends before it, and otherwise none" (
  seed: u32,
) {
  day = with_slots(with_returns(tangled_day(seed), seed), seed)
  played = dispatch.play(day)
  traced = blame.trace(day, played)
  for id in played.late_flights(day) {
    slot = day.flights[id].slot else continue
    delay = traced.delay(id)
    is_held = played.jobs.all(job => job.flight != id or job.end < slot)
    expect (delay.by_cause().get(:slot(id)) else 0) == if is_held { delay.total } else { 0 }
  }
}

// Tests the blame on days when flights have slots.
import ./blame
import ./day { Day, FlightId }
import ./dispatch
import ./samples { day_of, slices }

const tasks = ["jet,fuel,20,truck,", "glider,wash,20,,"]
const truck = "T1,truck,A,,"

// The causes of the last flight's delay, with the largest first.
fn causes_on(day: Day) -> Text {
  delay = blame.trace(day, dispatch.play(day)).delay(FlightId(day.flights.size - 1))
  delay.ranked().map(((cause, minutes)) => "{minutes} {cause.describe(day)}").join(", ")
}

fn causes(flights: [Str], units: [Str] = [truck]) -> Text {
  causes_on(day_of(flights, tasks, units))
}

// F1's work ends at 10:35. F2 waits for its gate, or is its return.
test "the later of a slot and the work gets the whole delay, and the work wins a tie" {
  (slot, expected) = each(
    ("10:20", "15 late arrival of F1"),
    ("10:34", "15 late arrival of F1"),
    ("10:35", "15 late arrival of F1"),
    ("10:36", "16 departure slot of F1"),
  )
  first = "F1,jet,A,10:00,10:15,10:20,,,{slot}"
  expect causes([first]) == expected
  expect causes([first, each("F2,jet,A,10:20,,10:40,,,", "F2,jet,B,12:00,,12:20,F1,,")]) == expected
}

test "what held up a task still reaches others through its unit, though a slot outlasted it" {
  expect causes(["F1,jet,A,10:00,10:15,10:20,11:00", "F2,jet,B,10:20,,10:40,"])
    == "15 late arrival of F1"
}

test "a flight that waits for its slot still blames its own short ground time, but others don't" {
  first = "F1,jet,A,10:00,,10:15,,,10:35"
  expect causes([first]) == "15 departure slot of F1, 5 too little ground time scheduled for F1"
  expect causes([first, each("F2,jet,A,10:15,,10:35,,,", "F2,jet,B,12:00,,12:20,F1,,")])
    == "20 departure slot of F1"
  expect causes(["F1,jet,A,10:00,09:50,10:15,10:20"]) == "5 too little ground time scheduled for F1"
}

test "the part of a wait for a gate that was coming anyway isn't the slot's" {
  expect causes(["F1,jet,A,10:00,,10:30,10:50", "F2,jet,A,10:25,,10:45,"])
    == "20 departure slot of F1, 5 two flights need gate A"
}

test "a flight's own slot takes over from another's only if it outlasts the work" {
  (slot, expected) =
    each(("11:10", "20 departure slot of F1"), ("11:11", "21 departure slot of F2"))
  flights: List<Text> = ["F1,jet,A,10:00,,10:30,10:50", "F2,jet,A,10:30,,10:50,{slot}"]
  expect causes(slices(flights)) == expected
}

import ./clock
import ./samples { day_of, slices }
import ./sheet { Mistake }

fn flights_of(rows: [Str]) -> List<Flight> {
  day_of(rows, ["jet,fuel,20,truck,"], ["T1,truck,A,,"]).flights
}

test "a flight is punctual unless it has an actual arrival" {
  flights = flights_of(["F1,jet,A,10:00,,11:00", "F2,jet,B,23:50,24:10,24:30"])
  expect flights.map(flight => (flight.due_in, flight.actual_in, flight.due_out))
    == [(600, 600, 660), (1430, 1450, 1470)]
}

test "a flight that can't be understood is refused" {
  second = each(
    "F1,jet,B,12:00,,13:00",
    "F2,prop,B,12:00,,13:00",
    "F2,jet,Z,12:00,,13:00",
    "F2,jet,B,23:50,,00:30",
    "F2,jet,B,23:50,00:10,24:30",
    ",jet,B,12:00,,13:00",
  )
  expect flights_of(["F1,jet,A,10:00,,11:00", second]) fails Mistake {
    file: "flights.csv",
    line: 3,
    ..,
  }
}

type NearMidnight = Int where 22 * 60 <= it <= 26 * 60

// Either time may be written as a clock shows it, with no hours past 24.
test "an arrival near midnight is as late or as early as was meant, or it's refused" (
  due_in: NearMidnight,
  arrival: NearMidnight,
) {
  written_due_in = each(due_in, due_in % (24 * 60))
  written_arrival = each(arrival, arrival % (24 * 60))
  times = [written_due_in, written_arrival, written_due_in + 30].map(time => clock.text(time))
  row = "F1,jet,A,{times.join(",")}"
  if written_arrival - written_due_in == arrival - due_in {
    expect flights_of([row]).map(flight => flight.actual_in - flight.due_in) == [arrival - due_in]
  } else {
    expect flights_of([row]) fails Mistake { file: "flights.csv", line: 2, .. }
  }
}

test "a previous flight may be in any row, and a blank away is the whole scheduled gap" {
  flights = flights_of([
    "F2,jet,A,12:00,,13:00,F1,",
    "F1,jet,B,10:00,10:30,11:00,,",
    "F3,jet,A,13:01,,14:00,F2,1",
    "F4,jet,A,15:00,,16:00,F3,45",
  ])

  expect flights.map(flight => flight.previous.map(each => (Int(each.flight), each.away)))
    == [some((1, 60)), none, some((0, 1)), some((2, 45))]
}

// The mistake in a row for F4, which is due in at 12:00.
fn mistake_in_return(previous: Str, away: Str) -> Text {
  flights: List<Text> = [
    "F1,jet,A,08:00,,09:00,,",
    "F2,jet,A,10:00,,11:00,F1,",
    "F3,jet,B,11:00,,12:00,,",
    "F4,jet,A,12:00,,13:00,{previous},{away}",
    "P1,prop,C,08:00,,09:00,,",
  ]
  _ = day_of(slices(flights), ["jet,wash,5,,", "prop,wash,5,,"], []) catch e { return "{e}" }
  ""
}

test "a previous flight that this aircraft can't have left as is refused" {
  (previous, reason) = each(
    ("F9", "but there's no such flight"),
    ("f2", "but there's no such flight"),
    ("P1", "which is another type of aircraft"),
    ("F1", "but so does an earlier row"),
    ("F3", "whose due_out isn't before this due_in"),
    ("F4", "whose due_out isn't before this due_in"),
  )
  expect mistake_in_return(previous, "")
    == "flights.csv, line 5: previous names {previous}, {reason}"
}

test "away needs a previous flight, and has to fit in the scheduled gap" {
  expect mistake_in_return("F2", each("1", "60")) == ""
  expect mistake_in_return("F2", each("0", "61", "-5", "1.5", "0:30", "99999999999999999999"))
    == "flights.csv, line 5: away must be a whole number from 1 to 60, the scheduled gap"
  expect mistake_in_return("", "30") == "flights.csv, line 5: away is given, but previous is blank"
}

test "a slot may be blank, at due_out or any time after it" {
  flights = flights_of([
    "F1,jet,A,10:00,,11:00,",
    "F2,jet,A,10:00,,11:00,11:00",
    "F3,jet,A,23:15,,23:50,24:10",
    "F4,jet,A,00:00,,00:30,99:59",
  ])

  expect flights.map(flight => flight.slot) == [none, some(660), some(1450), some(5999)]
}

import ./clock
import ./samples { day_of }
import ./sheet { Mistake }

fn flights_of(rows: [Str]) -> List<Flight> {
  day_of(rows, ["jet,fuel,20,truck,"], ["T1,truck,A,,"]).flights
}

test "a flight is punctual unless it has an actual arrival" {
  flights = flights_of(["F1,jet,A,10:00,,11:00", "F2,jet,B,23:50,24:10,24:30"])
  expect flights.map(flight => (flight.due_in, flight.actual_in, flight.due_out))
    == [(600, 600, 660), (1430, 1450, 1470)]
}

test "a flight that can't be understood is refused" {
  second = each(
    "F1,jet,B,12:00,,13:00",
    "F2,prop,B,12:00,,13:00",
    "F2,jet,Z,12:00,,13:00",
    "F2,jet,B,23:50,,00:30",
    "F2,jet,B,23:50,00:10,24:30",
    ",jet,B,12:00,,13:00",
  )
  expect flights_of(["F1,jet,A,10:00,,11:00", second]) fails Mistake {
    file: "flights.csv",
    line: 3,
    ..,
  }
}

type NearMidnight = Int where 22 * 60 <= it <= 26 * 60

// Either time may be written as a clock shows it, with no hours past 24.
test "an arrival near midnight is as late or as early as was meant, or it's refused" (
  due_in: NearMidnight,
  arrival: NearMidnight,
) {
  written_due_in = each(due_in, due_in % (24 * 60))
  written_arrival = each(arrival, arrival % (24 * 60))
  times = [written_due_in, written_arrival, written_due_in + 30].map(time => clock.text(time))
  row = "F1,jet,A,{times.join(",")}"
  if written_arrival - written_due_in == arrival - due_in {
    expect flights_of([row]).map(flight => flight.actual_in - flight.due_in) == [arrival - due_in]
  } else {
    expect flights_of([row]) fails Mistake { file: "flights.csv", line: 2, .. }
  }
}

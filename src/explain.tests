import ./dispatch
import ./samples { day_of }

// What follows the last flight's timeline.
fn explanation(day: Day) -> Text {
  text = report(day, dispatch.play(day), FlightId(day.flights.size - 1))
  text.cut_text("\n\n").1 else ""
}

test "a chain is followed through a gate, an exclusion and a truck" {
  day = day_of(
    ["F1,prop,A,09:40,09:55,12:00", "F2,jet,B,10:00,,10:35", "F3,prop,B,10:35,,10:55"],
    ["jet,fuel,20,truck,", "jet,clean,16,,", "jet,board,15,,clean", "prop,fuel,20,truck,"],
    ["T1,truck,A,,"],
    ["jet,fuel,board"],
  )

  expect explanation(day) == """
    15 min: late arrival of F1
      F3 waited for gate B, which F2 had until 10:50
        because F2 board couldn't overlap F2 fuel until 10:35
        because F2 fuel waited for T1, which was on F1 fuel until 10:15
        because F1 arrived at 09:55, not 09:40

    """
}

test "a wait that only a shift or the schedule explains ends there" {
  day = day_of(["F1,jet,A,10:00,,10:05"], ["jet,load,10,crew,"], ["R1,crew,A,10:08,"])
  expect explanation(day) == """
    8 min: no crew on shift
      F1 load waited for R1, whose shift began at 10:08

    5 min: too little ground time scheduled for F1
      F1 was given 5 min for 10 min of tasks

    """
}

test "a cause that came by two routes shows both" {
  day = day_of(
    ["F1,prop,A,09:55,,12:00", "F2,prop,B,10:22,,12:00", "F3,jet,C,10:00,,10:30"],
    ["jet,unload,10,crew,", "jet,clean,10,,unload", "jet,load,10,crew,clean", "prop,load,10,crew,"],
    ["R1,crew,A,,"],
  )

  expect explanation(day) == """
    12 min: crew shortage
      5 min: F3 unload waited for R1, which was on F1 load until 10:05
      7 min: F3 load waited for R1, which was on F2 load until 10:32

    """
}

// T1's shift would have had room for both flights, if the crew had been there at 10:30.
test "a unit that was done before the task was ready isn't said to have been waited for" {
  day = day_of(
    ["F1,jet,A,10:00,,10:45", "F2,jet,A,10:05,,10:50"],
    ["jet,fuel,10,truck + crew,", "jet,close,5,,fuel"],
    ["T1,truck,A,10:30,10:55", "T2,truck,A,11:10,", "R1,crew,A,10:45,"],
  )

  expect explanation(day) == """
    30 min: no crew on shift
      F2 fuel missed its chance to have T1, which was on F1 fuel until 10:55
        because F1 fuel waited for R1, whose shift began at 10:45

    5 min: no truck on shift
      F2 fuel waited for T2, whose shift began at 11:10

    """
}

test "a punctual flight has nothing to explain" {
  expect explanation(day_of(["F1,jet,A,10:00,,11:00"], ["jet,wash,5,,"], [])) == ""
}

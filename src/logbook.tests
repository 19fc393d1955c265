import ./dispatch
import ./samples { day_of, fuel }

// T1 has a 5 min trip to each flight. It fuels F1 from 10:00 and, after its break, F2 from 12:00.
fn day_with_break() -> Day {
  flights = ["F1,jet,A,10:00,,10:30", "F2,jet,B,12:00,,12:30"]
  day_of(flights, [fuel], ["T1,truck,B,09:00,11:00", "T1,truck,B,11:30,"], travel: "A,B,5")
}

test "a unit is spare until its task is ready, or until it has to set out if trips count" {
  day = day_with_break()
  played = dispatch.play(day)
  var logbook = Logbook(day, played)
  logbook.record(JobId(0))
  expect logbook.last_spare[KindId(0)] == LastSpare { ignoring_trips: 599, allowing_for_trips: 594 }
}

test "a shift that a unit has left has no latest job, but it's known when its work ended" {
  day = day_with_break()
  played = dispatch.play(day)
  (unit, first) = (UnitId(0), day.roster.units[0].shifts[0])
  var logbook = Logbook(day, played)
  expect (logbook.latest_job_in(unit, first), logbook.done_with(unit, first)) == (none, 540)
  logbook.record(JobId(0))
  expect (logbook.latest_job_in(unit, first), logbook.done_with(unit, first)) == (JobId(0), 620)
  logbook.record(JobId(1))
  expect (logbook.latest_job_in(unit, first), logbook.done_with(unit, first)) == (none, 620)
}

import ./dispatch
import ./samples { day_of }

// The jobs are F1's fuel at 10:00, F1's board at 10:20, F2's fuel at 10:25, F1's close at 10:30 and
// F3's wash at 11:00, which is when F1 leaves the gate.
fn sample() -> Day {
  day_of(
    ["F1,jet,A,10:00,,11:00", "F2,prop,B,10:05,,11:00", "F3,glider,A,10:50,,12:00"],
    [
      "jet,fuel,20,truck,",
      "jet,board,10,,",
      "jet,close,5,,board",
      "prop,fuel,20,truck,",
      "glider,wash,5,,",
    ],
    ["T1,truck,A,06:00,10:50", "R1,crew,A,,"],
    ["jet,fuel,board"],
    "A,B,5",
  )
}

fn Schedule.job_at(self, start: Int) -> edit Job {
  @jobs.first_where(job => job.start == start) else panic("the sample has that job")
}

fn Schedule.move(edit self, start: Int, by: Int) {
  edit job = @job_at(start)
  job.start += by
  job.end += by
}

type Fault =
  | no_time_to_travel
  | two_places
  | overtime
  | shift_made_up
  | trip_misrecorded
  | origin_misrecorded
  | before_docking
  | excluded_overlap
  | out_of_order
  | cut_short
  | no_unit
  | wrong_kind
  | done_twice
  | work_undone
  | work_borrowed
  | stranded_with_borrowed_work
  | leaves_early
  | docks_before_arriving
  | shared_gate

test "the audit catches each way to break a rule" {
  day = sample()
  var played = dispatch.play(day)
  expect keeps_rules(day, played)
  match each(Fault.all) {
    :no_time_to_travel => played.move(625, -1)
    :two_places => played.move(625, -10)
    :overtime => played.move(625, 6)
    :shift_made_up => played.job_at(625).assignments[0].shift.end = none
    :trip_misrecorded => played.job_at(625).assignments[0].free += 1
    :origin_misrecorded => played.job_at(625).assignments[0].from = day.flights[1].gate
    :before_docking => played.move(600, -1)
    :excluded_overlap => played.move(620, -1)
    :out_of_order => played.move(630, -1)
    :cut_short => played.job_at(625).end -= 1
    :no_unit => played.job_at(625).assignments.clear()
    :wrong_kind => played.job_at(625).assignments[0].unit = UnitId(1)
    :done_twice => played.jobs.push(played.job_at(630))
    :work_undone => {
      _ = played.jobs.pop()
      played.turns[FlightId(2)].jobs[TaskId(0)] = none
    }
    :work_borrowed => {
      _ = played.jobs.pop()
      played.turns[FlightId(2)].jobs[TaskId(0)] = JobId(0)
    }
    :stranded_with_borrowed_work => {
      _ = played.jobs.pop()
      played.turns[FlightId(2)].jobs[TaskId(0)] = JobId(0)
      played.turns[FlightId(2)].departed = none
    }
    :leaves_early => played.turns[FlightId(1)].departed = 659
    :docks_before_arriving => played.turns[FlightId(1)].docked = 604
    :shared_gate => played.turns[FlightId(2)].docked = 659
  }

  expect not keeps_rules(day, played)
}

// Nothing else is wrong with this schedule, since a flight that never departs may have work undone.
test "the audit catches a task whose earlier task was never done" {
  day = day_of(["F1,jet,A,10:00,,11:00"], ["jet,close,5,,board", "jet,board,10,,"], [])
  var played = dispatch.play(day)
  _ = played.jobs.remove(0)
  played.turns[FlightId(0)].departed = none
  played.turns[FlightId(0)].jobs.items = [JobId(0), each(none, some(JobId(0)))]
  expect not keeps_rules(day, played)
}

test "the audit catches one unit in both of a job's places" {
  units = ["T1,truck,A,,", "T2,truck,A,,"]
  day = day_of(["F1,heavy,A,10:00,,11:00"], ["heavy,fuel,30,truck + truck,"], units)
  var played = dispatch.play(day)
  played.jobs[0].assignments[1] = played.jobs[0].assignments[0]
  expect not keeps_rules(day, played)
}

test "the audit catches a flight that docks at a gate that's never vacated" {
  day = sample()
  var played = dispatch.play(day)
  played.turns[FlightId(0)].departed = none
  expect not keeps_rules(day, played)
}

type BadReturn = too_soon | too_late | unseen | docks_while_away | never_left | left_later

// F1 leaves at 10:40, so F2 is back at 11:10. It has nothing to do until the truck comes at 11:30.
test "the audit catches an aircraft that isn't back just when it can be" {
  flights = ["F1,jet,A,10:00,10:20,10:30,,", "F2,jet,B,11:00,,11:30,F1,"]
  day = day_of(flights, ["jet,fuel,20,truck,"], ["T1,truck,A,,10:40", "T1,truck,A,11:30,"])
  var played = dispatch.play(day)
  (first, second) = (FlightId(0), FlightId(1))
  expect played.turns[second].arrived == 670
  match each(BadReturn.all) {
    :too_soon => played.turns[second].arrived = 669
    :too_late => {
      played.turns[second].arrived = 671
      played.turns[second].docked = 671
    }
    :unseen => played.turns[second].arrived = none
    :docks_while_away => played.turns[second].docked = 669
    :never_left => played.turns[first].departed = none
    :left_later => played.turns[first].departed = 641
  }

  expect not keeps_rules(day, played)
}

test "the audit catches a flight that leaves before its slot" {
  day = day_of(["F1,jet,A,10:00,,10:30,10:50"], ["jet,wash,5,,"], [])
  var played = dispatch.play(day)
  expect played.turns[FlightId(0)].departed == 650
  played.turns[FlightId(0)].departed = each(630, 649)
  expect not keeps_rules(day, played)
}

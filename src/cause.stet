// The root causes of delay, and the waits that carry it from one task or flight to another.
import ./apron { PlaceId }
import ./day { Day, FlightId, PlanId }
import ./plan { TaskId }
import ./roster { KindId, UnitId }
import ./schedule { JobId }

pub type Cause =
  | late_arrival(FlightId)
  | short_turn(FlightId)               // Its tasks can't fit between due_in and due_out.
  | slot(FlightId)                     // Its work was done before it was allowed to leave.
  | gate_clash(PlaceId)                // The aircraft ahead had the gate, and wasn't overstaying.
  | exclusion(PlanId, TaskId, TaskId)  // The pair is in the order of tasks.csv.
  | shortage(KindId)                   // The units were busy, with work that wasn't running late.
  | travel(KindId)
  | off_shift(KindId)  // No shift had room for the task.

// The exclusion between two of a flight's tasks, in either order.
pub fn pair(day: Day, flight: FlightId, task: TaskId, other: TaskId) -> Cause {
  :exclusion(day.flights[flight].plan, min(task, other), max(task, other))
}

// Each case names who waited, and then who held them up. A unit that was off shift has no holder.
pub type Wait =
  | aircraft(flight: FlightId, previous: FlightId)
  | gate(flight: FlightId, holder: FlightId)
  | excluded(job: JobId, holder: JobId)
  | unit(job: JobId, unit: UnitId, holder: JobId?)

// Different causes have different descriptions, so these also match causes between two days.
pub fn Cause.describe(self, day: Day) -> Text {
  match self {
    :late_arrival(flight) => "late arrival of {day.flights[flight].name}"
    :short_turn(flight) => "too little ground time scheduled for {day.flights[flight].name}"
    :slot(flight) => "departure slot of {day.flights[flight].name}"
    :gate_clash(gate) => "two flights need gate {day.apron.name(gate)}"
    :exclusion(id, task, other) => {
      plan = day.plans[id]
      "{plan.tasks[task].name} can't overlap {plan.tasks[other].name} on the {plan.aircraft}"
    }
    :shortage(kind) => "{day.roster.kinds[kind]} shortage"
    :travel(kind) => "{day.roster.kinds[kind]} travel time"
    :off_shift(kind) => "no {day.roster.kinds[kind]} on shift"
  }
}

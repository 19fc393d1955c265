// Days for the tests of the other modules.
import ./day { Day, Files }

// Three gates with no travel time between them.
pub const side_by_side = "A,B,0\nB,C,0"

// Puts each file's header above its rows.
pub fn files_of(
  flights: [Str],
  tasks: [Str],
  units: [Str],
  exclusions: [Str] = [],
  travel: Str = side_by_side,
) -> Files {
  Files {
    flights: "flight,aircraft,gate,due_in,actual_in,due_out\n{flights.join("\n")}",
    tasks: "aircraft,task,minutes,needs,after\n{tasks.join("\n")}",
    exclusions: "aircraft,task,other\n{exclusions.join("\n")}",
    units: "unit,kind,base,start,end\n{units.join("\n")}",
    travel: "from,to,minutes\n{travel}",
  }
}

pub fn day_of(
  flights: [Str],
  tasks: [Str],
  units: [Str],
  exclusions: [Str] = [],
  travel: Str = side_by_side,
) -> Day {
  day.parse(files_of(flights, tasks, units, exclusions, travel))
}

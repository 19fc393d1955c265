// When each job would have been done without one cause, for the jobs where that's been worked out.
import ./day { FlightId }
import ./logbook { Stint }
import ./roster { KindId }
import ./schedule { JobId }

// A job's times without a cause.
pub data Times {
  ready: Int,
  booked: Int,
  start: Int,
  in_turn: Int,  // Its start with the units that it had, and its place in each queue.
  passed: List<Passed>,  // Those that it, or a job that it follows, would have gone ahead of.
  spare: List<KindId> = [],  // The kinds that it would have got in time that was going spare.
  overtakes_own: Bool = false,  // Whether it would have put back one of its flight's own jobs.
  is_swap: Bool = false,  // Whether that would plainly have left the flight no better off.
}

// A flight that's been put back, so that its jobs that were ready from `since` on are later too.
pub data Passed { flight: FlightId, since: Int }

// The start that counts for the job's own flight, or for the `next` job of a unit of that kind.
pub fn Times.start_for(self, next: KindId?) -> Int {
  gains = if next is some(kind) { @spare.has(kind) } else { not @is_swap }
  if gains { @start } else { max(@start, @in_turn) }
}

// A list whose positions begin at `first` and not at 0.
type Window<T: Plain + Copy> { first: Int = 0, items: List<T> = [] }

// Adds the item at a position that's past all the others, and fills any gap with `blank`.
fn Window.push(edit self, at: Int, take item: T, blank: T) {
  if @items.is_empty() { @first = at }
  @items.grow_to(at - @first, blank)
  @items.push(item)
}

fn Window.get(self, at: Int) -> read T? { @items.get(at - @first) }

// This is a Map from jobs to Times in all but speed, since a real one made a busy day much slower.
// Jobs and stints are numbered in the order of booking, and a cause only touches one stretch of the
// day, so it can keep a window on each.
pub type Timetable {
  times: List<Times> = [],              // In the order of booking, with no gaps.
  positions: Window<u32?> = Window {},  // By job, where it is in `times`.

  // By stint, the minutes sooner that it would have freed its unit. That follows from the job's
  // Times, but it's read far more often than anything else.
  gains: Window<u32> = Window {},
}

pub const unchanged = Timetable {}

pub fn Timetable.get(self, id: JobId) -> read Times? {
  position = try @positions.get(Int(id))
  @times[try position]
}

// Adds a job that was booked after all the others. Its stints are numbered from `first_stint`, and
// have these gains.
pub fn Timetable.push(edit self, id: JobId, take times: Times, first_stint: Int, gains: [u32]) {
  @positions.push(Int(id), u32(@times.size), blank: none)
  @times.push(times)
  for at, gain in gains { @gains.push(first_stint + at, gain, blank: 0) }
}

// When the unit would have been free for its next job.
pub fn Timetable.release_from(self, stint: Stint) -> Int {
  stint.end - (@gains.get(stint.number) else 0)
}

// Tests that a cause which did delay a flight keeps its blame. That's one half of rule 6 in
// NOTES.md, and harmless_causes.tests has the other.
import random
import ./blame
import ./cause { Cause }
import ./clock
import ./day { Day, Flight, FlightId, PlanId, Previous }
import ./dispatch
import ./plan { Plan, Task, TaskId }
import ./replay
import ./roster { KindId, Shift, Unit }
import ./samples {
  Lateness, choppy_day, day_of, random_day, slices, with_pair, with_returns, with_slots,
}
import ./schedule { Schedule }

fn is_due_during(task: Task, other: Task) -> Bool {
  other.earliest <= task.earliest < other.earliest + other.minutes
}

// The most units of this kind that one flight needs at a time.
fn peak_need(plans: [Plan], kind: KindId) -> Int {
  var peak = 0
  for plan in plans {
    for task in plan.tasks {
      under_way = plan.tasks.filter(other => is_due_during(task, other))
      peak = max(peak, under_way.sum(other => other.needs.count(each => each == kind)))
    }
  }

  peak
}

// A random day on which nothing waits, but only just. It has enough units for one flight, and each
// flight comes about as soon as there's room for it.
fn calm_day(seed: u32) -> Day {
  var day = random_day(seed), rng = random.new(seed ^ 2)
  for edit plan in day.plans {
    tasks = copy plan.tasks
    for at, task in tasks {
      plan.tasks[at].excludes.retain(other => {
        not is_due_during(task, tasks[Int(other)]) and not is_due_during(tasks[Int(other)], task)
      })
    }
  }

  models = replace(edit day.roster.units, [])
  for kind in Set.of(models.map(unit => unit.kind)) {
    model = models.first_where(unit => unit.kind == kind) else panic("the kind came from one")
    unit = Unit { ..model, shifts: [Shift { start: 0, end: none }] }
    day.roster.units.grow_by(peak_need(day.plans, kind), unit)
  }

  var due_in = 600
  for flight in replace(edit day.flights, []) {
    ground_time = day.plans[flight.plan].shortest_turn() + rng.below(3)
    loop {
      day.flights.push(Flight {
        ..flight,
        due_in,
        actual_in: due_in,
        due_out: due_in + ground_time,
      })

      if is_calm(day) { break }
      _ = day.flights.pop()
      due_in += rng.between(1, 3)
    }
  }

  day
}

fn is_calm(day: Day) -> Bool {
  played = dispatch.play(day)
  played.is_complete() and played.jobs.all(job => {
    job.start == day.flights[job.flight].due_in + day.task(job.flight, job.task).earliest
  })
}

type Mishap = late_arrival | new_pair | late_shift | slow_trips | long_stay | slot

// Makes one thing go wrong, and returns the causes that name it.
fn spoil(edit day: Day, mishap: Mishap, seed: u32) -> List<Cause> {
  var rng = random.new(seed ^ 3)
  flight = FlightId(rng.below(day.flights.size.ceil_div(2)))
  minutes = rng.between(1, 15)
  kinds = List.filled_by(day.roster.kinds.size, at => KindId(at))
  match mishap {
    :late_arrival => {
      day.flights[flight].actual_in += minutes
      [:late_arrival(flight)]
    }
    :new_pair => {
      plan = day.flights[flight].plan
      edit tasks = day.plans[plan].tasks
      [one, other] = rng.sample(List.filled_by(tasks.size, at => TaskId(at)), 2) else return []
      tasks[Int(one)].excludes.push_unique(other)
      tasks[Int(other)].excludes.push_unique(one)
      [:exclusion(plan, min(one, other), max(one, other))]
    }
    :late_shift => {
      kind = kinds[rng.below(kinds.size)]
      for edit unit in day.roster.units {
        if unit.kind == kind { unit.shifts[0].start = 600 + minutes }
      }

      // The trip from its base can't be made ahead of time any more.
      [:off_shift(kind), :travel(kind)]
    }
    :slow_trips => {
      replay.redraw(edit day, replay.places_of(day), trip => trip * (2 + minutes / 8))
      kinds.map(kind => Cause.travel(kind))
    }
    :long_stay => {
      day.flights[flight].due_out += minutes
      [:gate_clash(day.flights[flight].gate)]
    }
    :slot => {
      day.flights[flight].slot = day.flights[flight].due_out + minutes
      [:slot(flight)]
    }
  }
}

// Counts of late flights: those on days that kept their order, those on days that didn't, and those
// of the latter that give the mishap no share at all.
type Tally { in_order: Int = 0, reordered: Int = 0, unblamed: Int = 0 }

// The mishap is the only reason for any delay, so this needs no model of blame. If it also changes
// the order of work, there are new waits, which have causes of their own.
fn Tally.expect_sole_blame(edit self, calm: Day, mishap: Mishap, seed: u32) {
  var day = copy calm
  causes = spoil(edit day, mishap, seed)
  played = dispatch.play(day)
  traced = blame.trace(day, played)
  is_in_order = replay.has_same_rounds(calm, dispatch.play(calm), played)
  for flight in played.late_flights(day) {
    blamed = traced.delay(flight).by_cause().keys()
    if is_in_order {
      @in_order += 1
      expect (seed, mishap, blamed.filter(each => not causes.has(each))) == (seed, mishap, [])
    } else {
      @reordered += 1
      if not blamed.any(each => causes.has(each)) { @unblamed += 1 }
    }
  }
}

test "one mishap on a calm day gets every minute of delay, unless it changes the order" (
  seed: u32,
) {
  var tally = Tally {}
  calm = calm_day(seed)
  for mishap in Mishap.all { tally.expect_sole_blame(calm, mishap, seed) }
}

// Makes each flight the return of an earlier one, where it can be, with little slack in the gap.
fn linked(take day: Day, seed: u32) -> Day {
  var rng = random.new(seed ^ 4), leaving = day.flight_ids()
  for id in day.flight_ids() {
    flight = copy day.flights[id]
    at = leaving.find_where(other => {
      day.flights[other].plan == flight.plan and day.flights[other].due_out < flight.due_in
    }) else continue

    previous = leaving.remove(at)
    gap = flight.due_in - day.flights[previous].due_out
    day.flights[id].previous = Previous { flight: previous, away: max(gap - rng.below(3), 1) }
  }

  day
}

// A longer stay is left out, since it would make `away` more than the gap, which is refused.
test "one mishap gets every minute of delay through returns too, unless it changes the order" (
  seed: u32,
) {
  var tally = Tally {}
  calm = linked(calm_day(seed), seed)
  for mishap in Mishap.all.filter(each => each != :long_stay) {
    tally.expect_sole_blame(calm, mishap, seed)
  }
}

// README.md gives the last column as about 1% of the second. The counts also show that each mishap
// does make flights late.
test "a mishap that changes the order is seldom left with no share" {
  set_time_limit(120s)
  var tallies = List.filled(Mishap.all.size, Tally {})
  for seed in u32(0)..1500 {
    calm = calm_day(seed)
    for mishap in Mishap.all { tallies[Int(mishap)].expect_sole_blame(calm, mishap, seed) }
  }

  expect tallies.map(tally => (tally.in_order, tally.reordered, tally.unblamed)) == [
    (2052, 1047, 18),
    (834, 406, 4),
    (1410, 936, 13),
    (1438, 1055, 0),
    (392, 135, 4),
    (1829, 198, 0),
  ]
}

// Flights with slack share three gates and one truck, which may take a break. Nothing waits, until
// one of them comes in late. Returns the day and that flight.
fn day_with_one_late_flight(seed: u32, has_break: Bool) -> (Day, FlightId) {
  var rng = random.new(seed), units: List<Text> = ["T1,truck,A,,"]
  if has_break {
    pause = rng.between(620, 680)
    resume = pause + rng.below(40)
    units = ["T1,truck,A,,{clock.text(pause)}", "T1,truck,A,{clock.text(resume)},"]
  }

  flights = List.filled_by(8, number => {
    due_in = if number == 0 { 600 } else { rng.between(600, 700) }
    gate = ["A", "B", "C"][rng.below(3)]
    "F{number},jet,{gate},{clock.text(due_in)},,{clock.text(due_in + rng.between(10, 30))}"
  })

  var day = day_of(slices(flights), ["jet,fuel,10,truck,"], slices(units))
  for flight in replace(edit day.flights, []) {
    day.flights.push(flight)
    if not is_calm(day) { _ = day.flights.pop() }
  }

  late = FlightId(rng.below(day.flights.size))
  day.flights[late].actual_in += rng.between(1, 30)
  (day, late)
}

// The late flights that give this one's arrival no share.
fn not_blaming(day: Day, played: Schedule, late: FlightId) -> List<FlightId> {
  traced = blame.trace(day, played)
  played.late_flights(day)
    .filter(flight => { not traced.delay(flight).by_cause().has(:late_arrival(late)) })
}

// Every flight would be on time without it, so neither slack nor a change of order is an excuse.
test "a late arrival that's the only reason for any delay keeps a share, whatever wait it led to" (
  seed: u32,
  has_break: Bool,
) {
  (day, late) = day_with_one_late_flight(seed, has_break)
  unaware = not_blaming(day, dispatch.play(day), late)
  expect not unaware.has(late)
  if not has_break { expect unaware == [] }
}

// If the late flight had to wait too, the minutes that cross the break can be that wait's.
test "a late flight that's served at once is blamed by all that it delays, across a break" (
  seeds: [u32; 20],
) {
  for seed in seeds {
    (day, late) = day_with_one_late_flight(seed, has_break: true)
    played = dispatch.play(day)
    if played.job_for(late, TaskId(0))?.start != day.flights[late].actual_in { continue }
    expect not_blaming(day, played, late) == []
  }
}

// A day with no slack to absorb a cause, and plenty of shortages to hide one. Every flight is due
// in within one task's length of the others, and goes through the same units with no minute to
// spare. It begins with two inspections, which `has_pair` keeps apart.
fn rush_day(seed: u32, has_pair: Bool) -> Day {
  var rng = random.new(seed), units = List<Text>(), flights = List<Text>(), ground_time = 3
  var tasks: List<Text> = ["jet,left,3,,", "jet,right,3,,"], after = "left + right"
  for step in 0..rng.between(2, 3) {
    minutes = rng.between(10, 15)
    tasks.push("jet,t{step},{minutes},kind{step},{after}")
    units.push("U{step},kind{step},G{rng.below(4)},{clock.text(rng.between(570, 625))},")
    ground_time += minutes
    after = "t{step}"
  }

  for number in 0..rng.between(2, 4) {
    due_in = 600 + 3 * number
    arrival = due_in
      + if rng.chance(0.4) {
        0
      } else {
        rng.between(1, if rng.chance(0.5) { 5 } else { 40 })
      }

    times = [due_in, arrival, due_in + ground_time].map(time => clock.text(time))
    flights.push("F{number},jet,G{number},{times.join(",")}")
  }

  pairs: List<Str> = if has_pair { ["jet,left,right"] } else { [] }
  travel = List.filled_by(3, at => "G{rng.below(at + 1)},G{at + 1},{rng.below(4)}")
  day_of(slices(flights), slices(tasks), slices(units), pairs, travel.join("\n"))
}

// A flight's share for a cause, beside the minutes that it would save if that were gone.
type Saving { flight: FlightId, cause: Cause, saved: Int, share: Int, is_in_order: Bool }

// Replays the day without each of its late arrivals, slots and pairs.
fn savings(day: Day) -> List<Saving> {
  var suspects = List<Cause>(), found = List<Saving>()
  for id: FlightId, flight in day.flights {
    if flight.actual_in > flight.due_in { suspects.push(:late_arrival(id)) }
    if flight.slot is not none { suspects.push(:slot(id)) }
    for task_id: TaskId, task in day.plan_of(id).tasks {
      for other in task.excludes { suspects.push_unique(cause.pair(day, id, task_id, other)) }
    }
  }

  played = dispatch.play(day)
  traced = blame.trace(day, played)
  for suspect in suspects {
    edited = replay.without(day, suspect)
    replayed = dispatch.play(edited)
    is_in_order = replay.has_same_rounds(edited, played, replayed)
    for flight in played.late_flights(day) {
      delay = traced.delay(flight)
      saved = delay.total - (replayed.delay(edited, flight) else continue)
      share = delay.by_cause().get(suspect) else 0
      if saved > 0 {
        found.push(Saving { flight, cause: suspect, saved, share, is_in_order })
      }
    }
  }

  found
}

test "with no slack, a flight's own late arrival and its pair keep their blame among other waits" (
  seed: u32,
  has_pair: Bool,
) {
  for each in savings(rush_day(seed, has_pair)) {
    if each.cause is :late_arrival(late) and late != each.flight { continue }
    expect each.share >= if each.is_in_order { each.saved } else { 1 }
  }
}

// With several late flights, one's lateness can absorb another's, as slack does.
test "with no slack, the one late arrival keeps its blame all down the chain" (
  seed: u32,
  has_pair: Bool,
) {
  var day = rush_day(seed, has_pair)
  late = day.flights.find_where(flight => flight.actual_in > flight.due_in)
  for at in 0..day.flights.size {
    if at != late { day.flights[at].actual_in = day.flights[at].due_in }
  }

  for each in savings(day).filter(saving => saving.is_in_order) { expect each.share >= each.saved }
}

test "with one truck and no slack, a late flight that would leave sooner on time keeps the blame" (
  seed: u32,
  late: Lateness,
) {
  var day = choppy_day(seed)
  day.roster.units.truncate(1)
  day.plans = [
    Plan { aircraft: "jet", tasks: [Task { name: "fuel", minutes: 10, needs: [KindId(0)] }] },
  ]
  for at in 0..day.flights.size {
    edit flight = day.flights[at]
    flight.plan = PlanId(0)
    flight.actual_in = flight.due_in + if at == 0 { late } else { 0 }
    flight.due_out = flight.due_in + 10
  }

  first = FlightId(0)
  played = dispatch.play(day)
  punctual = dispatch.play(replay.without(day, :late_arrival(first)))
  if (punctual.delay(day, first) else panic("it left")) < (played.delay(day, first) else 0) {
    expect blame.trace(day, played).delay(first).by_cause().has(:late_arrival(first))
  }
}

test "a short ground time gets what a later due_out would save, unless a slot held the flight" (
  seed: u32,
) {
  day = each(random_day(seed), with_slots(random_day(seed), seed))
  played = dispatch.play(day)
  traced = blame.trace(day, played)
  for id in played.late_flights(day) {
    var edited = copy day
    edit flight = edited.flights[id]
    flight.due_out = max(flight.due_out, flight.due_in + day.plan_of(id).shortest_turn())
    replayed = dispatch.play(edited)
    if not replay.is_in_same_order(edited, played, replayed) { continue }
    saved = traced.delay(id).total - (replayed.delay(edited, id) else panic("it left"))
    is_held = day.flights[id].slot is some(slot) and played.end_of_work(id) < slot
    expect (traced.delay(id).by_cause().get(:short_turn(id)) else 0)
      == if is_held { 0 } else { saved }
  }
}

// Returns how many of the savings there are, and how many of those have no share.
fn losses(all: [Saving]) -> (Int, Int) { (all.size, all.count(each => each.share == 0)) }

// README.md gives these figures, rounded. There's slack on these days, and often more than one
// cause that would save the same minutes, so no exact rule holds.
test "on tangled days, no more real causes go without a share than is known" {
  set_time_limit(120s)
  var own = List<Saving>(), others = List<Saving>(), pairs = List<Saving>()
  for seed in u32(0)..2000 {
    for each in savings(random_day(seed)).filter(saving => saving.is_in_order) {
      match each.cause {
        :late_arrival(late) => if late == each.flight { own.push(each) } else { others.push(each) }
        else => pairs.push(each)
      }
    }
  }

  expect [losses(own), losses(others), losses(pairs)] == [(419, 0), (102, 5), (456, 219)]
}

test "on tangled days, a slot that cost a flight time is seldom left with no share" {
  set_time_limit(120s)
  var others = List<Saving>()
  for seed in u32(0)..1500 {
    day = with_slots(with_returns(random_day(seed), seed), seed)
    for each in savings(day).filter(saving => saving.is_in_order) {
      :slot(held) = each.cause else continue
      if held != each.flight {
        others.push(each)
        continue
      }

      // Nothing can take the minutes of a flight's own slot.
      flight = day.flights[held]
      expect (seed, each.share) == (seed, (flight.slot else panic("it has one")) - flight.due_out)
    }
  }

  expect losses(others) == (928, 12)
}

// A few flights queue for crews that come on shift late, and the first of them is late too. Most of
// their tasks need the same kind of crew, and none is in a pair.
fn day_of_crew_queues(seed: u32) -> Day {
  var rng = random.new(seed), tasks = List<Text>()
  for aircraft in ["type0", "type1"] {
    for task in 0..rng.between(if aircraft == "type0" { 2 } else { 1 }, 3) {
      needs = if rng.chance(0.8) { "crew" } else { ["", "truck", "truck + crew"][rng.below(3)] }
      after = if task > 0 and rng.chance(0.2) { "t{rng.below(task)}" } else { "" }
      tasks.push("{aircraft},t{task},{rng.between(3, 15)},{needs},{after}")
    }
  }

  flights = List.filled_by(rng.between(2, 3), at => {
    due_in = rng.between(600, 615)
    arrival = due_in + if at == 0 { rng.between(1, 25) } else { 0 }
    times = [due_in, arrival, due_in + rng.between(10, 40)].map(time => clock.text(time))
    "F{at},type{min(at, 1)},{["A", "B", "C"][at]},{times.join(",")}"
  })

  units = List.filled_by(if rng.chance(0.8) { 2 } else { 3 }, at => {
    "U{at},{if at == 0 { "truck" } else { "crew" }},A,{clock.text(rng.between(590, 660))},"
  })

  day_of(slices(flights), slices(tasks), slices(units), travel: "A,B,{rng.below(3)}\nB,C,0")
}

// If the first flight rightly blames its lateness, this names each pair that changes no timeline,
// with or without that lateness. Returns whether the blame is kept, for each of those pairs.
fn kept_with_idle_pairs(day: Day) -> List<Bool> {
  late = FlightId(0)
  played = dispatch.play(day)
  punctual = dispatch.play(replay.without(day, :late_arrival(late)))
  is_real = (punctual.delay(day, late) else panic("it left")) < (played.delay(day, late) else 0)
  if not is_real or not_blaming(day, played, late).has(late) { return [] }

  var kept = List<Bool>()
  for one in 0..day.plan_of(late).tasks.size {
    for other in 0..one {
      paired = with_pair(copy day, PlanId(0), TaskId(one), TaskId(other))
      if dispatch.play(paired) != played { continue }
      if dispatch.play(replay.without(paired, :late_arrival(late))) != punctual { continue }
      kept.push(not not_blaming(paired, played, late).has(late))
    }
  }

  kept
}

// This isn't exact on days with several units at work, so for those it pins how often it misses.
test "naming a pair that changes no timeline doesn't take a late arrival's blame away" {
  set_time_limit(120s)
  var one_unit = 0, several = List<Bool>()
  for seed in u32(0)..4000 {
    day = day_of_crew_queues(seed)
    kept = kept_with_idle_pairs(day)
    at_work = dispatch.play(day).jobs.flat_map(job => job.assignments.map(each => each.unit))
    if Set.of(at_work).size == 1 {
      expect (seed, kept.has(false)) == (seed, false)
      one_unit += kept.size
    } else {
      several.append(kept)
    }
  }

  expect one_unit > 500
  expect [several.size, several.count(is_kept => not is_kept)] == [1022, 3]
}

// A punctual flight with no slack needs up to three crews at once. Some crews have an early shift,
// which may be too short, and the others only come later. Another flight may have one of them
// first.
fn day_with_few_crews(seed: u32) -> Day {
  var rng = random.new(seed), units = List<Text>()
  for number in 0..3 {
    start = clock.text(rng.between(620, 650))
    if rng.chance(0.5) {
      units.push("R{number},crew,A,,{clock.text(rng.between(595, 620))}")
    }

    units.push("R{number},crew,A,{start},")
  }

  if rng.chance(0.3) { units.push("R3,crew,A,,") }
  needs = List.filled(rng.between(1, 3), "crew").join("+")
  tasks = ["jet,load,10,{needs},", "prop,load,{rng.between(5, 20)},crew,"]
  flights = ["F0,jet,A,10:00,,10:10", "F1,prop,B,09:55,,12:00"]
  day_of(flights[..rng.between(1, 2)], tasks, slices(units))
}

// The minutes sooner that the flight would leave without the cause.
fn minutes_saved(day: Day, flight: FlightId, cause: Cause) -> Int {
  delay = dispatch.play(day).delay(day, flight) else panic("it left")
  delay - (dispatch.play(replay.without(day, cause)).delay(day, flight) else panic("it left"))
}

fn expect_real_shortage_is_blamed(seed: u32) {
  day = day_with_few_crews(seed)
  (flight, crew) = (FlightId(0), KindId(0))
  delay = blame.trace(day, dispatch.play(day)).delay(flight)
  share = delay.by_cause().get(:shortage(crew)) else 0
  saved = minutes_saved(day, flight, :shortage(crew))
  if day.roster.units.any(unit => unit.shifts == [Shift { start: 0, end: none }]) {
    expect (seed, share) == (seed, saved)
  } else if share == 0 and delay.shares.any(each => each.is_inherited) {
    // What held up the other flight may take the minutes, if mending it would save them too.
    expect (seed, minutes_saved(day, flight, :off_shift(crew)) >= saved) == (seed, true)
  } else {
    expect (seed, share > 0) == (seed, saved > 0)
  }
}

test "a wait for a later shift is a shortage if more crews on the same shifts would save time" (
  seeds: [u32; 20],
) {
  for seed in seeds { expect_real_shortage_is_blamed(seed) }
}

test "a shortage can lose its minutes to a late shift that held up the flight ahead" {
  expect_real_shortage_is_blamed(each(4140, 47358, 109108))
}

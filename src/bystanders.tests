// Tests that a unit which can play no part in a flight's day changes none of its shares.
import random
import ./day { Day, Flight }
import ./dispatch
import ./replay
import ./roster { Shift, Unit }
import ./samples { tangled_day, with_returns, with_slots }
import ./shares { printed_shares }

// A tangled day, which one time in three has returns and slots too.
fn mixed_day(seed: u32) -> Day {
  day = tangled_day(seed)
  if seed % 3 == 0 { with_slots(with_returns(day, seed), seed) } else { day }
}

fn last_departure(day: Day) -> Int {
  dispatch.play(day).turns.items.filter_map(turn => turn.departed).max() else 1440
}

// The fewest minutes that any task would take the unit, with the trip from its base.
fn shortest_job(day: Day, unit: Unit) -> Int? {
  day.flights
    .flat_map(flight => {
      tasks = day.plans[flight.plan].tasks.filter(task => task.needs.has(unit.kind))
      tasks.map(task => day.apron.travel(unit.base, flight.gate) + task.minutes)
    })
    .min()
}

type Bystander = evening | short_shift | both

// The day with one more unit of each kind, in any row.
fn with_bystanders(take day: Day, bystander: Bystander, seed: u32) -> Day {
  var rng = random.new(seed ^ 7)
  places = replay.places_of(day)
  evening = last_departure(day) + rng.between(1, 60)
  var models = copy day.roster.units
  models.dedup_by(unit => unit.kind)
  for model in models {
    var unit = Unit { ..model, base: places[rng.below(places.size)], shifts: [] }
    start = rng.between(590, 680)
    end = min(start + (shortest_job(day, unit) else 60) - 1, evening)
    if bystander != :evening and start < end { unit.shifts.push(Shift { start, end }) }
    if bystander != :short_shift { unit.shifts.push(Shift { start: evening, end: none }) }
    if unit.shifts.is_empty() { continue }
    day.roster.units.insert(rng.below(day.roster.units.size + 1), unit)
  }

  day
}

// The seeds are many, since few days are close enough for a bystander to sway.
test "a unit changes no share if it starts after all have left, or can't fit any trip and task" {
  set_time_limit(120s)
  bystander = each(Bystander.all)
  for seed in u32(0)..2000 {
    day = mixed_day(seed)

    // A flight that never departs may have work for an evening unit.
    if bystander != :short_shift and not dispatch.play(day).is_complete() { continue }
    expect (seed, printed_shares(with_bystanders(day, bystander, seed)))
      == (seed, printed_shares(day))
  }
}

test "an evening unit changes no morning share, though it has an evening flight to work on" {
  set_time_limit(120s)
  for seed in u32(0)..2000 {
    day = mixed_day(seed)
    if not dispatch.play(day).is_complete() { continue }
    var longer = with_bystanders(day, :evening, seed)
    longer.flights.push(Flight {
      ..day.flights[0],
      due_in: 2000,
      actual_in: 2000,
      due_out: 2400,
      slot: none,
    })

    expect (seed, printed_shares(longer)) == (seed, printed_shares(day))
  }
}

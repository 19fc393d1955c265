// Reads back what `explain` prints, and checks it against the schedule and against `run`. It knows
// nothing of how blame is traced.
import ./clock
import ./day { Day, FlightId }
import ./dispatch
import ./explain
import ./roster { UnitId }
import ./samples { choppy_day, day_of_swaps, random_day, with_returns, with_slots }
import ./schedule { Job, Schedule }
import ./summary

// A sentence that's true of the day.
type Fact {
  flight: FlightId,
  over_by: Int = 0,          // When the wait that it tells of had ended.
  holder: FlightId? = none,  // Whom the next step has to be about.
  holder_began: Int = 0,     // When the next step's wait has to have ended.
  causes: List<Text> = [],   // Those that a chain may end in with this step.
}

// Everything that a chain could truly say, worked out from the schedule alone.
fn facts_of(day: Day, played: Schedule) -> Map<Text, Fact> {
  var facts = Map<Text, Fact>()
  for id in day.flight_ids() {
    add_origins(edit facts, day, played, id)
    add_aircraft_wait(edit facts, day, played, id)
    add_gate_waits(edit facts, day, played, id)
  }

  for at, job in played.jobs {
    add_excluded_waits(edit facts, day, played, job)
    for unit: UnitId, _ in day.roster.units {
      previous =
        played.jobs[..at].last_where(other => other.assignments.any(each => each.unit == unit))
      if previous is some(other) { add_busy_wait(edit facts, day, job, unit, other) }
      add_shift_wait(edit facts, day, job, unit, previous?.end else 0)
    }
  }

  facts
}

fn add_origins(edit facts: Map<Text, Fact>, day: Day, played: Schedule, id: FlightId) {
  flight = day.flights[id]
  if flight.actual_in > flight.due_in and played.turns[id].arrived == flight.actual_in {
    text =
      "{flight.name} arrived at {clock.text(flight.actual_in)}, not {clock.text(flight.due_in)}"
    facts[text] = Fact { flight: id, causes: ["late arrival of {flight.name}"] }
  }

  if flight.slot is some(slot)
      and played.turns[id].departed == slot
      and played.jobs.all(job => job.flight != id or job.end < slot) {
    text = "{flight.name} couldn't leave before its slot at {clock.text(slot)}"
    facts[text] = Fact { flight: id, over_by: slot, causes: ["departure slot of {flight.name}"] }
  }

  given = flight.due_out - flight.due_in
  needed = day.plan_of(id).shortest_turn()
  if given < needed {
    text = "{flight.name} was given {given} min for {needed} min of tasks"
    facts[text] = Fact {
      flight: id,
      causes: ["too little ground time scheduled for {flight.name}"],
    }
  }
}

fn add_aircraft_wait(edit facts: Map<Text, Fact>, day: Day, played: Schedule, id: FlightId) {
  flight = day.flights[id]
  previous = flight.previous else return
  left = played.turns[previous.flight].departed else return
  back = left + previous.away
  if back <= max(flight.actual_in, flight.due_in) { return }
  left_as = "{day.flights[previous.flight].name} at {clock.text(left)}"
  facts["{flight.name} waited for its aircraft, which left as {left_as}"] = Fact {
    flight: id,
    over_by: back,
    holder: previous.flight,
    holder_began: left,
  }
}

fn add_gate_waits(edit facts: Map<Text, Fact>, day: Day, played: Schedule, id: FlightId) {
  flight = day.flights[id]
  docked = played.turns[id].docked else return
  if played.turns[id].arrived == docked { return }
  gate = day.apron.name(flight.gate)
  for holder: FlightId, other in day.flights {
    if other.gate != flight.gate or played.turns[holder].departed != docked { continue }
    text = "{flight.name} waited for gate {gate}, which {other.name} had until {clock.text(docked)}"
    causes: List<Text> = ["two flights need gate {gate}"]
    facts[text] = Fact { flight: id, over_by: docked, holder, holder_began: docked, causes }
  }
}

fn label(day: Day, job: Job) -> Text {
  "{day.flights[job.flight].name} {day.task(job.flight, job.task).name}"
}

fn held_by(job: Job, other: Job, causes: List<Text>) -> Fact {
  Fact {
    flight: job.flight,
    over_by: job.start,
    holder: other.flight,
    holder_began: other.start,
    causes,
  }
}

fn add_excluded_waits(edit facts: Map<Text, Fact>, day: Day, played: Schedule, job: Job) {
  plan = day.plan_of(job.flight)
  for other in played.jobs {
    if other.flight != job.flight or not plan.tasks[job.task].excludes.has(other.task) { continue }
    if not job.ready < other.end <= job.start { continue }
    names = [job.task, other.task].sorted().map(task => plan.tasks[task].name)
    text = "{label(day, job)} couldn't overlap {label(day, other)} until {clock.text(other.end)}"
    facts[text] = held_by(job, other, ["{names.join(" can't overlap ")} on the {plan.aircraft}"])
  }
}

// `other` is the unit's last job before this one was booked, whether or not this one got that unit.
fn add_busy_wait(edit facts: Map<Text, Fact>, day: Day, job: Job, id: UnitId, other: Job) {
  unit = day.roster.units[id]
  if job.start == job.ready or not day.task(job.flight, job.task).needs.has(unit.kind) { return }
  kind = day.roster.kinds[unit.kind]
  trip = day.apron.travel(day.flights[other.flight].gate, day.flights[job.flight].gate)
  got_it = job.assignments.any(each => each.unit == id)
  busy = "{unit.name}, which was on {label(day, other)} until {clock.text(other.end)}"
  if job.ready < other.end + trip {
    var causes = List<Text>()
    if got_it { causes.push("{kind} shortage") }
    if got_it and trip > 0 { causes.push("{kind} travel time") }
    facts["{label(day, job)} waited for {busy}"] = held_by(job, other, causes)
  } else if not got_it or job.assignment_of(id).shift != other.assignment_of(id).shift {
    facts["{label(day, job)} missed its chance to have {busy}"] = held_by(job, other, [])
  }
}

// The unit was last at work until `worked_to`.
fn add_shift_wait(edit facts: Map<Text, Fact>, day: Day, job: Job, id: UnitId, worked_to: Int) {
  assignment = job.assignments.first_where(each => each.unit == id) else return
  began = assignment.shift.start
  if worked_to > began or began + assignment.travel() <= job.ready { return }
  unit = day.roster.units[id]
  kind = day.roster.kinds[unit.kind]
  var causes: List<Text> = ["{kind} shortage", "no {kind} on shift"]
  if assignment.travel() > 0 { causes.push("{kind} travel time") }
  text = "{label(day, job)} waited for {unit.name}, whose shift began at {clock.text(began)}"
  facts[text] = Fact { flight: job.flight, over_by: job.start, causes }
}

type Chain { minutes: Int, steps: List<Text> }
type Section { minutes: Int, cause: Text, chains: List<Chain> }

// Reads "15 min: TEXT", or just TEXT.
fn minutes_and_text(line: Str) -> (Int?, Str) {
  (minutes, some(text)) = line.cut_text(" min: ") else return (none, line)
  (minutes.to_int(), text)
}

// Reads back what follows the timeline.
fn sections_of(printed: Str) -> List<Section> {
  var sections = List<Section>()
  for line in (printed.cut_text("\n\n").1 else "").lines().filter(each => not each.is_empty()) {
    (minutes, text) = minutes_and_text(line.trim_start())
    if not line.starts_with(" ") {
      sections.push(Section {
        minutes: minutes else panic("a heading has minutes"),
        cause: text,
        chains: [],
      })

      continue
    }

    edit section = sections[sections.size - 1]
    if text.strip_prefix("because ") is some(step) {
      section.chains[section.chains.size - 1].steps.push(step)
    } else {
      section.chains.push(Chain { minutes: minutes else section.minutes, steps: [text] })
    }
  }

  sections
}

// Returns what's wrong with the chain, if anything.
fn flaw(facts: Map<Text, Fact>, flight: FlightId, cause: Str, chain: Chain) -> Text? {
  var about = some(flight), deadline = Int.max_value()
  for at, step in chain.steps {
    fact = facts.get(step) else return "isn't true: {step}"
    if fact.flight != about or fact.over_by > deadline { return "doesn't follow: {step}" }
    if at == chain.steps.size - 1 and not fact.causes.has(cause) { return "isn't {cause}: {step}" }
    about = fact.holder
    deadline = fact.holder_began
  }

  none
}

// The flight's minutes and causes, from the table of shares that `run` prints.
fn shares_in_run(printed: Str, flight: Str) -> List<(Int, Text)> {
  var shares = List<(Int, Text)>(), is_its_row = false
  rows = printed.cut_text("Share  Root cause\n").1 else return []
  for line in rows.cut_text("\n\n").0.lines() {
    words = line.words().list()
    if not line.starts_with(" ") { is_its_row = words[0] == flight }
    share = if line.starts_with(" ") { words[..] } else { words[2..] }
    if is_its_row {
      shares.push((share[0].to_int() else panic("it's a share"), share[1..].join(" ")))
    }
  }

  shares
}

fn expect_true_explanations(day: Day) {
  played = dispatch.play(day)
  facts = facts_of(day, played)
  run = summary.report(day, played)
  for id: FlightId, flight in day.flights {
    sections = sections_of(explain.report(day, played, id))
    expect sections.map(each => (each.minutes, each.cause)) == shares_in_run(run, flight.name)
    expect sections.sum(each => each.minutes)
      == (played.turns[id].departed else flight.due_out) - flight.due_out
    for section in sections {
      expect section.chains.sum(chain => chain.minutes) == section.minutes
      expect section.chains.all(chain => chain.minutes > 0)
      expect section.chains.filter_map(chain => flaw(facts, id, section.cause, chain)) == []
    }
  }
}

test "each chain is true, step by step to its cause, and has the minutes that run prints" (
  seed: u32,
) {
  set_time_limit(120s)
  expect_true_explanations(random_day(seed))
  expect_true_explanations(choppy_day(seed))
}

test "chains are true through aircraft that come back" (seed: u32) {
  set_time_limit(120s)
  expect_true_explanations(with_returns(random_day(seed), seed))
  expect_true_explanations(with_returns(choppy_day(seed), seed))
}

test "chains are true when flights have slots" (seed: u32) {
  set_time_limit(120s)
  expect_true_explanations(with_slots(random_day(seed), seed))
  expect_true_explanations(with_slots(with_returns(choppy_day(seed), seed), seed))
}

test "chains are true on days when a task missed a unit that it never waited for" {
  expect_true_explanations(choppy_day(each(579, 2019, 2614)))
}

test "chains are true on days when a holdup only changed the order of a flight's tasks" {
  set_time_limit(120s)
  for seed in u32(0)..1000 { expect_true_explanations(day_of_swaps(seed)) }
}

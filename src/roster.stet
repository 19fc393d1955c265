// The crews and vehicles. Both are called units, since they're dispatched in the same way.
import ./apron { Apron, PlaceId }
import ./clock { midnight_hint }
import ./sheet { Row }

pub type KindId = index of Roster.kinds
pub type UnitId = index of Roster.units

// A shift with no end lasts as long as there's work.
pub data Shift { start: Int, end: Int? }

// A unit begins the day at its base. Its shifts are in order, and don't overlap.
pub data Unit { name: Text, kind: KindId, base: PlaceId, shifts: List<Shift> }

pub data Roster { kinds: List<Text> = [], units: List<Unit> = [] }

// Whether the time from `start` to `end` is all inside the shift.
pub fn Shift.covers(self, start: Int, end: Int) -> Bool {
  @start <= start and end <= (@end else end)
}

fn Shift.overlaps(self, other: Shift) -> Bool {
  not @is_over_by(other.start) and not other.is_over_by(@start)
}

fn Shift.is_over_by(self, time: Int) -> Bool { @end is some(end) and end <= time }

pub fn Roster.find_kind(self, name: Str) -> KindId? { @kinds.find(name).map(at => KindId(at)) }

pub fn Roster.find_unit(self, name: Str) -> UnitId? {
  @units.find_where(unit => unit.name == name).map(at => UnitId(at))
}

// Each row is a shift, so a unit that takes a break has several rows.
pub fn parse(text: Str, apron: Apron) -> Roster {
  var roster = Roster {}
  for row in sheet.rows("units.csv", text, ["unit", "kind", "base", "start", "end"]) {
    name = row.name("unit")
    kind = roster.kind_or_add(row.name("kind"))
    base = apron.place_in(row, "base")
    shift = parse_shift(row)
    known = roster.find_unit(name) else {
      roster.units.push(Unit { name, kind, base, shifts: [shift] })
      continue
    }

    edit unit = roster.units[known]
    if unit.kind != kind or unit.base != base {
      fail row.mistake("{name} has another kind or base in an earlier row")
    }

    if unit.shifts.any(other => other.overlaps(shift)) {
      fail row.mistake("this shift overlaps another of {name}'s")
    }

    unit.shifts.push(shift)
    unit.shifts.sort_by(each => each.start)
  }

  roster
}

fn Roster.kind_or_add(edit self, name: Str) -> KindId {
  if @find_kind(name) is some(kind) { return kind }
  @kinds.push(name)
  KindId(@kinds.size - 1)
}

fn parse_shift(row: Row) -> Shift {
  start = if row.is_blank("start") { 0 } else { row.time("start") }
  if row.is_blank("end") { return Shift { start, end: none } }
  end = row.time("end")
  if end <= start { fail row.mistake("end must be after start {midnight_hint}") }

  Shift { start, end }
}

// Adds a copy of the unit with this name, or else of the first unit of this kind. Returns false if
// there's neither.
pub fn Roster.add_like(edit self, name: Str) -> Bool {
  model = @units.first_where(unit => unit.name == name)
    else @units.first_where(unit => @kinds[unit.kind] == name)
    else return false
  var number = 2
  while @find_unit("{model.name}#{number}") is not none { number += 1 }
  @units.push(Unit { ..model, name: "{model.name}#{number}" })
  true
}

// Returns false if there's no such unit. This renumbers the units, so do it before playing the day.
pub fn Roster.remove(edit self, name: Str) -> Bool {
  id = @find_unit(name) else return false
  _ = @units.remove(Int(id))
  true
}

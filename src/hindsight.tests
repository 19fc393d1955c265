// Compares the search for a booking with a plain one, which looks at every opening of every unit at
// each step.
import ./samples { busy_day, with_returns }

fn Without.plain_booking(self, seeker: Seeker) -> Booking? {
  job = seeker.job
  var needs = List<KindId>()
  for kind in @known.day.task(job.flight, job.task).needs {
    if @lifted == :shortage(kind) { needs.push_unique(kind) } else { needs.push(kind) }
  }

  var now = seeker.ready
  while now <= job.booked {
    openings = needs.map(kind => @plain_openings(seeker, kind, now))
    var all_open = now
    for of_kind in openings {
      all_open = max(all_open, try of_kind.map(each => each.offer.free).min())
    }

    if all_open > now {
      now = all_open
      continue
    }

    open = openings.map(of_kind => of_kind.filter(each => each.offer.free <= now))
    offers = open.map(of_kind => of_kind.map(each => each.offer))
    deadline = @deadline(seeker, now)
    if dispatch.soonest(offers, seeker.ready, now, job.minutes(), deadline)
        is some((start, chosen)) {
      taken = open.flat_map(of_kind => of_kind.filter(each => chosen.has(each.offer)))
      units = chosen.map(each => each.unit)
      return Booking { booked: now, start, units, rivals: taken.filter_map(each => each.rival) }
    }

    var changes = seeker.partners.map(other => @end(other))
    for of_kind in openings {
      for each in of_kind { changes.extend([each.offer.free, each.closes + 1]) }
    }

    now = try changes.filter(time => time > now).min()
  }

  none
}

fn Without.plain_openings(self, seeker: Seeker, kind: KindId, now: Int) -> List<Opening> {
  var found = List<Opening>(), idle = 0
  for unit in @known.muster.units_for(seeker.job, kind) {
    if @plain_opening(seeker, unit, @known.logbook.stints[unit], now) is some(opening) {
      found.push(opening)
      if opening.offer.arrives <= now and opening.closes == seeker.job.booked { idle += 1 }
      if idle == seeker.job.assignments.size { break }
    }

    if @lifted == :shortage(kind) and @plain_opening(seeker, unit, [], now) is some(opening) {
      found.push(opening)
    }
  }

  found
}

fn Without.plain_opening(
  self,
  seeker: Seeker,
  unit: UnitId,
  stints: [Stint],
  now: Int,
) -> Opening? {
  kind = @known.day.roster.units[unit].kind
  next = (stints.find_last_where(each => @release(each.job, kind) <= now) else -1) + 1
  progress = Progress { unit, stints, next, released: 0, earliest: 0 }
  for at in next..=stints.size {
    if @opening_before(seeker, kind, progress, at, now) is some(opening) { return opening }
  }

  none
}

// The order of its lists means nothing.
fn Booking.tidied(self) -> Booking {
  Booking { ..self, units: @units.sorted(), rivals: Set.of(@rivals).keys().sorted() }
}

fn suspects(day: Day) -> List<Cause> {
  late = day.flight_ids().filter(id => day.flights[id].actual_in > day.flights[id].due_in)
  var causes = late.map(id => Cause.late_arrival(id))
  for kind: KindId, _ in day.roster.kinds {
    causes.extend([:shortage(kind), :travel(kind), :off_shift(kind)])
  }

  causes
}

test "the search books each job just as the plain one does, without any cause" {
  set_time_limit(120s)
  for seed in u32(0)..300 {
    day = with_returns(busy_day(seed), seed)
    played = dispatch.play(day)
    causes = suspects(day)
    var known = Hindsight(day, played)
    for id: JobId, _ in played.jobs {
      for each in causes + known.timetables.keys().filter(other => not causes.has(other)) {
        without = known.without(each)
        seeker = without.seeker(id, without.waits(id).ready)
        expect (seed, without.first_booking(seeker).map(booking => booking.tidied()))
          == (seed, without.plain_booking(seeker).map(booking => booking.tidied()))
      }

      // Each job is only known to have been held back by some causes, as when blame is traced.
      known.record(id, causes.filter(each => (causes.find(each) else 0) % 4 != Int(id) % 4))
    }
  }
}

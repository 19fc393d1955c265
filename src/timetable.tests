import ./apron { PlaceId }

type Gap = Int where 0 <= it <= 3
data Entry { skipped_jobs: Gap, skipped_stints: Gap, gains: [u8; 2], units: Gap }

test "a timetable answers as two maps would, before, between and after its entries" (
  entries: [Entry; 4],
) {
  var timetable = unchanged, starts = Map<Int, Int>(), gains = Map<Int, Int>(), job = 0, stint = 0
  for start, entry in entries {
    job += entry.skipped_jobs
    stint += entry.skipped_stints
    its_gains = entry.gains[..].first_items(entry.units).map(gain => u32(gain))
    times = Times { ready: 0, booked: 0, start, in_turn: 0, passed: [] }
    timetable.push(JobId(job), times, stint, its_gains)
    starts[job] = start
    for at, gain in its_gains { gains[stint + at] = Int(gain) }
    job += 1
    stint += its_gains.size
  }

  for number in 0..=max(job, stint) {
    expect timetable.get(JobId(number))?.start == starts.get(number)
    asked = Stint { number, job: JobId(0), gate: PlaceId(0), booked: 0, end: 600 }
    expect timetable.release_from(asked) == 600 - (gains.get(number) else 0)
  }
}

# turnaround

Plays out a day of aircraft turnarounds that compete for gates, ground crews and vehicles, and
traces every minute of departure delay to one root cause.

Build it with `stet release -o out/turnaround`, and try it on the example day:

    out/turnaround run examples/morning                          # delays, and their causes
    out/turnaround timeline examples/morning                     # what every flight and unit did
    out/turnaround timeline examples/morning NW205 Truck1        # or just these
    out/turnaround explain examples/morning NW205                # the chain behind one delay
    out/turnaround compare examples/morning --add "fuel truck"   # the day with one more truck

`explain` prints the flight's timeline, and then:

    15 min: late arrival of NW101
      NW205 fuel waited for Truck1, which was on NW101 fuel until 07:37
        because NW101 arrived at 06:55, not 06:30

    8 min: fuel can't overlap board on the A320
      NW205 fuel couldn't overlap NW205 board until 07:47

A *unit* is a crew or a vehicle. Every command takes `--add UNIT`, which copies that unit or the
first of that kind, and `--remove UNIT`. `compare DAY OTHER` compares two folders, and applies those
options to the second. The exit code is 0 if every flight departs, 1 if one never does, 2 for a
mistake in the files or the command, and 3 if the output couldn't be written.

## The files
A day is a folder with five CSV files, each with a header row. Times are HH:MM, and go past 24:00
for the next morning. Lists are joined by `+`.

| File | Columns | |
|-|-|-|
| flights.csv | flight, aircraft, gate, due_in, actual_in, due_out | A blank actual_in is on time. |
| tasks.csv | aircraft, task, minutes, needs, after | `needs` lists kinds of unit, as in `ramp crew + loader`, and `after` lists tasks. Either may be blank. |
| exclusions.csv | aircraft, task, other | Pairs that can't overlap. It may have only its header. |
| units.csv | unit, kind, base, start, end | One row for each shift. Leave start and end blank for all day. |
| travel.csv | from, to, minutes | A row holds both ways, unless the way back has its own. A pair with no row takes the quickest route. |

Gates and units go to whoever has waited longest. NOTES.md has the details.

## Root causes
| Cause | Means |
|-|-|
| late arrival of F | F came in late. That may have delayed F, or a unit or gate that others needed. |
| too little ground time scheduled for F | F's longest sequence of tasks doesn't fit between due_in and due_out. |
| A can't overlap B | One of an excluded pair had to wait for the other. |
| two flights need gate G | The aircraft ahead was still within its own time there, or was late only in its place in the queue. |
| KIND shortage | The units were too few or busy, and would have been even if their jobs had run to schedule. |
| KIND travel time | The unit was on its way. |
| no KIND on shift | No shift had room for the trip and the task. |

A holdup gets no blame if a wait that really happened would have lasted just as long without it. A
late arrival gets none, for example, if the crew's shift hadn't begun anyway.

That's judged from the day as it was played, and not by playing it again. So a cause can keep its
blame in an exact tie, or where a second obstacle, which never came into play, would have cost as
much. On 6,000 small, crowded random days, 5.8% of the shares for late arrivals (346 of 5,979) were
for a flight that leaves no sooner with that arrival on time. It leaves at the same minute in 1.8%,
and later in the other 3.9%. The other way round, a cause that mattered can go without a share, as
when slack absorbed its minutes, or it only mattered through the way that the queues fell.

The shares say what happened, and aren't a forecast. Removing a cause can reorder the queues, or
uncover a wait that it was hiding, so use `compare` to see what a change would save.

## How far to trust it
**Checked on every run,** which stops before printing anything if a check fails:
- An audit of the finished schedule checks travel, shifts, task order, exclusions, durations, each
  task's units, gates and departures. It's proved that a schedule which passes has no unit on two
  jobs at once, no task starting before one that it follows has ended, and no excluded pair
  overlapping. The audit's other checks are only tested.
- Each flight's shares add up to its delay. It's proved that grouping and ranking them by cause
  keeps that total, and gives no cause zero minutes or less.

**Only tested:** which cause gets each minute, that no task waits needlessly, reading the files, and
the printed reports. Blame is tested on worked examples, and on random days for never charging a late
arrival more minutes than it was late. That a harmless holdup gets no blame is tested on examples,
and by playing days again without a cause that they blame:
- A late arrival in a queue for one truck or one gate has to make the flight later, ties apart. So
  does any holdup of a lone flight whose tasks share one crew.
- On 4,000 tangled days, any cause has to, unless there's a tie or it changes the order of work.
  That's not exact: a longer run found 9 shares that failed it among 420,000 late flights. Gate
  clashes and short ground times aren't replayed.

That a late arrival which did delay its flight keeps the blame is tested by replay on days with one
truck. For other causes, and for flights down the chain, that's only tested on examples.

A day of 2,000 flights takes a fraction of a second, or a few seconds if it's understaffed. With one
unit of each kind it takes about ten, and 600 MB.

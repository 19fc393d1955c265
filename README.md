# turnaround

Plays out a day of aircraft turnarounds that compete for gates, ground crews and vehicles, and
traces every minute of departure delay to one root cause.

Build it with `stet release -o out/turnaround`, and try it on the example day:

    out/turnaround run examples/morning                          # delays, and their causes
    out/turnaround timeline examples/morning                     # what every flight and unit did
    out/turnaround timeline examples/morning NW205 Truck1        # or just these
    out/turnaround explain examples/morning NW205                # the chain behind one delay
    out/turnaround compare examples/morning --add "fuel truck"   # the day with one more truck

`explain` prints the flight's timeline, and then:

    16 min: late arrival of NW101
      NW205 fuel waited for Truck1, which was on NW101 fuel until 07:37
        because NW101 arrived at 06:55, not 06:30

    6 min: fuel can't overlap board on the A320
      NW205 fuel couldn't overlap NW205 board until 07:47

    1 min: fuel truck shortage
      NW205 fuel waited for Truck1, which was on NW101 fuel until 07:37
        because NW101 fuel waited for Truck1, which was on RG310 fuel until 07:11

A *unit* is a crew or a vehicle. Every command takes `--add UNIT`, which copies that unit or the
first of that kind, and `--remove UNIT`. `compare DAY OTHER` compares two folders, and applies those
options to the second. The exit code is 0 if every flight departs, 1 if one never does, 2 for a
mistake in the files or the command, 3 if the output couldn't be written, and 141 for a closed pipe.

## The files
A day is a folder with five CSV files, each with a header row. Times are HH:MM, and go past 24:00
for the next morning. An actual_in that's 12 hours or more before due_in, or 20 or more after it, is
refused as a slip at midnight. Lists are joined by `+`.

| File | Columns | |
|-|-|-|
| flights.csv | flight, aircraft, gate, due_in, actual_in, due_out | A blank actual_in is on time. It may also have previous, away and slot, as below. |
| tasks.csv | aircraft, task, minutes, needs, after | `needs` lists kinds of unit, as in `ramp crew + loader`, and `after` lists tasks. Either may be blank. |
| exclusions.csv | aircraft, task, other | Pairs that can't overlap. It may have only its header. |
| units.csv | unit, kind, base, start, end | One row for each shift. Leave start and end blank for all day. |
| travel.csv | from, to, minutes | A row holds both ways, unless the way back has its own. A pair with no row takes the quickest route. |

Gates and units go to whoever has waited longest, but an early flight's wait for its gate only counts
from its due_in. NOTES.md has the details.

## Aircraft that come back
flights.csv may have two more columns. `previous` names the flight, in any row, as which this
aircraft last left. `away` is the fewest minutes from that departure to this arrival. If it's blank,
it's the whole scheduled gap, from that due_out to this due_in, so no time is made up.

The flight arrives at the later of its actual_in and that departure plus `away`. **Leave a return's
actual_in blank unless something elsewhere held it up.** If actual_in is the later time, or they tie,
the lateness is called that flight's own late arrival, and `compare` can't take it away.

In examples/returns, one aircraft is here three times, and can make up 10 min on its second trip:

    flight,aircraft,gate,due_in,actual_in,due_out,previous,away
    RG310,ATR72,A2,05:55,,06:35,,
    RG101,ATR72,A1,06:00,,06:30,,
    RG103,ATR72,A1,08:00,,08:30,RG101,
    RG105,ATR72,A2,10:00,,10:30,RG103,80

RG101 waits 15 min for the truck, so RG103 is back 15 late, and RG105 is back 5 late.
`out/turnaround explain examples/returns RG105` ends:

    5 min: fuel truck shortage
      RG105 waited for its aircraft, which left as RG103 at 08:45
        because RG103 waited for its aircraft, which left as RG101 at 06:45
        because RG101 fuel waited for Truck1, which was on RG310 fuel until 06:15

`out/turnaround compare examples/returns --add "fuel truck"` shows that another truck saves all 35 min.

An early flight is held off its gate, until its due_in at most, while one that would be ahead of it
there, by actual_in and due_in alone, is still waiting for its previous flight to depart. If that
never departs, the return never arrives.

## Departure slots
flights.csv may also have the column `slot`: the earliest time at which the flight may leave. It's
blank if there's none, and is refused if it isn't a time or is before due_out. The flight departs at
the latest of its due_out, its slot and the end of its work, so a slot never lapses. Delay still
counts from due_out.

Its tasks start as soon as they can, and ties in the queues still go by due_out. It keeps its gate
until it departs, and its aircraft's time away starts then. In examples/slots, RG101 is ready at
06:30, and has to stay until 06:50:

    flight,aircraft,gate,due_in,actual_in,due_out,slot
    RG101,ATR72,A1,06:00,,06:30,06:50
    RG207,ATR72,A1,06:35,,07:05,
    RG310,ATR72,A2,07:00,,07:30,

`out/turnaround explain examples/slots RG310` ends:

    10 min: departure slot of RG101
      RG310 fuel waited for Truck1, which was on RG207 fuel until 07:10
        because RG207 waited for gate A1, which RG101 had until 06:50
        because RG101 couldn't leave before its slot at 06:50

If the work ends before the slot, the slot gets the flight's whole delay, however late that work
was, and however short the ground time. If the work ends at the slot or later, the slot gets
nothing. So taking a slot away can save less than its share.

## Root causes
| Cause | Means |
|-|-|
| late arrival of F | F's own actual_in was late. That may have delayed F, or a unit or gate that others needed. |
| too little ground time scheduled for F | F's longest sequence of tasks doesn't fit between due_in and due_out. |
| departure slot of F | F's work was done before its slot. That delayed F, and may have reached others through its gate or its return. |
| A can't overlap B | One of an excluded pair had to wait for the other, even if it was waiting for that task's unit too. |
| two flights need gate G | The aircraft ahead was still within its own time there, or was late only in its place in the queue. |
| KIND shortage | The units were too few or busy, and would have been even if none of their jobs had run late. |
| KIND travel time | The unit was on its way. |
| no KIND on shift | No shift had room for the trip and the task. |

A holdup gets no blame if a wait that really happened would have lasted just as long without it. A
late arrival gets none, for example, if the crew's shift hadn't begun anyway.

Nor does a holdup that only changed the order of a flight's own tasks, if they'd have ended no sooner
without it. To tell, that flight is played again on its own, provided that no other flight's work
came between its tasks.

All else is judged from the day as it was played, and not by playing it again. So a cause can keep
its blame in an exact tie, where it reordered the work of several flights, or where a second
obstacle, which never came into play, would have cost as much. On 6,000 small, crowded random days,
6.4% of the shares for late arrivals (436 of 6,760) were for a flight that leaves no sooner with that
arrival on time. It leaves at the same minute in 2.3%, and later in the other 4.1%. The other way
round, a cause that mattered can go without a share, as when slack absorbed its minutes, or it only
mattered through the way that the queues fell. And where several causes would each save the same
minutes, only one gets them.

**A share of 1 min can be what set off the whole delay.** A holdup that cost a turn or a shift keeps
its last minute, and slack takes the rest. A flight that's 5 min late, with 10 of slack, may miss the
truck's shift and leave 50 late. Its arrival then gets 1 min and the shift 49, though on time it
would have had no delay at all.

The shares say what happened, and aren't a forecast. Removing a cause can reorder the queues, or
uncover a wait that it was hiding, so use `compare` to see what a change would save.

## Known limits
- A short task that needs no unit can move a shortage's minutes to a shift, though it holds nothing
  up.
- If units of two kinds hold a task up until the same minute, the kind that it lists first gets the
  blame, even if only more of the other would help.
- `compare` lists a pair twice if the two days have its tasks in a different order in tasks.csv.
- A task that needs two units can be passed all day by tasks that need only one.
- A misspelled heading, kind or aircraft can go unnoticed. A column with an unknown heading is
  ignored, so if `slot` or `previous` is misspelled, flights may leave or come back too soon. A bare
  `"` in a cell can swallow a row, also with no warning.
- `--add KIND` copies the first unit of that kind, whatever its shift. Name a unit to choose another.
- Two shifts of one unit that touch don't count as one, so no task runs across the join.
- `explain` doesn't mention the trip under a share for travel time, and it can name a unit that the
  task never had.

## How far to trust it
**Checked on every run,** which stops before printing anything if a check fails. The dispatcher isn't
proved right, but an audit checks each schedule that it makes, and it's proved that in one which
passes:
- No unit is on two jobs at once, or counts as two units on one job. It has the time to come from its
  base or its last job, and that trip and the job fit in one of its shifts.
- No task starts until each task that it follows has been done and has ended. No excluded pair
  overlaps, and no task is done twice.
- Each task takes its full time, with a unit of the right kind for each need, while its aircraft is
  at the gate.
- No flight leaves before its due_out, before its slot or with work undone.
- No gate holds two aircraft at once.
- No aircraft comes back before it has left and had its time away. Each flight arrives at the later
  of that time and its actual_in, or never if its previous flight never departs.

It's also checked on every run that each flight's shares add up to its delay.

**Proved:**
- No flight's share for a late arrival is more minutes than that arrival's own actual_in was late.
- No flight's share for a slot is more minutes than that slot is after its own flight's due_out. A
  flight with no slot is never blamed for one.
- Grouping and ranking a flight's shares keeps each cause's minutes, lists no cause twice, and gives
  none zero minutes or less.

The compiler also sees to it that parsing, playing and reporting a day use no clock, random numbers
or other outside input.

The checks and proofs leave these out:
- Reading the files. They only keep the rules that were read.
- Needless waiting. A flight that waits too long, or is wrongly said never to depart, would pass.
- Whether a cause is the right one. Calling every minute a shortage would pass.
- The printed reports, and their totals for the day.
- Whether a run finishes. It could stop at a failed check.

**Only tested,** on examples and on small random days:
- Reading the files. Task links, pairs and travel times are compared with plain models, and the
  order of an `after` list or of exclusions.csv makes no difference to what's read.
- Who is served first, which unit is sent, and that nothing waits needlessly, or stays past
  both its slot and its work. The dispatcher is compared with a model that plays a minute at a time.
- That coming in early never changes which flight has a gate first, except by changing when an
  aircraft comes back. The model also checks how long an early flight is held off its gate.
- The printed reports. Timelines are read back and compared with the schedule. So is each step of
  `explain`, which has to follow from the one before and end in its cause, with the minutes of `run`.
- The quick search for when a task could have had its units without a holdup. It's compared with a
  plain one that looks at the units afresh at each step.
- Which cause gets each minute, as follows.

That a harmless holdup gets no blame is tested by playing days again without a cause that they blame:
- A late arrival in a queue for one truck or one gate has to make the flight later, ties apart. So
  does any holdup of a lone flight whose tasks share one crew, and a clash or a short ground time at
  one crowded gate.
- A flight's own short ground time has to get just the minutes that a later due_out would save, or
  none if the flight waited for its slot.
- On 4,000 tangled days, and 4,000 of one flight with many pairs, any other cause has to make the
  flight later, unless there's a tie or it changes the order of work. That's not exact. In a longer
  run, 20 shares failed it, on 14 of 240,000 tangled days.
- On 8,000 days of one flight, any cause but its own short ground time has to make it later, ties
  apart, even if it changes the order of work. One share fails that. The same goes for the next
  flight at the gate or for the crew, on 4,000 days, and there none fails.

That what changed nothing sways no share is tested by adding it to 2,000 drawn days:
- A unit that starts after the last departure, or whose shift is too short for any trip and task.
- An evening unit, along with an evening flight.

That a cause which did delay a flight keeps its blame is tested by replay too:
- On a day when nothing would wait, one late arrival, new pair, late shift, slower apron or longer
  stay at a gate gets every minute of every flight's delay, if it leaves the order of work alone.
- On crowded days with no slack, a flight's own late arrival always has a share. If the order of work
  is the same without it, it gets at least the minutes that its removal saves. So does a pair, and so
  does the day's only late arrival for each flight down the chain.
- Where flights with slack share three gates and one truck, and nothing would wait but for one late
  arrival, every late flight gives that a share, whatever the order of work. If the truck takes a
  break and the late flight has to wait too, that's only tested for the flight itself.
- Naming a pair that changes no timeline leaves a late flight's arrival its share, if one unit does
  all the work. With several at work, it lost its share in 3 of 1,022 cases.
- Where one task waits for up to three crews, a shortage has a share just when more crews on the same
  shifts would save time, unless a shift that held up the flight ahead would save as much. If one
  crew is on all day, the share is exactly the minutes saved.

Elsewhere a real cause can go without a share, and tests pin how often. Where the one mishap changed
the order of work, 39 of 3,579 late flights gave it none (18 of 1,047 for a late arrival). On
tangled days with slack, a cause whose removal saves time in the same order had no share in 0 of 419
cases for a flight's own late arrival, 5 of 102 for another's, and 219 of 456 for a pair, which slack
absorbs first. For a shortage on tangled days, that isn't counted.

Lateness that an aircraft brings back is tested on drawn days too:
- It's never called the return's own late arrival. If every late return is typed in by hand, on a day
  with no early flights, naming the previous flights changes no share.
- On a day when nothing would wait, one late arrival, new pair, late shift or slower apron gets every
  minute through returns too, if it leaves the order of work alone.
- A late arrival that comes back hours later gets just the shares that the return's own would.
- Other causes can hold the day up afresh as well, so they aren't exact. Of 541 flights that blame
  such a cause when the return is typed in and counted as that cause, 5 gave it no share, and 3 other
  flights gave it one.
- A cause that made no difference got a share on 8 of 23,851 tangled days with returns, mostly
  another flight's short ground time. That leaves out days on which an actual_in ties with its
  aircraft.

So are slots:
- A flight's own slot gets its whole delay if the work ends before it, and otherwise none.
- A slot at due_out is the same as none. If each flight has its own gate and none comes back, slots
  change no task's times or units, and no shares of a flight that they don't delay.
- On a day when nothing would wait, one slot gets every minute of delay, if it leaves the order of
  work alone. Where it changed the order, all 198 late flights still gave it a share.
- A slot that comes back hours later gets just the shares that the return's own late arrival would.
- On tangled days with returns, another flight's slot whose removal saves time in the same order had
  no share in 12 of 928 cases.
- A cause that made no difference got a share on 3 of 40,000 tangled days with slots. None of those
  causes was a slot.

## Speed
`run` and `explain` take about this long. `compare` takes twice as long, since it traces two days.
`timeline` traces no blame, and takes about a second for the well-staffed hub of 2,000.

| Day | Flights | Time | Memory |
|-|-|-|-|
| Simple turns, well staffed | 2,000 | 0.2 s | 20 MB |
| Simple turns, five units of each kind | 2,000 | 1 s | 80 MB |
| Simple turns, one unit of each kind | 2,000 | 10 s | 750 MB |
| The same, with returns | 2,000 | 14 s | 1.1 GB |
| A hub, well staffed | 1,000 | 1.5 s | 50 MB |
| A hub, well staffed | 2,000 | 5 s | 150 MB |
| A hub with half the staff, running hours late | 1,000 | 17 s | 500 MB |
| A hub with half the staff, running hours late | 2,000 | 130 s | 3 GB |

The hub is the one in test/hub_day.py, with 14 tasks a turn, seven pairs, shifts with breaks, and
2,940 units for 2,000 flights. That script fails if `run` takes more than 20 times as long as
`timeline` on a well-staffed hub.

# turnaround

This is a command for airport planners who want to know why their flights leave late, and what would
help. A *turnaround* is the work that's done on a parked aircraft, such as unloading, fueling and
boarding. You describe a day's flights, tasks, crews and vehicles in five CSV files. The program
plays out that day, with the flights competing for gates, crews and vehicles, and traces every
minute of departure delay to one root cause.

## Running a day
Build the program, and run it on the example day:

    stet release -o out/turnaround
    out/turnaround run examples/morning

It prints when each flight left, then the causes of each delay, and then the totals for the day:

    Flight  Aircraft  Gate  Due in  Arrived  Due out  Departed  Delay
    NW101   A320      A1    06:30   06:55    07:20    07:58        38
    NW205   A320      A2    06:55   06:55    07:45    08:08        23
    RG310   ATR72     B1    07:00   06:56    07:35    07:35         0
    NW117   A320      A1    07:35   07:35    08:25    08:46        21
    RG322   ATR72     B2    07:50   07:53    08:30    08:47        17
    NW431   A320      A3    08:05   08:05    08:55    09:12        17
    NW209   A320      A2    08:10   08:10    09:00    09:32        32
    RG336   ATR72     B1    08:50   08:50    09:25    09:47        22

    Flight  Delay  Share  Root cause
    NW101      38     22  late arrival of NW101
                       8  fuel truck shortage
                       8  fuel truck travel time
    NW205      23     16  late arrival of NW101
                       6  fuel can't overlap board on the A320
                       1  fuel truck shortage
    NW117      21     13  late arrival of NW101
                       8  fuel truck shortage
    RG322      17     11  late arrival of NW101
                       6  fuel truck shortage
    NW431      17     12  late arrival of NW101
                       5  fuel truck shortage
    NW209      32     16  late arrival of NW101
                      11  fuel truck shortage
                       5  fuel truck travel time
    RG336      22     14  late arrival of NW101
                       8  fuel truck shortage

    Root cause                            Minutes  Flights
    late arrival of NW101                     104        7
    fuel truck shortage                        47        7
    fuel truck travel time                     13        2
    fuel can't overlap board on the A320        6        1

    8 flights: 1 on time, 7 late. Total delay: 170 min.

Delays are in minutes, and a *share* is the part of one flight's delay that one cause is blamed for.
Here NW101 came in 25 min late, and that's blamed for 104 min of delay across seven flights.

Three more commands look closer. A *unit* is a crew or a vehicle.

    out/turnaround timeline examples/morning                     # what every flight and unit did
    out/turnaround timeline examples/morning NW205 Truck1        # or just these
    out/turnaround explain examples/morning NW205                # the chain behind one delay
    out/turnaround compare examples/morning --add "fuel truck"   # the day with one more truck

`explain` prints the flight's timeline, and then how each cause reached it:

    16 min: late arrival of NW101
      NW205 fuel waited for Truck1, which was on NW101 fuel until 07:37
        because NW101 arrived at 06:55, not 06:30

    6 min: fuel can't overlap board on the A320
      NW205 fuel couldn't overlap NW205 board until 07:47

    1 min: fuel truck shortage
      NW205 fuel waited for Truck1, which was on NW101 fuel until 07:37
        because NW101 fuel waited for Truck1, which was on RG310 fuel until 07:11

Every command takes `--add UNIT`, which copies that unit or the first of that kind, and
`--remove UNIT`. `compare DAY OTHER` compares two folders, and applies those options to the second.
The exit code is 0 if every flight departs, 1 if one never does, 2 for a mistake in the files or the
command, 3 if the output couldn't be written, and 141 for a closed pipe.

## The files
A day is a folder with five CSV files, each with a header row. Times are HH:MM, and go past 24:00
for the next morning. An actual_in that's 12 hours or more before due_in, or 20 or more after it, is
refused as a slip at midnight. Lists are joined by `+`.

| File | Columns | |
|-|-|-|
| flights.csv | flight, aircraft, gate, due_in, actual_in, due_out | A blank actual_in is on time. It may also have previous, away and slot, as below. |
| tasks.csv | aircraft, task, minutes, needs, after | `needs` lists kinds of unit, as in `ramp crew + loader`, and `after` lists tasks. Either may be blank. |
| exclusions.csv | aircraft, task, other | Each row names a *pair* of tasks that can't overlap. The file may have only its header. |
| units.csv | unit, kind, base, start, end | Each row is one shift. Leave start and end blank for all day. |
| travel.csv | from, to, minutes | A row holds both ways, unless the way back has its own. A pair with no row takes the quickest route. |

Gates and units go to whoever has waited longest, but an early flight's wait for its gate only
counts from its due_in. NOTES.md has the details.

## Aircraft that come back
flights.csv may have two more columns. `previous` names the flight, in any row, as which this
aircraft last left. `away` is the fewest minutes from that departure to this arrival. If it's blank,
it's the whole scheduled gap, from that due_out to this due_in, so no time is made up.

The flight arrives at the later of its actual_in and that departure plus `away`. **Leave a return's
actual_in blank unless something elsewhere held it up.** If actual_in is the later time, or they
tie, the lateness is called that flight's own late arrival, and `compare` can't take it away.

In examples/returns, one aircraft is here three times, and can make up 10 min on its second trip:

    flight,aircraft,gate,due_in,actual_in,due_out,previous,away
    RG310,ATR72,A2,05:55,,06:35,,
    RG101,ATR72,A1,06:00,,06:30,,
    RG103,ATR72,A1,08:00,,08:30,RG101,
    RG105,ATR72,A2,10:00,,10:30,RG103,80

RG101 waits 15 min for the truck, so RG103 is back 15 late, and RG105 is back 5 late.
`out/turnaround explain examples/returns RG105` ends:

    5 min: fuel truck shortage
      RG105 waited for its aircraft, which left as RG103 at 08:45
        because RG103 waited for its aircraft, which left as RG101 at 06:45
        because RG101 fuel waited for Truck1, which was on RG310 fuel until 06:15

`out/turnaround compare examples/returns --add "fuel truck"` shows that another truck saves the
whole 35 min.

An early flight is held off its gate, until its due_in at most, while one that would be ahead of it
there, by actual_in and due_in alone, is still waiting for its previous flight to depart. If that
never departs, the return never arrives.

## Departure slots
flights.csv may also have the column `slot`: the earliest time at which the flight may leave. It's
blank if there's none, and is refused if it isn't a time or is before due_out. The flight departs at
the latest of its due_out, its slot and the end of its work, so a slot never lapses. Delay still
counts from due_out.

Its tasks start as soon as they can, and ties in the queues still go by due_out. It keeps its gate
until it departs, and its aircraft's time away starts then. In examples/slots, RG101 is ready at
06:30, and has to stay until 06:50:

    flight,aircraft,gate,due_in,actual_in,due_out,slot
    RG101,ATR72,A1,06:00,,06:30,06:50
    RG207,ATR72,A1,06:35,,07:05,
    RG310,ATR72,A2,07:00,,07:30,

`out/turnaround explain examples/slots RG310` ends:

    10 min: departure slot of RG101
      RG310 fuel waited for Truck1, which was on RG207 fuel until 07:10
        because RG207 waited for gate A1, which RG101 had until 06:50
        because RG101 couldn't leave before its slot at 06:50

If the work ends before the slot, the slot gets the flight's whole delay, however late that work
was, and however short the ground time. If the work ends at the slot or later, the slot gets
nothing. So taking a slot away can save less than its share.

## Root causes
| Cause | Means |
|-|-|
| late arrival of F | F's own actual_in was late. That may have delayed F, or a unit or gate that others needed. |
| too little ground time scheduled for F | F's longest sequence of tasks doesn't fit between due_in and due_out. |
| departure slot of F | F's work was done before its slot. That delayed F, and may have reached others through its gate or its return. |
| A can't overlap B | One of an excluded pair had to wait for the other, even if it was waiting for that task's unit too. |
| two flights need gate G | The aircraft ahead was still within its own time there, or was late only in its place in the queue. |
| KIND shortage | The units were too few or busy, and would have been even if none of their jobs had run late. |
| KIND travel time | The unit was on its way. |
| no KIND on shift | No shift had room for the trip and the task. |

The aim is that a holdup which didn't affect a departure gets no blame for it, and that one which
did keeps its blame. That's rule 6 in NOTES.md. So a holdup gets none if a wait that really happened
would have lasted just as long without it. A late arrival gets none, for example, if the crew's
shift hadn't begun anyway. Where several causes would each save the same minutes, only one of them
gets those.

A holdup also gets none if it only changed the order of a flight's own tasks, and they'd have ended
no sooner without it. To tell, that flight is played again on its own, provided that no other
flight's work came between its tasks.

### How the blame can miss
All else is judged from the day as it was played. The whole day isn't played again for each cause,
so the blame can miss rule 6 in both directions. These figures come from thousands of small random
days.

**A harmless holdup can keep its blame.** That happens in an exact tie, where it reordered the work
of several flights, or where a second obstacle, which never came into play, would have cost as much.
On crowded days, 6.4% of the shares for late arrivals were for a flight that leaves no sooner with
that arrival on time.

**A cause that mattered can go without a share.** That happens when slack absorbed its minutes, or
when it only mattered through the way that the queues fell. Where a day's one mishap changed the
order of work, about 1% of the late flights gave it no share. On crowded days, among the causes
whose removal saves a flight time and leaves the order of work alone, its own late arrival always
had a share. Another flight's had none in about 5% of cases, and a pair of tasks that can't overlap
had none in about half, since slack absorbs those first.

**A share of 1 min can be what set off the whole delay.** A holdup that cost a turn or a shift keeps
its last minute, and slack takes the rest. A flight that's 5 min late, with 10 of slack, may miss
the truck's shift and leave 50 late. Its arrival then gets 1 min and the shift 49, though on time it
would have had no delay at all.

The shares say what happened, and aren't a forecast. Removing a cause can reorder the queues, or
uncover a wait that it was hiding, so use `compare` to see what a change would save.

## Known limits
- A short task that needs no unit can move a shortage's minutes to a shift, though it holds nothing
  up.
- If units of two kinds hold a task up until the same minute, the kind that it lists first gets the
  blame, even if only more of the other would help.
- `compare` lists a pair twice if the two days have its tasks in a different order in tasks.csv.
- A task that needs two units can be passed all day by tasks that need only one.
- A misspelled heading, kind or aircraft can go unnoticed. A column with an unknown heading is
  ignored, so if `slot` or `previous` is misspelled, flights may leave or come back too soon. A bare
  `"` in a cell can swallow a row, also with no warning.
- `--add KIND` copies the first unit of that kind, whatever its shift. Name a unit to choose
  another.
- Two shifts of one unit that touch don't count as one, so no task runs across the join.
- `explain` doesn't mention the trip under a share for travel time, and it can name a unit that the
  task never had.

## How far to trust it
### Checked on every run
The dispatcher, which plays the day, isn't proved right. But an audit checks each schedule that it
makes, and the program stops before printing anything if that fails. It's proved that a schedule
which passes keeps these rules:
- No unit is on two jobs at once, or counts as two units on one job. It has the time to come from
  its base or its last job, and that trip and the job fit in one of its shifts.
- No task starts until each task that it follows has been done and has ended. No excluded pair
  overlaps, and no task is done twice.
- Each task takes its full time, with a unit of the right kind for each need, while its aircraft is
  at the gate.
- No flight leaves before its due_out, before its slot or with work undone.
- No gate holds two aircraft at once.
- No aircraft comes back before it has left and had its time away. Each flight arrives at the later
  of that time and its actual_in, or never if its previous flight never departs.

It's also checked on every run that each flight's shares add up to its delay.

### Proved
- No flight's share for a late arrival is more minutes than that arrival's own actual_in was late.
- No flight's share for a slot is more minutes than that slot is after its own flight's due_out. A
  flight with no slot is never blamed for one.
- Grouping and ranking a flight's shares keeps each cause's minutes, lists no cause twice, and gives
  none zero minutes or less.

The compiler also sees to it that parsing, playing and reporting a day use no clock, random numbers
or other outside input.

### Only tested
The checks and proofs only keep the rules that were read from the files. They would pass a day on
which a flight waited needlessly or was wrongly said never to depart, or on which every minute was
called a shortage. They don't cover what's printed, or promise that a run won't stop at a failed
check. All of that is only tested, on worked examples and on small random days:
- Reading the files is tested on examples. Task links, pairs and travel times are also compared with
  plain models.
- Who is served first, which unit is sent, and that nothing waits needlessly are tested against a
  model that plays the day a minute at a time. Other tests check that coming in early doesn't change
  who has a gate first, except by changing when an aircraft comes back.
- Which cause gets each minute is tested by playing days again with one cause taken away, and by
  spoiling a calm day with one mishap. Those tests cover returns and slots too, and they pin how
  often the blame misses. Others check that a unit which can play no part in a day changes no share.
- The quick search for when a task could have had its units without a holdup is compared with a
  plain search.
- The printed timelines are read back and compared with the schedule. So is each step of `explain`,
  which has to follow from the one before and end in its cause, with the minutes that `run` prints.
  The day's totals and the tables of `compare` are tested too.

`stet prove --thorough` checks the proofs, and `stet test --thorough --scripts` runs the tests.

## Speed
`run` and `explain` take about this long. `compare` takes twice as long, since it traces two days.
`timeline` traces no blame, and takes about a second for the well-staffed hub of 2,000.

| Day | Flights | Time | Memory |
|-|-|-|-|
| Simple turns, well staffed | 2,000 | 0.2 s | 20 MB |
| Simple turns, five units of each kind | 2,000 | 1 s | 80 MB |
| Simple turns, one unit of each kind | 2,000 | 10 s | 750 MB |
| The same, with returns | 2,000 | 14 s | 1.1 GB |
| A hub, well staffed | 1,000 | 1.5 s | 50 MB |
| A hub, well staffed | 2,000 | 5 s | 150 MB |
| A hub with half the staff, running hours late | 1,000 | 17 s | 500 MB |
| A hub with half the staff, running hours late | 2,000 | 130 s | 3 GB |

The hub is the one in test/hub_day.py, with 14 tasks a turn, seven pairs, shifts with breaks, and
2,940 units for 2,000 flights. That script fails if `run` takes more than 20 times as long as
`timeline` on a well-staffed hub.

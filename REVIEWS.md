# Reviews

## 2027-01-07, at 1970023
I ran 60,000 random days of up to 30 flights, with breaks, pairs, returns and slots, through `run`,
`explain` and `timeline`. None panicked, and the shares always added up. I replayed about 146,000
smaller days with one cause at a time taken away, and read the smallest disagreements. I also tried
odd files (BOM, CRLF, quotes, wide letters, empty, doubled, cut short), 99:59, `--add`, `--remove`,
a full disk, and days of up to 2,000 flights.

### Bugs
**1. A late arrival is blamed though the crew's shift hadn't begun anyway.**

    flights.csv     F1,A,A1,06:00,06:15,06:45
    tasks.csv       A,unload,15,crew,
                    A,fuel,20,,
                    A,load,15,crew,unload
                    A,clean,15,crew,
    exclusions.csv  A,unload,fuel
    units.csv       C1,crew,A1,06:30,
    travel.csv      A1,A2,0

Each file has its usual header. The one crew starts at 06:30 and has 45 min of work, so F1 can't
leave before 07:15 in any order. It does leave then, and still does with actual_in blank, or without
the pair. So neither should get a share: SPEC.md gives no blame to a holdup that didn't affect
departure, this is README.md's own example of one, and NOTES.md rules out one that only changed which
of a flight's tasks had a unit first. It's no tie, and no hidden second obstacle. `explain` and `run`
give **15 min to "late arrival of F1" and 5 to the pair**, 10 to "no crew on shift", and none to the
crew shortage. With actual_in blank, or without the pair, it's 15 for the shift and 15 for the shortage.

A shift gets such blame too. F1 is on time at 06:00 and due out at 06:25, with fuel (20, truck),
board (20) and water (5, truck), and the pairs fuel/board and board/water. The one truck starts at
06:15. F1 leaves at 06:45, as it does with the truck on all day, since the shift only changes which
of a pair goes first. "no truck on shift" should get nothing, and gets 15 of the 20 min.

**2. `run` takes three minutes on a well-staffed day of 2,000 flights.** This writes the day to hub/.
It has 14 tasks a turn, seven pairs, and three shifts with breaks:

```python
import os, random
r, t = random.Random(1), lambda m: f"{m // 60:02}:{m % 60:02}"
def save(name, *rows): open(f"hub/{name}.csv", "w").write("\n".join(rows) + "\n")
os.makedirs("hub", exist_ok=True)
save("tasks", "aircraft,task,minutes,needs,after", *["A," + row for row in """
  chock,2,ramp, deplane,10,agent,chock unloadF,12,ramp+loader,chock
  unloadA,12,ramp+ramp+loader,chock clean,14,clean,deplane cater,12,cater,deplane
  fuel,18,truck,chock water,6,water,chock lav,7,lav,chock loadF,14,ramp+loader,unloadF
  loadA,14,ramp+ramp+loader,unloadA board,20,agent,clean+cater walk,5,ramp,chock
  push,4,tug+ramp,board+loadF+loadA+fuel+water+lav+walk""".split()])
save("exclusions", "aircraft,task,other", *["A," + pair for pair in """fuel,board fuel,deplane
  water,lav loadA,fuel walk,loadF unloadF,unloadA cater,unloadF""".split()])
save("travel", "from,to,minutes", *[f"G{i},G{i + 1},{int(i % 8 == 0)}" for i in range(199)])
ins = [300 + i // 200 * 110 + r.randrange(35) for i in range(2000)]
save("flights", "flight,aircraft,gate,due_in,actual_in,due_out", *[
  f"F{i},A,G{i % 200},{t(m)},{t(m + r.choice([-10, 0, 0, 0, 5, 20, 70]))},{t(m + 70)}"
  for i, m in enumerate(ins)])
units = []
for kind in "ramp ramp ramp ramp loader loader agent agent clean truck cater water lav tug".split():
  for start in [270, 750, 1230] * 70:  # three shifts, each with a half-hour break
    unit, rest = f"U{len(units)},{kind},G{r.randrange(200)}", start + r.randint(180, 300)
    end = t(start + 500) if start < 1230 else ""
    units += [f"{unit},{t(start)},{t(rest)}", f"{unit},{t(rest + 30)},{end}"]
save("units", "unit,kind,base,start,end", *units)
```

Every flight departs, 15 min late on average. README.md promises a fraction of a second for 2,000
flights, or a few seconds if understaffed. `run hub` took **174 s** on an idle machine, and
`timeline hub` 1.5 s. Understaffed days of this kind took 16 s for 600 flights and 74 s for 1,000,
with four running at once.

**3. `compare` splits one pair into two causes if tasks.csv is in another order.** Copy
examples/morning, reverse the rows of its tasks.csv below the header, and compare the two. No delay
changes, so the pair should be one row, with 6 before and after. It prints "fuel can't overlap board
on the A320" going from 6 to 0, and "board can't overlap fuel on the A320" going from 0 to 6.

### For the owner to decide
README.md or NOTES.md allows each of these, but they could mislead a planner. Flights are due in at
06:00 unless a time is given, and travel takes no time.
- **Should a near miss in a heading be refused?** Head the column `slots` in examples/slots, or
  `slot` with a no-break space after it, and it's ignored as an extra one. RG101 leaves 20 min before
  its slot, and the day is "3 on time", with no warning.
- **Should a lost turn keep more minutes than it cost?** F1 is due out at 06:30, needs 20 min of fuel,
  and comes at 07:30. The truck starts at 08:00, and first gives 5 min to F2, which came at 07:00.
  Being on time would save F1 5 of its 115 min, but its late arrival gets 80.
- **Should what loses a shift get so little?** F1 is due out at 06:30, needs 20 min of fuel, and is
  5 min late. The truck is off from 06:22 to 07:00. On time there's no delay, but the arrival gets 1
  of 50 min. And if F1 is on time and due out at 06:40, with two 15 min tasks for a truck that's off
  from 06:20 to 07:00, another truck saves all 35 min, but the shortage gets none.
- **Should a slot that alone made a flight late get nothing?** This is NOTES.md's open question. F1
  has 30 min of work, comes at 05:45, is due out at 06:25 and has a slot at 06:30. It's done by 06:15,
  and is on time without the slot. All 5 min go to "too little ground time".
- **Should one minute move a whole delay?** F1 has 30 min of work, is due out at 06:30 and has a slot
  at 07:30. If it comes at 06:59, the slot gets all 60 min. At 07:00 the late arrival does, though F1
  would leave no sooner on time.
- **Should a cell be allowed to span lines?** Give examples/slots an extra column of notes, with a
  bare `"` as a ditto mark in the last two rows. That's valid CSV for one row, so RG310 drops out of
  the day with no warning.

## 2027-01-07, at e8c1213
The code is as it was in the review above, so its bugs stand. This time I changed random days in ways
that shouldn't matter, and compared the shares: 16 changes on each of 12,000 days, and four on 50,000
more. Moving the whole day, writing out a blank shift time, and adding a later flight, unrelated
flights or a pair that's already in order changed nothing. From 130,000 small days I replayed the
late ones without a cause, and on some with no ties I checked `explain` against the timelines.
I also tried links, a named pipe, odd folder and flight names, repeated options, ragged rows and other
encodings, and timed 400 gates with every trip listed, 40 tasks a turn and 100 pairs. Nothing panicked.
No day took over 6 s, but for 2,000 flights with one unit of each kind, at 17 s and 815 MB.

### Bugs
In each, the delays are right and the shares add up, but something that had no effect on the day
decides which cause gets them. Each file has its usual header, and there are no exclusions. Unless
it's given, travel.csv has `A1,A2,0` and `A2,A3,0`.

**1. An evening crew turns a morning wait for a shift into a shortage.**

    flights.csv  F1,A,A1,06:00,,06:35
                 F2,A,A2,06:05,,06:55
                 F3,A,A3,07:25,,08:30
    tasks.csv    A,unload,15,crew,
                 A,load,20,crew,unload
    units.csv    C1,crew,A1,07:25,
                 C2,crew,A1,18:00,23:00

F2 leaves 115 min late, and for its first 80 min no crew is on shift. NOTES.md only calls that a
shortage while an earlier shift had time for the task, and there's none. So the shift should get most
of the delay. With C1 on all day F2 saves 100 min, and with five more crews like C1 only 50. The
program gives **85 min to "crew shortage" and 30 to "no crew on shift"**, which tells the planner to
hire when the cure is to start earlier. With `--remove C2` it's 35 and 80, though C2 comes on hours
after the last departure. An evening unit moved shares on 19 of 50,000 random days.

**2. A crew that can't do any job moves blame to a late arrival.**

    flights.csv  F1,A,A1,06:10,06:40,07:10
                 F2,A,A2,06:15,,06:50
                 F3,A,A2,06:30,,07:15
    tasks.csv    A,clean,25,crew,
    units.csv    C1,crew,A1,,
                 C2,crew,Depot,06:10,06:45
    travel.csv   A1,A2,10
                 Depot,A1,15
                 Depot,A2,15

C2's 35 min shift can't hold a 15 min trip and a 25 min task, whenever the flights come. NOTES.md
only counts a lost chance of a unit with room in its shift "for the trip and the work", so the shares
should be the same without C2. With it, **25 of F3's 35 min go to "late arrival of F1"**. With
`--remove C2`, those 25 go to "crew shortage", and the arrival gets none. So `compare DAY --remove C2`
reports -25 for one and +25 for the other, though no task moves. Such a unit moved shares on 148 of
50,000 random days, by up to 50 min.

**3. A short task that needs no unit, and holds up nothing, wipes out a shortage.**

    flights.csv  F1,A,A1,06:00,06:35,06:25
                 F2,A,A2,06:15,,07:05
                 F3,A,A2,06:15,,07:00
    tasks.csv    A,load,15,crew,
                 A,paperwork,5,,
    units.csv    C1,crew,A1,07:30,

The paperwork ends before each load does, and no load or departure moves without it, so the shares
should be the same. Without that row, F2's 70 min are 40 for "no crew on shift" and 30 for "crew
shortage". With it, **the shift gets all 70, and the day has no shortage**, though F2 waits 15 min at
its gate for the busy crew, and `--add C1` saves those 15. Such a task moved shares on 380 of 50,000
random days, by up to 30 min.

**4. The order of an `after` list settles a tie that NOTES.md gives to the earlier row.**

    flights.csv  F1,A,A1,06:00,,06:30
    tasks.csv    A,fuel,20,truck,
                 A,load,10,crew,
                 A,close,5,,load+fuel
    units.csv    T1,truck,A1,06:30,
                 C1,crew,A1,06:40,

Fuel and load both end at 06:50. "Of two tasks that end together, the earlier row's" causes get the
blame, so all 25 min should go to "no truck on shift". They do with `fuel+load`. As it's written
here, **they all go to "no crew on shift"**.

### For the owner to decide
README.md or NOTES.md allows each of these too. Travel takes no time.
- **Should a task that needs two units be passed all day?** Two crews serve flights that need one of
  them for 15 min, and that come every 10 min from 06:00 to 13:50 at two gates. F0 comes to a third
  gate at 06:12, is due out at 06:40, and needs both crews for 15 min. It has waited longest, yet leaves
  460 min late while the other 48 are on time. If the shifts end at 14:10, it never departs, and
  `run` says that "the shifts leave nobody" to do it.
- **Should a tie between two kinds go to the one that wouldn't help?** Units that work together tie
  as a rule. F1 (06:00 to 06:35) and F2 (06:05 to 07:30) each have an unload (10 min, `loader+crew`)
  and then a clean (20, crew), with one unit of each kind. F1's 5 min go to "loader shortage". Another
  loader saves nothing, and another crew saves all 5. Shifts tie too. A flight (06:00 to 06:20) needs
  `crew+truck` for 20 min, the truck starts at 07:00, and the crew has a break from 06:40 to 07:00.
  All 60 min go to "no crew on shift", though only an earlier truck would save any.
- **Should a kind or an aircraft that nothing uses get a warning?** Write Ramp2's kind as `Ramp crew`
  in examples/morning, and it sits idle while the day's delay goes from 170 min to 185. Write `a` for
  `A` in the row of a fuel task that no other row names, and the flights leave unfueled.
- **Should `--add KIND` say which unit it copied?** With trucks on 06:00-14:00 and 14:00-22:00, and two
  flights that each need 20 min of fuel from 18:00 to 18:20, `compare DAY --add truck` copies the
  morning one. It reports "no change in delay" beside a 20 min shortage that `--add` of the other cures.
- **Should two shifts of one unit that touch count as one?** With rows for 06:00-14:00 and 14:00-22:00,
  a 20 min task that's ready at 13:45 waits until 14:00, for "no truck on shift".
- **Should `explain` say that a task waited for a unit that it never had?** A flight (06:00 to 06:30)
  has an unload and a clean, each 20 min for a crew. C1 starts at 06:30 and C2 at 06:35. The clean runs
  from 06:35 with C2, but reads "F1 clean waited for C1, which was on F1 unload until 06:50".

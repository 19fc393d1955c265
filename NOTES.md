# Notes

## Rules that must always hold
1. No crew or vehicle is in two places at once. It has the time to travel between its jobs, and it
   only travels and works during its shifts.
2. No task starts before its aircraft is at the gate and the tasks that it follows have ended, or
   without all of its crews and vehicles. Two tasks that the planner named as a pair never overlap
   on one aircraft.
3. No flight leaves before its due_out or its slot, or with work undone. No aircraft comes back
   before it has left and had its time away.
4. Each minute of a flight's delay belongs to exactly one root cause, so the shares add up to the
   delay. A cause that reaches a flight in two ways counts once.
5. Blame follows the chain back. If a truck was held up by another flight's late arrival, that
   arrival is the cause, though never of more minutes than its own actual_in was late. Lateness that
   an aircraft brought back is never a new root cause.
6. A holdup that didn't affect a departure gets no blame for it. So it gets none when a wait that
   really happened would have lasted just as long without it, whatever its cause, and however far
   down the chain the flight is. One that did delay a departure keeps its blame, except that where
   several causes would each save the same minutes, only one of them gets those minutes. README.md
   says how the blame can miss this rule.
7. The same files always give the same day, so two runs differ only by what the planner changed. The
   order of an `after` list, or of exclusions.csv, changes no answer.
8. Coming in early never changes which flight has a gate first, except by changing when some
   aircraft comes back.
9. In judging what held a flight's tasks up, a unit only counts if one of its shifts began before
   that flight's work ended, and could hold some task of the day with the trip from its base. So a
   unit changes no share if it starts after all the flights have left, or can't fit any task, and an
   evening crew has no bearing on the morning, even if it has evening flights to work on.

## Other rules
### Dispatch
- A task's wait for units counts from when it became ready, and a late flight's wait for its gate
  from its arrival. Ties in either queue go to the earlier due_out, then the earlier row.
- A gate is free as its flight departs. The next flight gets it once it has arrived and those ahead
  of it have departed, even before its due_in, unless it's held off for a return. Its work then
  starts as soon as it can.
- A task is booked only when all of its units are free. Until then it holds none, and others may
  pass it. Once booked, it's never interrupted.
- It gets the free unit that can be there first, or the nearest if several can be there in time.
- A unit starts the day at its base, and stays where it last worked, even over a break. If it's
  idle, it sets out early enough to meet its next task, even a late aircraft.
- A task may go ahead of an excluded one that's waiting for its units to arrive, if it ends in time.
- A trip and its task have to fit in one shift. If the shifts run out, the flight never departs and
  keeps its gate. Its return counts as never departed too, but keeps nobody from its gate once
  they're due in. Such flights are reported apart from the delays, which they have no part in.

### Blame
- A holdup that's followed by a wait keeps its blame if the task could otherwise have had all of its
  units sooner, with room in their shifts for the trip and the work. Each holdup is judged alone, so
  if either of two would have lost the task that chance, the wait takes the blame from both. A
  holdup can also lose its blame if it has too few minutes of its own to reach back to that chance,
  unless it's a late arrival or a slot, or an aircraft brought it back.
- Slack absorbs the earliest holdups first. But a wait that would have come anyway, such as an
  exclusion, is absorbed before a cause that delayed both sides of it. And a holdup that cost a turn
  or a shift only loses its last minute once the wait's own minutes have been absorbed.
- If the aircraft and a unit or gate become ready in the same minute, the aircraft's causes get the
  blame. Of two tasks that end together, the earlier row's in tasks.csv do.
- Lateness that an aircraft brought back all goes to the causes of the previous flight's delay, less
  what the slack in the gap absorbs. Those minutes travel on as a late arrival's do.
- A return's own late arrival gets no blame for a turn or a shift that its aircraft was too late for
  anyway. In an exact tie it keeps that blame.
- A flight whose work ends before its slot passes only the slot on to its gate's next flight and to
  its return. What held up its tasks still reaches others through their units.
- Unless the work ends before the slot, too little ground time gets its minutes of the flight's own
  delay, since a later due_out would save them. The next flight at the gate, or the aircraft's
  return, only blames it if the departure waited for one of the tasks that don't fit.
- A holdup only changed the order of a flight's own tasks if it decided which of them had a unit
  first, or which of a pair went first, and the flight would have passed no other without it. It's
  only cleared if the flight, played on its own, does just what it really did. It still keeps the
  minutes that the last task really waited for it. The rest go to the flight's other waits, and to
  those that it has without the holdup if that leaves no other cause without a share. The gate's
  next flight and the return don't blame a cleared holdup either. The next flight for one of the
  units does, if a unit of that kind would have been free for it sooner.
- Those behind in a queue don't blame a holdup that only changed the order ahead of them, unless the
  unit or gate went unused meanwhile. At a gate, those minutes go to "two flights need gate G".
- Where a pair is blamed though the task also waited for the other task's unit, whatever made that
  task late keeps its blame. To any other task that waits for that unit, it's still a shortage. A
  unit of another kind that comes in that very minute is blamed before the pair.
- A wait for a unit that's busy on schedule is a shortage, even if the flight that waits was late,
  or the one that took the unit was early. Being early is no root cause.
- A wait for a later shift is a shortage only while an earlier shift had time for the task but its
  unit was busy, or was one of too few, and only if more units would have helped.
- A wait isn't a shortage while another unit would have come but for its own holdup. Those minutes
  go to that holdup's causes. `explain` says that the task waited for that unit, or, if the unit
  could have been there by the time that the task was ready, that it missed its chance to have it.
  The same goes for the task's own unit, if its holdup put the task off until after its break.

### Files
- Names are case-sensitive, but column headings aren't. No two columns may have the same heading.
- A task or kind may have a + in its name, but a list that could be naming it is refused.
- Times go up to 99:59, durations are under 100 hours, and a task takes at least a minute.
- A `previous` is refused if there's no such flight, it's another type of aircraft, an earlier row
  names it too, or its due_out isn't before this due_in. An `away` is refused without a `previous`,
  or if it isn't a whole number from 1 up to the scheduled gap.
- Every gate and base has to be in travel.csv, and connected to the rest. A listed time stands even
  if there's a quicker way round.
- `--add` is applied before `--remove`, and names its copy of Truck1 `Truck1#2`.

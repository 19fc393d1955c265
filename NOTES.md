# Notes

## Open questions about the spec
- **Can a gate hold two aircraft?** The spec doesn't say. Here it holds one, so a late departure
  can keep the next arrival off its gate, and blame follows that chain too.
- **What if the shifts run out before the work does?** Here nobody works overtime. The flight never
  departs and keeps its gate, and it's reported apart from the delays, which it has no part in.

## Rules that must always hold
1. No crew or vehicle is in two places at once. It has the time to travel between its jobs, and it
   only travels and works during its shifts.
2. No task starts before its aircraft is at the gate and the tasks that it follows have ended, or
   without all of its crews and vehicles. No flight leaves early, or with work undone.
3. Two tasks that the planner named as a pair never overlap on one aircraft.
4. Each minute of a flight's delay belongs to exactly one root cause, so the shares add up to the
   delay.
5. Blame follows the chain back. If a truck was held up by another flight's late arrival, that
   arrival is the cause, though never of more minutes than it was late.
6. A holdup that didn't affect a departure gets no blame for it.
7. The same files always give the same day, so two runs differ only by what the planner changed.

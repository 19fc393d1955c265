// The arithmetic of blame: how a wait changes the ledger of the one who waits.
import ./cause { Cause, Wait }
import ./hindsight { Effect }
import ./ledger { Ledger, Share }

// A wait for a gate, a unit or an excluded task. Its two ledgers together explain why that wasn't
// available at the time when the waiter would have used it on a day without holdups.
pub data Holdup {
  wait: Wait,
  until: Int,
  standing: Ledger,  // The minutes that would remain if whoever had it had been on schedule.
  holder: Ledger,    // Why they weren't.
  last_chance: Int,  // A waiter who was ready any later than this had to wait just as long.
  absentees: Frozen<List<Absentee>> = Frozen.of([]),
  loses_ties: Bool = false,   // To the other waits that end in the same minute.
  shares_unit: Bool = false,  // Whether it's for an excluded task, whose unit the waiter needs too.
}

// Another unit, which could have begun the task from `expected` until just before `closes` if its
// last job hadn't been behind schedule.
pub data Absentee { wait: Wait, expected: Int, closes: Int, behind: Ledger }

// Whether the wait has no minutes of its own for the cause, and none that it could pass on has more
// than `limit`.
pub spec fn Holdup.passes_at_most(self, cause: Cause, limit: Int) -> Bool {
  @standing.charged(cause) == 0
    and @holder.charged(cause) <= limit
    and every absentee in @absentees { absentee.behind.charged(cause) <= limit }
}

// Returns the ledger of something that was due at `due`, was already behind by `own`, and then had
// to wait. Of its own causes, only those that cost it a chance keep their blame. The wait would
// have lasted just as long without any other, so it takes the blame for those minutes.
pub fn after_wait(own: Ledger, due: Int, holdup: Holdup, effect_of: fn(Share) -> Effect) -> Ledger {
  claim result.total == max(own.total, holdup.until - due)

  // A cause that reaches the waiter by several ways is counted once.
  claim every cause: Cause, limit: Int {
    if own.charged(cause) <= limit and holdup.passes_at_most(cause, limit) {
      result.charged(cause) <= limit
    }
  }

  behind = holdup.until - due
  if behind <= own.total { return own }

  // A cause that delayed both sides counts once. It goes above the standing minutes, since the
  // schedule may have allowed for those.
  (common, apart) = own.split(holdup.holder)
  in_reach = without_harmless(apart, due + own.total - holdup.last_chance).by_cause()

  // A late arrival needn't be in reach by its minutes, since a lost turn can make them count for
  // more. Nor need a slot, or the lateness that an aircraft brought back.
  kept = apart.filter(share => {
    (in_reach.has(share.cause) or share.cause is :late_arrival(_) | :slot(_) or share.came_back)
      and effect_of(share) is :cost_a_chance
  })

  passed_on = holdup.holder.without(own)
  unexplained = behind - common.total - kept.total
  inherited = passed_on.top(min(unexplained, passed_on.total))
  from = due + kept.total
  to = from + unexplained - inherited.total
  absence = holdup.longest_absence(own, from, to, effect_of)

  // A cause that cost a chance has its last minute above the wait that it led to, so that slack
  // can't absorb all of the cause and leave the wait.
  (earlier, last_minutes) = kept.split(a_minute_less_of_each(kept))
  (pairs, others) = holdup.split_off_pairs(inherited.via(holdup.wait, is_inherited: true))
  var result = earlier
  result.add_all(
    holdup.standing.top(to - from - absence.total).via(holdup.wait, is_inherited: false)
  )
  result.add_all(pairs)
  result.add_all(last_minutes)
  result.add_all(absence)
  result.add_all(common)
  result.add_all(others)
  result
}

// Tasks that share a unit would have taken turns anyway, so slack absorbs their pairs before what
// held them up. This returns the minutes of those pairs, and then the rest.
fn Holdup.split_off_pairs(self, take inherited: Ledger) -> (Ledger, Ledger) {
  claim result.0.total + result.1.total == inherited.total
  claim every cause: Cause {
    result.0.charged(cause) + result.1.charged(cause) == inherited.charged(cause)
  }

  if not @shares_unit { return (Ledger(), inherited) }
  inherited.split(inherited.only(cause => cause is :exclusion(_, _, _)))
}

fn a_minute_less_of_each(ledger: Ledger) -> Ledger {
  var less = Ledger()
  for cause, minutes in ledger.by_cause() { less.add(Share { cause, minutes: minutes - 1 }) }
  less
}

// A wait isn't a shortage while another unit would have been there but for its own holdup. This
// returns the causes that kept one away for the most of `from..to`, and that aren't counted yet.
fn Holdup.longest_absence(
  self,
  own: Ledger,
  from: Int,
  to: Int,
  effect_of: fn(Share) -> Effect,
) -> Ledger {
  claim every cause: Cause, limit: Int {
    if @passes_at_most(cause, limit) {
      result.charged(cause) <= max(limit - own.charged(cause) - @holder.charged(cause), 0)
    }
  }

  var longest = Ledger()
  for Absentee { wait, expected, closes, behind } in @absentees {
    low = max(from - expected, 0)
    limit = min(to, closes) - expected
    if min(limit, behind.total) - low <= longest.total { continue }
    kept_away =
      behind.without(own).without(@holder).filter(share => effect_of(share) is not :harmless)
    high = min(limit, kept_away.total)
    if high - low > longest.total {
      longest = kept_away.slice(low, high).via(wait, is_inherited: true)
    }
  }

  longest
}

// Applies `after_wait` to waits that ran side by side. Each adds its minutes to those that ended
// before it.
pub fn after_waits(
  own: Ledger,
  due: Int,
  take holdups: List<Holdup>,
  effect_of: fn(Share) -> Effect,
) -> Ledger {
  claim every cause: Cause, limit: Int {
    if own.charged(cause) <= limit and every each in holdups { each.passes_at_most(cause, limit) } {
      result.charged(cause) <= limit
    }
  }

  holdups.sort_by(each => (each.until, each.loses_ties))
  var behind = own
  for holdup in holdups { behind = after_wait(behind, due, holdup, effect_of) }

  behind
}

// Leaves out the causes that made no difference, because the waiter missed its last chance by more
// than their minutes. The wait then takes the blame for those minutes.
fn without_harmless(own: Ledger, missed_by: Int) -> Ledger {
  var harmless = Ledger()
  for entry in reverse own.by_cause().entry_list() {
    if harmless.total + entry.value < missed_by {
      harmless.add(Share { cause: entry.key, minutes: entry.value })
    }
  }

  own.without(harmless)
}

// A task that has ended, and why it was behind its own schedule.
pub data Branch { end: Int, behind: Ledger }

// Returns the ledger of something that was due at `due`, and had to wait for all of the branches.
// None of them is due to end after `due`.
pub fn after_all(branches: [Branch], due: Int) -> Ledger {
  claim every branch in branches { result.total >= branch.end - due }
  claim result.total == 0 or any branch in branches { result.total == branch.end - due }
  claim every cause: Cause {
    result.charged(cause) == 0
      or any branch in branches { result.charged(cause) <= branch.behind.charged(cause) }
  }

  last = branches.max_by(branch => branch.end) else return Ledger()
  if last.end <= due { return Ledger() }

  // Only the last branch's causes mattered. Its slack absorbs some of their minutes, but not those
  // that also made another branch late, as the aircraft's own late arrival does.
  var common = Ledger()
  for branch in branches {
    if not due < branch.end < last.end { continue }
    both = branch.behind.top(branch.end - due).common_with(last.behind)
    if both.total > common.total { common = both }
  }

  slack = last.behind.total - (last.end - due)
  absorbed = last.behind.without(common).slice(0, slack)
  last.behind.without(absorbed).top(last.end - due)
}

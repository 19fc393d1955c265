// A stack of minutes, each with one root cause, that says why something is behind schedule.
import ./cause { Cause, Wait }

// `via` is the wait that brought these minutes to the aircraft, unless they began with its own
// arrival or schedule. They're inherited if they came from the ledger of whoever held it up.
pub data Share {
  cause: Cause,
  minutes: Int,
  via: Wait? = none,
  is_inherited: Bool = false,
  came_back: Bool = false,  // Whether a return brought them, at any point on their way.
}

// The shares go from the bottom up. Slack in the schedule absorbs the minutes at the bottom first.
pub type Ledger { pub readonly shares: List<Share> = [], pub readonly total: Int = 0 }
  claim @total == minutes_in(@shares)
  claim every share in @shares { share.minutes > 0 }

spec fn minutes_in(shares: [Share]) -> Int { shares.sum(share => share.minutes) }

spec fn minutes_for(shares: [Share], cause: Cause) -> Int {
  shares.sum(share => if share.cause == cause { share.minutes } else { 0 })
}

// The minutes that the ledger puts down to this cause.
pub spec fn Ledger.charged(self, cause: Cause) -> Int {
  claim result >= 0

  minutes_for(@shares, cause)
}

pub fn Ledger.new() -> Ledger {
  claim result.total == 0
  claim every cause: Cause { result.charged(cause) == 0 }

  Ledger {}
}

pub fn Ledger.of(cause: Cause, minutes: Int) -> Ledger {
  require minutes >= 0
  claim result.total == minutes
  claim every each: Cause {
    result.charged(each) == if each == cause { minutes } else { 0 }
  }

  var ledger = Ledger()
  ledger.add(Share { cause, minutes })
  ledger
}

// Puts the share on top. One with no minutes is left out.
pub fn Ledger.add(edit self, share: Share) {
  require share.minutes >= 0
  claim @total == old @total + share.minutes
  claim every cause: Cause {
    @charged(cause)
      == (old self).charged(cause) + if cause == share.cause { share.minutes } else { 0 }
  }

  if share.minutes == 0 { return }
  @total += share.minutes
  if @shares.last() is some(top) and top == Share { ..share, minutes: top.minutes } {
    @shares[@shares.size - 1].minutes += share.minutes
  } else {
    @shares.push(share)
  }
}

pub fn Ledger.add_all(edit self, other: Ledger) {
  claim @total == old @total + other.total
  claim every cause: Cause {
    @charged(cause) == (old self).charged(cause) + other.charged(cause)
  }

  for at, share in other.shares {
    invariant @total == old @total + minutes_in(other.shares[..at])
    invariant every cause: Cause {
      @charged(cause) == (old self).charged(cause) + minutes_for(other.shares[..at], cause)
    }

    @add(share)
  }
}

// Adds minutes of `cause`, if it takes any to reach `total`.
pub fn Ledger.fill_to(edit self, total: Int, cause: Cause) {
  claim every other: Cause {
    other == cause or @charged(other) == (old self).charged(other)
  }

  if total > @total { @add(Share { cause, minutes: total - @total }) }
}

// Returns the minutes from `low` up to `high`, counting from the bottom.
pub fn Ledger.slice(self, low: Int, high: Int) -> Ledger {
  require 0 <= low <= high <= @total
  claim result.total == high - low
  claim every cause: Cause { result.charged(cause) <= @charged(cause) }

  var part = Ledger(), below = 0
  for at, share in @shares {
    invariant below == minutes_in(@shares[..at]) and part.total == below.clamp(low, high) - low
    invariant every cause: Cause { part.charged(cause) <= minutes_for(@shares[..at], cause) }

    above = below + share.minutes
    part.add(Share { ..share, minutes: above.clamp(low, high) - below.clamp(low, high) })
    below = above
  }

  part
}

// Returns what's left once slack has absorbed all but `minutes`.
pub fn Ledger.top(self, minutes: Int) -> Ledger {
  require 0 <= minutes <= @total
  claim result.total == minutes
  claim every cause: Cause { result.charged(cause) <= @charged(cause) }

  @slice(@total - minutes, @total)
}

// Returns the same minutes, marked as having come by this wait.
pub fn Ledger.via(self, via: Wait, is_inherited: Bool) -> Ledger {
  claim result.total == @total
  claim every cause: Cause { result.charged(cause) == @charged(cause) }

  var marked = Ledger()
  for at, share in @shares {
    invariant marked.total == minutes_in(@shares[..at])
    invariant every cause: Cause { marked.charged(cause) == minutes_for(@shares[..at], cause) }

    came_back = share.came_back or via is :aircraft(_, _)
    marked.add(Share { ..share, via, is_inherited, came_back })
  }

  marked
}

// Returns the minutes that `other` can match, cause for cause, and then the rest.
pub fn Ledger.split(self, other: Ledger) -> (Ledger, Ledger) {
  claim result.0.total + result.1.total == @total
  claim every cause: Cause {
    result.0.charged(cause) == min(@charged(cause), other.charged(cause))
      and result.0.charged(cause) + result.1.charged(cause) == @charged(cause)
  }

  var unmatched = other.by_cause(), common = Ledger(), rest = Ledger()
  for at, share in @shares {
    invariant common.total + rest.total == minutes_in(@shares[..at])
    invariant every cause: Cause {
      common.charged(cause) == min(minutes_for(@shares[..at], cause), other.charged(cause))
        and common.charged(cause) + rest.charged(cause) == minutes_for(@shares[..at], cause)
        and (unmatched.get(cause) else 0) == other.charged(cause) - common.charged(cause)
    }

    edit available = unmatched.get_or_insert(share.cause, 0)
    matched = min(share.minutes, available)
    available -= matched
    common.add(Share { ..share, minutes: matched })
    rest.add(Share { ..share, minutes: share.minutes - matched })
  }

  (common, rest)
}

pub fn Ledger.common_with(self, other: Ledger) -> Ledger { @split(other).0 }

pub fn Ledger.without(self, other: Ledger) -> Ledger { @split(other).1 }

// Returns the same minutes, with those that the pattern has too on top, and in its order.
pub fn Ledger.arranged_like(take self, pattern: Ledger) -> Ledger {
  claim result.total == @total
  claim every cause: Cause { result.charged(cause) == @charged(cause) }

  var rest = self, matched = Ledger()
  for share in pattern.shares {
    (same, others) = rest.split(Ledger.of(share.cause, share.minutes))
    matched.add_all(same)
    rest = others
  }

  rest.add_all(matched)
  rest
}

// Returns the shares below the first whose cause is in `other`.
pub fn Ledger.beneath(self, other: Ledger) -> Ledger {
  causes = other.by_cause()
  var part = Ledger()
  for share in @shares {
    if causes.has(share.cause) { break }
    part.add(share)
  }

  part
}

// Returns the minutes of the causes that pass the test.
pub fn Ledger.only(self, test: fn(Cause) -> Bool) -> Ledger {
  claim result.total <= @total
  claim every cause: Cause { result.charged(cause) <= @charged(cause) }
  claim every cause: Cause { test(cause) or result.charged(cause) == 0 }

  @filter(share => test(share.cause))
}

// Returns the shares that pass the test.
pub fn Ledger.filter(self, test: fn(Share) -> Bool) -> Ledger {
  claim result.total <= @total
  claim every cause: Cause { result.charged(cause) <= @charged(cause) }

  var part = Ledger()
  for at, share in @shares {
    invariant part.total <= minutes_in(@shares[..at])
    invariant every cause: Cause { part.charged(cause) <= minutes_for(@shares[..at], cause) }

    if test(share) { part.add(share) }
  }

  part
}

pub fn Ledger.by_cause(self) -> Map<Cause, Int> {
  claim result.values().sum() == @total
  claim every _, minutes in result { minutes > 0 }
  claim every cause: Cause { (result.get(cause) else 0) == @charged(cause) }

  var minutes = Map<Cause, Int>()
  for at, share in @shares {
    invariant minutes.values().sum() == minutes_in(@shares[..at])
    invariant every cause: Cause {
      (minutes.get(cause) else 0) == minutes_for(@shares[..at], cause)
    }

    minutes.get_or_insert(share.cause, 0) += share.minutes
  }

  minutes
}

// The breakdown that the reports print, with the largest cause first.
pub fn Ledger.ranked(self) -> List<(Cause, Int)> {
  claim result.sum(entry => entry.1) == @total
  claim every entry in result { entry.1 > 0 }
  claim every entry in result { entry.1 == @charged(entry.0) }
  claim every later in 0..result.size {
    every earlier in 0..later {
      result[earlier].0 != result[later].0 and result[earlier].1 >= result[later].1
    }
  }

  var entries = @by_cause().map((cause, minutes) => (cause, minutes))
  entries.sort_by(entry => -entry.1)
  entries
}

// A stack of minutes, each with one root cause, that says why something is behind schedule.
import ./cause { Cause, Wait }

// `via` is the wait that brought these minutes to the aircraft, unless they began with its own
// arrival or schedule. They're inherited if they came from the ledger of whoever held it up.
pub data Share { cause: Cause, minutes: Int, via: Wait? = none, is_inherited: Bool = false }

// The shares go from the bottom up. Slack in the schedule absorbs the minutes at the bottom first.
pub type Ledger { pub readonly shares: List<Share> = [], pub readonly total: Int = 0 }
  claim @total == minutes_in(@shares)
  claim every share in @shares { share.minutes > 0 }

spec fn minutes_in(shares: [Share]) -> Int { shares.sum(share => share.minutes) }

pub fn Ledger.new() -> Ledger {
  claim result.total == 0

  Ledger {}
}

pub fn Ledger.of(cause: Cause, minutes: Int) -> Ledger {
  require minutes >= 0
  claim result.total == minutes

  var ledger = Ledger()
  ledger.add(Share { cause, minutes })
  ledger
}

// Puts the share on top. One with no minutes is left out.
pub fn Ledger.add(edit self, share: Share) {
  require share.minutes >= 0
  claim @total == old @total + share.minutes

  if share.minutes == 0 { return }
  @total += share.minutes
  if @shares.last() is some(top) and top == Share { ..share, minutes: top.minutes } {
    @shares[@shares.size - 1].minutes += share.minutes
  } else {
    @shares.push(share)
  }
}

pub fn Ledger.add_all(edit self, other: Ledger) {
  claim @total == old @total + other.total

  for at, share in other.shares {
    invariant @total == old @total + minutes_in(other.shares[..at])

    @add(share)
  }
}

// Adds minutes of `cause`, if it takes any to reach `total`.
pub fn Ledger.fill_to(edit self, total: Int, cause: Cause) {
  if total > @total { @add(Share { cause, minutes: total - @total }) }
}

// Returns the minutes from `low` up to `high`, counting from the bottom.
pub fn Ledger.slice(self, low: Int, high: Int) -> Ledger {
  require 0 <= low <= high <= @total
  claim result.total == high - low

  var part = Ledger(), below = 0
  for at, share in @shares {
    invariant below == minutes_in(@shares[..at]) and part.total == below.clamp(low, high) - low

    above = below + share.minutes
    part.add(Share { ..share, minutes: above.clamp(low, high) - below.clamp(low, high) })
    below = above
  }

  part
}

// Returns what's left once slack has absorbed all but `minutes`.
pub fn Ledger.top(self, minutes: Int) -> Ledger {
  require 0 <= minutes <= @total
  claim result.total == minutes

  @slice(@total - minutes, @total)
}

// Returns the same minutes, marked as having come by this wait.
pub fn Ledger.via(self, via: Wait, is_inherited: Bool) -> Ledger {
  claim result.total == @total

  var marked = Ledger()
  for at, share in @shares {
    invariant marked.total == minutes_in(@shares[..at])

    marked.add(Share { ..share, via, is_inherited })
  }

  marked
}

// Returns the minutes that `other` can match, cause for cause, and then the rest.
pub fn Ledger.split(self, other: Ledger) -> (Ledger, Ledger) {
  claim result.0.total + result.1.total == @total

  var unmatched = other.by_cause(), common = Ledger(), rest = Ledger()
  for at, share in @shares {
    invariant common.total + rest.total == minutes_in(@shares[..at])

    edit available = unmatched.get_or_insert(share.cause, 0)
    matched = min(share.minutes, available)
    available -= matched
    common.add(Share { ..share, minutes: matched })
    rest.add(Share { ..share, minutes: share.minutes - matched })
  }

  (common, rest)
}

pub fn Ledger.common_with(self, other: Ledger) -> Ledger { @split(other).0 }

pub fn Ledger.without(self, other: Ledger) -> Ledger { @split(other).1 }

// Returns the minutes of the causes that pass the test.
pub fn Ledger.only(self, test: fn(Cause) -> Bool) -> Ledger {
  claim result.total <= @total

  var part = Ledger()
  for at, share in @shares {
    invariant part.total <= minutes_in(@shares[..at])

    if test(share.cause) { part.add(share) }
  }

  part
}

pub fn Ledger.by_cause(self) -> Map<Cause, Int> {
  claim result.values().sum() == @total
  claim every _, minutes in result { minutes > 0 }

  var minutes = Map<Cause, Int>()
  for at, share in @shares {
    invariant minutes.values().sum() == minutes_in(@shares[..at])

    minutes.get_or_insert(share.cause, 0) += share.minutes
  }

  minutes
}

// The breakdown that the reports print, with the largest cause first.
pub fn Ledger.ranked(self) -> List<(Cause, Int)> {
  claim result.sum(entry => entry.1) == @total
  claim every entry in result { entry.1 > 0 }

  var entries = @by_cause().map((cause, minutes) => (cause, minutes))
  entries.sort_by(entry => -entry.1)
  entries
}

// Remembers how each cause reached each flight and job, so that `explain` can follow a share back
// once the ledgers themselves are gone.
import ./cause { Cause, Wait }
import ./day { Day, FlightId }
import ./ledger { Ledger, Share }
import ./roster { KindId }
import ./schedule { JobId }

// A ledger that can pass minutes on: a departed flight's, a job's own, or the one that a job hands
// on with its units of one kind.
pub type Holder = flight(FlightId) | job(JobId) | units(JobId, KindId)

pub type Trail {
  day: read Day,
  main_shares: Map<(Holder, Cause), Share> = Map(),  // Each holder's largest share of each cause.
}

pub fn Trail.new(day: Day) -> Trail { Trail { day } }

pub fn Trail.record(edit self, holder: Holder, ledger: Ledger) {
  for share in ledger.shares {
    edit main = @main_shares.get_or_insert((holder, share.cause), share)
    if share.minutes > main.minutes { main = share }
  }
}

// Returns the waits by which a share reached its flight, from that flight back to the root cause.
// Where the cause reached a holder in several ways, this follows the one with the most minutes.
pub fn Trail.chain(self, share: Share) -> List<Wait> {
  var waits = List<Wait>(), link = share
  while link.via is some(wait) {
    waits.push(wait)
    if not link.is_inherited { break }
    link = @main_shares[(@holder_in(wait), share.cause)]
  }

  waits
}

fn Trail.holder_in(self, wait: Wait) -> Holder {
  match wait {
    :aircraft(_, holder) | :gate(_, holder) => :flight(holder)
    :excluded(_, holder) => :job(holder)
    :unit(_, unit, holder) => {
      :units(holder else panic("only a job passes minutes on"), @day.roster.units[unit].kind)
    }
  }
}

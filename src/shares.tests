// Plays a day, traces its blame, and gives the shares in the forms that the tests compare.
import ./blame
import ./cause { Cause }
import ./day { Day, FlightId }
import ./dispatch

fn listed(day: Day, shares: [(Cause, Int)]) -> Text {
  shares.map(((cause, minutes)) => "{minutes} {cause.describe(day)}").join(", ")
}

fn last_flight(day: Day) -> FlightId { FlightId(day.flights.size - 1) }

// The causes of the last flight's delay, from the bottom of its ledger up, which is the order in
// which slack would absorb them.
pub fn stacked_causes(day: Day) -> Text {
  delay = blame.trace(day, dispatch.play(day)).delay(last_flight(day))
  listed(day, delay.by_cause().map((cause, minutes) => (cause, minutes)))
}

// The causes of the last flight's delay, with the largest first, as they're printed.
pub fn ranked_causes(day: Day) -> Text {
  listed(day, blame.trace(day, dispatch.play(day)).delay(last_flight(day)).ranked())
}

pub fn ranked_causes_of_each(day: Day) -> List<Text> {
  traced = blame.trace(day, dispatch.play(day))
  day.flight_ids().map(id => listed(day, traced.delay(id).ranked()))
}

// What's printed of each late flight, so two days only compare equal if the order is the same too.
pub fn printed_shares(day: Day) -> List<List<(Cause, Int)>> {
  played = dispatch.play(day)
  traced = blame.trace(day, played)
  played.late_flights(day).map(id => traced.delay(id).ranked())
}

// Each flight's minutes by cause, in no order. It's empty for one that never departs.
pub fn minutes_by_cause(day: Day) -> List<Map<Cause, Int>> {
  played = dispatch.play(day)
  traced = blame.trace(day, played)
  day.flight_ids().map(id => {
    if played.turns[id].departed is none { Map<Cause, Int>() } else { traced.delay(id).by_cause() }
  })
}

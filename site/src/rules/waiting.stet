// How long an item waited between its boxes. Times are taken as they're written, so every day has
// 24 hours.
import time
import ./case { Case, Spot }
import ./finding { Delay }
import ./step { When }

const minutes_a_day = 24 * 60

// The minutes that the arrow into a box shows. A portion counts from its sampling.
pub fn wait_before(case: Case, spot: Spot) -> Int? {
  require case.has(spot)

  if spot.position == 0 { return none }
  from = case.step(case.signed_at(Spot { ..spot, position: spot.position - 1 })).when
  to = case.step(spot).when
  if not from.is_complete() or not to.is_complete() or to.is_before(from) { return none }
  shortest_wait(from, to)
}

// The delay, if this box is a seized item's first transfer and comes more than the limit after it.
pub fn late_booking(case: Case, spot: Spot) -> Delay? {
  require case.has(spot)

  limit = try case.booking_hours()
  steps = case.items[spot.item].steps
  if steps[0].kind != :seizure { return none }
  if steps.find_where(step => step.kind == :transfer) != spot.position { return none }

  (seized, booked) = (steps[0].when, steps[spot.position].when)
  minutes = try shortest_wait(seized, booked)
  if minutes <= limit * 60 { return none }
  is_at_least = not seized.is_complete() or not booked.is_complete()
  Delay { seizure: Spot { ..spot, position: 0 }, minutes, is_at_least, limit }
}

// The fewest minutes from one time to another, whatever a blank time of day was.
fn shortest_wait(from: When, to: When) -> Int? {
  days = (try to.date).day_number() - (try from.date).day_number()
  start = from.clock.map(minute_of_day) else minutes_a_day - 1
  end = to.clock.map(minute_of_day) else 0
  days * minutes_a_day + end - start
}

fn minute_of_day(clock: time.TimeOfDay) -> Int { clock.hour * 60 + clock.minute }

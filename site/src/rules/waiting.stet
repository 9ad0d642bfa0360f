// How long an item waited between its boxes. Times are taken as they're written, so every day has
// 24 hours.
import ./case { Case, Spot }
import ./step { When }

// The minutes that the arrow into a box shows. A portion counts from its sampling.
pub fn wait_before(case: Case, spot: Spot) -> Int? {
  require case.has(spot)

  if spot.position == 0 { return none }
  from = case.step(case.signed_at(Spot { ..spot, position: spot.position - 1 })).when
  to = case.step(spot).when
  if to.is_before(from) { return none }
  (try minute_of(to)) - (try minute_of(from))
}

fn minute_of(when: When) -> Int? {
  (date, clock) = (try when.date, try when.clock)
  (date.day_number() * 24 + clock.hour) * 60 + clock.minute
}

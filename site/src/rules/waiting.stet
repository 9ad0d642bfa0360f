// How long an item waited between its boxes. Times are taken as they're written, so every day has
// 24 hours.
import time
import ./case { Case, Spot }
import ./finding { Delay, Finding }
import ./step { When }

const minutes_a_day = 24 * 60

// The minutes that the arrow into a box shows. A portion counts from its sampling.
pub fn wait_before(case: Case, spot: Spot) -> Int? {
  require case.has(spot)

  // The harm would be a figure that rests on a guess, or one that's below zero.
  claim if result is some(minutes) {
    minutes >= 0
      and case.previous(spot) is some(last)
      and case.step(case.signed_at(last)).when.is_complete()
      and case.step(spot).when.is_complete()
  }

  if spot.position == 0 { return none }
  from = case.step(case.signed_at(Spot { ..spot, position: spot.position - 1 })).when
  to = case.step(spot).when
  if not from.is_complete() or not to.is_complete() or to.is_before(from) { return none }
  shortest_wait(from, to)
}

pub fn findings(case: Case) -> List<Finding> {
  claim every finding in result {
    finding.problem is :late_booking(delay)
      and case.has(finding.at)
      and late_booking(case, finding.at) == delay
      and finding.starts == [finding.at]
  }

  claim every spot: Spot {
    (any finding in result { finding.at == spot }) == is_booked_late(case, spot)
  }

  case.spots()
    .filter_map(spot => late_booking(case, spot).map(delay => Finding(spot, :late_booking(delay))))
}

// The delay, if this box is a seized item's first transfer and comes more than the limit after it.
pub fn late_booking(case: Case, spot: Spot) -> Delay? {
  require case.has(spot)
  claim (result is not none) == is_booked_late(case, spot)

  // The harm would be an officer questioned over a longer wait than the receipts show.
  claim if result is some(delay) {
    (seized, booked) = (case.step(delay.seizure).when, case.step(spot).when)
    delay.seizure == Spot { ..spot, position: 0 }
      and always_exceeds(seized, booked, delay.minutes - 1)
      and not always_exceeds(seized, booked, delay.minutes)
      and delay.is_at_least == (seized.clock is none or booked.clock is none)
  }

  limit = try case.booking_hours()
  steps = case.items[spot.item].steps
  if steps[0].kind != :seizure { return none }
  if steps.find_where(step => step.kind == :transfer) != spot.position { return none }

  (seized, booked) = (steps[0].when, steps[spot.position].when)
  minutes = try shortest_wait(seized, booked)
  proof shortest_is_possible(seized, booked, minutes)
  if minutes <= limit * 60 { return none }
  is_at_least = not seized.is_complete() or not booked.is_complete()
  Delay { seizure: Spot { ..spot, position: 0 }, minutes, is_at_least, limit }
}

// The fewest minutes from one time to another, whatever a blank time of day was.
fn shortest_wait(from: When, to: When) -> Int? {
  days = (try to.date).day_number() - (try from.date).day_number()
  start = from.clock.map(minute_of_day) else minutes_a_day - 1
  end = to.clock.map(minute_of_day) else 0
  days * minutes_a_day + end - start
}

fn minute_of_day(clock: time.TimeOfDay) -> Int { clock.hour * 60 + clock.minute }

pub spec fn is_booked_late(case: Case, spot: Spot) -> Bool {
  if not case.has(spot) { return false }
  limit = case.booking_hours() else return false
  steps = case.items[spot.item].steps
  steps[0].kind == :seizure
    and steps[spot.position].kind == :transfer
    and (every earlier in 0..spot.position { steps[earlier].kind != :transfer })
    and always_exceeds(steps[0].when, steps[spot.position].when, limit * 60)
}

// Whether the wait between two dated receipts is more than so many minutes, at any times of day
// that they allow.
spec fn always_exceeds(from: When, to: When, minutes: Int) -> Bool {
  (some(first), some(last)) = (from.date, to.date) else return false
  every start in 0..1440 {
    every end in 0..1440 {
      if allows(from, start) and allows(to, end) {
        last.day_number() * 1440 + end - (first.day_number() * 1440 + start) > minutes
      }
    }
  }
}

spec fn allows(when: When, minute: Int) -> Bool {
  clock = when.clock else return true
  minute == 60 * clock.hour + clock.minute
}

proof fn shortest_is_possible(from: When, to: When, minutes: Int) {
  require shortest_wait(from, to) == minutes
  claim every bound: Int { always_exceeds(from, to, bound) == (minutes > bound) }

  prove allows(from, if from.clock is some(clock) { minute_of_day(clock) } else { 1439 })
  prove allows(to, if to.clock is some(clock) { minute_of_day(clock) } else { 0 })
}

pub proof fn same_times_same_delay(one: Case, other: Case, spot: Spot) {
  require one.has(spot) and other.has(spot) and one.booking_limit == other.booking_limit
  require every position in 0..=spot.position {
    (a, b) = (one.step(Spot { ..spot, position }), other.step(Spot { ..spot, position }))
    a.kind == b.kind and a.when == b.when
  }

  claim late_booking(one, spot) == late_booking(other, spot)
}

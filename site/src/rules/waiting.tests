import random
import ../report/assumptions { assumptions }
import ../report/review { review }
import ../report/witnesses { witnesses }
import ./helpers {
  Edit, Scribble, booked_late, build_signed, closely_packed, dated, problems_in, scribbled, signed,
  spot,
}

fn waits(case: Case) -> List<Int?> { case.spots().map(at => wait_before(case, at)) }

test "a wait runs from one box to the next, and may be no time at all" {
  case = dated(build_signed([:hand_over(0), :run_test(1), :hand_over(2)]), [
    "2026-03-03 22:40", "2026-03-04 01:15", "2026-03-16 01:15", "2026-03-16 01:15",
  ])
  expect waits(case) == [none, 155, 12 * 1440, 0]
}

test "a portion counts from its sampling, even one that's taken from a portion" {
  case = dated(build_signed([:sample(0), :sample(2), :run_test(4)]), [
    "2026-03-09 09:00", "2026-03-10 09:00", "", "2026-03-10 09:30", "", "2026-03-10 09:37",
  ])
  expect waits(case) == [none, 1440, none, 30, none, 7]
}

test "no wait is given to or from a box with a blank date or time" {
  case = dated(build_signed([:hand_over(0), :hand_over(1)]), [
    "2026-03-03 09:00", each("2026-03-05", " 09:00", ""), "2026-03-09 09:00",
  ])
  expect waits(case) == [none, none, none]
}

test "no wait is given to a box that's dated earlier, and the next counts from that box" {
  case = dated(build_signed([:hand_over(0), :hand_over(1)]), [
    "2026-03-10 09:00", "2026-03-10 08:59", "2026-03-10 09:04",
  ])
  expect waits(case) == [none, none, 5]
}

test "a wait can span the whole calendar" {
  case = dated(build_signed([:hand_over(0)]), ["0000-01-01 00:00", "9999-12-31 23:59"])
  expect waits(case) == [none, 3_652_425 * 1440 - 1]
}

// Each gap's title and box, with a limit of 24 hours.
fn gaps_with_day_limit(case: Case) -> List<(Text, Spot)> {
  review(Case { ..case, booking_limit: "24" }).map(gap => (gap.title, gap.finding.at))
}

// With a limit of 24 hours, Ann seizes an item and hands it to Bo, who hands it back for a test.
fn booked(seized: Str, handed_in: Str) -> Case {
  var case = dated(build_signed([:hand_over(0), :hand_over(1), :run_test(2)]), [
    seized,
    handed_in,
    "2026-04-20 09:00",
    "2026-04-21 09:00",
  ])
  (case.step(spot(0, 1)).keeper, case.step(spot(0, 2)).giver) = (signed("Bo"), signed("Bo"))
  case.booking_limit = "24"
  case
}

test "a first transfer at the limit is in time, and one a minute later is a gap" {
  expect gaps_with_day_limit(booked("2026-03-03 22:40", "2026-03-04 22:40")) == []
  case = booked("2026-03-03 22:40", "2026-03-04 22:41")
  expect gaps_with_day_limit(case) == [("Late booking", spot(0, 1))]
  gap = review(case)[0]
  expect gap.summary
    == "Item 1 waited 1 d 1 min between the seizure (p.\u{a0}1) and its first transfer (p.\u{a0}2). "
      + "The booking limit is 24 hours."
  expect gap.results == [spot(0, 3)] and gap.finding.receipts() == [spot(0, 0), spot(0, 1)]
}

test "just whoever seized the item is asked where it was kept" {
  var case = booked("2026-03-03 22:40", "2026-03-04 22:41")
  expect witnesses(case, review(case)).map(witness => witness.text()) == [
    "Ann\n1. Item 1 is recorded as seized (p.\u{a0}1), and as first transferred 1 d 1 min later (p.\u{a0}2). Where was it kept meanwhile?",
  ]
  case.step(spot(0, 0)).keeper.name = each("Cy", "")
  late = review(case).filter(gap => gap.title == "Late booking")
  expect witnesses(case, late).map(witness => witness.name)
    == [if case.step(spot(0, 0)).keeper.is_named() { "Cy" } else { "Custodian of records" }]
}

test "a test before the first transfer neither books the item nor is downstream" {
  case = booked_late()
  expect gaps_with_day_limit(case) == [("Late booking", spot(0, 2))]
  expect review(case)[0].summary.contains("waited 2 d 9 h 20 min between")
  expect review(case)[0].results == [spot(0, 3)] and review(case)[0].not_cleared == []
}

test "a portion is never booked late, and its transfer doesn't book its parent" {
  case = dated(build_signed([:sample(0), :hand_over(2), :run_test(3), :hand_over(1)]), [
    "2026-03-03 09:00",
    "2026-03-03 10:00",
    "2026-03-09 09:00",
    "",
    each("2026-03-03 11:00", "2026-03-08 09:00"),
    "2026-03-10 09:00",
  ])
  expect gaps_with_day_limit(case) == [("Late booking", spot(0, 2))]
  expect review(Case { ..case, booking_limit: "24" })[0].results == []
}

test "a transfer that's dated before its seizure is only out of order" {
  expect gaps_with_day_limit(booked("2026-03-10 09:00", "2026-03-05 09:00"))
    == [("Times out of order", spot(0, 1))]
}

test "with no time of day, a booking is late just if it would be at any time that day" {
  (seized, handed_in, wait) = each(
    ("2026-03-03", "2026-03-04 23:59", ""),
    ("2026-03-03", "2026-03-05 00:00", "1 d 1 min"),
    ("2026-03-03 00:00", "2026-03-04", ""),
    ("2026-03-03 22:40", "2026-03-05", "1 d 1 h 20 min"),
    ("2026-03-03", "2026-03-04", ""),
    ("2026-03-03", "2026-03-06", "2 d 1 min"),
  )
  late = review(booked(seized, handed_in)).filter(gap => gap.title != "Missing time")
  expect late.size == if wait == "" { 0 } else { 1 }
  expect late.all(gap => gap.summary.contains("waited at least {wait} between"))
}

test "nothing stands in for a missing date, not even a later transfer" {
  expect gaps_with_day_limit(booked(" 22:40", "2026-03-09 09:00")) == [("Missing time", spot(0, 0))]
  expect gaps_with_day_limit(booked("2026-03-03 22:40", " 09:00")) == [("Missing time", spot(0, 1))]
}

fn limit_of(typed: Str) -> Int? {
  Case { items: [], booking_limit: typed }.booking_hours().map(hours => Int(hours))
}

test "a booking limit is a whole number from 1 to 9999" {
  expect limit_of("1") == 1 and limit_of(" 24 ") == 24 and limit_of("9999") == 9999
  expect limit_of(each("", " ", "0", "10000", "-1", "+1", "1.5", "1e3", "24 h", "a day")) is none
  expect limit_of("18446744073709551640") is none
}

// The same case, with times around a leap day that are often a whole number of hours apart, or a
// minute off that. Some have blanks, and some run backward.
fn redated(take case: Case, seed: u32) -> Case {
  var rng = random.new(seed)
  for at in case.spots() {
    if case.step(at).kind == :portion { continue }
    date = time.Date.of(2028, 2, 27)?.plus_days(at.position + rng.below(3))
    clock = time.TimeOfDay.of([0, 12, 23][rng.below(3)], [0, 1, 59][rng.below(3)], 0)
    case.step(at).when = When {
      date: if rng.below(8) == 0 { none } else { date },
      clock: if rng.below(4) == 0 { none } else { clock },
    }
  }

  case
}

// The minutes from one time to another, with a blank time of day put at each end of its day in
// turn.
fn possible_waits(from: When, to: When) -> List<Int> {
  moments(from).flat_map(start => moments(to).map(end => (end - start).ms() / 60_000))
}

fn moments(when: When) -> List<Moment> {
  date = when.date else return []
  clock = when.clock else return [date.start_of_day(), date.start_of_day() + 1439m]
  [date.at(clock)]
}

test "waits and late bookings are just what following each item forward gives" (
  edits: List<Edit>,
  seed: u32,
) {
  limit = each(1, 24, 48)
  var case = redated(build_signed([:sample(0), :hand_over(2), :hand_over(0)] + edits), seed)
  case.booking_limit = "{limit}"
  var expected_waits = List<Int?>(), expected_late = List<(Spot, Int)>()
  for index, item in case.items {
    first = case.step(case.find(item.taken_at else item.steps[0].id) else panic("it's there"))
    var last = first.when, is_awaited = first.kind == :seizure
    expected_waits.push(none)
    for offset, step in item.steps[1..] {
      since_last = possible_waits(last, step.when)
      expected_waits.push(if since_last is [wait] and wait >= 0 { wait } else { none })
      last = step.when
      if step.kind != :transfer or not is_awaited { continue }
      is_awaited = false
      least = possible_waits(first.when, step.when).min() else continue
      if least > limit * 60 { expected_late.push((spot(index, offset + 1), least)) }
    }
  }

  expect waits(case) == expected_waits
  late = problems_in(case).filter_map(((at, problem)) => if problem is :late_booking(delay) {
    some((at, delay.minutes))
  } else {
    none
  })

  expect late == expected_late
}

fn limit_only_adds_late_bookings(case: Case) {
  limited = Case { ..case, booking_limit: "1" }
  var others = review(limited).filter(gap => gap.title != "Late booking")
  for index in 0..others.size { others[index].number = index + 1 }
  expect others == review(case)
  expect assumptions(limited) == assumptions(case)
  expect witnesses(limited, others, assumptions(limited))
    == witnesses(case, review(case), assumptions(case))
}

test "a limit leaves the other gaps, and what joins assume, as they were" (
  edits: List<Edit>,
  scribbles: List<Scribble>,
  seed: u32,
) {
  var case = redated(scribbled(edits, scribbles), seed)
  case.people.join("Ann", "Bo")
  limit_only_adds_late_bookings(case)
}

test "a limit leaves the other gaps, and what's put down to packaging, as they were" (seed: u32) {
  var case = copy closely_packed(seed)[0]
  _ = case.add_after(spot(0, 1), :transfer)
  limit_only_adds_late_bookings(redated(case, seed))
}

import ./helpers { build_signed, dated, spot }

fn waits(case: Case) -> List<Int?> { case.spots().map(at => wait_before(case, at)) }

test "a wait runs from one box to the next, and may be no time at all" {
  case = dated(build_signed([:hand_over(0), :run_test(1), :hand_over(2)]), [
    "2026-03-03 22:40", "2026-03-04 01:15", "2026-03-16 01:15", "2026-03-16 01:15",
  ])
  expect waits(case) == [none, 155, 12 * 1440, 0]
}

test "a portion counts from its sampling, even one that's taken from a portion" {
  case = dated(build_signed([:sample(0), :sample(2), :run_test(4)]), [
    "2026-03-09 09:00", "2026-03-10 09:00", "", "2026-03-10 09:30", "", "2026-03-10 09:37",
  ])
  expect waits(case) == [none, 1440, none, 30, none, 7]
}

test "no wait is given to or from a box with a blank date or time" {
  case = dated(build_signed([:hand_over(0), :hand_over(1)]), [
    "2026-03-03 09:00", each("2026-03-05", " 09:00", ""), "2026-03-09 09:00",
  ])
  expect waits(case) == [none, none, none]
}

test "no wait is given to a box that's dated earlier, and the next counts from that box" {
  case = dated(build_signed([:hand_over(0), :hand_over(1)]), [
    "2026-03-10 09:00", "2026-03-10 08:59", "2026-03-10 09:04",
  ])
  expect waits(case) == [none, none, 5]
}

test "a wait can span the whole calendar" {
  case = dated(build_signed([:hand_over(0)]), ["0000-01-01 00:00", "9999-12-31 23:59"])
  expect waits(case) == [none, 3_652_425 * 1440 - 1]
}

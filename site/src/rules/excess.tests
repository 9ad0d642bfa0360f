import ./helpers { build_signed, excesses_in, grams, spot, two_portions }

test "two portions are added up, and allowed all three scale errors and no more" {
  var case = build_signed([:sample(0), :add_portion(2)])
  case.step(spot(0, 0)).weighed = grams("10", "0.1")
  case.step(spot(1, 0)).weighed = grams("5", "0.01")
  case.step(spot(2, 0)).weighed = grams("5.12", "0.01")
  expect excesses_in(case) == []
  case.step(spot(2, 0)).weighed.amount = "5.120001"
  expect excesses_in(case) == [(spot(0, 1), "10.120001 g of 10 g")]
}

test "a bare scale error beside milligrams doesn't hide a heavy portion" {
  var case = build_signed([:sample(0)])
  case.step(spot(0, 0)).weighed = grams("100 mg", "1")
  case.step(spot(1, 0)).weighed = grams("350 mg", "1")
  expect excesses_in(case) == [(spot(0, 1), "0.350 g of 0.100 g")]
}

test "portions from different samplings are added up, with what a test used" {
  var case = build_signed([:sample(0), :run_test(1), :sample(2)])
  case.step(spot(0, 0)).weighed = grams("10")
  case.step(spot(1, 0)).weighed = grams("4")
  case.step(spot(0, 2)).used = grams("3")
  case.step(spot(2, 0)).weighed = grams("4")
  expect excesses_in(case) == [(spot(0, 3), "11 g of 10 g")]
}

test "a portion that's within its own scale error isn't quoted as part of an excess" {
  var case = two_portions()
  case.step(spot(1, 0)).weighed = grams("1", "99")
  case.step(spot(2, 0)).weighed = grams("11")
  expect excesses_in(case) == [(spot(0, 2), "11 g of 10 g")]
}

test "an excess isn't flagged again at a sampling whose portion was never weighed" {
  var case = two_portions()
  case.step(spot(1, 0)).weighed = grams("11")
  case.step(spot(2, 0)).weighed = grams("")
  expect excesses_in(case) == [(spot(0, 1), "11 g of 10 g")]
}

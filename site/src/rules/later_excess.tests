import ./audit { audit }
import ./helpers { build_signed, excesses_in, grams, gross, spot, two_portions }

test "an unweighed portion doesn't hide a portion of it that outweighs the seizure" {
  var case = build_signed([:sample(0), :sample(2)])
  case.step(spot(0, 0)).weighed = grams("10")
  case.step(spot(2, 0)).weighed = grams("20")
  expect excesses_in(case) == [(spot(0, 1), "20 g of 10 g")]
}

test "a portion that outgrows its parent later is flagged, and casts no doubt on its twin" {
  var case = build_signed([:sample(0), :add_portion(2), :run_test(2)])
  case.step(spot(0, 0)).weighed = grams("10")
  case.step(spot(1, 0)).weighed = grams("1")
  case.step(spot(2, 0)).weighed = grams("1")
  case.step(spot(1, 1)).weighed = grams("50")
  expect excesses_in(case) == [(spot(0, 1), "51 g of 10 g")]
  expect audit(case).all(finding => finding.starts == [spot(1, 1)])
}

test "a portion that grew is flagged where it was taken, and not at a later sampling" {
  var case = build_signed([:sample(0), :sample(1), :run_test(3)])
  case.step(spot(0, 0)).weighed = grams("10")
  case.step(spot(1, 0)).weighed = grams("1")
  case.step(spot(2, 0)).weighed = grams("2")

  // At 9 g it's only too heavy with the later portion, and at 50 g it is by itself.
  grown = each(9, 50)
  case.step(spot(1, 1)).weighed = grams("{grown}")
  expect excesses_in(case) == [(spot(0, 1), "{grown + 2} g of 10 g")]
  expect audit(case).all(finding => finding.starts == [spot(1, 1)])
}

// Where each excess that only shows later is flagged, and where its doubt starts.
fn doubts(case: Case) -> List<(Spot, List<Spot>)> {
  audit(case)
    .filter(finding => finding.problem is :overweight_later(_))
    .map(finding => (finding.at, finding.starts.sorted_by(start => start.item)))
}

test "two portions that only outgrow their parent together are both in doubt from where they grew" {
  var case = two_portions()
  case.step(spot(1, 1)).weighed = grams("6")
  case.step(spot(2, 2)).weighed = grams("6")
  expect doubts(case) == [(spot(0, 1), [spot(1, 1), spot(2, 2)])]
}

test "a portion that outgrew its parent by itself doesn't hide another that grew" {
  var case = two_portions()
  case.step(spot(1, 1)).weighed = grams("50")
  case.step(spot(2, 2)).weighed = grams("6")
  expect doubts(case).sorted_by(((_, starts)) => starts.size)
    == [(spot(0, 1), [spot(1, 1)]), (spot(0, 1), [spot(1, 1), spot(2, 2)])]
}

test "a portion that lost weight isn't blamed for another's growth" {
  var case = two_portions()
  case.step(spot(1, 1)).weighed = grams("0.5")
  case.step(spot(2, 2)).weighed = grams("50")
  expect doubts(case) == [(spot(0, 2), [spot(2, 2)])]
}

test "a portion that wasn't weighed when it was taken is in doubt from its sampling" {
  var case = two_portions()
  case.step(spot(2, 0)).weighed = grams("")
  case.step(spot(2, 1)).weighed = grams("20")
  case.step(spot(2, 2)).weighed = grams("50")
  expect doubts(case) == [(spot(0, 2), [spot(0, 2)])]
}

test "an excess in a portion's own portion spares the seizure" {
  // Item 1 is 1 g of a seizure of 10 g, and item 2 is taken from item 1 and tested.
  var case = build_signed([:sample(0), :sample(2), :run_test(4)])
  case.step(spot(0, 0)).weighed = grams("10")
  case.step(spot(1, 0)).weighed = grams("1")
  (seizures_sampling, portions_sampling, tested) = (spot(0, 1), spot(1, 1), spot(2, 1))

  case.step(spot(2, 0)).weighed = grams("50")
  expect doubts(case) == [(seizures_sampling, [portions_sampling])]

  case.step(spot(2, 0)).weighed = grams("")
  case.step(tested).weighed = grams("50")
  expect doubts(case)
    == [(seizures_sampling, [portions_sampling]), (portions_sampling, [portions_sampling])]

  case.step(spot(2, 0)).weighed = grams("0.5")
  expect doubts(case) == [(seizures_sampling, [tested]), (portions_sampling, [tested])]
}

test "a twin's small gain doesn't clear a portion that outweighs its parent" {
  var case = build_signed([:sample(0), :add_portion(2), :run_test(3), :run_test(2)])
  case.step(spot(0, 0)).weighed = grams("10")
  case.step(spot(1, 0)).weighed = grams("9", "2")
  case.step(spot(1, 1)).weighed = grams("10.5")
  case.step(spot(2, 0)).weighed = grams("0.1")
  case.step(spot(2, 1)).weighed = grams("0.2")
  expect doubts(case) == [(spot(0, 1), [spot(0, 1)])]
}

test "a portion's growth spares its parent even if another portion was only weighed later" {
  var case = two_portions()
  case.step(spot(1, 1)).weighed = grams("50")
  case.step(spot(2, 0)).weighed = grams("")
  case.step(spot(2, 1)).weighed = grams("1")
  expect doubts(case) == [(spot(0, 1), [spot(1, 1)])]
}

test "a gain during a test doesn't clear the parent of what the portion weighed before it" {
  var case = two_portions()
  case.step(spot(1, 0)).weighed = grams("")
  case.step(spot(1, 1)).weighed = grams("20")
  case.step(spot(1, 1)).left = grams("21")
  expect doubts(case) == [(spot(0, 1), [spot(0, 1)]), (spot(0, 2), [spot(0, 2)])]
}

test "a small gain in a portion's package doesn't clear the parent that it outweighs" {
  var case = two_portions()
  case.step(spot(1, 0)).weighed = gross("20")
  case.step(spot(1, 1)).weighed = gross("21")
  case.step(spot(1, 2)).weighed = grams("15")
  expect doubts(case) == [(spot(0, 1), [spot(0, 1)]), (spot(0, 2), [spot(0, 2)])]

  // A gain of 6 g could be the whole of it.
  case.step(spot(1, 1)).weighed = gross("26")
  expect doubts(case) == [(spot(0, 1), [spot(1, 1)])]
}

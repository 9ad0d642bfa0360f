import ./finding { Problem }
import ./helpers { build_signed, grams, handed_on, problems_in, spot }

test "a seizure needs a weight once there's a later one to check" {
  expect problems_in(handed_on(["", "5", "", ""].map(it => grams(it, "0.1"))))
    == [(spot(0, 0), :missing_weight)]
  expect problems_in(handed_on(["1 oz", "5", "", ""].map(it => grams(it, "0.1"))))
    == [(spot(0, 0), :unreadable_weight("1 oz"))]
}

test "a note in place of a weight is quoted as unreadable, and isn't passed over as a blank" {
  note = each("-", "N/A", "illegible")
  expect problems_in(handed_on(["5", note, "", ""].map(it => grams(it, "0.1"))))
    == [(spot(0, 1), :unreadable_weight(note))]
}

test "each of a test's three weights is reported if it can't be read, and calls for a first weight" {
  var case = build_signed([:run_test(0)])
  at = spot(0, 1)
  amount = each("1", "trace")
  match each(0..3) {
    0 => case.step(at).weighed = grams(amount)
    1 => case.step(at).used = grams(amount)
    else => case.step(at).left = grams(amount)
  }

  var expected: List<(Spot, Problem)> = [(spot(0, 0), :missing_weight)]
  if amount == "trace" { expected.push((at, :unreadable_weight("trace"))) }
  expect problems_in(case) == expected
}

test "a portion and its parent each need a weight if the other has one" {
  var case = build_signed([:sample(0), :seize])
  weighed = each(0, 1)
  case.step(spot(weighed, 0)).weighed = grams("5")
  expect problems_in(case) == [(spot(1 - weighed, 0), :missing_weight)]
}

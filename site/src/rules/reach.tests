import ./helpers { Edit, build, spot }

test "a gap between two samplings reaches the later portion and not the earlier" {
  // Item 0 is seized, sampled, handed over and sampled again. Item 3 is a portion of item 2.
  case = build([:sample(0), :hand_over(1), :sample(2), :sample(5), :seize])
  reached = case.spots().filter(target => reaches(case, spot(0, 2), target))
  expect reached == [spot(0, 2), spot(0, 3), spot(2, 0), spot(2, 1), spot(3, 0)]
}

test "a gap in a portion reaches neither its parent nor its twin" {
  case = build([:sample(0), :add_portion(2), :run_test(1)])
  expect case.spots().filter(target => reaches(case, spot(1, 0), target)) == [spot(1, 0)]
}

test "a gap reaches just the steps that its arrows lead to" (edits: List<Edit>) {
  case = build(edits)
  for target in case.spots() {
    history = case.history(target)
    for gap in case.spots() {
      expect reaches(case, gap, target) == (gap == target or history.has(gap))
    }
  }
}

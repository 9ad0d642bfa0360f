import ./audit { audit }
import ./helpers { Edit, Scribble, build_signed, problems_in, scribbled, spot }
import ./finding { Problem }

test "a recorded resealing explains a new number, and nothing else does" {
  var case = build_signed([:run_test(0), :hand_over(1), :hand_over(2)])
  case.step(spot(0, 2)).seal_found = "S2"
  case.step(spot(0, 3)).seal_found = "S2"
  expect problems_in(case) == [(spot(0, 2), :changed_seal(spot(0, 1)))]
  case.step(spot(0, 1)).seal_applied = "S2"
  expect problems_in(case) == []
}

test "a receipt with no seal number doesn't hide a change" {
  var case = build_signed([:hand_over(0), :hand_over(1)])
  case.step(spot(0, 1)).seal_found = ""
  case.step(spot(0, 2)).seal_found = "S2"
  expect problems_in(case)
    == [(spot(0, 1), :unrecorded_seal(spot(0, 0))), (spot(0, 2), :changed_seal(spot(0, 0)))]
}

test "a broken seal is flagged even if its number is right" {
  var case = build_signed([:hand_over(0)])
  case.step(spot(0, 1)).is_seal_broken = true
  expect problems_in(case) == [(spot(0, 1), :broken_seal)]
}

test "a package may stay open between two tests on one day, but not overnight" {
  var case = build_signed([:run_test(0), :run_test(1)])
  (first, second) = (spot(0, 1), spot(0, 2))
  case.step(first).seal_applied = ""
  case.step(second).seal_found = ""
  expect findings(case, first) == [Finding { at: first, problem: :left_unsealed, starts: [second] }]
  case.step(second).when = case.step(first).when
  expect problems_in(case) == []

  // Two blank dates aren't taken to be the same day.
  case.step(first).when.date = none
  case.step(second).when.date = none
  expect problems_in(case).has((first, :left_unsealed))
}

test "a seal that nobody put on is a gap, even between two tests on one day" {
  var case = build_signed([:run_test(0), :run_test(1)])
  (first, second) = (spot(0, 1), spot(0, 2))
  case.step(first).seal_applied = ""
  case.step(second).when = case.step(first).when
  case.step(second).seal_found = "S2"
  expect problems_in(case) == [(first, :left_unsealed)]
}

test "a portion that's tested at once may cite either of its sampling's seals, and no other" {
  var case = build_signed([:sample(0), :run_test(2)])
  (sampling, portion, tested) = (spot(0, 1), spot(1, 0), spot(1, 1))
  case.step(sampling).seal_applied = "S2"
  case.step(portion).seal_applied = ""
  case.step(tested).when = case.step(sampling).when
  case.step(tested).seal_found = each("S1", "S2")
  expect problems_in(case) == []
  case.step(tested).seal_found = "S3"
  expect problems_in(case) == [(portion, :left_unsealed)]
}

test "a dash on two receipts isn't a matching seal" {
  var case = build_signed([:hand_over(0)])
  case.step(spot(0, 0)).seal_applied = "-"
  case.step(spot(0, 1)).seal_found = "-"
  expect problems_in(case) == [(spot(0, 0), :left_unsealed)]
}

test "an open package can't be passed on, even on the same day" {
  var case = build_signed([:run_test(0), each(:hand_over(1), :run_test(1))])
  (first, second) = (spot(0, 1), spot(0, 2))
  case.step(first).seal_applied = ""
  case.step(second).when = case.step(first).when
  if case.step(second).kind == :lab_test { case.step(second).keeper.name = "Bo" }
  expect problems_in(case).has((first, :left_unsealed))
}

test "a package that's resealed at a transfer is held to its new seal" {
  var case = build_signed([:hand_over(0), :hand_over(1)])
  case.step(spot(0, 1)).seal_applied = "S2"
  expect problems_in(case) == [(spot(0, 2), :changed_seal(spot(0, 1)))]
}

// Follows an item forward, with the seal that should be on it and the step that gave its number.
fn seal_lapses(case: Case, item: Int) -> List<(Spot, Problem)> {
  var sealed: (Spot, Text)? = none, found = List<(Spot, Problem)>()
  for position, step in case.items[item].steps {
    at = spot(item, position)
    has_number = step.seal_found is "S1" | "S2"
    if sealed is some((last, number)) and step.seal_found != number {
      found.push((at, if has_number { :changed_seal(last) } else { :unrecorded_seal(last) }))
    }

    if step.seal_applied is "S1" | "S2" {
      sealed = (at, step.seal_applied)
    } else if step.kind != :transfer or step.seal_applied == "?" {
      sealed = none
    } else if has_number {
      sealed = (at, step.seal_found)
    }
  }

  found
}

test "seals differ just where following each item forward says" (
  edits: List<Edit>,
  scribbles: List<Scribble>,
) {
  case = scribbled(edits, scribbles)
  var expected = List<(Spot, Problem)>()
  for item in 0..case.items.size { expected += seal_lapses(case, item) }
  expect problems_in(case)
      .filter(((_, problem)) => problem is :changed_seal(_) | :unrecorded_seal(_))
    == expected
}

// Ann does everything, and on one day or two, so that a package is often left open.
test "a seal number that appears from nowhere is always in doubt for its seal" (
  edits: List<Edit>,
  scribbles: List<Scribble>,
) {
  by_ann = scribbles.map(it => Scribble { ..it, giver: 0, keeper: 0, day: it.weighed % 2 })
  case = scribbled(edits, by_ann)
  starts = audit(case)
    .filter(finding => finding.problem is :changed_seal(_) | :unreadable_seal | :left_unsealed)
    .flat_map(finding => finding.starts)
  for at in case.spots() {
    (number, earlier) = (case.step(at).seal_found, case.history(at))
    known = earlier.flat_map(it => [case.step(it).seal_found, case.step(it).seal_applied])
    if number is "S1" | "S2" and not known.has(number) {
      expect starts.any(start => start == at or earlier.has(start))
    }
  }
}

test "whatever hints at a transfer's new seal puts the old one in doubt" (
  before: Text,
  after: Text,
) {
  hint = each("?", "Illegible", "[unreadable]", "REDACTED", "unk 7", "٧ none")
  var case = build_signed([:hand_over(0), :run_test(1)])
  case.step(spot(0, 1)).seal_applied = "{before} {hint} {after}"
  expect audit(case).map(finding => finding.starts) == [[spot(0, 1)]]
}

test "a new seal that's not legible or not readable is an unreadable seal" {
  var case = build_signed([:hand_over(0), :run_test(1)])
  case.step(spot(0, 1)).seal_applied =
    each("not legible", "Not readable", "[NOT  LEGIBLE]", "seal not-readable")
  expect problems_in(case) == [(spot(0, 1), :unreadable_seal)]
}

test "“notlegible” is an unreadable seal, but “not resealed” passes for a seal number" {
  var case = build_signed([:hand_over(0), :run_test(1)])
  (seized, handed_over, tested) = (spot(0, 0), spot(0, 1), spot(0, 2))
  for edit step in case.items[0].steps { step.keeper.name = "Ann Lee" }
  (case.step(seized).seal_applied, case.step(handed_over).giver.name) = ("A-1", "Ann Lee")
  for at in [handed_over, tested] { case.step(at).seal_found = "A-1" }
  case.step(handed_over).seal_applied = "notlegible"
  expect problems_in(case) == [(handed_over, :unreadable_seal)]
  case.step(handed_over).seal_applied = "not resealed"
  expect problems_in(case) == [(tested, :changed_seal(handed_over))]
}

test "a blank with no such hint, or one that isn't a transfer's new seal, isn't an unreadable seal" {
  var case = build_signed([:hand_over(0), :run_test(1), :hand_over(2)])
  case.step(spot(0, 1)).seal_applied = each("", "-", "N/A", "none", "unknown", "not recorded")
  case.step(spot(0, 2)).seal_applied = "A-20??"
  expect problems_in(case) == [(spot(0, 2), :left_unsealed)]
}

test "after an unreadable seal, an item is held to the first number that's found on it" {
  var case = build_signed([:hand_over(0), :hand_over(1), :hand_over(2), :run_test(3)])
  case.step(spot(0, 1)).seal_applied = "S?"
  case.step(spot(0, 2)).seal_found = ""
  case.step(spot(0, 3)).seal_found = "S2"
  expect problems_in(case)
    == [(spot(0, 1), :unreadable_seal), (spot(0, 4), :changed_seal(spot(0, 3)))]
}

test "a day's work after an unreadable seal isn't held to the old number either" {
  var case = build_signed([:hand_over(0), :run_test(1), :run_test(2)])
  (first, second) = (spot(0, 2), spot(0, 3))
  case.step(spot(0, 1)).seal_applied = "S?"
  (case.step(first).seal_found, case.step(first).seal_applied) = ("", "")
  case.step(second).when = case.step(first).when
  case.step(second).seal_found = "S2"
  expect problems_in(case) == [(spot(0, 1), :unreadable_seal)]
}

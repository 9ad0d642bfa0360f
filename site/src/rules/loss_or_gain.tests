import random
import ./audit { audit }
import ./helpers {
  Edit, Scribble, build_signed, changes_along, changes_in, closely_weighed, grams, gross,
  losses_and_gains, problems_in, scribbled, spot,
}
import ./weight { Weight, Written }

test "a change is flagged once, and only beyond both scales' errors" {
  expect changes_along(["10", "9.8", "", ""].map(it => grams(it, "0.1"))) == []
  expect changes_along(["10", "", "9.79", "9.79"].map(it => grams(it, "0.1"))) == ["2: -0.21 g"]
  expect changes_along(["10", "10.3", "", ""].map(it => grams(it, "0.1"))) == ["1: +0.3 g"]
}

test "a bare scale error beside kilograms allows for that many kilograms" {
  var case = build_signed([:hand_over(0)])
  case.step(spot(0, 0)).weighed = grams("1.20 kg", "0.01")
  case.step(spot(0, 1)).weighed = grams(each("1.195 kg", "1.18 kg"), "0.01")
  expect problems_in(case) == []
  case.step(spot(0, 1)).weighed.amount = "1.179 kg"
  expect changes_in(case) == ["1: -21 g"]
}

test "small losses add up" {
  expect changes_along(["10", "9.9", "9.8", "9.7"].map(it => grams(it, "0.1"))) == ["3: -0.3 g"]
}

test "portions and what a test used explain a loss, but only if they were weighed" {
  var case = build_signed([:sample(0), :run_test(1)])
  case.step(spot(0, 0)).weighed = grams("10")
  case.step(spot(1, 0)).weighed = grams("3")
  case.step(spot(0, 2)).used = grams("1")
  case.step(spot(0, 2)).left = grams("6")
  expect problems_in(case) == []

  case.step(spot(1, 0)).weighed = grams("")
  expect changes_in(case) == ["2: -3 g"]
  expect problems_in(case).has((spot(1, 0), :missing_weight))
}

test "a sample that was weighed on a rough scale doesn't hide a gain" {
  var case = build_signed([:sample(0), :run_test(1)])
  case.step(spot(0, 0)).weighed = grams("28.00", "0.01")
  case.step(spot(1, 0)).weighed = grams("0.1", "1")
  case.step(spot(0, 2)).weighed = grams("28.90", "0.01")
  expect changes_in(case) == ["2: +0.90 g"]

  // It can still explain a loss.
  case.step(spot(0, 2)).weighed.amount = "26.90"
  expect changes_in(case) == []
}

// What an item can still weigh by one earlier weighing. `errors` adds up the errors of that
// weighing, and of each amount since that was surely something.
data Range { low: Int, high: Int, errors: Int = 1 }

// Follows an item forward, with the range that it can still weigh by each earlier weighing, and
// lists each weighing that's outside one of them. All the errors are 1 g.
fn unexplained(case: Case, item: Int) -> List<Spot> {
  var ranges = List<Range>(), found = List<Spot>()
  for position, step in case.items[item].steps {
    at = spot(item, position)
    if not agrees(edit ranges, step.weighed.amount) { found.push(at) }
    portions = case.portions(at).map(portion => case.items[portion].steps[0].weighed.amount)
    for taken in (portions + [step.used.amount]).filter_map(amount => amount.to_int()) {
      for edit range in ranges {
        (range.low, range.high) = (range.low - taken - 1, range.high - taken + 1)
        if taken > 1 { range.errors += 1 }
      }
    }

    if not agrees(edit ranges, step.left.amount) { found.push(at) }
  }

  found
}

fn agrees(edit ranges: List<Range>, amount: Str) -> Bool {
  weight = amount.to_int() else return true

  // Once more has come out than a weighing allows, there's nothing left but the scale errors.
  is_possible = ranges.all(range => {
    range.low <= weight + 1 and weight - 1 <= if range.high < 0 { range.errors } else { range.high }
  })

  if not is_possible { ranges.clear() }
  ranges.push(Range { low: weight - 1, high: weight + 1 })
  is_possible
}

test "weight is unexplained just where following each item forward says" (
  edits: List<Edit>,
  scribbles: List<Scribble>,
) {
  var case = scribbled(edits, scribbles)
  for index, at in case.spots() {
    edit step = case.step(at)
    step.weighed.error = "1"
    if step.kind.uses_up { step.left.error = "1" }
    if step.kind == :lab_test { step.used = grams(["", "1", "4"][index % 3], "1") }
  }

  var expected = List<Spot>()
  for item in 0..case.items.size { expected += unexplained(case, item) }

  // The model goes by the portions' first weights.
  found = losses_and_gains(case).filter(change => change.later.is_empty())
  expect found.map(change => change.now.at) == expected
}

// Nothing is ever put into an item, so nothing that's taken out of it can excuse this.
test "an item that's heavier than it once was is in doubt for its weight" (seed: u32) {
  for case in closely_weighed(seed) {
    starts = audit(case)
      .filter(finding => finding.problem is :changed_weight(_) | :overweight(_))
      .flat_map(finding => finding.starts)
    for index, item in case.items {
      var earlier = List<Weight>()
      for position, step in item.steps {
        for weight in [step.weighed, step.left].filter_map(written => written.weight()) {
          if earlier.any(before => weight.exceeds(before)) {
            expect starts.any(start => start.item == index and start.position <= position)
          }

          earlier.push(weight)
        }
      }
    }
  }
}

// An item that's seized at 10 g and handed on twice, and again three times once 12 g is taken.
fn weighed_around_an_excess(weights: [Written]) -> Case {
  var case = build_signed([
    :hand_over(0), :hand_over(1), :sample(2), :hand_over(3), :hand_over(4), :hand_over(5),
  ])
  (case.step(spot(0, 0)).weighed, case.step(spot(1, 0)).weighed) = (grams("10", "0.1"), grams("12"))
  for index, position in [1, 2, 4, 5, 6] { case.step(spot(0, position)).weighed = weights[index] }
  case
}

test "a gain after an excess is beyond the scale errors together" {
  blank = grams("")
  expect changes_in(weighed_around_an_excess([blank, blank, grams("0.3", "0.2"), blank, blank]))
    == []
  expect changes_in(weighed_around_an_excess([blank, blank, grams("0.31", "0.2"), blank, blank]))
    == ["4: +0.31 g"]
}

test "a gain in the package is only taken off that one if it came after the excess" {
  blank = grams("")
  expect changes_in(weighed_around_an_excess([gross("20"), gross("25"), grams("3"), blank, blank]))
    == ["2: +5 g", "4: +3 g"]
  expect changes_in(weighed_around_an_excess([blank, blank, gross("20"), gross("25"), grams("8")]))
    == ["5: +5 g", "6: +3 g"]
}

test "however much is taken out, what an item then weighs beyond the rest is a gain, once" (
  seed: u32,
) {
  var rng = random.new(seed)
  (seized, portion, used, later) = (rng.below(20), rng.below(20), rng.below(9), rng.below(30))
  var case = build_signed([:sample(0), :run_test(1), :hand_over(2), :hand_over(3)])
  case.step(spot(0, 0)).weighed = each(grams("{seized}"), gross("{seized}"))
  (case.step(spot(1, 0)).weighed, case.step(spot(0, 2)).used) =
    (grams("{portion}"), grams("{used}"))
  case.step(spot(0, 2)).left = each(grams(""), gross("99"))
  for position in 3..=4 { case.step(spot(0, position)).weighed = grams("{later}") }

  extra = later - max(0, seized - portion - used)
  gains = changes_in(case).filter(change => change.has('+'))
  expect gains == if extra > 0 { ["3: +{extra} g"] } else { [] }
}

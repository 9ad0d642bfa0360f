// The part of loss_or_gain.stet that weighs changes in the contents against those at gross
// weighings, so that each is flagged in full, and once.
import random
import ./case { Case }
import ./helpers {
  changes_along, changes_in, grams, gross, handed_on, losses_and_gains, packed, spot, weighed_along,
}
import ./step { Kind }
import ./weight { Written }

test "a change that shows both in the package and in its contents is reported once" {
  expect changes_along([packed("32", "2"), gross("28"), gross("28")]) == ["1: -4 g"]
  expect changes_along([gross("32"), packed("40", "2"), grams("38")]) == ["1: +8 g"]
  expect changes_along([grams("30"), gross("32"), gross("29"), grams("27")]) == ["2: -3 g"]
  expect changes_along([gross("32"), grams("30"), grams("27"), gross("29")]) == ["2: -3 g"]
}

test "a small change in a package doesn't hide a large one in its contents" {
  expect changes_along([grams("30"), gross("32"), gross("31.9"), grams("20")])
    == ["2: -0.1 g", "3: -9.9 g"]
  expect changes_along([grams("10"), gross("32"), gross("32.1"), grams("25")])
    == ["2: +0.1 g", "3: +14.9 g"]
  expect changes_along([grams("30"), gross("32"), packed("31.9", "12")]) == ["2: -10.1 g"]
  expect changes_along([grams("30"), gross("32"), packed("33", "13")]) == ["2: +1 g", "2: -10 g"]
}

test "a change in a package that was made up again excuses no later one" {
  dipped = [grams("30"), gross("40"), gross("37"), gross("40")]
  expect changes_along(dipped + [grams("27")]) == ["2: -3 g", "3: +3 g", "4: -3 g"]
  expect changes_along(dipped + [grams("20")]) == ["2: -3 g", "3: +3 g", "4: -10 g"]
  expect changes_along(dipped + [grams("30")]) == ["2: -3 g", "3: +3 g"]
  expect changes_along([grams("30"), gross("40"), gross("43"), gross("40"), grams("33")])
    == ["2: +3 g", "3: -3 g", "4: +3 g"]
  expect changes_along([grams("30"), gross("32"), gross("29"), gross("32"), grams("20")])
    == ["2: -3 g", "3: +3 g", "4: -10 g"]
}

test "nor does one that only undid an earlier change, or was made up at the same weighing" {
  expect changes_along([grams("30"), gross("40"), gross("43"), gross("40"), grams("27")])
    == ["2: +3 g", "3: -3 g", "4: -3 g"]
  expect changes_along([grams("30"), gross("40"), gross("37"), packed("40", "13")])
    == ["2: -3 g", "3: +3 g", "3: -3 g"]
}

test "a change in the contents that was made up again excuses none in their package" {
  expect changes_along([gross("40"), grams("30"), grams("27"), grams("30"), gross("37")])
    == ["2: -3 g", "3: +3 g", "4: -3 g"]
}

test "a package's change from before a weighing of the contents isn't held against a later one" {
  expect changes_along([gross("40"), grams("27"), gross("37"), gross("40"), grams("30")])
    == ["2: -3 g", "3: +3 g"]
}

test "but it does make up for one since, so that a change in the contents is flagged in full" {
  var case = handed_on([packed("31", "3"), grams("25", "3"), gross("32"), gross("26"), grams("34")])
  case.step(spot(0, 2)).seal_applied = "S1"
  expect changes_in(case) == ["2: +1 g", "3: -2 g", "4: +9 g"]
}

test "a loss that's measured from before a gain is taken off a later one in full" {
  var case = handed_on([packed("38", "5"), gross("39"), gross("22"), grams("22")])
  case.step(spot(0, 1)).seal_applied = "S1"
  expect changes_in(case) == ["1: +1 g", "2: -11 g"]
}

test "so is one that undid a gain, if the later loss is the package's" {
  expect changes_along([packed("40", "10"), grams("33"), grams("30"), gross("37")])
    == ["1: +3 g", "2: -3 g"]
}

test "a rough gross weighing doesn't lend its error to two weighings of the contents" {
  expect changes_along([grams("100"), gross("50", "45"), grams("10")]) == ["1: -50 g", "2: -40 g"]
}

test "small changes in the contents add up across a loss at a gross weighing" {
  expect changes_along([grams("30"), grams("25", "5"), gross("19.9"), grams("21")])
    == ["2: -5.1 g", "3: +1.1 g", "3: -5.0 g"]
}

test "a weighing of the contents isn't passed over because its change was flagged already" {
  weights = [
    gross("30"), gross("35"), packed("27", "0"), grams("27"), gross("22"), packed("30", "4"),
  ]
  var case = handed_on([gross("21", "2", packaging: grams("1"))] + weights)
  case.step(spot(0, 5)).seal_applied = "S1"
  expect changes_in(case) == ["1: +9 g", "2: +5 g", "3: -8 g", "5: -5 g", "6: +4 g"]
}

test "a loss at a gross weighing doesn't hide a larger one in the next package" {
  var case = handed_on([grams("100"), gross("99.5"), gross("50")])
  case.step(spot(0, 1)).seal_applied = "S1"
  expect changes_in(case) == ["1: -0.5 g", "2: -49.5 g"]
}

// What really happened to an item, which is handed on, resealed and tested at random. Just before
// each of its seven boxes, its contents change by so many grams. Each weight is true, and is of the
// contents, or gross, or gross with its packaging. `is_plain` is whether the receipts must show the
// first change, if that's the only one.
data History { case: Case, is_plain: Bool }

fn history(seed: u32, changes: [Int]) -> History {
  var rng = random.new(seed)
  kinds = [Kind.transfer, :transfer, :lab_test]
  var case = weighed_along(grams(""), List.filled_by(6, _ => (kinds[rng.below(3)], grams(""))))
  var contents = 50, packaging = 3, package = 0, seen = List<Seen>()
  for position in 0..7 {
    contents += changes[position]
    edit step = case.step(spot(0, position))
    way = Way.all[rng.below(4)]
    step.weighed = way.written(contents, packaging)
    seen.push(Seen { way, package })
    if step.kind == :lab_test { (step.used, contents) = (grams("1"), contents - 1) }
    if step.kind == :lab_test or position > 0 and rng.below(4) == 0 {
      (step.seal_applied, packaging, package) = ("S1", rng.below(9), package + 1)
    }
  }

  changed_at = changes.find_where(change => change != 0) else 0
  is_plain =
    seen[..changed_at].any(before => seen[changed_at..].any(after => before.settles(after)))
  History { case, is_plain }
}

type Way = unweighed | net | gross_alone | with_packaging
data Seen { way: Way, package: Int }

fn Way.written(self, contents: Int, packaging: Int) -> Written {
  match self {
    :unweighed => grams("")
    :net => grams("{contents}")
    :gross_alone => gross("{contents + packaging}")
    :with_packaging => packed("{contents + packaging}", "{packaging}")
  }
}

// Whether two weighings show exactly how much the contents changed between them.
fn Seen.settles(self, other: Seen) -> Bool {
  ways = [@way, other.way]
  ways.all(way => way is :net | :with_packaging)
    or @package == other.package and ways.all(way => way is :gross_alone | :with_packaging)
}

test "true weights show no change, however they were taken" (seed: u32) {
  expect changes_in(history(seed, [0; 7]).case) == []
}

test "one real change is flagged if two weighings settle it, and never as more than it was" (
  seed: u32,
) {
  for change in [-12, -2, 2, 12] {
    real = history(seed, List.filled_by(7, at => if at == 1 + seed % 6 { change } else { 0 }))
    var reported = 0
    for found in losses_and_gains(real.case) {
      expect found.is_gain() == (change > 0)
      reported += found.difference().micrograms
    }

    expect reported <= change.abs() * 1_000_000 and (reported > 0 or not real.is_plain)
  }
}

// An item that's handed on, resealed and tested at random, with weights that needn't agree. Tests
// use nothing up. With `has_errors`, some of the scales are rough.
fn erratic(edit rng: random.Rng, has_errors: Bool) -> Case {
  kinds = [Kind.transfer, :transfer, :transfer, :transfer, :lab_test]
  var case = weighed_along(grams(""), List.filled_by(8, _ => (kinds[rng.below(5)], grams(""))))
  for edit step in case.items[0].steps {
    way = [Way.net, :with_packaging, :gross_alone, :gross_alone, :gross_alone][rng.below(5)]
    step.weighed = way.written(20 + rng.below(12), rng.below(6))
    if has_errors and rng.below(3) == 0 { step.weighed.error = "{rng.below(4)}" }
    if rng.below(5) == 0 { step.seal_applied = "S1" }
  }

  case
}

// The whole grams of each change that's flagged at a box, which are negative for a loss.
fn flagged_by_box(case: Case) -> List<List<Int>> {
  var flagged = List.filled(case.items[0].steps.size, List<Int>())
  for change in losses_and_gains(case) {
    amount = change.difference().micrograms / 1_000_000
    flagged[change.now.at.position].push(if change.is_gain() { amount } else { -amount })
  }

  flagged
}

// The contents in whole grams, and the scale error, if the receipt gives them.
fn contents_of(written: Written) -> (Int, Int)? {
  packaging = if written.gross is some(marked) { try marked.packaging.to_int() } else { 0 }
  (try written.amount.to_int() - packaging, written.error.to_int() else 0)
}

test "a change in the contents is flagged in full, less what's flagged and wasn't made up" (
  seed: u32,
) {
  var rng = random.new(seed)
  for _ in 0..20 {
    case = erratic(edit rng, true)
    flagged = flagged_by_box(case)

    // Each change is counted as positive if it's in this direction.
    for direction in [-1, 1] {
      var last: (Int, Int)? = none, standing = 0
      for position, step in case.items[0].steps {
        here = flagged[position].map(amount => amount * direction)
        standing = max(0, standing + here.filter(amount => amount < 0).sum())
        shown = here.filter(amount => amount > 0).sum()
        (now, error) = contents_of(step.weighed) else {
          standing += shown
          continue
        }

        if last is some((before, before_error)) {
          rest = (now - before) * direction - standing
          expect rest <= error + before_error or shown >= rest
        }

        (last, standing) = ((now, error), 0)
      }
    }
  }
}

test "contents are held to their first weight and their package's net change, if it's the same way" (
  seed: u32,
) {
  var rng = random.new(seed)
  for _ in 0..20 {
    (between, change) = (List.filled_by(4, _ => 45 + rng.below(8)), rng.below(21) - 10)
    case = handed_on([grams("30")] + between.map(it => gross("{it}")) + [grams("{30 + change}")])
    seen = between[3] - between[0]
    rest = if change < 0 { min(0, change - min(0, seen)) } else { max(0, change - max(0, seen)) }
    expect flagged_by_box(case)[5] == if rest == 0 { [] } else { [rest] }
  }
}

test "weighing an item again, with the same result, never adds a gap" (seed: u32) {
  var rng = random.new(seed)
  for _ in 0..20 {
    var case = erratic(edit rng, false)
    at = spot(0, rng.below(9))
    _ = case.add_after(at, :transfer)
    case.step(at.next()).weighed = case.step(at).weighed
    expect flagged_by_box(case)[at.position + 1] == []
  }
}

test "several real changes are never flagged as more than was lost, or than was gained" (
  seed: u32,
) {
  var rng = random.new(seed)
  for _ in 0..20 {
    real = List.filled_by(7, _ => rng.below(2) * (rng.below(13) - 6))
    flagged = flagged_by_box(history(u32(rng.below(1_000_000)), real).case).flat_map(it => it)
    expect flagged.sum(it => min(0, it)) >= real.sum(it => min(0, it))
    expect flagged.sum(it => max(0, it)) <= real.sum(it => max(0, it))
  }
}

import random
import ./audit { audit }
import ./helpers { build_signed, grams, gross, spot, weighed_along }
import ./step { Kind }
import ./weight { Written }

// Each loss or gain, as its box's position and how much it is.
fn changes_in(case: Case) -> List<Text> {
  audit(case).filter_map(finding => {
    :changed_weight(change) = finding.problem else return none
    "{finding.at.position}: {if change.is_gain() { "+" } else { "-" }}{change.difference().text()}"
  })
}

// The changes if an item is seized and then handed on unopened, with these weights.
fn changes_along(weights: [Written]) -> List<Text> {
  changes_in(weighed_along(weights[0], weights[1..].map(it => (Kind.transfer, it))))
}

fn packed(amount: Str, packaging: Str) -> Written { gross(amount, packaging: grams(packaging)) }

test "gross weights of one package are compared beyond their errors, and small changes add up" {
  expect changes_along(["32", "31.8", "31.7", "31.7", "33"].map(it => gross(it, "0.1")))
    == ["2: -0.3 g", "4: +1.3 g"]
}

test "they're compared as they stand unless both give a packaging weight" {
  expect changes_along([packed("32", "2"), gross("31")]) == ["1: -1 g"]
  expect changes_along([gross("32"), packed("31", "2")]) == ["1: -1 g"]
  expect changes_along([packed("32", "2"), packed("31", "1")]) == []
}

test "a change that shows both in the package and in its contents is reported once" {
  expect changes_along([packed("32", "2"), gross("28"), gross("28")]) == ["1: -4 g"]
  expect changes_along([gross("32"), packed("40", "2"), grams("38")]) == ["1: +8 g"]
  expect changes_along([grams("30"), gross("32"), gross("29"), grams("27")]) == ["2: -3 g"]
  expect changes_along([gross("32"), grams("30"), grams("27"), gross("29")]) == ["2: -3 g"]
}

test "a small change in a package doesn't hide a large one in its contents" {
  expect changes_along([grams("30"), gross("32"), gross("31.9"), grams("20")])
    == ["2: -0.1 g", "3: -9.9 g"]
  expect changes_along([grams("10"), gross("32"), gross("32.1"), grams("25")])
    == ["2: +0.1 g", "3: +14.9 g"]
  expect changes_along([grams("30"), gross("32"), packed("31.9", "12")]) == ["2: -10.1 g"]
  expect changes_along([grams("30"), gross("32"), packed("33", "13")]) == ["2: +1 g", "2: -10 g"]
}

test "a change in a package that was made up again excuses no later one" {
  dipped = [grams("30"), gross("40"), gross("37"), gross("40")]
  expect changes_along(dipped + [grams("27")]) == ["2: -3 g", "3: +3 g", "4: -3 g"]
  expect changes_along(dipped + [grams("20")]) == ["2: -3 g", "3: +3 g", "4: -10 g"]
  expect changes_along(dipped + [grams("30")]) == ["2: -3 g", "3: +3 g"]
  expect changes_along([grams("30"), gross("40"), gross("43"), gross("40"), grams("33")])
    == ["2: +3 g", "3: -3 g", "4: +3 g"]
  expect changes_along([grams("30"), gross("32"), gross("29"), gross("32"), grams("20")])
    == ["2: -3 g", "3: +3 g", "4: -10 g"]
}

test "a package ends as it's sampled or tested, and the weight left starts the next" {
  var case = build_signed([each(:run_test(0), :sample(0)), :hand_over(1)])
  (opened, next) = (spot(0, 1), spot(0, 2))
  (case.step(spot(0, 0)).weighed, case.step(next).weighed) = (gross("32"), gross("20"))
  expect changes_in(case) == []
  (case.step(opened).weighed, case.step(opened).left) = (gross("31"), gross("25"))
  expect changes_in(case) == ["1: -1 g", "2: -5 g"]
}

// What really happened to an item, which is handed on, resealed and tested at random. Just before
// the box `changed_at`, its contents change by `change` grams. Each weight is true, and is of the
// contents, or gross, or gross with its packaging. `is_plain` is whether the receipts must show it.
data History { case: Case, is_plain: Bool }

fn history(seed: u32, changed_at: Int, change: Int) -> History {
  var rng = random.new(seed)
  kinds = [Kind.transfer, :transfer, :lab_test]
  var case = weighed_along(grams(""), List.filled_by(6, _ => (kinds[rng.below(3)], grams(""))))
  var contents = 50, packaging = 3, package = 0, seen = List<Seen>()
  for position in 0..7 {
    if position == changed_at { contents += change }
    edit step = case.step(spot(0, position))
    way = Way.all[rng.below(4)]
    step.weighed = way.written(contents, packaging)
    seen.push(Seen { way, package })
    if step.kind == :lab_test { (step.used, contents) = (grams("1"), contents - 1) }
    if step.kind == :lab_test or position > 0 and rng.below(4) == 0 {
      (step.seal_applied, packaging, package) = ("S1", rng.below(9), package + 1)
    }
  }

  is_plain =
    seen[..changed_at].any(before => seen[changed_at..].any(after => before.settles(after)))
  History { case, is_plain }
}

type Way = unweighed | net | gross_alone | with_packaging
data Seen { way: Way, package: Int }

fn Way.written(self, contents: Int, packaging: Int) -> Written {
  match self {
    :unweighed => grams("")
    :net => grams("{contents}")
    :gross_alone => gross("{contents + packaging}")
    :with_packaging => packed("{contents + packaging}", "{packaging}")
  }
}

// Whether two weighings show exactly how much the contents changed between them.
fn Seen.settles(self, other: Seen) -> Bool {
  ways = [@way, other.way]
  ways.all(way => way is :net | :with_packaging)
    or @package == other.package and ways.all(way => way is :gross_alone | :with_packaging)
}

test "true weights show no change, however they were taken" (seed: u32) {
  expect changes_in(history(seed, 3, 0).case) == []
}

test "one real change is flagged if two weighings settle it, and never as more than it was" (
  seed: u32,
) {
  for change in [-12, -2, 2, 12] {
    real = history(seed, 1 + Int(seed % 6), change)
    var reported = 0
    for finding in audit(real.case) {
      :changed_weight(found) = finding.problem else continue
      expect found.is_gain() == (change > 0)
      reported += found.difference().micrograms
    }

    expect reported <= change.abs() * 1_000_000 and (reported > 0 or not real.is_plain)
  }
}

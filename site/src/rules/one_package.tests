import ./audit { audit }
import ./helpers { build_signed, grams, gross, spot, weighed_along }
import ./step { Kind }
import ./weight { Written }

// Each loss or gain, as its box's position and how much it is.
fn changes_in(case: Case) -> List<Text> {
  audit(case).filter_map(finding => {
    :changed_weight(change) = finding.problem else return none
    "{finding.at.position}: {if change.is_gain() { "+" } else { "-" }}{change.difference().text()}"
  })
}

// The changes if an item is seized and then handed on unopened, with these weights.
fn changes_along(weights: [Written]) -> List<Text> {
  changes_in(weighed_along(weights[0], weights[1..].map(it => (Kind.transfer, it))))
}

fn packed(amount: Str, packaging: Str) -> Written { gross(amount, packaging: grams(packaging)) }

test "gross weights of one package are compared beyond their errors, and small changes add up" {
  expect changes_along(["32", "31.8", "31.7", "31.7", "33"].map(it => gross(it, "0.1")))
    == ["2: -0.3 g", "4: +1.3 g"]
}

test "they're compared as they stand unless both give a packaging weight" {
  expect changes_along([packed("32", "2"), gross("31")]) == ["1: -1 g"]
  expect changes_along([gross("32"), packed("31", "2")]) == ["1: -1 g"]
  expect changes_along([packed("32", "2"), packed("31", "1")]) == []
}

test "a change that shows both in the package and in its contents is reported once" {
  expect changes_along([packed("32", "2"), gross("28"), gross("28")]) == ["1: -4 g"]
  expect changes_along([gross("32"), packed("40", "2"), grams("38")]) == ["1: +8 g"]
  expect changes_along([grams("30"), gross("32"), gross("29"), grams("27")]) == ["2: -3 g"]
  expect changes_along([gross("32"), grams("30"), grams("27"), gross("29")]) == ["2: -3 g"]
}

test "a small change in a package doesn't hide a large one in its contents" {
  expect changes_along([grams("30"), gross("32"), gross("31.9"), grams("20")])
    == ["2: -0.1 g", "3: -9.9 g"]
  expect changes_along([grams("10"), gross("32"), gross("32.1"), grams("25")])
    == ["2: +0.1 g", "3: +14.9 g"]
  expect changes_along([grams("30"), gross("32"), packed("31.9", "12")]) == ["2: -10.1 g"]
  expect changes_along([grams("30"), gross("32"), packed("33", "13")]) == ["2: +1 g", "2: -10 g"]
}

test "a package ends as it's sampled or tested, and the weight left starts the next" {
  var case = build_signed([each(:run_test(0), :sample(0)), :hand_over(1)])
  (opened, next) = (spot(0, 1), spot(0, 2))
  (case.step(spot(0, 0)).weighed, case.step(next).weighed) = (gross("32"), gross("20"))
  expect changes_in(case) == []
  (case.step(opened).weighed, case.step(opened).left) = (gross("31"), gross("25"))
  expect changes_in(case) == ["1: -1 g", "2: -5 g"]
}

// The part of loss_or_gain.stet that compares the gross weighings of one package as they stand.
import ./helpers { build_signed, changes_along, changes_in, gross, packed, spot }

test "gross weights of one package are compared beyond their errors, and small changes add up" {
  expect changes_along(["32", "31.8", "31.7", "31.7", "33"].map(it => gross(it, "0.1")))
    == ["2: -0.3 g", "4: +1.3 g"]
}

test "they're compared as they stand unless both give a packaging weight" {
  expect changes_along([packed("32", "2"), gross("31")]) == ["1: -1 g"]
  expect changes_along([gross("32"), packed("31", "2")]) == ["1: -1 g"]
  expect changes_along([packed("32", "2"), packed("31", "1")]) == []
}

test "a package ends as it's sampled or tested, and the weight left starts the next" {
  var case = build_signed([each(:run_test(0), :sample(0)), :hand_over(1)])
  (opened, next) = (spot(0, 1), spot(0, 2))
  (case.step(spot(0, 0)).weighed, case.step(next).weighed) = (gross("32"), gross("20"))
  expect changes_in(case) == []
  (case.step(opened).weighed, case.step(opened).left) = (gross("31"), gross("25"))
  expect changes_in(case) == ["1: -1 g", "2: -5 g"]
}

import ../rules/helpers { build_signed, grams, gross, numbered, spot, weighed_along }
import ./assumptions { assumptions }
import ./questions { questions }
import ./review { review }

// Each gap's title and sentence, with plain spaces.
fn told(case: Case) -> List<Text> {
  review(case).map(gap => "{gap.title}: {gap.summary}".replace("\u{a0}", " "))
}

fn first_gaps_questions(case: Case) -> List<Text> {
  questions(case, review(case)[0].finding).map(question => question.text.replace("\u{a0}", " "))
}

test "a gross weight with no packaging weight can show a gain, but no loss" {
  expect told(weighed_along(gross("31.2"), [(:lab_test, grams("27.9"))])) == []
  case = weighed_along(gross("31.2"), [(:lab_test, grams("32"))])
  expect told(case) == [
    "Unexplained gain: Item 1 weighed 31.2 g gross (p. 1), but it then weighed 32 g (p. 2). That's at least 0.8 g more, with no scale error to allow for.",
  ]
  expect first_gaps_questions(case) == [
    "Item 1 is recorded at 31.2 g gross (p. 1) in your hands. Which scale was used, when was it last calibrated, and what did the packaging weigh?",
    "Item 1 is recorded at 32 g (p. 2) in your hands, where the earlier records leave at most 31.2 g. Where did the extra weight, at least 0.8 g, come from?",
  ]
}

test "with a packaging weight, the contents are checked with both errors" {
  seized = gross("31.2", "0.1", packaging: grams("2.0", "0.1"))
  expect told(weighed_along(seized, [(:lab_test, grams("29.0"))])) == []
  expect told(weighed_along(seized, [(:lab_test, grams("28.9"))])) == [
    "Unexplained loss: Item 1 weighed 31.2 g gross less 2.0 g of packaging, or 29.2 g (p. 1), but it then weighed 28.9 g (p. 2). That's 0.3 g less, where the stated scale errors allow 0.2 g.",
  ]
}

test "a later gross weight can show a loss, which doesn't clear a test on the way" {
  case = weighed_along(grams("27.9"), [(:lab_test, grams("")), (:transfer, gross("25"))])
  gaps = review(case)
  expect gaps.size == 1 and gaps[0].not_cleared == [spot(0, 1)]
  expect gaps[0].summary.contains("That's at least 2.9 g less")
  expect first_gaps_questions(case)[1].ends_with("leave 27.9 g. Where is the rest, at least 2.9 g?")
}

test "a change in a package is told by its gross weights, and isn't counted again" {
  case = weighed_along(grams("30"), [
    (:transfer, gross("32")), (:transfer, gross("29")), (:lab_test, grams("20")),
  ])
  expect told(case) == [
    "Unexplained loss: Item 1 weighed 32 g gross (p. 2), but it then weighed 29 g gross (p. 3). That's 3 g less, with no scale error to allow for. No sampling, test or resealing is recorded in between, so the gross weights are compared as they stand.",
    "Unexplained loss: Item 1 weighed 30 g (p. 1). With the loss of 3 g that's flagged earlier, that leaves 27 g, but it then weighed 20 g (p. 4). That's 7 g less, with no scale error to allow for.",
  ]
  expect first_gaps_questions(case)[1].ends_with("leave 32 g gross. Where is the other 3 g?")
}

test "a small loss at a gross weighing doesn't hide a large one after it" {
  first = "Unexplained loss: Item 1 weighed 100 g (p. 1), but it then weighed 99.5 g gross (p. 2). That's at least 0.5 g less, with no scale error to allow for."
  var case = weighed_along(grams("100"), [(:transfer, gross("99.5")), (:transfer, grams("10"))])
  expect told(case) == [
    first,
    "Unexplained loss: Item 1 weighed 100 g (p. 1). With the loss of 0.5 g that's flagged earlier, that leaves 99.5 g, but it then weighed 10 g (p. 3). That's 89.5 g less, with no scale error to allow for.",
  ]
  expect assumptions(case).is_empty()
  case.step(spot(0, 2)).weighed = grams("99.5")
  expect told(case) == [first]
}

test "a gross weighing doesn't shrink a gain, or clear a test that came before it" {
  case = weighed_along(grams("10"), [
    (:lab_test, grams("")), (:transfer, gross("50")), (:transfer, grams("50.5")),
  ])
  expect told(case) == [
    "Unexplained gain: Item 1 weighed 10 g (p. 1), but it then weighed 50.5 g (p. 4). That's 40.5 g more, with no scale error to allow for.",
  ]
  expect review(case)[0].not_cleared == [spot(0, 1)]
}

// Item 1 is seized at 10 g and sampled, and its portions 2 and 3 start as given.
fn sampled(first: Written, second: Written, left: Str) -> Case {
  var case = numbered(build_signed([:sample(0), :add_portion(2)]))
  (case.step(spot(0, 0)).weighed, case.step(spot(0, 1)).left) = (grams("10"), grams(left))
  (case.step(spot(1, 0)).weighed, case.step(spot(2, 0)).weighed) = (first, second)
  case
}

test "a gross portion counts as nothing for a gain or an excess, and in full for a loss" {
  started = "with no scale error to allow for. Item 2 started at 3 g gross (p. 3)."
  expect told(sampled(gross("3"), grams("1"), each("6", "9"))) == []
  expect told(sampled(gross("3"), grams("1"), "5")) == [
    "Unexplained loss: Item 1 weighed 10 g (p. 1). Less the 4 g gross taken out, that leaves at least 6 g, but it then weighed 5 g (p. 2). That's at least 1 g less, {started}",
  ]
  expect told(sampled(gross("3"), grams("1"), "11")) == [
    "Unexplained gain: Item 1 weighed 10 g (p. 1). Less the 1 g taken out, that leaves at most 9 g, but it then weighed 11 g (p. 2). That's at least 2 g more, {started}",
  ]
  expect told(sampled(gross("3"), gross("13", packaging: grams("2")), "")) == [
    "Portions outweigh parent: Item 1 weighed 10 g (p. 1), but 11 g came out of it: 13 g gross less 2 g of packaging, or 11 g as Item 3. That's at least 1 g too much, {started}",
  ]
}

test "an excess that shows later is at least so much if another portion was only weighed gross" {
  var case = sampled(gross("3"), gross("12"), "")
  _ = case.add_after(spot(2, 0), :lab_test)
  case.step(spot(2, 1)).weighed = grams("11")
  expect told(case)[0].contains("11 g as Item 3. That's at least 1 g too much")
}

test "portions can outweigh a gross parent" {
  var case = sampled(grams("6"), grams("6"), "")
  case.step(spot(0, 0)).weighed = gross("10", "0.5")
  expect told(case).size == 1
    and told(case)[0].ends_with("at least 2 g too much, where the stated scale errors allow 0.5 g.")
}

// Item 1 is seized at 10 g, a portion of 10.1 g is taken, and it's then handed on twice.
fn handed_on_after_an_excess(then: Written) -> Case {
  var case = numbered(build_signed([:sample(0), :hand_over(1), :hand_over(2)]))
  (case.step(spot(0, 0)).weighed, case.step(spot(1, 0)).weighed) = (grams("10"), grams("10.1"))
  (case.step(spot(0, 2)).weighed, case.step(spot(0, 3)).weighed) = (then, then)
  case
}

test "an excess leaves nothing, so what the item next weighs is a gain, once" {
  excess = "Portions outweigh parent: Item 1 weighed 10 g (p. 1), but 10.1 g came out of it: 10.1 g as Item 2. That's 0.1 g too much, with no scale error to allow for."
  expect told(handed_on_after_an_excess(grams("0"))) == [excess]
    and told(handed_on_after_an_excess(gross("500"))) == [excess]
  case = handed_on_after_an_excess(grams("500"))
  expect told(case) == [
    excess,
    "Unexplained gain: Item 1 weighed 10 g (p. 1). Less the 10.1 g taken out, that leaves nothing, but it then weighed 500 g (p. 3). That's 500 g more, with no scale error to allow for.",
  ]
  expect questions(case, review(case)[1].finding)[1].text
    .ends_with("the earlier records leave nothing. Where did the extra 500 g come from?")
}

test "one sampling can show both a gain and an excess, each with its own scale errors" {
  var case = numbered(build_signed([:sample(0)]))
  (case.step(spot(0, 0)).weighed, case.step(spot(0, 1)).left) =
    (gross("10", "0.1"), grams("3", "0.1"))
  case.step(spot(1, 0)).weighed = grams("12", "0.1")
  expect review(case).map(gap => gap.finding.at) == [spot(0, 1), spot(0, 1)]
  expect told(case) == [
    "Unexplained gain: Item 1 weighed 10 g gross (p. 1). Less the 12 g taken out, that leaves nothing, but it then weighed 3 g (p. 2). That's 3 g more, where the stated scale errors allow 0.3 g.",
    "Portions outweigh parent: Item 1 weighed 10 g gross (p. 1), but 12 g came out of it: 12 g as Item 2. That's at least 2 g too much, where the stated scale errors allow 0.2 g.",
  ]
}

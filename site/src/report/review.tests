import ../case_file { example }
import ../rules/helpers { build_signed, closely_weighed, grams, gross, spot, weighed_along }
import ../rules/step { Kind, Step }
import ../rules/weight { Written }
import ./questions { questions }
import ./words

test "the example's six gaps are explained, with the results that depend on each" {
  case = example()
  gaps = review(case)
  expect gaps.map(gap => gap.summary) == [
    "Tom Whitlock had Item 1 after the transfer (p.\u{a0}7), but Det. Luis Ortega has it at the transfer (p.\u{a0}12). No receipt connects them.",
    "Item 1 weighed 28.4 g (p.\u{a0}3). Less the 0.2 g taken out, that leaves 28.2 g, but it then weighed 26.95 g (p.\u{a0}15). That's 1.25 g less, where the stated scale errors allow 0.22 g.",
    "No time of day is recorded for the transfer (p.\u{a0}24).",
    "Item 1-B bore seal L-2208 after the transfer (p.\u{a0}17), but L-2280 at the test (p.\u{a0}19). No resealing is recorded in between.",
    "Item 2 weighed 4.1 g (p.\u{a0}3), but 4.75 g came out of it: 2.60 g as Item 2-A and 2.15 g as Item 2-B. That's 0.65 g too much, where the stated scale errors allow 0.14 g.",
    "Dr. Sam Okafor is named on the transfer (p.\u{a0}18), but didn't sign.",
  ]
  methods = gaps.map(gap => gap.results.map(at => case.step(at).method).join(" "))
  expect methods == ["GC-MS", "GC-MS", "", "GC-MS", "FTIR LC-MS", "LC-MS"]
}

test "a parent that's left unsealed casts no doubt on the portion that was just taken" {
  var case = example()
  case.step(spot(0, 1)).seal_applied = ""
  gap = review(case)[0]
  expect gap.summary == "Nothing shows that Item 1 was sealed after the sampling (p.\u{a0}4)."
  expect gap.results == [spot(2, 2)]
}

// Item 7 is seized, tested and handed over, on pages 1 to 3.
fn short_case() -> Case {
  var case = build_signed([:run_test(0), :hand_over(1)])
  case.items[0].label = "7"
  for edit step in case.items[0].steps { step.page = "{step.id}" }
  case
}

test "a loss across a test says so if the amount used wasn't recorded" {
  var case = short_case()
  case.step(spot(0, 0)).weighed = grams("10")
  case.step(spot(0, 2)).weighed = grams("9")
  expect review(case)[0].summary
    == "Item 7 weighed 10 g (p.\u{a0}1), but it then weighed 9 g (p.\u{a0}3). "
      + "That's 1 g less, with no scale error to allow for. "
      + "What was taken at the test (p.\u{a0}2) has no recorded weight, so it isn't counted."

  // Once the item is weighed after the test, the loss can't be the test's.
  case.step(spot(0, 1)).left = grams("10")
  expect review(case)[0].summary.ends_with("with no scale error to allow for.")
}

test "a loss across a sampling says so if no portion of it is drawn" {
  var case = short_case()
  case.step(spot(0, 1)).kind = :sampling
  case.step(spot(0, 0)).weighed = grams("10")
  case.step(spot(0, 2)).weighed = grams("9")
  expect review(case)[0].summary.ends_with(
    "What was taken at the sampling (p.\u{a0}2) has no recorded weight, so it isn't counted."
  )
}

test "a loss is warned about across just the kinds of box that can take something out" {
  kind = each(Kind.seizure.followers())
  var case = build_signed([:hand_over(0)])
  _ = case.add_after(spot(0, 0), kind)
  case.step(spot(0, 0)).weighed = grams("10")
  case.step(spot(0, 2)).weighed = grams("9")
  expect review(case).any(gap => gap.summary.contains("has no recorded weight")) == kind.uses_up
}

test "a scale error that can't be read isn't passed off as none" {
  var case = short_case()
  case.step(spot(0, 0)).weighed = grams("10", "0.5 grams")
  case.step(spot(0, 1)).weighed = grams("9.9")
  expect review(case)[0].summary
    .ends_with("That's 0.1 g less, not counting a scale error that can't be read.")
  expect words.weights(case.step(spot(0, 0))) == "10 g ± “0.5 grams”"

  case.step(spot(0, 1)).weighed.error = "0.02"
  expect review(case)[0].summary
    .ends_with("the stated scale errors allow 0.02 g, not counting one that can't be read.")
}

test "a gap in weight says so whenever its scale errors couldn't be read" (seed: u32) {
  error = each("1%", "")
  var case = copy closely_weighed(seed)[0]
  for at in case.spots() {
    edit step = case.step(at)
    (step.weighed.error, step.used.error, step.left.error) = (error, error, error)
  }

  for gap in review(case) {
    if gap.finding.problem is :changed_weight(_) | :overweight(_) | :overweight_later(_) {
      expect gap.summary.contains("can't be read") == (error == "1%")
    }
  }
}

test "a receipt's weights show any scale error that was typed" (written: Written) {
  shown = words.weights(Step { id: 1, kind: :seizure, weighed: written })
  expect written.error.is_blank() or shown.contains("±")
}

test "a gain is called a gain" {
  var case = short_case()
  case.step(spot(0, 0)).weighed = grams("10")
  case.step(spot(0, 2)).weighed = grams("12.5")
  gap = review(case)[0]
  expect gap.title == "Unexplained gain" and gap.summary.contains("2.5 g more")
  expect questions(case, gap.finding)[1].text.ends_with("Where did the extra 2.5 g come from?")
}

// Each gap, with its box and the results downstream of it.
fn outline(case: Case) -> List<(Text, Spot, List<Spot>)> {
  review(case).map(gap => (gap.title, gap.finding.at, gap.results))
}

test "a test that uses up too much is downstream of that, and isn't cleared by a gain after it" {
  var case = weighed_along(grams("1"), [
    (:lab_test, grams("")),
    (:transfer, gross("7", packaging: grams("2"))),
  ])
  tested = spot(0, 1)
  case.step(tested).used = grams("2")
  expect outline(case)
    == [("Too much used up", tested, [tested]), ("Unexplained gain", spot(0, 2), [])]
  gaps = review(case)
  expect gaps[0].summary.contains("That's 1 g too much") and gaps[0].not_cleared == []
  expect gaps[1].summary.contains("That's 5 g more") and gaps[1].not_cleared == [tested]
}

test "a loss is counted from the nearest weighing, even a rough one, which clears a test before it" {
  case = weighed_along(grams("30", "0.01"), [
    (:lab_test, grams("")), (:transfer, grams("29", "5")), (:transfer, grams("20", "0.01")),
  ])
  expect outline(case) == [("Unexplained loss", spot(0, 3), [])]
  expect review(case)[0].summary
    .ends_with("That's 9 g less, where the stated scale errors allow 5.01 g.")
  expect is_clear(review(case), spot(0, 1))
}

test "an excess at a second sampling casts no doubt on the first portion" {
  var case = build_signed([:sample(0), :sample(1), :run_test(4), :run_test(3)])
  case.step(spot(0, 0)).weighed = grams("10")
  for portion in 1..=2 { case.step(spot(portion, 0)).weighed = grams("8") }
  expect outline(case) == [("Portions outweigh parent", spot(0, 2), [spot(2, 1)])]
  expect review(case)[0].summary.contains("That's 6 g too much")
  expect is_clear(review(case), spot(1, 1))
}

// Item 1 is seized at 10 g (p. 1), sampled (p. 2) and tested. Its portion 1-A is put down as
// `first`, and weighs 8 g at its own test (p. 5).
fn sampled_case(first: Written, left: Str) -> Case {
  var case = build_signed([:sample(0), :run_test(1), :run_test(3)])
  (case.items[0].label, case.items[1].label) = ("1", "1-A")
  for index, at in case.spots() { case.step(at).page = "{index + 1}" }
  case.step(spot(0, 0)).weighed = grams("10")
  case.step(spot(0, 1)).left = grams(left)
  case.step(spot(1, 0)).weighed = first
  case.step(spot(1, 1)).weighed = grams("8")
  case
}

test "a portion that's first weighed at the lab is added to what was left" {
  case = sampled_case(grams(""), "10")
  expect outline(case) == [
    ("Unexplained gain", spot(0, 1), [spot(0, 2), spot(1, 1)]),
    ("Missing weight", spot(1, 0), [spot(1, 1)]),
  ]
  expect review(case)[0].summary
    == "Item 1 weighed 10 g (p.\u{a0}1). Less the 8 g taken out, that leaves 2 g, but it then weighed "
      + "10 g (p.\u{a0}2). That's 8 g more, with no scale error to allow for. "
      + "What was taken out goes by later receipts: Item 1-A weighed 8 g (p.\u{a0}5)."
}

test "a rough first weight doesn't hide what a portion turned out to weigh" {
  case = sampled_case(grams("4", "4"), "2.1")
  expect outline(case) == [("Unexplained gain", spot(0, 1), [spot(0, 2), spot(1, 1)])]
  expect review(case)[0].summary.contains("That's 0.1 g more")
  expect outline(sampled_case(grams("4", "4"), "2")) == []
}

test "a gain that's flagged on the portion leaves its parent clear" {
  case = sampled_case(grams("1"), "9")
  expect outline(case) == [("Unexplained gain", spot(1, 1), [spot(1, 1)])]
  expect review(case)[0].summary.contains("That's 7 g more")
}

test "a gain that shows later is reported once, and not where another gap covers it" {
  var case = sampled_case(grams("4", "4"), "10")
  case.step(spot(0, 2)).weighed = grams("10")
  expect outline(case) == [("Unexplained gain", spot(0, 1), [spot(0, 2), spot(1, 1)])]

  case = sampled_case(grams("4", "4"), "11")
  expect review(case).size == 1 and review(case)[0].summary.contains("That's 1 g more")

  case = sampled_case(grams("6", "6"), "10")
  case.step(spot(1, 1)).weighed = grams("11")
  expect outline(case) == [("Portions outweigh parent", spot(0, 1), [spot(0, 2), spot(1, 1)])]
}

test "a portion's own gain doesn't excuse the one that was there before it" {
  var case = sampled_case(grams(""), "10")
  case.step(spot(1, 1)).left = grams(each("9", "50"))
  gains = review(case).filter(gap => gap.title == "Unexplained gain")
  expect gains.map(gap => gap.finding.at) == [spot(0, 1), spot(1, 1)]
  expect gains[0].summary.contains("That's 8 g more")
}

test "a loss is still judged by the portions' first weights" {
  gaps = review(sampled_case(grams(""), "2"))
  expect gaps.map(gap => gap.title) == ["Unexplained loss", "Missing weight"]
  expect gaps[0].summary.contains("That's 8 g less")
}

test "a gain cites each later receipt that its portion is counted by" {
  var case = sampled_case(grams(""), "10")
  (case.step(spot(1, 1)).weighed, case.step(spot(1, 1)).used) = (grams(""), grams("1"))
  _ = case.add_after(spot(1, 1), :sampling)
  _ = case.add_portion(spot(1, 2))
  case.items[2].label = "1-A-1"
  (case.step(spot(1, 2)).page, case.step(spot(1, 2)).left) = ("6", grams("4", "0.5"))
  (case.step(spot(2, 0)).page, case.step(spot(2, 0)).weighed) = ("7", grams("2"))
  gap = review(case)[0]
  expect gap.summary.ends_with(
    "That's 7 g more, where the stated scale errors allow 0.5 g. What was taken out goes by later "
      + "receipts: a test of Item 1-A used 1 g (p.\u{a0}5), Item 1-A-1 weighed 2 g (p.\u{a0}7) and "
      + "Item 1-A weighed 4 g (p.\u{a0}6)."
  )
  expect gap.finding.receipts().map(at => case.step(at).page).join(" ") == "1 2 5 7 6"
  expect questions(case, gap.finding)[1].text
    .ends_with("where the other records leave 3 g. Where did the extra 7 g come from?")
}

test "dates out of order and lapses in the seal cite the right receipts" {
  var case = short_case()
  case.step(spot(0, 2)).when = case.step(spot(0, 0)).when
  case.step(spot(0, 2)).seal_found = ""
  case.step(spot(0, 2)).is_seal_broken = true
  expect review(case).map(gap => gap.summary) == [
    "Item 7 reaches the transfer (p.\u{a0}3) on Jan 1, 1970, 09:00, but only after the test (p.\u{a0}2), which is dated Jan 2, 1970, 09:00.",
    "The seal on Item 7 was found broken at the transfer (p.\u{a0}3).",
    "Item 7 bore seal S1 after the test (p.\u{a0}2), but the transfer (p.\u{a0}3) doesn't say what seal was found.",
  ]
}

// Item 7 is sealed as A-1001, resealed as Ann hands it to Bo (p. 2), and then tested.
fn resealed_case(new_seal: Str, found_at_test: Str) -> Case {
  var case = build_signed([:hand_over(0), :run_test(1)])
  case.items[0].label = "7"
  case.step(spot(0, 0)).seal_applied = "A-1001"
  edit transfer = case.step(spot(0, 1))
  (transfer.page, transfer.keeper.name) = ("2", "Bo")
  (transfer.seal_found, transfer.seal_applied) = ("A-1001", new_seal)
  edit tested = case.step(spot(0, 2))
  (tested.keeper.name, tested.seal_found) = ("Bo", found_at_test)
  case
}

test "a new seal that's half read is a gap at its transfer, whatever the next box finds" {
  case = resealed_case("A-20??", each("A-1001", "A-2044", ""))
  expect outline(case) == [("Unreadable seal", spot(0, 1), [spot(0, 2)])]
  gap = review(case)[0]
  expect gap.summary
    == "Item 7 was resealed as “A-20??” at the transfer (p.\u{a0}2), which can't be read as a seal number."

  text = "Item 7 is recorded as resealed at the transfer (p.\u{a0}2), as “A-20??”. "
    + "Who resealed it, why, and under what number?"
  expect questions(case, gap.finding).map(it => (it.witness.name, it.text))
    == [("Ann", text), ("Bo", text)]
}

test "any other blank means that the item wasn't resealed" {
  expect outline(resealed_case("N/A", "A-1001")) == []
  expect outline(resealed_case("N/A", "A-2044")) == [("Changed seal", spot(0, 2), [spot(0, 2)])]
}

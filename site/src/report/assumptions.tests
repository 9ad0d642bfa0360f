import ../rules/helpers {
  Edit, Scribble, build_signed, closely_packed, scribbled, grams, gross, numbered, spot,
  weighed_along,
}
import ../rules/weight { Written }
import ./questions { about_packaging }
import ./review { Gap, review }

fn gaps_in(case: Case) -> List<(Text, Spot)> {
  review(case).map(gap => (gap.title, gap.finding.at))
}

// Each assumption, as the gap that there would be, its box, and what's assumed.
fn assumed_in(case: Case) -> List<(Text, Spot, Text)> {
  assumptions(case).map(it => (it.title, it.finding.at, it.assumed))
}

test "a loss from a gross weight is an assumption, and a gain is a gap" {
  lighter = weighed_along(gross("31.2"), [(:lab_test, grams("27.9"))])
  expect gaps_in(lighter) == []
  expect assumed_in(lighter)
    == [("Unexplained loss", spot(0, 1), "3.3 g is put down to packaging.")]
  heavier = weighed_along(gross("31.2"), [(:lab_test, grams("32"))])
  expect gaps_in(heavier) == [("Unexplained gain", spot(0, 1))] and assumed_in(heavier) == []
}

test "packaging that was weighed is no assumption, unless its weight counts as not given" {
  seized = gross("31.2", "0.1", packaging: grams("2.0", "0.1"))
  expect assumed_in(weighed_along(seized, [(:lab_test, grams(each("29.0", "28.9")))])) == []
  case =
    weighed_along(gross("31.2", "0.1", packaging: grams("40", "0.1")), [(:lab_test, grams("29.0"))])
  expect gaps_in(case) == [("Unreadable weight", spot(0, 0))]
  expect assumed_in(case) == [("Unexplained loss", spot(0, 1), "2.2 g is put down to packaging.")]
}

test "a loss from one package is a gap, and only an assumption once it's been resealed" {
  var case = weighed_along(gross("31.2"), [(:transfer, grams("")), (:transfer, gross("28"))])
  (first, second) = (spot(0, 1), spot(0, 2))
  case.step(second).seal_applied = each("", "S2")
  expect gaps_in(case) == [("Unexplained loss", second)] and assumed_in(case) == []
  expect review(case)[0].summary.contains("That's 3.2 g less")

  (case.step(first).seal_applied, case.step(second).seal_found) = ("S3", "S3")
  expect gaps_in(case) == []
  expect assumed_in(case) == [("Unexplained loss", second, "3.2 g is put down to packaging.")]
  case.step(first).seal_applied = "not legible"
  expect gaps_in(case) == [("Unreadable seal", first)]
  expect assumed_in(case) == [("Unexplained loss", second, "3.2 g is put down to packaging.")]
}

test "a result that the gap wouldn't have cleared cites the assumption" {
  case = weighed_along(grams("27.9"), [(:lab_test, grams("")), (:transfer, gross("36"))])
  expect gaps_in(case) == []
  expect cited_by(assumptions(case), spot(0, 1)).map(it => it.assumed)
    == ["8.1 g is put down to packaging."]
}

test "a gross portion's excess is an assumption until a later weighing bears it out" {
  var case = numbered(build_signed([:sample(0), :run_test(2)]))
  (sampling, tested) = (spot(0, 1), spot(1, 1))
  (case.step(spot(0, 0)).weighed, case.step(spot(1, 0)).weighed) = (grams("10"), gross("12"))
  case.step(tested).weighed = grams("1")
  expect gaps_in(case) == []
    and assumed_in(case) == [
      ("Portions outweigh parent", sampling, "2 g is put down to packaging."),
      ("Unexplained loss", tested, "11 g is put down to packaging."),
    ]
  expect assumptions(case)[0].summary.contains("12 g gross as Item 2. That's 2 g too much")

  case.step(tested).weighed = grams("11")
  expect gaps_in(case) == [("Portions outweigh parent", sampling)]
  expect review(case)[0].summary.contains("That's 1 g too much")
    and review(case)[0].results == [tested]
  expect assumed_in(case) == [("Unexplained loss", tested, "1 g is put down to packaging.")]
}

test "a loss whose box depends on what the packaging weighed is only an assumption" {
  var case = numbered(build_signed([:sample(0), :run_test(2)]))
  tested = spot(1, 1)
  (case.step(spot(0, 0)).weighed, case.step(spot(0, 1)).left) = (grams("100"), grams("40"))
  (case.step(spot(1, 0)).weighed, case.step(tested).weighed) = (gross("60"), grams("2"))
  expect gaps_in(case) == []
  expect assumed_in(case) == [("Unexplained loss", tested, "58 g is put down to packaging.")]
  expect cited_by(assumptions(case), tested) == assumptions(case)
}

test "a gap at a box's other weighing doesn't stand in for the one that's closed" {
  var case = weighed_along(gross("31.2"), [(:lab_test, grams("27.9"))])
  case.step(spot(0, 1)).left = grams("20")
  expect gaps_in(case) == [("Unexplained loss", spot(0, 1))]
  expect assumed_in(case) == [("Unexplained loss", spot(0, 1), "3.3 g is put down to packaging.")]
}

test "just those who recorded the gross weights that are involved are asked" {
  var case = numbered(build_signed([:hand_over(0), :sample(1)]))
  case.step(spot(0, 0)).weighed = gross("10")
  (case.step(spot(0, 1)).weighed, case.step(spot(0, 1)).keeper.name) = (gross("10"), "Bo")
  (case.step(spot(0, 2)).left, case.step(spot(0, 2)).keeper.name) = (grams("5"), "Bo")
  case.step(spot(1, 0)).weighed = gross("2")
  expect about_packaging(case, assumptions(case)[0].finding).map(it => (it.witness.name, it.text))
    == [
      (
        "Bo",
        "Item 1 is recorded at 10 g gross (p.\u{a0}2) in your hands. What did the packaging weigh?",
      ),
      (
        "Bo",
        "Item 2 is recorded at 2 g gross (p.\u{a0}4) in your hands. What did the packaging weigh?",
      ),
    ]
}

// A gap's kind, box and weighing, where each excess is of one kind.
fn mark_of(gap: Gap) -> Text {
  weighing = if gap.finding.problem is :changed_weight(change) {
    change.now.source == :left
  } else {
    false
  }

  kind = gap.title.replace("Too much used up", "Portions outweigh parent")
  "{kind} {gap.finding.at.item} {gap.finding.at.position} {weighing}"
}

fn unmark(edit written: Written) {
  is_given = written.gross?.packaging.to_int() is some(packaging)
    and written.amount.to_int() is some(amount)
    and packaging <= amount
  if not is_given { written.gross = none }
}

fn lists_what_is_closed(case: Case) {
  var plain = Case { items: case.items }
  for at in plain.spots() {
    unmark(edit plain.step(at).weighed)
    unmark(edit plain.step(at).left)
  }

  left = review(case).map(gap => mark_of(gap))
  closed = review(plain).filter(gap => not left.has(mark_of(gap)))
  expect assumptions(case).map(it => (it.title, it.finding.at, it.results))
    == closed.map(gap => (gap.title, gap.finding.at, gap.not_cleared + gap.results))
}

test "each gap that marks close is an assumption, about which someone is asked" (seed: u32) {
  for case in closely_packed(seed) {
    lists_what_is_closed(case)
    for it in assumptions(case) { expect not about_packaging(case, it.finding).is_empty() }
  }
}

test "each gap that a join closes is an assumption" (edits: List<Edit>, scribbles: List<Scribble>) {
  var case = scribbled(edits, scribbles.map(it => Scribble { ..it, day: it.weighed % 2 }))
  case.people.join("Ann", "Bo")
  lists_what_is_closed(case)
  expect assumptions(case).all(it => it.assumed.contains("“Ann”") and it.assumed.contains("“Bo”"))
}

import ../case_file { example }
import ../rules/helpers { Edit, Scribble, build_signed, grams, scribble_on, signed, spot }
import ./review { review }

fn gaps_by_witness(case: Case) -> List<(Text, List<Int>)> {
  witnesses(case, review(case))
    .map(witness => (witness.name, witness.lines.flat_map(line => line.gaps)))
}

test "each witness is asked about the gaps on either side of them" {
  expect gaps_by_witness(example()) == [
    ("Tom Whitlock", [1, 3]),
    ("Det. Luis Ortega", [1]),
    ("Ofc. Dana Reyes", [2, 5]),
    ("Priya Nair", [2, 3, 5, 6]),
    ("Dr. Sam Okafor", [4, 4, 6]),
  ]
}

test "a witness whose name is typed two ways is listed once" {
  var case = example()
  case.step(spot(0, 5)).keeper.name = "TOM  WHITLOCK"
  expect gaps_by_witness(case) == gaps_by_witness(example())
}

test "joined names share a heading, which only gives names that are on the receipts" {
  var case = example()
  case.step(spot(0, 5)).keeper.name = "Whitlock"
  case.people.join("T. Whitlock", "Whitlock")
  case.people.join("Whitlock", "Tom Whitlock")
  first = witnesses(case, review(case))[0]
  expect first.heading() == "Whitlock (also written “Tom Whitlock”)"
  expect first.lines.flat_map(line => line.gaps) == [1, 3] and gaps_by_witness(case).size == 5
}

test "nobody is picked to answer for a receipt that has no name" {
  var case = example()
  case.step(spot(5, 2)).keeper.name = ""
  text = "For Item 2-B, nobody is named under “Tested by” on the test (p.\u{a0}22). Who was it, and what record shows that?"
  expect witnesses(case, review(case)).last()
    == Witness { name: stand_in, lines: [Line { text, gaps: [7] }] }
}

test "every gap raises a question, and only people on the receipts are asked" (
  edits: List<Edit>,
  scribbles: List<Scribble>,
) {
  var case = build_signed(edits + [:sample(0)])
  for scribble in scribbles { _ = scribble_on(edit case, scribble) }
  found = gaps_by_witness(case)
  expect Set.of(found.flat_map(((_, numbers)) => numbers)).size == review(case).size
  expect found.all(((name, _)) => name is "Ann" | "Bo" or name == stand_in)
}

// Ann takes a portion, and hands it to Bo, who tests it.
fn portion_for_bo() -> Case {
  var case = build_signed([:sample(0), :hand_over(2), :run_test(3)])
  case.step(spot(1, 1)).keeper = signed("Bo")
  case.step(spot(1, 2)).keeper = signed("Bo")
  case
}

test "whoever took a portion answers for what its box says" {
  var case = portion_for_bo()
  case.step(spot(1, 0)).seal_applied = "S2"
  expect gaps_by_witness(case) == [("Ann", [1]), ("Bo", [1])]

  case.step(spot(1, 0)).seal_applied = ""
  expect gaps_by_witness(case) == [("Ann", [1])]

  case = portion_for_bo()
  case.step(spot(0, 0)).weighed = grams("10")
  case.step(spot(1, 0)).weighed = grams("2")
  case.step(spot(1, 2)).weighed = grams("1")
  expect gaps_by_witness(case) == [("Ann", [1]), ("Bo", [1])]
}

test "both receipts' keepers are asked about dates that are out of order" {
  var case = portion_for_bo()
  case.step(spot(1, 1)).when = case.step(spot(0, 0)).when
  expect gaps_by_witness(case) == [("Ann", [1]), ("Bo", [1])]
}

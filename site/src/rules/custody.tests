import time
import ../report/review { review }
import ./helpers { Edit, Scribble, build_signed, problems_in, scribbled, signed, spot }

test "complete paperwork has no findings" (edits: List<Edit>) {
  expect problems_in(build_signed(edits)) == []
}

test "a blank time or signature is flagged, though the steps around it are complete" {
  var case = build_signed([:hand_over(0), :hand_over(1)])
  at = spot(0, 1)
  case.step(at).when.clock = none
  case.step(at).giver.has_signed = false
  case.step(at).keeper.name = " "
  expect problems_in(case)
    == [(at, :missing_time), (at, :missing_signature(:giver)), (at, :missing_signature(:keeper))]
}

test "an item that turns up in other hands lacks a handover, which is reported once" {
  var case = build_signed([:run_test(0), :hand_over(1)])
  case.step(spot(0, 1)).keeper = signed("Bo")
  case.step(spot(0, 2)).giver = signed("Bo")
  expect problems_in(case) == [(spot(0, 1), :missing_handover(spot(0, 0)))]
}

test "a middle initial doesn't turn one person into another" {
  var case = build_signed([:run_test(0)])
  case.step(spot(0, 0)).keeper = signed("Paul A. Smith")
  case.step(spot(0, 1)).keeper = signed("Paula Smith")
  expect problems_in(case) == [(spot(0, 1), :missing_handover(spot(0, 0)))]
}

test "a portion starts in the hands of whoever took it" {
  var case = build_signed([:sample(0), :run_test(2)])
  case.step(spot(1, 1)).keeper = signed("Bo")
  expect problems_in(case) == [(spot(1, 1), :missing_handover(spot(0, 1)))]
}

test "an unnamed analyst doesn't hide a missing handover" {
  var case = build_signed([:run_test(0), :hand_over(1)])
  case.step(spot(0, 1)).keeper.name = ""
  case.step(spot(0, 2)).giver = signed("Bo")
  expect problems_in(case).has((spot(0, 2), :missing_handover(spot(0, 0))))
}

test "an undated step doesn't hide dates that run backward" {
  var case = build_signed([:hand_over(0), :hand_over(1), :hand_over(2)])
  case.step(spot(0, 2)).when.date = none
  case.step(spot(0, 3)).when = case.step(spot(0, 0)).when
  expect problems_in(case) == [(spot(0, 2), :missing_time), (spot(0, 3), :out_of_order(spot(0, 1)))]
}

test "a transfer to an unnamed person lacks a signature, and not a handover" {
  var case = build_signed([:hand_over(0), :run_test(1)])
  case.step(spot(0, 1)).keeper.name = ""
  case.step(spot(0, 2)).keeper = signed("Bo")
  expect problems_in(case) == [(spot(0, 1), :missing_signature(:keeper))]
}

test "two notes that a name is missing make neither a signature nor a handover" {
  var case = build_signed([:hand_over(0), :hand_over(1)])
  (first, second) = (spot(0, 1), spot(0, 2))
  nobody = signed(each("Not recorded", "unk", "NA"))
  case.step(first).keeper = nobody
  case.step(second).giver = nobody
  expect problems_in(case)
    == [(first, :missing_signature(:keeper)), (second, :missing_signature(:giver))]
}

test "a name that's partly unread makes neither a signature nor a handover" {
  var case = build_signed([:hand_over(0), :hand_over(1)])
  (first, second) = (spot(0, 1), spot(0, 2))
  somebody =
    signed(each("Ofc. [illegible]", "signature not legible", "unknown officer", "Det. ???"))
  case.step(first).keeper = somebody
  case.step(second).giver = somebody
  expect problems_in(case)
    == [(first, :missing_signature(:keeper)), (second, :missing_signature(:giver))]
  expect review(case)[0].summary
    == "“{somebody.name}” under “Received by” on the transfer (no page) can't be taken for a name."
}

test "after a date that goes back, a box is held to the nearer date, and is in doubt all the same" {
  var case = build_signed([:hand_over(0), :run_test(1)])
  for position, date in ["2026-03-10", "2026-03-05", "2026-03-07"] {
    case.step(spot(0, position)).when.date = time.Date.parse(date)
  }

  expect problems_in(case) == [(spot(0, 1), :out_of_order(spot(0, 0)))]
  expect review(case)[0].results == [spot(0, 2)]
}

test "a portion can't be tested before it was taken" {
  var case = build_signed([:sample(0), :run_test(2)])
  case.step(spot(1, 1)).when = case.step(spot(0, 0)).when
  expect problems_in(case) == [(spot(1, 1), :out_of_order(spot(0, 1)))]
}

// Follows an item forward, with the step that last named who has it, and lists each step that
// begins in other hands.
fn unexplained_hands(case: Case, item: Int, first_named: Spot?) -> List<(Spot, Problem)> {
  var named = first_named, found = List<(Spot, Problem)>()
  for position, step in case.items[item].steps {
    at = spot(item, position)
    holder = if step.kind == :transfer { step.giver.name } else { step.keeper.name }
    if named is some(last) and holder is "Ann" | "Bo" and holder != case.step(last).keeper.name {
      found.push((at, :missing_handover(last)))
    }

    if step.keeper.name is "Ann" | "Bo" {
      named = at
    } else if step.kind == :transfer {
      named = none
    }

    for portion in case.portions(at) { found += unexplained_hands(case, portion, named) }
  }

  found
}

test "handovers are missed just where following each item forward says" (
  edits: List<Edit>,
  scribbles: List<Scribble>,
) {
  case = scribbled(edits, scribbles)
  expected = case.seizures().flat_map(item => unexplained_hands(case, item, none))
  expect problems_in(case).filter(((_, problem)) => problem is :missing_handover(_))
    == expected.sorted_by(((at, _)) => (at.item, at.position))
}

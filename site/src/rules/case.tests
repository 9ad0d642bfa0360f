import ./helpers { Edit, build, spot }

fn shape(case: Case) -> List<Text> {
  case.items.map(item => item.steps.map(step => step.kind.name).join(" "))
}

test "a portion stays with its sampling when steps are added or moved" {
  case = build([:sample(0), :hand_over(0), :run_test(2), :swap(2)])
  expect shape(case) == ["seizure transfer lab_test sampling", "portion"]
  expect case.origin(1) == spot(0, 3) and case.portions(spot(0, 3)) == [1]
  expect case.history(spot(1, 0)) == [spot(0, 3), spot(0, 2), spot(0, 1), spot(0, 0)]
}

test "removing a sampling removes its portions and theirs, and nothing else" {
  var case = build([:sample(0), :sample(2), :seize, :sample(1)])
  expect case.items.size == 5
  case.remove(spot(0, 1))
  expect shape(case) == ["seizure sampling", "seizure", "portion"]
  expect case.origin(2) == spot(0, 1)
}

test "deleting a box takes just what came from it, and changes no other" (
  edits: List<Edit>,
  pick: u8,
) {
  case = build(edits + [:sample(0), :sample(pick)])
  gone = case.spots()[Int(pick) % case.spots().size]
  kept = case.spots().filter(
    at => at != gone
      and not (case.history(at) + [at]).any(
        it => it.position == 0 and (it == gone or case.origin(it.item) == gone)
      )
  )

  var rest = copy case
  rest.remove(gone)
  expect rest.spots().map(at => copy rest.step(at)) == kept.map(at => copy case.step(at))
}

test "any edits leave a case well formed" (edits: List<Edit>) {
  expect build(edits).is_well_formed()
}

test "a shape that no edits could make isn't well formed" {
  var case = build([:sample(0), :hand_over(2)])
  match each(0..6) {
    0 => case.items[1].steps.clear()
    1 => case.items[1].steps[1].id = 1
    2 => case.items[1].taken_at = each(1, 3, 99)
    3 => case.items[0].steps.reverse()
    4 => case.items[1].steps[0].keeper.name = "Hidden"
    else => case.items.reverse()
  }

  expect not case.is_well_formed()
}

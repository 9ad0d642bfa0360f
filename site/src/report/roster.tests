import ../rules/helpers { build_signed, numbered, spot }

test "the roster groups the case's names, with their pages, and neither lists a lookalike twice" {
  var case = numbered(build_signed([:run_test(0), :run_test(0), :run_test(0), :run_test(0)]))
  for position, name in [" Ann Lee", "Bo", "ANN LEE", "unk", "Ann\u{a0}Lee"] {
    case.step(spot(0, position)).keeper.name = name
  }

  expect case.names() == ["Ann Lee", "Bo", "ANN LEE"]
  expect Roster(case).names.values() == [
    Name { typed: ["Ann Lee", "ANN LEE"], pages: ["p.\u{a0}1", "p.\u{a0}3", "p.\u{a0}5"] },
    Name { typed: ["Bo"], pages: ["p.\u{a0}2"] },
  ]
}

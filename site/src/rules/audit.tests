import ./helpers { Edit, Scribble, build_signed, scribble_on }
import ./reach { reaches }
import ./weight { Written }

test "no gap's doubt starts before it or beside it" (edits: List<Edit>, scribbles: List<Scribble>) {
  var case = build_signed(edits + [:sample(0)])
  for scribble in scribbles { _ = scribble_on(edit case, scribble) }
  for finding in audit(case) {
    expect not finding.starts.is_empty()
    expect finding.starts.all(start => reaches(case, finding.at, start))
  }
}

// Weights are left out, since a portion's weight rightly bears on the sampling that it came from.
test "one bad receipt casts doubt only on what follows it" (edits: List<Edit>, scribble: Scribble) {
  var case = build_signed(edits + [:sample(0)])
  at = scribble_on(edit case, scribble)
  case.step(at).weighed = Written {}
  case.step(at).left = Written {}
  expect audit(case).all(finding => finding.starts.all(start => reaches(case, at, start)))
}

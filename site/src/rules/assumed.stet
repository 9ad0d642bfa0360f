// Finds the gaps that are only closed by what someone has assumed.
import ./audit { audit }
import ./case { Case }
import ./finding { Finding }
import ./people { People }

// The case as it would be if no names were joined.
pub fn at_face_value(case: Case) -> Case { Case { ..case, people: People {} } }

// The gaps that the case would have at face value, where it has none of their kind.
pub fn closed_gaps(case: Case) -> List<Finding> {
  plain = at_face_value(case)
  if plain == case { return [] }
  left = audit(case)
  audit(plain).filter(finding => not left.any(other => are_alike(finding, other)))
}

// Whether two gaps are of one kind, at one box and weighing.
fn are_alike(one: Finding, other: Finding) -> Bool {
  one.at == other.at and one.problem == other.problem
}

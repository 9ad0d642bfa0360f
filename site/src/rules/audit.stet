// Runs every check on every step.
import ./balance
import ./case { Case, Spot }
import ./custody
import ./finding { Finding }
import ./seals
import ./weighing

pub fn audit(case: Case) -> List<Finding> {
  var found = case.spots().flat_map(spot => findings_at(case, spot)) + weighing.findings(case)
  found.sort_by(finding => (finding.at.item, finding.at.position))
  found
}

fn findings_at(case: Case, spot: Spot) -> List<Finding> {
  step = case.step(spot)
  var problems = custody.problems(case, spot)

  // A portion is dated and signed for on its sampling's receipt.
  if step.kind != :portion { problems += custody.blanks(step) }
  problems.map(problem => Finding(spot, problem))
    + seals.findings(case, spot)
    + balance.blanks(case, spot)
}

// Runs every check on every step.
import ./balance
import ./case { Case, Spot }
import ./custody
import ./excess { excesses }
import ./finding { Finding, Problem }
import ./ledger { first_weights, ledger }
import ./seals
import ./step { Signer, Step, is_filled_in }
import ./weighing

pub fn audit(case: Case) -> List<Finding> {
  // Whatever else the case holds, a blank on a receipt is in the list that the page shows.
  claim every spot: Spot {
    if case.has(spot) { flags_blanks(result, spot, case.step(spot)) }
  }

  // So is every excess in every item's ledger.
  claim every item in 0..case.items.size {
    weighing.flags_excesses(result, excesses(ledger(case, item, first_weights(case))))
  }

  var found = case.spots().flat_map(spot => findings_at(case, spot)) + weighing.findings(case)
  found.sort_by(finding => (finding.at.item, finding.at.position))
  found
}

spec fn flags_blanks(found: [Finding], spot: Spot, step: Step) -> Bool {
  if step.kind == :portion { return true }
  (step.when.date is not none and step.when.clock is not none or flags(found, spot, :missing_time))
    and (is_signature(step.keeper) or flags(found, spot, :missing_signature(:keeper)))
    and (is_signature(step.giver)
      or step.kind != :transfer
      or flags(found, spot, :missing_signature(:giver)))
}

// A tick with no name beside it is nobody's signature.
spec fn is_signature(signer: Signer) -> Bool { signer.has_signed and is_filled_in(signer.name) }

spec fn flags(found: [Finding], spot: Spot, problem: Problem) -> Bool {
  any finding in found { finding.at == spot and finding.problem == problem }
}

fn findings_at(case: Case, spot: Spot) -> List<Finding> {
  require case.has(spot)
  claim flags_blanks(result, spot, case.step(spot))

  step = case.step(spot)
  var problems = custody.problems(case, spot)

  // A portion is dated and signed for on its sampling's receipt.
  if step.kind != :portion { problems += custody.blanks(step) }
  problems.map(problem => Finding(spot, problem))
    + seals.findings(case, spot)
    + balance.blanks(case, spot)
}

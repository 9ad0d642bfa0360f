// Checks of who had an item, and when.
import ./case { Case, Spot }
import ./finding { Problem }
import ./step { Signer, Step }

pub fn problems(case: Case, spot: Spot) -> List<Problem> {
  var found = List<Problem>()
  if other_keeper(case, spot) is some(last) { found.push(:missing_handover(last)) }
  if later_predecessor(case, spot) is some(last) { found.push(:out_of_order(last)) }
  found
}

// This sees one receipt alone, so no other can make up for what it lacks.
pub fn blanks(step: Step) -> List<Problem> {
  claim result.has(:missing_time) == (step.when.date is none or step.when.clock is none)
  claim result.has(:missing_signature(:keeper)) == not is_signed(step.keeper)
  claim result.has(:missing_signature(:giver))
    == (step.kind == :transfer and not is_signed(step.giver))

  var found = List<Problem>()
  if not step.when.is_complete() { found.push(:missing_time) }
  if step.kind == :transfer and not is_signed(step.giver) { found.push(:missing_signature(:giver)) }
  if not is_signed(step.keeper) { found.push(:missing_signature(:keeper)) }
  found
}

fn is_signed(signer: Signer) -> Bool { signer.has_signed and signer.is_named() }

// The step that last put the item in someone's hands, if this step begins in someone else's.
fn other_keeper(case: Case, spot: Spot) -> Spot? {
  holder = case.step(spot).first_holder()
  if not holder.is_named() { return none }

  for earlier in case.history(spot) {
    step = case.step(earlier)
    if step.keeper.is_same_person(holder) { return none }
    if step.keeper.is_named() { return earlier }

    // A transfer to nobody in particular has its own finding, and may have been to this holder.
    if step.kind == :transfer { return none }
  }

  none
}

// The nearest step that comes first in the diagram, though its receipt is dated later.
fn later_predecessor(case: Case, spot: Spot) -> Spot? {
  claim if result is some(last) { case.step(spot).when.is_before(case.step(last).when) }

  when = case.step(spot).when
  for earlier in case.history(spot) {
    if when.is_before(case.step(earlier).when) { return earlier }
    if case.step(earlier).when.is_before(when) { return none }
  }

  none
}

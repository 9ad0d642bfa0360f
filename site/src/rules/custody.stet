// Checks of who had an item, and when.
import ./case { Case, Spot }
import ./finding { Problem }
import ./reach { reach_carries_on, reaches }
import ./step { Signer, Step }

pub fn problems(case: Case, spot: Spot) -> List<Problem> {
  require case.has(spot)
  claim result.any(problem => problem is :out_of_order(_)) or is_reported_earlier(case, spot)
  claim every problem in result {
    problem is :missing_handover(_)
      or problem is :out_of_order(last) and runs_backward(case, last, spot)
  }

  var found = List<Problem>()
  if other_keeper(case, spot) is some(last) { found.push(:missing_handover(last)) }
  if later_predecessor(case, spot) is some(last) { found.push(:out_of_order(last)) }
  found
}

// This sees one receipt alone, so no other can make up for what it lacks.
pub fn blanks(step: Step) -> List<Problem> {
  claim result.has(:missing_time) == (step.when.date is none or step.when.clock is none)
  claim result.has(:missing_signature(:keeper)) == not is_signed(step.keeper)
  claim result.has(:missing_signature(:giver))
    == (step.kind == :transfer and not is_signed(step.giver))

  var found = List<Problem>()
  if not step.when.is_complete() { found.push(:missing_time) }
  if step.kind == :transfer and not is_signed(step.giver) { found.push(:missing_signature(:giver)) }
  if not is_signed(step.keeper) { found.push(:missing_signature(:keeper)) }
  found
}

fn is_signed(signer: Signer) -> Bool { signer.has_signed and signer.is_named() }

// The step that last put the item in someone's hands, if this step begins in someone else's.
fn other_keeper(case: Case, spot: Spot) -> Spot? {
  holder = case.step(spot).first_holder()
  if not holder.is_named() { return none }

  for earlier in case.history(spot) {
    step = case.step(earlier)
    if case.people.are_one(step.keeper, holder) { return none }
    if step.keeper.is_named() { return earlier }

    // A transfer to nobody in particular has its own finding, and may have been to this holder.
    if step.kind == :transfer { return none }
  }

  none
}

// The nearest step that comes first in the diagram, though its receipt is dated later. The search
// ends at a step that's dated earlier, since any fault behind that one has been reported already.
fn later_predecessor(case: Case, spot: Spot) -> Spot? {
  require case.has(spot)
  claim match result {
    some(last) => runs_backward(case, last, spot)
    none => is_reported_earlier(case, spot)
  }

  when = case.step(spot).when
  var at = spot
  while case.previous(at) is some(earlier) {
    invariant every from: Spot {
      if runs_backward(case, from, spot) { from != at and reaches(case, from, at) }
    }

    proof steps_back(case, earlier, at, spot)
    if when.is_before(case.step(earlier).when) { return earlier }
    if case.step(earlier).when.is_before(when) { return none }
    at = earlier
  }

  none
}

// Whether one step leads to another that's dated before it.
pub spec fn runs_backward(case: Case, from: Spot, to: Spot) -> Bool {
  require case.has(to)

  case.has(from) and reaches(case, from, to) and case.step(to).when.is_before(case.step(from).when)
}

// Whether any dates that run backward to this step already do so to one on the way.
pub spec fn is_reported_earlier(case: Case, to: Spot) -> Bool {
  require case.has(to)

  every from: Spot {
    if runs_backward(case, from, to) {
      any middle: Spot {
        case.has(middle)
          and middle != to
          and reaches(case, middle, to)
          and runs_backward(case, from, middle)
      }
    }
  }
}

proof fn steps_back(case: Case, earlier: Spot, at: Spot, spot: Spot) {
  require case.has(at)
    and case.has(spot)
    and case.previous(at) == earlier
    and reaches(case, at, spot)
  claim case.has(earlier) and earlier != spot and reaches(case, earlier, spot)
  claim every from: Spot {
    if case.has(from) and from != at and reaches(case, from, at) { reaches(case, from, earlier) }
  }

  reach_carries_on(case, earlier, at, spot)
}

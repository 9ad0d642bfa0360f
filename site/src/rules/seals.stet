// Checks that an item's package stayed closed from one receipt to the next.
import ./case { Case, Spot }
import ./finding { Finding, is_placed }
import ./people { People }
import ./step { Step }
import ./typed_text { is_filled_in, is_same_seal }

pub fn findings(case: Case, spot: Spot) -> List<Finding> {
  require case.has(spot)
  claim every finding in result {
    finding.at == spot
      and is_placed(finding, case)
      and finding.problem is :broken_seal
        | :unrecorded_seal(_)
        | :changed_seal(_)
        | :unreadable_seal
        | :left_unsealed
  }

  step = case.step(spot)
  var found = List<Finding>()
  if step.is_seal_broken { found.push(Finding(spot, :broken_seal)) }
  if last_sealed(case, spot) is some(last) {
    if not is_filled_in(step.seal_found) {
      found.push(Finding(spot, :unrecorded_seal(last)))
    } else if not is_same_seal(step.seal_found, case.step(last).final_seal()) {
      found.push(Finding(spot, :changed_seal(last)))
    }
  }

  if step.has_unreadable_seal() { found.push(Finding(spot, :unreadable_seal)) }

  // The doubt starts at the next step, since this one's result and portions came before the lapse.
  if is_left_unsealed(case, spot) {
    found.push(Finding { at: spot, problem: :left_unsealed, starts: [spot.next()] })
  }

  found
}

// The latest earlier step to give the number of the seal that should still be on the item.
fn last_sealed(case: Case, spot: Spot) -> Spot? {
  for position in reverse 0..spot.position {
    earlier = Spot { ..spot, position }
    if is_filled_in(case.step(earlier).final_seal()) { return earlier }
    if case.step(earlier).ends_old_seal() { return none }
  }

  none
}

fn is_left_unsealed(case: Case, spot: Spot) -> Bool {
  step = case.step(spot)
  is_open = step.kind.leaves_open and not is_filled_in(step.seal_applied)
  if not is_open or not case.has(spot.next()) { return false }
  not is_one_sitting(case.people, case.step(case.signed_at(spot)), case.step(spot.next()))
    or finds_a_new_seal(case, spot.next())
}

// Each worksheet of one sitting may repeat a seal from the last receipt to give one. Any other
// number was put on with no record, unless it may be a new seal that couldn't be read.
fn finds_a_new_seal(case: Case, spot: Spot) -> Bool {
  found = case.step(spot).seal_found
  if not is_filled_in(found) { return false }
  for earlier in case.history(spot) {
    step = case.step(earlier)
    if step.has_unreadable_seal() { return false }
    seals = [step.seal_found, step.seal_applied].filter(seal => is_filled_in(seal))
    if not seals.is_empty() { return not seals.any(seal => is_same_seal(seal, found)) }
  }

  true
}

// Someone who goes on to sample or test an item on the same day needn't seal it in between.
fn is_one_sitting(people: People, step: Step, next: Step) -> Bool {
  is_same_day = step.when.date is not none and step.when.date == next.when.date
  is_same_day and next.kind != :transfer and people.are_one(step.keeper, next.keeper)
}

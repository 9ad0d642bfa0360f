// Finds the excesses that only show in portions' later weights, and where their doubt starts.
import ./case { Case, Spot }
import ./excess { accounts_for, excesses, heaviest, ledger_shows_excesses }
import ./finding { Excess, Finding, is_in_later_portion, is_placed }
import ./ledger { Entry, first_weights, is_ledger, ledger }
import ./reach { any_reaches, reach_carries_on, reaches }
import ./shape { holds, is_sound }
import ./weight { Weight }
import ./weight_checks { are_placed, has_excess }
import ./weight_specs {
  is_more, is_overdrawn_since, leaving_from, overdraws, surely, taken_at, taken_before,
  takes_an_amount,
}

part proofs/later_excess

// Each item's excesses, if its portions are counted as the most that any weighing of them, or of
// their own portions, says that they weighed.
pub fn excesses_at_heaviest(case: Case) -> List<List<Excess>> {
  claim result.size == case.items.size
  claim every item in 0..case.items.size { shows_too_much(result[item], case, item) }

  var weights = first_weights(case), found = List.filled(case.items.size, List<Excess>())

  // Going backward, each portion's weight is known by the time its parent needs it.
  for item in reverse 0..case.items.size {
    // Each item that's done is counted as no less than it has to have weighed.
    invariant weights.size == case.items.size and are_enough(weights, case, item)
    invariant every done in item..case.items.size { shows_too_much(found[done], case, done) }

    entries = ledger(case, item, weights)
    own = excesses(entries)
    proof ledger_shows_excesses(entries, own, case, item, weights)
    proof too_much_overdraws(case, item, weights)
    weight = heaviest(entries)
    proof heaviest_is_enough(entries, surely(weight), case, item, 0, weights)
    (found[item], weights[item]) = (own, weight)
  }

  found
}

// Flags each of an item's excesses `at_heaviest` that isn't `found` already. The item is in doubt
// for one that's there even in its `ungrown` ledger, and otherwise just the portions that grew are.
pub fn findings(
  case: Case,
  at_heaviest: [Excess],
  ungrown: [Entry],
  found: [Finding],
) -> List<Finding> {
  proved require every excess in at_heaviest { is_from_case(excess, case) }
  claim every finding in result { finding.problem is :overweight_later(_) }
  claim if is_sound(case.items) and are_placed(found, case) { are_placed(result, case) }
  claim every excess in at_heaviest {
    has_excess(found, excess.at.item) or has_excess(result, excess.at.item)
  }

  if at_heaviest.is_empty() { return [] }
  without_growth = excesses(ungrown)
  var added = List<Finding>()
  for excess in at_heaviest {
    if found.any(other => other.at == excess.at and other.problem is :overweight(_)) { continue }
    is_there_anyway = without_growth.any(other => other.at == excess.at)
    finding = if is_there_anyway or outlasts_package_gains(case, excess, found) {
      Finding(excess.at, :overweight_later(excess))
    } else {
      traced_to_growth(case, excess, found)
    }

    // One portion's growth would otherwise be flagged again for each later sampling.
    is_repeat = added.any(other => other.at == finding.at and other.starts == finding.starts)
    if not is_repeat { added.push(finding) }
  }

  added
}

// A gain in a package says how much was added, but not what it held before. So if that's all the
// growth there is in the portions, it only explains an excess that's no larger.
fn outlasts_package_gains(case: Case, excess: Excess, found: [Finding]) -> Bool {
  portions = excess.portions(case).map(item => Spot { item, position: 0 })
  var allowed = excess.parent.weight
  for finding in found {
    if not finding.problem.is_growth() or not any_reaches(case, portions, finding.at) { continue }
    :changed_weight(change) = finding.problem else return false
    if change.basis != :one_package { return false }
    allowed = allowed.plus(change.difference())
  }

  excess.total().exceeds(allowed)
}

// Places an excess that's only there because portions grew after they were taken. It's flagged
// where the first of them was taken, and its doubt starts where they grew. That spares their parent
// and the other portions.
fn traced_to_growth(case: Case, excess: Excess, found: [Finding]) -> Finding {
  proved require is_from_case(excess, case)
  claim result.problem == :overweight_later(excess) and result.at.item == excess.at.item
  claim if is_sound(case.items) and are_placed(found, case) { is_placed(result, case) }

  var at = excess.at, starts = List<Spot>()
  for entry in reverse excess.taken {
    invariant case.has(at) and at.item == excess.at.item and at.position <= excess.at.position
    invariant if is_sound(case.items) and are_placed(found, case) {
      every start in starts { is_in_later_portion(case, at, start) }
    }

    :portion(item) = entry.source else continue
    portion = Spot { item, position: 0 }
    grown = growth_in(case, portion, found)
    if grown.is_empty() { continue }
    spec before = at
    if entry.at.position < at.position { at = entry.at }
    prove every start in starts {
      if is_in_later_portion(case, before, start) { is_in_later_portion(case, at, start) }
    } by {
      if case.has(start) { reach_carries_on(case, at, before, start) }
    }

    prove if is_sound(case.items) { case.origin(item) == entry.at and reaches(case, at, portion) }

    starts += grown
  }

  if starts.is_empty() {
    panic("only growth makes a portion's heaviest weight more than its ungrown one")
  }

  Finding { at, problem: :overweight_later(excess), starts }
}

// Where a portion, or one of its own, grew. Each place is listed once, or the list would double
// with each portion of a portion.
fn growth_in(case: Case, portion: Spot, found: [Finding]) -> List<Spot> {
  claim if are_placed(found, case) {
    every start in result { case.has(start) and reaches(case, portion, start) }
  }

  var starts = List<Spot>()
  for finding in found {
    if finding.problem.is_growth() and reaches(case, portion, finding.at) {
      prove every start in finding.starts {
        if is_placed(finding, case) { case.has(start) and reaches(case, portion, start) }
      } by {
        if case.has(start) { reach_carries_on(case, portion, finding.at, start) }
      }

      starts += finding.starts.filter(start => not starts.has(start))
    }
  }

  starts
}

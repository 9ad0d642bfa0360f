// Runs the checks that compare weights over a whole case.
import ./case { Case, Spot }
import ./excess { accounts_for, excesses, ledger_shows_excesses }
import ./finding { Finding, is_gain_or_excess, is_placed }
import ./later_excess { are_enough_for, heaviest_is_enough, takes_all_that_leaves }
import ./ledger { Entry, first_weights, is_ledger, ledger, surely_taken }
import ./loss_or_gain { never_gains, shows_growth }
import ./reach { reach_carries_on, reaches }
import ./shape { holds, is_sound }
import ./ungrown { Ungrown }
import ./weight { Weight }
import ./weight_specs { is_more, leaving_from, overdraws, surely, taken_before }

part proofs/growth

// Each item is checked with its portions counted as their first weights, and then as what their
// later weights show that they were.
pub fn findings(case: Case) -> List<Finding> {
  claim every spot: Spot {
    is_overweight(result, spot)
      == (case.has(spot) and overdraws(case, spot, weight_specs.as_recorded(case)))
  }

  claim every item in 0..case.items.size {
    if weight_specs.gives_out_too_much(case, item) { has_excess(result, item) }
  }

  claim are_about_weight(result)
  claim if is_sound(case.items) { are_placed(result, case) }
  claim if is_sound(case.items) {
    every item in 0..case.items.size {
      if weight_specs.comes_to_more(case, item) { has_growth(result, case, item) }
    }
  }

  first = first_weights(case)
  at_heaviest = later_excess.excesses_at_heaviest(case)
  var ungrown = Ungrown(case), found = List<Finding>()

  // Going backward, what's flagged on each portion is known by the time its parent needs it.
  for item in reverse 0..case.items.size {
    invariant every spot: Spot {
      is_overweight(found, spot)
        == (spot.item >= item and case.has(spot) and overdraws(case, spot, first))
    }

    invariant if is_sound(case.items) {
      every done in item..case.items.size { is_settled(found, case, done, ungrown.weights[done]) }
    }

    found += by_first_weights(case, item, first)
    entries = ledger(case, item, ungrown.weights)
    found += later_excess.findings(case, at_heaviest[item], entries, found)

    // An item that gives out too much has an excess at its heaviest, which is now flagged.
    prove if weight_specs.gives_out_too_much(case, item) {
      at_heaviest[item][0].at.item == item and has_excess(found, item)
    }

    found += loss_or_gain.by_later_weights(entries, ungrown, found)

    spec portions = ungrown.weights
    ungrown.weigh(item, entries, found)
    prove if is_sound(case.items) { is_settled(found, case, item, ungrown.weights[item]) } by {
      if is_sound(case.items) {
        settles(found, entries, ungrown.weights[item], case, item, portions)
      }
    }
  }

  found
}

fn by_first_weights(case: Case, item: Int, weights: [Weight?]) -> List<Finding> {
  require 0 <= item < case.items.size and weights.size == case.items.size
  claim every spot: Spot {
    is_overweight(result, spot)
      == (spot.item == item and case.has(spot) and overdraws(case, spot, weights))
  }

  claim are_placed(result, case) and are_about_weight(result)

  entries = ledger(case, item, weights)
  found = excesses(entries)
  proof ledger_shows_excesses(entries, found, case, item, weights)
  loss_or_gain.by_first_weights(case, entries)
    + found.map(excess => Finding(excess.at, :overweight(excess)))
}

pub spec fn has_excess(found: [Finding], item: Int) -> Bool {
  any finding in found {
    finding.at.item == item and finding.problem is :overweight(_) | :overweight_later(_)
  }
}

// Whether a gain or an excess puts in doubt an item, or something that came from it.
pub spec fn has_growth(found: [Finding], case: Case, item: Int) -> Bool {
  any finding in found {
    is_gain_or_excess(finding.problem) and any start in finding.starts {
      case.has(start) and reaches(case, Spot { item, position: 0 }, start)
    }
  }
}

pub spec fn is_overweight(found: [Finding], at: Spot) -> Bool {
  any finding in found { finding.at == at and finding.problem is :overweight(_) }
}

spec fn are_about_weight(found: [Finding]) -> Bool {
  every finding in found {
    finding.problem is :changed_weight(_) | :overweight(_) | :overweight_later(_)
  }
}

pub spec fn are_placed(found: [Finding], case: Case) -> Bool {
  every finding in found { is_placed(finding, case) }
}

// Runs the checks of weight over a whole case.
import ./balance { changes }
import ./case { Case, Spot }
import ./excess { excesses, heaviest }
import ./finding { Excess, Finding }
import ./ledger { first_weights, ledger }
import ./reach { reaches }

// Portions are held against their parent twice: as they were recorded when they were taken, and as
// heavy as any later weighing of them, or of their own portions, implies that they were.
pub fn findings(case: Case) -> List<Finding> {
  claim every item in 0..case.items.size {
    flags_excesses(result, excesses(ledger(case, item, first_weights(case))))
  }

  recorded = first_weights(case)
  var implied = copy recorded, found = List<Finding>()

  // Going backward, each portion's implied weight is known by the time its parent needs it.
  for item in reverse 0..case.items.size {
    invariant every done in item..case.items.size {
      flags_excesses(found, excesses(ledger(case, done, recorded)))
    }

    as_recorded = ledger(case, item, recorded)
    found += changes(as_recorded)
    plain = excesses(as_recorded)
    found += plain.map(excess => Finding(excess.at, :overweight(excess)))

    as_implied = ledger(case, item, implied)
    for excess in excesses(as_implied) {
      if plain.any(other => other.at == excess.at) { continue }
      starts = causes(case, excess, found)
      found.push(Finding { at: excess.at, problem: :overweight_later(excess), starts })
    }

    implied[item] = heaviest(as_implied)
  }

  found
}

pub spec fn flags_excesses(found: [Finding], wanted: [Excess]) -> Bool {
  every excess in wanted {
    any finding in found {
      finding.at == excess.at and finding.problem == :overweight(excess)
    }
  }
}

// Where an excess that only shows later began. If a portion grew after it was taken, the doubt
// starts there, and spares its parent and the other portions. Otherwise it starts at the sampling.
fn causes(case: Case, excess: Excess, found: [Finding]) -> List<Spot> {
  var starts = List<Spot>()
  for entry in excess.taken {
    :portion(item) = entry.source else continue
    portion = Spot { item, position: 0 }
    if case.step(portion).weighed.weight() is none { return [excess.at] }
    for finding in found {
      if finding.problem.is_growth() and reaches(case, portion, finding.at) {
        starts += finding.starts
      }
    }
  }

  if starts.is_empty() { [excess.at] } else { starts }
}

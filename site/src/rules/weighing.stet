// Runs the checks of weight over a whole case.
import ./balance { changes }
import ./case { Case, Spot }
import ./excess { excesses, heaviest }
import ./finding { Excess, Finding }
import ./ledger { first_weights, ledger }
import ./reach { reaches }

// Portions are held against their parent twice: as they were recorded when they were taken, and as
// heavy as any later weighing of them, or of their own portions, implies that they were.
pub fn findings(case: Case) -> List<Finding> {
  claim every item in 0..case.items.size {
    flags_excesses(result, excesses(ledger(case, item, first_weights(case))))
  }

  recorded = first_weights(case)
  var implied = copy recorded, found = List<Finding>()

  // Going backward, each portion's implied weight is known by the time its parent needs it.
  for item in reverse 0..case.items.size {
    invariant every done in item..case.items.size {
      flags_excesses(found, excesses(ledger(case, done, recorded)))
    }

    as_recorded = ledger(case, item, recorded)
    found += changes(as_recorded)
    plain = excesses(as_recorded)
    found += plain.map(excess => Finding(excess.at, :overweight(excess)))

    as_implied = ledger(case, item, implied)
    for excess in excesses(as_implied) {
      if plain.any(other => other.at == excess.at) { continue }
      late = late_finding(case, excess, found)
      if not found.any(other => repeats(late, other)) { found.push(late) }
    }

    implied[item] = heaviest(as_implied)
  }

  found
}

pub spec fn flags_excesses(found: [Finding], wanted: [Excess]) -> Bool {
  every excess in wanted {
    any finding in found {
      finding.at == excess.at and finding.problem == :overweight(excess)
    }
  }
}

// Places an excess that only shows later. If portions grew after they were taken, it's flagged
// where the first of them was taken, and its doubt starts where they grew. That spares their parent
// and the other portions. Otherwise it's flagged like any other excess.
fn late_finding(case: Case, excess: Excess, found: [Finding]) -> Finding {
  usual = Finding(excess.at, :overweight_later(excess))
  var at = excess.at, starts = List<Spot>()
  for entry in reverse excess.taken {
    :portion(item) = entry.source else continue
    portion = Spot { item, position: 0 }
    if case.step(portion).weighed.weight() is none { return usual }
    for finding in found {
      if finding.problem.is_growth() and reaches(case, portion, finding.at) {
        at = entry.at
        starts += finding.starts
      }
    }
  }

  if starts.is_empty() { usual } else { Finding { ..usual, at, starts } }
}

// One portion's growth would otherwise be flagged again for each later sampling.
fn repeats(late: Finding, other: Finding) -> Bool {
  other.problem is :overweight_later(_) and other.at == late.at and other.starts == late.starts
}

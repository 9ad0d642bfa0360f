// Checks that a receipt's weights can be read, and that an item starts with one if it needs to.
import ./case { Case, Spot }
import ./finding { Finding }
import ./typed_text { looks_blank }

pub fn findings(case: Case, spot: Spot) -> List<Finding> {
  claim every finding in result {
    finding.at == spot
      and finding.starts == [spot]
      and finding.problem is :unreadable_weight(_) | :unreadable_packaging(_) | :missing_weight
  }

  claim every written in [case.step(spot).weighed, case.step(spot).used, case.step(spot).left] {
    if written.is_unreadable() {
      result.any(finding => finding.problem is :unreadable_weight(_))
    }
  }

  claim every written in [case.step(spot).weighed, case.step(spot).used, case.step(spot).left] {
    if written.has_unreadable_packaging() {
      result.any(finding => finding.problem == :unreadable_packaging(written))
    }
  }

  step = case.step(spot)
  var found = List<Finding>()
  for written in [step.weighed, step.used, step.left] {
    if written.is_unreadable() {
      found.push(Finding(spot, :unreadable_weight(written.amount.trim())))
    }

    if written.has_unreadable_packaging() {
      found.push(Finding(spot, :unreadable_packaging(written)))
    }
  }

  if step.kind.is_first and looks_blank(step.weighed.amount) and weight_matters(case, spot.item) {
    found.push(Finding(spot, :missing_weight))
  }

  found
}

// A phone or a knife needs no weight. An item does if it, its parent or a portion was ever weighed.
fn weight_matters(case: Case, item: Int) -> Bool {
  var relatives: List<Int> = [item]
  if case.origin(item) is some(sampling) { relatives.push(sampling.item) }
  for position in 0..case.items[item].steps.size {
    relatives += case.portions(Spot { item, position })
  }

  relatives.any(relative => case.items[relative].steps.any(step => step.gives_a_weight()))
}

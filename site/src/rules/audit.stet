// Runs every check on every step.
import ./case { Case, Spot }
import ./custody
import ./finding { Finding, Problem, is_placed }
import ./missing_weight
import ./reach { reach_carries_on, reaches }
import ./seals
import ./shape { is_sound }
import ./step { Signer, Step }
import ./typed_text { is_filled_in, looks_blank }
import ./waiting
import ./weight_checks
import ./weight_specs { as_recorded, comes_to_more, gives_out_too_much, overdraws }

part proofs/audit

pub fn audit(case: Case) -> List<Finding> {
  // Whatever else the case holds, joins included, a blank on a receipt is in the list that the page
  // shows.
  claim every spot: Spot {
    if case.has(spot) { flags_blanks(result, spot, case.step(spot)) }
  }

  // A box is flagged as overweight just if, by the receipts, it takes out more than was there.
  claim every spot: Spot {
    (any finding in result { finding.at == spot and finding.problem is :overweight(_) })
      == (case.has(spot) and overdraws(case, spot, as_recorded(case)))
  }

  // A weight that can't be checked is reported, unless its field is empty.
  claim every spot: Spot {
    if case.has(spot) { flags_unreadable(result, spot, case.step(spot)) }
  }

  // An item is flagged even if its excess only shows in its portions' later weighings, or theirs.
  claim every item in 0..case.items.size {
    if gives_out_too_much(case, item) { weight_checks.has_excess(result, item) }
  }

  // An item and its portions never come to more than it once weighed, with no gap for that.
  claim if is_sound(case.items) {
    every item in 0..case.items.size {
      if comes_to_more(case, item) { weight_checks.has_growth(result, case, item) }
    }
  }

  // A box that's dated before one that leads to it is flagged, or else one between them is.
  claim every to: Spot {
    every from: Spot {
      if case.has(to) and custody.runs_backward(case, from, to) {
        flags_order_between(result, case, from, to)
      }
    }
  }

  // A booking is flagged just if it's late, so with no limit none is.
  claim every spot: Spot {
    (any finding in result { finding.at == spot and finding.problem is :late_booking(_) })
      == waiting.is_booked_late(case, spot)
  }

  // The other gaps come from checks that never read the limit.
  claim every finding: Finding {
    result.has(finding)
      == if finding.problem is :late_booking(_) {
        waiting.findings(case).has(finding)
      } else {
        findings_by_box(case).has(finding) or weight_checks.findings(case).has(finding)
      }
  }

  // Each gap's doubt starts at its own box, or else at the later ones that `is_placed` allows.
  claim if is_sound(case.items) {
    every finding in result { is_placed(finding, case) }
  }

  by_box = findings_by_box(case)
  by_weight = weight_checks.findings(case)
  by_limit = waiting.findings(case)
  found = in_order(by_box, by_limit, by_weight)

  prove every to: Spot {
    every from: Spot {
      if case.has(to) and custody.runs_backward(case, from, to) {
        flags_order_between(found, case, from, to)
      }
    }
  } by {
    order_is_flagged_on_the_way(found, case, from, to)
  }

  found
}

// The harm would be one impossible portion going unnoticed because of what's on the other receipts.
pub proof fn nothing_hides_a_portion(case: Case, weighed_at: Spot, sampling: Spot, portion: Int) {
  require case.has(weighed_at)
    and case.has(sampling)
    and case.has(Spot { item: portion, position: 0 })
  require weighed_at.item == sampling.item < portion and weighed_at.position <= sampling.position
  require case.items[portion].taken_at == case.step(sampling).id
  require case.step(weighed_at).weighed.weight() is some(whole)
    and case.items[portion].steps[0].weighed.weight() is some(piece)
    and not piece.includes_packaging
    and piece.micrograms - whole.micrograms > piece.error + whole.error
  claim if audit(case) returns found { weight_checks.is_overweight(found, sampling) }

  weights = as_recorded(case)
  weight_specs.taken_only_grows(
    case, sampling.item, weighed_at.position, sampling.position, weights,
  )
  prove weight_specs.portions_of(case, sampling).has(portion)
  prove weight_specs.portions_taken(case, sampling, weights)
    >= weight_specs.surely(weights[portion])
  prove weight_specs.is_overdrawn_since(case, weighed_at.position, sampling, weights)
}

// Setting, changing or clearing the limit neither adds nor removes any gap but a late booking.
pub proof fn limit_keeps_other_gaps(case: Case, other: Case) {
  require identical(other, Case { ..case, booking_limit: other.booking_limit })
  claim if audit(case) returns before {
    if audit(other) returns after {
      every finding: Finding {
        finding.problem is :late_booking(_) or after.has(finding) == before.has(finding)
      }
    }
  }

  // Neither of these reads the limit.
  prove findings_by_box(other) == findings_by_box(case)
    and weight_checks.findings(other) == weight_checks.findings(case)
}

fn in_order(first: [Finding], second: [Finding], third: [Finding]) -> List<Finding> {
  claim every finding in first { result.has(finding) }
  claim every finding in second { result.has(finding) }
  claim every finding in third { result.has(finding) }
  claim every finding in result {
    first.has(finding) or second.has(finding) or third.has(finding)
  }

  var found = List<Finding>()
  found.extend(first)
  found.extend(second)
  found.extend(third)
  found.sort_by(finding => (finding.at.item, finding.at.position))
  found
}

fn findings_by_box(case: Case) -> List<Finding> {
  claim every spot: Spot {
    if case.has(spot) { flags_blanks(result, spot, case.step(spot)) }
  }

  claim every spot: Spot {
    if case.has(spot) { flags_unreadable(result, spot, case.step(spot)) }
  }

  claim every spot: Spot {
    if case.has(spot) { flags_order(result, case, spot) }
  }

  claim every finding in result {
    finding.problem is not :overweight(_) | :late_booking(_) and is_placed(finding, case)
  }

  case.spots().flat_map(spot => findings_at(case, spot))
}

spec fn flags_blanks(found: [Finding], spot: Spot, step: Step) -> Bool {
  if step.kind == :portion { return true }
  (step.when.date is not none and step.when.clock is not none or flags(found, spot, :missing_time))
    and (is_signature(step.keeper) or flags(found, spot, :missing_signature(:keeper)))
    and (is_signature(step.giver)
      or step.kind != :transfer
      or flags(found, spot, :missing_signature(:giver)))
}

// A tick with no name beside it is nobody's signature.
spec fn is_signature(signer: Signer) -> Bool { signer.has_signed and is_filled_in(signer.name) }

spec fn flags_unreadable(found: [Finding], spot: Spot, step: Step) -> Bool {
  every written in [step.weighed, step.used, step.left] {
    (looks_blank(written.amount) or written.weight() is not none or any finding in found {
      finding.at == spot and finding.problem is :unreadable_weight(_)
    })
      and (not written.has_unreadable_packaging()
        or flags(found, spot, :unreadable_packaging(written)))
  }
}

spec fn flags(found: [Finding], spot: Spot, problem: Problem) -> Bool {
  any finding in found { finding.at == spot and finding.problem == problem }
}

fn findings_at(case: Case, spot: Spot) -> List<Finding> {
  require case.has(spot)
  claim flags_blanks(result, spot, case.step(spot))
  claim flags_unreadable(result, spot, case.step(spot))
  claim flags_order(result, case, spot)
  claim every finding in result {
    finding.problem is not :overweight(_) | :late_booking(_) and is_placed(finding, case)
  }

  step = case.step(spot)
  var problems = custody.problems(case, spot)

  // A portion is dated and signed for on its sampling's receipt.
  if step.kind != :portion { problems += custody.blanks(step) }
  problems.map(problem => Finding(spot, problem))
    + seals.findings(case, spot)
    + missing_weight.findings(case, spot)
}

spec fn flags_order_between(found: [Finding], case: Case, from: Spot, to: Spot) -> Bool {
  require case.has(to)

  any finding in found {
    finding.problem is :out_of_order(_)
      and case.has(finding.at)
      and finding.at != from
      and reaches(case, from, finding.at)
      and reaches(case, finding.at, to)
  }
}

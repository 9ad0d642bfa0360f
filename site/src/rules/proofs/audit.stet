// The lemma by which dates that run backward are traced to the box that is flagged for them.
part of audit

spec fn flags_order(found: [Finding], case: Case, spot: Spot) -> Bool {
  require case.has(spot)

  custody.is_reported_earlier(case, spot)
    or any finding in found { finding.at == spot and finding.problem is :out_of_order(_) }
}

proof fn order_is_flagged_on_the_way(found: [Finding], case: Case, from: Spot, to: Spot) {
  require every spot: Spot {
    if case.has(spot) { flags_order(found, case, spot) }
  }

  require case.has(to) and custody.runs_backward(case, from, to)
  claim flags_order_between(found, case, from, to)
  decreases (to.item, to.position)

  prove every middle: Spot {
    if case.has(middle)
        and middle != to
        and reaches(case, middle, to)
        and custody.runs_backward(case, from, middle) {
      flags_order_between(found, case, from, to)
    }
  } by {
    order_is_flagged_on_the_way(found, case, from, middle)
    prove every finding in found {
      if reaches(case, finding.at, middle) { reaches(case, finding.at, to) }
    } by {
      reach_carries_on(case, finding.at, middle, to)
    }
  }
}

import ../rules/finding { Finding }
import ../rules/helpers { closely_weighed }
import ./review { review }

// Whether what was tested was last part of the item at a box between a loss's or gain's weighings.
fn parted_between(case: Case, finding: Finding, tested: Spot) -> Bool {
  :changed_weight(change) = finding.problem else return false
  path: List<Spot> = [tested] + case.history(tested)
  last = path.first_where(at => at.item == finding.at.item) else return false
  change.before.at.position < last.position < change.now.at.position
}

test "the memo names each gap that doesn't clear a result, and only says none if there's none" (
  seed: u32,
) {
  case = closely_weighed(seed)[0]

  // The drawn tests' receipts are blank, and those gaps would leave no result clear.
  gaps = review(case).filter(gap => gap.finding.problem is :changed_weight(_))
  passages = sections(case, gaps, [])[1].passages
  for index, tested in case.tests() {
    text = passages[index].lines.join(" ")
    var is_clear = true
    for gap in gaps {
      is_between = parted_between(case, gap.finding, tested)
      expect text.contains("Not cleared by gap no. {gap.number}.") == is_between
      if is_between or gap.results.has(tested) { is_clear = false }
    }

    expect text.contains("none found") == is_clear
  }
}

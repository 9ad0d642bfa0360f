// A case's findings, numbered and put into words, with the test results that depend on each.
import ../rules/audit { audit }
import ../rules/case { Case, Spot }
import ../rules/finding { Finding, is_placed }
import ../rules/reach { is_between, reach_carries_on, reaches, results_between, results_downstream }
import ../rules/shape { is_sound }
import ./explain

pub data Gap {
  key number: Int,
  finding: Finding,
  title: Text,
  summary: Text,
  results: List<Spot>,      // The tests that are downstream of it.
  not_cleared: List<Spot>,  // The tests that may have come before a loss or gain, or after it.
}

pub fn review(case: Case) -> List<Gap> {
  // Every finding is shown, once, and nothing else is.
  claim result.map(gap => gap.finding) == audit(case)
  claim every index, gap in result { gap.number == index + 1 }

  // Each gap lists the results of its own starts.
  claim every gap in result { gap.results == results_downstream(case, gap.finding.starts) }

  // The harm would be a result listed that's neither on the gap's item from the gap on, nor on a
  // portion taken from it afterward.
  claim if is_sound(case.items) {
    every gap in result {
      every tested in gap.results { case.has(tested) and reaches(case, gap.finding.at, tested) }
    }
  }

  // The results that aren't cleared are just those between the weighings of a loss or gain.
  claim if is_sound(case.items) {
    every gap in result {
      every tested: Spot {
        gap.not_cleared.has(tested) == is_not_cleared(case, gap.finding, tested)
      }
    }
  }

  // The harm would be a loss or gain that touched another item, or a portion that was taken before
  // its earlier weighing, or that listed one result both ways.
  claim if is_sound(case.items) {
    every gap in result {
      if gap.finding.problem is :changed_weight(change) {
        change.before.at.item == gap.finding.at.item
          and every tested in gap.results + gap.not_cleared {
            case.has(tested)
              and reaches(case, change.before.at, tested)
              and gap.results.has(tested) != gap.not_cleared.has(tested)
          }
      }
    }
  }

  var gaps = List<Gap>()
  for index, finding in audit(case) {
    proof stays_downstream(case, finding)
    gaps.push(Gap {
      number: index + 1,
      finding,
      title: explain.title(finding.problem),
      summary: explain.summary(case, finding),
      results: results_downstream(case, finding.starts),
      not_cleared: not_cleared(case, finding),
    })
  }

  gaps
}

spec fn is_not_cleared(case: Case, finding: Finding, tested: Spot) -> Bool {
  finding.problem is :changed_weight(change)
    and case.has(tested)
    and case.step(tested).kind == :lab_test
    and is_between(case, change.before.at, change.now.at, tested)
}

pub fn not_cleared(case: Case, finding: Finding) -> List<Spot> {
  :changed_weight(change) = finding.problem else return []
  results_between(case, change.before.at, change.now.at)
}

// The numbers of the gaps that a test's result depends on.
pub fn upstream_of(gaps: [Gap], tested: Spot) -> List<Int> {
  claim every number: Int {
    result.has(number) == any gap in gaps { gap.number == number and gap.results.has(tested) }
  }

  gaps.filter(gap => gap.results.has(tested)).map(gap => gap.number)
}

pub fn not_cleared_by(gaps: [Gap], tested: Spot) -> List<Gap> {
  gaps.filter(gap => gap.not_cleared.has(tested))
}

// Whether a result may be shown as "None found".
pub fn is_clear(gaps: [Gap], tested: Spot) -> Bool {
  claim result == every gap in gaps {
    not gap.results.has(tested) and not gap.not_cleared.has(tested)
  }

  upstream_of(gaps, tested).is_empty() and not_cleared_by(gaps, tested).is_empty()
}

proof fn stays_downstream(case: Case, finding: Finding) {
  claim every tested: Spot {
    every start in finding.starts {
      if is_placed(finding, case) and case.has(tested) and reaches(case, start, tested) {
        reaches(case, finding.at, tested)
      }
    }
  } by {
    if case.has(start) and case.has(tested) { reach_carries_on(case, finding.at, start, tested) }
  }
}

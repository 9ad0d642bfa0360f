// A case's findings, numbered and put into words, with the test results that depend on each.
import ../rules/audit { audit }
import ../rules/case { Case, Spot }
import ../rules/finding { Finding }
import ../rules/reach { results_downstream }
import ./explain

pub data Gap { key number: Int, finding: Finding, title: Text, summary: Text, results: List<Spot> }

pub fn review(case: Case) -> List<Gap> {
  var gaps = List<Gap>()
  for index, finding in audit(case) {
    gaps.push(Gap {
      number: index + 1,
      finding,
      title: explain.title(finding.problem),
      summary: explain.summary(case, finding),
      results: results_downstream(case, finding.starts),
    })
  }

  gaps
}

// The numbers of the gaps that a test's result depends on.
pub fn upstream_of(gaps: [Gap], result: Spot) -> List<Int> {
  gaps.filter(gap => gap.results.has(result)).map(gap => gap.number)
}

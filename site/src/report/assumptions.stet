// The gaps that are only closed by an assumption, lettered and put into words.
import ../rules/assumed { closed_gaps }
import ../rules/case { Case, Spot }
import ../rules/finding { Finding }
import ../rules/reach { results_downstream }
import ../rules/step { Signer }
import ../rules/weight { Weight }
import ./explain
import ./review { not_cleared }
import ./words { person }

// `finding`, `title` and `summary` are those of the gap that there would be.
pub data Assumption {
  key letter: Text,
  finding: Finding,
  title: Text,
  summary: Text,
  assumed: Text,
  results: List<Spot>,  // The tests that the gap would have put downstream, or not cleared.
}

pub fn assumptions(case: Case) -> List<Assumption> {
  // Every closed gap is listed, once, and nothing else is.
  claim result.map(assumption => assumption.finding) == closed_gaps(case)

  // Each lists just the results that its gap would have put downstream, or not cleared.
  claim every assumption in result {
    finding = assumption.finding
    assumption.results == not_cleared(case, finding) + results_downstream(case, finding.starts)
  }

  var found = List<Assumption>()
  for index, finding in closed_gaps(case) {
    found.push(Assumption {
      letter: letter(index),
      finding,
      title: explain.title(finding.problem),
      summary: explain.summary(case, finding),
      assumed: what_is_assumed(case, finding),
      results: not_cleared(case, finding) + results_downstream(case, finding.starts),
    })
  }

  found
}

pub fn cited_by(all: [Assumption], tested: Spot) -> List<Assumption> {
  claim every assumption in all { result.has(assumption) == assumption.results.has(tested) }

  all.filter(assumption => assumption.results.has(tested))
}

// After Z come AA, AB and so on.
fn letter(index: Int) -> Text {
  last = "{Char(u8('A' + index % 26))}"
  if index < 26 { last } else { letter(index / 26 - 1) + last }
}

fn what_is_assumed(case: Case, finding: Finding) -> Text {
  at = finding.at
  match finding.problem {
    :missing_handover(last) => one_person(case.step(last).keeper, case.step(at).first_holder())
    :left_unsealed => one_person(case.step(case.signed_at(at)).keeper, case.step(at.next()).keeper)
    :changed_weight(change) => packaging(change.difference())
    :overweight(excess) | :overweight_later(excess) => packaging(excess.difference())
    else => panic("no other check goes by joined names or by packaging")
  }
}

fn packaging(difference: Weight) -> Text { "{difference.text()} is put down to packaging." }

fn one_person(a: Signer, b: Signer) -> Text {
  "“{person(a)}” and “{person(b)}” are taken to be one person."
}

test letter {
  0   => "A"
  25  => "Z"
  26  => "AA"
  701 => "ZZ"
  702 => "AAA"
}

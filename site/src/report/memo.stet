// The whole review as a document, for the attorney.
import ../rules/case { Case, Spot }
import ./assumptions { Assumption, cited_by }
import ./explain { why_not_cleared }
import ./review { Gap, is_clear, not_cleared_by, upstream_of }
import ./witnesses { witnesses }
import ./words

pub const caveat = "This rests only on the receipts as they were copied in. A gap is something that the paperwork doesn't account for, and isn't proof of what happened."

pub data Passage { heading: Text, lines: List<Text> }
pub data Section { key heading: Text, passages: List<Passage> }

pub fn title(case: Case) -> Text {
  "Chain of custody: {words.or_else(case.title, "unnamed case")}"
}

pub fn booking_limit(case: Case) -> Text {
  limit = case.booking_hours() else return "Booking limit: none."
  "Booking limit: {words.hours(limit)} from a seizure to the item's first transfer."
}

pub fn sections(case: Case, gaps: [Gap], assumed: [Assumption]) -> List<Section> {
  questions = witnesses(case, gaps, assumed)
    .map(it => Passage { heading: it.heading(), lines: it.numbered() })
  var all: List<Section> = [
    Section { heading: "Gaps in the paperwork", passages: gaps.map(gap => about_gap(case, gap)) },
    Section {
      heading: "Test results",
      passages: case.tests().map(at => about_test(case, gaps, assumed, at)),
    },
    Section { heading: "Questions for each witness", passages: questions },
  ]
  if not assumed.is_empty() {
    passages = assumed.map(assumption => about_assumption(case, assumption))
    all.insert(1, Section { heading: "Assumptions", passages })
  }

  all
}

fn about_gap(case: Case, gap: Gap) -> Passage {
  results = test_results(case, gap.results)
  var lines: List<Text> = [gap.summary, "Results downstream: {words.or_else(results, "none")}."]
  if not gap.not_cleared.is_empty() {
    lines.push("Not cleared: {test_results(case, gap.not_cleared)}.")
  }

  Passage {
    heading: "{gap.number}. {gap.title}, {words.item_name(case.items[gap.finding.at.item])}",
    lines,
  }
}

fn about_assumption(case: Case, assumption: Assumption) -> Passage {
  Passage {
    heading: "{assumption.letter}. {assumption.assumed}",
    lines: [
      "Otherwise, {assumption.title}: {assumption.summary}",
      "Results that rest on it: {words.or_else(test_results(case, assumption.results), "none")}.",
    ],
  }
}

fn test_results(case: Case, tests: [Spot]) -> Text {
  tests.map(spot => words.test_result(case, spot)).join("; ")
}

fn about_test(case: Case, gaps: [Gap], assumed: [Assumption], spot: Spot) -> Passage {
  var lines = List<Text>()
  if is_clear(gaps, spot) { lines.push("Gaps upstream: none found.") }
  numbers = upstream_of(gaps, spot).map(number => "no. {number}")
  if not numbers.is_empty() { lines.push("Gaps upstream: {words.listed(numbers)}.") }
  for gap in not_cleared_by(gaps, spot) {
    lines.push("Not cleared by gap no. {gap.number}. {why_not_cleared(case, gap.finding, spot)}")
  }

  for assumption in cited_by(assumed, spot) {
    lines.push("Rests on assumption {assumption.letter}. {assumption.assumed}")
  }

  Passage { heading: words.test_result(case, spot), lines }
}

pub fn text(case: Case, gaps: [Gap], assumed: [Assumption]) -> Text {
  var text = "{title(case)}\n\n{caveat}\n\n{booking_limit(case)}\n"
  for section in sections(case, gaps, assumed) {
    text += "\n{section.heading.upper_ascii()}\n"
    if section.passages.is_empty() { text += "\nNone.\n" }
    for passage in section.passages { text += "\n{passage.heading}\n{passage.lines.join("\n")}\n" }
  }

  text
}

// Gathers the questions by the witness who can answer them.
import ../rules/case { Case }
import ../rules/step { name_key }
import ./questions { questions }
import ./review { Gap }

// Questions about a receipt that names nobody go to whoever produced the paperwork.
const stand_in = "Custodian of records"

// `gaps` has the numbers of the gaps that raise the question.
pub data Line { text: Text, gaps: List<Int> }
pub data Witness { key name: Text, lines: List<Line> = [] }

// They come in the order of the first gap that each is asked about.
pub fn witnesses(case: Case, gaps: [Gap]) -> List<Witness> {
  var by_name = Map<Text, Witness>()
  for gap in gaps {
    for question in questions(case, gap.finding) {
      name = if question.witness.is_named() { question.witness.name.trim() } else { stand_in }
      by_name.get_or_insert(name_key(name), Witness { name }).add(question.text, gap.number)
    }
  }

  by_name.values()
}

pub fn Witness.numbered(self) -> List<Text> {
  List.filled_by(@lines.size, index => "{index + 1}. {@lines[index].text}")
}

pub fn Witness.text(self) -> Text { "{@name}\n{@numbered().join("\n")}" }

fn Witness.add(edit self, text: Str, gap: Int) {
  for edit line in @lines {
    if line.text != text { continue }
    if not line.gaps.has(gap) { line.gaps.push(gap) }
    return
  }

  @lines.push(Line { text, gaps: [gap] })
}

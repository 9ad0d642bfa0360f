// Gathers the questions by the witness who can answer them.
import ../rules/case { Case }
import ../rules/step { Signer, name_key }
import ./questions { questions }
import ./review { Gap }
import ./roster { Roster }
import ./words

// Questions about a receipt that names nobody go to whoever produced the paperwork.
const stand_in = "Custodian of records"

// `gaps` has the numbers of the gaps that raise the question.
pub data Line { text: Text, gaps: List<Int> }
pub data Witness { key name: Text, other_names: List<Text> = [], lines: List<Line> = [] }

// They come in the order of the first gap that each is asked about.
pub fn witnesses(case: Case, gaps: [Gap]) -> List<Witness> {
  roster = Roster(case)
  var by_name = Map<Text, Witness>()
  for gap in gaps {
    for question in questions(case, gap.finding) {
      witness = Witness(roster, question.witness)
      by_name.get_or_insert(name_key(witness.name), witness).add(question.text, gap.number)
    }
  }

  by_name.values()
}

fn Witness.new(roster: Roster, signer: Signer) -> Witness {
  if not signer.is_named() { return Witness { name: stand_in } }
  names = roster.spellings(signer.name)
  if names.size < 2 { return Witness { name: signer.name.trim() } }
  Witness { name: names[0], other_names: names[1..] }
}

pub fn Witness.heading(self) -> Text {
  if @other_names.is_empty() { return @name }
  "{@name} (also written {words.listed(@other_names.map(name => "“{name}”"))})"
}

pub fn Witness.numbered(self) -> List<Text> {
  List.filled_by(@lines.size, index => "{index + 1}. {@lines[index].text}")
}

pub fn Witness.text(self) -> Text { "{@heading()}\n{@numbered().join("\n")}" }

fn Witness.add(edit self, text: Str, gap: Int) {
  for edit line in @lines {
    if line.text != text { continue }
    if not line.gaps.has(gap) { line.gaps.push(gap) }
    return
  }

  @lines.push(Line { text, gaps: [gap] })
}

// Gathers the questions by the witness who can answer them.
import ../rules/case { Case }
import ../rules/step { Signer }
import ../rules/typed_text { name_key }
import ./assumptions { Assumption }
import ./questions { Question, about_packaging, questions }
import ./review { Gap }
import ./roster { Roster }
import ./words

// Questions about a receipt that names nobody go to whoever produced the paperwork.
const stand_in = "Custodian of records"

// `gaps` has the numbers of the gaps that raise the question, and `assumptions` the letters.
pub data Line { text: Text, gaps: List<Int> = [], assumptions: List<Text> = [] }
pub data Witness { key name: Text, other_names: List<Text> = [], lines: List<Line> = [] }

// They come in the order of the first gap, or else assumption, that each is asked about.
pub fn witnesses(case: Case, gaps: [Gap], assumed: [Assumption] = []) -> List<Witness> {
  roster = Roster(case)
  var by_name = Map<Text, Witness>()
  for gap in gaps {
    for question in questions(case, gap.finding) {
      put(edit by_name, roster, question, line => {
        if not line.gaps.has(gap.number) { line.gaps.push(gap.number) }
      })
    }
  }

  for assumption in assumed {
    for question in about_packaging(case, assumption.finding) {
      put(edit by_name, roster, question, line => {
        if not line.assumptions.has(assumption.letter) { line.assumptions.push(assumption.letter) }
      })
    }
  }

  by_name.values()
}

// Lists a question once under its witness, and has `cite` note what raised it.
fn put(edit by_name: Map<Text, Witness>, roster: Roster, question: Question, cite: fn(edit Line)) {
  witness = Witness(roster, question.witness)
  edit lines = by_name.get_or_insert(name_key(witness.name), witness).lines
  index = lines.find_where(line => line.text == question.text) else lines.size
  if index == lines.size { lines.push(Line { text: question.text }) }
  cite(edit lines[index])
}

fn Witness.new(roster: Roster, signer: Signer) -> Witness {
  if not signer.is_named() { return Witness { name: stand_in } }
  names = roster.spellings(signer.name)
  if names.size < 2 { return Witness { name: signer.name.trim() } }
  Witness { name: names[0], other_names: names[1..] }
}

pub fn Witness.heading(self) -> Text {
  if @other_names.is_empty() { return @name }
  "{@name} (also written {words.listed(@other_names.map(name => "“{name}”"))})"
}

pub fn Witness.numbered(self) -> List<Text> {
  List.filled_by(@lines.size, index => "{index + 1}. {@lines[index].text}")
}

pub fn Witness.text(self) -> Text { "{@heading()}\n{@numbered().join("\n")}" }

import random
import ../case_file { example }
import ../rules/helpers { Edit, Scribble, build_signed, grams, scribble_on, signed, spot }
import ../rules/weight { Gross }
import ./review { review }

fn gaps_by_witness(case: Case) -> List<(Text, List<Int>)> {
  witnesses(case, review(case))
    .map(witness => (witness.name, witness.lines.flat_map(line => line.gaps)))
}

test "each witness is asked about the gaps on either side of them" {
  expect gaps_by_witness(example()) == [
    ("Tom Whitlock", [1, 3]),
    ("Det. Luis Ortega", [1]),
    ("Ofc. Dana Reyes", [2, 5]),
    ("Priya Nair", [2, 3, 5, 6]),
    ("Dr. Sam Okafor", [4, 4, 6]),
  ]
}

test "a witness whose name is typed two ways is listed once" {
  var case = example()
  case.step(spot(0, 5)).keeper.name = "TOM  WHITLOCK"
  expect gaps_by_witness(case) == gaps_by_witness(example())
}

test "joined names share a heading, which only gives names that are on the receipts" {
  var case = example()
  case.step(spot(0, 5)).keeper.name = "Whitlock"
  case.people.join("T. Whitlock", "Whitlock")
  case.people.join("Whitlock", "Tom Whitlock")
  first = witnesses(case, review(case))[0]
  expect first.heading() == "Whitlock (also written “Tom Whitlock”)"
  expect first.lines.flat_map(line => line.gaps) == [1, 3] and gaps_by_witness(case).size == 5
}

test "nobody is picked to answer for a receipt that has no name" {
  var case = example()
  case.step(spot(5, 2)).keeper.name = ""
  text = "For Item 2-B, nobody is named under “Tested by” on the test (p.\u{a0}22). Who was it, and what record shows that?"
  expect witnesses(case, review(case)).last()
    == Witness { name: stand_in, lines: [Line { text, gaps: [7] }] }
}

test "every gap raises a question, and only people on the receipts are asked" (
  edits: List<Edit>,
  scribbles: List<Scribble>,
) {
  var case = build_signed(edits + [:sample(0)])
  for scribble in scribbles { _ = scribble_on(edit case, scribble) }
  found = gaps_by_witness(case)
  expect Set.of(found.flat_map(((_, numbers)) => numbers)).size == review(case).size
  expect found.all(((name, _)) => name is "Ann" | "Bo" or name == stand_in)
}

// Ann takes a portion, and hands it to Bo, who tests it.
fn portion_for_bo() -> Case {
  var case = build_signed([:sample(0), :hand_over(2), :run_test(3)])
  case.step(spot(1, 1)).keeper = signed("Bo")
  case.step(spot(1, 2)).keeper = signed("Bo")
  case
}

test "whoever took a portion answers for what its box says" {
  var case = portion_for_bo()
  case.step(spot(1, 0)).seal_applied = "S2"
  expect gaps_by_witness(case) == [("Ann", [1]), ("Bo", [1])]

  case.step(spot(1, 0)).seal_applied = ""
  expect gaps_by_witness(case) == [("Ann", [1])]

  case = portion_for_bo()
  case.step(spot(0, 0)).weighed = grams("10")
  case.step(spot(1, 0)).weighed = grams("2")
  case.step(spot(1, 2)).weighed = grams("1")
  expect gaps_by_witness(case) == [("Ann", [1]), ("Bo", [1])]
}

test "both receipts' keepers are asked about dates that are out of order" {
  var case = portion_for_bo()
  case.step(spot(1, 1)).when = case.step(spot(0, 0)).when
  expect gaps_by_witness(case) == [("Ann", [1]), ("Bo", [1])]
}

const spaces =
  "\t\u{a0}\u{1680}\u{2002}\u{2003}\u{2007}\u{2009}\u{200a}\u{2028}\u{202f}\u{205f}\u{3000}"

const dashes =
  "\u{2010}\u{2011}\u{2012}\u{2013}\u{2014}\u{2015}\u{2043}\u{2212}\u{fe58}\u{fe63}\u{ff0d}"

const apostrophes = "\u{2018}\u{2019}\u{2bc}"
const unseen = "\u{ad}\u{200b}\u{200c}\u{200d}\u{200e}\u{2060}\u{feff}"

fn one_of(edit rng: random.Rng, choices: Str) -> Char {
  all = choices.chars.list()
  all[rng.below(all.size)]
}

// Changes a text in ways that nobody could proofread for.
fn paste_over(edit rng: random.Rng, edit text: Text) {
  var pasted = ""
  for letter in text.chars {
    pasted.push_char(match letter {
      ' ' => one_of(edit rng, spaces)
      '-' => one_of(edit rng, dashes)
      '\'' => one_of(edit rng, apostrophes)
      else => letter
    })

    if rng.below(6) == 0 { pasted.push_char(one_of(edit rng, unseen)) }
  }

  if rng.below(2) == 0 { pasted.push_char(one_of(edit rng, unseen)) }
  text = pasted
}

// The example, with every sort of space, hyphen, apostrophe and note in its receipts.
fn punctuated() -> Case {
  var case = example()
  for at in case.spots() {
    edit step = case.step(at)
    step.giver.name = step.giver.name.replace("Nair", "O'Neil-Nair")
    step.keeper.name = step.keeper.name.replace("Nair", "O'Neil-Nair")
    if step.weighed.amount.is_empty() { continue }
    step.weighed.amount += " g "
    step.weighed.error = " +/- {step.weighed.error} g"
  }

  case.step(spot(0, 0)).weighed.gross = Gross { packaging: "500 mg", error: "1 mg" }
  case.step(spot(0, 2)).weighed.gross = Gross {}
  case.step(spot(0, 5)).seal_applied = "not legible"
  case.step(spot(5, 2)).keeper.name = "Unknown"
  case.people.join("Tom Whitlock", "Det. Luis Ortega")
  case
}

test "pasting over any name, seal or weight changes no gap, witness or row under People" (
  seed: u32,
) {
  typed = punctuated()
  var rng = random.new(seed), pasted = copy typed
  for at in pasted.spots() {
    edit step = pasted.step(at)
    paste_over(edit rng, edit step.giver.name)
    paste_over(edit rng, edit step.keeper.name)
    paste_over(edit rng, edit step.seal_found)
    paste_over(edit rng, edit step.seal_applied)
    paste_over(edit rng, edit step.weighed.amount)
    paste_over(edit rng, edit step.weighed.error)
    paste_over(edit rng, edit step.left.amount)
    if edit step.weighed.gross is some(gross) {
      paste_over(edit rng, edit gross.packaging)
      paste_over(edit rng, edit gross.error)
    }
  }

  expect review(pasted).map(gap => gap.finding) == review(typed).map(gap => gap.finding)
  expect gaps_by_witness(pasted).map(it => it.1) == gaps_by_witness(typed).map(it => it.1)
  expect Roster(pasted).names.values().map(name => (name.typed.size, name.pages))
    == Roster(typed).names.values().map(name => (name.typed.size, name.pages))
  expect pasted.names().size == typed.names().size
}

import random
import ../case_file { example }
import ../report/review { review }
import ../report/roster { Roster }
import ../report/witnesses { witnesses }
import ./case { Case }
import ./helpers { spot }
import ./step { Signer }
import ./weight { Gross }

test "names match in spite of punctuation, but initials and blanks match nothing" {
  reyes = Signer { name: "D. Reyes" }
  expect reyes.has_same_name(Signer { name: " d reyes" })
  expect not reyes.has_same_name(Signer { name: "Dana Reyes" })
  expect not Signer {}.has_same_name(Signer {})
}

test "seal numbers match in spite of punctuation, but every digit counts" {
  expect is_same_seal("A-0417", "#a 0417")
  expect not is_same_seal("A-0417", each("A-0471", "A-417"))
}

test "a note that a name can't be read isn't a name" {
  unread = Signer { name: each("illegible", "[Illegible]", "Unknown", "N/A", "???", "—") }
  expect not unread.is_named() and not unread.has_same_name(unread)
}

test "nor is a note that there's no name, however it's punctuated" {
  expect not is_filled_in(each("Not recorded", "unk", "UNK.", "NA", "n.a.", "(n / a)", "<none>"))
  expect not is_filled_in(each("not-given", "“Unreadable”", "no signature", "***", "…", "\u{a0}"))
}

test "a name or a seal that only looks like such a note is kept" {
  expect is_filled_in(each("Ofc. Na", "Nair", "Unkel", "N. Abbott", "NA-17", "0", "李", "Ó"))
}

test "a seal needs no digit, and a name no more than a rank" {
  expect is_filled_in("tape") and is_same_seal("tape", "Tape")
  expect Signer { name: "Officer" }.has_same_name(Signer { name: "officer" })
}

test "no other words can make a name of a note that it wasn't read" (before: Text, after: Text) {
  note = each("illegible", "[Unknown]", "UNK.", "not recorded", "(no name)", "redacted", "?")
  expect not is_filled_in("{before} {note} {after}")
}

test "a name or a seal with no such note in it is kept" (picks: List<u8>) {
  parts = ["Ofc.", "Blank", "Na", "Noone", "Nil", "Unkel", "Knott", "TBD-7", "O'Neil", "李"]
  name = picks.map(pick => parts[pick % 10]).join(" ")
  expect is_filled_in("{name} Reyes") and is_filled_in("Dana {name}")
}

test "a blank shows that there was something if a note says so, even inside a longer word" {
  expect is_unreadable(
    each("illegible", "notlegible", "none (semiillegible)", "unk, not-readables")
  )
  expect not is_unreadable(each("semiillegible", "none", "un-readable"))
}

test "two names match just if they have the same words" (
  one: List<u8>,
  other: List<u8>,
  dividers: (u8, u8),
) {
  (words, between) = (["Dan", "A", "Dana"], [" ", ". ", ".", ",  "])
  (first, second) = (one.map(pick => words[pick % 3]), other.map(pick => words[pick % 3]))
  for size in 1..=min(first.size, 2) {
    for other_size in 1..=min(second.size, 2) {
      a = Signer { name: first[..size].join(between[dividers.0 % 4]) }
      b = Signer { name: second[..other_size].join(between[dividers.1 % 4]).upper_ascii() + ". " }
      expect a.has_same_name(b) == (first[..size] == second[..other_size])
    }
  }
}

const spaces =
  "\t\u{a0}\u{1680}\u{2002}\u{2003}\u{2007}\u{2009}\u{200a}\u{2028}\u{202f}\u{205f}\u{3000}"

const dashes =
  "\u{2010}\u{2011}\u{2012}\u{2013}\u{2014}\u{2015}\u{2043}\u{2212}\u{fe58}\u{fe63}\u{ff0d}"

const apostrophes = "\u{2018}\u{2019}\u{2bc}"
const unseen = "\u{ad}\u{200b}\u{200c}\u{200d}\u{200e}\u{2060}\u{feff}"

fn one_of(edit rng: random.Rng, choices: Str) -> Char {
  all = choices.chars.list()
  all[rng.below(all.size)]
}

// Changes a text in ways that nobody could proofread for.
fn paste_over(edit rng: random.Rng, edit text: Text) {
  var pasted = ""
  for letter in text.chars {
    pasted.push_char(match letter {
      ' ' => one_of(edit rng, spaces)
      '-' => one_of(edit rng, dashes)
      '\'' => one_of(edit rng, apostrophes)
      else => letter
    })

    if rng.below(6) == 0 { pasted.push_char(one_of(edit rng, unseen)) }
  }

  if rng.below(2) == 0 { pasted.push_char(one_of(edit rng, unseen)) }
  text = pasted
}

// The example, with every sort of space, hyphen, apostrophe and note in its receipts.
fn punctuated() -> Case {
  var case = example()
  for at in case.spots() {
    edit step = case.step(at)
    step.giver.name = step.giver.name.replace("Nair", "O'Neil-Nair")
    step.keeper.name = step.keeper.name.replace("Nair", "O'Neil-Nair")
    if step.weighed.amount.is_empty() { continue }
    step.weighed.amount += " g "
    step.weighed.error = " +/- {step.weighed.error} g"
  }

  case.step(spot(0, 0)).weighed.gross = Gross { packaging: "500 mg", error: "1 mg" }
  case.step(spot(0, 2)).weighed.gross = Gross {}
  case.step(spot(0, 5)).seal_applied = "not legible"
  case.step(spot(5, 2)).keeper.name = "Unknown"
  case.people.join("Tom Whitlock", "Det. Luis Ortega")
  case
}

// Their names are left out, since those are shown as they were typed.
fn gaps_put_to_each_witness(case: Case) -> List<List<Int>> {
  witnesses(case, review(case)).map(witness => witness.lines.flat_map(line => line.gaps))
}

test "pasting over any name, seal or weight changes no gap, witness or row under People" (
  seed: u32,
) {
  typed = punctuated()
  var rng = random.new(seed), pasted = copy typed
  for at in pasted.spots() {
    edit step = pasted.step(at)
    paste_over(edit rng, edit step.giver.name)
    paste_over(edit rng, edit step.keeper.name)
    paste_over(edit rng, edit step.seal_found)
    paste_over(edit rng, edit step.seal_applied)
    paste_over(edit rng, edit step.weighed.amount)
    paste_over(edit rng, edit step.weighed.error)
    paste_over(edit rng, edit step.left.amount)
    if edit step.weighed.gross is some(gross) {
      paste_over(edit rng, edit gross.packaging)
      paste_over(edit rng, edit gross.error)
    }
  }

  expect review(pasted).map(gap => gap.finding) == review(typed).map(gap => gap.finding)
  expect gaps_put_to_each_witness(pasted) == gaps_put_to_each_witness(typed)
  expect Roster(pasted).names.values().map(name => (name.typed.size, name.pages))
    == Roster(typed).names.values().map(name => (name.typed.size, name.pages))
  expect pasted.names().size == typed.names().size
}

// Cases as JSON, for files and for the browser's storage.
import json
import ./rules/case { Case }
import ./rules/shape { is_sound }

const example_json: [u8] = embed "example.json"

pub fn example() -> Case {
  read(example_json.utf8_lossy()) else panic("the example is a case file")
}

pub fn read(text: Str) -> Case? {
  claim if result is some(opened) { is_sound(opened.items) }

  var case = try json.try_decode<Case>(text)
  case.people = case.people.rejoined()
  if case.is_well_formed() { case } else { none }
}

pub fn write(case: Case) -> Text { json.pretty(json.encode(case)) }

// A name that's safe for a file, as in "state-v-hale".
pub fn base_name(case: Case) -> Text {
  var plain = ""
  for letter in case.title.lower_ascii().first_bytes(80).bytes {
    plain.push(if letter is 'a'..='z' | '0'..='9' { letter } else { ' ' })
  }

  if plain.is_blank() { "case" } else { plain.words().list().join("-") }
}

expect read(write(example())) == example()
expect read(each("", "[]", `{}`, `{"items":[{"steps":[]}]}`)) is none

// Cases as JSON, for files and for the browser's storage.
import json
import ./rules/case { Case }

const example_json: [u8] = embed "example.json"

pub fn example() -> Case {
  read(example_json.utf8_lossy()) else panic("the example is a case file")
}

pub fn read(text: Str) -> Case? {
  case = try json.try_decode<Case>(text)
  if case.is_well_formed() { case } else { none }
}

pub fn write(case: Case) -> Text { json.pretty(json.encode(case)) }

expect read(write(example())) == example()
expect read(each("", "[]", `{}`, `{"items":[{"steps":[]}]}`)) is none

// The names on a case's receipts.
import ../rules/case { Case }
import ../rules/people { People }
import ../rules/typed_text { look_key, name_key }
import ./words

// `typed` has each way that it's typed, which differ only in case or punctuation.
pub data Name { typed: List<Text> = [], pages: List<Text> = [] }

// `names` is by each one's key, and leaves out those that count as blank.
pub data Roster { names: Map<Text, Name>, people: People }

pub fn Roster.new(case: Case) -> Roster {
  var names = Map<Text, Name>(), key_by_look = Map<Text, Text>()
  for typed in case.names() {
    names.get_or_insert(name_key(typed), Name {}).typed.push(typed)
    key_by_look[look_key(typed)] = name_key(typed)
  }

  for spot in case.spots() {
    step = case.step(spot)
    for signer in step.signers() {
      key = key_by_look.get(look_key(signer.name)) else continue
      if not names[key].pages.has(words.page(step)) { names[key].pages.push(words.page(step)) }
    }
  }

  Roster { names, people: case.people }
}

// The names that the receipts have for whoever has this one, starting with the one to call them by.
pub fn Roster.spellings(self, name: Str) -> List<Text> {
  @people.names_of(name).filter_map(own => copy @names.get(name_key(own))?.typed[0])
}

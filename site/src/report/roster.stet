// The names on a case's receipts.
import ../rules/case { Case }
import ../rules/people { People }
import ../rules/typed_text { look_alike, name_key }
import ./words

// `typed` has each way that it's typed, which differ only in case or punctuation.
pub data Name { typed: List<Text> = [], pages: List<Text> = [] }

// `names` is by each one's key, and leaves out those that count as blank.
pub data Roster { names: Map<Text, Name>, people: People }

pub fn Roster.new(case: Case) -> Roster {
  var names = Map<Text, Name>()
  for spot in case.spots() {
    step = case.step(spot)
    for signer in step.signers().filter(it => it.is_named()) {
      edit name = names.get_or_insert(name_key(signer.name), Name {})
      if not name.typed.any(it => look_alike(it, signer.name)) {
        name.typed.push(signer.name.trim())
      }

      if not name.pages.has(words.page(step)) { name.pages.push(words.page(step)) }
    }
  }

  Roster { names, people: case.people }
}

// The names that the receipts have for whoever has this one, starting with the one to call them by.
pub fn Roster.spellings(self, name: Str) -> List<Text> {
  @people.names_of(name).filter_map(own => copy @names.get(name_key(own))?.typed[0])
}

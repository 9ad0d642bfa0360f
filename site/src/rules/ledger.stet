// An item's ledger lists, in order, each time it was weighed and each amount that was taken out.
import ./case { Case, Spot }
import ./weight { Weight }

pub type Source = weighed | left | portion(item: Int) | used
pub data Entry { at: Spot, source: Source, weight: Weight }

pub fn Entry.is_taken(self) -> Bool { @source is :portion(_) | :used }

// Each item's weight on its first receipt.
pub fn first_weights(case: Case) -> List<Weight?> {
  case.items.map(item => item.steps[0].weighed.weight())
}

// `portion_weights` has what to count each item as, where it's taken from its parent.
pub fn ledger(case: Case, item: Int, portion_weights: [Weight?]) -> List<Entry> {
  var entries = List<Entry>()
  for position, step in case.items[item].steps {
    at = Spot { item, position }
    enter(edit entries, at, :weighed, step.weighed.weight())
    for portion in case.portions(at) {
      enter(edit entries, at, :portion(portion), portion_weights[portion])
    }

    enter(edit entries, at, :used, step.used.weight())
    enter(edit entries, at, :left, step.left.weight())
  }

  entries
}

fn enter(edit entries: List<Entry>, at: Spot, source: Source, known: Weight?) {
  if known is some(weight) { entries.push(Entry { at, source, weight }) }
}

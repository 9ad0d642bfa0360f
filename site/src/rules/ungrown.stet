// What each portion weighed before it grew, which is before it had a gain or an excess of its own.
// Its parent answers for that much, and the growth is flagged on the portion.
import ./case { Case, Spot }
import ./excess { accounts_for, heaviest, heaviest_parts }
import ./finding { Finding }
import ./ledger { Entry, first_weights }
import ./loss_or_gain { shows_growth }
import ./weight { Weight }
import ./weight_specs { surely }

// Both are by item. `parts` has the weights on the receipts that add up to each one's weight.
pub type Ungrown { pub readonly weights: List<Weight?>, parts: Map<Int, List<Entry>> = Map() }

// Each item counts as its first weight until it's weighed here.
pub fn Ungrown.new(case: Case) -> Ungrown { Ungrown { weights: first_weights(case) } }

// Takes an item's weight from its ledger. Its own portions have to have been weighed first.
pub fn Ungrown.weigh(edit self, item: Int, entries: [Entry], found: [Finding]) {
  claim shows_growth(entries, found) or accounts_for(surely(@weights[item]), entries)
  claim @weights.size == (old @weights).size
  claim every other in 0..@weights.size {
    other == item or @weights[other] == (old @weights)[other]
  }

  grew_at = entries.find_where(entry => found.any(finding => finding.is_growth_at(entry)))
  before = entries[..grew_at else entries.size]
  @weights[item] = heaviest(before)
  @parts[item] = heaviest_parts(before)
    .flat_map(entry => if entry.source is :portion(portion) { @parts[portion] } else { [entry] })
}

// The weights that a portion in a ledger is counted by, other than its first.
pub fn Ungrown.later_weights(self, entry: Entry) -> List<Entry> {
  :portion(item) = entry.source else return []
  @parts[item].filter(part => part.at != Spot { item, position: 0 })
}

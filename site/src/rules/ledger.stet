// An item's ledger lists, in order, each time it was weighed and each amount that was taken out.
import ./case { Case, Spot }
import ./weight { Weight, Written }
import ./weight_specs {
  portions_of, portions_taken, surely, taken_at, taken_before, takes_an_amount,
}

part proofs/ledger

pub type Source = weighed | left | portion(item: Int) | used
pub data Entry { at: Spot, source: Source, weight: Weight }

pub fn Entry.is_taken(self) -> Bool { @source is :portion(_) | :used }

pub fn Entry.is_same_field(self, other: Entry) -> Bool {
  @at == other.at and @source == other.source
}

// Whether this weighing of an item comes later than another.
pub fn Entry.is_after(self, other: Entry) -> Bool {
  (@at.position, @source == :left) > (other.at.position, other.source == :left)
}

// The position of the first step that can take anything out after this weighing.
pub fn Entry.next_step(self) -> Int {
  @at.position + (if @source == :left { 1 } else { 0 })
}

// The field of the receipt that it was copied from, which for a portion is its first weight.
pub fn Entry.written(self, case: Case) -> Written {
  match @source {
    :weighed => case.step(@at).weighed
    :left => case.step(@at).left
    :used => case.step(@at).used
    :portion(item) => case.items[item].steps[0].weighed
  }
}

pub spec fn surely_taken(entry: Entry) -> Int {
  if entry.is_taken() { surely(entry.weight) } else { 0 }
}

// Each item's weight on its first receipt.
pub fn first_weights(case: Case) -> List<Weight?> {
  claim result == weight_specs.as_recorded(case)

  case.items.map(item => item.steps[0].weighed.weight())
}

// `portion_weights` has what to count each item as, where it's taken from its parent.
pub fn ledger(case: Case, item: Int, portion_weights: [Weight?]) -> List<Entry> {
  require 0 <= item < case.items.size and portion_weights.size == case.items.size
  claim is_ledger(result, case, item, case.items[item].steps.size, portion_weights)

  var entries = List<Entry>()
  for position in 0..case.items[item].steps.size {
    // This is the ledger of the steps so far.
    invariant is_ledger(entries, case, item, position, portion_weights)

    more = entries_at(case, Spot { item, position }, portion_weights)
    proof grows_by_a_step(entries, more, case, Spot { item, position }, portion_weights)
    entries += more
  }

  entries
}

fn entries_at(case: Case, at: Spot, portion_weights: [Weight?]) -> List<Entry> {
  require case.has(at) and portion_weights.size == case.items.size
  claim are_entries_at(result, case, at, portion_weights)

  step = case.step(at)
  before = entry_for(at, :weighed, step.weighed.weight())
  taken = portions_at(case, at, portion_weights) + entry_for(at, :used, step.used.weight())
  after = entry_for(at, :left, step.left.weight())
  proof makes_a_step(before, taken, after, case, at, portion_weights)
  before + taken + after
}

fn portions_at(case: Case, at: Spot, weights: [Weight?]) -> List<Entry> {
  require case.has(at) and weights.size == case.items.size
  claim every entry in result {
    entry.at == at and entry.is_taken() and is_on_receipt(entry, case, weights)
  }

  claim result.sum(surely_taken) == portions_taken(case, at, weights)
  claim lists_portions(result, case, at, weights)

  portions = case.portions(at)
  var entries = List<Entry>()
  for index, item in portions {
    invariant entries.sum(surely_taken) == portions[..index].sum(it => surely(weights[it]))

    entries += entry_for(at, :portion(item), weights[item])
  }

  entries
}

pub fn entry_for(at: Spot, source: Source, known: Weight?) -> List<Entry> {
  if known is some(weight) { [Entry { at, source, weight }] } else { [] }
}

// Whether this is the whole ledger of an item's steps before `end`, with nothing made up.
pub spec fn is_ledger(
  entries: [Entry],
  case: Case,
  item: Int,
  end: Int,
  weights: [Weight?],
) -> Bool {
  require 0 <= item < case.items.size and weights.size == case.items.size
  require 0 <= end <= case.items[item].steps.size

  entries.sum(surely_taken) == taken_before(case, item, end, weights)
    and (every entry in entries {
      entry.at.item == item and entry.at.position < end and is_on_receipt(entry, case, weights)
    })
    and is_in_order(entries)
    and (every index in 0..entries.size { is_in_place(entries, index, case, weights) })
    and every position in 0..end {
      lists_step(
        entries,
        case,
        Spot { item, position },
        taken_before(case, item, position, weights),
        weights,
      )
    }
}

// The entries go step by step, and a step's weight before comes ahead of its weight left.
pub spec fn is_in_order(entries: [Entry]) -> Bool {
  every last, later in entries {
    every first in 0..last {
      entries[first].at.position <= later.at.position
        and (entries[first].at != later.at
          or later.source != :weighed and entries[first].source != :left)
    }
  }
}

pub spec fn is_on_receipt(entry: Entry, case: Case, weights: [Weight?]) -> Bool {
  require weights.size == case.items.size

  if not case.has(entry.at) { return false }
  step = case.step(entry.at)
  match entry.source {
    :weighed => step.weighed.weight() == entry.weight
    :left => step.left.weight() == entry.weight
    :used => step.used.weight() == entry.weight
    :portion(item) => entry.at.item < item < case.items.size
      and case.items[item].taken_at == step.id
      and weights[item] == entry.weight
  }
}

// Whether a weighing comes after just what had been taken by then, and an amount no earlier or
// later than its step.
pub spec fn is_in_place(entries: [Entry], index: Int, case: Case, weights: [Weight?]) -> Bool {
  require 0 <= index < entries.size and weights.size == case.items.size

  at = entries[index].at
  case.has(at)
    and fits_step(
      entries,
      index,
      taken_before(case, at.item, at.position, weights),
      taken_at(case, at, weights),
    )
}

pub spec fn fits_step(entries: [Entry], index: Int, earlier: Int, taken: Int) -> Bool {
  require 0 <= index < entries.size

  so_far = entries[..index + 1].sum(surely_taken)
  match entries[index].source {
    :weighed => so_far == earlier
    :left => so_far == earlier + taken
    else => so_far <= earlier + taken
  }
}

// Whether a step's weighings are listed, with all that it took out between them. `earlier` is how
// much the steps before it took.
pub spec fn lists_step(
  entries: [Entry],
  case: Case,
  at: Spot,
  earlier: Int,
  weights: [Weight?],
) -> Bool {
  require case.has(at) and weights.size == case.items.size

  taken = taken_at(case, at, weights)
  lists_weighing(entries, at, case.step(at).weighed.weight(), earlier)
    and lists_weighing(entries, at, case.step(at).left.weight(), earlier + taken)
    and (not takes_an_amount(case, at, weights) or lists_taking(entries, at, earlier + taken))
    and lists_portions(entries, case, at, weights)
}

pub spec fn lists_portions(entries: [Entry], case: Case, at: Spot, weights: [Weight?]) -> Bool {
  require case.has(at) and weights.size == case.items.size

  every item in portions_of(case, at) {
    if weights[item] is some(weight) { entries.has(Entry { at, source: :portion(item), weight }) }
  }
}

pub spec fn lists_weighing(entries: [Entry], at: Spot, known: Weight?, taken: Int) -> Bool {
  weight = known else return true
  any index, entry in entries {
    entry.at == at
      and not entry.is_taken()
      and entry.weight == weight
      and entries[..index].sum(surely_taken) == taken
  }
}

pub spec fn lists_taking(entries: [Entry], at: Spot, taken: Int) -> Bool {
  any index, entry in entries {
    entry.at == at and entry.is_taken() and entries[..index + 1].sum(surely_taken) == taken
  }
}

// The lemmas by which the heaviest weights of an item's portions lead to its own.
part of later_excess

// Whether these are an item's own excesses, and it has one if it gives out too much.
pub spec fn shows_too_much(found: [Excess], case: Case, item: Int) -> Bool {
  require 0 <= item < case.items.size

  (every excess in found { excess.at.item == item and is_from_case(excess, case) })
    and if weight_specs.gives_out_too_much(case, item) { found.size > 0 }
}

// Whether an excess is at a box, and its portions were taken from that box's item.
pub spec fn is_from_case(excess: Excess, case: Case) -> Bool {
  case.has(excess.at) and every entry in excess.taken {
    case.has(entry.at)
      and entry.at.item == excess.at.item
      and if entry.source is :portion(item) {
        entry.at.item < item < case.items.size
          and case.items[item].taken_at == case.step(entry.at).id
      }
  }
}

// Whether each item from `first` on is counted as at least what it has to have weighed.
spec fn are_enough(weights: [Weight?], case: Case, first: Int) -> Bool {
  require 0 <= first and weights.size == case.items.size

  every item in first..case.items.size {
    surely(weights[item]) >= weight_specs.needed(case, item, 0)
  }
}

// The same, of just one item's portions.
pub spec fn are_enough_for(weights: [Weight?], case: Case, item: Int) -> Bool {
  require 0 <= item < case.items.size and weights.size == case.items.size

  every portion in item + 1..case.items.size {
    if case.items[portion].taken_at is some(id) and holds(case.items[item], id) {
      surely(weights[portion]) >= weight_specs.needed(case, portion, 0)
    }
  }
}

pub proof fn takes_all_that_leaves(case: Case, at: Spot, weights: [Weight?]) {
  require case.has(at)
    and weights.size == case.items.size
    and are_enough_for(weights, case, at.item)
  claim weight_specs.leaving(case, at) <= taken_at(case, at, weights)
}

proof fn leaving_is_taken(case: Case, item: Int, position: Int, weights: [Weight?]) {
  require 0 <= item < case.items.size and 0 <= position <= case.items[item].steps.size
  require weights.size == case.items.size and are_enough(weights, case, item + 1)

  spec all = taken_before(case, item, case.items[item].steps.size, weights)
  claim leaving_from(case, item, position) <= all - taken_before(case, item, position, weights)
  claim taken_before(case, item, position, weights) <= all

  decreases case.items[item].steps.size - position

  if position < case.items[item].steps.size {
    takes_all_that_leaves(case, Spot { item, position }, weights)
    leaving_is_taken(case, item, position + 1, weights)
  }
}

pub proof fn heaviest_is_enough(
  entries: [Entry],
  least: Int,
  case: Case,
  item: Int,
  position: Int,
  weights: [Weight?],
) {
  require 0 <= item < case.items.size and 0 <= position <= case.items[item].steps.size
  require weights.size == case.items.size and are_enough_for(weights, case, item)
  require is_ledger(entries, case, item, case.items[item].steps.size, weights)
  require accounts_for(least, entries)
  claim taken_before(case, item, position, weights) + weight_specs.needed(case, item, position)
    <= least
  decreases case.items[item].steps.size - position

  if position < case.items[item].steps.size {
    takes_all_that_leaves(case, Spot { item, position }, weights)
    heaviest_is_enough(entries, least, case, item, position + 1, weights)
  }
}

spec fn is_ever_overdrawn(case: Case, item: Int, weights: [Weight?]) -> Bool {
  require 0 <= item < case.items.size and weights.size == case.items.size

  any position in 0..case.items[item].steps.size {
    overdraws(case, Spot { item, position }, weights)
  }
}

// Going back from `at`, the last step to take anything out is one that overdraws the item.
proof fn some_step_overdraws(case: Case, from: Int, at: Spot, weights: [Weight?]) {
  require case.has(at) and weights.size == case.items.size and 0 <= from <= at.position
  require is_overdrawn_since(case, from, at, weights)
  claim is_ever_overdrawn(case, at.item, weights)
  decreases at.position

  if not takes_an_amount(case, at, weights) {
    prove taken_at(case, at, weights) == 0
    some_step_overdraws(case, from, Spot { ..at, position: at.position - 1 }, weights)
  }
}

proof fn too_much_overdraws(case: Case, item: Int, weights: [Weight?]) {
  require 0 <= item < case.items.size
  require weights.size == case.items.size and are_enough(weights, case, item + 1)
  claim if weight_specs.gives_out_too_much(case, item) { is_ever_overdrawn(case, item, weights) }

  prove every position, step in case.items[item].steps {
    if is_more(leaving_from(case, item, position), step.weighed.weight())
        or is_more(leaving_from(case, item, position + 1), step.left.weight()) {
      is_ever_overdrawn(case, item, weights)
    }
  } by {
    leaving_is_taken(case, item, position + 1, weights)
    some_step_overdraws(
      case,
      position,
      Spot { item, position: case.items[item].steps.size - 1 },
      weights,
    )
  }
}

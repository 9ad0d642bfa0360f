// The lemmas that carry an excess in a ledger over to the boxes, and back.
part of excess

pub proof fn ledger_shows_excesses(
  entries: [Entry],
  found: [Excess],
  case: Case,
  item: Int,
  weights: [Weight?],
) {
  require 0 <= item < case.items.size and weights.size == case.items.size
  require is_ledger(entries, case, item, case.items[item].steps.size, weights)
  require every last in 0..entries.size {
    every first in 0..last {
      if is_outweighed(entries, first, last) { found.any(excess => excess.at == entries[last].at) }
    }
  }

  require every excess in found {
    any last in 0..entries.size {
      excess.at == entries[last].at and any first in 0..last { is_outweighed(entries, first, last) }
    }
  }

  claim are_excesses_of(found, case, item, weights)

  prove every position in 0..case.items[item].steps.size {
    at = Spot { item, position }
    if overdraws(case, at, weights) { is_outweighed_at(entries, at) }
  } by {
    prove every from in 0..=position {
      at = Spot { item, position }
      if takes_an_amount(case, at, weights) and is_overdrawn_since(case, from, at, weights) {
        is_outweighed_at(entries, at)
      }
    } by {
      if takes_an_amount(case, Spot { item, position }, weights)
          and is_overdrawn_since(case, from, Spot { item, position }, weights) {
        overdrawn_is_outweighed(entries, case, from, Spot { item, position }, weights)
      }
    }
  }

  prove every last in 0..entries.size {
    every first in 0..last {
      if is_outweighed(entries, first, last) { overdraws(case, entries[last].at, weights) }
    }
  } by {
    outweighed_is_overdrawn(entries, first, last, case, item, weights)
  }
}

proof fn overdrawn_is_outweighed(
  entries: [Entry],
  case: Case,
  from: Int,
  at: Spot,
  weights: [Weight?],
) {
  require case.has(at) and weights.size == case.items.size and 0 <= from <= at.position
  require is_ledger(entries, case, at.item, case.items[at.item].steps.size, weights)
  require takes_an_amount(case, at, weights) and is_overdrawn_since(case, from, at, weights)
  claim is_outweighed_at(entries, at)

  start = Spot { ..at, position: from }
  so_far = taken_before(case, at.item, at.position + 1, weights)
  outweighs_weighing(
    entries,
    start,
    case.step(start).weighed.weight(),
    taken_before(case, at.item, from, weights),
    at,
    so_far,
  )
  outweighs_weighing(
    entries,
    start,
    case.step(start).left.weight(),
    taken_before(case, at.item, from + 1, weights),
    at,
    so_far,
  )
}

spec fn is_outweighed_at(entries: [Entry], at: Spot) -> Bool {
  any last in 0..entries.size {
    entries[last].at == at and any first in 0..last { is_outweighed(entries, first, last) }
  }
}

proof fn outweighs_weighing(
  entries: [Entry],
  start: Spot,
  known: Weight?,
  earlier: Int,
  at: Spot,
  so_far: Int,
) {
  require lists_weighing(entries, start, known, earlier) and lists_taking(entries, at, so_far)
  require if known is some(weight) { weight.micrograms + weight.error >= 0 }
  claim if is_more(so_far - earlier, known) { is_outweighed_at(entries, at) }
}

proof fn outweighed_is_overdrawn(
  entries: [Entry],
  first: Int,
  last: Int,
  case: Case,
  item: Int,
  weights: [Weight?],
) {
  require 0 <= item < case.items.size and weights.size == case.items.size
  require is_ledger(entries, case, item, case.items[item].steps.size, weights)
  require 0 <= first < last < entries.size and is_outweighed(entries, first, last)
  claim overdraws(case, entries[last].at, weights)

  prove if entries[last].source is :portion(taken) {
    portions_of(case, entries[last].at).has(taken)
  }

  prove is_overdrawn_since(case, entries[first].at.position, entries[last].at, weights)
}

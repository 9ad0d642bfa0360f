// Checks that no more was taken out of an item than it weighed.
import ./case { Case, Spot }
import ./finding { Excess }
import ./ledger { Entry, is_ledger, lists_taking, lists_weighing, surely_taken }
import ./weight { Weight, total }
import ./weight_specs {
  at_least, is_more, is_overdrawn_since, overdraws, portions_of, surely, taken_before,
  takes_an_amount,
}

part proofs/excess

// Finds each step by which more has been taken out than some earlier weighing allows.
pub fn excesses(entries: [Entry]) -> List<Excess> {
  claim every last in 0..entries.size {
    every first in 0..last {
      if is_outweighed(entries, first, last) { result.any(excess => excess.at == entries[last].at) }
    }
  }

  claim every excess in result {
    any last in 0..entries.size {
      excess.at == entries[last].at and any first in 0..last { is_outweighed(entries, first, last) }
    }
  }

  claim every excess in result {
    every entry in excess.taken { entries.has(entry) }
  }

  var found = List<Excess>()

  // Going backward, a sampling's one excess is found at its last portion, and so lists them all.
  for last in reverse 0..entries.size {
    at = entries[last].at
    if found.any(excess => excess.at == at) { continue }
    first = last_outweighed(entries, last) else continue
    taken = entries[first..last + 1].filter(counts)
    is_at_least =
      entries[first].weight.includes_packaging or takes_packaging(entries[first..last + 1])
    found.push(Excess { at, parent: entries[first], taken, is_at_least })
  }

  found
}

// Whether all that was taken after the weighing `first`, up to `last`, is more than was there, even
// with every scale's error in the paperwork's favor.
spec fn is_outweighed(entries: [Entry], first: Int, last: Int) -> Bool {
  require 0 <= first < last < entries.size

  parent = entries[first]
  entries[last].is_taken()
    and not parent.is_taken()
    and entries[first + 1..last + 1].sum(surely_taken)
      > parent.weight.micrograms + parent.weight.error
}

fn last_outweighed(entries: [Entry], last: Int) -> Int? {
  require 0 <= last < entries.size
  claim match result {
    some(first) => 0 <= first < last and is_outweighed(entries, first, last)
    none => every first in 0..last { not is_outweighed(entries, first, last) }
  }

  if not entries[last].is_taken() { return none }
  var taken = 0
  for first in reverse 0..last + 1 {
    invariant taken == entries[first..last + 1].sum(surely_taken)

    entry = entries[first]
    if not entry.is_taken() and taken > entry.weight.most() { return first }
    if counts(entry) { taken += entry.weight.least() }
  }

  none
}

// An amount that's smaller than its own error, or includes packaging, may be nothing, but it can't
// be less than that.
pub fn counts(entry: Entry) -> Bool {
  entry.is_taken()
    and not entry.weight.includes_packaging
    and entry.weight.micrograms > entry.weight.error
}

pub fn takes_packaging(entries: [Entry]) -> Bool {
  entries.any(entry => entry.is_taken() and entry.weight.includes_packaging)
}

// The most that an item's ledger says it must have weighed at the start. If that could be nothing,
// it's the gross weight that the item starts with, or else none.
pub fn heaviest(entries: [Entry]) -> Weight? {
  claim accounts_for(surely(result), entries)

  weight = total(heaviest_parts(entries).map(entry => entry.weight))
  if weight.least() > 0 { return weight }
  first = try entries.first()
  if first.weight.includes_packaging { first.weight } else { none }
}

// The entries that add up to that. They're some weighing and what had been taken by then, or else
// all that was ever taken.
pub fn heaviest_parts(entries: [Entry]) -> List<Entry> {
  claim accounts_for(result.sum(entry => entry.weight.micrograms - entry.weight.error), entries)
  claim every part in result { not part.weight.includes_packaging }

  var parts = List<Entry>(), most = 0, taken = 0
  for index, entry in entries {
    invariant taken == entries[..index].sum(surely_taken)
    invariant most == parts.sum(part => part.weight.micrograms - part.weight.error)

    if counts(entry) { taken += entry.weight.least() }
    needed = if entry.is_taken() { taken } else { taken + entry.weight.least() }
    if needed > most {
      (parts, most) = (entries[..index].filter(counts) + [entry], needed)
    }
  }

  parts
}

pub spec fn accounts_for(least: Int, entries: [Entry]) -> Bool {
  least >= entries.sum(surely_taken) and every index, entry in entries {
    entry.is_taken() or least >= entries[..index].sum(surely_taken) + at_least(entry.weight)
  }
}

// Whether `found` has an excess at each of an item's steps that overdraws it, and at no step
// before.
pub spec fn are_excesses_of(found: [Excess], case: Case, item: Int, weights: [Weight?]) -> Bool {
  require 0 <= item < case.items.size and weights.size == case.items.size

  (every position in 0..case.items[item].steps.size {
    at = Spot { item, position }
    if overdraws(case, at, weights) { found.any(excess => excess.at == at) }
  })
    and every excess in found {
      excess.at.item == item and case.has(excess.at) and overdraws(case, excess.at, weights)
    }
}

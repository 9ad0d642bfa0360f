// What the claims about weight mean. Nothing here runs. These go straight by the boxes, and know
// nothing of the ledgers that the checks use.
import ./case { Case, Spot }
import ./weight { Weight }

// The least that a weight can stand for, which is nothing if it isn't known.
pub spec fn surely(known: Weight?) -> Int {
  claim result >= 0

  if known is some(weight) { max(0, at_least(weight)) } else { 0 }
}

// A gross weight with no packaging weight could be all packaging.
pub spec fn at_least(weight: Weight) -> Int {
  if weight.includes_packaging { 0 } else { weight.micrograms - weight.error }
}

// Each item's weight on its first receipt.
pub spec fn as_recorded(case: Case) -> [Weight?] {
  case.items.map(item => if item.steps.size > 0 { item.steps[0].weighed.weight() } else { none })
}

// What a step surely took out, as portions or in a test, if each item weighs as in `weights`.
pub spec fn taken_at(case: Case, at: Spot, weights: [Weight?]) -> Int {
  require case.has(at) and weights.size == case.items.size
  claim result >= 0

  portions_taken(case, at, weights) + surely(case.step(at).used.weight())
}

pub spec fn portions_taken(case: Case, at: Spot, weights: [Weight?]) -> Int {
  require case.has(at) and weights.size == case.items.size
  claim result >= 0

  portions_of(case, at).sum(item => surely(weights[item]))
}

// The items that name this step as the one they were taken at.
pub spec fn portions_of(case: Case, at: Spot) -> [Int] {
  require case.has(at)
  claim every item in result { at.item < item < case.items.size }
  claim every item in at.item + 1..case.items.size {
    result.has(item) == (case.items[item].taken_at == case.step(at).id)
  }

  later = range_list(at.item + 1, case.items.size)
  prove every item in at.item + 1..case.items.size { later[item - at.item - 1] == item }
  later.filter(item => case.items[item].taken_at == case.step(at).id)
}

// What an item's steps before the position `end` surely took out.
pub spec fn taken_before(case: Case, item: Int, end: Int, weights: [Weight?]) -> Int {
  require 0 <= item < case.items.size and weights.size == case.items.size
  require 0 <= end <= case.items[item].steps.size
  decreases end

  if end == 0 { return 0 }
  taken_before(case, item, end - 1, weights)
    + taken_at(case, Spot { item, position: end - 1 }, weights)
}

pub spec fn takes_an_amount(case: Case, at: Spot, weights: [Weight?]) -> Bool {
  require case.has(at) and weights.size == case.items.size

  case.step(at).used.weight() is not none
    or any item in portions_of(case, at) { weights[item] is not none }
}

// Whether a step takes something out, and all that's been taken since some weighing of the item is
// then more than was there, even with every scale's error in the paperwork's favor.
pub spec fn overdraws(case: Case, at: Spot, weights: [Weight?]) -> Bool {
  opaque

  require case.has(at) and weights.size == case.items.size

  takes_an_amount(case, at, weights)
    and any from in 0..=at.position { is_overdrawn_since(case, from, at, weights) }
}

pub spec fn is_overdrawn_since(case: Case, from: Int, at: Spot, weights: [Weight?]) -> Bool {
  require case.has(at) and weights.size == case.items.size and 0 <= from <= at.position

  step = case.items[at.item].steps[from]
  so_far = taken_before(case, at.item, at.position + 1, weights)
  is_more(so_far - taken_before(case, at.item, from, weights), step.weighed.weight())
    or is_more(so_far - taken_before(case, at.item, from + 1, weights), step.left.weight())
}

pub spec fn is_more(taken: Int, known: Weight?) -> Bool {
  known is some(weight) and taken > weight.micrograms + weight.error
}

// The least that has to arrive at a step, for every weighing from there on to be right, including
// those of its portions and theirs.
pub spec fn needed(case: Case, item: Int, position: Int) -> Int {
  require 0 <= item < case.items.size and 0 <= position <= case.items[item].steps.size
  claim result >= 0
  decreases (case.items.size - item, case.items[item].steps.size - position, 1)

  if position == case.items[item].steps.size { return 0 }
  step = case.items[item].steps[position]
  staying = max(surely(step.left.weight()), needed(case, item, position + 1))
  max(surely(step.weighed.weight()), leaving(case, Spot { item, position }) + staying)
}

// The least that has to leave an item at a step.
pub spec fn leaving(case: Case, at: Spot) -> Int {
  require case.has(at)
  decreases (case.items.size - at.item, case.items[at.item].steps.size - at.position, 0)

  surely(case.step(at).used.weight()) + needed_by(case, at.item, portions_of(case, at))
}

// What's needed by some portions of `parent` together.
pub spec fn needed_by(case: Case, parent: Int, portions: [Int]) -> Int {
  require 0 <= parent < case.items.size
    and every item in portions { parent < item < case.items.size }
  decreases (case.items.size - parent, 0, portions.size)

  last = portions.last() else return 0
  needed_by(case, parent, portions[..portions.size - 1]) + needed(case, last, 0)
}

pub spec fn leaving_from(case: Case, item: Int, position: Int) -> Int {
  require 0 <= item < case.items.size and 0 <= position <= case.items[item].steps.size
  decreases case.items[item].steps.size - position

  if position == case.items[item].steps.size { return 0 }
  leaving(case, Spot { item, position }) + leaving_from(case, item, position + 1)
}

// Whether more has to leave an item after one of its weighings than that weighing allows.
pub spec fn gives_out_too_much(case: Case, item: Int) -> Bool {
  opaque

  require 0 <= item < case.items.size

  any position, step in case.items[item].steps {
    is_more(leaving_from(case, item, position), step.weighed.weight())
      or is_more(leaving_from(case, item, position + 1), step.left.weight())
  }
}

// Whether an item and the portions that leave it after one of its weighings have to come to more
// than that weighing allows.
pub spec fn comes_to_more(case: Case, item: Int) -> Bool {
  opaque

  require 0 <= item < case.items.size

  any position, step in case.items[item].steps {
    is_more(needed(case, item, position), step.weighed.weight())
      or is_more(needed(case, item, position + 1), step.left.weight())
  }
}

pub proof fn taken_only_grows(case: Case, item: Int, from: Int, to: Int, weights: [Weight?]) {
  require 0 <= item < case.items.size and weights.size == case.items.size
  require 0 <= from <= to <= case.items[item].steps.size
  claim taken_before(case, item, from, weights) <= taken_before(case, item, to, weights)
}

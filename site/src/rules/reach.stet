// How far a gap's doubt spreads.
import ./case { Case, Spot }
import ./shape { has_arrow, is_sound }

// Whether a gap at one step puts another in doubt.
pub fn reaches(case: Case, gap: Spot, target: Spot) -> Bool {
  require case.has(target)

  // On the item concerned, it reaches the gap's own step and the later ones.
  claim if target.item == gap.item { result == (target.position >= gap.position) }

  // Any other item is reached just if it's a portion taken from that item afterward.
  claim if target.item != gap.item { result == is_taken_after(case, target.item, gap) }

  claim if result { gap.item <= target.item }
  claim never panics
  claim terminates

  // As a recursion, this would hide from the prover that it never reads the booking limit.
  var at = target
  while at.item != gap.item {
    invariant case.has(at) and at.item <= target.item and (at == target or at.item < target.item)
    invariant at == target
      or parted_at(case, target.item, gap.item)
        == if at.item == gap.item { some(at.position) } else { parted_at(case, at.item, gap.item) }
    decreases at.item

    at = case.origin(at.item) else return false
  }

  at.position >= gap.position
}

// The tests that any of these steps puts in doubt.
pub fn results_downstream(case: Case, starts: [Spot]) -> List<Spot> {
  claim every spot in result { case.has(spot) }
  claim every spot: Spot {
    if case.has(spot) {
      result.has(spot)
        == (case.step(spot).kind == :lab_test
          and any start in starts { reaches(case, start, spot) })
    }
  }

  case.tests().filter(spot => any_reaches(case, starts, spot))
}

// The tests at an item's boxes strictly between two of them, or on what came of a portion taken
// there.
pub fn results_between(case: Case, first: Spot, last: Spot) -> List<Spot> {
  claim if first.item == last.item {
    every spot: Spot {
      result.has(spot)
        == (case.has(spot)
          and case.step(spot).kind == :lab_test
          and is_between(case, first, last, spot))
    }
  }

  results_downstream(case, [first.next()]).filter(spot => not reaches(case, last, spot))
}

pub fn any_reaches(case: Case, starts: [Spot], target: Spot) -> Bool {
  starts.any(start => reaches(case, start, target))
}

// Whether an item was taken from the gap's item at the gap or later, or from a portion that was.
pub spec fn is_taken_after(case: Case, item: Int, gap: Spot) -> Bool {
  require 0 <= item < case.items.size

  parted_at(case, item, gap.item) is some(position) and position >= gap.position
}

// Whether a box is on an item strictly between two of its boxes, or its material left the item
// there.
pub spec fn is_between(case: Case, first: Spot, last: Spot, target: Spot) -> Bool {
  require case.has(target)

  parted = if target.item == first.item {
    some(target.position)
  } else {
    parted_at(case, target.item, first.item)
  }

  parted is some(position) and first.position < position < last.position
}

// Where an item's material left `ancestor`, or none if it was never part of it.
pub spec fn parted_at(case: Case, item: Int, ancestor: Int) -> Int? {
  require 0 <= item < case.items.size
  decreases item

  sampling = case.origin(item) else return none
  if sampling.item == ancestor { return sampling.position }
  parted_at(case, sampling.item, ancestor)
}

// The seized item that an item's material came from.
pub spec fn seized_as(case: Case, item: Int) -> Int {
  require 0 <= item < case.items.size
  decreases item

  sampling = case.origin(item) else return item
  seized_as(case, sampling.item)
}

// A gap reaches its own box, and each box that an arrow leads to from one that it reaches. This
// takes nothing on trust from `origin`.
pub proof fn follows_the_arrows(case: Case, gap: Spot, target: Spot) {
  require is_sound(case.items) and case.has(gap) and case.has(target)
  claim reaches(case, gap, target)
    == (target == gap
      or any from: Spot { has_arrow(case, from, target) and reaches(case, gap, from) })

  if case.previous(target) is some(from) {
    prove has_arrow(case, from, target)
    prove every other: Spot {
      if has_arrow(case, other, target) { other == from }
    }

    prove reaches(case, gap, target) == (target == gap or reaches(case, gap, from))
  }
}

pub proof fn reach_carries_on(case: Case, gap: Spot, middle: Spot, target: Spot) {
  require case.has(middle) and case.has(target)
  claim if reaches(case, gap, middle) and reaches(case, middle, target) {
    reaches(case, gap, target)
  }

  decreases target.item

  if case.origin(target.item) is some(sampling) { reach_carries_on(case, gap, middle, sampling) }
}

// The harm would be a lawyer attacking a result with a gap that has nothing to do with it.
pub proof fn never_reaches_another_seizure(case: Case, gap: Spot, target: Spot) {
  require case.has(gap) and case.has(target)
  claim if reaches(case, gap, target) { seized_as(case, target.item) == seized_as(case, gap.item) }
  decreases target.item

  if case.origin(target.item) is some(sampling) {
    never_reaches_another_seizure(case, gap, sampling)
  }
}

pub proof fn never_reaches_the_parent(case: Case, gap: Spot, target: Spot) {
  require case.has(gap) and case.has(target)
  require case.origin(gap.item) is some(parent) and target.item <= parent.item
  claim not reaches(case, gap, target)
  decreases target.item

  if case.origin(target.item) is some(sampling) { never_reaches_the_parent(case, gap, sampling) }
}

// The lemmas by which an item with no gain or excess, nor any in its portions, is never heavier
// than it once was.
part of weight_checks

// Whether an item either has growth flagged, or else is in order and weighed at least `least`.
spec fn is_settled(found: [Finding], case: Case, item: Int, least: Weight?) -> Bool {
  require 0 <= item < case.items.size

  has_growth(found, case, item)
    or not weight_specs.comes_to_more(case, item)
      and surely(least) >= weight_specs.needed(case, item, 0)
}

proof fn settles(
  found: [Finding],
  entries: [Entry],
  least: Weight?,
  case: Case,
  item: Int,
  weights: [Weight?],
) {
  require 0 <= item < case.items.size and weights.size == case.items.size
  require is_sound(case.items) and are_placed(found, case)
  require is_ledger(entries, case, item, case.items[item].steps.size, weights)
  require every later in item + 1..case.items.size {
    is_settled(found, case, later, weights[later])
  }

  require if weight_specs.gives_out_too_much(case, item) { has_excess(found, item) }
  require shows_growth(entries, found)
    or never_gains(entries) and accounts_for(surely(least), entries)
  claim is_settled(found, case, item, least)

  if not has_growth(found, case, item) {
    prove are_enough_for(weights, case, item) by {
      prove every portion in item + 1..case.items.size {
        if case.items[portion].taken_at is some(id) and holds(case.items[item], id) {
          not has_growth(found, case, portion)
        }
      } by {
        growth_is_inherited(found, case, item, portion)
      }
    }

    own_growth_counts(found, entries, case, item)
    heaviest_is_enough(entries, surely(least), case, item, 0, weights)
    never_comes_to_more(entries, case, item, weights)
  }
}

proof fn growth_is_inherited(found: [Finding], case: Case, item: Int, portion: Int) {
  require is_sound(case.items) and 0 <= item < portion < case.items.size
  claim if case.items[portion].taken_at is some(id)
      and holds(case.items[item], id)
      and has_growth(found, case, portion) {
    has_growth(found, case, item)
  }

  if case.items[portion].taken_at is some(id) and holds(case.items[item], id) {
    (first, taken) = (Spot { item, position: 0 }, Spot { item: portion, position: 0 })
    prove case.origin(portion) is some(sampling) and sampling.item == item
    prove every start: Spot {
      if case.has(start) and reaches(case, taken, start) { reaches(case, first, start) }
    } by {
      if case.has(start) { reach_carries_on(case, first, taken, start) }
    }
  }
}

proof fn own_growth_counts(found: [Finding], entries: [Entry], case: Case, item: Int) {
  require 0 <= item < case.items.size and are_placed(found, case)
  require every entry in entries { entry.at.item == item and case.has(entry.at) }
  claim if has_excess(found, item) or shows_growth(entries, found) { has_growth(found, case, item) }
}

proof fn never_comes_to_more(entries: [Entry], case: Case, item: Int, weights: [Weight?]) {
  require 0 <= item < case.items.size and weights.size == case.items.size
  require is_ledger(entries, case, item, case.items[item].steps.size, weights)
    and never_gains(entries)
  require are_enough_for(weights, case, item) and not weight_specs.gives_out_too_much(case, item)
  claim not weight_specs.comes_to_more(case, item)

  prove every position, step in case.items[item].steps {
    not is_more(weight_specs.needed(case, item, position), step.weighed.weight())
      and not is_more(weight_specs.needed(case, item, position + 1), step.left.weight())
  } by {
    prove every first, before in entries {
      if before.at.position == position and not before.is_taken() {
        from = if before.source == :left { position + 1 } else { position }
        not is_more(weight_specs.needed(case, item, from), before.weight)
      }
    } by {
      if before.at.position == position and not before.is_taken() {
        needs_no_more(
          entries,
          first,
          case,
          item,
          if before.source == :left { position + 1 } else { position },
          weights,
        )
        prove not is_more(leaving_from(case, item, position), step.weighed.weight())
        prove not is_more(leaving_from(case, item, position + 1), step.left.weight())

        // It's one of the step's two weighings, and comes after just what had been taken by then.
        if before.source == :left {
          prove step.left.weight() == before.weight
          prove entries[..first].sum(surely_taken)
            == taken_before(case, item, position + 1, weights)
        } else {
          prove step.weighed.weight() == before.weight
          prove entries[..first].sum(surely_taken) == taken_before(case, item, position, weights)
        }
      }
    }

    // Each of the step's two weighings is one of those entries.
    prove ledger.lists_step(
      entries,
      case,
      Spot { item, position },
      taken_before(case, item, position, weights),
      weights,
    )
    takes_all_that_leaves(case, Spot { item, position }, weights)
    prove not is_more(weight_specs.needed(case, item, position + 1), step.left.weight())
    prove not is_more(weight_specs.needed(case, item, position), step.weighed.weight())
  }
}

// What's needed at a step after the weighing `first` is either all given out, or fits that
// weighing.
proof fn needs_no_more(
  entries: [Entry],
  first: Int,
  case: Case,
  item: Int,
  position: Int,
  weights: [Weight?],
) {
  require 0 <= item < case.items.size and 0 <= position <= case.items[item].steps.size
  require weights.size == case.items.size and are_enough_for(weights, case, item)
  require is_ledger(entries, case, item, case.items[item].steps.size, weights)
    and never_gains(entries)
  require 0 <= first < entries.size and not entries[first].is_taken()
  require entries[first].at.position < position
    or entries[first].at.position == position and entries[first].source == :weighed

  spec limit = entries[..first].sum(surely_taken)
    + entries[first].weight.micrograms
    + entries[first].weight.error
  claim weight_specs.needed(case, item, position)
    <= max(leaving_from(case, item, position), limit - taken_before(case, item, position, weights))

  decreases case.items[item].steps.size - position

  if position < case.items[item].steps.size {
    takes_all_that_leaves(case, Spot { item, position }, weights)
    needs_no_more(entries, first, case, item, position + 1, weights)
    prove every last, now in entries {
      if now.at.position == position and not now.is_taken() {
        entries[..last].sum(surely_taken) + weight_specs.at_least(now.weight) <= limit
      }
    }

    step = case.items[item].steps[position]
    prove if step.weighed.weight() is some(weight) {
      taken_before(case, item, position, weights) + weight_specs.at_least(weight) <= limit
    }

    prove if step.left.weight() is some(weight) {
      taken_before(case, item, position + 1, weights) + weight_specs.at_least(weight) <= limit
    }
  }
}

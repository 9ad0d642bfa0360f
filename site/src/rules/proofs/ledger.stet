// The lemmas by which a ledger is put together, a step at a time.
part of ledger

spec fn are_entries_at(entries: [Entry], case: Case, at: Spot, weights: [Weight?]) -> Bool {
  require case.has(at) and weights.size == case.items.size

  entries.sum(surely_taken) == taken_at(case, at, weights)
    and (every entry in entries { entry.at == at and is_on_receipt(entry, case, weights) })
    and is_in_order(entries)
    and (every index in 0..entries.size {
      fits_step(entries, index, 0, taken_at(case, at, weights))
    })
    and lists_step(entries, case, at, 0, weights)
}

proof fn grows_by_a_step(
  entries: [Entry],
  more: [Entry],
  case: Case,
  at: Spot,
  weights: [Weight?],
) {
  require case.has(at) and weights.size == case.items.size
  require is_ledger(entries, case, at.item, at.position, weights)
  require are_entries_at(more, case, at, weights)
  claim is_ledger(entries + more, case, at.item, at.position + 1, weights)

  prove every position in 0..at.position {
    lists_step(
      entries + more,
      case,
      Spot { ..at, position },
      taken_before(case, at.item, position, weights),
      weights,
    )
  } by {
    stays_listed(
      [],
      entries,
      more,
      case,
      Spot { ..at, position },
      taken_before(case, at.item, position, weights),
      weights,
    )
  }

  stays_listed(entries, more, [], case, at, 0, weights)
}

// A step is still listed once other entries are put before and after its own.
proof fn stays_listed(
  head: [Entry],
  own: [Entry],
  tail: [Entry],
  case: Case,
  at: Spot,
  earlier: Int,
  weights: [Weight?],
) {
  require case.has(at) and weights.size == case.items.size
  require lists_step(own, case, at, earlier, weights)
  claim lists_step(head + own + tail, case, at, head.sum(surely_taken) + earlier, weights)

  // Each of the step's two weighings stays in its place.
  taken = taken_at(case, at, weights)
  weighing_stays(head, own, tail, at, case.step(at).weighed.weight(), earlier)
  weighing_stays(head, own, tail, at, case.step(at).left.weight(), earlier + taken)
}

proof fn weighing_stays(
  head: [Entry],
  own: [Entry],
  tail: [Entry],
  at: Spot,
  known: Weight?,
  taken: Int,
) {
  require lists_weighing(own, at, known, taken)
  claim lists_weighing(head + own + tail, at, known, head.sum(surely_taken) + taken)
}

proof fn makes_a_step(
  before: [Entry],
  taken: [Entry],
  after: [Entry],
  case: Case,
  at: Spot,
  weights: [Weight?],
) {
  require case.has(at) and weights.size == case.items.size
  require before == entry_for(at, :weighed, case.step(at).weighed.weight())
  require after == entry_for(at, :left, case.step(at).left.weight())
  require every entry in taken {
    entry.at == at and entry.is_taken() and is_on_receipt(entry, case, weights)
  }

  require lists_portions(taken, case, at, weights)
  require if takes_an_amount(case, at, weights) { taken.size > 0 }
  require taken.sum(surely_taken) == taken_at(case, at, weights)
  claim are_entries_at(before + taken + after, case, at, weights)

  all = before + taken + after
  prove if taken.size > 0 { all[before.size + taken.size - 1].is_taken() }
  prove every index in 0..all.size { fits_step(all, index, 0, taken_at(case, at, weights)) } by {
    prove all[..index + 1].sum(surely_taken) <= all.sum(surely_taken)
  }
}

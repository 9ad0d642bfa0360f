// The rule for an unexplained loss or gain. Each weighing of an item is held to the earlier ones,
// less what was taken out, and each change is flagged once.
import ./case { Case, Spot }
import ./excess { counts, takes_packaging }
import ./finding { Basis, Change, Finding, grows_at, is_gain_or_excess }
import ./ledger { Entry, Source, surely_taken }
import ./ungrown { Ungrown }
import ./weight { Weight }
import ./weight_specs { at_least }

part proofs/loss_or_gain

// Finds the losses and gains in a ledger that counts each portion as its first weight. A weighing
// is compared in three ways, since gross weights can show a change, and mustn't hide one:
// - with the gross weighings of its own package, as they stand;
// - with the nearest earlier weighing that it disagrees with, gross or not;
// - with the earlier weighings of the contents, as if no gross weighing had come between.
// Each way counts just the part of a change that isn't flagged already.
pub fn by_first_weights(case: Case, entries: [Entry]) -> List<Finding> {
  claim every finding in result {
    finding.problem is :changed_weight(change)
      and finding.at == change.now.at
      and finding.starts == [finding.at]
      and spans_entries(change, entries)
  }

  in_contents = changes_in_contents(entries)
  var flagged = List<Change>(), since = 0
  for index, now in entries {
    if now.is_taken() { continue }
    flag(edit flagged, change_in_package(case, now, flagged))
    from_nearest = nearest_change(entries[since..index], now, flagged)
    flag(edit flagged, from_nearest)
    from_contents = if in_contents.get(index) is some(whole) {
      unflagged(whole, flagged)
    } else {
      none
    }

    flag(edit flagged, from_contents)

    // The weighings after a change are held to the new weight, and look no further back.
    if from_nearest is not none or from_contents is not none { since = index }
  }

  flagged.map(change => Finding(change.now.at, :changed_weight(change)))
}

// If a weighing shows one change in several ways, the largest figure has all of it.
fn flag(edit flagged: List<Change>, seen: Change?) {
  claim every change in flagged { (old flagged).has(change) or seen == change }

  change = seen else return
  if flagged.find_last_where(other => are_one_change(other, change)) is some(twin) {
    if change.difference().micrograms <= flagged[twin].difference().micrograms { return }
    _ = flagged.remove(twin)
  }

  flagged.push(change)
}

fn are_one_change(a: Change, b: Change) -> Bool {
  a.now.is_same_field(b.now) and a.is_gain() == b.is_gain()
}

// How a gross weighing disagrees with the nearest earlier one of its package. The packaging is the
// same in both, so it needn't be known.
fn change_in_package(case: Case, entry: Entry, flagged: [Change]) -> Change? {
  claim if result is some(change) {
    change.now.at == entry.at
      and change.before.at.item == entry.at.item
      and change.before.at.position < entry.at.position
  }

  // A weight that's left comes just after the package was opened.
  if entry.source != :weighed { return none }
  now = try as_it_stands(case, entry.at, :weighed)
  for position in reverse 0..entry.at.position {
    at = Spot { ..entry.at, position }
    step = case.step(at)

    // A transfer's weighing comes before its resealing, and so is of the old package.
    if step.kind == :transfer and step.ends_old_seal() { return none }
    if as_it_stands(case, at, if step.kind.uses_up { :left } else { :weighed }) is some(before) {
      change = Change(before, Weight {}, now, :one_package)
      is_compared = [before, now].any(it => it.written(case).has_unweighed_packaging())
      if is_compared and unflagged(change, flagged) is some(rest) { return rest }

      // The weighings after a change are held to the new weight.
      if flagged.any(other => other.now.is_same_field(before)) { return none }
    }

    if step.kind.uses_up { return none }
  }

  none
}

// A gross weighing, as the weight of its whole package.
fn as_it_stands(case: Case, at: Spot, source: Source) -> Entry? {
  written = if source == :left { case.step(at).left } else { case.step(at).weighed }
  if written.gross is none { return none }
  Entry { at, source, weight: try written.reading() }
}

// The change that each weighing would show if no gross weighing had come before it, by its index.
fn changes_in_contents(entries: [Entry]) -> Map<Int, Change> {
  claim are_by_index(result, entries)

  // `earlier` goes back to the last change in the contents, and has no gross weighings.
  var found = Map<Int, Change>(), earlier = List<Entry>()
  for index, now in entries {
    invariant every entry in earlier { entries[..index].has(entry) }

    if now.is_taken() {
      earlier.push(now)
    } else if now.weight.includes_packaging {
      // It's held to the contents' last weight, and gives them no new one.
      last = earlier.find_last_where(entry => not entry.is_taken()) else continue
      if nearest_change(earlier[last..], now, []) is some(change) { found[index] = change }
    } else {
      if nearest_change(earlier, now, []) is some(change) {
        found[index] = change
        earlier.clear()
      }

      earlier.push(now)
    }
  }

  found
}

fn nearest_change(earlier: [Entry], now: Entry, flagged: [Change]) -> Change? {
  claim if result is some(change) { change.now == now and earlier.has(change.before) }

  look_back(earlier, (stretch, taken) => {
    change = if taken.sure.exceeds(stretch[0].weight) {
      gain_after_excess(stretch, taken.sure, now)
    } else {
      gain(stretch, taken.sure, now) else loss(stretch, taken.all, now)
    }

    unflagged(try change, flagged)
  })
}

// What was taken out after a weighing. An amount that may have been nothing can explain a loss, but
// its error can't explain a gain, so `sure` leaves those out.
data Taken { all: Weight = Weight {}, sure: Weight = Weight {} }

// Compares with each earlier weighing, from the nearest, until one shows a change. They're all
// tried, since changes that are each within the scale errors can add up. `compare` is given the
// entries from that weighing on, which the functions below call `stretch`.
fn look_back(earlier: [Entry], compare: fn([Entry], Taken) -> Change?) -> Change? {
  var taken = Taken {}
  for index, entry in reverse earlier {
    invariant taken.sure.micrograms - taken.sure.error == earlier[index..].sum(surely_taken)

    if entry.is_taken() {
      taken.all = taken.all.plus(entry.weight)
      if counts(entry) { taken.sure = taken.sure.plus(entry.weight) }
    } else if compare(earlier[index..], taken) is some(change) {
      return change
    }
  }

  none
}

fn gain(stretch: [Entry], taken: Weight, now: Entry) -> Change? {
  if not now.weight.exceeds(stretch[0].weight.minus(taken)) { return none }
  Change(stretch[0], taken, now, basis_of(stretch, now))
}

fn loss(stretch: [Entry], taken: Weight, now: Entry) -> Change? {
  if not stretch[0].weight.exceeds(now.weight.plus(taken)) { return none }
  Change(stretch[0], taken, now, basis_of(stretch, now))
}

fn basis_of(stretch: [Entry], now: Entry) -> Basis {
  is_gross = stretch[0].weight.includes_packaging or now.weight.includes_packaging
  if is_gross or takes_packaging(stretch) { :at_least } else { :contents }
}

// More was taken than there was, which is flagged as an excess. That leaves nothing, so all that
// the item now weighs has come since the last amount was taken. A gross weight could be nothing
// too.
fn gain_after_excess(stretch: [Entry], taken: Weight, now: Entry) -> Change? {
  if now.weight.includes_packaging { return none }
  change = try gain(stretch, taken, now)
  Change {
    ..change,
    basis: :after_excess,
    start: stretch.last_where(counts) else panic("an excess takes something out"),
    remainder: Weight { ..change.remainder, micrograms: 0, places: 0 },
  }
}

// What's left of a change once those that are flagged on the way are allowed for, or none if that's
// within the scale errors.
fn unflagged(change: Change, flagged: [Change]) -> Change? {
  claim if result is some(rest) { rest.before == change.before and rest.now == change.now }

  rest = Change { ..change, already_flagged: already_flagged(change, flagged) }
  if rest.difference().micrograms > rest.difference().error { rest } else { none }
}

// How much of a change is flagged at the weighings on the way, and wasn't made up again. The
// comments here and on its helpers speak of a loss, and it all goes the other way round for a gain.
fn already_flagged(change: Change, flagged: [Change]) -> Weight {
  // `net` is the losses so far less the gains, so it's negative while more has been gained.
  var net = Weight {}, previous = change.start
  for other in flagged {
    if not other.now.is_after(change.start) { continue }
    if other.is_gain() != change.is_gain() {
      if counts_against(change, other, net) { net = net.minus(other.difference()) }
    } else if not are_one_change(other, change) {
      if net.micrograms < 0 and not first_undoes_gains(change, other, previous) { net = Weight {} }
      net = net.plus(other.difference())
    }

    previous = other.now
  }

  // A gain on the way is never added to a loss.
  if net.micrograms <= 0 { return Weight {} }

  // Two weighings of the contents settle the total, however rough the scales between them were.
  if is_in_contents(change) {
    return Weight { micrograms: net.micrograms, places: net.places }
  }

  Weight { ..net, includes_packaging: false }
}

// Whether a gain on the way counts against the losses there, as the second 32 g does in 30 g, 32 g
// gross, 29 g gross, 32 g gross and 20 g.
fn counts_against(change: Change, other: Change, net: Weight) -> Bool {
  if not change.start.is_after(other.before) { return true }

  // One that's measured from before the start may have been over by then. But that doubt mustn't
  // shrink a loss in the contents, so there it still counts against any losses so far.
  is_in_contents(change) and net.micrograms > 0
}

// Whether a loss on the way only counts once it has undone the gains before it. Otherwise those are
// forgotten, and it counts in full. In 30 g, 40 g gross, 43 g gross, 40 g gross and 27 g, the
// package is back where it was, so the contents' loss of 3 g is a new one.
fn first_undoes_gains(change: Change, other: Change, previous: Entry) -> Bool {
  // A loss that's measured from before the `previous` change has allowed for that one itself.
  is_in_contents(change) and not previous.is_after(other.before)
}

fn is_in_contents(change: Change) -> Bool {
  change.basis != :one_package
    and not change.before.weight.includes_packaging
    and not change.now.weight.includes_packaging
}

// Finds the gains that only show in portions' later weights, in a ledger that counts each portion
// as its `ungrown` weight. No weighing is held to one from before a gain or an excess that's
// `found`, which covers it.
pub fn by_later_weights(entries: [Entry], ungrown: Ungrown, found: [Finding]) -> List<Finding> {
  claim every finding in result { is_change_in(finding, entries) }
  claim never_gains(entries) or shows_growth(entries, found) or shows_growth(entries, result)

  var gains = List<Finding>(), since = 0
  for index, entry in entries {
    invariant if not shows_growth(entries, gains) and not shows_growth(entries, found) {
      since == 0 and every last in 0..index { holds_steady(entries, last) }
    }

    if found.any(finding => finding.is_growth_at(entry)) {
      since = index
    } else if not entry.is_taken()
        and nearest_gain(entries[since..index], entry, ungrown) is some(change) {
      gains.push(Finding(entry.at, :changed_weight(change)))
      since = index
    }
  }

  gains
}

// Unlike `nearest_change`, this looks for no loss, since those go by first weights. And `earlier`
// never goes back past a gain or an excess, so it has neither of those to allow for.
fn nearest_gain(earlier: [Entry], now: Entry, ungrown: Ungrown) -> Change? {
  claim match result {
    some(change) => change.now == now
      and earlier.has(change.before)
      and is_gain_or_excess(:changed_weight(change))
    none => every first, before in earlier {
      not is_gain(before, earlier[first..].sum(surely_taken), now)
    }
  }

  look_back(earlier, (stretch, taken) => {
    change = try gain(stretch, taken.sure, now)
    Change { ..change, later: stretch.flat_map(entry => ungrown.later_weights(entry)) }
  })
}

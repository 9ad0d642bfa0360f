// Checks that each weighing of an item agrees with the earlier ones, less what was taken out.
import ./case { Case, Spot }
import ./excess { counts, takes_packaging }
import ./finding { Basis, Change, Finding, grows_at, is_gain_or_excess }
import ./ledger { Entry, surely_taken }
import ./one_package { package_change }
import ./weight { Weight }
import ./weight_specs { at_least }

pub fn changes(case: Case, entries: [Entry]) -> List<Finding> {
  claim every finding in result {
    finding.problem is :changed_weight(change)
      and finding.at == change.now.at
      and finding.starts == [finding.at]
      and spans_entries(change, entries)
  }

  var found = List<Change>()

  // A change is reported once, and the weighings after it are held to the new weight, so they only
  // look back to `since`. But a gross weighing gives no new weight for the contents. Those are also
  // followed by themselves, back to `contents_since`, and a gross weighing is held to their last.
  var since = 0, contents_since = 0, last_contents = 0
  for index, entry in entries {
    if entry.is_taken() { continue }
    report(edit found, package_change(case, entry, found))
    of_nearest = change_from(entries[since..index], entry, found)
    report(edit found, of_nearest)

    // This is the change that there would be if no gross weighing had come before.
    is_gross = entry.weight.includes_packaging
    from = if is_gross { last_contents } else { contents_since }
    of_contents = change_from(without_gross(entries[from..index]), entry, [])
    rest = of_contents?.beyond(found)
    report(edit found, rest)

    if of_nearest is not none or rest is not none { since = index }
    if is_gross { continue }
    last_contents = index
    if of_contents is not none { contents_since = index }
  }

  found.map(change => Finding(change.now.at, :changed_weight(change)))
}

fn without_gross(entries: [Entry]) -> List<Entry> {
  entries.filter(entry => entry.is_taken() or not entry.weight.includes_packaging)
}

// Two losses or two gains at one weighing are the same change, and the larger shows all of it.
fn report(edit found: List<Change>, seen: Change?) {
  claim every change in found { (old found).has(change) or seen == change }

  change = seen else return
  is_gain = change.is_gain()
  same = found.find_last_where(it => it.now.is_same_field(change.now) and it.is_gain() == is_gain)
  if same is some(twin) {
    if change.difference().micrograms <= found[twin].difference().micrograms { return }
    _ = found.remove(twin)
  }

  found.push(change)
}

// Whether a change is at some entry's box, and is since an earlier entry or an earlier box.
pub spec fn spans_entries(change: Change, entries: [Entry]) -> Bool {
  (from, to) = (change.before.at, change.now.at)
  any last in 0..entries.size {
    entries[last].at == to
      and (from.item == to.item and from.position < to.position
        or any first in 0..last { entries[first].at == from })
  }
}

// Whether a finding is a loss or gain since an earlier entry, with its doubt starting at the later.
pub spec fn is_change_in(finding: Finding, entries: [Entry]) -> Bool {
  finding.problem is :changed_weight(change)
    and finding.at == change.now.at
    and finding.starts == [finding.at]
    and any last in 0..entries.size {
      entries[last] == change.now and any first in 0..last { entries[first] == change.before }
    }
}

// Every earlier weighing is tried, since losses that are each within the error can add up.
fn change_from(earlier: [Entry], now: Entry, reported: [Change]) -> Change? {
  claim if result is some(change) { change.now == now and earlier.has(change.before) }

  var sure = Weight {}, all = Weight {}
  for index, before in reverse earlier {
    if before.is_taken() {
      all = all.plus(before.weight)
      if counts(before) { sure = sure.plus(before.weight) }
      continue
    }

    // An amount that may have been nothing can explain a loss, but its error can't explain a gain.
    var change = Change { before, taken: sure, now, basis: :contents }
    if sure.exceeds(before.weight) {
      // That's reported as an excess. It leaves nothing, and a gross weight could be nothing too.
      if now.weight.includes_packaging or not change.is_gain() { continue }
      change.emptied_by = earlier.last_where(counts)
    } else {
      if not change.is_gain() {
        if not before.weight.exceeds(now.weight.plus(all)) { continue }
        change.taken = all
      }

      change.basis = basis_of(earlier[index..], now)
    }

    if change.beyond(reported) is some(rest) { return rest }
  }

  none
}

// `since` starts with the earlier weighing.
fn basis_of(since: [Entry], now: Entry) -> Basis {
  is_gross = since[0].weight.includes_packaging or now.weight.includes_packaging
  if is_gross or takes_packaging(since) { :at_least } else { :contents }
}

// Finds the gains that only show in portions' later weights. `entries` counts each portion as the
// sum of its `grounds`. No weighing is held to one from before a gain or an excess, which covers
// it.
pub fn late_gains(entries: [Entry], grounds: [List<Entry>], found: [Finding]) -> List<Finding> {
  claim every finding in result { is_change_in(finding, entries) }
  claim never_gains(entries) or shows_growth(entries, found) or shows_growth(entries, result)

  var gains = List<Finding>(), since = 0
  for index, entry in entries {
    invariant if not shows_growth(entries, gains) and not shows_growth(entries, found) {
      since == 0 and every last in 0..index { holds_steady(entries, last) }
    }

    if found.any(finding => finding.is_growth_at(entry)) {
      since = index
    } else if not entry.is_taken()
        and gain_from(entries[since..index], entry, grounds) is some(gain) {
      gains.push(Finding(entry.at, :changed_weight(gain)))
      since = index
    }
  }

  gains
}

fn gain_from(earlier: [Entry], now: Entry, grounds: [List<Entry>]) -> Change? {
  claim match result {
    some(change) => change.now == now
      and earlier.has(change.before)
      and is_gain_or_excess(:changed_weight(change))
    none => every first, before in earlier {
      not is_gain(before, earlier[first..].sum(surely_taken), now)
    }
  }

  var taken = Weight {}
  for index, before in reverse earlier {
    invariant taken.micrograms - taken.error == earlier[index..].sum(surely_taken)

    if counts(before) { taken = taken.plus(before.weight) }
    if not before.is_taken() and now.weight.exceeds(before.weight.minus(taken)) {
      later = earlier[index..].flat_map(entry => later_weights(entry, grounds))
      return Change { before, taken, now, basis: basis_of(earlier[index..], now), later }
    }
  }

  none
}

// The weights that a portion is counted by, unless that's just its first.
fn later_weights(entry: Entry, grounds: [List<Entry>]) -> List<Entry> {
  :portion(item) = entry.source else return []
  grounds[item].filter(ground => ground.at != Spot { item, position: 0 })
}

// Whether a gain or an excess is flagged at any of the entries.
pub spec fn shows_growth(entries: [Entry], found: [Finding]) -> Bool {
  any entry in entries {
    any finding in found { grows_at(finding, entry) }
  }
}

// Whether no weighing, with what had been taken since an earlier one, is more than that allows.
pub spec fn never_gains(entries: [Entry]) -> Bool {
  every last in 0..entries.size { holds_steady(entries, last) }
}

spec fn holds_steady(entries: [Entry], last: Int) -> Bool {
  require 0 <= last < entries.size

  entries[last].is_taken() or every first in 0..last {
    not is_gain(entries[first], entries[first..last].sum(surely_taken), entries[last])
  }
}

spec fn is_gain(before: Entry, taken: Int, now: Entry) -> Bool {
  not before.is_taken()
    and taken + at_least(now.weight) > before.weight.micrograms + before.weight.error
}

// What the claims about a loss or gain mean.
part of loss_or_gain

// Whether a change is at some entry's box, and is since an earlier entry or an earlier box.
pub spec fn spans_entries(change: Change, entries: [Entry]) -> Bool {
  (from, to) = (change.before.at, change.now.at)
  any last in 0..entries.size {
    entries[last].at == to
      and (from.item == to.item and from.position < to.position
        or any first in 0..last { entries[first].at == from })
  }
}

// Whether each change is at the entry with its index, and is since an earlier one.
spec fn are_by_index(changes: Map<Int, Change>, entries: [Entry]) -> Bool {
  every index, change in changes {
    0 <= index < entries.size
      and change.now == entries[index]
      and entries[..index].has(change.before)
  }
}

// Whether a finding is a loss or gain since an earlier entry, with its doubt starting at the later.
pub spec fn is_change_in(finding: Finding, entries: [Entry]) -> Bool {
  finding.problem is :changed_weight(change)
    and finding.at == change.now.at
    and finding.starts == [finding.at]
    and any last in 0..entries.size {
      entries[last] == change.now and any first in 0..last { entries[first] == change.before }
    }
}

// Whether a gain or an excess is flagged at any of the entries.
pub spec fn shows_growth(entries: [Entry], found: [Finding]) -> Bool {
  any entry in entries {
    any finding in found { grows_at(finding, entry) }
  }
}

// Whether no weighing, with what had been taken since an earlier one, is more than that allows.
pub spec fn never_gains(entries: [Entry]) -> Bool {
  every last in 0..entries.size { holds_steady(entries, last) }
}

spec fn holds_steady(entries: [Entry], last: Int) -> Bool {
  require 0 <= last < entries.size

  entries[last].is_taken() or every first in 0..last {
    not is_gain(entries[first], entries[first..last].sum(surely_taken), entries[last])
  }
}

spec fn is_gain(before: Entry, taken: Int, now: Entry) -> Bool {
  not before.is_taken()
    and taken + at_least(now.weight) > before.weight.micrograms + before.weight.error
}

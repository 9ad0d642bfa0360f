// Compares the gross weighings of one package as they stand, since its packaging is the same in
// each.
import ./case { Case, Spot }
import ./finding { Change }
import ./ledger { Entry, Source }
import ./weight { Weight }

// How a weighing disagrees with the nearest earlier one of its package, beyond what's `reported`.
pub fn package_change(case: Case, entry: Entry, reported: [Change]) -> Change? {
  claim if result is some(change) {
    change.now.at == entry.at
      and change.before.at.item == entry.at.item
      and change.before.at.position < entry.at.position
  }

  // A weight that's left comes just after the package was opened.
  if entry.source != :weighed { return none }
  now = try as_it_stands(case, entry.at, :weighed)
  for position in reverse 0..entry.at.position {
    at = Spot { ..entry.at, position }
    step = case.step(at)

    // A transfer's weighing comes before its resealing, and so is of the old package.
    if step.kind == :transfer and step.ends_old_seal() { return none }
    if as_it_stands(case, at, if step.kind.uses_up { :left } else { :weighed }) is some(before) {
      change = Change { before, taken: Weight {}, now, basis: :one_package }
      is_compared = [before, now].any(it => it.written(case).has_unweighed_packaging())
      if is_compared and change.beyond(reported) is some(rest) { return rest }

      // A change is reported once, and the weighings after it are held to the new weight.
      if reported.any(other => other.now.is_same_field(before)) { return none }
    }

    if step.kind.uses_up { return none }
  }

  none
}

// A gross weighing, as the weight of its whole package.
fn as_it_stands(case: Case, at: Spot, source: Source) -> Entry? {
  written = if source == :left { case.step(at).left } else { case.step(at).weighed }
  if written.gross is none { return none }
  Entry { at, source, weight: try written.reading() }
}

// Finds the gaps that are only closed by what someone has assumed.
import ./audit { audit, limit_keeps_other_gaps }
import ./case { Case, Item, Spot }
import ./finding { Finding, is_gain_or_excess }
import ./ledger { Entry, entry_for }
import ./people { People }
import ./step { Step }
import ./waiting { late_booking, same_times_same_delay }
import ./weight { Written }

// The case as it would be if no names were joined, and each gross weight with no packaging weight
// were unmarked.
pub fn at_face_value(case: Case) -> Case {
  claim result.people.joined.is_empty() and result.booking_limit == case.booking_limit
  claim every spot: Spot { result.has(spot) == case.has(spot) }
  claim every spot: Spot {
    if case.has(spot) { is_unmarked(result.step(spot), case.step(spot)) }
  }

  items =
    case.items.map(item => Item { ..item, steps: item.steps.map(step => unmarked_step(step)) })
  Case { ..case, items, people: People {} }
}

fn unmarked_step(step: Step) -> Step {
  Step { ..step, weighed: unmarked(step.weighed), left: unmarked(step.left) }
}

fn unmarked(written: Written) -> Written {
  if written.has_unweighed_packaging() { Written { ..written, gross: none } } else { written }
}

// The gaps that the case would have at face value, where it has none of their kind.
pub fn closed_gaps(case: Case) -> List<Finding> {
  // The harm would be a gap that's closed by a join or a mark, with nothing to show for it.
  claim every finding in audit(at_face_value(case)) {
    result.has(finding) != any other in audit(case) { is_same_gap(finding, other) }
  }

  claim every finding in result { audit(at_face_value(case)).has(finding) }

  // A late booking is never an assumption.
  claim every finding in result { finding.problem is not :late_booking(_) }

  plain = at_face_value(case)
  if plain == case { return [] }
  left = audit(case)
  prove every spot: Spot {
    if plain.has(spot) { late_booking(plain, spot) == late_booking(case, spot) }
  } by {
    if plain.has(spot) { same_times_same_delay(plain, case, spot) }
  }

  audit(plain).filter(finding => not left.any(other => are_alike(finding, other)))
}

// Setting, changing or clearing the limit neither adds nor removes an assumption.
pub proof fn limit_keeps_assumptions(case: Case, other: Case) {
  require identical(other, Case { ..case, booking_limit: other.booking_limit })
  claim if closed_gaps(case) returns before {
    if closed_gaps(other) returns after {
      every finding in before { after.has(finding) }
    }
  }

  (plain, other_plain) = (at_face_value(case), at_face_value(other))
  prove identical(other_plain.items, plain.items)
  limit_keeps_other_gaps(case, other)
  limit_keeps_other_gaps(plain, other_plain)
  prove every finding in closed_gaps(case) { audit(other_plain).has(finding) }
  prove every finding in closed_gaps(case) {
    every twin in audit(other) { not is_same_gap(finding, twin) }
  }
}

// Whether two gaps are of one kind, at one box and weighing. Every excess is of one kind.
fn are_alike(one: Finding, other: Finding) -> Bool {
  claim result == is_same_gap(one, other)

  one.at == other.at and match one.problem {
    :changed_weight(change) => other.problem is :changed_weight(twin)
      and twin.now.source == change.now.source
      and twin.is_gain() == change.is_gain()
    :overweight(_) | :overweight_later(_) => other.problem is :overweight(_) | :overweight_later(_)
    else => one.problem == other.problem
  }
}

// The gross weights with no packaging weight that a closed gap involves.
pub fn unweighed_in(case: Case, finding: Finding) -> List<Entry> {
  all = weighings_from(case, finding.at.item).filter(entry => entry.weight.includes_packaging)
  compared = match finding.problem {
    :changed_weight(change) =>
      [change.before, change.now] + change.later + first_weighings(all, change.portions(case))
    :overweight(excess) => [excess.parent] + first_weighings(all, excess.portions(case))
    :overweight_later(excess) =>
      [excess.parent] + excess.portions(case).flat_map(item => weighings_from(case, item))
    else => return []
  }

  // A gross weight can also close a gap between other weights, by changing which are compared.
  involved = all.filter(entry => compared.any(other => other.is_same_field(entry)))
  if involved.is_empty() { all } else { involved }
}

fn first_weighings(weighings: [Entry], items: [Int]) -> List<Entry> {
  weighings.filter(entry => entry.at.position == 0 and items.has(entry.at.item))
}

// Each weighing of an item, and of all that came from it.
fn weighings_from(case: Case, item: Int) -> List<Entry> {
  var found = List<Entry>()
  for position, step in case.items[item].steps {
    at = Spot { item, position }
    found += entry_for(at, :weighed, step.weighed.weight())
    for portion in case.portions(at) { found += weighings_from(case, portion) }
    found += entry_for(at, :left, step.left.weight())
  }

  found
}

// Whether two steps differ just in that each gross weight with no packaging weight is unmarked.
spec fn is_unmarked(plain: Step, step: Step) -> Bool {
  plain == Step { ..step, weighed: plain.weighed, left: plain.left }
    and every (now, was) in [(plain.weighed, step.weighed), (plain.left, step.left)] {
      now.amount == was.amount
        and now.error == was.error
        and now.gross == if was.packaging() is none { none } else { was.gross }
    }
}

spec fn is_same_gap(one: Finding, other: Finding) -> Bool {
  if one.at != other.at { return false }
  match (one.problem, other.problem) {
    (:changed_weight(a), :changed_weight(b)) => a.now.source == b.now.source
      and is_gain_or_excess(one.problem) == is_gain_or_excess(other.problem)
    (:overweight(_) | :overweight_later(_), :overweight(_) | :overweight_later(_)) => true
    else => one.problem == other.problem
  }
}

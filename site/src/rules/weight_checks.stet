// Runs the checks of weight over a whole case.
import ./case { Case, Spot }
import ./excess { accounts_for, excesses, heaviest, heaviest_parts, ledger_shows_excesses }
import ./finding { Excess, Finding, is_gain_or_excess, is_in_later_portion, is_placed }
import ./ledger { Entry, first_weights, is_ledger, ledger, surely_taken }
import ./loss_or_gain { never_gains, shows_growth }
import ./reach { any_reaches, reach_carries_on, reaches }
import ./shape { holds, is_sound }
import ./weight { Weight }
import ./weight_specs {
  is_more, is_overdrawn_since, leaving_from, overdraws, surely, taken_at, taken_before,
  takes_an_amount,
}

part proofs/growth
part proofs/weight_checks

// Portions are held against their parent as they were recorded when they were taken, and as heavy
// as any later weighing of them, or of their own portions, implies that they were. `ungrown` is
// what's implied by the weighings from before each one grew, which shows if growth is to blame,
// and `grounds` has the weights on the receipts that add up to that.
pub fn findings(case: Case) -> List<Finding> {
  claim every spot: Spot {
    is_overweight(result, spot)
      == (case.has(spot) and overdraws(case, spot, weight_specs.as_recorded(case)))
  }

  claim every item in 0..case.items.size {
    if weight_specs.gives_out_too_much(case, item) { has_excess(result, item) }
  }

  claim are_about_weight(result)
  claim if is_sound(case.items) { are_placed(result, case) }
  claim if is_sound(case.items) {
    every item in 0..case.items.size {
      if weight_specs.comes_to_more(case, item) { has_growth(result, case, item) }
    }
  }

  recorded = first_weights(case)
  var implied = copy recorded, ungrown = copy recorded, found = List<Finding>()
  var grounds = List.filled(case.items.size, List<Entry>())

  // Going backward, each portion's implied weight is known by the time its parent needs it.
  for item in reverse 0..case.items.size {
    invariant every spot: Spot {
      is_overweight(found, spot)
        == (spot.item >= item and case.has(spot) and overdraws(case, spot, recorded))
    }

    // Each item that's done is counted as no less than it has to have weighed.
    invariant implied.size == case.items.size and are_enough(implied, case, item)
    invariant ungrown.size == case.items.size
    invariant are_about_weight(found)
    invariant if is_sound(case.items) {
      every done in item..case.items.size { is_settled(found, case, done, ungrown[done]) }
    }

    found += plain_findings(case, item, recorded)
    entries = ledger(case, item, ungrown)
    implied[item] = check_implied(edit found, case, item, implied, excesses(entries))
    found += loss_or_gain.by_later_weights(entries, grounds, found)

    trusted = before_growth(entries, found)
    least = heaviest(trusted)
    prove if is_sound(case.items) { is_settled(found, case, item, least) } by {
      if is_sound(case.items) { settles(found, entries, least, case, item, ungrown) }
    }

    ungrown[item] = least
    grounds[item] = heaviest_parts(trusted)
      .flat_map(entry => if entry.source is :portion(portion) { grounds[portion] } else { [entry] })
  }

  found
}

// An item's ledger, up to where it first gained weight or gave out too much.
fn before_growth(entries: [Entry], found: [Finding]) -> [Entry] {
  entries[..entries.find_where(entry => found.any(it => it.is_growth_at(entry))) else entries.size]
}

// Holds an item against its portions' implied weights, and returns its own. `lasting` has the
// excesses that would be there even if no portion had grown.
fn check_implied(
  edit found: List<Finding>,
  case: Case,
  item: Int,
  implied: [Weight?],
  lasting: [Excess],
) -> Weight? {
  require 0 <= item < case.items.size and implied.size == case.items.size
  proved require are_enough(implied, case, item + 1)
  claim surely(result) >= weight_specs.needed(case, item, 0)
  claim if weight_specs.gives_out_too_much(case, item) { has_excess(found, item) }
  claim adds_late_findings(found, old found, case)

  entries = ledger(case, item, implied)
  late = excesses(entries)
  proof ledger_shows_excesses(entries, late, case, item, implied)
  proof too_much_overdraws(case, item, implied)
  add_late_findings(edit found, case, late, lasting)
  weight = heaviest(entries)
  proof heaviest_is_enough(entries, surely(weight), case, item, 0, implied)
  weight
}

spec fn adds_late_findings(found: [Finding], before: [Finding], case: Case) -> Bool {
  (every finding in before { found.has(finding) })
    and (every spot: Spot { is_overweight(found, spot) == is_overweight(before, spot) })
    and (are_about_weight(found) or not are_about_weight(before))
    and if is_sound(case.items) and are_placed(before, case) { are_placed(found, case) }
}

pub spec fn has_excess(found: [Finding], item: Int) -> Bool {
  any finding in found {
    finding.at.item == item and finding.problem is :overweight(_) | :overweight_later(_)
  }
}

// Whether a gain or an excess puts in doubt an item, or something that came from it.
pub spec fn has_growth(found: [Finding], case: Case, item: Int) -> Bool {
  any finding in found {
    is_gain_or_excess(finding.problem) and any start in finding.starts {
      case.has(start) and reaches(case, Spot { item, position: 0 }, start)
    }
  }
}

fn plain_findings(case: Case, item: Int, recorded: [Weight?]) -> List<Finding> {
  require 0 <= item < case.items.size and recorded.size == case.items.size
  claim every spot: Spot {
    is_overweight(result, spot)
      == (spot.item == item and case.has(spot) and overdraws(case, spot, recorded))
  }

  claim are_placed(result, case) and are_about_weight(result)

  entries = ledger(case, item, recorded)
  found = excesses(entries)
  proof ledger_shows_excesses(entries, found, case, item, recorded)
  loss_or_gain.by_first_weights(case, entries)
    + found.map(excess => Finding(excess.at, :overweight(excess)))
}

fn add_late_findings(edit found: List<Finding>, case: Case, implied: [Excess], lasting: [Excess]) {
  proved require every excess in implied { is_from_case(excess, case) }
  claim adds_late_findings(found, old found, case)
  claim every excess in implied { has_excess(found, excess.at.item) }

  for excess in implied {
    if found.any(other => other.at == excess.at and other.problem is :overweight(_)) { continue }
    is_lasting = lasting.any(other => other.at == excess.at)
    late = if is_lasting or outlasts_package_gains(case, excess, found) {
      Finding(excess.at, :overweight_later(excess))
    } else {
      traced_to_growth(case, excess, found)
    }

    if not found.any(other => repeats(late, other)) { found.push(late) }
  }
}

// A gain in a package says how much was added, but not what it held before. So if that's all the
// growth there is in the portions, it only explains an excess that's no larger.
fn outlasts_package_gains(case: Case, excess: Excess, found: [Finding]) -> Bool {
  portions = excess.portions(case).map(item => Spot { item, position: 0 })
  var allowed = excess.parent.weight
  for finding in found {
    if not finding.problem.is_growth() or not any_reaches(case, portions, finding.at) { continue }
    :changed_weight(change) = finding.problem else return false
    if change.basis != :one_package { return false }
    allowed = allowed.plus(change.difference())
  }

  excess.total().exceeds(allowed)
}

pub spec fn is_overweight(found: [Finding], at: Spot) -> Bool {
  any finding in found { finding.at == at and finding.problem is :overweight(_) }
}

// Places an excess that's only there because portions grew after they were taken. It's flagged
// where the first of them was taken, and its doubt starts where they grew. That spares their parent
// and the other portions.
fn traced_to_growth(case: Case, excess: Excess, found: [Finding]) -> Finding {
  proved require is_from_case(excess, case)
  claim result.problem == :overweight_later(excess) and result.at.item == excess.at.item
  claim if is_sound(case.items) and are_placed(found, case) { is_placed(result, case) }

  var at = excess.at, starts = List<Spot>()
  for entry in reverse excess.taken {
    invariant case.has(at) and at.item == excess.at.item and at.position <= excess.at.position
    invariant if is_sound(case.items) and are_placed(found, case) {
      every start in starts { is_in_later_portion(case, at, start) }
    }

    :portion(item) = entry.source else continue
    portion = Spot { item, position: 0 }
    grown = growth_in(case, portion, found)
    if grown.is_empty() { continue }
    spec before = at
    if entry.at.position < at.position { at = entry.at }
    prove every start in starts {
      if is_in_later_portion(case, before, start) { is_in_later_portion(case, at, start) }
    } by {
      if case.has(start) { reach_carries_on(case, at, before, start) }
    }

    prove if is_sound(case.items) { case.origin(item) == entry.at and reaches(case, at, portion) }

    starts += grown
  }

  if starts.is_empty() {
    panic("only growth makes an implied weight more than an ungrown one")
  }

  Finding { at, problem: :overweight_later(excess), starts }
}

// Where a portion, or one of its own, grew. Each place is listed once, or the list would double
// with each portion of a portion.
fn growth_in(case: Case, portion: Spot, found: [Finding]) -> List<Spot> {
  claim if are_placed(found, case) {
    every start in result { case.has(start) and reaches(case, portion, start) }
  }

  var starts = List<Spot>()
  for finding in found {
    if finding.problem.is_growth() and reaches(case, portion, finding.at) {
      prove every start in finding.starts {
        if is_placed(finding, case) { case.has(start) and reaches(case, portion, start) }
      } by {
        if case.has(start) { reach_carries_on(case, portion, finding.at, start) }
      }

      starts += finding.starts.filter(start => not starts.has(start))
    }
  }

  starts
}

spec fn are_about_weight(found: [Finding]) -> Bool {
  every finding in found {
    finding.problem is :changed_weight(_) | :overweight(_) | :overweight_later(_)
  }
}

pub spec fn are_placed(found: [Finding], case: Case) -> Bool {
  every finding in found { is_placed(finding, case) }
}

// Whether an excess is at a box, and its portions were taken from that box's item.
spec fn is_from_case(excess: Excess, case: Case) -> Bool {
  case.has(excess.at) and every entry in excess.taken {
    case.has(entry.at)
      and entry.at.item == excess.at.item
      and if entry.source is :portion(item) {
        entry.at.item < item < case.items.size
          and case.items[item].taken_at == case.step(entry.at).id
      }
  }
}

// One portion's growth would otherwise be flagged again for each later sampling.
fn repeats(late: Finding, other: Finding) -> Bool {
  other.problem is :overweight_later(_) and other.at == late.at and other.starts == late.starts
}

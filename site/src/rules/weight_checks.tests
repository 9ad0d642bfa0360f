// These hold the checks, all together, to slow models that go straight by the boxes.
import ./audit { audit }
import ./helpers {
  Edit, build_signed, closely_packed, closely_weighed, excesses_in, grams, losses_and_gains, spot,
}
import ./ledger { Source }
import ./weight { Written }

data Reading { amount: u8, error: u8 }

// The least and the most that the contents can be, for weights that are typed in whole grams.
fn range_of(written: Written) -> (Int, Int)? {
  (amount, error) = (try written.amount.to_int(), written.error.to_int() else 0)
  marked = written.gross else return (max(0, amount - error), amount + error)
  if marked.packaging.to_int() is some(packaging) and packaging <= amount {
    both = error + (marked.error.to_int() else 0)
    return (max(0, amount - packaging - both), amount - packaging + both)
  }

  (0, amount + error)
}

fn lowest(written: Written) -> Int { range_of(written)?.0 else 0 }

fn is_over(amount: Int, written: Written) -> Bool {
  range_of(written) is some((_, most)) and amount > most
}

// The least that has to arrive at a step for every weighing from there on to be right. This works
// backward along the arrows, and knows nothing of ledgers.
fn needed(case: Case, at: Spot) -> Int {
  if not case.has(at) { return 0 }
  step = case.step(at)
  staying = max(lowest(step.left), needed(case, at.next()))
  max(lowest(step.weighed), leaving(case, at) + staying)
}

fn leaving(case: Case, at: Spot) -> Int {
  used = lowest(case.step(at).used)
  used + case.portions(at).sum(item => needed(case, spot(item, 0)))
}

fn gives_out_too_much(case: Case, item: Int) -> Bool {
  var later = 0
  for position, step in reverse case.items[item].steps {
    if is_over(later, step.left) { return true }
    later += leaving(case, spot(item, position))
    if is_over(later, step.weighed) { return true }
  }

  false
}

test "an item is flagged just if it gives out more than it had" (
  edits: List<Edit>,
  readings: List<Reading?>,
) {
  var case = build_signed([:sample(0), :sample(2)] + edits)
  written = readings.map(it => if it is some(r) {
    grams("{r.amount}", "{r.error % 8}")
  } else {
    grams("")
  }) + [grams("")]

  for index, at in case.spots() {
    edit step = case.step(at)
    step.weighed = written[index % written.size]
    if step.kind.uses_up { step.left = written[(index * 3 + 1) % written.size] }
    if step.kind == :lab_test { step.used = written[(index * 5 + 2) % written.size] }
  }

  items = excesses_in(case).map(((at, _)) => at.item)
  for item in 0..case.items.size { expect items.has(item) == gives_out_too_much(case, item) }
}

test "an item is flagged just if it gives out too much, whatever its packaging came to" (
  seed: u32,
) {
  for case in closely_packed(seed) {
    items = excesses_in(case).map(((at, _)) => at.item)
    for item in 0..case.items.size { expect items.has(item) == gives_out_too_much(case, item) }
  }
}

test "an excess is only found at a box where something with a weight came out" (seed: u32) {
  for case in closely_weighed(seed) {
    for finding in audit(case) {
      :overweight_later(excess) = finding.problem else continue
      expect leaving(case, excess.at) > 0 or case.step(excess.at).used.weight() is not none
    }
  }
}

// The case without the weights that were taken once a gain or an excess among `found` had shown. On
// one box, the weight before comes first, then what's taken out, and then the weight left.
fn without_doubted(case: Case, found: [Finding]) -> Case {
  var rest = copy case
  for finding in found {
    if not finding.problem.is_growth() or finding.starts != [finding.at] { continue }
    source = if finding.problem is :changed_weight(change) { change.now.source } else { :used }
    if source == :weighed { rest.step(finding.at).weighed = Written {} }
    if source != :left { rest.step(finding.at).used = Written {} }
    rest.step(finding.at).left = Written {}

    from = if source == :left { finding.at.next() } else { finding.at }
    for at in case.spots() {
      if at != finding.at.next() and not case.history(at).has(from) { continue }
      edit step = rest.step(at)
      (step.weighed, step.used, step.left) = (Written {}, Written {}, Written {})
    }
  }

  rest
}

test "no item gives out too much on the boxes that are left in the clear" (seed: u32) {
  for case in closely_weighed(seed) + closely_packed(seed) {
    rest = without_doubted(case, audit(case))
    for item in 0..case.items.size { expect not gives_out_too_much(rest, item) }
  }
}

test "a parent is only in doubt for an excess that's there without its portions' growth" (
  seed: u32,
) {
  for case in closely_weighed(seed) {
    found = audit(case)
    for finding in found {
      if finding.problem is not :overweight_later(_) or finding.starts != [finding.at] { continue }
      rest = without_doubted(case, found.filter(other => other.at.item > finding.at.item))
      expect gives_out_too_much(rest, finding.at.item)
    }
  }
}

fn comes_to_more(case: Case, at: Spot) -> Bool {
  step = case.step(at)
  is_over(needed(case, at), step.weighed) or is_over(needed(case, at.next()), step.left)
}

test "what's left in the clear of an item and its portions is never more than it once weighed" (
  seed: u32,
) {
  for case in closely_weighed(seed) + closely_packed(seed) {
    rest = without_doubted(case, audit(case))
    for at in case.spots() { expect not comes_to_more(rest, at) }
  }
}

// Follows an item forward, with the most that it can still weigh, and lists each weighing that's
// over that with no other gap to cover it. A portion counts as what it needs without its growth.
fn gains_going_forward(case: Case, item: Int, found: [Finding]) -> List<(Spot, Source)> {
  rest = without_doubted(case, found.filter(finding => finding.at.item > item))

  // `room` starts afresh at each gain, and `stock` goes by every earlier weighing.
  var room: Int? = none, stock: Int? = none, gains = List<(Spot, Source)>()
  for position, step in case.items[item].steps {
    at = spot(item, position)
    for (source, written) in [(Source.weighed, step.weighed), (Source.left, step.left)] {
      taken = if source == :left { leaving(rest, at) * 1_000_000 } else { 0 }
      (room, stock) = (room.map(most => most - taken), stock.map(most => most - taken))

      // From here on, every box that takes anything out is flagged for an excess.
      if stock is some(most) and most < 0 { return gains }
      weight = written.weight() else continue
      stock = min(stock else weight.most(), weight.most())
      is_covered = found.any(
        finding => finding.problem is :changed_weight(change)
          and change.is_gain()
          and change.later.is_empty()
          and change.now == Entry { at, source, weight }
      )
      if room is some(most) and weight.least() <= most and not is_covered {
        room = min(most, weight.most())
        continue
      }

      if room is not none and not is_covered { gains.push((at, source)) }
      room = weight.most()
    }
  }

  gains
}

test "a gain shows later just where following each item forward says" (seed: u32) {
  for case in closely_weighed(seed) {
    found = audit(case)
    var expected = List<(Spot, Source)>()
    for item in 0..case.items.size { expected += gains_going_forward(case, item, found) }
    gains = losses_and_gains(case).filter(change => not change.later.is_empty())
    expect gains.map(gain => (gain.now.at, gain.now.source)) == expected
  }
}

import ./audit { audit }
import ./helpers {
  Edit, build_signed, closely_packed, closely_weighed, grams, gross, losses_and_gains, spot,
}
import ./ledger { Source }
import ./weight { Written }

// Each excess, as the step that it's at, the weight taken and the parent's weight.
fn flagged(case: Case) -> List<(Spot, Text)> {
  var found = List<(Spot, Text)>()
  for finding in audit(case) {
    if finding.problem is :overweight(excess) | :overweight_later(excess) {
      found.push((finding.at, "{excess.total().text()} of {excess.parent.weight.text()}"))
    }
  }

  found
}

test "two portions are added up, and allowed all three scale errors and no more" {
  var case = build_signed([:sample(0), :add_portion(2)])
  case.step(spot(0, 0)).weighed = grams("10", "0.1")
  case.step(spot(1, 0)).weighed = grams("5", "0.01")
  case.step(spot(2, 0)).weighed = grams("5.12", "0.01")
  expect flagged(case) == []
  case.step(spot(2, 0)).weighed.amount = "5.120001"
  expect flagged(case) == [(spot(0, 1), "10.120001 g of 10 g")]
}

test "a bare scale error beside milligrams doesn't hide a heavy portion" {
  var case = build_signed([:sample(0)])
  case.step(spot(0, 0)).weighed = grams("100 mg", "1")
  case.step(spot(1, 0)).weighed = grams("350 mg", "1")
  expect flagged(case) == [(spot(0, 1), "0.350 g of 0.100 g")]
}

test "portions from different samplings are added up, with what a test used" {
  var case = build_signed([:sample(0), :run_test(1), :sample(2)])
  case.step(spot(0, 0)).weighed = grams("10")
  case.step(spot(1, 0)).weighed = grams("4")
  case.step(spot(0, 2)).used = grams("3")
  case.step(spot(2, 0)).weighed = grams("4")
  expect flagged(case) == [(spot(0, 3), "11 g of 10 g")]
}

test "an unweighed portion doesn't hide a portion of it that outweighs the seizure" {
  var case = build_signed([:sample(0), :sample(2)])
  case.step(spot(0, 0)).weighed = grams("10")
  case.step(spot(2, 0)).weighed = grams("20")
  expect flagged(case) == [(spot(0, 1), "20 g of 10 g")]
}

test "a portion that outgrows its parent later is flagged, and casts no doubt on its twin" {
  var case = build_signed([:sample(0), :add_portion(2), :run_test(2)])
  case.step(spot(0, 0)).weighed = grams("10")
  case.step(spot(1, 0)).weighed = grams("1")
  case.step(spot(2, 0)).weighed = grams("1")
  case.step(spot(1, 1)).weighed = grams("50")
  expect flagged(case) == [(spot(0, 1), "51 g of 10 g")]
  expect audit(case).all(finding => finding.starts == [spot(1, 1)])
}

test "a portion that grew is flagged where it was taken, and not at a later sampling" {
  var case = build_signed([:sample(0), :sample(1), :run_test(3)])
  case.step(spot(0, 0)).weighed = grams("10")
  case.step(spot(1, 0)).weighed = grams("1")
  case.step(spot(2, 0)).weighed = grams("2")

  // At 9 g it's only too heavy with the later portion, and at 50 g it is by itself.
  grown = each(9, 50)
  case.step(spot(1, 1)).weighed = grams("{grown}")
  expect flagged(case) == [(spot(0, 1), "{grown + 2} g of 10 g")]
  expect audit(case).all(finding => finding.starts == [spot(1, 1)])
}

// A seizure of 10 g, with a portion of 1 g from each of two samplings. Each portion is tested
// twice.
fn two_portions() -> Case {
  var case =
    build_signed([:sample(0), :sample(1), :run_test(4), :run_test(5), :run_test(3), :run_test(4)])
  case.step(spot(0, 0)).weighed = grams("10")
  case.step(spot(1, 0)).weighed = grams("1")
  case.step(spot(2, 0)).weighed = grams("1")
  case
}

// Where each excess that only shows later is flagged, and where its doubt starts.
fn late_doubts(case: Case) -> List<(Spot, List<Spot>)> {
  audit(case)
    .filter(finding => finding.problem is :overweight_later(_))
    .map(finding => (finding.at, finding.starts.sorted_by(start => start.item)))
}

test "two portions that only outgrow their parent together are both in doubt from where they grew" {
  var case = two_portions()
  case.step(spot(1, 1)).weighed = grams("6")
  case.step(spot(2, 2)).weighed = grams("6")
  expect late_doubts(case) == [(spot(0, 1), [spot(1, 1), spot(2, 2)])]
}

test "a portion that outgrew its parent by itself doesn't hide another that grew" {
  var case = two_portions()
  case.step(spot(1, 1)).weighed = grams("50")
  case.step(spot(2, 2)).weighed = grams("6")
  expect late_doubts(case).sorted_by(((_, starts)) => starts.size)
    == [(spot(0, 1), [spot(1, 1)]), (spot(0, 1), [spot(1, 1), spot(2, 2)])]
}

test "a portion that lost weight isn't blamed for another's growth" {
  var case = two_portions()
  case.step(spot(1, 1)).weighed = grams("0.5")
  case.step(spot(2, 2)).weighed = grams("50")
  expect late_doubts(case) == [(spot(0, 2), [spot(2, 2)])]
}

test "a portion that wasn't weighed when it was taken is in doubt from its sampling" {
  var case = two_portions()
  case.step(spot(2, 0)).weighed = grams("")
  case.step(spot(2, 1)).weighed = grams("20")
  case.step(spot(2, 2)).weighed = grams("50")
  expect late_doubts(case) == [(spot(0, 2), [spot(0, 2)])]
}

test "an excess in a portion's own portion spares the seizure" {
  // Item 1 is 1 g of a seizure of 10 g, and item 2 is taken from item 1 and tested.
  var case = build_signed([:sample(0), :sample(2), :run_test(4)])
  case.step(spot(0, 0)).weighed = grams("10")
  case.step(spot(1, 0)).weighed = grams("1")
  (seizures_sampling, portions_sampling, tested) = (spot(0, 1), spot(1, 1), spot(2, 1))

  case.step(spot(2, 0)).weighed = grams("50")
  expect late_doubts(case) == [(seizures_sampling, [portions_sampling])]

  case.step(spot(2, 0)).weighed = grams("")
  case.step(tested).weighed = grams("50")
  expect late_doubts(case)
    == [(seizures_sampling, [portions_sampling]), (portions_sampling, [portions_sampling])]

  case.step(spot(2, 0)).weighed = grams("0.5")
  expect late_doubts(case) == [(seizures_sampling, [tested]), (portions_sampling, [tested])]
}

test "a portion that's within its own scale error isn't quoted as part of an excess" {
  var case = two_portions()
  case.step(spot(1, 0)).weighed = grams("1", "99")
  case.step(spot(2, 0)).weighed = grams("11")
  expect flagged(case) == [(spot(0, 2), "11 g of 10 g")]
}

test "an excess isn't flagged again at a sampling whose portion was never weighed" {
  var case = two_portions()
  case.step(spot(1, 0)).weighed = grams("11")
  case.step(spot(2, 0)).weighed = grams("")
  expect flagged(case) == [(spot(0, 1), "11 g of 10 g")]
}

test "a twin's small gain doesn't clear a portion that outweighs its parent" {
  var case = build_signed([:sample(0), :add_portion(2), :run_test(3), :run_test(2)])
  case.step(spot(0, 0)).weighed = grams("10")
  case.step(spot(1, 0)).weighed = grams("9", "2")
  case.step(spot(1, 1)).weighed = grams("10.5")
  case.step(spot(2, 0)).weighed = grams("0.1")
  case.step(spot(2, 1)).weighed = grams("0.2")
  expect late_doubts(case) == [(spot(0, 1), [spot(0, 1)])]
}

test "a portion's growth spares its parent even if another portion was only weighed later" {
  var case = two_portions()
  case.step(spot(1, 1)).weighed = grams("50")
  case.step(spot(2, 0)).weighed = grams("")
  case.step(spot(2, 1)).weighed = grams("1")
  expect late_doubts(case) == [(spot(0, 1), [spot(1, 1)])]
}

test "a gain during a test doesn't clear the parent of what the portion weighed before it" {
  var case = two_portions()
  case.step(spot(1, 0)).weighed = grams("")
  case.step(spot(1, 1)).weighed = grams("20")
  case.step(spot(1, 1)).left = grams("21")
  expect late_doubts(case) == [(spot(0, 1), [spot(0, 1)]), (spot(0, 2), [spot(0, 2)])]
}

test "a small gain in a portion's package doesn't clear the parent that it outweighs" {
  var case = two_portions()
  case.step(spot(1, 0)).weighed = gross("20")
  case.step(spot(1, 1)).weighed = gross("21")
  case.step(spot(1, 2)).weighed = grams("15")
  expect late_doubts(case) == [(spot(0, 1), [spot(0, 1)]), (spot(0, 2), [spot(0, 2)])]

  // A gain of 6 g could be the whole of it.
  case.step(spot(1, 1)).weighed = gross("26")
  expect late_doubts(case) == [(spot(0, 1), [spot(1, 1)])]
}

data Reading { amount: u8, error: u8 }

// The least and the most that the contents can be, for weights that are typed in whole grams.
fn range_of(written: Written) -> (Int, Int)? {
  (amount, error) = (try written.amount.to_int(), written.error.to_int() else 0)
  marked = written.gross else return (max(0, amount - error), amount + error)
  if marked.packaging.to_int() is some(packaging) and packaging <= amount {
    both = error + (marked.error.to_int() else 0)
    return (max(0, amount - packaging - both), amount - packaging + both)
  }

  (0, amount + error)
}

fn lowest(written: Written) -> Int { range_of(written)?.0 else 0 }

fn is_over(amount: Int, written: Written) -> Bool {
  range_of(written) is some((_, most)) and amount > most
}

// The least that has to arrive at a step for every weighing from there on to be right. This works
// backward along the arrows, and knows nothing of ledgers.
fn needed(case: Case, at: Spot) -> Int {
  if not case.has(at) { return 0 }
  step = case.step(at)
  staying = max(lowest(step.left), needed(case, at.next()))
  max(lowest(step.weighed), leaving(case, at) + staying)
}

fn leaving(case: Case, at: Spot) -> Int {
  used = lowest(case.step(at).used)
  used + case.portions(at).sum(item => needed(case, spot(item, 0)))
}

fn gives_out_too_much(case: Case, item: Int) -> Bool {
  var later = 0
  for position, step in reverse case.items[item].steps {
    if is_over(later, step.left) { return true }
    later += leaving(case, spot(item, position))
    if is_over(later, step.weighed) { return true }
  }

  false
}

test "an item is flagged just if it gives out more than it had" (
  edits: List<Edit>,
  readings: List<Reading?>,
) {
  var case = build_signed([:sample(0), :sample(2)] + edits)
  written = readings.map(it => if it is some(r) {
    grams("{r.amount}", "{r.error % 8}")
  } else {
    grams("")
  }) + [grams("")]

  for index, at in case.spots() {
    edit step = case.step(at)
    step.weighed = written[index % written.size]
    if step.kind.uses_up { step.left = written[(index * 3 + 1) % written.size] }
    if step.kind == :lab_test { step.used = written[(index * 5 + 2) % written.size] }
  }

  items = flagged(case).map(((at, _)) => at.item)
  for item in 0..case.items.size { expect items.has(item) == gives_out_too_much(case, item) }
}

test "an item is flagged just if it gives out too much, whatever its packaging came to" (
  seed: u32,
) {
  for case in closely_packed(seed) {
    items = flagged(case).map(((at, _)) => at.item)
    for item in 0..case.items.size { expect items.has(item) == gives_out_too_much(case, item) }
  }
}

test "an excess is only found at a box where something with a weight came out" (seed: u32) {
  for case in closely_weighed(seed) {
    for finding in audit(case) {
      :overweight_later(excess) = finding.problem else continue
      expect leaving(case, excess.at) > 0 or case.step(excess.at).used.weight() is not none
    }
  }
}

// The case without the weights that were taken once a gain or an excess among `found` had shown. On
// one box, the weight before comes first, then what's taken out, and then the weight left.
fn without_doubted(case: Case, found: [Finding]) -> Case {
  var rest = copy case
  for finding in found {
    if not finding.problem.is_growth() or finding.starts != [finding.at] { continue }
    source = if finding.problem is :changed_weight(change) { change.now.source } else { :used }
    if source == :weighed { rest.step(finding.at).weighed = Written {} }
    if source != :left { rest.step(finding.at).used = Written {} }
    rest.step(finding.at).left = Written {}

    from = if source == :left { finding.at.next() } else { finding.at }
    for at in case.spots() {
      if at != finding.at.next() and not case.history(at).has(from) { continue }
      edit step = rest.step(at)
      (step.weighed, step.used, step.left) = (Written {}, Written {}, Written {})
    }
  }

  rest
}

test "no item gives out too much on the boxes that are left in the clear" (seed: u32) {
  for case in closely_weighed(seed) + closely_packed(seed) {
    rest = without_doubted(case, audit(case))
    for item in 0..case.items.size { expect not gives_out_too_much(rest, item) }
  }
}

test "a parent is only in doubt for an excess that's there without its portions' growth" (
  seed: u32,
) {
  for case in closely_weighed(seed) {
    found = audit(case)
    for finding in found {
      if finding.problem is not :overweight_later(_) or finding.starts != [finding.at] { continue }
      rest = without_doubted(case, found.filter(other => other.at.item > finding.at.item))
      expect gives_out_too_much(rest, finding.at.item)
    }
  }
}

fn comes_to_more(case: Case, at: Spot) -> Bool {
  step = case.step(at)
  is_over(needed(case, at), step.weighed) or is_over(needed(case, at.next()), step.left)
}

test "what's left in the clear of an item and its portions is never more than it once weighed" (
  seed: u32,
) {
  for case in closely_weighed(seed) + closely_packed(seed) {
    rest = without_doubted(case, audit(case))
    for at in case.spots() { expect not comes_to_more(rest, at) }
  }
}

// Follows an item forward, with the most that it can still weigh, and lists each weighing that's
// over that with no other gap to cover it. A portion counts as what it needs without its growth.
fn gains_going_forward(case: Case, item: Int, found: [Finding]) -> List<(Spot, Source)> {
  rest = without_doubted(case, found.filter(finding => finding.at.item > item))

  // `room` starts afresh at each gain, and `stock` goes by every earlier weighing.
  var room: Int? = none, stock: Int? = none, gains = List<(Spot, Source)>()
  for position, step in case.items[item].steps {
    at = spot(item, position)
    for (source, written) in [(Source.weighed, step.weighed), (Source.left, step.left)] {
      taken = if source == :left { leaving(rest, at) * 1_000_000 } else { 0 }
      (room, stock) = (room.map(most => most - taken), stock.map(most => most - taken))

      // From here on, every box that takes anything out is flagged for an excess.
      if stock is some(most) and most < 0 { return gains }
      weight = written.weight() else continue
      stock = min(stock else weight.most(), weight.most())
      is_covered = found.any(
        finding => finding.problem is :changed_weight(change)
          and change.is_gain()
          and change.later.is_empty()
          and change.now == Entry { at, source, weight }
      )
      if room is some(most) and weight.least() <= most and not is_covered {
        room = min(most, weight.most())
        continue
      }

      if room is not none and not is_covered { gains.push((at, source)) }
      room = weight.most()
    }
  }

  gains
}

test "a gain shows later just where following each item forward says" (seed: u32) {
  for case in closely_weighed(seed) {
    found = audit(case)
    var expected = List<(Spot, Source)>()
    for item in 0..case.items.size { expected += gains_going_forward(case, item, found) }
    gains = losses_and_gains(case).filter(change => not change.later.is_empty())
    expect gains.map(gain => (gain.now.at, gain.now.source)) == expected
  }
}

import random
import time
import ./audit { audit }
import ./case { Case, Spot }
import ./finding { Change, Problem }
import ./step { Kind, Signer, When }
import ./weight { Gross, Written }

pub fn spot(item: Int, position: Int) -> Spot { Spot { item, position } }

// Each number picks one of the steps that there are so far.
pub type Edit =
  | seize
  | hand_over(u8)
  | sample(u8)
  | add_portion(u8)
  | run_test(u8)
  | swap(u8)
  | remove(u8)

pub fn build(edits: [Edit]) -> Case {
  var case = Case { items: [] }
  for change in edits {
    if case.items.is_empty() { _ = case.add_seizure() }
    match change {
      :seize => _ = case.add_seizure()
      :hand_over(n) => _ = case.add_after(pick(case, n), :transfer)
      :run_test(n) => _ = case.add_after(pick(case, n), :lab_test)
      :sample(n) => {
        at = pick(case, n)
        _ = case.add_after(at, :sampling)
        _ = case.add_portion(at.next())
      }
      :add_portion(n) => if case.origin(pick(case, n).item) is some(at) { _ = case.add_portion(at) }
      :swap(n) => if case.can_swap_with_next(pick(case, n)) { case.swap_with_next(pick(case, n)) }
      :remove(n) => case.remove(pick(case, n))
    }
  }

  case
}

fn pick(case: Case, number: u8) -> Spot {
  spots = case.spots()
  spots[Int(number) % spots.size]
}

// The same case, with paperwork that has no gaps and no weights. Ann does everything, each step a
// day after the one before it, and every seal is S1.
pub fn build_signed(edits: [Edit]) -> Case {
  var case = build(edits)
  for at in case.spots() {
    day = case.history(at).size
    edit step = case.step(at)
    if not step.kind.is_first { step.seal_found = "S1" }
    if step.kind.leaves_open { step.seal_applied = "S1" }
    if step.kind == :transfer { step.giver = signed("Ann") }
    if step.kind != :portion {
      step.keeper = signed("Ann")
      step.when = When { date: time.Date.from_day_number(day), clock: time.TimeOfDay.of(9, 0, 0) }
    }
  }

  case
}

pub fn signed(name: Str) -> Signer { Signer { name, has_signed: true } }

pub fn problems_in(case: Case) -> List<(Spot, Problem)> {
  audit(case).map(finding => (finding.at, finding.problem))
}

pub fn losses_and_gains(case: Case) -> List<Change> {
  audit(case).filter_map(finding => {
    :changed_weight(change) = finding.problem else return none
    change
  })
}

// Each of those as its box's position and its amount, as in "2: -0.3 g". It names the item if that
// isn't the first.
pub fn changes_in(case: Case) -> List<Text> {
  losses_and_gains(case).map(change => {
    at = change.now.at
    item = if at.item == 0 { "" } else { " of item {at.item}" }
    "{at.position}{item}: {if change.is_gain() { "+" } else { "-" }}{change.difference().text()}"
  })
}

// Each excess, as the step that it's at, the weight taken and the parent's weight.
pub fn excesses_in(case: Case) -> List<(Spot, Text)> {
  var found = List<(Spot, Text)>()
  for finding in audit(case) {
    if finding.problem is :overweight(excess) | :overweight_later(excess) {
      found.push((finding.at, "{excess.total().text()} of {excess.parent.weight.text()}"))
    }
  }

  found
}

pub fn grams(amount: Str, error: Str = "") -> Written { Written { amount, error } }

pub fn gross(amount: Str, error: Str = "", packaging: Written = Written {}) -> Written {
  Written { amount, error, gross: Gross { packaging: packaging.amount, error: packaging.error } }
}

pub fn packed(amount: Str, packaging: Str) -> Written { gross(amount, packaging: grams(packaging)) }

// The same case, with its items and its pages numbered from 1.
pub fn numbered(take case: Case) -> Case {
  for item in 0..case.items.size { case.items[item].label = "{item + 1}" }
  for index, at in case.spots() { case.step(at).page = "{index + 1}" }
  case
}

// The same case, numbered, with a time such as "2026-03-03 22:40" for each box in turn. Either half
// may be left out.
pub fn dated(take case: Case, times: [Str]) -> Case {
  for index, at in case.spots() {
    (date, clock) = times[index].cut(' ')
    case.step(at).when = When {
      date: time.Date.parse(date),
      clock: time.TimeOfDay.parse(clock else ""),
    }
  }

  numbered(case)
}

// Item 1 is seized, tested and resealed, handed over days later and tested again, on pages 1 to 4.
// Item 2 is seized with it, and never transferred.
pub fn booked_late(limit: Str = "24") -> Case {
  seized = "2026-03-03 22:40"
  var case = dated(build_signed([:run_test(0), :hand_over(1), :run_test(2), :seize]), [
    seized,
    "2026-03-03 23:00",
    "2026-03-06 08:00",
    "2026-03-09 09:00",
    seized,
  ])
  case.booking_limit = limit
  case
}

// Item 1 is seized, and then goes through transfers and tests that each weigh it as given.
pub fn weighed_along(seized: Written, steps: [(Kind, Written)]) -> Case {
  var edits = List<Edit>()
  for index, (kind, _) in steps {
    edits.push(if kind == :transfer { :hand_over(u8(index)) } else { :run_test(u8(index)) })
  }

  var case = numbered(build_signed(edits))
  case.step(spot(0, 0)).weighed = seized
  for index, (_, written) in steps { case.step(spot(0, index + 1)).weighed = written }
  case
}

// Item 1 is seized at the first weight, and is handed on unopened at each of the others.
pub fn handed_on(weights: [Written]) -> Case {
  weighed_along(weights[0], weights[1..].map(it => (Kind.transfer, it)))
}

pub fn changes_along(weights: [Written]) -> List<Text> { changes_in(handed_on(weights)) }

// Item 1 is seized at 10 g, sampled, tested, handed over and tested again, on pages 1 to 5. Its
// portion 1-A starts at 1 g, and is tested (p. 7).
pub fn tested_on_the_way() -> Case {
  var case = build_signed([:sample(0), :run_test(1), :hand_over(2), :run_test(3), :run_test(5)])
  (case.items[0].label, case.items[1].label) = ("1", "1-A")
  for index, at in case.spots() { case.step(at).page = "{index + 1}" }
  for index, at in case.tests() {
    case.step(at).method = ["Field test", "GC-MS", "FTIR"][index]
  }

  case.step(spot(0, 0)).weighed = grams("10")
  case.step(spot(1, 0)).weighed = grams("1")
  case
}

// A seizure of 10 g, with a portion of 1 g from each of two samplings. Each portion is tested
// twice.
pub fn two_portions() -> Case {
  var case =
    build_signed([:sample(0), :sample(1), :run_test(4), :run_test(5), :run_test(3), :run_test(4)])
  case.step(spot(0, 0)).weighed = grams("10")
  case.step(spot(1, 0)).weighed = grams("1")
  case.step(spot(2, 0)).weighed = grams("1")
  case
}

// Item 1 is seized, handed over twice and tested, on pages 1 to 4. Whoever releases it is spelled
// otherwise on the receipt before.
pub fn misspelled() -> Case {
  var case = build_signed([:hand_over(0), :hand_over(1), :run_test(2)])
  case.items[0].label = "1"
  givers = ["", "Reyes", "Tom Whitlock", ""]
  keepers = ["Ofc. D. Reyes #4471", "T. Whitlock", "Priya Nair", "Priya Nair"]
  for index, at in case.spots() {
    edit step = case.step(at)
    (step.page, step.giver.name, step.keeper.name) = ("{index + 1}", givers[index], keepers[index])
  }

  case
}

// A receipt that's drawn from few enough names, seals, days and weights that some of them match.
pub data Scribble {
  step: u8,
  giver: u8,
  keeper: u8,
  found: u8,
  applied: u8,
  day: u8?,
  weighed: u8,
  left: u8,
  is_careless: Bool,
}

// Overwrites one step's receipt, and returns where that step is.
pub fn scribble_on(edit case: Case, scribble: Scribble) -> Spot {
  names = ["Ann", "Bo", "", "illegible"]
  seals = ["S1", "S2", "", "?"]
  amounts = ["", "1", "5", "9", "lots"]
  at = pick(case, scribble.step)
  edit step = case.step(at)
  step.giver = signed(names[scribble.giver % 4])
  step.keeper = Signer { name: names[scribble.keeper % 4], has_signed: not scribble.is_careless }
  step.seal_found = seals[scribble.found % 4]
  step.seal_applied = seals[scribble.applied % 4]
  step.is_seal_broken = scribble.is_careless
  step.when.date = scribble.day.map(day => time.Date.from_day_number(day % 8))
  step.weighed = grams(amounts[scribble.weighed % 5])
  step.left = grams(amounts[scribble.left % 5])
  step = step.own_fields()
  at
}

// A case with portions of portions, in which the scribbles are used in turn until every receipt has
// been overwritten, apart from those whose scribble has a `step` that's a multiple of four.
pub fn scribbled(edits: [Edit], scribbles: [Scribble]) -> Case {
  var case =
    build_signed([:sample(0), :hand_over(1), :sample(3), :run_test(5), :hand_over(0)] + edits)
  if scribbles.is_empty() { return case }
  for index in 0..case.spots().size {
    scribble = scribbles[index % scribbles.size]
    if scribble.step % 4 != 0 {
      _ = scribble_on(edit case, Scribble { ..scribble, step: u8.wrap(index) })
    }
  }

  case
}

// Cases in which a seizure of 12 g has three portions, and one of those a portion of its own. The
// other weights are often blank, and close enough together that their scale errors matter.
pub fn closely_weighed(seed: u32) -> List<Case> {
  var case = build_signed([:sample(0), :add_portion(2), :sample(1), :sample(5)])
  for item in 0..case.items.size {
    for _ in 0..2 {
      _ = case.add_after(spot(item, case.items[item].steps.size - 1), :lab_test)
    }
  }

  var rng = random.new(seed), cases = List<Case>()
  for _ in 0..5 {
    for at in case.spots() {
      edit step = case.step(at)
      step.weighed = close_weight(edit rng, if at.item == 0 { 6 } else { 2 })
      if step.kind.uses_up { step.left = close_weight(edit rng, 8) }
      if step.kind == :lab_test { step.used = close_weight(edit rng, 8) }
    }

    case.step(spot(0, 0)).weighed = grams("12")
    cases.push(case)
  }

  cases
}

// The same cases, with half their weights marked gross, and some of those given a packaging weight.
pub fn closely_packed(seed: u32) -> List<Case> {
  var rng = random.new(seed), cases = closely_weighed(seed)
  for edit case in cases {
    for at in case.spots() {
      edit step = case.step(at)
      step.weighed = maybe_gross(edit rng, step.weighed)
      if step.kind.uses_up { step.left = maybe_gross(edit rng, step.left) }
    }
  }

  cases
}

fn maybe_gross(edit rng: random.Rng, written: Written) -> Written {
  if rng.below(2) == 0 { return written }
  gross(written.amount, written.error, packaging: close_weight(edit rng, 3))
}

fn close_weight(edit rng: random.Rng, one_in: Int) -> Written {
  if rng.below(one_in) > 0 { return grams("") }
  grams("{rng.below(9)}", "{rng.below(2) * rng.below(5)}")
}

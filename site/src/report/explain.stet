// Says what's wrong, in sentences that cite the receipts.
import ../rules/case { Case, Spot }
import ../rules/finding { Change, Delay, Excess, Finding, Problem, Role }
import ../rules/ledger { Entry }
import ../rules/step { Step, When }
import ../rules/typed_text { looks_blank }
import ../rules/weight { Weight, Written }
import ./words { item_name, moment, page, person, receipt }

pub fn title(problem: Problem) -> Text {
  match problem {
    :missing_time => "Missing time"
    :out_of_order(_) => "Times out of order"
    :late_booking(_) => "Late booking"
    :missing_signature(_) => "Missing signature"
    :missing_handover(_) => "Missing handover"
    :changed_seal(_) => "Changed seal"
    :unrecorded_seal(_) => "Seal not recorded"
    :broken_seal => "Broken seal"
    :unreadable_seal => "Unreadable seal"
    :left_unsealed => "No record of sealing"
    :missing_weight => "Missing weight"
    :unreadable_weight(_) | :unreadable_packaging(_) => "Unreadable weight"
    :changed_weight(change) => if change.is_gain() {
      "Unexplained gain"
    } else {
      "Unexplained loss"
    }
    :overweight(excess) if excess.taken.all(entry => entry.source == :used) => "Too much used up"
    :overweight(_) | :overweight_later(_) => "Portions outweigh parent"
  }
}

pub fn summary(case: Case, finding: Finding) -> Text {
  step = case.step(finding.at)
  (item, here) = (item_name(case.items[finding.at.item]), receipt(step))
  match finding.problem {
    :missing_time => "No {missing_part(step.when)} is recorded for {here}."
    :out_of_order(last) => "{item} reaches {here} on {moment(step.when)}, but only after "
      + "{receipt(case.step(last))}, which is dated {moment(case.step(last).when)}."
    :late_booking(delay) => "{item} waited {waited(delay)} between "
      + "{receipt(case.step(delay.seizure))} and its first transfer ({page(step)}). "
      + "The booking limit is {words.hours(delay.limit)}."
    :missing_signature(role) => unsigned(step, role)
    :missing_handover(last) => "{person(case.step(last).keeper)} had {item} after "
      + "{receipt(case.step(last))}, but {person(step.first_holder())} has it at {here}. "
      + "No receipt connects them."
    :changed_seal(last) => "{item} bore seal {case.step(last).final_seal()} after "
      + "{receipt(case.step(last))}, but {step.seal_found} at {here}. No resealing is recorded in between."
    :unrecorded_seal(last) => "{item} bore seal {case.step(last).final_seal()} after "
      + "{receipt(case.step(last))}, but {here} doesn't say what seal was found."
    :broken_seal => "The seal on {item} was found broken at {here}."
    :unreadable_seal => "{item} was resealed as “{step.seal_applied.trim()}” at {here}, "
      + "which can't be read as a seal number."
    :left_unsealed => "Nothing shows that {item} was sealed after {here}."
    :missing_weight => "{item} has no starting weight ({page(step)})."
    :unreadable_weight(written) =>
      "“{written}” at {here} can't be read as a weight, so it wasn't checked."
    :unreadable_packaging(written) => unreadable_packaging(written, here)
    :changed_weight(change) => changed_weight(case, change)
    :overweight(excess) => overweight(case, excess)
    :overweight_later(excess) =>
      "Going by later weighings of the portions: {overweight(case, excess)}"
  }
}

pub fn why_not_cleared(case: Case, finding: Finding, tested: Spot) -> Text {
  :changed_weight(change) = finding.problem else panic("only a loss or a gain has two weighings")
  item = item_name(case.items[finding.at.item])
  event = if tested.item == finding.at.item {
    "{item} was tested"
  } else {
    "It came from a portion of {item} taken"
  }

  "{event} between the weighings at {receipt(case.step(change.before.at))} and "
    + "{receipt(case.step(change.now.at))}, which disagree. "
    + "The receipts don't say when the weight changed."
}

pub fn missing_part(when: When) -> Text {
  if when.date is not none { return "time of day" }
  if when.clock is none { "date or time" } else { "date" }
}

pub fn waited(delay: Delay) -> Text {
  wait = words.duration(delay.minutes)
  if delay.is_at_least { "at least {wait}" } else { wait }
}

fn unsigned(step: Step, role: Role) -> Text {
  signer = role.signer(step)
  if signer.is_named() {
    return "{person(signer)} is named on {receipt(step)}, but didn't sign."
  }

  place = "under “{role.label(step)}” on {receipt(step)}"
  if looks_blank(signer.name) { return "Nobody is named {place}." }
  "“{signer.name.trim()}” {place} can't be taken for a name."
}

fn unreadable_packaging(written: Written, here: Str) -> Text {
  gross = written.gross else panic("only a gross weight has packaging")
  fault = if gross.written().reading() is not none and written.reading() is some(whole) {
    "is more than the gross weight of {whole.text()}"
  } else {
    "can't be read"
  }

  "The packaging weight “{gross.packaging.trim()}” at {here} {fault}, so it counts as not given."
}

fn changed_weight(case: Case, change: Change) -> Text {
  var text = "{item_name(case.items[change.now.at.item])} weighed {cited(case, change.before)}"
  if change.taken.micrograms > 0 or change.already_flagged.micrograms > 0 {
    text += ". {allowed_for(change)}, that leaves {expected(change)}"
  }

  difference = change.difference()
  direction = if change.is_gain() { "more" } else { "less" }
  "{text}, but it then weighed {cited(case, change.now)}. "
    + "That's {so_much(difference, change.basis == :at_least)} {direction}, {allowance(difference)}."
    + "{caution(case, change)}{gross_starts(case, change.portions(case))}"
    + later_receipts(case, change)
    + if change.basis == :one_package { one_package } else { "" }
}

const one_package = " No sampling, test or resealing is recorded in between, so the gross weights are compared as they stand."

fn allowed_for(change: Change) -> Text {
  mark = if change.taken.includes_packaging { " gross" } else { "" }
  taken = "Less the {change.taken.text()}{mark} taken out"
  if change.already_flagged.micrograms == 0 { return taken }
  direction = if change.is_gain() { "gain" } else { "loss" }
  earlier = "the {direction} of {change.already_flagged.text()} that's flagged earlier"
  if change.taken.micrograms > 0 { "{taken}, and with {earlier}" } else { "With {earlier}" }
}

// What the later weighing should have been.
pub fn expected(change: Change) -> Text {
  if change.basis == :after_excess and change.already_flagged.micrograms == 0 { return "nothing" }
  figure = change.expected().text()
  if change.basis == :one_package { return "{figure} gross" }
  if change.is_gain() and change.basis == :at_least { return "at most {figure}" }
  so_much(change.expected(), change.taken.includes_packaging)
}

pub fn so_much(weight: Weight, is_at_least: Bool) -> Text {
  if is_at_least { "at least {weight.text()}" } else { weight.text() }
}

// Quotes the gross weights of portions, which a total would hide.
fn gross_starts(case: Case, portions: [Int]) -> Text {
  var text = ""
  for item in portions {
    first = case.items[item].steps[0]
    if first.weighed.gross is none or first.weighed.weight() is none { continue }
    text += " {item_name(case.items[item])} started at {quoted(first.weighed)} ({page(first)})."
  }

  text
}

fn later_receipts(case: Case, change: Change) -> Text {
  if change.later.is_empty() { return "" }
  weights = change.later.map(entry => {
    item = item_name(case.items[entry.at.item])
    if entry.source == :used {
      "a test of {item} used {cited(case, entry)}"
    } else {
      "{item} weighed {cited(case, entry)}"
    }
  })

  " What was taken out goes by later receipts: {words.listed(weights)}."
}

// An attorney should know of the likely answer before asking where the weight went.
fn caution(case: Case, change: Change) -> Text {
  if change.is_gain() { return "" }
  spot = change.span().first_where(it => takes_unweighed(case, it)) else return ""
  " What was taken at {receipt(case.step(spot))} has no recorded weight, so it isn't counted."
}

fn takes_unweighed(case: Case, spot: Spot) -> Bool {
  step = case.step(spot)
  if step.kind != :sampling { return step.kind.uses_up and step.used.weight() is none }
  portions = case.portions(spot)
  portions.is_empty() or portions.any(item => case.items[item].steps[0].weighed.weight() is none)
}

fn overweight(case: Case, excess: Excess) -> Text {
  difference = excess.difference()
  uncounted =
    excess.portions(case).filter(item => not excess.taken.any(it => it.source == :portion(item)))
  "{item_name(case.items[excess.at.item])} weighed {cited(case, excess.parent)}, but "
    + "{excess.total().text()} came out of it: {amounts_taken(case, excess)}. "
    + "That's {so_much(difference, excess.is_at_least)} too much, {allowance(difference)}."
    + gross_starts(case, uncounted)
}

pub fn amounts_taken(case: Case, excess: Excess) -> Text {
  words.listed(excess.taken.map(entry => match entry.source {
    :portion(item) => "{counted_as(case, item, entry.weight)} as {item_name(case.items[item])}"
    else => "{entry.weight.text()} used in {receipt(case.step(entry.at))}"
  }))
}

// A portion's weight as one of its receipts has it, unless that's the sum of several.
fn counted_as(case: Case, item: Int, weight: Weight) -> Text {
  weighings = case.items[item].steps.flat_map(step => [step.weighed, step.left])
  written = weighings.first_where(it => it.weight() == weight)
    else weighings.first_where(it => it.reading() == weight)
  if written is some(found) and found.gross is not none { quoted(found) } else { weight.text() }
}

pub fn cited(case: Case, entry: Entry) -> Text {
  "{quoted(entry.written(case))} ({page(case.step(entry.at))})"
}

// As in "31.2 g gross less 2.0 g of packaging, or 29.2 g".
fn quoted(written: Written) -> Text {
  amount = words.amount(written)
  if written.gross is none { return amount }
  (some(packaging), some(contents)) =
    (written.packaging(), written.weight()) else return "{amount} gross"

  "{amount} gross less {packaging.text()} of packaging, or {contents.text()}"
}

fn allowance(difference: Weight) -> Text {
  allowed = "where the stated scale errors allow {difference.error_text()}"
  match (difference.error > 0, difference.lacks_an_error) {
    (true, false) => allowed
    (true, true) => "{allowed}, not counting one that can't be read"
    (false, true) => "not counting a scale error that can't be read"
    (false, false) => "with no scale error to allow for"
  }
}

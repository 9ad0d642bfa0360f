// The phrases that the page and the memo use for the parts of a case. A blank is always called one.
import time
import ../rules/case { Case, Item, Spot }
import ../rules/step { Signer, Step, When }
import ../rules/typed_text { looks_blank }
import ../rules/weight { Written }

pub fn item_name(item: Item) -> Text {
  label = item.label.trim()
  if label.is_empty() {
    return if item.taken_at is none { "[unlabeled item]" } else { "[unlabeled portion]" }
  }

  if label[0].is_digit() { "Item {label}" } else { label }
}

// A Bates number such as DEF-0042 is cited as it is. A line can't break at the space in "p. 15".
pub fn page(step: Step) -> Text {
  written = step.page.trim()
  if written.is_empty() { return "no page" }
  if written[0].is_digit() { "p.\u{a0}{written}" } else { written.replace(". ", ".\u{a0}") }
}

// As in "the transfer (p. 7)".
pub fn receipt(step: Step) -> Text { "the {step.kind.title.lower_ascii()} ({page(step)})" }

pub fn person(signer: Signer) -> Text {
  if signer.is_named() { signer.name.trim() } else { "[no name]" }
}

pub fn date(when: When) -> Text {
  day = when.date else return "no date"
  "{time.month_names[day.month - 1].first_bytes(3)} {day.day}, {day.year}"
}

pub fn clock(when: When) -> Text {
  at = when.clock else return "no time"
  "{at.hour.zero_pad(2)}:{at.minute.zero_pad(2)}"
}

pub fn moment(when: When) -> Text { "{date(when)}, {clock(when)}" }

pub fn sortable_moment(when: When) -> Text {
  day = when.date else return moment(when)
  "{day}, {clock(when)}"
}

// As in "2 d 3 h 15 min", without any part that's zero.
pub fn duration(minutes: Int) -> Text {
  require minutes >= 0

  if minutes == 0 { return "0 min" }
  parts = [(minutes / 60 / 24, "d"), (minutes / 60 % 24, "h"), (minutes % 60, "min")]
  parts.filter(part => part.0 > 0).map(((count, unit)) => "{count} {unit}").join(" ")
}

pub fn hours(count: Int) -> Text { count.with_noun("hour", "hours") }

pub fn signers(step: Step) -> Text {
  step.signers()
    .map(it => if it.has_signed { person(it) } else { "{person(it)} (unsigned)" })
    .join(" → ")
}

pub fn seals(step: Step) -> Text {
  found = if step.is_seal_broken { "{step.seal_found} broken" } else { step.seal_found }
  labeled([("found ", found), ("sealed ", step.seal_applied)])
}

pub fn weights(step: Step) -> Text {
  parts = [("", step.weighed), ("used ", step.used), ("left ", step.left)]
  labeled(
    parts.map(
      ((label, written)) => (label, with_packaging(written, ",\npackaging", amount_and_error))
    )
  )
}

// As in "31.2 g gross, packaging 2.0 g", where `label` leads up to the packaging and `quote` writes
// each of the figures.
pub fn with_packaging(written: Written, label: Str, quote: fn(Written) -> Text) -> Text {
  gross = written.gross else return quote(written)
  packaging = quote(gross.written())
  "{quote(written)} gross".trim() + if looks_blank(packaging) { "" } else { "{label} {packaging}" }
}

pub fn amount(written: Written) -> Text { written.reading()?.text() else written.amount }

fn amount_and_error(written: Written) -> Text {
  if written.reading() is some(known) and written.stated_error() is some(error) {
    return "{known.text()} ± {error.text()}"
  }

  if looks_blank(written.error) { return amount(written) }
  "{amount(written)} ± “{written.error.trim()}”"
}

// Lists the values that aren't blank, each on a line with its label.
fn labeled(parts: [(Str, Text)]) -> Text {
  parts
    .filter(part => not looks_blank(part.1))
    .map(((label, text)) => "{label}{text.trim()}")
    .join(",\n")
}

pub fn method(step: Step) -> Text { or_else(step.method, "Unnamed test") }
pub fn outcome(step: Step) -> Text { or_else(step.outcome, "no result") }

// As in "GC-MS of Item 1-B: Cocaine (p. 19)".
pub fn test_result(case: Case, spot: Spot) -> Text {
  step = case.step(spot)
  "{method(step)} of {item_name(case.items[spot.item])}: {outcome(step)} ({page(step)})"
}

pub fn or_else(text: Str, if_blank: Str) -> Text {
  if text.is_blank() { if_blank } else { text.trim() }
}

// As in "a, b and c".
pub fn listed(parts: [Text]) -> Text {
  if parts.size < 2 { return parts.join("") }
  "{parts[..parts.size - 1].join(", ")} and {parts[parts.size - 1]}"
}

expect listed(["a"]) == "a" and listed(["a", "b", "c"]) == "a, b and c"
expect page(Step { id: 1, kind: :seizure, page: "DEF-0042" }) == "DEF-0042"
expect page(Step { id: 1, kind: :seizure, page: each("15", "p. 15") }) == "p.\u{a0}15"
expect moment(When {}) == "no date, no time"

test duration {
  0    => "0 min"
  59   => "59 min"
  60   => "1 h"
  1439 => "23 h 59 min"
  1440 => "1 d"
  1441 => "1 d 1 min"
  1500 => "1 d 1 h"
  3075 => "2 d 3 h 15 min"
}

import random
import test_tabs { BoundingBox, css, open_blank_tab, open_tab }
import ../page_helpers { open_case, store_case }
import ../rules/case { Case }
import ../rules/helpers { build_signed, dated, grams, gross, spot }

with test_tabs

test "a box shows what its receipt says, and calls a blank a blank" {
  tab = open_tab("/")
  expect tab.count(css(".box")) == 19
  expect tab.texts(css("#box-5 .line"))
    == ["Priya Nair", "Mar 11, 2026, 09:05", "A-1042 → L-2207", "26.95 g → 25.95 g"]
  expect tab.texts(css("#box-6 .line"))
    == ["Priya Nair", "→ Tom Whitlock", "Mar 20, 2026, no time", "L-2207"]
  expect tab.texts(css(".box .blank")) == ["no time", "Dr. Sam Okafor"]
}

test "an item with no number is called unlabeled, and one with a name isn't called Item" {
  tab = open_tab("/")
  for (box, label) in [("#box-1", ""), ("#box-7", ""), ("#box-12", "Exhibit B")] {
    tab.click(css(box))
    tab.type("Item number", label)
  }

  tab.click("Done")
  expect tab.texts(css("#box-1 strong, #box-7 strong, #box-12 strong"))
    == ["[unlabeled item] · Seizure", "[unlabeled portion] · Portion", "Exhibit B · Seizure"]
  expect tab.texts(css("#gap-5 p"))[0].starts_with("Exhibit B weighed 4.1 g (p. 3)")
}

test "only the boxes at or after a gap are in doubt" {
  tab = open_tab("/")
  for id in 1..=19 {
    expect tab.is_visible(css(".in-doubt > #box-{id}")) == (id is 4..=6 | 9..=11 | 14..=19)
    expect tab.is_visible(css("#box-{id}.flagged")) == (id is 4..=6 | 11 | 14 | 18)
  }
}

test "a portion's arrow comes from its sampling, and a missing handover's is broken" {
  tab = open_tab("/")
  expect tab.attribute(css("#arrow-7 .shaft"), "d") == "M264 255H298q12 0 12 12V354"
  expect tab.attribute(css(".arrow.broken"), "id") == "arrow-4"
}

fn handed_over_twice() -> Case {
  dated(build_signed([:hand_over(0), :run_test(1), :hand_over(2)]), [
    "2026-03-03 22:40", "2026-03-04 01:15", "2026-03-16 01:15", "2026-03-16 01:15",
  ])
}

test "each arrow shows the time from one box to the next, in the memo too" {
  tab = open_case(handed_over_twice())
  expect tab.texts(css(".wait")) == ["2 h 35 min", "12 d", "0 min"]
  tab.click("Memo")
  expect tab.texts(css("figure .wait")) == ["2 h 35 min", "12 d", "0 min"]
}

test "a wait counts a leap day, and no daylight saving, wherever the computer is" {
  tab = open_blank_tab()
  tab.set_time_zone(each("America/New_York", "Asia/Tokyo"))
  tab.visit("/")
  case = build_signed([:hand_over(0)])
  store_case(tab, dated(case, ["2028-02-27 09:00", "2028-03-01 09:05"]))
  expect tab.texts(css(".wait")) == ["3 d 5 min"]
  store_case(tab, dated(case, ["2026-03-07 12:00", "2026-03-08 12:00"]))
  expect tab.texts(css(".wait")) == ["1 d"]
  store_case(tab, dated(case, ["2026-03-10 09:00", "2026-03-05 09:00"]))
  expect tab.texts(css(".wait")) == []
}

test "the arrow into a portion shows nothing, and the one out of it counts from the sampling" {
  case = dated(build_signed([:sample(0), :run_test(2)]), [
    "2026-03-10 08:00", "2026-03-10 09:00", "", "2026-03-12 14:30",
  ])
  tab = open_case(case)
  expect tab.texts(css(".wait")) == ["1 h", "2 d 5 h 30 min"]
  expect tab.texts(css(".kind-lab_test > .wait")) == ["2 d 5 h 30 min"]
}

fn are_apart(a: BoundingBox, b: BoundingBox) -> Bool {
  a.x + a.width <= b.x or b.x + b.width <= a.x or a.y + a.height <= b.y or b.y + b.height <= a.y
}

test "on a phone, a wait is as large as a box's text, and nothing covers it" {
  var case = handed_over_twice()
  case.step(spot(0, 1)).keeper.has_signed = false
  (case.step(spot(0, 0)).weighed, case.step(spot(0, 2)).used) = (grams("1"), grams("2"))
  case.step(spot(0, 3)).is_seal_broken = true
  tab = open_tab("/")
  tab.resize(390, 800)
  store_case(tab, case)
  expect tab.count(css(".wait")) == 3 and tab.count(css(".flag")) == 3
  for id in 2..=4 {
    (node, before) = (".node:has(#box-{id})", ".node:has(#box-{id - 1})")
    label = tab.bounding_box(css("{node} .wait"))
    expect label.height >= 14.0 and label.x >= 0.0 and label.x + label.width <= 390.0
    for other in ["{node} .flags", "{node} .box", "{before} .box", "{before} .add"] {
      expect are_apart(label, tab.bounding_box(css(other)))
    }
  }
}

// An item that's seized and tested, with these on the test's receipt.
fn tested(method: Str, outcome: Str) -> Case {
  var case = build_signed([:run_test(0)])
  (case.step(spot(0, 1)).method, case.step(spot(0, 1)).outcome) = (method, outcome)
  case
}

test "a box shows a result whole, on a phone and in the memo too" {
  tab = open_case(tested("Marquis color test", "Cocaine not detected"))
  tab.resize(each(1280, 390), 800)
  tab.click(each("Diagram", "Memo"))
  line = css("#box-2 .lead", showing: "Cocaine not detected")
  expect tab.count(line) == 1 and not tab.overflows_horizontally(line)
}

test "a result that can't fit is left off its box, which says where to read it" {
  tab = open_case(tested("FTIR", "Cocaine is not ".repeat(20)))
  tab.click(each("Diagram", "Memo"))
  expect not tab.has_text(css("#box-2"), "Cocaine")
  expect tab.has_text(css("#box-2"), "See Receipts or Test results.")
}

// Narrow letters and wide ones, other scripts, and words that are wider than a box.
const result_words = [
  "not", "detected", "Cocaine", "METHAMPHETAMINE", "WWWMMM", "illicit", "98.2%", "—", "未検出",
  "обнаружен", "3,4-methylenedioxymethamphetamine", "no\u{a0}drug", "\u{fdfd}",
]

test "whatever a result says, its box shows all of it or none, and cuts off no other line" {
  set_time_limit(120s)
  var rng = random.new(1), case = build_signed(List.filled_by(40, index => :run_test(u8(index))))
  for index, at in case.tests() {
    edit step = case.step(at)
    words = List.filled_by(1 + index % 8, _ => result_words[rng.below(result_words.size)])
    (step.method, step.outcome) = ("Marquis color test ".repeat(index % 3), words.join(" "))
    step.weighed = if index % 5 == 0 { gross("9") } else { grams("5") }
    step.left = copy step.weighed
  }

  tab = open_case(case)
  tab.click(each("Diagram", "Memo"))
  expect not tab.overflows_horizontally(css(".kind-lab_test .lead, .outcome"))
  texts = tab.texts(css(".kind-lab_test .lead"))
  boxes = tab.bounding_boxes(css(".kind-lab_test .box"))
  last_lines = tab.bounding_boxes(css(".kind-lab_test .facts"))
  var whole = 0
  for index, at in case.tests() {
    if texts[index].ends_with(": {case.step(at).outcome.replace("\u{a0}", " ")}") {
      whole += 1
    } else {
      expect texts[index].ends_with(": Too long. See Receipts or Test results.")
    }

    (box, last) = (boxes[index], last_lines[index])
    expect last.y + last.height < box.y + box.height
  }

  expect 10 < whole < 40
}

test "a result stays whole in a memo's diagram that's shrunk to fit twelve portions" {
  var case = tested("GC-MS", "No controlled substances were detected in it")
  _ = case.add_after(spot(0, 1), :sampling)
  for _ in 0..12 { _ = case.add_portion(spot(0, 2)) }
  tab = open_case(case)
  tab.click("Memo")
  tab.set_printing(true)
  (outer, shown) = (tab.bounding_box(css("#box-2")), tab.bounding_box(css(".outcome")))
  expect tab.texts(css(".outcome")) == [case.step(spot(0, 1)).outcome]
  expect shown.x + shown.width < outer.x + outer.width
  expect shown.y + shown.height < outer.y + outer.height
}

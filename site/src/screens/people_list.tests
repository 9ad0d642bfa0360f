import test_tabs { BrowserTab, css, open_tab }
import ../case_file
import ../page_helpers { open_case, store_case }
import ../rules/case { Case }
import ../rules/helpers { build_signed, misspelled, spot }
import ../rules/people { Person }

with test_tabs

fn join(tab: BrowserTab, names: [Str]) {
  tab.click("People")
  for name in names { tab.click("Select {name}") }
  tab.click("Join as one person")
}

test "each name is listed once with its pages, and none starts out joined" {
  var case = case_file.example()
  case.step(spot(0, 5)).keeper.name = "TOM WHITLOCK"
  tab = open_case(case)
  tab.click("People")
  expect tab.texts(css("td .name"))
    == ["Ofc. Dana Reyes", "Tom Whitlock", "Det. Luis Ortega", "Priya Nair", "Dr. Sam Okafor"]
  expect tab.texts(css("td:nth-child(3)"))[..2] == ["p. 3, p. 4, p. 5, p. 7, p. 8", "p. 7, p. 24"]
  expect tab.is_visible("Also typed TOM WHITLOCK")
  expect tab.count(css(".person")) == 0 and tab.is_disabled("Join as one person")
  tab.click("New case")
  tab.click("Replace")
  tab.click("People")
  expect tab.is_visible("No receipt names anyone yet.")
}

fn rests_on_both_joins(tab: BrowserTab) {
  (first, second) = (
    "“Ofc. D. Reyes #4471” and “Reyes” are taken to be one person.",
    "“T. Whitlock” and “Tom Whitlock” are taken to be one person.",
  )
  tab.click("Test results")
  expect tab.texts(css("td .status, td .assumption-letter")) == ["None found", "A", "B"]
  tab.click("Show assumption B")
  expect tab.attribute(css(".chosen"), "id") == "assumption-B"
  expect tab.texts(css(".gap-list h2")) == ["No gaps found", "2 assumptions"]
  expect tab.texts(css(".assumed")) == [first, second]
  expect tab.texts(css("#box-2 .line"))[..2] == ["Reyes", "→ T. Whitlock"]

  tab.click("Memo")
  lines = tab.texts(css(".paper > h3, .passage > *"))
  expect lines[1..5] == [
    "Assumptions",
    "A. {first}",
    "Otherwise, Missing handover: Ofc. D. Reyes #4471 had Item 1 after the seizure (p. 1), but Reyes has it at the transfer (p. 2). No receipt connects them.",
    "Results that rest on it: Unnamed test of Item 1: no result (p. 4).",
  ]
  expect lines[10..13] == [
    "Gaps upstream: none found.",
    "Rests on assumption A. {first}",
    "Rests on assumption B. {second}",
  ]
}

test "joins turn missing handovers into assumptions, which are kept with the case" {
  set_time_limit(120s)
  tab = open_case(misspelled())
  expect tab.texts(css(".gap h3 button")) == ["1 Missing handover", "2 Missing handover"]
  tab.click("Join “Ofc. D. Reyes #4471” and “Reyes” as one person")
  join(tab, ["T. Whitlock", "Tom Whitlock"])
  rests_on_both_joins(tab)
  tab.reload()
  rests_on_both_joins(tab)

  tab.click("Save file")
  saved = tab.downloads()[0]
  other = open_tab("/", browser: "other")
  other.add_file(saved.name, "application/json", saved.body)
  other.type(css("[type=file]"), saved.name)
  rests_on_both_joins(other)

  tab.click("People")
  tab.click("Take out Reyes")
  tab.click("Diagram")
  expect tab.texts(css(".gap-list h2")) == ["1 gap in the paperwork", "1 assumption"]
  expect tab.has_text(css("#gap-1"), "but Reyes has it")
}

test "one join can close a gap in sealing too, and one Undo brings both back" {
  var case = build_signed([:sample(0), :run_test(2)])
  (sampling, tested) = (spot(0, 1), spot(1, 1))
  for at in [spot(0, 0), sampling] { case.step(at).keeper.name = "P. Nair" }
  case.step(spot(1, 0)).seal_applied = ""
  (case.step(tested).keeper.name, case.step(tested).seal_found) = ("Priya Nair", "")
  case.step(tested).when.date = case.step(sampling).when.date
  tab = open_case(case)
  gaps: List<Text> = ["1 No record of sealing", "2 Missing handover"]
  expect tab.texts(css(".gap h3 button")) == gaps

  tab.click("Join “P. Nair” and “Priya Nair” as one person")
  expect tab.count(css("article.gap")) == 0
  expect tab.texts(css(".assumption p b"))
    == ["Otherwise, No record of sealing:", "Otherwise, Missing handover:"]
  expect tab.texts(css(".assumed"))
    == List.filled(2, "“P. Nair” and “Priya Nair” are taken to be one person.")
  tab.click("Undo")
  expect tab.texts(css(".gap h3 button")) == gaps and tab.count(css(".assumption")) == 0
}

test "joined names supply no time or signature, and are asked under the name that's chosen" {
  var case = misspelled()
  case.step(spot(0, 0)).when.clock = none
  case.step(spot(0, 1)).giver.has_signed = false
  tab = open_case(case)
  tab.click("Join “Ofc. D. Reyes #4471” and “Reyes” as one person")
  join(tab, ["T. Whitlock", "Tom Whitlock"])
  tab.click("Use this name: Reyes")
  expect tab.texts(css(".person")) == ["Reyes", "Reyes", "T. Whitlock", "T. Whitlock"]

  tab.click("Diagram")
  expect tab.texts(css(".gap h3 button")) == ["1 Missing time", "2 Missing signature"]
  tab.click("Questions")
  expect tab.texts(css(".witness h3"))
    == ["Reyes (also written “Ofc. D. Reyes #4471”)", "T. Whitlock (also written “Tom Whitlock”)"]
  expect tab.count(css(".witness:first-of-type li")) == 2
}

test "a name that counts as blank isn't offered, and one that's retyped can still be taken out" {
  tab = open_case(misspelled())
  join(tab, ["Tom Whitlock", "Priya Nair"])
  tab.click("Diagram")
  for (box, field) in [("#box-4", "Tested by"), ("#box-3", "Received by")] {
    tab.click(css(box))
    tab.type(field, "Det. ???")
  }

  tab.click("People")
  expect not tab.screen().contains("???") and tab.is_visible("No longer on a receipt")
  tab.click("Take out Priya Nair")
  expect tab.texts(css("td .name"))
    == ["Ofc. D. Reyes #4471", "Reyes", "T. Whitlock", "Tom Whitlock"]
  expect tab.count(css(".person")) == 0
}

test "three names are joined at once, and one Undo parts them" {
  tab = open_case(misspelled())
  join(tab, ["Reyes", "Tom Whitlock", "Priya Nair"])
  expect tab.texts(css(".person")) == ["Reyes", "Reyes", "Reyes"]
  tab.click("Undo")
  expect tab.count(css(".person")) == 0
}

test "a name can be taken out on a phone" {
  tab = open_case(misspelled())
  tab.resize(390, 800)
  join(tab, ["Ofc. D. Reyes #4471", "Reyes"])
  button = tab.bounding_box("Take out Reyes")
  expect button.x + button.width < 390.0
}

// Ann Lee seizes an item and seals it as A-1041, and Pat O'Neil receives and tests it. Some of that
// is pasted in.
fn pasted(seal_found: Str) -> Case {
  var case = build_signed([:hand_over(0), :run_test(1)])
  edit steps = case.items[0].steps
  (steps[0].keeper.name, steps[0].seal_applied) = ("Ann Lee", "A-1041")
  steps[0].weighed.amount = "28.4\u{a0}g"
  (steps[1].giver.name, steps[1].keeper.name) = ("Ann\u{a0}Lee", "Pat O'Neil")
  (steps[1].seal_found, steps[2].seal_found) = (seal_found, seal_found)
  steps[2].keeper.name = "Pat O’Neil"
  case
}

test "pasted spaces, hyphens and apostrophes make no gap, and no second person" {
  hyphen = each("\u{a0}", "\u{2010}", "\u{2011}", "\u{2013}")
  tab = open_case(pasted("A{hyphen}1041"))
  expect tab.is_visible("No gaps found") and tab.has_text(css("#box-3"), "Pat O’Neil")

  var case = pasted("A{hyphen}1042")
  case.step(spot(0, 1)).giver.has_signed = false
  case.step(spot(0, 2)).when.clock = none
  store_case(tab, case)
  expect tab.texts(css(".gap h3 button"))
    == ["1 Missing signature", "2 Changed seal", "3 Missing time"]
  tab.click("Questions")
  expect tab.texts(css(".witness h3")) == ["Ann Lee", "Pat O'Neil"]
  tab.click("People")
  expect tab.texts(css("td:nth-child(2)")) == ["Ann Lee", "Pat O'Neil"]
}

test "a join that was saved with a curly apostrophe still holds, with the same assumption" {
  var case = build_signed([:run_test(0)])
  case.step(spot(0, 0)).keeper.name = "P. O’Neil"
  case.step(spot(0, 1)).keeper.name = "Pat O'Neil"
  case.people.joined = [Person { names: ["P. O’Neil", "Pat O'Neil"] }]
  tab = open_case(case)
  expect tab.texts(css(".gap-list h2")) == ["No gaps found", "1 assumption"]
  expect tab.texts(css(".assumed")) == ["“P. O’Neil” and “Pat O'Neil” are taken to be one person."]
}

import test_tabs { BrowserTab, css, open_tab }
import ../case_file
import ../rules/case { Case }
import ../rules/helpers { misspelled, spot }

with test_tabs

fn open_case(case: Case) -> BrowserTab {
  tab = open_tab("/")
  tab.store(:unsent, "case", case_file.write(case))
  tab
}

fn join(tab: BrowserTab, names: [Str]) {
  tab.click("People")
  for name in names { tab.click("Select {name}") }
  tab.click("Join as one person")
}

test "each name is listed once with its pages, and none starts out joined" {
  var case = case_file.example()
  case.step(spot(0, 5)).keeper.name = "TOM WHITLOCK"
  tab = open_case(case)
  tab.click("People")
  expect tab.texts(css("td .name"))
    == ["Ofc. Dana Reyes", "Tom Whitlock", "Det. Luis Ortega", "Priya Nair", "Dr. Sam Okafor"]
  expect tab.texts(css("td:nth-child(3)"))[..2] == ["p. 3, p. 4, p. 5, p. 7, p. 8", "p. 7, p. 24"]
  expect tab.is_visible("Also typed TOM WHITLOCK")
  expect tab.count(css(".person")) == 0 and tab.is_disabled("Join as one person")
  tab.click("New case")
  tab.click("Replace")
  tab.click("People")
  expect tab.is_visible("No receipt names anyone yet.")
}

test "joined names supply no time or signature, and are asked under the name that's chosen" {
  var case = misspelled()
  case.step(spot(0, 0)).when.clock = none
  case.step(spot(0, 1)).giver.has_signed = false
  tab = open_case(case)
  tab.click("Join “Ofc. D. Reyes #4471” and “Reyes” as one person")
  join(tab, ["T. Whitlock", "Tom Whitlock"])
  tab.click("Use this name: Reyes")
  expect tab.texts(css(".person")) == ["Reyes", "Reyes", "T. Whitlock", "T. Whitlock"]

  tab.click("Diagram")
  expect tab.texts(css(".gap h3 button")) == ["1 Missing time", "2 Missing signature"]
  tab.click("Questions")
  expect tab.texts(css(".witness h3"))
    == ["Reyes (also written “Ofc. D. Reyes #4471”)", "T. Whitlock (also written “Tom Whitlock”)"]
  expect tab.count(css(".witness:first-of-type li")) == 2
}

test "a name that counts as blank isn't offered, and one that's retyped can still be taken out" {
  tab = open_case(misspelled())
  join(tab, ["Tom Whitlock", "Priya Nair"])
  tab.click("Diagram")
  for (box, field) in [("#box-4", "Tested by"), ("#box-3", "Received by")] {
    tab.click(css(box))
    tab.type(field, "Det. ???")
  }

  tab.click("People")
  expect not tab.screen().contains("???") and tab.is_visible("No longer on a receipt")
  tab.click("Take out Priya Nair")
  expect tab.texts(css("td .name"))
    == ["Ofc. D. Reyes #4471", "Reyes", "T. Whitlock", "Tom Whitlock"]
  expect tab.count(css(".person")) == 0
}

test "three names are joined at once, and one Undo parts them" {
  tab = open_case(misspelled())
  join(tab, ["Reyes", "Tom Whitlock", "Priya Nair"])
  expect tab.texts(css(".person")) == ["Reyes", "Reyes", "Reyes"]
  tab.click("Undo")
  expect tab.count(css(".person")) == 0
}

import test_tabs { css, open_tab }

with test_tabs

test "Undo takes back one field at a time, and Redo brings it back" {
  tab = open_tab("/")
  tab.click(css("#box-3"))
  tab.type("Time", "23:59")
  for key in ["1", "2", "3"] { tab.press_in("Weight", key) }
  tab.click("Undo")
  expect tab.value("Weight") == "" and tab.value("Time") == "23:59"
  tab.click("Undo")
  expect tab.value("Time") == "23:55" and tab.is_disabled("Undo")
  tab.click("Redo")
  tab.click("Redo")
  expect tab.value("Weight") == "123" and tab.is_disabled("Redo")
}

test "each run of erasing in the booking limit begins a step, and what's typed next is part of it" {
  tab = open_tab("/")
  for key in ["1", "2", "3", "backspace", "backspace", "4", "backspace"] {
    tab.press_in("Booking limit", key)
  }

  // Typing over the 1 changes nothing, but does end that run.
  tab.type("Booking limit", "1")
  tab.press_in("Booking limit", "backspace")
  for limit in ["1", "14", "123", ""] {
    tab.click("Undo")
    expect tab.value("Booking limit") == limit
  }

  expect tab.is_disabled("Undo")
}

test "undoing a new box closes its form" {
  tab = open_tab("/")
  tab.click("Add a seizure")
  expect tab.count(css(".box")) == 20
  tab.press_in(css("#frame"), "ctrl+z")
  expect tab.count(css(".box")) == 19 and tab.is_visible("6 gaps in the paperwork")
}

test "Escape closes a form and keeps what was typed" {
  tab = open_tab("/")
  tab.click(css("#box-3"))
  tab.type("Page", "70")
  tab.press("escape")
  expect tab.is_visible("6 gaps in the paperwork") and tab.texts(css("#box-3 .page")) == ["p. 70"]
}

test "two tabs keep each other's work, and neither can undo the other's" {
  (first, second) = (open_tab("/"), open_tab("/"))
  first.click(css("#box-3"))
  second.click(css("#box-3"))
  first.type("Date", "2026-03-04")
  second.type("Time", "01:00")
  expect first.has_text(css("#box-3"), "Mar 4, 2026, 01:00") and first.is_disabled("Undo")
  second.click("Delete")
  expect first.count(css(".editor")) == 0 and first.count(css(".box")) == 18
}

test "no answer to a question removes work that another tab did while it was open" {
  set_time_limit(120s)
  (button, answer) = each(("Delete", "Delete all"), ("New case", "Replace"))
  (tab, other) = (open_tab("/"), open_tab("/"))
  tab.type("Case name", "State v. Roe")
  tab.click(css("#box-2"))
  tab.click(button)
  other.click(css("#box-7"))
  other.click("Add a test")
  tab.click(answer)
  expect other.count(css(".box")) == 20
}

import test_tabs { BrowserTab, css, open_tab }

with test_tabs

// Only Chromium has an undo of its own, and asking for a position moves a test there.
fn open_in_chromium(browser: Str = "tab") -> BrowserTab {
  tab = open_tab("/", browser: browser)
  _ = tab.bounding_box(css("#frame"))
  tab
}

test "in a field, Ctrl+Z takes back the last change, and Ctrl+Shift+Z brings it back" {
  tab = open_in_chromium()
  tab.click(css("#box-1"))
  tab.type("Weight", "77.7")
  tab.press_in("Date", "up")
  expect tab.value("Date") == "2026-04-02"
  tab.press("ctrl+z")
  expect tab.is_focused("Date")
  expect (tab.value("Weight"), tab.value("Date")) == ("77.7", "2026-03-02")
  tab.press("ctrl+z")
  expect (tab.value("Weight"), tab.value("Date")) == ("28.4", "2026-03-02")
  for _ in 0..2 { tab.press("ctrl+shift+z") }
  expect (tab.value("Weight"), tab.value("Date")) == ("77.7", "2026-04-02")
}

test "Ctrl+Z takes back a new box, and leaves the case's name whole" {
  tab = open_in_chromium()
  tab.type("Case name", "State v. Roe")
  tab.click("Add a seizure")
  tab.press("ctrl+z")
  expect tab.count(css(".box")) == 19 and tab.value("Case name") == "State v. Roe"
}

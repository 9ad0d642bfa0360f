import test_tabs { BrowserTab, css, open_tab }

with test_tabs

// Only Chromium has an undo of its own, and asking for a position moves a test there.
fn open_in_chromium(browser: Str = "tab") -> BrowserTab {
  tab = open_tab("/", browser: browser)
  _ = tab.bounding_box(css("#frame"))
  tab
}

test "in a field, Ctrl+Z takes back the last change, and Ctrl+Shift+Z brings it back" {
  tab = open_in_chromium()
  tab.click(css("#box-1"))
  tab.type("Weight", "77.7")
  tab.press_in("Date", "up")
  expect tab.value("Date") == "2026-04-02"
  tab.press("ctrl+z")
  expect tab.is_focused("Date")
  expect (tab.value("Weight"), tab.value("Date")) == ("77.7", "2026-03-02")
  tab.press("ctrl+z")
  expect (tab.value("Weight"), tab.value("Date")) == ("28.4", "2026-03-02")
  for _ in 0..2 { tab.press("ctrl+shift+z") }
  expect (tab.value("Weight"), tab.value("Date")) == ("77.7", "2026-04-02")
}

test "Ctrl+Z takes back a new box, and leaves the case's name whole" {
  tab = open_in_chromium()
  tab.type("Case name", "State v. Roe")
  tab.click("Add a seizure")
  tab.press("ctrl+z")
  expect tab.count(css(".box")) == 19 and tab.value("Case name") == "State v. Roe"
}

type Move = type_in(Text) | click(Text) | set_date | undo | redo

// These visit every sort of field, and take changes back from other fields than their own.
const moves: List<Move> = [
  :type_in("Case name"), :type_in("Booking limit"), :undo, :undo, :undo, :redo, :redo,
  :click(css("#box-3")), :type_in("Received by"), :undo, :type_in("Notes"), :set_date, :undo,
  :type_in("Seal found"), :click("Weight: gross"), :type_in("Weight: packaging"), :undo, :undo,
  :redo, :type_in("Weight: scale error"), :click("Add a test"), :type_in("Result"), :undo, :undo,
  :undo, :redo, :redo, :redo, :redo,
]

test "after any edits, the keys leave the case and its fields just as the buttons do" {
  set_time_limit(120s)
  (by_key, by_button) = (open_in_chromium(), open_in_chromium(browser: "other"))
  for index, move in moves {
    for tab in [by_key, by_button] {
      match move {
        :type_in(field) => tab.type(field, "1{index}")
        :click(control) => tab.click(control)
        :set_date => tab.type("Date", "2026-03-04")
        else => {}
      }
    }

    if move is :undo | :redo {
      (key, button) = if move == :undo { ("ctrl+z", "Undo") } else { ("ctrl+shift+z", "Redo") }
      by_key.press(key)
      if by_button.is_enabled(button) { by_button.click(button) }
      expect by_key.stored(:unsent, "case") == by_button.stored(:unsent, "case")
      expect fields_of(by_key) == fields_of(by_button)
    }
  }
}

fn fields_of(tab: BrowserTab) -> List<Text> {
  tab.screen().split('<').list()[1..].map(field => Text(field.cut('>').0))
}

test "Ctrl+Z in the search, or behind a question, leaves the case alone" {
  tab = open_in_chromium()
  tab.type("Case name", "State v. Roe")
  tab.click("New case")
  tab.press("ctrl+z")
  tab.press("escape")
  tab.click("Receipts")
  tab.type("Search the receipts", "L")
  for _ in 0..4 { tab.press("ctrl+z") }
  expect tab.value("Search the receipts") == "" and tab.value("Case name") == "State v. Roe"
}

import test_tabs { css, open_tab, role }

with test_tabs

test "a receipt that turns up starts blank, and closes the gap once it's copied in" {
  tab = open_tab("/")
  tab.click("Add a box after the transfer (p.\u{a0}7)")
  tab.click(role(:menuitem, "Transfer"))
  expect tab.is_focused("Page")
  for field in ["Date", "Time", "Released by", "Received by", "Seal found"] {
    expect tab.value(field) == ""
  }

  expect not tab.is_checked("Released by: signed") and not tab.is_checked("Received by: signed")

  tab.type("Date", "2026-03-09")
  tab.type("Time", "09:30")
  tab.type("Released by", "Tom Whitlock")
  tab.click("Released by: signed")
  tab.type("Received by", "Det. Luis Ortega")
  tab.click("Received by: signed")
  tab.type("Seal found", "A-1042")
  tab.click("Done")
  expect tab.is_visible("5 gaps in the paperwork") and tab.count(css(".arrow.broken")) == 0
}

test "a new portion is counted against its parent" {
  tab = open_tab("/")
  tab.click(css("#box-14"))
  tab.click("Add a portion")
  tab.type("Item number", "2-C")
  tab.type("Weight", "250 mg")
  tab.type("Weight: scale error", "10")
  tab.click("Done")
  expect tab.texts(css("#gap-5 p")) == [
    "Item 2 weighed 4.1 g (p. 3), but 5.000 g came out of it: 2.60 g as Item 2-A, 2.15 g as Item 2-B and 0.250 g as Item 2-C. That's 0.900 g too much, where the stated scale errors allow 0.15 g.",
  ]
}

test "a box can be moved, but never above its seizure" {
  tab = open_tab("/")
  tab.click(css("#box-3"))
  tab.click("Move up")
  expect tab.texts(css(".box .page"))[..3] == ["p. 3", "p. 7", "p. 4"]
  expect tab.is_disabled("Move up")
  tab.click("Move down")
  expect tab.texts(css(".box .page"))[..3] == ["p. 3", "p. 4", "p. 7"]
}

test "deleting a transfer leaves a missing handover" {
  tab = open_tab("/")
  tab.click(css("#box-13"))
  tab.click("Delete")
  expect tab.count(css(".box")) == 18 and tab.count(css("#arrow-14.broken")) == 1
}

test "deleting a sampling asks before it takes the portions too" {
  tab = open_tab("/")
  tab.click(css("#box-14"))
  tab.click("Delete")
  expect tab.is_visible("Delete this box and 5 others that came from it?")
  tab.press("escape")
  expect tab.count(css(".box")) == 19
  tab.click("Delete")
  tab.click("Delete all")
  expect tab.count(css(".box")) == 13 and tab.is_visible("4 gaps in the paperwork")
}

test "a Delete that's confirmed late doesn't take a box that another tab drew meanwhile" {
  (tab, other) = (open_tab("/"), open_tab("/"))
  tab.click(css("#box-1"))
  tab.click("Delete")
  other.click("New case")
  other.click("Draw the first seizure")
  tab.click("Delete all")
  expect other.count(css(".box")) == 1
  expect tab.is_visible("Another tab has changed the case, so nothing was removed.")
}

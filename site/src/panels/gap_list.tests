import test_tabs { BrowserTab, css, open_tab }
import ../page_helpers { open_case }
import ../rules/helpers { booked_late }

with test_tabs

test "each gap lists the results that depend on it" {
  tab = open_tab("/")
  expect tab.is_visible("6 gaps in the paperwork")
  expect tab.texts(css("#gap-1 li")) == ["GC-MS of Item 1-B: Cocaine (p. 19)"]
  expect tab.texts(css("#gap-3 p, #gap-3 li"))
    == ["No time of day is recorded for the transfer (p. 24).", "No test result is downstream."]
  expect tab.texts(css("#gap-5 li"))
    == ["FTIR of Item 2-A: Oxycodone (p. 21)", "LC-MS of Item 2-B: Oxycodone (p. 22)"]
}

test "tracing a gap marks just the boxes that it reaches, until it's chosen again" {
  tab = open_tab("/")
  tab.click("Gap 6: Missing signature")
  expect tab.texts(css(".in-doubt .page")) == ["p. 18", "p. 22"]
  tab.click("Trace gap 6: Missing signature")
  expect tab.count(css(".node.in-doubt")) == 12
}

test "tracing a gap brings its box into view" {
  tab = open_tab("/")
  tab.click("Trace gap 4: Changed seal")
  (frame, box) = (tab.bounding_box(css("#frame")), tab.bounding_box(css("#box-11")))
  expect frame.y < box.y and box.y + box.height < frame.y + frame.height
}

test "an item that's left unsealed is traced past the portion that had just been taken" {
  tab = open_tab("/")
  tab.click(css("#box-5"))
  tab.type("Resealed as", "")
  tab.click("Gap 2: No record of sealing")
  expect tab.texts(css(".in-doubt .page")) == ["p. 24"]

  // After this, number 2 is another gap, which nobody asked to trace.
  tab.click("Undo")
  expect tab.count(css(".gap.traced")) == 0
}

const limit_warning = "This isn't a whole number from 1 to 9999, so there's no limit."

fn shows_late_booking(tab: BrowserTab) {
  expect tab.value("Booking limit") == "24" and tab.is_visible("Gap 1: Late booking")
  expect tab.texts(css(".gap > p, .gap li")) == [
    "Item 1 waited 2 d 9 h 20 min between the seizure (p. 1) and its first transfer (p. 3). The booking limit is 24 hours.",
    "Unnamed test of Item 1: no result (p. 4)",
  ]
}

test "a booking limit is blank at first, and is kept by a reload and in a file" {
  set_time_limit(120s)
  tab = open_case(booked_late(limit: ""))
  expect tab.value("Booking limit") == "" and tab.is_visible("No gaps found")
  tab.type("Booking limit", "24")
  shows_late_booking(tab)
  tab.reload()
  shows_late_booking(tab)

  tab.click("Save file")
  saved = tab.downloads()[0]
  tab.click("New case")
  tab.click("Replace")
  expect tab.value("Booking limit") == ""
  tab.add_file(saved.name, "application/json", saved.body)
  tab.type(css("[type=file]"), saved.name)
  shows_late_booking(tab)
}

test "one Undo brings back a limit that was cleared, even one that was just typed" {
  tab = open_case(booked_late(limit: ""))
  for typed in ["2", "24"] { tab.type("Booking limit", typed) }
  if each(true, false) { tab.focus("Case name") }
  for typed in ["2", ""] { tab.type("Booking limit", typed) }
  expect tab.is_visible("No gaps found") and not tab.is_visible(limit_warning)
  tab.click("Undo")
  shows_late_booking(tab)
  tab.click("Undo")
  expect tab.value("Booking limit") == "" and tab.is_disabled("Undo")
}

test "a limit that isn't a whole number from 1 to 9999 gets a warning, and is no limit" {
  tab = open_case(booked_late(limit: ""))
  for typed in ["0", "1.5", "a day", "10000"] {
    tab.type("Booking limit", typed)
    expect tab.is_visible(limit_warning) and tab.is_visible("No gaps found")
  }

  tab.type("Booking limit", "24")
  expect not tab.is_visible(limit_warning)
  shows_late_booking(tab)
}

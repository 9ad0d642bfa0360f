import test_tabs { css, open_tab }

with test_tabs

test "each gap lists the results that depend on it" {
  tab = open_tab("/")
  expect tab.is_visible("6 gaps in the paperwork")
  expect tab.texts(css("#gap-1 li")) == ["GC-MS of Item 1-B: Cocaine (p. 19)"]
  expect tab.texts(css("#gap-3 p, #gap-3 li"))
    == ["No time of day is recorded for the transfer (p. 24).", "No test result is downstream."]
  expect tab.texts(css("#gap-5 li"))
    == ["FTIR of Item 2-A: Oxycodone (p. 21)", "LC-MS of Item 2-B: Oxycodone (p. 22)"]
}

test "tracing a gap marks just the boxes that it reaches, until it's chosen again" {
  tab = open_tab("/")
  tab.click("Gap 6: Missing signature")
  expect tab.texts(css(".in-doubt .page")) == ["p. 18", "p. 22"]
  tab.click("Trace gap 6: Missing signature")
  expect tab.count(css(".node.in-doubt")) == 12
}

test "tracing a gap brings its box into view" {
  tab = open_tab("/")
  tab.click("Trace gap 4: Changed seal")
  (frame, box) = (tab.bounding_box(css("#frame")), tab.bounding_box(css("#box-11")))
  expect frame.y < box.y and box.y + box.height < frame.y + frame.height
}

test "an item that's left unsealed is traced past the portion that had just been taken" {
  tab = open_tab("/")
  tab.click(css("#box-5"))
  tab.type("Resealed as", "")
  tab.click("Gap 2: No record of sealing")
  expect tab.texts(css(".in-doubt .page")) == ["p. 24"]

  // After this, number 2 is another gap, which nobody asked to trace.
  tab.click("Undo")
  expect tab.count(css(".gap.traced")) == 0
}

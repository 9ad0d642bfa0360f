import test_tabs { css, open_tab }

with test_tabs

test "the diagram follows a drag, until the button is let go" {
  tab = open_tab("/")
  before = tab.bounding_box(css("#box-1"))
  tab.point_at(css("#frame"), 10, 300)
  tab.pointer_down()
  tab.point_at(css("#frame"), 10, 200)
  tab.pointer_up()
  tab.point_at(css("#frame"), 10, 100)
  expect (before.y - tab.bounding_box(css("#box-1")).y).round() == 100.0
}

test "zooming all the way out shows every box" {
  tab = open_tab("/")
  frame = tab.bounding_box(css("#frame"))
  expect tab.bounding_box(css("#box-11")).y > frame.y + frame.height
  tab.press_in(css("#frame"), "0")
  last = tab.bounding_box(css("#box-11"))
  expect last.y + last.height < frame.y + frame.height
  expect tab.bounding_box(css("#box-1")).y > frame.y
}

test "a box that's reached with the Tab key comes into view" {
  tab = open_tab("/")
  tab.focus("Add a box after the transfer (p.\u{a0}17)")
  tab.press("tab")
  tab.press("tab")
  (frame, box) = (tab.bounding_box(css("#frame")), tab.bounding_box(css("#box-11")))
  expect tab.is_focused(css("#box-11")) and box.y + box.height < frame.y + frame.height
}

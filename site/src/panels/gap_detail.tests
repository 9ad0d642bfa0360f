import test_tabs { css, open_tab }

with test_tabs

test "a gap in weight is drawn to scale" {
  tab = open_tab("/")
  tab.click("Trace gap 2: Unexplained loss")
  expect tab.texts(css(".bars .muted, .bars b")) == ["Expected", "28.2 g", "Weighed", "26.95 g"]
  tab.click("Trace gap 5: Portions outweigh parent")
  expect tab.texts(css(".bars .muted, .bars b")) == ["Parent", "4.1 g", "Taken out", "4.75 g"]

  // The excess of 0.65 g is 14% of 4.75 g.
  extra = tab.bounding_box(css(".bar:last-of-type .extra")).width
  expect (100.0 * extra / tab.bounding_box(css(".bar:last-of-type")).width).round() == 14.0
}

test "a traced gap leads to both of its receipts" {
  tab = open_tab("/")
  tab.click("Trace gap 1: Missing handover")
  expect tab.texts(css(".question b")) == ["Ask Tom Whitlock:", "Ask Det. Luis Ortega:"]
  expect tab.texts(css(".cited .page")) == ["p. 7", "p. 12"]
  tab.click("Open the transfer (p.\u{a0}7)")
  expect tab.value("Received by") == "Tom Whitlock"
}

test "the bars say which weights are gross" {
  tab = open_tab("/")
  tab.click(css("#box-1"))
  tab.click("Weight: gross")
  tab.click(css("#box-2"))
  tab.type("Weight before", "30")
  tab.click("Gap 1: Unexplained gain")
  expect tab.texts(css(".bars b")) == ["at most 28.4 g", "30 g"]
  tab.click(css("#box-2"))
  tab.click("Weight before: gross")
  tab.click("Gap 1: Unexplained gain")
  expect tab.texts(css(".bars b")) == ["28.4 g gross", "30 g gross"]
}

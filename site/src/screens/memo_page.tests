import test_tabs { css, open_tab }

with test_tabs

test "the memo has the gaps, the results, the questions and each seizure's diagram" {
  tab = open_tab("/")
  tab.click("Trace gap 3: Missing time")
  tab.click("Memo")
  expect tab.count(css(".passage")) == 6 + 4 + 5
  expect tab.count(css("figure:first-of-type .box")) == 11
    and tab.count(css("figure:last-of-type .box")) == 8
  expect tab.count(css(".node.in-doubt")) == 12

  tab.click("Download as text")

  // `texts` reads a no-break space as a plain one.
  text = tab.downloads()[0].text().replace("\u{a0}", " ")
  expect tab.texts(css(".passage > *")).all(line => text.contains(line))
  expect text.contains("""
    6. Missing signature, Item 2-B
    Dr. Sam Okafor is named on the transfer (p. 18), but didn't sign.
    Results downstream: LC-MS of Item 2-B: Oxycodone (p. 22).
    """)
  expect text.contains(
    "Inconclusive (p. 5)\nNot cleared by gap no. 2. It came from a portion of Item 1 taken"
  )
  expect text.contains("Cocaine (p. 19)\nGaps upstream: no. 1, no. 2 and no. 4.")
}

test "an empty case's memo says that there's nothing" {
  tab = open_tab("/")
  tab.click("New case")
  tab.click("Memo")
  expect tab.texts(css(".paper h3 + p")) == ["None.", "None.", "None."]
}

test "the memo states the booking limit, or that there's none" {
  (typed, stated) = each(
    ("9", "Booking limit: 9 hours from a seizure to the item's first transfer."),
    ("", "Booking limit: none."),
    ("a day", "Booking limit: none."),
  )
  tab = open_tab("/")
  tab.type("Booking limit", typed)
  tab.click("Memo")
  tab.click("Download as text")
  text = tab.downloads()[0].text()
  expect tab.is_visible(stated) and text.contains(stated)
  expect text.contains("5. Late booking, Item 2\nItem 2 waited 9 h 27 min") == (typed == "9")
}

import test_tabs { css, open_tab }

with test_tabs

test "each witness has their own questions, which lead back to the diagram" {
  tab = open_tab("/")
  tab.click("Questions")
  expect tab.texts(css(".witness h3"))
    == ["Tom Whitlock", "Det. Luis Ortega", "Ofc. Dana Reyes", "Priya Nair", "Dr. Sam Okafor"]
  expect tab.texts(css(".witness:nth-of-type(4) p")) == [
    "Item 1 is recorded at 26.95 g (p. 15) in your hands, where the earlier records leave 28.2 g. Where is the other 1.25 g?",
    "No time of day is recorded for the transfer (p. 24). What record, if any, shows when you handled Item 1?",
    "Item 2 weighed 4.1 g (p. 3), yet the records have 2.60 g as Item 2-A and 2.15 g as Item 2-B coming out of it. Where did the extra 0.65 g come from?",
    "You didn't get Dr. Sam Okafor's signature for Item 2-B on the transfer (p. 18), did you?",
  ]
  tab.click(css(".witness:nth-of-type(2) .gap-link"))
  expect tab.attribute(css(".gap.traced"), "id") == "gap-1"
}

test "one witness's questions can be copied" {
  tab = open_tab("/")
  tab.click("Questions")
  tab.click("Copy the questions for Det. Luis Ortega")
  expect tab.copied()
    == "Det. Luis Ortega\n1. You had Item 1 at the transfer (p.\u{a0}12). Who gave it to you, when, and where is the receipt?"
}

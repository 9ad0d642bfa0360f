import test_tabs { css, in_row, open_tab }
import ../page_helpers { open_case }
import ../rules/helpers { grams, gross, spot, tested_on_the_way, weighed_along }

with test_tabs

test "each result lists the gaps upstream, and a sample taken before the loss showed isn't cleared" {
  tab = open_tab("/")
  tab.click("Test results")
  expect tab.is_visible("Downstream of a gap: 3 of 4.")
  expect tab.texts(css("td .link, td .gap-number, td .status")).join(" ")
    == "Field color test Not cleared 2 GC-MS 1 2 4 FTIR 5 LC-MS 5 6"
  tab.click("FTIR")
  expect tab.value("Page") == "21"
}

test "a result between two weighings that disagree isn't cleared, on screen or in the memo" {
  var case = tested_on_the_way()
  case.step(spot(0, 3)).weighed = grams("50")
  tab = open_case(case)
  tab.click("Test results")
  expect tab.texts(css("td .link, td .gap-number, td .status")).join(" ")
    == "Field test Not cleared 1 GC-MS 1 FTIR Not cleared 1"
  expect tab.is_visible("Downstream of a gap: 1 of 3.")
  expect tab.is_visible("Not cleared by a gap: 2 of 3.")

  weighings = "between the weighings at the seizure (p. 1) and the transfer (p. 4), which "
    + "disagree. The receipts don't say when the weight changed."
  (tested, taken) =
    ("Item 1 was tested {weighings}", "It came from a portion of Item 1 taken {weighings}")
  expect tab.texts(css("td .reason")) == [tested, taken]

  tab.click(in_row("FTIR", "Show gap 1: Unexplained gain"))
  expect tab.is_visible("1 gap in the paperwork")
  expect tab.has_text(css("#gap-1"), "That's 41 g more")
  expect tab.texts(css("#gap-1 li")) == ["GC-MS of Item 1: no result (p. 5)"]
  expect tab.texts(css("#gap-1 .not-cleared p")) == [
    "Not cleared by gap 1: Field test of Item 1: no result (p. 3). {tested}",
    "Not cleared by gap 1: FTIR of Item 1-A: no result (p. 7). {taken}",
  ]

  tab.click("Memo")
  tab.click("Download as text")

  // `texts` reads a no-break space as a plain one.
  text = tab.downloads()[0].text().replace("\u{a0}", " ")
  expect tab.texts(css(".passage > *")).all(line => text.contains(line))
  expect text.contains("""
    Results downstream: GC-MS of Item 1: no result (p. 5).
    Not cleared: Field test of Item 1: no result (p. 3); FTIR of Item 1-A: no result (p. 7).

    TEST RESULTS

    Field test of Item 1: no result (p. 3)
    Not cleared by gap no. 1. {tested}

    GC-MS of Item 1: no result (p. 5)
    Gaps upstream: no. 1.

    FTIR of Item 1-A: no result (p. 7)
    Not cleared by gap no. 1. {taken}

    QUESTIONS
    """)
}

test "a result is clear if no box lies between the two weighings" {
  var case = tested_on_the_way()
  case.remove(spot(0, 4))
  case.step(spot(0, 1)).left = grams("9")
  case.step(spot(0, 2)).weighed = grams("9")
  case.step(spot(0, 3)).weighed = grams("5")
  tab = open_case(case)
  tab.click("Test results")
  expect tab.texts(css("td .link, td .gap-number, td .status")).join(" ")
    == "Field test None found FTIR None found"
  expect not tab.screen().contains("Not cleared")

  tab.click("Memo")
  expect tab.texts(css(".passage h4"))[0] == "1. Unexplained loss, Item 1"
  expect tab.count(css(".passage p", text: "Gaps upstream: none found.")) == 2
  tab.click("Diagram")
  expect tab.is_visible("1 gap in the paperwork") and tab.has_text(css("#gap-1"), "That's 4 g less")
}

test "a result can be downstream of one gap and not cleared by another" {
  var case = tested_on_the_way()
  case.step(spot(0, 1)).is_seal_broken = true
  case.step(spot(0, 3)).weighed = grams("5")
  tab = open_case(case)
  tab.click("Test results")
  expect tab.texts(css("td .link, td .gap-number, td .status")).join(" ")
    == "Field test 1 Not cleared 2 GC-MS 1 2 FTIR 1 Not cleared 2"
  expect tab.texts(css(".not-cleared .gap-number")) == ["2", "2"]
  tab.click("Memo")
  expect tab.screen().contains("Gaps upstream: no. 1.") and tab.screen().contains("by gap no. 2.")
}

test "a result cites what's put down to packaging, and the seizing officer is asked about it" {
  tab = open_case(weighed_along(gross("31.2"), [(:lab_test, grams("27.9"))]))
  tab.click("Test results")
  expect tab.texts(css("td .status, td .assumption-letter")) == ["None found", "A"]
  tab.click("Questions")
  question =
    "Item 1 is recorded at 31.2 g gross (p. 1) in your hands. What did the packaging weigh?"
  expect tab.texts(css(".witness h3, .witness p")) == ["Ann", question]
  tab.click("Show assumption A")
  expect tab.texts(css(".gap-list h2")) == ["No gaps found", "1 assumption"]
  expect tab.texts(css(".chosen p")) == [
    "Otherwise, Unexplained loss: Item 1 weighed 31.2 g gross (p. 1), but it then weighed 27.9 g (p. 2). That's 3.3 g less, with no scale error to allow for.",
  ]

  tab.click("Memo")
  tab.click("Download as text")
  expect tab.downloads()[0].text().replace("\u{a0}", " ").ends_with("""
    Gaps upstream: none found.
    Rests on assumption A. 3.3 g is put down to packaging.

    QUESTIONS FOR EACH WITNESS

    Ann
    1. {question}

    """)
}

test "a result is given in full, even a word that's wider than its column" {
  outcome = "No methylenedioxymethamphetaminehydrochloride detected"
  tab = open_tab("/")
  tab.click(css("#box-8"))
  tab.type("Result", outcome)
  tab.click("Test results")
  for width in [1280, 390] {
    tab.resize(width, 800)
    expect not tab.overflows_horizontally(css("td", showing: outcome))
  }
}

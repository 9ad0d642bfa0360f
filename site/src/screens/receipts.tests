import test_tabs { css, open_tab }

with test_tabs

test "the receipts are in the order of their pages, and can be searched" {
  tab = open_tab("/")
  tab.click("Receipts")
  pages = tab.texts(css("tbody td:first-child")).join("").replace("p.", "")
  expect pages == " 3 3 4 4 5 7 8 12 15 15 16 16 16 17 18 19 21 22 24"
  tab.type("Search the receipts", "L-2280")
  tab.press("enter")
  expect tab.texts(css("tbody td")) == [
    "p. 19",
    "Test",
    "Item 1-B",
    "2026-03-13, 08:45",
    "Dr. Sam Okafor",
    "found L-2280",
    "0.99 g ± 0.02 g, used 0.10 g ± 0.02 g",
    "GC-MS: Cocaine",
  ]
}

test "a receipt's row doesn't pass off a blank as a name or a signature" {
  tab = open_tab("/")
  tab.click(css("#box-3"))
  tab.click("Released by: signed")
  tab.type("Received by", "unk")
  tab.type("Notes", "Smudged")
  expect tab.texts(css("#box-3 .blank")) == ["Ofc. Dana Reyes", "[no name]"]
  tab.click("Receipts")
  expect tab.has_text(css("tr", showing: "Smudged"), "Ofc. Dana Reyes (unsigned) → [no name]")
}

test "a page is found by its citation, typed with a plain space" {
  tab = open_tab("/")
  tab.click("Receipts")
  tab.type("Search the receipts", "p. 19")
  tab.press("enter")
  expect tab.texts(css("tbody td:first-child")) == ["p. 19"]
}

test "a test's method and result are given in full, on a phone too" {
  outcome = each("Cocaine not detected", "Cocaine is not. ".repeat(19).trim(), "x".repeat(300))
  tab = open_tab("/")
  tab.click(css("#box-8"))
  tab.paste("Method", " by Marquis")
  tab.type("Result", "")
  tab.paste("Result", outcome)
  method = tab.value("Method")
  tab.click("Receipts")
  for width in [1280, 390] {
    tab.resize(width, 800)
    expect tab.has_text(css("tr", showing: method), outcome)
    expect not tab.overflows_horizontally(css("html, [role=tabpanel], .table-card > *, td"))
  }
}

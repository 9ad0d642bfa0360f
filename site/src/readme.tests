// The example in README.md, step by step. Change the two together.
import test_tabs { BrowserTab, css, open_tab }

with test_tabs

fn copy_in(tab: BrowserTab, fields: [(Str, Str)], signers: [(Str, Str)]) {
  for (field, text) in fields { tab.type(field, text) }
  for (field, name) in signers {
    tab.type(field, name)
    tab.click("{field}: signed")
  }
}

test "three receipts give the gap, the questions and the result that README.md shows" {
  set_time_limit(120s)
  tab = open_tab("/")
  tab.click("New case")
  tab.click("Draw the first seizure")
  copy_in(
    tab,
    [
      ("Page", "1"), ("Item number", "1"), ("Date", "2026-03-02"), ("Time", "09:00"),
      ("Sealed as", "A-1"),
    ],
    [("Seized by", "Ann Lee")],
  )
  tab.click("Add a transfer")
  copy_in(
    tab,
    [("Page", "2"), ("Date", "2026-03-02"), ("Time", "11:00"), ("Seal found", "A-7")],
    [("Released by", "Ann Lee"), ("Received by", "Bo Chen")],
  )
  tab.click("Add a test")
  copy_in(
    tab,
    [
      ("Page", "3"), ("Method", "GC-MS"), ("Result", "Cocaine"), ("Date", "2026-03-03"),
      ("Time", "10:00"), ("Seal found", "A-7"),
    ],
    [("Tested by", "Bo Chen")],
  )
  tab.click("Done")

  expect tab.is_visible("1 gap in the paperwork")
  expect tab.texts(css("#gap-1 h3 button, #gap-1 > p, #gap-1 li")) == [
    "1 Changed seal",
    "Item 1 bore seal A-1 after the seizure (p. 1), but A-7 at the transfer (p. 2). No resealing is recorded in between.",
    "GC-MS of Item 1: Cocaine (p. 3)",
  ]

  tab.click("Questions")
  expect tab.texts(css(".witness h3, .witness p")) == [
    "Ann Lee",
    "Item 1 is recorded in your hands under seal A-1 (p. 1). Did you open or reseal it after that?",
    "Bo Chen",
    "You recorded seal A-7 on Item 1 (p. 2). You can't say from your own knowledge what became of seal A-1, can you?",
  ]

  tab.click("Test results")
  expect tab.is_visible("Downstream of a gap: 1 of 1.")
  expect tab.texts(css("td .link, td .gap-number")) == ["GC-MS", "1"]
}

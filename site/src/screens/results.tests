import test_tabs { css, open_tab }

with test_tabs

test "each result lists the gaps upstream, and a sample taken before them has none" {
  tab = open_tab("/")
  tab.click("Test results")
  expect tab.is_visible("Downstream of a gap: 3 of 4.")
  expect tab.texts(css("td .link, td .gap-number, td .status")).join(" ")
    == "Field color test None found GC-MS 1 2 4 FTIR 5 LC-MS 5 6"
  tab.click("FTIR")
  expect tab.value("Page") == "21"
}

import test_tabs { css, open_tab }
import ./case_file
import ./page_helpers { open_case }
import ./rules/case { Case }

with test_tabs

fn copies_of_example(count: Int) -> Case {
  var case = Case { items: [] }
  for round in 0..count {
    var items = case_file.example().items
    for edit item in items {
      item.taken_at = item.taken_at.map(id => id + round * 100)
      for edit step in item.steps { step.id += round * 100 }
    }

    case.items += items
  }

  case
}

test "a case of 475 boxes can be edited" {
  set_time_limit(120s)
  tab = open_case(copies_of_example(25))
  expect tab.is_visible("150 gaps in the paperwork")
  tab.click(css("#box-3"))
  for key in ["2", "8", ".", "2"] { tab.press_in("Weight", key) }
  tab.click("Released by: signed")
  tab.click("Done")
  expect tab.is_visible("151 gaps in the paperwork")
}

test "nothing that's clicked or typed makes the page panic" {
  set_time_limit(120s)
  open_tab("/").run_random_steps(120)
}

test "every tab fits a phone" {
  tab = open_tab("/")
  tab.resize(390, 800)
  for name in ["Questions", "Test results", "Receipts", "People", "Memo", "Diagram"] {
    tab.click(name)
    for part in ["html", "[role=tablist]", "[role=tabpanel]"] {
      expect not tab.overflows_horizontally(css(part))
    }
  }
}

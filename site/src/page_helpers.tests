// What the tests of the page share. rules/helpers.tests builds the cases.
import test_tabs { BrowserTab, open_tab }
import ./case_file
import ./rules/case { Case }

// The page hears this as another tab's save, and shows the case at once.
pub fn store_case(tab: BrowserTab, case: Case) { tab.store(:unsent, "case", case_file.write(case)) }

pub fn open_case(case: Case) -> BrowserTab {
  tab = open_tab("/")
  store_case(tab, case)
  tab
}

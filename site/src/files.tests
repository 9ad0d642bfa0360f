import test_tabs { BrowserTab, css, open_tab, wait }
import ./case_file

with test_tabs

test "a new case is empty on every tab, and can be drawn from nothing" {
  tab = open_tab("/")
  tab.click("New case")
  tab.click("Questions")
  expect tab.is_visible("There are no gaps, so there's nothing to ask yet.")
  tab.click("Test results")
  expect tab.is_visible("No test has been drawn yet.")
  tab.click("Receipts")
  expect tab.is_visible("No box has been drawn yet.")
  tab.click("Diagram")
  tab.click("Draw the first seizure")
  tab.click("Add a test")
  tab.click("Test results")
  expect tab.is_visible("Downstream of a gap: 1 of 1.") and tab.count(css(".gap-link")) == 5
}

test "a saved file brings a case back, and work isn't replaced without asking" {
  tab = open_tab("/")
  tab.type("Case name", "State v. Roe")
  tab.click("Save file")
  saved = tab.downloads()[0]
  expect saved.name == "state-v-roe.json"
  tab.click("New case")
  tab.press("escape")
  expect tab.count(css(".box")) == 19
  tab.click("New case")
  tab.click("Replace")
  expect tab.count(css(".box")) == 0

  tab.add_file(saved.name, "application/json", saved.body)
  tab.type(css("[type=file]"), saved.name)
  expect tab.value("Case name") == "State v. Roe" and tab.is_visible("6 gaps in the paperwork")
}

test "a file that isn't a case changes nothing" {
  tab = open_tab("/")
  tab.add_file("other.json", "application/json", `{"title": "Shopping"}`.bytes)
  tab.type(css("[type=file]"), "other.json")
  expect tab.is_visible("That isn't a case file from this page, so nothing was changed.")
  expect tab.count(css(".box")) == 19
}

test "the example can be brought back" {
  tab = open_tab("/")
  tab.click("New case")
  tab.click("Open the example")
  expect tab.count(css(".box")) == 19
}

test "a stored case that can't be read is reported" {
  tab = open_tab("/")
  expect tab.count(css(".alert")) == 0
  tab.store(:unsent, "case", "damaged")
  tab.reload()
  expect tab.has_text(css(".alert"), "couldn't be read")
}

test "a stored case that can't be read is offered as it was, until it's discarded" {
  set_time_limit(120s)
  whole = case_file.write(case_file.example()).replace("Hale", "Ñúñez")
  cut_off = whole.first_bytes(whole.size / 2)
  tab = open_tab("/")
  tab.store(:unsent, "case", cut_off)
  tab.reload()
  expect tab.value("Case name") == "State v. Hale (a made-up example)"
  expect tab.is_visible("Download unreadable case 1")

  tab.type("Case name", "State v. Roe")
  tab.reload()
  tab.click("Discard unreadable case 1")
  tab.press("escape")
  tab.click("Download unreadable case 1")
  expect tab.downloads().map(file => (file.name, file.text()))
    == [("unreadable-case.json", cut_off)]

  tab.click("Discard unreadable case 1")
  tab.click("Discard for good")
  tab.reload()
  expect tab.count(css(".alert")) == 0 and tab.value("Case name") == "State v. Roe"
}

type Mishap = damage(Int) | rename | reload | discard

// Each kind follows each kind somewhere in this.
const mishaps: List<Mishap> = [
  :damage(0), :damage(1), :rename, :damage(2), :reload, :damage(0), :discard, :rename, :rename,
  :reload, :rename, :discard, :reload, :reload, :discard, :discard, :damage(3), :discard,
]

// Downloads all that's on offer. Chromium allows ten downloads in a second.
fn offered(tab: BrowserTab) -> List<Text> {
  wait(2s)
  earlier = tab.downloads().size
  for number in 1..=tab.count(css(".alert")) { tab.click("Download unreadable case {number}") }
  tab.downloads()[earlier..].map(file => file.text())
}

test "whatever happens, each text that couldn't be read is on offer until it's discarded" {
  set_time_limit(120s)
  tab = open_tab("/")
  var kept = List<Text>()
  for index, mishap in mishaps {
    match mishap {
      :damage(pick) => {
        // A text is only overwritten by a save, which is what the page has to guard against.
        tab.type("Case name", "Before {index}")
        text = [`{"items": [`, "", " \u{feff}李\r\n", `{"items": [{"steps": []}]}`][pick]
        tab.store(:unsent, "case", text)
        if not kept.has(text) { kept.push(text) }
      }
      :rename => tab.type("Case name", "Edit {index}")
      :reload => tab.reload()
      :discard => if offered(tab).first() is some(first) {
        tab.click("Discard unreadable case 1")
        tab.click("Discard for good")
        kept.retain(text => text != first)
      }
    }

    expect offered(tab).sorted() == kept.sorted()
  }
}

test "a late answer discards just the text that it was asked about, in every tab" {
  set_time_limit(120s)
  (tab, other) = (open_tab("/"), open_tab("/"))
  tab.store(:unsent, "case", "damaged")
  other.reload()
  tab.click("Discard unreadable case 1")
  other.type("Case name", "State v. Roe")
  expect other.count(css(".alert")) == 1
  tab.click("Discard for good")
  expect other.count(css(".alert")) == 0
  tab.reload()
  expect tab.count(css(".alert")) == 0 and tab.value("Case name") == "State v. Roe"
}

test "a full storage loses neither the unreadable case nor the edits that couldn't be saved" {
  set_time_limit(120s)
  tab = open_tab("/")
  tab.store(:unsent, "case", "damaged")
  tab.set_storage_full(true)
  tab.type("Case name", "State v. Roe")
  expect offered(tab) == ["damaged"]
  tab.set_storage_full(false)
  tab.click("Discard unreadable case 1")
  tab.click("Discard for good")
  expect offered(tab) == [] and tab.value("Case name") == "State v. Roe"
  tab.reload()
  expect offered(tab) == [] and tab.value("Case name") == "State v. Roe"
}

import test_tabs { css, open_tab, role }

with test_tabs

test "correcting a seal number closes its gap at once, and outlasts a reload" {
  tab = open_tab("/")
  tab.click("Trace gap 4: Changed seal")
  tab.click(css("#box-11"))
  expect tab.count(css(".problem")) == 1
  tab.type("Seal found", "L-2208")
  expect tab.count(css(".problem")) == 0
  tab.reload()
  expect tab.is_visible("5 gaps in the paperwork")
}

test "going straight to another box keeps what was typed, and carries none of it over" {
  tab = open_tab("/")
  tab.click(css("#box-3"))
  tab.type("Weight", "a pinch")
  expect tab.is_visible("This weight can't be checked. Write it like 28.4, 350 mg or 1.2 kg.")
  tab.click(css("#box-13"))
  expect tab.value("Weight") == "" and tab.value("Received by") == "Priya Nair"
  tab.click("Done")
  expect tab.is_focused(css("#box-13"))
  expect tab.texts(css("#gap-1 p"))
    == ["“a pinch” at the transfer (p. 7) can't be read as a weight, so it wasn't checked."]
}

test "a date that's cleared and a signature that's unticked become gaps" {
  tab = open_tab("/")
  tab.click(css("#box-3"))
  tab.type("Date", "")
  tab.click("Released by: signed")
  expect tab.texts(css(".problem > :last-child")) == [
    "No date is recorded for the transfer (p. 7).",
    "Ofc. Dana Reyes is named on the transfer (p. 7), but didn't sign.",
  ]
}

test "one part of a date can be erased and typed again" {
  tab = open_tab("/")
  tab.click(css("#box-3"))
  tab.press_in("Date", "backspace")
  expect tab.has_text(css("#box-3"), "no date")
  for key in ["0", "4", "0", "5", "2", "0", "2", "5"] { tab.press(key) }
  expect tab.has_text(css("#box-3"), "Apr 5, 2025, 23:55")
}

test "a name is offered, and only filled in when it's picked" {
  tab = open_tab("/")
  tab.click(css("#box-3"))
  tab.type("Received by", "orte")
  expect tab.texts(role(:option)) == ["Det. Luis Ortega"] and tab.value("Received by") == "orte"
  tab.click(role(:option))
  expect tab.value("Received by") == "Det. Luis Ortega"
  expect tab.count(css(".arrow.broken")) == 0
}

test "dragging the diagram by a box doesn't open that box" {
  tab = open_tab("/")
  tab.point_at(css("#box-3"), 50, 50)
  tab.pointer_down()
  tab.point_at(css("#box-3"), 50, 10)
  tab.pointer_up()
  expect tab.is_visible("6 gaps in the paperwork")
}

test "each of a test's fields goes to its own place" {
  tab = open_tab("/")
  tab.click(css("#box-8"))
  entries = [
    ("Method", "Scott"),
    ("Result", "Negative"),
    ("Seal found", "X1"),
    ("Resealed as", "X2"),
    ("Weight before", "9"),
    ("Used up", "2"),
    ("Weight left", "7"),
    ("Weight left: scale error", "0.5"),
    ("Notes", "Smudged"),
  ]
  for (label, text) in entries { tab.type(label, text) }
  tab.click("Broken")
  expect tab.texts(css("#box-8 .lead, #box-8 .facts .line"))
    == ["Scott: Negative", "X1 → X2", "9 g → 7 g"]

  tab.click("Receipts")
  tab.type("Search the receipts", "Smudged")
  tab.press("enter")
  expect tab.texts(css("td.lines"))
    == ["found X1 broken, sealed X2", "9 g, used 2 g, left 7 g ± 0.5 g"]
}

test "the form keeps saying which unit a scale error is read in" {
  tab = open_tab("/")
  tab.click(css("#box-3"))
  expect tab.is_visible("Scale error (g)")
  tab.type("Weight", "28200 mg")
  tab.type("Weight: scale error", "1")
  expect tab.is_visible("Scale error (mg)")
  tab.type("Weight: scale error", "0.001 kg")
  expect tab.is_visible("Scale error (kg)")
}

test "a scale error that's larger than its weight gets a warning, and is still believed" {
  set_time_limit(120s)
  tab = open_tab("/")
  tab.click(css("#box-12"))
  tab.type("Weight", "1.2 kg")
  tab.type("Weight: scale error", "5")
  expect tab.texts(css(".pair small"))
    == ["A scale error of 5 kg is more than the weight of 1.2 kg. Check it against the receipt."]
  expect tab.count(css(".problem")) == 0
  tab.type("Weight: scale error", "5 g")
  expect tab.count(css(".pair small")) == 0

  tab.click(css("#box-14"))
  tab.type("Weight left", "0")
  tab.type("Weight left: scale error", "0.01")
  expect tab.count(css(".pair small")) == 0
}

test "each weight's field warns just if its error is the larger, whatever their units" {
  set_time_limit(120s)
  field = each("Weight before", "Used up", "Weight left")
  amounts = [("0", 0, "0 g"), ("900MG", 900, "900 mg"), ("2", 2_000, "2 g")]
  errors = [
    ("± 0.9 g", 900, "0.9 g"), ("2001 mg", 2_001, "2001 mg"), ("0.001kg", 1_000, "0.001 kg"),
  ]
  tab = open_tab("/")
  tab.click(css("#box-8"))
  for (amount, milligrams, amount_shown) in amounts {
    tab.type(field, amount)
    for (error, error_milligrams, error_shown) in errors {
      tab.type("{field}: scale error", error)
      warning = "{error_shown} is more than the weight of {amount_shown}."
      expect tab.texts(css(".pair small")).map(text => text.contains(warning))
        == if 0 < milligrams < error_milligrams { [true] } else { [] }
    }
  }
}

test "a gross weight and its packaging show on the box and under Receipts, and are kept" {
  set_time_limit(120s)
  tab = open_tab("/")
  tab.click("Trace gap 4: Changed seal")
  tab.click(css("#box-11"))
  expect not tab.is_visible("Used up: gross") and not tab.is_visible("Packaging")
  tab.click("Weight before: gross")
  tab.type("Weight before: packaging", "0.01")
  tab.type("Weight before: packaging: scale error", "5 mg")
  tab.type("Weight left", "1.5")
  tab.click("Weight left: gross")
  tab.reload()
  expect tab.texts(css("#box-11 .facts .line"))
    == ["L-2280", "0.99 g gross, pkg. 0.01 g", "→ 1.5 g gross"]
  (box, last) = (tab.bounding_box(css("#box-11")), tab.bounding_box(css("#box-11 .facts")))
  expect last.y + last.height < box.y + box.height

  tab.click("Receipts")
  expect tab.texts(css("td.lines")).has(
    "0.99 g ± 0.02 g gross, packaging 0.01 g ± 0.005 g, used 0.10 g ± 0.02 g, left 1.5 g gross"
  )
}

test "packaging that outweighs its gross weight is a gap, and Undo covers the mark" {
  tab = open_tab("/")
  tab.click(css("#box-1"))
  tab.click("Weight: gross")
  tab.type("Weight: packaging", "40")
  expect tab.is_visible("This is more than the gross weight, so it counts as not given.")
  expect tab.texts(css(".problem > :last-child")) == [
    "The packaging weight “40” at the seizure (p. 3) is more than the gross weight of 28.4 g, so it counts as not given.",
  ]
  tab.type("Weight: packaging", "a bag")
  expect tab.texts(css(".problem > :last-child")) == [
    "The packaging weight “a bag” at the seizure (p. 3) can't be read, so it counts as not given.",
  ]

  tab.click("Weight: gross")
  expect tab.count(css(".problem")) == 0
  tab.click("Undo")
  expect tab.is_checked("Weight: gross") and tab.value("Weight: packaging") == "a bag"
}

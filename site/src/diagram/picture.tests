import test_tabs { css, open_tab }

with test_tabs

test "a box shows what its receipt says, and calls a blank a blank" {
  tab = open_tab("/")
  expect tab.count(css(".box")) == 19
  expect tab.texts(css("#box-5 .line"))
    == ["Priya Nair", "Mar 11, 2026, 09:05", "A-1042 → L-2207", "26.95 g → 25.95 g"]
  expect tab.texts(css("#box-6 .line"))
    == ["Priya Nair", "→ Tom Whitlock", "Mar 20, 2026, no time", "L-2207"]
  expect tab.texts(css(".box .blank")) == ["no time", "Dr. Sam Okafor"]
}

test "only the boxes at or after a gap are in doubt" {
  tab = open_tab("/")
  for id in 1..=19 {
    expect tab.is_visible(css(".in-doubt > #box-{id}")) == (id is 4..=6 | 9..=11 | 14..=19)
    expect tab.is_visible(css("#box-{id}.flagged")) == (id is 4..=6 | 11 | 14 | 18)
  }
}

test "a portion's arrow comes from its sampling, and a missing handover's is broken" {
  tab = open_tab("/")
  expect tab.attribute(css("#arrow-7 .shaft"), "d") == "M264 247H298q12 0 12 12V338"
  expect tab.attribute(css(".arrow.broken"), "id") == "arrow-4"
}

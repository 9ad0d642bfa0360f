import test_tabs { css, open_tab }
import ../page_helpers { store_case }
import ../rules/helpers { build_signed, grams, gross, spot }

with test_tabs

test "a full box of each kind has room for its last line, and none for another" {
  set_time_limit(120s)
  tab = open_tab("/")
  whole = build_signed([:hand_over(0), :sample(1), :run_test(2)])
  for position, step in whole.items[0].steps {
    for written in [grams("9"), gross("9")] {
      var case = copy whole
      case.items[0].description = "White powder"
      case.step(spot(0, position)).weighed = written
      if step.kind.uses_up { case.step(spot(0, position)).left = written }
      store_case(tab, case)
      box = tab.bounding_box(css("#box-{step.id}"))
      last = tab.bounding_box(css("#box-{step.id} .facts"))
      expect 0.0 < box.y + box.height - (last.y + last.height) < 19.0
    }
  }
}

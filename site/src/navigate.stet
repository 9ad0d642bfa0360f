// Going to a gap or a box, from anywhere on the page.
import ./desk
import ./diagram/camera

pub fn to_gap(number: Int) {
  desk.select(:gap(number))
  gap = desk.traced_gap else return
  camera.show(gap.results + [gap.finding.at])
  Window.scroll_into_view("gap-{number}")
}

pub fn to_step(id: Int) {
  desk.select(:step(id))
  camera.show([desk.selected_spot else return])
}

pub fn deselect() {
  if desk.selection is :step(id) { Window.focus("box-{id}") }
  desk.select(:nothing)
}

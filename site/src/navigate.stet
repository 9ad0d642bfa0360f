// Going to a tab, a gap, an assumption or a box, from anywhere on the page.
import ./desk
import ./diagram/camera

pub table Screen | title: Str {
  diagram        | "Diagram"
  questions      | "Questions"
  results        | "Test results"
  receipts       | "Receipts"
  people         | "People"
  memo           | "Memo"
}

pub var screen = Screen.diagram

pub fn to_screen(chosen: Screen) {
  @screen = chosen
  desk.select(:nothing)
}

pub fn to_gap(number: Int) {
  @screen = :diagram
  desk.select(:gap(number))
  gap = desk.traced_gap else return
  camera.show(gap.results + gap.finding.receipts())
  Window.scroll_into_view("gap-{number}")
}

pub fn to_assumption(letter: Str) {
  @screen = :diagram
  desk.select(:assumption(letter))
  assumption = desk.assumption_list.first_where(it => it.letter == letter) else return
  camera.show(assumption.finding.receipts())
  Window.scroll_into_view("assumption-{letter}")
}

pub fn to_step(id: Int) {
  @screen = :diagram
  desk.select(:step(id))
  bring_into_view(id)
}

pub fn bring_into_view(id: Int) { camera.show([desk.case.find(id) else return]) }

pub fn deselect() {
  if desk.selection is :step(id) { Window.focus("box-{id}") }
  desk.select(:nothing)
}

pub fn to_start() {
  to_screen(:diagram)
  camera.reset()
}

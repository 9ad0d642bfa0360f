// Adding, moving and deleting boxes.
import ./consent
import ./desk
import ./navigate
import ./rules/case { Case, Spot }
import ./rules/step { Kind }

pub fn add_seizure() { add(case => case.add_seizure()) }

pub fn add_after(id: Int, kind: Kind) {
  spot = desk.case.find(id) else return
  add(case => if kind == :portion { case.add_portion(spot) } else { case.add_after(spot, kind) })
}

fn add(add_step: fn(edit Case) -> Int) {
  var id = 0
  desk.change(case => id = add_step(edit case))
  navigate.to_step(id)
  Window.focus("first-field")
}

pub fn swap_with_next(spot: Spot) {
  if not desk.case.can_swap_with_next(spot) { return }
  desk.change(case => case.swap_with_next(spot))
  if desk.selection is :step(id) { navigate.to_step(id) }
}

// It asks first if other boxes would go too.
pub action delete(id: Int) {
  skip if running

  spot = desk.case.find(id) else return
  others = desk.case.dependent_count(spot)
  if others > 0 {
    question = "Delete this box and {others.with_noun("other", "others")} that came from it?"
    if not await consent.to_remove(question, "Delete all") { return }
  }

  desk.change(case => case.remove(spot))
}

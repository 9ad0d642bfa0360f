// The case that's open, and all that's worked out from it.
import storage
import ./case_file
import ./diagram/layout { Layout }
import ./report/review { Gap, review }
import ./rules/case { Case, Item, Spot }
import ./rules/step { Step }

pub type Selection = nothing | gap(number: Int) | step(id: Int)

pub var selection = Selection.nothing

live saved = storage.slot(
  "case",
  case_file.example(),
  from_text: case_file.read,
  on.outside_change: drop_stale_selection(),
)

pub live case = @saved.value
pub live gaps = review(@case)
pub live grid = Layout(@case)
pub live traced_gap: Gap? = @gaps.first_where(gap => @selection == :gap(gap.number))
pub live selected_spot: Spot? = if @selection is :step(id) { @case.find(id) } else { none }

pub fn select(chosen: Selection) { @selection = chosen }

pub fn edit_step(id: Int, make_change: fn(edit Step)) {
  spot = @case.find(id) else return
  change(draft => make_change(edit draft.step(spot)))
}

pub fn edit_item(step_id: Int, make_change: fn(edit Item)) {
  spot = @case.find(step_id) else return
  change(draft => make_change(edit draft.items[spot.item]))
}

pub fn change(make_change: fn(edit Case)) {
  var draft = copy @case
  make_change(edit draft)
  if draft == @case { return }
  @saved.set(draft)
  drop_stale_selection()
}

// Gaps are numbered afresh at each change, and a deleted box's id may be used again.
fn drop_stale_selection() {
  if @selected_spot is none { @selection = :nothing }
}

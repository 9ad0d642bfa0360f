// The case that's open, and all that's worked out from it.
import storage
import extra/undo { History }
import ./case_file
import ./diagram/layout { Layout }
import ./report/assumptions { assumptions }
import ./report/review { Gap, review }
import ./report/witnesses { witnesses }
import ./rules/case { Case, Item, Spot }
import ./rules/step { Step }

pub const storage_key = "case"

pub type Selection = nothing | gap(number: Int) | assumption(letter: Text) | step(id: Int)

pub var selection = Selection.nothing
var history = History<Case>.new(max_steps: 200)

// All that's typed in one visit to a field is one step for Undo.
var is_typing = false
var is_erasing_limit = false

live saved = storage.slot(
  storage_key,
  case_file.example(),
  from_text: case_file.read,
  area: :unsent,
  on.outside_change: follow_other_tab(),
)

pub live case = @saved.value
pub live is_example = @case == case_file.example()
pub live is_unreadable = @saved.is_unreadable
pub live gaps = review(@case)
pub live assumption_list = assumptions(@case)
pub live witness_list = witnesses(@case, @gaps, @assumption_list)
pub live grid = Layout(@case)
pub live traced_gap: Gap? = @gaps.first_where(gap => @selection == :gap(gap.number))
pub live selected_spot: Spot? = if @selection is :step(id) { @case.find(id) } else { none }
pub live can_undo = @history.can_undo()
pub live can_redo = @history.can_redo()

// The case's own edits are proved to keep its shape. This covers the forms, which edit it directly.
tested claim @case.is_well_formed()

pub fn select(chosen: Selection) { @selection = chosen }

pub fn edit_step(id: Int, make_change: fn(edit Step)) {
  spot = @case.find(id) else return
  type_in(draft => make_change(edit draft.step(spot)))
}

pub fn edit_item(step_id: Int, make_change: fn(edit Item)) {
  spot = @case.find(step_id) else return
  type_in(draft => make_change(edit draft.items[spot.item]))
}

pub fn rename(title: Str) { type_in(draft => draft.title = title) }

// Starting to erase the limit begins a new step, so Undo brings back even one that was just typed.
pub fn set_booking_limit(typed: Str) {
  is_erasing = typed.size < @case.booking_limit.size
  if is_erasing and not @is_erasing_limit { @is_typing = false }
  @is_erasing_limit = is_erasing
  type_in(draft => draft.booking_limit = typed)
}

pub fn leave_field() { @is_typing = false }

fn type_in(make_change: fn(edit Case)) {
  var draft = copy @case
  make_change(edit draft)
  if draft == @case { return }
  if not @is_typing { @history.record(@case) }
  save(draft)
  @is_typing = true
}

pub fn change(make_change: fn(edit Case)) {
  var draft = copy @case
  @history.change(edit draft, make_change)
  save(draft)
}

pub fn undo() {
  var draft = copy @case
  if @history.undo(edit draft) { save(draft) }
}

pub fn redo() {
  var draft = copy @case
  if @history.redo(edit draft) { save(draft) }
}

pub fn save(draft: Case) {
  @saved.set(draft)
  @is_typing = false
  drop_stale_selection()
}

// An Undo here would now erase the other tab's work.
fn follow_other_tab() {
  @history.clear()
  @is_typing = false
  drop_stale_selection()
}

// Gaps are numbered afresh at each change, and a deleted box's id may be used again.
fn drop_stale_selection() {
  if @selected_spot is none { @selection = :nothing }
}

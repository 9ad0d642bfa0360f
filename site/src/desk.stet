// The case that's open, and all that's worked out from it.
import storage
import extra/undo { History }
import ./case_file
import ./diagram/layout { Layout }
import ./report/assumptions { assumptions }
import ./report/review { Gap, review }
import ./report/witnesses { witnesses }
import ./rules/case { Case, Item, Spot }
import ./rules/step { Step }

pub const storage_key = "case"

pub type Selection = nothing | gap(number: Int) | assumption(letter: Text) | step(id: Int)

pub var selection = Selection.nothing
var history = History<Case>.new(max_steps: 200)

// The last keystroke of Undo's latest step, if more typing can still join that step.
var last_keystroke: Keystroke? = none

type Keystroke = typing | erasing_limit

// All that's typed in one visit to a field is one step for Undo. But starting to erase the booking
// limit begins another, so that Undo brings back even a limit that was just typed.
table begins_undo_step(last: Keystroke?, next: Keystroke) -> Bool {
  none          | _              => true
  some(:typing) | :erasing_limit => true
  _             | _              => false
}

live saved = storage.slot(
  storage_key,
  case_file.example(),
  from_text: case_file.read,
  area: :unsent,
  on.outside_change: follow_other_tab(),
)

pub live case = @saved.value
pub live is_example = @case == case_file.example()
pub live is_unreadable = @saved.is_unreadable
pub live gaps = review(@case)
pub live assumption_list = assumptions(@case)
pub live witness_list = witnesses(@case, @gaps, @assumption_list)
pub live grid = Layout(@case)
pub live traced_gap: Gap? = @gaps.first_where(gap => @selection == :gap(gap.number))
pub live selected_spot: Spot? = if @selection is :step(id) { @case.find(id) } else { none }
pub live can_undo = @history.can_undo()
pub live can_redo = @history.can_redo()

// The case's own edits are proved to keep its shape. This covers the forms, which edit it directly.
tested claim @case.is_well_formed()

pub fn select(chosen: Selection) { @selection = chosen }

pub fn edit_step(id: Int, make_change: fn(edit Step)) {
  spot = @case.find(id) else return
  type_in(:typing, draft => make_change(edit draft.step(spot)))
}

pub fn edit_item(step_id: Int, make_change: fn(edit Item)) {
  spot = @case.find(step_id) else return
  type_in(:typing, draft => make_change(edit draft.items[spot.item]))
}

pub fn rename(title: Str) { type_in(:typing, draft => draft.title = title) }

pub fn set_booking_limit(typed: Str) {
  is_erasing = typed.size < @case.booking_limit.size
  type_in(if is_erasing { :erasing_limit } else { :typing }, draft => draft.booking_limit = typed)
}

fn type_in(keystroke: Keystroke, make_change: fn(edit Case)) {
  var draft = copy @case
  make_change(edit draft)
  if draft != @case {
    if begins_undo_step(@last_keystroke, keystroke) { @history.record(@case) }
    save(draft)
  } else if @last_keystroke is none {
    return  // A keystroke that changes nothing can join a step, but can't begin one.
  }

  @last_keystroke = keystroke
}

// A step ends when the focus moves, and when anything but typing changes the case.
pub fn end_undo_step() { @last_keystroke = none }

pub fn change(make_change: fn(edit Case)) {
  var draft = copy @case
  @history.change(edit draft, make_change)
  save(draft)
}

pub fn undo() {
  var draft = copy @case
  if @history.undo(edit draft) { save(draft) }
}

pub fn redo() {
  var draft = copy @case
  if @history.redo(edit draft) { save(draft) }
}

pub fn save(draft: Case) {
  @saved.set(draft)
  end_undo_step()
  drop_stale_selection()
}

// An Undo here would now erase the other tab's work.
fn follow_other_tab() {
  @history.clear()
  end_undo_step()
  drop_stale_selection()
}

// Gaps are numbered afresh at each change, and a deleted box's id may be used again.
fn drop_stale_selection() {
  if @selected_spot is none { @selection = :nothing }
}

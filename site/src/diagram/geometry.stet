// Turns the layout's cells into pixels.
import page { Rect }
import ./layout { Cell, Layout }

pub const box_width = 228
pub const box_height = 114
const column_pitch = box_width + 24
const row_pitch = box_height + 40
const margin = 36

// Arrows run near a box's left edge, which leaves the rest of its top for flags.
const arrow_inset = 22

pub fn left(cell: Cell) -> Int { margin + cell.column * column_pitch }
pub fn top(cell: Cell) -> Int { margin + cell.row * row_pitch }

pub fn width(layout: Layout) -> Int {
  left(Cell { column: layout.columns - 1 }) + box_width + margin
}

pub fn height(layout: Layout) -> Int { top(Cell { row: layout.rows }) + margin }

// The SVG path from one box to the top of the next.
pub fn arrow(from: Cell, to: Cell) -> Text {
  x = left(to) + arrow_inset
  if from.column == to.column { return "M{x} {top(from) + box_height}V{top(to) - 6}" }
  "M{left(from) + box_width} {top(from) + box_height / 2}H{x - 12}q12 0 12 12V{top(to) - 6}"
}

pub fn arrowhead(to: Cell) -> Text { "M{left(to) + arrow_inset} {top(to)}l-5 -8h10z" }

// A box, with room for its flags and its arrows.
pub fn surroundings(cell: Cell) -> Rect {
  Rect {
    x: F64(left(cell) - margin),
    y: F64(top(cell) - margin),
    width: F64(box_width + 2 * margin),
    height: F64(row_pitch + 2 * margin),
  }
}

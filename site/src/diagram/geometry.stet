// Turns the layout's cells into pixels.
import page { Rect }
import ./layout { Cell, Layout }

pub const box_width = 228
const column_pitch = box_width + 24
const row_gap = 48  // A wait fits above a flag.
const margin = 36

// These go with `.box` in picture.css and `.heading` in card.css.
const line_height = 19
const heading_height = line_height + 13  // With its padding and its margin.
const box_edges = 6                      // Both borders, and some room under the last line.

// Arrows run near a box's left edge, which leaves the rest of its top for flags.
const arrow_inset = 22

pub fn box_height(layout: Layout) -> Int { heading_height + layout.lines * line_height + box_edges }

pub fn left(cell: Cell) -> Int { margin + cell.column * column_pitch }
pub fn top(cell: Cell, height_of_box: Int) -> Int { margin + cell.row * (height_of_box + row_gap) }

pub fn width(layout: Layout) -> Int {
  left(Cell { column: layout.columns - 1 }) + box_width + margin
}

pub fn height(layout: Layout) -> Int { top(Cell { row: layout.rows }, box_height(layout)) + margin }

// The SVG path from one box to the top of the next.
pub fn arrow(from: Cell, to: Cell, height_of_box: Int) -> Text {
  (x, start, end) = (left(to) + arrow_inset, top(from, height_of_box), top(to, height_of_box) - 6)
  if from.column == to.column { return "M{x} {start + height_of_box}V{end}" }
  "M{left(from) + box_width} {start + height_of_box / 2}H{x - 12}q12 0 12 12V{end}"
}

pub fn arrowhead(to: Cell, height_of_box: Int) -> Text {
  "M{left(to) + arrow_inset} {top(to, height_of_box)}l-5 -8h10z"
}

// A box, with room for its flags, its arrows and their waits.
pub fn surroundings(cell: Cell, height_of_box: Int) -> Rect {
  Rect {
    x: F64(left(cell) - margin),
    y: F64(top(cell, height_of_box) - row_gap),
    width: F64(box_width + 2 * margin),
    height: F64(height_of_box + 2 * row_gap + margin),
  }
}

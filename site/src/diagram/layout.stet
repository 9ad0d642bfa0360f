// Places the boxes on a grid. An item runs down a column, and its portions branch off to the right.
import ../rules/case { Case, Spot }
import ./card

pub data Cell { column: Int = 0, row: Int = 0 }

// `heads` has the cell of the first box of each item that's drawn. The boxes are all one height,
// with room for the `lines` of the fullest.
pub data Layout { heads: Map<Int, Cell> = Map(), columns: Int = 0, rows: Int = 0, lines: Int = 0 }

pub fn Layout.cell(self, spot: Spot) -> Cell {
  head = @heads.get(spot.item) else panic("only a step that's drawn has a cell")
  Cell { ..head, row: head.row + spot.position }
}

pub fn Layout.new(case: Case) -> Layout { Layout.of_seizures(case, case.seizures()) }

pub fn Layout.of_seizures(case: Case, seizures: [Int]) -> Layout {
  var layout = Layout {}
  for item in seizures {
    layout.columns = layout.place(case, item, Cell { column: layout.columns })
    layout.rows = max(layout.rows, height(case, item))
  }

  for item, _ in layout.heads {
    for step in case.items[item].steps { layout.lines = max(layout.lines, card.line_count(step)) }
  }

  layout
}

// The cells that one sampling's portions take up, from the row of their arrow downward.
data Branch { top: Int, end_column: Int }

// Places an item and its portions, and returns the first column that's free to their right.
fn Layout.place(edit self, case: Case, item: Int, head: Cell) -> Int {
  @heads[item] = head
  var branches: List<Branch> = [Branch { top: head.row, end_column: head.column + 1 }]

  // Later portions go nearest, so that an earlier one's arrow passes above them and crosses
  // nothing.
  for position in reverse 0..case.items[item].steps.size {
    portions = case.portions(Spot { item, position })
    top = head.row + position
    bottom = top + (portions.map(portion => height(case, portion)).max() else continue)
    var column = end_of(branches.filter(branch => branch.top <= bottom))
    for portion in portions {
      column = @place(case, portion, Cell { column, row: top + 1 })
    }

    branches.push(Branch { top, end_column: column })
  }

  end_of(branches)
}

fn end_of(branches: [Branch]) -> Int {
  branches.map(branch => branch.end_column).max() else panic("an item's own column is a branch")
}

// How many rows an item and its portions need.
fn height(case: Case, item: Int) -> Int {
  var rows: Int = case.items[item].steps.size
  for position in 0..case.items[item].steps.size {
    for portion in case.portions(Spot { item, position }) {
      rows = max(rows, position + 1 + height(case, portion))
    }
  }

  rows
}

import ../case_file { example }
import ../rules/helpers { Edit, build }

test "portions share a column when there's room for both" {
  layout = Layout(example())
  heads = List.filled_by(6, item => layout.cell(Spot { item, position: 0 }))
  expect heads.map(cell => (cell.column, cell.row))
    == [(0, 0), (1, 2), (1, 5), (2, 0), (3, 3), (4, 3)]
  expect (layout.columns, layout.rows) == (5, 8)
}

test "no two boxes share a cell, and no arrow passes through one" (edits: List<Edit>) {
  case = build([:sample(0), :sample(1), :sample(3)] + edits)
  layout = Layout(case)
  cells = Set.of(case.spots().map(spot => layout.cell(spot)))
  expect cells.size == case.spots().size
  expect cells.all(cell => 0 <= cell.column < layout.columns and 0 <= cell.row < layout.rows)

  for item, head in layout.heads {
    from = layout.cell(case.origin(item) else continue)
    expect head.row == from.row + 1 and head.column > from.column
    for column in from.column + 1..=head.column {
      expect not cells.has(Cell { column, row: from.row })
    }
  }
}

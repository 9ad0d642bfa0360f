// All that the picture needs to know about each box.
import ../report/review { Gap }
import ../rules/case { Case, Item }
import ../rules/reach { any_reaches }
import ../rules/step { Step }
import ../rules/waiting { wait_before }
import ./layout { Cell, Layout }

pub data Node {
  key id: Int,
  item: Item,  // Its steps are left out, so that a box isn't drawn again when another is edited.
  step: Step,
  cell: Cell,
  from: Cell?,
  wait: Int?,  // The minutes on the arrow that leads to it.
  gaps: List<Gap>,
  is_last: Bool,
  is_in_doubt: Bool,
  is_cited: Bool,  // Whether it's one of the receipts that show a traced gap.
}

pub fn Node.lacks_handover(self) -> Bool {
  @gaps.any(gap => gap.finding.problem is :missing_handover(_))
}

// Each of `gaps` gets a flag, and the boxes downstream of those in `traced` are marked as in doubt.
pub fn scene(case: Case, layout: Layout, gaps: [Gap], traced: [Gap]) -> List<Node> {
  starts = traced.flat_map(gap => gap.finding.starts)
  cited = Set.of(traced.flat_map(gap => gap.finding.receipts()))
  drawn = case.spots().filter(spot => layout.heads.has(spot.item))
  drawn.map(spot => {
    item = case.items[spot.item]
    Node {
      id: case.step(spot).id,
      item: Item { ..item, steps: [] },
      step: case.step(spot),
      cell: layout.cell(spot),
      from: case.previous(spot).map(previous => layout.cell(previous)),
      wait: wait_before(case, spot),
      gaps: gaps.filter(gap => gap.finding.at == spot),
      is_last: not case.has(spot.next()),
      is_in_doubt: any_reaches(case, starts, spot),
      is_cited: cited.has(spot),
    }
  })
}

import ./case { Case, Spot }

pub fn spot(item: Int, position: Int) -> Spot { Spot { item, position } }

// Each number picks one of the steps that there are so far.
pub type Edit =
  | seize
  | hand_over(u8)
  | sample(u8)
  | add_portion(u8)
  | run_test(u8)
  | swap(u8)
  | remove(u8)

pub fn build(edits: [Edit]) -> Case {
  var case = Case { items: [] }
  for change in edits {
    if case.items.is_empty() { _ = case.add_seizure() }
    match change {
      :seize => _ = case.add_seizure()
      :hand_over(n) => _ = case.add_after(pick(case, n), :transfer)
      :run_test(n) => _ = case.add_after(pick(case, n), :lab_test)
      :sample(n) => {
        at = pick(case, n)
        _ = case.add_after(at, :sampling)
        _ = case.add_portion(at.next())
      }
      :add_portion(n) => if case.origin(pick(case, n).item) is some(at) { _ = case.add_portion(at) }
      :swap(n) => if case.can_swap_with_next(pick(case, n)) { case.swap_with_next(pick(case, n)) }
      :remove(n) => case.remove(pick(case, n))
    }
  }

  case
}

fn pick(case: Case, number: u8) -> Spot {
  spots = case.spots()
  spots[Int(number) % spots.size]
}

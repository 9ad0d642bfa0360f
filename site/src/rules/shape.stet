// The shape that a case has to have for each portion to be traced to its sampling.
import ./case { Case, Item, Spot }

pub spec fn is_sound(items: [Item]) -> Bool {
  is_consistent(items) and every index in 0..items.size { has_source(items, index) }
}

// This much is still true once a box or an item has been removed.
pub spec fn is_consistent(items: [Item]) -> Bool {
  (every item in items { starts_properly(item) })
    and has_unique_ids(items)
    and every index in 0..items.size { links_back(items, index) }
}

// An item starts with its only seizure or portion, and just a portion was taken from something.
pub spec fn starts_properly(item: Item) -> Bool {
  item.steps.size > 0
    and (every position, step in item.steps { step.kind.is_first == (position == 0) })
    and (item.steps[0].kind == :portion) == (item.taken_at is not none)
}

pub spec fn has_unique_ids(items: [Item]) -> Bool {
  every a, one in items {
    every b, other in items {
      every p, step in one.steps {
        every q, twin in other.steps { step.id != twin.id or a == b and p == q }
      }
    }
  }
}

// Whatever step a portion names is a sampling, of an item that's earlier in the list.
pub spec fn links_back(items: [Item], index: Int) -> Bool {
  require 0 <= index < items.size

  every parent, other in items {
    every step in other.steps {
      items[index].taken_at != step.id or step.kind == :sampling and parent < index
    }
  }
}

pub spec fn has_source(items: [Item], index: Int) -> Bool {
  require 0 <= index < items.size

  id = items[index].taken_at else return true
  any parent in 0..index { holds(items[parent], id) }
}

pub spec fn holds(item: Item, id: Int) -> Bool {
  any step in item.steps { step.id == id }
}

// Whether the diagram has an arrow from one box to another, going only by what the case holds.
pub spec fn has_arrow(case: Case, from: Spot, to: Spot) -> Bool {
  require case.has(to)

  if not case.has(from) { return false }
  if to.position > 0 {
    return from.item == to.item and from.position == to.position - 1
  }

  case.items[to.item].taken_at == case.step(from).id
}

// A case is a list of items, each with its own steps. A portion is an item that was taken from
// another at a sampling.
import json { Json }
import ./people { People }
import ./shape { has_source, has_unique_ids, holds, is_consistent, is_sound, links_back }
import ./step { Kind, Step }
import ./typed_text { look_key }

// The first step is a seizure or a portion, and `taken_at` is the id of a portion's sampling.
pub data Item is Json {
  label: Text = "",
  description: Text = "",
  taken_at: Int? = none,
  steps: List<Step>,
}

// A portion always comes later in `items` than its parent, so nothing can descend from itself.
pub data Case is Json {
  title: Text = "",
  items: List<Item>,
  people: People = People {},
  booking_limit: Text = "",  // As it was typed.
}

pub type Hours = Int where 1 <= it <= 9999

// A booking limit that's blank, or can't be read, is no limit.
pub fn Case.booking_hours(self) -> Hours? {
  claim if @booking_limit.is_empty() { result is none }

  Hours.of(try @booking_limit.trim().bytes.parse_digits(10))
}

// Where a step is: the index of its item, and its position among that item's steps.
pub data Spot { item: Int, position: Int }

pub fn Spot.next(self) -> Spot { Spot { item: @item, position: @position + 1 } }

pub fn Case.has(self, spot: Spot) -> Bool {
  0 <= spot.item < @items.size and 0 <= spot.position < @items[spot.item].steps.size
}

pub fn Case.step(self, spot: Spot) -> edit Step { @items[spot.item].steps[spot.position] }

pub fn Case.spots(self) -> List<Spot> {
  claim every spot: Spot { result.has(spot) == @has(spot) }

  var spots = List<Spot>()
  for item in 0..@items.size {
    for position in 0..@items[item].steps.size {
      invariant every spot: Spot {
        spots.has(spot) == (@has(spot) and (spot.item, spot.position) < (item, position))
      }

      spots.push(Spot { item, position })
    }
  }

  spots
}

pub fn Case.seizures(self) -> List<Int> {
  @spots().filter(spot => @step(spot).kind == :seizure).map(spot => spot.item)
}

pub fn Case.tests(self) -> List<Spot> { @spots().filter(spot => @step(spot).kind == :lab_test) }

// Each name on the receipts, as it's first typed there. Those that look alike are listed once, and
// those that count as blank are left out.
pub fn Case.names(self) -> List<Text> {
  signers = @items.flat_map(item => item.steps.flat_map(step => step.signers()))
  var names = List<Text>(), seen = Set<Text>()
  for signer in signers {
    if seen.add(look_key(signer.name)) and signer.is_named() { names.push(signer.name.trim()) }
  }

  names
}

pub fn Case.find(self, id: Int) -> Spot? {
  claim if result is some(spot) { @has(spot) and @step(spot).id == id }
  claim if result is none {
    every item in @items { not holds(item, id) }
  }

  for item in 0..@items.size {
    if @items[item].steps.find_where(step => step.id == id) is some(position) {
      return Spot { item, position }
    }
  }

  none
}

// The sampling that an item was taken at, or none if it was seized.
pub fn Case.origin(self, item: Int) -> Spot? {
  require 0 <= item < @items.size
  claim if result is some(spot) {
    @has(spot) and spot.item < item and @items[item].taken_at == @step(spot).id
  }

  // Every portion's sampling is found.
  claim if is_sound(@items) {
    match result {
      some(spot) => @step(spot).kind == :sampling
      none => @items[item].steps[0].kind == :seizure and @items[item].taken_at is none
    }
  }

  claim if is_consistent(@items) {
    has_source(@items, item) == (result is not none or @items[item].taken_at is none)
  }

  spot = try @find(try @items[item].taken_at)
  if spot.item < item { spot } else { none }
}

// The items that were taken at this step.
pub fn Case.portions(self, spot: Spot) -> List<Int> {
  claim result == range_list(spot.item + 1, @items.size)
    .filter(item => @items[item].taken_at == @step(spot).id)
  claim every item in result { spot.item < item < @items.size }
  claim every item in spot.item + 1..@items.size {
    result.has(item) == (@items[item].taken_at == @step(spot).id)
  }

  id = @step(spot).id
  var portions = List<Int>()
  for item in spot.item + 1..@items.size {
    if @items[item].taken_at == id { portions.push(item) }
  }

  portions
}

// The step that has this one's date and signature, which for a portion is its sampling.
pub fn Case.signed_at(self, spot: Spot) -> Spot {
  if spot.position == 0 { @origin(spot.item) else spot } else { spot }
}

// The step that this one's arrow comes from.
pub fn Case.previous(self, spot: Spot) -> Spot? {
  if spot.position == 0 { return @origin(spot.item) }
  Spot { ..spot, position: spot.position - 1 }
}

// The steps that led to this one, from the nearest back to the seizure.
pub fn Case.history(self, spot: Spot) -> List<Spot> {
  var history = List<Spot>(), at = spot
  while @previous(at) is some(earlier) {
    history.push(earlier)
    at = earlier
  }

  history
}

// Each function that adds a step leaves it blank, and returns its id.
pub fn Case.add_seizure(edit self) -> Int {
  claim if is_sound(old @items) { is_sound(@items) }
  claim @items == old @items + [Item { steps: [Step { id: result, kind: :seizure }] }]

  id = @unused_id()
  @items.push(Item { steps: [Step { id, kind: :seizure }] })
  id
}

pub fn Case.add_portion(edit self, sampling: Spot) -> Int {
  require @has(sampling) and @step(sampling).kind == :sampling
  claim if is_sound(old @items) { is_sound(@items) }
  claim @items
    == old @items + [
      Item { taken_at: (old self).step(sampling).id, steps: [Step { id: result, kind: :portion }] },
    ]

  id = @unused_id()
  @items.push(Item { taken_at: @step(sampling).id, steps: [Step { id, kind: :portion }] })
  id
}

pub fn Case.add_after(edit self, spot: Spot, kind: Kind) -> Int {
  require @has(spot) and not kind.is_first
  claim if is_sound(old @items) { is_sound(@items) }

  // Nothing is carried over from the step before, not even who had the item.
  claim @step(spot.next()) == Step { id: result, kind }

  id = @unused_id()
  @items[spot.item].steps.insert(spot.position + 1, Step { id, kind })
  id
}

fn Case.unused_id(self) -> Int {
  claim every item in @items { not holds(item, result) }

  used = Set.of(@spots().map(spot => @step(spot).id))
  var id = 1
  while used.has(id) { id += 1 }
  prove every item in 0..@items.size {
    every position in 0..@items[item].steps.size {
      @spots().has(Spot { item, position }) and used.has(@step(Spot { item, position }).id)
    }
  }

  id
}

// An item's first step has to stay first.
pub fn Case.can_swap_with_next(self, spot: Spot) -> Bool { spot.position > 0 and @has(spot.next()) }

pub fn Case.swap_with_next(edit self, spot: Spot) {
  require @can_swap_with_next(spot)
  claim if is_sound(old @items) { is_sound(@items) }

  @items[spot.item].steps.swap(spot.position, spot.position + 1)
}

// Removes a step, or a whole item if that's its first, and the portions that came of what's gone.
pub fn Case.remove(edit self, spot: Spot) {
  require @has(spot)
  claim if is_sound(old @items) { is_sound(@items) }

  if spot.position == 0 {
    _ = @items.remove(spot.item)
  } else {
    _ = @items[spot.item].steps.remove(spot.position)
  }

  var item = spot.item
  while item < @items.size {
    invariant if is_sound(old @items) {
      is_consistent(@items) and every done in 0..item { has_source(@items, done) }
    }

    is_orphan = @items[item].taken_at is not none and @origin(item) is none
    if is_orphan { _ = @items.remove(item) } else { item += 1 }
  }
}

// How many other steps would be removed with this one.
pub fn Case.dependent_count(self, spot: Spot) -> Int {
  var rest = copy self
  rest.remove(spot)
  @spots().size - rest.spots().size - 1
}

// Whether this has a shape that the functions above could have made, as a file may not.
pub fn Case.is_well_formed(self) -> Bool {
  claim if result { is_sound(@items) }

  if not @has_proper_steps() { return false }
  for index in 0..@items.size {
    if not @has_proper_start(index) { return false }
  }

  true
}

fn Case.has_proper_steps(self) -> Bool {
  claim if result { has_unique_ids(@items) }
  claim if result {
    every item in @items {
      every position, step in item.steps { step.kind.is_first == (position == 0) }
    }
  }

  var ids = Map<Int, Spot>()
  for item in 0..@items.size {
    for position, step in @items[item].steps {
      invariant every done in 0..item { are_listed(@items[done].steps, done, ids) }
      invariant are_listed(@items[item].steps[..position], item, ids)

      if ids.has(step.id) or step != step.own_fields() { return false }
      if step.kind.is_first != (position == 0) { return false }
      ids[step.id] = Spot { item, position }
    }
  }

  true
}

spec fn are_listed(steps: [Step], item: Int, ids: Map<Int, Spot>) -> Bool {
  every position, step in steps {
    ids.get(step.id) == Spot { item, position } and step.kind.is_first == (position == 0)
  }
}

fn Case.has_proper_start(self, item: Int) -> Bool {
  require 0 <= item < @items.size
  claim if result and has_unique_ids(@items) { is_rooted(@items, item) }

  first = @items[item].steps.first() else return false
  if first.kind != :portion { return @items[item].taken_at is none }
  @origin(item) is some(spot) and @step(spot).kind == :sampling
}

spec fn is_rooted(items: [Item], index: Int) -> Bool {
  require 0 <= index < items.size

  item = items[index]
  item.steps.size > 0
    and (item.steps[0].kind == :portion) == (item.taken_at is not none)
    and has_source(items, index)
    and links_back(items, index)
}

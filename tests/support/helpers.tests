// Kinds of item, and short ways to build small things and to read them back.

import ../../belts { Factory }
import ../../src/filters { Filter }
import ../../src/items { Item }
import ../../src/layout { BeltId, StationId }
import ../../src/machine { Amount, Recipe, set_idle_ticks }
import ../../src/saving

pub const ore = Item(1)
pub const coal = Item(2)
pub const sand = Item(3)
pub const iron = Item(4)
pub const slag = Item(5)
pub const gas = Item(6)
pub const oil = Item(7)

pub fn positions(factory: Factory, belt: BeltId) -> List<Int> {
  factory.items_on(belt).map(rider => rider.position)
}

pub fn count_at(factory: Factory, station: StationId, item: Item) -> Int {
  factory.output_counts(station).filter(stack => stack.item == item).sum(stack => stack.count)
}

pub fn load_of(factory: Factory, belt: BeltId) -> List<Item> {
  factory.items_on(belt).map(rider => rider.item)
}

// Saves a factory without the times that older versions didn't keep.
pub fn untimed_save(factory: Factory) -> List<u8> {
  var saved = saving.decode(factory.save()) else panic("it was just saved")
  saved.layout.belts.each((_, edit belt) => { (belt.stood_ticks, belt.excused_ticks) = (0, 0) })
  saved.layout.stations.each((_, edit station) => {
    if edit station.role is :machine(machine) { set_idle_ticks(edit machine, 0) }
  })

  saving.encode(saved)
}

// Builds a source that never runs short, with a belt from it to `end`.
pub fn feed(edit factory: Factory, item: Item, end: StationId, pace: u16 = 2) -> BeltId {
  factory.add_belt(factory.add_source(item, 1), end, 3, pace)
}

// Lays a belt of length 5 and pace 2.
pub fn lay(
  edit factory: Factory,
  start: StationId?,
  end: StationId?,
  filter: Filter = :all_but([]),
  is_overflow: Bool = false,
) -> BeltId {
  belt = factory.add_belt(start, end, 5, 2)
  factory.set_filter(belt, filter)
  factory.set_overflow(belt, is_overflow)
  belt
}

// Lays a belt that's packed with `load`, with the first item waiting at the end.
pub fn packed(edit factory: Factory, load: [Item], pace: u16) -> BeltId {
  belt = factory.add_belt(none, none, u32(load.size), pace)
  for item in load {
    factory.reconnect(belt, factory.add_source(item, 1), none)
    factory.advance(pace)
  }

  factory.reconnect(belt, none, none)
  factory.advance(pace)
  belt
}

// Lays a packed belt of pace 1 between two junctions.
pub fn link(
  edit factory: Factory,
  ends: (StationId, StationId),
  load: [Item],
  filter: Filter = :all_but([]),
) -> BeltId {
  belt = packed(edit factory, load, 1)
  factory.set_filter(belt, filter)
  factory.reconnect(belt, ends.0, ends.1)
  belt
}

// Builds a machine that uses one item in so many ticks, and makes nothing.
pub fn add_user(edit factory: Factory, item: Item, ticks: u32) -> StationId {
  factory.add_machine(recipe([(item, 1)], [], ticks))
}

pub fn recipe(ingredients: [(Item, u32)], products: [(Item, u32)], ticks: u32) -> Recipe {
  Recipe { ingredients: amounts(ingredients), products: amounts(products), ticks }
}

fn amounts(pairs: [(Item, u32)]) -> List<Amount> {
  pairs.map(((item, count)) => Amount { item, count })
}

pub fn smelting() -> Recipe { recipe([(ore, 2), (coal, 1)], [(iron, 1)], 10) }

import ../belts { Factory }
import ../src/items { Item }
import ../src/layout { BeltId, StationId }

pub const ore = Item(1)
pub const coal = Item(2)

pub fn positions(factory: Factory, belt: BeltId) -> List<Int> {
  factory.items_on(belt).map(rider => rider.position)
}

pub fn count_at(factory: Factory, station: StationId, item: Item) -> Int {
  factory.output_counts(station).filter(stack => stack.item == item).sum(stack => stack.count)
}

// Where items go, when belts have filters or are for overflow.

import ../belts { Factory }
import ../src/items { Stack }
import ./support/helpers {
  add_user, coal, count_at, gas, iron, lay, load_of, oil, ore, recipe, sand, slag,
}
import ./support/samples { Refinery, Sorter }

fn Refinery.made(self) -> (Int, Int) { (@factory.totals(gas).made, @factory.totals(oil).made) }
fn Refinery.used(self) -> (Int, Int) { (@factory.totals(gas).used, @factory.totals(oil).used) }

test "a refinery keeps both its users going only if its belts have filters" {
  expect Refinery().made() == (200, 100) and Refinery().used() == (196, 98)
  expect Refinery(has_filters: false).made() == (10, 5)
}

test "a stuck product doesn't hold up another, until more than a batch is waiting" {
  var works = Refinery()
  works.factory.reconnect(works.oil_belt, works.refinery, none)
  works.factory.advance(1000)
  expect works.made() == (216, 108) and works.used().0 == 216
  expect works.factory.machine_state(works.refinery).unsent
    == List.filled(4, Stack { item: oil, count: 1 })
}

test "a machine's overflow belt gets nothing while its ordinary belt keeps up" {
  var factory = Factory.new()
  furnace = factory.add_machine(recipe([], [(iron, 3)], 12))
  (spare, depot) = (factory.add_sink(), factory.add_sink())
  _ = lay(edit factory, furnace, spare, is_overflow: true)
  _ = lay(edit factory, furnace, depot)
  factory.advance(1000)
  expect count_at(factory, spare, iron) == 0 and count_at(factory, depot, iron) == 246
}

test "a machine's overflow belt gets what no ordinary belt allows, and the rest once that's full" {
  var factory = Factory.new()
  furnace = factory.add_machine(recipe([], [(iron, 2), (slag, 1)], 10))
  spare = lay(edit factory, furnace, none, is_overflow: true)
  main = lay(edit factory, furnace, none, :only([iron]))
  factory.advance(100)
  expect load_of(factory, main) == List.filled(5, iron)

  // The fifth iron fills the ordinary belt, so the sixth overflows in the same tick.
  expect load_of(factory, spare) == [slag, slag, iron, slag, iron]
}

test "a machine's overflow belts share only the kinds that their filters allow" {
  var factory = Factory.new()
  furnace = factory.add_machine(recipe([], [(iron, 1), (slag, 1)], 4))
  (heap, depot) = (factory.add_sink(), factory.add_sink())
  main = lay(edit factory, furnace, none, :only([iron]))
  _ = lay(edit factory, furnace, heap, :only([slag]), is_overflow: true)
  _ = lay(edit factory, furnace, depot, is_overflow: true)
  factory.advance(1000)
  expect load_of(factory, main) == List.filled(5, iron)
  expect factory.output_counts(heap) == [Stack { item: slag, count: 245 }]
  expect count_at(factory, depot, slag) == 2 and count_at(factory, depot, iron) == 242
}

test "a source passes over belts that refuse its item, and fills its overflow belt last" {
  var factory = Factory.new()
  mine = factory.add_source(ore, 1)
  shut = lay(edit factory, mine, none, each(:only([]), :only([coal]), :all_but([ore])))
  spare = lay(edit factory, mine, none, is_overflow: true)
  main = lay(edit factory, mine, none)
  factory.advance(9)
  expect load_of(factory, main).size == 5 and load_of(factory, spare).is_empty()
  factory.advance(1)
  expect load_of(factory, spare) == [ore] and load_of(factory, shut).is_empty()
}

test "items that are on a belt ride on when its filter comes to refuse them" {
  var factory = Factory.new()
  furnace = add_user(edit factory, ore, 2)
  belt = lay(edit factory, factory.add_source(ore, 2), furnace)
  factory.advance(100)
  expect factory.totals(ore).used == 44
  factory.set_filter(belt, :only([coal]))
  expect load_of(factory, belt) == List.filled(5, ore)
  factory.advance(100)
  expect factory.totals(ore).supplied == 50 and factory.totals(ore).used == 50

  factory.set_filter(belt, :all_but([]))
  factory.advance(10)
  expect not factory.machine_state(furnace).is_working
  factory.advance(1)
  expect factory.machine_state(furnace).is_working
}

test "a junction separates a mixed belt" {
  var Sorter { factory, split, ore_belt, other_belt, .. } = Sorter()
  (ore_depot, other_depot) = (factory.add_sink(), factory.add_sink())
  factory.reconnect(ore_belt, split, ore_depot)
  factory.reconnect(other_belt, split, other_depot)
  factory.advance(1000)
  expect factory.output_counts(ore_depot) == [Stack { item: ore, count: 243 }]
  expect factory.output_counts(other_depot) == [Stack { item: coal, count: 242 }]
}

test "a belt whose item is refused is passed over, and keeps its place" {
  var factory = Factory.new()
  (merge, depot) = (factory.add_junction(), factory.add_sink())
  for item in [coal, ore, sand] { _ = lay(edit factory, factory.add_source(item, 1), merge) }
  out = lay(edit factory, merge, depot, :all_but([coal]))
  factory.advance(1000)
  expect load_of(factory, out) == [ore, sand, ore, sand, ore]
  expect factory.output_counts(depot) == [ore, sand].map(item => Stack { item, count: 245 })
  factory.set_filter(out, :all_but([]))
  factory.advance(2)
  expect load_of(factory, out).last() == coal
}

test "a junction's overflow belt gets only what the furnace can't use" {
  (ticks, used, spilled) = each((10, 97, 387), (2, 489, 0))
  var factory = Factory.new()
  (split, depot) = (factory.add_junction(), factory.add_sink())
  _ = lay(edit factory, factory.add_source(ore, 2), split)
  _ = lay(edit factory, split, depot, is_overflow: true)
  _ = lay(edit factory, split, add_user(edit factory, ore, u32(ticks)))
  factory.advance(1000)
  expect factory.totals(ore).used == used and count_at(factory, depot, ore) == spilled
}

test "an item waits for a slow ordinary belt that isn't full, and doesn't overflow" {
  var factory = Factory.new()
  split = factory.add_junction()
  _ = lay(edit factory, factory.add_source(ore, 2), split)
  spare = lay(edit factory, split, none, is_overflow: true)
  slow = factory.add_belt(split, none, 3, 50)
  factory.advance(111)
  expect load_of(factory, slow).size == 3 and load_of(factory, spare).is_empty()
  factory.advance(2)
  expect load_of(factory, spare) == [ore]
}

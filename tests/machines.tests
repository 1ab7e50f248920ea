import ../belts { Factory }
import ../src/items { Stack }
import ./support/helpers { coal, count_at, feed, iron, load_of, ore, recipe, sand, slag, smelting }

test "a machine waits for all its ingredients, and then works without a pause" {
  var factory = Factory.new()
  furnace = factory.add_machine(smelting())
  _ = factory.add_belt(furnace, factory.add_sink(), 3, 2)
  _ = feed(edit factory, ore, furnace)
  factory.advance(100)
  expect not factory.machine_state(furnace).is_working
  expect factory.machine_state(furnace).stock == [Stack { item: ore, count: 4 }]

  _ = feed(edit factory, coal, furnace)
  factory.advance(7 + 9)
  expect factory.machine_state(furnace).progress == 9 and count_at(factory, furnace, iron) == 0
  factory.advance(1 + 90)
  expect count_at(factory, furnace, iron) == 10
  expect factory.totals(ore).used == 20 and factory.totals(coal).used == 10
}

test "a machine stops when its products can't leave" {
  var factory = Factory.new()
  pit = factory.add_machine(recipe([], [(ore, 2), (slag, 1)], 3))
  belt = factory.add_belt(pit, none, 4, 1)
  factory.advance(100)
  expect load_of(factory, belt) == [ore, ore, slag, ore]
  expect count_at(factory, pit, slag) == 3 and not factory.machine_state(pit).is_working
}

test "an item that isn't an ingredient stays on its belt" {
  var factory = Factory.new()
  furnace = factory.add_machine(smelting())
  belt = feed(edit factory, sand, furnace)
  factory.advance(50)
  expect load_of(factory, belt) == [sand, sand, sand]
  expect factory.machine_state(furnace).stock.is_empty()
}

test "a machine's belts take turns" {
  var factory = Factory.new()
  mill = factory.add_machine(recipe([(ore, 1)], [(sand, 1)], 10))
  mines = [factory.add_source(ore, 1), factory.add_source(ore, 1)]
  depots = [factory.add_sink(), factory.add_sink()]
  for mine in mines { _ = factory.add_belt(mine, mill, 1, 1) }
  for depot in depots { _ = factory.add_belt(mill, depot, 1, 1) }
  factory.advance(105)
  expect mines.all(mine => count_at(factory, mine, ore) == 7)
  expect depots.all(depot => count_at(factory, depot, sand) == 5)
}

test "a machine that's emptied partway through a batch returns its ingredients" {
  var factory = Factory.new()
  furnace = factory.add_machine(smelting())
  for item in [ore, coal] { _ = feed(edit factory, item, furnace) }
  factory.advance(25)
  expect factory.machine_state(furnace).progress == 6
  contents = if each(true, false) {
    factory.dismantle_station(furnace)
  } else {
    factory.set_recipe(furnace, recipe([(sand, 1)], [], 1))
  }

  expect contents.map(stack => (stack.item, stack.count)) == [(ore, 4), (coal, 2), (iron, 1)]
  expect factory.totals(ore).returned == 4
}

test "a recipe is refused if it repeats an ingredient, or isn't for a machine" {
  var factory = Factory.new()
  expect factory.add_machine(recipe([(ore, 1), (ore, 2)], [], 1)) fails :repeated_ingredient(_)
  furnace = factory.add_machine(smelting())
  expect factory.set_recipe(
    furnace,
    recipe([(ore, 1), (coal, 1), (ore, 2)], [], 1),
  ) fails :repeated_ingredient(_)
  expect factory.set_recipe(factory.add_sink(), smelting()) fails :not_a_machine(_)
}

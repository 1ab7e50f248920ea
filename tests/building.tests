import ../belts { Factory }
import ./support/helpers { coal, count_at, ore, positions }

test "items ride from a source to a sink" {
  var factory = Factory.new()
  mine = factory.add_source(ore, 5)
  depot = factory.add_sink()
  belt = factory.add_belt(mine, depot, 4, 3)
  factory.advance(12)
  expect positions(factory, belt) == [11, 6, 1] and count_at(factory, depot, ore) == 0
  factory.advance(1)
  expect positions(factory, belt) == [7, 2] and count_at(factory, depot, ore) == 1
  expect count_at(factory, mine, ore) == 3
}

test "a packed belt delivers an item every pace ticks" {
  length = each(1, 2, 5)
  pace = each(1, 3)
  var factory = Factory.new()
  depot = factory.add_sink()
  _ = factory.add_belt(factory.add_source(ore, 1), depot, u32(length), u16(pace))
  factory.advance(u32(length * pace + 60))
  expect count_at(factory, depot, ore) == 60 / pace
}

test "a source serves its belts in turn" {
  var factory = Factory.new()
  mine = factory.add_source(ore, 2)
  left = factory.add_belt(mine, none, 9, 1)
  right = factory.add_belt(mine, none, 9, 1)
  factory.advance(7)
  expect positions(factory, left) == [6, 2] and positions(factory, right) == [4, 0]
}

test "a source that had no room supplies as soon as there is some, and doesn't catch up" {
  var factory = Factory.new()
  mine = factory.add_source(ore, 10)
  _ = factory.add_belt(mine, none, 1, 1)
  factory.advance(u32(each(40..50)))
  belt = factory.add_belt(mine, none, 30, 1)
  factory.advance(21)
  expect positions(factory, belt) == [20, 10, 0]
}

test "a source's belt that had no room is first when it has some" {
  var factory = Factory.new()
  mine = factory.add_source(ore, 2)
  (slow, left, right) = (
    factory.add_belt(mine, none, 9, 7),
    factory.add_belt(mine, none, 20, 1),
    factory.add_belt(mine, none, 20, 1),
  )

  // The items come in ticks 1, 3, 5 and so on, and the slow belt has no room in tick 7.
  factory.advance(11)
  expect positions(factory, slow) == [10, 2]
  expect positions(factory, left) == [8, 4] and positions(factory, right) == [6, 0]
}

test "a dismantled belt returns everything on it" {
  var factory = Factory.new()
  belt = factory.add_belt(factory.add_source(ore, 1), none, 5, 2)
  factory.advance(3)
  factory.reconnect(belt, factory.add_source(coal, 1), none)
  factory.advance(2)
  expect factory.dismantle_belt(belt) == [ore, ore, coal]
  factory.advance(9)
  expect factory.totals(ore).supplied == 2 and factory.totals(ore).returned == 2
}

test "a belt backs up when its sink is dismantled, and drains into a new one" {
  var factory = Factory.new()
  depot = factory.add_sink()
  belt = factory.add_belt(factory.add_source(ore, 1), depot, 3, 2)
  expect factory.dismantle_station(depot).is_empty()
  factory.advance(50)
  expect positions(factory, belt) == [6, 4, 2]
  factory.reconnect(belt, none, factory.add_sink())
  factory.advance(5)
  expect factory.totals(ore).sunk == 3
}

test "a change that makes no sense is refused" {
  var factory = Factory.new()
  mine = factory.add_source(ore, 1)
  depot = factory.add_sink()
  expect factory.add_belt(depot, none, 1, 1) fails :gives_no_items(_)
  expect factory.add_belt(none, mine, 1, 1) fails :takes_no_items(_)

  // The ids stay unknown even after something else is built in their place.
  belt = factory.add_belt(mine, depot, 1, 1)
  _ = factory.dismantle_belt(belt)
  expect factory.dismantle_station(depot).is_empty()
  _ = factory.add_belt(mine, factory.add_sink(), 1, 1)
  expect factory.dismantle_belt(belt) fails :unknown_belt(_)
  expect factory.add_belt(mine, depot, 1, 1) fails :unknown_station(_)
}

test "a belt can't be moved to an end that it couldn't be laid at" {
  var factory = Factory.new()
  (mine, depot, gone) = (factory.add_source(ore, 1), factory.add_sink(), factory.add_junction())
  belt = factory.add_belt(mine, depot, 1, 1)
  _ = factory.dismantle_station(gone)
  expect factory.reconnect(belt, depot, none) fails :gives_no_items(_)
  expect factory.reconnect(belt, none, mine) fails :takes_no_items(_)
  expect factory.reconnect(belt, gone, none) fails :unknown_station(_)
  expect factory.reconnect(belt, none, gone) fails :unknown_station(_)
  _ = factory.dismantle_belt(belt)
  expect factory.reconnect(belt, none, none) fails :unknown_belt(_)
}

// Setting a belt's filter and overflow, and reading them back.

import ../belts { Factory }
import ../src/filters { Filter }
import ./support/helpers { coal, ore, sand }
import ./support/player { Player }

test "a new belt is ordinary, and allows everything" {
  var factory = Factory.new()
  belt = factory.add_belt(none, none, 5, 2)
  expect factory.filter_of(belt) == :all_but([]) and not factory.is_overflow(belt)
}

test "both settings survive reconnecting, saving and loading" {
  filter = each(Filter.only([coal, ore]), :only([]), :all_but([sand]), :all_but([]))
  is_overflow = each(false, true)
  var factory = Factory.new()
  (belt, other) = (factory.add_belt(none, none, 5, 2), factory.add_belt(none, none, 5, 2))
  factory.set_filter(belt, :only([sand]))
  factory.set_filter(belt, filter)
  factory.set_overflow(belt, is_overflow)
  factory.reconnect(belt, factory.add_junction(), factory.add_sink())
  factory = Factory.load(factory.save())
  expect factory.filter_of(belt) == filter and factory.is_overflow(belt) == is_overflow
  expect factory.filter_of(other) == :all_but([]) and not factory.is_overflow(other)
}

test "repeats in a filter's list don't matter" {
  var factory = Factory.new()
  belt = factory.add_belt(none, none, 5, 2)
  factory.set_filter(belt, :all_but([coal, ore, coal, coal]))
  expect factory.filter_of(belt) == :all_but([coal, ore])
}

test "an unknown belt has no settings" {
  var factory = Factory.new()
  belt = factory.add_belt(none, none, 5, 2)
  _ = factory.dismantle_belt(belt)
  expect factory.set_filter(belt, :only([])) fails :unknown_belt(_)
  expect factory.set_overflow(belt, true) fails :unknown_belt(_)
  expect factory.filter_of(belt) fails :unknown_belt(_)
  expect factory.is_overflow(belt) fails :unknown_belt(_)
}

test "changing the settings and changing them back leaves every item, turn and time" (seed: u64) {
  var player = Player.that_never_sorts(seed)
  player.factory.advance(100)
  before = player.factory.save()
  for belt, _ in player.belts {
    player.factory.set_filter(belt, :only([]))
    player.factory.set_overflow(belt, true)
    player.factory.set_filter(belt, :all_but([]))
    player.factory.set_overflow(belt, false)
  }

  expect player.factory.save() == before
}

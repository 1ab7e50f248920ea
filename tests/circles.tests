import ../belts { Factory }
import ../src/layout { BeltId, StationId }
import ./support/helpers { coal, count_at, feed, load_of, ore, packed, positions, recipe, sand }

// Joins the belts in a circle, and returns the junction at the start of the first.
fn close_circle(edit factory: Factory, belts: [BeltId]) -> StationId {
  junctions = belts.map(_ => factory.add_junction())
  for at, belt in belts {
    factory.reconnect(belt, junctions[at], junctions[(at + 1) % belts.size])
  }

  junctions[0]
}

test "a full belt that's joined to itself moves at full speed" {
  var factory = Factory.new()
  belt = packed(edit factory, [ore, coal, sand], 4)
  _ = close_circle(edit factory, [belt])
  for tick in 0..24 {
    factory.advance(1)
    expect positions(factory, belt) == [8 + tick % 4, 4 + tick % 4, tick % 4]
    expect load_of(factory, belt)[0] == [coal, sand, ore][tick / 4 % 3]
  }
}

test "a full circle of several belts moves at the speed of the slowest" {
  var factory = Factory.new()
  a = packed(edit factory, [ore, ore], 1)
  b = packed(edit factory, [coal], 5)
  c = packed(edit factory, [sand, ore], 2)
  _ = close_circle(edit factory, [a, b, c])
  for round in 0..10 {
    factory.advance(5)
    expect load_of(factory, b) == [[ore, ore, sand, ore, coal][round % 5]]
  }
}

test "a full circle moves past a backed-up belt, and then they share the free places" {
  var factory = Factory.new()
  (a, b) = (packed(edit factory, [ore], 2), packed(edit factory, [coal], 2))
  (merge, split) = (factory.add_junction(), factory.add_junction())
  factory.reconnect(a, merge, split)
  factory.reconnect(b, split, merge)
  _ = feed(edit factory, sand, merge)
  for round in 0..20 {
    factory.advance(2)
    expect load_of(factory, a) == [[coal, ore][round % 2]]
  }

  // The circle's belt was connected first, and going round hasn't used up its turn.
  exit = factory.add_belt(split, none, 1, 2)
  factory.advance(1)
  expect load_of(factory, exit) == [ore] and load_of(factory, a) == [coal]

  // That place goes back round the circle, and comes to the merge again.
  factory.advance(2)
  expect load_of(factory, b) == [coal] and load_of(factory, a) == [sand]
}

test "a circle that's fed until it's full keeps moving" {
  var factory = Factory.new()
  belts = [factory.add_belt(none, none, 5, 2), factory.add_belt(none, none, 4, 2)]
  _ = feed(edit factory, ore, close_circle(edit factory, belts))
  factory.advance(100)
  for _ in 0..10 {
    before = positions(factory, belts[0])
    factory.advance(1)
    expect before.size == 5 and load_of(factory, belts[1]).size == 4
    expect positions(factory, belts[0]) != before
  }
}

// Returns a full belt that has just gone round, so that its next item is 8 ticks from the end.
fn just_gone_round(edit factory: Factory) -> (BeltId, StationId) {
  belt = packed(edit factory, [ore, ore], 8)
  junction = close_circle(edit factory, [belt])
  factory.advance(1)
  (belt, junction)
}

test "a belt stops keeping its turn when its end is moved to another junction" {
  var factory = Factory.new()
  line = packed(edit factory, [coal, coal], 1)
  (belt, old_end) = just_gone_round(edit factory)
  if each(false, true) { _ = factory.dismantle_station(old_end) }
  merge = factory.add_junction()
  for input in [belt, line] { factory.reconnect(input, none, merge) }
  out = factory.add_belt(merge, none, 20, 1)
  factory.advance(2)
  expect load_of(factory, out) == [coal, coal]
}

test "a belt goes on keeping its turn when only its start is moved" {
  var factory = Factory.new()
  line = packed(edit factory, [coal, coal], 1)
  (belt, merge) = just_gone_round(edit factory)
  for input in [belt, line] { factory.reconnect(input, none, merge) }
  out = factory.add_belt(merge, none, 20, 1)
  factory.advance(7)
  expect load_of(factory, out).is_empty()
  factory.advance(3)
  expect load_of(factory, out) == [ore, coal, coal]
}

test "a junction doesn't wait for a belt that was keeping its turn, once it's made longer" {
  var factory = Factory.new()
  line = packed(edit factory, [coal, coal], 1)
  (belt, merge) = just_gone_round(edit factory)
  for input in [belt, line] { factory.reconnect(input, none, merge) }
  out = factory.add_belt(merge, none, 20, 1)
  _ = factory.set_length(belt, 1000)
  factory.advance(2)
  expect load_of(factory, out) == [coal, coal]
}

test "a belt that's made longer doesn't keep its turn, even once it has filled up again" {
  var factory = Factory.new()
  line = packed(edit factory, [coal, coal], 1)
  (belt, merge) = just_gone_round(edit factory)
  factory.reconnect(belt, factory.add_source(ore, 1), merge)
  factory.reconnect(line, none, merge)
  _ = factory.set_length(belt, 4)
  factory.advance(16)
  expect positions(factory, belt) == [24, 16, 8, 0]
  out = factory.add_belt(merge, none, 20, 1)
  factory.advance(2)
  expect load_of(factory, out) == [coal, coal]
}

test "two full circles that share a belt take strict turns on it" {
  var factory = Factory.new()
  shared = packed(edit factory, [sand], 2)
  left = packed(edit factory, List.filled(8, ore), 2)
  right = packed(edit factory, List.filled(8, coal), each(1, 2))
  (merge, split) = (factory.add_junction(), factory.add_junction())
  factory.reconnect(shared, merge, split)
  for belt in [left, right] { factory.reconnect(belt, split, merge) }
  for round in 0..16 {
    factory.advance(2)
    expect load_of(factory, shared) == [[ore, coal][round % 2]]
  }
}

test "a full circle that feeds another doesn't stop it" {
  var factory = Factory.new()
  upper = packed(edit factory, [ore, coal], 1)
  lower = packed(edit factory, [sand, ore], 1)
  link = packed(edit factory, [coal], 1)
  factory.reconnect(link, close_circle(edit factory, [upper]), close_circle(edit factory, [lower]))
  factory.advance(11)
  expect load_of(factory, upper) == [coal, ore] and load_of(factory, lower) == [ore, sand]
}

test "a full circle drains through an exit" {
  var factory = Factory.new()
  belts = [packed(edit factory, [ore, ore], 2), packed(edit factory, [ore], 2)]
  depot = factory.add_sink()
  _ = factory.add_belt(close_circle(edit factory, belts), depot, 1, 2)
  factory.advance(40)
  expect count_at(factory, depot, ore) == 3
}

test "a slow full circle holds a fast line that crosses it to its own speed" {
  var factory = Factory.new()
  (crossing, depot) = (factory.add_junction(), factory.add_sink())
  _ = factory.add_belt(crossing, crossing, 3, 60)
  _ = feed(edit factory, ore, crossing, pace: 1)
  factory.advance(600)
  _ = factory.add_belt(crossing, depot, 3, 1)
  factory.advance(600)
  before = count_at(factory, depot, ore)
  factory.advance(6000)
  expect count_at(factory, depot, ore) - before == 100
}

// If the belts simply alternated, one could get every free place, and those that join the other
// would starve.
test "two full circles take turns for free places apart from their turns to go round" {
  var factory = Factory.new()
  (merge, split) = (factory.add_junction(), factory.add_junction())
  _ = factory.add_belt(merge, split, 2, 2)
  belts = [factory.add_belt(split, merge, 3, 2), factory.add_belt(split, merge, 3, 2)]
  _ = factory.add_belt(factory.add_source(ore, 1), split, 2, 1)
  _ = factory.add_belt(split, factory.add_machine(recipe([(ore, 1)], [], 5)), 2, 2)
  factory.advance(2000)

  var served = List<Int>()
  while served.size < 24 {
    before = belts.map(belt => positions(factory, belt)[0])
    factory.advance(1)
    for at, belt in belts {
      if positions(factory, belt)[0] < before[at] { served.push(at) }
    }
  }

  expect served == List.filled_by(24, at => [1, 0, 0, 1][at % 4])
}

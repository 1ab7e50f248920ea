import ../belts { Factory }
import ./support/helpers { coal, count_at, feed, load_of, ore, positions, sand }

test "two backed-up belts take strict turns" {
  var factory = Factory.new()
  merge = factory.add_junction()
  _ = feed(edit factory, ore, merge, each(1, 2, 3))
  _ = feed(edit factory, coal, merge, each(1, 2, 3))
  factory.advance(20)
  out = factory.add_belt(merge, none, 30, each(3, 4, 7))
  factory.advance(300)
  expect load_of(factory, out) == List.filled_by(30, i => if i % 2 == 0 { ore } else { coal })
}

test "three belts take turns, and an empty one holds nobody up" {
  var factory = Factory.new()
  merge = factory.add_junction()
  _ = factory.add_belt(none, merge, 3, 2)
  for item in [ore, coal, sand] { _ = feed(edit factory, item, merge) }
  out = factory.add_belt(merge, none, 6, 2)
  factory.advance(17)
  expect load_of(factory, out) == [ore, coal, sand, ore, coal, sand]
}

test "a split is even, until one side is full" {
  var factory = Factory.new()
  split = factory.add_junction()
  _ = feed(edit factory, ore, split)
  short = factory.add_belt(split, none, 3, 2)
  long = factory.add_belt(split, none, 30, 2)
  factory.advance(17)
  expect load_of(factory, short).size == 3 and load_of(factory, long).size == 3
  factory.advance(20)
  expect load_of(factory, short).size == 3 and load_of(factory, long).size == 13
}

test "a split is even whichever junction was built first" {
  var factory = Factory.new()
  (a, b) = (factory.add_junction(), factory.add_junction())
  (split, joint) = each((a, b), (b, a))
  (left, right) = (factory.add_sink(), factory.add_sink())
  _ = feed(edit factory, ore, split)

  // This belt is still full when its turn comes, but its item leaves in that tick.
  _ = factory.add_belt(split, joint, 1, 4)
  _ = factory.add_belt(joint, left, 1, 1)
  _ = factory.add_belt(split, right, 1, 1)
  factory.advance(406)
  expect count_at(factory, left, ore) == 99 and count_at(factory, right, ore) == 100
}

test "a backed-up line of belts starts as one, and leaves no gaps" {
  var factory = Factory.new(), last = factory.add_junction()
  first = feed(edit factory, ore, last)
  for _ in 0..5 {
    next = factory.add_junction()
    _ = factory.add_belt(last, next, 2, 2)
    last = next
  }

  factory.advance(100)
  depot = factory.add_sink()
  _ = factory.add_belt(last, depot, 1, 2)
  factory.advance(1)
  expect positions(factory, first) == [4, 2, 0]
  factory.advance(100)
  expect count_at(factory, depot, ore) == 50
}

test "a slow belt doesn't hold up a fast one" {
  var factory = Factory.new()
  (merge, depot) = (factory.add_junction(), factory.add_sink())
  _ = factory.add_belt(factory.add_source(ore, 1), merge, 10, 1)
  _ = factory.add_belt(factory.add_source(coal, 1), merge, 10, 8)
  _ = factory.add_belt(merge, depot, 10, 2)
  factory.advance(12_000)
  expect count_at(factory, depot, ore) == 4497 and count_at(factory, depot, coal) == 1488
}

test "a belt that runs at capacity can't make up a tick that it loses at a junction" {
  var factory = Factory.new()
  (merge, depot) = (factory.add_junction(), factory.add_sink())
  for (item, pace) in [(ore, u16(2)), (coal, u16(3))] {
    _ = factory.add_belt(factory.add_source(item, pace), merge, 5, pace)
  }

  _ = factory.add_belt(merge, depot, 5, 1)
  factory.advance(6000)
  before = (count_at(factory, depot, ore), count_at(factory, depot, coal))
  factory.advance(6000)
  expect (count_at(factory, depot, ore), count_at(factory, depot, coal))
    == (before.0 + 2000, before.1 + 2000)
}

test "an item on a fast belt runs into the back of the one that has just crossed to a slow belt" {
  var factory = Factory.new()
  joint = factory.add_junction()
  fast = feed(edit factory, ore, joint, pace: 1)
  slow = factory.add_belt(joint, factory.add_sink(), 3, 8)
  factory.advance(5)

  // One is at the very end of the fast belt, and only an eighth of the other has left it.
  expect positions(factory, fast)[0] == 3 and positions(factory, slow) == [1]
}

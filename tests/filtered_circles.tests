// Full circles whose belts have filters, or are for overflow.

import ../belts { Factory }
import ../src/items { Item }
import ../src/layout { BeltId }
import ./support/helpers { coal, count_at, lay, link, load_of, ore, packed, positions, sand }
import ./support/samples { CoalLoop }

// Runs on, and returns how many items came onto each belt.
fn arrivals(edit factory: Factory, belts: [BeltId], ticks: Int) -> List<Int> {
  var counts = belts.map(_ => 0)
  for _ in 0..ticks {
    factory.advance(1)
    for at, belt in belts { counts[at] += Int(positions(factory, belt).has(0)) }
  }

  counts
}

test "a full loop moves past an exit that refuses its items, and nothing joins until one leaves" {
  var CoalLoop { factory, junctions, belts, .. } = CoalLoop()
  _ = lay(edit factory, factory.add_source(ore, 4), junctions[1])
  for _ in 0..1000 {
    before = belts.map(belt => positions(factory, belt))
    factory.advance(1)
    for at, belt in belts {
      expect positions(factory, belt) != before[at]
      expect load_of(factory, belt) == List.filled(5, coal)
    }
  }

  _ = lay(edit factory, junctions[2], factory.add_sink(), :only([coal]))
  factory.advance(1000)
  expect factory.totals(ore).used >= 200
}

test "a circle that a filter stops stands, and its exit stays open" {
  var CoalLoop { factory, junctions, belts, .. } = CoalLoop()
  factory.set_filter(belts[2], :all_but([coal]))
  expect arrivals(edit factory, belts, 1000)[2] == 0
  for belt in belts { expect positions(factory, belt) == [10, 8, 6, 4, 2] }

  depot = factory.add_sink()
  exit = lay(edit factory, junctions[2], depot)
  factory.advance(1)
  expect load_of(factory, exit) == [coal]
  factory.advance(999)
  expect count_at(factory, depot, coal) == 495 and load_of(factory, belts[2]).is_empty()
}

test "a circle that a filter stops is never overdue, so a line that crosses it loses nothing" {
  var factory = Factory.new()
  crossing = factory.add_junction()
  stopped = link(edit factory, (crossing, crossing), [coal, coal], :only([]))
  _ = factory.add_belt(factory.add_source(ore, 1), crossing, 2, 1)
  out = factory.add_belt(crossing, factory.add_sink(), 2, 1)
  factory.set_filter(out, :only([ore]))
  factory.advance(2)
  expect arrivals(edit factory, [stopped, out], 200) == [0, 200]
}

test "a line that keeps a full circle's junction busy leaves it moving only when it's overdue" {
  var factory = Factory.new()
  (a, b) = (factory.add_junction(), factory.add_junction())
  circle = [lay(edit factory, a, b), lay(edit factory, b, a)]
  ramp = lay(edit factory, factory.add_source(coal, 1), a)
  factory.advance(200)
  _ = factory.dismantle_belt(ramp)
  _ = factory.add_belt(factory.add_source(ore, 1), a, 5, 1)
  out = factory.add_belt(a, factory.add_sink(), 5, 1)
  factory.set_filter(out, :only([ore]))
  factory.advance(1000)
  expect arrivals(edit factory, [circle[0], out], 6000) == [96, 6000 - 96]
}

test "a circle beside a shut belt still goes round each time that it's overdue" {
  var factory = Factory.new()
  (a, b) = (factory.add_junction(), factory.add_junction())
  belts = [(a, b), (b, a), (a, b)].map(((start, end)) => lay(edit factory, start, end))
  ramp = lay(edit factory, factory.add_source(coal, 1), a)
  factory.advance(200)
  _ = factory.dismantle_belt(ramp)
  factory.set_filter(belts[2], :only([]))
  _ = factory.add_belt(factory.add_source(ore, 1), a, 5, 1)
  depot = factory.add_sink()
  factory.set_filter(factory.add_belt(a, depot, 5, 1), :only([ore]))
  factory.advance(1000)

  sunk_before = count_at(factory, depot, ore)
  var moved_at = List<Int>()
  for tick in 0..6300 {
    factory.advance(1)
    if positions(factory, belts[0]).has(0) { moved_at.push(tick) }
    expect positions(factory, belts[2]) == [10, 8, 6, 4, 2]
    expect load_of(factory, belts[2]) == List.filled(5, coal)
  }

  expect moved_at == List.filled_by(100, round => moved_at[0] + 63 * round)
  expect count_at(factory, depot, ore) - sunk_before == 6200
}

test "going round pays no heed to overflow" {
  var CoalLoop { factory, junctions, belts, .. } = CoalLoop()

  // This takes one item, and then has no room though it isn't full.
  slow = factory.add_belt(junctions[2], none, 2, 1000)
  factory.advance(20)
  factory.set_overflow(belts[2], true)
  expect arrivals(edit factory, belts + [slow], 100) == [50, 50, 50, 0]
}

test "a circle goes on at full speed past a shortcut that refuses its items" {
  var CoalLoop { factory, junctions, belts, .. } = CoalLoop()
  shortcut = link(edit factory, (junctions[each(0..3)], junctions[1]), [coal], :only([ore]))
  expect arrivals(edit factory, belts + [shortcut], 400) == [200, 200, 200, 0]
}

test "a circle for ore and a circle for coal take turns at the junction that they share" {
  var factory = Factory.new()
  junctions = List.filled_by(3, _ => factory.add_junction())
  shared = junctions[each(0..3)]
  var belts = List<BeltId>()
  for at, far in junctions.filter(junction => junction != shared) {
    item = [ore, coal][at]
    for ends in [(shared, far), (far, shared)] {
      belts.push(link(edit factory, ends, [item], :only([item])))
    }
  }

  expect arrivals(edit factory, belts, 100) == [50, 50, 50, 50]
}

test "two lanes that share every junction take turns, whichever belts were connected first" {
  var factory = Factory.new()
  (a, b) = (factory.add_junction(), factory.add_junction())
  var belts = List<BeltId>()
  for (ends, item) in [((a, b), ore), ((a, b), coal), ((b, a), coal), ((b, a), ore)] {
    belts.push(link(edit factory, ends, [item], :only([item])))
  }

  expect arrivals(edit factory, belts, 100) == [50, 50, 50, 50]
}

test "a figure of eight stands, and doesn't stop a longer circle that shares one of its belts" {
  var factory = Factory.new()
  [a, b, c, d] = List.filled_by(4, _ => factory.add_junction()) else panic("there are four")
  shared = link(edit factory, (a, b), [ore])
  spur = link(edit factory, (b, b), [sand], :only([ore]))
  back = link(edit factory, (b, a), [ore], :only([sand]))
  expect arrivals(edit factory, [shared, spur, back], 100) == [0, 0, 0]

  var circle: List<BeltId> = [shared]
  for ends in [(b, c), (c, d), (d, a)] {
    circle.push(link(edit factory, ends, [ore], :only([ore])))
  }

  expect arrivals(edit factory, circle + [spur, back], 100) == [100, 100, 100, 100, 0, 0]
}

test "a packed line doesn't overflow because a stopped belt leads back to its start" {
  var factory = Factory.new()
  (a, b) = (factory.add_junction(), factory.add_junction())
  (split, joint) = each((a, b), (b, a))
  _ = link(edit factory, (joint, split), [coal], :only([]))
  _ = factory.add_belt(factory.add_source(ore, 1), split, 2, 1)
  (line, spare) = (factory.add_belt(split, joint, 2, 1), factory.add_belt(split, none, 9, 1))
  _ = factory.add_belt(joint, factory.add_sink(), 2, 1)
  for belt in [line, spare] { factory.set_filter(belt, :only([ore])) }
  factory.set_overflow(spare, true)
  factory.advance(2)
  expect arrivals(edit factory, [line, spare], 100) == [100, 0]
}

test "two lanes that swap their items go round, and cross both junctions twice" {
  var factory = Factory.new()
  (a, b) = (factory.add_junction(), factory.add_junction())
  var belts = List<BeltId>()
  for at, ends in [(a, b), (b, a), (a, b), (b, a)] {
    belts.push(
      link(
        edit factory,
        ends,
        [Item(u32(at))],
        :only(if at == 0 { [] } else { [Item(u32(at - 1))] }),
      )
    )
  }

  // The first belt's other way round crosses each junction once, but it's longer.
  var last = b
  for next in [factory.add_junction(), factory.add_junction(), factory.add_junction(), a] {
    belts.push(link(edit factory, (last, next), [Item(9)], :only([Item(0), Item(9)])))
    last = next
  }

  factory.set_filter(belts[0], :only([Item(0), Item(3), Item(9)]))
  expect arrivals(edit factory, belts, 1) == [1, 1, 1, 1, 0, 0, 0, 0]
  expect belts[..4].flat_map(belt => load_of(factory, belt)) == [Item(3), Item(0), Item(1), Item(2)]
}

test "three items cross each junction at once, if a tangle's only way round needs them to" {
  var factory = Factory.new()
  (a, b) = (factory.add_junction(), factory.add_junction())
  kinds = List.filled_by(6, at => Item(u32(at)))
  belts = kinds.map(item => packed(edit factory, [item], 1))
  behind = List.filled_by(6, at => kinds[(at + 5) % 6])
  for at, belt in belts {
    (start, end) = if at % 2 == 0 { (a, b) } else { (b, a) }
    factory.reconnect(belt, start, end)
    factory.set_filter(belt, :only([behind[at]]))
  }

  for ticks in [1, 1000] {
    factory.advance(u32(ticks))
    expect belts.flat_map(belt => load_of(factory, belt)) == behind
  }
}

test "a figure of eight whose loops meet nowhere else stands" {
  var factory = Factory.new()
  shared = factory.add_junction()
  var belts = List<BeltId>()
  for (own, other) in [(ore, coal), (coal, ore)] {
    far = factory.add_junction()
    for ends in [(shared, far), (far, shared)] {
      belts.push(link(edit factory, ends, [own], :only([if ends.0 == far { own } else { other }])))
    }
  }

  expect arrivals(edit factory, belts, 100) == [0, 0, 0, 0]
}

// Sources of ore and coal join a loop of 12 belts at every junction but one. Each kind has an exit
// there, and a shortcut to it is full and shut.
test "a loop whose belts allow all its items stands for at most 32 paces, and all can join it" {
  set_time_limit(120s)
  var factory = Factory.new()
  junctions = List.filled_by(12, _ => factory.add_junction())
  _ = link(edit factory, (junctions[5], junctions[0]), [sand], :only([]))
  belts = List.filled_by(12, at => {
    lay(edit factory, junctions[at], junctions[(at + 1) % 12], :only([ore, coal]))
  })

  ramps = List.filled_by(11, at => {
    lay(edit factory, factory.add_source([ore, coal][at % 2], 1), junctions[at + 1])
  })

  factory.advance(200)
  for item in [ore, coal] {
    _ = lay(edit factory, junctions[0], factory.add_sink(), :only([item]))
  }

  var joined = ramps.map(_ => 0)
  for _ in 0..100 {
    counts = arrivals(edit factory, belts + ramps, 65)
    for at, belt in belts { expect counts[at] > 0 or load_of(factory, belt).size < 5 }
    for at, edit count in joined { count += counts[12 + at] }
  }

  expect joined.all(count => count > 0)
}

import ../belts { Factory }
import ../src/questions { Cause }
import ../src/trace { Holdup }
import ./support/helpers { coal, feed, iron, ore, recipe, sand, slag, smelting }
import ./support/verdicts { lasting, passing, stall_of, verdict }

test "a working machine has no stall, and other stations aren't asked" {
  var factory = Factory.new()
  expect stall_of(edit factory, factory.add_machine(recipe([], [], 5))) is none
  expect factory.why_idle(factory.add_sink()) fails :not_a_machine(_)
}

test "a shortage is traced through a junction and a machine to a cut belt" {
  var factory = Factory.new()
  furnace = factory.add_machine(smelting())
  forge = factory.add_machine(recipe([(iron, 1)], [], 5))
  joint = factory.add_junction()
  _ = feed(edit factory, ore, furnace)
  cut = factory.add_belt(none, furnace, 3, 2)
  _ = factory.add_belt(none, joint, 3, 2)
  (a, b) = (factory.add_belt(furnace, joint, 3, 2), factory.add_belt(joint, forge, 3, 2))
  expect stall_of(edit factory, forge) == lasting(
    [:short(forge, iron), :upstream(b), :upstream(a), :short(furnace, coal), :upstream(cut)],
    :loose_start(cut),
  )
}

test "a belt that's backed up with one ingredient isn't blamed for another" {
  var factory = Factory.new()
  furnace = factory.add_machine(smelting())
  _ = feed(edit factory, ore, furnace)
  expect stall_of(edit factory, furnace)
    == lasting([:short(furnace, coal)], :no_supplier(furnace, coal))
}

test "an ingredient that's missing for good is reported before one that's late" {
  var factory = Factory.new()
  furnace = factory.add_machine(smelting())
  _ = factory.add_belt(factory.add_source(ore, 1000), furnace, 1, 1)
  joint = factory.add_junction()
  belt = factory.add_belt(joint, furnace, 1, 1)
  _ = feed(edit factory, coal, factory.add_sink())
  expect stall_of(edit factory, furnace)
    == lasting([:short(furnace, coal), :upstream(belt)], :no_input(joint))
}

test "a mixed belt can be clogged by a stray item or by too much of one" {
  stray = each(sand, ore)
  var factory = Factory.new()
  furnace = factory.add_machine(smelting())
  _ = feed(edit factory, ore, furnace)
  factory.advance(20)
  belt = feed(edit factory, stray, furnace)
  factory.advance(1)
  factory.reconnect(belt, factory.add_source(coal, 1), furnace)
  cause: Cause = if stray == sand { :wrong_item(belt, sand) } else { :surplus(belt, ore) }
  expect stall_of(edit factory, furnace) == lasting([:short(furnace, coal), :upstream(belt)], cause)
}

test "a blockage is traced through the machine that it backs up from" {
  var factory = Factory.new()
  pit = factory.add_machine(recipe([], [(ore, 1)], 1))
  mill = factory.add_machine(recipe([(ore, 1)], [(sand, 1)], 1))
  first = factory.add_belt(pit, mill, 3, 2)
  chain: List<Holdup> = [:blocked(pit), :downstream(first), :blocked(mill)]
  expect stall_of(edit factory, pit) == lasting(chain, :no_output(mill))

  second = factory.add_belt(mill, none, 3, 2)
  expect stall_of(edit factory, pit) == lasting(chain + [:downstream(second)], :loose_end(second))

  factory.reconnect(second, mill, factory.add_machine(smelting()))
  expect stall_of(edit factory, pit)?.cause == :wrong_item(second, sand)
}

test "a blockage can come from a shortage downstream" {
  var factory = Factory.new()
  pit = factory.add_machine(recipe([], [(ore, 1)], 1))
  furnace = factory.add_machine(smelting())
  belt = factory.add_belt(pit, furnace, 3, 2)
  expect stall_of(edit factory, pit) == lasting(
    [:blocked(pit), :downstream(belt), :short(furnace, coal)],
    :no_supplier(furnace, coal),
  )
}

test "a full circle that's still moving blocks the machine that feeds it" {
  var factory = Factory.new()
  pit = factory.add_machine(recipe([], [(ore, 1)], 1))
  joint = factory.add_junction()
  (ramp, circle) = (factory.add_belt(pit, joint, 3, 2), factory.add_belt(joint, joint, 5, 2))
  expect stall_of(edit factory, pit)
    == lasting([:blocked(pit), :downstream(ramp), :downstream(circle)], :full_circle(circle))
}

test "two machines that wait for each other are a deadlock" {
  var factory = Factory.new()
  a = factory.add_machine(recipe([(slag, 1)], [(sand, 1)], 1))
  b = factory.add_machine(recipe([(sand, 1)], [(slag, 1)], 1))
  (there, back) = (factory.add_belt(a, b, 3, 2), factory.add_belt(b, a, 3, 2))
  expect stall_of(edit factory, a)
    == lasting([:short(a, slag), :upstream(back), :short(b, sand), :upstream(there)], :deadlock(a))
}

test "machines that share a line are a deadlock with a short chain" {
  var factory = Factory.new()
  hub = factory.add_junction()
  machines = List.filled_by(9, _ => factory.add_machine(recipe([(ore, 1)], [(ore, 1)], 1)))
  for machine in machines {
    _ = factory.add_belt(hub, machine, 1, 1)
    _ = factory.add_belt(machine, hub, 1, 1)
  }

  stall = stall_of(edit factory, machines[8]) else panic("it has no ore")
  expect stall.cause == :deadlock(machines[0]) and stall.chain.size == 6
}

test "a shortage on a bus is traced to its head, and not through every machine on it" {
  var factory = Factory.new()
  furnace = factory.add_machine(recipe([(ore, 1)], [(iron, 1)], 1))
  forges = List.filled_by(9, _ => factory.add_machine(recipe([(iron, 1)], [(iron, 1)], 1)))
  var bus = furnace
  for forge in forges {
    (split, merge) = (factory.add_junction(), factory.add_junction())
    for (start, end) in [(bus, split), (split, forge), (split, merge), (forge, merge)] {
      _ = factory.add_belt(start, end, 1, 1)
    }

    bus = merge
  }

  stall = stall_of(edit factory, forges[8]) else panic("it has no iron")
  expect stall.cause == :no_supplier(furnace, ore)
  expect stall.chain.filter(link => link is :short(_, _))
    == [:short(forges[8], iron), :short(forges[7], iron), :short(furnace, ore)]
}

test "a machine that feeds itself is traced to its outside supply" {
  var factory = Factory.new()
  breeder = factory.add_machine(recipe([(ore, 1)], [(ore, 2)], 1))
  _ = factory.add_belt(breeder, breeder, 1, 1)
  expect stall_of(edit factory, breeder)?.cause == :deadlock(breeder)
  outside = factory.add_belt(none, breeder, 1, 1)
  expect stall_of(edit factory, breeder)?.cause == :loose_start(outside)
}

test "a slow supply isn't lasting, even beside a cut one" {
  var factory = Factory.new()
  mill = factory.add_machine(recipe([(ore, 1)], [], 1))
  mine = factory.add_source(ore, 500)
  _ = factory.add_belt(none, mill, 3, 2)
  belt = factory.add_belt(mine, mill, 100, 2)
  chain: List<Holdup> = [:short(mill, ore), :upstream(belt)]
  expect stall_of(edit factory, mill) == passing(chain, :slow_source(mine))
  expect stall_of(edit factory, mill) == passing(chain, :on_its_way(belt, ore))
}

test "a slow machine or belt downstream isn't lasting" {
  var factory = Factory.new()
  pit = factory.add_machine(recipe([], [(ore, 1)], 1))
  mill = factory.add_machine(recipe([(ore, 1)], [], 1000))
  belt = factory.add_belt(pit, mill, 3, 50)
  chain: List<Holdup> = [:blocked(pit), :downstream(belt)]
  expect stall_of(edit factory, pit) == passing(chain, :busy_machine(mill))
  factory.reconnect(belt, pit, factory.add_sink())
  expect stall_of(edit factory, pit) == passing(chain, :draining(belt))
}

test "a machine that's waiting to unload is stopped for good if an ingredient can't come" {
  var factory = Factory.new()
  mill = factory.add_machine(recipe([(ore, 1)], [(sand, 1)], 1))
  supply = factory.add_belt(factory.add_source(ore, 10), mill, 1, 1)
  factory.advance(15)
  factory.reconnect(supply, none, mill)
  _ = factory.add_belt(mill, factory.add_sink(), 5, 2)

  // It has made two batches, so it's blocked until the next tick.
  expect factory.machine_state(mill).unsent.size == 2
  expect verdict(factory, mill)
    == lasting([:short(mill, ore), :upstream(supply)], :loose_start(supply))
}

test "an ingredient is on its way only if the machine has room for all that's ahead of it" {
  ahead = each(4, 5)
  var factory = Factory.new()
  furnace = factory.add_machine(smelting())
  belt = factory.add_belt(factory.add_source(ore, 1), furnace, 20, 1)
  factory.advance(u32(ahead))
  factory.reconnect(belt, factory.add_source(coal, 1), furnace)
  factory.advance(1)
  stall = verdict(factory, furnace) else panic("nothing has arrived")
  expect stall.cause == if ahead == 4 { :on_its_way(belt, coal) } else { :surplus(belt, ore) }
  factory.advance(100)
  expect factory.totals(iron).made == if ahead == 4 { 2 } else { 0 }
}

test "a product that a stopped machine still holds is on its way" {
  var factory = Factory.new()
  mill = factory.add_machine(recipe([(ore, 1)], [(sand, 1)], 1))
  kiln = factory.add_machine(recipe([(sand, 1)], [], 5))
  supply = factory.add_belt(factory.add_source(ore, 100), mill, 1, 1)
  factory.advance(10)
  _ = factory.dismantle_belt(supply)
  belt = factory.add_belt(mill, kiln, 3, 2)
  expect verdict(factory, kiln)
    == passing([:short(kiln, sand), :upstream(belt)], :busy_machine(mill))
  expect stall_of(edit factory, kiln)?.cause == :no_supplier(mill, ore)
}

test "a source of something else is no supplier" {
  var factory = Factory.new()
  stove = factory.add_machine(recipe([(coal, 1)], [], 1))
  _ = factory.add_belt(factory.add_source(each(ore, sand), 1), stove, 3, 2)
  expect verdict(factory, stove) == lasting([:short(stove, coal)], :no_supplier(stove, coal))
}

test "a blockage isn't lasting while the machine downstream has room for one more" {
  var factory = Factory.new()
  pit = factory.add_machine(recipe([], [(coal, 1)], 1))
  furnace = factory.add_machine(smelting())
  belt = factory.add_belt(pit, furnace, 1, 50)
  factory.advance(60)
  expect verdict(factory, pit) == passing([:blocked(pit), :downstream(belt)], :draining(belt))
  expect stall_of(edit factory, pit)?.cause == :no_supplier(furnace, ore)
}

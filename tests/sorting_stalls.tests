// Why a machine is idle, where belts have filters or are for overflow.

import random
import ../belts { Factory }
import ../src/items { Stack }
import ../src/trace { Holdup }
import ./support/helpers {
  add_user, coal, gas, iron, lay, link, load_of, oil, ore, recipe, sand, smelting,
}
import ./support/samples { CoalLoop, Refinery, Sorter }
import ./support/verdicts { lasting, passing, stall_of, verdict }

test "a filter that keeps out an ingredient is the cause, after saving and loading too" {
  var factory = Factory.new()
  furnace = add_user(edit factory, ore, 2)
  belt = lay(edit factory, factory.add_source(ore, 2), furnace)
  factory.advance(100)
  factory.set_filter(belt, :only([coal]))
  factory.advance(100)
  expect verdict(factory, furnace)
    == lasting([:short(furnace, ore), :upstream(belt)], :filtered_out(belt, ore))

  loaded = Factory.load(factory.save())
  expect loaded.filter_of(belt) == :only([coal])
  expect loaded.why_idle(furnace) == factory.why_idle(furnace)
}

test "a filter isn't blamed for an item that wouldn't have come anyway" {
  var factory = Factory.new()
  furnace = factory.add_machine(smelting())
  _ = lay(edit factory, each(none, some(factory.add_source(ore, 1))), furnace, :only([ore]))
  _ = lay(edit factory, factory.add_source(ore, 1), furnace)
  expect stall_of(edit factory, furnace)
    == lasting([:short(furnace, coal)], :no_supplier(furnace, coal))

  cut = lay(edit factory, none, furnace)
  expect verdict(factory, furnace)?.cause == :loose_start(cut)
}

test "of two filters in a row, the one that the item comes to first is blamed" {
  var factory = Factory.new()
  (joint, furnace) = (factory.add_junction(), add_user(edit factory, ore, 2))
  far = lay(edit factory, factory.add_source(ore, 1), joint, :only([]))
  near = lay(edit factory, joint, furnace, :all_but([ore]))
  expect verdict(factory, furnace)
    == lasting([:short(furnace, ore), :upstream(near), :upstream(far)], :filtered_out(far, ore))
}

test "a filter is still the cause once what it lets through has backed up" {
  var factory = Factory.new()
  (merge, joint) = (factory.add_junction(), factory.add_junction())
  furnace = factory.add_machine(smelting())
  for item in [ore, coal] { _ = lay(edit factory, factory.add_source(item, 1), merge) }
  belts = [lay(edit factory, merge, joint), lay(edit factory, joint, furnace)]
  belt = belts[each(0, 1)]
  factory.set_filter(belt, :only([coal]))
  expect stall_of(edit factory, furnace)?.cause == :filtered_out(belt, ore)
}

test "a filter isn't blamed if the item has another belt from the same stopped machine" {
  var factory = Factory.new()
  refinery = factory.add_machine(recipe([(sand, 1)], [(gas, 1), (oil, 1)], 1))
  plant = factory.add_machine(recipe([(gas, 1), (oil, 1)], [(sand, 1)], 1))
  for item in [oil, gas] { _ = lay(edit factory, refinery, plant, :only([item])) }
  expect verdict(factory, plant)?.cause == :no_supplier(refinery, sand)
  _ = lay(edit factory, plant, refinery)
  for machine in [plant, refinery] {
    expect verdict(factory, machine)?.cause == :deadlock(machine)
  }

  outside = lay(edit factory, factory.add_source(sand, 1), refinery, :only([]))
  expect verdict(factory, plant)?.cause == :filtered_out(outside, sand)
}

test "a machine's own cut belt is named ahead of the filter on its other belt" {
  var factory = Factory.new()
  refinery = factory.add_machine(recipe([], [(gas, 1), (oil, 1)], 4))
  plant = factory.add_machine(recipe([(gas, 1), (oil, 1)], [], 4))
  belts = Map.of(
    each([gas, oil], [oil, gas]),
    item => (item, lay(edit factory, refinery, plant, :only([item]))),
  )
  factory.advance(1000)
  factory.reconnect(belts[gas], none, plant)
  factory.advance(1000)
  expect verdict(factory, plant)
    == lasting([:short(plant, gas), :upstream(belts[gas])], :loose_start(belts[gas]))
  expect factory.why_idle(plant)?.idle_ticks == 986
}

// The kinds go straight from the refinery or by some junctions, and then by a belt for each.
test "a working plant with a belt cut is sent to that belt, if it lacks what came by it" (
  seed: u64,
) {
  var rng = random.new(seed), factory = Factory.new()
  var amounts = [gas, oil, sand][..2 + rng.below(2)].map(item => (item, u32(1 + rng.below(2))))
  var last = factory.add_machine(recipe([], amounts, 12))
  for _ in 0..rng.below(3) {
    junction = factory.add_junction()
    _ = lay(edit factory, replace(edit last, junction), junction)
  }

  rng.shuffle(edit amounts)
  plant = factory.add_machine(recipe(amounts, [], 4))
  rng.shuffle(edit amounts)
  belts = amounts.map(((item, _)) => lay(edit factory, last, plant, :only([item])))
  factory.advance(u32(100 + rng.below(12)))
  expect factory.totals(gas).used > 0

  at = rng.below(belts.size)
  factory.reconnect(belts[at], none, plant)
  factory.advance(300)
  (item, count) = amounts[at]
  stall = verdict(factory, plant) else panic("it has stopped")
  is_short =
    not factory.machine_state(plant).stock.any(stack => stack.item == item and stack.count >= count)
  expect stall.is_lasting and stall.cause is not :filtered_out(_, _)
  expect stall.cause == :loose_start(belts[at]) or not is_short
}

test "a loose belt that's further away doesn't hide a wrong filter" {
  var factory = Factory.new()
  (mine, joint) = (factory.add_source(ore, 4), factory.add_junction())
  furnace = add_user(edit factory, ore, 4)
  for start in [some(mine), none] { _ = lay(edit factory, start, joint) }
  belt = lay(edit factory, joint, furnace, :only([coal]))
  factory.advance(100)
  expect verdict(factory, furnace)?.cause == :filtered_out(belt, ore)
}

test "a machine's own loose belt doesn't hide a filter on a different item further up its chain" {
  var factory = Factory.new()
  mine = factory.add_source(ore, 4)
  furnace = factory.add_machine(recipe([(ore, 1)], [(iron, 1)], 4))
  press = add_user(edit factory, iron, 4)
  ore_belt = lay(edit factory, mine, furnace, :only([coal]))
  iron_belt = lay(edit factory, furnace, press)
  _ = lay(edit factory, none, press)
  factory.advance(100)
  expect verdict(factory, press) == lasting(
    [:short(press, iron), :upstream(iron_belt), :short(furnace, ore), :upstream(ore_belt)],
    :filtered_out(ore_belt, ore),
  )
}

test "a wait isn't lasting just because an overflow belt gets nothing" {
  var factory = Factory.new()
  (mine, furnace) = (factory.add_source(ore, 2), add_user(edit factory, ore, 2))
  _ = lay(edit factory, mine, furnace, is_overflow: true)
  _ = lay(edit factory, mine, factory.add_sink())
  factory.advance(1000)
  stall = factory.why_idle(furnace) else panic("it has had no ore")
  expect not stall.is_lasting and stall.idle_ticks == 1000
}

test "a wait isn't lasting just because turns always send its kind the other way" {
  var factory = Factory.new()
  (merge, split, tap) = (factory.add_junction(), factory.add_junction(), factory.add_junction())
  (furnace, depot) = (add_user(edit factory, ore, 2), factory.add_sink())
  for item in [ore, coal] { _ = lay(edit factory, factory.add_source(item, 1), merge) }
  _ = lay(edit factory, merge, split)

  // The kinds alternate, and so do these belts, so the second gets all the coal and no ore.
  for end in [depot, tap] { _ = lay(edit factory, split, end) }
  _ = lay(edit factory, tap, furnace, :only([ore]))
  _ = lay(edit factory, tap, depot, :only([coal]))
  factory.advance(1000)
  stall = factory.why_idle(furnace) else panic("it has had no ore")
  expect not stall.is_lasting and stall.idle_ticks == 1000
}

test "a shortage of one product is traced to the blockage of another" {
  var Refinery { factory, refinery, burner, gas_belt, oil_belt } = Refinery()
  factory.reconnect(oil_belt, refinery, none)
  factory.advance(1000)
  chain: List<Holdup> = [:short(burner, gas), :upstream(gas_belt), :blocked(refinery)]
  expect verdict(factory, burner) == lasting(chain + [:downstream(oil_belt)], :loose_end(oil_belt))

  _ = factory.dismantle_belt(oil_belt)
  expect verdict(factory, burner) == lasting(chain, :no_belt_allows(refinery, oil))
}

test "ore that's stuck behind coal is traced up to the jam, and down the way that's blocked" {
  var Sorter { factory, split, mixed, ore_belt, other_belt } = Sorter()
  furnace = add_user(edit factory, ore, 4)
  factory.reconnect(ore_belt, split, furnace)
  factory.advance(1000)
  expect factory.totals(ore).used == 6 and load_of(factory, mixed).has(ore)
  chain: List<Holdup> = [:short(furnace, ore), :upstream(ore_belt), :upstream(mixed)]
  expect verdict(factory, furnace)
    == lasting(chain + [:downstream(other_belt)], :loose_end(other_belt))

  expect factory.dismantle_belt(other_belt) == List.filled(5, coal)
  expect verdict(factory, furnace) == lasting(chain, :no_belt_allows(split, coal))

  depot = factory.add_sink()
  _ = lay(edit factory, split, depot, is_overflow: true)
  expect verdict(factory, furnace) == passing(chain, :on_its_way(mixed, ore))
  factory.advance(1000)
  expect factory.totals(ore).used == 252
  expect factory.output_counts(depot) == [Stack { item: coal, count: 248 }]
}

test "a jam is traced on through the machine that causes it" {
  var Sorter { factory, split, mixed, ore_belt, other_belt } = Sorter()
  furnace = add_user(edit factory, ore, 4)
  kiln = factory.add_machine(recipe([(coal, 1), (sand, 1)], [], 1))
  factory.reconnect(ore_belt, split, furnace)
  factory.reconnect(other_belt, split, kiln)
  chain: List<Holdup> = [
    :short(furnace, ore),
    :upstream(ore_belt),
    :upstream(mixed),
    :downstream(other_belt),
  ]
  expect stall_of(edit factory, furnace)
    == lasting(chain + [:short(kiln, sand)], :no_supplier(kiln, sand))
}

test "a machine whose own surplus jams its sorter is waiting for itself" {
  var Sorter { factory, split, ore_belt, other_belt, .. } = Sorter()
  furnace = factory.add_machine(recipe([(ore, 2), (coal, 1)], [], 10))
  for belt in [ore_belt, other_belt] { factory.reconnect(belt, split, furnace) }
  expect stall_of(edit factory, furnace)?.cause == :deadlock(furnace)
}

test "a jam isn't blamed for an item that isn't behind it" {
  var factory = Factory.new()
  (split, furnace) = (factory.add_junction(), add_user(edit factory, ore, 4))
  _ = lay(edit factory, factory.add_source(coal, 1), split)
  _ = lay(edit factory, split, furnace, :only([ore]))
  expect stall_of(edit factory, furnace)
    == lasting([:short(furnace, ore)], :no_supplier(furnace, ore))
}

test "ore that can never join a full loop of coal is lacking for good, until coal can leave" {
  var CoalLoop { factory, junctions, belts, furnace, ore_exit } = CoalLoop()
  _ = lay(edit factory, factory.add_source(ore, 4), junctions[1])
  chain: List<Holdup> = [:short(furnace, ore), :upstream(ore_exit), :upstream(belts[1])]
  round = [belts[2], belts[0], belts[1]].map(belt => Holdup.downstream(belt))
  for _ in 0..1000 {
    expect verdict(factory, furnace) == lasting(chain + round, :full_circle(belts[2]))
    factory.advance(1)
  }

  _ = lay(edit factory, junctions[2], factory.add_sink(), :only([coal]))
  expect verdict(factory, furnace)?.is_lasting == false
}

test "a wait isn't lasting if a full loop will bring round an item that can leave" {
  var factory = Factory.new()
  (a, b, furnace) = (factory.add_junction(), factory.add_junction(), add_user(edit factory, ore, 4))
  _ = link(edit factory, (a, b), [coal, coal])
  _ = link(edit factory, (b, a), [coal, each(ore, sand)])
  _ = lay(edit factory, factory.add_source(ore, 1), a)
  _ = lay(edit factory, b, furnace, :only([ore]))
  _ = lay(edit factory, b, factory.add_sink(), :only([sand]))
  expect verdict(factory, furnace)?.is_lasting == false
  factory.advance(100)
  expect factory.totals(ore).used > 0
}

test "ore on a shortcut that a moving loop never feeds is stuck for good" {
  var CoalLoop { factory, junctions, furnace, .. } = CoalLoop()
  _ = link(edit factory, (junctions[0], junctions[1]), [ore], :only([ore]))
  stall = verdict(factory, furnace) else panic("it has no ore")
  expect stall.is_lasting and stall.cause is :full_circle(_)
}

test "a loop that a filter stops is traced to the junction where its item is refused" {
  var CoalLoop { factory, junctions, belts, furnace, .. } = CoalLoop()
  _ = lay(edit factory, factory.add_source(ore, 4), junctions[1])
  factory.set_filter(belts[2], :all_but([coal]))
  expect verdict(factory, furnace)?.cause == :no_belt_allows(junctions[2], coal)
}

test "machines that feed a tangle of loops work again, or are stopped for good" {
  set_time_limit(120s)
  var factory = Factory.new()
  [a, b, c] = List.filled_by(3, _ => factory.add_junction()) else panic("there are three")
  machines = [ore, coal].map(item => factory.add_machine(recipe([], [(item, 1)], 3)))
  ends = [
    (a, b),
    (b, c),
    (c, a),
    (b, a),
    (c, b),
    (machines[0], b),
    (machines[1], c),
    (a, factory.add_sink()),
  ]
  length: u32 = each(5, 1, 8)
  belts = ends.map(((start, end)) => factory.add_belt(start, end, length, 2))
  factory.set_filter(belts[1], :only([ore]))
  factory.set_filter(belts[7], :only([coal]))
  factory.advance(100_000)
  for machine in machines {
    if factory.why_idle(machine) is some(stall) {
      expect stall.is_lasting or stall.idle_ticks < 1000
    }
  }
}

test "ore never gets from one full loop to another that meets it at just one junction" {
  var CoalLoop { factory, junctions, furnace, .. } = CoalLoop()
  (shared, far) = (junctions[each(0, 1)], factory.add_junction())
  for ends in [(shared, far), (far, shared)] { _ = link(edit factory, ends, [ore, ore]) }
  stall = stall_of(edit factory, furnace) else panic("it has no ore")
  expect factory.totals(ore).used == 0 and stall.is_lasting and stall.cause is :full_circle(_)
}

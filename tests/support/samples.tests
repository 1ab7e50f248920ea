// Small factories that the tests of several files begin with.

import ../../belts { Factory }
import ../../src/layout { BeltId, StationId }
import ./helpers { add_user, coal, gas, lay, oil, ore, recipe }

pub data Refinery {
  factory: Factory,
  refinery: StationId,
  burner: StationId,
  gas_belt: BeltId,
  oil_belt: BeltId,
}

// Has run for 1,000 ticks, with its gas going to a burner and its oil to a press.
pub fn Refinery.new(has_filters: Bool = true) -> Refinery {
  var factory = Factory.new()
  refinery = factory.add_machine(recipe([], [(gas, 2), (oil, 1)], 10))
  (burner, press) = (add_user(edit factory, gas, 5), add_user(edit factory, oil, 5))
  (gas_belt, oil_belt) = (lay(edit factory, refinery, burner), lay(edit factory, refinery, press))
  if has_filters {
    factory.set_filter(gas_belt, :only([gas]))
    factory.set_filter(oil_belt, :only([oil]))
  }

  factory.advance(1000)
  Refinery { factory, refinery, burner, gas_belt, oil_belt }
}

pub data Sorter {
  factory: Factory,
  split: StationId,
  mixed: BeltId,
  ore_belt: BeltId,
  other_belt: BeltId,
}

// Merges ore and coal, and splits them again onto two belts with loose ends.
pub fn Sorter.new() -> Sorter {
  var factory = Factory.new()
  (merge, split) = (factory.add_junction(), factory.add_junction())
  for item in [ore, coal] { _ = lay(edit factory, factory.add_source(item, 4), merge) }
  mixed = lay(edit factory, merge, split)
  ore_belt = lay(edit factory, split, none, :only([ore]))
  other_belt = lay(edit factory, split, none, :all_but([ore]))
  Sorter { factory, split, mixed, ore_belt, other_belt }
}

pub data CoalLoop {
  factory: Factory,
  junctions: List<StationId>,
  belts: List<BeltId>,
  furnace: StationId,
  ore_exit: BeltId,
}

// A loop of three belts that has filled with coal, though its one exit is for only ore.
pub fn CoalLoop.new() -> CoalLoop {
  var factory = Factory.new()
  junctions = List.filled_by(3, _ => factory.add_junction())
  belts = List.filled_by(3, at => lay(edit factory, junctions[at], junctions[(at + 1) % 3]))
  _ = lay(edit factory, factory.add_source(coal, 2), junctions[0])
  furnace = add_user(edit factory, ore, 4)
  ore_exit = lay(edit factory, junctions[2], furnace, :only([ore]))
  factory.advance(200)
  CoalLoop { factory, junctions, belts, furnace, ore_exit }
}

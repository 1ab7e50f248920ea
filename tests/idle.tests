// How long a machine is said to have been idle. The referee checks this on random factories too.

import ../belts { Factory }
import ../src/layout { StationId }
import ./support/helpers { iron, ore, recipe }

fn idle_ticks(factory: Factory, machine: StationId) -> Int? {
  factory.why_idle(machine)?.idle_ticks
}

test "a stopped furnace is idle from its last work or its new recipe, whatever belts it gets" {
  var factory = Factory.new()
  furnace = factory.add_machine(recipe([], [(iron, 1)], 4))
  factory.advance(8)
  expect factory.why_idle(furnace)?.is_lasting == true and idle_ticks(factory, furnace) == 0
  factory.advance(92)
  expect idle_ticks(factory, furnace) == 92

  _ = factory.set_recipe(furnace, recipe([(ore, 1)], [(iron, 1)], 4))
  expect idle_ticks(factory, furnace) == 0
  factory.advance(5)
  expect idle_ticks(factory, furnace) == 5
  _ = factory.add_belt(none, furnace, 3, 2)
  expect idle_ticks(factory, furnace) == 5
}

test "a press with a slow supply is idle from when it was built, and then between batches" {
  var factory = Factory.new(), now: u32 = 0
  press = factory.add_machine(recipe([(ore, 1)], [], 10))
  _ = factory.add_belt(factory.add_source(ore, 40), press, 5, 2)
  times: List<(u32, Int?)> = [(10, 10), (11, none), (20, none), (21, 0), (50, 29), (51, none)]
  for (tick, idle) in times {
    factory.advance(tick - now)
    now = tick
    expect idle_ticks(factory, press) == idle
  }
}

test "a recipe that's refused doesn't reset the idle time, but the same one again does" {
  var factory = Factory.new()
  pressing = recipe([(ore, 1)], [], 10)
  press = factory.add_machine(pressing)
  factory.advance(7)
  expect factory.set_recipe(press, recipe([(ore, 1), (ore, 1)], [], 1)) fails :repeated_ingredient(
    _
  )
  expect idle_ticks(factory, press) == 7
  _ = factory.set_recipe(press, pressing)
  expect idle_ticks(factory, press) == 0
}

test "a wait that isn't lasting can be very long on a straight line, and the idle time shows it" {
  var factory = Factory.new(), next = factory.add_sink(), furnaces = List<StationId>()
  for _ in 0..20 {
    (joint, furnace) = (factory.add_junction(), factory.add_machine(recipe([], [(iron, 1)], 4)))
    _ = factory.add_belt(joint, next, 4, 4)
    _ = factory.add_belt(furnace, joint, 2, 4)
    furnaces.push(furnace)
    next = joint
  }

  factory.advance(10_000)
  stall = factory.why_idle(furnaces[19]) else panic("it's blocked")
  expect not stall.is_lasting and stall.idle_ticks > 9000
}

// Loops of machines, which are only called a deadlock if no loose belt or filter explains the stop.

import ../belts { Factory }
import ../src/items { Item }
import ../src/layout { BeltId, StationId }
import ../src/trace { Holdup }
import ./support/helpers { add_user, coal, count_at, iron, lay, ore, recipe }
import ./support/player { Player, kinds }
import ./support/verdicts { check_chain, lasting, verdict }

const gear = Item(8)

test "a furnace that gets some of its ore back is told why the rest has stopped coming" {
  var factory = Factory.new()
  mine = factory.add_source(ore, 4)
  furnace = factory.add_machine(recipe([(ore, 2)], [(iron, 1)], 4))
  press = factory.add_machine(recipe([(iron, 2)], [(gear, 1), (ore, 1)], 4))
  depot = factory.add_sink()
  (supply, iron_belt) = (lay(edit factory, mine, furnace), lay(edit factory, furnace, press))
  _ = lay(edit factory, press, furnace, :only([ore]))
  _ = lay(edit factory, press, depot, :only([gear]))
  factory.advance(1000)
  expect count_at(factory, depot, gear) == 79

  fault = each("cut", "dismantled", "filtered")
  match fault {
    "cut" => factory.reconnect(supply, none, furnace)
    "dismantled" => _ = factory.dismantle_station(mine)
    else => factory.set_filter(supply, :all_but([ore]))
  }

  factory.advance(1000)
  chain: List<Holdup> = [:short(furnace, ore), :upstream(supply)]
  told = lasting(
    chain,
    if fault == "filtered" { :filtered_out(supply, ore) } else { :loose_start(supply) },
  )

  expect verdict(factory, furnace) == told and factory.why_idle(furnace)?.idle_ticks == 965
  lead_in: List<Holdup> = [:short(press, iron), :upstream(iron_belt)]
  expect verdict(factory, press) == lasting(lead_in + chain, told.cause)
}

// Builds a furnace that makes iron from ore, and a mill that makes it back into ore.
fn add_pair(edit factory: Factory) -> (StationId, StationId) {
  furnace = factory.add_machine(recipe([(ore, 1)], [(iron, 1)], 4))
  (furnace, factory.add_machine(recipe([(iron, 1)], [(ore, 1)], 4)))
}

data Recycler {
  factory: Factory,
  furnace: StationId,
  mill: StationId,
  split: StationId,
  depot: StationId,
  exit: BeltId,
}

// Has run for 1,000 ticks, with the mill's ore shared between the furnace and a sink.
fn Recycler.new() -> Recycler {
  var factory = Factory.new()
  (mine, split) = (factory.add_source(ore, 40), factory.add_junction())
  (furnace, mill) = add_pair(edit factory)
  depot = factory.add_sink()
  for (start, end) in [(mine, furnace), (furnace, mill), (mill, split), (split, furnace)] {
    _ = lay(edit factory, start, end)
  }

  exit = lay(edit factory, split, depot)
  factory.advance(1000)
  Recycler { factory, furnace, mill, split, depot, exit }
}

test "a loop that has backed up is told of its cut exit, and works again once that's mended" {
  var Recycler { factory, furnace, mill, split, depot, exit } = Recycler()
  expect count_at(factory, depot, ore) == 23
  factory.reconnect(exit, split, none)
  factory.advance(5000)
  for machine in [furnace, mill] {
    stall = verdict(factory, machine) else panic("it's blocked")
    expect stall.is_lasting and stall.cause == :loose_end(exit)
  }

  before = count_at(factory, depot, ore)
  factory.reconnect(exit, split, depot)
  factory.advance(1000)
  expect count_at(factory, depot, ore) - before == 56
}

test "a loop that has backed up is told of a filter that shuts its exit" {
  var Recycler { factory, furnace, mill, exit, .. } = Recycler()
  factory.set_filter(exit, each(:only([]), :only([iron]), :all_but([ore])))
  factory.advance(5000)
  for machine in [furnace, mill] {
    stall = verdict(factory, machine) else panic("it's blocked")
    expect stall.cause == :filtered_out(exit, ore) and stall.chain.last() == Holdup.downstream(exit)
  }
}

test "an exit that's for another kind which comes there isn't blamed" {
  var Recycler { factory, furnace, mill, split, exit, .. } = Recycler()
  factory.set_filter(exit, :only([coal]))
  _ = lay(edit factory, factory.add_source(coal, 5000), split)
  factory.advance(4000)
  for machine in [furnace, mill] {
    expect verdict(factory, machine)?.cause == :deadlock(machine)
  }
}

test "a shut belt isn't blamed if it wouldn't take the stuck item out of the loop" {
  var Recycler { factory, furnace, mill, split, exit, .. } = Recycler()
  factory.set_filter(exit, :only([coal]))
  factory.reconnect(
    exit,
    split,
    each(none, some(furnace), some(split), some(add_user(edit factory, coal, 4))),
  )
  factory.advance(5000)
  for machine in [furnace, mill] {
    expect verdict(factory, machine)?.cause == :deadlock(machine)
  }
}

test "a loose belt only explains a loop's stop if it allows the missing item" {
  var factory = Factory.new()
  (furnace, mill) = add_pair(edit factory)
  for (start, end) in [(furnace, mill), (mill, furnace)] { _ = lay(edit factory, start, end) }
  factory.advance(100)
  machine = each(furnace, mill)
  expect verdict(factory, machine)?.cause == :deadlock(machine)
  loose = lay(edit factory, none, furnace, :only([coal]))
  expect verdict(factory, machine)?.cause == :deadlock(machine)
  factory.set_filter(loose, :all_but([]))
  expect verdict(factory, machine)?.cause == :loose_start(loose)
}

test "a machine that waits for a deadlock is told of its own loose belt, though the loop isn't" {
  var factory = Factory.new()
  (furnace, mill) = add_pair(edit factory)
  for (start, end) in [(furnace, mill), (mill, furnace)] { _ = lay(edit factory, start, end) }
  press = factory.add_machine(recipe([(iron, 1), (coal, 1)], [], 4))
  _ = lay(edit factory, furnace, press)
  loose = lay(edit factory, none, press, :only([coal]))
  factory.advance(100)
  for machine in [furnace, mill] {
    expect verdict(factory, machine)?.cause == :deadlock(machine)
  }

  expect verdict(factory, press)
    == lasting([:short(press, coal), :upstream(loose)], :loose_start(loose))
}

test "a clogged belt only explains a loop's stop once there's a supply behind it" {
  var factory = Factory.new()
  (furnace, mill) = add_pair(edit factory)
  for (start, end) in [(furnace, mill), (mill, furnace)] { _ = lay(edit factory, start, end) }
  clogged = lay(edit factory, factory.add_source(coal, 4), furnace)
  factory.advance(100)
  factory.reconnect(clogged, none, furnace)
  machine = each(furnace, mill)
  expect verdict(factory, machine)?.cause == :deadlock(machine)

  factory.reconnect(clogged, factory.add_source(ore, 4), furnace)
  stall = verdict(factory, machine) else panic("no time has passed")
  expect stall.is_lasting and stall.cause == :wrong_item(clogged, coal)
}

// Builds loops of machines from a seed, and runs them with some filters and changes.
fn stalled_loops(seed: u64) -> List<Player> {
  List.filled_by(20, number => {
    var player = Player.with_machine_loop(seed +% u64(number) *% 7919)
    player.factory.advance(u32(player.rng.below(2) * 40))
    if number % 4 < 2 { player.shut_sources() }
    if number % 2 == 0 { player = player.sorting() }
    if number % 3 == 0 { player.change() }
    player.factory.advance(u32(player.rng.below(100)))
    player
  })
}

fn deadlocked(player: Player) -> List<StationId> {
  player.machines().filter(id => player.factory.why_idle(id)?.cause is some(:deadlock(_)))
}

test "each link of a chain through a loop of machines is true" (seed: u64) {
  for player in stalled_loops(seed) {
    for machine in player.machines() {
      if player.factory.why_idle(machine) is some(stall) { check_chain(player, machine, stall) }
    }
  }
}

test "connecting every loose belt gives no hope to a machine that's told of a deadlock" (
  seed: u64,
) {
  for player in stalled_loops(seed) {
    var mended = copy player.factory
    (plenty, depot) = (mended.add_junction(), mended.add_sink())
    for item in kinds { _ = lay(edit mended, mended.add_source(item, 1), plenty) }
    for id, track in player.belts {
      mended.reconnect(id, track.start else plenty, track.end else depot)
    }

    for machine in deadlocked(player) { expect mended.why_idle(machine)?.is_lasting == true }
  }
}

test "a deadlock's missing item wouldn't come by a belt that refuses it now" (seed: u64) {
  for player in stalled_loops(seed) {
    machines = deadlocked(player)
    for id, track in player.belts {
      for item in kinds.filter(item => not track.allows(item)) {
        var mended = copy player.factory
        mended.set_filter(id, :only(kinds.filter(kind => kind == item or track.allows(kind))))
        for machine in machines {
          stall = mended.why_idle(machine) else panic("it's still idle")
          expect stall.is_lasting or wanted_along(stall.chain, id) != item
        }
      }
    }
  }
}

test "a deadlock's stuck item wouldn't leave by an exit that allows nothing now" (seed: u64) {
  for player in take stalled_loops(seed) {
    var shut = player
    shut.shut_sinks()
    shut.factory.advance(100)
    var mended = copy shut.factory
    for id, track in shut.belts {
      if track.end is some(end) and shut.stations[end] is :sink {
        mended.set_filter(id, :only(kinds))
      }
    }

    for machine in deadlocked(shut) { expect mended.why_idle(machine)?.is_lasting == true }
  }
}

// Returns the item that a chain goes up a belt for.
fn wanted_along(chain: [Holdup], belt: BeltId) -> Item? {
  at = try chain.find(:upstream(belt))
  chain[..at].filter_map(link => if link is :short(_, item) { item } else { none }).last()
}

// Compares what's said about idle machines in random factories with what then happens.

import ../src/circles { tangles }
import ../src/layout { BeltId, StationId }
import ../src/line { Rider }
import ../src/saving { Saved }
import ./support/helpers { count_at, positions }
import ./support/player { Player, kinds }
import ./support/verdicts { check_chain }

// Builds a factory, and changes it while it runs.
fn played(seed: u64) -> Player { played_on(Player.of_each_kind(seed)) }

fn played_on(take player: Player) -> Player {
  for _ in 0..player.rng.below(8) {
    player.factory.advance(u32(player.rng.below(40)))
    player.change()
  }

  player
}

test "a machine that's said to be stopped for good never works again" (seed: u64) {
  watch_stops(played(seed))
}

test "a tangle's machine that's said to be stopped for good never works again" (seed: u64) {
  watch_stops(Player.with_tangle(seed))
}

fn watch_stops(take player: Player) {
  var stopped = Set<StationId>()
  for _ in 0..150 {
    for machine in player.machines() {
      stall = player.factory.why_idle(machine)
      expect (stall is none) == player.factory.machine_state(machine).is_working
      if stall is some(found) and found.is_lasting { stopped.add(machine) }
      expect not stopped.has(machine) or stall?.is_lasting == true
    }

    player.factory.advance(1)
  }
}

// Shares shrink at each junction, so this is far longer than the smallest takes to come round.
const patience = 50_000

test "a wait that isn't lasting ends, or comes to be called lasting" (seed: u64) {
  watch_waits(played_on(Player.that_never_sorts(seed)))
}

test "a wait among filters ends or is called lasting, if each item has one way to go" (seed: u64) {
  var player = played_on(Player.that_sorts(seed))
  player.shut_second_ways()
  watch_waits(player)
}

fn watch_waits(take player: Player) {
  player.factory.advance(500)
  for machine in player.machines() {
    var waited = 0
    while player.factory.why_idle(machine)?.is_lasting == false {
      expect waited < patience
      player.factory.advance(1)
      waited += 1
    }
  }
}

test "every belt of a tangle that a trace counts on to go round does move" (seed: u64) {
  for number in 0..10 {
    var player = Player.with_tangle(seed +% u64(number) *% 7919)
    player.factory.advance(50)
    var standing = counted_on(player), waited = 0
    while not standing.is_empty() {
      expect waited < 1000
      player.factory.advance(1)
      waited += 1
      still = counted_on(player)
      standing.retain(id => still.has(id) and not positions(player.factory, id).has(0))
    }
  }
}

// Returns the belts that a trace supposes can go round as they are now.
fn counted_on(player: Player) -> List<BeltId> {
  Saved { layout, .. } = saving.decode(player.factory.save()) else panic("it was just saved")
  full = player.belts.filter((id, track) => {
    [track.start, track.end].all(
      end => end is some(station) and player.stations[station] is :junction
    ) and layout.belt(id).line.is_full()
  })

  tangles(layout, full.keys(), id => [layout.belt(id).first_item()]).flat_map(tangle => tangle)
}

test "while items leave a loop, every belt that joins it gets some on" (seed: u64) {
  var player = Player.with_loop(seed)
  for _ in 0..3 {
    player.factory.advance(500)
    for _, track in player.belts {
      start = track.start else panic("it has no loose belts")
      if player.stations[start] is :junction { continue }

      // The furnace has to make more than its tray and its belt can hold.
      var waited = 0
      goal = count_at(player.factory, start, kinds[0]) + track.length + 3
      while count_at(player.factory, start, kinds[0]) < goal {
        expect waited < patience
        player.factory.advance(10)
        waited += 10
      }
    }
  }
}

test "every belt of a loop keeps moving, whether or not items leave" (seed: u64) {
  var player = Player.with_loop(seed)
  player.factory.advance(200)
  if each(false, true) {
    labs = player.stations.filter((_, plan) => plan is :machine(work) and work.products.is_empty())
    for lab, _ in labs { _ = player.factory.dismantle_station(lab) }
  }

  player.factory.advance(500)
  for id, track in player.belts {
    ends = [track.start, track.end].filter_map(end => end)
    if not ends.all(end => player.stations[end] is :junction) { continue }
    var waited = 0
    while not positions(player.factory, id).has(0) {
      expect waited < patience
      player.factory.advance(1)
      waited += 1
    }
  }
}

test "once nothing moves, every idle machine is said to be stopped for good" (seed: u64) {
  var player = played(seed)
  player.factory.advance(500)

  // No machine or source takes as long as this, so a factory that's still for so long stays still.
  before = all_riders(player)
  for _ in 0..20 {
    player.factory.advance(1)
    if all_riders(player) != before or is_turning_over(player) { return }
  }

  for machine in player.machines() { expect player.factory.why_idle(machine)?.is_lasting == true }
}

fn all_riders(player: Player) -> List<List<Rider>> {
  player.belts.map((id, _) => player.factory.items_on(id))
}

// A packed belt that moves by one item in each tick looks the same every time.
fn is_turning_over(player: Player) -> Bool {
  all_riders(player).any(riders => riders.any(rider => rider.position == 0))
    or player.machines().any(id => player.factory.machine_state(id).is_working)
}

test "each link of a chain is true, and is connected to the next" (seed: u64) {
  var player = played(seed)
  for _ in 0..10 {
    for machine in player.machines() {
      if player.factory.why_idle(machine) is some(stall) { check_chain(player, machine, stall) }
    }

    player.factory.advance(7)
  }
}

// Loops whose exits keep taking items, so that the belts far behind them get few free places.

import random { Rng }
import ../belts { Factory }
import ../src/layout { BeltId, StationId }
import ../src/line { Rider }
import ./helpers { count_at, iron, recipe }

// `belts` has only those that run between the junctions, which all have one length.
data Ring {
  factory: Factory,
  junctions: List<StationId>,
  length: u32,
  belts: List<BeltId> = [],
  furnaces: List<StationId> = [],
  sinks: List<StationId> = [],
}

// Builds a loop with a belt for each pace.
fn Ring.new(paces: [u16], length: u32 = 4) -> Ring {
  var factory = Factory.new()
  junctions = paces.map(_ => factory.add_junction())
  var ring = Ring { factory, junctions, length }
  for at, pace in paces { ring.add_belt(at, (at + 1) % paces.size, pace) }
  ring
}

fn Ring.add_belt(edit self, start: Int, end: Int, pace: u16) {
  @belts.push(@factory.add_belt(@junctions[start], @junctions[end], @length, pace))
}

fn Ring.add_furnace(edit self, junction: Int, ticks: u32 = 4, pace: u16 = 4) {
  furnace = @factory.add_machine(recipe([], [(iron, 1)], ticks))
  _ = @factory.add_belt(furnace, @junctions[junction], 2, pace)
  @furnaces.push(furnace)
}

fn Ring.add_exit(edit self, junction: Int, pace: u16 = 4) {
  sink = @factory.add_sink()
  _ = @factory.add_belt(@junctions[junction], sink, 10, pace)
  @sinks.push(sink)
}

// Builds a loop with these exits, each a junction and a pace, and a furnace at every other
// junction. Then runs it for 50,000 ticks.
fn settled(paces: [u16], exits: [(Int, u16)], furnace_ticks: u32 = 4) -> Ring {
  var ring = Ring(paces)
  for at in 0..paces.size {
    if exits.first_where(exit => exit.0 == at) is some((_, pace)) {
      ring.add_exit(at, pace)
    } else {
      ring.add_furnace(at, furnace_ticks)
    }
  }

  ring.factory.advance(50_000)
  ring
}

fn fours(count: Size) -> List<u16> { List.filled(count, u16(4)) }

fn Ring.riders(self) -> List<List<Rider>> { @belts.map(belt => @factory.items_on(belt)) }
fn Ring.sunk(self) -> List<Int> { @sinks.map(sink => count_at(@factory, sink, iron)) }

// An item at the start has just come on, so a belt of pace 1 has moved even if it looks the same.
fn has_stood(before: [Rider], after: [Rider]) -> Bool {
  after == before and after.all(rider => rider.position > 0)
}

// The most ticks in a row that a belt stood, and what each sink took.
data Sighting { longest_stand: Int, sunk: List<Int> }

fn Ring.watch(edit self, ticks: Int = 24_000) -> Sighting {
  sunk_before = @sunk()
  var stands = @belts.map(_ => 0), longest_stand = 0, before = @riders()
  for _ in 0..ticks {
    @factory.advance(1)
    after = @riders()
    for at, edit stand in stands {
      stand = if has_stood(before[at], after[at]) { stand + 1 } else { 0 }
      longest_stand = max(longest_stand, stand)
    }

    before = after
  }

  sunk = @sunk()
  Sighting { longest_stand, sunk: List.filled_by(sunk.size, at => sunk[at] - sunk_before[at]) }
}

test "a full loop of 20 furnaces keeps moving, though its exit takes every item" {
  set_time_limit(120s)
  var ring = settled(fours(21), [(20, 4)])
  seen = ring.watch()
  expect seen.longest_stand <= 128 and seen.sunk[0] >= 5700
}

test "a full loop of 60 slow furnaces keeps moving" {
  set_time_limit(120s)
  var ring = settled(fours(61), [(60, 4)], furnace_ticks: 192)
  seen = ring.watch()
  expect seen.longest_stand <= 128 and seen.sunk[0] >= 5700
}

test "a full loop keeps moving between two exits that are out of step" {
  set_time_limit(120s)
  var ring = settled(fours(22), [(10, 4), (21, 5)])
  seen = ring.watch()
  expect seen.longest_stand <= 128 and seen.sunk[0] >= 5500 and seen.sunk[1] >= 4400
}

test "a full loop with one slow belt keeps moving" {
  set_time_limit(120s)
  var paces = fours(21)
  paces[0] = 8
  var ring = settled(paces, [(20, 4)])
  seen = ring.watch()
  expect seen.longest_stand <= 256 and seen.sunk[0] >= 5700
}

test "a loop whose belts never stand for long loses nothing at its exit" {
  set_time_limit(120s)
  var ring = settled(fours(5), [(4, 4)])
  expect ring.watch() == Sighting { longest_stand: 55, sunk: [5625] }
}

// Builds a loop of any size, paces and lengths, with furnaces and exits anywhere. Also returns its
// slowest pace.
fn any_ring(edit rng: Rng) -> (Ring, Int) {
  (size, slowest, is_even) = (1 + rng.below(14), 1 + rng.below(5), rng.below(2) == 0)
  var paces = List.filled_by(size, _ => u16(if is_even { slowest } else { 1 + rng.below(slowest) }))
  paces[rng.below(size)] = u16(slowest)
  var ring = Ring(paces, length: u32(1 + rng.below(3)))
  for _ in 0..2 * size + rng.below(40) {
    ring.add_furnace(rng.below(size), u32(1 + rng.below(8)), u16(1 + rng.below(4)))
  }

  for _ in 0..1 + rng.below(3) { ring.add_exit(rng.below(size), u16(1 + rng.below(6))) }
  (ring, slowest)
}

test "while a loop stays full, no belt stands for more than 32 times its slowest pace" (seed: u64) {
  set_time_limit(120s)
  var rng = random.new(seed)
  var (ring, slowest) = any_ring(edit rng)
  var stands = ring.belts.map(_ => 0), before = ring.riders()
  for _ in 0..120 * slowest {
    ring.factory.advance(1)
    after = ring.riders()
    is_full = after.all(riders => riders.size == ring.length)
    for at, edit stand in stands {
      stand = if is_full and has_stood(before[at], after[at]) { stand + 1 } else { 0 }
      expect stand <= 32 * slowest
    }

    before = after
  }
}

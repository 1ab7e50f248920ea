// Loops whose exits keep taking items, so that the belts far behind them get few free places.

import random { Rng }
import ../belts { Factory }
import ../src/layout { BeltId, StationId }
import ../src/line { Rider }
import ./support/helpers { count_at, iron, recipe, untimed_save }

// `belts` has only those that run between the junctions, which all have one length.
data Ring {
  factory: Factory,
  junctions: List<StationId>,
  length: u32,
  belts: List<BeltId> = [],
  furnaces: List<StationId> = [],
  sinks: List<StationId> = [],
}

// Builds a loop with a belt for each pace.
fn Ring.new(paces: [u16], length: u32 = 4) -> Ring {
  var factory = Factory.new()
  junctions = paces.map(_ => factory.add_junction())
  var ring = Ring { factory, junctions, length }
  for at, pace in paces { ring.add_belt(at, (at + 1) % paces.size, pace) }
  ring
}

fn Ring.add_belt(edit self, start: Int, end: Int, pace: u16) {
  @belts.push(@factory.add_belt(@junctions[start], @junctions[end], @length, pace))
}

fn Ring.add_furnace(edit self, junction: Int, ticks: u32 = 4, pace: u16 = 4) {
  furnace = @factory.add_machine(recipe([], [(iron, 1)], ticks))
  _ = @factory.add_belt(furnace, @junctions[junction], 2, pace)
  @furnaces.push(furnace)
}

fn Ring.add_exit(edit self, junction: Int, pace: u16 = 4) {
  sink = @factory.add_sink()
  _ = @factory.add_belt(@junctions[junction], sink, 10, pace)
  @sinks.push(sink)
}

// Builds a loop with these exits, each a junction and a pace, and a furnace at every other
// junction. Then runs it for 50,000 ticks.
fn settled(paces: [u16], exits: [(Int, u16)], furnace_ticks: u32 = 4) -> Ring {
  var ring = Ring(paces)
  for at in 0..paces.size {
    if exits.first_where(exit => exit.0 == at) is some((_, pace)) {
      ring.add_exit(at, pace)
    } else {
      ring.add_furnace(at, furnace_ticks)
    }
  }

  ring.factory.advance(50_000)
  ring
}

fn fours(count: Size) -> List<u16> { List.filled(count, u16(4)) }

fn Ring.riders(self) -> List<List<Rider>> { @belts.map(belt => @factory.items_on(belt)) }
fn Ring.sunk(self) -> List<Int> { @sinks.map(sink => count_at(@factory, sink, iron)) }

fn Ring.idle_times(self) -> List<Int?> {
  @furnaces.map(furnace => @factory.why_idle(furnace)?.idle_ticks)
}

// An item at the start has just come on, so a belt of pace 1 has moved even if it looks the same.
fn has_stood(before: [Rider], after: [Rider]) -> Bool {
  after == before and after.all(rider => rider.position > 0)
}

// The most ticks in a row that a belt stood, and what each sink took.
data Sighting { longest_stand: Int, sunk: List<Int> }

fn Ring.watch(edit self, ticks: Int = 24_000) -> Sighting {
  sunk_before = @sunk()
  var stands = @belts.map(_ => 0), longest_stand = 0, before = @riders()
  for _ in 0..ticks {
    @factory.advance(1)
    after = @riders()
    for at, edit stand in stands {
      stand = if has_stood(before[at], after[at]) { stand + 1 } else { 0 }
      longest_stand = max(longest_stand, stand)
    }

    before = after
  }

  sunk = @sunk()
  Sighting { longest_stand, sunk: List.filled_by(sunk.size, at => sunk[at] - sunk_before[at]) }
}

test "a full loop of 20 furnaces keeps moving, though its exit takes every item" {
  set_time_limit(120s)
  var ring = settled(fours(21), [(20, 4)])
  seen = ring.watch()
  expect seen.longest_stand <= 128 and seen.sunk[0] >= 5700
}

test "a full loop of 60 slow furnaces keeps moving" {
  set_time_limit(120s)
  var ring = settled(fours(61), [(60, 4)], furnace_ticks: 192)
  seen = ring.watch()
  expect seen.longest_stand <= 128 and seen.sunk[0] >= 5700
}

test "a full loop keeps moving between two exits that are out of step" {
  set_time_limit(120s)
  var ring = settled(fours(22), [(10, 4), (21, 5)])
  seen = ring.watch()
  expect seen.longest_stand <= 128 and seen.sunk[0] >= 5500 and seen.sunk[1] >= 4400
}

test "a full loop with one slow belt keeps moving" {
  set_time_limit(120s)
  var paces = fours(21)
  paces[0] = 8
  var ring = settled(paces, [(20, 4)])
  seen = ring.watch()
  expect seen.longest_stand <= 256 and seen.sunk[0] >= 5700
}

test "a loop whose belts never stand for long loses nothing at its exit" {
  set_time_limit(120s)
  var ring = settled(fours(5), [(4, 4)])
  expect ring.watch() == Sighting { longest_stand: 55, sunk: [5625] }
}

// Builds a loop of any size, paces and lengths, with furnaces and exits anywhere. Also returns its
// slowest pace.
fn any_ring(edit rng: Rng) -> (Ring, Int) {
  (size, slowest, is_even) = (1 + rng.below(14), 1 + rng.below(5), rng.below(2) == 0)
  var paces = List.filled_by(size, _ => u16(if is_even { slowest } else { 1 + rng.below(slowest) }))
  paces[rng.below(size)] = u16(slowest)
  var ring = Ring(paces, length: u32(1 + rng.below(3)))
  for _ in 0..2 * size + rng.below(40) {
    ring.add_furnace(rng.below(size), u32(1 + rng.below(8)), u16(1 + rng.below(4)))
  }

  for _ in 0..1 + rng.below(3) { ring.add_exit(rng.below(size), u16(1 + rng.below(6))) }
  (ring, slowest)
}

test "while a loop stays full, no belt stands for more than 32 times its slowest pace" (seed: u64) {
  set_time_limit(120s)
  var rng = random.new(seed)
  var (ring, slowest) = any_ring(edit rng)
  var stands = ring.belts.map(_ => 0), before = ring.riders()
  for _ in 0..120 * slowest {
    ring.factory.advance(1)
    after = ring.riders()
    is_full = after.all(riders => riders.size == ring.length)
    for at, edit stand in stands {
      stand = if is_full and has_stood(before[at], after[at]) { stand + 1 } else { 0 }
      expect stand <= 32 * slowest
    }

    before = after
  }
}

// This is settled(fours(21), [(20, 4)]) as the second version saved it, with its first belt stuck.
const second_version_save: [u8] = embed "second_version_long_loop.save"

// Runs on until the first belt moves, and returns how long it stood until then.
fn Ring.first_stand(edit self) -> Int {
  var stand = 0
  loop {
    before = @factory.items_on(@belts[0])
    @factory.advance(1)
    if not has_stood(before, @factory.items_on(@belts[0])) { return stand }
    stand += 1
    expect stand < 10_000
  }
}

test "a belt that's standing in an older save is counted from the loading" {
  var ring = Ring { ..Ring(fours(21)), factory: Factory.load(second_version_save) }
  expect 120 <= ring.first_stand() <= 124
}

test "a furnace that's idle in an older save is counted from the loading" {
  var ring = Ring(fours(21))
  ring.add_furnace(0)
  ring.factory = Factory.load(second_version_save)
  expect ring.idle_times() == [0]
  ring.factory.advance(300)
  expect ring.idle_times() == [300]
}

test "a loop that's saved and loaded every 50 ticks has the same positions and idle times" {
  set_time_limit(120s)
  var ring = settled(fours(21), [(20, 4)])
  var twin = copy ring
  for tick in 1..=24_000 {
    ring.factory.advance(1)
    twin.factory.advance(1)
    expect twin.riders() == ring.riders()
    if tick % 50 == 0 {
      twin.factory = Factory.load(twin.factory.save())
      expect twin.idle_times() == ring.idle_times()
    }
  }

  stall = twin.factory.why_idle(twin.furnaces[0]) else panic("it's blocked")
  expect not stall.is_lasting and stall.idle_ticks > 70_000
}

test "a circle goes round as soon as it's full, if one of its belts has already stood too long" {
  var ring = settled(fours(21), [(20, 4)])
  ring.factory.reconnect(ring.belts[20], ring.junctions[20], none)
  ring.factory.advance(u32(each(1000..1004)))
  ring.factory.reconnect(ring.belts[20], ring.junctions[20], ring.junctions[0])
  expect ring.first_stand() <= 4
}

test "a circle that was passed over goes round at once when it's left alone" {
  var ring = settled(fours(21), [(20, 4)])

  // This takes turns with the first belt, and the next turn is its own.
  ring.add_belt(0, 1, 4)
  ring.factory.advance(20_000)
  _ = ring.first_stand()
  ring.factory.advance(140)
  _ = ring.factory.dismantle_belt(ring.belts[21])
  expect ring.first_stand() <= 4
}

// Returns what the first sink would take if no circle were ever overdue. Every 100 ticks, which is
// less than 30 paces of 4, the belts forget how long they've stood.
fn Ring.unhindered(self, ticks: Int) -> Int {
  var twin = copy self
  for _ in 0..ticks / 100 {
    twin.factory = Factory.load(untimed_save(twin.factory))
    twin.factory.advance(100)
  }

  twin.sunk()[0] - @sunk()[0]
}

test "a loop takes turns to go round with a small circle at one of its junctions" {
  set_time_limit(120s)
  var ring = Ring(fours(21))
  junction = each(0, 10, 20)
  ring.add_belt(junction, junction, each(1, 4))
  for at in 0..20 { ring.add_furnace(at) }
  ring.add_exit(20)
  ring.factory.advance(2000)
  most = ring.unhindered(2400)
  seen = ring.watch(2400)
  expect seen.longest_stand <= 2 * 128 and seen.sunk[0] * 100 >= most * 95
}

test "the exit of a busy belt that 40 circles share stays open while they take turns" {
  set_time_limit(120s)
  var ring = Ring(fours(2))
  for _ in 1..40 { ring.add_belt(1, 0, 4) }
  for _ in 0..40 { ring.add_furnace(0) }
  ring.add_furnace(1)
  ring.factory.advance(2000)
  ring.add_exit(1)
  ring.factory.advance(200)
  most = ring.unhindered(6000)
  seen = ring.watch(6000)
  expect seen.longest_stand <= 40 * 128 and seen.sunk[0] * 100 >= most * 95
}

test "a loop with any shortcuts keeps moving, and its exit stays open" (seed: u64) {
  set_time_limit(120s)
  var rng = random.new(seed)
  size = 8 + rng.below(6)
  var ring = Ring(fours(size), length: 2)
  for _ in 0..1 + rng.below(2) { ring.add_belt(rng.below(size), rng.below(size), 4) }
  for at in 0..3 * size { ring.add_furnace(at % size) }
  ring.factory.advance(100)
  ring.add_exit(rng.below(size))
  ring.factory.advance(100)
  most = ring.unhindered(800)
  seen = ring.watch(800)

  // Each shortcut may halve a circle's turns.
  expect seen.longest_stand <= 4 * 128 and seen.sunk[0] * 100 >= most * 90
}

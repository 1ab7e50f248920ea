// Loops whose exits keep taking items, so that the belts far behind them get few free places.

import random
import ../belts { Factory }
import ./support/helpers { untimed_save }
import ./support/ring { Ring, Scale, fours, has_stood, settled, short_belts }

fn idle_times(ring: Ring) -> List<Int?> {
  ring.furnaces.map(furnace => ring.factory.why_idle(furnace)?.idle_ticks)
}

test "a full loop of 20 furnaces keeps moving, though its exit takes every item" {
  set_time_limit(120s)
  var ring = settled(short_belts, fours(21), [:sink(20, 4)])
  seen = ring.watch()
  expect seen.longest_stand <= 128 and seen.sunk[0] >= 5700
}

test "a full loop of 60 slow furnaces keeps moving" {
  set_time_limit(120s)
  var ring = settled(short_belts, fours(61), [:sink(60, 4)], furnace_ticks: 192)
  seen = ring.watch()
  expect seen.longest_stand <= 128 and seen.sunk[0] >= 5700
}

test "a full loop keeps moving between two exits that are out of step" {
  set_time_limit(120s)
  var ring = settled(short_belts, fours(22), [:sink(10, 4), :sink(21, 5)])
  seen = ring.watch()
  expect seen.longest_stand <= 128 and seen.sunk[0] >= 5500 and seen.sunk[1] >= 4400
}

test "a full loop with one slow belt keeps moving" {
  set_time_limit(120s)
  var paces = fours(21)
  paces[0] = 8
  var ring = settled(short_belts, paces, [:sink(20, 4)])
  seen = ring.watch()
  expect seen.longest_stand <= 256 and seen.sunk[0] >= 5700
}

test "a loop whose belts never stand for long loses nothing at its exit" {
  set_time_limit(120s)
  var ring = settled(short_belts, fours(5), [:sink(4, 4)])
  seen = ring.watch()
  expect seen.longest_stand == 55 and seen.sunk == [5625]
}

test "while a loop stays full, no belt stands for more than 32 times its slowest pace" (seed: u64) {
  set_time_limit(120s)
  var rng = random.new(seed)
  var ring = Ring.any_crowded(edit rng)
  expect ring.watch(120 * ring.slowest_pace).longest_full_stand <= 32 * ring.slowest_pace
}

// This is settled(short_belts, fours(21), [:sink(20, 4)]) as the second version saved it, with its
// first belt stuck.
const second_version_save: [u8] = embed "second_version_long_loop.save"

// Runs on until the first belt moves, and returns how long it stood until then.
fn first_stand(edit ring: Ring) -> Int {
  var stand = 0
  loop {
    before = ring.factory.items_on(ring.belts[0])
    ring.factory.advance(1)
    if not has_stood(before, ring.factory.items_on(ring.belts[0])) { return stand }
    stand += 1
    expect stand < 10_000
  }
}

test "a belt that's standing in an older save is counted from the loading" {
  var ring = Ring { ..Ring(short_belts, fours(21)), factory: Factory.load(second_version_save) }
  expect 120 <= first_stand(edit ring) <= 124
}

test "a furnace that's idle in an older save is counted from the loading" {
  var ring = Ring(short_belts, fours(21))
  ring.add_furnace(0)
  ring.factory = Factory.load(second_version_save)
  expect idle_times(ring) == [0]
  ring.factory.advance(300)
  expect idle_times(ring) == [300]
}

test "a loop that's saved and loaded every 50 ticks has the same positions and idle times" {
  set_time_limit(120s)
  var ring = settled(short_belts, fours(21), [:sink(20, 4)])
  var twin = copy ring
  for tick in 1..=24_000 {
    ring.factory.advance(1)
    twin.factory.advance(1)
    expect twin.riders() == ring.riders()
    if tick % 50 == 0 {
      twin.factory = Factory.load(twin.factory.save())
      expect idle_times(twin) == idle_times(ring)
    }
  }

  stall = twin.factory.why_idle(twin.furnaces[0]) else panic("it's blocked")
  expect not stall.is_lasting and stall.idle_ticks > 70_000
}

test "a circle goes round as soon as it's full, if one of its belts has already stood too long" {
  var ring = settled(short_belts, fours(21), [:sink(20, 4)])
  ring.factory.reconnect(ring.belts[20], ring.junctions[20], none)
  ring.factory.advance(u32(each(1000..1004)))
  ring.factory.reconnect(ring.belts[20], ring.junctions[20], ring.junctions[0])
  expect first_stand(edit ring) <= 4
}

test "a circle that was passed over goes round at once when it's left alone" {
  var ring = settled(short_belts, fours(21), [:sink(20, 4)])

  // This takes turns with the first belt, and the next turn is its own.
  ring.add_belt(0, 1, 4)
  ring.factory.advance(20_000)
  _ = first_stand(edit ring)
  ring.factory.advance(140)
  _ = ring.factory.dismantle_belt(ring.belts[21])
  expect first_stand(edit ring) <= 4
}

// Returns what the first sink would take if no circle were ever overdue. Every 100 ticks, which is
// less than 30 paces of 4, the belts forget how long they've stood.
fn unhindered(ring: Ring, ticks: Int) -> Int {
  var twin = copy ring
  for _ in 0..ticks / 100 {
    twin.factory = Factory.load(untimed_save(twin.factory))
    twin.factory.advance(100)
  }

  twin.sunk()[0] - ring.sunk()[0]
}

test "a loop takes turns to go round with a small circle at one of its junctions" {
  set_time_limit(120s)
  var ring = Ring(short_belts, fours(21))
  junction = each(0, 10, 20)
  ring.add_belt(junction, junction, each(1, 4))
  for at in 0..20 { ring.add_furnace(at) }
  ring.add_sink(20)
  ring.factory.advance(2000)
  most = unhindered(ring, 2400)
  seen = ring.watch(2400)
  expect seen.longest_stand <= 2 * 128 and seen.sunk[0] * 100 >= most * 95
}

test "the exit of a busy belt that 40 circles share stays open while they take turns" {
  set_time_limit(120s)
  var ring = Ring(short_belts, fours(2))
  for _ in 1..40 { ring.add_belt(1, 0, 4) }
  for _ in 0..40 { ring.add_furnace(0) }
  ring.add_furnace(1)
  ring.factory.advance(2000)
  ring.add_sink(1)
  ring.factory.advance(200)
  most = unhindered(ring, 6000)
  seen = ring.watch(6000)
  expect seen.longest_stand <= 40 * 128 and seen.sunk[0] * 100 >= most * 95
}

test "a loop with any shortcuts keeps moving, and its exit stays open" (seed: u64) {
  set_time_limit(120s)
  var rng = random.new(seed)
  size = 8 + rng.below(6)
  var ring = Ring(Scale { ..short_belts, length: 2 }, fours(size))
  for _ in 0..1 + rng.below(2) { ring.add_belt(rng.below(size), rng.below(size), 4) }
  for at in 0..3 * size { ring.add_furnace(at % size) }
  ring.factory.advance(100)
  ring.add_sink(rng.below(size))
  ring.factory.advance(100)
  most = unhindered(ring, 800)
  seen = ring.watch(800)

  // Each shortcut may halve a circle's turns.
  expect seen.longest_stand <= 4 * 128 and seen.sunk[0] * 100 >= most * 90
}

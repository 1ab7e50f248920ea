// Furnaces that unload onto a loop, and share the places that its exit frees.

import random
import ../belts { Factory }
import ./support/helpers { count_at, iron, positions, recipe }
import ./support/ring { Ring, fours, long_belts, settled }

// Returns what each furnace makes in the next 24,000 ticks.
fn output(edit ring: Ring) -> List<Int> {
  before = ring.furnaces.map(furnace => count_at(ring.factory, furnace, iron))
  ring.factory.advance(24_000)
  List.filled_by(before.size, at => count_at(ring.factory, ring.furnaces[at], iron) - before[at])
}

fn is_about(counts: [Int], shares: [Int]) -> Bool {
  counts.size == shares.size and every at in 0..counts.size { (counts[at] - shares[at]).abs() <= 2 }
}

test "a furnace that's farther from the exit gets half as many places" {
  var ring = settled(long_belts, fours(3), [:lab(2, 8)])
  expect is_about(output(edit ring), [1000, 2000])
}

test "each junction of a longer loop passes half of its places back" {
  var ring = settled(long_belts, fours(5), [:lab(4, 20)])
  expect is_about(output(edit ring), [80, 160, 320, 640])
}

test "a loop whose exit keeps up is shared in the same way" {
  var ring = settled(long_belts, fours(3), [:lab(2, 4)])
  expect is_about(output(edit ring), [1500, 3000])
}

test "every furnace gets places on a loop with different paces" {
  var ring = settled(long_belts, [8, 2, 2], [:lab(2, 16)])
  counts = output(edit ring)
  expect is_about([counts.sum()], [1500]) and counts.all(count => count >= 250)
}

test "a loop is still shared after it's saved and loaded" {
  var ring = settled(long_belts, fours(3), [:lab(2, 8)])
  ring.factory = Factory.load(ring.factory.save())
  expect is_about(output(edit ring), [1000, 2000])
}

// This is the loop of the test above as the first version saved it, with one furnace starved.
const first_version_save: [u8] = embed "first_version_loop.save"

test "a starved furnace in an older save gets its share" {
  var ring = Ring.with_furnaces(fours(3))
  ring.factory = Factory.load(first_version_save)
  expect is_about(output(edit ring), [1000, 2000])
}

test "a loop with no exit keeps moving, and its furnaces are stopped for good" {
  var ring = Ring.with_furnaces(fours(3))
  ring.settle()
  expect output(edit ring) == [0, 0]
  for _ in 0..20 {
    before = ring.belts.map(belt => positions(ring.factory, belt))
    ring.factory.advance(1)
    for at, belt in ring.belts {
      expect before[at].size == 10
      expect every place, now in positions(ring.factory, belt) { now != before[at][place] }
    }
  }

  for furnace in ring.furnaces {
    stall = ring.factory.why_idle(furnace) else panic("it's blocked")
    expect stall.is_lasting and stall.cause is :full_circle(_)
  }
}

test "belts that join at one junction go round in order with the loop's" {
  var ring = Ring.with_furnaces(fours(3))
  ring.add_furnace(1)
  ring.add_lab(2, ticks: each(8, 10))
  ring.settle()
  counts = output(edit ring)
  total = counts.sum()
  expect total > 2000 and is_about(counts, [total / 5, 2 * total / 5, 2 * total / 5])
}

test "a fast belt that joins at the exit takes no more than its turn when places come in a burst" {
  var ring = Ring.with_furnaces(fours(3))
  ring.add_furnace(2, ticks: 1, pace: 1)
  ring.add_lab(2, ticks: 100, batch: each(2, 3, 5), pace: 1)
  ring.settle()
  counts = output(edit ring)
  total = counts.sum()
  expect total > 400 and is_about(counts, [total / 7, 2 * total / 7, 4 * total / 7])
}

test "a slow belt that's never had to go round doesn't hold up a fast line on its loop" {
  var ring = Ring.with_furnaces([1, 8])
  ring.add_furnace(0, ticks: 1, pace: 1)
  ring.add_lab(1, ticks: 1, pace: 1)
  ring.settle()

  // The slow belt has one tick in eight, and the furnaces have the rest.
  expect output(edit ring).sum() >= 21_000
}

test "a loop with one pace shares its places exactly, whatever its exit is like" (seed: u64) {
  set_time_limit(120s)
  var rng = random.new(seed)

  // The furnaces' belts are fast enough to have an item waiting whenever it's their turn.
  var ring =
    Ring.with_furnaces(List.filled(2 + rng.below(3), u16(1 + rng.below(8))), furnace_pace: 1)
  for _ in 0..1 + rng.below(3) {
    ring.add_furnace(rng.below(ring.junctions.size), ticks: 1, pace: 1)
  }

  batch = u32(1 + rng.below(4))
  ring.add_lab(
    ring.junctions.size - 1,
    batch * u32(8 + rng.below(16)),
    batch,
    pace: u16(1 + rng.below(8)),
  )
  ring.settle()
  counts = output(edit ring)

  // Each junction splits its places evenly, so a furnace gets as many as the loop's belt beside it,
  // and that belt's are split at the junction before.
  for furnace, at in ring.joins_at {
    for other, other_at in ring.joins_at {
      if other_at > at { continue }
      var share = counts[furnace]
      for between in reverse other_at..at {
        share /= 1 + ring.joins_at.count(join => join == between)
      }

      expect is_about([counts[other]], [share])
    }
  }

  expect counts.sum() >= 1000
}

test "where the exit takes every item, a belt's wait doubles with each furnace up to 32 paces" {
  set_time_limit(120s)
  var ring = settled(long_belts, fours(13), [:lab(12, 4)])
  expect ring.belts[..12].all(belt => positions(ring.factory, belt).size == 10)
  expect ring.watch(17_000).longest_waits[..12] == List.filled_by(12, at => min(8192 >> at, 128))
}

test "a full loop that nothing leaves moves at exactly the speed of its slowest belt" (seed: u64) {
  var rng = random.new(seed)
  var ring = Ring.any_closed(edit rng)
  ring.factory.advance(1000)
  expect ring.watch(100).longest_waits.all(wait => wait == ring.slowest_pace)
}

test "a full belt waits at most the slowest pace times each junction's inputs" (seed: u64) {
  set_time_limit(120s)
  var rng = random.new(seed)
  var ring = Ring.any_closed(edit rng)
  for _ in 0..1 + rng.below(3) {
    lab = ring.factory.add_machine(
      recipe([(iron, u32(1 + rng.below(3)))], [], u32(1 + rng.below(24)))
    )
    exit = ring.junctions[rng.below(ring.junctions.size)]
    _ = ring.factory.add_belt(exit, lab, 2, u16(1 + rng.below(8)))
  }

  var limit = ring.slowest_pace
  for at in 0..ring.junctions.size { limit *= 1 + ring.joins_at.count(join => join == at) }
  expect ring.watch(1500).longest_waits.all(wait => wait <= limit)
}

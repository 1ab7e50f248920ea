// Furnaces that unload onto a loop, and share the places that its exit frees.

import random { Rng }
import ../belts { Factory }
import ../src/layout { BeltId, StationId }
import ./support/helpers { count_at, iron, positions, recipe }

data Works {
  factory: Factory,
  junctions: List<StationId>,
  belts: List<BeltId>,
  furnaces: List<StationId> = [],
}

// Builds a loop with a belt for each pace, and a furnace at each junction but the last.
fn Works.new(paces: [u16], furnace_pace: u16 = 4) -> Works {
  var factory = Factory.new()
  junctions = paces.map(_ => factory.add_junction())
  belts = List.filled_by(paces.size, at => {
    factory.add_belt(junctions[at], junctions[(at + 1) % paces.size], 10, paces[at])
  })

  var works = Works { factory, junctions, belts }
  for at in 0..paces.size - 1 { works.add_furnace(at, furnace_pace) }
  works
}

// The furnace is as fast as its belt.
fn Works.add_furnace(edit self, junction: Int, pace: u16 = 4) {
  furnace = @factory.add_machine(recipe([], [(iron, 1)], pace))
  _ = @factory.add_belt(furnace, @junctions[junction], 5, pace)
  @furnaces.push(furnace)
}

fn Works.add_lab(edit self, ticks: u32, batch: u32 = 1, pace: u16 = 4) {
  lab = @factory.add_machine(recipe([(iron, batch)], [], ticks))
  _ = @factory.add_belt(@junctions[@junctions.size - 1], lab, 5, pace)
}

fn settled(paces: [u16], lab_ticks: u32) -> Works {
  var works = Works(paces)
  works.add_lab(lab_ticks)
  works.factory.advance(5000)
  works
}

// Returns what each furnace makes in the next 24,000 ticks.
fn Works.output(edit self) -> List<Int> {
  before = @furnaces.map(furnace => count_at(@factory, furnace, iron))
  @factory.advance(24_000)
  List.filled_by(before.size, at => count_at(@factory, @furnaces[at], iron) - before[at])
}

fn is_about(counts: [Int], shares: [Int]) -> Bool {
  counts.size == shares.size and every at in 0..counts.size { (counts[at] - shares[at]).abs() <= 2 }
}

test "a furnace that's farther from the exit gets half as many places" {
  var works = settled([4, 4, 4], 8)
  expect is_about(works.output(), [1000, 2000])
}

test "each junction of a longer loop passes half of its places back" {
  var works = settled([4, 4, 4, 4, 4], 20)
  expect is_about(works.output(), [80, 160, 320, 640])
}

test "a loop whose exit keeps up is shared in the same way" {
  var works = settled([4, 4, 4], 4)
  expect is_about(works.output(), [1500, 3000])
}

test "every furnace gets places on a loop with different paces" {
  var works = settled([8, 2, 2], 16)
  counts = works.output()
  expect is_about([counts.sum()], [1500]) and counts.all(count => count >= 250)
}

test "a loop is still shared after it's saved and loaded" {
  var works = settled([4, 4, 4], 8)
  works.factory = Factory.load(works.factory.save())
  expect is_about(works.output(), [1000, 2000])
}

// This is settled([4, 4, 4], 8) as the first version saved it, with one furnace starved.
const first_version_save: [u8] = embed "first_version_loop.save"

test "a starved furnace in an older save gets its share" {
  var works = Works([4, 4, 4])
  works.factory = Factory.load(first_version_save)
  expect is_about(works.output(), [1000, 2000])
}

test "a loop with no exit keeps moving, and its furnaces are stopped for good" {
  var works = Works([4, 4, 4])
  works.factory.advance(5000)
  expect works.output() == [0, 0]
  for _ in 0..20 {
    before = works.belts.map(belt => positions(works.factory, belt))
    works.factory.advance(1)
    for at, belt in works.belts {
      expect before[at].size == 10
      expect every place, now in positions(works.factory, belt) { now != before[at][place] }
    }
  }

  for furnace in works.furnaces {
    stall = works.factory.why_idle(furnace) else panic("it's blocked")
    expect stall.is_lasting and stall.cause is :full_circle(_)
  }
}

test "belts that join at one junction go round in order with the loop's" {
  var works = Works([4, 4, 4])
  works.add_furnace(1)
  works.add_lab(each(8, 10))
  works.factory.advance(5000)
  counts = works.output()
  total = counts.sum()
  expect total > 2000 and is_about(counts, [total / 5, 2 * total / 5, 2 * total / 5])
}

test "a fast belt that joins at the exit takes no more than its turn when places come in a burst" {
  var works = Works([4, 4, 4])
  works.add_furnace(2, pace: 1)
  works.add_lab(100, batch: each(2, 3, 5), pace: 1)
  works.factory.advance(5000)
  counts = works.output()
  total = counts.sum()
  expect total > 400 and is_about(counts, [total / 7, 2 * total / 7, 4 * total / 7])
}

test "a slow belt that's never had to go round doesn't hold up a fast line on its loop" {
  var works = Works([1, 8])
  works.add_furnace(0, pace: 1)
  works.add_lab(1, pace: 1)
  works.factory.advance(5000)

  // The slow belt has one tick in eight, and the furnaces have the rest.
  expect works.output().sum() >= 21_000
}

test "a loop with one pace shares its places exactly, whatever its exit is like" (seed: u64) {
  set_time_limit(120s)
  var rng = random.new(seed)

  // The furnaces' belts are fast enough to have an item waiting whenever it's their turn.
  var works = Works(List.filled(2 + rng.below(3), u16(1 + rng.below(8))), furnace_pace: 1)

  // This has each furnace's junction.
  var joins_at = List.filled_by(works.furnaces.size, at => at)
  for _ in 0..1 + rng.below(3) {
    at = rng.below(works.junctions.size)
    works.add_furnace(at, pace: 1)
    joins_at.push(at)
  }

  batch = u32(1 + rng.below(4))
  works.add_lab(batch * u32(8 + rng.below(16)), batch, pace: u16(1 + rng.below(8)))
  works.factory.advance(5000)
  counts = works.output()

  // Each junction splits its places evenly, so a furnace gets as many as the loop's belt beside it,
  // and that belt's are split at the junction before.
  for furnace, at in joins_at {
    for other, other_at in joins_at {
      if other_at > at { continue }
      var share = counts[furnace]
      for between in reverse other_at..at { share /= 1 + joins_at.count(join => join == between) }
      expect is_about([counts[other]], [share])
    }
  }

  expect counts.sum() >= 1000
}

// Runs on, and returns the longest that each of the loop's belts stays full with no new item.
fn Works.longest_waits(edit self, ticks: Int) -> List<Int> {
  var last_moved = @belts.map(_ => 0), longest = @belts.map(_ => 0)
  for tick in 1..=ticks {
    @factory.advance(1)
    for at, belt in @belts {
      longest[at] = max(longest[at], tick - last_moved[at])
      now = positions(@factory, belt)
      if now.size < 10 or now.has(0) { last_moved[at] = tick }
    }
  }

  longest
}

test "where the exit takes every item, a belt's wait doubles with each furnace up to 32 paces" {
  set_time_limit(120s)
  var works = settled(List.filled(13, u16(4)), 4)
  expect works.belts[..12].all(belt => positions(works.factory, belt).size == 10)
  expect works.longest_waits(17_000)[..12] == List.filled_by(12, at => min(8192 >> at, 128))
}

// Builds a loop with any paces, and furnaces anywhere. Also returns its paces, and how many
// belts end at each junction.
fn any_loop(edit rng: Rng) -> (Works, List<u16>, List<Int>) {
  size = 1 + rng.below(4)
  paces = if rng.below(2) == 0 {
    List.filled(size, u16(1 + rng.below(6)))
  } else {
    List.filled_by(size, _ => u16(1 + rng.below(6)))
  }

  var works = Works(paces, furnace_pace: u16(1 + rng.below(4)))
  var inputs = List.filled_by(size, at => if at < size - 1 { 2 } else { 1 })
  for _ in 0..1 + rng.below(3) {
    at = rng.below(size)
    works.add_furnace(at, pace: u16(1 + rng.below(4)))
    inputs[at] += 1
  }

  (works, paces, inputs)
}

test "a full loop that nothing leaves moves at exactly the speed of its slowest belt" (seed: u64) {
  var rng = random.new(seed)
  var (works, paces, _) = any_loop(edit rng)
  works.factory.advance(1000)
  expect works.longest_waits(100).all(wait => wait == paces.max())
}

test "a full belt waits at most the slowest pace times each junction's inputs" (seed: u64) {
  set_time_limit(120s)
  var rng = random.new(seed)
  var (works, paces, inputs) = any_loop(edit rng)
  for _ in 0..1 + rng.below(3) {
    lab = works.factory.add_machine(
      recipe([(iron, u32(1 + rng.below(3)))], [], u32(1 + rng.below(24)))
    )
    exit = works.junctions[rng.below(paces.size)]
    _ = works.factory.add_belt(exit, lab, 2, u16(1 + rng.below(8)))
  }

  var limit = Int(paces.max() else panic("a loop has a belt"))
  for count in inputs { limit *= count }
  expect works.longest_waits(1500).all(wait => wait <= limit)
}

// A loop of belts that furnaces unload onto, for the tests of its shares and its stands.

import random { Rng }
import ../../belts { Factory }
import ../../src/layout { BeltId, StationId }
import ../../src/line { Rider }
import ./helpers { count_at, iron, recipe }

// The length of a ring's own belts and of its furnaces', and how long it's run to settle.
pub data Scale { length: u32, ramp_length: u32, settling_ticks: u32 }

pub const long_belts = Scale { length: 10, ramp_length: 5, settling_ticks: 5000 }
pub const short_belts = Scale { length: 4, ramp_length: 2, settling_ticks: 50_000 }

// A junction is named by its place in `junctions`.
pub data Ring {
  factory: Factory,
  scale: Scale,
  junctions: List<StationId>,
  // Only the belts that run between the junctions.
  belts: List<BeltId> = [],
  slowest_pace: Int = 0,
  furnaces: List<StationId> = [],
  // Each furnace's junction.
  joins_at: List<Int> = [],
  sinks: List<StationId> = [],
}

// Builds a loop with a belt for each pace.
pub fn Ring.new(scale: Scale, paces: [u16]) -> Ring {
  var factory = Factory.new()
  junctions = paces.map(_ => factory.add_junction())
  var ring = Ring { factory, scale, junctions }
  for at, pace in paces { ring.add_belt(at, (at + 1) % paces.size, pace) }
  ring
}

// Builds a loop of long belts, with a furnace at each junction but the last. Each furnace is as
// fast as its belt.
pub fn Ring.with_furnaces(paces: [u16], furnace_pace: u16 = 4) -> Ring {
  var ring = Ring(long_belts, paces)
  for at in 0..paces.size - 1 {
    ring.add_furnace(at, ticks: furnace_pace, pace: furnace_pace)
  }

  ring
}

pub fn Ring.add_belt(edit self, start: Int, end: Int, pace: u16) {
  @belts.push(@factory.add_belt(@junctions[start], @junctions[end], @scale.length, pace))
  @slowest_pace = max(@slowest_pace, Int(pace))
}

pub fn Ring.add_furnace(edit self, junction: Int, ticks: u32 = 4, pace: u16 = 4) {
  furnace = @factory.add_machine(recipe([], [(iron, 1)], ticks))
  _ = @factory.add_belt(furnace, @junctions[junction], @scale.ramp_length, pace)
  @furnaces.push(furnace)
  @joins_at.push(junction)
}

pub fn Ring.add_sink(edit self, junction: Int, pace: u16 = 4) {
  sink = @factory.add_sink()
  _ = @factory.add_belt(@junctions[junction], sink, 10, pace)
  @sinks.push(sink)
}

// A lab uses a batch of iron in so many ticks.
pub fn Ring.add_lab(edit self, junction: Int, ticks: u32, batch: u32 = 1, pace: u16 = 4) {
  lab = @factory.add_machine(recipe([(iron, batch)], [], ticks))
  _ = @factory.add_belt(@junctions[junction], lab, 5, pace)
}

pub fn Ring.settle(edit self) { @factory.advance(@scale.settling_ticks) }

pub type Exit = sink(junction: Int, pace: u16) | lab(junction: Int, ticks: u32)

// Builds a loop with these exits and a furnace at every other junction, and lets it settle.
pub fn settled(scale: Scale, paces: [u16], exits: [Exit], furnace_ticks: u32 = 4) -> Ring {
  var ring = Ring(scale, paces)
  for at in 0..paces.size {
    match exits.first_where(
      exit => exit is :sink(junction, _) | :lab(junction, _) and junction == at
    ) {
      some(:sink(_, pace)) => ring.add_sink(at, pace)
      some(:lab(_, ticks)) => ring.add_lab(at, ticks)
      none => ring.add_furnace(at, furnace_ticks)
    }
  }

  ring.settle()
  ring
}

pub fn fours(count: Size) -> List<u16> { List.filled(count, u16(4)) }

// Builds a loop of a few long belts, with any paces, a few more furnaces anywhere, and no exit.
pub fn Ring.any_closed(edit rng: Rng) -> Ring {
  size = 1 + rng.below(4)
  paces = if rng.below(2) == 0 {
    List.filled(size, u16(1 + rng.below(6)))
  } else {
    List.filled_by(size, _ => u16(1 + rng.below(6)))
  }

  var ring = Ring.with_furnaces(paces, u16(1 + rng.below(4)))
  for _ in 0..1 + rng.below(3) {
    (junction, pace) = (rng.below(size), u16(1 + rng.below(4)))
    ring.add_furnace(junction, ticks: pace, pace: pace)
  }

  ring
}

// Builds a loop of many short belts, with any paces, dozens of furnaces, and sinks anywhere.
pub fn Ring.any_crowded(edit rng: Rng) -> Ring {
  (size, slowest, is_even) = (1 + rng.below(14), 1 + rng.below(5), rng.below(2) == 0)
  var paces = List.filled_by(size, _ => u16(if is_even { slowest } else { 1 + rng.below(slowest) }))
  paces[rng.below(size)] = u16(slowest)
  var ring = Ring(Scale { ..short_belts, length: u32(1 + rng.below(3)) }, paces)
  for _ in 0..2 * size + rng.below(40) {
    ring.add_furnace(rng.below(size), u32(1 + rng.below(8)), u16(1 + rng.below(4)))
  }

  for _ in 0..1 + rng.below(3) { ring.add_sink(rng.below(size), u16(1 + rng.below(6))) }
  ring
}

pub fn Ring.riders(self) -> List<List<Rider>> { @belts.map(belt => @factory.items_on(belt)) }
pub fn Ring.sunk(self) -> List<Int> { @sinks.map(sink => count_at(@factory, sink, iron)) }

// An item at the start has just come on, so a belt of pace 1 has moved even if it looks the same.
pub fn has_stood(before: [Rider], after: [Rider]) -> Bool {
  after == before and not has_new_item(after)
}

fn has_new_item(riders: [Rider]) -> Bool { riders.any(rider => rider.position == 0) }

// What was seen of a ring over some ticks.
pub data Sighting {
  // The most ticks in a row that a belt stood, and that one did so while all the belts were full.
  longest_stand: Int = 0,
  longest_full_stand: Int = 0,
  // The longest that each belt stayed full until a new item came.
  longest_waits: List<Int>,
  // What each sink took.
  sunk: List<Int>,
}

// How long a belt has stood or waited so far.
data Streak { stand: Int = 0, full_stand: Int = 0, wait: Int = 0 }

pub fn Ring.watch(edit self, ticks: Int = 24_000) -> Sighting {
  sunk_before = @sunk()
  var seen = Sighting { longest_waits: @belts.map(_ => 0), sunk: [] }
  var streaks = @belts.map(_ => Streak {}), before = @riders()
  for _ in 0..ticks {
    @factory.advance(1)
    after = @riders()
    is_full = after.all(riders => riders.size == @scale.length)
    for at, edit streak in streaks {
      stood = has_stood(before[at], after[at])
      streak.stand = if stood { streak.stand + 1 } else { 0 }
      streak.full_stand = if stood and is_full { streak.full_stand + 1 } else { 0 }
      streak.wait += 1
      seen.longest_stand = max(seen.longest_stand, streak.stand)
      seen.longest_full_stand = max(seen.longest_full_stand, streak.full_stand)
      seen.longest_waits[at] = max(seen.longest_waits[at], streak.wait)
      if after[at].size < @scale.length or has_new_item(after[at]) { streak.wait = 0 }
    }

    before = after
  }

  for at, count in @sunk() { seen.sunk.push(count - sunk_before[at]) }
  seen
}

// Making a belt longer or shorter.

import ../belts { Factory }
import ../src/layout { BeltId, StationId }
import ./support/helpers {
  add_user, coal, count_at, iron, lay, load_of, ore, packed, positions, recipe, sand,
}
import ./support/player { Player }
import ./support/samples { CoalLoop }
import ./support/verdicts { verdict }

// Changes a length, where every item still fits.
fn drag(edit factory: Factory, belt: BeltId, length: u32) {
  before = factory.items_on(belt)
  expect factory.set_length(belt, length).is_empty() and factory.items_on(belt) == before
}

test "items ride on to a longer belt's new end" {
  var factory = Factory.new()
  depot = factory.add_sink()
  belt = lay(edit factory, factory.add_source(ore, 4), depot)
  factory.advance(9)
  drag(edit factory, belt, 10)
  expect positions(factory, belt) == [8, 4, 0]
  factory.advance(100)
  expect count_at(factory, depot, ore) == 23 and positions(factory, belt) == [16, 12, 8, 4, 0]
}

test "a backed-up belt that's made longer moves at once, and fills up again" {
  var factory = Factory.new()
  belt = lay(edit factory, factory.add_source(ore, 4), none)
  factory.advance(100)
  expect positions(factory, belt) == [10, 8, 6, 4, 2]
  drag(edit factory, belt, 8)
  factory.advance(1)
  expect positions(factory, belt) == [11, 9, 7, 5, 3, 0]
  factory.advance(99)
  expect factory.totals(ore).supplied == 8
  expect positions(factory, belt) == [16, 14, 12, 10, 8, 6, 4, 2]
}

test "items leave at a shorter belt's new end" {
  var factory = Factory.new()
  depot = factory.add_sink()
  belt = factory.add_belt(factory.add_source(ore, 4), depot, 20, 2)
  factory.advance(9)
  drag(edit factory, belt, 5)
  expect positions(factory, belt) == [8, 4, 0]
  factory.advance(2)
  expect count_at(factory, depot, ore) == 1
  factory.advance(98)
  expect count_at(factory, depot, ore) == 25
}

// Runs a furnace whose belt has a loose end for some ticks.
fn furnace_after(edit factory: Factory, ticks: u32) -> (StationId, BeltId) {
  furnace = factory.add_machine(recipe([], [(iron, 1)], 4))
  belt = lay(edit factory, furnace, none)
  factory.advance(ticks)
  (furnace, belt)
}

test "a longer belt ends a lasting wait at once, and leaves the idle time" {
  var factory = Factory.new()
  (furnace, belt) = furnace_after(edit factory, 100)
  stopped = factory.why_idle(furnace) else panic("it's blocked")
  expect count_at(factory, furnace, iron) == 7 and stopped.is_lasting and stopped.idle_ticks == 72

  drag(edit factory, belt, 8)
  freed = factory.why_idle(furnace) else panic("no time has passed")
  expect not freed.is_lasting and freed.idle_ticks == 72

  factory.advance(100)
  again = factory.why_idle(furnace) else panic("it's blocked")
  expect count_at(factory, furnace, iron) == 10 and again.idle_ticks == 87
  expect again.is_lasting and again.cause == :loose_end(belt)
}

test "a shorter belt that's full makes a wait lasting at once" {
  var factory = Factory.new()
  (furnace, belt) = furnace_after(edit factory, 100)
  drag(edit factory, belt, 8)
  expect factory.set_length(belt, 4) == [iron]
  stall = factory.why_idle(furnace) else panic("it's blocked")
  expect stall.is_lasting and stall.cause == :loose_end(belt) and stall.idle_ticks == 72
}

test "a new length keeps a belt's settings, counts for overflow, and is saved" {
  var factory = Factory.new()
  (mine, depot) = (factory.add_source(ore, 4), factory.add_sink())
  main = lay(edit factory, mine, none, :only([ore]))
  spare = lay(edit factory, mine, depot, is_overflow: true)
  factory.advance(100)
  expect count_at(factory, depot, ore) == 18
  drag(edit factory, main, 8)
  drag(edit factory, spare, 6)
  factory = Factory.load(factory.save())
  expect factory.filter_of(main) == :only([ore]) and not factory.is_overflow(main)
  expect factory.filter_of(spare) == :all_but([]) and factory.is_overflow(spare)

  factory.advance(12)
  expect count_at(factory, mine, ore) == 25 + 3 and load_of(factory, main).size == 5 + 3
  factory.advance(88)
  expect load_of(factory, main).size == 8 and count_at(factory, depot, ore) == 39
}

fn held_on(factory: Factory, belts: [BeltId]) -> Int {
  belts.sum(belt => load_of(factory, belt).size)
}

fn expect_moving(edit factory: Factory, belts: [BeltId]) {
  for _ in 0..1000 {
    before = belts.map(belt => positions(factory, belt))
    factory.advance(1)
    for at, belt in belts { expect positions(factory, belt) != before[at] }
  }
}

test "a full loop that's made longer fills up again, and keeps moving" {
  var factory = Factory.new()
  junctions = List.filled_by(3, _ => factory.add_junction())
  belts = List.filled_by(3, at => lay(edit factory, junctions[at], junctions[(at + 1) % 3]))
  _ = lay(edit factory, factory.add_source(coal, 2), junctions[0])
  factory.advance(200)
  expect held_on(factory, belts) == 15
  drag(edit factory, belts[1], 7)
  factory.advance(200)
  expect held_on(factory, belts) == 17
  expect_moving(edit factory, belts)
}

test "a full loop that's made shorter stays full, and keeps moving" {
  var CoalLoop { factory, belts, .. } = CoalLoop()
  factory.advance(each(0, 1))
  expect factory.set_length(belts[1], 2) == [coal, coal, coal]
  expect_moving(edit factory, belts)
  expect held_on(factory, belts) == 12
}

// Stet can't ask for a length of 0, so hosts/rust/tests/calls.rs does this again with those calls.
test "giving belts the lengths that they have doesn't disturb a junction's turns" {
  var factory = Factory.new()
  (merge, depot) = (factory.add_junction(), factory.add_sink())
  inputs = [ore, coal].map(item => lay(edit factory, factory.add_source(item, 1), merge))
  belts = inputs + [lay(edit factory, merge, depot)]
  var twin = copy factory
  for _ in 0..1000 {
    for belt in belts { drag(edit factory, belt, 5) }
    factory.advance(1)
  }

  twin.advance(1000)
  expect count_at(factory, depot, ore) == 245 and count_at(factory, depot, coal) == 245
  expect factory.save() == twin.save()
}

test "a dismantled belt can't be given a length" {
  var factory = Factory.new()
  belt = lay(edit factory, none, none)
  _ = factory.dismantle_belt(belt)
  _ = lay(edit factory, none, none)
  before = factory.save()
  expect factory.set_length(belt, 3) fails :unknown_belt(_)
  expect factory.save() == before
}

test "the items past a shorter belt's end are returned and counted, and the rest stay put" {
  var factory = Factory.new()
  belt = packed(edit factory, [ore, coal, sand, iron], 2)
  expect factory.set_length(belt, 2) == [ore, coal]
  expect load_of(factory, belt) == [sand, iron] and positions(factory, belt) == [4, 2]
  expect [ore, coal, sand, iron].map(item => factory.totals(item).returned) == [1, 1, 0, 0]
  expect Factory.load(factory.save()).items_on(belt) == factory.items_on(belt)
}

test "an item at the very end is returned if it's one too many, and lengthening doesn't undo that" {
  var factory = Factory.new()
  belt = factory.add_belt(factory.add_source(ore, 2), none, 20, 2)
  factory.advance(11)
  expect positions(factory, belt) == [10, 8, 6, 4, 2, 0]
  expect factory.set_length(belt, 5) == [ore] and factory.set_length(belt, 20).is_empty()
  expect positions(factory, belt) == [8, 6, 4, 2, 0]
}

test "a belt that's shortened past all its items is empty, and its machine gets none of them" {
  var factory = Factory.new()
  (belt, furnace) = (packed(edit factory, [ore, ore], 2), add_user(edit factory, ore, 4))
  drag(edit factory, belt, 9)
  factory.reconnect(belt, none, furnace)
  factory.advance(5)
  expect verdict(factory, furnace)?.cause == :on_its_way(belt, ore)
  expect factory.set_length(belt, 3) == [ore, ore]
  expect verdict(factory, furnace)?.cause == :loose_start(belt)
  factory.advance(20)
  expect factory.totals(ore).used == 0
}

test "lengthening belts and shortening them again leaves every item, turn and time" (seed: u64) {
  var player = Player.of_each_kind(seed)
  player.factory.advance(u32(player.rng.below(200)))
  before = player.factory.save()
  for belt, _ in player.belts { drag(edit player.factory, belt, u32.max_value()) }
  for belt, track in player.belts { drag(edit player.factory, belt, u32(track.length)) }
  expect player.factory.save() == before
}

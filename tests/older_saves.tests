// Loads saves that earlier versions wrote. Players have such files, so these are never rewritten.

import ../belts { Factory }
import ../src/layout { BeltId, StationId }
import ./support/helpers { coal, count_at, feed, iron, ore, recipe, sand, slag, untimed_save }
import ./support/samples { Refinery }

// These are workshop() as the first version saved it, before and after carry_on.
const first_workshop: [u8] = embed "first_version_workshop.save"
const first_workshop_later: [u8] = embed "first_version_workshop_later.save"

// This is crossing_circles() as the second version saved it.
const second_circles: [u8] = embed "second_version_circles.save"

// This is a Refinery with no filters, as the third version saved it.
const third_refinery: [u8] = embed "third_version_refinery.save"

data Workshop {
  factory: Factory,
  mine: StationId,
  furnace: StationId,
  depot: StationId,
  belts: List<BeltId>,
  gone_belts: List<BeltId>,
  gone_station: StationId,
}

// Has every kind of station, a source partway through its interval, a batch under way, products
// that haven't left, gaps, loose ends and queues that have turned. Some things were dismantled
// with items in them, and one of their places has been used again. It has no loop, so every
// version runs it alike.
fn workshop() -> Workshop {
  var factory = Factory.new()
  (mine, merge, depot) = (factory.add_source(ore, 7), factory.add_junction(), factory.add_sink())
  mill = factory.add_machine(recipe([(sand, 2)], [(slag, 1)], 4))
  furnace = factory.add_machine(recipe([(ore, 2)], [(iron, 2), (slag, 1)], 30))
  gone_belts = [feed(edit factory, coal, depot), feed(edit factory, coal, merge, 90)]
  var belts: List<BeltId> = [
    feed(edit factory, sand, mill),
    factory.add_belt(mine, merge, 4, 3),
    factory.add_belt(mine, merge, 2, 2),
    factory.add_belt(mine, depot, 30, 2),
    factory.add_belt(merge, furnace, 3, 2),
    factory.add_belt(furnace, depot, 4, 13),
  ]

  factory.advance(60)
  for belt in gone_belts { _ = factory.dismantle_belt(belt) }
  _ = factory.dismantle_station(mill)
  belts.push(factory.add_belt(merge, none, 2, 5))
  factory.advance(143)
  Workshop { factory, mine, furnace, depot, belts, gone_belts, gone_station: mill }
}

// Builds some more, so that new ids are given out, and runs on.
fn Workshop.carry_on(edit self) {
  @factory.advance(20)
  _ = feed(edit @factory, coal, @factory.add_sink())
  @factory.reconnect(@belts[0], @mine, @depot)
  @factory.advance(500)
}

test "a save from the first version has all that was in its factory" {
  built = workshop()
  loaded = Factory.load(first_workshop)
  for belt in built.belts { expect loaded.items_on(belt) == built.factory.items_on(belt) }
  expect loaded.machine_state(built.furnace) == built.factory.machine_state(built.furnace)
  expect loaded.machine_state(built.furnace).progress > 0
  expect not loaded.machine_state(built.furnace).unsent.is_empty()
  expect count_at(loaded, built.mine, ore) == 29 and count_at(loaded, built.depot, coal) == 27
  expect loaded.totals(coal).returned == 4 and loaded.totals(sand).returned > 0

  // This covers what the calls don't show, such as turns and a source's time.
  expect loaded.save() == untimed_save(built.factory)
}

test "a save from the first version goes on as it did in that version" {
  var works = Workshop { ..workshop(), factory: Factory.load(first_workshop) }
  works.carry_on()
  expect untimed_save(works.factory) == Factory.load(first_workshop_later).save()
}

test "the belts of an older save are ordinary, and allow everything" {
  loaded = Factory.load(first_workshop)
  for belt in workshop().belts {
    expect loaded.filter_of(belt) == :all_but([]) and not loaded.is_overflow(belt)
  }
}

test "what was dismantled before an older save stays unknown" {
  var works = Workshop { ..workshop(), factory: Factory.load(first_workshop) }
  if each(false, true) { works.carry_on() }
  for belt in works.gone_belts { expect works.factory.items_on(belt) fails :unknown_belt(_) }
  expect works.factory.output_counts(works.gone_station) fails :unknown_station(_)
}

// Two full circles share a belt, so there are turns to go round, and turns that are being kept.
fn crossing_circles() -> Factory {
  var factory = Factory.new()
  (merge, split) = (factory.add_junction(), factory.add_junction())
  for item in [ore, coal] { _ = feed(edit factory, item, merge) }
  _ = factory.add_belt(merge, split, 2, 3)
  for pace in [2, 5] { _ = factory.add_belt(split, merge, 3, u16(pace)) }
  factory.advance(204)
  factory
}

test "a save from the second version has its circles' turns" {
  expect Factory.load(second_circles).save() == untimed_save(crossing_circles())
}

test "a save from the third version has its blocked refinery, and its times" {
  expect Factory.load(third_refinery).save() == Refinery(has_filters: false).factory.save()
}

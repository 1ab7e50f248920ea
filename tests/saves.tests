import bytes
import crc
import ../belts { Factory }
import ../src/layout { Source, StationId }
import ../src/ledger { Totals }
import ../src/machine { set_idle_ticks }
import ../src/saving { Saved }
import ./support/helpers { coal, feed, ore, sand, smelting }
import ./support/player { Player }

test "a loaded factory goes on exactly as the original does" (seed: u64) {
  var player = Player.of_each_kind(seed)
  for _ in 0..4 {
    player.factory.advance(u32(player.rng.below(30)))
    player.change()
  }

  var twin = Player { ..player, factory: Factory.load(player.factory.save()) }
  for tick in 0..60 {
    for id, _ in player.belts {
      expect twin.factory.items_on(id) == player.factory.items_on(id)
    }

    for id in player.machines() {
      expect twin.factory.why_idle(id) == player.factory.why_idle(id)
    }

    expect twin.factory.save() == player.factory.save()
    if tick % 10 == 9 {
      player.change()
      twin.change()
    }

    player.factory.advance(1)
    twin.factory.advance(1)
  }
}

// Has every kind of station, gaps on a belt, a batch under way, a filter and an overflow belt.
fn sample_save() -> List<u8> {
  var factory = Factory.new()
  (merge, furnace) = (factory.add_junction(), factory.add_machine(smelting()))
  for item in [ore, ore, coal] { _ = feed(edit factory, item, merge) }
  _ = factory.dismantle_belt(factory.add_belt(none, none, 1, 1))
  factory.set_filter(factory.add_belt(merge, furnace, 4, 2), :only([ore, coal]))
  factory.set_overflow(factory.add_belt(furnace, factory.add_sink(), 9, 3), true)
  factory.advance(65)
  factory.save()
}

test "a save that's cut short or has a wrong byte is refused" {
  save = sample_save()
  _ = Factory.load(save)
  for at in 0..save.size {
    var damaged = copy save
    damaged[at] ^= 1
    expect Factory.load(damaged) fails :damaged_save
    expect Factory.load(save[..at]) fails :damaged_save
  }
}

test "an edited save with a good checksum is refused, or else runs" {
  set_time_limit(120s)
  save = sample_save()
  original = bytes.try_decode<Saved>(save[..save.size - 4]) else panic("it was just saved")
  for at in 0..save.size - 4 {
    for byte in [0, 1, 2, 23, save[at] +% 1, save[at] -% 1] {
      var edited = copy save[..save.size - 4]
      edited[at] = byte
      edited.put_le32(crc.crc32(0, edited))
      var factory = Factory.load(edited) catch :damaged_save { continue }
      factory.advance(40)
      for id in original.layout.stations.ids() {
        _ = factory.why_idle(StationId(id.number())) catch _ { none }
      }

      expect Factory.load(factory.save()).save() == factory.save()
    }
  }
}

test "a save is refused if its items don't add up or its ends don't match" {
  var saved = saving.decode(sample_save()) else panic("it was just saved")
  merge = saved.layout.stations.id_at(0)
  match each(0..5) {
    0 => saved.ledger.of(ore).supplied += 1
    1 => saved.layout.belts.at(saved.layout.belts.id_at(0)).end = none
    2 => saved.layout.stations.at(merge).inputs.push(saved.layout.stations.at(merge).inputs[0])
    3 => saved.layout.stations.at(merge).circle_turns = saved.layout.stations.at(merge).outputs
    else => saved.layout.stations.at(merge).role = :sink
  }

  expect Factory.load(saving.encode(saved)) fails :damaged_save
}

test "a save is refused if a belt has stood for an impossible time" {
  var saved = saving.decode(sample_save()) else panic("it was just saved")
  edit belt = saved.layout.belts.at(saved.layout.belts.id_at(0))
  (belt.stood_ticks, belt.excused_ticks) = each((-1, 0), (5, -1), (5, 6), ((1 << 62) + 1, 0))
  expect Factory.load(saving.encode(saved)) fails :damaged_save
}

test "a save is refused if a machine has been idle for an impossible time" {
  var saved = saving.decode(sample_save()) else panic("it was just saved")
  :machine(machine) = edit saved.layout.stations.at(saved.layout.stations.id_at(1)).role
    else panic("the second station is the furnace")
  set_idle_ticks(edit machine, each(-1, (1 << 62) + 1))
  expect Factory.load(saving.encode(saved)) fails :damaged_save
}

test "a save is refused if it has extra items, an impossible count or an impossible source" {
  var saved = saving.decode(sample_save()) else panic("it was just saved")
  (merge, mine) = (saved.layout.stations.id_at(0), saved.layout.stations.id_at(2))
  too_many = (1 << 62) + 1
  match each(0..7) {
    0 => saved.ledger.of(ore).supplied -= 1
    1 => saved.ledger.totals[sand] = Totals { supplied: too_many, sunk: too_many }
    2 => saved.ledger.totals[sand] = Totals { supplied: -1, sunk: -1 }
    3 => saved.layout.stations.at(mine).counts[ore] = too_many
    4 => saved.layout.stations.at(mine).counts[ore] = -1
    5 => saved.layout.stations.at(mine).role =
      :source(Source { item: ore, interval: 1, ticks_left: 2 })
    else => saved.layout.stations.at(merge).role = :source(Source { item: ore, interval: 1 })
  }

  expect Factory.load(saving.encode(saved)) fails :damaged_save
}

// Turns a factory into bytes and back. A save is the encoded state, and then its CRC-32.
//
// The checksum catches accidents. Players also edit and swap their saves, so loading checks
// everything that the rest of the library takes for granted.

import bytes { Bytes }
import crc
import ./items { Item, count_in }
import ./layout { Belt, BeltId, Layout, Station, StationId, on_belts }
import ./ledger { Ledger, Totals }

pub data Saved is Bytes { layout: Layout, ledger: Ledger }

const checksum_size = 4

// No game gets a count this high, and from here no game can make one overflow.
const max_count = 1 << 62

pub fn encode(saved: Saved) -> List<u8> {
  var save = bytes.encode(saved)
  save.put_le32(crc.crc32(0, save))
  save
}

pub fn decode(save: [u8]) -> Saved? {
  claim if result is some(saved) {
    saved.layout.is_wired()
      and every kind: Item { saved.layout.held(kind) == saved.ledger.expected(kind) }
  }

  body = try save.slice(0, save.size - checksum_size)
  if save.le32(body.size) != crc.crc32(0, body) { return none }
  saved = try bytes.try_decode<Saved>(body)
  is_sound = has_matching_ends(saved.layout)
    and saved.layout.belts.values.all(is_sound_belt)
    and saved.layout.stations.values.all(is_sound_station)
    and is_balanced(saved.layout, saved.ledger)

  if is_sound { saved } else { none }
}

// Whether the stations list exactly the ends that the belts have, once each.
fn has_matching_ends(layout: Layout) -> Bool {
  claim if result {
    every belt: BeltId {
      every id: StationId {
        layout.outputs_of(id).count_of(belt) == Int(layout.start_of(belt) == id)
          and layout.inputs_of(id).count_of(belt) == Int(layout.end_of(belt) == id)
      }
    }
  }

  var starts = Map<BeltId, StationId>(), ends = Map<BeltId, StationId>()
  for position, station in layout.stations.values {
    invariant every belt: BeltId {
      every other: StationId {
        is_done =
          layout.stations.has(other.key()) and layout.stations.position_of(other.key()) < position
        Int(starts.get(belt) == other)
            == (if is_done { layout.outputs_of(other).count_of(belt) } else { 0 })
          and Int(ends.get(belt) == other)
            == (if is_done { layout.inputs_of(other).count_of(belt) } else { 0 })
      }
    }

    id = StationId(layout.stations.id_at(position).number())
    if not list_ends(edit starts, station.outputs, id) { return false }
    if not list_ends(edit ends, station.inputs, id) { return false }
  }

  spec all_starts = starts
  spec all_ends = ends
  for position, belt in layout.belts.values {
    invariant every other: BeltId {
      if layout.belts.has(other.key()) and layout.belts.position_of(other.key()) < position {
        all_starts.get(other) == layout.start_of(other)
          and all_ends.get(other) == layout.end_of(other)
      } else {
        all_starts.get(other) == starts.get(other) and all_ends.get(other) == ends.get(other)
      }
    }

    id = BeltId(layout.belts.id_at(position).number())
    if starts.swap_remove(id) != belt.start or ends.swap_remove(id) != belt.end { return false }
  }

  starts.is_empty() and ends.is_empty()
}

spec fn is_listed(
  before: Map<BeltId, StationId>,
  after: Map<BeltId, StationId>,
  belts: [BeltId],
  id: BeltId,
  station: StationId,
) -> Bool {
  if belts.count_of(id) == 0 {
    after.get(id) == before.get(id)
  } else {
    belts.count_of(id) == 1 and not before.has(id) and after.get(id) == station
  }
}

// Returns false if one of the belts has been listed before.
fn list_ends(edit ends: Map<BeltId, StationId>, belts: [BeltId], station: StationId) -> Bool {
  claim if result {
    every id: BeltId { is_listed(old ends, ends, belts, id, station) }
  }

  for belt in belts {
    if ends.has(belt) { return false }
    ends[belt] = station
  }

  true
}

fn is_sound_belt(belt: Belt) -> Bool { 0 <= belt.excused_ticks <= belt.stood_ticks <= max_count }

fn is_sound_station(station: Station) -> Bool {
  is_sound_role = match station.role {
    :source(source) => source.ticks_left <= source.interval
    :machine(machine) => machine.is_sound() and 0 <= machine.idle_ticks <= max_count
    :sink | :junction => true
  }

  is_sound_role
    and (station.role.has_inputs() or station.inputs.is_empty())
    and (station.role.has_outputs() or station.outputs.is_empty())
    and (station.circle_turns.is_empty()
      or station.circle_turns.sorted() == station.inputs.sorted())
    and station.counts.all((_, count) => 0 <= count <= max_count)
}

spec fn count_for(counts: Map<Item, i128>, kind: Item) -> Int { counts.get(kind) else 0 }

// Whether the ledger accounts for exactly the items that are in the factory.
fn is_balanced(layout: Layout, ledger: Ledger) -> Bool {
  claim if result {
    every kind: Item { layout.held(kind) == ledger.expected(kind) }
  }

  var missing = Map<Item, i128>()
  for item, totals in ledger.totals {
    Totals { supplied, made, used, sunk, returned } = totals
    if not [supplied, made, used, sunk, returned].all(count => 0 <= count <= max_count) {
      return false
    }

    missing[item] = i128(supplied) + made - used - sunk - returned
  }

  for done, belt in layout.belts.values {
    invariant every kind: Item {
      count_for(missing, kind)
        == ledger.expected(kind) - layout.belts.values[..done].sum(other => other.line.held(kind))
    }

    spec before = missing
    for at, item in belt.line.items {
      invariant every kind: Item {
        count_for(missing, kind)
          == count_for(before, kind) - belt.line.items.items()[..at].count(other => other == kind)
      }

      missing.get_or_insert(item, 0) -= 1
    }
  }

  for done, station in layout.stations.values {
    invariant every kind: Item {
      count_for(missing, kind)
        == ledger.expected(kind)
          - on_belts(layout.belts, kind)
          - layout.stations.values[..done].sum(other => other.held(kind))
    }

    :machine(machine) = station.role else continue
    spec before = missing
    contents = machine.contents()
    for at, stack in contents {
      invariant every kind: Item {
        count_for(missing, kind) == count_for(before, kind) - count_in(contents[..at], kind)
      }

      missing.get_or_insert(stack.item, 0) -= stack.count
    }
  }

  missing.all((_, count) => count == 0)
}

// One tick of the factory.

import idmap { IdMap }
import ./items { Item }
import ./junctions
import ./layout { Belt, BeltId, Layout, Station, end_turn, has_same_belts, has_same_ids, on_belts }
import ./ledger { Ledger }
import ./machine { Machine }

// Items leave belts before others enter them, so that a packed belt can run with no gaps.
pub fn run(edit layout: Layout, edit ledger: Ledger) {
  claim layout.is_built_like(old layout)
  claim every kind: Item {
    layout.held(kind) - ledger.expected(kind) == old (layout.held(kind) - ledger.expected(kind))
  }

  layout.belts.each((_, edit belt) => belt.line.advance())
  layout.stations.each((_, edit station) => take_in(edit station, edit layout.belts, edit ledger))
  junctions.run(edit layout)
  layout.stations.each((_, edit station) => give_out(edit station, edit layout.belts, edit ledger))
}

fn take_in(edit station: Station, edit belts: IdMap<Belt>, edit ledger: Ledger) {
  claim station.is_built_like(old station) and has_same_belts(belts, old belts)
  claim every kind: Item {
    station.held(kind) + on_belts(belts, kind) - ledger.expected(kind)
      == old (station.held(kind) + on_belts(belts, kind) - ledger.expected(kind))
  }

  match edit station.role {
    :source(_) | :junction => {}
    :sink => {
      for input in station.inputs {
        edit line = belts.at(input.key()).line
        if not line.is_waiting() { continue }
        item = line.remove_first()
        station.counts.increment(item)
        ledger.of(item).sunk += 1
      }
    }
    :machine(machine) => {
      if machine.work(edit ledger) {
        for product in machine.products {
          station.counts.get_or_insert(product.item, 0) += product.count
        }
      }

      load(edit machine, edit station.inputs, edit belts)
    }
  }
}

fn give_out(edit station: Station, edit belts: IdMap<Belt>, edit ledger: Ledger) {
  claim station.is_built_like(old station) and has_same_belts(belts, old belts)
  claim every kind: Item {
    station.held(kind) + on_belts(belts, kind) - ledger.expected(kind)
      == old (station.held(kind) + on_belts(belts, kind) - ledger.expected(kind))
  }

  match edit station.role {
    :sink | :junction => {}
    :machine(machine) => unload(edit machine, edit station.outputs, edit belts)
    :source(source) => {
      if source.ticks_left > 0 { source.ticks_left -= 1 }
      if source.ticks_left > 0 { return }
      place = station.outputs.find_where(id => belts.at(id.key()).line.has_room()) else return
      belts.at(station.outputs[place].key()).line.put(source.item)
      end_turn(edit station.outputs, place)
      source.ticks_left = source.interval
      station.counts.increment(source.item)
      ledger.of(source.item).supplied += 1
    }
  }
}

// Offers a machine the waiting item of each of its belts, in the order of their turns.
fn load(edit machine: Machine, edit inputs: [BeltId], edit belts: IdMap<Belt>) {
  claim has_same_ids(inputs, old inputs) and has_same_belts(belts, old belts)
  claim every kind: Item {
    machine.held(kind) + on_belts(belts, kind) == old (machine.held(kind) + on_belts(belts, kind))
  }

  var place = 0
  for _ in 0..inputs.size {
    edit line = belts.at(inputs[place].key()).line
    if line.is_waiting() and machine.accept(line.items[0]) {
      _ = line.remove_first()
      end_turn(edit inputs, place)
    } else {
      place += 1
    }
  }
}

// Puts a product on each of a machine's belts that has room, in the order of their turns.
fn unload(edit machine: Machine, edit outputs: [BeltId], edit belts: IdMap<Belt>) {
  claim has_same_ids(outputs, old outputs) and has_same_belts(belts, old belts)
  claim every kind: Item {
    machine.held(kind) + on_belts(belts, kind) == old (machine.held(kind) + on_belts(belts, kind))
  }

  var place = 0
  for _ in 0..outputs.size {
    if machine.tray.is_empty() { return }
    edit line = belts.at(outputs[place].key()).line
    if line.has_room() {
      line.put(machine.remove_product())
      end_turn(edit outputs, place)
    } else {
      place += 1
    }
  }
}

// One tick of the factory.

import idmap { IdMap }
import ./junctions
import ./layout { Belt, Layout, Station, end_turn }
import ./ledger { Ledger }

// Items leave belts before others enter them, so that a packed belt can run with no gaps.
pub fn run(edit layout: Layout, edit ledger: Ledger) {
  layout.belts.each((_, edit belt) => belt.line.advance())
  layout.stations.each((_, edit station) => take_in(edit station, edit layout.belts, edit ledger))
  junctions.run(edit layout)
  layout.stations.each((_, edit station) => give_out(edit station, edit layout.belts, edit ledger))
}

fn take_in(edit station: Station, edit belts: IdMap<Belt>, edit ledger: Ledger) {
  match station.role {
    :source(_) | :junction => {}
    :sink => {
      for input in station.inputs {
        edit line = belts.at(input.key()).line
        if not line.is_waiting() { continue }
        item = line.remove_first()
        station.counts.increment(item)
        ledger.of(item).sunk += 1
      }
    }
  }
}

fn give_out(edit station: Station, edit belts: IdMap<Belt>, edit ledger: Ledger) {
  match edit station.role {
    :sink | :junction => {}
    :source(source) => {
      if source.ticks_left > 0 { source.ticks_left -= 1 }
      if source.ticks_left > 0 { return }
      place = station.outputs.find_where(id => belts.at(id.key()).line.has_room()) else return
      belts.at(station.outputs[place].key()).line.put(source.item)
      end_turn(edit station.outputs, place)
      source.ticks_left = source.interval
      station.counts.increment(source.item)
      ledger.of(source.item).supplied += 1
    }
  }
}

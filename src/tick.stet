// One tick of the factory.

import idmap { IdMap }
import ./items { Item }
import ./junctions
import ./layout {
  Belt, BeltId, Layout, Station, end_turn, end_turns, has_same_belts, has_same_ids, on_belts,
}
import ./ledger { Ledger }
import ./line { Line }
import ./machine { Amount, Machine }
import ./routing
import ./turns {
  arrivals, departures, end_at, entered, is_junction, left, queue_at, start_at, takes_turns,
}

part proofs/tick

// Items leave belts before others enter them, so that a packed belt can run with no gaps.
pub fn run(edit layout: Layout, edit ledger: Ledger) {
  proved require layout.is_wired()
  claim layout.is_wired()

  // No part of a tick is skipped or repeated, so what each part claims happens in every tick.
  claim move_belts.calls.size == 1
    and take_all_in.calls.size == 1
    and junctions.run.calls.size == 1
    and give_all_out.calls.size == 1

  // Every item that enters a belt goes by a function whose callers prove that its filter allows it,
  // and for a source or a machine, that it overflows only if it has to.
  claim never uses Line.put except [Belt.put]
  claim never uses Belt.put except [routing.send, junctions.run]

  // A machine's idle time is 0 if it worked in this tick, and otherwise one more than it was.
  claim every at, station in layout.stations.values {
    station.has_counted_tick((old layout).stations.values[at])
  }

  claim every at in 0..layout.stations.values.size {
    if is_junction(old layout, at) { takes_turns(old layout, layout, at) }
  }

  claim every kind: Item {
    layout.held(kind) - ledger.expected(kind) == old (layout.held(kind) - ledger.expected(kind))
  }

  move_belts(edit layout)
  spec moved = layout
  proof turns.ends_stay(old layout, moved)
  take_all_in(edit layout, edit ledger)
  spec taken = layout
  junctions.run(edit layout)
  spec crossed = layout
  give_all_out(edit layout, edit ledger)
  proof phases_surround(old layout, moved, taken, crossed, layout)
  prove every at in 0..layout.stations.values.size {
    if is_junction(old layout, at) { takes_turns(old layout, layout, at) }
  } by {
    tick_takes_turns(old layout, taken, crossed, layout, at)
  }
}

fn move_belts(edit layout: Layout) {
  claim every at, belt in layout.belts.values {
    belt.line.is_one_step_after((old layout).belts.values[at].line)
  }

  // A belt's stand is counted from the last tick in which any of its items moved.
  claim every at, belt in layout.belts.values {
    was = (old layout).belts.values[at]
    if belt.line.has_same_positions(was.line) {
      belt.stood_ticks == was.stood_ticks + 1 and belt.excused_ticks == was.excused_ticks
    } else {
      belt.stood_ticks == 0 and belt.excused_ticks == 0
    }
  }

  claim has_moved(old layout, layout)
  claim layout.is_built_like(old layout)
  claim every kind: Item { layout.held(kind) == old layout.held(kind) }

  layout.belts.each((_, edit belt) => belt.advance())
}

fn take_all_in(edit layout: Layout, edit ledger: Ledger) {
  proved require layout.is_wired()
  claim has_taken_in(old layout, layout)
  claim every at, station in layout.stations.values {
    station.has_counted_tick((old layout).stations.values[at])
  }

  claim layout.is_built_like(old layout)
  claim every kind: Item {
    layout.held(kind) - ledger.expected(kind) == old (layout.held(kind) - ledger.expected(kind))
  }

  proof turns.all_are_listed(layout)
  layout.stations.each((_, edit station) => take_in(edit station, edit layout.belts, edit ledger))
}

fn give_all_out(edit layout: Layout, edit ledger: Ledger) {
  proved require layout.is_wired()
  claim has_given_out(old layout, layout) and turns.keeps_idle_times(old layout, layout)
  claim layout.is_built_like(old layout)
  claim every kind: Item {
    layout.held(kind) - ledger.expected(kind) == old (layout.held(kind) - ledger.expected(kind))
  }

  proof turns.all_are_listed(layout)
  layout.stations.each((_, edit station) => give_out(edit station, edit layout.belts, edit ledger))
}

fn take_in(edit station: Station, edit belts: IdMap<Belt>, edit ledger: Ledger) {
  claim station.is_built_like(old station) and has_same_belts(belts, old belts)
  claim if (old station).role is :junction {
    identical(station, old station) and identical(belts, old belts)
  }

  claim only_takes_from(old belts, belts, (old station).inputs)
  claim station.has_counted_tick(old station)
  claim every kind: Item {
    station.held(kind) + on_belts(belts, kind) - ledger.expected(kind)
      == old (station.held(kind) + on_belts(belts, kind) - ledger.expected(kind))
  }

  match edit station.role {
    :source(_) | :junction => {}
    :sink => {
      for input in station.inputs {
        edit line = belts.at(input.key()).line
        if not line.is_waiting() { continue }
        item = line.remove_first()
        station.counts.increment(item)
        ledger.of(item).sunk += 1
      }
    }
    :machine(machine) => {
      if machine.work(edit ledger) {
        for product in machine.products {
          station.counts.get_or_insert(product.item, 0) += product.count
        }
      }

      load(edit machine, edit station.inputs, edit belts)
    }
  }
}

fn give_out(edit station: Station, edit belts: IdMap<Belt>, edit ledger: Ledger) {
  claim station.is_built_like(old station) and has_same_belts(belts, old belts)
  claim if (old station).role is :junction {
    identical(station, old station) and identical(belts, old belts)
  }

  claim only_puts_on(old belts, belts, (old station).outputs)
  claim station.idle_ticks() == (old station).idle_ticks()

  // A source that's due gives one item to the first belt that it can take, and then waits out
  // its interval. If there's none, it stays due.
  claim if (old station).role is :source(was) {
    due = (old station).outputs.find_where(
      id => routing.can_take(old belts, (old station).outputs, id, was.item)
    )
    served = if was.ticks_left <= 1 and due is some(at) {
      some((old station).outputs[at])
    } else {
      none
    }

    station.role is :source(now)
      and now.item == was.item
      and now.interval == was.interval
      and now.ticks_left == (if served is none { max(was.ticks_left - 1, 0) } else { was.interval })
      and every id: BeltId {
        arrivals(belts, id) == arrivals(old belts, id) + Int(served == id)
      }
      and (served is none or station.outputs.last() == served)
  }

  claim every kind: Item {
    station.held(kind) + on_belts(belts, kind) - ledger.expected(kind)
      == old (station.held(kind) + on_belts(belts, kind) - ledger.expected(kind))
  }

  match edit station.role {
    :sink | :junction => {}
    :machine(machine) => unload(edit machine, edit station.outputs, edit belts)
    :source(source) => {
      if source.ticks_left > 0 { source.ticks_left -= 1 }
      if source.ticks_left > 0 { return }
      place = routing.outlet(belts, station.outputs, source.item) else return
      routing.send(edit belts, station.outputs, station.outputs[place], source.item)
      end_turn(edit station.outputs, place)
      source.ticks_left = source.interval
      station.counts.increment(source.item)
      ledger.of(source.item).supplied += 1
    }
  }
}

// Offers a machine the waiting item of each of its belts, in the order of their turns.
fn load(edit machine: Machine, edit inputs: [BeltId], edit belts: IdMap<Belt>) {
  claim has_same_ids(inputs, old inputs) and has_same_belts(belts, old belts)
  claim only_takes_from(old belts, belts, old inputs)
  claim every kind: Item {
    machine.held(kind) + on_belts(belts, kind) == old (machine.held(kind) + on_belts(belts, kind))
  }

  var served = List<BeltId>()
  for input in inputs {
    edit line = belts.at(input.key()).line
    if line.is_waiting() and machine.accept(line.items[0]) {
      _ = line.remove_first()
      served.push(input)
    }
  }

  end_turns(edit inputs, served)
}

// Serves a machine's ordinary belts, and then its overflow belts.
fn unload(edit machine: Machine, edit outputs: [BeltId], edit belts: IdMap<Belt>) {
  claim has_same_ids(outputs, old outputs) and has_same_belts(belts, old belts)
  claim only_puts_on(old belts, belts, old outputs)
  claim every kind: Item {
    machine.held(kind) + on_belts(belts, kind) == old (machine.held(kind) + on_belts(belts, kind))
  }

  if machine.tray.is_empty() { return }
  serve(edit machine, edit outputs, edit belts, (belt, tray) => {
    if belt.is_overflow { none } else { tray.find_where(amount => belt.allows(amount.item)) }
  })

  if machine.tray.is_empty() or not outputs.any(id => belts.at(id.key()).is_overflow) { return }
  kinds = Set.of(machine.tray.map(amount => amount.item))
  surplus = kinds.filter(item => routing.overflows(belts, outputs, item))
  serve(edit machine, edit outputs, edit belts, (belt, tray) => {
    invariant are_surplus(belts, outputs, surplus)

    if not belt.is_overflow { return none }
    tray.find_where(amount => belt.allows(amount.item) and surplus.has(amount.item))
  })
}

// Gives each belt that has room, in its turn, the product that `choose` finds for it in the tray.
fn serve(
  edit machine: Machine,
  edit outputs: [BeltId],
  edit belts: IdMap<Belt>,
  choose: pure fn(Belt, [Amount]) -> Int?,
) {
  claim has_same_ids(outputs, old outputs) and has_same_belts(belts, old belts)
  claim only_puts_on(old belts, belts, old outputs)
  claim every kind: Item {
    machine.held(kind) + on_belts(belts, kind) == old (machine.held(kind) + on_belts(belts, kind))
  }

  var served = List<BeltId>()
  for output in outputs {
    if machine.tray.is_empty() { break }
    belt = belts.at(output.key())
    if not belt.line.has_room() { continue }
    place = choose(belt, machine.tray) else continue
    routing.send(edit belts, outputs, output, machine.remove_product(place))
    served.push(output)
  }

  end_turns(edit outputs, served)
}

// Chooses the belt that an item leaves a station by.

import idmap { IdMap }
import ./items { Item }
import ./layout { Belt, BeltId }

// Whether an item may go on one of a station's belts, supposing that it has room.
pub spec fn is_open_to(belts: IdMap<Belt>, outputs: [BeltId], id: BeltId, item: Item) -> Bool {
  belts.get(id.key()) is some(belt)
    and belt.allows(item)
    and if belt.is_overflow { is_surplus(belts, outputs, item) }
}

// Whether each of those that's ordinary and allows the item holds as many items as its length.
pub spec fn is_surplus(belts: IdMap<Belt>, outputs: [BeltId], item: Item) -> Bool {
  every id in outputs {
    if belts.get(id.key()) is some(belt) and not belt.is_overflow and belt.allows(item) {
      belt.line.items.size == belt.line.length
    }
  }
}

pub spec fn can_take(belts: IdMap<Belt>, outputs: [BeltId], id: BeltId, item: Item) -> Bool {
  belts.get(id.key()) is some(belt)
    and belt.line.has_room()
    and is_open_to(belts, outputs, id, item)
}

// Whether a belt has a claim on a junction's free places, and its first item can take one of them.
pub spec fn is_due(belts: IdMap<Belt>, outputs: [BeltId], id: BeltId) -> Bool {
  belts.get(id.key()) is some(belt)
    and belt.wants_turn()
    and belt.line.items.items().first() is some(item)
    and any to in outputs { can_take(belts, outputs, to, item) }
}

// Returns the places in a junction's queues of the belt that a free place is for, and of the belt
// that has the place. A belt is passed over if its first item can't take any belt just now.
pub fn next_move(belts: IdMap<Belt>, inputs: [BeltId], outputs: [BeltId]) -> (Int, Int)? {
  claim if result is some((from, to)) {
    0 <= from < inputs.size
      and 0 <= to < outputs.size
      and is_due(belts, outputs, inputs[from])
      and every id in inputs[..from] { not is_due(belts, outputs, id) }
      and can_take(belts, outputs, outputs[to], belts.at(inputs[from].key()).first_item())
  } else {
    every id in inputs { not is_due(belts, outputs, id) }
  }

  if not outputs.any(id => belts.at(id.key()).line.has_room()) { return none }

  // Many belts may bring the same kind, and the outputs are searched just once for it.
  var passed_over = Set<Item>()
  for from, id in inputs {
    invariant every earlier in inputs[..from] { not is_due(belts, outputs, earlier) }
    invariant every item: Item {
      if passed_over.has(item) {
        every to in outputs { not can_take(belts, outputs, to, item) }
      }
    }

    belt = belts.at(id.key())
    if not belt.wants_turn() or passed_over.has(belt.first_item()) { continue }
    if outlet(belts, outputs, belt.first_item()) is some(to) { return (from, to) }
    passed_over.add(belt.first_item())
  }

  none
}

// Returns the place of the first of a station's belts that an item can take.
pub fn outlet(belts: IdMap<Belt>, outputs: [BeltId], item: Item) -> Int? {
  claim result == outputs.find_where(id => can_take(belts, outputs, id, item))

  may_overflow = overflows(belts, outputs, item)
  outputs.find_where(id => {
    belt = belts.at(id.key())
    belt.line.has_room() and belt.allows(item) and (may_overflow or not belt.is_overflow)
  })
}

// Whether every ordinary belt from a station that allows an item is full.
pub fn overflows(belts: IdMap<Belt>, outputs: [BeltId], item: Item) -> Bool {
  claim result == is_surplus(belts, outputs, item)

  outputs.all(id => {
    belt = belts.at(id.key())
    belt.is_overflow or belt.line.is_full() or not belt.allows(item)
  })
}

// Puts an item on one of a station's belts.
pub fn send(edit belts: IdMap<Belt>, outputs: [BeltId], id: BeltId, item: Item) {
  proved require is_open_to(belts, outputs, id, item)

  belts.at(id.key()).put(item)
}

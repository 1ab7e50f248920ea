// Chooses the belt that an item leaves a station by.

import idmap { IdMap }
import ./items { Item }
import ./layout { Belt, BeltId }

// Returns the places in a junction's queues of the belt that a free place is for, and of the belt
// that has the place. A belt is passed over if its first item can't take any belt just now.
pub fn next_move(belts: IdMap<Belt>, inputs: [BeltId], outputs: [BeltId]) -> (Int, Int)? {
  if not outputs.any(id => belts.at(id.key()).line.has_room()) { return none }

  // Many belts may bring the same kind, and the outputs are searched just once for it.
  var passed_over = Set<Item>()
  for from, id in inputs {
    belt = belts.at(id.key())
    if not belt.wants_turn() or passed_over.has(belt.first_item()) { continue }
    if outlet(belts, outputs, belt.first_item()) is some(to) { return (from, to) }
    passed_over.add(belt.first_item())
  }

  none
}

// Returns the place of the first of a station's belts that an item can take.
pub fn outlet(belts: IdMap<Belt>, outputs: [BeltId], item: Item) -> Int? {
  is_surplus = overflows(belts, outputs, item)
  outputs.find_where(id => {
    belt = belts.at(id.key())
    belt.line.has_room() and belt.allows(item) and (is_surplus or not belt.is_overflow)
  })
}

// Whether every ordinary belt from a station that allows an item is full.
pub fn overflows(belts: IdMap<Belt>, outputs: [BeltId], item: Item) -> Bool {
  outputs.all(id => {
    belt = belts.at(id.key())
    belt.is_overflow or belt.line.is_full() or not belt.allows(item)
  })
}

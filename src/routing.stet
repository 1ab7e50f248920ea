// Chooses the belt that an item leaves a station by.

import idmap { IdMap }
import ./items { Item }
import ./layout { Belt, BeltId }

// Returns the place of the first of a station's belts that an item can take.
pub fn outlet(belts: IdMap<Belt>, outputs: [BeltId], item: Item) -> Int? {
  is_surplus = overflows(belts, outputs, item)
  outputs.find_where(id => {
    belt = belts.at(id.key())
    belt.line.has_room() and belt.allows(item) and (is_surplus or not belt.is_overflow)
  })
}

// Whether every ordinary belt from a station that allows an item is full.
pub fn overflows(belts: IdMap<Belt>, outputs: [BeltId], item: Item) -> Bool {
  outputs.all(id => {
    belt = belts.at(id.key())
    belt.is_overflow or belt.line.is_full() or not belt.allows(item)
  })
}

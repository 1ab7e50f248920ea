// Counts every item that enters or leaves a factory.

import ./items { Item, Stack, count_in }

// What has become of one kind of item since the factory was new.
pub data Totals {
  // Put on belts by sources.
  supplied: Int = 0,
  // The products of finished batches.
  made: Int = 0,
  // The ingredients of finished batches.
  used: Int = 0,
  // Taken by sinks.
  sunk: Int = 0,
  // Handed back to the game by construction changes.
  returned: Int = 0,
}

pub data Ledger { totals: Map<Item, Totals> = Map() }

// How many items of a kind the factory should hold.
pub spec fn Ledger.expected(self, kind: Item) -> Int {
  totals = @totals.get(kind) else return 0
  totals.supplied + totals.made - totals.used - totals.sunk - totals.returned
}

pub fn Ledger.of(edit self, item: Item) -> edit Totals { @totals.get_or_insert(item, Totals {}) }

pub fn Ledger.record_return(edit self, stacks: [Stack]) {
  claim every kind: Item {
    @expected(kind) == old @expected(kind) - count_in(stacks, kind)
  }

  for stack in stacks { @of(stack.item).returned += stack.count }
}

// Which kinds of item a belt lets on.

import ./items { Item }

// A belt's filter. Repeats in the list don't matter. "All but" an empty list allows everything,
// and "only" an empty list shuts the belt.
pub type Filter = only(List<Item>) | all_but(List<Item>)

// A filter as a belt keeps it, so that a long list doesn't slow a tick.
pub data Sieve { kinds: Set<Item>, allows_listed: Bool }

pub spec fn Filter.allows(self, item: Item) -> Bool {
  match self {
    :only(kinds) => kinds.has(item)
    :all_but(kinds) => not kinds.has(item)
  }
}

// Returns none for the filter that refuses nothing.
pub fn Sieve.of(filter: Filter) -> Sieve? {
  match filter {
    :only(kinds) => Sieve { kinds: Set.of(kinds), allows_listed: true }
    :all_but([]) => none
    :all_but(kinds) => Sieve { kinds: Set.of(kinds), allows_listed: false }
  }
}

pub fn Sieve.filter(self) -> Filter {
  if @allows_listed { :only(@kinds.keys()) } else { :all_but(@kinds.keys()) }
}

pub fn Sieve.allows(self, item: Item) -> Bool { @kinds.has(item) == @allows_listed }

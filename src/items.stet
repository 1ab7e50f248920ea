// The things that belts carry.

// A kind of item. The game chooses the numbers.
pub type Item = distinct u32

// Some items of one kind.
pub data Stack { item: Item, count: Int }

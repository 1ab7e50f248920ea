// The things that belts carry.

// A kind of item. The game chooses the numbers.
pub type Item = distinct u32

// Some items of one kind.
pub data Stack { item: Item, count: Int }

pub spec fn count_in(stacks: [Stack], kind: Item) -> Int {
  stacks.sum(stack => if stack.item == kind { stack.count } else { 0 })
}

// The items on one belt, kept as the gaps between them.
//
// Distances are in steps, and a step is how far the belt moves in one tick. Only the first gap
// ever shrinks, since everything behind it moves together. So a tick costs the same however many
// items there are.

import ./items { Item }

// How many items fit on a belt.
pub type Length = u32 where it >= 1

// How many ticks a belt takes to move by one item, which is also an item's size in steps.
pub type Pace = u16 where it >= 1

// An item on a belt.
pub data Rider {
  item: Item,
  // The steps from the belt's start to the item's front, from 0 to length * pace.
  position: Int,
}

// The free steps in front of an item. Items are numbered as they enter, and not by their place in
// the line, so that no gap has to be renumbered when one leaves.
type Gap { item_number: Int, steps: Int }

pub type Line {
  pub readonly length: Length,
  pub readonly pace: Pace,
  // The item that's nearest the end comes first.
  pub readonly items: Deque<Item> = Deque(),
  first_number: Int = 0,
  // The steps from the first item to the end, or 0 if there's no item.
  lead: Int = 0,
  // Items that touch have no entry here, so a packed belt has nothing to search through.
  gaps: Deque<Gap> = Deque(),
  last_position: Int = 0,
}

pub fn Line.new(length: Length, pace: Pace) -> Line {
  claim result.items.is_empty()

  Line { length, pace }
}

pub spec fn Line.held(self, kind: Item) -> Int { @items.items().count(item => item == kind) }

fn Line.end_position(self) -> Int { Int(@length) * Int(@pace) }

pub fn Line.is_full(self) -> Bool { @items.size >= @length }

// Whether the last item has moved far enough for another to follow it.
pub fn Line.is_start_clear(self) -> Bool { @items.is_empty() or @last_position >= @pace }

pub fn Line.has_room(self) -> Bool { @is_start_clear() and not @is_full() }

// Whether an item has reached the end.
pub fn Line.is_waiting(self) -> Bool { @lead == 0 and not @items.is_empty() }

// Moves each item that isn't held up by one step.
pub fn Line.advance(edit self) {
  claim identical(@items, old @items)

  if @lead > 0 {
    @lead -= 1
  } else {
    edit gap = @gaps.first() else return
    gap.steps -= 1
    if gap.steps == 0 { @gaps.pop_front() }
  }

  @last_position += 1
}

// Puts an item on at the start.
pub fn Line.put(edit self, item: Item) {
  require @has_room()
  claim every kind: Item { @held(kind) == old @held(kind) + Int(item == kind) }
  claim @items.items() == old @items.items() + [item]

  @put_at(item, 0)
}

fn Line.put_at(edit self, item: Item, position: Int) {
  steps = @last_position - @pace - position
  if @items.is_empty() {
    @lead = @end_position() - position
  } else if steps > 0 {
    @gaps.push_back(Gap { item_number: @first_number + @items.size, steps })
  }

  @items.push_back(item)
  @last_position = position
}

// Takes off the item that's waiting at the end.
pub fn Line.remove_first(edit self) -> Item {
  require @is_waiting()
  claim every kind: Item { @held(kind) == old @held(kind) - Int(result == kind) }
  claim [result] + @items.items() == old @items.items()

  item = @items.pop_front() else panic("a waiting line has an item")
  @first_number += 1
  if not @items.is_empty() { @lead = @pace }
  if @gaps.first() is some(gap) and gap.item_number == @first_number {
    @lead += gap.steps
    @gaps.pop_front()
  }

  item
}

// Returns the items with their positions, starting from the end.
pub fn Line.riders(self) -> List<Rider> {
  var riders = List<Rider>(), position = @end_position() - @lead, next_gap = 0
  for index, item in @items {
    if @gaps.get(next_gap) is some(gap) and gap.item_number == @first_number + index {
      position -= gap.steps
      next_gap += 1
    }

    riders.push(Rider { item, position })
    position -= @pace
  }

  riders
}

// A save has positions and not gaps, so that it doesn't depend on how they're kept.
pub data SavedLine { length: Length, pace: Pace, riders: List<Rider> }

pub Line is StandIn {
  fn stand_in(self) -> SavedLine {
    SavedLine { length: @length, pace: @pace, riders: @riders() }
  }

  rejection = "must have items that fit on the belt and don't overlap"

  fn from_stand_in(take saved: SavedLine) -> Line? {
    var line = Line.new(saved.length, saved.pace)
    for rider in saved.riders {
      limit = if line.items.is_empty() {
        line.end_position()
      } else {
        line.last_position - line.pace
      }

      if line.is_full() or not 0 <= rider.position <= limit { return none }
      line.put_at(rider.item, rider.position)
    }

    line
  }
}

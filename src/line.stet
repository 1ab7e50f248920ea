// The items on one belt, kept as the gaps between them.
//
// Distances are in steps, and a step is how far the belt moves in one tick. Only the first gap
// ever shrinks, since everything behind it moves together. So a tick costs the same however many
// items there are.

import ./items { Item }

part proofs/line

// How many items fit on a belt.
pub type Length = u32 where it >= 1

// How many ticks a belt takes to move by one item, which is also an item's size in steps.
pub type Pace = u16 where it >= 1

// An item on a belt.
pub data Rider {
  item: Item,
  // The steps from the belt's start to the item's front, from 0 to length * pace. Its back may
  // still be on the belt before, and if that's faster, the next item there can overlap it.
  position: Int,
}

// The free steps in front of an item. Items are numbered as they enter, and not by their place in
// the line, so that no gap has to be renumbered when one leaves.
type Gap { item_number: Int, steps: Int }

pub type Line {
  pub readonly length: Length,
  pub readonly pace: Pace,
  // The item that's nearest the end comes first.
  pub readonly items: Deque<Item> = Deque(),
  first_number: Int = 0,
  // The steps from the first item to the end, or 0 if there's no item.
  lead: Int = 0,
  // Items that touch have no entry here, so a packed belt has nothing to search through.
  gaps: Deque<Gap> = Deque(),
  last_position: Int = 0,
}
  claim @is_consistent()

// Whether the fields describe a row of items that fits on the belt.
spec fn Line.is_consistent(self) -> Bool {
  gaps = @gaps.items()
  @items.size <= @length
    and @lead >= 0
    and every gap in gaps {
      gap.steps > 0 and @first_number < gap.item_number < @first_number + @items.size
    }
    and every later in 0..gaps.size {
      every earlier in 0..later { gaps[earlier].item_number < gaps[later].item_number }
    }
    and if @items.is_empty() {
      @lead == 0
    } else {
      0 <= @last_position == @position(@items.size - 1)
    }
}

// The free steps between the first item and the one with this number.
spec fn steps_before(gaps: [Gap], item_number: Int) -> Int {
  gaps.sum(gap => if gap.item_number <= item_number { gap.steps } else { 0 })
}

// Where an item is. The one that's nearest the end has index 0.
pub spec fn Line.position(self, index: Int) -> Int {
  @end_position() - @lead - index * @pace - steps_before(@gaps.items(), @first_number + index)
}

// How far an item may go before it meets the one ahead, or the belt's end.
spec fn Line.limit(self, index: Int) -> Int {
  if index == 0 { @end_position() } else { @position(index - 1) - @pace }
}

pub fn Line.new(length: Length, pace: Pace) -> Line {
  claim result.items.is_empty()

  Line { length, pace }
}

pub spec fn Line.held(self, kind: Item) -> Int { @items.items().count(item => item == kind) }

// How many items have left the end.
pub spec fn Line.departures(self) -> Int { @first_number }

fn Line.end_position(self) -> Int { Int(@length) * Int(@pace) }

pub fn Line.is_full(self) -> Bool { @items.size >= @length }

// Whether the last item has moved far enough for another to follow it.
pub fn Line.is_start_clear(self) -> Bool { @items.is_empty() or @last_position >= @pace }

pub fn Line.has_room(self) -> Bool {
  claim result == (@items.size < @length and @limit(@items.size) >= 0)

  @is_start_clear() and not @is_full()
}

// Whether an item has reached the end.
pub fn Line.is_waiting(self) -> Bool {
  claim result == (@items.size > 0 and @position(0) == @length * @pace)

  @lead == 0 and not @items.is_empty()
}

// Whether every item is against the end or the item ahead.
pub fn Line.is_standing(self) -> Bool { @lead == 0 and @gaps.is_empty() }

// Whether an item has reached the end, or is one step from it.
pub spec fn Line.is_arriving(self) -> Bool {
  @items.size > 0 and @position(0) + 1 >= @length * @pace
}

// Whether each item has moved on by a step, unless it's against the end or the item ahead.
pub spec fn Line.is_one_step_after(self, before: Line) -> Bool {
  @items.items() == before.items.items() and every index in 0..@items.size {
    @position(index) == min(before.position(index) + 1, @limit(index))
  }
}

pub spec fn Line.has_same_positions(self, other: Line) -> Bool {
  every index in 0..@items.size { @position(index) == other.position(index) }
}

// Moves each item that isn't held up by one step.
pub fn Line.advance(edit self) {
  claim identical(@items, old @items) and @departures() == old @departures()
  claim @is_waiting() == old @is_arriving()

  // A full belt moves on every tick until its start is clear, which takes at most its pace.
  claim if @is_full() {
    @position(@length - 1) == min((old self).position(@length - 1) + 1, @pace)
  }

  claim @is_one_step_after(old self)
  claim (old self).is_standing() == @has_same_positions(old self)

  if @lead > 0 {
    @lead -= 1
  } else {
    spec before = @gaps.items()
    edit gap = @gaps.first() else return
    gap.steps -= 1
    if gap.steps == 0 { @gaps.pop_front() }
    proof first_gap_shrinks(before, @gaps.items())
  }

  @last_position += 1
}

// Puts an item on at the start.
pub fn Line.put(edit self, item: Item) {
  require @has_room()
  claim every kind: Item { @held(kind) == old @held(kind) + Int(item == kind) }
  claim @items.items() == old @items.items() + [item]
  claim @departures() == old @departures() and @is_waiting() == old @is_waiting()
  claim @position(@items.size - 1) == 0
  claim every index in 0..old @items.size { @position(index) == (old self).position(index) }

  @put_at(item, 0)
}

fn Line.put_at(edit self, item: Item, position: Int) {
  proved require not @is_full() and 0 <= position <= @limit(@items.size)
  claim @items.items() == old @items.items() + [item]
  claim @position(@items.size - 1) == position
  claim every index in 0..old @items.size { @position(index) == (old self).position(index) }

  steps = @last_position - @pace - position
  if @items.is_empty() {
    @lead = @end_position() - position
  } else if steps > 0 {
    @gaps.push_back(Gap { item_number: @first_number + @items.size, steps })
  }

  @items.push_back(item)
  @last_position = position
}

// Takes off the item that's waiting at the end.
pub fn Line.remove_first(edit self) -> Item {
  require @is_waiting()
  claim every kind: Item { @held(kind) == old @held(kind) - Int(result == kind) }
  claim [result] + @items.items() == old @items.items()
  claim @departures() == old @departures() + 1
  claim every index in 0..@items.size { @position(index) == (old self).position(index + 1) }

  @pop_first()
}

fn Line.pop_first(edit self) -> Item {
  proved require not @items.is_empty()
  claim [result] + @items.items() == old @items.items()
  claim every index in 0..@items.size { @position(index) == (old self).position(index + 1) }

  item = @items.pop_front() else panic("the caller knows that there's an item")
  @first_number += 1
  @lead = if @items.is_empty() { 0 } else { @lead + @pace }
  if @gaps.first() is some(gap) and gap.item_number == @first_number {
    @lead += gap.steps
    @gaps.pop_front()
  }

  item
}

// Whether a line has given up just these first items, and has all the others where they were.
pub spec fn Line.is_rest_of(self, before: Line, cut: [Item]) -> Bool {
  @pace == before.pace
    and cut + @items.items() == before.items.items()
    and every index in 0..@items.size { @position(index) == before.position(cut.size + index) }
}

// Whether an item would be on a belt of this length, and that could hold it and all those behind.
pub spec fn Line.would_fit(self, index: Int, length: Int) -> Bool {
  @position(index) <= length * @pace and @items.size - index <= length
}

// Moves the end, and no item. Takes off those that no longer fit, and returns them from the end.
pub fn Line.set_length(edit self, length: Length) -> List<Item> {
  claim @length == length and @is_rest_of(old self, result)
  claim every index in 0..result.size { not (old self).would_fit(index, length) }
  claim if length >= old @length { result.is_empty() }
  claim if length == old @length { identical(self, old self) }
  claim every kind: Item {
    @held(kind) == old @held(kind) - result.count(item => item == kind)
  }

  growth = (Int(length) - @length) * @pace
  var cut = List<Item>()

  // An item at the very end has to go too, if another has just come on and would be one too many.
  while not @items.is_empty() and (@lead + growth < 0 or @items.size > length) {
    invariant @length == old @length and @is_rest_of(old self, cut)
    invariant every index in 0..cut.size { not (old self).would_fit(index, length) }
    invariant if length >= @length { cut.is_empty() and identical(self, old self) }

    cut.push(@pop_first())
  }

  if not @items.is_empty() { @lead += growth }
  @length = length
  cut
}

// Returns the items with their positions, starting from the end.
pub fn Line.riders(self) -> List<Rider> {
  claim result.size == @items.size
  claim every index, rider in result {
    rider.item == @items[index] and rider.position == @position(index)
  }

  var riders = List<Rider>(), position = @end_position() - @lead, next_gap = 0
  for index, item in @items {
    spec gaps = @gaps.items()

    invariant riders.size == index and 0 <= next_gap <= gaps.size
    invariant every at in 0..gaps.size {
      (at < next_gap) == (gaps[at].item_number < @first_number + index)
    }

    invariant position
      == @end_position() - @lead - index * @pace - gaps[..next_gap].sum(gap => gap.steps)

    if @gaps.get(next_gap) is some(gap) and gap.item_number == @first_number + index {
      position -= gap.steps
      next_gap += 1
    }

    proof steps_before_are_a_prefix(gaps, next_gap, @first_number + index)
    riders.push(Rider { item, position })
    position -= @pace
  }

  riders
}

// A save has positions and not gaps, so that it doesn't depend on how they're kept.
pub data SavedLine { length: Length, pace: Pace, riders: List<Rider> }

spec fn SavedLine.fits(self) -> Bool {
  every at in 0..@riders.size { @has_place_for(at) }
}

spec fn SavedLine.has_place_for(self, at: Int) -> Bool {
  if not 0 <= at < min(@riders.size, @length) { return false }
  limit = if at == 0 { @length * @pace } else { @riders[at - 1].position - @pace }
  0 <= @riders[at].position <= limit
}

// Whether a save has just this line's items, in their places.
spec fn Line.matches(self, saved: SavedLine) -> Bool {
  saved.length == @length
    and saved.pace == @pace
    and saved.riders.size == @items.size
    and every at, rider in saved.riders {
      rider.item == @items[at] and rider.position == @position(at)
    }
}

pub Line is StandIn {
  fn stand_in(self) -> SavedLine {
    claim @matches(result) and result.fits()

    SavedLine { length: @length, pace: @pace, riders: @riders() }
  }

  rejection = "must have items that fit on the belt and don't overlap"

  fn from_stand_in(take saved: SavedLine) -> Line? {
    claim (result is not none) == (old saved).fits()
    claim if result is some(line) { line.matches(old saved) }

    var line = Line.new(saved.length, saved.pace)
    for rider in saved.riders {
      spec done = line.items.size

      invariant every at in 0..done {
        saved.riders[at].item == line.items[at] and saved.riders[at].position == line.position(at)
      }

      limit = if line.items.is_empty() {
        line.end_position()
      } else {
        line.last_position - line.pace
      }

      if line.is_full() or not 0 <= rider.position <= limit { return none }
      line.put_at(rider.item, rider.position)
    }

    line
  }
}

// On any belt, each item is on the belt, and is at least an item's size behind the one ahead.
pub proof fn items_never_overlap(line: Line) {
  claim every index in 0..line.items.size { 0 <= line.position(index) <= line.length * line.pace }
  claim every index in 1..line.items.size {
    line.position(index) + line.pace <= line.position(index - 1)
  }
}

// A full belt's start is clear just when all its items have closed up against its end.
pub proof fn full_line_packs(line: Line) {
  claim if line.is_full() {
    line.last_position <= line.pace
      and line.is_start_clear() == (line.is_waiting() and line.gaps.is_empty())
  }
}

fn Line.positions(self) -> List<Int> { @riders().map(rider => rider.position) }

test "an item takes length times pace ticks to reach the end, and waits there" {
  var line = Line.new(3, 4)
  line.put(Item(7))
  for _ in 0..11 { line.advance() }
  expect line.positions() == [11] and not line.is_waiting()
  for _ in 0..5 { line.advance() }
  expect line.positions() == [12]
  expect line.remove_first() == Item(7)
}

test "items close up behind one that waits" {
  var line = Line.new(4, 2)
  for tick in 0..=20 {
    line.advance()
    if tick is 0 | 5 | 8 { line.put(Item(1)) }
    if tick == 8 { expect line.positions() == [8, 3, 0] }
  }

  expect line.positions() == [8, 6, 4]
}

test "a shorter line keeps an item at its very end, unless that's one more than it holds" {
  is_crowded = each(false, true)
  var line = Line.new(9, 2)
  for number in 0..3 {
    line.put(Item(u32(number)))
    for _ in 0..2 { line.advance() }
  }

  if is_crowded { line.put(Item(3)) }
  cut = line.set_length(2)
  if is_crowded {
    expect cut == [Item(0), Item(1)] and line.positions() == [2, 0]
  } else {
    expect cut == [Item(0)] and line.positions() == [4, 2] and line.is_waiting()
  }
}

// The plain version moves every item on every tick.
fn advance_plainly(edit riders: List<Rider>, end: Int, pace: Int) {
  var limit = end
  for edit rider in riders {
    rider.position = min(rider.position + 1, limit)
    limit = rider.position - pace
  }
}

type Small = u16 where 1 <= it <= 6
type Tick { removes: Bool, puts: Item?, repeats: Small, new_length: Small? }

test "gaps give the same positions as moving each item" (
  first_length: Small,
  pace: Small,
  ticks: [Tick],
) {
  var line = Line.new(first_length, pace), plain = List<Rider>(), length = first_length
  is_dragged = each(false, true)
  for tick in ticks {
    if is_dragged and tick.new_length is some(new_length) {
      length = new_length
      kept = copy plain.filter(rider => rider.position <= Int(length) * pace).last_items(length)
      expect line.set_length(length) == plain[..plain.size - kept.size].map(rider => rider.item)
      plain = kept
      expect line.riders() == plain
    }

    end = Int(length) * pace
    for _ in 0..tick.repeats {
      line.advance()
      advance_plainly(edit plain, end, pace)

      expect line.is_waiting() == plain.any(rider => rider.position == end)
      if tick.removes and line.is_waiting() { expect line.remove_first() == plain.remove(0).item }

      expect line.has_room() == (plain.size < length and plain.all(rider => rider.position >= pace))
      if tick.puts is some(item) and line.has_room() {
        line.put(item)
        plain.push(Rider { item, position: 0 })
      }

      expect line.riders() == plain
    }
  }
}

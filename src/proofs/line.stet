// Lemmas about the gaps on a belt.

part of line

proof fn steps_before_are_a_prefix(gaps: [Gap], count: Int, item_number: Int) {
  require 0 <= count <= gaps.size
  require every at in 0..gaps.size { (at < count) == (gaps[at].item_number <= item_number) }
  claim steps_before(gaps, item_number) == gaps[..count].sum(gap => gap.steps)
}

// Closing the first gap by a step moves just the items that are behind it.
proof fn first_gap_shrinks(before: [Gap], after: [Gap]) {
  require before.size > 0 and every gap in before { gap.item_number >= before[0].item_number }
  require if before[0].steps == 1 {
    after == before[1..]
  } else {
    after.size == before.size
      and after[1..] == before[1..]
      and after[0].item_number == before[0].item_number
      and after[0].steps == before[0].steps - 1
  }

  claim every number: Int {
    if number < before[0].item_number {
      steps_before(after, number) == 0 and steps_before(before, number) == 0
    } else {
      steps_before(after, number) == steps_before(before, number) - 1
    }
  }
}

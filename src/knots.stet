// Runs a group of junctions where filters refuse some of the items on its full belts.
//
// Only its knots can go round, and src/circles.stet finds those. One of their circles may be a
// figure of eight, which is the only way that a junction passes two items at once.

import ./circles { Knot }
import ./groups { junction_at, marks_only }
import ./items { Item }
import ./layout { BeltId, Layout }
import ./overdue
import ./passing { fill_group, overflow_last }
import ./rounds { turn_due_circles, turn_if_ready }
import ./turns { is_fair, keeps_times }

// Fills the free room at the group's junctions, and then moves its knots round. Each knot is
// overdue by itself.
pub fn run_knots(
  edit layout: Layout,
  members: [u32],
  knots: [Knot],
  group_of: [u32],
  edit is_done: [Bool],
) {
  proved require layout.is_wired() and is_done.size == group_of.size == layout.stations.values.size
  proved require members.size > 0 and every junction in members { junction < group_of.size }
  claim is_fair(old layout, layout, old is_done, is_done)
  claim if every junction in members { group_of[junction] == group_of[members[0]] } {
    marks_only(group_of, group_of[members[0]], old is_done, is_done)
  }

  claim layout.is_built_like(old layout) and keeps_times(old layout, layout)
  claim every kind: Item { layout.held(kind) == old layout.held(kind) }

  group = group_of[members[0]]
  for knot in knots {
    invariant marks_only(group_of, group, old is_done, is_done)

    spec before = layout
    spec was_done = is_done
    hold_if_overdue(edit layout, knot, group_of, group, edit is_done)
    proof turns.fair_steps_add_up(old layout, before, layout, old is_done, was_done, is_done)
  }

  spec held = layout
  spec held_done = is_done
  fill_group(edit layout, overflow_last(layout, members), group_of, edit is_done)
  proof turns.fair_steps_add_up(old layout, held, layout, old is_done, held_done, is_done)
  for knot in knots {
    invariant is_fair(old layout, layout, old is_done, is_done)

    spec before = layout
    spec was_done = is_done
    turn_knot(edit layout, knot, group_of, group, edit is_done)
    proof turns.fair_steps_add_up(old layout, before, layout, old is_done, was_done, is_done)
  }
}

// An overdue knot goes round if it has closed up. Either way, its junctions fill no room.
fn hold_if_overdue(
  edit layout: Layout,
  knot: Knot,
  group_of: [u32],
  group: u32,
  edit is_done: [Bool],
) {
  proved require layout.is_wired() and is_done.size == group_of.size == layout.stations.values.size
  claim is_fair(old layout, layout, old is_done, is_done)
  claim marks_only(group_of, group, old is_done, is_done)
  claim layout.is_built_like(old layout) and keeps_times(old layout, layout)
  claim every kind: Item { layout.held(kind) == old layout.held(kind) }

  status = overdue.begin_tick(edit layout, knot.belts, knot.is_lone)
  spec kept = layout

  // No item has moved yet.
  proof turns.keeping_turns_is_fair(old layout, kept, is_done)
  match status {
    :on_time => {}
    :closing_up => {
      for junction in ends_of(layout, knot.belts, group_of, group) { is_done[junction] = true }
    }
    :must_go_round => {
      turn_knot(edit layout, knot, group_of, group, edit is_done)
      proof turns.fair_steps_add_up(old layout, kept, layout, old is_done, old is_done, is_done)
    }
  }
}

fn turn_knot(edit layout: Layout, knot: Knot, group_of: [u32], group: u32, edit is_done: [Bool]) {
  proved require layout.is_wired() and is_done.size == group_of.size == layout.stations.values.size
  claim is_fair(old layout, layout, old is_done, is_done)
  claim marks_only(group_of, group, old is_done, is_done)
  claim layout.is_built_like(old layout) and keeps_times(old layout, layout)
  claim every kind: Item { layout.held(kind) == old layout.held(kind) }

  for circle in knot.shortest_circles {
    spec before = layout
    spec was_done = is_done
    turn_if_ready(edit layout, circle, group_of, group, edit is_done)
    proof turns.fair_steps_add_up(old layout, before, layout, old is_done, was_done, is_done)
  }

  spec turned = layout
  spec turned_done = is_done
  (junctions, belts) = (ends_of(layout, knot.belts, group_of, group), Set.of(knot.belts))
  turn_due_circles(edit layout, junctions, group_of, id => belts.has(id), edit is_done)
  proof turns.fair_steps_add_up(old layout, turned, layout, old is_done, turned_done, is_done)
}

// Nothing is proved of the search for knots, so this checks that what it found is in the group.
fn ends_of(layout: Layout, belts: [BeltId], group_of: [u32], group: u32) -> List<u32> {
  claim result.size > 0 and every junction in result { turns.is_in(group_of, group, junction) }

  ends = belts.filter_map(id => junction_at(layout, layout.belt(id).end)).map(at => u32(at))
  if ends.is_empty() or ends.any(junction => group_of.get(junction) != group) {
    panic("a knot is made of its group's belts")
  }

  ends
}

// Moves full circles round.
//
// A circle that goes round uses up no turn for a free place. But its belt has just moved, and may
// have no item waiting when a place comes, so the junction then keeps the place for it.

import ./circles { Circle, Crossing }
import ./groups { is_all_to_do, is_fresh_group, junction_at, marks_only, upstream_on_circle }
import ./items { Item }
import ./layout { BeltId, Layout, end_turn }
import ./passing { put_on }
import ./turns {
  end_at, entered, is_fair, is_full, is_waiting, keeps_queues, keeps_times, left, start_at,
}

part proofs/rounds

// Moves round the circles whose turn it is at a knot's junctions. `is_in_knot` says which of the
// group's full belts are the knot's own.
pub fn turn_due_circles(
  edit layout: Layout,
  members: [u32],
  group_of: [u32],
  is_in_knot: pure fn(BeltId) -> Bool,
  edit is_done: [Bool],
) {
  spec group = Int(group_of[members[0]])
  spec is_fresh = is_fresh_group(members, group_of, old is_done)
  spec is_due = is_fresh
    and (every id: BeltId { is_in_knot(id) })
    and turns.is_closed_up(old layout, group_of, group)
    and not turns.has_refusal(old layout, group_of, group)

  proved require layout.is_wired() and is_done.size == group_of.size == layout.stations.values.size
  proved require members.size > 0 and every junction in members { junction < group_of.size }
  claim is_fair(old layout, layout, old is_done, is_done)
  claim if every junction in members { group_of[junction] == group } {
    marks_only(group_of, group, old is_done, is_done)
  }

  claim if is_due { turns.has_gone_round(old layout, layout, group_of, group) }
  claim keeps_queues(old layout, layout)
  claim layout.is_built_like(old layout) and keeps_times(old layout, layout)
  claim every kind: Item { layout.held(kind) == old layout.held(kind) }

  for tried, junction in members {
    invariant if is_due {
      if tried == 0 {
        identical(layout, old layout) and is_done == old is_done
      } else {
        turns.has_gone_round(old layout, layout, group_of, group)
      }
    }

    spec before = layout
    spec was_done = is_done
    circle = find_circle(layout, junction, group_of, is_in_knot, edit is_done)
    if not circle.is_empty() { turn_circle(edit layout, circle) }
    proof going_round_is_fair(before, layout, was_done, is_done, circle)

    // In a group that has closed up, the very first search finds a circle.
    prove if is_due { turns.has_gone_round(old layout, layout, group_of, group) } by {
      if tried == 0 {
        prove circle.size > 0 and group_of[circle[0].junction] == group
      }

      turns.has_still_gone_round(
        old layout,
        before,
        layout,
        old is_done,
        was_done,
        is_done,
        group_of,
        group,
      )
    }

    proof turns.fair_steps_add_up(old layout, before, layout, old is_done, was_done, is_done)
  }
}

// Moves one circle round, which may be a figure of eight. If it can't go yet, its junctions wait.
pub fn turn_if_ready(
  edit layout: Layout,
  circle: Circle,
  group_of: [u32],
  group: u32,
  edit is_done: [Bool],
) {
  proved require layout.is_wired() and is_done.size == group_of.size == layout.stations.values.size
  claim is_fair(old layout, layout, old is_done, is_done)
  claim marks_only(group_of, group, old is_done, is_done)
  claim layout.is_built_like(old layout) and keeps_times(old layout, layout)
  claim every kind: Item { layout.held(kind) == old layout.held(kind) }

  check_circle(layout, circle, group_of, group)
  is_ready = not circle.any(crossing => is_done[crossing.junction]) and can_go_round(layout, circle)
  for crossing in circle { is_done[crossing.junction] = true }
  if is_ready { turn_circle(edit layout, circle) }
  proof going_round_is_fair(
    old layout,
    layout,
    old is_done,
    is_done,
    if is_ready { circle } else { [] },
  )
}

// Nothing is proved of the search for shortest circles, so this checks what it found.
fn check_circle(layout: Layout, circle: [Crossing], group_of: [u32], group: u32) {
  claim circle.size > 0 and is_circle(layout, circle)
  claim every crossing in circle { turns.is_in(group_of, group, crossing.junction) }

  var listed = Set<BeltId>()
  for at, crossing in circle {
    belt = layout.belt(crossing.belt)
    behind = circle[if at + 1 == circle.size { 0 } else { at + 1 }]
    if not listed.add(crossing.belt)
        or group_of.get(crossing.junction) != group
        or junction_at(layout, belt.end) != crossing.junction
        or junction_at(layout, belt.start) != behind.junction {
      panic("a circle goes round within its group, and by each belt once")
    }
  }

  if circle.is_empty() { panic("a circle has a belt") }
}

// Goes upstream from a junction, by the belts whose turn it is, and returns the circle that they
// lead to, in that order. It's empty if there's no circle, or one that can't move yet.
fn find_circle(
  layout: Layout,
  first: Int,
  group_of: [u32],
  is_in_knot: pure fn(BeltId) -> Bool,
  edit is_done: [Bool],
) -> Circle {
  spec group = Int(group_of[first])
  spec is_due = (every id: BeltId { is_in_knot(id) })
    and turns.is_closed_up(layout, group_of, group)
    and not turns.has_refusal(layout, group_of, group)
    and is_all_to_do(group_of, group, old is_done)

  proved require layout.is_wired()
    and 0 <= first < is_done.size
    and is_done.size == group_of.size == layout.stations.values.size
  claim if is_due { result.size > 0 }
  claim marks_only(group_of, group, old is_done, is_done)
  claim every crossing in result { group_of[crossing.junction] == group }
  claim is_ready_circle(layout, result) and is_allowed_round(layout, result)
  claim has_no_junction_twice(result)
  claim every at in 0..is_done.size {
    if (old is_done)[at] { is_done[at] }
  }

  claim every crossing in result {
    is_done[crossing.junction] and not (old is_done)[crossing.junction]
  }

  var path = List<Crossing>(), junction = first
  while not is_done[junction] {
    invariant every at in 0..is_done.size {
      if (old is_done)[at] { is_done[at] }
    }

    invariant every crossing in path {
      can_cross(layout, crossing)
        and is_done[crossing.junction]
        and not (old is_done)[crossing.junction]
    }

    invariant has_no_belt_twice(path) and has_no_junction_twice(path)
    invariant turns.is_in(group_of, group, junction) and every crossing in path {
      turns.is_inside(layout, group_of, group, crossing.belt)
        and group_of[crossing.junction] == group
    }

    invariant every at in 0..is_done.size {
      if is_done[at] and not (old is_done)[at] {
        any crossing in path { crossing.junction == at }
      }
    }

    invariant every at, crossing in path {
      start_at(layout, crossing.belt)
        == if at + 1 == path.size { junction } else { path[at + 1].junction }
    }

    is_done[junction] = true
    proof turns.all_are_listed(layout)

    // Once a group has closed up, each junction has a circle's belt waiting, so the search goes on.
    prove if is_due {
      any id in layout.stations.values[junction].circle_queue() {
        is_waiting(layout, id) and turns.is_inside(layout, group_of, group, id)
      }
    }

    (belt, upstream) = next_on_circle(layout, junction, group_of, is_in_knot) else return []
    path.push(Crossing { junction, belt })
    junction = upstream
  }

  start = path.find_where(crossing => crossing.junction == junction) else return []
  path.remove_range(0, start)
  proof circle_is_full(layout, path)
  prove if is_due { is_allowed_round(layout, path) }
  if can_go_round(layout, path) { path } else { [] }
}

// Returns the first waiting input that's on one of the knot's circles, and the junction at its
// start. Other inputs are passed over, since a circle has no room for one more item.
fn next_on_circle(
  layout: Layout,
  junction: Int,
  group_of: [u32],
  is_in_knot: pure fn(BeltId) -> Bool,
) -> (BeltId, Int)? {
  spec group = Int(group_of[junction])
  spec queue = layout.stations.values[junction].circle_queue()

  proved require layout.is_wired() and 0 <= junction < group_of.size == layout.stations.values.size
  claim if result is some((belt, _)) {
    turns.is_inside(layout, group_of, group, belt)
  } else {
    every id in queue {
      not (is_in_knot(id)
        and is_waiting(layout, id)
        and turns.is_inside(layout, group_of, group, id))
    }
  }

  claim if result is some((belt, upstream)) {
    can_cross(layout, Crossing { junction, belt }) and start_at(layout, belt) == upstream
  }

  proof turns.all_are_listed(layout)
  for input in layout.stations.values[junction].circle_queue() {
    if not layout.belt(input).line.is_waiting() or not is_in_knot(input) { continue }
    upstream = upstream_on_circle(layout, input, junction, group_of) else continue
    return (input, upstream)
  }

  none
}

// Whether a circle's belts are all full and have closed up, and no filter stops it.
fn can_go_round(layout: Layout, circle: [Crossing]) -> Bool {
  claim result
    == (is_allowed_round(layout, circle) and every crossing in circle {
      is_full(layout, crossing.belt)
        and is_waiting(layout, crossing.belt)
        and turns.is_start_clear(layout, crossing.belt)
    })

  circle.all(crossing => {
    line = layout.belt(crossing.belt).line
    line.is_full() and line.is_waiting() and line.is_start_clear()
  }) and allows_round(layout, circle)
}

// Whether each belt of a circle allows the item that would come to it.
fn allows_round(layout: Layout, circle: [Crossing]) -> Bool {
  claim result == is_allowed_round(layout, circle)

  every at, crossing in circle {
    behind = layout.belt(circle[if at + 1 == circle.size { 0 } else { at + 1 }].belt)
    layout.belt(crossing.belt).allows(behind.first_item())
  }
}

// Passes an item at each crossing of a circle. The first is held back until there's room for it.
pub fn turn_circle(edit layout: Layout, circle: [Crossing]) {
  spec before = old layout
  spec belts = belts_of(circle)

  require not circle.is_empty()
  proved require layout.is_wired() and is_ready_circle(layout, circle)
  proved require is_allowed_round(layout, circle)
  claim has_moved(before, layout, belts, belts)

  // Going round frees no place, so no belt gains or loses a turn for one.
  claim keeps_queues(before, layout)
  claim layout.is_built_like(old layout) and keeps_times(old layout, layout)
  claim every kind: Item { layout.held(kind) == old layout.held(kind) }

  first = circle[0]
  var emptied = first.belt
  held = take_round(edit layout, first)
  proof circle_is_full(before, circle)
  prove held == turns.first_of(before, belts[0])
  prove turns.allows(before, belts[circle.size - 1], held)
  for done, crossing in circle[1..] {
    invariant emptied == belts[done] and has_moved(before, layout, belts[..done + 1], belts[..done])
    invariant layout.is_built_like(before) and keeps_times(before, layout)
    invariant every kind: Item { layout.held(kind) == before.held(kind) - Int(held == kind) }

    to = place_of_output(layout, crossing.junction, emptied)
    emptied = crossing.belt
    prove emptied == belts[done + 1] and turns.first_of(before, emptied) is not none
    prove turns.first_of(layout, emptied) == turns.first_of(before, emptied)
    item = take_round(edit layout, crossing)
    prove item == turns.first_of(before, belts[done + 1])
    prove turns.allows(before, belts[done], item)
    prove identical(turns.sieve_of(layout, belts[done]), turns.sieve_of(before, belts[done]))
    prove layout.stations.values[crossing.junction].outputs[to] == belts[done]
    put_on(edit layout, crossing.junction, to, item)
  }

  prove emptied == belts[circle.size - 1]
  prove identical(turns.sieve_of(layout, emptied), turns.sieve_of(before, emptied))
  put_on(edit layout, first.junction, place_of_output(layout, first.junction, emptied), held)
}

fn place_of_output(layout: Layout, junction: Int, belt: BeltId) -> Int {
  layout.stations.values[junction].outputs.find(belt) else panic("a belt's start lists it")
}

// Takes an item that's going round a full circle.
fn take_round(edit layout: Layout, crossing: Crossing) -> Item {
  claim layout.is_built_like(old layout) and keeps_times(old layout, layout)
  claim every kind: Item {
    layout.held(kind) == old layout.held(kind) - Int(result == kind)
  }

  edit station = layout.stations.at(layout.stations.id_at(crossing.junction))
  if station.circle_turns.is_empty() { station.circle_turns = station.inputs }
  place = station.circle_turns.find(crossing.belt) else panic("a belt's end lists it")
  end_turn(edit station.circle_turns, place)
  edit belt = layout.belts.at(crossing.belt.key())
  belt.keeps_turn = true
  belt.line.remove_first()
}

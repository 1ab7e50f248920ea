// Passes items through junctions.
//
// A full belt has room in the same tick that its first item leaves. So a junction can't choose an
// output until the junctions at the ends of its full outputs have chosen, and they go first. On a
// full circle none of them can go first, so they all pass an item at once.
//
// A circle that goes round uses up no turn for a free place. But its belt has just moved, and may
// have no item waiting when a place comes, so the junction then keeps the place for it.
//
// Exits that keep taking items would never let a circle go round, and its far belts get few free
// places. So once one has stood for too long, the junctions fill no room until it has gone round.
//
// A circle that a filter stops is left out of all that, and src/circles.stet finds the others. One
// of those may be a figure of eight, which is the only way that a junction passes two items at
// once.
//
// Junctions are named here by their positions in the layout's list of stations. src/turns.stet has
// the words that the claims use, and `stet doc src/junctions.stet --code` prints the code without
// them.

import ./circles { Knot }
import ./groups {
  belts_on_circles, full_belts, is_all_to_do, is_fresh_group, is_whole_group, junction_at,
  marks_only, upstream_on_circle,
}
import ./items { Item }
import ./layout { Belt, BeltId, Layout, end_turn }
import ./passing { fill_group, overflow_last, put_on }
import ./turns {
  end_at, entered, has_had_chance, is_fair, is_full, is_start_clear, is_waiting, keeps_queues,
  keeps_times, left, start_at,
}

part proofs/junctions

// How many times its slowest pace a circle lets one of its belts stand.
const paces_to_stand = 30

// A junction on a circle, with the belt that it's to take from.
type Crossing { junction: Int, belt: BeltId }

pub fn run(edit layout: Layout) {
  // The graph library doesn't claim that each station is in just one group, so that's supposed.
  spec found = full_belts(old layout).strongly_connected_components()
  spec is_grouped = (every at, label in found.labels { found.members(label).has(u32(at)) })
    and every label in 0..found.count {
      every at in found.members(label) { found.labels[at] == label }
    }

  proved require layout.is_wired()
  claim if is_grouped {
    every at in 0..layout.stations.values.size {
      has_had_chance(old layout, layout, at)
        or turns.has_stood_too_long(old layout, found.labels, found.labels[at])
        or turns.has_refusal(old layout, found.labels, found.labels[at])
    }
  }

  // An item crosses a junction only by `pass`, which obeys overflow, or by going round a circle.
  claim never uses Belt.put except [passing.pass, turn_circle]
  claim turns.goes_on(old layout, layout)
  claim every junction in 0..layout.stations.values.size {
    turns.served_first(old layout, layout, junction)
      or turns.used_no_turn(old layout, layout, junction)
  }

  claim layout.is_built_like(old layout) and keeps_times(old layout, layout)
  claim every kind: Item { layout.held(kind) == old layout.held(kind) }

  full = full_belts(layout)

  // Junctions are in one group if full belts lead from each to the other. Groups that are
  // downstream come first.
  groups = full.strongly_connected_components()
  var is_done = List.filled(layout.stations.size(), false)
  spec none_done = is_done
  for group in 0..groups.count {
    invariant is_fair(old layout, layout, none_done, is_done) and keeps_times(old layout, layout)
    invariant if is_grouped {
      every at, label in groups.labels {
        if label < group {
          has_had_chance(old layout, layout, at)
            or turns.has_stood_too_long(old layout, groups.labels, label)
            or turns.has_refusal(old layout, groups.labels, label)
        } else {
          not is_done[at]
        }
      }
    }

    spec before = layout
    spec was_done = is_done
    members = groups.members(group)
    has_circle = full.is_on_cycle(groups, members[0])
    prove if is_grouped {
      (if turns.has_stood_too_long(layout, groups.labels, group) {
        turns.has_stood_too_long(old layout, groups.labels, group)
      })
        and if turns.has_refusal(layout, groups.labels, group) {
          turns.has_refusal(old layout, groups.labels, group)
        }
    } by {
      turns.stand_is_kept(old layout, layout, none_done, is_done, groups.labels, group)
    }

    prove if is_grouped { is_whole_group(members, groups.labels, is_done) }
    run_group(edit layout, members, has_circle, groups.labels, edit is_done)
    proof turns.fair_steps_add_up(old layout, before, layout, none_done, was_done, is_done)
    proof turns.chances_add_up(old layout, before, layout, none_done, was_done, is_done)
  }
}

// Fills the free room at a group's junctions, and then moves its full circles round. If they're
// overdue, it leaves the room, and waits for all their belts to close up.
fn run_group(
  edit layout: Layout,
  members: [u32],
  has_circle: Bool,
  group_of: [u32],
  edit is_done: [Bool],
) {
  spec group = Int(group_of[members[0]])
  spec is_open = not turns.has_refusal(old layout, group_of, group)
  spec is_due = has_circle
    and is_open
    and is_fresh_group(members, group_of, old is_done)
    and turns.is_packed(old layout, group_of, group)
  spec is_whole = is_open and is_whole_group(members, group_of, old is_done)
  spec is_one_circle = belts_on_circles(old layout, members, group_of).size == members.size
  spec is_late =
    has_circle and is_whole and turns.must_go_round(old layout, group_of, group, is_one_circle)

  proved require layout.is_wired() and is_done.size == group_of.size == layout.stations.values.size
  proved require members.size > 0 and every junction in members { junction < group_of.size }
  claim is_fair(old layout, layout, old is_done, is_done)

  claim if is_fresh_group(members, group_of, old is_done) {
    marks_only(group_of, group, old is_done, is_done)
  }

  // No junction stands idle with an item waiting and room for it, unless a belt has stood too long.
  claim if is_whole and not turns.has_stood_too_long(old layout, group_of, group) {
    every junction in members { has_had_chance(old layout, layout, junction) }
  }

  // Full circles that have no other way to move always go round.
  claim if is_due { turns.has_gone_round(old layout, layout, group_of, group) }

  // So do those that are overdue, whatever room their exits have, as soon as they have closed up.
  // Until then no item moves, so nothing can put that off. Neither uses anyone's turn.
  claim if is_late and turns.is_closed_up(old layout, group_of, group) {
    turns.has_gone_round(old layout, layout, group_of, group)
  }

  claim if is_late and turns.is_closing_up(old layout, group_of, group) {
    turns.only_keeps_turns(old layout, layout)
  }

  claim if is_late { keeps_queues(old layout, layout) }
  claim layout.is_built_like(old layout) and keeps_times(old layout, layout)
  claim every kind: Item { layout.held(kind) == old layout.held(kind) }

  if not has_circle {
    fill_group(edit layout, members, group_of, edit is_done)
    return
  }

  belts = belts_on_circles(layout, members, group_of)
  if circles.has_refusal(layout, belts) {
    run_knots(edit layout, members, circles.knots(layout, belts), group_of, edit is_done)
    return
  }

  is_held = is_overdue(layout, belts, is_lone: belts.size == members.size)

  // The junctions are held only after a long stand, and always after one that isn't excused.
  prove if is_whole and is_held { turns.has_stood_too_long(layout, group_of, group) }
  prove if is_late { is_held }
  keep_turns_if_even(edit layout, belts)
  proof turns.stays_packed(old layout, layout, group_of, group)
  spec kept = layout

  // The wait below ends as soon as the group has closed up.
  prove if is_whole and turns.is_closed_up(old layout, group_of, group) {
    every id in belts { is_start_clear(layout, id) }
  }

  if is_held {
    if not belts.all(id => layout.belt(id).line.is_start_clear()) { return }
    excuse_stands(edit layout, belts)
    proof turns.stays_packed(kept, layout, group_of, group)
  } else {
    fill_group(edit layout, overflow_last(layout, members), group_of, edit is_done)
  }

  proof turns.fair_steps_add_up(old layout, kept, layout, old is_done, old is_done, is_done)
  spec before = layout
  spec was_done = is_done
  turn_group(edit layout, members, group_of, among: none, edit is_done)
  proof turns.chances_add_up(old layout, before, layout, old is_done, was_done, is_done)
  proof turns.fair_steps_add_up(old layout, before, layout, old is_done, was_done, is_done)
}

// Does the same for a group where filters refuse some items. Each knot is overdue by itself.
fn run_knots(
  edit layout: Layout,
  members: [u32],
  knots: [Knot],
  group_of: [u32],
  edit is_done: [Bool],
) {
  proved require layout.is_wired() and is_done.size == group_of.size == layout.stations.values.size
  proved require members.size > 0 and every junction in members { junction < group_of.size }
  claim is_fair(old layout, layout, old is_done, is_done)
  claim if every junction in members { group_of[junction] == group_of[members[0]] } {
    marks_only(group_of, group_of[members[0]], old is_done, is_done)
  }

  claim layout.is_built_like(old layout) and keeps_times(old layout, layout)
  claim every kind: Item { layout.held(kind) == old layout.held(kind) }

  group = group_of[members[0]]
  for knot in knots {
    invariant marks_only(group_of, group, old is_done, is_done)

    spec before = layout
    spec was_done = is_done
    hold_if_overdue(edit layout, knot, group_of, group, edit is_done)
    proof turns.fair_steps_add_up(old layout, before, layout, old is_done, was_done, is_done)
  }

  spec held = layout
  spec held_done = is_done
  fill_group(edit layout, overflow_last(layout, members), group_of, edit is_done)
  proof turns.fair_steps_add_up(old layout, held, layout, old is_done, held_done, is_done)
  for knot in knots {
    invariant is_fair(old layout, layout, old is_done, is_done)

    spec before = layout
    spec was_done = is_done
    turn_knot(edit layout, knot, group_of, group, edit is_done)
    proof turns.fair_steps_add_up(old layout, before, layout, old is_done, was_done, is_done)
  }
}

// An overdue knot goes round if it has closed up. Either way, its junctions fill no room.
fn hold_if_overdue(
  edit layout: Layout,
  knot: Knot,
  group_of: [u32],
  group: u32,
  edit is_done: [Bool],
) {
  proved require layout.is_wired() and is_done.size == group_of.size == layout.stations.values.size
  claim is_fair(old layout, layout, old is_done, is_done)
  claim marks_only(group_of, group, old is_done, is_done)
  claim layout.is_built_like(old layout) and keeps_times(old layout, layout)
  claim every kind: Item { layout.held(kind) == old layout.held(kind) }

  keep_turns_if_even(edit layout, knot.belts)
  spec kept = layout
  proof turns.keeping_turns_is_fair(old layout, kept, is_done)
  if not is_overdue(layout, knot.belts, knot.is_lone) { return }
  if not knot.belts.all(id => layout.belt(id).line.is_start_clear()) {
    for junction in ends_of(layout, knot.belts, group_of, group) { is_done[junction] = true }
    return
  }

  excuse_stands(edit layout, knot.belts)
  spec excused = layout
  proof turns.fair_steps_add_up(old layout, kept, excused, is_done, is_done, is_done)
  turn_knot(edit layout, knot, group_of, group, edit is_done)
  proof turns.fair_steps_add_up(old layout, excused, layout, old is_done, old is_done, is_done)
}

fn turn_knot(edit layout: Layout, knot: Knot, group_of: [u32], group: u32, edit is_done: [Bool]) {
  proved require layout.is_wired() and is_done.size == group_of.size == layout.stations.values.size
  claim is_fair(old layout, layout, old is_done, is_done)
  claim marks_only(group_of, group, old is_done, is_done)
  claim layout.is_built_like(old layout) and keeps_times(old layout, layout)
  claim every kind: Item { layout.held(kind) == old layout.held(kind) }

  for belts in knot.shortest_circles {
    spec before = layout
    spec was_done = is_done
    turn_if_ready(edit layout, belts, group_of, group, edit is_done)
    proof turns.fair_steps_add_up(old layout, before, layout, old is_done, was_done, is_done)
  }

  spec turned = layout
  spec turned_done = is_done
  junctions = ends_of(layout, knot.belts, group_of, group)
  turn_group(edit layout, junctions, group_of, Set.of(knot.belts), edit is_done)
  proof turns.fair_steps_add_up(old layout, turned, layout, old is_done, turned_done, is_done)
}

// Moves one circle round, which may be a figure of eight. If it can't go yet, its junctions wait.
fn turn_if_ready(
  edit layout: Layout,
  belts: [BeltId],
  group_of: [u32],
  group: u32,
  edit is_done: [Bool],
) {
  proved require layout.is_wired() and is_done.size == group_of.size == layout.stations.values.size
  claim is_fair(old layout, layout, old is_done, is_done)
  claim marks_only(group_of, group, old is_done, is_done)
  claim layout.is_built_like(old layout) and keeps_times(old layout, layout)
  claim every kind: Item { layout.held(kind) == old layout.held(kind) }

  circle = crossings_of(layout, belts, group_of, group)
  is_ready = circle.all(crossing => {
    line = layout.belt(crossing.belt).line
    not is_done[crossing.junction]
      and line.is_full()
      and line.is_waiting()
      and line.is_start_clear()
  }) and allows_round(layout, circle)

  for crossing in circle { is_done[crossing.junction] = true }
  if is_ready { turn_circle(edit layout, circle) }
  proof going_round_is_fair(
    old layout,
    layout,
    old is_done,
    is_done,
    if is_ready { circle } else { [] },
  )
}

// Lists a circle's crossings, going upstream. This too checks what the search has found.
fn crossings_of(layout: Layout, belts: [BeltId], group_of: [u32], group: u32) -> List<Crossing> {
  claim result.size > 0 and is_circle(layout, result)
  claim every crossing in result { turns.is_in(group_of, group, crossing.junction) }

  circle = belts.reversed().map(belt => {
    junction =
      junction_at(layout, layout.belt(belt).end) else panic("a circle's belts end at junctions")
    Crossing { junction, belt }
  })

  var listed = Set<BeltId>()
  for at, crossing in circle {
    behind = circle[if at + 1 == circle.size { 0 } else { at + 1 }]
    if not listed.add(crossing.belt)
        or group_of.get(crossing.junction) != group
        or junction_at(layout, layout.belt(crossing.belt).start) != behind.junction {
      panic("a circle goes round within its group, and by each belt once")
    }
  }

  if circle.is_empty() { panic("a circle has a belt") }
  circle
}

// Nothing is proved of the search for knots, so this checks that what it found is in the group.
fn ends_of(layout: Layout, belts: [BeltId], group_of: [u32], group: u32) -> List<u32> {
  claim result.size > 0 and every junction in result { turns.is_in(group_of, group, junction) }

  ends = belts.filter_map(id => junction_at(layout, layout.belt(id).end)).map(at => u32(at))
  if ends.is_empty() or ends.any(junction => group_of.get(junction) != group) {
    panic("a knot is made of its group's belts")
  }

  ends
}

// Moves a group's circles round, or just those that are among some of its belts.
fn turn_group(
  edit layout: Layout,
  members: [u32],
  group_of: [u32],
  among: Set<BeltId>?,
  edit is_done: [Bool],
) {
  spec group = Int(group_of[members[0]])
  spec is_fresh = is_fresh_group(members, group_of, old is_done)
  spec is_due = is_fresh
    and among is none
    and turns.is_closed_up(old layout, group_of, group)
    and not turns.has_refusal(old layout, group_of, group)

  proved require layout.is_wired() and is_done.size == group_of.size == layout.stations.values.size
  proved require members.size > 0 and every junction in members { junction < group_of.size }
  claim is_fair(old layout, layout, old is_done, is_done)
  claim if every junction in members { group_of[junction] == group } {
    marks_only(group_of, group, old is_done, is_done)
  }

  claim if is_due { turns.has_gone_round(old layout, layout, group_of, group) }
  claim keeps_queues(old layout, layout)
  claim layout.is_built_like(old layout) and keeps_times(old layout, layout)
  claim every kind: Item { layout.held(kind) == old layout.held(kind) }

  for tried, junction in members {
    invariant if is_due {
      if tried == 0 {
        identical(layout, old layout) and is_done == old is_done
      } else {
        turns.has_gone_round(old layout, layout, group_of, group)
      }
    }

    spec before = layout
    spec was_done = is_done
    circle = find_circle(layout, junction, group_of, among, edit is_done)
    if not circle.is_empty() { turn_circle(edit layout, circle) }
    proof going_round_is_fair(before, layout, was_done, is_done, circle)

    // In a group that has closed up, the very first search finds a circle.
    prove if is_due { turns.has_gone_round(old layout, layout, group_of, group) } by {
      if tried == 0 {
        prove circle.size > 0 and group_of[circle[0].junction] == group
      }

      turns.has_still_gone_round(
        old layout,
        before,
        layout,
        old is_done,
        was_done,
        is_done,
        group_of,
        group,
      )
    }

    proof turns.fair_steps_add_up(old layout, before, layout, old is_done, was_done, is_done)
  }
}

// On a full circle with one pace, turns are strict however fast the free places come. With several
// paces that would hold the fast belts to the speed of the slowest.
fn keep_turns_if_even(edit layout: Layout, belts: [BeltId]) {
  claim turns.only_keeps_turns(old layout, layout)
  claim layout.is_built_like(old layout) and keeps_times(old layout, layout)
  claim every kind: Item { layout.held(kind) == old layout.held(kind) }

  pace = layout.belt(belts[0]).line.pace
  if belts.any(id => layout.belt(id).line.pace != pace) { return }
  for id in belts { layout.belt(id).keeps_turn = true }
}

// Whether one of the belts on a group's circles had stood for too long when this tick began.
//
// Circles that share a junction take turns, so the one that goes round may not be the one that has
// stood. Its belts then count afresh, or the exits would be shut for as long as any was waiting.
fn is_overdue(layout: Layout, belts: [BeltId], is_lone: Bool) -> Bool {
  claim result == any id in belts {
    every other in belts {
      limit = 30 * turns.pace_of(layout, other)
      stood = turns.stood_ticks(layout, id)
      stood > limit and (is_lone or stood - turns.excused_ticks(layout, id) > limit)
    }
  }

  var limit = 0
  for done, id in belts {
    invariant every other in belts[..done] { limit >= 30 * turns.pace_of(layout, other) }
    invariant if done == 0 {
      limit == 0
    } else {
      any other in belts[..done] { limit == 30 * turns.pace_of(layout, other) }
    }

    limit = max(limit, paces_to_stand * Int(layout.belt(id).line.pace))
  }

  belts.any(id => {
    belt = layout.belt(id)
    belt.stood_ticks > limit and (is_lone or belt.stood_ticks - belt.excused_ticks > limit)
  })
}

fn excuse_stands(edit layout: Layout, belts: [BeltId]) {
  claim turns.only_keeps_turns(old layout, layout)
  claim layout.is_built_like(old layout) and keeps_times(old layout, layout)
  claim every kind: Item { layout.held(kind) == old layout.held(kind) }

  for id in belts {
    edit belt = layout.belt(id)
    belt.excused_ticks = belt.stood_ticks
  }
}

// Goes upstream from a junction, by the belts whose turn it is, and returns the circle that they
// lead to, in that order. It's empty if there's no circle, or one that can't move yet.
fn find_circle(
  layout: Layout,
  first: Int,
  group_of: [u32],
  among: Set<BeltId>?,
  edit is_done: [Bool],
) -> List<Crossing> {
  spec group = Int(group_of[first])
  spec is_due = among is none
    and turns.is_closed_up(layout, group_of, group)
    and not turns.has_refusal(layout, group_of, group)
    and is_all_to_do(group_of, group, old is_done)

  proved require layout.is_wired()
    and 0 <= first < is_done.size
    and is_done.size == group_of.size == layout.stations.values.size
  claim if is_due { result.size > 0 }
  claim marks_only(group_of, group, old is_done, is_done)
  claim every crossing in result { group_of[crossing.junction] == group }
  claim is_ready_circle(layout, result) and is_allowed_round(layout, result)
  claim has_no_junction_twice(result)
  claim every at in 0..is_done.size {
    if (old is_done)[at] { is_done[at] }
  }

  claim every crossing in result {
    is_done[crossing.junction] and not (old is_done)[crossing.junction]
  }

  var path = List<Crossing>(), junction = first
  while not is_done[junction] {
    invariant every at in 0..is_done.size {
      if (old is_done)[at] { is_done[at] }
    }

    invariant every crossing in path {
      can_cross(layout, crossing)
        and is_done[crossing.junction]
        and not (old is_done)[crossing.junction]
    }

    invariant has_no_belt_twice(path) and has_no_junction_twice(path)
    invariant turns.is_in(group_of, group, junction) and every crossing in path {
      turns.is_inside(layout, group_of, group, crossing.belt)
        and group_of[crossing.junction] == group
    }

    invariant every at in 0..is_done.size {
      if is_done[at] and not (old is_done)[at] {
        any crossing in path { crossing.junction == at }
      }
    }

    invariant every at, crossing in path {
      start_at(layout, crossing.belt)
        == if at + 1 == path.size { junction } else { path[at + 1].junction }
    }

    is_done[junction] = true
    proof turns.all_are_listed(layout)

    // Once a group has closed up, each junction has a circle's belt waiting, so the search goes on.
    prove if is_due {
      any id in layout.stations.values[junction].circle_queue() {
        is_waiting(layout, id) and turns.is_inside(layout, group_of, group, id)
      }
    }

    (belt, upstream) = next_on_circle(layout, junction, group_of, among) else return []
    path.push(Crossing { junction, belt })
    junction = upstream
  }

  start = path.find_where(crossing => crossing.junction == junction) else return []
  path.remove_range(0, start)
  is_ready = path.all(crossing => layout.belt(crossing.belt).line.is_start_clear())
  proof circle_is_full(layout, path)
  prove if is_due { is_allowed_round(layout, path) }
  if is_ready and allows_round(layout, path) { path } else { [] }
}

// Whether each belt of a circle allows the item that would come to it.
fn allows_round(layout: Layout, circle: [Crossing]) -> Bool {
  claim result == is_allowed_round(layout, circle)

  every at, crossing in circle {
    behind = layout.belt(circle[if at + 1 == circle.size { 0 } else { at + 1 }].belt)
    layout.belt(crossing.belt).allows(behind.first_item())
  }
}

// Returns the first waiting input that's on a full circle, and the junction at its
// start. Other inputs are passed over, since a circle has no room for one more item.
fn next_on_circle(
  layout: Layout,
  junction: Int,
  group_of: [u32],
  among: Set<BeltId>?,
) -> (BeltId, Int)? {
  spec group = Int(group_of[junction])
  spec queue = layout.stations.values[junction].circle_queue()

  proved require layout.is_wired() and 0 <= junction < group_of.size == layout.stations.values.size
  claim if result is some((belt, _)) {
    turns.is_inside(layout, group_of, group, belt)
  } else if among is none {
    every id in queue {
      not (is_waiting(layout, id) and turns.is_inside(layout, group_of, group, id))
    }
  }

  claim if result is some((belt, upstream)) {
    can_cross(layout, Crossing { junction, belt }) and start_at(layout, belt) == upstream
  }

  proof turns.all_are_listed(layout)
  for input in layout.stations.values[junction].circle_queue() {
    if not layout.belt(input).line.is_waiting() or among?.has(input) == false { continue }
    upstream = upstream_on_circle(layout, input, junction, group_of) else continue
    return (input, upstream)
  }

  none
}

// Passes an item at each crossing of a circle. The first is held back until there's room for it.
fn turn_circle(edit layout: Layout, circle: [Crossing]) {
  spec before = old layout
  spec belts = belts_of(circle)

  require not circle.is_empty()
  proved require layout.is_wired() and is_ready_circle(layout, circle)
  proved require is_allowed_round(layout, circle)
  claim has_moved(before, layout, belts, belts)

  // Going round frees no place, so no belt gains or loses a turn for one.
  claim keeps_queues(before, layout)
  claim layout.is_built_like(old layout) and keeps_times(old layout, layout)
  claim every kind: Item { layout.held(kind) == old layout.held(kind) }

  first = circle[0]
  var emptied = first.belt
  held = take_round(edit layout, first)
  proof circle_is_full(before, circle)
  prove held == turns.first_of(before, belts[0])
  prove turns.allows(before, belts[circle.size - 1], held)
  for done, crossing in circle[1..] {
    invariant emptied == belts[done] and has_moved(before, layout, belts[..done + 1], belts[..done])
    invariant layout.is_built_like(before) and keeps_times(before, layout)
    invariant every kind: Item { layout.held(kind) == before.held(kind) - Int(held == kind) }

    to = place_of_output(layout, crossing.junction, emptied)
    emptied = crossing.belt
    prove emptied == belts[done + 1] and turns.first_of(before, emptied) is not none
    prove turns.first_of(layout, emptied) == turns.first_of(before, emptied)
    item = take_round(edit layout, crossing)
    prove item == turns.first_of(before, belts[done + 1])
    prove turns.allows(before, belts[done], item)
    prove identical(turns.sieve_of(layout, belts[done]), turns.sieve_of(before, belts[done]))
    prove layout.stations.values[crossing.junction].outputs[to] == belts[done]
    put_on(edit layout, crossing.junction, to, item)
  }

  prove emptied == belts[circle.size - 1]
  prove identical(turns.sieve_of(layout, emptied), turns.sieve_of(before, emptied))
  put_on(edit layout, first.junction, place_of_output(layout, first.junction, emptied), held)
}

fn place_of_output(layout: Layout, junction: Int, belt: BeltId) -> Int {
  layout.stations.values[junction].outputs.find(belt) else panic("a belt's start lists it")
}

// Takes an item that's going round a full circle.
fn take_round(edit layout: Layout, crossing: Crossing) -> Item {
  claim layout.is_built_like(old layout) and keeps_times(old layout, layout)
  claim every kind: Item {
    layout.held(kind) == old layout.held(kind) - Int(result == kind)
  }

  edit station = layout.stations.at(layout.stations.id_at(crossing.junction))
  if station.circle_turns.is_empty() { station.circle_turns = station.inputs }
  place = station.circle_turns.find(crossing.belt) else panic("a belt's end lists it")
  end_turn(edit station.circle_turns, place)
  edit belt = layout.belts.at(crossing.belt.key())
  belt.keeps_turn = true
  belt.line.remove_first()
}

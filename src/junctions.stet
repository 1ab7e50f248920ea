// Passes items through junctions.
//
// A full belt has room in the same tick that its first item leaves. So a junction can't choose an
// output until the junctions at the ends of its full outputs have chosen, and they go first. On a
// full circle none of them can go first, so they all pass an item at once.
//
// This file runs the groups of src/groups.stet in that order. In each, src/overdue.stet says
// whether the circles have to go round, src/passing.stet fills the free room, and src/rounds.stet
// moves the circles. Where filters stop some of them, src/knots.stet takes those steps for the
// others.
//
// src/circles.stet explains the words for circles, and src/turns.stet those that the claims use.
// `stet doc src/junctions.stet --code` prints the code without its claims.

import ./circles
import ./groups { belts_on_circles, full_belts, is_fresh_group, is_whole_group, marks_only }
import ./items { Item }
import ./knots { run_knots }
import ./layout { Belt, Layout }
import ./overdue
import ./passing { fill_group, overflow_last }
import ./rounds { turn_due_circles }
import ./turns { has_had_chance, is_fair, keeps_queues, keeps_times }

pub fn run(edit layout: Layout) {
  // The graph library doesn't claim that each station is in just one group, so that's supposed.
  spec found = full_belts(old layout).strongly_connected_components()
  spec is_grouped = (every at, label in found.labels { found.members(label).has(u32(at)) })
    and every label in 0..found.count {
      every at in found.members(label) { found.labels[at] == label }
    }

  proved require layout.is_wired()
  claim if is_grouped {
    every at in 0..layout.stations.values.size {
      has_had_chance(old layout, layout, at)
        or turns.has_stood_too_long(old layout, found.labels, found.labels[at])
        or turns.has_refusal(old layout, found.labels, found.labels[at])
    }
  }

  // An item crosses a junction only by `pass`, which obeys overflow, or by going round a circle.
  claim never uses Belt.put except [passing.pass, rounds.turn_circle]
  claim turns.goes_on(old layout, layout)
  claim every junction in 0..layout.stations.values.size {
    turns.served_first(old layout, layout, junction)
      or turns.used_no_turn(old layout, layout, junction)
  }

  claim layout.is_built_like(old layout) and keeps_times(old layout, layout)
  claim every kind: Item { layout.held(kind) == old layout.held(kind) }

  full = full_belts(layout)

  // Junctions are in one group if full belts lead from each to the other. Groups that are
  // downstream come first.
  groups = full.strongly_connected_components()
  var is_done = List.filled(layout.stations.size(), false)
  spec none_done = is_done
  for group in 0..groups.count {
    invariant is_fair(old layout, layout, none_done, is_done) and keeps_times(old layout, layout)
    invariant if is_grouped {
      every at, label in groups.labels {
        if label < group {
          has_had_chance(old layout, layout, at)
            or turns.has_stood_too_long(old layout, groups.labels, label)
            or turns.has_refusal(old layout, groups.labels, label)
        } else {
          not is_done[at]
        }
      }
    }

    spec before = layout
    spec was_done = is_done
    members = groups.members(group)
    has_circle = full.is_on_cycle(groups, members[0])
    prove if is_grouped {
      (if turns.has_stood_too_long(layout, groups.labels, group) {
        turns.has_stood_too_long(old layout, groups.labels, group)
      })
        and if turns.has_refusal(layout, groups.labels, group) {
          turns.has_refusal(old layout, groups.labels, group)
        }
    } by {
      turns.stand_is_kept(old layout, layout, none_done, is_done, groups.labels, group)
    }

    prove if is_grouped { is_whole_group(members, groups.labels, is_done) }
    run_group(edit layout, members, has_circle, groups.labels, edit is_done)
    proof turns.fair_steps_add_up(old layout, before, layout, none_done, was_done, is_done)
    proof turns.chances_add_up(old layout, before, layout, none_done, was_done, is_done)
  }
}

// Fills the free room at a group's junctions, and then moves its full circles round. If they're
// overdue, it leaves the room, and waits for all their belts to close up.
fn run_group(
  edit layout: Layout,
  members: [u32],
  has_circle: Bool,
  group_of: [u32],
  edit is_done: [Bool],
) {
  spec group = Int(group_of[members[0]])
  spec is_open = not turns.has_refusal(old layout, group_of, group)
  spec is_due = has_circle
    and is_open
    and is_fresh_group(members, group_of, old is_done)
    and turns.is_packed(old layout, group_of, group)
  spec is_whole = is_open and is_whole_group(members, group_of, old is_done)
  spec is_one_circle = belts_on_circles(old layout, members, group_of).size == members.size
  spec is_late =
    has_circle and is_whole and turns.must_go_round(old layout, group_of, group, is_one_circle)

  proved require layout.is_wired() and is_done.size == group_of.size == layout.stations.values.size
  proved require members.size > 0 and every junction in members { junction < group_of.size }
  claim is_fair(old layout, layout, old is_done, is_done)

  claim if is_fresh_group(members, group_of, old is_done) {
    marks_only(group_of, group, old is_done, is_done)
  }

  // No junction stands idle with an item waiting and room for it, unless a belt has stood too long.
  claim if is_whole and not turns.has_stood_too_long(old layout, group_of, group) {
    every junction in members { has_had_chance(old layout, layout, junction) }
  }

  // Full circles that have no other way to move always go round.
  claim if is_due { turns.has_gone_round(old layout, layout, group_of, group) }

  // So do those that are overdue, whatever room their exits have, as soon as they have closed up.
  // Until then no item moves, so nothing can put that off. Neither uses anyone's turn.
  claim if is_late and turns.is_closed_up(old layout, group_of, group) {
    turns.has_gone_round(old layout, layout, group_of, group)
  }

  claim if is_late and turns.is_closing_up(old layout, group_of, group) {
    turns.only_keeps_turns(old layout, layout)
  }

  claim if is_late { keeps_queues(old layout, layout) }
  claim layout.is_built_like(old layout) and keeps_times(old layout, layout)
  claim every kind: Item { layout.held(kind) == old layout.held(kind) }

  if not has_circle {
    fill_group(edit layout, members, group_of, edit is_done)
    return
  }

  belts = belts_on_circles(layout, members, group_of)
  if circles.has_refusal(layout, belts) {
    run_knots(edit layout, members, circles.knots(layout, belts), group_of, edit is_done)
    return
  }

  // With no refusal, the belts are a single knot.
  status = overdue.begin_tick(edit layout, belts, is_lone: belts.size == members.size)
  proof turns.stays_packed(old layout, layout, group_of, group)
  spec kept = layout

  // The junctions are held only after a long stand, and always after one that isn't excused.
  prove if is_whole and status != :on_time { turns.has_stood_too_long(old layout, group_of, group) }
  prove if is_late { status != :on_time }

  // The wait ends as soon as the group has closed up.
  prove if is_whole and turns.is_closed_up(old layout, group_of, group) { status != :closing_up }
  match status {
    :on_time => fill_group(edit layout, overflow_last(layout, members), group_of, edit is_done)
    :closing_up => return
    :must_go_round => {}
  }

  proof turns.fair_steps_add_up(old layout, kept, layout, old is_done, old is_done, is_done)
  spec before = layout
  spec was_done = is_done
  turn_due_circles(edit layout, members, group_of, _ => true, edit is_done)
  proof turns.chances_add_up(old layout, before, layout, old is_done, was_done, is_done)
  proof turns.fair_steps_add_up(old layout, before, layout, old is_done, was_done, is_done)
}

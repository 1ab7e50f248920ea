// Keeps a knot's belts from standing for too long.
//
// Exits that keep taking items would never let a circle go round, and its far belts get few free
// places. So once one has stood for too long, the junctions fill no room until it has gone round.

import ./items { Item }
import ./layout { BeltId, Layout }
import ./turns { is_start_clear, keeps_times }

// How many times its slowest pace a circle lets one of its belts stand.
const paces_to_stand = 30

// What a knot's junctions may do in this tick.
pub type Status =
  // It isn't overdue, so they fill their free room first.
  | on_time
  // It's overdue, and they pass nothing until its belts have closed up.
  | closing_up
  // It's overdue and has closed up, so it goes round and they fill no room.
  | must_go_round

// Begins a knot's tick, by marking which of its belts keep their turns and whose stands are
// excused.
pub fn begin_tick(edit layout: Layout, belts: [BeltId], is_lone: Bool) -> Status {
  claim (result != :on_time) == has_stood_unexcused(old layout, belts, is_lone)
  claim if result != :on_time {
    (result == :must_go_round) == every id in belts { is_start_clear(old layout, id) }
  }

  claim turns.only_keeps_turns(old layout, layout)
  claim layout.is_built_like(old layout) and keeps_times(old layout, layout)
  claim every kind: Item { layout.held(kind) == old layout.held(kind) }

  status: Status = if not is_overdue(layout, belts, is_lone) {
    :on_time
  } else if belts.all(id => layout.belt(id).line.is_start_clear()) {
    :must_go_round
  } else {
    :closing_up
  }

  keep_turns_if_even(edit layout, belts)
  if status == :must_go_round { excuse_stands(edit layout, belts) }
  status
}

pub spec fn has_stood_unexcused(layout: Layout, belts: [BeltId], is_lone: Bool) -> Bool {
  any id in belts {
    every other in belts {
      limit = 30 * turns.pace_of(layout, other)
      stood = turns.stood_ticks(layout, id)
      stood > limit and (is_lone or stood - turns.excused_ticks(layout, id) > limit)
    }
  }
}

// Whether one of a knot's belts had stood for too long when this tick began.
//
// Circles that share a junction take turns, so the one that goes round may not be the one that has
// stood. Its belts then count afresh, or the exits would be shut for as long as any was waiting.
fn is_overdue(layout: Layout, belts: [BeltId], is_lone: Bool) -> Bool {
  claim result == has_stood_unexcused(layout, belts, is_lone)

  var limit = 0
  for done, id in belts {
    invariant every other in belts[..done] { limit >= 30 * turns.pace_of(layout, other) }
    invariant if done == 0 {
      limit == 0
    } else {
      any other in belts[..done] { limit == 30 * turns.pace_of(layout, other) }
    }

    limit = max(limit, paces_to_stand * Int(layout.belt(id).line.pace))
  }

  belts.any(id => {
    belt = layout.belt(id)
    belt.stood_ticks > limit and (is_lone or belt.stood_ticks - belt.excused_ticks > limit)
  })
}

// On a full circle with one pace, turns are strict however fast the free places come. With several
// paces that would hold the fast belts to the speed of the slowest.
fn keep_turns_if_even(edit layout: Layout, belts: [BeltId]) {
  claim turns.only_keeps_turns(old layout, layout)
  claim layout.is_built_like(old layout) and keeps_times(old layout, layout)
  claim every kind: Item { layout.held(kind) == old layout.held(kind) }

  pace = layout.belt(belts[0]).line.pace
  if belts.any(id => layout.belt(id).line.pace != pace) { return }
  for id in belts { layout.belt(id).keeps_turn = true }
}

fn excuse_stands(edit layout: Layout, belts: [BeltId]) {
  claim turns.only_keeps_turns(old layout, layout)
  claim layout.is_built_like(old layout) and keeps_times(old layout, layout)
  claim every kind: Item { layout.held(kind) == old layout.held(kind) }

  for id in belts {
    edit belt = layout.belt(id)
    belt.excused_ticks = belt.stood_ticks
  }
}

// What a junction may do in a tick, in words for claims. Nothing here runs.
//
// Junctions are named by their positions in the layout's list of stations.

import idmap { IdMap }
import ./filters { Sieve }
import ./items { Item }
import ./layout { Belt, BeltId, Layout, StationId }

part proofs/turns

// Whether a junction kept to strict turns in a tick. Either the first belt in its queue that had an
// item at its end gave that up and went to the back, or no belt's turn was used. A belt may only be
// passed over for one whose item the junction's filters treat differently.
pub spec fn takes_turns(before: Layout, after: Layout, junction: Int) -> Bool {
  queue = queue_at(before, junction)
  used_no_turn(before, after, junction) or any place in 0..queue.size {
    took_turn(before, after, junction, place) and every ahead in queue[..place] {
      (not is_arriving(before, ahead) and not is_kept_for(before, ahead))
        or tells_apart(before, junction, first_of(before, ahead), first_of(before, queue[place]))
    }
  }
}

// Whether one of a junction's belts out allows just one of two items.
pub spec fn tells_apart(layout: Layout, junction: Int, a: Item?, b: Item?) -> Bool {
  opaque
  any id: BeltId {
    start_at(layout, id) == junction and allows(layout, id, a) != allows(layout, id, b)
  }
}

// The item that's nearest a belt's end.
pub spec fn first_of(layout: Layout, id: BeltId) -> Item? {
  (try layout.belts.get(id.key())).line.items.items().first()
}

pub spec fn sieve_of(layout: Layout, id: BeltId) -> Box<Sieve>? {
  (try layout.belts.get(id.key())).sieve
}

pub spec fn allows(layout: Layout, id: BeltId, item: Item?) -> Bool {
  item is some(kind) and if sieve_of(layout, id) is some(sieve) { sieve.allows(kind) }
}

pub spec fn is_overflow(layout: Layout, id: BeltId) -> Bool {
  layout.belts.get(id.key()) is some(belt) and belt.is_overflow
}

// How many items left a belt's end between two layouts.
pub spec fn left(before: Layout, after: Layout, id: BeltId) -> Int {
  departures(after.belts, id) - departures(before.belts, id)
}

// How many items were put on its start.
pub spec fn entered(before: Layout, after: Layout, id: BeltId) -> Int {
  arrivals(after.belts, id) - arrivals(before.belts, id)
}

pub spec fn departures(belts: IdMap<Belt>, id: BeltId) -> Int {
  if belts.get(id.key()) is some(belt) { belt.line.departures() } else { 0 }
}

pub spec fn arrivals(belts: IdMap<Belt>, id: BeltId) -> Int {
  if belts.get(id.key()) is some(belt) { belt.line.departures() + belt.line.items.size } else { 0 }
}

pub spec fn is_waiting(layout: Layout, id: BeltId) -> Bool {
  layout.belts.get(id.key()) is some(belt) and belt.line.is_waiting()
}

// Whether a belt has an item that's at its end, or will be after one more step.
pub spec fn is_arriving(layout: Layout, id: BeltId) -> Bool {
  layout.belts.get(id.key()) is some(belt) and belt.line.is_arriving()
}

pub spec fn is_full(layout: Layout, id: BeltId) -> Bool {
  layout.belts.get(id.key()) is some(belt) and belt.line.is_full()
}

pub spec fn is_kept_for(layout: Layout, id: BeltId) -> Bool {
  layout.belts.get(id.key()) is some(belt) and belt.keeps_turn and belt.line.is_full()
}

pub spec fn is_start_clear(layout: Layout, id: BeltId) -> Bool {
  layout.belts.get(id.key()) is some(belt) and belt.line.is_start_clear()
}

pub spec fn has_room(layout: Layout, id: BeltId) -> Bool {
  layout.belts.get(id.key()) is some(belt) and belt.line.has_room()
}

pub spec fn pace_of(layout: Layout, id: BeltId) -> Int {
  if layout.belts.get(id.key()) is some(belt) { belt.line.pace } else { 0 }
}

pub spec fn stood_ticks(layout: Layout, id: BeltId) -> Int {
  if layout.belts.get(id.key()) is some(belt) { belt.stood_ticks } else { 0 }
}

pub spec fn excused_ticks(layout: Layout, id: BeltId) -> Int {
  if layout.belts.get(id.key()) is some(belt) { belt.excused_ticks } else { 0 }
}

pub spec fn is_junction(layout: Layout, at: Int) -> Bool {
  0 <= at < layout.stations.values.size and layout.stations.values[at].role is :junction
}

pub spec fn queue_at(layout: Layout, at: Int) -> [BeltId] {
  if 0 <= at < layout.stations.values.size { layout.stations.values[at].inputs } else { [] }
}

// The station at a belt's start, or -1 if it's loose.
pub spec fn start_at(layout: Layout, id: BeltId) -> Int { position_of(layout, layout.start_of(id)) }

pub spec fn end_at(layout: Layout, id: BeltId) -> Int { position_of(layout, layout.end_of(id)) }

spec fn position_of(layout: Layout, station: StationId?) -> Int {
  if station is some(id) and layout.stations.has(id.key()) {
    layout.stations.position_of(id.key())
  } else {
    -1
  }
}

// The place after this one, in a circle of that size.
pub spec fn next_place(place: Int, size: Int) -> Int {
  if place + 1 == size { 0 } else { place + 1 }
}

// Whether these belts are all full, and each starts at the junction where the next one ends.
pub spec fn is_full_circle(layout: Layout, circle: [BeltId]) -> Bool {
  every place, id in circle {
    is_full(layout, id)
      and is_junction(layout, end_at(layout, id))
      and start_at(layout, id) == end_at(layout, circle[next_place(place, circle.size)])
  }
}

// Whether each belt of a full circle gave up one item and took one.
pub spec fn has_turned(before: Layout, after: Layout, circle: [BeltId]) -> Bool {
  is_full_circle(before, circle) and every id in circle {
    left(before, after, id) == 1 and entered(before, after, id) == 1
  }
}

pub spec fn went_round(before: Layout, after: Layout, id: BeltId) -> Bool {
  opaque
  any circle: List<BeltId> { circle.has(id) and has_turned(before, after, circle) }
}

// Whether just the belt at this place in a junction's queue gave up an item, and went to the back.
pub spec fn took_turn(before: Layout, after: Layout, junction: Int, place: Int) -> Bool {
  queue = queue_at(before, junction)
  0 <= place < queue.size
    and queue_at(after, junction) == queue[..place] + queue[place + 1..] + [queue[place]]
    and every id: BeltId {
      if end_at(before, id) == junction { left(before, after, id) == Int(id == queue[place]) }
    }
}

// Whether a junction's queue is as it was, and nothing left its belts but to go round a circle.
pub spec fn used_no_turn(before: Layout, after: Layout, junction: Int) -> Bool {
  queue_at(after, junction) == queue_at(before, junction) and every id: BeltId {
    if end_at(before, id) == junction {
      left(before, after, id) == 0 or went_round(before, after, id)
    }
  }
}

// Whether an item is waiting on one belt, and another is an ordinary belt with room that allows it.
pub spec fn can_pass(layout: Layout, from: BeltId, to: BeltId) -> Bool {
  is_waiting(layout, from)
    and has_room(layout, to)
    and allows(layout, to, first_of(layout, from))
    and not is_overflow(layout, to)
}

// Whether a junction that had an item waiting, and room for it, passed one. The only excuse is a
// full belt that's keeping its turn while its next item comes to the end.
pub spec fn has_had_chance(before: Layout, after: Layout, junction: Int) -> Bool {
  opaque
  queue = queue_at(before, junction)
  if is_junction(before, junction)
      and (any from in queue {
        any to: BeltId {
          start_at(before, to) == junction and can_pass(before, from, to)
        }
      }) {
    any id in queue {
      left(before, after, id) > 0 or (is_kept_for(after, id) and not is_waiting(before, id))
    }
  } else {
    true
  }
}

// Whether a belt is full, and runs between two junctions of this group.
pub spec fn is_inside(layout: Layout, group_of: [u32], group: Int, id: BeltId) -> Bool {
  is_full(layout, id)
    and is_junction(layout, start_at(layout, id))
    and is_in(group_of, group, start_at(layout, id))
    and is_in(group_of, group, end_at(layout, id))
}

pub spec fn is_in(group_of: [u32], group: Int, at: Int) -> Bool {
  0 <= at < group_of.size and group_of[at] == group
}

// Whether a belt of a group's circles refuses the first item of one that leads to it.
pub spec fn has_refusal(layout: Layout, group_of: [u32], group: Int) -> Bool {
  any from: BeltId {
    any to: BeltId {
      is_inside(layout, group_of, group, from)
        and is_inside(layout, group_of, group, to)
        and end_at(layout, from) == start_at(layout, to)
        and not allows(layout, to, first_of(layout, from))
    }
  }
}

// Whether a group of junctions is joined by full circles that have moved as far as they can
// without going round.
pub spec fn is_closed_up(layout: Layout, group_of: [u32], group: Int) -> Bool {
  every at in 0..group_of.size {
    if group_of[at] == group {
      any id in queue_at(layout, at) { is_inside(layout, group_of, group, id) }
    }
  }
    and every id: BeltId {
      if is_inside(layout, group_of, group, id) { is_start_clear(layout, id) }
    }
}

// Whether one of their belts still has some way to go.
pub spec fn is_closing_up(layout: Layout, group_of: [u32], group: Int) -> Bool {
  any id: BeltId {
    is_inside(layout, group_of, group, id) and not is_start_clear(layout, id)
  }
}

// Whether they have closed up, and no belt that leaves them has room.
pub spec fn is_packed(layout: Layout, group_of: [u32], group: Int) -> Bool {
  is_closed_up(layout, group_of, group) and every id: BeltId {
    if is_in(group_of, group, start_at(layout, id)) { not has_room(layout, id) }
  }
}

// Whether some ticks are more than 30 times the slowest pace of a group's circles.
pub spec fn is_too_long(layout: Layout, group_of: [u32], group: Int, ticks: Int) -> Bool {
  every id: BeltId {
    if is_inside(layout, group_of, group, id) { ticks > 30 * pace_of(layout, id) }
  }
}

// Whether a belt of a group's circles had stood for 30 of those paces when this tick began.
pub spec fn has_stood_too_long(layout: Layout, group_of: [u32], group: Int) -> Bool {
  any id: BeltId {
    is_inside(layout, group_of, group, id)
      and is_too_long(layout, group_of, group, stood_ticks(layout, id))
  }
}

// Whether one has, and that hasn't been excused. A circle that shares no junction has no excuse.
pub spec fn must_go_round(layout: Layout, group_of: [u32], group: Int, is_lone: Bool) -> Bool {
  any id: BeltId {
    stood = stood_ticks(layout, id)
    is_inside(layout, group_of, group, id)
      and is_too_long(layout, group_of, group, stood)
      and (is_lone or is_too_long(layout, group_of, group, stood - excused_ticks(layout, id)))
  }
}

// Whether no belt has gained or lost a turn for a free place.
pub spec fn keeps_queues(before: Layout, after: Layout) -> Bool {
  every at in 0..before.stations.values.size { queue_at(after, at) == queue_at(before, at) }
}

// Whether one of a group's full circles went round.
pub spec fn has_gone_round(before: Layout, after: Layout, group_of: [u32], group: Int) -> Bool {
  any id: BeltId {
    is_in(group_of, group, end_at(before, id)) and went_round(before, after, id)
  }
}

// Whether one belt is before another in a junction's queue.
spec fn is_ahead(queue: [BeltId], first: BeltId, second: BeltId) -> Bool {
  any later in 0..queue.size {
    queue[later] == second and any earlier in 0..later { queue[earlier] == first }
  }
}

// While a belt has an item at a junction, no belt behind it gets a free place, unless filters tell
// their items apart. It stays ahead until it has had one itself, and is then behind. So neither
// gets two while the other is waiting.
pub proof fn backed_up_belts_alternate(
  before: Layout,
  after: Layout,
  junction: Int,
  first: BeltId,
  second: BeltId,
) {
  require before.is_wired() and takes_turns(before, after, junction)
  require is_ahead(queue_at(before, junction), first, second) and is_arriving(before, first)
  claim left(before, after, second) == 0
    or went_round(before, after, second)
    or tells_apart(before, junction, first_of(before, first), first_of(before, second))
  claim if left(before, after, first) == 0 { is_ahead(queue_at(after, junction), first, second) }
  claim if left(before, after, first) != 0 and not went_round(before, after, first) {
    is_ahead(queue_at(after, junction), second, first)
  }

  all_are_listed(before)
  prove is_listed(before, junction, first) and is_listed(before, junction, second)
  none_is_listed_twice(before, junction)
}

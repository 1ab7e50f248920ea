// Shows that the steps of a tick add up to at most one turn at each junction.

part of turns

// Whether a junction served the first belt in its queue that was waiting or keeping its turn.
pub spec fn served_first(before: Layout, after: Layout, junction: Int) -> Bool {
  opaque
  any place in 0..queue_at(before, junction).size { served(before, after, junction, place) }
}

pub spec fn served(before: Layout, after: Layout, junction: Int, place: Int) -> Bool {
  queue = queue_at(before, junction)
  took_turn(before, after, junction, place)
    and is_waiting(before, queue[place])
    and every ahead in queue[..place] {
      (not is_waiting(before, ahead) and not is_kept_for(before, ahead))
        or tells_apart(before, junction, first_of(before, ahead), first_of(before, queue[place]))
    }
}

pub spec fn is_end_untouched(before: Layout, after: Layout, id: BeltId) -> Bool {
  left(before, after, id) == 0
    and is_waiting(after, id) == is_waiting(before, id)
    and (first_of(before, id) is none or first_of(after, id) == first_of(before, id))
    and if is_kept_for(before, id) { is_kept_for(after, id) }
}

pub spec fn is_start_untouched(before: Layout, after: Layout, id: BeltId) -> Bool {
  entered(before, after, id) == 0 and if is_start_clear(before, id) { is_start_clear(after, id) }
}

// Whether no item crossed a junction. Its belts may have changed at their other ends.
pub spec fn is_untouched(before: Layout, after: Layout, junction: Int) -> Bool {
  queue_at(after, junction) == queue_at(before, junction) and every id: BeltId {
    (if end_at(before, id) == junction { is_end_untouched(before, after, id) })
      and (if start_at(before, id) == junction { is_start_untouched(before, after, id) })
  }
}

// What's needed of a layout's connections, by the stations' positions.
pub spec fn is_listed(layout: Layout, at: Int, id: BeltId) -> Bool {
  station = layout.stations.values.get(at) else return true
  station.inputs.has(id) == (end_at(layout, id) == at)
    and station.circle_queue().has(id) == (end_at(layout, id) == at)
    and station.outputs.has(id) == (start_at(layout, id) == at)
}

pub proof fn all_are_listed(layout: Layout) {
  require layout.is_wired()
  claim every at in 0..layout.stations.values.size {
    every id: BeltId { is_listed(layout, at, id) }
  } by {
    one_is_listed(layout, at, id)
  }
}

proof fn one_is_listed(layout: Layout, at: Int, id: BeltId) {
  require layout.is_wired() and 0 <= at < layout.stations.values.size
  claim is_listed(layout, at, id)

  station = StationId(layout.stations.id_at(at).number())
  prove layout.lists_rightly(station, id)
}

// The part of `is_built_like` that turns depend on.
pub spec fn has_same_ends(before: Layout, after: Layout) -> Bool {
  after.stations.values.size == before.stations.values.size
    and every at in 0..before.stations.values.size {
      is_junction(after, at) == is_junction(before, at)
    }
    and every id: BeltId {
      end_at(after, id) == end_at(before, id)
        and start_at(after, id) == start_at(before, id)
        and capacity(after, id) == capacity(before, id)
        and identical(sieve_of(after, id), sieve_of(before, id))
        and is_overflow(after, id) == is_overflow(before, id)
    }
}

pub proof fn sorts_alike(before: Layout, after: Layout, junction: Int) {
  require has_same_ends(before, after)
  claim every a: Item? {
    every b: Item? {
      tells_apart(after, junction, a, b) == tells_apart(before, junction, a, b)
    }
  }
}

// This is -1 for a belt that doesn't exist.
spec fn capacity(layout: Layout, id: BeltId) -> Int {
  if layout.belts.get(id.key()) is some(belt) { belt.line.length } else { -1 }
}

pub proof fn ends_stay(before: Layout, after: Layout) {
  require before.is_wired() and after.is_built_like(before)
  claim after.is_wired() and has_same_ends(before, after)

  prove every id: StationId { position_of(after, id) == position_of(before, id) } by {
    station_stays(before, after, id)
  }
}

proof fn station_stays(before: Layout, after: Layout, id: StationId) {
  require after.is_built_like(before)
  claim position_of(after, id) == position_of(before, id)

  prove if before.stations.has(id.key()) {
    after.stations.position_of(id.key()) == before.stations.position_of(id.key())
  }
}

pub spec fn goes_on(before: Layout, after: Layout) -> Bool {
  before.is_wired() and after.is_wired() and has_same_ends(before, after) and every id: BeltId {
    left(before, after, id) >= 0
      and entered(before, after, id) >= 0
      and if left(before, after, id) == 0 and is_kept_for(before, id) { is_kept_for(after, id) }
  }
}

// Whether items crossed only those junctions that came to be marked as done, and each rightly.
pub spec fn is_fair(before: Layout, after: Layout, was_done: [Bool], is_done: [Bool]) -> Bool {
  opaque
  goes_on(before, after)
    and was_done.size == is_done.size == before.stations.values.size
    and every at in 0..is_done.size {
      (if was_done[at] { is_done[at] })
        and if was_done[at] == is_done[at] {
          is_untouched(before, after, at)
        } else {
          served_first(before, after, at) or used_no_turn(before, after, at)
        }
    }
}

pub proof fn doing_nothing_is_fair(layout: Layout, is_done: [Bool]) {
  require layout.is_wired() and is_done.size == layout.stations.values.size
  claim is_fair(layout, layout, is_done, is_done)
}

pub proof fn fair_steps_add_up(
  a: Layout,
  b: Layout,
  c: Layout,
  done_a: [Bool],
  done_b: [Bool],
  done_c: [Bool],
) {
  require is_fair(a, b, done_a, done_b) and is_fair(b, c, done_b, done_c)
  claim is_fair(a, c, done_a, done_c)
  claim every id: BeltId {
    if went_round(a, b, id) or went_round(b, c, id) { went_round(a, c, id) }
  }

  all_are_listed(a)
  prove every id: BeltId {
    if went_round(a, b, id) or went_round(b, c, id) { went_round(a, c, id) }
  } by {
    prove every circle: List<BeltId> {
      if circle.has(id) and (has_turned(a, b, circle) or has_turned(b, c, circle)) {
        went_round(a, c, id)
      }
    } by {
      circle_turns_once(a, b, c, done_a, done_b, done_c, circle)
    }
  }

  prove every at in 0..done_a.size {
    if is_untouched(a, b, at) and is_untouched(b, c, at) { is_untouched(a, c, at) }
  }

  prove every at in 0..done_a.size {
    if (is_untouched(a, b, at) and served_first(b, c, at))
        or (served_first(a, b, at) and is_untouched(b, c, at)) {
      served_first(a, c, at)
    }
  } by {
    turn_is_kept(a, b, c, at)
  }

  prove every at in 0..done_a.size {
    if (is_untouched(a, b, at) and used_no_turn(b, c, at))
        or (used_no_turn(a, b, at) and is_untouched(b, c, at)) {
      used_no_turn(a, c, at)
    }
  }
}

proof fn turn_is_kept(a: Layout, b: Layout, c: Layout, at: Int) {
  require has_same_ends(a, b) and every id in queue_at(a, at) { end_at(a, id) == at }
  require (is_untouched(a, b, at) and served_first(b, c, at))
    or (served_first(a, b, at) and is_untouched(b, c, at))
  claim served_first(a, c, at)

  sorts_alike(a, b, at)
  prove every place in 0..queue_at(a, at).size {
    if (is_untouched(a, b, at) and served(b, c, at, place))
        or (served(a, b, at, place) and is_untouched(b, c, at)) {
      served(a, c, at, place)
    }
  }
}

// A circle's junctions are all done in one step, so the other step leaves its belts alone.
proof fn circle_turns_once(
  a: Layout,
  b: Layout,
  c: Layout,
  done_a: [Bool],
  done_b: [Bool],
  done_c: [Bool],
  circle: [BeltId],
) {
  require is_fair(a, b, done_a, done_b) and is_fair(b, c, done_b, done_c)
  require has_turned(a, b, circle) or has_turned(b, c, circle)
  claim has_turned(a, c, circle)

  if has_turned(a, b, circle) {
    prove every id in circle { done_b[end_at(a, id)] }
    prove every id in circle { is_untouched(b, c, end_at(a, id)) }
    prove every place, id in circle { is_untouched(b, c, start_at(a, id)) }
  } else {
    prove every id in circle { not done_b[end_at(a, id)] }
    prove every id in circle { is_untouched(a, b, end_at(a, id)) }
    prove every place, id in circle { is_untouched(a, b, start_at(a, id)) }
    prove every id in circle { left(a, b, id) == 0 and entered(a, b, id) == 0 }
    prove every id in circle { is_full(a, id) }
  }
}

// Whether each belt has the same pace and has stood for as long, and each machine's idle time is
// the same.
pub spec fn keeps_times(before: Layout, after: Layout) -> Bool {
  every id: BeltId {
    pace_of(after, id) == pace_of(before, id) and stood_ticks(after, id) == stood_ticks(before, id)
  } and keeps_idle_times(before, after)
}

pub spec fn keeps_idle_times(before: Layout, after: Layout) -> Bool {
  after.stations.values.size == before.stations.values.size
    and every at, station in after.stations.values {
      station.idle_ticks() == before.stations.values[at].idle_ticks()
    }
}

// Whether no item has moved, though some belts may have begun to keep their turns.
pub spec fn only_keeps_turns(before: Layout, after: Layout) -> Bool {
  after.is_built_like(before) and identical(after.stations, before.stations) and every id: BeltId {
    is_end_untouched(before, after, id)
      and is_start_untouched(before, after, id)
      and has_room(after, id) == has_room(before, id)
      and is_full(after, id) == is_full(before, id)
  }
}

pub proof fn keeping_turns_is_fair(before: Layout, after: Layout, is_done: [Bool]) {
  require before.is_wired()
    and is_done.size == before.stations.values.size
    and only_keeps_turns(before, after)
  claim is_fair(before, after, is_done, is_done)
}

pub spec fn is_only_turn(before: Layout, after: Layout, junction: Int) -> Bool {
  goes_on(before, after)
    and served_first(before, after, junction)
    and every at in 0..before.stations.values.size {
      at == junction or is_untouched(before, after, at)
    }
}

pub proof fn one_turn_is_fair(
  before: Layout,
  after: Layout,
  was_done: [Bool],
  is_done: [Bool],
  junction: Int,
) {
  require is_only_turn(before, after, junction)
    and 0 <= junction < was_done.size == before.stations.values.size
  require not was_done[junction] and is_done == was_done.with_item_at(junction, true)
  claim is_fair(before, after, was_done, is_done)
}

proof fn none_is_listed_twice(layout: Layout, at: Int) {
  spec queue = queue_at(layout, at)

  require layout.is_wired() and 0 <= at < layout.stations.values.size

  claim every later in 0..queue.size {
    every earlier in 0..later { queue[earlier] != queue[later] }
  }

  station = StationId(layout.stations.id_at(at).number())
  prove every later in 0..queue.size {
    every earlier in 0..later { queue[earlier] != queue[later] }
  } by {
    prove layout.lists_rightly(station, queue[later])
  }
}

pub proof fn stays_packed(before: Layout, after: Layout, group_of: [u32], group: Int) {
  require before.is_wired() and only_keeps_turns(before, after)
  claim if is_packed(before, group_of, group) { is_packed(after, group_of, group) }
  claim if is_closed_up(before, group_of, group) { is_closed_up(after, group_of, group) }
  claim if has_refusal(after, group_of, group) { has_refusal(before, group_of, group) }

  ends_stay(before, after)
}

// A group's belts are as they were until one of its own junctions is run.
pub proof fn stand_is_kept(
  before: Layout,
  after: Layout,
  was_done: [Bool],
  is_done: [Bool],
  group_of: [u32],
  group: Int,
) {
  require is_fair(before, after, was_done, is_done) and keeps_times(before, after)
  require group_of.size == is_done.size and every at, label in group_of {
    if label == group { was_done[at] == is_done[at] }
  }

  claim if has_stood_too_long(after, group_of, group) {
    has_stood_too_long(before, group_of, group)
  }

  claim if has_refusal(after, group_of, group) { has_refusal(before, group_of, group) }

  prove every id: BeltId {
    is_inside(after, group_of, group, id) == is_inside(before, group_of, group, id)
  }
}

pub proof fn has_still_gone_round(
  a: Layout,
  b: Layout,
  c: Layout,
  done_a: [Bool],
  done_b: [Bool],
  done_c: [Bool],
  group_of: [u32],
  group: Int,
) {
  require is_fair(a, b, done_a, done_b) and is_fair(b, c, done_b, done_c)
  require has_gone_round(a, b, group_of, group) or has_gone_round(b, c, group_of, group)
  claim has_gone_round(a, c, group_of, group)

  fair_steps_add_up(a, b, c, done_a, done_b, done_c)
}

// A junction that has had its chance in one step has had it in the two together.
pub proof fn chances_add_up(
  a: Layout,
  b: Layout,
  c: Layout,
  done_a: [Bool],
  done_b: [Bool],
  done_c: [Bool],
) {
  require is_fair(a, b, done_a, done_b) and is_fair(b, c, done_b, done_c)
  claim every at in 0..done_a.size {
    if has_had_chance(a, b, at) or (not done_b[at] and has_had_chance(b, c, at)) {
      has_had_chance(a, c, at)
    }
  } by {
    chance_is_kept(a, b, c, at)
  }
}

proof fn chance_is_kept(a: Layout, b: Layout, c: Layout, at: Int) {
  require goes_on(a, b) and goes_on(b, c) and 0 <= at < a.stations.values.size
  require has_had_chance(a, b, at) or (is_untouched(a, b, at) and has_had_chance(b, c, at))
  claim has_had_chance(a, c, at)

  if not has_had_chance(a, b, at) {
    all_are_listed(a)
    prove every id in queue_at(a, at) { is_end_untouched(a, b, id) }
  }
}

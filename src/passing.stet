// Passes single items across junctions, into the free room on their belts out.

import ./groups { is_fresh_group, junction_at, marks_only }
import ./items { Item }
import ./layout { BeltId, Layout, end_turn }
import ./routing
import ./turns {
  end_at, entered, has_had_chance, has_room, is_fair, is_kept_for, is_waiting, keeps_times, left,
  start_at,
}

// A junction that's about to overflow goes after the others, which may make room on its full belt.
pub fn overflow_last(layout: Layout, members: [u32]) -> List<u32> {
  claim result.size == members.size
  claim every junction in members { result.has(junction) }
  claim every junction in result { members.has(junction) }

  var early = List<u32>(), late = List<u32>()
  for junction in members {
    if would_overflow(layout, junction) { late.push(junction) } else { early.push(junction) }
  }

  early + late
}

fn would_overflow(layout: Layout, junction: Int) -> Bool {
  station = layout.stations.values[junction]
  station.outputs.any(id => layout.belt(id).is_overflow)
    and routing.next_move(layout.belts, station.inputs, station.outputs) is some((_, to))
    and layout.belt(station.outputs[to]).is_overflow
}

pub fn fill_group(edit layout: Layout, members: [u32], group_of: [u32], edit is_done: [Bool]) {
  spec group = Int(group_of[members[0]])
  spec is_fresh = is_fresh_group(members, group_of, old is_done)
  spec is_blocked = is_fresh and turns.is_packed(old layout, group_of, group)

  proved require layout.is_wired() and is_done.size == group_of.size == layout.stations.values.size
  proved require members.size > 0 and every junction in members { junction < group_of.size }
  claim is_fair(old layout, layout, old is_done, is_done)
  claim if every junction in members { group_of[junction] == group } {
    marks_only(group_of, group, old is_done, is_done)
  }

  claim every junction in members {
    (old is_done)[junction] or has_had_chance(old layout, layout, junction)
  }

  claim if is_blocked { identical(layout, old layout) and is_done == old is_done }
  claim layout.is_built_like(old layout) and keeps_times(old layout, layout)
  claim every kind: Item { layout.held(kind) == old layout.held(kind) }

  for junction in members {
    invariant every at in 0..is_done.size {
      (old is_done)[at] or not is_done[at] or has_had_chance(old layout, layout, at)
    }

    spec before = layout
    spec was_done = is_done
    fill_room(edit layout, junction, group_of, edit is_done)
    proof turns.chances_add_up(old layout, before, layout, old is_done, was_done, is_done)
    proof turns.fair_steps_add_up(old layout, before, layout, old is_done, was_done, is_done)
  }
}

// Passes an item if there's room for it. That may make room for a junction in the same group that
// has already looked for some, so this carries on upstream.
fn fill_room(edit layout: Layout, first: Int, group_of: [u32], edit is_done: [Bool]) {
  spec is_blocked = every id: BeltId {
    if start_at(old layout, id) == first { not has_room(old layout, id) }
  }

  proved require layout.is_wired() and is_done.size == layout.stations.values.size
  proved require 0 <= first < group_of.size
  claim is_fair(old layout, layout, old is_done, is_done)
  claim every at in 0..is_done.size {
    if (at == first or is_done[at]) and not (old is_done)[at] {
      has_had_chance(old layout, layout, at)
    }
  }

  claim marks_only(group_of, group_of[first], old is_done, is_done)
  claim if is_blocked { identical(layout, old layout) and is_done == old is_done }
  claim layout.is_built_like(old layout) and keeps_times(old layout, layout)
  claim every kind: Item { layout.held(kind) == old layout.held(kind) }

  proof turns.all_are_listed(layout)
  var junction = first
  while not is_done[junction] and group_of[junction] == group_of[first] {
    invariant is_fair(old layout, layout, old is_done, is_done)
    invariant layout.is_built_like(old layout) and keeps_times(old layout, layout)
    invariant every kind: Item { layout.held(kind) == old layout.held(kind) }
    invariant (junction == first and identical(layout, old layout)) or is_done[first]

    invariant if is_blocked {
      junction == first and identical(layout, old layout) and is_done == old is_done
    }

    spec before = layout
    spec was_done = is_done
    if layout.stations.values[junction].role is not :junction { return }
    input = pass(edit layout, junction) else return
    is_done[junction] = true
    proof turns.one_turn_is_fair(before, layout, was_done, is_done, junction)
    proof turns.chances_add_up(old layout, before, layout, old is_done, was_done, is_done)
    proof turns.fair_steps_add_up(old layout, before, layout, old is_done, was_done, is_done)
    junction = junction_at(layout, layout.belt(input).start) else return
  }
}

// Moves an item across a junction, if the belt whose turn it is has one waiting and there's room
// for it. Returns the belt that it came from.
pub fn pass(edit layout: Layout, junction: Int) -> BeltId? {
  spec before = old layout
  spec inputs = before.stations.values[junction].inputs
  spec outputs = before.stations.values[junction].outputs
  spec due = inputs.find_where(id => routing.is_due(before.belts, outputs, id))

  proved require layout.is_wired()
  claim if result is none {
    identical(layout, before)
  } else {
    turns.is_only_turn(before, layout, junction)
  }

  claim has_had_chance(before, layout, junction)
  claim (result is not none) == (due is some(at) and is_waiting(before, inputs[at]))

  // A belt that's waiting or keeping its turn is only passed over if its item can't take any belt,
  // and the one that's served goes behind all the others.
  claim if result is some(served) {
    place = inputs.find(served) else inputs.size
    place < inputs.size
      and is_waiting(before, served)
      and every ahead in inputs[..place] { not routing.is_due(before.belts, outputs, ahead) }
      and layout.stations.values[junction].inputs
        == inputs[..place] + inputs[place + 1..] + [served]
  }

  // The item goes on a belt that it can take, so it overflows only if it has to.
  claim if result is some(served) and turns.first_of(before, served) is some(item) {
    every id: BeltId {
      entered(before, layout, id) == 0 or routing.can_take(before.belts, outputs, id, item)
    }
  }

  // A belt that has had its place can't hold on to the next.
  claim if result is some(served) { not layout.belt(served).keeps_turn }
  claim layout.is_built_like(old layout) and keeps_times(old layout, layout)
  claim every kind: Item { layout.held(kind) == old layout.held(kind) }

  proof turns.all_are_listed(before)
  prove every id: BeltId { turns.is_listed(before, junction, id) }
  station = layout.stations.values[junction]
  (from, to) = try routing.next_move(layout.belts, station.inputs, station.outputs)
  input = station.inputs[from]
  if not layout.belt(input).line.is_waiting() { return none }
  item = take_from(edit layout, junction, from)
  put_on(edit layout, junction, to, item)

  // Just one belt's end and one belt's start have changed, and both are at this junction.
  proof turns.ends_stay(before, layout)
  prove end_at(before, input) == junction and start_at(before, outputs[to]) == junction
  prove every id: BeltId {
    left(before, layout, id) == Int(id == input)
      and entered(before, layout, id) == Int(id == outputs[to])
  }

  prove every id: BeltId { id == input or turns.is_end_untouched(before, layout, id) }
  prove every id: BeltId {
    id == outputs[to] or turns.is_start_untouched(before, layout, id)
  }

  prove every at in 0..before.stations.values.size {
    at == junction or turns.queue_at(layout, at) == turns.queue_at(before, at)
  }

  prove every ahead in inputs[..from] {
    if is_waiting(before, ahead) or is_kept_for(before, ahead) {
      turns.tells_apart(before, junction, turns.first_of(before, ahead), item)
    }
  } by {
    passing_over_takes_a_filter(before, junction, ahead, outputs[to], item)
  }

  prove turns.served(before, layout, junction, from)
  input
}

// Takes an item for a free place.
fn take_from(edit layout: Layout, junction: Int, place: Int) -> Item {
  claim layout.is_built_like(old layout) and keeps_times(old layout, layout)
  claim every kind: Item {
    layout.held(kind) == old layout.held(kind) - Int(result == kind)
  }

  edit inputs = layout.stations.at(layout.stations.id_at(junction)).inputs
  edit belt = layout.belts.at(inputs[place].key())
  belt.keeps_turn = false
  end_turn(edit inputs, place)
  belt.line.remove_first()
}

pub fn put_on(edit layout: Layout, junction: Int, place: Int, item: Item) {
  proved require layout.stations.values.get(junction)?.outputs.get(place) is some(id)
    and turns.allows(layout, id, item)
  claim layout.is_built_like(old layout) and keeps_times(old layout, layout)
  claim every kind: Item {
    layout.held(kind) == old layout.held(kind) + Int(item == kind)
  }

  edit outputs = layout.stations.at(layout.stations.id_at(junction)).outputs
  layout.belts.at(outputs[place].key()).put(item)
  end_turn(edit outputs, place)
}

// If one item can take a belt, so can another that all the junction's filters treat alike.
proof fn passing_over_takes_a_filter(
  layout: Layout,
  junction: Int,
  ahead: BeltId,
  to: BeltId,
  item: Item,
) {
  spec outputs = layout.stations.values[junction].outputs

  require layout.is_wired() and 0 <= junction < layout.stations.values.size
  require outputs.has(to) and routing.can_take(layout.belts, outputs, to, item)
  require is_waiting(layout, ahead) or is_kept_for(layout, ahead)
  require not routing.is_due(layout.belts, outputs, ahead)

  claim turns.tells_apart(layout, junction, turns.first_of(layout, ahead), item)

  turns.all_are_listed(layout)
  prove every id in outputs { start_at(layout, id) == junction }
}

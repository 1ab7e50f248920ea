// Shows that what find_circle returns is a full circle, and that turning it uses up no turn.

part of junctions

spec fn belts_of(circle: [Crossing]) -> [BeltId] {
  claim result.size == circle.size and every at, id in result { id == circle[at].belt }

  circle.map(crossing => crossing.belt)
}

// Whether a crossing names a full belt that comes to it from a junction, and has an item waiting.
spec fn can_cross(layout: Layout, crossing: Crossing) -> Bool {
  is_joined(layout, crossing)
    and is_full(layout, crossing.belt)
    and is_waiting(layout, crossing.belt)
}

spec fn is_joined(layout: Layout, crossing: Crossing) -> Bool {
  0 <= crossing.junction < layout.stations.values.size
    and end_at(layout, crossing.belt) == crossing.junction
    and turns.is_junction(layout, start_at(layout, crossing.belt))
}

// Whether each belt of a circle allows the first item of the one behind it.
spec fn is_allowed_round(layout: Layout, circle: [Crossing]) -> Bool {
  every at, crossing in circle {
    behind = circle[turns.next_place(at, circle.size)].belt
    turns.allows(layout, crossing.belt, turns.first_of(layout, behind))
  }
}

// A junction may still come twice, in a figure of eight.
spec fn has_no_belt_twice(path: [Crossing]) -> Bool {
  every later in 0..path.size {
    every earlier in 0..later { path[earlier].belt != path[later].belt }
  }
}

spec fn has_no_junction_twice(path: [Crossing]) -> Bool {
  every later in 0..path.size {
    every earlier in 0..later { path[earlier].junction != path[later].junction }
  }
}

spec fn is_circle(layout: Layout, circle: [Crossing]) -> Bool {
  has_no_belt_twice(circle) and every at, crossing in circle {
    is_joined(layout, crossing)
      and start_at(layout, crossing.belt) == circle[turns.next_place(at, circle.size)].junction
  }
}

spec fn is_ready_circle(layout: Layout, circle: [Crossing]) -> Bool {
  is_circle(layout, circle) and every crossing in circle { can_cross(layout, crossing) }
}

// Whether some belts each gave up an item, some each took one, and no others changed.
spec fn has_moved(before: Layout, after: Layout, givers: [BeltId], takers: [BeltId]) -> Bool {
  every id: BeltId {
    left(before, after, id) == Int(givers.has(id))
      and entered(before, after, id) == Int(takers.has(id))
      and (givers.has(id) or turns.is_end_untouched(before, after, id))
      and (takers.has(id) or turns.is_start_untouched(before, after, id))
  }
}

proof fn circle_is_full(layout: Layout, circle: [Crossing]) {
  spec belts = belts_of(circle)

  require layout.is_wired() and is_ready_circle(layout, circle)

  claim every at, id in belts { end_at(layout, id) == circle[at].junction }
  claim every later in 0..belts.size { not belts[..later].has(belts[later]) }
  claim turns.is_full_circle(layout, belts)

  prove every at, crossing in circle { turns.is_junction(layout, crossing.junction) } by {
    prove can_cross(layout, circle[if at == 0 { circle.size - 1 } else { at - 1 }])
  }
}

proof fn going_round_is_fair(
  before: Layout,
  after: Layout,
  was_done: [Bool],
  is_done: [Bool],
  circle: List<Crossing>,
) {
  spec belts = belts_of(circle)

  require before.is_wired() and after.is_built_like(before) and is_ready_circle(before, circle)
  require was_done.size == is_done.size == before.stations.values.size
  require every at in 0..is_done.size {
    if was_done[at] { is_done[at] }
  }

  require every crossing in circle {
    is_done[crossing.junction] and not was_done[crossing.junction]
  }

  require has_moved(before, after, belts, belts)
  require every at in 0..is_done.size {
    after.stations.values[at].inputs == before.stations.values[at].inputs
  }

  claim is_fair(before, after, was_done, is_done)
  claim every at, id in belts {
    turns.went_round(before, after, id) and end_at(before, id) == circle[at].junction
  }

  turns.ends_stay(before, after)
  circle_is_full(before, circle)
  prove turns.has_turned(before, after, belts)
  prove every id in belts {
    was_done[end_at(before, id)] != is_done[end_at(before, id)]
      and was_done[start_at(before, id)] != is_done[start_at(before, id)]
  }
}

spec fn is_all_to_do(group_of: [u32], group: Int, is_done: [Bool]) -> Bool {
  every at, done in is_done {
    if turns.is_in(group_of, group, at) { not done }
  }
}

// Whether these junctions are all in one group, in which none is done yet.
spec fn is_fresh_group(members: [u32], group_of: [u32], is_done: [Bool]) -> Bool {
  first = members.first() else return false
  group = group_of.get(first) else return false
  is_all_to_do(group_of, group, is_done)
    and every junction in members { turns.is_in(group_of, group, junction) }
}

// Whether they're also all of that group.
spec fn is_whole_group(members: [u32], group_of: [u32], is_done: [Bool]) -> Bool {
  is_fresh_group(members, group_of, is_done) and every at, label in group_of {
    if group_of.get(members[0]) == label {
      any junction in members { junction == at }
    }
  }
}

// Whether a belt is on a full circle, and ends at one of these junctions.
spec fn ends_inside(layout: Layout, junctions: [u32], group_of: [u32], id: BeltId) -> Bool {
  any junction in junctions {
    end_at(layout, id) == junction
      and group_of.get(junction) is some(group)
      and turns.is_inside(layout, group_of, group, id)
  }
}

spec fn marks_only(group_of: [u32], group: Int, was_done: [Bool], is_done: [Bool]) -> Bool {
  is_done.size == was_done.size
    and every at, done in is_done { done == was_done[at] or turns.is_in(group_of, group, at) }
}

// If one item can take a belt, so can another that all the junction's filters treat alike.
proof fn passing_over_takes_a_filter(
  layout: Layout,
  junction: Int,
  ahead: BeltId,
  to: BeltId,
  item: Item,
) {
  spec outputs = layout.stations.values[junction].outputs

  require layout.is_wired() and 0 <= junction < layout.stations.values.size
  require outputs.has(to) and routing.can_take(layout.belts, outputs, to, item)
  require is_waiting(layout, ahead) or is_kept_for(layout, ahead)
  require not routing.is_due(layout.belts, outputs, ahead)

  claim turns.tells_apart(layout, junction, turns.first_of(layout, ahead), item)

  turns.all_are_listed(layout)
  prove every id in outputs { start_at(layout, id) == junction }
}

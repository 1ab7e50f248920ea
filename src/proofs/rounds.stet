// Shows that what find_circle returns is a full circle, and that turning it uses up no turn.

part of rounds

spec fn belts_of(circle: [Crossing]) -> [BeltId] {
  claim result.size == circle.size and every at, id in result { id == circle[at].belt }

  circle.map(crossing => crossing.belt)
}

// Whether a crossing names a full belt that comes to it from a junction, and has an item waiting.
spec fn can_cross(layout: Layout, crossing: Crossing) -> Bool {
  is_joined(layout, crossing)
    and is_full(layout, crossing.belt)
    and is_waiting(layout, crossing.belt)
}

spec fn is_joined(layout: Layout, crossing: Crossing) -> Bool {
  0 <= crossing.junction < layout.stations.values.size
    and end_at(layout, crossing.belt) == crossing.junction
    and turns.is_junction(layout, start_at(layout, crossing.belt))
}

// Whether each belt of a circle allows the first item of the one behind it.
spec fn is_allowed_round(layout: Layout, circle: [Crossing]) -> Bool {
  every at, crossing in circle {
    behind = circle[turns.next_place(at, circle.size)].belt
    turns.allows(layout, crossing.belt, turns.first_of(layout, behind))
  }
}

// A junction may still come twice, in a figure of eight.
spec fn has_no_belt_twice(path: [Crossing]) -> Bool {
  every later in 0..path.size {
    every earlier in 0..later { path[earlier].belt != path[later].belt }
  }
}

spec fn has_no_junction_twice(path: [Crossing]) -> Bool {
  every later in 0..path.size {
    every earlier in 0..later { path[earlier].junction != path[later].junction }
  }
}

spec fn is_circle(layout: Layout, circle: [Crossing]) -> Bool {
  has_no_belt_twice(circle) and every at, crossing in circle {
    is_joined(layout, crossing)
      and start_at(layout, crossing.belt) == circle[turns.next_place(at, circle.size)].junction
  }
}

spec fn is_ready_circle(layout: Layout, circle: [Crossing]) -> Bool {
  is_circle(layout, circle) and every crossing in circle { can_cross(layout, crossing) }
}

// Whether some belts each gave up an item, some each took one, and no others changed.
spec fn has_moved(before: Layout, after: Layout, givers: [BeltId], takers: [BeltId]) -> Bool {
  every id: BeltId {
    left(before, after, id) == Int(givers.has(id))
      and entered(before, after, id) == Int(takers.has(id))
      and (givers.has(id) or turns.is_end_untouched(before, after, id))
      and (takers.has(id) or turns.is_start_untouched(before, after, id))
  }
}

proof fn circle_is_full(layout: Layout, circle: [Crossing]) {
  spec belts = belts_of(circle)

  require layout.is_wired() and is_ready_circle(layout, circle)

  claim every at, id in belts { end_at(layout, id) == circle[at].junction }
  claim every later in 0..belts.size { not belts[..later].has(belts[later]) }
  claim turns.is_full_circle(layout, belts)

  prove every at, crossing in circle { turns.is_junction(layout, crossing.junction) } by {
    prove can_cross(layout, circle[if at == 0 { circle.size - 1 } else { at - 1 }])
  }
}

proof fn going_round_is_fair(
  before: Layout,
  after: Layout,
  was_done: [Bool],
  is_done: [Bool],
  circle: Circle,
) {
  spec belts = belts_of(circle)

  require before.is_wired() and after.is_built_like(before) and is_ready_circle(before, circle)
  require was_done.size == is_done.size == before.stations.values.size
  require every at in 0..is_done.size {
    if was_done[at] { is_done[at] }
  }

  require every crossing in circle {
    is_done[crossing.junction] and not was_done[crossing.junction]
  }

  require has_moved(before, after, belts, belts)
  require every at in 0..is_done.size {
    after.stations.values[at].inputs == before.stations.values[at].inputs
  }

  claim is_fair(before, after, was_done, is_done)
  claim every at, id in belts {
    turns.went_round(before, after, id) and end_at(before, id) == circle[at].junction
  }

  turns.ends_stay(before, after)
  circle_is_full(before, circle)
  prove turns.has_turned(before, after, belts)
  prove every id in belts {
    was_done[end_at(before, id)] != is_done[end_at(before, id)]
      and was_done[start_at(before, id)] != is_done[start_at(before, id)]
  }
}

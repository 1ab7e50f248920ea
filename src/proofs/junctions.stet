// Shows that what find_circle returns is a full circle, and that turning it uses up no turn.

part of junctions

spec fn belt_at(layout: Layout, crossing: Crossing) -> BeltId {
  station = layout.stations.values.get(crossing.junction) else return BeltId(0)
  station.circle_queue().get(crossing.place) else BeltId(0)
}

spec fn belts_of(layout: Layout, circle: [Crossing]) -> [BeltId] {
  claim result.size == circle.size and every at, id in result { id == belt_at(layout, circle[at]) }

  circle.map(crossing => belt_at(layout, crossing))
}

// Whether a crossing names a full belt that comes from a junction, and has an item waiting.
spec fn can_cross(layout: Layout, crossing: Crossing) -> Bool {
  id = belt_at(layout, crossing)
  0 <= crossing.junction < layout.stations.values.size
    and 0 <= crossing.place < layout.stations.values[crossing.junction].circle_queue().size
    and is_full(layout, id)
    and is_waiting(layout, id)
    and turns.is_junction(layout, start_at(layout, id))
}

spec fn visits_once(path: [Crossing]) -> Bool {
  every later in 0..path.size {
    every earlier in 0..later { path[earlier].junction != path[later].junction }
  }
}

spec fn is_ready_circle(layout: Layout, circle: [Crossing]) -> Bool {
  visits_once(circle) and every at, crossing in circle {
    can_cross(layout, crossing)
      and start_at(layout, belt_at(layout, crossing))
        == circle[turns.next_place(at, circle.size)].junction
  }
}

// Whether some belts each gave up an item, some each took one, and no others changed.
spec fn has_moved(before: Layout, after: Layout, givers: [BeltId], takers: [BeltId]) -> Bool {
  every id: BeltId {
    left(before, after, id) == Int(givers.has(id))
      and entered(before, after, id) == Int(takers.has(id))
      and (givers.has(id) or turns.is_end_untouched(before, after, id))
      and (takers.has(id) or turns.is_start_untouched(before, after, id))
  }
}

proof fn circle_is_full(layout: Layout, circle: [Crossing]) {
  spec belts = belts_of(layout, circle)

  require layout.is_wired() and is_ready_circle(layout, circle)

  claim every at, id in belts { end_at(layout, id) == circle[at].junction }
  claim every later in 0..belts.size { not belts[..later].has(belts[later]) }
  claim turns.is_full_circle(layout, belts)

  turns.all_are_listed(layout)
  prove every at, id in belts { end_at(layout, id) == circle[at].junction } by {
    prove turns.is_listed(layout, circle[at].junction, id)
  }

  prove every at, crossing in circle { turns.is_junction(layout, crossing.junction) } by {
    prove can_cross(layout, circle[if at == 0 { circle.size - 1 } else { at - 1 }])
  }
}

proof fn going_round_is_fair(
  before: Layout,
  after: Layout,
  was_done: [Bool],
  is_done: [Bool],
  circle: List<Crossing>,
) {
  spec belts = belts_of(before, circle)

  require before.is_wired() and after.is_built_like(before) and is_ready_circle(before, circle)
  require was_done.size == is_done.size == before.stations.values.size
  require every at in 0..is_done.size {
    if was_done[at] { is_done[at] }
  }

  require every crossing in circle {
    is_done[crossing.junction] and not was_done[crossing.junction]
  }

  require has_moved(before, after, belts, belts)
  require every at in 0..is_done.size {
    after.stations.values[at].inputs == before.stations.values[at].inputs
  }

  claim is_fair(before, after, was_done, is_done)

  turns.ends_stay(before, after)
  circle_is_full(before, circle)
  prove turns.has_turned(before, after, belts)
  prove every id in belts { turns.went_round(before, after, id) }
  prove every id in belts {
    was_done[end_at(before, id)] != is_done[end_at(before, id)]
      and was_done[start_at(before, id)] != is_done[start_at(before, id)]
  }

  prove every at in 0..is_done.size { turns.used_no_turn(before, after, at) }
  prove every at in 0..is_done.size {
    if was_done[at] == is_done[at] { is_untouched(before, after, at) }
  }
}

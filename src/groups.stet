// Sorts junctions into groups, by the full belts between them. src/circles.stet explains the words.
//
// Junctions are named by their positions in the layout's list of stations. `group_of` has each
// one's group, and `is_done` marks those that can pass nothing more in this tick.

import graph { Graph }
import ./layout { BeltId, Layout, StationId }
import ./turns { end_at }

// Has an edge for each full belt from one junction to another.
pub fn full_belts(layout: Layout) -> Graph {
  Graph.of(layout.stations.values, (edges, station) => {
    if station.role is not :junction { return }
    for output in station.outputs {
      belt = layout.belt(output)
      if belt.line.is_full() and junction_at(layout, belt.end) is some(next) { edges.add(next) }
    }
  })
}

pub fn junction_at(layout: Layout, end: StationId?) -> Int? {
  position = layout.stations.position_of((try end).key())
  if layout.stations.values[position].role is :junction { position } else { none }
}

pub fn belts_on_circles(layout: Layout, members: [u32], group_of: [u32]) -> List<BeltId> {
  proved require layout.is_wired() and group_of.size == layout.stations.values.size
  proved require every junction in members { junction < group_of.size }
  claim every id: BeltId { result.has(id) == ends_inside(layout, members, group_of, id) }

  proof turns.all_are_listed(layout)
  var belts = List<BeltId>()
  for junction in members {
    spec earlier = belts
    inputs = layout.stations.values[junction].inputs
    for at, input in inputs {
      invariant every id: BeltId {
        belts.has(id)
          == (earlier.has(id)
            or (inputs[..at].has(id) and turns.is_inside(layout, group_of, group_of[junction], id)))
      }

      if upstream_on_circle(layout, input, junction, group_of) is not none { belts.push(input) }
    }
  }

  belts
}

// Returns the junction at the start of a junction's input, if that belt is on a full circle.
pub fn upstream_on_circle(layout: Layout, input: BeltId, junction: Int, group_of: [u32]) -> Int? {
  belt = layout.belt(input)
  if not belt.line.is_full() { return none }
  upstream = try junction_at(layout, belt.start)
  if group_of[upstream] == group_of[junction] { upstream } else { none }
}

// Whether a belt is on a full circle, and ends at one of these junctions.
spec fn ends_inside(layout: Layout, junctions: [u32], group_of: [u32], id: BeltId) -> Bool {
  any junction in junctions {
    end_at(layout, id) == junction
      and group_of.get(junction) is some(group)
      and turns.is_inside(layout, group_of, group, id)
  }
}

pub spec fn is_all_to_do(group_of: [u32], group: Int, is_done: [Bool]) -> Bool {
  every at, done in is_done {
    if turns.is_in(group_of, group, at) { not done }
  }
}

// Whether these junctions are all in one group, in which none is done yet.
pub spec fn is_fresh_group(members: [u32], group_of: [u32], is_done: [Bool]) -> Bool {
  first = members.first() else return false
  group = group_of.get(first) else return false
  is_all_to_do(group_of, group, is_done)
    and every junction in members { turns.is_in(group_of, group, junction) }
}

// Whether they're also all of that group.
pub spec fn is_whole_group(members: [u32], group_of: [u32], is_done: [Bool]) -> Bool {
  is_fresh_group(members, group_of, is_done) and every at, label in group_of {
    if group_of.get(members[0]) == label {
      any junction in members { junction == at }
    }
  }
}

pub spec fn marks_only(group_of: [u32], group: Int, was_done: [Bool], is_done: [Bool]) -> Bool {
  is_done.size == was_done.size
    and every at, done in is_done { done == was_done[at] or turns.is_in(group_of, group, at) }
}

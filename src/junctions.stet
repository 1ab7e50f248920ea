// Passes items through junctions.
//
// A full belt has room in the same tick that its first item leaves. So a junction can't choose an
// output until the junctions at the ends of its full outputs have chosen, and they go first.
// Junctions are named here by their positions in the layout's list of stations.

import graph { Graph }
import ./layout { BeltId, Layout, StationId, end_turn }

pub fn run(edit layout: Layout) {
  groups = full_belts(layout).strongly_connected_components()
  for junction in groups.order {
    if layout.stations.values[junction].role is :junction { _ = pass(edit layout, junction) }
  }
}

// Has an edge for each full belt from one junction to another.
fn full_belts(layout: Layout) -> Graph {
  Graph.of(layout.stations.values, (edges, station) => {
    if station.role is not :junction { return }
    for output in station.outputs {
      belt = layout.belt(output)
      if belt.line.is_full() and junction_at(layout, belt.end) is some(next) { edges.add(next) }
    }
  })
}

fn junction_at(layout: Layout, end: StationId?) -> Int? {
  position = layout.stations.position_of((try end).key())
  if layout.stations.values[position].role is :junction { position } else { none }
}

// Moves an item across a junction, if one is waiting and there's room for it. Returns the belt
// that it came from.
fn pass(edit layout: Layout, junction: Int) -> BeltId? {
  edit station = layout.stations.at(layout.stations.id_at(junction))
  from = try station.inputs.find_where(id => layout.belts.at(id.key()).line.is_waiting())
  to = try station.outputs.find_where(id => layout.belts.at(id.key()).line.has_room())
  input = station.inputs[from]
  item = layout.belts.at(input.key()).line.remove_first()
  layout.belts.at(station.outputs[to].key()).line.put(item)
  end_turn(edit station.inputs, from)
  end_turn(edit station.outputs, to)
  input
}

// Finds the full circles that can go round, where filters refuse some of the items on them.
//
// A filter can stop one circle and let another through the same junctions, so these searches go
// from belt to belt. The belts that they're given are all full, and run between junctions. Where
// loops meet at more than one junction, a figure of eight counts as a circle.

import graph { Graph, Network, UnionFind }
import ./items { Item }
import ./layout { BeltId, Layout, StationId }
import ./turns

// Belts that each allow the first item of another, all the way round. `circle` is one of their
// circles, and begins with the belt that has stood longest.
pub data Circuit { belts: List<BeltId>, circle: List<BeltId> }

// The belts of circles that can go round, and that share junctions.
pub data Knot {
  belts: List<BeltId>,
  is_lone: Bool,
  // The circles that go first, if filters keep the belts whose turn it is from making one.
  first_circles: List<List<BeltId>>,
}

// Whether one of the belts refuses the first item of one that ends at its start.
pub fn has_refusal(layout: Layout, belts: [BeltId]) -> Bool {
  claim if result {
    any from in belts {
      any to in belts {
        layout.end_of(from) == layout.start_of(to)
          and not turns.allows(layout, to, turns.first_of(layout, from))
      }
    }
  }

  if belts.all(id => layout.belt(id).sieve is none) { return false }
  var offered = Map<StationId?, Set<Item>>()
  for done, id in belts {
    invariant every junction: StationId? {
      every item: Item {
        if offered.get(junction) is some(items) and items.has(item) {
          any from in belts[..done] {
            layout.end_of(from) == junction and turns.first_of(layout, from) == item
          }
        }
      }
    }

    belt = layout.belt(id)
    offered.get_or_insert(belt.end, Set()).add(belt.first_item())
  }

  belts.any(id => {
    belt = layout.belt(id)
    offered.get(belt.start) is some(items) and items.any(item => not belt.allows(item))
  })
}

pub fn knots(layout: Layout, belts: [BeltId]) -> List<Knot> {
  found = circuits(layout, belts).sorted_by(circuit => -layout.belt(circuit.circle[0]).stood_ticks)
  var joined = UnionFind.new(), first_at = Map<StationId?, Size>()
  for at, circuit in found {
    for id in circuit.belts {
      _ = joined.union(at, first_at.get_or_insert(layout.belt(id).end, at))
    }
  }

  labels = joined.labels(found.size)
  var members = Map<Size, List<Circuit>>()
  for at, circuit in found { members.get_or_insert(labels[at], []).push(circuit) }
  members.map((_, some_circuits) => knot_of(layout, some_circuits))
}

fn knot_of(layout: Layout, members: [Circuit]) -> Knot {
  belts = Set.of(members.flat_map(circuit => circuit.belts))
  junctions = Set.of(belts.filter_map(id => layout.belt(id).end))
  due = junctions.filter_map(junction => {
    layout.station(junction)
      .circle_queue()
      .first_where(id => belts.has(id) and layout.belt(id).line.is_waiting())
  })

  first_circles = if has_refusal(layout, due) { members.map(circuit => circuit.circle) } else { [] }
  Knot { belts: belts.keys(), is_lone: belts.size == junctions.size, first_circles }
}

// Leaves out the belts that no item could come round to.
fn circuits(layout: Layout, belts: [BeltId]) -> List<Circuit> {
  round_trips(layout, belts, id => first_kinds(layout, id))
    .reversed()
    .map(trip => Circuit { belts: trip, circle: shortest_circle(layout, trip) })
}

// This may be a figure of eight. No quick search can tell whether there's also a way round that
// crosses each junction just once.
fn shortest_circle(layout: Layout, trip: [BeltId]) -> List<BeltId> {
  longest = trip.max_by(id => layout.belt(id).stood_ticks) else panic("a trip has a belt")
  belts = [longest] + trip.filter(id => id != longest)
  path = links(layout, belts, id => first_kinds(layout, id)).shortest_path(0, node => node == 0)
    else panic("each belt of a trip leads back to itself")
  path[..path.size - 1].filter_map(node => belts.get(node))
}

fn first_kinds(layout: Layout, id: BeltId) -> List<Item> { [layout.belt(id).first_item()] }

// Returns the sets of belts that each lead to all the others, if these kinds come to their ends.
// Every circle that could go round is inside one of them.
pub fn round_trips(
  layout: Layout,
  belts: [BeltId],
  kinds: fn(BeltId) -> List<Item>,
) -> List<List<BeltId>> {
  var trips = List<List<BeltId>>(), unsplit: List<List<BeltId>> = [belts]
  while unsplit.pop() is some(part) {
    for nodes in links(layout, part, kinds).strongly_connected_components().to_lists() {
      if nodes.size == 1 { continue }
      pieces = split_at_crossings(layout, nodes.filter_map(node => part.get(node)))
      if pieces.size == 1 { trips.append(pieces) } else { unsplit.append(pieces) }
    }
  }

  trips
}

// Parts loops that meet at just one junction, since no circle goes through both. These are the
// biconnected components. Each has a gate, which is on every way to its other junctions.
fn split_at_crossings(layout: Layout, take belts: List<BeltId>) -> List<List<BeltId>> {
  junctions = Set.of(belts.map(id => layout.belt(id).end))
  if junctions.size == belts.size { return [belts] }
  edges = belts.map(id => {
    (start, end) =
      (junctions.position(layout.belt(id).start), junctions.position(layout.belt(id).end))
    (start else panic("the belts make a round trip"), end else panic("its end was listed"))
  })

  network = Network.undirected(junctions.size, edges) else panic("the edges are between its nodes")
  gates = network.graph.dominators(0)
  var joined = UnionFind.new(), pieces = Map<Int, List<BeltId>>()
  for (a, b) in edges {
    if gates.immediate_dominator(a) == gates.immediate_dominator(b) { _ = joined.union(a, b) }
  }

  for at, (a, b) in edges {
    inner = if gates.immediate_dominator(a) == b { a } else { b }
    piece = if a == b { junctions.size + at } else { joined.find(inner) }
    pieces.get_or_insert(piece, []).push(belts[at])
  }

  pieces.values()
}

// Has a node for each belt, and then one for each kind that comes to each junction. A belt leads to
// its kinds, and a kind to the belts that allow it, so that a hub doesn't link every pair of belts.
fn links(layout: Layout, belts: [BeltId], kinds: fn(BeltId) -> List<Item>) -> Graph {
  var graph = Graph.new(), offers = Map<(StationId?, Item), Int>()
  var outputs = Map<StationId?, List<Int>>()
  for at, id in belts {
    belt = layout.belt(id)
    outputs.get_or_insert(belt.start, []).push(at)
    for item in kinds(id) {
      graph.add(offers.get_or_insert((belt.end, item), belts.size + offers.size))
    }

    graph.end_node()
  }

  for (junction, item), _ in offers {
    if outputs.get(junction) is some(places) {
      for at in places {
        if layout.belt(belts[at]).allows(item) { graph.add(at) }
      }
    }

    graph.end_node()
  }

  graph
}

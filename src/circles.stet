// Finds the full circles that can go round, where filters refuse some of the items on them.
//
// These are the words for circles, here and in the rest of src/. Each is made of the one before.
//
// - A *circle* is full belts that lead from junction to junction and back to the first. It can *go
//   round* if each belt allows the first item of the one behind it. One that crosses a junction
//   twice is a *figure of eight*.
// - A *tangle* is the belts of circles that can go round, and that meet at more than one junction.
//   A circle that meets no other in that way is a tangle by itself. A figure of eight only counts
//   if it's within one tangle.
// - A *knot* is tangles that share junctions. Its circles take turns there, and are overdue
//   together. It's *lone* if it has just one circle.
// - A *group* is junctions that each lead to all the others by full belts, whatever their filters
//   are, or one junction that's on no circle. If those belts refuse none of each other's items,
//   they're a single knot. Otherwise they may have several knots or none, and some belts that are
//   in none.
//
// A filter can stop one circle and let another through the same junctions, so these searches go
// from belt to belt. The belts that they're given are all full, and run between junctions.

import graph { Graph, Network, UnionFind }
import ./groups { junction_at }
import ./items { Item }
import ./layout { BeltId, Layout, StationId }
import ./turns

// A belt of a circle, and the position of the junction at its end.
pub data Crossing { junction: Int, belt: BeltId }

// A circle is always listed going upstream, so each belt starts at the next one's junction.
pub type Circle = List<Crossing>

// Belts that each lead to all the others, by items that are allowed to go on.
pub type Tangle = List<BeltId>

pub data Knot {
  belts: List<BeltId>,
  is_lone: Bool,
  // If filters keep the belts whose turn it is from making a circle, each tangle's shortest circle
  // goes instead. Otherwise this is empty.
  shortest_circles: List<Circle>,
}

// Whether one of the belts refuses the first item of one that ends at its start.
pub fn has_refusal(layout: Layout, belts: [BeltId]) -> Bool {
  claim if result {
    any from in belts {
      any to in belts {
        layout.end_of(from) == layout.start_of(to)
          and not turns.allows(layout, to, turns.first_of(layout, from))
      }
    }
  }

  if belts.all(id => layout.belt(id).sieve is none) { return false }
  var offered = Map<StationId?, Set<Item>>()
  for done, id in belts {
    invariant every junction: StationId? {
      every item: Item {
        if offered.get(junction) is some(items) and items.has(item) {
          any from in belts[..done] {
            layout.end_of(from) == junction and turns.first_of(layout, from) == item
          }
        }
      }
    }

    belt = layout.belt(id)
    offered.get_or_insert(belt.end, Set()).add(belt.first_item())
  }

  belts.any(id => {
    belt = layout.belt(id)
    offered.get(belt.start) is some(items) and items.any(item => not belt.allows(item))
  })
}

// Finds the knots among a group's belts. In each, the tangle that has stood longest comes first.
pub fn knots(layout: Layout, belts: [BeltId]) -> List<Knot> {
  found = tangles(layout, belts, id => first_item_only(layout, id))
  var joined = UnionFind.new(), first_at = Map<StationId?, Size>()
  for at, tangle in found {
    for id in tangle {
      _ = joined.union(at, first_at.get_or_insert(layout.belt(id).end, at))
    }
  }

  labels = joined.labels(found.size)
  stands = found.map(tangle => layout.belt(longest_standing(layout, tangle)).stood_ticks)
  var members = Map<Size, List<Tangle>>()
  for at in reverse List.filled_by(found.size, at => at).sorted_by(at => stands[at]) {
    members.get_or_insert(labels[at], []).push(found[at])
  }

  members.map((_, some_tangles) => knot_of(layout, some_tangles))
}

fn knot_of(layout: Layout, members: [Tangle]) -> Knot {
  belts = Set.of(members.flat_map(tangle => tangle))
  junctions = Set.of(belts.filter_map(id => layout.belt(id).end))
  due = junctions.filter_map(junction => {
    layout.station(junction)
      .circle_queue()
      .first_where(id => belts.has(id) and layout.belt(id).line.is_waiting())
  })

  shortest_circles = if has_refusal(layout, due) {
    members.map(tangle => shortest_circle(layout, tangle))
  } else {
    []
  }

  Knot { belts: belts.keys(), is_lone: belts.size == junctions.size, shortest_circles }
}

fn longest_standing(layout: Layout, tangle: Tangle) -> BeltId {
  tangle.max_by(id => layout.belt(id).stood_ticks) else panic("a tangle has a belt")
}

// Returns the shortest circle of the belt that has stood longest, which may be a figure of eight.
// No quick search can tell whether there's also a way round that crosses each junction just once.
fn shortest_circle(layout: Layout, tangle: Tangle) -> Circle {
  longest = longest_standing(layout, tangle)
  belts = [longest] + tangle.filter(id => id != longest)
  path = links(layout, belts, id => first_item_only(layout, id)).shortest_path(0, node => node == 0)
    else panic("each belt of a tangle leads back to itself")
  path[..path.size - 1].reversed().filter_map(node => crossing_of(layout, try belts.get(node)))
}

fn crossing_of(layout: Layout, belt: BeltId) -> Crossing {
  junction =
    junction_at(layout, layout.belt(belt).end) else panic("a circle's belts end at junctions")
  Crossing { junction, belt }
}

// In a tick, only a belt's first item can come to its end. A trace looks further ahead.
fn first_item_only(layout: Layout, id: BeltId) -> List<Item> { [layout.belt(id).first_item()] }

// Returns the tangles that some belts would make, if these kinds came to their ends. It leaves out
// the belts that no item could come round to.
pub fn tangles(layout: Layout, belts: [BeltId], kinds: fn(BeltId) -> List<Item>) -> List<Tangle> {
  var found = List<Tangle>(), unsplit: List<List<BeltId>> = [belts]
  while unsplit.pop() is some(part) {
    for nodes in links(layout, part, kinds).strongly_connected_components().to_lists() {
      if nodes.size == 1 { continue }
      parts = split_at_single_junctions(layout, nodes.filter_map(node => part.get(node)))
      if parts.size == 1 { found.append(parts) } else { unsplit.append(parts) }
    }
  }

  found
}

// Separates circles that meet at just one junction, since no other goes through both. These are the
// biconnected components. Each has a gate, which is on every way to its other junctions.
fn split_at_single_junctions(layout: Layout, take belts: List<BeltId>) -> List<List<BeltId>> {
  junctions = Set.of(belts.map(id => layout.belt(id).end))
  if junctions.size == belts.size { return [belts] }
  edges = belts.map(id => {
    (start, end) =
      (junctions.position(layout.belt(id).start), junctions.position(layout.belt(id).end))
    (start else panic("each belt starts where another ends"), end else panic("its end was listed"))
  })

  network = Network.undirected(junctions.size, edges) else panic("the edges are between its nodes")
  gates = network.graph.dominators(0)
  var joined = UnionFind.new(), parts = Map<Int, List<BeltId>>()
  for (a, b) in edges {
    if gates.immediate_dominator(a) == gates.immediate_dominator(b) { _ = joined.union(a, b) }
  }

  for at, (a, b) in edges {
    inner = if gates.immediate_dominator(a) == b { a } else { b }
    part = if a == b { junctions.size + at } else { joined.find(inner) }
    parts.get_or_insert(part, []).push(belts[at])
  }

  parts.values()
}

// Has a node for each belt, and then one for each kind that comes to each junction. A belt leads to
// its kinds, and a kind to the belts that allow it, so that a hub doesn't link every pair of belts.
fn links(layout: Layout, belts: [BeltId], kinds: fn(BeltId) -> List<Item>) -> Graph {
  var graph = Graph.new(), offers = Map<(StationId?, Item), Int>()
  var outputs = Map<StationId?, List<Int>>()
  for at, id in belts {
    belt = layout.belt(id)
    outputs.get_or_insert(belt.start, []).push(at)
    for item in kinds(id) {
      graph.add(offers.get_or_insert((belt.end, item), belts.size + offers.size))
    }

    graph.end_node()
  }

  for (junction, item), _ in offers {
    if outputs.get(junction) is some(places) {
      for at in places {
        if layout.belt(belts[at]).allows(item) { graph.add(at) }
      }
    }

    graph.end_node()
  }

  graph
}

// What a trace has found out about a layout's filters and items, so that it looks at each part
// once.

import graph
import ./circles
import ./items { Item }
import ./layout { BeltId, Layout, StationId }

pub type Survey {
  pub readonly layout: read Layout,
  has_filters: Map<StationId, Bool> = Map(),
  // The junctions whose full belts have been followed, and what going round could do on those.
  followed: Set<StationId> = Set(),
  coming_round: Map<BeltId, Set<Item>> = Map(),
  loads: Map<BeltId, Set<Item>> = Map(),
  clogs: Map<BeltId, Clog?> = Map(),
}

// The first item on a belt that its machine won't take, and the kinds that come no later.
type Clog { item: Item, is_ingredient: Bool, kinds: Set<Item> }

pub fn Survey.new(layout: read Layout) -> Survey { Survey { layout } }

// Whether one of a station's belts out has a filter. If none has, every item has the same ways out.
pub fn Survey.sorts(edit self, id: StationId) -> Bool {
  layout = @layout
  @has_filters.get_or_insert_by(id, () => {
    layout.station(id).outputs.any(belt => layout.belt(belt).sieve is not none)
  })
}

// Returns the kinds on a belt, in the order that they'll first come to its end.
pub fn Survey.load(edit self, id: BeltId) -> edit Set<Item> {
  layout = @layout
  @loads.get_or_insert_by(id, () => {
    // A long belt has few kinds, and this spares a look in the set for nearly all its items.
    var kinds = Set<Item>(), recent: [Item?; 64] = [none; 64]
    for item in layout.belt(id).line.items {
      if replace(edit recent[u32(item) % 64], item) != item { kinds.add(item) }
    }

    kinds
  })
}

// Finds the first item ahead of `wanted` that the belt's machine won't take, and whether it's an
// ingredient. The machine can't work until it has `wanted`, so its bins only get fuller.
pub fn Survey.clog(edit self, id: BeltId, wanted: Item) -> (Item, Bool)? {
  layout = @layout
  if layout.belt(id).line.items.is_empty() { return none }
  clog = try @clogs.get_or_insert_by(id, () => first_clog(layout, id))
  if clog.kinds.has(wanted) { none } else { (clog.item, clog.is_ingredient) }
}

fn first_clog(layout: Layout, id: BeltId) -> Clog? {
  belt = layout.belt(id)
  machine = layout.machine(belt.end else panic("only a machine's inputs are asked about"))
  var room = Map.of(machine.bins, bin => (bin.item, bin.room())), kinds = Set<Item>()
  for item in belt.line.items {
    kinds.add(item)
    edit left = room.get(item) else return Clog { item, is_ingredient: false, kinds }
    if left == 0 { return Clog { item, is_ingredient: true, kinds } }
    left -= 1
  }

  none
}

// Returns the kinds that can get to the end of a belt though no item gets a free place. They're its
// first item, and then those that full circles may bring there by going round.
pub fn Survey.kinds_reaching_end(edit self, id: BeltId) -> edit Set<Item> {
  layout = @layout
  belt = layout.belt(id)
  if belt.line.is_full() and belt.end is some(junction) and not @followed.has(junction) {
    for other, kinds in @come_round(@follow_full_belts(junction)) { @coming_round[other] = kinds }
  }

  @coming_round.get_or_insert_by(id, () => Set.of([belt.first_item()]))
}

// Returns the full belts between junctions that this one leads to, apart from those found before.
fn Survey.follow_full_belts(edit self, first: StationId) -> List<BeltId> {
  layout = @layout
  var belts = List<BeltId>(), at = @followed.size
  @followed.add(first)
  while at < @followed.size {
    for id in layout.station(@followed.key_at(at)).outputs {
      belt = layout.belt(id)
      if belt.line.is_full() and belt.end is some(end) and layout.station(end).role is :junction {
        belts.push(id)
        @followed.add(end)
      }
    }

    at += 1
  }

  belts
}

// A circle that goes round brings other kinds to its junctions, which may let other circles go
// round. Nothing says which way each item is sent, so this supposes that it may go any way it can.
fn Survey.come_round(edit self, belts: [BeltId]) -> Map<BeltId, Set<Item>> {
  layout = @layout
  var kinds = Map.of(belts, id => (id, Set.of([layout.belt(id).first_item()])))
  var tangles = circles.tangles(layout, belts, id => kinds[id].keys())
  moving = Set.of(tangles.map(tangle => tangle[0]))
  loop {
    known = belts.sum(id => kinds[id].size)
    for tangle in tangles {
      if tangle.any(id => moving.has(id)) { @carry_round(tangle, edit kinds) }
    }

    if belts.sum(id => kinds[id].size) == known { return kinds }
    tangles = circles.tangles(layout, belts, id => kinds[id].keys())
  }
}

// Adds the kinds that could come to the ends of these belts by moving along just them.
fn Survey.carry_round(edit self, belts: [BeltId], edit kinds: Map<BeltId, Set<Item>>) {
  layout = @layout
  outputs = belts.group_by(id => layout.belt(id).start)
  var goes_on = Map<(StationId?, Item), Bool>(), offers = Set<(StationId?, Item)>()

  // Nothing gets past an item that can't go on.
  var stopped = Set<BeltId>()
  for id in belts {
    end = layout.belt(id).end
    for item in @load(id) {
      kinds[id].add(item)
      offers.add((end, item))
      is_allowed = goes_on.get_or_insert_by((end, item), () => {
        outputs[end].any(next => layout.belt(next).allows(item))
      })

      if not is_allowed {
        stopped.add(id)
        break
      }
    }
  }

  var at = 0
  while at < offers.size {
    (junction, item) = offers.key_at(at)
    for id in outputs[junction] {
      if stopped.has(id) or not layout.belt(id).allows(item) { continue }
      kinds[id].add(item)
      offers.add((layout.belt(id).end, item))
    }

    at += 1
  }
}

// Returns the belts from these stations, and from those behind them, that allow something which
// could come to their starts.
pub fn Survey.belts_in_use(edit self, stations: [StationId]) -> Set<BeltId> {
  layout = @layout
  behind = graph.reachable(stations, id => {
    station = layout.station(id)
    if station.role is not :junction { return [] }
    station.inputs.filter_map(belt => layout.belt(belt).start)
  })

  var in_use = Set<BeltId>(), offers = Set<(StationId, Item)>(), at = 0
  for id in behind {
    for item in @kinds_at(id) { offers.add((id, item)) }
  }

  while at < offers.size {
    (station, item) = offers.key_at(at)
    for id in layout.station(station).outputs {
      if not layout.belt(id).allows(item) { continue }
      in_use.add(id)
      if layout.belt(id).end is some(end)
          and behind.has(end)
          and layout.station(end).role is :junction {
        offers.add((end, item))
      }
    }

    at += 1
  }

  in_use
}

// Returns the kinds that a station supplies or makes, or that are on their way to a junction.
fn Survey.kinds_at(edit self, id: StationId) -> List<Item> {
  layout = @layout
  station = layout.station(id)
  match station.role {
    :source(source) => [source.item]
    :machine(machine) => machine.products.map(amount => amount.item)
    :junction => station.inputs.flat_map(belt => @load(belt).keys())
    :sink => []
  }
}

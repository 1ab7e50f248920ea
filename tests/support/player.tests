// A player who builds at random, and keeps a record of what was built.

import random { Rng }
import ../../belts { Factory }
import ../../src/filters { Filter }
import ../../src/items { Item, Stack }
import ../../src/layout { BeltId, StationId }
import ../../src/machine { Amount, Recipe }

// With so few kinds, what one station makes is often what another needs.
pub const kinds = [Item(0), Item(1), Item(2)]

pub type Plan = source(item: Item, interval: u32) | sink | junction | machine(Recipe)

// `start_since` and `end_since` say when each end was last connected or served. An item that goes
// round a full circle counts for `round_since`, and not for `end_since`.
pub data Track {
  start: StationId?,
  end: StationId?,
  length: Int,
  pace: Int,
  start_since: Int,
  end_since: Int,
  round_since: Int? = none,
  keeps_turn: Bool = false,
  // The last tick in which it moved, and the last in which its circles were made to go round.
  moved_at: Int = 0,
  excused_at: Int = 0,
  filter: Filter = :all_but([]),
  is_overflow: Bool = false,
}

pub fn Track.allows(self, item: Item) -> Bool {
  match @filter {
    :only(listed) => listed.has(item)
    :all_but(listed) => not listed.has(item)
  }
}

pub data Player {
  factory: Factory,
  rng: Rng,
  stations: Map<StationId, Plan> = Map(),
  belts: Map<BeltId, Track> = Map(),
  pocket: List<Stack> = [],
  clock: Int = 0,
  // The ticks that the referee has watched, and the one in which each source last supplied an item.
  tick: Int = 0,
  supplied_at: Map<StationId, Int> = Map(),
  // The last tick in which each machine worked, or after which it was built or given a recipe.
  idle_since: Map<StationId, Int> = Map(),
  // Whether the player uses filters and overflow belts.
  sorts: Bool = false,
  // Whether the referee has seen a full figure of eight, which may count as a circle for a time.
  has_had_eight: Bool = false,
}

// Builds a small factory. Some are mostly junctions, and so have many circles.
pub fn Player.new(seed: u64) -> Player {
  var player = Player { factory: Factory.new(), rng: random.new(seed) }
  for _ in 0..2 + player.rng.below(5) { _ = player.add_station(player.any_plan()) }
  for _ in 0..player.rng.below(4) { _ = player.add_station(:junction) }
  for _ in 0..3 + player.rng.below(12) { player.add_belt() }
  player
}

// Builds a loop that fills up, with furnaces that unload onto it and slow labs at its exits. Some
// loops have shortcuts, which make circles that share junctions.
pub fn Player.with_loop(seed: u64) -> Player {
  var player = Player { factory: Factory.new(), rng: random.new(seed) }
  junctions = List.filled_by(player.up_to(4), _ => player.add_station(:junction))
  paces = player.any_paces(even_up_to: 4, mixed_up_to: 8)
  player.lay_loop(junctions, shortcuts: player.rng.below(3), paces: paces)

  one = [Amount { item: kinds[0], count: 1 }]
  for _ in 0..1 + player.up_to(4) {
    furnace = player.add_station(:machine(Recipe {
      ingredients: [],
      products: one,
      ticks: player.up_to(3),
    }))

    player.lay_belt(furnace, junctions[player.rng.below(junctions.size)], player.up_to(4))
  }

  for _ in 0..player.up_to(2) {
    batch = [Amount { item: kinds[0], count: player.up_to(2) }]
    lab = player.add_station(:machine(Recipe {
      ingredients: batch,
      products: [],
      ticks: player.up_to(24),
    }))

    player.lay_belt(junctions[player.rng.below(junctions.size)], lab, player.up_to(4))
  }

  player
}

// Builds such a loop with a fast exit, and so many sources that its belts get very few places.
pub fn Player.with_crowded_loop(seed: u64) -> Player {
  var player = Player.with_loop(seed)
  junctions = player.stations.filter((_, plan) => plan is :junction).keys()
  source = player.add_station(:source(kinds[0], 1))
  for _ in 0..12 {
    player.lay_belt(source, junctions[player.rng.below(junctions.size)], 1)
  }

  player.lay_belt(junctions[0], player.add_station(:sink), 1)
  player
}

// Builds a loop with shortcuts, which every kind of item joins, and which has exits for some.
pub fn Player.with_mixed_loop(seed: u64) -> Player {
  var player = Player { factory: Factory.new(), rng: random.new(seed) }
  junctions = List.filled_by(player.up_to(4), _ => player.add_station(:junction))
  paces = player.any_paces(even_up_to: 2, mixed_up_to: 3)
  player.lay_loop(junctions, shortcuts: player.rng.below(5), paces: paces)

  for _ in 0..1 + player.up_to(4) {
    one = [Amount { item: player.any_kind(), count: 1 }]
    maker = player.add_station(:machine(Recipe { ingredients: [], products: one, ticks: 1 }))
    player.lay_belt(maker, junctions[player.rng.below(junctions.size)], player.up_to(2))
  }

  for _ in 0..player.rng.below(3) {
    item = player.any_kind()
    recipe = Recipe {
      ingredients: [Amount { item, count: 1 }],
      products: [],
      ticks: player.up_to(4),
    }

    user = player.add_station(:machine(recipe))
    player.lay_belt(junctions[player.rng.below(junctions.size)], user, player.up_to(2))
    player.set(player.belts.keys()[player.belts.size - 1], :only([item]), player.rng.below(4) == 0)
  }

  player
}

// Builds a mesh of a few junctions, which every kind of item joins.
pub fn Player.with_mesh(seed: u64) -> Player {
  var player = Player { factory: Factory.new(), rng: random.new(seed), sorts: true }
  junctions = List.filled_by(1 + player.up_to(3), _ => player.add_station(:junction))
  player.lay_loop(junctions, shortcuts: 2 + player.rng.below(4), paces: :even(1))

  for item in kinds {
    maker = player.add_station(:machine(Recipe {
      ingredients: [],
      products: [Amount { item, count: 1 }],
      ticks: 1,
    }))

    player.lay_belt(maker, player.rng.choice(junctions), 1)
  }

  player
}

// Gives most of the belts between junctions a filter, and may add an exit for one kind.
pub fn Player.tangle(edit self) {
  junctions = @stations.filter((_, plan) => plan is :junction).keys()
  for id, track in copy @belts {
    is_inside = track.start is some(start) and junctions.has(start)
    if is_inside and @rng.below(4) > 0 { @set(id, :all_but([@any_kind()]), false) }
  }

  if @rng.below(2) == 0 {
    @lay_belt(@rng.choice(junctions), @add_station(:sink), 1)
    @set(@belts.keys()[@belts.size - 1], :only([@any_kind()]), false)
  }
}

pub fn Player.with_tangle(seed: u64) -> Player {
  var player = Player.with_mesh(seed)
  player.factory.advance(40)
  player.tangle()
  player
}

// Builds a loop of machines that each use what the one before makes, with other belts anywhere.
// Some of the belts that join the loop or leave it have a loose end.
pub fn Player.with_machine_loop(seed: u64) -> Player {
  var player = Player { factory: Factory.new(), rng: random.new(seed) }
  links = List.filled_by(player.up_to(4), _ => player.any_kind())
  var stops = List<StationId>()
  for at, item in links {
    ingredients = player.amounts_with(item)
    products = player.amounts_with(links[(at + 1) % links.size])
    stops.push(player.add_station(:machine(Recipe { ingredients, products, ticks: 1 })))
    if player.rng.below(2) == 0 { stops.push(player.add_station(:junction)) }
  }

  for at, stop in stops { player.lay_belt(stop, stops[(at + 1) % stops.size], 1) }
  for _ in 0..player.rng.below(4) {
    source = player.add_station(:source(player.any_kind(), player.up_to(3)))
    start = if player.rng.below(4) == 0 { none } else { some(source) }
    player.lay_belt(start, player.rng.choice(stops), 1)
  }

  for _ in 0..player.rng.below(3) {
    end = if player.rng.below(2) == 0 { none } else { some(player.add_station(:sink)) }
    player.lay_belt(player.rng.choice(stops), end, 1)
  }

  for _ in 0..player.rng.below(3) { _ = player.add_station(player.any_plan()) }
  for _ in 0..player.rng.below(4) { player.add_belt() }
  player
}

// Gives some of the belts filters or overflow, and goes on changing those along with the rest.
pub fn Player.sorting(take self) -> Player {
  var player = Player { ..self, sorts: true }
  for _ in 0..player.rng.below(player.belts.size) { player.change_setting() }
  player
}

// A test that calls this is run with each kind of factory.
pub fn Player.of_each_kind(seed: u64) -> Player {
  if each(false, true) { Player.that_sorts(seed) } else { Player.that_never_sorts(seed) }
}

pub fn Player.that_never_sorts(seed: u64) -> Player {
  if each(false, true) { Player.with_loop(seed) } else { Player.new(seed) }
}

pub fn Player.that_sorts(seed: u64) -> Player {
  if each(true, false) { return Player.new(seed).sorting() }
  var player = Player.with_mixed_loop(seed)
  player.factory.advance(u32(player.rng.below(40)))
  player.sorting()
}

pub fn Player.now(edit self) -> Int {
  @clock += 1
  @clock
}

// Makes one construction change.
pub fn Player.change(edit self) {
  if @sorts and @rng.below(2) == 0 { return @change_setting() }
  belt = @rng.choice(@belts.keys())
  station = @rng.choice(@stations.keys())
  match @rng.below(8) {
    0 => _ = @add_station(@any_plan())
    1 | 2 => @add_belt()
    3 => if belt is some(id) { @reconnect(id) }
    4 => if belt is some(id) { @dismantle_belt(id) }
    5 => if station is some(id) { @dismantle_station(id) }
    6 => @change_length()
    else => if station is some(id) and @stations[id] is :machine(_) { @change_recipe(id) }
  }
}

pub fn Player.change_setting(edit self) {
  id = @rng.choice(@belts.keys()) else return
  listed = List.filled_by(@rng.below(4), _ => @any_kind())
  filter: Filter = if @rng.below(2) == 0 { :only(listed) } else { :all_but(listed.first_items(1)) }
  @set(id, filter, @rng.below(4) == 0)
}

// A belt keeps the items that are still on it, or as many as it holds, counted from its start.
pub fn Player.change_length(edit self) {
  id = @rng.choice(@belts.keys()) else return
  (length, before) = (@up_to(4), copy @factory)
  riders = before.items_on(id)
  fitting = min(riders.count(rider => rider.position <= length * @belts[id].pace), length)
  cut = riders[..riders.size - fitting].map(rider => rider.item)
  expect @factory.set_length(id, length) == cut
  for other, _ in @belts {
    expected = if other == id { copy riders.last_items(fitting) } else { before.items_on(other) }
    expect @factory.items_on(other) == expected
  }

  @pocket.append(cut.map(item => Stack { item, count: 1 }))
  @belts[id].length = length
}

// Makes each source's belts refuse its item.
pub fn Player.shut_sources(edit self) {
  for id, track in copy @belts {
    if track.start is some(start) and @stations[start] is :source(item, _) {
      @set(id, :all_but([item]), track.is_overflow)
    }
  }
}

// Makes each belt to a sink refuse everything.
pub fn Player.shut_sinks(edit self) {
  for id, track in copy @belts {
    if track.end is some(end) and @stations[end] is :sink { @set(id, :only([]), track.is_overflow) }
  }
}

// Narrows the filters, until no two belts from one station allow the same kind.
pub fn Player.shut_second_ways(edit self) {
  var taken = Set<(StationId?, Item)>()
  for id, track in copy @belts {
    @set(
      id,
      :only(kinds.filter(item => track.allows(item) and taken.add((track.start, item)))),
      track.is_overflow,
    )
  }
}

fn Player.set(edit self, id: BeltId, filter: Filter, is_overflow: Bool) {
  @factory.set_filter(id, filter)
  @factory.set_overflow(id, is_overflow)
  @belts[id].filter = filter
  @belts[id].is_overflow = is_overflow
}

fn Player.any_kind(edit self) -> Item { kinds[@rng.below(kinds.size)] }
fn Player.up_to(edit self, most: u32) -> u32 { u32(1 + @rng.below(most)) }

fn Player.any_amounts(edit self) -> List<Amount> {
  var amounts = List<Amount>()
  for item in kinds {
    if @rng.below(5) < 2 { amounts.push(Amount { item, count: @up_to(2) }) }
  }

  amounts
}

// This is mostly just the one kind.
fn Player.amounts_with(edit self, item: Item) -> List<Amount> {
  others = @any_amounts().filter(amount => amount.item != item and @rng.below(3) == 0)
  if @rng.below(2) == 0 {
    others + [Amount { item, count: 1 }]
  } else {
    [Amount { item, count: @up_to(2) }] + others
  }
}

fn Player.any_recipe(edit self) -> Recipe {
  Recipe { ingredients: @any_amounts(), products: @any_amounts(), ticks: @up_to(6) }
}

fn Player.any_plan(edit self) -> Plan {
  match @rng.below(7) {
    0 | 1 => :source(@any_kind(), @up_to(5))
    2 => :sink
    3 => :junction
    else => :machine(@any_recipe())
  }
}

fn Player.add_station(edit self, plan: Plan) -> StationId {
  id = match plan {
    :source(item, interval) => @factory.add_source(item, interval)
    :sink => @factory.add_sink()
    :junction => @factory.add_junction()
    :machine(recipe) => @factory.add_machine(recipe)
  }

  @stations[id] = plan
  if plan is :machine(_) { @idle_since[id] = @tick }
  id
}

fn Player.any_ends(edit self) -> (StationId?, StationId?) {
  starts = @stations.filter((_, plan) => plan is not :sink).keys()
  ends = @stations.filter((_, plan) => plan is not :source(_, _)).keys()
  (starts.get(@rng.below(starts.size * 9 + 1) / 9), ends.get(@rng.below(ends.size * 9 + 1) / 9))
}

fn Player.add_belt(edit self) {
  (start, end) = @any_ends()
  @lay_belt(start, end, @up_to(3))
}

// Either all of a loop's belts have this pace, or each has its own, up to this one.
type Paces = even(u32) | mixed(u32)

fn Player.any_paces(edit self, even_up_to: u32, mixed_up_to: u32) -> Paces {
  pace = @up_to(even_up_to)
  if @rng.below(2) == 0 { :even(pace) } else { :mixed(mixed_up_to) }
}

// Lays a belt from each junction to the next, all the way round, and then some to any of them.
fn Player.lay_loop(edit self, junctions: [StationId], shortcuts: Int, paces: Paces) {
  for at in 0..junctions.size + shortcuts {
    next = if at < junctions.size { at + 1 } else { @rng.below(junctions.size) }
    pace = match paces {
      :even(pace) => pace
      :mixed(slowest) => @up_to(slowest)
    }

    @lay_belt(junctions[at % junctions.size], junctions[next % junctions.size], pace)
  }
}

fn Player.lay_belt(edit self, start: StationId?, end: StationId?, pace: u32) {
  (length, now) = (@up_to(3), @now())
  id = @factory.add_belt(start, end, length, u16(pace))
  @belts[id] = Track { start, end, length, pace, start_since: now, end_since: now }
}

fn Player.reconnect(edit self, id: BeltId) {
  (start, end) = @any_ends()
  before = @factory.items_on(id)
  @factory.reconnect(id, start, end)
  expect @factory.items_on(id) == before

  now = @now()
  edit track = @belts[id]
  if replace(edit track.start, start) != start { track.start_since = now }
  if replace(edit track.end, end) != end {
    (track.end_since, track.round_since, track.keeps_turn) = (now, none, false)
  }
}

fn Player.dismantle_belt(edit self, id: BeltId) {
  load = @factory.items_on(id).map(rider => rider.item)
  expect @factory.dismantle_belt(id) == load
  @pocket.append(load.map(item => Stack { item, count: 1 }))
  _ = @belts.swap_remove(id)
}

fn Player.dismantle_station(edit self, id: StationId) {
  contents = @contents(id)
  expect @factory.dismantle_station(id) == contents
  @pocket.append(contents)
  _ = @stations.swap_remove(id)
  for _, edit track in @belts {
    if track.start == id { track.start = none }
    if track.end == id { track.end = none }
  }
}

fn Player.change_recipe(edit self, id: StationId) {
  (contents, recipe) = (@contents(id), @any_recipe())
  expect @factory.set_recipe(id, recipe) == contents
  @pocket.append(contents)
  @stations[id] = :machine(recipe)
  @idle_since[id] = @tick
}

pub fn Player.contents(self, id: StationId) -> List<Stack> {
  if @stations[id] is not :machine(_) { return [] }
  state = @factory.machine_state(id)
  state.stock + state.unsent
}

pub fn Player.machines(self) -> List<StationId> {
  @stations.filter((_, plan) => plan is :machine(_)).keys()
}

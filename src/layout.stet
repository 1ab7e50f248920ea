// What has been built, and how it's connected. Belts run between stations, and a station is
// anything that isn't a belt.

import idmap { Id, IdMap }
import ./filters { Filter, Sieve }
import ./items { Item, Stack, count_in }
import ./line { Line }
import ./machine { Machine }

// An id is never used again after its belt or station has been dismantled.
pub type BeltId = distinct u64
pub type StationId = distinct u64

// A time of at least one tick.
pub type Ticks = u32 where it >= 1

// Either end may be loose.
pub data Belt {
  line: Line,
  start: StationId? = none,
  end: StationId? = none,
  // Whether the junction at its end keeps a free place for it, if its turn comes before its next
  // item does. A full circle sets this, and taking a free place clears it. So does a tick that
  // finds the belt no longer full, because it was made longer.
  keeps_turn: Bool = false,
  // The ticks in a row in which none of its items has moved. It includes the one that's under way.
  stood_ticks: Int = 0,
  // How many of those had passed when its junctions last waited for their circles to go round.
  excused_ticks: Int = 0,
  // Its filter, if it has one. Most belts don't, and the box keeps them small.
  sieve: Box<Sieve>? = none,
  is_overflow: Bool = false,
}

// A source holds nothing. Its item comes into being when a belt takes it.
pub data Source { item: Item, interval: Ticks, ticks_left: u32 = 0 }

pub type Role = source(Source) | sink | junction | machine(Machine)

// The belts are in the order of their turns, with the one that was served longest ago first.
pub data Station {
  role: Role,
  inputs: List<BeltId> = [],
  outputs: List<BeltId> = [],
  counts: Map<Item, Int> = Map(),
  // The inputs again, in the order of their turns to go round on a full circle. It's empty until
  // one has. Going round frees no place, so it mustn't use up a turn in `inputs`.
  circle_turns: List<BeltId> = [],
}

pub data Layout { belts: IdMap<Belt> = IdMap.new(), stations: IdMap<Station> = IdMap.new() }

pub spec fn on_belts(belts: IdMap<Belt>, kind: Item) -> Int {
  belts.values.sum(belt => belt.line.held(kind))
}

pub spec fn Station.held(self, kind: Item) -> Int {
  if @role is :machine(machine) { machine.held(kind) } else { 0 }
}

// A machine's idle time. Other stations have none.
pub spec fn Station.idle_ticks(self) -> Int? {
  if @role is :machine(machine) { machine.idle_ticks } else { none }
}

// Whether a station's idle time has counted just one more tick, or begun again if it worked.
pub spec fn Station.has_counted_tick(self, before: Station) -> Bool {
  if before.role is :machine(was) {
    @idle_ticks() is some(ticks) and ticks == was.next_idle_ticks()
  } else {
    @idle_ticks() is none
  }
}

pub spec fn Layout.idle_ticks(self, id: StationId) -> Int? {
  (try @stations.get(id.key())).idle_ticks()
}

// Whether each machine that's in both layouts has the same idle time.
pub spec fn Layout.has_idle_times_of(self, other: Layout) -> Bool {
  every id: StationId {
    if @stations.has(id.key()) and other.stations.has(id.key()) {
      @idle_ticks(id) == other.idle_ticks(id)
    }
  }
}

// Whether two layouts have the same items, turns and times, and all but one belt the same settings.
pub spec fn Layout.differs_only_in_settings(self, other: Layout, changed: BeltId) -> Bool {
  identical(@stations, other.stations) and every id: BeltId {
    if id == changed
        and @belts.get(id.key()) is some(belt)
        and other.belts.get(id.key()) is some(was) {
      identical(belt, Belt { ..was, sieve: belt.sieve, is_overflow: belt.is_overflow })
    } else {
      identical(@belts.get(id.key()), other.belts.get(id.key()))
    }
  }
}

// Whether two layouts have the same ends, settings, turns and times, and all but one belt the same
// length and items.
pub spec fn Layout.differs_only_in_line(self, other: Layout, changed: BeltId) -> Bool {
  identical(@stations, other.stations) and every id: BeltId {
    if id == changed
        and @belts.get(id.key()) is some(belt)
        and other.belts.get(id.key()) is some(was) {
      identical(belt, Belt { ..was, line: belt.line })
    } else {
      identical(@belts.get(id.key()), other.belts.get(id.key()))
    }
  }
}

// How many items of a kind are on the belts and in the machines.
pub spec fn Layout.held(self, kind: Item) -> Int {
  on_belts(@belts, kind) + @stations.values.sum(station => station.held(kind))
}

// Whether each station's queues list just the belts that start or end there, once each.
pub spec fn Layout.is_wired(self) -> Bool {
  every belt: BeltId {
    every id: StationId { @lists_rightly(id, belt) }
  }
}

pub spec fn Layout.lists_rightly(self, id: StationId, belt: BeltId) -> Bool {
  (starts, ends) = (Int(@start_of(belt) == id), Int(@end_of(belt) == id))
  @outputs_of(id).count_of(belt) == starts
    and @inputs_of(id).count_of(belt) == ends
    and @circle_queue_of(id).count_of(belt) == ends
}

// Whether two layouts have the same connections and settings, whatever their items and turns are.
pub spec fn Layout.is_built_like(self, other: Layout) -> Bool {
  has_same_belts(@belts, other.belts)
    and @stations.values.size == other.stations.values.size
    and every key: Id<Station> {
      @stations.has(key) == other.stations.has(key)
        and if @stations.has(key) {
          @stations.position_of(key) == other.stations.position_of(key)
        }
    }
    and every at, station in @stations.values { station.is_built_like(other.stations.values[at]) }
}

pub spec fn has_same_belts(belts: IdMap<Belt>, others: IdMap<Belt>) -> Bool {
  every id: BeltId {
    belts.has(id.key()) == others.has(id.key())
      and if belts.has(id.key()) { belts.at(id.key()).is_built_like(others.at(id.key())) }
  }
}

spec fn Belt.is_built_like(self, other: Belt) -> Bool {
  @start == other.start
    and @end == other.end
    and @line.length == other.line.length
    and identical(@sieve, other.sieve)
    and @is_overflow == other.is_overflow
}

pub spec fn Station.is_built_like(self, other: Station) -> Bool {
  (@role is :junction) == (other.role is :junction)
    and has_same_ids(@inputs, other.inputs)
    and has_same_ids(@outputs, other.outputs)
    and has_same_ids(@circle_queue(), other.circle_queue())
}

pub spec fn has_same_ids(queue: [BeltId], other: [BeltId]) -> Bool {
  every id: BeltId { queue.count_of(id) == other.count_of(id) }
}

pub spec fn Layout.inputs_of(self, id: StationId) -> [BeltId] {
  if @stations.get(id.key()) is some(station) { station.inputs } else { [] }
}

pub spec fn Layout.outputs_of(self, id: StationId) -> [BeltId] {
  if @stations.get(id.key()) is some(station) { station.outputs } else { [] }
}

pub spec fn Layout.circle_queue_of(self, id: StationId) -> [BeltId] {
  if @stations.get(id.key()) is some(station) { station.circle_queue() } else { [] }
}

pub spec fn Layout.start_of(self, id: BeltId) -> StationId? { (try @belts.get(id.key())).start }
pub spec fn Layout.end_of(self, id: BeltId) -> StationId? { (try @belts.get(id.key())).end }

pub fn BeltId.key(self) -> Id<Belt> { Id.from_number(u64(self)) }
pub fn StationId.key(self) -> Id<Station> { Id.from_number(u64(self)) }

pub table Role.has_inputs(self) -> Bool {
  :source(_)                        => false
  :sink or :junction or :machine(_) => true
}

pub table Role.has_outputs(self) -> Bool {
  :source(_) or :junction or :machine(_) => true
  :sink                                  => false
}

// Sends the belt that has just had its turn to the back of the queue.
pub fn end_turn(edit queue: [BeltId], place: Int) {
  require 0 <= place < queue.size
  claim queue == (old queue)[..place] + (old queue)[place + 1..] + [(old queue)[place]]
  claim has_same_ids(queue, old queue)

  queue[place..].rotate_left(1)
}

// Does the same for several belts, in one pass. They have to be listed in the queue's order.
pub fn end_turns(edit queue: [BeltId], served: [BeltId]) {
  claim has_same_ids(queue, old queue)

  var moved = 0
  for at in 0..queue.size {
    invariant 0 <= moved <= min(at, served.size) and queue[at..] == (old queue)[at..]
    invariant every id: BeltId {
      queue[..at - moved].count_of(id) + served[..moved].count_of(id)
        == (old queue)[..at].count_of(id)
    }

    if served.get(moved) == queue[at] { moved += 1 } else { queue[at - moved] = queue[at] }
  }

  queue[queue.size - moved..].copy_from(served[..moved])
}

pub fn Belt.filter(self) -> Filter {
  if @sieve is some(sieve) { sieve.filter() } else { :all_but([]) }
}

pub fn Belt.set_filter(edit self, filter: Filter) {
  @sieve = Sieve.of(filter).map(sieve => Box.of(sieve))
}

pub fn Belt.allows(self, item: Item) -> Bool {
  if @sieve is some(sieve) { sieve.allows(item) } else { true }
}

// The item that's nearest the end.
pub fn Belt.first_item(self) -> Item { @line.items[0] }

// Puts an item on at the start.
pub fn Belt.put(edit self, item: Item) {
  proved require @allows(item)

  @line.put(item)
}

// Moves a belt's items by a step, or counts a tick of standing if none can move.
pub fn Belt.advance(edit self) {
  claim @keeps_turn == (old @keeps_turn and @line.is_full())

  if @keeps_turn and not @line.is_full() { @keeps_turn = false }
  if @line.is_standing() { @stood_ticks += 1 } else { (@stood_ticks, @excused_ticks) = (0, 0) }
  @line.advance()
}

// Whether a free place goes to this belt, if it's first in the queue. A full belt's next item is
// at most one item's length from the end, so the place isn't kept for long.
pub fn Belt.wants_turn(self) -> Bool { @line.is_waiting() or (@keeps_turn and @line.is_full()) }

// The inputs, in the order that full circles take turns here.
pub fn Station.circle_queue(self) -> [BeltId] {
  if @circle_turns.is_empty() { @inputs } else { @circle_turns }
}

fn Station.add_input(edit self, id: BeltId) {
  @inputs.push(id)
  if not @circle_turns.is_empty() { @circle_turns.push(id) }
}

fn Station.remove_input(edit self, id: BeltId) {
  @inputs.retain(other => other != id)
  @circle_turns.retain(other => other != id)
}

pub fn Layout.belt(self, id: BeltId) -> edit Belt { @belts.at(id.key()) }
pub fn Layout.station(self, id: StationId) -> edit Station { @stations.at(id.key()) }

pub fn Layout.machine(self, id: StationId) -> read Machine {
  :machine(machine) = @station(id).role else panic("the caller knows that it's a machine")
  machine
}

pub fn Layout.add_station(edit self, take role: Role) -> StationId {
  proved require @is_wired()
  claim @is_wired()

  StationId(@stations.add(Station { role }).number())
}

// Adds a belt with both ends loose.
pub fn Layout.add_belt(edit self, take line: Line) -> BeltId {
  proved require @is_wired()
  claim @is_wired()

  BeltId(@belts.add(Belt { line }).number())
}

// Moves a belt's ends. An end that stays where it was keeps its place in the queue.
pub fn Layout.connect(edit self, id: BeltId, start: StationId?, end: StationId?) {
  spec was = old @belt(id)

  proved require @is_wired()
  claim @is_wired()

  // A belt that's new to a station waits behind all those that were there.
  claim if start is some(station) and was.start != start {
    @outputs_of(station) == old @outputs_of(station) + [id]
  }

  claim if end is some(station) and was.end != end {
    @inputs_of(station) == old @inputs_of(station) + [id]
      and @circle_queue_of(station) == old @circle_queue_of(station) + [id]
  }

  // A turn is kept at one junction, and doesn't follow the belt to another.
  claim @belt(id).keeps_turn == (was.keeps_turn and was.end == end)
  claim @belt(id).start == start and @belt(id).end == end and identical(@belt(id).line, was.line)
  claim every kind: Item { @held(kind) == old @held(kind) }

  old_start = replace(edit @belt(id).start, start)
  if old_start != start {
    if old_start is some(station) { @station(station).outputs.retain(other => other != id) }
    if start is some(station) { @station(station).outputs.push(id) }
  }

  old_end = replace(edit @belt(id).end, end)
  if old_end != end {
    @belt(id).keeps_turn = false
    if old_end is some(station) { @station(station).remove_input(id) }
    if end is some(station) { @station(station).add_input(id) }
  }
}

// Removes a belt, and returns its items.
pub fn Layout.remove_belt(edit self, id: BeltId) -> List<Item> {
  proved require @is_wired()
  claim @is_wired()
  claim every kind: Item {
    @held(kind) == old @held(kind) - result.count(item => item == kind)
  }

  @connect(id, none, none)
  spec loose = self
  belt = @belts.remove(id.key()) else panic("the caller has checked the id")

  // No queue lists a loose belt, so none is left with one that's gone.
  prove every other: BeltId {
    @start_of(other) == loose.start_of(other) and @end_of(other) == loose.end_of(other)
  }

  prove every other: BeltId {
    every station: StationId { @lists_rightly(station, other) }
  }

  belt.line.items.into_list()
}

// Removes a station, and returns what was in it. Its belts are left with loose ends.
pub fn Layout.remove_station(edit self, id: StationId) -> List<Stack> {
  proved require @is_wired()
  claim @is_wired()
  claim every kind: Item { @held(kind) == old @held(kind) - count_in(result, kind) }

  station = @stations.remove(id.key()) else panic("the caller has checked the id")
  prove every belt: BeltId { (old self).lists_rightly(id, belt) }
  for done, input in station.inputs {
    invariant every belt: BeltId {
      @start_of(belt) == (old self).start_of(belt)
        and @end_of(belt)
          == if station.inputs[..done].has(belt) { none } else { (old self).end_of(belt) }
    }

    @belt(input).end = none
  }

  prove every belt: BeltId {
    @end_of(belt) == if (old self).end_of(belt) == id { none } else { (old self).end_of(belt) }
  }

  for done, output in station.outputs {
    invariant every belt: BeltId {
      @end_of(belt) == (if (old self).end_of(belt) == id { none } else { (old self).end_of(belt) })
        and @start_of(belt)
          == if station.outputs[..done].has(belt) { none } else { (old self).start_of(belt) }
    }

    @belt(output).start = none
  }

  prove every belt: BeltId {
    every other: StationId { @lists_rightly(other, belt) }
  } by {
    prove (old self).lists_rightly(other, belt)
  }

  if station.role is :machine(machine) { machine.contents() } else { [] }
}

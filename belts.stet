// Conveyor belts, junctions and recipe machines for a building game.

import ./src/filters { Filter }
import ./src/items { Item, Stack, count_in }
import ./src/layout { BeltId, Layout, Source, StationId, Ticks }
import ./src/ledger { Ledger, Totals }
import ./src/line { Length, Line, Pace, Rider }
import ./src/machine { Machine, Recipe }
import ./src/saving { Saved }
import ./src/tick
import ./src/trace { Stall }

// Why a call was refused. A call that's refused changes nothing.
pub type Problem =
  | unknown_belt(BeltId)
  | unknown_station(StationId)
  | takes_no_items(StationId)
  | gives_no_items(StationId)
  | not_a_machine(StationId)
  | repeated_ingredient(Item)
  | damaged_save

Problem is Shown {
  fn text(self) -> Text {
    match self {
      :unknown_belt(id) => "there's no belt {id}"
      :unknown_station(id) => "there's no station {id}"
      :takes_no_items(id) => "a belt can't end at station {id}, which is a source"
      :gives_no_items(id) => "a belt can't start at station {id}, which is a sink"
      :not_a_machine(id) => "station {id} isn't a machine"
      :repeated_ingredient(item) => "the recipe lists item {item} as an ingredient twice"
      :damaged_save => "the save is damaged, or is from a later version"
    }
  }
}

// What a machine is doing, and what's in it.
pub data MachineState {
  is_working: Bool,
  // The ticks of work that the current batch has had.
  progress: u32,
  // Ingredients, including those of the current batch.
  stock: List<Stack>,
  // Products that haven't left yet, oldest first.
  unsent: List<Stack>,
}

// Everything that a player has built, and the items in it.
pub type Factory { layout: Layout, ledger: Ledger }
  // Each belt has one place in the queues of the stations at its ends, and none in any other.
  claim @layout.is_wired()
  // No call makes an item appear or vanish without its being counted.
  claim every method {
    every kind: Item { @unaccounted(kind) == (old self).unaccounted(kind) }
  }
  // Only the clock and a new recipe change a machine's idle time.
  claim every method except [advance, set_recipe] { @layout.has_idle_times_of((old self).layout) }
  // A call that's refused changes nothing.
  claim every method {
    if fails { identical(self, old self) }
  }

spec fn Factory.unaccounted(self, kind: Item) -> Int { @layout.held(kind) - @ledger.expected(kind) }

export fn Factory.new() -> Factory {
  claim every kind: Item { result.unaccounted(kind) == 0 }

  Factory { layout: Layout {}, ledger: Ledger {} }
}

// Returns the whole factory as bytes, for the game to keep in its save file.
export fn Factory.save(self) -> List<u8> {
  saving.encode(Saved { layout: @layout, ledger: @ledger })
}

// Restores a saved factory, with the same ids. It goes on exactly as the original would have.
export fn Factory.load(save: [u8]) -> Factory fails Problem {
  claim if succeeds {
    every kind: Item { result.unaccounted(kind) == 0 }
  }

  Saved { layout, ledger } = saving.decode(save) else fail :damaged_save
  Factory { layout, ledger }
}

// Builds a source, which puts an item on one of its belts every `interval` ticks. If none has
// room, it waits, and doesn't make up for the lost time.
export fn Factory.add_source(edit self, item: Item, interval: Ticks) -> StationId {
  @layout.add_station(:source(Source { item, interval }))
}

// Builds a sink, which takes every item that reaches it.
export fn Factory.add_sink(edit self) -> StationId { @layout.add_station(:sink) }

// Builds a junction, which joins, merges or splits any number of belts. It holds nothing, and
// passes at most one item in a tick, unless a figure of eight goes round in a tangle of full loops.
// Its inputs take turns, and so do its outputs.
export fn Factory.add_junction(edit self) -> StationId { @layout.add_station(:junction) }

// Builds a machine. It takes ingredients from the belts that end at it, and puts its products on
// those that start at it.
export fn Factory.add_machine(edit self, recipe: Recipe) -> StationId fails Problem {
  claim if succeeds { @layout.idle_ticks(result) == 0 }

  check_recipe(recipe)
  @layout.add_station(:machine(Machine.new(recipe)))
}

// Empties a machine and gives it a new recipe. Returns everything that was in it.
export fn Factory.set_recipe(edit self, station: StationId, recipe: Recipe) -> List<Stack>
    fails Problem {
  claim if succeeds {
    every kind: Item {
      count_in(result, kind) == old @layout.station(station).held(kind)
        and @layout.held(kind) == old @layout.held(kind) - count_in(result, kind)
    }
  }

  claim if succeeds {
    every id: StationId {
      @layout.idle_ticks(id) == if id == station { 0 } else { old @layout.idle_ticks(id) }
    }
  }

  @check_machine(station)
  check_recipe(recipe)
  contents = @layout.machine(station).contents()
  @layout.station(station).role = :machine(Machine.new(recipe))
  @ledger.record_return(contents)
  contents
}

// Lays a belt that holds `length` items, and moves by one item every `pace` ticks. Either end may
// be left loose. It's an ordinary belt, and allows everything.
export fn Factory.add_belt(
  edit self,
  start: StationId?,
  end: StationId?,
  length: Length,
  pace: Pace,
) -> BeltId fails Problem {
  @check_ends(start, end)
  belt = @layout.add_belt(Line.new(length, pace))
  @layout.connect(belt, start, end)
  belt
}

// Moves a belt's ends to other stations, or leaves them loose. Its items stay where they are.
export fn Factory.reconnect(edit self, belt: BeltId, start: StationId?, end: StationId?)
    fails Problem {
  @check_belt(belt)
  @check_ends(start, end)
  @layout.connect(belt, start, end)
}

// Makes a belt longer or shorter at its end. Returns the items that no longer fit, starting from
// the end, and the rest stay where they are.
export fn Factory.set_length(edit self, belt: BeltId, length: Length) -> List<Item> fails Problem {
  claim fails == not old @layout.belts.has(belt.key())
  claim @layout.differs_only_in_line(old @layout, belt)
  claim if succeeds {
    (line, was) = (@layout.belt(belt).line, old @layout.belt(belt).line)
    line.length == length
      and line.is_rest_of(was, result)
      and every index in 0..result.size { not was.would_fit(index, length) }
  }

  // The player loses nothing: what leaves the factory is handed back, and only by a shorter belt.
  claim if succeeds {
    every kind: Item {
      @layout.held(kind) == old @layout.held(kind) - result.count(item => item == kind)
    }
  }

  claim if succeeds and length >= old @layout.belt(belt).line.length { result.is_empty() }
  claim if succeeds and length == old @layout.belt(belt).line.length { identical(self, old self) }

  @check_belt(belt)
  items = @layout.belt(belt).line.set_length(length)
  @ledger.record_return(items.map(item => Stack { item, count: 1 }))
  items
}

// Says which kinds of item may enter a belt. Those that are already on it ride on.
export fn Factory.set_filter(edit self, belt: BeltId, filter: Filter) fails Problem {
  claim fails == not old @layout.belts.has(belt.key())
  claim if succeeds {
    every item: Item { @layout.belt(belt).allows(item) == filter.allows(item) }
  }

  claim @layout.differs_only_in_settings(old @layout, belt)
  claim if succeeds {
    @layout.belt(belt).is_overflow == old @layout.belt(belt).is_overflow
  }

  @check_belt(belt)
  @layout.belt(belt).set_filter(filter)
}

// Returns a belt's filter, with each kind listed once.
export fn Factory.filter_of(self, belt: BeltId) -> Filter fails Problem {
  claim fails == not @layout.belts.has(belt.key())
  claim if succeeds {
    every item: Item { result.allows(item) == @layout.belt(belt).allows(item) }
  }

  @check_belt(belt)
  @layout.belt(belt).filter()
}

// Makes a belt an overflow belt, or an ordinary one. An overflow belt only gets an item while every
// ordinary belt from its station that allows the item is full, or when a full circle goes round.
export fn Factory.set_overflow(edit self, belt: BeltId, is_overflow: Bool) fails Problem {
  claim fails == not old @layout.belts.has(belt.key())
  claim if succeeds { @layout.belt(belt).is_overflow == is_overflow }
  claim @layout.differs_only_in_settings(old @layout, belt)
  claim if succeeds {
    identical(@layout.belt(belt).sieve, old @layout.belt(belt).sieve)
  }

  @check_belt(belt)
  @layout.belt(belt).is_overflow = is_overflow
}

// Returns whether a belt is an overflow belt.
export fn Factory.is_overflow(self, belt: BeltId) -> Bool fails Problem {
  @check_belt(belt)
  @layout.belt(belt).is_overflow
}

// Removes a belt, and returns every item on it, starting from its end.
export fn Factory.dismantle_belt(edit self, belt: BeltId) -> List<Item> fails Problem {
  claim fails == not old @layout.belts.has(belt.key())
  claim if succeeds { result == old @layout.belt(belt).line.items.items() }
  claim if succeeds {
    every kind: Item {
      @layout.held(kind) == old @layout.held(kind) - result.count(item => item == kind)
    }
  }

  @check_belt(belt)
  items = @layout.remove_belt(belt)
  @ledger.record_return(items.map(item => Stack { item, count: 1 }))
  items
}

// Removes a station, and returns everything in it. Its belts stay, with loose ends.
export fn Factory.dismantle_station(edit self, station: StationId) -> List<Stack> fails Problem {
  claim fails == not old @layout.stations.has(station.key())
  claim if succeeds {
    every kind: Item {
      count_in(result, kind) == old @layout.station(station).held(kind)
        and @layout.held(kind) == old @layout.held(kind) - count_in(result, kind)
    }
  }

  @check_station(station)
  contents = @layout.remove_station(station)
  @ledger.record_return(contents)
  contents
}

// Runs the factory for some ticks.
export fn Factory.advance(edit self, ticks: u32) {
  claim tick.run.calls.size == ticks

  for _ in 0..ticks { tick.run(edit @layout, edit @ledger) }
}

// Returns the items on a belt and where they are, starting from its end.
export fn Factory.items_on(self, belt: BeltId) -> List<Rider> fails Problem {
  // The game is never told to draw an item off its belt, or on top of another.
  claim if succeeds {
    line = @layout.belt(belt).line
    result.size == line.items.size
      and every rider in result { 0 <= rider.position <= line.length * line.pace }
      and every at in 1..result.size { result[at].position + line.pace <= result[at - 1].position }
  }

  @check_belt(belt)
  @layout.belt(belt).line.riders()
}

// Returns what a machine is doing, and what's in it.
export fn Factory.machine_state(self, station: StationId) -> MachineState fails Problem {
  @check_machine(station)
  machine = @layout.machine(station)
  MachineState {
    is_working: machine.is_working(),
    progress: machine.progress,
    stock: machine.stock(),
    unsent: machine.unsent(),
  }
}

// Returns the chain of shortages or blockages behind a machine and how long it has been idle, or
// none if it's working. Of several chains, it's one that won't clear by itself, if there is one.
export fn Factory.why_idle(self, machine: StationId) -> Stall? fails Problem {
  claim fails == (@layout.idle_ticks(machine) is none)
  claim if succeeds { (result is none) == @layout.machine(machine).is_working() }
  claim if succeeds and result is some(stall) { stall.idle_ticks == @layout.idle_ticks(machine) }

  @check_machine(machine)
  trace.why_idle(@layout, machine)
}

// Returns what a source has supplied, a machine has made or a sink has taken, since it was built.
export fn Factory.output_counts(self, station: StationId) -> List<Stack> fails Problem {
  @check_station(station)
  @layout.station(station).counts.map((item, count) => Stack { item, count })
}

// Returns the whole factory's counts for one kind of item, including dismantled stations'.
export fn Factory.totals(self, item: Item) -> Totals { @ledger.totals.get(item) else Totals {} }

fn Factory.check_belt(self, id: BeltId) fails Problem {
  if not @layout.belts.has(id.key()) { fail :unknown_belt(id) }
}

fn Factory.check_station(self, id: StationId) fails Problem {
  if not @layout.stations.has(id.key()) { fail :unknown_station(id) }
}

fn Factory.check_ends(self, start: StationId?, end: StationId?) fails Problem {
  if start is some(id) {
    @check_station(id)
    if not @layout.station(id).role.has_outputs() { fail :gives_no_items(id) }
  }

  if end is some(id) {
    @check_station(id)
    if not @layout.station(id).role.has_inputs() { fail :takes_no_items(id) }
  }
}

fn Factory.check_machine(self, id: StationId) fails Problem {
  @check_station(id)
  if @layout.station(id).role is not :machine(_) { fail :not_a_machine(id) }
}

fn check_recipe(recipe: Recipe) fails Problem {
  if recipe.repeated_ingredient() is some(item) { fail :repeated_ingredient(item) }
}

// Reads what `why_idle` says, and checks it against what a player has built.

import ../../belts { Factory }
import ../../src/items { Item }
import ../../src/layout { BeltId, StationId }
import ../../src/questions { Cause }
import ../../src/trace { Holdup, Stall }
import ./helpers { load_of }
import ./player { Player, kinds }

// All of a stall but its idle time, which idle.tests covers.
pub data Verdict { chain: List<Holdup>, cause: Cause, is_lasting: Bool }

pub fn verdict(factory: Factory, machine: StationId) -> Verdict? {
  stall = try factory.why_idle(machine)
  Verdict { chain: stall.chain, cause: stall.cause, is_lasting: stall.is_lasting }
}

// Lets the factory settle, and returns why the machine is then idle.
pub fn stall_of(edit factory: Factory, machine: StationId) -> Verdict? {
  factory.advance(300)
  verdict(factory, machine)
}

pub fn lasting(take chain: List<Holdup>, cause: Cause) -> Verdict {
  Verdict { chain, cause, is_lasting: true }
}

pub fn passing(take chain: List<Holdup>, cause: Cause) -> Verdict {
  Verdict { chain, cause, is_lasting: false }
}

// Expects each link of a chain to be true, and to be connected to the next.
pub fn check_chain(player: Player, machine: StationId, stall: Stall) {
  // This is the station that the chain has got to.
  var at: StationId? = machine, last_belt: BeltId? = none

  // The belt that the chain has just gone up, which may be where it turns at a jam.
  var jammed: BeltId? = none
  expect stall.chain[0] is :short(_, _) | :blocked(_)
  for link in stall.chain {
    if link is :downstream(_) and jammed is some(id) {
      at = player.belts[id].end
      expect stall.is_lasting and not player.factory.items_on(id).is_empty()
    }

    jammed = if link is :upstream(id) { id } else { none }
    match link {
      :short(id, item) => {
        :machine(recipe) = player.stations[id] else panic("only a machine can be short")
        held = player.factory.machine_state(id).stock
          .sum(stack => if stack.item == item { stack.count } else { 0 })
        expect at == id and recipe.ingredients.any(need => need.item == item and held < need.count)
      }
      :blocked(id) => expect at == id and not player.factory.machine_state(id).unsent.is_empty()
      :upstream(id) => {
        expect player.belts[id].end == at
        (at, last_belt) = (player.belts[id].start, id)
      }
      :downstream(id) => {
        expect player.belts[id].start == at
        expect (stall.cause is :draining(last) | :filtered_out(last, _) and last == id)
          or player.factory.items_on(id).size == player.belts[id].length
        (at, last_belt) = (player.belts[id].end, id)
      }
    }
  }

  match stall.cause {
    :on_its_way(id, item) | :wrong_item(id, item) | :surplus(id, item) => {
      expect last_belt == id and player.factory.items_on(id).any(rider => rider.item == item)
    }
    :loose_start(id) | :loose_end(id) => expect last_belt == id and at is none
    :draining(id) => expect last_belt == id
    :slow_source(id) => expect at == id and player.stations[id] is :source(_, _)
    :busy_machine(id) => expect at == id and player.stations[id] is :machine(_)
    :no_supplier(id, item) => {
      expect stall.chain.last() == Holdup.short(id, item) and not has_supply(player, id, item)
    }
    :no_input(id) => expect at == id and not player.belts.any((_, track) => track.end == id)
    :no_output(id) => expect at == id and not player.belts.any((_, track) => track.start == id)
    :full_circle(id) => expect stall.chain.has(:downstream(id)) and player.belts[id].start == at
    :filtered_out(id, item) => {
      expect last_belt == id and not player.belts[id].allows(item)
      start = player.belts[id].start else panic("nothing is kept out of a loose belt")
      expect gives(player, start, item) or has_supply(player, start, item)

      // An exit is only blamed if it takes nothing that's made at its station or is waiting there.
      if stall.chain.last() == Holdup.downstream(id) {
        waiting = player.belts
          .filter((_, track) => track.end == start and player.stations[start] is :junction)
          .keys()
          .flat_map(input => load_of(player.factory, input))
        expect not kinds.any(
          kind => player.belts[id].allows(kind)
            and (gives(player, start, kind) or waiting.has(kind))
        )
      }
    }
    :no_belt_allows(id, item) => {
      stuck = if stall.chain.last() == Holdup.blocked(id) {
        player.factory.machine_state(id).unsent.map(stack => stack.item)
      } else {
        belt = last_belt else panic("the chain has come to a junction")
        expect player.belts[belt].end == id
        load_of(player.factory, belt)
      }

      outputs = player.belts.filter((_, track) => track.start == id)
      expect stuck.has(item)
      expect not outputs.is_empty() and not outputs.any((_, track) => track.allows(item))
    }
    :deadlock(id) => {
      expect at == id
        and stall.chain.any(link => link is :short(other, _) | :blocked(other) and other == id)
    }
  }
}

fn gives(player: Player, station: StationId, item: Item) -> Bool {
  match player.stations[station] {
    :source(kind, _) => kind == item
    :machine(recipe) => recipe.products.any(amount => amount.item == item)
    :sink | :junction => false
  }
}

// Whether anything that leads to a station has the item or makes it, whatever the filters are.
fn has_supply(player: Player, station: StationId, item: Item) -> Bool {
  var reached: List<StationId> = [station], at = 0
  while at < reached.size {
    for id, track in player.belts {
      if track.end != reached[at] { continue }
      if load_of(player.factory, id).has(item) { return true }
      start = track.start else continue
      if gives(player, start, item) { return true }
      if player.stations[start] is :junction { _ = reached.push_unique(start) }
    }

    at += 1
  }

  false
}

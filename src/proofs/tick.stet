// Shows that the rest of a tick leaves the junctions' turns alone.

part of tick

spec fn is_same_belt(before: IdMap<Belt>, after: IdMap<Belt>, id: BeltId) -> Bool {
  identical(after.get(id.key()), before.get(id.key()))
}

spec fn only_takes_from(before: IdMap<Belt>, after: IdMap<Belt>, inputs: [BeltId]) -> Bool {
  every id: BeltId {
    arrivals(after, id) == arrivals(before, id)
      and (inputs.count_of(id) > 0 or is_same_belt(before, after, id))
  }
}

spec fn only_puts_on(before: IdMap<Belt>, after: IdMap<Belt>, outputs: [BeltId]) -> Bool {
  every id: BeltId {
    departures(after, id) == departures(before, id)
      and (outputs.count_of(id) > 0 or is_same_belt(before, after, id))
  }
}

spec fn has_same_junctions(before: Layout, after: Layout) -> Bool {
  every at in 0..before.stations.values.size {
    if is_junction(before, at) { queue_at(after, at) == queue_at(before, at) }
  }
}

spec fn has_moved(before: Layout, after: Layout) -> Bool {
  identical(after.stations, before.stations) and every id: BeltId {
    left(before, after, id) == 0
      and entered(before, after, id) == 0
      and turns.is_waiting(after, id) == turns.is_arriving(before, id)
      and turns.is_kept_for(after, id) == turns.is_kept_for(before, id)
      and turns.is_full(after, id) == turns.is_full(before, id)
      and turns.first_of(after, id) == turns.first_of(before, id)
  }
}

spec fn has_taken_in(before: Layout, after: Layout) -> Bool {
  has_same_junctions(before, after) and every id: BeltId {
    entered(before, after, id) == 0
      and if is_junction(before, end_at(before, id)) { is_same_belt(before.belts, after.belts, id) }
  }
}

spec fn has_given_out(before: Layout, after: Layout) -> Bool {
  has_same_junctions(before, after) and every id: BeltId {
    left(before, after, id) == 0
      and if is_junction(before, start_at(before, id)) {
        is_same_belt(before.belts, after.belts, id)
      }
  }
}

// What the junctions find when their part of a tick begins, and what's left of it at the end.
spec fn surrounds(first: Layout, taken: Layout, crossed: Layout, last: Layout) -> Bool {
  turns.has_same_ends(first, taken)
    and every at in 0..first.stations.values.size {
      if is_junction(first, at) {
        queue_at(taken, at) == queue_at(first, at) and queue_at(last, at) == queue_at(crossed, at)
      }
    }
    and every id: BeltId {
      (if is_junction(first, end_at(first, id)) {
        left(first, last, id) == left(taken, crossed, id)
          and turns.is_waiting(taken, id) == turns.is_arriving(first, id)
          and turns.is_kept_for(taken, id) == turns.is_kept_for(first, id)
          and turns.is_full(taken, id) == turns.is_full(first, id)
          and turns.first_of(taken, id) == turns.first_of(first, id)
      })
        and if is_junction(first, start_at(first, id)) {
          entered(first, last, id) == entered(taken, crossed, id)
        }
    }
}

proof fn phases_surround(
  first: Layout,
  moved: Layout,
  taken: Layout,
  crossed: Layout,
  last: Layout,
) {
  require turns.has_same_ends(first, moved)
    and turns.has_same_ends(moved, taken)
    and turns.has_same_ends(taken, crossed)
  require has_moved(first, moved) and has_taken_in(moved, taken) and has_given_out(crossed, last)
  claim surrounds(first, taken, crossed, last)
}

proof fn tick_takes_turns(first: Layout, taken: Layout, crossed: Layout, last: Layout, at: Int) {
  require first.is_wired() and is_junction(first, at) and surrounds(first, taken, crossed, last)
  require turns.served_first(taken, crossed, at) or turns.used_no_turn(taken, crossed, at)
  claim takes_turns(first, last, at)

  turns.all_are_listed(first)
  prove every id in queue_at(first, at) { end_at(first, id) == at }

  if turns.used_no_turn(taken, crossed, at) {
    prove every id: BeltId {
      if turns.went_round(taken, crossed, id) { turns.went_round(first, last, id) }
    } by {
      prove every circle: List<BeltId> {
        if circle.has(id) and turns.has_turned(taken, crossed, circle) {
          turns.went_round(first, last, id)
        }
      } by {
        circle_turns_in_tick(first, taken, crossed, last, circle)
      }
    }
  } else {
    turns.sorts_alike(first, taken, at)
    prove every place in 0..queue_at(first, at).size {
      if turns.served(taken, crossed, at, place) { takes_turns(first, last, at) }
    } by {
      prove turns.took_turn(first, last, at, place)
    }
  }
}

proof fn circle_turns_in_tick(
  first: Layout,
  taken: Layout,
  crossed: Layout,
  last: Layout,
  circle: [BeltId],
) {
  require surrounds(first, taken, crossed, last) and turns.has_turned(taken, crossed, circle)
  claim turns.has_turned(first, last, circle)
}

spec fn are_surplus(belts: IdMap<Belt>, outputs: [BeltId], kinds: Set<Item>) -> Bool {
  every item: Item {
    if kinds.has(item) { routing.is_surplus(belts, outputs, item) }
  }
}

// The questions that lead from an idle machine to what's holding it up. Each asks whether
// something can still happen with no construction change, and looks at one belt or station.

import ./items { Item }
import ./layout { BeltId, Layout, StationId }
import ./machine { Machine }
import ./survey { Survey }

// What a chain of holdups ends in.
pub type Cause =
  // The item is on this belt.
  | on_its_way(belt: BeltId, item: Item)
  // The item is still to come from this source.
  | slow_source(StationId)
  // This machine is making the item that's needed, or using the one that's in the way.
  | busy_machine(StationId)
  // This belt is moving its items on, and will have room.
  | draining(BeltId)
  // Nothing that leads to the machine has the item or makes it.
  | no_supplier(machine: StationId, item: Item)
  | loose_start(BeltId)
  | loose_end(BeltId)
  // No belt ends at this junction.
  | no_input(StationId)
  // No belt starts at this junction or machine.
  | no_output(StationId)
  // This belt is clogged by an item that its machine doesn't use.
  | wrong_item(belt: BeltId, item: Item)
  // This belt is clogged by an ingredient that its machine has no more room for.
  | surplus(belt: BeltId, item: Item)
  // This belt is on a full circle that has no way out for any of its items.
  | full_circle(BeltId)
  // This machine is earlier in the chain, so it's waiting for itself.
  | deadlock(StationId)
  // This belt's filter keeps out the item, which could otherwise have come or left.
  | filtered_out(belt: BeltId, item: Item)
  // This junction or machine has belts out, but none of them allows this item, which is stuck
  // there.
  | no_belt_allows(station: StationId, item: Item)

// Whether it takes a construction change to end the wait.
pub table Cause.is_lasting(self) -> Bool {
  :on_its_way(_, _) or :slow_source(_) or :busy_machine(_) or :draining(_) => false
  :no_supplier(_, _) or :loose_start(_) or :loose_end(_) or :no_input(_) or :no_output(_) => true
  :wrong_item(_, _) or :surplus(_, _) or :full_circle(_) or :deadlock(_)   => true
  :filtered_out(_, _) or :no_belt_allows(_, _)                             => true
}

pub type Question =
  // Can this machine work?
  | works(StationId)
  // Can this idle machine get one more of the item?
  | gets(StationId, Item)
  // Can this belt get the item into the idle machine at its end?
  | delivers(BeltId, Item)
  // Can the item come along this belt, supposing that what's ahead of it leaves?
  | brings(BeltId, Item)
  // Can the item get to the junction at this belt's end, where filters may hold up what's ahead?
  | reaches(BeltId, Item)
  // Can all that's ahead of the item leave this belt at that junction?
  | clears(BeltId, Item)
  // Can the first so many kinds on this belt all leave it there?
  | sheds(BeltId, Int)
  // Can the item come out of this station, supposing that there's room for it?
  | supplies(StationId, Item)
  // Can this machine or junction get rid of an item?
  | unloads(StationId)
  // Can it get rid of this kind, by a belt that allows it? An overflow belt counts like any other.
  | sends(StationId, Item)
  // Can this belt take one more item than it has?
  | accepts(BeltId)

pub type Answer = settled(Cause) | all_of(List<Question>) | any_of(List<Question>)

pub fn answer(edit survey: Survey, question: Question) -> Answer {
  layout = survey.layout
  match question {
    :works(id) => works(id, layout.machine(id))
    :gets(id, item) => :any_of(layout.station(id).inputs.map(belt => :delivers(belt, item)))
    :delivers(id, item) => {
      (first, is_ingredient) = survey.clog(id, item) else return brings(edit survey, id, item)
      :settled(if is_ingredient { :surplus(id, first) } else { :wrong_item(id, first) })
    }
    :brings(id, item) => brings(edit survey, id, item)
    :reaches(id, item) => {
      if layout.belt(id).line.items.is_empty() or survey.kinds_reaching_end(id).has(item) {
        return :any_of([:brings(id, item)])
      }

      :all_of([:brings(id, item), :clears(id, item)])
    }
    :clears(id, item) => {
      count = survey.load(id).position(item) else survey.load(id).size
      sheds(edit survey, id, count)
    }
    :sheds(id, count) => sheds(edit survey, id, count)
    :supplies(id, item) => supplies(edit survey, id, item)
    :unloads(id) => unloads(edit survey, id)
    :sends(id, item) => {
      outputs = layout.station(id).outputs.filter(belt => layout.belt(belt).allows(item))
      if outputs.is_empty() { return :settled(:no_belt_allows(id, item)) }
      :any_of(outputs.map(belt => :accepts(belt)))
    }
    :accepts(id) => accepts(edit survey, id)
  }
}

fn works(id: StationId, machine: Machine) -> Answer {
  if machine.is_working() { return :settled(:busy_machine(id)) }
  var needs = List<Question>()
  if machine.is_blocked() { needs.push(:unloads(id)) }
  for bin in machine.bins {
    if bin.is_short() { needs.push(:gets(id, bin.item)) }
  }

  :all_of(needs)
}

fn brings(edit survey: Survey, id: BeltId, item: Item) -> Answer {
  layout = survey.layout
  belt = layout.belt(id)
  if not belt.line.items.is_empty() and survey.load(id).has(item) {
    return :settled(:on_its_way(id, item))
  }

  if not belt.allows(item) { return :settled(:filtered_out(id, item)) }
  start = belt.start else return :settled(:loose_start(id))
  :any_of([:supplies(start, item)])
}

// Each count asks about the one before, so that the kinds behind can share the answers.
fn sheds(edit survey: Survey, id: BeltId, count: Int) -> Answer {
  junction = survey.layout.belt(id).end else panic("only a junction's inputs are asked about")
  last = Question.sends(junction, survey.load(id).key_at(count - 1))
  :all_of(if count == 1 { [last] } else { [:sheds(id, count - 1), last] })
}

// Where a junction has no filters, what's ahead of the item can leave by the belt that's asking.
fn supplies(edit survey: Survey, id: StationId, item: Item) -> Answer {
  station = survey.layout.station(id)
  match station.role {
    :source(source) if source.item == item => :settled(:slow_source(id))
    :machine(machine) if machine.tray.any(amount => amount.item == item) =>
      :settled(:busy_machine(id))
    :machine(machine) if machine.products.any(amount => amount.item == item) =>
      :any_of([:works(id)])
    :junction if station.inputs.is_empty() => :settled(:no_input(id))
    :junction if survey.sorts(id) => :any_of(station.inputs.map(belt => :reaches(belt, item)))
    :junction => :any_of(station.inputs.map(belt => :brings(belt, item)))
    :source(_) | :machine(_) | :sink => :any_of([])
  }
}

fn unloads(edit survey: Survey, id: StationId) -> Answer {
  station = survey.layout.station(id)
  if station.outputs.is_empty() { return :settled(:no_output(id)) }
  if station.role is :machine(machine) and survey.sorts(id) {
    return :any_of(Set.of(machine.tray.map(amount => amount.item)).map(item => :sends(id, item)))
  }

  :any_of(station.outputs.map(belt => :accepts(belt)))
}

fn accepts(edit survey: Survey, id: BeltId) -> Answer {
  layout = survey.layout
  belt = layout.belt(id)
  if not belt.line.is_full() { return :settled(:draining(id)) }
  end = belt.end else return :settled(:loose_end(id))
  match layout.station(end).role {
    :sink => :settled(:draining(id))
    :junction if survey.sorts(end) => {
      // A kind that may only come round later isn't stuck here yet.
      kinds = survey.kinds_reaching_end(id).filter(item => {
        item == belt.first_item()
          or layout.station(end).outputs.any(output => layout.belt(output).allows(item))
      })

      :any_of(kinds.map(item => :sends(end, item)))
    }
    :junction => :any_of([:unloads(end)])
    :machine(machine) => {
      item = belt.line.items[0]
      bin = machine.bins.first_where(bin => bin.item == item)
        else return :settled(:wrong_item(id, item))
      if bin.room() > 0 { :settled(:draining(id)) } else { :any_of([:works(end)]) }
    }
    :source(_) => panic("no belt ends at a source")
  }
}

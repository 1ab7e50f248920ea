// Traces an idle machine back to what's holding it up.
//
// src/questions.stet asks what the machine depends on, and src/outlook.stet works out which of
// those questions are hopeful. If the machine's own is, the chain follows that hope. Otherwise it's
// stopped for good, and src/blame.stet chooses the fault to name.

import ./blame
import ./faults { Trail }
import ./inquiry { Inquiry }
import ./items { Item }
import ./layout { BeltId, Layout, StationId }
import ./questions { Cause, Question }
import ./search { Route }

// One link in the chain behind an idle machine.
pub type Holdup =
  // This machine hasn't enough of an ingredient.
  | short(machine: StationId, item: Item)
  // This machine's products haven't left.
  | blocked(StationId)
  // The missing item would come along this belt.
  | upstream(BeltId)
  // The items that are in the way would leave along this belt. After an upstream belt, they're
  // on that one, and this starts at the junction where it ends.
  | downstream(BeltId)

// Why a machine is idle.
pub data Stall {
  // This begins with the machine itself, and each link is waiting for the next.
  chain: List<Holdup>,
  cause: Cause,
  // If true, the machine won't work again until something is built, moved or changed.
  is_lasting: Bool,
  // The ticks since the last one in which the machine worked, or since it was built or given a
  // recipe, if that's later. A wait that isn't lasting can still be very long, and this shows it.
  idle_ticks: Int,
}

pub fn why_idle(layout: Layout, machine: StationId) -> Stall? {
  if layout.machine(machine).is_working() { return none }
  var inquiry = Inquiry.new(layout, machine)
  trail = if inquiry.hopeful.has(:works(machine)) {
    follow_hope(edit inquiry, machine)
  } else {
    blame.explain_stop(edit inquiry, machine)
  }

  chain = trail.route.filter_map(question => holdup(layout, question))
  idle_ticks = layout.machine(machine).idle_ticks
  Stall { chain, cause: trail.cause, is_lasting: trail.cause.is_lasting(), idle_ticks }
}

fn holdup(layout: Layout, question: Question) -> Holdup? {
  match question {
    :gets(machine, item) => :short(machine, item)
    :unloads(station) if layout.station(station).role is :machine(_) => :blocked(station)
    :delivers(belt, _) | :brings(belt, _) | :clears(belt, _) => :upstream(belt)
    :accepts(belt) => :downstream(belt)
    :works(_) | :reaches(_, _) | :sheds(_, _) | :supplies(_, _) | :unloads(_) | :sends(_, _) => none
  }
}

fn follow_hope(edit inquiry: Inquiry, machine: StationId) -> Trail {
  var route = Route(), last = Question.works(machine)
  while inquiry.hopeful[last] is some(reason) {
    // What's ahead of the item will clear, so the chain keeps to the item.
    last = if reason is :clears(belt, item) { :brings(belt, item) } else { reason }
    route.push(last)
  }

  cause = inquiry.cause(last) else panic("hope begins at a settled question")
  Trail { route, cause }
}

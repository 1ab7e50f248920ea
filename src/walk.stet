// A walk from a stopped machine toward its fault, one stop at a time.
//
// Thousands of stops may share a bus, and searching all of it from each would take the square of
// that time. So the walk has three searches for its next step, which are tried in this order:
//
// 1. `search_unseen` leaves out what earlier steps have covered. It's usually enough.
// 2. `dive` takes any lead that hasn't been passed, even one that an earlier step saw and didn't
//    choose. Without it, a line of machines that share a hub would search afresh at every step.
// 3. `search_afresh` leaves out nothing, so only it can show that no way is open. It's the costly
//    one, and once the walk may dive, it's only needed when the leads have run out.

import ./inquiry { Inquiry }
import ./layout { StationId }
import ./questions { Question }
import ./search { Route, Search }

pub type Walk {
  pub readonly route: Route,
  // The stops on the route, and whether the last of them is on it twice.
  passed: Set<Question>,
  has_come_back: Bool = false,
  // What has been reached since the last fresh search began.
  pub readonly seen: Set<Question> = Set(),
  // What the dives have reached. It's none until the first fresh search.
  dived: Set<Question>? = none,
  // What lies behind the clogs that were found to have no supply.
  unsupplied: Set<Question> = Set(),
}

pub fn Walk.new(machine: StationId) -> Walk {
  first = Question.works(machine)
  Walk { route: [first], passed: Set.of([first]) }
}

// The stop that the walk has got to.
pub fn Walk.stop(self) -> Question { @route[@route.size - 1] }

pub fn Walk.has_passed(self, question: Question) -> Bool { @passed.has(question) }

// Goes on by a route that ends at a stop.
pub fn Walk.follow(edit self, route: [Question]) {
  @route.extend(route)
  @has_come_back = not @passed.add(@stop())
}

// Returns the machine that the walk has just come to for the second time, if it has.
pub fn Walk.repeated_machine(self) -> StationId? {
  if @has_come_back and @stop() is :works(machine) { machine } else { none }
}

// Leaving out the machines that were seen also keeps a chain from touring all those that share a
// line before it admits to a deadlock.
pub fn Walk.search_unseen(edit self, edit inquiry: Inquiry, need: Question) -> Search {
  Search.up_to_stops(need, edit @seen, question => inquiry.hopeless_parts(question))
}

// The walk doesn't dive before it has searched afresh once, since that finds a better step. Nor
// does it dive from a jam that it has come back to.
pub fn Walk.dive(edit self, edit inquiry: Inquiry, need: Question) -> Route? {
  if @has_come_back { return none }
  edit dived = @dived else return none
  search.dive(edit inquiry, need, @passed, edit dived)
}

pub fn Walk.search_afresh(edit self, edit inquiry: Inquiry, need: Question) -> Search {
  @seen = Set()
  if @dived is none { @dived = Set() }
  @search_unseen(edit inquiry, need)
}

// A belt that's backed up with one ingredient is only to blame for the lack of another if that
// could have come along it. A walk ends at the first such belt, so nothing that it has looked
// through before has a supply.
pub fn Walk.is_clogged_supply(edit self, edit inquiry: Inquiry, question: Question) -> Bool {
  :delivers(belt, item) = question else return false
  if not inquiry.is_clog(question) { return false }
  behind = Search.up_to_stops(:brings(belt, item), edit @unsupplied, other => inquiry.parts(other))
  behind.visits.any(visit => inquiry.is_supply(visit.question))
}

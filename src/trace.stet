// Traces an idle machine back to what's holding it up.

import ./inquiry { Inquiry }
import ./items { Item }
import ./layout { BeltId, Layout, StationId }
import ./questions { Cause, Question }
import ./search { Route, Search, dive }

// One link in the chain behind an idle machine.
pub type Holdup =
  // This machine hasn't enough of an ingredient.
  | short(machine: StationId, item: Item)
  // This machine's products haven't left.
  | blocked(StationId)
  // The missing item would come along this belt.
  | upstream(BeltId)
  // The items that are in the way would leave along this belt. After an upstream belt, they're
  // on that one, and this starts at the junction where it ends.
  | downstream(BeltId)

// Why a machine is idle.
pub data Stall {
  // This begins with the machine itself, and each link is waiting for the next.
  chain: List<Holdup>,
  cause: Cause,
  // If true, the machine won't work again until something is built, moved or changed.
  is_lasting: Bool,
  // The ticks since the last one in which the machine worked, or since it was built or given a
  // recipe, if that's later. A wait that isn't lasting can still be very long, and this shows it.
  idle_ticks: Int,
}

// Questions that each depend on the next, and what settles the last.
type Trail { questions: List<Question>, cause: Cause }

fn Trail.after(self, earlier: [Question]) -> Trail {
  Trail { questions: earlier + @questions, cause: @cause }
}

pub fn why_idle(layout: Layout, machine: StationId) -> Stall? {
  if layout.machine(machine).is_working() { return none }
  var inquiry = Inquiry.new(layout, machine)
  trail = if inquiry.hopeful.has(:works(machine)) {
    follow_hope(edit inquiry, machine)
  } else {
    explain_stop(edit inquiry, machine)
  }

  chain = trail.questions.filter_map(question => holdup(layout, question))
  idle_ticks = layout.machine(machine).idle_ticks
  Stall { chain, cause: trail.cause, is_lasting: trail.cause.is_lasting(), idle_ticks }
}

fn holdup(layout: Layout, question: Question) -> Holdup? {
  match question {
    :gets(machine, item) => :short(machine, item)
    :unloads(station) if layout.station(station).role is :machine(_) => :blocked(station)
    :delivers(belt, _) | :brings(belt, _) | :clears(belt, _) => :upstream(belt)
    :accepts(belt) => :downstream(belt)
    :works(_) | :reaches(_, _) | :sheds(_, _) | :supplies(_, _) | :unloads(_) | :sends(_, _) => none
  }
}

fn follow_hope(edit inquiry: Inquiry, machine: StationId) -> Trail {
  var questions = List<Question>(), last = Question.works(machine)
  while inquiry.hopeful[last] is some(reason) {
    // What's ahead of the item will clear, so the chain keeps to the item.
    last = if reason is :clears(belt, item) { :brings(belt, item) } else { reason }
    questions.push(last)
  }

  cause = inquiry.cause(last) else panic("hope begins at a settled question")
  Trail { questions, cause }
}

fn explain_stop(edit inquiry: Inquiry, machine: StationId) -> Trail {
  var trail = follow_fault(edit inquiry, machine)
  if look_past_deadlock(edit inquiry, trail) is some(better) { trail = better }
  look_past_filter(edit inquiry, trail) else trail
}

// Goes from one stopped machine or jam to the next, each time by a need that will never be met.
//
// Many of them may share a bus, so a search leaves out what earlier ones have covered. The first
// time that there's no new lead, it starts afresh. After that it takes any machine that it hasn't
// passed, and only starts afresh when there's none left to take, which ends the trail.
fn follow_fault(edit inquiry: Inquiry, first: StationId) -> Trail {
  var last = Question.works(first), questions: List<Question> = [last]
  var passed = Set<Question>(), seen = Set<Question>(), barren = Set<Question>()
  var has_restarted = false, dived = Set<Question>()
  loop {
    is_new = passed.add(last)
    if last is :works(machine) and not is_new {
      return Trail { questions, cause: :deadlock(machine) }
    }

    need = inquiry.first_need(last)
    var search = Search.up_to_stops(need, edit seen, question => inquiry.hopeless_parts(question))
    var found = find_new_lead(edit inquiry, search, passed, edit barren)
    if found is none and has_restarted and is_new {
      found = dive(edit inquiry, need, passed, edit dived)
    }

    if found is none {
      (seen, has_restarted) = (Set(), true)
      search = Search.up_to_stops(need, edit seen, question => inquiry.hopeless_parts(question))
      if find_filter(edit inquiry, search, seen) is some(rest) { return rest.after(questions) }
      found = find_last_resort(edit inquiry, search, passed)
    }

    route = found else return without_culprit(edit inquiry, need).after(questions)
    questions.extend(route)
    last = route[route.size - 1]
    if inquiry.cause(last) is some(cause) { return Trail { questions, cause } }
  }
}

// A loop may only have run dry or backed up because a belt was cut. So this searches all that it's
// waiting for, by every need. The machines that the trail came by are left for last.
fn look_past_deadlock(edit inquiry: Inquiry, trail: Trail) -> Trail? {
  :deadlock(machine) = trail.cause else return none
  lead_in = trail.questions[..trail.questions.find(:works(machine)) else panic("it was passed")]
  var seen = Set.of(lead_in.filter(question => question is :works(_)))
  if find_cut(edit inquiry, :works(machine), edit seen) is some(rest) { return rest.after(lead_in) }

  for question in lead_in { _ = seen.swap_remove(question) }
  find_cut(edit inquiry, try lead_in.first(), edit seen)
}

// Finds a filter or a loose belt that a machine is waiting for, by way of any others.
fn find_cut(edit inquiry: Inquiry, first: Question, edit seen: Set<Question>) -> Trail? {
  search = Search.through_stops(first, edit seen, question => {
    if question is :clears(_, _) and not inquiry.is_jam(question) { return [] }
    inquiry.hopeless_parts(question)
  })

  if find_filter(edit inquiry, search, seen) is some(trail) { return trail }
  for at, visit in search.visits {
    if inquiry.cause(visit.question) is some(cause)
        and cause is :loose_start(_) | :loose_end(_) | :no_belt_allows(_, _) {
      return Trail { questions: search.route_to(at), cause }
    }
  }

  find_shut_exit(edit inquiry, search, seen)
}

// A belt that refuses a stuck item is meant to, if it takes another kind that comes to its station.
fn find_shut_exit(edit inquiry: Inquiry, search: Search, stopped: Set<Question>) -> Trail? {
  layout = inquiry.survey.layout
  stations =
    search.visits.filter_map(visit => if visit.question is :sends(id, _) { id } else { none })
  in_use = inquiry.survey.belts_in_use(stations)
  for at, visit in search.visits {
    :sends(station, item) = visit.question else continue
    for belt in layout.station(station).outputs {
      if in_use.has(belt) or not leads_out(layout, belt, item, stopped) { continue }
      if inquiry.cause(:accepts(belt)) is not some(:draining(_)) { continue }
      questions = search.route_to(at) + [Question.accepts(belt)]
      return Trail { questions, cause: :filtered_out(belt, item) }
    }
  }

  none
}

// Whether a belt ends at a station that has a use for an item, and isn't one of those that are
// stopped.
fn leads_out(layout: Layout, belt: BeltId, item: Item, stopped: Set<Question>) -> Bool {
  end = layout.belt(belt).end else return false
  match layout.station(end).role {
    :sink => true
    :junction => not stopped.has(:unloads(end)) and not stopped.has(:sends(end, item))
    :machine(machine) => not stopped.has(:works(end)) and machine.bins.any(bin => bin.item == item)
    :source(_) => panic("no belt ends at a source")
  }
}

// A filter may be meant to refuse the item, if a machine that lacks it has a loose belt for it.
fn look_past_filter(edit inquiry: Inquiry, trail: Trail) -> Trail? {
  if trail.cause is not :filtered_out(_, item) | :no_belt_allows(_, item) { return none }
  layout = inquiry.survey.layout
  for at, question in reverse trail.questions {
    :works(machine) = question else continue
    if not inquiry.hopeless_parts(question).has(:gets(machine, item)) { continue }
    cut = layout.station(machine).inputs
        .first_where(id => layout.belt(id).start is none and layout.belt(id).allows(item))
      else continue
    rest = Trail {
      questions: [:gets(machine, item), :delivers(cut, item)],
      cause: :loose_start(cut),
    }

    return rest.after(trail.questions[..at + 1])
  }

  none
}

// Every way of meeting the need is stopped, so this picks the one that was most likely meant to
// work. A line to another machine comes before a loose belt, which may just be unfinished.
// Machines that an earlier search has seen aren't among these visits, or a chain would tour all
// those that share a line before it admitted to a deadlock.
fn find_new_lead(
  edit inquiry: Inquiry,
  search: Search,
  passed: Set<Question>,
  edit barren: Set<Question>,
) -> Route? {
  search.nearest(question => {
    inquiry.is_jam(question) or is_clogged_supply(edit inquiry, question, edit barren)
  }) else search.nearest(question => inquiry.is_lead(question) and not passed.has(question))
}

// Failing a dead end or a deadlock, this picks the farthest machine. On a bus that's the one at its
// head, where the nearest would lead through all the others.
fn find_last_resort(edit inquiry: Inquiry, search: Search, passed: Set<Question>) -> Route? {
  search.nearest(question => inquiry.is_dead_end(question))
    else search.nearest(question => passed.has(question))
    else search.farthest(question => question is :works(_))
    else search.nearest(question => inquiry.is_jam(question))
}

// A belt that's backed up with one ingredient is only to blame for the lack of another if that
// could have come along it. A trace ends at the first such belt, so the earlier searches, which are
// kept in `barren`, found no supply.
fn is_clogged_supply(
  edit inquiry: Inquiry,
  question: Question,
  edit barren: Set<Question>,
) -> Bool {
  :delivers(belt, item) = question else return false
  inquiry.is_clog(question)
    and Search
      .up_to_stops(:brings(belt, item), edit barren, other => inquiry.parts(other)).visits
      .any(visit => inquiry.is_supply(visit.question))
}

// A filter or a clog is only to blame if there's a supply behind it that no open way leads to. Of
// several filters in a row, this picks the one that the item would come to first.
fn find_filter(edit inquiry: Inquiry, search: Search, open: Set<Question>) -> Trail? {
  var barren = Set<Question>()
  for at, visit in search.visits {
    if visit.question is not :delivers(_, _) | :brings(_, _) { continue }
    cause = inquiry.cause(visit.question) else continue
    behind = Search.up_to_stops(visit.question, edit barren, question => {
      parts_past_filters(edit inquiry, question).filter(part => not open.has(part))
    })

    to_supply = behind.nearest(question => inquiry.is_supply(question)) else continue
    var questions = search.route_to(at) + to_supply[1..to_supply.size - 1]
    while questions.last() is some(last) {
      if last is :delivers(belt, item) | :brings(belt, item)
          and not inquiry.survey.layout.belt(belt).allows(item) {
        return Trail { questions, cause: :filtered_out(belt, item) }
      }

      _ = questions.pop()
    }

    return Trail { questions: search.route_to(at), cause }
  }

  none
}

// This looks past a clog too, since what a filter lets through may have backed up.
fn parts_past_filters(edit inquiry: Inquiry, question: Question) -> List<Question> {
  if question is :delivers(belt, item) | :brings(belt, item)
      and inquiry.survey.layout.belt(belt).start is some(start) {
    return [:supplies(start, item)]
  }

  inquiry.parts(question)
}

// Either no belt leads to the ingredient, or every way out goes round in a circle.
fn without_culprit(edit inquiry: Inquiry, need: Question) -> Trail {
  if need is :gets(machine, item) {
    return Trail { questions: [need], cause: :no_supplier(machine, item) }
  }

  var route = Set<Question>(), last = need
  while last is not :accepts(_) or not route.has(last) {
    route.add(last)
    last = inquiry.parts(last)[0]
  }

  :accepts(belt) = last else panic("the loop ends at a belt")
  Trail { questions: route.keys(), cause: :full_circle(belt) }
}

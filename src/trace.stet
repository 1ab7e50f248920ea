// Traces an idle machine back to what's holding it up.

import ./items { Item }
import ./layout { BeltId, Layout, StationId }
import ./outlook { Hopes, hopes }
import ./questions { Cause, Question, answer }

// One link in the chain behind an idle machine.
pub type Holdup =
  // This machine hasn't enough of an ingredient.
  | short(machine: StationId, item: Item)
  // This machine's products haven't left.
  | blocked(StationId)
  // The missing item would come along this belt.
  | upstream(BeltId)
  // The items that are in the way would leave along this belt.
  | downstream(BeltId)

// Why a machine is idle.
pub data Stall {
  // This begins with the machine itself, and each link is waiting for the next.
  chain: List<Holdup>,
  cause: Cause,
  // If true, the machine won't work again until something is built, moved or changed.
  is_lasting: Bool,
  // The ticks since the last one in which the machine worked, or since it was built or given a
  // recipe, if that's later. A wait that isn't lasting can still be very long, and this shows it.
  idle_ticks: Int,
}

// Questions that each depend on the next, and what settles the last.
type Trail { questions: List<Question>, cause: Cause }

// A question that a search has reached, and the position of the one that it came from.
type Visit { question: Question, from: Int }

pub fn why_idle(layout: Layout, machine: StationId) -> Stall? {
  if layout.machine(machine).is_working() { return none }
  hopeful = hopes(layout, :works(machine))
  trail = if hopeful.has(:works(machine)) {
    follow_hope(layout, hopeful, machine)
  } else {
    follow_fault(layout, hopeful, machine)
  }

  chain = trail.questions.filter_map(question => holdup(layout, question))
  idle_ticks = layout.machine(machine).idle_ticks
  Stall { chain, cause: trail.cause, is_lasting: trail.cause.is_lasting(), idle_ticks }
}

fn holdup(layout: Layout, question: Question) -> Holdup? {
  match question {
    :gets(machine, item) => :short(machine, item)
    :unloads(station) if layout.station(station).role is :machine(_) => :blocked(station)
    :delivers(belt, _) | :brings(belt, _) => :upstream(belt)
    :accepts(belt) => :downstream(belt)
    :works(_) | :supplies(_, _) | :unloads(_) => none
  }
}

fn follow_hope(layout: Layout, hopeful: Hopes, machine: StationId) -> Trail {
  var questions = List<Question>(), last = Question.works(machine)
  while hopeful[last] is some(reason) {
    questions.push(reason)
    last = reason
  }

  :settled(cause) = answer(layout, last) else panic("hope begins at a settled question")
  Trail { questions, cause }
}

// Goes from one stopped machine to the next, each time by a need that will never be met.
//
// Many of them may share a bus, so a search leaves out what earlier ones have covered. It only goes
// over that again if there's no new lead.
fn follow_fault(layout: Layout, hopeful: Hopes, first: StationId) -> Trail {
  var questions = List<Question>(), machine = first
  var passed = Set<StationId>(), seen = Set<Question>(), barren = Set<Question>()
  while not passed.has(machine) {
    passed.add(machine)
    need = parts(layout, :works(machine)).first_where(need => not hopeful.has(need))
      else panic("a machine with no hope has a need with none")

    var visits = search(need, edit seen, question => parts(layout, question))
    var found = find_new_lead(layout, visits, passed, edit barren)
    if found is none {
      seen = Set()
      visits = search(need, edit seen, question => parts(layout, question))
      if find_filter(layout, need, seen) is some(rest) {
        return Trail { questions: questions + rest.questions, cause: rest.cause }
      }

      found = find_last_resort(layout, visits, passed)
    }

    culprit = found else {
      rest = without_culprit(layout, need)
      return Trail { questions: questions + rest.questions, cause: rest.cause }
    }

    questions.append(route_to(visits, culprit))
    last = visits[culprit].question
    if answer(layout, last) is :settled(cause) { return Trail { questions, cause } }
    :works(next) = last else panic("a culprit is settled, or is a machine")
    machine = next
  }

  Trail { questions, cause: :deadlock(machine) }
}

fn parts(layout: Layout, question: Question) -> List<Question> {
  match take answer(layout, question) {
    :settled(_) => []
    :all_of(parts) | :any_of(parts) => parts
  }
}

// Lists what a question depends on, nearest first, as far as the next machines. It leaves out those
// that have been seen, and adds the others to them.
fn search(
  first: Question,
  edit seen: Set<Question>,
  next: fn(Question) -> List<Question>,
) -> List<Visit> {
  var visits: List<Visit> = [Visit { question: first, from: 0 }], at = 0
  seen.add(first)
  while at < visits.size {
    if visits[at].question is not :works(_) {
      for question in next(visits[at].question) {
        if seen.has(question) { continue }
        seen.add(question)
        visits.push(Visit { question, from: at })
      }
    }

    at += 1
  }

  visits
}

fn route_to(visits: [Visit], last: Int) -> List<Question> {
  var route: List<Question> = [visits[last].question], at = last
  while at > 0 {
    at = visits[at].from
    route.push(visits[at].question)
  }

  route.reversed()
}

// Every way of meeting the need is stopped, so this picks the one that was most likely meant to
// work. A line to another machine comes before a loose belt, which may just be unfinished.
// Machines that an earlier search has seen aren't among these visits, or a chain would tour all
// those that share a line before it admitted to a deadlock.
fn find_new_lead(
  layout: Layout,
  visits: [Visit],
  passed: Set<StationId>,
  edit barren: Set<Question>,
) -> Int? {
  visits.find_where(visit => is_clogged_supply(layout, visit.question, edit barren))
    else visits.find_where(visit => visit.question is :works(machine) and not passed.has(machine))
}

// Failing a dead end or a deadlock, this picks the farthest machine. On a bus that's the one at its
// head, where the nearest would lead through all the others.
fn find_last_resort(layout: Layout, visits: [Visit], passed: Set<StationId>) -> Int? {
  visits.find_where(visit => is_dead_end(layout, visit.question))
    else visits.find_where(visit => visit.question is :works(machine) and passed.has(machine))
    else visits.find_last_where(visit => visit.question is :works(_))
}

// A belt that's backed up with one ingredient is only to blame for the lack of another if that
// could have come along it. A trace ends at the first such belt, so the earlier searches, which are
// kept in `barren`, found no supply.
fn is_clogged_supply(layout: Layout, question: Question, edit barren: Set<Question>) -> Bool {
  :delivers(belt, item) = question else return false
  is_clog(layout, question)
    and search(:brings(belt, item), edit barren, other => parts(layout, other))
      .any(visit => is_supply(layout, visit.question))
}

fn is_supply(layout: Layout, question: Question) -> Bool {
  question is :works(_) or (answer(layout, question) is :settled(cause) and not cause.is_lasting())
}

// A filter is only to blame if there's a supply behind it that no open way leads to. Of several in
// a row, this picks the one that the item would come to first.
fn find_filter(layout: Layout, need: Question, open: Set<Question>) -> Trail? {
  var seen = Set<Question>()
  visits = search(need, edit seen, question => parts_past_filters(layout, question))
  supply = try visits.find_where(
    visit => not open.has(visit.question) and is_supply(layout, visit.question)
  )

  var questions = route_to(visits, visits[supply].from)
  while questions.last() is some(last) {
    if last is :delivers(belt, item) | :brings(belt, item) and not layout.belt(belt).allows(item) {
      return Trail { questions, cause: :filtered_out(belt, item) }
    }

    _ = questions.pop()
  }

  none
}

// This looks past a clog too, since what a filter lets through may have backed up.
fn parts_past_filters(layout: Layout, question: Question) -> List<Question> {
  if question is :delivers(belt, item) | :brings(belt, item)
      and layout.belt(belt).start is some(start) {
    return [:supplies(start, item)]
  }

  parts(layout, question)
}

fn is_clog(layout: Layout, question: Question) -> Bool {
  question is :delivers(_, _)
    and answer(layout, question) is :settled(:wrong_item(_, _) | :surplus(_, _))
}

fn is_dead_end(layout: Layout, question: Question) -> Bool {
  answer(layout, question) is :settled(cause)
    and cause is not :filtered_out(_, _)
    and not is_clog(layout, question)
}

// Either no belt leads to the ingredient, or every way out goes round in a circle.
fn without_culprit(layout: Layout, need: Question) -> Trail {
  if need is :gets(machine, item) {
    return Trail { questions: [need], cause: :no_supplier(machine, item) }
  }

  var route = Set<Question>(), last = need
  while last is not :accepts(_) or not route.has(last) {
    route.add(last)
    last = parts(layout, last)[0]
  }

  :accepts(belt) = last else panic("the loop ends at a belt")
  Trail { questions: route.keys(), cause: :full_circle(belt) }
}

// The order of blame: which fault is named, where several keep a machine stopped for good.
//
// A walk goes from the machine to what it's waiting for, and `choose_step` ranks what it may come
// to next. It ends either in a loop, where `blame_loop` ranks what might explain that, or at a
// fault, which `blame_fault` names. Nothing outside this file ranks one cause above another.

import ./faults { Trail }
import ./inquiry { Inquiry }
import ./layout { StationId }
import ./questions { Question }
import ./search { Route, Search }
import ./walk { Walk }

type Step = lead(Route) | fault(Trail)

pub fn explain_stop(edit inquiry: Inquiry, machine: StationId) -> Trail {
  var walk = Walk.new(machine)
  loop {
    match choose_step(edit inquiry, edit walk) {
      :fault(trail) => return blame_fault(edit inquiry, trail.after(walk.route))
      :lead(route) => walk.follow(route)
    }

    if walk.repeated_machine() is some(again) { return blame_loop(edit inquiry, walk.route, again) }
  }
}

// Every way of meeting a stop's first need is hopeless, so this picks the one that was most likely
// meant to work.
fn choose_step(edit inquiry: Inquiry, edit walk: Walk) -> Step {
  need = inquiry.first_need(walk.stop())

  // First come the items that are in the way of a supply, and then a line to another machine.
  unseen = walk.search_unseen(edit inquiry, need)
  lead = unseen.nearest(next => inquiry.is_jam(next) or walk.is_clogged_supply(edit inquiry, next))
    else unseen.nearest(next => next is :works(_) and not walk.has_passed(next))
    else walk.dive(edit inquiry, need)
  if lead is some(route) { return step_along(edit inquiry, route) }

  // Next is a filter that keeps out a supply. A loose belt may just be unfinished.
  whole = walk.search_afresh(edit inquiry, need)
  if faults.find_filter(edit inquiry, whole, walk.seen) is some(trail) { return :fault(trail) }

  // Then come a dead end and a way back to the walk. Failing those, the farthest machine on a bus
  // is the one at its head, where the nearest would lead through all the others.
  route = whole.nearest(next => inquiry.is_dead_end(next))
    else whole.nearest(next => walk.has_passed(next))
    else whole.farthest(next => next is :works(_))
    else whole.nearest(next => inquiry.is_jam(next))
    else return :fault(faults.leads_nowhere(edit inquiry, need))
  step_along(edit inquiry, route)
}

fn step_along(edit inquiry: Inquiry, take route: Route) -> Step {
  cause = inquiry.cause(route[route.size - 1]) else return :lead(route)
  :fault(Trail { route, cause })
}

// A loop may only have run dry or backed up because a belt was cut, so a deadlock comes last. First
// is all that the loop waits for, and then all that the machines on the way to it wait for.
fn blame_loop(edit inquiry: Inquiry, route: [Question], machine: StationId) -> Trail {
  lead_in = route[..route.find(:works(machine)) else panic("the walk has passed it")]
  var seen = Set.of(lead_in.filter(question => question is :works(_)))
  if find_cut(edit inquiry, :works(machine), edit seen) is some(trail) {
    return blame_fault(edit inquiry, trail.after(lead_in))
  }

  for question in lead_in { _ = seen.swap_remove(question) }
  if lead_in.first() is some(asked) and find_cut(edit inquiry, asked, edit seen) is some(trail) {
    return blame_fault(edit inquiry, trail)
  }

  Trail { route, cause: :deadlock(machine) }
}

// Looks at every need of a machine, and of the other machines and jams that those lead to.
fn find_cut(edit inquiry: Inquiry, first: Question, edit seen: Set<Question>) -> Trail? {
  awaited = Search.through_stops(first, edit seen, question => {
    if question is :clears(_, _) and not inquiry.is_jam(question) { return [] }
    inquiry.hopeless_parts(question)
  })

  faults.find_filter(edit inquiry, awaited, seen)
    else faults.find_broken_way(edit inquiry, awaited)
    else faults.find_shut_exit(edit inquiry, awaited, seen)
}

// A filter may be meant to refuse an item, if a machine that lacks it has a loose belt for it. So
// that belt comes first.
fn blame_fault(edit inquiry: Inquiry, take trail: Trail) -> Trail {
  if trail.cause is not :filtered_out(_, item) | :no_belt_allows(_, item) { return trail }
  faults.find_own_loose_belt(edit inquiry, trail.route, item) else trail
}

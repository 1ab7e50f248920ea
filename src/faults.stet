// Finds each kind of fault among the questions that a trace has reached. src/blame.stet says which
// of them comes first.

import ./inquiry { Inquiry }
import ./items { Item }
import ./layout { BeltId, Layout }
import ./questions { Cause, Question }
import ./search { Route, Search }

// A route, and the cause at its end.
pub data Trail { route: Route, cause: Cause }

pub fn Trail.after(self, earlier: [Question]) -> Trail {
  Trail { route: earlier + @route, cause: @cause }
}

// A filter or a clog is only to blame if there's a supply behind it that no open way leads to. Of
// several filters in a row, this picks the one that the item would come to first.
pub fn find_filter(edit inquiry: Inquiry, search: Search, open: Set<Question>) -> Trail? {
  var unsupplied = Set<Question>()
  for at, visit in search.visits {
    if visit.question is not :delivers(_, _) | :brings(_, _) { continue }
    cause = inquiry.cause(visit.question) else continue
    behind = Search.up_to_stops(visit.question, edit unsupplied, question => {
      parts_past_filters(edit inquiry, question).filter(part => not open.has(part))
    })

    to_supply = behind.nearest(question => inquiry.is_supply(question)) else continue
    var route = search.route_to(at) + to_supply[1..to_supply.size - 1]
    while route.last() is some(last) {
      if last is :delivers(belt, item) | :brings(belt, item)
          and not inquiry.survey.layout.belt(belt).allows(item) {
        return Trail { route, cause: :filtered_out(belt, item) }
      }

      _ = route.pop()
    }

    return Trail { route: search.route_to(at), cause }
  }

  none
}

// This looks past a clog too, since what a filter lets through may have backed up.
fn parts_past_filters(edit inquiry: Inquiry, question: Question) -> List<Question> {
  if question is :delivers(belt, item) | :brings(belt, item)
      and inquiry.survey.layout.belt(belt).start is some(start) {
    return [:supplies(start, item)]
  }

  inquiry.parts(question)
}

// Finds the nearest loose belt, or station whose belts all refuse an item.
pub fn find_broken_way(edit inquiry: Inquiry, search: Search) -> Trail? {
  for at, visit in search.visits {
    if inquiry.cause(visit.question) is some(cause)
        and cause is :loose_start(_) | :loose_end(_) | :no_belt_allows(_, _) {
      return Trail { route: search.route_to(at), cause }
    }
  }

  none
}

// A belt that refuses a stuck item is meant to, if it takes another kind that comes to its station.
pub fn find_shut_exit(edit inquiry: Inquiry, search: Search, stopped: Set<Question>) -> Trail? {
  layout = inquiry.survey.layout
  stations =
    search.visits.filter_map(visit => if visit.question is :sends(id, _) { id } else { none })
  in_use = inquiry.survey.belts_in_use(stations)
  for at, visit in search.visits {
    :sends(station, item) = visit.question else continue
    for belt in layout.station(station).outputs {
      if in_use.has(belt) or not leads_out(layout, belt, item, stopped) { continue }
      if inquiry.cause(:accepts(belt)) is not some(:draining(_)) { continue }
      route = search.route_to(at) + [Question.accepts(belt)]
      return Trail { route, cause: :filtered_out(belt, item) }
    }
  }

  none
}

// Whether a belt ends at a station that has a use for an item, and isn't one of those that are
// stopped.
fn leads_out(layout: Layout, belt: BeltId, item: Item, stopped: Set<Question>) -> Bool {
  end = layout.belt(belt).end else return false
  match layout.station(end).role {
    :sink => true
    :junction => not stopped.has(:unloads(end)) and not stopped.has(:sends(end, item))
    :machine(machine) => not stopped.has(:works(end)) and machine.bins.any(bin => bin.item == item)
    :source(_) => panic("no belt ends at a source")
  }
}

// Finds the last machine on a route that lacks an item, and has a belt with a loose start that
// allows it.
pub fn find_own_loose_belt(edit inquiry: Inquiry, route: [Question], item: Item) -> Trail? {
  layout = inquiry.survey.layout
  for at, question in reverse route {
    :works(machine) = question else continue
    if not inquiry.hopeless_parts(question).has(:gets(machine, item)) { continue }
    loose = layout.station(machine).inputs
        .first_where(id => layout.belt(id).start is none and layout.belt(id).allows(item))
      else continue
    rest = Trail {
      route: [:gets(machine, item), :delivers(loose, item)],
      cause: :loose_start(loose),
    }

    return rest.after(route[..at + 1])
  }

  none
}

// Explains a need that leads to no other fault. Either no belt leads to the ingredient, or every
// way out goes round in a circle.
pub fn leads_nowhere(edit inquiry: Inquiry, need: Question) -> Trail {
  if need is :gets(machine, item) {
    return Trail { route: [need], cause: :no_supplier(machine, item) }
  }

  var route = Set<Question>(), last = need
  while last is not :accepts(_) or not route.has(last) {
    route.add(last)
    last = inquiry.parts(last)[0]
  }

  :accepts(belt) = last else panic("the loop ends at a belt")
  Trail { route: route.keys(), cause: :full_circle(belt) }
}

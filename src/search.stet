// Searches through the questions that one depends on.
//
// Each search is given the questions that earlier ones have `seen`. It leaves those out, and adds
// the ones that it reaches.

import ./inquiry { Inquiry, is_stop }
import ./questions { Question }

// Questions that each depend on the next.
pub type Route = List<Question>

// The questions that a search has reached, in order.
pub type Search { pub readonly visits: List<Visit> }

// `from` is the position of the visit that led here.
pub data Visit { question: Question, from: Int }

// Searches nearest first, and goes on through every stop that it comes to.
pub fn Search.through_stops(
  first: Question,
  edit seen: Set<Question>,
  next: fn(Question) -> List<Question>,
) -> Search {
  var visits: List<Visit> = [Visit { question: first, from: 0 }], at = 0
  seen.add(first)
  while at < visits.size {
    for question in next(visits[at].question) {
      if seen.add(question) { visits.push(Visit { question, from: at }) }
    }

    at += 1
  }

  Search { visits }
}

// Searches nearest first, and goes no further than the next stops.
pub fn Search.up_to_stops(
  first: Question,
  edit seen: Set<Question>,
  next: fn(Question) -> List<Question>,
) -> Search {
  Search.through_stops(first, edit seen, question => {
    if is_stop(question) { [] } else { next(question) }
  })
}

// Searches depth first through what's hopeless, and ends at the first lead that hasn't been passed.
// All that it adds to `seen` is then either fully searched or on the way to that lead, so no later
// dive needs it.
pub fn dive(
  edit inquiry: Inquiry,
  first: Question,
  passed: Set<Question>,
  edit seen: Set<Question>,
) -> Route? {
  var search = Search { visits: [] }, waiting: List<Visit> = [Visit { question: first, from: 0 }]
  while waiting.pop() is some(visit) {
    if not seen.add(visit.question) { continue }
    at = search.visits.size
    search.visits.push(visit)
    if inquiry.is_lead(visit.question) and not passed.has(visit.question) {
      return search.route_to(at)
    }

    if is_stop(visit.question) { continue }
    for question in reverse inquiry.hopeless_parts(visit.question) {
      waiting.push(Visit { question, from: at })
    }
  }

  none
}

pub fn Search.nearest(self, is_wanted: fn(Question) -> Bool) -> Route? {
  @route_to(try @visits.find_where(visit => is_wanted(visit.question)))
}

pub fn Search.farthest(self, is_wanted: fn(Question) -> Bool) -> Route? {
  @route_to(try @visits.find_last_where(visit => is_wanted(visit.question)))
}

// Returns the way from the search's first question to one of its visits, including both.
pub fn Search.route_to(self, last: Int) -> Route {
  var route: Route = [@visits[last].question], at = last
  while at > 0 {
    at = @visits[at].from
    route.push(@visits[at].question)
  }

  route.reverse()
  route
}

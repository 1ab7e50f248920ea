// Works out which waits will end by themselves.
//
// A question is hopeful if it's settled by a cause that passes, or if enough of those that it
// depends on are hopeful. Hope only spreads from such causes, so questions that just depend on
// each other get none, which is how deadlocks and full circles are found.

import ./questions { Question, answer }
import ./survey { Survey }

// Has each hopeful question that `first` leads to. Unless it's settled, its value is the question
// that made it hopeful. Following those always ends at a settled one.
pub type Hopes = Map<Question, Question?>

// `needed` is how many more hopeful questions it takes to make this one hopeful.
type Node { question: Question, needed: Int = 1, askers: List<Int> = [] }

pub fn hopes(edit survey: Survey, first: Question) -> Hopes {
  var nodes = List<Node>(), numbers = Map<Question, Int>(), hopeful = List<Int>(), found = Hopes()
  nodes.push(Node { question: first })
  numbers[first] = 0

  var at = 0
  while at < nodes.size {
    question = nodes[at].question
    var next = List<Question>()
    match take answer(edit survey, question) {
      :settled(cause) => if not cause.is_lasting() {
        hopeful.push(at)
        found[question] = none
      }
      :all_of(parts) => {
        nodes[at].needed = parts.size
        next = parts
      }
      :any_of(parts) => next = parts
    }

    for part in next {
      number = numbers.get_or_insert(part, nodes.size)
      if number == nodes.size { nodes.push(Node { question: part }) }
      nodes[number].askers.push(at)
    }

    at += 1
  }

  at = 0
  while at < hopeful.size {
    reason = nodes[hopeful[at]].question
    for asker in replace(edit nodes[hopeful[at]].askers, []) {
      nodes[asker].needed -= 1
      if nodes[asker].needed != 0 { continue }
      hopeful.push(asker)
      found[nodes[asker].question] = reason
    }

    at += 1
  }

  found
}

// All that one trace knows: what it has seen of the layout, and which questions are hopeful.
//
// A *stop* is a question that a trace goes on from, and is about either a machine or the items
// that are ahead on a belt. A *need* is one thing that a stop is waiting for.

import ./layout { Layout, StationId }
import ./outlook { Hopes, hopes }
import ./questions { Cause, Question, answer }
import ./survey { Survey }

pub type Inquiry { pub survey: Survey, pub readonly hopeful: Hopes }

pub fn Inquiry.new(layout: read Layout, machine: StationId) -> Inquiry {
  var survey = Survey.new(layout)
  hopeful = hopes(edit survey, :works(machine))
  Inquiry { survey, hopeful }
}

// Returns what settles a question, or none if it depends on others.
pub fn Inquiry.cause(edit self, question: Question) -> Cause? {
  if answer(edit @survey, question) is :settled(cause) { cause } else { none }
}

// Returns the questions that one depends on.
pub fn Inquiry.parts(edit self, question: Question) -> List<Question> {
  match take answer(edit @survey, question) {
    :settled(_) => []
    :all_of(parts) | :any_of(parts) => parts
  }
}

pub fn Inquiry.hopeless_parts(edit self, question: Question) -> List<Question> {
  @parts(question).filter(part => not @hopeful.has(part))
}

pub fn is_stop(question: Question) -> Bool { question is :works(_) | :clears(_, _) }

// Returns the first thing that a stopped machine lacks, or the first kind that's stuck in a jam.
pub fn Inquiry.first_need(edit self, stop: Question) -> Question {
  var need = stop
  while is_stop(need) or need is :sheds(_, _) {
    need = @hopeless_parts(need).first() else panic("it has a need with no hope")
  }

  need
}

// Items that can never leave a belt are only to blame if what's needed could come behind them.
pub fn Inquiry.is_jam(self, question: Question) -> Bool {
  question is :clears(belt, item) and @hopeful.has(:brings(belt, item))
}

// Whether a stop is worth following, as a machine or a jam is.
pub fn Inquiry.is_lead(self, question: Question) -> Bool {
  question is :works(_) or @is_jam(question)
}

// Whether a belt's machine won't take something that's ahead of the item.
pub fn Inquiry.is_clog(edit self, question: Question) -> Bool {
  question is :delivers(_, _) and @cause(question) is some(:wrong_item(_, _) | :surplus(_, _))
}

// Whether a way ends here for a reason other than a filter or a clog, such as a loose belt.
pub fn Inquiry.is_dead_end(edit self, question: Question) -> Bool {
  @cause(question) is some(cause) and cause is not :filtered_out(_, _) and not @is_clog(question)
}

// Whether something here has the item or makes it, even if that's a machine which is stopped.
pub fn Inquiry.is_supply(edit self, question: Question) -> Bool {
  match answer(edit @survey, question) {
    :settled(cause) => not cause.is_lasting()
    :any_of(parts) => question is :supplies(_, _) and parts.first() is some(:works(_))
    :all_of(_) => false
  }
}

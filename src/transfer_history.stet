// What a ticket's history of transfers says about the topics that it has been in.
import ./skills { Code, Grade }
import ./state { State }
import ./ticket { Ticket }

// Returns the `min_grade` that the ticket has in a topic, or else had when it last left that topic,
// or novice if it has never been there.
pub fn last_min_grade(state: State, id: Str, ticket: Ticket, topic: Code) -> Grade {
  claim if topic == ticket.terms.topic {
    result == ticket.terms.min_grade
  } else {
    (result is :novice and every key: (Text, Int) { grade_before(state, key, id, topic) is none })
      or any last: (Text, Int) {
        grade_before(state, last, id, topic) == some(result) and every key: (Text, Int) {
          if key.1 > last.1 { grade_before(state, key, id, topic) is none }
        }
      }
  }

  if topic == ticket.terms.topic { return ticket.terms.min_grade }
  for key in reverse state.transfers.all().under(id).keys() {
    needs = state.transfers.get(key)?.before else panic("it was just listed")
    if needs.topic == topic { return needs.min_grade }
  }

  :novice
}

// The ticket's `min_grade` before the transfer with this key, if that found it in this topic.
spec fn grade_before(state: State, key: (Text, Int), id: Str, topic: Code) -> Grade? {
  needs = try state.transfers.row(key)?.before
  if key.0 == id and needs.topic == topic { needs.min_grade } else { none }
}

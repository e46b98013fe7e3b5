// Finds the few tickets of a queue that could be next, however long it is. A lane is those that
// share a tier, promised hours and a `min_grade`. The one whose clock started first is both the
// most urgent and the furthest widened, so nobody is given another from its lane.
import ./skills { Code, Grade }
import ./state { State }
import ./ticket { Ticket }

pub type Promise = (Text, Int)  // a tier and its promised hours

spec fn promise_of(ticket: Ticket) -> Promise { (ticket.terms.tier, ticket.terms.promised_hours) }

spec fn is_in_queue(ticket: Ticket, language: Code, topic: Code) -> Bool {
  ticket.is_queued() and ticket.terms.language == language and ticket.terms.topic == topic
}

pub spec fn has_every_promise(state: State, listed: [Promise]) -> Bool {
  every id: Text {
    if state.tickets.row(id) is some(ticket) and ticket.is_queued() {
      listed.has(promise_of(ticket))
    }
  }
}

// Returns the promises that tickets in the queue have. Only supervisors can add to those.
pub fn promises(state: State) -> List<Promise> {
  claim has_every_promise(state, result)

  var found = List<Promise>()
  loop {
    invariant every id: Text {
      if state.tickets.row(id) is some(other)
          and other.is_queued()
          and found.last() is some(last)
          and promise_of(other) <= last {
        found.has(promise_of(other))
      }
    }

    found.push(next_promise(state, found.last()) else return found)
  }
}

fn next_promise(state: State, last: Promise?) -> Promise? {
  claim every id: Text {
    if state.tickets.row(id) is some(other)
        and other.is_queued()
        and (if last is some(key) { key < promise_of(other) } else { true }) {
      result is some(next) and next <= promise_of(other)
    }
  }

  id = try state.tickets.all_by(it => it.promise).after(last).limit(1).keys().first()
  first = state.tickets.get(id) else panic("the index has it")
  (first.terms.tier, first.terms.promised_hours)
}

// The first ticket is in the other's lane, and is that ticket or is ahead of it.
spec fn leads(state: State, id: Text, other_id: Text, other: Ticket) -> Bool {
  state.tickets.row(id) is some(ticket)
    and promise_of(ticket) == promise_of(other)
    and ticket.terms.min_grade == other.terms.min_grade
    and (ticket.started(), id) <= (other.started(), other_id)
}

// Returns the ids of some tickets in a queue, which include the first of each lane.
pub fn contenders(state: State, promises: [Promise], language: Code, topic: Code) -> List<Text> {
  proved require has_every_promise(state, promises)
  claim every id in result {
    state.tickets.row(id) is some(ticket) and is_in_queue(ticket, language, topic)
  }

  claim every other_id: Text {
    if state.tickets.row(other_id) is some(other) and is_in_queue(other, language, topic) {
      result.any(id => leads(state, id, other_id, other))
    }
  }

  // It's quicker to read a short queue than to look for each of its lanes.
  if state.tickets.count_by(it => it.queue, (language, topic)) <= promises.size {
    return state.tickets.all_with_key(it => it.queue, (language, topic)).keys()
  }

  var found = List<Text>()
  for done, min_grade in Grade.all {
    invariant every other_id: Text {
      if state.tickets.row(other_id) is some(other)
          and is_in_queue(other, language, topic)
          and Int(other.terms.min_grade) < done {
        found.any(id => leads(state, id, other_id, other))
      }
    }

    found += firsts_with_grade(state, promises, language, topic, min_grade)
  }

  found
}

// Returns the first ticket of each of a queue's lanes that has this `min_grade`.
fn firsts_with_grade(
  state: State,
  promises: [Promise],
  language: Code,
  topic: Code,
  min_grade: Grade,
) -> List<Text> {
  proved require has_every_promise(state, promises)
  claim every id in result {
    state.tickets.row(id) is some(ticket) and is_in_queue(ticket, language, topic)
  }

  claim every other_id: Text {
    if state.tickets.row(other_id) is some(other)
        and is_in_queue(other, language, topic)
        and other.terms.min_grade == min_grade {
      result.any(id => leads(state, id, other_id, other))
    }
  }

  // Few queues have a `min_grade` above novice, and one search rules out all of its lanes.
  with_grade = state.tickets.all_by(it => it.lane).under((language, topic, min_grade.rank))
  if with_grade.limit(1).keys().is_empty() { return [] }

  var found = List<Text>()
  for done, promise in promises {
    invariant every other_id: Text {
      if state.tickets.row(other_id) is some(other)
          and is_in_queue(other, language, topic)
          and other.terms.min_grade == min_grade
          and promises[..done].has(promise_of(other)) {
        found.any(id => leads(state, id, other_id, other))
      }
    }

    found.push(first_in_lane(state, language, topic, min_grade, promise) else continue)
  }

  found
}

fn first_in_lane(
  state: State,
  language: Code,
  topic: Code,
  min_grade: Grade,
  promise: Promise,
) -> Text? {
  claim if result is some(id) {
    state.tickets.row(id) is some(ticket) and is_in_queue(ticket, language, topic)
  }

  claim every other_id: Text {
    if state.tickets.row(other_id) is some(other)
        and is_in_queue(other, language, topic)
        and other.terms.min_grade == min_grade
        and promise_of(other) == promise {
      result is some(id) and leads(state, id, other_id, other)
    }
  }

  lane = (language, topic, min_grade.rank, promise.0, promise.1)
  first = state.tickets.all_by(it => it.lane).under(lane).limit(1).keys().first()

  // The index's order within one lane is then that of its last two parts.
  prove if first is some(id) {
    state.tickets.row(id) is some(ticket)
      and is_in_queue(ticket, language, topic)
      and ticket.terms.min_grade == min_grade
      and promise_of(ticket) == promise
  }

  first
}

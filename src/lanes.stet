// Finds the few tickets of a queue that could be next, however long it is. A lane is those that
// share a tier, promised hours and a `min_grade`. The one whose clock started first is both the
// most urgent and the furthest widened, so nobody is given another from its lane.
import ./skills { Code, Grade }
import ./state { State }
import ./ticket { Ticket }

pub type Promise = (Text, Int)  // a tier and its promised hours

spec fn promise_of(ticket: Ticket) -> Promise { (ticket.terms.tier, ticket.terms.promised_hours) }

spec fn is_in_queue(ticket: Ticket, language: Code, topic: Code) -> Bool {
  ticket.is_queued() and ticket.terms.language == language and ticket.terms.topic == topic
}

pub spec fn has_every_promise(state: State, listed: [Promise]) -> Bool {
  every id: Text {
    if state.tickets.row(id) is some(ticket) and ticket.is_queued() {
      listed.has(promise_of(ticket))
    }
  }
}

// Returns the promises that tickets in the queue have. Only supervisors can add to those.
pub fn promises(state: State) -> List<Promise> {
  claim has_every_promise(state, result)

  var found = List<Promise>()
  loop {
    invariant every id: Text {
      if state.tickets.row(id) is some(other)
          and other.is_queued()
          and found.last() is some(last)
          and promise_of(other) <= last {
        found.has(promise_of(other))
      }
    }

    found.push(next_promise(state, found.last()) else return found)
  }
}

fn next_promise(state: State, last: Promise?) -> Promise? {
  claim every id: Text {
    if state.tickets.row(id) is some(other)
        and other.is_queued()
        and (if last is some(key) { key < promise_of(other) } else { true }) {
      result is some(next) and next <= promise_of(other)
    }
  }

  id = try state.tickets.all_by(it => it.promise).after(last).limit(1).keys().first()
  first = state.tickets.get(id) else panic("the index has it")
  (first.terms.tier, first.terms.promised_hours)
}

// The first ticket is in the other's lane, and is that ticket or is ahead of it.
spec fn leads(state: State, id: Text, other_id: Text, other: Ticket) -> Bool {
  state.tickets.row(id) is some(ticket)
    and promise_of(ticket) == promise_of(other)
    and ticket.terms.min_grade == other.terms.min_grade
    and (ticket.started(), id) <= (other.started(), other_id)
}

// Returns the ids of some tickets in a queue, which include the first of each lane.
pub fn contenders(state: State, promises: [Promise], language: Code, topic: Code) -> List<Text> {
  proved require has_every_promise(state, promises)
  claim every id in result {
    state.tickets.row(id) is some(ticket) and is_in_queue(ticket, language, topic)
  }

  claim every other_id: Text {
    if state.tickets.row(other_id) is some(other) and is_in_queue(other, language, topic) {
      result.any(id => leads(state, id, other_id, other))
    }
  }

  // It's quicker to read a short queue than to look for each of its lanes.
  if state.tickets.count_by(it => it.queue, (language, topic)) <= promises.size {
    return state.tickets.all_with_key(it => it.queue, (language, topic)).keys()
  }

  var found = List<Text>()
  for done, promise in promises {
    invariant every other_id: Text {
      if state.tickets.row(other_id) is some(other)
          and is_in_queue(other, language, topic)
          and promises[..done].has(promise_of(other)) {
        found.any(id => leads(state, id, other_id, other))
      }
    }

    add_firsts(edit found, state, language, topic, promise)
  }

  found
}

// Adds the first ticket of each of a queue's lanes that has this promise. The index has novice's
// lane last, so it takes one search unless some of the tickets have a higher `min_grade`.
fn add_firsts(edit found: List<Text>, state: State, language: Code, topic: Code, promise: Promise) {
  claim every id in old found { found.has(id) }
  claim every id in found {
    (old found).has(id)
      or (state.tickets.row(id) is some(ticket) and is_in_queue(ticket, language, topic))
  }

  claim every other_id: Text {
    if state.tickets.row(other_id) is some(other)
        and is_in_queue(other, language, topic)
        and promise_of(other) == promise {
      found.any(id => leads(state, id, other_id, other))
    }
  }

  var top_rank: Int = Grade.expert.rank
  while top_rank >= Grade.novice.rank {
    invariant every other_id: Text {
      if state.tickets.row(other_id) is some(other)
          and is_in_queue(other, language, topic)
          and promise_of(other) == promise
          and other.terms.min_grade.rank > top_rank {
        found.any(id => leads(state, id, other_id, other))
      }
    }

    (id, first) = first_in_lane(state, language, topic, promise, top_rank) else return
    top_rank = first.terms.min_grade.rank - 1
    found.push(id)
  }
}

// Returns the first ticket of the lane whose `min_grade` ranks highest, up to `top_rank`.
fn first_in_lane(
  state: State,
  language: Code,
  topic: Code,
  promise: Promise,
  top_rank: Int,
) -> (Text, Ticket)? {
  claim if result is some((id, ticket)) {
    state.tickets.row(id) == some(ticket) and is_in_queue(ticket, language, topic)
  }

  claim every other_id: Text {
    if state.tickets.row(other_id) is some(other)
        and is_in_queue(other, language, topic)
        and promise_of(other) == promise
        and other.terms.min_grade.rank <= top_rank {
      result is some((id, ticket))
        and (other.terms.min_grade.rank < ticket.terms.min_grade.rank
          or leads(state, id, other_id, other))
    }
  }

  (tier, hours) = promise
  var lanes = state.tickets.all_by(it => it.lane).under((language, topic, tier, hours))
  if top_rank < Grade.expert.rank {
    lanes = lanes.from((language, topic, tier, hours, -top_rank))
  }

  var rows = lanes.limit(1).to_list()
  first = rows.pop()

  // The index's order among these lanes is then that of its last three parts.
  prove if first is some((id, ticket)) {
    state.tickets.row(id) == some(ticket)
      and is_in_queue(ticket, language, topic)
      and promise_of(ticket) == promise
  }

  first
}

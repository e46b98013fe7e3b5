// Which ticket an agent gets next.
import ./calendar { BusinessTime }
import ./lanes { Promise }
import ./skills { Agent, Code }
import ./state { State }
import ./ticket { Ticket }

pub type Refusal = not_an_agent | off_duty | no_room

// The spec's rule for who may be given a ticket, written apart from the code that applies it.
pub spec fn is_eligible(state: State, agent: Agent, ticket: Ticket, now: BusinessTime) -> Bool {
  ticket.agent is none
    and ticket.status is :running(_)
    and agent.languages.has(ticket.terms.language)
    and agent.skills.get(ticket.terms.topic) is some(grade)
    and grade.rank >= ticket.terms.min_grade.rank
    and state.tiers.row(ticket.terms.tier) is some(tier)
    and (grade is :expert or tier.widening.any(step => {
      step.grade.rank <= grade.rank and step.after_minutes * 60_000 <= ticket.used_ms(now)
    }))
}

// `choice` is the eligible ticket with the least time left, and is none only if there's no such
// ticket. A tie goes to the lowest id, which is the oldest ticket's.
spec fn is_right_choice(state: State, agent: Agent, now: BusinessTime, choice: Text?) -> Bool {
  id = choice else return every other_id: Text {
    if state.tickets.row(other_id) is some(other) { not is_eligible(state, agent, other, now) }
  }

  state.tickets.row(id) is some(ticket)
    and is_eligible(state, agent, ticket, now)
    and every other_id: Text {
      if state.tickets.row(other_id) is some(other) and is_eligible(state, agent, other, now) {
        ticket.ms_left(now) <= other.ms_left(now)
          and if ticket.ms_left(now) == other.ms_left(now) { id <= other_id }
      }
    }
}

// Each ticket that a change hands to an agent is the right choice for them.
pub spec fn assigns_most_urgent(before: State, after: State) -> Bool {
  every id: Text {
    if after.tickets.row(id)?.agent is some(agent_id)
        and before.tickets.row(id)?.agent != some(agent_id) {
      before.agents.row(agent_id) is some(agent)
        and is_right_choice(before, agent, after.clock.reading, id)
    }
  }
}

// Gives an agent their next ticket, and returns its id, or none if no ticket is eligible.
pub fn assign_next(edit state: State, agent_id: Str, now: BusinessTime) -> Text? {
  claim succeeds
    == ((old state).agents.row(agent_id) is some(asker)
      and asker.is_on_duty
      and (old state).open_tickets_of(agent_id) < asker.capacity)
  claim if succeeds and (old state).agents.row(agent_id) is some(asker) {
    is_right_choice(old state, asker, now, result)
  }

  claim if succeeds and result is some(given) {
    state.tickets.row(given)?.agent == some(agent_id)
      and state.tickets.differs_only_at((old state).tickets, given)
  }

  agent = state.agents.get(agent_id) else fail Refusal.not_an_agent
  if not agent.is_on_duty { fail Refusal.off_duty }
  if state.open_tickets_of(agent_id) >= agent.capacity { fail Refusal.no_room }

  id = try most_urgent(state, agent, now)
  ticket = state.tickets.get(id) else panic("it was just found")
  state.tickets.put(id, Ticket { ..ticket, agent: agent_id })
  id
}

data Candidate { ms_left: Int, id: Text }

// A tie goes to the oldest ticket, whose id is lowest.
fn Candidate.beats(self, other: Candidate?) -> Bool {
  rival = other else return true
  @ms_left < rival.ms_left or (@ms_left == rival.ms_left and @id < rival.id)
}

// `best` is none, or it describes an eligible ticket.
spec fn is_sound(state: State, agent: Agent, now: BusinessTime, best: Candidate?) -> Bool {
  found = best else return true
  state.tickets.row(found.id) is some(ticket)
    and is_eligible(state, agent, ticket, now)
    and found.ms_left == ticket.ms_left(now)
}

// If the ticket is eligible, it doesn't come before `best`.
spec fn is_covered(
  state: State,
  agent: Agent,
  now: BusinessTime,
  best: Candidate?,
  id: Text,
  ticket: Ticket,
) -> Bool {
  if is_eligible(state, agent, ticket, now) {
    best is some(found)
      and found.ms_left <= ticket.ms_left(now)
      and if found.ms_left == ticket.ms_left(now) { found.id <= id }
  }
}

// Looks only in the queues for the agent's own languages and topics.
fn most_urgent(state: State, agent: Agent, now: BusinessTime) -> Text? {
  claim is_right_choice(state, agent, now, result)

  promises = lanes.promises(state)
  var best: Candidate? = none
  for done, language in agent.languages {
    invariant is_sound(state, agent, now, best)
    invariant every id: Text {
      if state.tickets.row(id) is some(other)
          and agent.languages[..done].has(other.terms.language) {
        is_covered(state, agent, now, best, id, other)
      }
    }

    found = most_urgent_in_language(state, promises, agent, now, language) else continue
    if found.beats(best) { best = found }
  }

  best?.id
}

fn most_urgent_in_language(
  state: State,
  promises: [Promise],
  agent: Agent,
  now: BusinessTime,
  language: Code,
) -> Candidate? {
  proved require lanes.has_every_promise(state, promises)
  claim is_sound(state, agent, now, result)
  claim every id: Text {
    if state.tickets.row(id) is some(other) and other.terms.language == language {
      is_covered(state, agent, now, result, id, other)
    }
  }

  var best: Candidate? = none
  for topic, _ in agent.skills {
    invariant every id: Text {
      if state.tickets.row(id) is some(other)
          and other.terms.language == language
          and not _rest.has(other.terms.topic) {
        is_covered(state, agent, now, best, id, other)
      }
    }

    found = most_urgent_in_queue(state, promises, agent, now, language, topic) else continue
    if found.beats(best) { best = found }
  }

  best
}

fn most_urgent_in_queue(
  state: State,
  promises: [Promise],
  agent: Agent,
  now: BusinessTime,
  language: Code,
  topic: Code,
) -> Candidate? {
  proved require lanes.has_every_promise(state, promises)
  claim is_sound(state, agent, now, result)
  claim every id: Text {
    if state.tickets.row(id) is some(other)
        and other.terms.language == language
        and other.terms.topic == topic {
      is_covered(state, agent, now, result, id, other)
    }
  }

  var best: Candidate? = none
  contenders = lanes.contenders(state, promises, language, topic)
  for done, id in contenders {
    invariant is_sound(state, agent, now, best)
    invariant every seen in contenders[..done] {
      if state.tickets.row(seen) is some(other) { is_covered(state, agent, now, best, seen, other) }
    }

    ticket = state.tickets.get(id) else panic("it was just found")
    candidate = Candidate { ms_left: ticket.ms_left(now), id }
    if candidate.beats(best) and state.qualifies(agent, ticket, now) { best = candidate }
  }

  best
}

// Takes from an agent each ticket that they may no longer hold, because they've lost its language,
// aren't an agent any more, or are off duty while its clock runs.
pub fn recall_tickets(edit state: State, agent_id: Str) {
  claim every id: Text {
    if state.tickets.row(id) is some(ticket) and ticket.agent == some(agent_id) {
      may_keep(state, agent_id, ticket)
    }
  }

  claim every id: Text {
    is_same_or_recalled((old state).tickets.row(id), state.tickets.row(id))
  }

  // Nobody loses a ticket that they may keep.
  claim every id: Text {
    if (old state).tickets.row(id) is some(ticket)
        and (ticket.agent != some(agent_id) or may_keep(state, agent_id, ticket)) {
      state.tickets.row(id) == some(ticket)
    }
  }

  held = state.tickets.all_with_key(it => it.agent, agent_id).keys()
  for done, id in held {
    invariant every other_id: Text {
      if state.tickets.row(other_id) is some(other) and other.agent == some(agent_id) {
        held[done..].has(other_id) or may_keep(state, agent_id, other)
      }
    }

    ticket = state.tickets.get(id) else panic("the index has it")
    if not state.speaks(agent_id, ticket.terms.language) or state.is_stranded(ticket) {
      state.tickets.put(id, Ticket { ..ticket, agent: none })
    }
  }
}

spec fn may_keep(state: State, agent_id: Str, ticket: Ticket) -> Bool {
  state.agents.row(agent_id) is some(agent)
    and agent.languages.has(ticket.terms.language)
    and (agent.is_on_duty or ticket.status is :awaiting_customer)
}

spec fn is_same_or_recalled(earlier: Ticket?, later: Ticket?) -> Bool {
  later == earlier or (earlier is some(ticket) and later == some(Ticket { ..ticket, agent: none }))
}

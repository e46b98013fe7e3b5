// Which ticket an agent gets next.
import ./calendar { BusinessTime }
import ./skills { Agent }
import ./state { State }
import ./ticket { Ticket }

pub type Refusal = not_an_agent | off_duty | no_room

// Gives an agent their next ticket, and returns its id, or none if no ticket is eligible.
pub fn assign_next(edit state: State, agent_id: Str, now: BusinessTime) -> Text? {
  agent = state.agents.get(agent_id) else fail Refusal.not_an_agent
  if not agent.is_on_duty { fail Refusal.off_duty }
  if state.open_tickets_of(agent_id) >= agent.capacity { fail Refusal.no_room }

  id = try most_urgent(state, agent, now)
  ticket = state.tickets.get(id) else panic("it was just found")
  state.tickets.put(id, Ticket { ..ticket, agent: agent_id })
  id
}

data Candidate { ms_left: Int, id: Text }

// Returns the eligible ticket with the least time left. A tie goes to the oldest, whose id is
// lowest.
fn most_urgent(state: State, agent: Agent, now: BusinessTime) -> Text? {
  var best: Candidate? = none
  for language in agent.languages {
    for topic, _ in agent.skills {
      for row in state.tickets.all_with_key(it => it.queue, (language, topic)) {
        (id, ticket) = (row.key(), row.value())
        ms_left = ticket.ms_left(now)
        if best is some(other) and (other.ms_left, other.id) <= (ms_left, id) { continue }
        if state.qualifies(agent, ticket, now) { best = Candidate { ms_left, id } }
      }
    }
  }

  best?.id
}

// Puts back in the queue each ticket that an agent may no longer hold, because they've lost its
// language or aren't an agent any more.
pub fn recall_tickets(edit state: State, agent_id: Str) {
  for id in state.tickets.all_with_key(it => it.agent, agent_id).keys() {
    ticket = state.tickets.get(id) else panic("the index has it")
    if not state.speaks(agent_id, ticket.terms.language) {
      state.tickets.put(id, Ticket { ..ticket, agent: none })
    }
  }
}

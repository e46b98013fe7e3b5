// What `State.rules` asks of each change. These look only at the rows that changed.
import ./message { MessageKind }
import ./skills { Agent }
import ./state { State }
import ./ticket { Needs, Terms, Ticket }
import ./transfer_history { last_min_grade }

const max_topics = 200
const max_languages = 50
const max_tiers = 50
const max_agents = 2_000
const max_open_tickets_each = 200
const max_tickets_each = 10_000

pub fn catalog_fits(after: State) -> Bool {
  after.topics.size() <= max_topics
    and after.languages.size() <= max_languages
    and after.tiers.size() <= max_tiers
}

pub fn agents_fit(after: State) -> Bool { after.agents.size() <= max_agents }

pub fn tickets_fit(before: State, after: State) -> Bool {
  after.tickets.all_new_values(
    before.tickets,
    ticket => ticket.terms.customer,
    id => {
      after.tickets.count_by(it => it.open, id) <= max_open_tickets_each
        and after.tickets.count_by(it => it.customer, id) <= max_tickets_each
    },
  )
}

pub fn catalog_stays(before: State, after: State) -> Bool {
  after.topics.all_changes(before.topics, (_, _, _) => false)
    and after.languages.all_changes(before.languages, (_, _, _) => false)
    and after.tiers.all_changes(before.tiers, (_, _, _) => false)
}

pub fn only_own_duty(before: State, after: State, user_id: Str) -> Bool {
  after.agents.all_changes(before.agents, (id, old_row, new_row) => {
    id == user_id
      and old_row is some(earlier)
      and new_row is some(later)
      and later == Agent { ..earlier, is_on_duty: later.is_on_duty }
  })
}

pub fn tiers_stay(before: State, after: State) -> Bool {
  after.tiers.all_changes(before.tiers, (_, _, new_row) => new_row is not none)
}

pub fn past_stays(before: State, after: State, now: Moment) -> Bool {
  after.calendar == before.calendar or after.clock == before.clock.advanced(before.calendar, now)
}

pub fn follows_calendar(before: State, after: State, now: Moment) -> Bool {
  after.clock == before.clock or after.clock == before.clock.advanced(before.calendar, now)
}

// All of a ticket's terms stay, other than its needs.
pub fn promises_stay(before: State, after: State) -> Bool {
  after.tickets.all_changes(before.tickets, (_, old_row, new_row) => {
    earlier = old_row else return true
    later = new_row else return false
    Terms { topic, language, min_grade, .. } = later.terms
    later.terms == Terms { ..earlier.terms, topic, language, min_grade }
  })
}

// A ticket is timed against the desk's clock, so that has to be up to date, unless the ticket only
// loses its agent or is transferred.
pub fn clocks_stay(before: State, after: State, now: Moment) -> Bool {
  reading = after.clock.reading
  after.tickets.all_changes(before.tickets, (_, old_row, new_row) => {
    if old_row is some(earlier)
        and new_row is some(later)
        and later == Ticket { ..earlier, terms: later.terms, agent: none } {
      return true
    }

    after.clock.read_at == some(now)
      and new_row?.used_ms(reading) == some(old_row?.used_ms(reading) else 0)
  })
}

pub fn opens_as_offered(before: State, after: State, user_id: Str) -> Bool {
  after.tickets.all_changes(before.tickets, (_, old_row, new_row) => {
    if old_row is not none { return true }

    new_row is some(ticket)
      and ticket.is_queued()
      and ticket.terms.customer == user_id
      and ticket.terms.min_grade is :novice
      and before.topics.has(ticket.terms.topic)
      and before.languages.has(ticket.terms.language)
      and before.tiers.get(ticket.terms.tier) is some(tier)
      and tier.is_offered
      and ticket.terms.promised_hours == tier.hours
  })
}

pub fn waits_for_customer(before: State, after: State, user_id: Str) -> Bool {
  after.tickets.all_changes(before.tickets, (id, old_row, new_row) => {
    restarts = old_row?.status is some(:awaiting_customer) and new_row?.status is some(:running(_))
    not restarts
      or (old_row?.terms.customer == some(user_id)
        and added_message(before, after, id) == :from_customer)
  })
}

pub fn stops_for_question(before: State, after: State, user_id: Str) -> Bool {
  after.tickets.all_changes(before.tickets, (id, old_row, new_row) => {
    stops = new_row?.status is some(:awaiting_customer) and old_row?.status != new_row?.status
    not stops or (old_row?.agent == some(user_id) and added_message(before, after, id) == :question)
  })
}

pub fn closes_with_reply(before: State, after: State, user_id: Str) -> Bool {
  after.tickets.all_changes(before.tickets, (id, old_row, new_row) => {
    new_row?.status is not some(:replied)
      or (old_row?.agent == some(user_id) and added_message(before, after, id) == :reply)
  })
}

// Returns the kind of the message that the change added to a ticket, if it added one.
fn added_message(before: State, after: State, id: Str) -> MessageKind? {
  after.message_kind(id, before.messages.count_under(id))
}

// The rules above ask for a message where a status changes, and this one asks the reverse.
pub fn messages_take_effect(before: State, after: State, user_id: Str) -> Bool {
  after.messages.all_changes(before.messages, ((id, position), _, _) => {
    kind = after.message_kind(id, position) else return false
    ticket = after.tickets.get(id) else return false
    is_agent = before.tickets.get(id)?.agent == some(user_id)
    match kind {
      :from_customer => ticket.terms.customer == user_id and ticket.status is :running(_)
      :question => is_agent and ticket.status is :awaiting_customer
      :reply => is_agent and ticket.status is :replied
    }
  })
}

pub fn needs_recorded(before: State, after: State) -> Bool {
  after.tickets.all_changes(before.tickets, (id, old_row, new_row) => {
    earlier = old_row else return true
    key = (id, before.transfers.count_under(id))
    new_row?.terms == some(earlier.terms)
      or (after.transfers.has(key) and not before.transfers.has(key))
  })
}

// The rule above asks for a record where the needs change, and this one asks the reverse.
pub fn transfers_take_effect(before: State, after: State, user_id: Str, now: Moment) -> Bool {
  after.transfers.all_changes(before.transfers, ((id, _), _, new_row) => {
    record = new_row else return false
    earlier = before.tickets.get(id) else return false
    later = after.tickets.get(id) else return false
    record.author == user_id
      and record.at == now
      and has_needs(earlier.terms, record.before)
      and has_needs(later.terms, record.after)
      and later == Ticket { ..earlier, terms: later.terms, agent: none }
      and after.clock == before.clock
  })
}

// This doesn't call `Ticket.needs`, or a mistake there would change the rule too.
fn has_needs(terms: Terms, needs: Needs) -> Bool {
  terms.topic == needs.topic
    and terms.language == needs.language
    and terms.min_grade == needs.min_grade
}

pub fn transfers_own(before: State, after: State, user_id: Str) -> Bool {
  after.transfers.all_changes(before.transfers, ((id, _), _, _) => {
    before.tickets.get(id)?.agent == some(user_id)
  })
}

pub fn min_grades_stay_up(before: State, after: State) -> Bool {
  after.tickets.all_changes(before.tickets, (id, old_row, new_row) => {
    earlier = old_row else return true
    terms = new_row?.terms else return true
    terms.min_grade.rank >= last_min_grade(before, id, earlier, terms.topic).rank
  })
}

pub fn withdraws_own(before: State, after: State, user_id: Str) -> Bool {
  after.tickets.all_changes(before.tickets, (_, old_row, new_row) => {
    new_row?.status is not some(:withdrawn) or old_row?.terms.customer == some(user_id)
  })
}

pub fn releases_own(before: State, after: State, user_id: Str) -> Bool {
  after.tickets.all_changes(before.tickets, (_, old_row, new_row) => {
    holder = old_row?.agent else return true
    ticket = new_row else return true
    is_released = ticket.is_open() and ticket.agent is none
    not is_released or holder == user_id or must_go(after, Ticket { ..ticket, agent: holder })
  })
}

// Returns whether other rules forbid the ticket to stay with its agent.
fn must_go(state: State, ticket: Ticket) -> Bool {
  state.is_stranded(ticket) or not is_understood(state, ticket)
}

pub fn tickets_understood(before: State, after: State) -> Bool {
  after.tickets.all_changes(before.tickets, (_, old_row, new_row) => {
    ticket = new_row else return true
    is_same_pair = old_row?.agent == ticket.agent and old_row?.terms == some(ticket.terms)
    is_same_pair or is_understood(after, ticket)
  })
}

pub fn agents_still_speak(before: State, after: State) -> Bool {
  after.agents.all_changes(before.agents, (id, old_row, new_row) => {
    old_row?.languages == new_row?.languages
      or after.tickets
        .all_with_key(it => it.agent, id)
        .values()
        .all(held => is_understood(after, held))
  })
}

fn is_understood(state: State, ticket: Ticket) -> Bool {
  if ticket.agent is some(id) { state.speaks(id, ticket.terms.language) } else { true }
}

pub fn tickets_attended(before: State, after: State) -> Bool {
  after.tickets.all_changes(before.tickets, (_, _, new_row) => {
    ticket = new_row else return true
    not after.is_stranded(ticket)
  })
}

pub fn agents_strand_none(before: State, after: State) -> Bool {
  after.agents.all_changes(before.agents, (id, _, _) => {
    after.tickets.all_with_key(it => it.agent, id).values().all(held => not after.is_stranded(held))
  })
}

// A change of duty leaves the desk's clock alone, and all that it may do to a ticket is to release
// one that this agent can't keep.
pub fn duty_only_releases(before: State, after: State) -> Bool {
  after.agents.all_changes(before.agents, (id, old_row, new_row) => {
    earlier = old_row else return true
    later = new_row else return true
    if later.is_on_duty == earlier.is_on_duty { return true }

    after.clock == before.clock
      and after.tickets.all_changes(before.tickets, (_, old_ticket, new_ticket) => {
        old_ticket is some(ticket)
          and ticket.agent == some(id)
          and new_ticket == some(Ticket { ..ticket, agent: none })
          and must_go(after, ticket)
      })
  })
}

// This doesn't go by `State.required_grade`, or a mistake there would change the rule too.
pub fn meets_min_grade(before: State, after: State) -> Bool {
  after.tickets.all_changes(before.tickets, (_, old_row, new_row) => {
    ticket = new_row else return true
    id = ticket.agent else return true
    if old_row?.agent == some(id) { return true }

    after.agents.get(id) is some(agent)
      and agent.skills.get(ticket.terms.topic) is some(grade)
      and grade.rank >= ticket.terms.min_grade.rank
  })
}

// An agent only gets a ticket by asking for it themselves.
pub fn assigns_fairly(before: State, after: State, user_id: Str) -> Bool {
  after.tickets.all_changes(before.tickets, (_, old_row, new_row) => {
    id = new_row?.agent else return true
    ticket = old_row else return false
    if ticket.agent == some(id) { return true }

    agent = after.agents.get(id) else return false
    ticket.is_queued()
      and id == user_id
      and agent.is_on_duty
      and after.open_tickets_of(id) <= agent.capacity
      and after.qualifies(agent, ticket, after.clock.reading)
  })
}

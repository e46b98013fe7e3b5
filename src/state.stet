// The stored data, and the rules that every change to it has to follow.
import json { Json }
import server/private_rows { Private }
import server/saved_state { Tx }
import server/store
import ./calendar { BusinessTime, Calendar, DeskClock }
import ./skills { Agent, Code, Grade, Schedule }
import ./ticket { Hours, Ticket }

// Members' roles. Everyone else has role 0.
pub const supervisor_role = 1
pub const admin_role = 2

const max_topics = 200
const max_languages = 50
const max_tiers = 50
const max_agents = 2_000
const max_open_tickets_each = 200
const max_tickets_each = 10_000

// A topic or a language that new tickets may have. Its key is all there is to it.
pub data Offered {}

// A tier that's withdrawn stays in its table, since its tickets still widen by its schedule.
pub data Tier { hours: Hours, widening: Schedule, is_offered: Bool }

pub data TicketIndexes {
  customer: store.Index<Text>,
  open: store.Index<Text>,  // by customer
  agent: store.Index<Text>,
  queue: store.Index<(Text, Text)>,  // by language and topic
}

pub TicketIndexes is store.Indexes<Text, Ticket> {
  fn add_keys(edit self, _id: Text, ticket: Ticket) {
    @customer.add(ticket.terms.customer)
    if ticket.is_open() { @open.add(ticket.terms.customer) }
    if ticket.agent is some(agent) { @agent.add(agent) }
    if ticket.is_queued() { @queue.add((ticket.terms.language, ticket.terms.topic)) }
  }
}

pub type MessageText = Text
  where not it.is_blank() and it.size <= 10_000, "must have 1 to 10,000 bytes, and not be blank"

pub type MessageKind = from_customer | question | reply
pub MessageKind is Json

pub data Message { kind: MessageKind, author: Text, at: Moment, text: MessageText }

pub type State {
  pub topics: store.Table<Text, Offered> = store.Table(),
  pub languages: store.Table<Text, Offered> = store.Table(),
  pub tiers: store.Table<Text, Tier> = store.Table(),
  pub calendar: Calendar = Calendar.standard(),
  pub readonly clock: DeskClock = DeskClock {},
  pub agents: store.Table<Text, Agent> = store.Table(),  // by member id
  pub tickets: store.Table<Text, Ticket, store.InMemory, TicketIndexes> = store.Table(),

  // By ticket and position. A row's owner is its ticket, and only access.stet can look inside it.
  pub messages: store.Table<(Text, Int), Private<Message>> = store.Table(),
}

pub State is store.Tables

pub const database = saved_state.Database<State>.new()

// Returns what the desk's clock shows, for a read.
pub fn State.business_time(self, now: Moment) -> BusinessTime {
  @clock.advanced(@calendar, now).reading
}

// The same for a change, which also saves the reading, so that no later one can be lower.
pub fn State.advance_clock(edit self, now: Moment) -> BusinessTime {
  @clock = @clock.advanced(@calendar, now)
  @clock.reading
}

// Returns none unless a new ticket may have this tier.
pub fn State.hours_offered(self, name: Str) -> Hours? {
  tier = try @tiers.get(name)
  if tier.is_offered { tier.hours } else { none }
}

// Returns the lowest grade that may take the ticket, by its tier's schedule as that is now.
pub fn State.required_grade(self, ticket: Ticket, now: BusinessTime) -> Grade {
  tier = @tiers.get(ticket.terms.tier) else panic("a tier is never removed")
  skills.required_grade(tier.widening, ticket.minutes_used(now))
}

// Returns whether the agent has the ticket's language, and a high enough grade in its topic.
pub fn State.qualifies(self, agent: Agent, ticket: Ticket, now: BusinessTime) -> Bool {
  agent.languages.has(ticket.terms.language)
    and agent.skills.get(ticket.terms.topic) is some(grade)
    and grade.rank >= @required_grade(ticket, now).rank
}

pub fn State.speaks(self, agent_id: Str, language: Code) -> Bool {
  @agents.get(agent_id) is some(agent) and agent.languages.has(language)
}

pub fn State.open_tickets_of(self, agent_id: Str) -> Int {
  @tickets.count_by(it => it.agent, agent_id)
}

pub fn State.add_message(
  edit self,
  tx: Tx,
  ticket_id: Str,
  kind: MessageKind,
  take text: MessageText,
) {
  message = Message { kind, author: tx.user_id, at: tx.now, text }
  @messages.insert((ticket_id, @messages.count_under(ticket_id)), Private(ticket_id, message))
}

pub State is saved_state.Stored {
  keeps_members = true

  // If one of these is broken, nothing is saved. A rule with a message is one that a request may
  // break, and gets 409. The others get 500, since only a bug could break them.
  fn rules(before: State, after: State, edit tx: Tx) {
    // A new table won't compile until it's listed here.
    State {
      topics: _,
      languages: _,
      tiers: _,
      calendar: _,
      clock: _,
      agents: _,
      tickets: _,
      messages: _,
    } = after

    check_catalog(before, after, edit tx)
    check_calendar(before, after, edit tx)
    check_agents(before, after, edit tx)
    check_tickets(before, after, edit tx)
    check_assignments(before, after, edit tx)
    check_quotas(before, after, edit tx)
  }
}

fn check_catalog(before: State, after: State, edit tx: Tx) {
  is_unchanged = after.topics.all_changes(before.topics, (_, _, _) => false)
    and after.languages.all_changes(before.languages, (_, _, _) => false)
    and after.tiers.all_changes(before.tiers, (_, _, _) => false)
  tx.guard_rule("only supervisors change the catalog", is_unchanged or tx.role >= supervisor_role)

  is_small = after.topics.size() <= max_topics
    and after.languages.size() <= max_languages
    and after.tiers.size() <= max_tiers
  tx.guard_rule("the catalog is bounded", is_small, message: "The catalog is full.")

  tiers_stay = after.tiers.all_changes(before.tiers, (_, _, tier) => tier is not none)
  tx.guard_rule("a tier is never removed", tiers_stay)
}

fn check_calendar(before: State, after: State, edit tx: Tx) {
  is_unchanged = after.calendar == before.calendar
  tx.guard_rule("only supervisors change the calendar", is_unchanged or tx.role >= supervisor_role)

  is_counted = is_unchanged or after.clock == before.clock.advanced(before.calendar, tx.now)
  tx.guard_rule("a calendar applies only from when it's set", is_counted)
  tx.guard_rule("the desk's clock never goes back", after.clock.reading >= before.clock.reading)
}

fn check_agents(before: State, after: State, edit tx: Tx) {
  only_own_duty = after.agents.all_changes(before.agents, (id, was, now) => {
    id == tx.user_id
      and was is some(earlier)
      and now is some(later)
      and later == Agent { ..earlier, is_on_duty: later.is_on_duty }
  })

  tx.guard_rule("an agent changes only their own duty", only_own_duty or tx.role >= supervisor_role)

  is_small = after.agents.size() <= max_agents
  tx.guard_rule("the agents are bounded", is_small, message: "There are too many agents.")
}

fn check_tickets(before: State, after: State, edit tx: Tx) {
  now = after.clock.reading
  terms_stay = after.tickets.all_changes(before.tickets, (_, was, is_now) => {
    was is none or is_now?.terms == was?.terms
  })

  tx.guard_rule("a ticket is never removed, and its terms never change", terms_stay)

  clock_stays = after.tickets.all_changes(before.tickets, (_, was, is_now) => {
    after.clock.read_at == some(tx.now) and is_now?.used_ms(now) == some(was?.used_ms(now) else 0)
  })

  tx.guard_rule("a ticket's clock starts at 0, and no change moves it", clock_stays)

  only_open = after.tickets.all_old_rows(before.tickets, ticket => ticket.is_open())
  tx.guard_rule("a closed ticket never changes", only_open)

  waits_for_customer = after.tickets.all_changes(before.tickets, (_, was, is_now) => {
    restarts = was?.status is some(:awaiting_customer) and is_now?.status is some(:running(_))
    not restarts or was?.terms.customer == some(tx.user_id)
  })

  tx.guard_rule("only the customer starts a stopped clock", waits_for_customer)

  messages_stay = after.messages.all_old_rows(before.messages, _ => false)
  tx.guard_rule("a message is never changed or removed", messages_stay)
}

fn check_assignments(before: State, after: State, edit tx: Tx) {
  // This can be broken by a change to a ticket, or by one to its agent.
  is_spoken = after.tickets.all_changes(before.tickets, (_, _, is_now) => {
    if is_now is some(ticket) { is_understood(after, ticket) } else { true }
  })
    and after.agents.all_changes(before.agents, (id, _, _) => {
      after.tickets
        .all_with_key(it => it.agent, id)
        .values()
        .all(held => is_understood(after, held))
    })

  tx.guard_rule("a ticket's agent speaks its language", is_spoken)

  is_fair = after.tickets.all_changes(before.tickets, (_, was, is_now) => {
    id = is_now?.agent else return true
    ticket = was else return false
    if ticket.agent == some(id) { return true }

    agent = after.agents.get(id) else return false
    ticket.is_queued()
      and id == tx.user_id
      and agent.is_on_duty
      and after.open_tickets_of(id) <= agent.capacity
      and after.qualifies(agent, ticket, after.clock.reading)
  })

  tx.guard_rule("a ticket goes from the queue to a qualified agent on duty with room", is_fair)
}

fn is_understood(state: State, ticket: Ticket) -> Bool {
  if ticket.agent is some(id) { state.speaks(id, ticket.terms.language) } else { true }
}

fn check_quotas(before: State, after: State, edit tx: Tx) {
  has_room = after.tickets.all_new_values(
    before.tickets,
    ticket => ticket.terms.customer,
    id => {
      after.tickets.count_by(it => it.open, id) <= max_open_tickets_each
        and after.tickets.count_by(it => it.customer, id) <= max_tickets_each
    },
  )
  tx.guard_rule("a customer's tickets are bounded", has_room, message: "You have too many tickets.")
}

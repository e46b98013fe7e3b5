// The stored data: its tables and indexes, and the simplest questions about it. The rules that
// every change has to follow are in state/rules.stet.
part state/messages, state/rules

import error
import server/private_rows { Private }
import server/saved_state { Tx }
import server/store
import ./calendar { BusinessTime, Calendar, DeskClock }
import ./changes
import ./message { Message, MessageKind, Messages, MessageText }
import ./roles { supervisor_role }
import ./routing
import ./skills { Agent, Code, Grade, Schedule }
import ./ticket { Hours, Terms, Ticket }
import ./transfer { Transfer }

// A topic or a language that new tickets may have. Its key is all there is to it.
pub data Offered {}

// A tier that's withdrawn stays in its table, since its tickets still widen by its schedule.
pub data Tier { hours: Hours, widening: Schedule, is_offered: Bool }

pub data TicketIndexes {
  customer: store.Index<Text>,
  open: store.Index<Text>,  // by customer
  agent: store.Index<Text>,
  running: store.Index<(Int, Text)>,  // by when it's due on the desk's clock, and id
  stopped: store.Index<(Int, Text)>,  // those that await their customers, by time left and id

  // These have the tickets that are in the queue.
  queue: store.Index<(Text, Text)>,   // by language and topic
  promise: store.Index<(Text, Int)>,  // by tier and promised hours

  // By queue, the rank of `min_grade`, promise, `started` and id.
  lane: store.Index<(Text, Text, Int, Text, Int, Int, Text)>,
}

pub TicketIndexes is store.Indexes<Text, Ticket> {
  fn add_keys(edit self, id: Text, ticket: Ticket) {
    @customer.add(ticket.terms.customer)
    if ticket.is_open() { @open.add(ticket.terms.customer) }
    if ticket.agent is some(agent) { @agent.add(agent) }
    if ticket.status is :running(_) { @running.add((ticket.ms_left(0), id)) }
    if ticket.status is :awaiting_customer { @stopped.add((ticket.ms_left(0), id)) }
    if ticket.is_queued() {
      Terms { language, topic, tier, promised_hours, min_grade, .. } = ticket.terms
      @queue.add((language, topic))
      @promise.add((tier, promised_hours))
      @lane.add((language, topic, min_grade.rank, tier, promised_hours, ticket.started(), id))
    }
  }
}

pub type State {
  pub topics: store.Table<Text, Offered> = store.Table(),
  pub languages: store.Table<Text, Offered> = store.Table(),
  pub tiers: store.Table<Text, Tier> = store.Table(),
  pub calendar: Calendar = Calendar.standard(),
  pub readonly clock: DeskClock = DeskClock {},
  pub agents: store.Table<Text, Agent> = store.Table(),  // by member id
  pub tickets: store.Table<Text, Ticket, store.InMemory, TicketIndexes> = store.Table(),

  // By ticket and position. A row's owner is its ticket, and only access.stet can look inside it.
  // Only `add_message` can add one.
  pub readonly messages: Messages = store.Table(),

  pub readonly bytes_sent: store.Table<Text, Size> = store.Table(),   // by customer
  pub transfers: store.Table<(Text, Int), Transfer> = store.Table(),  // by ticket and position
}

pub State is store.Tables

pub const database = saved_state.Database<State>.new()

// Returns what the desk's clock shows, for a read.
pub fn State.business_time(self, now: Moment) -> BusinessTime {
  claim result == @clock.reading + @calendar.count_open(@clock.read_at else now, now)

  @clock.advanced(@calendar, now).reading
}

// The same for a change, which also saves the reading, so that no later one can be lower.
pub fn State.advance_clock(edit self, now: Moment) -> BusinessTime {
  @clock = @clock.advanced(@calendar, now)
  @clock.reading
}

// Returns none unless a new ticket may have this tier.
pub fn State.hours_offered(self, name: Str) -> Hours? {
  tier = try @tiers.get(name)
  if tier.is_offered { tier.hours } else { none }
}

// Returns the lowest grade that may take the ticket, by its `min_grade` and by its tier's schedule
// as that is now.
pub fn State.required_grade(self, ticket: Ticket, now: BusinessTime) -> Grade {
  tier = @tiers.get(ticket.terms.tier) else panic("a tier is never removed")
  scheduled = skills.required_grade(tier.widening, ticket.minutes_used(now))
  if scheduled.rank >= ticket.terms.min_grade.rank { scheduled } else { ticket.terms.min_grade }
}

// Returns whether the agent has the ticket's language, and a high enough grade in its topic.
pub fn State.qualifies(self, agent: Agent, ticket: Ticket, now: BusinessTime) -> Bool {
  agent.languages.has(ticket.terms.language)
    and agent.skills.get(ticket.terms.topic) is some(grade)
    and grade.rank >= @required_grade(ticket, now).rank
}

pub fn State.speaks(self, agent_id: Str, language: Code) -> Bool {
  claim result == (@agents.row(agent_id) is some(row) and row.languages.any(it => it == language))

  @agents.get(agent_id) is some(agent) and agent.languages.has(language)
}

// Returns whether the ticket's clock is running while it's with someone who isn't on duty.
pub fn State.is_stranded(self, ticket: Ticket) -> Bool {
  claim result
    == (ticket.status is :running(_)
      and ticket.agent is some(id)
      and @agents.row(id)?.is_on_duty != some(true))

  holder = ticket.agent else return false
  ticket.status is :running(_) and @agents.get(holder)?.is_on_duty != some(true)
}

pub fn State.open_tickets_of(self, agent_id: Str) -> Int {
  // It counts just the tickets that they hold, including those that await their customers.
  spec held = @tickets.rows_with(it => it.agent, agent_id)
  claim result == min(held.size(), 1 << 50)
  claim every id: Text { held.has(id) == (@tickets.row(id)?.agent == some(agent_id)) }

  @tickets.count_by(it => it.agent, agent_id)
}

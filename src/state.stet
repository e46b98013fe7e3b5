// The stored data, and the rules that every change to it has to follow.
part state/messages

import error
import server/private_rows { Private }
import server/saved_state { Tx }
import server/store
import ./calendar { BusinessTime, Calendar, DeskClock }
import ./changes
import ./message { Message, MessageKind, Messages, MessageText }
import ./routing
import ./skills { Agent, Code, Grade, Schedule }
import ./ticket { Hours, Terms, Ticket }
import ./transfer { Transfer }

// Members' roles. Everyone else has role 0. admins.stet raises admins to rank them.
pub const supervisor_role = 1
pub const admin_role = 2

// A topic or a language that new tickets may have. Its key is all there is to it.
pub data Offered {}

// A tier that's withdrawn stays in its table, since its tickets still widen by its schedule.
pub data Tier { hours: Hours, widening: Schedule, is_offered: Bool }

pub data TicketIndexes {
  customer: store.Index<Text>,
  open: store.Index<Text>,  // by customer
  agent: store.Index<Text>,
  running: store.Index<(Int, Text)>,  // by when it's due on the desk's clock, and id
  stopped: store.Index<(Int, Text)>,  // those that await their customers, by time left and id

  // These have the tickets that are in the queue.
  queue: store.Index<(Text, Text)>,   // by language and topic
  promise: store.Index<(Text, Int)>,  // by tier and promised hours

  // By queue, the rank of `min_grade`, promise, `started` and id.
  lane: store.Index<(Text, Text, Int, Text, Int, Int, Text)>,
}

pub TicketIndexes is store.Indexes<Text, Ticket> {
  fn add_keys(edit self, id: Text, ticket: Ticket) {
    @customer.add(ticket.terms.customer)
    if ticket.is_open() { @open.add(ticket.terms.customer) }
    if ticket.agent is some(agent) { @agent.add(agent) }
    if ticket.status is :running(_) { @running.add((ticket.ms_left(0), id)) }
    if ticket.status is :awaiting_customer { @stopped.add((ticket.ms_left(0), id)) }
    if ticket.is_queued() {
      Terms { language, topic, tier, promised_hours, min_grade, .. } = ticket.terms
      @queue.add((language, topic))
      @promise.add((tier, promised_hours))
      @lane.add((language, topic, min_grade.rank, tier, promised_hours, ticket.started(), id))
    }
  }
}

pub type State {
  pub topics: store.Table<Text, Offered> = store.Table(),
  pub languages: store.Table<Text, Offered> = store.Table(),
  pub tiers: store.Table<Text, Tier> = store.Table(),
  pub calendar: Calendar = Calendar.standard(),
  pub readonly clock: DeskClock = DeskClock {},
  pub agents: store.Table<Text, Agent> = store.Table(),  // by member id
  pub tickets: store.Table<Text, Ticket, store.InMemory, TicketIndexes> = store.Table(),

  // By ticket and position. A row's owner is its ticket, and only access.stet can look inside it.
  // Only `add_message` can add one.
  pub readonly messages: Messages = store.Table(),

  pub readonly bytes_sent: store.Table<Text, Size> = store.Table(),   // by customer
  pub transfers: store.Table<(Text, Int), Transfer> = store.Table(),  // by ticket and position
}

pub State is store.Tables

pub const database = saved_state.Database<State>.new()

// Returns what the desk's clock shows, for a read.
pub fn State.business_time(self, now: Moment) -> BusinessTime {
  claim result == @clock.reading + @calendar.count_open(@clock.read_at else now, now)

  @clock.advanced(@calendar, now).reading
}

// The same for a change, which also saves the reading, so that no later one can be lower.
pub fn State.advance_clock(edit self, now: Moment) -> BusinessTime {
  @clock = @clock.advanced(@calendar, now)
  @clock.reading
}

// Returns none unless a new ticket may have this tier.
pub fn State.hours_offered(self, name: Str) -> Hours? {
  tier = try @tiers.get(name)
  if tier.is_offered { tier.hours } else { none }
}

// Returns the lowest grade that may take the ticket, by its `min_grade` and by its tier's schedule
// as that is now.
pub fn State.required_grade(self, ticket: Ticket, now: BusinessTime) -> Grade {
  tier = @tiers.get(ticket.terms.tier) else panic("a tier is never removed")
  scheduled = skills.required_grade(tier.widening, ticket.minutes_used(now))
  if scheduled.rank >= ticket.terms.min_grade.rank { scheduled } else { ticket.terms.min_grade }
}

// Returns whether the agent has the ticket's language, and a high enough grade in its topic.
pub fn State.qualifies(self, agent: Agent, ticket: Ticket, now: BusinessTime) -> Bool {
  agent.languages.has(ticket.terms.language)
    and agent.skills.get(ticket.terms.topic) is some(grade)
    and grade.rank >= @required_grade(ticket, now).rank
}

pub fn State.speaks(self, agent_id: Str, language: Code) -> Bool {
  claim result == (@agents.row(agent_id) is some(row) and row.languages.any(it => it == language))

  @agents.get(agent_id) is some(agent) and agent.languages.has(language)
}

// Returns whether the ticket's clock is running while it's with someone who isn't on duty.
pub fn State.is_stranded(self, ticket: Ticket) -> Bool {
  claim result
    == (ticket.status is :running(_)
      and ticket.agent is some(id)
      and @agents.row(id)?.is_on_duty != some(true))

  holder = ticket.agent else return false
  ticket.status is :running(_) and @agents.get(holder)?.is_on_duty != some(true)
}

pub fn State.open_tickets_of(self, agent_id: Str) -> Int {
  // It counts just the tickets that they hold, including those that await their customers.
  spec held = @tickets.rows_with(it => it.agent, agent_id)
  claim result == min(held.size(), 1 << 50)
  claim every id: Text { held.has(id) == (@tickets.row(id)?.agent == some(agent_id)) }

  @tickets.count_by(it => it.agent, agent_id)
}

pub State is saved_state.Stored {
  keeps_members = true

  // If one of these is broken, nothing is saved. A rule with a message is one that a request may
  // break, and gets 409. The others get 500, since only a bug could break them.
  fn rules(before: State, after: State, edit tx: Tx) {
    // A new table won't compile until it's listed here.
    State {
      topics: _,
      languages: _,
      tiers: _,
      calendar: _,
      clock: _,
      agents: _,
      tickets: _,
      messages: _,
      bytes_sent: _,
      transfers: _,
    } = after

    is_supervisor = tx.role >= supervisor_role
    tx.guard_rule(
      "only supervisors change the catalog",
      is_supervisor or changes.catalog_stays(before, after),
    )
    tx.guard_rule(
      "only supervisors change the calendar",
      is_supervisor or after.calendar == before.calendar,
    )
    tx.guard_rule(
      "an agent changes only their own duty",
      is_supervisor or changes.only_own_duty(before, after, tx.user_id),
    )

    tx.guard_rule(
      "the catalog is bounded",
      changes.catalog_fits(after),
      message: "The catalog is full.",
    )
    tx.guard_rule(
      "the agents are bounded",
      changes.agents_fit(after),
      message: "There are too many agents.",
    )
    tx.guard_rule(
      "a customer's tickets are bounded",
      changes.tickets_fit(before, after),
      message: "You have too many tickets.",
    )

    // No route can break the rest, which is proved as well as checked.
    tiers_stay = tx.keeps_rule("a tier is never removed", changes.tiers_stay(before, after))
    proved require tiers_stay

    past_stays = tx.keeps_rule(
      "a calendar applies only from when it's set",
      changes.past_stays(before, after, tx.now),
    )
    proved require past_stays

    goes_forward =
      tx.keeps_rule("the desk's clock never goes back", after.clock.reading >= before.clock.reading)
    proved require goes_forward

    follows_calendar = tx.keeps_rule(
      "the desk's clock moves only by the business time that has passed",
      changes.follows_calendar(before, after, tx.now),
    )
    proved require follows_calendar

    promises_stay = tx.keeps_rule(
      "a ticket is never removed, and its promise never changes",
      changes.promises_stay(before, after),
    )
    proved require promises_stay

    clocks_stay = tx.keeps_rule(
      "a ticket's clock starts at 0, and no change moves it",
      changes.clocks_stay(before, after, tx.now),
    )
    proved require clocks_stay

    opens_as_offered = tx.keeps_rule(
      "a new ticket is its sender's, is in the queue, and has what's offered",
      changes.opens_as_offered(before, after, tx.user_id),
    )
    proved require opens_as_offered

    closed_stay = tx.keeps_rule(
      "a closed ticket never changes",
      after.tickets.all_old_rows(before.tickets, ticket => ticket.is_open()),
    )
    proved require closed_stay

    waits_for_customer = tx.keeps_rule(
      "only its customer's message starts a stopped clock",
      changes.waits_for_customer(before, after, tx.user_id),
    )
    proved require waits_for_customer

    stops_for_question = tx.keeps_rule(
      "only its agent's question stops a ticket's clock",
      changes.stops_for_question(before, after, tx.user_id),
    )
    proved require stops_for_question

    closes_with_reply = tx.keeps_rule(
      "only its agent's reply closes a ticket as replied",
      changes.closes_with_reply(before, after, tx.user_id),
    )
    proved require closes_with_reply

    may_withdraw = tx.keeps_rule(
      "only its customer or a supervisor withdraws a ticket",
      is_supervisor or changes.withdraws_own(before, after, tx.user_id),
    )
    proved require may_withdraw

    may_release = tx.keeps_rule(
      "only its agent or a supervisor releases a ticket that the agent may keep",
      is_supervisor or changes.releases_own(before, after, tx.user_id),
    )
    proved require may_release

    messages_stay = tx.keeps_rule(
      "a message is never changed or removed",
      after.messages.all_old_rows(before.messages, _ => false),
    )
    proved require messages_stay

    messages_take_effect = tx.keeps_rule(
      "a question stops the clock, an answer starts it, and a reply closes the ticket",
      changes.messages_take_effect(before, after, tx.user_id),
    )
    proved require messages_take_effect

    transfers_stay = tx.keeps_rule(
      "a transfer's record is never changed or removed",
      after.transfers.all_old_rows(before.transfers, _ => false),
    )
    proved require transfers_stay

    is_recorded = tx.keeps_rule(
      "only a recorded transfer changes what a ticket needs",
      changes.needs_recorded(before, after),
    )
    proved require is_recorded

    transfers_take_effect = tx.keeps_rule(
      "a transfer is as its record says, takes the ticket from its agent, and moves no clock",
      changes.transfers_take_effect(before, after, tx.user_id, tx.now),
    )
    proved require transfers_take_effect

    may_transfer = tx.keeps_rule(
      "only its agent or a supervisor transfers a ticket",
      is_supervisor or changes.transfers_own(before, after, tx.user_id),
    )
    proved require may_transfer

    may_lower = tx.keeps_rule(
      "only a supervisor makes a min_grade lower than it last was in its topic",
      is_supervisor or changes.min_grades_stay_up(before, after),
    )
    proved require may_lower

    is_understood = tx.keeps_rule(
      "a ticket's agent speaks its language",
      changes.tickets_understood(before, after),
    )
    proved require is_understood

    still_speaks = tx.keeps_rule(
      "an agent keeps no ticket in a language that they've lost",
      changes.agents_still_speak(before, after),
    )
    proved require still_speaks

    meets_min_grade = tx.keeps_rule(
      "no ticket is given to an agent below its min_grade",
      changes.meets_min_grade(before, after),
    )
    proved require meets_min_grade

    is_fair = tx.keeps_rule(
      "a ticket goes from the queue to a qualified agent on duty with room",
      changes.assigns_fairly(before, after, tx.user_id),
    )
    proved require is_fair

    is_attended =
      tx.keeps_rule("a running ticket's agent is on duty", changes.tickets_attended(before, after))
    proved require is_attended

    strands_none = tx.keeps_rule(
      "an agent who is off duty keeps no running ticket",
      changes.agents_strand_none(before, after),
    )
    proved require strands_none

    only_releases = tx.keeps_rule(
      "a change of duty moves no clock, and takes only the leaver's running tickets",
      changes.duty_only_releases(before, after),
    )
    proved require only_releases

    // This is only proved, since checking it would mean searching the queues a second time.
    if not tx.skips_proof {
      proved require routing.assigns_most_urgent(before, after)
    }
  }
}

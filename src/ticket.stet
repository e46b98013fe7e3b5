// A ticket and its clock. Every `now` here is a reading of the desk's clock.
import json { Json }
import ./calendar { BusinessTime, ms_per_minute }
import ./skills { Code, Grade }

pub type Hours = Int where 1 <= it <= 10_000

// What a ticket asks of its agent.
pub data Needs is Json { topic: Code, language: Code, min_grade: Grade }

// What the customer needs and was promised. A transfer changes the needs, and the rest is for good.
pub data Terms {
  customer: Text,
  topic: Code,
  language: Code,
  tier: Code,
  promised_hours: Hours,
  opened_at: Moment,
  min_grade: Grade = :novice,  // It never widens below this.
}

// The clock runs only in the first of these. The last two are closed, which is final.
pub type Status = running(since: BusinessTime) | awaiting_customer | replied | withdrawn

pub data Ticket {
  terms: Terms,
  status: Status,
  counted: BusinessTime = 0,  // the time used before the clock last started or stopped
  agent: Text? = none,
} where agent is none or status is :running(_) | :awaiting_customer

pub fn Ticket.new(take terms: Terms, now: BusinessTime) -> Ticket {
  claim result.is_queued() and result.used_ms(now) == 0
  claim result.minutes_left(now) == result.terms.promised_hours * 60

  Ticket { terms, status: :running(now) }
}

pub fn Ticket.is_open(self) -> Bool {
  claim result == (@status is not :replied | :withdrawn)

  @status is :running(_) | :awaiting_customer
}

// Returns whether the ticket is waiting for an agent to take it.
pub fn Ticket.is_queued(self) -> Bool { @agent is none and @status is :running(_) }

// Parts of a minute are kept, or stopping the clock often would keep it from ever moving.
pub fn Ticket.used_ms(self, now: BusinessTime) -> Int {
  if @status is :running(since) { @counted + now - since } else { @counted }
}

// When a running clock would have started, had it never stopped. Unlike the time used, this stays
// the same as time passes, so an index can hold it.
pub fn Ticket.started(self) -> Int { -@used_ms(0) }

pub fn Ticket.ms_left(self, now: BusinessTime) -> Int {
  @terms.promised_hours * 60 * ms_per_minute - @used_ms(now)
}

// What the ticket's clock shows, which is whole business minutes.
pub fn Ticket.minutes_used(self, now: BusinessTime) -> Int {
  claim result * 60_000 <= @used_ms(now) < (result + 1) * 60_000

  @used_ms(now).floor_div(ms_per_minute)
}

// This is negative once the promise has been broken.
pub fn Ticket.minutes_left(self, now: BusinessTime) -> Int {
  @terms.promised_hours * 60 - @minutes_used(now)
}

pub fn Ticket.is_late(self, now: BusinessTime) -> Bool {
  claim result == (@used_ms(now) >= @terms.promised_hours * 3_600_000 + 60_000)

  @minutes_left(now) < 0
}

pub type Event = asked | customer_wrote | released | replied | withdrawn

// Returns the ticket after an event, or none if it's closed.
pub fn Ticket.after(self, event: Event, now: BusinessTime) -> Ticket? {
  claim (result is none) == not @is_open()
  claim if result is some(next) { next.terms == @terms and next.used_ms(now) == @used_ms(now) }
  claim if result is some(next) {
    match event {
      :asked => next.status is :awaiting_customer and next.agent == @agent
      :customer_wrote => next.status is :running(_) and next.agent == @agent
      :released => next.status == @status and next.agent is none
      :replied => next.status is :replied
      :withdrawn => next.status is :withdrawn
    }
  }

  if not @is_open() { return none }
  match event {
    :asked => Ticket { ..self, status: :awaiting_customer, counted: @used_ms(now) }
    :customer_wrote => Ticket { ..self, status: :running(now), counted: @used_ms(now) }
    :released => Ticket { ..self, agent: none }
    :replied => Ticket { terms: @terms, status: :replied, counted: @used_ms(now) }
    :withdrawn => Ticket { terms: @terms, status: :withdrawn, counted: @used_ms(now) }
  }
}

pub fn Ticket.needs(self) -> Needs {
  Needs { topic: @terms.topic, language: @terms.language, min_grade: @terms.min_grade }
}

// Returns the ticket with other needs, and without its agent.
pub fn Ticket.transferred(self, to: Needs) -> Ticket {
  Needs { topic, language, min_grade } = to
  Ticket { ..self, terms: Terms { ..@terms, topic, language, min_grade }, agent: none }
}

// Between any two readings, a ticket's clock moves as far as the desk's does, or not at all.
pub proof fn clock_follows_the_desk(ticket: Ticket, earlier: BusinessTime, later: BusinessTime) {
  claim ticket.used_ms(later) - ticket.used_ms(earlier)
    == if ticket.status is :running(_) { later - earlier } else { 0 }
}

// Going by the exact time left never puts a ticket ahead of one that shows fewer minutes left.
pub proof fn urgency_agrees_with_minutes(a: Ticket, b: Ticket, now: BusinessTime) {
  claim if a.ms_left(now) <= b.ms_left(now) { a.minutes_left(now) <= b.minutes_left(now) }
}

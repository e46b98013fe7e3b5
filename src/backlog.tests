// Helpers for the tests of what a request costs when a great many tickets are open. Anyone may join
// and open tickets, so strangers decide how many that is.
import tasks
import ./skills { Agent, Grade, Skills, Widening }
import ./state { empty_desk, State, Tier }
import ./ticket { Terms, Ticket }

pub const backlog_size = 10_000

// How the tickets' clocks compare, in the order of their ids. Those that are opened overnight are
// tied, and one that has awaited its customer can fall behind a newer one.
pub type Order = oldest_first | tied | newest_first

// Returns a desk with that many tickets in one queue. Each was promised an hour, and its clock
// started in the desk's first 10 seconds. They widen to novices after 30 minutes, and Eve is the
// only agent.
pub fn backlog(grade: Grade, order: Order = :oldest_first) -> State {
  var state = empty_desk()
  widening = [Widening { after_minutes: 30, grade: :novice }]
  state.tiers.put("gold", Tier { hours: 1, widening, is_offered: true })
  skills: Skills = Map.of_pairs([("billing", grade)])
  state.agents.put("eve", Agent { languages: ["en"], skills, capacity: 100, is_on_duty: true })
  for i in 0..backlog_size {
    terms = Terms {
      customer: "{i / 200}",
      topic: "billing",
      language: "en",
      tier: "gold",
      promised_hours: 1,
      opened_at: Moment.epoch(),
    }

    start = match order {
      :oldest_first => i
      :tied => 0
      :newest_first => backlog_size - 1 - i
    }

    state.tickets.insert(i.zero_pad(5), Ticket(terms, start))
  }

  state
}

// Fails if the work takes as long as reading a backlog would. A test measures CPU time in steps, so
// this doesn't depend on the machine.
pub fn cheaply(work: fn()) {
  tasks.isolated(limits: tasks.Limits { cpu: :total(1ms) }, work)
}

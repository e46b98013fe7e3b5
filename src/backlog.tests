// Helpers for the tests of what a request costs when a great many tickets are open. Anyone may join
// and open tickets, so strangers decide how many that is.
import tasks
import ./skills { Agent, Grade, Skills, Widening }
import ./state { empty_desk, State, Tier }
import ./ticket { Terms, Ticket }

pub const backlog_size = 10_000

// Returns a desk with that many tickets in one queue, each of which was promised an hour and opened
// a millisecond after the last. They widen to novices after 30 minutes. Its one agent is Eve.
pub fn backlog(grade: Grade) -> State {
  var state = empty_desk()
  widening = [Widening { after_minutes: 30, grade: :novice }]
  state.tiers.put("gold", Tier { hours: 1, widening, is_offered: true })
  skills: Skills = Map.of_pairs([("billing", grade)])
  state.agents.put("eve", Agent { languages: ["en"], skills, capacity: 100, is_on_duty: true })
  for i in 0..backlog_size {
    terms = Terms {
      customer: "{i / 200}",
      topic: "billing",
      language: "en",
      tier: "gold",
      promised_hours: 1,
      opened_at: Moment.epoch(),
    }

    state.tickets.insert(i.zero_pad(5), Ticket(terms, i))
  }

  state
}

// Fails if the work takes as long as reading a backlog would. A test measures CPU time in steps, so
// this doesn't depend on the machine.
pub fn cheaply(work: fn()) { tasks.isolated(limits: tasks.Limits { cpu: :total(1ms) }, work) }

// The skills for which nobody on duty qualifies. A skill is a topic in a language.
import json { Json }
import ./best_grades { BestGrades, is_best_grade }
import ./calendar { BusinessTime }
import ./routing { is_eligible }
import ./skills { Grade, required_grade }
import ./state { State, Tier }
import ./ticket { Terms, Ticket }

// `stuck_tickets` counts those in the queue that nobody on duty may take.
pub data Gap { topic: Text, language: Text, best_grade_on_duty: Grade?, stuck_tickets: Int }
pub Gap is Json { writes_null = true }

// This goes by the rule that `POST /next` is proved to follow, so an agent who has no room still
// counts as qualified.
spec fn is_stuck(state: State, ticket: Ticket, now: BusinessTime) -> Bool {
  ticket.agent is none and ticket.status is :running(_) and every id: Text {
    if state.agents.row(id) is some(agent) and agent.is_on_duty {
      not is_eligible(state, agent, ticket, now)
    }
  }
}

spec fn needs(ticket: Ticket, topic: Text, language: Text) -> Bool {
  ticket.terms.topic == topic and ticket.terms.language == language
}

spec fn stuck_count(state: State, now: BusinessTime, topic: Text, language: Text) -> Int {
  state.tickets.entries()
    .count(((_, ticket)) => needs(ticket, topic, language) and is_stuck(state, ticket, now))
}

// A ticket in this tier is open to this grade by the last minute of its promise.
spec fn admits_in_time(tier: Tier, grade: Grade) -> Bool {
  grade is :expert or tier.widening.any(step => {
    step.grade.rank <= grade.rank and step.after_minutes <= tier.hours * 60
  })
}

spec fn suits_every_tier(state: State, best: Grade?) -> Bool {
  best is some(grade) and every name: Text {
    if state.tiers.row(name) is some(tier) and tier.is_offered { admits_in_time(tier, grade) }
  }
}

// The skill is offered, and nobody on duty has it at a grade that suits every tier on offer.
spec fn is_unstaffed(state: State, topic: Text, language: Text) -> Bool {
  state.topics.row(topic) is not none
    and state.languages.row(language) is not none
    and any best: Grade? {
      is_best_grade(state, topic, language, best) and not suits_every_tier(state, best)
    }
}

spec fn is_gap(state: State, now: BusinessTime, topic: Text, language: Text) -> Bool {
  stuck_count(state, now, topic, language) > 0 or is_unstaffed(state, topic, language)
}

spec fn is_right(state: State, now: BusinessTime, gap: Gap) -> Bool {
  is_gap(state, now, gap.topic, gap.language)
    and is_best_grade(state, gap.topic, gap.language, gap.best_grade_on_duty)
    and gap.stuck_tickets == stuck_count(state, now, gap.topic, gap.language)
}

spec fn lists(report: [Gap], topic: Text, language: Text) -> Bool {
  report.any(gap => gap.topic == topic and gap.language == language)
}

// Returns each gap once. Those with the most stuck tickets come first.
pub fn gaps(state: State, now: BusinessTime) -> List<Gap> {
  claim every gap in result { is_right(state, now, gap) }
  claim every topic: Text {
    every language: Text {
      if is_gap(state, now, topic, language) { lists(result, topic, language) }
    }
  }

  claim every j in 0..result.size {
    every i in 0..j {
      (-result[i].stuck_tickets, result[i].topic, result[i].language)
        < (-result[j].stuck_tickets, result[j].topic, result[j].language)
    }
  }

  // It warns of every promise on offer that nobody on duty could keep. The new ticket's clock
  // starts when the desk's shows 0, so that a later reading is how long it has waited.
  claim every terms: Terms {
    if is_on_offer(state, terms) and not lists(result, terms.topic, terms.language) {
      can_be_served(state, Ticket { terms, status: :running(0) })
    }
  }

  best = best_grades.on_duty(state)
  prove every terms: Terms {
    if is_on_offer(state, terms) and not is_unstaffed(state, terms.topic, terms.language) {
      can_be_served(state, Ticket { terms, status: :running(0) })
    }
  } by {
    served_unless_unstaffed(state, terms, best.of(terms.topic, terms.language))
  }

  (unstaffed, queued) = (unstaffed_skills(state, best), skills_in_queue(state))
  skills = unstaffed.union(queued).keys()

  // This makes the proof of the next step quicker and steadier.
  prove every topic: Text {
    every language: Text {
      if stuck_count(state, now, topic, language) > 0 { queued.has((topic, language)) }
    }
  }

  prove every topic: Text {
    every language: Text {
      if is_gap(state, now, topic, language) { skills.has((topic, language)) }
    }
  }

  var found = List<Gap>()
  for done, (topic, language) in skills {
    invariant every gap in found {
      is_right(state, now, gap) and skills[..done].has((gap.topic, gap.language))
    }

    invariant every j in 0..found.size {
      every i in 0..j {
        (found[i].topic, found[i].language) != (found[j].topic, found[j].language)
      }
    }

    invariant every (t, l) in skills[..done] {
      if is_gap(state, now, t, l) { lists(found, t, l) }
    }

    prove not skills[..done].has((topic, language))  // So it isn't listed twice.
    best_grade_on_duty = best.of(topic, language)

    // Most of a large catalog has no queue, and searching the index for each one would be slow.
    stuck_tickets = if queued.has((topic, language)) {
      count_stuck(state, now, topic, language, best_grade_on_duty)
    } else {
      0
    }

    if stuck_tickets > 0 or unstaffed.has((topic, language)) {
      found.push(Gap { topic, language, best_grade_on_duty, stuck_tickets })
    }
  }

  found.sorted_by(gap => (-gap.stuck_tickets, gap.topic[..], gap.language[..]))
}

// A customer could open a ticket with these terms.
spec fn is_on_offer(state: State, terms: Terms) -> Bool {
  state.topics.row(terms.topic) is not none
    and state.languages.row(terms.language) is not none
    and state.tiers.row(terms.tier) is some(tier)
    and tier.is_offered
    and terms.promised_hours == tier.hours
    and terms.min_grade is :novice
}

// Someone who is on duty becomes eligible for the ticket before it's late.
spec fn can_be_served(state: State, ticket: Ticket) -> Bool {
  any id: Text {
    state.agents.row(id) is some(agent) and agent.is_on_duty and any later: BusinessTime {
      is_eligible(state, agent, ticket, later) and not ticket.is_late(later)
    }
  }
}

// The best agent on duty becomes eligible by the ticket's last minute.
proof fn served_unless_unstaffed(state: State, terms: Terms, best: Grade?) {
  require is_best_grade(state, terms.topic, terms.language, best)
  require is_on_offer(state, terms) and not is_unstaffed(state, terms.topic, terms.language)
  claim can_be_served(state, Ticket { terms, status: :running(0) })

  ticket = Ticket { terms, status: :running(0) }
  deadline: BusinessTime = terms.promised_hours * 3_600_000
  prove not ticket.is_late(deadline)
}

// This set and the next are by topic and language.
fn unstaffed_skills(state: State, best: BestGrades) -> Set<(Text, Text)> {
  proved require best.describes(state)
  claim every topic: Text {
    every language: Text {
      result.has((topic, language)) == is_unstaffed(state, topic, language)
    }
  }

  needed = grade_needed(state)
  var found = Set<(Text, Text)>()
  (topics, languages) = (state.topics.all().keys(), state.languages.all().keys())
  for i, topic in topics {
    invariant every t: Text {
      every l: Text {
        found.has((t, l))
          == (topics[..i].has(t) and languages.has(l) and is_below(best.of(t, l), needed))
      }
    }

    for j, language in languages {
      invariant every t: Text {
        every l: Text {
          found.has((t, l))
            == (((topics[..i].has(t) and languages.has(l))
                or (t == topic and languages[..j].has(l)))
              and is_below(best.of(t, l), needed))
        }
      }

      if is_below(best.of(topic, language), needed) { found.add((topic, language)) }
    }
  }

  found
}

// Returns the lowest grade that qualifies for a new ticket before it's late, whatever its tier.
fn grade_needed(state: State) -> Grade {
  claim every grade: Grade {
    suits_every_tier(state, grade) == (grade.rank >= result.rank)
  }

  var needed = Grade.novice
  for row in state.tiers.all() {
    invariant every grade: Grade {
      (grade.rank >= needed.rank) == every name: Text {
        if state.tiers.row(name) is some(seen)
            and seen.is_offered
            and not _rest.rows_left().has(name) {
          admits_in_time(seen, grade)
        }
      }
    }

    tier = row.value()
    at_deadline = required_grade(tier.widening, tier.hours * 60)
    if tier.is_offered and at_deadline.rank > needed.rank { needed = at_deadline }
  }

  needed
}

fn is_below(best: Grade?, needed: Grade) -> Bool {
  grade = best else return true
  grade.rank < needed.rank
}

// Reads just the first ticket of each queue.
fn skills_in_queue(state: State) -> Set<(Text, Text)> {
  claim every id: Text {
    if state.tickets.row(id) is some(ticket) and ticket.is_queued() {
      result.has((ticket.terms.topic, ticket.terms.language))
    }
  }

  var found = Set<(Text, Text)>(), last: (Text, Text)? = none
  loop {
    invariant every id: Text {
      if state.tickets.row(id) is some(other)
          and other.is_queued()
          and last is some(key)
          and (other.terms.language, other.terms.topic) <= key {
        found.has((other.terms.topic, other.terms.language))
      }
    }

    key = next_queue(state, last) else return found
    found.add((key.1, key.0))
    last = key
  }
}

// Returns the language and topic of the first queue after `last` that has a ticket.
fn next_queue(state: State, last: (Text, Text)?) -> (Text, Text)? {
  claim every id: Text {
    if state.tickets.row(id) is some(other)
        and other.is_queued()
        and (if last is some(key) {
          key < (other.terms.language, other.terms.topic)
        } else {
          true
        }) {
      result is some(next) and next <= (other.terms.language, other.terms.topic)
    }
  }

  first = try state.tickets.all_by(it => it.queue).after(last).limit(1).values().first()
  (first.terms.language, first.terms.topic)
}

fn count_stuck(state: State, now: BusinessTime, topic: Text, language: Text, best: Grade?) -> Int {
  proved require is_best_grade(state, topic, language, best)
  claim result == stuck_count(state, now, topic, language)

  var count = 0
  for row in state.tickets.all_with_key(it => it.queue, (language, topic)) {
    invariant count == state.tickets.entries().count(
      ((id, ticket)) => needs(ticket, topic, language)
        and is_stuck(state, ticket, now)
        and not _rest.rows_left().has(id)
    )

    if needs_more_than(state, row.value(), now, best) { count += 1 }
  }

  count
}

fn needs_more_than(state: State, ticket: Ticket, now: BusinessTime, best: Grade?) -> Bool {
  claim if ticket.is_queued()
      and is_best_grade(state, ticket.terms.topic, ticket.terms.language, best) {
    result == is_stuck(state, ticket, now)
  }

  is_below(best, state.required_grade(ticket, now))
}

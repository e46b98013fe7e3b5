// The rules that every change to the data has to follow, by subject. What each one tests is in
// changes.stet.
part of state

pub State is saved_state.Stored {
  keeps_members = true

  // If one of these is broken, nothing is saved. A rule with a message is one that a request may
  // break, and gets 409. The others get 500, since only a bug could break them.
  fn rules(before: State, after: State, edit tx: Tx) {
    // A new table won't compile until it's listed here.
    State {
      topics: _,
      languages: _,
      tiers: _,
      calendar: _,
      clock: _,
      agents: _,
      tickets: _,
      messages: _,
      bytes_sent: _,
      transfers: _,
    } = after

    // These are only checked.
    settings_rules(before, after, edit tx)
    limit_rules(before, after, edit tx)

    // No route can break the rest, which is proved as well as checked.
    tier_rules(before, after, edit tx)
    desk_clock_rules(before, after, edit tx)
    ticket_rules(before, after, edit tx)
    message_rules(before, after, edit tx)
    transfer_rules(before, after, edit tx)
    language_rules(before, after, edit tx)
    grade_rules(before, after, edit tx)
    assignment_rules(before, after, edit tx)
    duty_rules(before, after, edit tx)

    // This is only proved, since checking it would mean searching the queues a second time. It
    // can't move into a group: those pass their proofs on to the routes only while this function
    // has a `proved require` of its own.
    if not tx.skips_proof {
      proved require routing.assigns_most_urgent(before, after)
    }
  }
}

fn settings_rules(before: State, after: State, edit tx: Tx) {
  is_supervisor = tx.role >= supervisor_role
  tx.guard_rule(
    "only supervisors change the catalog",
    is_supervisor or changes.catalog_stays(before, after),
  )
  tx.guard_rule(
    "only supervisors change the calendar",
    is_supervisor or after.calendar == before.calendar,
  )
  tx.guard_rule(
    "an agent changes only their own duty",
    is_supervisor or changes.only_own_duty(before, after, tx.user_id),
  )
}

fn limit_rules(before: State, after: State, edit tx: Tx) {
  tx.guard_rule(
    "the catalog is bounded",
    changes.catalog_fits(after),
    message: "The catalog is full.",
  )
  tx.guard_rule(
    "the agents are bounded",
    changes.agents_fit(after),
    message: "There are too many agents.",
  )
  tx.guard_rule(
    "a customer's tickets are bounded",
    changes.tickets_fit(before, after),
    message: "You have too many tickets.",
  )
}

fn tier_rules(before: State, after: State, edit tx: Tx) {
  tiers_stay = tx.keeps_rule("a tier is never removed", changes.tiers_stay(before, after))
  proved require tiers_stay
}

fn desk_clock_rules(before: State, after: State, edit tx: Tx) {
  past_stays = tx.keeps_rule(
    "a calendar applies only from when it's set",
    changes.past_stays(before, after, tx.now),
  )
  proved require past_stays

  goes_forward =
    tx.keeps_rule("the desk's clock never goes back", after.clock.reading >= before.clock.reading)
  proved require goes_forward

  follows_calendar = tx.keeps_rule(
    "the desk's clock moves only by the business time that has passed",
    changes.follows_calendar(before, after, tx.now),
  )
  proved require follows_calendar
}

fn ticket_rules(before: State, after: State, edit tx: Tx) {
  is_supervisor = tx.role >= supervisor_role
  promises_stay = tx.keeps_rule(
    "a ticket is never removed, and its promise never changes",
    changes.promises_stay(before, after),
  )
  proved require promises_stay

  clocks_stay = tx.keeps_rule(
    "a ticket's clock starts at 0, and no change moves it",
    changes.clocks_stay(before, after, tx.now),
  )
  proved require clocks_stay

  opens_as_offered = tx.keeps_rule(
    "a new ticket is its sender's, is in the queue, and has what's offered",
    changes.opens_as_offered(before, after, tx.user_id),
  )
  proved require opens_as_offered

  closed_stay = tx.keeps_rule(
    "a closed ticket never changes",
    after.tickets.all_old_rows(before.tickets, ticket => ticket.is_open()),
  )
  proved require closed_stay

  may_withdraw = tx.keeps_rule(
    "only its customer or a supervisor withdraws a ticket",
    is_supervisor or changes.withdraws_own(before, after, tx.user_id),
  )
  proved require may_withdraw

  may_release = tx.keeps_rule(
    "only its agent or a supervisor releases a ticket that the agent may keep",
    is_supervisor or changes.releases_own(before, after, tx.user_id),
  )
  proved require may_release
}

fn message_rules(before: State, after: State, edit tx: Tx) {
  waits_for_customer = tx.keeps_rule(
    "only its customer's message starts a stopped clock",
    changes.waits_for_customer(before, after, tx.user_id),
  )
  proved require waits_for_customer

  stops_for_question = tx.keeps_rule(
    "only its agent's question stops a ticket's clock",
    changes.stops_for_question(before, after, tx.user_id),
  )
  proved require stops_for_question

  closes_with_reply = tx.keeps_rule(
    "only its agent's reply closes a ticket as replied",
    changes.closes_with_reply(before, after, tx.user_id),
  )
  proved require closes_with_reply

  messages_stay = tx.keeps_rule(
    "a message is never changed or removed",
    after.messages.all_old_rows(before.messages, _ => false),
  )
  proved require messages_stay

  messages_take_effect = tx.keeps_rule(
    "a question stops the clock, an answer starts it, and a reply closes the ticket",
    changes.messages_take_effect(before, after, tx.user_id),
  )
  proved require messages_take_effect
}

fn transfer_rules(before: State, after: State, edit tx: Tx) {
  is_supervisor = tx.role >= supervisor_role
  transfers_stay = tx.keeps_rule(
    "a transfer's record is never changed or removed",
    after.transfers.all_old_rows(before.transfers, _ => false),
  )
  proved require transfers_stay

  is_recorded = tx.keeps_rule(
    "only a recorded transfer changes what a ticket needs",
    changes.needs_recorded(before, after),
  )
  proved require is_recorded

  transfers_take_effect = tx.keeps_rule(
    "a transfer is as its record says, takes the ticket from its agent, and moves no clock",
    changes.transfers_take_effect(before, after, tx.user_id, tx.now),
  )
  proved require transfers_take_effect

  may_transfer = tx.keeps_rule(
    "only its agent or a supervisor transfers a ticket",
    is_supervisor or changes.transfers_own(before, after, tx.user_id),
  )
  proved require may_transfer
}

fn language_rules(before: State, after: State, edit tx: Tx) {
  is_understood =
    tx.keeps_rule("a ticket's agent speaks its language", changes.tickets_understood(before, after))
  proved require is_understood

  still_speaks = tx.keeps_rule(
    "an agent keeps no ticket in a language that they've lost",
    changes.agents_still_speak(before, after),
  )
  proved require still_speaks
}

fn grade_rules(before: State, after: State, edit tx: Tx) {
  is_supervisor = tx.role >= supervisor_role
  may_lower = tx.keeps_rule(
    "only a supervisor makes a min_grade lower than it last was in its topic",
    is_supervisor or changes.min_grades_stay_up(before, after),
  )
  proved require may_lower

  meets_min_grade = tx.keeps_rule(
    "no ticket is given to an agent below its min_grade",
    changes.meets_min_grade(before, after),
  )
  proved require meets_min_grade
}

fn assignment_rules(before: State, after: State, edit tx: Tx) {
  is_fair = tx.keeps_rule(
    "a ticket goes from the queue to a qualified agent on duty with room",
    changes.assigns_fairly(before, after, tx.user_id),
  )
  proved require is_fair
}

fn duty_rules(before: State, after: State, edit tx: Tx) {
  is_attended =
    tx.keeps_rule("a running ticket's agent is on duty", changes.tickets_attended(before, after))
  proved require is_attended

  strands_none = tx.keeps_rule(
    "an agent who is off duty keeps no running ticket",
    changes.agents_strand_none(before, after),
  )
  proved require strands_none

  only_releases = tx.keeps_rule(
    "a change of duty moves no clock, and takes only the leaver's running tickets",
    changes.duty_only_releases(before, after),
  )
  proved require only_releases
}

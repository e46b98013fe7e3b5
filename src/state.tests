// These tests break each rule in `State.rules` on purpose. The routes never do, so nothing else
// would notice if a rule were weakened or removed.
import ./skills { Widening }
import ./ticket { Needs, Status, Terms }

// Other modules' tests can't build a State themselves.
pub fn empty_desk() -> State { State {} }

// Returns the name or the message of the rule that an edit breaks, or "" if it breaks none.
fn broken_rule(before: State, user_id: Str, role: Int, make_edit: fn(edit State)) -> Text {
  var after = copy before, tx = saved_state.fake_tx(user_id, Moment.epoch(), role)
  make_edit(edit after)
  saved_state.run_rules(before, after, edit tx)
  if tx.broken_rule is some(rule) { "{rule.text()}" } else { "" }
}

const gold = Tier { hours: 4, widening: [], is_offered: true }

type CatalogPart = topics | languages | tiers

fn add_to_catalog(edit state: State, part: CatalogPart, count: Int) {
  for i in 0..count {
    match part {
      :topics => state.topics.put("topic-{i}", Offered {})
      :languages => state.languages.put("language-{i}", Offered {})
      :tiers => state.tiers.put("tier-{i}", gold)
    }
  }
}

test "only supervisors change the catalog" {
  part = each(CatalogPart.all)
  expect broken_rule(State {}, "sue", 1, state => add_to_catalog(edit state, part, 1)) == ""
  expect broken_rule(State {}, "ann", 0, state => add_to_catalog(edit state, part, 1))
    == "only supervisors change the catalog"
}

test "the catalog is bounded" {
  part = each(CatalogPart.all)
  limit = if part is :topics { 200 } else { 50 }
  expect broken_rule(State {}, "sue", 1, state => add_to_catalog(edit state, part, limit)) == ""
  expect broken_rule(State {}, "sue", 1, state => add_to_catalog(edit state, part, limit + 1))
    == "The catalog is full."
}

test "a tier is never removed" {
  var before = State {}
  before.tiers.put("gold", gold)
  expect broken_rule(before, "sue", 1, state => state.tiers.remove("gold"))
    == "a tier is never removed"
}

fn move_to_tokyo(edit state: State) {
  _ = state.advance_clock(Moment.epoch())
  state.calendar.time_zone = "Asia/Tokyo"
}

test "only supervisors change the calendar, and only from now on" {
  expect broken_rule(State {}, "sue", 1, move_to_tokyo) == ""
  expect broken_rule(State {}, "ann", 0, move_to_tokyo) == "only supervisors change the calendar"
  expect broken_rule(State {}, "sue", 1, state => state.calendar.time_zone = "Asia/Tokyo")
    == "a calendar applies only from when it's set"
}

test "the desk's clock never goes back" {
  before = State { clock: DeskClock { reading: 5 } }
  expect broken_rule(before, "sue", 1, state => state.clock.reading = 4)
    == "the desk's clock never goes back"
}

test "the desk's clock moves only by the business time that has passed" {
  rule = "the desk's clock moves only by the business time that has passed"
  before = State { clock: DeskClock { read_at: Moment.epoch() - 24h } }
  expect broken_rule(before, "ann", 0, state => { _ = state.advance_clock(Moment.epoch()) }) == ""

  // These count an hour that hasn't come yet, and skip a day that has gone.
  expect broken_rule(before, "ann", 0, state => {
    _ = state.advance_clock(Moment.epoch() + 10h)
    _ = state.advance_clock(Moment.epoch())
  }) == rule

  expect broken_rule(before, "ann", 0, state => state.clock.read_at = Moment.epoch()) == rule
}

const expert = Agent {
  languages: ["en"],
  skills: Map.of_pairs([("billing", :expert)]),
  capacity: 1,
  is_on_duty: true,
}

const resting = Agent { ..expert, is_on_duty: false }

// Eve and Max are experts in billing, speak English, and have room for one ticket each.
fn staffed() -> State {
  var state = State {}
  state.topics.put("billing", Offered {})
  state.languages.put("en", Offered {})
  state.tiers.put("gold", gold)
  for id in ["eve", "max"] { state.agents.put(id, expert) }
  state
}

test "an agent changes only their own duty" {
  rule = "an agent changes only their own duty"
  roomier = Agent { ..expert, capacity: 2 }
  expect broken_rule(staffed(), "eve", 0, state => state.agents.put("eve", resting)) == ""
  expect broken_rule(staffed(), "sue", 1, state => state.agents.put("eve", roomier)) == ""
  expect broken_rule(staffed(), "max", 0, state => state.agents.put("eve", resting)) == rule
  expect broken_rule(staffed(), "eve", 0, state => state.agents.put("eve", roomier)) == rule
  expect broken_rule(staffed(), "ann", 0, state => state.agents.put("ann", expert)) == rule
}

fn hire(edit state: State, count: Int) {
  for i in 0..count { state.agents.put("{i}", expert) }
}

test "the agents are bounded" {
  expect broken_rule(State {}, "sue", 1, state => hire(edit state, 2_000)) == ""
  expect broken_rule(State {}, "sue", 1, state => hire(edit state, 2_001))
    == "There are too many agents."
}

const terms = Terms {
  customer: "ann",
  topic: "billing",
  language: "en",
  tier: "gold",
  promised_hours: 4,
  opened_at: Moment.epoch(),
}

// Adds Ann's tickets "a" and "b", which have been in the queue for a minute.
fn with_tickets() -> State {
  var state = staffed()
  state.clock = DeskClock { reading: 60_000, read_at: Moment.epoch() }
  for id in ["a", "b"] { state.tickets.put(id, Ticket(terms, 0)) }
  state
}

fn rule_broken_by(before: State, user_id: Str, make_edit: fn(edit Ticket)) -> Text {
  broken_rule(before, user_id, 0, state => { _ = state.tickets.update("a", make_edit) })
}

test "a ticket is never removed, and its promise never changes" {
  rule = "a ticket is never removed, and its promise never changes"
  expect broken_rule(with_tickets(), "sue", 1, state => state.tickets.remove("a")) == rule
  changed = each(
    Terms { ..terms, customer: "bo" },
    Terms { ..terms, tier: "tin" },
    Terms { ..terms, promised_hours: 5 },
    Terms { ..terms, opened_at: Moment.epoch() + 1s },
  )

  expect rule_broken_by(with_tickets(), "ann", ticket => ticket.terms = changed) == rule
}

test "only a recorded transfer changes what a ticket needs" {
  changed = each(
    Terms { ..terms, topic: "login" },
    Terms { ..terms, language: "fr" },
    Terms { ..terms, min_grade: :expert },
  )

  expect rule_broken_by(with_tickets(), "ann", ticket => ticket.terms = changed)
    == "only a recorded transfer changes what a ticket needs"
}

const usual_needs = Needs { topic: "billing", language: "en", min_grade: :novice }
const higher_needs = Needs { ..usual_needs, min_grade: :expert }

fn record(
  author: Str,
  from: Needs = usual_needs,
  to: Needs = higher_needs,
  at: Moment = Moment.epoch(),
) -> Transfer {
  Transfer(saved_state.fake_tx(author, at), from, to, "Too hard")
}

// Keeps the ticket "a" for experts, and saves this as the record of that.
fn transfer_to_experts(edit state: State, saved: Transfer) {
  _ = state.tickets.update("a", ticket => ticket = ticket.transferred(higher_needs))
  state.transfers.put(("a", 0), saved)
}

test "only its agent or a supervisor transfers a ticket" {
  rule = "only its agent or a supervisor transfers a ticket"
  for (before, user_id, role, expected) in [
    (with_ticket_held_by_eve(), "eve", 0, ""),
    (with_tickets(), "sue", supervisor_role, ""),
    (with_tickets(), "eve", 0, rule),
    (with_tickets(), "ann", 0, rule),
  ] {
    expect broken_rule(
      before,
      user_id,
      role,
      state => transfer_to_experts(edit state, record(user_id)),
    ) == expected
  }
}

test "a transfer is as its record says, takes the ticket from its agent, and moves no clock" {
  rule = "a transfer is as its record says, takes the ticket from its agent, and moves no clock"
  var before = with_ticket_held_by_eve()
  for wrong in [
    record("max"),
    record("eve", from: higher_needs),
    record("eve", to: usual_needs),
    record("eve", at: Moment.epoch() + 1s),
  ] {
    expect broken_rule(before, "eve", 0, state => transfer_to_experts(edit state, wrong)) == rule
  }

  expect broken_rule(before, "eve", 0, state => {
    transfer_to_experts(edit state, record("eve"))
    _ = state.tickets.update("a", ticket => ticket.agent = "eve")
  }) == rule

  before.clock.read_at = Moment.epoch() - 24h
  expect broken_rule(before, "eve", 0, state => {
    transfer_to_experts(edit state, record("eve"))
    _ = state.advance_clock(Moment.epoch())
  }) == rule
}

// Transfers the ticket "a" in Eve's name.
fn move(edit state: State, topic: Code, min_grade: Grade) {
  ticket = state.tickets.get("a") else panic("no such ticket")
  needs = Needs { topic, language: "en", min_grade }
  state.tickets.put("a", ticket.transferred(needs))
  state.transfers.put(("a", state.transfers.count_under("a")), record("eve", ticket.needs(), needs))
}

test "only a supervisor makes a min_grade lower than it last was in its topic" {
  rule = "only a supervisor makes a min_grade lower than it last was in its topic"
  var before = with_tickets()
  move(edit before, "billing", :expert)
  move(edit before, "api", :novice)
  move(edit before, "billing", :intermediate)
  move(edit before, "api", :advanced)
  _ = before.tickets.update("a", ticket => ticket.agent = "eve")

  (topic, last) = each(("billing", Grade.intermediate), ("api", :advanced), ("login", :novice))
  grade = each(Grade.all)
  expect broken_rule(before, "eve", supervisor_role, state => move(edit state, topic, grade)) == ""
  expect broken_rule(before, "eve", 0, state => move(edit state, topic, grade))
    == if grade.rank < last.rank { rule } else { "" }
}

test "a transfer's record is never changed or removed" {
  rule = "a transfer's record is never changed or removed"
  var before = with_tickets()
  transfer_to_experts(edit before, record("eve"))
  expect broken_rule(before, "sue", 1, state => state.transfers.remove(("a", 0))) == rule
  expect broken_rule(before, "sue", 1, state => state.transfers.put(("a", 0), record("sue")))
    == rule
}

test "a ticket's clock starts at 0, and no change moves it" {
  rule = "a ticket's clock starts at 0, and no change moves it"
  var before = with_tickets()
  expect broken_rule(before, "ann", 0, state => state.tickets.put("c", Ticket(terms, 60_000))) == ""
  expect broken_rule(before, "ann", 0, state => state.tickets.put("c", Ticket(terms, 0))) == rule
  expect rule_broken_by(before, "ann", ticket => ticket.status = :running(60_000)) == rule

  // This change forgets to bring the desk's clock up to date.
  before.clock.read_at = Moment.epoch() - 1h
  expect broken_rule(before, "ann", 0, state => state.tickets.put("c", Ticket(terms, 60_000)))
    == rule

  // Giving a ticket to an agent needs that too, but taking it back doesn't.
  expect rule_broken_by(before, "eve", ticket => ticket.agent = "eve") == rule
  _ = before.tickets.update("a", ticket => ticket.agent = "eve")
  expect rule_broken_by(before, "eve", ticket => ticket.agent = none) == ""
}

fn open_ticket(edit state: State, ticket: Ticket) {
  _ = state.advance_clock(Moment.epoch())
  state.tickets.put("new", ticket)
}

test "a new ticket is its sender's, is in the queue, and has what's offered" {
  rule = "a new ticket is its sender's, is in the queue, and has what's offered"
  var before = staffed(), ticket = Ticket(terms, 0)
  expect broken_rule(before, "ann", 0, state => open_ticket(edit state, ticket)) == ""

  match each(0..8) {
    0 => ticket.terms.customer = "bo"
    1 => ticket.status = :awaiting_customer
    2 => ticket.terms.topic = "login"
    3 => ticket.terms.language = "fr"
    4 => ticket.terms.tier = "tin"
    5 => ticket.terms.promised_hours = 5
    6 => ticket.terms.min_grade = :intermediate
    else => before.tiers.put("gold", Tier { ..gold, is_offered: false })
  }

  expect broken_rule(before, "ann", 0, state => open_ticket(edit state, ticket)) == rule
}

test "a customer's tickets are bounded" {
  (limit, status) = each((200, Status.running(0)), (10_000, Status.withdrawn))
  var before = staffed()
  for i in 1..limit { before.tickets.put("{i}", Ticket { terms, status }) }
  expect broken_rule(before, "ann", 0, state => open_ticket(edit state, Ticket(terms, 0))) == ""

  before.tickets.put("last", Ticket { terms, status })
  expect broken_rule(before, "ann", 0, state => open_ticket(edit state, Ticket(terms, 0)))
    == "You have too many tickets."
}

fn with_ticket_held_by_eve() -> State {
  var state = with_tickets()
  _ = state.tickets.update("a", ticket => ticket.agent = "eve")
  state
}

test "who may withdraw a ticket, and who may release one" {
  (ticket, allowed, rule) = each(
    (
      Ticket { terms, status: :withdrawn, counted: 60_000 },
      "ann",
      "only its customer or a supervisor withdraws a ticket",
    ),
    (
      Ticket(terms, 0),
      "eve",
      "only its agent or a supervisor releases a ticket that the agent may keep",
    ),
  )

  for (user_id, role) in [("ann", 0), ("eve", 0), ("max", 0), ("sue", supervisor_role)] {
    expect broken_rule(
      with_ticket_held_by_eve(),
      user_id,
      role,
      state => state.tickets.put("a", ticket),
    ) == if user_id == allowed or user_id == "sue" { "" } else { rule }
  }
}

test "a ticket's agent speaks its language" {
  rule = "an agent keeps no ticket in a language that they've lost"
  (held, french) = (with_ticket_held_by_eve(), Agent { ..expert, languages: ["fr"] })
  expect broken_rule(held, "sue", 1, state => state.agents.put("max", french)) == ""
  expect broken_rule(held, "sue", 1, state => state.agents.put("eve", french)) == rule
  expect broken_rule(held, "sue", 1, state => state.agents.remove("eve")) == rule

  var queued = with_tickets()
  queued.agents.put("eve", french)
  expect rule_broken_by(queued, "eve", ticket => ticket.agent = "eve")
    == "a ticket's agent speaks its language"
}

test "an agent who is off duty keeps no running ticket" {
  var before = with_ticket_held_by_eve()
  expect broken_rule(before, "sue", 1, state => state.agents.put("max", resting)) == ""
  expect broken_rule(before, "sue", 1, state => state.agents.put("eve", resting))
    == "an agent who is off duty keeps no running ticket"

  before.tickets.put("a", Ticket { terms, status: :awaiting_customer, agent: "eve" })
  expect broken_rule(before, "sue", 1, state => state.agents.put("eve", resting)) == ""
}

test "a change of duty moves no clock, and takes only the leaver's running tickets" {
  rule = "a change of duty moves no clock, and takes only the leaver's running tickets"
  (holder, status, expected) = each(
    ("eve", Status.running(0), ""),
    ("eve", Status.awaiting_customer, rule),
    ("max", Status.running(0), rule),
  )

  var before = with_tickets()
  before.tickets.put("a", Ticket { terms, status, agent: holder })
  expect broken_rule(before, "sue", 1, state => {
    state.agents.put("eve", resting)
    state.tickets.put("a", Ticket { terms, status })
  }) == expected

  expect broken_rule(staffed(), "eve", 0, state => {
    state.agents.put("eve", resting)
    _ = state.advance_clock(Moment.epoch())
  }) == rule
}

// Has Ann answer on the ticket "a", which Eve held, and leaves it with `agent`.
fn rule_broken_by_answer(eve: Agent, agent: Text?) -> Text {
  var before = with_tickets()
  before.agents.put("eve", eve)
  before.tickets.put("a", Ticket { terms, status: :awaiting_customer, agent: "eve" })
  broken_rule(before, "ann", 0, state => {
    state.tickets.put("a", Ticket { terms, status: :running(60_000), agent })
    state.add_message(saved_state.fake_tx("ann", Moment.epoch()), "a", :from_customer, "This one")
  })
}

test "a running ticket's agent is on duty" {
  expect rule_broken_by_answer(expert, "eve") == ""
  expect rule_broken_by_answer(resting, "eve") == "a running ticket's agent is on duty"
}

test "a customer's change releases a ticket only if it would be stranded" {
  rule = "only its agent or a supervisor releases a ticket that the agent may keep"
  expect rule_broken_by_answer(resting, none) == ""
  expect rule_broken_by_answer(expert, none) == rule

  var before = with_tickets()
  before.agents.put("eve", resting)
  before.tickets.put("a", Ticket { terms, status: :awaiting_customer, agent: "eve" })
  expect rule_broken_by(before, "ann", ticket => ticket.agent = none) == rule
}

test "a ticket goes from the queue to a qualified agent on duty with room" {
  rule = "a ticket goes from the queue to a qualified agent on duty with room"
  expect rule_broken_by(with_tickets(), "eve", ticket => ticket.agent = "eve") == ""
  expect rule_broken_by(with_tickets(), "max", ticket => ticket.agent = "eve") == rule
  expect rule_broken_by(with_ticket_held_by_eve(), "max", ticket => ticket.agent = "max") == rule

  var before = with_tickets()
  match each(0..3) {
    0 => before.agents.put("eve", Agent { ..expert, is_on_duty: false })
    1 => before.agents.put("eve", Agent {
      ..expert,
      skills: Map.of_pairs([("billing", :advanced)]),
    })
    else => before.tickets.put("b", Ticket { terms, status: :awaiting_customer, agent: "eve" })
  }

  expect rule_broken_by(before, "eve", ticket => ticket.agent = "eve") == rule
}

test "no ticket is given to an agent below its min_grade" {
  (grade, min_grade) = (each(Grade.all), each(Grade.all))
  var before = with_tickets()
  before.tiers.put("gold", Tier {
    ..gold,
    widening: [Widening { after_minutes: 1, grade: :novice }],
  })

  before.agents.put("eve", Agent { ..expert, skills: Map.of_pairs([("billing", grade)]) })
  _ = before.tickets.update("a", ticket => ticket.terms.min_grade = min_grade)
  expect rule_broken_by(before, "eve", ticket => ticket.agent = "eve")
    == if grade.rank >= min_grade.rank {
      ""
    } else {
      "no ticket is given to an agent below its min_grade"
    }
}

test "a message is never changed or removed" {
  var before = with_tickets()
  before.add_message(saved_state.fake_tx("ann", Moment.epoch()), "a", :from_customer, "Help")
  expect broken_rule(before, "sue", 1, state => state.messages.remove(("a", 0)))
    == "a message is never changed or removed"
}

test "a closed ticket never changes" {
  var before = with_tickets()
  before.tickets.put("a", Ticket { terms, status: each(Status.replied, Status.withdrawn) })
  expect rule_broken_by(before, "ann", ticket => ticket.status = :awaiting_customer)
    == "a closed ticket never changes"
}

// Gives the ticket "a", which Eve holds, a new status without moving its clock, and adds a message
// if there's a kind.
fn rule_broken_by_saying(user_id: Str, kind: MessageKind?, from: Status, to: Status) -> Text {
  var before = with_tickets()
  before.tickets.put("a", Ticket { terms, status: from, counted: 60_000, agent: "eve" })
  for earlier in MessageKind.all {
    before.add_message(saved_state.fake_tx("ann", Moment.epoch()), "a", earlier, "Earlier")
  }

  broken_rule(before, user_id, supervisor_role, state => {
    agent: Text? = if to is :replied { none } else { "eve" }
    state.tickets.put("a", Ticket { terms, status: to, counted: 60_000, agent })
    if kind is some(said) {
      state.add_message(saved_state.fake_tx(user_id, Moment.epoch()), "a", said, "Hello")
    }
  })
}

const running = Status.running(60_000)

test "each change of status that needs a message takes the right kind, from the right person" {
  (from, to, right_user, right_kind, rule) = each(
    (
      Status.awaiting_customer,
      running,
      "ann",
      MessageKind.from_customer,
      "only its customer's message starts a stopped clock",
    ),
    (
      running,
      Status.awaiting_customer,
      "eve",
      MessageKind.question,
      "only its agent's question stops a ticket's clock",
    ),
    (
      running,
      Status.replied,
      "eve",
      MessageKind.reply,
      "only its agent's reply closes a ticket as replied",
    ),
  )

  for user_id in ["ann", "eve", "max"] {
    expect rule_broken_by_saying(user_id, none, from, to) == rule
    for kind in MessageKind.all {
      is_right = user_id == right_user and kind == right_kind
      expect rule_broken_by_saying(user_id, kind, from, to) == if is_right { "" } else { rule }
    }
  }
}

test "a question stops the clock, an answer starts it, and a reply closes the ticket" {
  rule = "a question stops the clock, an answer starts it, and a reply closes the ticket"
  paused = Status.awaiting_customer
  expect rule_broken_by_saying("eve", :question, running, running) == rule
  expect rule_broken_by_saying("ann", :from_customer, paused, paused) == rule
  expect rule_broken_by_saying("eve", :reply, running, running) == rule

  // A second question or a reminder leaves the status as it is, but not just anyone may send one.
  expect rule_broken_by_saying("eve", :question, paused, paused) == ""
  expect rule_broken_by_saying("max", :question, paused, paused) == rule
  expect rule_broken_by_saying("ann", :from_customer, running, running) == ""
  expect rule_broken_by_saying("eve", :from_customer, running, running) == rule

  tx = saved_state.fake_tx("ann", Moment.epoch())
  expect broken_rule(
    State {},
    "ann",
    0,
    state => state.add_message(tx, "a", :from_customer, "Help"),
  ) == rule
}

// A quota also refuses honest customers, so these are the largest that the other limits allow.
test "a customer's allowance has room for all their tickets, or for the longest messages" {
  (count, size) = each((10_000, 1_800), (1_960, 10_000))
  var state = State {}
  tx = saved_state.fake_tx("ann", Moment.epoch())
  for i in 0..count {
    state.add_message(tx, "{i}", :from_customer, "x".repeat(size))
  }

  expect state.add_message(tx, "last", :from_customer, "x".repeat(size)) fails error.Error {
    status: 409,
    ..,
  }
}

// Runs generated histories on the server and on a plain model of the spec, and compares the two
// after each step. The model ticks every ticket's clock a minute at a time, and calls none of the
// server's code.
import json { Json }
import server/scenarios { Reply, TestClient, checkpoint, kill, move_clock, start }
import ./desks { with_two_tiers }
import ./scenes { log_in, sign_up }

type Topic = billing | login
type Language = en | fr
type Tier = gold | basic
type Person = eve | max
type Rank = Int where 0 <= it <= 4  // 0 is no skill at all, and 4 is expert.
type Room = Int where 1 <= it <= 3
type Promise = Int where 1 <= it <= 8  // in hours
type DayOfMarch = Int where 1 <= it <= 9

const grade_names = ["", "novice", "intermediate", "advanced", "expert"]

data ModelAgent { speaks: Language, is_bilingual: Bool, billing: Rank, login: Rank, room: Room }

// Each wait is from the step before, and a grade that has none is left out of the schedule.
data ModelTier { hours: Promise, advanced: Wait?, intermediate: Wait?, novice: Wait? }

// None of these changes its clocks. calendar.tests has those that do.
table Place | time_zone: Str     | minutes_ahead: Int {
  utc       | "UTC"              | 0
  kolkata   | "Asia/Kolkata"     | 330
  honolulu  | "Pacific/Honolulu" | -600
}

type Shift = office | split | nights
data ModelCalendar { place: Place, shift: Shift, works_weekends: Bool, holiday: DayOfMarch? }

// `change` is who made a transfer, and the ticket's needs before and after it.
data ModelRecord { change: Text, note: Text }

data ModelTicket {
  id: Text,
  topic: Topic,
  language: Language,
  tier: Tier,
  hours: Promise,
  min_ranks: List<Rank> = [1, 1],  // by topic, as it last was in each
  transfers: Int = 0,
  last_transfer: ModelRecord? = none,
  minutes: Int = 0,
  holder: Person? = none,
  is_paused: Bool = false,
  closed_as: Text? = none,
}

// This starts as `with_two_tiers` leaves the server.
data Model {
  monday_ms: Int,        // when 1 March began, in UTC
  minute: Int = 9 * 60,  // since then
  calendar: ModelCalendar = ModelCalendar {
    place: :utc,
    shift: :office,
    works_weekends: false,
    holiday: none,
  },
  tiers: List<ModelTier> = [
    ModelTier { hours: 2, advanced: :half_hour, intermediate: none, novice: :hour },
    ModelTier { hours: 8, advanced: none, intermediate: none, novice: none },
  ],
  is_offered: List<Bool> = [true, true],  // by topic
  is_tier_offered: List<Bool> = [true, true],
  agents: List<ModelAgent>,
  on_duty: List<Bool> = [true, true],
  tickets: List<ModelTicket> = [],
  handed_out: Int = 0,
}

fn ModelAgent.understands(self, language: Language) -> Bool { @is_bilingual or @speaks == language }

fn ModelAgent.rank(self, topic: Topic) -> Rank {
  if topic is :billing { @billing } else { @login }
}

// Returns the minute at which each rank is let in.
fn ModelTier.steps(self) -> List<(Int, Int)> {
  var steps = List<(Int, Int)>(), minute = 0
  for (wait, rank) in [(@advanced, 3), (@intermediate, 2), (@novice, 1)] {
    minute += wait?.minutes else continue
    steps.push((minute, rank))
  }

  steps
}

fn Model.rank_needed(self, ticket: ModelTicket) -> Int {
  steps = @tiers[Int(ticket.tier)].steps()
  max(steps.last_where(((minute, _)) => minute <= ticket.minutes)?.1 else 4, ticket.min_rank())
}

fn Model.can_take(self, agent: ModelAgent, ticket: ModelTicket) -> Bool {
  agent.understands(ticket.language) and agent.rank(ticket.topic) >= @rank_needed(ticket)
}

fn ModelTicket.min_rank(self) -> Rank { @min_ranks[Int(@topic)] }

fn ModelTicket.left(self) -> Int { @hours * 60 - @minutes }

fn ModelTicket.is_running(self) -> Bool { not @is_paused and @closed_as is none }

fn ModelTicket.is_waiting(self) -> Bool { @holder is none and @is_running() }

fn ModelTicket.needs(self) -> Text { "{@topic.name} {@language.name} {grade_names[@min_rank()]}" }

// Compares the last transfer of the ticket that a reply has under this path.
fn ModelTicket.compare_transfer(self, reply: Reply, under: Str, sees_note: Bool) {
  path = "{under}last_transfer"
  if @last_transfer is some(record) {
    fields = "by before.topic before.language before.min_grade "
      + "after.topic after.language after.min_grade"
    expect fields.words().map(field => reply.text_at("{path}.{field}")).join(" ") == record.change
    expect reply.json_at("{path}.note") == if sees_note { json.encode(record.note) } else { "null" }
  } else {
    expect reply.json_at(path) == "null"
  }
}

fn ModelTicket.status(self) -> Text {
  if @closed_as is some(status) { return status }
  if @is_paused { "awaiting_customer" } else if @holder is none { "queued" } else { "assigned" }
}

// Returns the hours at which the desk opens and closes.
fn Shift.openings(self) -> List<(Int, Int)> {
  match self {
    :office => [(9, 17)]
    :split => [(8, 10), (11, 16)]
    :nights => [(0, 6), (22, 24)]
  }
}

fn ModelCalendar.days_a_week(self) -> Int {
  if @works_weekends { 7 } else { 5 }
}

fn Model.is_open(self) -> Bool {
  local = @minute + @calendar.place.minutes_ahead
  (day, hour) = (local.floor_div(1_440), local.floor_mod(1_440) / 60)
  day.floor_mod(7) < @calendar.days_a_week()
    and @calendar.holiday != some(day + 1)
    and @calendar.shift.openings().any(((opens, closes)) => opens <= hour < closes)
}

// Requests take a few milliseconds, and the model only has whole minutes. So whatever starts a
// clock is sent this long before the model's minute, and all else just after it. The server's
// clocks are then a little ahead of the model's, and never behind, even when they're read at night.
const head_start = 500ms

fn Model.pass(edit self, minutes: Int, short_by: Duration = 0s) {
  for _ in 0..minutes {
    is_open = @is_open()
    for edit ticket in @tickets {
      if is_open and ticket.is_running() { ticket.minutes += 1 }
    }

    @minute += 1
  }

  move_clock(Duration.from_ms(@monday_ms + @minute * 60_000 - checkpoint().at) - short_by)
}

table Wait  | minutes: Int {
  minute    | 1
  short     | 29
  half_hour | 30
  hour      | 60
  shift     | 420
  days      | 3_000
}

type Verb = question | reply | release | messages | withdraw

// A rank of 0 leaves `min_grade` out. Unless the boss sends it, the ticket's agent does.
data ModelTransfer { is_by_boss: Bool, topic: Topic?, language: Language?, rank: Rank }

type Step =
  | open(Topic, Language, Tier)
  | ask_next(Person)
  | act(Verb, u8)
  | transfer(ModelTransfer, u8)
  | pass(Wait)
  | toggle_duty(Person)
  | log_out(Person)
  | retrain(Person, ModelAgent)
  | set_tier(Tier, ModelTier, is_offered: Bool?)
  | set_calendar(ModelCalendar)
  | toggle_topic(Topic)
  | crash

type Steps = List<Step> where it.size <= 40

data Cast { boss: TestClient, customer: TestClient, agents: List<TestClient> }

fn Cast.set_profile(self, person: Person, agent: ModelAgent) {
  var skills = json.object()
  for topic in Topic.all {
    if agent.rank(topic) > 0 {
      skills = skills.put(topic.name, grade_names[agent.rank(topic)])
    }
  }

  languages =
    Language.all.filter(language => agent.understands(language)).map(language => language.name)
  body =
    json.object().put("languages", languages).object("skills", skills).put("capacity", agent.room)
  expect @boss.put("/agents/{person.name}", body.finish()).status() == 204
}

fn Cast.set_duty(self, person: Person, is_on_duty: Bool) {
  body = json.object().put("is_on_duty", is_on_duty).finish()
  expect @boss.put("/agents/{person.name}/duty", body).status() == 204
}

data StepBody is Json { after_minutes: Int, grade: Text }

fn Cast.set_tier(self, name: Tier, tier: ModelTier, is_offered: Bool?) {
  widening = tier.steps()
    .map(((after_minutes, rank)) => StepBody { after_minutes, grade: grade_names[rank] })
  var body = json.object().put("hours", tier.hours).put("widening", widening)
  if is_offered is some(asked) { body = body.put("is_offered", asked) }
  expect @boss.put("/tiers/{name.name}", body.finish()).status() == 204
}

data OpeningBody is Json { day: Text, opens: Text, closes: Text }

fn Cast.set_calendar(self, calendar: ModelCalendar) {
  days = "monday tuesday wednesday thursday friday saturday sunday".words().list()
  hours = days[..calendar.days_a_week()].flat_map(day => {
    calendar.shift.openings().map(((opens, closes)) => OpeningBody {
      day,
      opens: "{opens.zero_pad(2)}:00",
      closes: "{closes.zero_pad(2)}:00",
    })
  })

  holidays: List<Text> = if calendar.holiday is some(day) { ["2027-03-0{day}"] } else { [] }
  body = json.object()
    .put("time_zone", calendar.place.time_zone)
    .put("hours", hours)
    .put("holidays", holidays)
  expect @boss.put("/calendar", body.finish()).status() == 204
}

fn Model.open(edit self, cast: Cast, topic: Topic, language: Language, tier: Tier) {
  @pass(1, short_by: head_start)
  body =
    json.object().put("topic", topic.name).put("language", language.name).put("tier", tier.name)
  reply = cast.customer.post("/tickets", body.put("text", "Help").finish())
  expect reply.status()
    == if @is_offered[Int(topic)] and @is_tier_offered[Int(tier)] { 201 } else { 400 }
  if reply.status() != 201 { return }

  hours = @tiers[Int(tier)].hours
  @tickets.push(ModelTicket { id: reply.text_at("id"), topic, language, tier, hours })
}

// The key stays the same until someone is given a ticket.
fn Model.ask_next(edit self, cast: Cast, person: Person) {
  reply = cast.agents[Int(person)].with_header("idempotency-key", "{@handed_out}").post("/next", "")
  agent = @agents[Int(person)]
  if not @on_duty[Int(person)] or @tickets.count(ticket => ticket.holder == person) >= agent.room {
    expect reply.status() == 409
    return
  }

  eligible = @tickets.filter(ticket => ticket.is_waiting() and @can_take(agent, ticket))
  if eligible.is_empty() {
    expect reply.status() == 204
    return
  }

  // Parts of a minute break a tie, and the model has none, so any of the most urgent will do.
  edit given =
    @tickets.first_where(ticket => ticket.id == reply.text_at("id")) else panic("no such ticket")
  expect eligible.has(given) and eligible.all(other => given.left() <= other.left())
  given.holder = person
  given.compare_transfer(reply, "", sees_note: true)
  @handed_out += 1
}

fn Model.act(edit self, cast: Cast, verb: Verb, choice: u8) {
  if @tickets.is_empty() { return }
  if verb is :messages { @pass(1, short_by: head_start) }
  edit ticket = @tickets[choice % @tickets.size]
  is_customers = verb is :messages | :withdraw
  client = if is_customers { cast.customer } else { cast.agents[Int(ticket.holder else :eve)] }
  reply = client.post("/tickets/{ticket.id}/{verb.name}", `{"text":"Hello"}`)
  status = reply.status()
  expect status
    == if not is_customers and ticket.holder is none {
      404
    } else if ticket.closed_as is not none {
      409
    } else {
      200
    }

  if status != 200 { return }

  if verb is :question | :messages {
    ticket.is_paused = verb is :question
  } else {
    ticket.holder = none
  }

  if verb is :messages and ticket.holder is some(holder) and not @on_duty[Int(holder)] {
    ticket.holder = none
  }

  if verb is :reply { ticket.closed_as = "replied" }
  if verb is :withdraw { ticket.closed_as = "withdrawn" }
  ticket.compare_transfer(reply, "", sees_note: ticket.holder?.name == client.name)
}

fn ModelTransfer.body(self, note: Str) -> Text {
  var body = json.object().put("note", note)
  if @topic is some(topic) { body = body.put("topic", topic.name) }
  if @language is some(language) { body = body.put("language", language.name) }
  if @rank > 0 { body = body.put("min_grade", grade_names[@rank]) }
  body.finish()
}

fn Model.transfer(edit self, cast: Cast, asked: ModelTransfer, choice: u8) {
  if @tickets.is_empty() { return }
  edit ticket = @tickets[choice % @tickets.size]
  var moved = ModelTicket { ..ticket, holder: none, transfers: ticket.transfers + 1 }
  if asked.topic is some(topic) { moved.topic = topic }
  if asked.language is some(language) { moved.language = language }
  has_new_topic = moved.topic != ticket.topic
  is_lowered = 0 < asked.rank < moved.min_rank()
  if asked.rank > 0 { moved.min_ranks[Int(moved.topic)] = asked.rank }

  is_same = not has_new_topic
    and moved.language == ticket.language
    and moved.min_rank() == ticket.min_rank()
  client = if asked.is_by_boss { cast.boss } else { cast.agents[Int(ticket.holder else :eve)] }
  note = "Note {moved.transfers} on {ticket.id}"
  moved.last_transfer = ModelRecord {
    change: "{client.name} {ticket.needs()} {moved.needs()}",
    note,
  }

  reply = client.post("/tickets/{ticket.id}/transfer", asked.body(note))
  status = reply.status()
  expect status
    == if not asked.is_by_boss and ticket.holder is none {
      404
    } else if ticket.closed_as is not none {
      409
    } else if has_new_topic and not @is_offered[Int(moved.topic)] {
      400
    } else if not asked.is_by_boss and is_lowered {
      403
    } else if is_same or (not asked.is_by_boss and ticket.transfers >= 10) {
      409
    } else {
      200
    }

  if status == 200 {
    ticket = moved
    ticket.compare_transfer(reply, "", sees_note: asked.is_by_boss)
  }

  expect cast.boss.get("/tickets/{ticket.id}/transfers").int_at("transfers.size")
    == ticket.transfers
}

fn Model.set_duty(edit self, person: Person, is_on_duty: Bool) {
  @on_duty[Int(person)] = is_on_duty
  for edit ticket in @tickets {
    if ticket.holder == person and ticket.is_running() and not is_on_duty { ticket.holder = none }
  }
}

fn Model.take_step(edit self, cast: Cast, step: Step) {
  match step {
    :open(topic, language, tier) => @open(cast, topic, language, tier)
    :ask_next(person) => @ask_next(cast, person)
    :act(verb, choice) => @act(cast, verb, choice)
    :transfer(asked, choice) => @transfer(cast, asked, choice)
    :pass(wait) => @pass(wait.minutes)
    :toggle_duty(person) => {
      @set_duty(person, not @on_duty[Int(person)])
      cast.set_duty(person, @on_duty[Int(person)])
    }
    :log_out(person) => {
      @set_duty(person, false)
      expect log_in(person.name).post("/logout", "").status() == 204  // They keep another session.
    }
    :retrain(person, agent) => {
      cast.set_profile(person, agent)
      @agents[Int(person)] = agent
      for edit ticket in @tickets {
        if ticket.holder == person and not agent.understands(ticket.language) {
          ticket.holder = none
        }
      }
    }
    :set_tier(name, tier, is_offered) => {
      cast.set_tier(name, tier, is_offered)
      @tiers[Int(name)] = tier
      if is_offered is some(asked) { @is_tier_offered[Int(name)] = asked }
    }
    :set_calendar(calendar) => {
      if not @is_open() { @pass(1, short_by: head_start) }
      cast.set_calendar(calendar)
      @calendar = calendar
    }
    :toggle_topic(topic) => {
      path = "/topics/{topic.name}"
      reply = if @is_offered[Int(topic)] { cast.boss.delete(path) } else { cast.boss.put(path, "") }
      expect reply.status() == 204
      @is_offered[Int(topic)] = not @is_offered[Int(topic)]
    }
    :crash => {
      kill()
      start([])
    }
  }

  if checkpoint().at < @monday_ms + @minute * 60_000 { @pass(0) }  // This ends a head start.
}

fn Model.compare_tickets(self, cast: Cast) {
  listed = cast.customer.get("/tickets")
  expect listed.int_at("tickets.size") == @tickets.size
  for i, ticket in @tickets.reversed() {
    expect listed.int_at("tickets.{i}.minutes_left") == ticket.left()
    expect listed.int_at("tickets.{i}.minutes_used") == ticket.minutes
    expect listed.json_at("tickets.{i}.is_late") == json.encode(ticket.left() < 0)
    expect listed.text_at("tickets.{i}.status") == ticket.status()
    expect listed.text_at("tickets.{i}.topic") == ticket.topic.name
    expect listed.text_at("tickets.{i}.language") == ticket.language.name
    expect listed.text_at("tickets.{i}.min_grade") == grade_names[ticket.min_rank()]
    expect listed.text_at("tickets.{i}.required_grade") == grade_names[@rank_needed(ticket)]
    expect listed.json_at("tickets.{i}.agent") == json.encode(ticket.holder?.name)
    ticket.compare_transfer(listed, "tickets.{i}.", sees_note: false)
  }

  open = @tickets.filter(ticket => ticket.closed_as is none).sorted_by(ticket => ticket.left())
  cast.compare_list("late", open.filter(ticket => ticket.left() < 0))
  cast.compare_list("open", open)
  cast.compare_list(
    "open?topic=billing&language=fr",
    open.filter(ticket => ticket.topic is :billing and ticket.language is :fr),
  )
}

fn Cast.compare_list(self, path: Str, expected: [ModelTicket]) {
  report = @boss.get("/reports/{path}")
  expect report.int_at("tickets.size") == expected.size and report.int_at("total") == expected.size
  for i, ticket in expected {
    expect report.contains(ticket.id) and report.int_at("tickets.{i}.minutes_left") == ticket.left()

    // Parts of a minute break a tie, so this row may be another ticket's.
    id = report.text_at("tickets.{i}.id")
    listed = expected.first_where(it => it.id == id) else panic("no such ticket")
    listed.compare_transfer(report, "tickets.{i}.", sees_note: true)
  }
}

fn Model.offered_tiers(self) -> List<Tier> { Tier.all.filter(tier => @is_tier_offered[Int(tier)]) }

fn Model.compare_catalog(self, cast: Cast) {
  catalog = cast.customer.get("/catalog")
  expect List.filled_by(catalog.int_at("tiers.size"), i => catalog.text_at("tiers.{i}.name"))
    == @offered_tiers().map(tier => "{tier.name}").sorted()
}

fn Model.compare_gaps(self, cast: Cast) {
  present = Person.all.filter(person => @on_duty[Int(person)]).map(person => @agents[Int(person)])
  var expected = List<(Int, Text)>()
  for topic in Topic.all {
    for language in Language.all {
      stuck = @tickets.count(ticket => {
        ticket.is_waiting()
          and (ticket.topic, ticket.language) == (topic, language)
          and not present.any(agent => @can_take(agent, ticket))
      })

      ranks = present.filter(agent => agent.understands(language)).map(agent => agent.rank(topic))
      best = ranks.max() else 0
      is_too_low = @offered_tiers().any(name => {
        tier = @tiers[Int(name)]
        best < 4
          and not tier.steps().any(((minute, rank)) => rank <= best and minute <= tier.hours * 60)
      })

      if stuck > 0 or ((best == 0 or is_too_low) and @is_offered[Int(topic)]) {
        grade = if best == 0 { "null" } else { grade_names[best] }
        expected.push((-stuck, "{topic.name} {language.name} {grade} {stuck}"))
      }
    }
  }

  report = cast.boss.get("/reports/gaps")
  shown = List.filled_by(report.int_at("gaps.size"), i => {
    ["topic", "language", "best_grade_on_duty", "stuck_tickets"]
      .map(field => report.json_at("gaps.{i}.{field}").replace(`"`, ""))
      .join(" ")
  })

  expect shown == expected.sorted().map(((_, line)) => line)
}

fn compare_history(first: ModelAgent, second: ModelAgent, history: [Step]) {
  with_two_tiers(() => {
    cast = Cast {
      boss: log_in("boss"),
      customer: sign_up("ann"),
      agents: [sign_up("eve"), sign_up("max")],
    }

    var model = Model {
      monday_ms: checkpoint().at / 86_400_000 * 86_400_000,
      agents: [first, second],
    }

    for person in Person.all {
      cast.set_profile(person, model.agents[Int(person)])
      cast.set_duty(person, true)
    }

    for step in history {
      model.take_step(cast, step)
      model.compare_tickets(cast)
      model.compare_catalog(cast)
      model.compare_gaps(cast)
    }
  })
}

// It starts with a few tickets, a new tier, a new calendar and a transfer, and ends with everyone
// asking, so that short histories test all of those too.
test "the server agrees with a plain model of the desk" (
  first: ModelAgent,
  second: ModelAgent,
  backlog: [(Topic, Language, Tier, Wait); 4],
  new_tier: ModelTier,
  new_calendar: ModelCalendar,
  first_transfer: ModelTransfer,
  steps: Steps,
) with scenarios {
  set_time_limit(5m)
  opening = backlog.flat_map(((topic, language, tier, wait)) => [
    Step.open(topic, language, tier),
    :pass(wait),
  ])
  changing: List<Step> = [
    :set_tier(:basic, new_tier, none),
    :set_calendar(new_calendar),
    :transfer(ModelTransfer { ..first_transfer, is_by_boss: true }, 0),
  ]
  asking = Person.all.map(person => Step.ask_next(person))
  compare_history(first, second, opening[..4] + changing + opening[4..] + asking + steps + asking)
}

// Generated histories may miss some of this, so it's written out.
test "the server agrees with the model through a night, a new schedule and a new calendar"
    with scenarios {
  eve = ModelAgent { speaks: :en, is_bilingual: false, billing: 2, login: 0, room: 2 }
  max = ModelAgent { speaks: :fr, is_bilingual: true, billing: 1, login: 4, room: 1 }
  tier = ModelTier { hours: 1, advanced: :minute, intermediate: :short, novice: :half_hour }
  nights = ModelCalendar { place: :utc, shift: :nights, works_weekends: true, holiday: 3 }
  kolkata = ModelCalendar { place: :kolkata, shift: :office, works_weekends: false, holiday: none }
  compare_history(eve, max, [
    // Eve is intermediate, so the new schedule lets her in after 30 minutes.
    :open(:billing, :en, :basic),
    :pass(:short),
    :set_tier(:basic, tier, none),
    :ask_next(:eve),
    :pass(:minute),
    :ask_next(:eve),

    // After closing time, she asks a question and it's answered, and another ticket is opened.
    :pass(:shift),
    :pass(:hour),
    :act(:question, 0),
    :pass(:hour),
    :act(:messages, 0),
    :open(:login, :fr, :basic),
    :open(:billing, :fr, :gold),
    :ask_next(:max),
    :crash,

    // The first calendar opens at 22:00. The second closes the desk in the middle of that shift,
    // and the first then opens it again, until its holiday.
    :set_calendar(nights),
    :pass(:shift),
    :set_calendar(kolkata),
    :pass(:half_hour),
    :set_calendar(nights),
    :toggle_topic(:billing),
    :pass(:days),
    :act(:reply, 1),
    :ask_next(:max),
  ])
}

test "the server agrees with the model when each ticket in a queue has another min_grade"
    with scenarios {
  eve = ModelAgent { speaks: :en, is_bilingual: false, billing: 2, login: 0, room: 3 }
  max = ModelAgent { speaks: :en, is_bilingual: true, billing: 4, login: 1, room: 3 }
  raise = ModelTransfer { is_by_boss: true, topic: none, language: none, rank: 4 }
  compare_history(
    eve,
    max,
    List.filled(4, Step.open(:billing, :en, :gold)) + [
      // Eve is intermediate, so she passes over the first two, however late they are.
      :transfer(raise, 0),
      :transfer(ModelTransfer { ..raise, rank: 3 }, 1),
      :transfer(ModelTransfer { ..raise, rank: 2 }, 3),
      :pass(:shift),
      :ask_next(:eve),
      :ask_next(:eve),
      :ask_next(:eve),

      // Max can't lower the first in its own topic. It starts lower in a new one, where he gets it
      // again, but not when he sends it back.
      :ask_next(:max),
      :transfer(ModelTransfer { ..raise, is_by_boss: false, rank: 1 }, 0),
      :transfer(ModelTransfer { is_by_boss: false, topic: :login, language: :fr, rank: 0 }, 0),
      :crash,
      :ask_next(:max),
      :ask_next(:max),
      :transfer(ModelTransfer { is_by_boss: false, topic: :billing, language: :en, rank: 2 }, 0),
      :transfer(ModelTransfer { is_by_boss: false, topic: :billing, language: :en, rank: 0 }, 0),
      :ask_next(:eve),
      :act(:reply, 1),
    ],
  )
}

// Runs generated histories on the server and on a plain model of the spec, and compares the two
// after each step. The model ticks every ticket's clock a minute at a time, and calls none of the
// server's code.
import json
import server/scenarios { TestClient, kill, move_clock, start }
import ./scenes { log_in, open_ticket, sign_up, with_desk }

type Topic = billing | login
type Language = en | fr
type Tier = gold | basic
type Person = eve | max
type Rank = Int where 0 <= it <= 4  // 0 is no skill at all, and 4 is expert.
type Room = Int where 1 <= it <= 3

const grade_names = ["", "novice", "intermediate", "advanced", "expert"]

data ModelAgent { speaks: Language, is_bilingual: Bool, billing: Rank, login: Rank, room: Room }

data ModelTicket {
  id: Text,
  topic: Topic,
  language: Language,
  tier: Tier,
  minutes: Int = 0,
  holder: Person? = none,
  is_paused: Bool = false,
  is_closed: Bool = false,
}

data Model {
  minute: Int = 9 * 60,  // since Monday began
  agents: List<ModelAgent>,
  on_duty: List<Bool> = [true, true],
  tickets: List<ModelTicket> = [],
}

fn ModelAgent.understands(self, language: Language) -> Bool { @is_bilingual or @speaks == language }

fn ModelAgent.rank(self, topic: Topic) -> Rank {
  if topic is :billing { @billing } else { @login }
}

fn ModelAgent.can_take(self, ticket: ModelTicket) -> Bool {
  needed = if ticket.tier is :basic or ticket.minutes < 30 {
    4
  } else if ticket.minutes < 90 {
    3
  } else {
    1
  }

  @understands(ticket.language) and @rank(ticket.topic) >= needed
}

fn ModelTicket.left(self) -> Int {
  (if @tier is :gold { 120 } else { 480 }) - @minutes
}

fn ModelTicket.is_waiting(self) -> Bool { @holder is none and not @is_paused and not @is_closed }

fn Model.is_open(self) -> Bool {
  @minute / 1_440 % 7 < 5 and 9 * 60 <= @minute % 1_440 < 17 * 60
}

// A wait goes on until the desk is open. Requests take a few milliseconds, so a clock that was read
// at night would be just short of the model's whole minute.
fn Model.pass(edit self, minutes: Int) {
  began = @minute
  while @minute < began + minutes or not @is_open() {
    is_open = @is_open()
    for edit ticket in @tickets {
      if is_open and not ticket.is_paused and not ticket.is_closed { ticket.minutes += 1 }
    }

    @minute += 1
  }

  move_clock(1m * (@minute - began))
}

table Wait  | minutes: Int {
  minute    | 1
  short     | 29
  half_hour | 30
  hour      | 60
  shift     | 420
  days      | 3_000
}

type Verb = question | reply | release | messages | withdraw

type Step =
  | open(Topic, Language, Tier)
  | ask_next(Person)
  | act(Verb, u8)
  | pass(Wait)
  | toggle_duty(Person)
  | retrain(Person, ModelAgent)
  | crash

type Steps = List<Step> where it.size <= 40

data Cast { boss: TestClient, customer: TestClient, agents: List<TestClient> }

fn Cast.set_profile(self, person: Person, agent: ModelAgent) {
  var skills = json.object()
  for topic in Topic.all {
    if agent.rank(topic) > 0 {
      skills = skills.put(topic.name, grade_names[agent.rank(topic)])
    }
  }

  languages =
    Language.all.filter(language => agent.understands(language)).map(language => language.name)
  body =
    json.object().put("languages", languages).object("skills", skills).put("capacity", agent.room)
  expect @boss.put("/agents/{person.name}", body.finish()).status() == 204
}

fn Cast.set_duty(self, person: Person, is_on_duty: Bool) {
  body = json.object().put("is_on_duty", is_on_duty).finish()
  expect @boss.put("/agents/{person.name}/duty", body).status() == 204
}

fn Model.ask_next(edit self, cast: Cast, person: Person) {
  reply = cast.agents[Int(person)].post("/next", "")
  agent = @agents[Int(person)]
  if not @on_duty[Int(person)] or @tickets.count(ticket => ticket.holder == person) >= agent.room {
    expect reply.status() == 409
    return
  }

  eligible = @tickets.filter(ticket => ticket.is_waiting() and agent.can_take(ticket))
  if eligible.is_empty() {
    expect reply.status() == 204
    return
  }

  // The spec leaves ties open, so any of the most urgent will do.
  edit given =
    @tickets.first_where(ticket => ticket.id == reply.text_at("id")) else panic("no such ticket")
  expect eligible.has(given) and eligible.all(other => given.left() <= other.left())
  given.holder = person
}

fn Model.act(edit self, cast: Cast, verb: Verb, choice: u8) {
  if @tickets.is_empty() { return }
  edit ticket = @tickets[choice % @tickets.size]
  is_customers = verb is :messages | :withdraw
  client = if is_customers { cast.customer } else { cast.agents[Int(ticket.holder else :eve)] }
  status = client.post("/tickets/{ticket.id}/{verb.name}", `{"text":"Hello"}`).status()
  expect status
    == if not is_customers and ticket.holder is none {
      404
    } else if ticket.is_closed {
      409
    } else {
      200
    }

  if status != 200 { return }

  if verb is :question | :messages {
    ticket.is_paused = verb is :question
  } else {
    ticket.holder = none
  }

  if verb is :reply | :withdraw { ticket.is_closed = true }
}

fn Model.take_step(edit self, cast: Cast, step: Step) {
  match step {
    :open(topic, language, tier) => {
      id = open_ticket(cast.customer, tier.name, topic.name, language.name)
      @tickets.push(ModelTicket { id, topic, language, tier })
    }
    :ask_next(person) => @ask_next(cast, person)
    :act(verb, choice) => @act(cast, verb, choice)
    :pass(wait) => @pass(wait.minutes)
    :toggle_duty(person) => {
      @on_duty[Int(person)] = not @on_duty[Int(person)]
      cast.set_duty(person, @on_duty[Int(person)])
    }
    :retrain(person, agent) => {
      cast.set_profile(person, agent)
      @agents[Int(person)] = agent
      for edit ticket in @tickets {
        if ticket.holder == person and not agent.understands(ticket.language) {
          ticket.holder = none
        }
      }
    }
    :crash => {
      kill()
      start([])
    }
  }
}

fn Model.compare_tickets(self, cast: Cast) {
  listed = cast.customer.get("/tickets")
  expect listed.int_at("tickets.size") == @tickets.size
  for i, ticket in @tickets.reversed() {
    expect listed.int_at("tickets.{i}.minutes_left") == ticket.left()
    expect listed.json_at("tickets.{i}.agent") == json.encode(ticket.holder?.name)
  }

  late = @tickets
    .filter(ticket => not ticket.is_closed and ticket.left() < 0)
    .sorted_by(ticket => ticket.left())
  report = cast.boss.get("/reports/late")
  expect report.int_at("tickets.size") == late.size
  for i, ticket in late {
    expect report.contains(ticket.id) and report.int_at("tickets.{i}.minutes_left") == ticket.left()
  }
}

fn Model.compare_gaps(self, cast: Cast) {
  present = Person.all.filter(person => @on_duty[Int(person)]).map(person => @agents[Int(person)])
  var expected = List<Text>()
  for topic in Topic.all {
    for language in Language.all {
      stuck = @tickets.count(ticket => {
        ticket.is_waiting()
          and (ticket.topic, ticket.language) == (topic, language)
          and not present.any(agent => agent.can_take(ticket))
      })

      is_known = present.any(agent => agent.understands(language) and agent.rank(topic) > 0)
      if stuck > 0 or not is_known { expected.push("{topic.name} {language.name} {stuck}") }
    }
  }

  report = cast.boss.get("/reports/gaps")
  shown = List.filled_by(report.int_at("gaps.size"), i => {
    ["topic", "language", "stuck_tickets"]
      .map(field => report.json_at("gaps.{i}.{field}").replace(`"`, ""))
      .join(" ")
  })

  expect shown.sorted() == expected
}

// It starts with a few tickets, and ends with everyone asking, so that short histories test routing
// too.
test "the server agrees with a plain model of the desk" (
  first: ModelAgent,
  second: ModelAgent,
  backlog: [(Topic, Language, Tier, Wait); 4],
  steps: Steps,
) with scenarios {
  set_time_limit(5m)
  with_desk(() => {
    cast = Cast {
      boss: log_in("boss"),
      customer: sign_up("ann"),
      agents: [sign_up("eve"), sign_up("max")],
    }

    var model = Model { agents: [first, second] }
    for person in Person.all {
      cast.set_profile(person, model.agents[Int(person)])
      cast.set_duty(person, true)
    }

    opening = backlog.flat_map(((topic, language, tier, wait)) => [
      Step.open(topic, language, tier),
      :pass(wait),
    ])
    asking = Person.all.map(person => Step.ask_next(person))
    for step in opening + asking + steps + asking {
      model.take_step(cast, step)
      model.compare_tickets(cast)
      model.compare_gaps(cast)
    }
  })
}

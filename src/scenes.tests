// Helpers for the tests that run the real server on a simulated network, disk and clock. A scene
// starts on Monday 2027-03-01, just after 09:00 UTC.
import json
import server/scenarios { Reply, TestClient, anonymous, as_user }
import ./main

pub fn with_server(scene: fn()) {
  scenarios.run(main.main, settings: ["ADMIN_NAME=boss", "ADMIN_PASSWORD=boss password"], scene)
}

pub fn sign_up(name: Str) -> TestClient {
  as_user(name).with_login(anonymous().post("/join", "name={name}&password={name}+password", :form))
}

pub fn log_in(name: Str) -> TestClient {
  as_user(name)
    .with_login(anonymous().post("/login", "name={name}&password={name}+password", :form))
}

// Like `with_server`, with two topics, two languages and two tiers. Gold promises 2 hours, and
// widens to advanced after 30 minutes and to novice after 90. Basic promises 8, and never widens.
pub fn with_desk(scene: fn()) {
  with_server(() => {
    boss = log_in("boss")
    for path in ["/topics/billing", "/topics/login", "/languages/en", "/languages/fr"] {
      expect boss.put(path, "").status() == 204
    }

    gold = `{"hours":2,"widening":[{"after_minutes":30,"grade":"advanced"},`
      + `{"after_minutes":90,"grade":"novice"}]}`
    expect boss.put("/tiers/gold", gold).status() == 204
    expect boss.put("/tiers/basic", `{"hours":8,"widening":[]}`).status() == 204
    scene()
  })
}

// Like `with_server`, with only billing, English and gold. Here gold promises 1 hour, and widens to
// advanced after 30 minutes.
pub fn with_small_desk(scene: fn()) {
  with_server(() => {
    boss = log_in("boss")
    for path in ["/topics/billing", "/languages/en"] { expect boss.put(path, "").status() == 204 }
    gold = `{"hours":1,"widening":[{"after_minutes":30,"grade":"advanced"}]}`
    expect boss.put("/tiers/gold", gold).status() == 204
    scene()
  })
}

// Like `with_server`, with billing and api, English and French, and gold, which promises 2 hours,
// and widens to advanced after 10 minutes and to novice after 20. Max is an expert in billing, and
// Ida a novice. Eve is advanced in api, and alone speaks French too. Ann is a customer.
pub fn with_transfer_desk(scene: fn()) {
  with_server(() => {
    boss = log_in("boss")
    for path in ["/topics/billing", "/topics/api", "/languages/en", "/languages/fr"] {
      expect boss.put(path, "").status() == 204
    }

    gold = `{"hours":2,"widening":[{"after_minutes":10,"grade":"advanced"},`
      + `{"after_minutes":20,"grade":"novice"}]}`
    expect boss.put("/tiers/gold", gold).status() == 204
    _ = (hire("max"), hire("ida", "novice"), hire("eve"), sign_up("ann"))
    eve = `{"languages":["en","fr"],"skills":{"api":"advanced"},"capacity":3}`
    expect boss.put("/agents/eve", eve).status() == 204
    scene()
  })
}

// Returns the new ticket's id.
pub fn open_ticket(
  customer: TestClient,
  tier: Str = "gold",
  topic: Str = "billing",
  language: Str = "en",
) -> Text {
  body = json.object().put("topic", topic).put("language", language).put("tier", tier)
  customer.post("/tickets", body.put("text", "Help for {customer.name}").finish()).text_at("id")
}

// The profile of an agent who speaks English, and has this grade in billing.
pub fn profile(grade: Str, capacity: Int) -> Text {
  json.object()
    .put("languages", ["en"])
    .object("skills", json.object().put("billing", grade))
    .put("capacity", capacity)
    .finish()
}

// Signs up an agent with such a profile, and puts them on duty.
pub fn hire(name: Str, grade: Str = "expert", capacity: Int = 3) -> TestClient {
  agent = sign_up(name)
  expect log_in("boss").put("/agents/{name}", profile(grade, capacity)).status() == 204
  set_duty(agent, true)
  agent
}

pub fn set_duty(agent: TestClient, is_on_duty: Bool) {
  body = json.object().put("is_on_duty", is_on_duty).finish()
  expect agent.put("/agents/{agent.name}/duty", body).status() == 204
}

// Asks for the next ticket, and returns its id.
pub fn next(agent: TestClient) -> Text? {
  reply = agent.post("/next", "")
  if reply.status() == 204 { none } else { reply.text_at("id") }
}

// Sends a transfer that has a note and these members of a JSON object.
pub fn transfer(client: TestClient, id: Str, fields: Str) -> Reply {
  client.post("/tickets/{id}/transfer", "\{\"note\":\"Note by {client.name}\",{fields}}")
}

// Like `with_server`, with billing and api, English, and gold, which promises 2 hours, and widens
// to advanced after 10 minutes and to novice after 20. Max is an expert in both topics. Ida is a
// novice in billing, and is off duty. Sue is a supervisor, and Ann a customer.
pub fn with_supervised_desk(scene: fn()) {
  with_server(() => {
    (boss, _, _) = (log_in("boss"), sign_up("sue"), sign_up("ann"))
    for path in ["/topics/billing", "/topics/api", "/languages/en", "/supervisors/sue"] {
      expect boss.put(path, "").status() == 204
    }

    gold = `{"hours":2,"widening":[{"after_minutes":10,"grade":"advanced"},`
      + `{"after_minutes":20,"grade":"novice"}]}`
    expect boss.put("/tiers/gold", gold).status() == 204
    _ = hire("max")
    max = `{"languages":["en"],"skills":{"billing":"expert","api":"expert"},"capacity":3}`
    expect boss.put("/agents/max", max).status() == 204
    set_duty(hire("ida", "novice"), false)
    scene()
  })
}

// Like `with_server`, with only billing, English and gold. Here gold promises 2 hours, and never
// widens. Max is an expert in billing, and Ann a customer.
pub fn with_one_agent(scene: fn()) {
  with_server(() => {
    boss = log_in("boss")
    for path in ["/topics/billing", "/languages/en"] { expect boss.put(path, "").status() == 204 }
    expect boss.put("/tiers/gold", `{"hours":2,"widening":[]}`).status() == 204
    _ = (hire("max"), sign_up("ann"))
    scene()
  })
}

// Helpers for the tests that run the real server on a simulated network, disk and clock. A scene
// starts on Monday 2027-03-01, just after 09:00 UTC.
import json
import server/scenarios { Reply, TestClient, anonymous, as_user }
import ./main

pub fn with_server(scene: fn()) {
  scenarios.run(main.main, settings: ["ADMIN_NAME=boss", "ADMIN_PASSWORD=boss password"], scene)
}

pub fn sign_up(name: Str) -> TestClient {
  as_user(name).with_login(anonymous().post("/join", "name={name}&password={name}+password", :form))
}

pub fn log_in(name: Str) -> TestClient {
  as_user(name)
    .with_login(anonymous().post("/login", "name={name}&password={name}+password", :form))
}

// Returns the new ticket's id.
pub fn open_ticket(
  customer: TestClient,
  tier: Str = "gold",
  topic: Str = "billing",
  language: Str = "en",
) -> Text {
  body = json.object().put("topic", topic).put("language", language).put("tier", tier)
  customer.post("/tickets", body.put("text", "Help for {customer.name}").finish()).text_at("id")
}

// The profile of an agent who speaks English, and has this grade in billing.
pub fn profile(grade: Str, capacity: Int) -> Text {
  json.object()
    .put("languages", ["en"])
    .object("skills", json.object().put("billing", grade))
    .put("capacity", capacity)
    .finish()
}

// Signs up an agent with such a profile, and puts them on duty.
pub fn hire(name: Str, grade: Str = "expert", capacity: Int = 3) -> TestClient {
  hire_as(name, profile(grade, capacity))
}

// The same for any profile.
pub fn hire_as(name: Str, body: Str) -> TestClient {
  agent = sign_up(name)
  expect log_in("boss").put("/agents/{name}", body).status() == 204
  set_duty(agent, true)
  agent
}

// Signs up a supervisor.
pub fn appoint(name: Str) -> TestClient {
  supervisor = sign_up(name)
  expect log_in("boss").put("/supervisors/{name}", "").status() == 204
  supervisor
}

pub fn set_duty(agent: TestClient, is_on_duty: Bool) {
  body = json.object().put("is_on_duty", is_on_duty).finish()
  expect agent.put("/agents/{agent.name}/duty", body).status() == 204
}

// Asks for the next ticket, and returns its id.
pub fn next(agent: TestClient) -> Text? {
  reply = agent.post("/next", "")
  if reply.status() == 204 { none } else { reply.text_at("id") }
}

// Posts a text to one of a ticket's routes, such as "question", or "messages" for its customer.
pub fn say(client: TestClient, id: Str, verb: Str, text: Str? = none) -> Reply {
  usual = "{verb} by {client.name}"
  client.post("/tickets/{id}/{verb}", json.object().put("text", text else usual).finish())
}

// Sends a transfer that has a note and these members of a JSON object.
pub fn transfer(client: TestClient, id: Str, fields: Str, note: Str? = none) -> Reply {
  usual = "Note by {client.name}"
  client.post("/tickets/{id}/transfer", "\{\"note\":{json.quote(note else usual)},{fields}}")
}

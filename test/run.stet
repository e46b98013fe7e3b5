// Tries the built server, for what a simulation can't show: real sockets, real files and large
// inputs. It runs in an empty folder, with the program's path in PROGRAM and its address in URL.
import exec
import json { Json }
import settings
import tasks
import time
import web

const password = "a long password"
const customers = 25
const tickets_each = 200

data Joined is Json { token: Text }
data Ticket is Json { id: Text, last_transfer: Transfer? }
data Tickets is Json { tickets: List<Ticket> }
data Message is Json { text: Text }
data Messages is Json { messages: List<Message> }
data Transfer is Json { note: Text }
data Transfers is Json { transfers: List<Transfer>, next: Text? }
data Report is Json { total: Int, tickets: List<Ticket> }
data Gap is Json { stuck_tickets: Int }
data Gaps is Json { gaps: List<Gap> }
data Agent is Json { is_on_duty: Bool }
data Opening is Json { day: Text, opens: Text, closes: Text }

// Starts the server, and waits until it says that it's ready.
fn start(more_settings: List<exec.EnvVar> = []) -> exec.Child {
  program = settings.program("PROGRAM") else panic("PROGRAM isn't set")
  admin = [
    exec.EnvVar { name: "ADMIN_NAME", value: "boss" },
    exec.EnvVar { name: "ADMIN_PASSWORD", value: password },
  ]
  options = exec.Start {
    output: :pipe,
    error: :discard,
    settings: admin + more_settings,
    overrides: exec.any_environment(),
  }

  :started(server) = exec.start(program, options) else panic("the server didn't start")
  if Exec.stream(server, :output)?.next() is none { panic("the server didn't start") }
  server
}

fn signed_in(path: Url, name: Str) -> web.Client {
  url = settings.url("URL") else panic("URL isn't set")
  var api = web.Client { site: web.site(url) }
  login = json.object().put("name", name).put("password", password).finish()
  api.auth = web.bearer_from_secret(api.post_json<Joined>(path, login).token, url)
  api
}

fn put(api: web.Client, path: Url, body: Str = "") {
  _ = api.request(path, web.Request { method: "PUT", body: :bytes("application/json", body) })
}

// Returns one of the longest names that a topic, a language or a tier may have.
fn code(number: Int) -> Text { number.zero_pad(40) }

fn fill_catalog(boss: web.Client) {
  for i in 0..200 { put(boss, "/topics/{code(i)}") }
  for i in 0..50 {
    put(boss, "/languages/{code(i)}")
    put(
      boss,
      "/tiers/{code(i)}",
      json.object().put("hours", 10_000 - i).put("widening", List<Int>()).finish(),
    )
  }
}

fn fill_calendar(boss: web.Client) {
  var hours = List<Opening>()
  for day in "monday tuesday wednesday thursday friday saturday sunday".words() {
    for hour in 10..20 {
      hours.push(Opening { day, opens: "{hour}:00", closes: "{hour}:30" })
    }
  }

  holidays = List.filled_by(1_000, i => time.Date.from_day_number(20_000 + 3 * i))
  calendar =
    json.object().put("time_zone", "Europe/Paris").put("hours", hours).put("holidays", holidays)
  put(boss, "/calendar", calendar.finish())
}

fn hire(boss: web.Client, name: Str) {
  profile = json.object()
    .put("languages", List.filled_by(20, code))
    .put("skills", Map.of_pairs(List.filled_by(200, i => (code(i), "expert"))))
    .put("capacity", 100)
  put(boss, "/agents/{name}", profile.finish())
  put(boss, "/agents/{name}/duty", `{"is_on_duty":true}`)
}

fn open_ticket(customer: web.Client, topic: Int, tier: Int, text: Str) -> Ticket {
  body = json.object().put("topic", code(topic)).put("language", code(0)).put("tier", code(tier))
  customer.post_json<Ticket>("/tickets", body.put("text", text).finish())
}

// Gives a ticket all the transfers that it may have, which leave it in the first language.
fn fill_history(boss: web.Client, id: Str, note: Str) {
  for i in 1..=200 {
    body = json.object().put("note", note).put("language", code(i % 50)).put("min_grade", "expert")
    _ = boss.post_json<Ticket>("/tickets/{id}/transfer", body.finish())
  }
}

fn notes_on(boss: web.Client, id: Str) -> List<Text> {
  var notes = List<Text>(), from = ""
  loop {
    page = boss.get_json<Transfers>("/tickets/{id}/transfers?limit=200&from={from}")
    notes += page.transfers.map(transfer => transfer.note)
    from = page.next else return notes
  }
}

// Gives the boss as many open tickets as a customer may have, all due before anyone else's and all
// with this note. Each list that has them is then as large as it can be.
fn check_longest_lists(boss: web.Client, note: Str) {
  for _ in 1..tickets_each {
    id = open_ticket(boss, 0, 49, "Help").id
    body = json.object().put("note", note).put("min_grade", "expert")
    _ = boss.post_json<Ticket>("/tickets/{id}/transfer", body.finish())
  }

  put(boss, "/agents/boss/duty", `{"is_on_duty":true}`)
  for _ in 0..100 { _ = boss.post_json<Ticket>("/next", json.object().finish()) }
  require_notes(boss, "/agents/boss/tickets", 100, note)
  require_notes(boss, "/tickets?limit=200", 200, note)
  require_notes(boss, "/reports/open?limit=200", 200, note)
}

fn require_notes(boss: web.Client, path: Url, count: Size, note: Str) {
  notes = boss.get_json<Tickets>(path).tickets.filter_map(ticket => ticket.last_transfer?.note)
  if notes != List<Text>.filled(count, note) { panic("a list is short of a note") }
}

fn status_of_post(client: web.Client, path: Url, body: Str = "") -> u16 {
  request = web.Request { method: "POST", body: :bytes("application/json", body) }
  client.send(path, request).status() else panic("there was no response")
}

// Has customers open the longest tickets until one is refused for lack of room.
fn fill_memory() {
  fields = json.object().put("topic", code(0)).put("language", code(0)).put("tier", code(0))
  ticket = fields.put("text", "x".repeat(10_000)).finish()

  // They all join first, since a desk that's nearly full has no memory for hashing a password.
  for customer in List.filled_by(60, number => signed_in("/join", "filler-{number}")) {
    for _ in 0..tickets_each {
      if status_of_post(customer, "/tickets", ticket) == 507 { return }
    }
  }

  panic("the desk didn't fill up")
}

// A simulated server has no memory limit, so only this can show a desk that's too full to put
// tickets back in the queue.
fn check_logouts_on_full_desk() {
  server = start([
    exec.EnvVar { name: "DATA", value: "full" },
    exec.EnvVar { name: "STET_MEMORY", value: "128M" },
  ])

  boss = signed_in("/login", "boss")
  fill_catalog(boss)
  names = List.filled_by(10, i => "agent-{i}")
  agents = names.map(name => signed_in("/join", name))
  for i, agent in agents {
    hire(boss, names[i])
    for _ in 0..100 {
      _ = open_ticket(agent, 0, 0, "Help")
      _ = agent.post_json<Ticket>("/next", json.object().finish())
    }
  }

  fill_memory()
  for agent in agents {
    if status_of_post(agent, "/logout") != 204 { panic("a logout was refused") }
    if status_of_post(agent, "/next") != 401 { panic("a session outlasted its logout") }
  }

  if not names.any(name => boss.get_json<Agent>("/agents/{name}").is_on_duty) {
    panic("the desk had room for everyone, so this tested nothing")
  }

  _ = exec.stop(server, :kill, 0s)
}

fn main() {
  var server = start()
  boss = signed_in("/login", "boss")
  fill_catalog(boss)
  fill_calendar(boss)
  _ = tasks.map_index(customers, max_tasks: 8, number => {
    customer = signed_in("/join", "customer-{number}")
    for i in 0..tickets_each { _ = open_ticket(customer, i, 0, "Help") }
  })

  longest_text = "\u{1}".repeat(10_000)  // Each of these takes six bytes in JSON.
  urgent = open_ticket(boss, 199, 49, longest_text)
  fill_history(boss, urgent.id, longest_text)
  gaps = boss.get_json<Gaps>("/reports/gaps").gaps
  if gaps.size != 200 * 50 { panic("a gap is missing") }
  if gaps.sum(gap => gap.stuck_tickets) != customers * tickets_each + 1 {
    panic("a ticket is missing")
  }

  if not boss.get_json<Tickets>("/reports/late").tickets.is_empty() { panic("nothing is late yet") }

  open = boss.get_json<Report>("/reports/open?limit=200&language={code(0)}")
  if open.total != customers * tickets_each + 1 or open.tickets.first()?.id != some(urgent.id) {
    panic("the open list is wrong")
  }

  hire(boss, "boss")
  taken = List.filled_by(100, _ => boss.post_json<Ticket>("/next", json.object().finish()).id)
  if taken[0] != urgent.id { panic("the most urgent ticket didn't come first") }

  // It's all really on the disk.
  _ = exec.stop(server, :kill, 0s)
  server = start()
  held = boss.get_json<Tickets>("/agents/boss/tickets").tickets.map(ticket => ticket.id)
  if held != taken.sorted() { panic("an assignment is lost") }
  saved = boss.get_json<Messages>("/tickets/{urgent.id}/messages").messages
  if saved != [Message { text: longest_text }] { panic("a message is lost") }
  if notes_on(boss, urgent.id) != List.filled(200, longest_text) { panic("a transfer is lost") }

  put(boss, "/agents/boss/duty", `{"is_on_duty":false}`)
  stuck = boss.get_json<Gaps>("/reports/gaps").gaps.sum(gap => gap.stuck_tickets)
  if stuck != customers * tickets_each + 1 { panic("a ticket isn't back in the queue") }

  check_longest_lists(boss, longest_text)
  if exec.stop(server, :term, 10s) is not :exited(0) { panic("the server didn't stop cleanly") }

  check_logouts_on_full_desk()
}

// Tests of the whole server: what survives a failure, and who can reach what.
import json
import tasks
import server/access_test { Customer }
import server/request_search
import server/scenarios { Reply, TestClient, anonymous, kill, move_clock, start }
import server/two_worlds
import ./desks { with_two_tiers }
import ./scenes { hire, log_in, next, open_ticket, profile, sign_up, transfer }

test "a ticket's clock runs on while the server is down" with scenarios {
  with_two_tiers(() => {
    (ann, eve) = (sign_up("ann"), hire("eve"))
    id = open_ticket(ann)
    expect next(eve) == id
    kill()
    move_clock(45m)
    start([])
    ticket = eve.get("/tickets/{id}")
    expect ticket.text_at("agent") == "eve" and ticket.int_at("minutes_used") == 45
  })
}

fn ask_with_key(agent: TestClient, i: Int) -> Reply {
  agent.with_header("idempotency-key", "key-{i}").post("/next", "")
}

// This runs many times, with a crash, a power loss or a disk fault at each write and sync in turn.
test "whatever fails, a ticket that was handed out stays so, and a retry takes no second one"
    with scenarios {
  with_two_tiers(() => {
    (ann, eve) = (sign_up("ann"), hire("eve"))
    ids = [open_ticket(ann), open_ticket(ann), open_ticket(ann)]
    replies = simulate(() => tasks.map_index(2, i => ask_with_key(eve, i)))
    retried = tasks.map_index(2, i => ask_with_key(eve, i).text_at("id"))
    for i, reply in replies {
      if reply.end is :status(200) { expect reply.text_at("id") == retried[i] }
    }

    expect retried.sorted() == ids[..2]
    expect eve.get("/agents/eve/tickets").int_at("tickets.size") == 2
  })
}

// Makes a customer who has tickets under way. An agent counts as staff here, since they may be
// given anyone's ticket. conversation.tests checks that they see only those that they hold.
fn set_up_customer(name: Str) -> Customer {
  (customer, spare, boss) = (sign_up(name), log_in(name), log_in("boss"))
  (first, second) = (open_ticket(customer), open_ticket(customer))
  agent = hire("agent-{boss.get("/agents").int_at("agents.size")}", capacity: 100)
  expect transfer(boss, first, `"min_grade":"advanced"`).status() == 200
  while next(agent) is not none {}

  text = json.object().put("text", "About {name}").finish()
  expect agent.post("/tickets/{first}/question", text).status() == 200
  expect customer.post("/tickets/{first}/messages", text).status() == 200
  expect agent.post("/tickets/{second}/question", text).status() == 200
  expect boss.put("/supervisors/{agent.name}", "").status() == 204
  expect boss.delete("/supervisors/{agent.name}").status() == 204
  for path in ["/calendar", "/tiers/gold"] {
    expect boss.put(path, boss.get(path).body).status() == 204
  }

  Customer {
    people: [customer],
    staff: [boss, agent],
    staff_only: [
      "/topics/*",
      "/languages/*",
      "/tiers/*",
      "/supervisors/*",
      "/reports/*",
      "PUT /calendar",
      "/agents/*",
      "/next",
      "/tickets/:id/question",
      "/tickets/:id/reply",
      "/tickets/:id/release",
      "/tickets/:id/transfer",
      "/tickets/:id/transfers",
    ],
    leavers: [(spare, spare.new_request("POST", "/logout", ""))],
  }
}

test "each route keeps customers apart" with scenarios {
  set_time_limit(5m)
  access_test.run(with_two_tiers, set_up_customer, [:shared_reply("GET /calendar")])
}

// This sends generated requests, and fails if one breaks a rule in state/rules.stet, panics or
// gets a 500.
test "no sequence of requests breaks a rule" (seed: request_search.Seed) with scenarios {
  set_time_limit(5m)
  request_search.run(with_two_tiers, seed, set_up_customer)
}

const secret_ticket =
  `{"topic":"billing","language":"en","tier":"gold","text":"My card was stolen"}`

// Ann opens a ticket in only one of two worlds, and the others have to be sent the same in both.
test "another customer can't tell that Ann has a ticket" with scenarios {
  two_worlds.run(with_two_tiers, worlds => {
    (ann, bo) = (sign_up("ann"), sign_up("bo"))
    _ = open_ticket(bo)
    _ = worlds.secretly(
      owner: ann,
      outsiders: [bo, anonymous()],
      () => ann.post("/tickets", secret_ticket),
    )
  })
}

// Each of them misses one thing that it takes, so not even `POST /next` may tell them.
test "an agent who can't be given Ann's ticket can't tell that it's in the queue" with scenarios {
  set_time_limit(2m)
  two_worlds.run(with_two_tiers, worlds => {
    (boss, ann) = (log_in("boss"), sign_up("ann"))
    (novice, french, resting, full) =
      (hire("ned", "novice"), hire("max"), hire("ada"), hire("eve", capacity: 1))
    expect boss.put("/agents/max", profile("expert", 3).replace("en", "fr")).status() == 204
    expect boss.put("/agents/ada/duty", `{"is_on_duty":false}`).status() == 204
    other = open_ticket(sign_up("bo"))
    expect next(full) == other

    outsiders = [novice, french, resting, full]
    id = worlds
      .secretly(owner: ann, outsiders, () => ann.post("/tickets", secret_ticket))
      .text_at("id")
    for agent in outsiders { _ = agent.post("/next", "") }
    act_on(id, outsiders)
  })
}

fn act_on(id: Str, clients: [TestClient]) {
  for client in clients {
    for verb in ["messages", "question", "reply", "release", "withdraw"] {
      _ = client.post("/tickets/{id}/{verb}", `{"text":"Hello"}`)
    }

    _ = transfer(client, id, `"topic":"login"`)
  }
}

// Max is as well qualified as Eve, and had the ticket until he released it.
test "an agent can't tell what becomes of a ticket that another agent holds" with scenarios {
  set_time_limit(2m)
  (by_customer, verb) =
    each((true, "messages"), (true, "withdraw"), (false, "question"), (false, "reply"))
  two_worlds.run(with_two_tiers, worlds => {
    (ann, eve, max) = (sign_up("ann"), hire("eve"), hire("max"))
    (other, id) = (open_ticket(sign_up("bo")), open_ticket(ann))
    expect next(max) == other and next(max) == id
    expect max.post("/tickets/{id}/release", "").status() == 200 and next(eve) == id

    sender = if by_customer { ann } else { eve }
    _ = worlds.secretly(
      owner: ann,
      outsiders: [max],
      () => sender.post("/tickets/{id}/{verb}", `{"text":"My PIN is 1234"}`),
    )
    act_on(id, [max])
  })
}

// The two worlds differ only in the note. Max had the ticket before Eve.
test "neither the customer nor an earlier agent can tell what a transfer's note says"
    with scenarios {
  set_time_limit(2m)
  two_worlds.run(with_two_tiers, worlds => {
    (boss, ann, eve, max) = (log_in("boss"), sign_up("ann"), hire("eve"), hire("max"))
    id = open_ticket(ann)
    expect next(max) == id
    _ = worlds.secretly_either(
      owner: boss,
      outsiders: [ann, max],
      () => boss.post("/tickets/{id}/transfer", `{"min_grade":"expert","note":"She is rude"}`),
      () => boss.post("/tickets/{id}/transfer", `{"min_grade":"expert","note":"Max is too slow"}`),
    )
    expect next(eve) == id
  })
}

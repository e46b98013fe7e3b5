// Tests of the whole server: what survives a failure, and who can reach what.
import json
import tasks
import server/access_test { Customer }
import server/request_search
import server/scenarios { Reply, TestClient, anonymous, kill, move_clock, start }
import server/two_worlds
import ./scenes { hire, log_in, next, open_ticket, sign_up, with_desk }

test "a ticket's clock runs on while the server is down" with scenarios {
  with_desk(() => {
    (ann, eve) = (sign_up("ann"), hire("eve"))
    id = open_ticket(ann)
    expect next(eve) == id
    kill()
    move_clock(45m)
    start([])
    ticket = eve.get("/tickets/{id}")
    expect ticket.text_at("agent") == "eve" and ticket.int_at("minutes_used") == 45
  })
}

fn ask_with_key(agent: TestClient, i: Int) -> Reply {
  agent.with_header("idempotency-key", "key-{i}").post("/next", "")
}

// This runs many times, with a crash, a power loss or a disk fault at each write and sync in turn.
test "whatever fails, a ticket that was handed out stays so, and a retry takes no second one"
    with scenarios {
  with_desk(() => {
    (ann, eve) = (sign_up("ann"), hire("eve"))
    ids = [open_ticket(ann), open_ticket(ann), open_ticket(ann)]
    replies = simulate(() => tasks.map_index(2, i => ask_with_key(eve, i)))
    retried = tasks.map_index(2, i => ask_with_key(eve, i).text_at("id"))
    for i, reply in replies {
      if reply.end is :status(200) { expect reply.text_at("id") == retried[i] }
    }

    expect retried.sorted() == ids[..2]
    expect eve.get("/agents/eve/tickets").int_at("tickets.size") == 2
  })
}

// Makes a customer who has tickets under way. An agent counts as staff here, since they may be
// given anyone's ticket. conversation.tests checks that they see only those that they hold.
fn set_up_customer(name: Str) -> Customer {
  (customer, spare, boss) = (sign_up(name), log_in(name), log_in("boss"))
  (first, second) = (open_ticket(customer), open_ticket(customer))
  agent = hire("agent-{boss.get("/agents").int_at("agents.size")}", capacity: 100)
  while next(agent) is not none {}

  text = json.object().put("text", "About {name}").finish()
  expect agent.post("/tickets/{first}/question", text).status() == 200
  expect customer.post("/tickets/{first}/messages", text).status() == 200
  expect agent.post("/tickets/{second}/question", text).status() == 200
  expect boss.put("/supervisors/{agent.name}", "").status() == 204
  expect boss.delete("/supervisors/{agent.name}").status() == 204
  for path in ["/calendar", "/tiers/gold"] {
    expect boss.put(path, boss.get(path).body).status() == 204
  }

  Customer {
    people: [customer],
    staff: [boss, agent],
    staff_only: [
      "/topics/*",
      "/languages/*",
      "/tiers/*",
      "/supervisors/*",
      "/reports/*",
      "PUT /calendar",
      "/agents/*",
      "/next",
      "/tickets/:id/question",
      "/tickets/:id/reply",
      "/tickets/:id/release",
    ],
    leavers: [(spare, spare.new_request("POST", "/logout", ""))],
  }
}

test "each route keeps customers apart" with scenarios {
  set_time_limit(5m)
  access_test.run(with_desk, set_up_customer, [:shared_reply("GET /calendar")])
}

// This sends generated requests, and fails if one breaks a rule in state.stet, panics or gets
// a 500.
test "no sequence of requests breaks a rule" (seed: request_search.Seed) with scenarios {
  set_time_limit(5m)
  request_search.run(with_desk, seed, set_up_customer)
}

// Ann opens a ticket in only one of two worlds, and the others have to be sent the same in both.
test "another customer can't tell that Ann has a ticket" with scenarios {
  two_worlds.run(with_desk, worlds => {
    (ann, bo) = (sign_up("ann"), sign_up("bo"))
    _ = open_ticket(bo)
    body = `{"topic":"billing","language":"en","tier":"gold","text":"My card was stolen"}`
    _ = worlds.secretly(owner: ann, outsiders: [bo, anonymous()], () => ann.post("/tickets", body))
  })
}

// What becomes of an agent's tickets when they go off duty.
import tasks
import server/scenarios { Reply, TestClient, day, move_clock }
import ./desks { with_generalist, with_one_agent, with_one_hour_tier }
import ./replies { each_shown, outcome, shown }
import ./scenes { hire, log_in, next, open_ticket, profile, say, set_duty, sign_up }

fn summary(ticket: Reply) -> Text { shown(ticket, "status agent minutes_used minutes_left") }

fn held_by(agent: TestClient) -> List<Text> {
  each_shown(agent.get("/agents/{agent.name}/tickets"), "tickets", "id")
}

// Eve and Max are experts on duty. Eve holds two of Ann's tickets: `running` shows 35 minutes, and
// `asked` has awaited Ann since it showed 5.
data Shift { ann: TestClient, eve: TestClient, max: TestClient, running: Text, asked: Text }

fn with_shift(scene: fn(Shift)) {
  with_one_hour_tier(() => {
    (ann, eve, max) = (sign_up("ann"), hire("eve"), hire("max"))
    (running, asked) = (open_ticket(ann), open_ticket(ann))
    expect next(eve) == running and next(eve) == asked
    move_clock(5m)
    expect say(eve, asked, "question").status() == 200
    move_clock(30m)
    scene(Shift { ann, eve, max, running, asked })
  })
}

test "going off duty gives up the running tickets, and keeps those that await a customer"
    with scenarios {
  with_shift((Shift { ann, eve, max, running, asked }) => {
    set_duty(eve, false)
    expect summary(ann.get("/tickets/{running}")) == "queued null 35 25"
    expect ann.get("/tickets/{running}").text_at("required_grade") == "advanced"
    expect eve.get("/tickets/{running}").status() == 404
    expect summary(eve.get("/tickets/{asked}")) == "awaiting_customer eve 5 55"
    expect held_by(eve) == [asked]
    expect next(max) == running and next(max) is none
  })
}

test "an answer sends a ticket to the queue if its agent is off duty" with scenarios {
  with_shift((Shift { ann, eve, max, running, asked }) => {
    set_duty(eve, false)
    expect next(max) == running
    answered = say(ann, asked, "messages")
    expect answered.status() == 200 and summary(answered) == "queued null 5 55"
    set_duty(eve, true)
    expect held_by(eve).is_empty() and next(max) == asked
  })
}

test "an agent who is back before the answer keeps that ticket, and gets no other back"
    with scenarios {
  with_shift((Shift { ann, eve, asked, .. }) => {
    set_duty(eve, false)
    set_duty(eve, true)
    expect summary(say(ann, asked, "messages")) == "assigned eve 5 55"
    set_duty(eve, true)
    expect held_by(eve) == [asked]
  })
}

test "a ticket is reported as stuck when a supervisor sets the only agent off duty" with scenarios {
  with_one_hour_tier(() => {
    (boss, ann, eve) = (log_in("boss"), sign_up("ann"), hire("eve"))
    id = open_ticket(ann)
    expect next(eve) == id
    expect boss.put("/agents/eve/duty", `{"is_on_duty":false}`).status() == 204
    expect ann.get("/tickets/{id}").text_at("status") == "queued"
    expect boss.get("/reports/gaps").body
      == `{"gaps":[{"topic":"billing","language":"en","best_grade_on_duty":null,"stuck_tickets":1}]}`
  })
}

test "an agent who is off duty may still act on a ticket that awaits its customer" with scenarios {
  (verb, expected) = each(
    ("question", "awaiting_customer eve 5 55"),
    ("reply", "replied null 5 55"),
    ("release", "awaiting_customer null 5 55"),
  )

  with_shift((Shift { eve, asked, .. }) => {
    set_duty(eve, false)
    expect summary(say(eve, asked, verb)) == expected
  })
}

test "going off duty at night gives up the agent's own tickets, and nobody else's" with scenarios {
  with_shift((Shift { ann, eve, max, running, .. }) => {
    other = open_ticket(ann)
    expect next(max) == other
    move_clock(10h)
    set_duty(eve, false)
    expect summary(ann.get("/tickets/{running}")) == "queued null 479 -419"
    expect held_by(max) == [other]
  })
}

test "going off duty costs a ticket no time, even while the machine's clock is wrong"
    with scenarios {
  error = each(day, -day)
  with_shift((Shift { ann, eve, running, .. }) => {
    move_clock(error)
    set_duty(eve, false)
    move_clock(-error)
    expect summary(ann.get("/tickets/{running}")) == "queued null 35 25"
  })
}

test "unlike a change of duty, a new profile or a removal counts a fast clock's time for good"
    with scenarios {
  is_removal = each(false, true)
  with_shift((Shift { ann, running, .. }) => {
    (boss, path) = (log_in("boss"), "/agents/max")
    move_clock(day)
    reply = if is_removal { boss.delete(path) } else { boss.put(path, profile("novice", 1)) }
    move_clock(-day)
    expect reply.status() == 204
    expect summary(ann.get("/tickets/{running}")) == "assigned eve 515 -455"
  })
}

test "an agent who goes off duty just as they get a ticket and an answer is left with neither"
    with scenarios {
  with_shift((Shift { ann, eve, max, running, asked }) => {
    newest = open_ticket(ann)
    _ = simulate(only: [], () => tasks.map_index(3, i => match i {
      0 => set_duty(eve, false)
      1 => { expect say(ann, asked, "messages").status() == 200 }
      else => { expect eve.post("/next", "").status() is 200 | 409 }
    }))

    expect held_by(eve).is_empty()
    expect next(max) == running and next(max) == asked and next(max) == newest
  })
}

fn is_on_duty(name: Str) -> Bool {
  log_in("boss").get("/agents/{name}").json_at("is_on_duty") == "true"
}

test "logging out puts an agent off duty, though they have another session" with scenarios {
  with_generalist(() => {
    (ann, first) = (log_in("ann"), log_in("max"))
    (a, b) = (open_ticket(ann), open_ticket(ann))
    expect next(first) == a and next(first) == b
    expect say(first, b, "question").status() == 200
    second = log_in("max")
    move_clock(5m)
    expect first.post("/logout", "").status() == 204 and first.get("/catalog").status() == 401

    expect second.get("/agents/max").json_at("is_on_duty") == "false"
    expect outcome(second.post("/next", "")) == "409 off_duty"
    expect summary(ann.get("/tickets/{a}")) == "queued null 5 115"
    expect summary(ann.get("/tickets/{b}")) == "awaiting_customer max 0 120"
    expect log_in("sue").get("/reports/gaps").body
      == `{"gaps":[{"topic":"billing","language":"en","best_grade_on_duty":null,"stuck_tickets":1},`
        + `{"topic":"api","language":"en","best_grade_on_duty":null,"stuck_tickets":0}]}`

    expect summary(say(ann, b, "messages")) == "queued null 0 120"
    expect log_in("max").get("/agents/max").json_at("is_on_duty") == "false"
  })
}

test "neither a session's expiry nor someone else's logout changes an agent's duty" with scenarios {
  with_shift((Shift { ann, eve, max, running, asked }) => {
    for other in [ann, max, log_in("boss")] {
      expect other.post("/logout", "").status() == 204 and other.get("/catalog").status() == 401
    }

    move_clock(day * 31)
    expect eve.post("/logout", "").status() == 401
    expect is_on_duty("eve") and held_by(log_in("eve")) == [running, asked]
  })
}

test "whatever fails, an agent's logout ends both their session and their duty, or neither"
    with scenarios {
  with_shift((Shift { eve, max, running, .. }) => {
    reply = simulate(() => eve.post("/logout", ""))
    has_session = eve.get("/catalog").status() == 200
    if reply.end is :status(204) { expect not has_session }
    expect is_on_duty("eve") == has_session
    expect next(max) == if has_session { none } else { some(running) }
  })
}

test "nothing that a session sends as it logs out leaves its agent on duty" with scenarios {
  with_shift((Shift { ann, eve, asked, .. }) => {
    _ = open_ticket(ann)
    _ = simulate(only: [], () => tasks.map_index(3, i => match i {
      0 => { expect eve.post("/logout", "").status() == 204 }
      1 => {
        expect eve.put("/agents/eve/duty", `{"is_on_duty":true}`).status() is 204 | 401
      }
      else => { expect eve.post("/next", "").status() is 200 | 401 }
    }))

    expect not is_on_duty("eve") and held_by(log_in("eve")) == [asked]
  })
}

test "an agent keeps their tickets when they lose a skill, and none when they're removed"
    with scenarios {
  with_one_agent(() => {
    (boss, ann, max) = (log_in("boss"), log_in("ann"), log_in("max"))
    (a, b) = (open_ticket(ann), open_ticket(ann))
    expect next(max) == a and next(max) == b
    move_clock(5m)
    for id in [a, b] { expect say(max, id, "question").status() == 200 }

    expect boss.put("/agents/max", `{"languages":["en"],"skills":{},"capacity":3}`).status() == 204
    expect summary(say(ann, a, "messages")) == "assigned max 5 115"
    expect boss.delete("/agents/max").status() == 204
    move_clock(30m)
    expect summary(ann.get("/tickets/{a}")) == "queued null 35 85"
    expect summary(ann.get("/tickets/{b}")) == "awaiting_customer null 5 115"
    expect summary(say(ann, b, "messages")) == "queued null 5 115"
  })
}

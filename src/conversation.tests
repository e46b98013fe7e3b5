import tasks
import server/scenarios { Reply, TestClient, day, move_clock }
import ./desks { with_one_agent, with_two_tiers }
import ./replies { each_shown }
import ./scenes { hire, log_in, next, open_ticket, say, sign_up }

test "a ticket's messages are for its customer, its agent and supervisors" with scenarios {
  with_two_tiers(() => {
    (boss, ann, eve, max) = (log_in("boss"), sign_up("ann"), hire("eve"), hire("max"))
    id = open_ticket(ann)
    expect next(eve) == id and say(ann, id, "messages").status() == 200
    for reader in [ann, eve, boss] {
      listed = reader.get("/tickets/{id}/messages")
      expect listed.text_at("messages.0.text") == "Help for ann"
      expect listed.text_at("messages.1.text") == "messages by ann"
    }

    expect max.get("/tickets/{id}/messages").status() == 404
    expect [eve, boss, max].map(other => say(other, id, "messages").status()) == [403, 403, 404]
  })
}

test "the clock stops at a question, goes on at the answer, and ends at the reply" with scenarios {
  with_two_tiers(() => {
    (ann, eve) = (sign_up("ann"), hire("eve", capacity: 1))
    (id, second) = (open_ticket(ann), open_ticket(ann))
    expect next(eve) == id
    move_clock(10m)
    expect say(eve, id, "question").text_at("status") == "awaiting_customer"
    move_clock(day)
    expect eve.post("/next", "").text_at("error") == "no_room"

    answered = say(ann, id, "messages")
    expect answered.text_at("status") == "assigned" and answered.int_at("minutes_used") == 10
    move_clock(5m)
    expect say(eve, id, "reply").text_at("status") == "replied"
    move_clock(day)
    expect ann.get("/tickets/{id}").contains(`"minutes_used":15,"minutes_left":105,"is_late":false`)
    expect ann.get("/tickets/{id}/messages").text_at("messages.3.kind") == "reply"
    expect say(ann, id, "messages").text_at("error") == "closed"
    expect next(eve) == second
  })
}

test "parts of a minute add up across questions" with scenarios {
  with_two_tiers(() => {
    (ann, eve) = (sign_up("ann"), hire("eve"))
    id = open_ticket(ann)
    expect next(eve) == id
    for _ in 0..4 {
      move_clock(31s)
      expect say(eve, id, "question").status() == 200
      move_clock(1h)
      expect say(ann, id, "messages").status() == 200
    }

    expect ann.get("/tickets/{id}").int_at("minutes_used") == 2
  })
}

test "a released ticket that awaits its customer isn't offered, and doesn't widen" with scenarios {
  with_two_tiers(() => {
    (ann, eve, ada) = (sign_up("ann"), hire("eve"), hire("ada", "advanced"))
    id = open_ticket(ann)
    expect next(eve) == id and say(eve, id, "question").status() == 200
    expect eve.post("/tickets/{id}/release", "").json_at("agent") == "null"
    move_clock(day)
    expect next(eve) is none
    expect say(ann, id, "messages").text_at("status") == "queued" and next(ada) is none
    move_clock(30m)
    expect next(ada) == id
  })
}

test "who may ask, reply, release and withdraw" with scenarios {
  (verb, allowed) =
    each(("question", "eve"), ("reply", "eve"), ("release", "eve boss"), ("withdraw", "ann boss"))
  with_two_tiers(() => {
    (ann, eve, max) = (sign_up("ann"), hire("eve"), hire("max"))
    for client in [max, ann, eve, log_in("boss")] {
      id = open_ticket(ann)
      expect next(eve) == id
      expected = if allowed.contains(client.name) {
        200
      } else if client.name == "max" {
        404
      } else {
        403
      }

      expect say(client, id, verb).status() == expected
      _ = ann.post("/tickets/{id}/withdraw", "")
    }
  })
}

test "a ticket at its limit of messages can still be answered and closed" with scenarios {
  with_two_tiers(() => {
    (ann, eve) = (sign_up("ann"), hire("eve"))
    id = open_ticket(ann)
    expect next(eve) == id
    for _ in 1..200 { expect say(ann, id, "messages").status() == 200 }
    for _ in 0..200 { expect say(eve, id, "question").status() == 200 }
    expect say(ann, id, "messages").status() == 200
    expect say(ann, id, "messages").text_at("error") == "too_many_messages"
    expect say(eve, id, "question").text_at("error") == "too_many_messages"
    expect say(eve, id, "reply").status() == 200
  })
}

test "when a reply and a withdrawal cross, only one closes the ticket" with scenarios {
  with_two_tiers(() => {
    (ann, eve) = (sign_up("ann"), hire("eve"))
    id = open_ticket(ann)
    expect next(eve) == id
    statuses = simulate(only: [], () => tasks.map_index(2, i => {
      if i == 0 { say(eve, id, "reply").status() } else { say(ann, id, "withdraw").status() }
    }))

    is_replied = ann.get("/tickets/{id}").text_at("status") == "replied"
    expect statuses == if is_replied { [200, 409] } else { [404, 200] }
    expect ann.get("/tickets/{id}/messages").int_at("messages.size")
      == if is_replied { 2 } else { 1 }
  })
}

// Sends the longest messages that there are, withdrawing each ticket once it's full, until the
// server refuses one or has taken 25 MB. Returns the last reply.
fn flood(customer: TestClient) -> Reply {
  longest = json.object().put("text", "x".repeat(10_000)).finish()
  var id = open_ticket(customer)
  for sent in 1..2_500 {
    reply = customer.post("/tickets/{id}/messages", longest)
    if reply.status() != 200 { return reply }
    if sent % 199 == 0 {
      expect customer.post("/tickets/{id}/withdraw", "").status() == 200
      id = open_ticket(customer)
    }
  }

  customer.post("/tickets/{id}/messages", longest)
}

test "one customer can't fill the server" with scenarios {
  set_time_limit(2m)
  with_two_tiers(() => {
    (ann, mal, eve) = (sign_up("ann"), sign_up("mal"), hire("eve"))
    id = open_ticket(mal)
    expect next(eve) == id
    refused = flood(mal)
    expect refused.status() == 409 and refused.text_at("error") == "too_much_text"

    // Nobody else is held up, and nor is a ticket that Mal already has.
    longest = json.object().put("text", "x".repeat(10_000)).finish()
    expect ann.post("/tickets/{open_ticket(ann)}/messages", longest).status() == 200
    expect eve.post("/tickets/{id}/question", longest).status() == 200
    expect mal.post("/tickets/{id}/messages", longest).text_at("status") == "assigned"
    expect mal.post("/tickets/{id}/messages", longest).text_at("error") == "too_much_text"
    expect eve.post("/tickets/{id}/reply", longest).status() == 200
  })
}

test "a customer who has used up their messages can still be asked a question" with scenarios {
  with_two_tiers(() => {
    (ann, eve) = (sign_up("ann"), hire("eve"))
    id = open_ticket(ann)
    for _ in 1..200 { expect say(ann, id, "messages").status() == 200 }
    expect next(eve) == id and say(eve, id, "question").status() == 200
    move_clock(day)
    expect ann.get("/tickets/{id}").int_at("minutes_used") == 0
  })
}

test "whether a message fits depends only on how many its own side has sent" with scenarios {
  sides = List.filled_by(3, _ => each("question", "messages"))
  with_two_tiers(() => {
    (ann, eve) = (sign_up("ann"), hire("eve"))
    id = open_ticket(ann)
    expect next(eve) == id
    var sent = Map.of_pairs([("question", 0), ("messages", 1)]), is_owed = false
    for verb in sides {
      is_question = verb == "question"
      for _ in 0..101 {
        fits = (sent.get(verb) else 0) < 200 or (is_owed and not is_question)
        status = say(if is_question { eve } else { ann }, id, verb).status()
        expect status == if fits { 200 } else { 409 }
        if not fits { break }
        sent.increment(verb)
        is_owed = is_question
      }
    }
  })
}

test "a ticket's messages come in pages, oldest first" with scenarios {
  with_one_agent(() => {
    (ann, max) = (log_in("ann"), log_in("max"))
    body = `{"topic":"billing","language":"en","tier":"gold","text":"one"}`
    a = ann.post("/tickets", body).text_at("id")
    expect next(max) == a and say(max, a, "question", "two").status() == 200
    expect say(ann, a, "messages", "three").status() == 200

    first = ann.get("/tickets/{a}/messages?limit=2")
    expect each_shown(first, "messages", "text kind") == ["one from_customer", "two question"]
    rest = ann.get("/tickets/{a}/messages?limit=2&from={first.text_at("next")}")
    expect each_shown(rest, "messages", "text") == ["three"] and rest.json_at("next") == "null"
    for limit in [0, 201] {
      expect ann.get("/tickets/{a}/messages?limit={limit}").status() == 400
    }
  })
}

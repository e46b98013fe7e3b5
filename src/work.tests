import tasks
import server/scenarios { TestClient, day, kill, move_clock, start, stored_rows }
import ./desks { with_generalist, with_one_agent, with_two_tiers }
import ./replies { each_shown, outcome }
import ./scenes { hire, log_in, next, open_ticket, profile, say, sign_up }

test "a ticket starts with experts, and widens on its tier's schedule" with scenarios {
  with_two_tiers(() => {
    (ann, eve, ada, ned) =
      (sign_up("ann"), hire("eve"), hire("ada", "advanced"), hire("ned", "novice"))
    ids = [open_ticket(ann), open_ticket(ann), open_ticket(ann)]
    expect next(eve) == ids[0]
    move_clock(29m)
    expect next(ada) is none
    move_clock(1m)
    expect next(ned) is none and next(ada) == ids[1]
    move_clock(60m)
    expect next(ned) == ids[2]
  })
}

test "neither the language nor the topic is relaxed, however long a ticket waits" with scenarios {
  with_two_tiers(() => {
    (ann, eve) = (sign_up("ann"), hire("eve"))
    _ = open_ticket(ann, language: "fr")
    _ = open_ticket(ann, topic: "login")
    move_clock(day * 3_650)
    expect next(log_in(eve.name)) is none
  })
}

test "the least time left comes first, whatever the tier, the age or the skill" with scenarios {
  with_two_tiers(() => {
    (ann, eve) = (sign_up("ann"), hire("eve"))
    broad = `{"languages":["en","fr"],"skills":{"billing":"expert","login":"expert"},"capacity":9}`
    expect log_in("boss").put("/agents/eve", broad).status() == 204
    old_basic = open_ticket(ann, "basic", "login", "fr")
    move_clock(7h)
    new_basic = open_ticket(ann, "basic")
    gold = open_ticket(ann, "gold", "login")
    expect next(eve) == old_basic and next(eve) == gold and next(eve) == new_basic
  })
}

test "tickets opened overnight are tied, and go oldest first" with scenarios {
  with_two_tiers(() => {
    (ann, eve) = (sign_up("ann"), hire("eve"))
    broad = profile("expert", 9).replace(`"en"`, `"en","fr"`)
    expect log_in("boss").put("/agents/eve", broad).status() == 204
    move_clock(10h)
    ids = ["fr", "en", "fr", "en"].map(language => open_ticket(ann, language: language))
    for id in ids { expect next(eve) == id }
  })
}

// The claims give a tie to the lowest id, so they rest on this.
test "the oldest of tied tickets goes first, even if the machine's clock was set back"
    with scenarios {
  with_two_tiers(() => {
    (ann, eve) = (sign_up("ann"), hire("eve"))
    move_clock(12h)
    first = open_ticket(ann)
    move_clock(-1h)
    second = open_ticket(ann)
    kill()
    move_clock(-1h)
    start([])
    third = open_ticket(ann)
    expect next(eve) == first and next(eve) == second and next(eve) == third
  })
}

test "only an agent who is on duty and has room gets a ticket" with scenarios {
  with_two_tiers(() => {
    (ann, eve) = (sign_up("ann"), hire("eve", capacity: 1))
    ids = [open_ticket(ann), open_ticket(ann)]
    expect outcome(ann.post("/next", "")) == "403 not_an_agent"
    expect eve.get("/tickets/{ids[0]}").status() == 404
    expect next(eve) == ids[0] and outcome(eve.post("/next", "")) == "409 no_room"
    expect eve.get("/agents/eve/tickets").text_at("tickets.0.id") == ids[0]
    expect eve.put("/agents/eve/duty", `{"is_on_duty":false}`).status() == 204
    expect outcome(eve.post("/next", "")) == "409 off_duty"
    expect ann.get("/agents/eve/tickets").status() == 404
  })
}

test "a ticket goes back to the queue when its agent loses its language, or leaves" with scenarios {
  with_two_tiers(() => {
    (boss, ann, eve, max) = (log_in("boss"), sign_up("ann"), hire("eve"), hire("max"))
    id = open_ticket(ann)
    expect next(eve) == id
    expect boss.put("/agents/eve", profile("novice", 1)).status() == 204
    expect next(max) is none
    expect boss.put("/agents/eve", profile("expert", 1).replace("en", "fr")).status() == 204
    expect eve.get("/tickets/{id}").status() == 404 and next(max) == id
    expect boss.delete("/agents/max").status() == 204
    expect ann.get("/tickets/{id}").text_at("status") == "queued"
  })
}

test "agents who ask at once get different tickets, and no more than they have room for"
    with scenarios {
  with_two_tiers(() => {
    ann = sign_up("ann")
    agents = [hire("eve", capacity: 1), hire("max", capacity: 2)]
    ids = [open_ticket(ann), open_ticket(ann), open_ticket(ann), open_ticket(ann)]
    replies = simulate(only: [], () => tasks.map_index(6, i => agents[i % 2].post("/next", "")))
    taken = replies.filter(reply => reply.status() == 200).map(reply => reply.text_at("id"))
    expect taken.sorted() == ids[..3]
    expect replies.count(reply => reply.status() == 409) == 3
  })
}

test "a repeated request shows a lost ticket only as it was, and only to an agent" with scenarios {
  with_two_tiers(() => {
    (boss, ann, eve) = (log_in("boss"), sign_up("ann"), hire("eve"))
    id = open_ticket(ann)
    repeater = eve.with_header("idempotency-key", "first")
    first = repeater.post("/next", "")
    expect first.text_at("id") == id
    expect boss.post("/tickets/{id}/withdraw", "").status() == 200
    expect repeater.post("/next", "").body == first.body

    expect boss.delete("/agents/eve").status() == 204
    expect repeater.post("/next", "").text_at("error") == "already_done"
  })
}

test "a key looks again until it's given a ticket, and then always gets that one" with scenarios {
  with_generalist(() => {
    (ann, poller) = (log_in("ann"), log_in("max").with_header("idempotency-key", "k"))
    expect next(poller) is none
    (a, b) = (open_ticket(ann), open_ticket(ann))
    expect next(poller) == a and next(poller) == a
    start([])
    expect next(poller) == a and ann.get("/tickets/{b}").text_at("status") == "queued"
  })
}

fn stored_keys() -> Int {
  stored_rows().count(row => row.table.starts_with("kit_keys_used"))
}

// It's the stored keys that count toward a caller's limit.
test "only a poll that's given a ticket uses up a key" with scenarios {
  with_generalist(() => {
    max = log_in("max")
    for i in 0..3 {
      expect next(max.with_header("idempotency-key", "poll-{i}")) is none
    }

    expect stored_keys() == 0
    a = open_ticket(log_in("ann"))
    expect next(max.with_header("idempotency-key", "last")) == a and stored_keys() == 1
  })
}

test "polls with one key that cross new tickets take only one of them" with scenarios {
  with_generalist(() => {
    (ann, poller) = (log_in("ann"), log_in("max").with_header("idempotency-key", "k"))
    seen = simulate(only: [], () => tasks.map_index(4, i => {
      if i % 2 == 0 { return next(poller) }
      _ = open_ticket(ann)
      none
    }))

    given = next(poller)
    expect given is not none and seen.all(id => id is none or id == given)
    expect poller.get("/agents/max/tickets").int_at("tickets.size") == 1
  })
}

test "when a tier's hours are cut, its old tickets widen first and its new ones are due first"
    with scenarios {
  with_two_tiers(() => {
    (ann, eve, ada) = (sign_up("ann"), hire("eve"), hire("ada", "advanced"))
    earlier = [open_ticket(ann), open_ticket(ann), open_ticket(ann)]
    move_clock(30m)
    shorter = `{"hours":1,"widening":[{"after_minutes":30,"grade":"advanced"}]}`
    expect log_in("boss").put("/tiers/gold", shorter).status() == 204
    later = [open_ticket(ann), open_ticket(ann)]
    expect next(ada) == earlier[0]
    expect next(eve) == later[0] and next(eve) == later[1] and next(eve) == earlier[1]
  })
}

test "an agent whose capacity is lowered keeps their tickets, and gets no more until there's room"
    with scenarios {
  with_one_agent(() => {
    (ann, max) = (log_in("ann"), log_in("max"))
    (a, b, c) = (open_ticket(ann), open_ticket(ann), open_ticket(ann))
    expect next(max) == a and next(max) == b
    expect log_in("boss").put("/agents/max", profile("expert", 1)).status() == 204
    expect each_shown(max.get("/agents/max/tickets"), "tickets", "id") == [a, b]

    expect say(max, a, "reply").status() == 200
    expect outcome(max.post("/next", "")) == "409 no_room"
    expect say(max, b, "reply").status() == 200
    expect next(max) == c
  })
}

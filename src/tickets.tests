import server/scenarios { day, move_clock }
import ./desks { with_one_agent, with_two_tiers }
import ./scenes { log_in, open_ticket, sign_up }

test "a ticket is seen by its customer and by supervisors" with scenarios {
  with_two_tiers(() => {
    (ann, bo) = (sign_up("ann"), sign_up("bo"))
    (first, second) = (open_ticket(ann), open_ticket(ann))
    expect ann.get("/tickets/{first}").text_at("status") == "queued"
    expect log_in("boss").get("/tickets/{first}").text_at("customer") == "ann"
    expect bo.get("/tickets/{first}").status() == 404
    expect bo.get("/tickets").int_at("tickets.size") == 0

    newest = ann.get("/tickets?limit=1")
    expect newest.text_at("tickets.0.id") == second
    expect ann.get("/tickets?from={newest.text_at("next")}").text_at("tickets.0.id") == first
  })
}

test "a ticket can only have what's offered" with scenarios {
  with_two_tiers(() => {
    (boss, ann) = (log_in("boss"), sign_up("ann"))
    expect boss.put("/tiers/tin", `{"hours":1,"widening":[],"is_offered":false}`).status() == 204
    body = `{"topic":"billing","language":"en","tier":"gold","text":"Help"}`
    for (field, good) in [("topic", "billing"), ("language", "en"), ("tier", "gold")] {
      refused = ann.post("/tickets", body.replace(good, "tin"))
      expect refused.status() == 400 and refused.text_at("field") == field
    }
  })
}

test "a ticket's clock counts whole minutes, and it's late after the last one" with scenarios {
  with_two_tiers(() => {
    ann = sign_up("ann")
    path = "/tickets/{open_ticket(ann)}"
    move_clock(58s)
    expect ann.get(path).int_at("minutes_left") == 120
    move_clock(2s)
    expect ann.get(path).int_at("minutes_left") == 119
    move_clock(119m + 58s)
    expect ann.get(path).contains(`"minutes_left":0,"is_late":false`)
    move_clock(2s)
    expect ann.get(path).contains(`"minutes_left":-1,"is_late":true`)
  })
}

test "a new calendar or tier changes neither the time used nor the promise" with scenarios {
  with_two_tiers(() => {
    (boss, ann) = (log_in("boss"), sign_up("ann"))
    path = "/tickets/{open_ticket(ann)}"
    move_clock(day)
    expect ann.get(path).int_at("minutes_used") == 480

    wednesdays =
      `{"time_zone":"UTC","hours":[{"day":"wednesday","opens":"00:00","closes":"01:00"}]}`
    expect boss.put("/calendar", wednesdays).status() == 204
    expect boss.put("/tiers/gold", `{"hours":99,"widening":[]}`).status() == 204
    move_clock(day)
    expect ann.get(path).contains(`"minutes_used":540,"minutes_left":-420`)
  })
}

// The desk believes the machine's clock. README.md gives this among its limits.
test "if the machine's clock is set back for one write, the time in between is counted again"
    with scenarios {
  with_two_tiers(() => {
    ann = sign_up("ann")
    move_clock(day)
    path = "/tickets/{open_ticket(ann)}"
    move_clock(-day)
    _ = open_ticket(ann)
    move_clock(day)
    expect ann.get(path).int_at("minutes_used") == 480
  })
}

test "an idempotency key lasts a day" with scenarios {
  with_one_agent(() => {
    repeater = log_in("ann").with_header("idempotency-key", "k")
    body = `{"topic":"billing","language":"en","tier":"gold","text":"Help"}`
    first = repeater.post("/tickets", body)
    move_clock(23h)
    repeated = repeater.post("/tickets", body)
    expect repeated.status() == 201 and repeated.body == first.body

    move_clock(3h)
    second = repeater.post("/tickets", body)
    expect second.status() == 201 and second.text_at("id") != first.text_at("id")
    expect log_in("ann").get("/tickets").int_at("tickets.size") == 2
  })
}

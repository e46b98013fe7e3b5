import tasks
import server/scenarios { Reply, TestClient, kill, move_clock, start }
import ./desks { with_generalist, with_specialists }
import ./replies { outcome, shown, transfer_at }
import ./scenes { log_in, next, open_ticket, say, set_duty, transfer }

fn first_gap(boss: TestClient) -> Text {
  shown(boss.get("/reports/gaps"), "topic language best_grade_on_duty stuck_tickets", "gaps.0.")
}

// Returns each transfer on a page, as who made it and what it changed.
fn history(reader: TestClient, id: Str, query: Str = "") -> List<Text> {
  page = reader.get("/tickets/{id}/transfers{query}")
  List.filled_by(page.int_at("transfers.size"), i => transfer_at(page, "transfers.{i}"))
}

test "a misfiled ticket goes to its new topic with the time that it has used" with scenarios {
  with_specialists(() => {
    (ann, max, eve) = (log_in("ann"), log_in("max"), log_in("eve"))
    a = open_ticket(ann)
    expect next(max) == a
    move_clock(5m)
    moved = transfer(max, a, `"topic":"api"`, "It's about an API key.")
    expect moved.status() == 200
    expect shown(moved, "topic language status agent") == "api en queued null"
    expect shown(moved, "minutes_used minutes_left min_grade required_grade")
      == "5 115 novice expert"
    expect max.get("/tickets/{a}").status() == 404 and next(max) is none
    expect max.get("/tickets/{a}/transfers").status() == 404

    move_clock(4m)
    expect next(eve) is none
    move_clock(1m)
    expect next(eve) == a
    expect history(eve, a) == ["max: billing en novice to api en novice"]
    listed = eve.get("/tickets/{a}/transfers")
    expect listed.text_at("transfers.0.note") == "It's about an API key."
    expect listed.text_at("transfers.0.at").starts_with("2027-03-01T09:05:")
    expect shown(eve.get("/tickets/{a}/messages"), "messages.size messages.0.author") == "1 ann"
  })
}

test "a ticket that's too hard never widens to that grade again" with scenarios {
  with_specialists(() => {
    (boss, ann, max, ida) = (log_in("boss"), log_in("ann"), log_in("max"), log_in("ida"))
    set_duty(max, false)
    a = open_ticket(ann)
    move_clock(4m)
    b = open_ticket(ann)
    move_clock(21m)
    expect next(ida) == a
    raised = transfer(ida, a, `"min_grade":"advanced"`)
    expect shown(raised, "minutes_used min_grade required_grade") == "25 advanced advanced"
    expect next(ida) == b and next(ida) is none

    move_clock(96m)
    expect next(ida) is none
    late = boss.get("/reports/late")
    expect shown(late, "total tickets.0.id tickets.0.minutes_used") == "1 {a} 121"
    expect first_gap(boss) == "billing en novice 1"
    set_duty(max, true)
    expect next(max) == a
  })
}

test "a ticket that's transferred in the queue keeps its place by time left" with scenarios {
  with_specialists(() => {
    (boss, ann, max, eve) = (log_in("boss"), log_in("ann"), log_in("max"), log_in("eve"))
    a = open_ticket(ann)
    move_clock(1m)
    b = open_ticket(ann, topic: "api")
    move_clock(14m)
    expect transfer(boss, a, `"topic":"api"`).status() == 200
    expect next(max) is none and next(eve) == a and next(eve) == b
  })
}

test "a transferred ticket still awaits its customer, and may then be stuck" with scenarios {
  with_specialists(() => {
    (boss, ann, max) = (log_in("boss"), log_in("ann"), log_in("max"))
    a = open_ticket(ann)
    expect next(max) == a
    move_clock(5m)
    expect say(max, a, "question").status() == 200
    expect shown(transfer(max, a, `"language":"fr"`), "status agent") == "awaiting_customer null"
    expect max.get("/agents/max/tickets").int_at("tickets.size") == 0

    move_clock(30m)
    answered = say(ann, a, "messages")
    expect shown(answered, "status language minutes_used minutes_left") == "queued fr 5 115"
    expect next(max) is none and first_gap(boss) == "billing fr null 1"
  })
}

test "only a supervisor lowers min_grade, and a topic that's new starts at novice" with scenarios {
  with_specialists(() => {
    (boss, ann, max) = (log_in("boss"), log_in("ann"), log_in("max"))
    a = open_ticket(ann)
    expect transfer(boss, a, `"min_grade":"expert"`).status() == 200 and next(max) == a
    expect transfer(max, a, `"min_grade":"advanced"`).status() == 403
    expect outcome(transfer(max, a, `"topic":"billing"`)) == "409 no_change"
    expect max.get("/tickets/{a}").text_at("agent") == "max"
    expect transfer(max, a, `"language":"fr"`).text_at("min_grade") == "expert"

    lowered = transfer(boss, a, `"min_grade":"intermediate"`)
    expect shown(lowered, "min_grade required_grade") == "intermediate expert"
    expect transfer(boss, a, `"topic":"api"`).text_at("min_grade") == "novice"
    last = transfer(boss, a, `"topic":"billing","min_grade":"advanced"`)
    expect last.text_at("min_grade") == "advanced"
    expect history(boss, a) == [
      "boss: billing en novice to billing en expert",
      "max: billing en expert to billing fr expert",
      "boss: billing fr expert to billing fr intermediate",
      "boss: billing fr intermediate to api fr novice",
      "boss: api fr novice to billing fr advanced",
    ]
  })
}

test "an agent can't shed a supervisor's min_grade by going through another topic" with scenarios {
  with_generalist(() => {
    (sue, max, ida) = (log_in("sue"), log_in("max"), log_in("ida"))
    set_duty(ida, true)
    a = open_ticket(log_in("ann"))
    expect transfer(sue, a, `"min_grade":"expert"`).status() == 200 and next(max) == a
    expect transfer(max, a, `"topic":"api"`).text_at("min_grade") == "novice" and next(max) == a
    expect transfer(max, a, `"topic":"billing","min_grade":"advanced"`).status() == 403
    expect max.get("/tickets/{a}").text_at("agent") == "max"

    back = transfer(max, a, `"topic":"billing"`)
    expect back.status() == 200 and back.text_at("min_grade") == "expert"
    expect history(sue, a)[2..] == ["max: api en novice to billing en expert"]
    move_clock(30m)
    expect next(ida) is none
  })
}

test "a ticket returns to each topic with the min_grade that it last had there" with scenarios {
  with_generalist(() => {
    sue = log_in("sue")
    a = open_ticket(log_in("ann"))
    for fields in [
      `"min_grade":"expert"`,
      `"topic":"api","min_grade":"advanced"`,
      `"topic":"billing","min_grade":"intermediate"`,
    ] {
      expect transfer(sue, a, fields).status() == 200
    }

    start([])
    expect transfer(sue, a, `"topic":"api"`).text_at("min_grade") == "advanced"
    expect transfer(sue, a, `"topic":"billing"`).text_at("min_grade") == "intermediate"
    expect transfer(sue, open_ticket(log_in("ann")), `"topic":"api"`).text_at("min_grade")
      == "novice"
  })
}

test "a lower min_grade on a return is refused after what isn't offered, and before the limit"
    with scenarios {
  with_specialists(() => {
    (boss, eve) = (log_in("boss"), log_in("eve"))
    a = open_ticket(log_in("ann"))
    for fields in [`"min_grade":"advanced"`, `"topic":"api"`] {
      expect transfer(boss, a, fields).status() == 200
    }

    shuttle(boss, a, 0, 8)
    move_clock(10m)
    expect next(eve) == a
    for (fields, expected) in [
      (`"topic":"billing","min_grade":"novice","language":"de"`, "400 language"),
      (`"topic":"billing","min_grade":"novice"`, "403 forbidden"),
      (`"topic":"billing","min_grade":"advanced"`, "409 too_many_transfers"),
    ] {
      expect outcome(transfer(eve, a, fields)) == expected
    }
  })
}

test "a transfer needs the right caller, a note and an open ticket, and it lasts" with scenarios {
  with_specialists(() => {
    (boss, ann, max, ida) = (log_in("boss"), log_in("ann"), log_in("max"), log_in("ida"))
    a = open_ticket(ann)
    expect next(max) == a
    expect [ann, ida].map(other => transfer(other, a, `"topic":"api"`).status()) == [403, 404]
    expect [ann, ida].map(other => other.get("/tickets/{a}/transfers").status()) == [403, 404]
    expect outcome(max.post("/tickets/{a}/transfer", `{"topic":"api"}`)) == "400 note"
    expect outcome(transfer(max, a, `"topic":"sales"`)) == "400 topic"
    expect boss.delete("/topics/billing").status() == 204
    expect transfer(max, a, `"topic":"billing","min_grade":"expert"`).status() == 200
    expect ann.post("/tickets/{a}/withdraw", "").status() == 200
    expect outcome(transfer(boss, a, `"topic":"api"`)) == "409 closed"

    kill()
    start([])
    expect ann.get("/tickets/{a}").text_at("min_grade") == "expert"
    expect history(boss, a) == ["max: billing en novice to billing en expert"]
  })
}

// Makes these of a ticket's transfers, counting from 0. They go to French and back by turns.
fn shuttle(boss: TestClient, id: Str, from: Int, to: Int) {
  for i in from..to {
    language = if i % 2 == 0 { `"language":"fr"` } else { `"language":"en"` }
    expect transfer(boss, id, language).status() == 200
  }
}

test "after 10 transfers only a supervisor makes another, and after 200 nobody" with scenarios {
  with_specialists(() => {
    (boss, ann, max) = (log_in("boss"), log_in("ann"), log_in("max"))
    a = open_ticket(ann)
    shuttle(boss, a, 0, 10)
    expect next(max) == a
    expect outcome(transfer(max, a, `"topic":"api"`)) == "409 too_many_transfers"
    expect max.get("/tickets/{a}").text_at("agent") == "max"
    shuttle(boss, a, 10, 200)
    expect outcome(transfer(boss, a, `"language":"fr"`)) == "409 too_many_transfers"

    // The notes haven't used up any of the ticket's messages.
    expect say(ann, a, "messages").status() == 200
  })
}

test "of several reasons to refuse a transfer, the first is given" with scenarios {
  with_specialists(() => {
    (boss, ann, max, ida) = (log_in("boss"), log_in("ann"), log_in("max"), log_in("ida"))
    a = open_ticket(ann)
    shuttle(boss, a, 0, 8)
    for grade in [`"min_grade":"advanced"`, `"min_grade":"expert"`] {
      expect next(max) == a and transfer(max, a, grade).status() == 200
    }

    expect next(max) == a
    held = max.get("/tickets/{a}").body
    for (client, fields, expected) in [
      (ida, `"topic":"Sales"`, "400 topic"),
      (ida, `"min_grade":null`, "400 min_grade"),
      (ida, `"topic":"sales"`, "404"),
      (ann, `"topic":"sales"`, "403 forbidden"),
      (max, `"language":"de","topic":"sales"`, "400 topic"),
      (max, `"language":"de","min_grade":"novice"`, "400 language"),
      (max, `"language":"fr","min_grade":"novice"`, "403 forbidden"),
      (max, `"min_grade":"expert"`, "409 no_change"),
    ] {
      expect outcome(transfer(client, a, fields)) == expected
    }

    expect max.get("/tickets/{a}").body == held and history(max, a).size == 10
    expect ann.post("/tickets/{a}/withdraw", "").status() == 200
    expect [max, ann, boss].map(client => outcome(transfer(client, a, `"topic":"sales"`)))
      == ["404", "403 forbidden", "409 closed"]
  })
}

test "a transfer costs no time, even while the machine's clock is wrong" with scenarios {
  with_specialists(() => {
    (boss, ann) = (log_in("boss"), log_in("ann"))
    a = open_ticket(ann)
    move_clock(3h)
    expect transfer(boss, a, `"topic":"api"`).status() == 200
    move_clock(-3h + 5m)
    expect ann.get("/tickets/{a}").int_at("minutes_used") == 5
  })
}

test "when transfers and a request for the next ticket cross, nobody holds what they can't"
    with scenarios {
  with_specialists(() => {
    (boss, ann, max) = (log_in("boss"), log_in("ann"), log_in("max"))
    a = open_ticket(ann)
    outcomes = simulate(only: [], () => tasks.map_index(3, i => {
      outcome(if i == 2 { max.post("/next", "") } else { transfer(boss, a, `"language":"fr"`) })
    }))

    expect outcomes[..2].sorted() == ["200", "409 no_change"]
    expect shown(ann.get("/tickets/{a}"), "language status agent") == "fr queued null"
    expect history(boss, a).size == 1
  })
}

test "a ticket's history comes in pages, and has no other ticket's transfers" with scenarios {
  with_specialists(() => {
    (boss, ann) = (log_in("boss"), log_in("ann"))
    (a, b) = (open_ticket(ann), open_ticket(ann))
    expect boss.get("/tickets/{a}/transfers").body == `{"transfers":[],"next":null}`
    shuttle(boss, a, 0, 51)
    expect transfer(boss, b, `"topic":"api"`).status() == 200
    expect history(boss, a).size == 50 and history(boss, a, "?limit=200").size == 51

    rest = "?from={boss.get("/tickets/{a}/transfers").text_at("next")}"
    expect history(boss, a, rest) == ["boss: billing en novice to billing fr novice"]
    expect boss.get("/tickets/{a}/transfers{rest}").json_at("next") == "null"
  })
}

test "an agent who holds a ticket that they opened may transfer it and read why" with scenarios {
  with_specialists(() => {
    max = log_in("max")
    a = open_ticket(max)
    expect next(max) == a and transfer(max, a, `"min_grade":"expert"`).status() == 200
    expect max.get("/tickets/{a}/transfers").status() == 403
    expect next(max) == a and history(max, a).size == 1
  })
}

test "whatever fails, a transfer and its record are saved together, and once" with scenarios {
  with_specialists(() => {
    boss = log_in("boss")
    a = open_ticket(log_in("ann"))
    retrier = boss.with_header("idempotency-key", "once")
    first = simulate(() => transfer(retrier, a, `"topic":"api"`))
    is_moved = boss.get("/tickets/{a}").text_at("topic") == "api"
    expect history(boss, a).size == if is_moved { 1 } else { 0 }
    if first.end is :status(200) { expect is_moved }

    expect transfer(retrier, a, `"topic":"api"`).status() == 200 and history(boss, a).size == 1
  })
}

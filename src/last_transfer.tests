// Tests of the latest transfer that's shown on a ticket.
import server/scenarios { Reply, TestClient, kill, move_clock, start }
import ./desks { with_specialists }
import ./replies { outcome, transfer_at }
import ./scenes { appoint, log_in, next, open_ticket, say, transfer }

// Returns who made a ticket's last transfer, what it changed, and its note as JSON.
fn latest(ticket: Reply) -> Text {
  "{transfer_at(ticket, "last_transfer")}, {ticket.json_at("last_transfer.note")}"
}

// Returns each listed ticket's id, and its last transfer's note if it has had one.
fn notes_listed(list: Reply) -> List<(Text, Text?)> {
  List.filled_by(list.int_at("tickets.size"), i => {
    path = "tickets.{i}.last_transfer"
    note: Text? = if list.json_at(path) == "null" { none } else { list.text_at("{path}.note") }
    (list.text_at("tickets.{i}.id"), note)
  })
}

test "a ticket that has never been transferred has a null last transfer" with scenarios {
  with_specialists(() => {
    body = `{"topic":"billing","language":"en","tier":"gold","text":"Help"}`
    opened = log_in("ann").post("/tickets", body)
    expect opened.json_at("last_transfer") == "null"
    expect notes_listed(appoint("sue").get("/reports/open")) == [(opened.text_at("id"), none)]
    expect log_in("max").post("/next", "").json_at("last_transfer") == "null"
  })
}

test "the next agent is shown a ticket's last transfer as its history has it" with scenarios {
  with_specialists(() => {
    (max, eve) = (log_in("max"), log_in("eve"))
    a = open_ticket(log_in("ann"))
    expect next(max) == a
    expect transfer(max, a, `"topic":"api"`, "It's about an API key.").status() == 200
    move_clock(10m)
    taken = eve.post("/next", "")
    expect taken.text_at("id") == a
    expect latest(taken) == `max: billing en novice to api en novice, "It's about an API key."`

    recorded = eve.get("/tickets/{a}/transfers").json_at("transfers.0")
    expect taken.json_at("last_transfer") == recorded
    expect eve.get("/tickets/{a}").json_at("last_transfer") == recorded
    expect eve.get("/agents/eve/tickets").json_at("tickets.0.last_transfer") == recorded
  })
}

test "a newer transfer replaces the last at once, and a refused one doesn't" with scenarios {
  with_specialists(() => {
    sue = appoint("sue")
    a = open_ticket(log_in("ann"))
    expect transfer(sue, a, `"language":"fr"`, "first").text_at("last_transfer.note") == "first"
    second = `sue: billing fr novice to billing fr expert, "second"`
    expect latest(transfer(sue, a, `"min_grade":"expert"`, "second")) == second

    expect outcome(transfer(sue, a, `"min_grade":"expert"`, "third")) == "409 no_change"
    expect latest(sue.get("/tickets/{a}")) == second
    expect sue.get("/tickets/{a}/transfers").int_at("transfers.size") == 2
  })
}

test "each ticket on a report has its own last transfer" with scenarios {
  with_specialists(() => {
    (sue, ann) = (appoint("sue"), log_in("ann"))
    a = open_ticket(ann)
    move_clock(1m)
    b = open_ticket(ann)
    move_clock(1m)
    c = open_ticket(ann)
    expect transfer(sue, c, `"language":"fr"`, "for C").status() == 200
    expect transfer(sue, a, `"topic":"api"`, "for A").status() == 200
    expect notes_listed(sue.get("/reports/open")) == [(a, "for A"), (b, none), (c, "for C")]
    expect notes_listed(sue.get("/reports/open?language=fr")) == [(c, "for C")]

    move_clock(120m)
    late = sue.get("/reports/late")
    expect late.int_at("tickets.0.minutes_used") == 122 and late.int_at("total") == 2
    expect notes_listed(late) == [(a, "for A"), (b, none)]
  })
}

const refund = `sue: billing en novice to billing en expert, "A large refund."`
const refund_without_note = "sue: billing en novice to billing en expert, null"

test "the last transfer stays through a question, an answer, a release and a reply" with scenarios {
  with_specialists(() => {
    (sue, ann, max) = (appoint("sue"), log_in("ann"), log_in("max"))
    a = open_ticket(ann)
    expect latest(transfer(sue, a, `"min_grade":"expert"`, "A large refund.")) == refund
    expect next(max) == a
    expect latest(say(max, a, "question")) == refund
    expect latest(say(ann, a, "messages")) == refund_without_note
    expect latest(max.post("/tickets/{a}/release", "")) == refund_without_note
    again = max.post("/next", "")
    expect again.text_at("id") == a and latest(again) == refund
    expect latest(say(max, a, "reply")) == refund_without_note

    kill()
    start([])
    closed = sue.get("/tickets/{a}")
    expect closed.text_at("status") == "replied" and latest(closed) == refund
  })
}

test "a customer is shown the last transfer's note only while they're the agent" with scenarios {
  with_specialists(() => {
    (sue, max) = (appoint("sue"), log_in("max"))
    a = open_ticket(max)
    expect transfer(sue, a, `"min_grade":"expert"`, "A large refund.").status() == 200
    expect latest(max.get("/tickets/{a}")) == refund_without_note
    expect max.get("/tickets").json_at("tickets.0.last_transfer.note") == "null"

    expect next(max) == a and latest(max.get("/tickets/{a}")) == refund
    expect notes_listed(max.get("/tickets")) == [(a, "A large refund.")]
    expect latest(transfer(max, a, `"language":"fr"`, "Not mine"))
      == "max: billing en expert to billing fr expert, null"
    expect max.post("/tickets/{a}/withdraw", "").json_at("last_transfer.note") == "null"
  })
}

test "the last transfer is the last of a history that's longer than a page" with scenarios {
  with_specialists(() => {
    sue = appoint("sue")
    a = open_ticket(log_in("ann"))
    for i in 1..=60 {
      language = if i % 2 == 1 { `"language":"fr"` } else { `"language":"en"` }
      expect transfer(sue, a, language, "{i}").status() == 200
    }

    taken = log_in("max").post("/next", "")
    expect taken.text_at("id") == a
    expect latest(taken) == `sue: billing fr novice to billing en novice, "60"`
  })
}

// Sue may read the notes of tickets that she opened herself, so her own list is as large.
test "the longest notes are whole, and shorten no page" with scenarios {
  set_time_limit(2m)
  opener = each("ann", "sue")
  with_specialists(() => {
    sue = appoint("sue")
    customer = log_in(opener)
    note = "n".repeat(10_000)
    expected: List<(Text, Text?)> = List.filled_by(200, _ => (open_ticket(customer), some(note)))
    for (id, _) in expected {
      expect transfer(sue, id, `"topic":"api"`, note).status() == 200
    }

    expect notes_listed(sue.get("/reports/open?limit=200")) == expected

    own = customer.get("/tickets?limit=200")
    expect own.int_at("tickets.size") == 200 and own.json_at("next") == "null"
    if opener == "sue" { expect notes_listed(own) == expected.reversed() }
  })
}

// Max opened the ticket too, so that he can send each write that leaves it with him.
test "a repeated write shows its note only while the agent still has the ticket" with scenarios {
  verb = each("next", "question", "messages")
  with_specialists(() => {
    (sue, max) = (appoint("sue"), log_in("max"))
    a = open_ticket(max)
    expect transfer(sue, a, `"min_grade":"expert"`, "A large refund.").status() == 200
    if verb != "next" { expect next(max) == a }
    path = if verb == "next" { "/next" } else { "/tickets/{a}/{verb}" }
    body = if verb == "next" { "" } else { `{"text":"Hello"}` }
    repeater = max.with_header("idempotency-key", "once")
    first = repeater.post(path, body)
    expect latest(first) == refund and repeater.post(path, body).body == first.body

    expect sue.post("/tickets/{a}/release", "").status() == 200
    repeated = repeater.post(path, body)
    expect repeated.body == first.body.replace(`"A large refund."`, "null")
    expect repeated.status() == 200 and repeated.header("x-already-done") is not ""
  })
}

test "a supervisor's repeated write keeps its note, though they never had the ticket"
    with scenarios {
  (verb, body) =
    each(("release", ""), ("withdraw", ""), ("transfer", `{"topic":"api","note":"A key."}`))
  with_specialists(() => {
    sue = appoint("sue")
    a = open_ticket(log_in("ann"))
    expect transfer(sue, a, `"min_grade":"expert"`, "A large refund.").status() == 200
    repeater = sue.with_header("idempotency-key", "once")
    first = repeater.post("/tickets/{a}/{verb}", body)
    expect first.json_at("last_transfer.note") != "null"
    expect repeater.post("/tickets/{a}/{verb}", body).body == first.body
  })
}

// Max took the ticket before it had a transfer, and Ann was shown one without its note.
test "a repeat that has no note to lose is as it was" with scenarios {
  with_specialists(() => {
    sue = appoint("sue")
    max = log_in("max").with_header("idempotency-key", "once")
    ann = log_in("ann").with_header("idempotency-key", "once")
    a = open_ticket(log_in("ann"))
    taken = max.post("/next", "")
    expect taken.json_at("last_transfer") == "null"
    expect transfer(sue, a, `"topic":"api"`, "Not for Max").status() == 200
    written = say(ann, a, "messages")
    expect written.json_at("last_transfer.note") == "null"

    expect transfer(sue, a, `"language":"fr"`, "Not for Ann").status() == 200
    for (first, repeated) in [(taken, max.post("/next", "")), (written, say(ann, a, "messages"))] {
      expect repeated.body == first.body and repeated.header("x-already-done") is not ""
    }
  })
}

test "a supervisor who is dismissed can't read a note by repeating a write" with scenarios {
  with_specialists(() => {
    sue = appoint("sue")
    a = open_ticket(log_in("ann"))
    expect transfer(log_in("boss"), a, `"min_grade":"expert"`, "Secret").status() == 200
    repeater = sue.with_header("idempotency-key", "once")
    expect repeater.post("/tickets/{a}/withdraw", "").text_at("last_transfer.note") == "Secret"
    expect log_in("boss").delete("/supervisors/sue").status() == 204
    repeated =
      log_in("sue").with_header("idempotency-key", "once").post("/tickets/{a}/withdraw", "")
    expect repeated.text_at("error") == "role_lowered" and not repeated.contains("Secret")
  })
}

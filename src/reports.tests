import server/scenarios { TestClient, day, move_clock }
import ./backlog { backlog, backlog_size, cheaply, Order }
import ./desks { with_one_hour_tier, with_specialists, with_two_tiers }
import ./lateness { late_count, late_tickets }
import ./replies { each_shown, outcome }
import ./scenes { hire, log_in, next, open_ticket, profile, say, sign_up }

test "late tickets are listed most overdue first, until they're closed" with scenarios {
  with_two_tiers(() => {
    (boss, ann, eve) = (log_in("boss"), sign_up("ann"), hire("eve"))
    _ = open_ticket(ann, "basic")
    first = open_ticket(ann)
    move_clock(10m)
    second = open_ticket(ann)
    move_clock(110m)
    expect boss.get("/reports/late").int_at("total") == 0

    // The first is 5 minutes late when a question stops its clock, and the second then overtakes
    // it.
    move_clock(5m)
    expect next(eve) == first
    expect say(eve, first, "question").status() == 200
    expect boss.get("/reports/late").text_at("tickets.0.id") == first
    move_clock(20m)
    expect boss.get("/reports/late").text_at("tickets.0.id") == second
    expect boss.get("/reports/late?skip=1").int_at("tickets.0.minutes_left") == -5
    expect boss.get("/reports/late?limit=1").int_at("tickets.size") == 1
    expect boss.get("/reports/late?skip=9").body == `{"total":2,"tickets":[]}`

    expect say(eve, first, "reply").status() == 200
    expect boss.get("/reports/late").int_at("total") == 1
    expect eve.get("/reports/late").status() == 403
  })
}

test "tickets that are equally late are listed once each, oldest first" with scenarios {
  with_two_tiers(() => {
    (boss, ann, bo) = (log_in("boss"), sign_up("ann"), sign_up("bo"))
    move_clock(10h)
    ids = [open_ticket(bo), open_ticket(ann), open_ticket(bo), open_ticket(ann)]
    move_clock(day)
    for skip, id in ids {
      page = boss.get("/reports/late?skip={skip}&limit=1")
      expect page.text_at("tickets.0.id") == id and page.int_at("total") == 4
    }
  })
}

// Returns the open list's total, and the ids on its page.
fn open_seen(boss: TestClient, query: Str) -> (Int, List<Text>) {
  page = boss.get("/reports/open{query}")
  (page.int_at("total"), each_shown(page, "tickets", "id"))
}

test "supervisors find every open ticket, and can narrow the list" with scenarios {
  with_specialists(() => {
    (boss, ann, max) = (log_in("boss"), log_in("ann"), log_in("max"))
    var ids = List<Text>()
    for (topic, language) in [
      ("billing", "en"),
      ("api", "fr"),
      ("billing", "en"),
      ("billing", "en"),
    ] {
      ids.push(open_ticket(ann, "gold", topic, language))
      move_clock(1m)
    }

    [a, b, c, d] = ids else panic("she opened four")
    expect next(max) == a and say(max, a, "question").status() == 200
    expect ann.post("/tickets/{d}/withdraw", "").status() == 200
    move_clock(10m)
    expect open_seen(boss, "") == (3, [b, c, a])
    expect open_seen(boss, "?topic=billing") == (2, [c, a])
    expect open_seen(boss, "?topic=billing&skip=1&limit=1") == (2, [a])
    expect open_seen(boss, "?language=fr") == (1, [b])
    for query in ["?topic=api&language=en", "?topic=sales"] {
      expect boss.get("/reports/open{query}").body == `{"total":0,"tickets":[]}`
    }

    for query in ["?topic=Billing", "?language=", "?limit=201"] {
      expect boss.get("/reports/open{query}").status() == 400
    }

    expect max.get("/reports/open").status() == 403

    // It still has a ticket that's assigned, and whose topic is no longer offered.
    expect next(max) == c and boss.delete("/topics/billing").status() == 204
    expect open_seen(boss, "?topic=billing") == (2, [c, a])
    expect boss.get("/reports/open?skip={1 << 56}").body == `{"total":3,"tickets":[]}`
  })
}

fn gaps_seen(boss: TestClient) -> List<Text> {
  json.decode<GapReport>(boss.get("/reports/gaps").body).gaps.map(gap => {
    "{gap.topic} {gap.language} {gap.best_grade_on_duty?.name else "nobody"} {gap.stuck_tickets}"
  })
}

test "a gap follows who's on duty, and how far its tickets have widened" with scenarios {
  with_two_tiers(() => {
    (boss, ann, ada) = (log_in("boss"), sign_up("ann"), hire("ada", "advanced", capacity: 1))
    expect boss.delete("/topics/login").status() == 204
    expect gaps_seen(boss) == ["billing en advanced 0", "billing fr nobody 0"]  // for basic's sake
    set_tier("basic", `{"hours":8,"widening":[],"is_offered":false}`)
    expect gaps_seen(boss) == ["billing fr nobody 0"]

    ids = [open_ticket(ann), open_ticket(ann)]
    expect gaps_seen(boss) == ["billing en advanced 2", "billing fr nobody 0"]

    // Ada qualifies for the second even though the first has filled her room.
    move_clock(30m)
    expect next(ada) == ids[0] and gaps_seen(boss) == ["billing fr nobody 0"]

    // A topic that's no longer offered is listed for as long as it has a stuck ticket. Ada's own
    // goes back to the queue when she leaves.
    expect ada.put("/agents/ada/duty", `{"is_on_duty":false}`).status() == 204
    expect boss.delete("/topics/billing").status() == 204
    expect gaps_seen(boss) == ["billing en nobody 2"]
    expect ada.get("/reports/gaps").status() == 403
  })
}

test "gaps are listed by their stuck tickets, and then by topic and language" with scenarios {
  with_two_tiers(() => {
    (boss, ann) = (log_in("boss"), sign_up("ann"))
    for (topic, language) in [
      ("login", "fr"),
      ("billing", "fr"),
      ("login", "en"),
      ("login", "fr"),
    ] {
      _ = open_ticket(ann, "gold", topic, language)
    }

    expect gaps_seen(boss)
      == ["login fr nobody 2", "billing fr nobody 1", "login en nobody 1", "billing en nobody 0"]
  })
}

test "a gap shows the best grade of those on duty who speak its language" with scenarios {
  with_two_tiers(() => {
    (boss, ann) = (log_in("boss"), sign_up("ann"))
    _ = (
      hire("ned", "novice"),
      hire("ada", "advanced"),
      hire("ian", "intermediate"),
      hire("eve"),
      hire("max"),
    )
    expect boss.put("/agents/eve/duty", `{"is_on_duty":false}`).status() == 204
    expect boss.put("/agents/max", profile("expert", 1).replace("en", "fr")).status() == 204
    expect boss.delete("/topics/login").status() == 204

    // Only the first has widened as far as Ada.
    _ = open_ticket(ann)
    move_clock(30m)
    _ = open_ticket(ann)
    expect gaps_seen(boss) == ["billing en advanced 1"]
  })
}

test "tickets that aren't late add nothing to the cost of the late list" {
  state = backlog(:expert)
  cheaply(() => { expect late_tickets(state, backlog_size, 50).is_empty() })
}

test "the start of the late list is cheap, however many tickets are late or await their customers" {
  (order, minutes, paused_every) = (each(Order.all), each(60, 61, 90), each(1, 2, backlog_size))
  var state = backlog(:expert, order)
  now = minutes * 60_000 + 20
  for i in 0..backlog_size by paused_every {
    _ = state.tickets.update(i.zero_pad(5), ticket => {
      ticket = ticket.after(:asked, now) else panic("it's open")
    })
  }

  late = state.tickets.all()
    .to_list()
    .filter(((_, ticket)) => ticket.minutes_used(now) > 60)
    .sorted_by(((_, ticket)) => -ticket.used_ms(now))
    .map(((id, _)) => id)
  cheaply(() => {
    expect late_tickets(state, now, 5).map(((_, id)) => id) == late.first_items(5)
  })

  expect late_count(state, now) == late.size
}

fn set_tier(name: Str, terms: Str) {
  expect log_in("boss").put("/tiers/{name}", terms).status() == 204
}

// Gold still promises an hour, and now reaches novices after this many minutes.
fn widen_gold_to_novices(minutes: Int) {
  set_tier(
    "gold",
    `{"hours":1,"widening":[{"after_minutes":30,"grade":"advanced"},`
      + "\{\"after_minutes\":{minutes},\"grade\":\"novice\"}]}",
  )
}

test "a skill is a gap if a new ticket would be late before anyone on duty qualified"
    with scenarios {
  with_one_hour_tier(() => {
    (boss, _) = (log_in("boss"), hire("ida", "novice"))
    expect gaps_seen(boss) == ["billing en novice 0"]
    widen_gold_to_novices(60)
    expect gaps_seen(boss).is_empty()
    widen_gold_to_novices(61)
    expect gaps_seen(boss) == ["billing en novice 0"]

    // It's still listed once when a ticket is stuck too.
    _ = open_ticket(sign_up("ann"))
    expect gaps_seen(boss) == ["billing en novice 1"]
  })
}

test "one offered tier that nobody on duty can serve in time makes a gap" with scenarios {
  with_one_hour_tier(() => {
    (boss, _) = (log_in("boss"), hire("ida", "novice"))
    widen_gold_to_novices(60)
    set_tier("platinum", `{"hours":8,"widening":[]}`)
    expect gaps_seen(boss) == ["billing en novice 0"]
    set_tier("platinum", `{"hours":8,"widening":[],"is_offered":false}`)
    expect gaps_seen(boss).is_empty()
    set_tier("platinum", `{"hours":8,"widening":[],"is_offered":true}`)
    expect gaps_seen(boss) == ["billing en novice 0"]
    max = hire("max", capacity: 1)
    expect gaps_seen(boss).is_empty()

    // It makes no difference that he has no room.
    id = open_ticket(sign_up("ann"))
    expect next(max) == id and outcome(max.post("/next", "")) == "409 no_room"
    expect gaps_seen(boss).is_empty()
  })
}

test "with no tier on offer, a skill is a gap only if nobody on duty has it" with scenarios {
  with_one_hour_tier(() => {
    boss = log_in("boss")
    set_tier("gold", `{"hours":1,"widening":[],"is_offered":false}`)
    expect gaps_seen(boss) == ["billing en nobody 0"]
    _ = hire("ida", "novice")
    expect gaps_seen(boss).is_empty()
  })
}

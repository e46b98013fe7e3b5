import json
import server/scenarios { anonymous, move_clock }
import ./desks { with_generalist, with_one_agent }
import ./scenes { log_in, open_ticket, sign_up, with_server }

test "only a supervisor offers a topic" with scenarios {
  with_server(() => {
    expect anonymous().put("/topics/billing", "").status() == 401
    expect sign_up("ann").put("/topics/billing", "").status() == 403
    expect log_in("boss").put("/topics/billing", "").status() == 204
  })
}

test "customers see what's offered, and not what's been withdrawn" with scenarios {
  with_server(() => {
    boss = log_in("boss")
    for path in ["/topics/billing", "/topics/fax", "/languages/en", "/languages/la"] {
      expect boss.put("{path}", "").status() == 204
    }

    expect boss.put("/tiers/gold", `{"hours":4,"widening":[]}`).status() == 204
    expect boss.put("/tiers/tin", `{"hours":99,"widening":[],"is_offered":false}`).status() == 204
    for path in ["/topics/fax", "/languages/la"] {
      expect boss.delete(path).status() == 204
      expect boss.delete(path).status() == 404
    }

    expect sign_up("ann").get("/catalog").body
      == `{"topics":["billing"],"languages":["en"],"tiers":[{"name":"gold","hours":4}]}`
  })
}

test "a tier's terms are checked, and read back as they were set" with scenarios {
  with_server(() => {
    boss = log_in("boss")
    terms = `{"hours":4,"widening":[{"after_minutes":30,"grade":"advanced"}],"is_offered":true}`
    expect boss.put("/tiers/gold", terms).status() == 204
    for (good, bad) in [
      ("4", "0"),
      ("30", "0"),
      ("advanced", "expert"),
      ("advanced", "guru"),
      ("true", "null"),
    ] {
      expect boss.put("/tiers/gold", terms.replace(good, bad)).status() == 400
    }

    expect boss.get("/tiers/gold").body == terms
    expect boss.get("/tiers/tin").status() == 404
  })
}

test "a tier stays offered or withdrawn unless the request says which" with scenarios {
  with_generalist(() => {
    (sue, ann) = (log_in("sue"), log_in("ann"))
    a = open_ticket(ann)
    expect sue.put("/tiers/gold", sue.get("/tiers/gold").body.replace("true", "false")).status()
      == 204
    sooner = `{"hours":2,"widening":[{"after_minutes":5,"grade":"novice"}]}`
    expect sue.put("/tiers/gold", sooner).status() == 204
    expect sue.get("/tiers/gold").body == sooner.replace("]}", `],"is_offered":false}`)
    expect ann.get("/catalog").json_at("tiers") == "[]"
    ticket = `{"topic":"billing","language":"en","tier":"gold","text":"Help"}`
    expect ann.post("/tickets", ticket).status() == 400
    move_clock(5m)
    expect ann.get("/tickets/{a}").text_at("required_grade") == "novice"

    expect sue.put("/tiers/silver", sooner).status() == 204
    expect ann.get("/catalog").json_at("tiers") == `[{"name":"silver","hours":2}]`
    for terms in [sooner.replace("]}", `],"is_offered":true}`), sooner] {
      expect sue.put("/tiers/gold", terms).status() == 204
      expect ann.get("/catalog").text_at("tiers.0.name") == "gold"
    }
  })
}

type Name = gold | silver
data TierChange { name: Name, is_offered: Bool? }
type TierChanges = List<TierChange> where it.size <= 20

test "a tier is offered unless the last request that said either way withdrew it" (
  changes: TierChanges,
) with scenarios {
  with_server(() => {
    boss = log_in("boss")
    for done, TierChange { name, is_offered } in changes {
      var terms = json.object().put("hours", done + 1).put("widening", List<Int>())
      if is_offered is some(asked) { terms = terms.put("is_offered", asked) }
      expect boss.put("/tiers/{name.name}", terms.finish()).status() == 204

      said = changes[..done + 1].filter(it => it.name == name).filter_map(it => it.is_offered)
      expect boss.get("/catalog").contains(name.name) == (said.last() != some(false))
    }
  })
}

test "withdrawn tiers count toward the 50, and can still be offered again" with scenarios {
  with_one_agent(() => {
    boss = log_in("boss")
    withdrawn = `{"hours":1,"widening":[],"is_offered":false}`
    for i in 1..=49 { expect boss.put("/tiers/t{i}", withdrawn).status() == 204 }
    expect boss.put("/tiers/silver", `{"hours":1,"widening":[]}`).status() == 409
    expect boss.put("/tiers/t1", withdrawn.replace("false", "true")).status() == 204
    expect boss.get("/catalog").json_at("tiers")
      == `[{"name":"gold","hours":2},{"name":"t1","hours":1}]`
  })
}

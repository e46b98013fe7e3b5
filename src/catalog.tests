import server/scenarios { anonymous }
import ./scenes { log_in, sign_up, with_server }

test "only a supervisor offers a topic" with scenarios {
  with_server(() => {
    expect anonymous().put("/topics/billing", "").status() == 401
    expect sign_up("ann").put("/topics/billing", "").status() == 403
    expect log_in("boss").put("/topics/billing", "").status() == 204
  })
}

test "customers see what's offered, and not what's been withdrawn" with scenarios {
  with_server(() => {
    boss = log_in("boss")
    for path in ["/topics/billing", "/topics/fax", "/languages/en", "/languages/la"] {
      expect boss.put("{path}", "").status() == 204
    }

    expect boss.put("/tiers/gold", `{"hours":4,"widening":[]}`).status() == 204
    expect boss.put("/tiers/tin", `{"hours":99,"widening":[],"is_offered":false}`).status() == 204
    for path in ["/topics/fax", "/languages/la"] {
      expect boss.delete(path).status() == 204
      expect boss.delete(path).status() == 404
    }

    expect sign_up("ann").get("/catalog").body
      == `{"topics":["billing"],"languages":["en"],"tiers":[{"name":"gold","hours":4}]}`
  })
}

test "a tier's terms are checked, and read back as they were set" with scenarios {
  with_server(() => {
    boss = log_in("boss")
    terms = `{"hours":4,"widening":[{"after_minutes":30,"grade":"advanced"}],"is_offered":true}`
    expect boss.put("/tiers/gold", terms).status() == 204
    for (good, bad) in [("4", "0"), ("30", "0"), ("advanced", "expert"), ("advanced", "guru")] {
      expect boss.put("/tiers/gold", terms.replace(good, bad)).status() == 400
    }

    expect boss.get("/tiers/gold").body == terms
    expect boss.get("/tiers/tin").status() == 404
  })
}

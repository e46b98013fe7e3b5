import server/scenarios { anonymous }
import ./desks { with_one_hour_tier }
import ./scenes { log_in, open_ticket, sign_up, with_server }

const profile = `{"languages":["en"],"skills":{"billing":"expert"},"capacity":2}`
const on_duty = `{"is_on_duty":true}`

test "a supervisor makes a member an agent, who then goes on duty" with scenarios {
  with_server(() => {
    (boss, eve, ann) = (log_in("boss"), sign_up("eve"), sign_up("ann"))
    expect eve.put("/agents/eve", profile).status() == 403
    expect eve.put("/agents/eve/duty", on_duty).status() == 404
    expect boss.put("/agents/nobody", profile).status() == 404
    expect boss.put("/agents/eve", profile).status() == 204
    expect eve.get("/agents/eve").json_at("is_on_duty") == "false"

    expect ann.get("/agents/eve").status() == 404
    expect ann.put("/agents/eve/duty", on_duty).status() == 404
    expect eve.put("/agents/eve/duty", on_duty).status() == 204

    // A new profile doesn't end her shift.
    expect boss.put("/agents/eve", profile.replace("expert", "novice")).status() == 204
    listed = boss.get("/agents")
    expect listed.text_at("agents.0.skills.billing") == "novice"
    expect listed.json_at("agents.0.is_on_duty") == "true"

    expect boss.delete("/agents/eve").status() == 204
    expect boss.get("/agents").int_at("agents.size") == 0
  })
}

test "a profile that makes no sense is refused" with scenarios {
  with_server(() => {
    boss = log_in("boss")
    for (good, bad) in [("2", "0"), ("2", "101"), (`"en"`, ""), ("en", "EN"), ("billing", "a b")] {
      expect boss.put("/agents/boss", profile.replace(good, bad)).status() == 400
    }
  })
}

test "only an admin appoints and dismisses supervisors" with scenarios {
  with_server(() => {
    (boss, sue, _) = (log_in("boss"), sign_up("sue"), sign_up("ann"))
    expect sue.put("/supervisors/sue", "").status() == 403
    expect boss.put("/supervisors/sue", "").status() == 204
    expect sue.get("/agents").status() == 200
    expect sue.put("/supervisors/ann", "").status() == 403

    expect boss.delete("/supervisors/boss").status() == 403
    expect boss.delete("/supervisors/sue").status() == 204
    expect sue.get("/agents").status() == 403
  })
}

test "an email address is refused as a name for staff, whether or not anyone has it"
    with scenarios {
  with_one_hour_tier(() => {
    (boss, ann, sue, joe) =
      (log_in("boss"), sign_up("ann"), sign_up("sue"), sign_up("joe@example.com"))
    for name in ["joe@example.com", "nobody@example.com"] {
      for reply in [boss.put("/agents/{name}", profile), boss.put("/supervisors/{name}", "")] {
        expect reply.status() == 400 and reply.text_at("error") == "email_name"
        expect reply.text_at("message").contains("another kind of name")
      }
    }

    expect boss.put("/agents/nobody", profile).status() == 404
    expect boss.delete("/supervisors/joe@example.com").status() == 404
    expect boss.put("/supervisors/sue", "").status() == 204
    expect ann.put("/agents/joe@example.com", profile).status() == 403
    expect sue.put("/supervisors/joe@example.com", "").status() == 403
    expect joe.get("/tickets/{open_ticket(joe)}").text_at("customer") == "joe@example.com"
  })
}

// The library decides which names are addresses, so this asks it as each one joins.
test "any member can be made staff, unless their name is an address and the refusal says so"
    with scenarios {
  (path, body) = each(("/agents", profile), ("/supervisors", ""))
  with_server(() => {
    boss = log_in("boss")
    for start in ["", "joe", "É", "@", "a b"] {
      for end in ["x", "@", "@home", "@example.com", "@a@b.com", "＠example.com"] {
        name = start + end
        earlier = boss.put("{path}/{name.percent_encode()}", body)
        login = json.object().put("name", name).put("password", "a long password").finish()
        is_address = anonymous().post("/join", login).json_at("unconfirmed") == "true"
        later = boss.put("{path}/{name.percent_encode()}", body)
        if is_address {
          expect later.status() == 400 and later.text_at("error") == "email_name"
          expect earlier.status() == 400 and earlier.body == later.body
        } else {
          expect earlier.status() == 404 and later.status() == 204
        }
      }
    }
  })
}

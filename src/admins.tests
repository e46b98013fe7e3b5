// Which admin may dismiss which, when several have been added at different starts.
import server/scenarios { TestClient, anonymous, start }
import ./scenes { log_in, open_ticket, with_supervised_desk }

fn restart_as(name: Str) {
  start(["ADMIN_NAME={name}", "ADMIN_PASSWORD={name} password"])
}

// Returns the status, and for a 403 its code.
fn dismissal(admin: TestClient, name: Str) -> Text {
  reply = admin.delete("/supervisors/{name}")
  if reply.status() == 403 { "403 {reply.text_at("error")}" } else { "{reply.status()}" }
}

test "a new admin dismisses the old one, whom neither a token nor a restart lets back in"
    with scenarios {
  with_supervised_desk(() => {
    boss = log_in("boss")
    path = "/tickets/{open_ticket(log_in("ann"))}"
    restart_as("chief")
    chief = log_in("chief")
    expect dismissal(boss, "chief") == "403 outranked"
    expect dismissal(chief, "boss") == "204"
    expect boss.get(path).status() == 404 and boss.get("/reports/open").status() == 403

    restart_as("boss")
    expect [log_in("boss"), chief, log_in("sue")].map(reader => reader.get(path).status())
      == [404, 200, 200]
  })
}

test "the latest admin outranks all the others" with scenarios {
  with_supervised_desk(() => {
    for name in ["chief", "chief", "head"] { restart_as(name) }
    expect dismissal(log_in("sue"), "boss") == "403 forbidden"
    expect dismissal(log_in("chief"), "head") == "403 outranked"
    expect dismissal(log_in("head"), "chief") == "204"
      and dismissal(log_in("head"), "boss") == "204"
  })
}

test "a start changes no password, and makes no admin of someone who has joined" with scenarios {
  with_supervised_desk(() => {
    start(["ADMIN_PASSWORD=another password"])
    expect anonymous().post("/login", "name=boss&password=another+password", :form).status() == 401
    restart_as("ann")
    expect log_in("ann").get("/reports/open").status() == 403
    expect dismissal(log_in("boss"), "sue") == "204"
  })
}

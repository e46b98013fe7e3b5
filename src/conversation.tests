import server/scenarios { Reply, TestClient }
import ./scenes { hire, log_in, next, open_ticket, sign_up, with_desk }

fn say(client: TestClient, id: Str, verb: Str) -> Reply {
  client.post("/tickets/{id}/{verb}", json.object().put("text", "{verb} by {client.name}").finish())
}

test "a ticket's messages are for its customer, its agent and supervisors" with scenarios {
  with_desk(() => {
    (boss, ann, eve, max) = (log_in("boss"), sign_up("ann"), hire("eve"), hire("max"))
    id = open_ticket(ann)
    expect next(eve) == id and say(ann, id, "messages").status() == 200
    for reader in [ann, eve, boss] {
      listed = reader.get("/tickets/{id}/messages")
      expect listed.text_at("messages.0.text") == "Help for ann"
      expect listed.text_at("messages.1.text") == "messages by ann"
    }

    expect max.get("/tickets/{id}/messages").status() == 404
    expect [eve, boss, max].map(other => say(other, id, "messages").status()) == [403, 403, 404]
  })
}

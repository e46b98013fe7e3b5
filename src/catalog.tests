import server/scenarios { anonymous }
import ./scenes { log_in, sign_up, with_server }

test "only a supervisor offers a topic" with scenarios {
  with_server(() => {
    expect anonymous().put("/topics/billing", "").status() == 401
    expect sign_up("ann").put("/topics/billing", "").status() == 403
    expect log_in("boss").put("/topics/billing", "").status() == 204
  })
}

// Signing up, and logging in and out. Anyone may join, and is then a customer.
import error
import server/http { Anyone, NoLimit, Request, Response, SignedIn }
import server/members
import server/rules
import server/verbs { Verbs }
import ./staff
import ./state { database }

pub fn add_routes(edit router: http.Router<Text>) {
  router.write("POST /logout", log_out)

  // These hash a password, so they get a longer time limit.
  router.with(members.slow, group => {
    group.write("POST /join", join)
    group.write("POST /login", log_in)
  })
}

// server/members limits the rate of these two itself.
fn join(_: Anyone<NoLimit>, request: Request) -> Response {
  members.sign_up_by_name(request, database)
}

fn log_in(_: Anyone<NoLimit>, request: Request) -> Response {
  members.log_in_by_name(request, database)
}

// An agent goes off duty in the change that ends their session, so that nothing can come between.
fn log_out(caller: SignedIn<Text>, request: Request) -> Response {
  if not database.state().agents.has(caller.id) {
    return members.log_out(request, caller, database)
  }

  sessions = database.members().list_sessions(rules.caller(caller))
  database.change(caller, (state, tx) => {
    staff.change_duty(edit state, edit tx, tx.user_id, is_on_duty: false)
    for session in sessions {
      if session.is_current {
        members.end_session(edit tx, tx.user_id, session.id, database)
      }
    }
  }) catch error.Error { status: 507, .. } {
    Log.line("the desk is too full to put an agent off duty, so only their session ends")
    return members.log_out(request, caller, database)
  }

  http.empty(204)
}

// Signing up, and logging in and out. Anyone may join, and is then a customer.
import error
import server/http { Anyone, NoLimit, Request, Response, SignedIn }
import server/members
import server/rules
import server/verbs { Verbs }
import ./staff
import ./state { database }

pub fn add_routes(edit router: http.Router<Text>) {
  router.write("POST /logout", log_out)

  // These hash a password, so they get a longer time limit.
  router.with(members.slow, group => {
    group.write("POST /join", join)
    group.write("POST /login", log_in)
  })
}

// server/members limits the rate of these two itself.
fn join(_: Anyone<NoLimit>, request: Request) -> Response {
  members.sign_up_by_name(request, database)
}

fn log_in(_: Anyone<NoLimit>, request: Request) -> Response {
  members.log_in_by_name(request, database)
}

// The library's logout works even on a full desk, but can't make a change of ours along with it. So
// it's for anyone who isn't an agent, and for an agent whom there's no room to put off duty.
fn log_out(caller: SignedIn<Text>, request: Request) -> Response {
  is_done = database.state().agents.has(caller.id) and end_duty_and_session(caller)
  if is_done { http.empty(204) } else { members.log_out(request, caller, database) }
}

// Ends both in one change, so that nothing can come between. If the desk is too full for that, it
// ends neither, and returns false.
fn end_duty_and_session(caller: SignedIn<Text>) -> Bool {
  sessions = database.members().list_sessions(rules.caller(caller))
  database.change(caller, (state, tx) => {
    staff.change_duty(edit state, edit tx, tx.user_id, is_on_duty: false)
    for session in sessions {
      if session.is_current {
        members.end_session(edit tx, tx.user_id, session.id, database)
      }
    }

    true
  }) catch error.Error { status: 507, .. } {
    Log.line("the desk is too full to put an agent off duty, so only their session ends")
    false
  }
}

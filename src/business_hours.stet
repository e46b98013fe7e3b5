// The routes for the desk's calendar.
import server/http { Request, Response, SignedIn, Staff }
import server/verbs { Verbs }
import ./calendar { Calendar }
import ./state { database }

pub fn add_routes(edit router: http.Router<Text>) {
  router.read("GET /calendar", show)

  // allow(mass-assignment): A supervisor sets the whole calendar.
  router.write("PUT /calendar", replace_calendar)
}

fn show(_: SignedIn<Text>) -> Calendar { database.state().calendar }

fn replace_calendar(caller: Staff<Text>, request: Request, calendar: Calendar) -> Response {
  database.write(request, caller, (state, tx) => {
    _ = state.advance_clock(tx.now)  // The time until now is counted by the old calendar.
    state.calendar = calendar
    http.empty(204)
  })
}

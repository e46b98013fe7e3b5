// What supervisors watch: late tickets, and the skills for which nobody on duty qualifies.
import json { Json }
import server/http { Request, Staff }
import server/verbs { Verbs }
import ./coverage { Gap }
import ./lateness { late_count, late_tickets }
import ./paging { PageSize }
import ./state { database }
import ./tickets { TicketView }

pub fn add_routes(edit router: http.Router<Text>) {
  // The gaps report looks at every ticket in the queue, and the late list at all that it skips.
  router.with(http.Options { cpu: 10s }, group => {
    group.read("GET /reports/late", list_late)
    group.read("GET /reports/gaps", list_gaps)
  })
}

// The order changes as clocks run and stop, so pages go by position and not by a cursor.
data Window is http.Query { skip: Size = 0, limit: PageSize = 50 }
data LateReport is Json { total: Int, tickets: List<TicketView> }

fn list_late(_: Staff<Text>, request: Request, window: Window) -> LateReport {
  (state, all) = (database.state(), database.members())
  now = state.business_time(Clock.now())
  late = request.compute(() => late_tickets(state, now, window.skip + window.limit))
  views = late[min(window.skip, late.size)..].map(((_, id)) => {
    ticket = state.tickets.get(id) else panic("it was just found")
    tickets.view(state, all, id, ticket, now)
  })

  LateReport { total: late_count(state, now), tickets: views }
}

data GapReport is Json { gaps: List<Gap> }

fn list_gaps(_: Staff<Text>, request: Request) -> GapReport {
  asked_at = Clock.now()
  database.read(request, state => GapReport {
    gaps: coverage.gaps(state, state.business_time(asked_at)),
  })
}

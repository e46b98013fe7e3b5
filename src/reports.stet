// What supervisors watch: late and open tickets, and the skills for which nobody on duty qualifies.
import json { Json }
import server/http { Request, Staff }
import server/members
import server/verbs { Verbs }
import ./access
import ./calendar { BusinessTime }
import ./coverage { Gap }
import ./lateness { late_count, late_tickets, Place }
import ./open_list { Filter, open_tickets }
import ./paging { PageSize }
import ./state { database, State }
import ./tickets { TicketView }

pub fn add_routes(edit router: http.Router<Text>) {
  // The gaps report looks at every ticket in the queue, and the late list at all that it skips. The
  // open list may look at every open ticket.
  router.with(http.Options { cpu: 10s }, group => {
    group.read("GET /reports/late", list_late)
    group.read("GET /reports/open", list_open)
    group.read("GET /reports/gaps", list_gaps)
  })
}

// The order changes as clocks run and stop, so pages go by position and not by a cursor.
data Window is http.Query { skip: Size = 0, limit: PageSize = 50 }
data TicketReport is Json { total: Int, tickets: List<TicketView> }

fn list_late(caller: Staff<Text>, request: Request, window: Window) -> TicketReport {
  (state, all) = (database.state(), database.members())
  now = state.business_time(Clock.now())
  late = request.compute(() => late_tickets(state, now, window.skip + window.limit))
  TicketReport {
    total: late_count(state, now),
    tickets: views(state, all, caller, late, window, now),
  }
}

fn list_open(
  caller: Staff<Text>,
  request: Request,
  window: Window,
  filter: Filter,
) -> TicketReport {
  (state, all) = (database.state(), database.members())
  now = state.business_time(Clock.now())
  open = request.compute(() => open_tickets(state, now, filter, window.skip + window.limit))
  TicketReport { total: open.total, tickets: views(state, all, caller, open.first, window, now) }
}

// Shows the tickets that the window doesn't skip.
fn views(
  state: State,
  all: members.Members,
  caller: Staff<Text>,
  places: [Place],
  window: Window,
  now: BusinessTime,
) -> List<TicketView> {
  viewer = access.viewer_for(http.caller_of_staff(caller))
  places[min(window.skip, places.size)..].map(((_, id)) => {
    ticket = state.tickets.get(id) else panic("it was just found")
    tickets.view(state, all, viewer, id, ticket, now)
  })
}

data GapReport is Json { gaps: List<Gap> }

fn list_gaps(_: Staff<Text>, request: Request) -> GapReport {
  asked_at = Clock.now()
  database.read(request, state => GapReport {
    gaps: coverage.gaps(state, state.business_time(asked_at)),
  })
}

// What supervisors watch: late and open tickets, and the skills for which nobody on duty qualifies.
import json { Json }
import server/http { Request, Staff }
import server/verbs { Verbs }
import ./access
import ./calendar { BusinessTime }
import ./coverage { Gap }
import ./lateness { late_list }
import ./open_list { Filter, open_tickets }
import ./paging { PageSize }
import ./places { Listing }
import ./snapshot { Snapshot }
import ./state { database, State }
import ./views { Presenter, TicketView }

pub fn add_routes(edit router: http.Router<Text>) {
  // The gaps report looks at every ticket in the queue, and the late list at all that it skips. The
  // open list may look at every open ticket.
  router.with(http.Options { cpu: 10s }, group => {
    group.read("GET /reports/late", list_late)
    group.read("GET /reports/open", list_open)
    group.read("GET /reports/gaps", list_gaps)
  })
}

// The order changes as clocks run and stop, so pages go by position and not by a cursor.
data Window is http.Query { skip: Size = 0, limit: PageSize = 50 }
data TicketReport is Json { total: Int, tickets: List<TicketView> }

fn list_late(caller: Staff<Text>, request: Request, window: Window) -> TicketReport {
  report(caller, request, window, late_list)
}

fn list_open(
  caller: Staff<Text>,
  request: Request,
  window: Window,
  filter: Filter,
) -> TicketReport {
  report(caller, request, window, (state, now, count) => open_tickets(state, now, filter, count))
}

// Has `search` find a list's tickets as far as the window's end, and shows those in the window.
fn report(
  caller: Staff<Text>,
  request: Request,
  window: Window,
  search: pure fn(State, BusinessTime, Int) -> Listing,
) -> TicketReport {
  (desk, viewer) = (Snapshot(), access.viewer_for(http.caller_of_staff(caller)))
  presenter = Presenter(desk, viewer)
  Listing { total, first } =
    request.compute(() => search(desk.state, presenter.now, window.skip + window.limit))
  tickets = first[min(window.skip, first.size)..].map(((_, id)) => {
    presenter.view(id, desk.state.tickets.get(id) else panic("it was just found"))
  })

  TicketReport { total, tickets }
}

data GapReport is Json { gaps: List<Gap> }

fn list_gaps(_: Staff<Text>, request: Request) -> GapReport {
  asked_at = Clock.now()
  database.read(request, state => GapReport {
    gaps: coverage.gaps(state, state.business_time(asked_at)),
  })
}

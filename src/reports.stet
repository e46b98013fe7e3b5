// What supervisors watch: late and open tickets, and the skills for which nobody on duty qualifies.
import json { Json }
import server/http { Request, Staff }
import server/verbs { Verbs }
import ./access
import ./coverage { Gap }
import ./lateness { late_count, late_tickets, Place }
import ./open_list { Filter, open_tickets }
import ./paging { PageSize }
import ./snapshot { Snapshot }
import ./state { database, State }
import ./views { Presenter, TicketView }

pub fn add_routes(edit router: http.Router<Text>) {
  // The gaps report looks at every ticket in the queue, and the late list at all that it skips. The
  // open list may look at every open ticket.
  router.with(http.Options { cpu: 10s }, group => {
    group.read("GET /reports/late", list_late)
    group.read("GET /reports/open", list_open)
    group.read("GET /reports/gaps", list_gaps)
  })
}

// The order changes as clocks run and stop, so pages go by position and not by a cursor.
data Window is http.Query { skip: Size = 0, limit: PageSize = 50 }
data TicketReport is Json { total: Int, tickets: List<TicketView> }

fn list_late(caller: Staff<Text>, request: Request, window: Window) -> TicketReport {
  (desk, viewer) = (Snapshot(), access.viewer_for(http.caller_of_staff(caller)))
  presenter = Presenter(desk, viewer)
  (state, now) = (desk.state, presenter.now)
  late = request.compute(() => late_tickets(state, now, window.skip + window.limit))
  TicketReport { total: late_count(state, now), tickets: shown(state, presenter, late, window) }
}

fn list_open(
  caller: Staff<Text>,
  request: Request,
  window: Window,
  filter: Filter,
) -> TicketReport {
  (desk, viewer) = (Snapshot(), access.viewer_for(http.caller_of_staff(caller)))
  presenter = Presenter(desk, viewer)
  (state, now) = (desk.state, presenter.now)
  open = request.compute(() => open_tickets(state, now, filter, window.skip + window.limit))
  TicketReport { total: open.total, tickets: shown(state, presenter, open.first, window) }
}

// Shows the tickets that the window doesn't skip.
fn shown(state: State, presenter: Presenter, places: [Place], window: Window) -> List<TicketView> {
  places[min(window.skip, places.size)..].map(((_, id)) => {
    presenter.view(id, state.tickets.get(id) else panic("it was just found"))
  })
}

data GapReport is Json { gaps: List<Gap> }

fn list_gaps(_: Staff<Text>, request: Request) -> GapReport {
  asked_at = Clock.now()
  database.read(request, state => GapReport {
    gaps: coverage.gaps(state, state.business_time(asked_at)),
  })
}

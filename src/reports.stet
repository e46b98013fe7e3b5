// What supervisors watch: late tickets, and the skills for which nobody on duty qualifies.
import json { Json }
import server/http { Request, Staff }
import server/verbs { Verbs }
import ./calendar { BusinessTime }
import ./coverage { Gap }
import ./paging { PageSize }
import ./state { database, State }
import ./ticket { Ticket }
import ./tickets { TicketView }

pub fn add_routes(edit router: http.Router<Text>) {
  // These look at every open ticket.
  router.with(http.Options { cpu: 10s }, group => {
    group.read("GET /reports/late", list_late)
    group.read("GET /reports/gaps", list_gaps)
  })
}

// Returns the open tickets that are late, the most overdue first. That includes one that awaits its
// customer, so that a question can't hide it.
fn late_tickets(state: State, now: BusinessTime) -> List<(Text, Ticket)> {
  claim every (id, ticket) in result {
    state.tickets.row(id) == some(ticket) and ticket.is_open() and ticket.is_late(now)
  }

  claim every id: Text {
    if state.tickets.row(id) is some(ticket) and ticket.is_open() and ticket.is_late(now) {
      result.has((id, ticket))
    }
  }

  // A tie goes to the lowest id, which is the oldest ticket's.
  claim every j in 0..result.size {
    every i in 0..j {
      (result[i].1.ms_left(now), result[i].0) <= (result[j].1.ms_left(now), result[j].0)
    }
  }

  open = state.tickets.all_by(it => it.open).to_list()
  open
    .filter(((_, ticket)) => ticket.is_late(now))
    .sorted_by(((id, ticket)) => (ticket.ms_left(now), id[..]))
}

// The order changes as clocks run and stop, so pages go by position and not by a cursor.
data Window is http.Query { skip: Size = 0, limit: PageSize = 50 }
data LateReport is Json { total: Int, tickets: List<TicketView> }

fn list_late(_: Staff<Text>, request: Request, window: Window) -> LateReport {
  (state, all) = (database.state(), database.members())
  now = state.business_time(Clock.now())
  late = request.compute(() => late_tickets(state, now))
  shown = late[min(window.skip, late.size)..].first_items(window.limit)
  views = shown.map(((id, ticket)) => tickets.view(state, all, id, ticket, now))
  LateReport { total: late.size, tickets: views }
}

data GapReport is Json { gaps: List<Gap> }

fn list_gaps(_: Staff<Text>, request: Request) -> GapReport {
  asked_at = Clock.now()
  database.read(request, state => GapReport {
    gaps: coverage.gaps(state, state.business_time(asked_at)),
  })
}

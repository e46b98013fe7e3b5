// Every open ticket, in the late list's order. A filter has no index, since that would take memory
// for every open ticket, so a list that has one looks at them all.
import server/http
import ./calendar { BusinessTime }
import ./lateness { IndexRange, Place }
import ./skills { Code }
import ./state { State }
import ./ticket { Ticket }

pub data Filter { topic: Code?, language: Code? }
pub Filter is http.Query { null_is_none = false }

fn Filter.admits(self, ticket: Ticket) -> Bool {
  (@topic is none or @topic == some(ticket.terms.topic))
    and (@language is none or @language == some(ticket.terms.language))
}

// How many tickets a filter admits, and the first few of them.
pub data Found { total: Int = 0, first: List<Place> = [] }

// `first` has `count` tickets, or all of them if there are fewer.
pub fn open_tickets(state: State, now: BusinessTime, filter: Filter, count: Int) -> Found {
  require count >= 0

  running = search(state.tickets.all_by(it => it.running), now, filter, count)
  stopped = search(state.tickets.all_by(it => it.stopped), now, filter, count)
  var first = running.first + stopped.first
  first.sort()
  first.truncate(count)
  Found { total: running.total + stopped.total, first }
}

fn search(take rows: IndexRange, now: BusinessTime, filter: Filter, count: Int) -> Found {
  if filter.topic is none and filter.language is none {
    total = (copy rows).count()
    return Found {
      total,
      first: rows.limit(count).map(row => (row.value().ms_left(now), row.key())),
    }
  }

  var found = Found {}
  for row in take rows {
    ticket = row.value()
    if not filter.admits(ticket) { continue }
    found.total += 1
    if found.total <= count { found.first.push((ticket.ms_left(now), row.key())) }
  }

  found
}

// Every open ticket, in the late list's order. A filter has no index, since that would take memory
// for every open ticket, so a list that has one looks at them all.
import server/http
import ./calendar { BusinessTime }
import ./places { IndexRange, Listing, place_of }
import ./skills { Code }
import ./state { State }
import ./ticket { Ticket }

pub data Filter { topic: Code?, language: Code? }
pub Filter is http.Query { null_is_none = false }

fn Filter.admits(self, ticket: Ticket) -> Bool {
  (@topic is none or @topic == some(ticket.terms.topic))
    and (@language is none or @language == some(ticket.terms.language))
}

// `first` has `count` tickets, or all of them if there are fewer.
pub fn open_tickets(state: State, now: BusinessTime, filter: Filter, count: Int) -> Listing {
  require count >= 0

  running = search(state.tickets.all_by(it => it.running), now, filter, count)
  stopped = search(state.tickets.all_by(it => it.stopped), now, filter, count)
  var first = running.first + stopped.first
  first.sort()
  first.truncate(count)
  Listing { total: running.total + stopped.total, first }
}

fn search(take rows: IndexRange, now: BusinessTime, filter: Filter, count: Int) -> Listing {
  if filter.topic is none and filter.language is none {
    total = (copy rows).count()
    return Listing {
      total,
      first: rows.limit(count).map(row => place_of(row.key(), row.value(), now)),
    }
  }

  var found = Listing {}
  for row in take rows {
    ticket = row.value()
    if not filter.admits(ticket) { continue }
    found.total += 1
    if found.total <= count { found.first.push(place_of(row.key(), ticket, now)) }
  }

  found
}

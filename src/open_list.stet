// Every open ticket, in the late list's order. A filter has no index, since that would take memory
// for every open ticket, so a list that has one looks at them all.
import server/http
import ./calendar { BusinessTime }
import ./lateness { IndexRange, Place }
import ./skills { Code }
import ./state { State }
import ./ticket { Ticket }

pub data Filter { topic: Code?, language: Code? }
pub Filter is http.Query { null_is_none = false }

fn Filter.admits(self, ticket: Ticket) -> Bool {
  (@topic is none or @topic == some(ticket.terms.topic))
    and (@language is none or @language == some(ticket.terms.language))
}

// Returns the first `count` that the filter admits, or all of them if there are fewer.
pub fn open_tickets(state: State, now: BusinessTime, filter: Filter, count: Int) -> List<Place> {
  require count >= 0

  running = first_admitted(state.tickets.all_by(it => it.running), now, filter, count)
  stopped = first_admitted(state.tickets.all_by(it => it.stopped), now, filter, count)
  var found = running + stopped
  found.sort()
  found.truncate(count)
  found
}

fn first_admitted(
  take rows: IndexRange,
  now: BusinessTime,
  filter: Filter,
  count: Int,
) -> List<Place> {
  var found = List<Place>()
  for row in take rows {
    if found.size == count { break }
    if filter.admits(row.value()) { found.push((row.value().ms_left(now), row.key())) }
  }

  found
}

pub fn open_count(state: State, filter: Filter) -> Int {
  count_admitted(state.tickets.all_by(it => it.running), filter)
    + count_admitted(state.tickets.all_by(it => it.stopped), filter)
}

fn count_admitted(take rows: IndexRange, filter: Filter) -> Int {
  if filter.topic is none and filter.language is none { return rows.count() }

  var count = 0
  for row in take rows {
    if filter.admits(row.value()) { count += 1 }
  }

  count
}
